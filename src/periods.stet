// Divides episodes at the time when the thresholds were changed. They're judged first, from the
// whole logs, so one that spans the change keeps its outcome.
import ./episodes { Episode }

pub type Period = before | after

pub fn period_of(episode: Episode, changed: Moment) -> Period {
  if episode.at < changed { :before } else { :after }
}

pub data Periods { before: List<Episode> = [], after: List<Episode> = [] }

pub fn split(take judged: List<Episode>, changed: Moment) -> Periods {
  // Each episode is in exactly one period, just as it was judged.
  claim result.before == (old judged).filter(episode => episode.at < changed)
  claim result.after == (old judged).filter(episode => episode.at >= changed)
  claim result.before.size + result.after.size == (old judged).size

  var periods = Periods {}
  for episode in take judged {
    match period_of(episode, changed) {
      :before => periods.before.push(episode)
      :after => periods.after.push(episode)
    }
  }

  periods
}
