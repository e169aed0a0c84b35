// Phones take turns with one number in cell B. Their episodes are compared with those of the same
// logs in which each phone has a number of its own, so that no line can be mistaken for another's.
import random
import ./analysis { episodes_of, label }

// What happens while a phone has the number.
type Turn =
  | hangs_up
  | moves_on
  | is_called_back     // It's told to move on, that's canceled, and it hangs up.
  | returns            // It drops, and reconnects where it came from.
  | returns_unnoticed  // The same, but B logs the failure up to 20 s after that.
  | vanishes           // It drops, and never reconnects.
  | never_comes        // The handover is called off, and B gives up waiting.
  | drops_on_the_way   // It reconnects where it was, and B gives up waiting.

type Script { rng: random.Rng, now: Int = 0, text: Text = "" }

// Each line comes more than the clocks' skew after the last.
fn Script.log(edit self, line: Str) {
  @now += 60 + @rng.below(200)
  @text.add("{@now} {line}\n")
}

// The phone's other cells are its own, so an episode that joins two phones names the wrong cell. It
// may take `slowest_ms` to reconnect, while the next phone already has the number.
fn Script.play(edit self, turn: Turn, phone: Int, here: Str, slowest_ms: Int) {
  (home, away) = ("A{phone}", "C{phone}")
  @log("{home}/1 connect")
  @log("{home}/1 prepare B")
  @log("{here} admit {home}/1")
  if turn is not :never_comes { @log("{home}/1 transfer {here}") }
  if turn is not :never_comes | :drops_on_the_way {
    @log("{here} complete")
    @log("{home}/1 release")
    @now += @rng.below(4000)
  }

  match turn {
    :hangs_up => {}
    :moves_on => {
      @log("{away}/1 admit {here}")
      @log("{here} transfer {away}/1")
      @log("{away}/1 complete")
      @log("{away}/1 release")
    }
    :is_called_back => {
      @log("{here} transfer {away}/1")
      @log("{here} cancel {away}")
    }
    :returns => {
      @log("{here} failure")
      @text.add("{@now + @rng.below(slowest_ms + 1)} {home}/2 reconnect {here}\n")
    }
    :returns_unnoticed => {
      @log("{home}/2 reconnect {here}")
      @now += @rng.below(20_000)
      @log("{here} failure")
    }
    :vanishes => @log("{here} failure")
    :never_comes => {
      @log("{home}/1 cancel B")
      @log("{home}/1 prepare {away}")
      @log("{here} failure")
    }
    :drops_on_the_way => {
      @log("{home}/1 failure")
      @log("{home}/2 reconnect {home}/1")
      @log("{here} failure")
    }
  }

  @log("{here} release")
  @now += @rng.below([1, 6000][@rng.below(2)])
}

// Describes the episodes of a few turns that are drawn from `kinds`.
fn play_turns(seed: u64, kinds: [Turn], slowest_ms: Int, is_reused: Bool) -> List<Text> {
  var script = Script { rng: random.new(seed) }
  for phone in 0..2 + script.rng.below(5) {
    turn = kinds[script.rng.below(kinds.size)]
    script.play(turn, phone, "B/{if is_reused { 0 } else { phone }}", slowest_ms)
  }

  episodes_of(script.text).map(episode => {
    lines = episode.timeline.map(message => message.origin.line)
    "{label(episode)} {lines}"
  })
}

test "reusing a number can make an episode unknown, but never changes it otherwise" (seed: u64) {
  apart = play_turns(seed, Turn.all, 9000, is_reused: false)
  reused = play_turns(seed, Turn.all, 9000, is_reused: true)
  expect reused.filter(episode => not (apart.has(episode) or episode.contains("unknown"))) == []
}

test "reuse hides nothing if each phone is accounted for before the next comes" (seed: u64) {
  // With a failure that has no reconnection near it, the logs could mean either of two phones.
  kinds = Turn.all.filter(turn => turn is not :vanishes | :returns_unnoticed)
  expect play_turns(seed, kinds, 0, is_reused: true) == play_turns(seed, kinds, 0, is_reused: false)
}
