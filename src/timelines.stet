// Shows an episode's messages, each with the line that it came from.
import unicode
import ./episodes { Episode }
import ./messages { Event }

// Times count from the start of the episode. `file_names` has the name of each log.
pub fn write(episode: Episode, file_names: [Text]) -> Text {
  var rows = List<List<Text>>()
  for message in episode.timeline {
    rows.push([
      "  {offset(message.at - episode.at)}",
      message.address.label(),
      describe(message.event),
      message.origin.label(file_names),
    ])
  }

  unicode.format_table(rows, [:right])
}

fn offset(elapsed: Duration) -> Text {
  ms = elapsed.abs().ms()
  "{if elapsed < 0s { "-" } else { "+" }}{ms / 1000}.{(ms % 1000).zero_pad(3)}s"
}

expect offset(0s) == "+0.000s"
expect offset(-61_020ms) == "-61.020s"

fn describe(event: Event) -> Text {
  match event {
    :connect => "connect"
    :prepare(target) => "prepare {target}"
    :admit(source) => "admit from {source.label()}"
    :reject(target) => "reject by {target}"
    :cancel(target) => "cancel {target}"
    :transfer(target) => "transfer to {target.label()}"
    :complete => "complete"
    :failure => "failure"
    :reconnect(previous) => "reconnect from {previous.label()}"
    :release => "release"
  }
}
