// Lists every episode as CSV, so that each count in the report can be traced to its log lines.
import csv
import time
import ./episodes { Episode }

pub fn write(judged: [Episode], file_names: [Text]) -> Text {
  var rows = csv.Writer.for_people(',', line_ending: :lf)
  rows.write_row(["time", "kind", "from", "to", "outcome", "missing", "reconnected_in", "lines"])
  for episode in judged {
    rows.write_row([
      time.format(episode.at),
      if episode.is_attempt() { "attempt" } else { "drop" },
      episode.from else "",
      episode.to else "",
      episode.outcome.kind().name,
      if episode.outcome is :unknown(gap) { gap.name } else { "" },
      episode.reconnected_in else "",
      episode.timeline.map(message => message.origin.label(file_names)).join(" "),
    ])
  }

  rows.take_text()
}
