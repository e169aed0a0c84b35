// Lists every episode as CSV, so that each count in the report can be traced to its log lines.
import csv
import time
import ./episodes { Episode }
import ./periods

pub fn write(judged: [Episode], file_names: [Text], changed: Moment?) -> Text {
  var rows = csv.Writer.for_people(',', line_ending: :lf)
  var header: List<Text> = [
    "time", "kind", "from", "to", "outcome", "missing", "reconnected_in", "lines",
  ]
  if changed is not none { header.push("period") }
  rows.write_row(header)

  for episode in judged {
    var row: List<Text> = [
      time.format(episode.at),
      if episode.is_attempt() { "attempt" } else { "drop" },
      episode.from else "",
      episode.to else "",
      episode.outcome.kind().name,
      if episode.outcome is :unknown(gap) { gap.name } else { "" },
      episode.reconnected_in else "",
      episode.timeline.map(message => message.origin.label(file_names)).join(" "),
    ]
    if changed is some(at) { row.push(periods.period_of(episode, at).name) }
    rows.write_row(row)
  }

  rows.take_text()
}
