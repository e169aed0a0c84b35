// The report for people: an overview, and then a section for each pair of cells.
import time
import unicode
import ./advice { Advice, Tally }
import ./episodes { Episode }
import ./messages { Cell }
import ./outcomes { Gap, Kind, Outcome }
import ./periods
import ./rates { Percent }
import ./timelines
import ./trends { Comparison, Trend }

pub data Style {
  min_votes: Int,
  min_rate: Percent,
  examples: Int,  // How many timelines to show for each outcome of a route.
  file_names: List<Text>,
}

// The episodes that have the same two ends. An end is none if it isn't known.
data Column { from: Cell?, to: Cell?, episodes: List<Episode> = [], tally: Tally = Tally {} }

fn Column.title(self) -> Text { "{@from else "?"} -> {@to else "?"}" }

// The known cells, sorted, so that both directions between a pair have the same ones.
fn Column.cells(self) -> List<Cell> {
  var known = [@from, @to].filter_map(end => end).sorted()
  known.dedup()
  known
}

fn Column.is_route(self) -> Bool { @cells().size == 2 }

pub fn write(take judged: List<Episode>, style: Style) -> Text {
  attempts = judged.count(episode => episode.is_attempt())
  var output = "{attempts.with_noun("handover attempt", "handover attempts")}, and "
  output.add("{(judged.size - attempts).with_noun("drop", "drops")} with no attempt\n")

  columns = columns_of(judged)
  output.add(overview(columns, style))
  for section in columns.chunks_by(column => column.cells()) {
    cells = section[0].cells().join(" and ")
    output.add("\n== {cells}{if section[0].is_route() { "" } else { " alone" }} ==\n")
    if section.any(column => not column.episodes.is_empty()) {
      output.add("\n{counts_table(section)}")
    }

    remarks = section.map(column => remarks_on(column, style)).join("")
    if not remarks.is_empty() { output.add("\n{remarks}") }
    for column in section { output.add(examples_of(column, style)) }
  }

  output
}

// Advice comes only from the episodes after the change, as the others' thresholds are gone.
pub fn write_change(take judged: List<Episode>, changed: Moment, style: Style) -> Text {
  split = periods.split(judged, changed)
  compared = comparison_table(trends.compare(split, style.min_rate))
  since = write(take split.after, style)
  "Changed at {time.format(changed)}\n{compared}\nSince the change: {since}"
}

table rank(trend: Trend) -> Int {
  :worse               => 0
  :better              => 1
  :unclear or :too_few => 2
}

fn comparison_table(take compared: List<Comparison>) -> Text {
  if compared.is_empty() { return "" }

  compared.sort_by(row => (rank(row.trend), row.route.from[..], row.route.to[..]))
  var lines: List<List<Text>> = [
    ["route", "before", "after", "unknown before", "unknown after", "result"],
  ]
  for row in compared {
    lines.push([
      "{row.route.from} -> {row.route.to}",
      row.before.tally.rate().label(),
      row.after.tally.rate().label(),
      "{row.before.unknown()}",
      "{row.after.unknown()}",
      row.trend.title,
    ])
  }

  "\n" + unicode.format_table(lines, [:left, :right, :right, :right, :right])
}

// A route that nobody tried gets a column too, if phones should have taken it.
fn columns_of(take judged: List<Episode>) -> List<Column> {
  var by_ends = Map<(Cell?, Cell?), Column>()
  for route, tally in advice.count_cases(judged) {
    by_ends[(route.from, route.to)] = Column { from: route.from, to: route.to, tally }
  }

  for episode in take judged {
    empty = Column { from: episode.from, to: episode.to }
    by_ends.get_or_insert((episode.from, episode.to), empty).episodes.push(episode)
  }

  var columns = List<Column>()
  for _, column in take by_ends { columns.push(column) }
  columns.sort_by(column => (not column.is_route(), column.cells(), column.title()))
  columns
}

table advice_text(direction: Advice) -> Str {
  :raise                    => "raise (hand over later)"
  :lower                    => "lower (hand over earlier)"
  :lower_despite_ping_pongs => "lower (hand over earlier, despite ping-pongs)"
  :mixed                    => "keep (the evidence points both ways)"
  :too_little_evidence      => "keep (too little evidence)"
  :rare                     => "keep (rarely goes wrong)"
  :too_much_unknown         => "keep (too much is unknown)"
  :keep                     => "keep"
}

// One row for each route, with the most troubled first.
fn overview(columns: [Column], style: Style) -> Text {
  var rows = List<(Int, List<Text>)>()
  for column in columns {
    if not column.is_route() { continue }
    rows.push(
      (
        column.tally.rate().wrong,
        [
          column.title(),
          "{column.episodes.count(episode => episode.is_attempt())}",
          "{column.tally.votes.later}",
          "{column.tally.votes.earlier}",
          "{column.tally.unknown}",
          column.tally.rate().label(),
          advice_text(advice.advise(column.tally, style.min_votes, style.min_rate)),
        ],
      )
    )
  }

  if rows.is_empty() { return "" }

  rows.sort_by(row => -row.0)
  header: List<List<Text>> = [
    ["route", "attempts", "for later", "for earlier", "unknown", "gone wrong", "threshold"],
  ]
  lines = header + rows.map(row => row.1)
  "\n" + unicode.format_table(lines, [:left, :right, :right, :right, :right, :right])
}

// The outcomes under each total add up to it.
fn counts_table(section: [Column]) -> Text {
  var rows: List<List<Text>> = [[""]]
  rows[0].append(section.map(column => column.title()))
  for (title, is_attempt) in [("attempts", true), ("drops with no attempt", false)] {
    add_counts(edit rows, title, section, episode => episode.is_attempt() == is_attempt)
    for kind in Kind.all {
      add_counts(edit rows, "  {kind.title}", section, episode => {
        episode.is_attempt() == is_attempt and episode.outcome.kind() == kind
      })
    }
  }

  unicode.format_table(rows, [:left, :right, :right, :right])
}

// Adds no row if it would have only zeros.
fn add_counts(
  edit rows: List<List<Text>>,
  title: Str,
  section: [Column],
  counts: fn(Episode) -> Bool,
) {
  totals = section.map(column => column.episodes.count(counts))
  if totals.all(total => total == 0) { return }

  var row: List<Text> = [title]
  row.append(totals.map(total => "{total}"))
  rows.push(row)
}

fn remarks_on(column: Column, style: Style) -> Text {
  var remarks = ""
  if column.is_route() {
    direction = advice.advise(column.tally, style.min_votes, style.min_rate)
    remarks.add("Threshold for {column.title()}: {advice_text(direction)}\n")
  }

  // These votes come from episodes in another pair's table.
  misdirected =
    column.tally.votes.earlier - column.episodes.count(episode => episode.outcome is :too_late)
  if misdirected > 0 and column.from is some(from) and column.to is some(to) {
    phones = misdirected.with_noun("phone was", "phones were")
    remarks.add("{phones} sent from {from} to a wrong cell, and reconnected in {to}\n")
  }

  for gap in Gap.all {
    count = column.episodes.count(episode => episode.outcome == :unknown(gap))
    if count > 0 {
      remarks.add("{count} unknown for {column.title()}: {gap.text}\n")
    }
  }

  remarks
}

// The earliest episodes with each outcome that an engineer would want to look into.
fn examples_of(column: Column, style: Style) -> Text {
  var output = "", seen = Map<Outcome, Int>()
  for episode in column.episodes {
    if episode.outcome is :succeeded | :rejected | :canceled | :interrupted { continue }
    edit count = seen.get_or_insert(episode.outcome, 0)
    count += 1
    if count > style.examples { continue }

    kind = episode.outcome.kind()
    output.add("\nExample of {kind.title}, {column.title()}, at {time.format(episode.at)}\n")
    output.add(timelines.write(episode, style.file_names))
    if episode.outcome is :unknown(gap) { output.add("  ({gap.text})\n") }
  }

  output
}
