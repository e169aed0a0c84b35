// Reads a log, which is CSV with a header row.
import csv
import time
import ./messages { Address, Cell, Event, Message, Origin }

pub data BadLine { line: Int, reason: Text }

const columns: List<Text> = ["time", "cell", "number", "event", "peer_cell", "peer_number"]

// One bad line refuses the whole log. If it were skipped, and had been a release, two connections
// could be taken for one.
pub fn parse(contents: [u8], file: Int) -> List<Message> {
  text = contents.utf8() else fail not_utf8(contents)
  parse_rows(text, file) catch csv.ParseError(e) {
    fail BadLine { line: e.line, reason: "{e.kind.message()}" }
  }
}

fn not_utf8(contents: [u8]) -> BadLine {
  index = contents.split('\n').list().find_where(line => line.utf8() is none)
    else panic("text that isn't UTF-8 has a line that isn't")
  BadLine { line: index + 1, reason: "the line isn't UTF-8" }
}

fn parse_rows(text: Str, file: Int) -> List<Message> {
  var rows = csv.named_reader(text, ','), parsed = List<Message>()
  if rows.names.is_empty() { return parsed }  // A cell that logged nothing may leave an empty file.

  rows.rename_columns(name => name.trim().lower_ascii())
  if columns.first_where(name => not rows.names.has(name)) is some(missing) {
    fail BadLine { line: rows.line, reason: "the header has no column called {missing}" }
  }

  while rows.next() {
    parsed.push(Message {
      at: read_time(rows),
      address: Address { cell: read_cell(rows, "cell"), number: read_number(rows, "number") },
      event: read_event(rows),
      origin: Origin { file, line: rows.line },
    })
  }

  parsed
}

fn read_event(row: csv.Reader) -> Event {
  match field(row, "event") {
    "connect" => :connect
    "prepare" => :prepare(read_cell(row, "peer_cell"))
    "admit" => :admit(read_peer(row))
    "reject" => :reject(read_cell(row, "peer_cell"))
    "cancel" => :cancel(read_cell(row, "peer_cell"))
    "transfer" => :transfer(read_peer(row))
    "complete" => :complete
    "failure" => :failure
    "reconnect" => :reconnect(read_peer(row))
    "release" => :release
    else => fail bad_field(row, "event", "a known event")
  }
}

fn read_peer(row: csv.Reader) -> Address {
  Address { cell: read_cell(row, "peer_cell"), number: read_number(row, "peer_number") }
}

fn read_time(row: csv.Reader) -> Moment {
  time.parse(field(row, "time"))
    else fail bad_field(row, "time", "a time such as 2027-01-07T09:30:00.250Z")
}

fn read_cell(row: csv.Reader, column: Str) -> Cell {
  name = field(row, column)
  for character in name.chars {
    if character.is_unsafe_to_print() { fail bad_field(row, column, "a printable name") }
  }

  name
}

fn read_number(row: csv.Reader, column: Str) -> Int {
  text = field(row, column)
  radix = if text.starts_with("0x") { 16 } else { 10 }
  text.trim_prefix("0x").parse_digits(radix)
    else fail bad_field(row, column, "a number such as 70 or 0x46")
}

fn field(row: csv.Reader, column: Str) -> Str {
  text = (row.get(column) else panic("the header has every column")).trim()
  if text.is_empty() { fail BadLine { line: row.line, reason: "{column} is empty" } }
  text
}

fn bad_field(row: csv.Reader, column: Str, expected: Str) -> BadLine {
  BadLine { line: row.line, reason: "{column} \"{field(row, column)}\" isn't {expected}" }
}
