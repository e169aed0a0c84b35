const header = "time,cell,number,event,peer_cell,peer_number\n"

fn refusal(contents: [u8]) -> Text {
  _ = parse(contents, 0) catch e { return "{e.line}: {e.reason}" }
  "accepted"
}

fn refusal_of_row(row: Str) -> Text { refusal("{header}2027-01-07T09:00:00Z,{row}\n") }

test "columns are found by name, and other columns are ignored" {
  text = "Event, cell,rsrp,number,peer_number,peer_cell,time\r\n\r\n"
    + "admit, B ,-90,0x28,17,A,1970-01-01T01:00:00.250+01:00\r\n"
  expect parse(text, 3) == [
    Message {
      at: Moment.from_ms(250),
      address: Address { cell: "B", number: 40 },
      event: :admit(Address { cell: "A", number: 17 }),
      origin: Origin { file: 3, line: 3 },
    },
  ]
}

test "a log may be empty" { expect parse(each("", "\n", header), 0).is_empty() }

test "a bad line is refused, with its number and the reason" {
  expect refusal("time,cell\n") == "1: the header has no column called number"
  expect refusal("{header}noon,A,1,connect,,")
    == `2: time "noon" isn't a time such as 2027-01-07T09:30:00.250Z`
  expect refusal(concat([header, [u8(255)]])) == "2: the line isn't UTF-8"
  expect refusal_of_row("A,1,relase,,") == `2: event "relase" isn't a known event`
  expect refusal_of_row("A,-1,connect,,") == `2: number "-1" isn't a number such as 70 or 0x46`
  expect refusal_of_row("A,18446744073709551616,connect,,").contains("isn't a number")
  expect refusal_of_row(",1,connect,,") == "2: cell is empty"
  expect refusal_of_row("A,1,prepare,,") == "2: peer_cell is empty"
  expect refusal_of_row("A,1,reconnect,B,") == "2: peer_number is empty"
  expect refusal_of_row("A,1,connect").starts_with("2: ")
}

test "a cell's name can't hold a control character" {
  control = each("\u{1b}", "\n", "\t")
  expect refusal_of_row("\"A{control}B\",1,connect,,").ends_with("isn't a printable name")
}

test "a damaged log is read or refused, without a panic" (position: u16, new_byte: u8?) {
  var input = concat([header, "2027-01-07T09:00:00Z,\"A\",0x11,transfer,B,40\n"])
  index = Int(position) % input.size
  if new_byte is some(byte) { input[index] = byte } else { input.truncate(index) }
  _ = refusal(input)
}
