// A short way to write logs in tests. A story is lines such as "10 B/40 admit A/17", with a line
// break or a semicolon between them. The first word is the time in milliseconds.
import time
import ./logs
import ./messages { Message }

pub fn story(text: Str) -> List<Message> { logs.parse(as_csv(text), 0) }

pub fn as_csv(text: Str) -> Text {
  var log = "time,cell,number,event,peer_cell,peer_number\n"
  for line in text.replace(";", "\n").lines() {
    words = line.words().list()
    [ms, address, event, ..] = words else continue
    at = Moment.from_ms(ms.to_int() else panic("a line starts with its time"))
    log.add("{time.format(at)},{columns(address)},{event},{columns(words.get(3) else "")}\n")
  }

  log
}

fn columns(address: Str) -> Text {
  (cell, number) = address.cut('/')
  "{cell},{number else ""}"
}

// A phone is told to move from A/1 to B/2.
pub const transferred = "0 A/1 connect; 900 A/1 prepare B; 910 B/2 admit A/1; 920 A/1 transfer B/2"

// And it arrives at 1000.
pub const handed_over: Text = "{transferred}; 1000 B/2 complete; 1010 A/1 release"
