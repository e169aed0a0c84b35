// A short way to write logs in tests. A story is lines such as "10 B/40 admit A/17", with a line
// break or a semicolon between them. The first word is the time in milliseconds.
import time
import ./logs
import ./messages { Message }

pub fn story(text: Str) -> List<Message> { logs.parse(as_csv(text), 0) }

pub fn as_csv(text: Str) -> Text {
  var log = "time,cell,number,event,peer_cell,peer_number\n"
  for line in text.replace(";", "\n").lines() {
    words = line.words().list()
    [ms, address, event, ..] = words else continue
    at = Moment.from_ms(ms.to_int() else panic("a line starts with its time"))
    log.add("{time.format(at)},{columns(address)},{event},{columns(words.get(3) else "")}\n")
  }

  log
}

fn columns(address: Str) -> Text {
  (cell, number) = address.cut('/')
  "{cell},{number else ""}"
}

// A phone is told to move from A/1 to B/2. As a log, this is lines 2 to 5.
pub const transferred = "0 A/1 connect; 900 A/1 prepare B; 910 B/2 admit A/1; 920 A/1 transfer B/2"

// The same, and it arrives at 1000. As a log, this is lines 2 to 7.
pub const handed_over: Text = "{transferred}; 1000 B/2 complete; 1010 A/1 release"

// The phone has come from A, and B has C ready to take it.
pub const prepared_onward: Text = "{handed_over}; 1100 B/2 prepare C; 1110 C/3 admit B/2"

// What happens to one phone.
pub type Scene =
  | succeeded
  | ping_pong  // The handover back succeeds.
  | too_early
  | wrong_cell(Text)  // It reconnects in this cell.
  | too_late
  | rejected
  | unfinished
  | never_back

// A story that plays each scene so many times, from one cell to another, 20 s apart.
pub fn scenes(start: Duration, plan: [(Int, Scene, Str, Str)]) -> Text {
  var text = "", at = start.ms()
  for (times, scene, from, to) in plan {
    for _ in 0..times {
      at += 20_000
      text.add("{play(scene, from, to, at)}\n")
    }
  }

  text
}

fn play(scene: Scene, from: Str, to: Str, at: Int) -> Text {
  number = at / 10_000
  (source, target, back) = ("{from}/{number}", "{to}/{number + 1}", "{from}/{number + 1}")
  asked = "{at} {source} prepare {to}"
  moved = handover(source, target, at)
  dropped_there = "{moved}; {at + 900} {target} failure"
  dropped_here = "{at - 5000} {source} connect; {at} {source} failure"
  match scene {
    :succeeded => "{moved}; {at + 9000} {target} release"
    :ping_pong => "{moved}; {handover(target, back, at + 1000)}; {at + 9000} {back} release"
    :too_early => "{dropped_there}; {at + 1200} {back} reconnect {target}"
    :wrong_cell(cell) => "{dropped_there}; {at + 1200} {cell}/{number + 1} reconnect {target}"
    :too_late => "{dropped_here}; {at + 300} {to}/{number} reconnect {source}"
    :rejected => "{asked}; {at + 10} {source} reject {to}"
    :unfinished => asked
    :never_back => dropped_here
  }
}

fn handover(source: Str, target: Str, at: Int) -> Text {
  """
    {at} {source} prepare {target.cut('/').0}; {at + 10} {target} admit {source}
    {at + 20} {source} transfer {target}; {at + 60} {target} complete
    """
}
