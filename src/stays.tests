import ./analysis { episodes_of, judged }
import ./outcomes { Outcome }
import ./stories { handed_over }

// The lines that begin to change the phone's number from B/2 to B/3.
fn offer(at: Int) -> Text {
  "{at} B/2 prepare B; {at + 10} B/3 admit B/2; {at + 20} B/2 transfer B/3"
}

fn change(at: Int) -> Text { "{offer(at)}; {at + 60} B/3 complete; {at + 70} B/2 release" }

// The phone came to B at 1000, and has had the number 3 since 2060.
const changed: Text = "{handed_over}; {change(2000)}"

test "a drop under the new number is timed from the handover into the cell" {
  (cell, outcome) = each(("A", "too_early"), ("B", "same_cell"), ("C", "wrong_cell"))
  expect judged("{changed}; 4000 B/3 failure; 4100 {cell}/4 reconnect B/3")
    == "A>B {outcome}; B>B succeeded"
  expect judged("{changed}; 4001 B/3 failure; 4100 A/4 reconnect B/3")
    == "A>B succeeded; B>B succeeded; B>A too_late"
}

test "a bounce under the new number is timed from the handover into the cell" {
  back = "5900 A/5 admit B/3; 5910 B/3 transfer A/5; 9000 A/5 release; 9000 B/3 release"
  expect judged("{changed}; {back}; 6000 A/5 complete")
    == "A>B ping_pong; B>B succeeded; B>A succeeded"
  expect judged("{changed}; {back}; 6001 A/5 complete")
    == "A>B succeeded; B>B succeeded; B>A succeeded"
}

test "a stay that began with a connect is still settled, and its drop shows that line" {
  text = "0 B/2 connect; {change(100)}; 500 B/3 failure; 600 A/4 reconnect B/3"
  expect judged(text) == "B>B succeeded; B>A too_late"
  expect episodes_of(text)[1].timeline.map(message => message.at.ms()) == [0, 500, 600]
}

test "evidence that's missing under any number counts for the handover into the cell" {
  (rest, gap) = each(
    ("", "log_ends"),
    ("3000 B/3 failure", "no_reconnection"),
    ("6000 A/4 reconnect B/3", "no_failure"),
    ("6000 A/4 reconnect B/3; 6010 B/3 failure", "late_failure"),
    ("3000 B/3 prepare A; 9000 B/3 release", "unclear_return"),
    ("1500 B/2 prepare A; 9000 B/3 release", "unclear_return"),
    ("1500 A/5 admit B/2; 9000 B/3 release", "unclear_return"),
    ("1500 B/2 prepare C; 3000 B/3 failure; 3100 C/4 reconnect B/3", "unclear_onward"),
    ("3000 A/4 reconnect B/2; 9000 B/3 release", "unclear_number"),
    ("3000 A/4 reconnect B/3; 9000 B/3 prepare C", "unclear_number"),
    ("2500 B/3 release; 6000 A/4 reconnect B/3", "no_failure"),
  )
  found = episodes_of("{changed}; {rest}")
  expect "{found[0].outcome}" == "unknown({gap})"
  expect found.first_where(e => e.is_attempt() and e.from == e.to)?.outcome == :succeeded
}

test "a reconnection that names a number before it was the phone's doesn't count" {
  expect judged("{changed}; 1500 C/4 reconnect B/3; 9000 B/3 release")
    == "A>B succeeded; B>C unknown(no_connection); B>B succeeded"
}

test "a target that was prepared under the old number is the one that came too late" {
  expect judged("{changed}; 1500 B/2 prepare C; 5000 B/3 failure; 5100 C/4 reconnect B/3")
    == "A>B succeeded; B>C too_late; B>B succeeded"
}

test "changing the number back isn't a ping-pong" {
  back = "2100 B/2 admit B/3; 2110 B/3 transfer B/2; 2160 B/2 complete; 2170 B/3 release"
  expect judged("{changed}; {back}; 3000 B/2 failure; 3100 A/4 reconnect B/2")
    == "A>B too_early; B>B succeeded; B>B succeeded"
}

test "a change of number may be rejected or canceled, or lose its completion" {
  returned = "3000 B/2 failure; 3100 A/4 reconnect B/2"
  expect judged("{handed_over}; 2000 B/2 prepare B; 2010 B/2 reject B; {returned}")
    == "A>B too_early; B>B rejected"
  expect judged("{handed_over}; {offer(2000)}; 2100 B/2 cancel B; {returned}")
    == "A>B too_early; B>B canceled"
  expect judged("""
    {handed_over}; {offer(2000)}; 2070 B/2 release; 3000 B/3 failure; 3100 A/4 reconnect B/3
    """)
    == "A>B too_early; B>B unknown(no_completion)"
}

test "a drop during a change is judged as if it hadn't begun, however it was logged" {
  start = each(handed_over[..], "0 B/2 connect", "", "{handed_over}; 1100 B/2 transfer C/3")
  begun = each(1500, 5000)
  failed = each("{begun + 100} B/2 failure", "{begun + 310} B/2 failure", "")
  dropped = "{failed}; {begun + 300} {each("A", "B", "C")}/4 reconnect B/2; 90000 B/2 release"

  // The phone may give the new number, though the cell never saw it there.
  named = dropped.replace("reconnect B/2", each("reconnect B/2", "reconnect B/3"))
  found = episodes_of("{start}; {offer(begun)}; {named}")
  is_change = found.map(e => e.is_attempt() and e.from == e.to)
  change_at = is_change.find(true) else panic("it's still an attempt")
  others = found[..change_at] + found[change_at + 1..]
  expect found[change_at].outcome == :interrupted
  expect others.map(e => (e.outcome, e.timeline.map(line => line.at)))
    == episodes_of("{start}; {dropped}").map(e => (e.outcome, e.timeline.map(line => line.at)))
}

test "the old number's failure times the drop, even if the phone gives the new one" {
  dropped = "{handed_over}; {offer(2000)}; 3000 B/2 failure"
  expect judged("{dropped}; {each("", "3500 B/3 failure")}; 6000 A/4 reconnect B/3")
    == "A>B too_early; B>B interrupted"

  // But it isn't tied to a reconnection that's too long after it.
  expect judged("{dropped}; 13001 A/4 reconnect B/3")
    == "A>B unknown(no_failure); B>B unknown(no_completion); B>? unknown(already_left)"
      + "; B>A unknown(no_failure)"
}

test "if the two numbers can't be linked, nothing is known of how the stay began" {
  unlinked = "{handed_over}; 2010 B/3 admit B/2; 2060 B/3 complete; 2070 B/2 release"
  expect judged("{unlinked}; 5060 B/3 failure; 5200 A/4 reconnect B/3")
    == "A>B succeeded; B>B succeeded; B>A unknown(no_history)"
  expect judged("{unlinked}; 5061 B/3 failure; 5200 A/4 reconnect B/3")
    == "A>B succeeded; B>B succeeded; B>A too_late"
}

test "a number that was changed to two others is linked to neither" {
  also = "2062 B/4 admit B/2; 2064 B/2 transfer B/4; 2066 B/4 complete; 9000 B/4 release"
  expect judged("{changed}; {also}; 3000 B/3 failure; 3100 A/4 reconnect B/3")
    == "A>B unknown(unclear_number); B>B succeeded; B>B succeeded; B>A unknown(no_history)"
}

test "changes that go round in a circle end" {
  expect judged("""
    0 B/2 admit B/3; 0 B/2 complete; 0 B/2 transfer B/3
    0 B/3 admit B/2; 0 B/3 complete; 0 B/3 transfer B/2; 100 B/3 failure
    """)
    == "B>B succeeded; B>B succeeded; B>? unknown(no_reconnection)"
}

test "a failure under the old number, once the phone has the new one, is an episode of its own" {
  expect judged(
    "{handed_over}; {offer(2000)}; 2060 B/3 complete; 2500 B/2 failure; 9000 B/3 release"
  ) == "A>B succeeded; B>B succeeded; B>? unknown(already_left)"
}

test "a change of number only ends a transfer if the phone goes through with it" {
  sent = "0 B/2 connect; 1000 B/2 transfer C/1; {offer(2000)}"
  (rest, outcome) = each(
    ("2500 B/2 prepare D; 3000 B/2 failure; 3100 B/4 reconnect B/2", Outcome.too_early),
    ("2500 B/3 prepare D; 3000 B/3 failure; 3100 B/4 reconnect B/3", Outcome.interrupted),
    ("2060 B/3 complete; 3000 B/3 failure; 3100 B/4 reconnect B/3", Outcome.interrupted),
  )
  expect episodes_of("{sent}; {rest}")[0].outcome == outcome
}

test "a drop in the next handover is never a wrong cell for the last, while any line shows the next" {
  var text = "{handed_over}; {offer(2000)}; 3000 C/5 reconnect B/3"
  for line in ["2500 B/3 prepare C", "2510 C/4 admit B/3", "2520 B/3 transfer C/4"] {
    if each(true, false) { text.add("; {line}") }
  }

  if text.ends_with("reconnect B/3") { return }

  for line in ["2060 B/3 complete", "2070 B/2 release", "2600 B/3 failure", "2610 B/3 release"] {
    if each(true, false) { text.add("; {line}") }
  }

  expect episodes_of(text)[0].outcome is :succeeded | :unknown(_)
}
