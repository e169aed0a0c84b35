// Checks the whole analysis against simulated drives, and on logs that make no sense.
import random
import ./advice
import ./analysis { analyze, label }
import ./drives { Drive }
import ./episodes { Episode }
import ./messages { Address, Event, Message, Origin }
import ./rates
import ./report
import ./stories { handed_over, story }

// Describes an episode as a Drive does, and checks that all its messages are about one phone.
fn summary(episode: Episode) -> Text {
  phone = episode.timeline[0].origin.line
  expect episode.timeline.all(message => message.origin.line == phone)
  "{phone} {label(episode)}"
}

fn expect_no_false_evidence(damaged: [Message], drive: Drive) {
  judged = analyze(damaged)
  for episode in judged { _ = summary(episode) }

  for route, votes in advice.count_votes(judged) {
    most = drive.votes.get(route) else advice.Votes {}
    expect votes.later <= most.later and votes.earlier <= most.earlier
    expect votes.ping_pongs <= most.ping_pongs
  }
}

// A number that rests for longer than the link window can't be mistaken.
const long_rest_ms = 10_100

test "whole logs give exactly what happened" (seed: u64, is_rough: Bool) {
  var drive = Drive(seed, is_rough)
  expect analyze(drive.logs(long_rest_ms)).map(summary).sorted() == drive.shown.sorted()
}

table may_come_between(repeated: Event, other: Event) -> Bool {
  _             | :release                                => false
  :admit(_)     | _                                       => true
  :reconnect(_) | :prepare(_) or :transfer(_) or :reject(_) or :cancel(_) => true
  :complete     | :prepare(_) or :reject(_) or :cancel(_) => true
  :transfer(_)  | :failure                                => true
  _             | _                                       => false
}

// Each prepare is a new attempt, and each connect is a new connection.
test "lines that are logged twice change nothing" (seed: u64, is_rough: Bool) {
  var drive = Drive(seed, is_rough), rng = random.new(seed), logged = List<Message>()
  whole = drive.logs(long_rest_ms)
  for index, message in whole {
    logged.push(message)
    if message.event is :prepare(_) | :connect or rng.below(2) == 0 { continue }

    // The repeat comes before the next of the same phone's lines that it may not follow.
    next = whole[index + 1..].first_where(later => {
      (later.address, later.origin) == (message.address, message.origin)
        and not may_come_between(message.event, later.event)
    })

    delayed = message.at + Duration.from_ms(rng.below(1000))
    at = min(delayed, next?.at else delayed)
    logged.push(Message { ..message, at })
  }

  expect analyze(logged).map(summary).sorted() == drive.shown.sorted()
}

fn check_quick_reuse(seed: u64, is_rough: Bool = false) {
  var drive = Drive(seed, is_rough)
  for episode in analyze(drive.logs(0)) {
    if (drive.truth + drive.shown).has(summary(episode)) or episode.outcome is :unknown(_) {
      continue
    }

    // A preparation is only too late if the reconnection is linked. Until then it's interrupted.
    expect episode.outcome is :interrupted
    expect episode.timeline.all(message => message.event is not :transfer(_))
    expect drive.truth.has(summary(Episode { ..episode, outcome: :too_late }))
  }
}

test "when numbers are reused at once, each verdict is right or unknown" (
  seed: u64,
  is_rough: Bool,
) {
  check_quick_reuse(seed, is_rough)
}

test "the quick reuse that once gave a wrong verdict is right or unknown" {
  check_quick_reuse(1474989450252488350)
  check_quick_reuse(5869245689204465788)
}

// If a release and the number's next opening are both lost, the log can be just like one
// connection's, and no program could tell. So each number keeps one of the two. For the same
// reason, a transfer just after a handover keeps one of its three lines.
fn check_lost_lines(seed: u64, is_rough: Bool = false) {
  var drive = Drive(seed, is_rough), rng = random.new(seed)
  whole = drive.logs(long_rest_ms)
  percent = rng.below(60)
  parity = rng.below(2)
  traces = drive.onward_transfers.map(start => whole[start + rng.below(3)])
  damaged = whole.filter(message => {
    keeps_releases = message.address.number % 2 == parity
    is_kept = if keeps_releases { message.event is :release } else { message.event.is_opening() }
    is_kept or traces.has(message) or rng.below(100) >= percent
  })

  expect_no_false_evidence(damaged, drive)
}

test "lost lines never join two phones or add a vote" (seed: u64, is_rough: Bool) {
  check_lost_lines(seed, is_rough)
}

test "the lost lines that once joined two phones keep them apart" {
  check_lost_lines(8248861250101272943)
}

test "the lost lines that once added a vote add none" {
  check_lost_lines(4294963001032711, is_rough: true)
}

test "no one lost line joins two phones or adds a vote" (seed: u64) {
  var drive = Drive(seed, is_rough: true)
  whole = drive.logs(long_rest_ms)
  for index, message in whole {
    if message.origin.line != 0 { break }  // One phone's lines are enough for each drive.
    expect_no_false_evidence(whole[..index] + whole[index + 1..], drive)
  }
}

test "lost handover lines never join two phones or add a vote, when numbers are reused at once" (
  seed: u64,
  is_rough: Bool,
) {
  var drive = Drive(seed, is_rough), rng = random.new(seed)
  crowded = drive.logs(0)
  damaged = crowded.filter(message => {
    message.event.is_opening() or message.event is :release | :failure or rng.below(3) > 0
  })

  expect_no_false_evidence(damaged, drive)
}

test "a missing log never joins two phones or adds a vote" (seed: u64, is_rough: Bool) {
  (rest_ms, notice_ms) = each((0, 9900), (0, 20_000), (long_rest_ms, 20_000))
  var drive = Drive(seed, is_rough, notice_ms)
  damaged = drive.logs(rest_ms).filter(message => message.address.cell != "B")
  expect_no_false_evidence(damaged, drive)
}

// Any events at all, with so few addresses and times that they often collide.
fn nonsense(seed: u64) -> List<Message> {
  var rng = random.new(seed)
  tick = [1, 40, 900][rng.below(3)]
  List.filled_by(rng.below(30), line => {
    address = Address { cell: ["A", "B"][rng.below(2)], number: rng.below(2) }
    peer = Address { cell: ["A", "B"][rng.below(2)], number: rng.below(2) }
    events: List<Event> = [
      :connect,
      :prepare(peer.cell),
      :admit(peer),
      :reject(peer.cell),
      :cancel(peer.cell),
      :transfer(peer),
      :complete,
      :failure,
      :reconnect(peer),
      :release,
    ]
    at = Moment.from_ms(rng.below(15) * tick)
    Message { at, address, event: events[rng.below(events.size)], origin: Origin { file: 0, line } }
  })
}

test "in any logs, no failure counts twice, and the cells' order doesn't matter" (seed: u64) {
  logged = nonsense(seed)
  judged = analyze(logged)
  expect analyze(logged.sorted_by(message => message.address.cell == "A")) == judged

  // Reconnections aren't counted, as one may be shown again to say when the next leg began.
  failures = judged
    .flat_map(episode => episode.timeline)
    .filter(message => message.event is :failure)
    .map(message => message.origin.line)
  expect Set.of(failures).size == failures.size
  _ = report.write(judged, report.Style {
    min_votes: 1,
    min_rate: rates.default_floor,
    examples: 1,
    file_names: ["log"],
  })
}

// The lines still name other cells.
fn in_one_cell(logged: [Message]) -> List<Message> {
  logged.map(message => Message { ..message, address: Address { ..message.address, cell: "A" } })
}

test "if every line is from one cell, any skew of 50 ms or more gives the same answer" (seed: u64) {
  logged = in_one_cell(nonsense(seed))
  expect analyze(logged, skew: each(51ms, 2s, 1h)) == analyze(logged, skew: 50ms)
}

test "another cell's unrelated lines don't make a wide skew matter to one cell's log" (seed: u64) {
  logged = in_one_cell(nonsense(seed))
  elsewhere = story("0 Z/1 connect; 90000 Z/1 release")
  expect analyze(logged + elsewhere, skew: 2s) == analyze(logged, skew: 50ms)
}

test "in any logs, a handover within one cell takes no blame and no vote" (seed: u64) {
  judged = analyze(nonsense(seed))
  expect advice.count_votes(judged).all((route, _) => route.from != route.to)
  for episode in judged {
    if not episode.is_attempt() or episode.from != episode.to { continue }
    expect episode.dropped is none
    expect (episode.outcome is :succeeded) == episode.timeline.any(line => line.event is :complete)
  }
}

test "the logs that once linked a leg to itself give episodes" {
  expect analyze(nonsense(12433237996797728861)).size > 0
}

test "a handover never succeeds if the phone comes straight back, whatever else is logged" (
  seed: u64,
) {
  // Before the reconnection, a line that ended B/2's leg would leave room for another phone.
  at_any_time = [
    "B/2 prepare C",
    "B/2 transfer C/3",
    "B/2 cancel C",
    "B/2 reject C",
    "C/3 admit B/2",
    "C/3 complete",
    "C/3 release",
    "C/4 reconnect B/2",
  ]
  afterward = ["B/2 failure", "B/2 release", "B/2 connect", "B/2 complete", "B/2 admit C/3"]
  var rng = random.new(seed)
  returned = 1000 + rng.below(3001)
  var text = "{handed_over}; {returned} A/3 reconnect B/2; 90000 B/7 connect"
  for _ in 0..rng.below(7) {
    delay = rng.below([100, 3000, 30000][rng.below(3)])
    if rng.below(3) > 0 {
      text.add("; {1000 + delay} {at_any_time[rng.below(at_any_time.size)]}")
    } else {
      text.add("; {returned + 51 + delay} {afterward[rng.below(afterward.size)]}")
    }
  }

  // The reconnection in C may turn out to be the one that's this phone's.
  episode = analyze(story(text))[0]
  expect episode.outcome is :too_early | :unknown(_)
    or (episode.outcome is :wrong_cell and episode.reconnected_in == "C")
}

test "repeating a transfer changes no outcome, wherever the phone has got to" (seed: u64) {
  var rng = random.new(seed)
  target = ["A/5", "C/5"][rng.below(2)]
  sent = 1000 + rng.below(7000)
  ended = sent + 1 + rng.below(9000)
  var text = "{handed_over}; {sent} B/2 transfer {target}"
  for line in [
    "{sent} {target} admit B/2",
    "{sent + rng.below(200)} {target} complete",
    "{ended} B/2 failure",
    "{ended} B/2 release",
    "{sent + rng.below(10_000)} {["A", "B", "C"][rng.below(3)]}/6 reconnect B/2",
  ] {
    if rng.below(2) == 0 { text.add("; {line}") }
  }

  text.add("; 90000 B/7 connect")
  once = analyze(story(text))
  twice = analyze(story("{text}; {sent + rng.below(ended - sent)} B/2 transfer {target}"))
  expect twice.map(episode => episode.outcome) == once.map(episode => episode.outcome)
}

// A completion names no source, so it can't be tied to the phone without one of the other three.
test "a bounce is never a success while its prepare, its admit or its transfer is logged" {
  var text = "{handed_over}; 90000 B/7 connect"
  start = each(1100, 4500, 5900)
  for index, line in [
    "B/2 prepare A",
    "A/5 admit B/2",
    "B/2 transfer A/5",
    "A/5 complete",
    "A/5 prepare C",
    "B/2 failure",
    "B/2 release",
  ] {
    if each(true, false) { text.add("; {start + 10 * index} {line}") }
    if index == 2 and text.ends_with("connect") { return }
  }

  expect analyze(story(text))[0].outcome is :ping_pong | :unknown(_)
}

test "a failure that doesn't lead the reconnection by more than the slack counts as late" (
  seed: u64,
) {
  var rng = random.new(seed)
  skew_ms = [0, 20, 50, 2000][rng.below(4)]
  cell = ["A", "B", "C"][rng.below(3)]
  slack_ms = if cell == "B" { min(skew_ms, 50) } else { skew_ms }
  lead_ms = [0, slack_ms, rng.below(slack_ms + 1), -rng.below(slack_ms + 1)][rng.below(4)]

  // The phone had dropped by the time of its failure. That says more than a late one would, if it's
  // within a window that the reconnection is past, so no window ends between the two.
  returned = 4001 + slack_ms + rng.below(12_000)
  var text = "{handed_over}; {returned} {cell}/3 reconnect B/2; 90000 B/7 connect"
  for line in ["B/2 prepare C", "B/2 transfer C/5"] {
    at = 1100 + rng.below(returned - slack_ms - 1100)
    ends_between = returned - lead_ms <= at + 10_000 < returned
    if rng.below(3) == 0 and not ends_between { text.add("; {at} {line}") }
  }

  skew = Duration.from_ms(skew_ms)
  prompt = analyze(story("{text}; {returned - lead_ms} B/2 failure"), skew)
  late = analyze(story("{text}; {returned + 5000} B/2 failure"), skew)
  expect prompt.map(episode => episode.outcome) == late.map(episode => episode.outcome)
}

test "it doesn't matter how slowly a cell winds up a connection that has failed" (seed: u64) {
  var rng = random.new(seed)
  failed = 1200 + rng.below(6000)
  var prompt = "{handed_over}; 1100 B/2 prepare C; 1110 B/2 prepare D; {failed} B/2 failure"
  for line in [
    "1120 B/2 transfer C/3",
    "{failed + rng.below(10_001)} {["A", "B", "C"][rng.below(3)]}/6 reconnect B/2",
  ] {
    if rng.below(3) > 0 { prompt.add("; {line}") }
  }

  var slow = copy prompt, at = failed
  for line in ["failure", "cancel C", "reject D", "cancel D", "failure", "release"] {
    if rng.below(2) == 0 { continue }
    at += 1 + rng.below([20_000, 100_000_000][rng.below(2)])
    prompt.add("; {failed + 1} B/2 {line}")
    slow.add("; {at} B/2 {line}")
  }

  expect analyze(story(slow)).map(episode => (episode.to, episode.outcome))
    == analyze(story(prompt)).map(episode => (episode.to, episode.outcome))
}
