# handovers

This command is for radio engineers who tune when cells hand phones over to each other. It reads the cells' logs from a test drive, and finds the phones that were moved too early, too late or to the wrong cell, or that bounced between two cells.

A *route* is one direction between two cells, such as A -> B. Its *threshold* is how much better B's signal has to be before A hands a phone over, so raising it makes handovers later. The command tells you which way to move each route's threshold, and shows example timelines. Once you've moved one, it can tell you whether each route did better or worse.

## Running it

Build it with `stet build`, which writes tmp/main. Then give it the logs of all your cells, or try the samples:

    tmp/main sample/*.csv

The report begins like this:

    5 handover attempts, and 2 drops with no attempt

    route          attempts  for later  for earlier  unknown    gone wrong  threshold
    mill -> quay          3          3            0        0  3/3 (100.0%)  raise (hand over later)
    mill -> ridge         0          0            2        0  2/2 (100.0%)  lower (hand over earlier)
    quay -> mill          1          0            0        0    0/1 (0.0%)  keep
    ridge -> quay         1          0            0        0    0/1 (0.0%)  keep

    == mill and quay ==

                  mill -> quay  quay -> mill
    attempts                 3             1
      succeeded              0             1
      ping-pong              1             0
      too early              1             0
      wrong cell             1             0

    Threshold for mill -> quay: raise (hand over later)
    Threshold for quay -> mill: keep

    Example of too early, mill -> quay, at 2027-01-07T09:00:10.000Z
      +0.000s  mill/17  prepare quay            sample/mill.csv:3
      +0.012s  quay/40  admit from mill/17      sample/quay.csv:2
      +0.025s  mill/17  transfer to quay/40     sample/mill.csv:4
      +0.068s  quay/40  complete                sample/quay.csv:3
      +0.900s  quay/40  failure                 sample/quay.csv:4
      +1.240s  mill/18  reconnect from quay/40  sample/mill.csv:6

The first row says that all three handovers from mill to quay came too soon, so that threshold should go up. In the example, the phone lost its link under a second after it reached quay, and went back to mill.

The first command below only blames a handover for drops within a second of it, and shows more timelines. The second lists every attempt and drop as CSV, with its log lines. The third lists the options.

    tmp/main sample/*.csv --early 1s --examples 3
    tmp/main sample/*.csv --episodes
    tmp/main --help

The command exits with 0 after a report, 1 for a bad line in a log, 2 for a wrong option or an unreadable file, 3 if output was lost, and 141 if its reader went away, as with `| head`. The logs are held in memory, and a million lines take about a second and 450 MB.

## Logs

A log is CSV with the columns `time,cell,number,event,peer_cell,peer_number`, in any order, and other columns are ignored, though no two may have the same name. A file may hold one cell or many, and may be `-` for standard input. It needn't be sorted, except that lines with the same cell, number and time have to be in the order in which they happened, so name a cell's older file first. `time` is RFC 3339, and `number` is the cell's temporary number for the connection, as in `70` or `0x46`.

| event | Means | peer_cell and peer_number |
|-|-|-|
| connect | A new connection got this number | |
| prepare | The source asked a target to take the phone | the target's cell |
| admit | The target set this number aside | the source's cell and number |
| reject | The source was told no | the target's cell |
| cancel | The source called the handover off | the target's cell |
| transfer | The source told the phone to move | the target's cell and number |
| complete | The phone arrived in the target | |
| failure | The cell lost the radio link | |
| reconnect | A phone that had dropped got this number | the cell and number that it last used |
| release | The number is free again | |

No line names a phone, and a cell gives a number out again once it's free. So the command has to work out from the numbers and the times which lines are about the same phone. It then calls them *linked*: a source's lines with its target's, or a reconnection with the connection that dropped. A connection that had a number is one of its *holders*. If the logs could mean either of two holders, the line is left unlinked. `--link` (10 s) is the longest wait between steps that are linked.

`--skew` (50 ms) is how far two cells' clocks may differ. Between one cell's own lines, 50 ms is allowed in its place, or `--skew` if that's less.

## Outcomes

A *drop* is a phone losing its radio link. A *stay* is one connection's time in one cell, even if the cell changes its number on the way. A *quick return* is a drop just after a handover, followed by a reconnection in the old cell.

An *episode* is an attempt to move a phone from A to B, or a drop that's blamed on no attempt. Each gets one outcome, and some outcomes *vote* for a route's handovers to be later or earlier.

| Outcome | When | Votes for |
|-|-|-|
| succeeded | It completed, and the phone then stayed, hung up or was moved on | |
| ping-pong | It completed, and the phone was handed back within `--bounce` (5 s) | A -> B later |
| too early | The phone dropped during the transfer, or within `--early` (3 s) of completing it, and reconnected in A | A -> B later |
| wrong cell | The same, but it reconnected in a third cell, C. After a completion, no other handover may be open | A -> B later, A -> C earlier |
| too late | It dropped in A, with no handover begun or before one completed, and reconnected in B | A -> B earlier |
| same-cell drop | It reconnected where it dropped, with no transfer under way | |
| rejected, canceled | The source logged that, but see below for a canceled transfer | |
| interrupted | A drop that's counted in another episode came first | |
| unknown | Evidence is missing, and the report says which | |

A failure gives a drop's time only if it's logged more than `--skew` before the reconnection. If not, a return within `--early` is still too early, and a drop after a long stay is still too late, but in between, both the handover and the drop are unknown.

A prepare alone never ends a transfer, so a drop after both is blamed on the transfer. A newer transfer does end it.

A source also cancels a transfer that has failed. So a transfer to another cell is unknown, and not canceled, if:
- no failure gives the time of its phone's drop, and that may have come before the cancel (`late_failure` or `no_failure`). The drop is an episode of its own.
- an unlinked reconnection names either of its numbers, from the transfer until `--link` after the cancel (`unclear_number`). The reconnection is an unknown episode too.

A handover from a cell to itself only changes the phone's number. It's an attempt with its own outcome and lines, and succeeds once its completion is logged. It's never a ping-pong, is never blamed for a drop, and never votes. A drop during it leaves it interrupted, and is judged as if it hadn't begun. The old and new numbers are one stay, so drops, bounces and missing evidence count for the handover that brought the phone to the cell, and are timed from that. If the two numbers can't be linked, nothing is known of how the stay began.

## Rates and advice

A route's *cases* are its votes for later and for earlier, its successes and its unknown episodes. Its *rate*, under `gone wrong`, is its votes over its cases. Rates are only rounded to be printed, and every decision uses the exact figures.

A threshold is how much better B has to be before A hands over, so raising it makes handovers later. A direction is advised if its own votes are at least `--min-votes` (1), `--min-rate` (2) percent of the cases, and twice the other's. If the larger vote has `--min-votes` but falls short of `--min-rate`, the advice is `keep (rarely goes wrong)`, or `keep (too much is unknown)` if it does reach `--min-rate` of the cases that aren't unknown. `--min-rate` takes 0 to 100, with at most one decimal, and 0 removes the floor.

If the larger vote reaches both but isn't twice the other, the advice is `keep (the evidence points both ways)`. But a ping-pong loses nobody's call, so such a route gets a second look with its ping-pongs set aside. The advice is `lower (hand over earlier, despite ping-pongs)` if its votes for earlier:
- are at least twice its remaining votes for later, which are its too-early and wrong-cell episodes,
- reach `--min-votes`, and `--min-rate` of all its cases, ping-pongs included, and
- are no fewer than all its votes for later, since the advice never goes against most of the evidence.

So 89 too-late drops outweigh 47 ping-pongs and a too-early drop, but 2 don't outweigh 3 ping-pongs. The ping-pongs still count in every table, rate and comparison.

## Before and after a change

Give the logs from both periods, and with `--changed`, the RFC 3339 time at which you moved the thresholds. sample/drive has a log from before 10:00 and one from after:

    tmp/main sample/drive/*.csv --changed 2027-01-07T10:00:00Z

The report then begins like this:

    Changed at 2027-01-07T10:00:00.000Z

    route                before         after  unknown before  unknown after  result
    quay -> ridge   0/10 (0.0%)  4/10 (40.0%)               0              0  worse
    mill -> quay   4/10 (40.0%)   0/10 (0.0%)               0              0  better
    mill -> ridge  3/3 (100.0%)    0/1 (0.0%)               0              0  too few

    Since the change: 17 handover attempts, and 4 drops with no attempt

The usual report follows, from just the episodes after the change. The logs are still joined and judged whole. An episode is *before* if it's listed at a time earlier than the change, and otherwise *after*, which `--episodes` shows in a last column, `period`.

| Result | When (the first that applies) |
|-|-|
| too few | Either period has fewer than 10 cases |
| better | The rate before is clearly above the rate after, even if every unknown case before went well and every one after went wrong |
| worse | The same, with the periods exchanged |
| no clear change | Otherwise |

A phone that never came back may be a drop that the change caused. So each unknown `A -> ?` episode is one more unknown case of every route from A, though it isn't in the printed rates or the 10 cases.

A rate p, of m cases, is *clearly above* q, of n cases, if p > q, the gap is at least `--min-rate` percentage points, and (p − q)² ≥ 4r(1 − r)(1/m + 1/n), where r = (pm + qn)/(m + n).

## Limits

A lost line usually makes an outcome unknown, but some logs are misread. They're grouped by what you'd see. The owner has accepted them as limits.

### A wrong vote

- Two connections may be taken for one if a release is lost together with the number's next connect, admit or reconnect. So may they if a number is reused within `--link`, and a failure, a release or the line that gave it out is lost.
- A long silence doesn't end a log. So a connection that's open at the end of one day's log can be joined to the next day's, and its handover succeeds.
- A reconnection that's slower than `--link` can be joined to the number's next holder, if that's quiet. Set `--link` above the longest that a phone takes to reconnect.
- If a handover comes just after another, and its prepare, admit and transfer are all lost, a drop during it is blamed on the first. If a transfer's cancel is lost, a drop within `--link` is blamed on that transfer.
- A phone that gives the number that a target had set aside is taken to have reached that target. So a quick return can be a wrong cell for the next handover, and a too-late drop can be a same-cell drop.
- A reconnection begins a new stay. So a phone that drops twice just after a handover, and reconnects first in the new cell and then in the old, votes too late for the way back.
- If two reconnections give the same number at the same time, whether one of them votes can depend on the cells' names.

### A wrong `better`

- A comparison can't tell your change from anything else that differed between the periods, such as the phones, the roads driven or the load on the cells.
- An unknown handover from A to B is only a case of A -> B, though as a wrong cell it would have voted for A -> C too. So A -> C can look better because such episodes became unknown.
- Same-cell drops aren't cases. So a route looks better if its phones drop as often as before, but now reconnect in the target.
- A handover that's lost whole, or whose source isn't known, is a case of no route. So a rate can be higher or lower than the truth, and on the other side of `--min-rate`.

### A lost verdict

These two take a vote from a route without leaving it an unknown case, so they can reverse the advice:
- If a failed transfer's own line is lost and the phone reconnects in the source, you see an interrupted attempt and a same-cell drop.
- If so much of a change of number is lost that the two numbers can't be linked, the handover into that cell can succeed in spite of a quick return.

A drop can be unknown, even if it's a quick return, when:
- nothing says which cell the phone had come from.
- its number is given out again before the reconnection, and the next holder is quiet.
- its number had two holders within `--link`, and no failure is logged.
- a prepare or a new transfer is logged after the failure, even by 5 ms.
- the cell begins to change the phone's number after the phone has reconnected elsewhere.
- the phone gets its own number back, and the failure is logged just afterward. That also adds a false `A -> ?` drop, and hides the next real one.
- the phone tries twice to reconnect, giving the same number, or the release is repeated more than 1 s later.

Dropped calls can also be outvoted. With 89 too-late drops and 90 ping-pongs, the advice is to keep the threshold.

### An extra attempt

An extra attempt is usually unknown, so it lowers its route's rate and can hide a real change. You get one when:
- a transfer is logged just after the failure, and its prepare just before. The drop's verdict is lost too.
- an admit comes more than `--skew` after the source's release or failure.
- a phone gets its own number back, and the source then cancels the failed transfer.
- prepares of two cells are repeated alternately at the same time, as in one file that's pasted from overlapping exports.
- the phone's number changes between a prepare and its transfer or cancel.
- a completion comes more than `--link` after its admit, even with the transfer in between. A quick return after it is unknown.
- a cell logs a `complete` after a `reconnect`.
- a handover within a cell keeps the same number. That counts as four attempts, and hides a quick return.

### A slow run

If one connection repeats its transfer for hours while reconnections keep naming it, the time grows with the square of the lines. So 80,000 such lines can take longer than a million ordinary ones.

## What's proved, and what's only tested

It's proved that each attempt that's found gets exactly one outcome, that no connection goes on past its release, and that a drop never votes unless a reconnection is linked to it. A quick return is proved to be too early if it's linked to the stay that a completed handover began, unless the logs also show the phone reaching another cell. The votes, the advice and each route's comparison are proved to follow from the episodes by the rules above.

That the right lines are linked is only tested, and so are reading the logs, timing a drop and printing the report. So look at a few timelines, and at Limits, before you move a threshold. You can stop here unless you need the exact rules.

### The exact rules

These rules are proved for any logs, from the parsed lines to the episodes, their votes and the comparison.

They share one gap: **that the right lines are linked is only tested.** That covers which lines are repeats, which belong to one connection or one attempt, which connection a reconnection continues, and which changes of number are found. So it isn't proved that one real handover counts as just one attempt, or that two connections are never joined. Limits says when each of those goes wrong.

**One outcome for each attempt.**
- No line is in two connections. A line is left out only if the same line came at most 1 s before it.
- Each remaining prepare, transfer, reject, cancel and arrival is in exactly one attempt, and no attempt has two prepares.
- Each attempt is in exactly one episode, with one outcome and with its own two cells.
- Each drop is in exactly one episode, and decides its outcome. So it's never blamed on two attempts. That an unlinked reconnection gets an episode of its own is only tested.

**Missing evidence.**
- An episode is too early, too late, a wrong cell or a same-cell drop only if a reconnection is linked to the connection that dropped.
- A handover succeeds only if its completion was logged.
- An attempt is canceled only if its source logged a cancel. A transfer to another cell never is if an unlinked reconnection names either of its numbers, from the transfer until `--link` after the cancel. That it isn't when a linked drop may have come before the cancel is only tested.
- That a lost line never adds a vote is only tested, and Limits has the losses that can't be noticed.

**Reused numbers.**
- Once repeats are taken out, no connection goes on past its release, or past its number being given out again.
- Until then, a connection that failed is never cut off before a cancel, a reject or a further failure, however late.
- A reconnection only continues a connection that had the number that it names, or whose own cell had told it to change to that number.
- It never continues a connection that had ended normally. That's one with no failure, with each of its transfers canceled or rejected, and released more than `--skew` earlier (or 50 ms, in the same cell).
- If another connection that had a phone is among the number's recent holders, it only continues one whose failure is logged within `--link` of it. Finding the recent holders is only tested.

**Too early.** Here a *quick drop* is one whose failure or reconnection is logged within `--early` of a completed handover between two cells. Its reconnection has to be linked to the phone's stay in the new cell, under any of the numbers that it had there.
- After a quick drop and a return to the old cell, the handover is too early. The exception is where the logs also show the phone reaching another cell by a later handover. Even then the first doesn't succeed.
- After a quick drop and a reconnection anywhere else, the handover can succeed only if a newer transfer was logged.
- Nor does it succeed if an unlinked reconnection within `--early` names its old or its new number.
- A reconnection that's linked to any other connection isn't covered. So if the phone gives the number that its next target had set aside, the first handover can succeed though the phone went straight back.

**Handovers within one cell.**
- Such a handover is never a ping-pong, is never blamed for a drop and never votes. It succeeds exactly when its completion is linked to it. How a drop during it is judged is only tested.
- Two numbers are one stay only if such a handover links them.

**The other verdicts.**
- Given the facts about a drop, its outcome and the handover that it's blamed on follow the rules exactly. Working out those facts is only tested: when the phone dropped, how long it had been in the cell, and whether a transfer was under way.
- A handover between two cells, with no drop blamed on it, is a ping-pong exactly when the new cell logged a handover back during that stay, and its completion came within `--bounce`. That a bounce with lines missing is unknown, and not a success, is only tested.

**Votes and advice.**
- Only too-early, too-late, wrong-cell and ping-pong episodes vote, as in the table of outcomes. A route's votes, ping-pongs, successes and unknown episodes are counted exactly.
- Given those counts, a route gets each piece of advice in "Rates and advice" exactly when it meets the conditions there. So a route with no ping-pongs never gets `despite ping-pongs`.
- A route is only said to rarely go wrong if its larger vote falls short of `--min-rate` without its unknown cases too.
- No advice goes against most of a route's votes, ping-pongs included.

**Before and after.**
- Each episode is put, unaltered, in exactly one period, by its time. That `--changed` plays no part in judging episodes is only tested.
- A compared route's cases are counted exactly, and its result is exactly as in the table of results. That every route is compared is only tested.
- If a route is better or worse, it still would be whichever of its unknown cases went well or wrong. Those are just the unknown episodes listed under that route, and its source's `A -> ?` ones. It isn't proved that every doubtful handover is among them, and a route can be wrongly called better when some aren't. Limits has examples.
- These proofs use the formula for *clearly above* with its fractions multiplied out. That it equals the formula as written is only tested.

**Everything else is only tested:** reading the logs and options, the other outcomes, the reasons for unknown, all that's printed, and that a run never panics. So are the rules that the order of the cells' logs doesn't matter, and that one cell's logs give the same answer for any `--skew` of 50 ms or more.

The tests include simulated drives whose true outcomes and votes are known. They have clocks that differ, numbers that are reused at once or changed within a cell, failures that are logged after the reconnection, drops during a preparation or a second handover, and lines that are lost or repeated. Other tests have phones take turns with one number, and compare their episodes with those that they'd have with a number each. Others drop a phone during its transfer, and vary when that's canceled, what else is prepared and which number the phone gives.

## Finding your way in the code

A run goes through src/ in this order. The code calls one connection's use of one number a *leg*, and an unlinked reconnection a *stray*.

| Step | Modules |
|-|-|
| Read the options and the logs | main, logs |
| Cut the lines into legs | legs, last_word |
| Link the legs | attempts, inquiries, reconnections, strays, stays |
| Index the links, and look things up in them | evidence, questions |
| Time, judge and blame each drop | incidents, timing, drops |
| Judge the other attempts, and assemble the episodes | handovers, episodes |
| Count the votes, and compare the periods | advice, rates, periods, trends |
| Print | report, timelines, listing |

rules.stet and link_rules.stet define terms for the claims, and are kept apart from the code that they check. Most modules' tests are beside them, those of the whole command are in src/main.tests and src/command/, and the scripts in test/ run the built program. NOTES.md has the rules that must always hold, and the finer ones that aren't given here. To check a change, run `stet prove --thorough` and `stet test --thorough --scripts`.
