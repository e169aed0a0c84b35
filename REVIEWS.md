# Reviews

Bugs 1, 2, 3, 8 and 9 have since been fixed, and the owner has settled that rule 5 counts ping-pongs. The other bugs still stand.

## 2027-01-08, of commit 42d340e

**Tried**, all through the built program:
- About 60 handwritten logs, on the edges of the rules and the gaps that README.md names.
- An independent simulation of 96,000 phones with known outcomes, no lost lines, clocks that differ, slow admits and numbers reused at once. It found bugs 1 and 5, and no episode with two phones' lines.
- 300 sets of random logs, with various options, in two orders and with files named twice. None panicked, and the answers agreed.
- Odd CSV, times, numbers and names, a file cut short, a full disk, and the program's own output as its input. Each was read properly or refused.
- Logs of a million lines, which took about 3 s, or 16 s with `--link 10m` and one number reused every second.

I found nothing wrong in the arithmetic of the rates, advice or comparisons.

Below, a log line is `seconds cell/number event peer`, with `;` between lines. So `10.02 A/1 transfer B/2` is `2027-01-07T09:00:10.020Z,A,1,transfer,B,2`. Options are the defaults. Two beginnings recur:

    SENT = 5 A/1 connect; 10 A/1 prepare B; 10.01 B/2 admit A/1; 10.02 A/1 transfer B/2
    DONE = SENT; 10.06 B/2 complete; 10.1 A/1 release

### Bugs, worst first

**1. A route is called `better` though its handovers fail as often as before.**

    FAILED = SENT; 11 A/5 reconnect A/1; 11.1 A/1 cancel B; 11.1 A/1 release; 11.2 B/2 release; 20 A/5 release
    REUSED = 0 A/1 connect; 4 A/1 release; FAILED

Log 10 of FAILED and 10 of `DONE; 20 B/2 release`, 50 s apart. After `--changed`, log the same with REUSED for FAILED. The only difference is that another phone had A/1, and hung up normally, before each failure.
- Right: `no clear change`. FAILED is too early. If REUSED's reconnection can't be linked, its attempt should be unknown, since a phone came back under its number while the transfer was open. Rule 8 is there so that such doubt can't make a route better.
- Got: `A -> B  10/20 (50.0%)  0/10 (0.0%)  0  0  better`, with no unknown cases, and `keep` in place of `raise`. Each REUSED attempt is `canceled`, and its drop is an unknown `A -> A`, so neither is a case of any route. With numbers reused at once, the simulation had about 300 such attempts in 87,000 episodes.

**2. A failed transfer isn't blamed if the source prepared another cell just after it, which can reverse the advice.**

    SENT; 10.03 A/1 prepare C; 10.5 A/1 failure; 11 A/5 reconnect A/1; 11.1 A/1 release

- Right: A -> B is too early. The transfer was never canceled, and the phone dropped during it and reconnected in A. README.md allows a same-cell drop only "with no transfer under way". With the prepare at 10.015, the program does say too early.
- Got: both attempts are `interrupted`, and there's a same-cell drop. Three of these and one plain too-late drop to B give `lower (hand over earlier)`, and should give `raise`. If the phone reconnects in C, A -> C is too late, where A -> B should be a wrong cell.

**3. A cancel that's logged more than `--link` after a failure hides a quick return, and makes one attempt two.**

    DONE; 10.9 B/2 prepare C; 11 B/2 failure; 11.5 A/3 reconnect B/2; 21.1 B/2 cancel C; 21.1 B/2 release

- Right: A -> B is too early (rule 4), and B -> C is one interrupted attempt. NOTES.md says that "a source's own messages about one target may be any time apart". With the last two lines at 21, that's the answer.
- Got: A -> B is unknown, and so is a separate drop. B -> C is both `interrupted` and `canceled`. A second `21.2 B/2 failure`, with no prepare or cancel, hides the quick return too.

**4. A transfer that's logged 5 ms after the failure makes one attempt two, and one drop two.**

    5 A/1 connect; 10 A/1 prepare B; 10.01 B/2 admit A/1; 10.015 A/1 failure; 10.02 A/1 transfer B/2; 10.5 B/3 reconnect A/1

- Right: one attempt, too late, as it is with the failure at 10.025. There's one prepare and one transfer (rule 1), and NOTES.md allows 50 ms between a cell's own lines in every rule.
- Got: an `interrupted` attempt, an unknown attempt, two unknown drops and no vote.

**5. An admit that comes more than `--skew` after the source's release is a second attempt.**

    5 A/1 connect; 10 A/1 prepare B; 10.02 A/1 cancel B; 10.02 A/1 release; 10.08 B/2 admit A/1

- Right: one canceled attempt (rule 1). The clocks agree, the admit has no rival, and it's 80 ms after the prepare, well within `--link`.
- Got: a `canceled` attempt and an unknown one, which is a false case in the route's rate and comparison. The same happens after a failure with no release. With admits taking up to 150 ms, the simulation had about 1,150 of these in 88,000 episodes.

**6. If a phone gets its own number back, the source's cancel is a second attempt.**

    SENT; 10.5 A/1 failure; 11 A/1 reconnect A/1; 11.01 A/1 cancel B

- Right: one attempt, too early (rule 1), as it is if the phone reconnects as A/5.
- Got: a too-early attempt and a `canceled` one.

**7. Prepares that are repeated at the same time count twice if they alternate.**

    10 A/1 prepare B; 10 A/1 prepare C; 10 A/1 prepare B; 10 A/1 prepare C

- Right: two attempts. NOTES.md says that a prepare that's repeated at the same time counts once. This is what one file holds if two overlapping exports were pasted together.
- Got: four attempts.

### For the owner to decide

I saw each of these. They're documented or could be meant, but each can mislead a user.

- **Should 90 ping-pongs outweigh 89 dropped calls?** They give `keep (the evidence points both ways)`, where the last ticket asks for `lower`. With 89 ping-pongs it's `lower`. This is NOTES.md's open question.
- **Has a phone reached a cell just because it gives that cell's number?** In `DONE; 11 B/2 prepare C; 11.01 C/3 admit B/2; 11.02 B/2 transfer C/3; 11.3 B/2 failure; 11.8 A/5 reconnect C/3`, C never saw the phone, which is back in A within 2 s. Yet A -> B succeeds, and B -> C is a wrong cell, with two votes. If the phone gives B/2, A -> B is too early. Likewise, `SENT; 10.3 A/1 failure; 11 B/5 reconnect B/2` is a same-cell drop, and not too late.
- **Should a long silence count as the end of a log?** A log that stops at DONE leaves the handover unknown. Add the next day's log, as one might for `--changed`, and it succeeds. If that log begins `86400 B/2 failure; 86401 A/3 reconnect B/2`, the two days' connections are joined, and vote too late.
- **Is a second drop still just after the handover?** `DONE; 10.5 B/2 failure; 10.8 B/3 reconnect B/2; 11.5 B/3 failure; 12 A/5 reconnect B/3` is back in A within 2 s, but votes B -> A earlier, and not A -> B later.
- **Are README.md's Limits acceptable?** None of these gives a warning:
  - A reconnection 11 s after its failure was joined to the number's next holder, and turned a quick return into a too-late vote.
  - A lost cancel made a drop 5 s later too early, and a handover that was lost whole made the one before it a wrong cell.
  - A change of number with only its completion logged let a handover succeed in spite of a quick return.
  - A quick return lost its vote, as unknown, when its number was given out again before the reconnection, or when its source wasn't known.
- **Is one slow case worth mending?** One connection that repeats its transfer for 11 hours, while 40,000 reconnections name it, takes 20 s for 80,000 lines. A real log is unlikely to have that.

## 2027-01-08, second review, of commit 3807dc3

The code is the same, so bugs 1 to 7 stand. This uses the notation above, and numbers its bugs from 8.

**Tried**, all through the built program:
- About 70 handwritten logs. Most combine two of: a failure that's logged late or never, a cancel, a reused number, a change of number, and a phone that gets its own number back.
- 1,500 generated journeys, each with every line removed in turn. Only a lost cancel added a vote, as Limits says. A lost failure (bug 8) or transfer removed votes and left no unknown.
- 400 random logs, each split into two overlapping files, run with `--changed`, and with its cells and numbers renamed, and 400 of one cell with a wide `--skew`. None panicked, and only renaming changed an outcome (bug 13).
- Extreme and odd option values, standard input named twice, a pipe as a file, and logs joined by `cat`. Each was read or refused, with no panic.
- 5,000 cells, and one phone with 80,000 cancels, rejects or bounces. Each took about 2 s at most.

### Bugs, worst first

**8. A failed transfer counts as `canceled` if its failure is logged late or never. That reverses advice, and calls a route `better`.**

    GAVE_UP = SENT; 10.6 A/1 cancel B; 10.7 B/2 release; 11 A/5 reconnect A/1; 11.1 A/1 release; 20 A/5 release

- Right: A -> B is unknown, or too early, as it is with `10.5 A/1 failure`. The phone isn't heard after the transfer, so by NOTES.md the drop may have been at any time from 10.02 to 11. Nothing shows that the cancel came first.
- Got: `canceled` and a same-cell drop, with no failure or with `11.01 A/1 failure`. Neither is a case of the route, and nothing is unknown. Three GAVE_UP and one plain too-late drop to B give `lower`, and with the failures at 10.5, `raise`.
- With `--changed`, log 10 GAVE_UP and 10 of `DONE; 20 B/2 release` in each period, with the failures at 10.5 before and at 11.01 after. It should be `no clear change`, and is `A -> B  10/20 (50.0%)  0/10 (0.0%)  0  0  better`. Unlike bug 1, this needs no reused number and no missing line.
- The test "another cell's reconnection may be out by the whole skew" expects `canceled` for such a log. The owner's cases don't: in the only one with a cancel, the failure gives the drop's time.

**9. A number that's reused after its release joins two phones, and moves the thresholds of routes where nothing went wrong.**

    BACK = DONE; 10.8 D/5 reconnect A/1; 10.9 B/2 release
    NEXT = 0 C/7 connect; 10.3 C/7 prepare A; 10.31 A/1 admit C/7; 10.32 C/7 transfer A/1; 10.36 A/1 complete; 10.4 C/7 release; 90 A/1 release

Log both. BACK's phone gives its source's number, as in item 4 of the ticket "Mend four wrong verdicts". NEXT is another phone, which never fails and hangs up 80 s later.
- Right: A -> B and the reconnection are unknown, with no votes, as they are if NEXT gets A/9 (rule 3). By NOTES.md, where a number had several recent holders, a reconnection goes to one whose failure is within `--link`, and NEXT has none.
- Got: A -> B `succeeded`, and C -> A is a wrong cell, with both phones in its timeline. The advice is to raise C -> A and lower C -> D, with no unknowns. It's the same if NEXT is only admitted and then canceled, so that its phone was never told to move.
- Limits allows a wrong join after a lost line. Here A may have had no failure to log, since it had released the phone.

**10. If a phone gets its own number back, a failure that's logged just afterward is a second drop, and hides the next real one.**

    0 A/1 connect; 5 A/1 reconnect A/1; 5.01 A/1 failure; 10 A/1 prepare B; 10.01 B/2 admit A/1; 10.02 A/1 transfer B/2; 10.5 A/1 failure; 11 B/3 reconnect A/1

- Right: a same-cell drop and a too-late attempt, as it is if the phone becomes A/5. A failure may be logged after its reconnection, and a cell's own lines are allowed 50 ms.
- Got: a same-cell drop, three unknown episodes and no vote. The first three lines and a release are enough for a false `A -> ?`, which counts against every route from A in a comparison.

**11. A change of number between a prepare and its transfer makes one attempt two.**

    5 A/1 connect; 10 A/1 prepare B; 10.01 B/2 admit A/1; 10.5 A/1 prepare A; 10.51 A/3 admit A/1; 10.52 A/1 transfer A/3; 10.56 A/3 complete; 10.6 A/1 release; 11 A/3 transfer B/2; 11.04 B/2 complete; 11.1 A/3 release; 30 B/2 release

- Right: one A -> B attempt, which succeeded (rule 1). The two numbers are one stay, with one prepare of B and one transfer to it.
- Got: one that `succeeded` and one that's unknown. With `11 A/3 cancel B` for the last four lines, there's an unknown one and a `canceled` one.

**12. A change of number that nothing came of hides a quick return.**

    DONE; 11 A/3 reconnect B/2; 11.2 B/2 prepare B; 11.21 B/3 admit B/2; 11.22 B/2 transfer B/3; 12 B/2 failure

- Right: A -> B is too early (rule 4), as it is without the change. B hadn't noticed the drop yet, and NOTES.md says that such a change "doesn't show that the phone was still there".
- Got: A -> B and the reconnection are both unknown, with no vote.

**13. A verdict can depend on a cell's name.**

    0 B/2 connect; 10 B/2 failure; 10.5 A/1 reconnect B/2; 10.5 B/2 reconnect B/2; 15 B/2 failure

- Right: the same outcomes whatever A is called.
- Got: a same-cell drop and two unknown ones. With A renamed to C, it's a same-cell drop and a too-late one, which votes. This log needs the two reconnections to have the same time, so it should be rare unless times are coarse.

### For the owner to decide

I saw each of these too.

- **Should an unknown episode count for the route that it might have voted for?** `DONE; 11 B/2 failure; 11.5 C/3 reconnect B/2` is a wrong cell, and votes for A -> C earlier. With `10.9 B/2 prepare C` it's unknown, but only as a case of A -> B. So ten of the first before a change and ten of the second after, with ten A -> C successes in each period, make A -> C `better` with no unknowns. Had they been wrong cells, it wouldn't be, which is what rule 8 is meant to prevent.
- **Is a route better if its phones drop as often, but reconnect in the target?** Ten quick returns in 20 handovers before, and ten quick same-cell drops in 20 after, give `10/20` to `0/10`, `better`. Same-cell drops aren't cases.
- **Should Limits name a lost transfer?** Without its transfer line, `SENT; 10.5 A/1 failure; 11 A/5 reconnect A/1` is `interrupted` and a same-cell drop. The too-early vote goes with no unknown, which can reverse the advice as in bug 8.
- **Is `--link` for each step, or for the whole handover?** `--help` calls it "the longest wait". An admit at 10.01, a transfer at 19.99 and a completion at 20.03 never wait 10 s, yet are two unknown attempts, and a quick return after them gets no vote.
- **Do your cells log any of these?** Each is miscounted, though only as unknown:
  - A handover within a cell that keeps the number. It's four attempts, and hides a quick return.
  - A `complete` after a `reconnect`. Each is an extra attempt, `? -> A`.
  - A release that's repeated more than 1 s later. Adding `12.6 B/2 release` to `DONE; 11 B/2 failure; 11.1 B/2 release; 11.5 A/3 reconnect B/2` hides its quick return.
  - A phone that tries to reconnect twice, giving the same old number. That hides a quick return too.

### More on the first review's findings

- Bug 4 also happens with a prepare, and then breaks rule 4. `DONE; 11 B/2 failure; 11.005 B/2 prepare C; 11.5 A/3 reconnect B/2` gives three unknown episodes. With the prepare at 10.995, A -> B is too early.
- The slow case also happens with a repeated failure: 80,000 on one connection, each with a reconnection that names it, take 22 s.
