# Reviews

## 2027-01-08, of commit 42d340e

**Tried**, all through the built program:
- About 60 handwritten logs, on the edges of the rules and the gaps that README.md names.
- An independent simulation of 96,000 phones with known outcomes, no lost lines, clocks that differ, slow admits and numbers reused at once. It found bugs 1 and 5, and no episode with two phones' lines.
- 300 sets of random logs, with various options, in two orders and with files named twice. None panicked, and the answers agreed.
- Odd CSV, times, numbers and names, a file cut short, a full disk, and the program's own output as its input. Each was read properly or refused.
- Logs of a million lines, which took about 3 s, or 16 s with `--link 10m` and one number reused every second.

I found nothing wrong in the arithmetic of the rates, advice or comparisons.

Below, a log line is `seconds cell/number event peer`, with `;` between lines. So `10.02 A/1 transfer B/2` is `2027-01-07T09:00:10.020Z,A,1,transfer,B,2`. Options are the defaults. Two beginnings recur:

    SENT = 5 A/1 connect; 10 A/1 prepare B; 10.01 B/2 admit A/1; 10.02 A/1 transfer B/2
    DONE = SENT; 10.06 B/2 complete; 10.1 A/1 release

### Bugs, worst first

**1. A route is called `better` though its handovers fail as often as before.**

    FAILED = SENT; 11 A/5 reconnect A/1; 11.1 A/1 cancel B; 11.1 A/1 release; 11.2 B/2 release; 20 A/5 release
    REUSED = 0 A/1 connect; 4 A/1 release; FAILED

Log 10 of FAILED and 10 of `DONE; 20 B/2 release`, 50 s apart. After `--changed`, log the same with REUSED for FAILED. The only difference is that another phone had A/1, and hung up normally, before each failure.
- Right: `no clear change`. FAILED is too early. If REUSED's reconnection can't be linked, its attempt should be unknown, since a phone came back under its number while the transfer was open. Rule 8 is there so that such doubt can't make a route better.
- Got: `A -> B  10/20 (50.0%)  0/10 (0.0%)  0  0  better`, with no unknown cases, and `keep` in place of `raise`. Each REUSED attempt is `canceled`, and its drop is an unknown `A -> A`, so neither is a case of any route. With numbers reused at once, the simulation had about 300 such attempts in 87,000 episodes.

**2. A failed transfer isn't blamed if the source prepared another cell just after it, which can reverse the advice.**

    SENT; 10.03 A/1 prepare C; 10.5 A/1 failure; 11 A/5 reconnect A/1; 11.1 A/1 release

- Right: A -> B is too early. The transfer was never canceled, and the phone dropped during it and reconnected in A. README.md allows a same-cell drop only "with no transfer under way". With the prepare at 10.015, the program does say too early.
- Got: both attempts are `interrupted`, and there's a same-cell drop. Three of these and one plain too-late drop to B give `lower (hand over earlier)`, and should give `raise`. If the phone reconnects in C, A -> C is too late, where A -> B should be a wrong cell.

**3. A cancel that's logged more than `--link` after a failure hides a quick return, and makes one attempt two.**

    DONE; 10.9 B/2 prepare C; 11 B/2 failure; 11.5 A/3 reconnect B/2; 21.1 B/2 cancel C; 21.1 B/2 release

- Right: A -> B is too early (rule 4), and B -> C is one interrupted attempt. NOTES.md says that "a source's own messages about one target may be any time apart". With the last two lines at 21, that's the answer.
- Got: A -> B is unknown, and so is a separate drop. B -> C is both `interrupted` and `canceled`. A second `21.2 B/2 failure`, with no prepare or cancel, hides the quick return too.

**4. A transfer that's logged 5 ms after the failure makes one attempt two, and one drop two.**

    5 A/1 connect; 10 A/1 prepare B; 10.01 B/2 admit A/1; 10.015 A/1 failure; 10.02 A/1 transfer B/2; 10.5 B/3 reconnect A/1

- Right: one attempt, too late, as it is with the failure at 10.025. There's one prepare and one transfer (rule 1), and NOTES.md allows 50 ms between a cell's own lines in every rule.
- Got: an `interrupted` attempt, an unknown attempt, two unknown drops and no vote.

**5. An admit that comes more than `--skew` after the source's release is a second attempt.**

    5 A/1 connect; 10 A/1 prepare B; 10.02 A/1 cancel B; 10.02 A/1 release; 10.08 B/2 admit A/1

- Right: one canceled attempt (rule 1). The clocks agree, the admit has no rival, and it's 80 ms after the prepare, well within `--link`.
- Got: a `canceled` attempt and an unknown one, which is a false case in the route's rate and comparison. The same happens after a failure with no release. With admits taking up to 150 ms, the simulation had about 1,150 of these in 88,000 episodes.

**6. If a phone gets its own number back, the source's cancel is a second attempt.**

    SENT; 10.5 A/1 failure; 11 A/1 reconnect A/1; 11.01 A/1 cancel B

- Right: one attempt, too early (rule 1), as it is if the phone reconnects as A/5.
- Got: a too-early attempt and a `canceled` one.

**7. Prepares that are repeated at the same time count twice if they alternate.**

    10 A/1 prepare B; 10 A/1 prepare C; 10 A/1 prepare B; 10 A/1 prepare C

- Right: two attempts. NOTES.md says that a prepare that's repeated at the same time counts once. This is what one file holds if two overlapping exports were pasted together.
- Got: four attempts.

### For the owner to decide

I saw each of these. They're documented or could be meant, but each can mislead a user.

- **Should 90 ping-pongs outweigh 89 dropped calls?** They give `keep (the evidence points both ways)`, where the last ticket asks for `lower`. With 89 ping-pongs it's `lower`. This is NOTES.md's open question.
- **Has a phone reached a cell just because it gives that cell's number?** In `DONE; 11 B/2 prepare C; 11.01 C/3 admit B/2; 11.02 B/2 transfer C/3; 11.3 B/2 failure; 11.8 A/5 reconnect C/3`, C never saw the phone, which is back in A within 2 s. Yet A -> B succeeds, and B -> C is a wrong cell, with two votes. If the phone gives B/2, A -> B is too early. Likewise, `SENT; 10.3 A/1 failure; 11 B/5 reconnect B/2` is a same-cell drop, and not too late.
- **Should a long silence count as the end of a log?** A log that stops at DONE leaves the handover unknown. Add the next day's log, as one might for `--changed`, and it succeeds. If that log begins `86400 B/2 failure; 86401 A/3 reconnect B/2`, the two days' connections are joined, and vote too late.
- **Is a second drop still just after the handover?** `DONE; 10.5 B/2 failure; 10.8 B/3 reconnect B/2; 11.5 B/3 failure; 12 A/5 reconnect B/3` is back in A within 2 s, but votes B -> A earlier, and not A -> B later.
- **Are README.md's Limits acceptable?** None of these gives a warning:
  - A reconnection 11 s after its failure was joined to the number's next holder, and turned a quick return into a too-late vote.
  - A lost cancel made a drop 5 s later too early, and a handover that was lost whole made the one before it a wrong cell.
  - A change of number with only its completion logged let a handover succeed in spite of a quick return.
  - A quick return lost its vote, as unknown, when its number was given out again before the reconnection, or when its source wasn't known.
- **Is one slow case worth mending?** One connection that repeats its transfer for 11 hours, while 40,000 reconnections name it, takes 20 s for 80,000 lines. A real log is unlikely to have that.
