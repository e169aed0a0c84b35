# Notes

## Rules that must always hold
1. Each handover attempt gets exactly one outcome, and no drop is blamed on two attempts.
2. Missing evidence is never counted as a handover failure, and never moves a threshold.
3. A temporary number that's reused after its release never joins two connections.
4. A drop just after a handover, followed by a return to the old cell, counts as too early, even if the new cell changed the phone's number in between. The exception is a recently reused number with no failure logged (rule 10).
5. I'm never told to move a threshold against most of the evidence, ping-pongs included.
6. The verdicts don't depend on the order in which I name the cells' logs.
7. If every line is from one cell, any `--skew` of 50 ms or more gives the same answer.
8. A route is called better or worse only if it still would be, whichever of its unknown cases went well or wrong.
9. `--changed` never alters an outcome, and each episode counts in exactly one period.
10. If two phones recently held a number, a reconnection never joins one with no failure logged. A number counts as reused even if the same phone got it back by a handover.
11. A transfer to another cell is never called canceled if a logged reconnection may have come from a drop during it. A drop that a failure puts more than `--link` after a transfer isn't during it.
12. I'm told that a route rarely goes wrong only if that's so without its unknown cases too.

## Other rules
- One bad line, such as an unknown event, stops the run, since skipping a release could join two connections. An empty file is an empty log.
- A line that's repeated at once, or in a second file, counts once. For a connect or a prepare, "at once" means at the same time. For an admit, complete, reconnect, reject, cancel or release, it means within 1 s, or `--link` if that's shorter. Prepares, rejects and cancels may come between a complete and its repeat, transfers too for a reconnect, and anything but a release or an opening for an admit. A second complete that isn't a repeat is another attempt, and any other line after a release is another connection's.
- Lines with the same cell, number and time keep their order. If they're in different files, that's the order on the command line, which is the one exception to rule 6.
- Every window includes its end, so a drop exactly 3 s after a handover is just after it.
- Two steps of a handover or a recovery are linked only within `--link` (10 s), except that a source's own messages about one target may be any time apart, and that a failure may be logged any time after its reconnection.
- A cancel, reject or further failure belongs to the connection that failed, however late, until its number is released or given out again. A prepare, a completion or a transfer after the failure is taken to show that it was given out, unless that's a prompt repeat of a transfer. Only the first failure can give the drop's time.
- Two cells' clocks may differ by `--skew` (50 ms). Beyond that, or if a link has a rival, a handover's two sides may count as two attempts.
- Between one cell's own lines, every rule allows 50 ms in place of `--skew`, or `--skew` if that's less. So a transfer that's canceled that shortly before a drop is still blamed for it.
- A failure and a reconnection that can't be linked are two unknown episodes. A fresh connect is never taken for a reconnection.
- A recent holder is any connection that may have had the number within `--link` before the reconnection. That includes one that was handed over or given a new number, and an earlier one of the same phone. With no release or failure logged, it had the number until that was given out again.
- If a number had several recent holders, a reconnection goes to one whose phone was seen and whose failure is within `--link` of it. Each other holder must have left, ended normally, been heard since, kept the number for more than `--link` afterward, or been explained by an earlier reconnection that could only be its phone's.
- A next holder that's quiet stays a rival, since cells may log a failure late or never.
- A holder that kept the number, or was explained, is still a rival if a reconnection that can't be linked could account for the failure, or if the holder that kept the number later fails with no reconnection of its own.
- A number that was admitted and never used isn't a holder if the source heard the phone after calling the handover off.
- A reconnection doesn't continue a connection that had been released with no failure or unfinished transfer.
- A drop is listed at the earlier of its failure and its reconnection. With no failure logged, or none until more than `--link` later, a reconnection elsewhere is judged only during a transfer or just after a handover.
- A failure gives the drop's time only if it's logged more than `--skew` before the reconnection, so a cell that's slow to notice needs a longer `--early`. If it's logged any later, or never, the drop may have been up to `--link` before the reconnection, though not before the cell last served the phone. Where that leaves open whether it was just after a handover, the handover is unknown, and so is a drop that ended in another cell.
- If such a drop may have come before a cancel, a transfer to another cell is unknown, and not canceled. A preparation or a change of number is still canceled, and a transfer that was rejected is still rejected.
- A canceled transfer is also unknown if an unlinked reconnection names either of its numbers, even if the source has heard the phone since. A new number that the source sent the phone before the cancel counts too. So does a reconnection that's linked to the target's number, if nothing says whose that was.
- Too late with no transfer needs evidence that the phone began in that cell, or had been there longer than `--early`. It counts even if the target had rejected the phone.
- If a phone drops just after one handover and during the next transfer, the transfer is blamed, unless the phone returns to the cell that it had just left. If the logs can't rule out such a return, as when they don't say how long the phone had been in the cell, the transfer is unknown.
- A handover is unknown, and not a wrong cell, if the next one may still have been prepared or admitted at the drop. That one's transfer could have been lost.
- A completed handover is unknown if the target's log ends within `--early` with the connection still open, or if a handover back began within `--bounce` and its result is missing. A prepare or an admit is enough for that, unless the phone stayed or went elsewhere.
- Nor does a handover succeed if a reconnection within `--early` names its source's or its target's number and can't be linked, even if the cell went on serving that number or handed it on. That includes a new number that the target had set aside for the phone by then.
- Each prepare is a new attempt. A repeated transfer isn't, even after a failure, unless it follows a cancel or a reject. Nor does it show that the phone was still there to hear it. A completion outweighs a cancel.
- A transfer is blamed for a drop until it's canceled or rejected, a newer one is sent, or `--link` has passed since it was last sent. A reject excuses it, however late that's logged. A prepare alone never ends it, even of the same cell, and nor does a change of number that nothing came of.
- A ping-pong is between two cells, so A, B, C, A isn't one. In a run of bounces, each handover but the last counts.
- A failure that the source logs after the phone has reached the target is an unknown episode of its own. So is a reconnection that names the source, and if that's just after the handover into the source, that handover doesn't succeed.
- An episode with only one known cell is listed under that cell alone.
- An old and a new number are one stay if the handover's two sides are linked and the phone is seen under the new number, or a reconnection is linked to that. They aren't if the old number was changed to two others, or if a reconnection is linked to it.
- If two numbers can't be linked, the handover into that cell is judged by the old one. So it can succeed, and a quick drop under the new number is an unknown episode.
- A change of number that nothing came of doesn't show that the phone was still there. It's interrupted even if the phone gives the new number when it reconnects. But if the cell saw the phone under the new number, or logged the failure under that alone, the completion is missing, and the change is unknown.
- Once the phone has a new number, a failure under the old one is an unknown episode of its own, as if it had left the cell, and a reconnection that names the old one can't be linked.
- `--min-rate` is refused if it's written with two decimals, even as `2.50`.
- `--changed` is read to the microsecond, as the logs' times are, and anything finer is dropped.
- In rule 5, the evidence is all of a route's votes. A tie has no majority to go against, so 2 too-late drops outweigh 2 ping-pongs.
