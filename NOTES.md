# Notes

## Rules that must always hold
README.md's Limits has the exceptions that the owner has accepted.

1. Each handover attempt gets exactly one outcome, and no drop is blamed on two attempts.
2. Missing evidence is never counted as a handover failure, and never moves a threshold.
3. A temporary number that's reused after its release never joins two connections.
4. A drop just after a handover, followed by a return to the old cell, counts as too early, even if the new cell changed the phone's number in between. The exception is a recently reused number with no failure logged (rule 10).
5. I'm never told to move a threshold against most of a route's votes, ping-pongs included. A tie has no majority to go against.
6. The verdicts don't depend on the order in which I name the cells' logs. The one exception is lines with the same cell, number and time in different files, which keep the command line's order.
7. If every line is from one cell, any `--skew` of 50 ms or more gives the same answer.
8. A route is called better or worse only if it still would be, whichever of its unknown cases went well or wrong.
9. `--changed` never alters an outcome, and each episode counts in exactly one period.
10. If two phones recently held a number, a reconnection never joins one with no failure logged. A number counts as reused even if the same phone got it back by a handover.
11. A transfer to another cell is never called canceled if a logged reconnection may have come from a drop during it. A drop that a failure puts more than `--link` after a transfer isn't during it.
12. I'm told that a route rarely goes wrong only if that's so without its unknown cases too.

## Other rules
- **Input.** An empty file is an empty log. `--min-rate` is refused if it's written with two decimals, even as `2.50`. The logs' times and `--changed` are read to the microsecond, and anything finer is dropped.
- **Repeated lines.** A line that's repeated at once, or in a second file, counts once. For a connect or a prepare, "at once" means at the same time. For an admit, complete, reconnect, reject, cancel or release, it means within 1 s, or `--link` if that's shorter. Prepares, rejects and cancels may come between a complete and its repeat, transfers too for a reconnect, and anything but a release or the number being given out for an admit.
- **Windows.** Every window includes its end. `--link` doesn't limit how far apart a source's own messages about one target are, or how long after its reconnection a failure is logged.
- **After a failure.** A prepare, a completion or a transfer is taken to show that the number was given out again, unless it's a prompt repeat of a transfer.
- **Counting attempts.** Each prepare is a new attempt, and so is a second complete that isn't a repeat. A repeated transfer isn't, even after a failure, unless it follows a cancel or a reject. A handover's two sides may count as two attempts if the clocks differ by more than `--skew`, or if their link has a rival.
- **A number's holders.** A recent holder is any connection that may have had the number within `--link` before a reconnection, even one that was handed over or given a new number. With no release or failure logged, it had the number until that was given out again. An admit that was never used doesn't count if the source heard the phone after calling the handover off. Among several holders, the reconnection goes to one whose phone was seen and whose failure is within `--link` of it, but only if each other holder:
  - had left, ended normally or been heard since, or
  - kept the number for more than `--link` afterward, or is explained by an earlier reconnection that could only be its phone's. Neither is enough if an unlinked reconnection could account for the failure, or if the holder that kept the number later fails with no reconnection of its own.
- **Unlinked drops.** A failure and a reconnection that can't be linked are two unknown episodes. A fresh connect is never taken for a reconnection. An episode with only one known cell is listed under that cell alone.
- **A drop's time.** A drop is listed at the earlier of its first failure and its reconnection, so a cell that's slow to notice needs a longer `--early`. If that failure doesn't give the time, the drop may have been up to `--link` before the reconnection, though not before the cell last heard the phone. Neither a repeated transfer nor a change of number that nothing came of shows that the phone was still there. Where that leaves open whether it was just after a handover, a drop that ended in the same cell is still a same-cell drop.
- **Too late with no transfer.** This needs a failure that's logged by `--link` after the reconnection, and evidence that the phone began in that cell or had been there longer than `--early`. It counts even if the target had rejected the phone.
- **When a transfer ends.** A transfer is blamed for a drop until it's canceled, a newer one is sent, or `--link` has passed since it was last sent. The cancel has to lead the drop by more than lines may be out of order, but a reject excuses the transfer however late it's logged. Preparing even the same cell doesn't end it, and nor does a change of number that nothing came of. A completion outweighs a cancel.
- **Doubt about a cancel.** An unlinked reconnection makes a canceled transfer unknown even if the source has heard the phone since, or if it names a new number that the source sent the phone before the cancel. So does one that's linked to the target's number, if nothing says whose that was. A canceled preparation or change of number is never in such doubt, and nor is a reject.
- **A drop between two handovers.** If a phone drops just after one handover and during the next transfer, the transfer is blamed, unless the phone returns to the cell that it had just left. If the logs can't rule out such a return, the transfer is unknown. If the next handover may only have been prepared or admitted, the first is unknown, and not a wrong cell.
- **Doubt about a success.** A completed handover doesn't succeed if:
  - the target's log ends within `--early` with the connection still open,
  - a handover back began within `--bounce` and its result is missing (a prepare or an admit is enough, unless the phone stayed or went elsewhere), or
  - an unlinked reconnection within `--early` names its source's number, its target's, or a new one that the target had set aside by then, even if the cell went on serving that number or handed it on.
- **Ping-pongs.** A, B, C, A isn't one. In a run of bounces, each handover but the last counts.
- **A number that the phone has left.** Once the phone has reached another cell or a new number, a failure under the old one is an unknown episode of its own, and so is a reconnection that names it.
- **Changes of number.** An old and a new number are one stay if the handover's two sides are linked, and the phone is seen under the new number or a reconnection is linked to that. They aren't if the old number was changed to two others, or if a reconnection is linked to it. The handover into the cell is then judged by the old number, and a quick drop under the new one is unknown.
- **A drop during a change of number.** The change is interrupted even if the phone gives the new number when it reconnects. But if the cell saw the phone under the new number, or logged the failure under that alone, the completion is missing, and the change is unknown.
