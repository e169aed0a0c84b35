# Notes

## Open questions
- SPEC.md gives no log format, so the CSV in README.md is our own. Can the vendor's logs supply it? In particular, does a reconnection name the cell and number that the phone used last?
- How long is "just after" a handover, and how quick is "rapid" bouncing? We chose 3 s and 5 s, and both are options.

## Rules that must always hold
1. Each handover attempt gets exactly one outcome, and no drop is blamed on two attempts.
2. Missing evidence is never counted as a handover failure, and never moves a threshold.
3. A temporary number that's reused after its release never joins two connections.
4. A drop just after a handover, followed by a return to the old cell, counts as too early.
5. I'm never told to move a threshold against most of the evidence.
6. The verdicts don't depend on the order in which I name the cells' logs.
