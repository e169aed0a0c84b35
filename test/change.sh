#!/bin/sh
# Compares two long periods with the built program, $PROGRAM, on one busy route and many quiet ones.
set -eu
log_awk=$(cat "$(dirname "$0")/log.awk")
cases=${CASES:-50000}

# In each period, A -> B has $cases cases. One in 25 goes wrong before, and one in 50 after.
awk -v cases="$cases" "$log_awk"'
  BEGIN {
    for (day = 1; day <= 2; day++) {
      for (i = 0; i < cases; i++) {
        t = (day - 1) * 86400000 + i * 10
        n++
        put(t, "A," n ",transfer,B," n);       put(t + 40, "B," n ",complete,,")
        if (i % (25 * day) > 0) { put(t + 9000, "B," n ",release,,"); continue }
        put(t + 900, "B," n ",failure,,");     put(t + 1200, "A," n + 2 * cases ",reconnect,B," n)
        # Each phone that never comes back to C counts for each of its many routes.
        put(t, "C," n ",prepare,D" n ",");     put(t, "C," n + 2 * cases ",failure,,")
      }
    }
  }' > change.csv

"$PROGRAM" change.csv --changed 2027-01-02T00:00:00Z > out
grep -Eqx "A -> B +$((cases / 25))/$cases \(4.0%\) +$((cases / 50))/$cases \(2.0%\) +0 +0  better" out
grep -Eqx "C -> D1 +0/1 \(0.0%\) +- +$((cases / 25 + 1)) +$((cases / 50))  too few" out
grep -qx "Threshold for A -> B: raise (hand over later)" out

"$PROGRAM" change.csv --changed 2027-01-02T00:00:00Z --min-rate 2.1 > out
grep -Eqx "A -> B .* no clear change" out
grep -qx "Threshold for A -> B: keep (rarely goes wrong)" out
