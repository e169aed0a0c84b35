#!/bin/sh
# Runs large logs through the built program, $PROGRAM, in shapes that a slow search would choke on.
set -eu
log_awk=$(cat "$(dirname "$0")/log.awk")
rounds=${ROUNDS:-40000}

awk -v rounds="$rounds" "$log_awk"'
  BEGIN {
    for (i = 0; i < rounds; i++) {
      t = i * 6000
      # A handover that is too early, with numbers that are reused over and over.
      n = i % 2
      put(t, "A," n ",connect,,");           put(t + 100, "A," n ",prepare,B,")
      put(t + 110, "B," n ",admit,A," n);    put(t + 120, "A," n ",transfer,B," n)
      put(t + 160, "B," n ",complete,,");    put(t + 170, "A," n ",release,,")
      put(t + 500, "B," n ",failure,,");     put(t + 700, "A,9,reconnect,B," n)
      # One connection whose handovers are all called off.
      put(t, "C,1,prepare,D,");              put(t + 10, "D,1,admit,C,1")
      put(t + 20, "C,1,cancel,D,")
      # A handover whose number is named by a reconnection that can never be linked.
      put(t, "F,1,admit,E,1");               put(t + 50, "F,1,complete,,")
      put(t + 55, "F,1,complete,,");         put(t + 300, "E,2,reconnect,F,1")
      put(t + 4000, "F,1,prepare,G,");       put(t + 4010, "F,1,reject,G,")
      put(t + 4020, "F,1,release,,")
    }
    put(t + 900, "C,1,failure,,")
  }' > large.csv

"$PROGRAM" large.csv > out
tr -d , < out | grep -qx "$((4 * rounds)) handover attempts and $((rounds + 1)) drops with no attempt"
grep -Eqx " +too early +$rounds" out
grep -Eqx " +canceled +$rounds" out
grep -q "^$rounds unknown for E -> F: the number that the phone gave" out

"$PROGRAM" --episodes large.csv > out
[ "$(wc -l < out)" -eq $((5 * rounds + 2)) ]
