#!/bin/sh
# Connections that failed are never released, and their cells go on logging about them for weeks.
# $PROGRAM should take a few seconds.
set -eu
log_awk=$(cat "$(dirname "$0")/log.awk")
rounds=120000

awk -v rounds="$rounds" "$log_awk"'
  BEGIN {
    put(0, "B,1,admit,A,1")
    for (i = 0; i < rounds; i++) {
      t = i * 12000
      # A target that keeps giving up on a phone that it has never seen.
      put(t + 10, "A,1,transfer,B,1");  put(t + 500, "A,1,cancel,B,");  put(t + 600, "B,1,failure,,")
      # One connection with endless failures and cancels, which reconnections keep naming.
      put(t, "C,1,failure,,");  put(t + 10, "C,1,cancel,D,");  put(t + 500, "E,1,reconnect,C,1")
    }
  }' > late.csv

timeout 30 "$PROGRAM" late.csv --episodes > out
[ "$(grep -c ',attempt,A,B,canceled,' out)" -eq $rounds ]
[ "$(grep -c ',attempt,C,D,interrupted,' out)" -eq $rounds ]
[ "$(grep -c ',drop,C,E,unknown,unclear_number,' out)" -eq $((rounds - 1)) ]
