#!/bin/sh
# Connections that failed are never released, and their cells go on logging about them for weeks.
# $PROGRAM should take a few seconds.
set -eu
rounds=120000

awk -v rounds="$rounds" '
  function put(ms, rest) {
    printf "2027-01-%02dT%02d:%02d:%02d.%03dZ,%s\n",
      1 + ms / 86400000, ms / 3600000 % 24, ms / 60000 % 60, ms / 1000 % 60, ms % 1000, rest
  }
  BEGIN {
    print "time,cell,number,event,peer_cell,peer_number"
    put(0, "B,1,admit,A,1")
    for (i = 0; i < rounds; i++) {
      t = i * 12000
      # A target that keeps giving up on a phone that it has never seen.
      put(t + 10, "A,1,transfer,B,1");  put(t + 500, "A,1,cancel,B,");  put(t + 600, "B,1,failure,,")
      # One connection with endless failures and cancels, which reconnections keep naming.
      put(t, "C,1,failure,,");  put(t + 10, "C,1,cancel,D,");  put(t + 500, "E,1,reconnect,C,1")
    }
  }' > late.csv

timeout 30 "$PROGRAM" late.csv --episodes > out
[ "$(grep -c ',attempt,A,B,canceled,' out)" -eq $rounds ]
[ "$(grep -c ',attempt,C,D,interrupted,' out)" -eq $rounds ]
[ "$(grep -c ',drop,C,E,unknown,unclear_number,' out)" -eq $((rounds - 1)) ]
