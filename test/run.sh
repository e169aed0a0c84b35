#!/bin/sh
# Tests the output and exit codes of the built program, $PROGRAM. It runs in an empty folder.
set -eu

# Runs a command, saves what it prints in the files out and err, and checks its exit code.
expect_exit() {
  expected_code=$1
  shift
  code=0
  "$@" > out 2> err || code=$?
  if [ "$code" != "$expected_code" ]; then
    echo "$*: expected exit code $expected_code, but got $code: $(cat err)"
    exit 1
  fi
}

expect_text() {
  grep -qF -- "$2" "$1" || { echo "expected '$2' in $1, but got: $(cat "$1")"; exit 1; }
}

cat > in <<'END'
time,cell,number,event,peer_cell,peer_number
2027-01-07T09:00:00Z,A,17,connect,,
2027-01-07T09:00:30Z,A,17,failure,,
2027-01-07T09:00:31Z,B,40,reconnect,A,17
END
expect_exit 0 "$PROGRAM" in
expect_text out 'Threshold for A -> B: lower'

echo 'not a log' > bad
expect_exit 1 "$PROGRAM" bad
expect_text err 'bad:1: the header has no column called time'

expect_exit 2 "$PROGRAM" missing
expect_text err 'no such file or folder'

expect_exit 0 "$PROGRAM" --help
expect_text out usage
