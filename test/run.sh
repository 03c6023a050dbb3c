#!/bin/sh
# Tests the output and exit codes of the built program, $PROGRAM. It runs in an empty folder.
set -eu

# Runs a command, saves what it prints in the files out and err, and checks its exit code.
expect_exit() {
  expected_code=$1
  shift
  code=0
  "$@" > out 2> err || code=$?
  if [ "$code" != "$expected_code" ]; then
    echo "$*: expected exit code $expected_code, but got $code: $(cat err)"
    exit 1
  fi
}

expect_text() {
  grep -qF -- "$2" "$1" || { echo "expected '$2' in $1, but got: $(cat "$1")"; exit 1; }
}

examples=$(dirname "$0")/../examples

expect_exit 0 "$PROGRAM" "$examples/tables.json" "$examples/cases.json"
diff "$examples/report.txt" out

expect_exit 0 "$PROGRAM" "$examples/tables.json" --survey 3 --met no_icing --met not_etops
diff "$examples/survey.txt" out

expect_exit 2 "$PROGRAM" "$examples/tables.json" "$examples/cases.json" --survey 2
expect_text err 'either CASES or --survey'

expect_exit 1 "$PROGRAM" "$examples/cases.json" "$examples/cases.json"
expect_text err 'in the tables'

expect_exit 2 "$PROGRAM" missing "$examples/cases.json"
expect_text err 'no such file or folder'

expect_exit 3 sh -c '"$@" > /dev/full' sh "$PROGRAM" "$examples/tables.json" "$examples/cases.json"
expect_text err 'the report is incomplete'

expect_exit 3 sh -c '"$@" > /dev/full' sh "$PROGRAM" "$examples/tables.json" --survey 1
expect_text err 'the report is incomplete'

expect_exit 0 "$PROGRAM" --help
expect_text out usage
