#!/bin/sh
# Tests the output and exit codes of the built program, $PROGRAM. It runs in an empty folder.
set -eu
example=$(dirname "$0")/../example

"$PROGRAM" "$example/schedule.csv" "$example"/*.log > out
diff "$example/report.txt" out
"$PROGRAM" "$example/schedule.vex" "$example"/*.log > out
diff "$example/report.txt" out

# Runs the program, and checks its exit code and that its message has the given text.
expect_failure() {
  expected_code=$1
  text=$2
  shift 2
  code=0
  "$PROGRAM" "$@" > out 2> err || code=$?
  if [ "$code" != "$expected_code" ] || ! grep -qF -- "$text" err || [ -s out ]; then
    echo "$*: expected exit code $expected_code and '$text', but got $code: $(cat err)"
    exit 1
  fi
}

printf 'station Ht\nnoon idle\n' > bad.log
expect_failure 1 'bad.log:2:' "$example/schedule.csv" bad.log
expect_failure 2 'no such file or folder' "$example/schedule.csv" missing.log
