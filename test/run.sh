#!/bin/sh
# Tests the output and exit codes of the built program, $PROGRAM. It runs in an empty folder.
set -eu

# Runs a command, saves what it prints in the files out and err, and checks its exit code.
expect_exit() {
  expected_code=$1
  shift
  code=0
  "$@" > out 2> err || code=$?
  if [ "$code" != "$expected_code" ]; then
    echo "$*: expected exit code $expected_code, but got $code: $(cat err)"
    exit 1
  fi
}

expect_text() {
  grep -qF -- "$2" "$1" || { echo "expected '$2' in $1, but got: $(cat "$1")"; exit 1; }
}

cp "$(dirname "$0")/../demo/2027.json" .
expect_exit 0 "$PROGRAM" plan 2027.json
expect_text out 'Depot Commons'

expect_exit 0 "$PROGRAM" next 2027.json
mv out 2028.json
expect_exit 0 "$PROGRAM" plan - < 2028.json
expect_text out 'Quarry Ridge'

# README.md's example of postponing, which leaves its input alone.
expect_exit 0 "$PROGRAM" postpone 2027.json 'Mill Pond' 2 2029
cmp 2027.json "$(dirname "$0")/../demo/2027.json"
mv out postponed.json
expect_exit 0 "$PROGRAM" plan postponed.json
sed -n '/Commitments for 2029/,/^$/p' out > commitments
expect_text commitments 'Mill Pond'

echo '{' > damaged.json
expect_exit 1 "$PROGRAM" plan damaged.json

expect_exit 2 "$PROGRAM" plan missing
expect_text err 'no such file or folder'

expect_exit 3 sh -c '"$PROGRAM" plan 2027.json > /dev/full'
expect_text err 'the output is incomplete'
