#!/bin/sh
# Tests the output and exit codes of the built program, $PROGRAM. It runs in an empty folder.
set -eu

# Runs a command, saves what it prints in the files out and err, and checks its exit code.
expect_exit() {
  expected_code=$1
  shift
  code=0
  "$@" > out 2> err || code=$?
  if [ "$code" != "$expected_code" ]; then
    echo "$*: expected exit code $expected_code, but got $code: $(cat err)"
    exit 1
  fi
}

expect_text() {
  grep -qF -- "$2" "$1" || { echo "expected '$2' in $1, but got: $(cat "$1")"; exit 1; }
}

export TZ=UTC
examples=$(dirname "$0")/../examples

expect_exit 0 "$PROGRAM" "$examples/policy.json" "$examples/log.jsonl" --at 2026-03-31T12:00:00Z
diff "$examples/report.txt" out

expect_exit 2 "$PROGRAM" "$examples/policy.json" missing
expect_text err 'no such file or folder'

echo '{"type":"excuse"}' > bad
expect_exit 1 "$PROGRAM" "$examples/policy.json" bad
expect_text err 'line 1 of the log'

draft() {
  "$PROGRAM" "$examples/policy.json" "$examples/log.jsonl" \
    --at 2026-03-11T00:00:00Z --draft 2026-03-14T00:00:00Z "$@"
}

mkdir sent
expect_exit 0 draft --lines sent/new.jsonl
diff "$examples/letter.txt" out
draft --json | diff sent/new.jsonl -

ln -s nowhere link
for file in sent/new.jsonl sent link missing/new.jsonl; do
  expect_exit 2 draft --lines "$file"
  expect_text err "$file"
  [ ! -s out ]
done
[ ! -e nowhere ]

# A report that's cut short might leave out a rider, so it can't look like a success.
if [ -c /dev/full ]; then
  expect_exit 3 sh -c '"$@" > /dev/full' sh "$PROGRAM" "$examples/policy.json" "$examples/log.jsonl"
  expect_text err 'the output is incomplete'
fi

expect_exit 0 "$PROGRAM" --help
expect_text out usage
