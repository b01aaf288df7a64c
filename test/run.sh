#!/bin/sh
# Tests the output and exit codes of the built program, $PROGRAM. It runs in an empty folder.
set -eu

# Runs a command, saves what it prints in the files out and err, and checks its exit code.
expect_exit() {
  expected_code=$1
  shift
  code=0
  "$@" > out 2> err || code=$?
  if [ "$code" != "$expected_code" ]; then
    echo "$*: expected exit code $expected_code, but got $code: $(cat err)"
    exit 1
  fi
}

expect_text() {
  grep -qF -- "$2" "$1" || { echo "expected '$2' in $1, but got: $(cat "$1")"; exit 1; }
}

examples=$(dirname "$0")/../examples
cp "$examples"/* .

expect_exit 0 "$PROGRAM" check payments.csv --layout payments.json
expect_text out '13 records'

expect_exit 0 "$PROGRAM" split payments.csv --layout payments.json --out parts \
  --max-records 10 --max-value 2000.00
expect_exit 0 "$PROGRAM" check parts/payments-002.csv --layout payments.json
expect_exit 0 "$PROGRAM" join parts --out rejoined.csv
cmp payments.csv rejoined.csv
expect_exit 4 "$PROGRAM" join parts --out rejoined.csv

mkdir upload
for dry in --dry-run ''; do
  for taken in upload .; do
    expect_exit 4 "$PROGRAM" split payments.csv --layout payments.json --out $taken --max-records 10 $dry
    expect_text err 'already exists'
  done
  expect_exit 4 "$PROGRAM" split payments.csv --layout payments.json --out no/new --max-records 10 $dry
  expect_text err 'no such file or folder'
  expect_exit 0 "$PROGRAM" split payments.csv --layout payments.json --out upload/new --max-records 10 $dry
done

# A failure to print leaves the output whole.
if "$PROGRAM" split payments.csv --layout payments.json --out unlisted --max-records 10 \
  > /dev/full 2> err; then exit 1; fi
if "$PROGRAM" join unlisted --out unlisted.csv > /dev/full 2> err; then exit 1; fi
cmp payments.csv unlisted.csv

umask 022
cp payments.csv private.csv
chmod 640 private.csv
expect_exit 0 "$PROGRAM" split private.csv --layout payments.json --out private --max-records 10
expect_exit 0 "$PROGRAM" join private --out private-again.csv
test -z "$(find private private-again.csv ! -perm 600 ! -perm 700)"

rm parts/payments-002.csv
expect_exit 1 "$PROGRAM" join parts --out incomplete.csv
test ! -e incomplete.csv

expect_exit 3 "$PROGRAM" split payroll.ach --layout ach.json --out ach --max-records 9
expect_text err 'would have 10 records, and the limit is 9'
test ! -e ach

expect_exit 2 "$PROGRAM" check missing --layout payments.json
expect_text err 'no such file or folder'

expect_exit 0 "$PROGRAM" --help
expect_text out usage
