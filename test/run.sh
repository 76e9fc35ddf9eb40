#!/bin/sh
# Tests the output and exit codes of the built program, $PROGRAM. It runs in an empty folder.
set -eu

# Runs a command, saves what it prints in the files out and err, and checks its exit code.
expect_exit() {
  expected_code=$1
  shift
  code=0
  "$@" > out 2> err || code=$?
  if [ "$code" != "$expected_code" ]; then
    echo "$*: expected exit code $expected_code, but got $code: $(cat err)"
    exit 1
  fi
}

expect_text() {
  grep -qF -- "$2" "$1" || { echo "expected '$2' in $1, but got: $(cat "$1")"; exit 1; }
}

echo 'Pay five hundred dollars ($500) within thirty (30) days.' > good
expect_exit 0 "$PROGRAM" good
expect_text err '0 problems, 2 pairs agree'

echo 'Nearly three million (2,950,000) came.' > news
echo 'nearly = 1%' > sheet
expect_exit 0 "$PROGRAM" news
expect_exit 1 "$PROGRAM" --style sheet < news
expect_text out 'Two million nine hundred fifty thousand (2,950,000)'

expect_exit 2 "$PROGRAM" missing
expect_text err 'no such file or folder'

expect_exit 0 "$PROGRAM" --help
expect_text out usage
