#!/bin/sh
# Tests the output and exit codes of the built program, $PROGRAM. It runs in an empty folder.
set -eu

# Runs a command, saves what it prints in the files out and err, and checks its exit code.
expect_exit() {
  expected_code=$1
  shift
  code=0
  "$@" > out 2> err || code=$?
  if [ "$code" != "$expected_code" ]; then
    echo "$*: expected exit code $expected_code, but got $code: $(cat err)"
    exit 1
  fi
}

expect_text() {
  grep -qF -- "$2" "$1" || { echo "expected '$2' in $1, but got: $(cat "$1")"; exit 1; }
}

# The counted string isn't UTF-8, and holds what looks like a removal.
printf '* 2 EXISTS\r\n* 2 FETCH (BODY[] {16}\r\n\377\r\n* 1 EXPUNGE\r\n UID 9)\r\n' > in
expect_exit 0 "$PROGRAM" in
expect_text out 'Mailbox: 2 messages'
expect_text out '2         UID 9'

head -c 45 in > cut
expect_exit 1 "$PROGRAM" cut
expect_text err 'line 2: the session ends inside this response'

expect_exit 2 "$PROGRAM" missing
expect_text err 'no such file or folder'

expect_exit 0 "$PROGRAM" --help
expect_text out usage
