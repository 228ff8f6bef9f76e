#!/bin/sh
# Runs sessions that would take minutes, or all of memory, if a step's cost grew with the mailbox.
set -eu

expect_line() {
  grep -qE -- "$1" out || { echo "expected '$1', but got: $(head out)"; exit 1; }
}

# Each removal shifts all that follow it, so removing positions 1, 2, 3 ... takes the odd UIDs.
awk 'BEGIN {
  print "* 200000 EXISTS"
  for (i = 1; i <= 200000; i++) print "* " i " FETCH (UID " i " FLAGS ())"
  for (i = 1; i <= 100000; i++) print "* " i " EXPUNGE"
}' > removals
timeout 60 "$PROGRAM" removals > out
expect_line '^Mailbox: 100,000 messages$'
awk '$2 == "UID" { rows++; if ($3 != 2 * $1) wrong++ } END { exit wrong || rows != 100000 }' out

# The same session with a time on each line.
sed 's/^/[2027-01-07 09:15:02.123456+01:00] /' removals | timeout 60 "$PROGRAM" > timed
cmp out timed

# The largest mailbox that IMAP can describe.
printf '* 4294967295 EXISTS\n* 4294967295 FETCH (UID 4294967295)\n* 1 EXPUNGE\n' \
  | timeout 60 "$PROGRAM" > out
expect_line '^  4294967294 +UID 4294967295 '

# An app that polls by opening the mailbox again and again.
awk 'BEGIN {
  for (visit = 0; visit < 20000; visit++) {
    print "a SELECT INBOX\n* 10 EXISTS\na OK"
    for (i = 1; i <= 10; i++) print "* " i " FETCH (UID " i " FLAGS (x))"
    print "b CLOSE\nb OK"
  }
}' | timeout 60 "$PROGRAM" > out
expect_line '^  10 +UID 10 +\(x\)$'

# A counted string that's a million would-be removals.
awk 'BEGIN {
  print "* 1 EXISTS\n* 1 FETCH (BODY[] {12000000}"
  for (i = 0; i < 1000000; i++) print "* 1 EXPUNGE"
  print ")"
}' > string
timeout 60 "$PROGRAM" string > out
expect_line '^Mailbox: 1 message$'
sed 's/^/09:15:02 /' string | timeout 60 "$PROGRAM" > timed
cmp out timed

# Commands that are all sent ahead. The bodies come last first, and then all for one message.
awk 'BEGIN {
  n = 100000
  print "* " n " EXISTS"
  for (i = 2; i <= n; i++) print "a" i " FETCH " i " BODY[]"
  for (i = 1; i <= n; i++) print "b" i " FETCH 1:* " (i < n ? "BODY.PEEK[]" : "BODY[]")
  for (i = n; i >= 2; i--) print "* " i " FETCH (BODY[] NIL)"
  for (i = 1; i <= n; i++) print "* 1 FETCH (BODY[] NIL)"
  for (i = 2; i <= n; i++) print "a" i " OK"
  for (i = 1; i <= n; i++) print "b" i " OK"
}' | timeout 60 "$PROGRAM" > out
expect_line 'position 1: .* assumed from b100000 FETCH'
[ "$(grep -c 'assumed from' out)" = 100000 ]

# STOREs that are each followed by a FETCH, whose body comes before any OK.
awk 'BEGIN {
  n = 100000
  print "* 1 EXISTS\n* 1 FETCH (UID 1)"
  for (i = 1; i <= n; i++) print "a" i (i % 2 ? " UID" : "") " STORE 1 FLAGS.SILENT (x)\nb" i " FETCH 1 BODY[]"
  for (i = 1; i <= n; i++) print "* 1 FETCH (BODY[] NIL)"
  for (i = 1; i <= n; i++) print "a" i " OK\nb" i " OK"
}' | timeout 60 "$PROGRAM" > out
expect_line '^  1 +UID 1 +\(\\Seen x\)$'

# STOREs that stay running through every later SELECT, until a reconnection loses them all.
awk 'BEGIN {
  for (i = 1; i <= 100000; i++) print "s SELECT X\n* 1 EXISTS\ns OK\na STORE 1 FLAGS (x)\nn NOOP\nn OK"
  print "* BYE\n* OK\na OK"
}' | timeout 60 "$PROGRAM" > out
[ "$(grep -c 'never finished' out)" = 100000 ]

# A STORE of billions of positions, of which the server reports one, and which then rules most out.
store='b STORE 1:4294967293 +FLAGS (x)\n* 1 FETCH (FLAGS (x))'
printf "* 4294967295 EXISTS\n* 4000000000 FETCH (UID 4000000000)\n* 1 EXPUNGE\n$store\nb OK done\n" \
  | timeout 60 "$PROGRAM" > out
expect_line 'named position 4000000000, which had been UID 4000000000 on line 2'
printf "* 4294967295 EXISTS\n$store\n* VANISHED 5\nb OK done\n" | timeout 60 "$PROGRAM" > out
expect_line 'may also have changed'
printf "* 4294967295 EXISTS\n$store\n* 2 EXPUNGE\nb OK [MODIFIED 2:3999999999]\n" \
  | timeout 60 "$PROGRAM" > out
expect_line 'named position 4000000000\.'

# A trace of the first session above, with a command after each removal.
awk 'BEGIN {
  print "* 200000 EXISTS"
  for (i = 1; i <= 200000; i++) print "* " i " FETCH (UID " i " FLAGS ())"
  for (i = 1; i <= 100000; i++) print "* " i " EXPUNGE\na COPY 150000 x\na OK"
}' | timeout 60 "$PROGRAM" --trace 200000 > out
expect_line '^Mailbox: UID 200000 ends at position 100000$'
expect_line 'names it as position 150000, which was UID 199999 until line 349999$'
expect_line 'names position 150000, which it left on line 350002; that is now beyond the known count$'

# Each command names a neighbor, whose UID is only good if no later unclear VANISHED reaches it.
awk 'BEGIN {
  print "* 1000000 EXISTS\n* 999999 FETCH (UID 999999)\n* 1000000 FETCH (UID 1000000)"
  for (i = 1; i <= 500000; i++) print "* VANISHED " i "\na COPY 1:1000000 x\na OK"
}' | timeout 60 "$PROGRAM" --trace 1000000 > out
[ "$(grep -c 'which was UID 999999 until' out)" = 500000 ]

# The last message of the largest mailbox passes through every position.
printf '* 4294967295 EXISTS\n* 4294967295 FETCH (UID 4294967295)\n* VANISHED 1:4294967293\na COPY 9 x\n' \
  | timeout 60 "$PROGRAM" --trace 4294967295 > out
expect_line 'from position 4294967295 to 2, as 4,294,967,293 messages are removed$'
expect_line 'a COPY names position 9, which it left on line 3;'
