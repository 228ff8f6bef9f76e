import ./helpers { final_state, four_messages, replay }

// Lines 1 to 7.
const inbox = "a SELECT INBOX | * 6 EXISTS | a OK | * 1 FETCH (UID 10) | * 2 FETCH (FLAGS (x))"
  + "| * 4 FETCH (UID 13) | * 6 FETCH (UID 60)"

fn rows_after(lines: Str) -> List<Text> { final_state("{inbox} | {lines}")[1..] }

test "a vanished UID shifts the later positions" {
  expect rows_after("* VANISHED 13,10") == ["1 #2 (x)", "2-3 unknown unknown", "4 UID 60 unknown"]
}

test "UIDs that fill a gap are tied to it" {
  expect rows_after("* VANISHED 11:13")
    == ["1 UID 10 unknown", "2 unknown unknown", "3 UID 60 unknown"]
  expect replay("{inbox} | * VANISHED 11:13")
    .contains("  UID 11\n    line 5, position 2: (x)\n    line 8, position 2: removed\n")
}

test "a history isn't handed to a neighbor when it's unclear which one vanished" {
  lines = "* VANISHED {each(11, 12)} | * 2 FETCH (FLAGS (y))"
  expect rows_after(lines)[2] == "3 UID 13 unknown"

  report = replay("{inbox} | {lines}")
  expect report.contains("  #2, position no longer known\n    line 5, position 2: (x)\n")
  expect report.contains("  #3\n    line 9, position 2: (y)\n")
  expect report.contains("vanished from somewhere in positions 2-3")
}

test "VANISHED (EARLIER) shifts nothing" {
  lines = "{inbox} | b SELECT INBOX | * 5 EXISTS | * VANISHED (EARLIER) 1:12 | b OK"
  expect final_state(lines)[0] == "Mailbox INBOX: 5 messages"
  expect replay(lines).contains("  UID 10\n    line 10: removed\n")
}

test "a message from an earlier visit can vanish without being found again" {
  expect replay("{inbox} | b SELECT INBOX | * 6 EXISTS | b OK | * VANISHED 13")
    .contains("  UID 13\n    line 11: removed\n")
}

test "a UID can vanish from beyond the positions that have been seen" {
  expect final_state("* 2 FETCH (UID 5) | * VANISHED 9")[0] == "Mailbox: at least 2 messages"
}

test "a UID with no room in the mailbox can't vanish" {
  expect rows_after("* VANISHED {each("5", "61", "20:21", "1:*", "x")}") fails Problem {
    line: 8,
    ..,
  }
}

test "a UID that the server has removed can't vanish again, or come back" {
  (lines, ending) = each(
    ("* 1 EXPUNGE | * VANISHED 10", "UID 10 can't vanish, since it was removed on line 9"),
    ("* VANISHED 60 | * VANISHED 59:61", "UID 60 can't vanish, since it was removed on line 9"),
    ("* VANISHED 70:71 | * VANISHED 69:70", "UID 70 can't vanish, since it was removed on line 9"),
    ("* VANISHED 70:71 | * VANISHED 71:72", "UID 71 can't vanish, since it was removed on line 9"),
    ("* VANISHED 70:71 | * 8 FETCH (UID 71)", "be UID 71, since that was removed on line 9"),
  )
  expect replay("{inbox} | * 12 EXISTS | {lines}") fails Problem { line: 10, message }
    and message.ends_with(ending)
}

test "an unclear VANISHED rules out only its own UIDs, under its own validity number" {
  start = "* OK [UIDVALIDITY 1] | * 12 EXISTS | * VANISHED 70:71"
  expect rows_after("{start} | * VANISHED 69 | * 9 FETCH (UID 72)").last() == "9 UID 72 unknown"
  expect rows_after("{start} | * OK [UIDVALIDITY 2] | * 1 FETCH (UID 70)")[0] == "1 UID 70 unknown"
}

test "a UID STORE to the last message isn't handed to a neighbor by an unclear VANISHED" {
  lines = "* 2 EXISTS | b UID STORE * +FLAGS.SILENT (y) | b OK | * VANISHED 20 | * 1 FETCH (UID 10)"
  expect final_state(lines)[1] == "1 UID 10 unknown"
  expect replay(lines).contains("b UID STORE on line 2 may also have changed")
}

test "a UID STORE gets a note if an unclear VANISHED hides which messages came after it" {
  expect replay(
    "* 1 EXISTS | b UID STORE 10 +FLAGS.SILENT (y) | b OK | * 2 EXISTS | * VANISHED 20"
      + "| * 1 FETCH (UID 10)"
  ).contains("b UID STORE on line 2 may also have changed")
}

test "VANISHED (EARLIER) gets a note if a UID still has a position" {
  lines = `a3 UID FETCH 1:* (FLAGS) (CHANGEDSINCE 5 VANISHED)`
    + `| * VANISHED (EARLIER) 90:100,102:103 | * VANISHED 102:103 | a3 OK done`
  expect replay("{four_messages} | {lines}") == """
    Mailbox INBOX, UIDVALIDITY 123: 2 messages
      Position  Message        Flags
      1         UID 101        ()
      2         UID 104        ()

    History
      UID 101
        line 7, position 1: ()
      UID 102
        line 8, position 2: ()
        line 14, position 2: removed
      UID 103
        line 9, position 3: ()
        line 14, position 2: removed
      UID 104
        line 10, position 4: ()

    Notes
      line 13: UID 102 is said to have vanished earlier, but still has position 2

    """
}

type Near = Int where 8 <= it <= 15

test "VANISHED (EARLIER) keeps every message, and notes the lowest UID that has a position" (
  is_shown: [Bool; 4],
  is_first_gone: Bool,
  spans: [(Near, Near); 3],
) {
  var lines = "* 4 EXISTS", placed = List<Int>()
  for uid in 10..14 {
    if not is_shown[uid - 10] { continue }
    lines.add("| * {uid - 9} FETCH (UID {uid})")
    if uid > 10 or not is_first_gone { placed.push(uid) }
  }

  if is_first_gone { lines.add("| * 1 EXPUNGE") }
  var expected = replay(lines)
  if placed.first_where(each => spans.any(((a, b)) => min(a, b) <= each <= max(a, b)))
      is some(uid) {
    expected.add(
      "\nNotes\n  line {lines.count("|") + 2}: UID {uid} is said to have vanished earlier, "
        + "but still has position {uid - 9 - Int(is_first_gone)}\n"
    )
  }

  set = spans.map(((a, b)) => "{a}:{b}").join(",")
  expect replay("{lines} | * VANISHED (EARLIER) {set}") == expected
}
