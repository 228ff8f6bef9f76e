import ./helpers { four_messages, replay, trace_of }

const reopening = "s SELECT INBOX | * 4 EXISTS | * OK [UIDVALIDITY 123] | s OK"

fn headings(uid: Uid, lines: Str) -> List<Text> {
  trace_of(uid, lines).filter(line => line.starts_with("Mailbox"))
}

test "a heading says how the message ends" {
  closing = `b STORE 3 +FLAGS.SILENT (\Deleted) | b OK | c CLOSE | c OK`
  (lines, fate) = each(
    ("* 1 EXPUNGE", "ends at position 2"),
    ("* 3 EXPUNGE", "was removed"),
    (closing, "was removed"),
    ("{closing} | {reopening} | * 3 FETCH (UID 103)", "ends at position 3"),
    (reopening, "has no known position"),
    ("{reopening} | * VANISHED (EARLIER) 103", "was removed"),
    ("* 3 EXPUNGE | * OK [UIDVALIDITY 5]", "was forgotten on line 13"),
  )
  expect headings(103, "{four_messages} | {lines}")
    == ["Mailbox INBOX, UIDVALIDITY 123: UID 103 {fate}"]
}

test "there's a section for each history with the UID, in the report's order" {
  lines = "* 1 FETCH (UID 7) | a SELECT Work | * OK [CLOSED] | * 1 EXISTS | * OK [UIDVALIDITY 1]"
    + "| a OK | * 1 FETCH (UID 7) | * OK [UIDVALIDITY 2] | * 1 FETCH (UID 8) | * OK [UIDVALIDITY 1]"
    + "| * 1 FETCH (UID 7) | * OK [UIDVALIDITY 4] | * 1 FETCH (UID 7)"
  expect headings(7, lines) == [
    "Mailbox: UID 7 ends at position 1",
    "Mailbox Work, UIDVALIDITY 4: UID 7 ends at position 1",
    "Mailbox Work, UIDVALIDITY 1: UID 7 was forgotten on line 12",
    "Mailbox Work, UIDVALIDITY 1: UID 7 was forgotten on line 8",
  ]
}

test "a section has its own notes, apart from those about a shifted position" {
  lines = "{four_messages} | * 1 EXPUNGE | b STORE 1 +FLAGS.SILENT (x) | b OK | * 2 EXISTS"
    + "| * OK [UIDVALIDITY 5] | * 1 EXISTS"
  expect replay(lines).contains("had made it")
  expect trace_of(104, lines).last_items(3) == [
    "",
    "Notes",
    "line 15: the count fell from 3 to 2 with no removal, so earlier positions no longer apply",
  ]
}

test "history lines are the report's" {
  lines = "{four_messages} | * 4 FETCH (FLAGS ()) | * 4 FETCH (FLAGS (x))"
  expect trace_of(104, lines).filter(line => line.contains(", position"))
    == ["line 10, position 4: ()", "line 13, position 4: (x) +x"]
}
