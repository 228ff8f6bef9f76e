import server/scenarios { CommandResult }
import ./helpers { four_messages, labeled_file, replay, trace_of }
import ./main { run_tool }

const reopening = "s SELECT INBOX | * 4 EXISTS | * OK [UIDVALIDITY 123] | s OK"

fn headings(uid: Uid, lines: Str) -> List<Text> {
  trace_of(uid, lines).filter(line => line.starts_with("Mailbox"))
}

test "a heading says how the message ends" {
  closing = `b STORE 3 +FLAGS.SILENT (\Deleted) | b OK | c CLOSE | c OK`
  (lines, fate) = each(
    ("* 1 EXPUNGE", "ends at position 2"),
    ("* 3 EXPUNGE", "was removed"),
    (closing, "was removed"),
    ("{closing} | {reopening} | * 3 FETCH (UID 103)", "ends at position 3"),
    (reopening, "has no known position"),
    ("{reopening} | * VANISHED (EARLIER) 103", "was removed"),
    ("* 3 EXPUNGE | * OK [UIDVALIDITY 5]", "was forgotten on line 13"),
  )
  expect headings(103, "{four_messages} | {lines}")
    == ["Mailbox INBOX, UIDVALIDITY 123: UID 103 {fate}"]
}

test "there's a section for each history with the UID, in the report's order" {
  lines = "* 1 FETCH (UID 7) | a SELECT Work | * OK [CLOSED] | * 1 EXISTS | * OK [UIDVALIDITY 1]"
    + "| a OK | * 1 FETCH (UID 7) | * OK [UIDVALIDITY 2] | * 1 FETCH (UID 8) | * OK [UIDVALIDITY 1]"
    + "| * 1 FETCH (UID 7) | * OK [UIDVALIDITY 4] | * 1 FETCH (UID 7)"
  expect headings(7, lines) == [
    "Mailbox: UID 7 ends at position 1",
    "Mailbox Work, UIDVALIDITY 4: UID 7 ends at position 1",
    "Mailbox Work, UIDVALIDITY 1: UID 7 was forgotten on line 12",
    "Mailbox Work, UIDVALIDITY 1: UID 7 was forgotten on line 8",
  ]
}

test "a section has its own notes, apart from those about a shifted position" {
  lines = "{four_messages} | * 1 EXPUNGE | b STORE 1 +FLAGS.SILENT (x) | b OK | * 2 EXISTS"
    + "| * OK [UIDVALIDITY 5] | * 1 EXISTS"
  expect replay(lines).contains("had made it")
  expect trace_of(104, lines).last_items(3) == [
    "",
    "Notes",
    "line 15: the count fell from 3 to 2 with no removal, so earlier positions no longer apply",
  ]
}

test "history lines are the report's" {
  lines = "{four_messages} | * 4 FETCH (FLAGS ()) | * 4 FETCH (FLAGS (x))"
  expect trace_of(104, lines).filter(line => line.contains(", position"))
    == ["line 10, position 4: ()", "line 13, position 4: (x) +x"]
}

// Leaves out the headings and the notes.
fn story_of(uid: Uid, lines: Str) -> List<Text> {
  var story = List<Text>(), is_note = false
  for line in trace_of(uid, lines) {
    if line.starts_with("line") {
      if not is_note { story.push(line) }
    } else {
      is_note = line == "Notes"
    }
  }

  story
}

test "a message starts where it got a position, however late its UID is learned" {
  expect story_of(9, "* 1 EXISTS | * 3 EXISTS | * 4 EXISTS | * 1 EXPUNGE | * 2 FETCH (UID 9)")
    == ["line 2: starts at position 3", "line 4: moves from position 3 to 2, as #1 is removed"]

  // Without a count, any line that names a later position gives it one.
  naming = each("* 3 FETCH (FLAGS ())", "* 3 EXPUNGE", "a OK")
  expect story_of(9, "a STORE 3:* FLAGS.SILENT () | {naming} | * 2 FETCH (UID 9)")
    == ["line 2: starts at position 2"]
}

test "moves are joined until another line comes between them" {
  lines = "* 9 EXISTS | * 9 FETCH (UID 9 FLAGS ()) | * 1 EXPUNGE | * 8 FETCH (FLAGS ())"
    + "| * 7 EXPUNGE | * 7 FETCH (FLAGS (x)) | * 1 FETCH (UID 2) | * 1 EXPUNGE | * 7 EXISTS"
    + "| * 7 EXPUNGE | * 6 FETCH (FLAGS ())"
  expect story_of(9, lines) == [
    "line 1: starts at position 9",
    "line 2, position 9: ()",
    "lines 3-5: moves from position 9 to 7, as 2 messages are removed",
    "line 6, position 7: (x) +x",
    "line 8: moves from position 7 to 6, as UID 2 is removed",
    "line 11, position 6: () -x",
  ]
}

test "a message that goes with others is removed where the report says" {
  expect story_of(103, "{four_messages} | * VANISHED 101:104")[2..] == [
    "line 12: moves from position 3 to 1, as 2 messages are removed",
    "line 12, position 1: removed",
  ]

  closing = `b STORE 1:3 +FLAGS.SILENT (\Deleted) | b OK | c CLOSE | c OK`
  expect story_of(103, "{four_messages} | {closing}")[2..] == [
    "line 12: b STORE names it as position 3",
    `line 13, position 3: (\Deleted) +\Deleted, assumed from b STORE on line 12`,
    "line 15, position 3: removed, assumed from c CLOSE on line 14",
  ]
  expect story_of(104, "{four_messages} | {closing}")[2..]
    == ["line 15: moves from position 4 to 1, as 3 messages are removed"]
}

test "a message starts again after a loss of positions, if it's identified again" {
  (loss, line) = each(
    ("a SELECT INBOX | * 4 EXISTS | * OK [UIDVALIDITY 123] | a OK", 13),
    ("* 3 EXISTS | * 4 EXISTS", 12),
    ("* OK [CLOSED] | * 4 EXISTS", 13),
    ("* 4 EXISTS | * OK [UIDVALIDITY 123] | a OK [READ-WRITE]", 14),
  )
  lines = "{four_messages} | {loss} | * 1 EXPUNGE"
  expect story_of(103, lines).size == 2

  again = story_of(103, "{lines} | * 1 FETCH (UID 103)")[2..].list()
  expect again.size == 2 and again[0] == "line {line}: starts at position 2"
  expect again[1].ends_with("moves from position 2 to 1, as #5 is removed")
}

test "nothing is traced back across a new validity number" {
  (change, line) = each(
    ("* OK [UIDVALIDITY 5]", 13),
    ("a SELECT INBOX | * 3 EXISTS | * OK [UIDVALIDITY 5] | a OK", 15),
    ("a SELECT INBOX | * OK [UIDVALIDITY 5] | * 3 EXISTS | a OK", 15),
    ("a SELECT INBOX | * 3 EXISTS | * STATUS INBOX (UIDVALIDITY 5) | a OK", 15),
  )
  expect story_of(9, "{four_messages} | * 1 EXPUNGE | {change} | * 2 FETCH (UID 9)")
    == ["line {line}: starts at position 2"]
}

test "an unclear VANISHED starts a message in its gap, and moves one beyond it" {
  lines = "* 7 EXISTS | * 1 EXPUNGE | * 5 FETCH (UID 50) | * VANISHED 10 | * VANISHED 20"
    + "| * 2 FETCH (UID 40 FLAGS ()) | * VANISHED 30"
  expect story_of(40, lines) == [
    "line 5: starts at position 2",
    "line 6, position 2: ()",
    "line 7: moves from position 2 to 1, as UID 30 is removed",
  ]
  expect story_of(50, "* 6 EXISTS | * 5 FETCH (UID 50) | * VANISHED 10")
    == ["line 1: starts at position 5", "line 3: moves from position 5 to 4, as UID 10 is removed"]
  expect story_of(50, lines)[1..]
    == ["lines 2-7: moves from position 6 to 2, as 4 messages are removed"]
}

test "one VANISHED can start a message, move it and remove it" {
  expect story_of(8, "* 4 EXISTS | * VANISHED 1,3,7:8") == [
    "line 2: starts at position 2",
    "line 2: moves from position 2 to 1, as UID 7 is removed",
    "line 2, position 1: removed",
  ]
}

fn commands_of(uid: Uid, lines: Str) -> List<Text> {
  story_of(uid, lines).filter(line => line.contains(" names "))
}

test "a command by UID is listed, even if the message has no position" {
  (name, rest) = each(
    ("FETCH", "FLAGS"),
    ("FETCH", "BODY[]"),
    ("STORE", "+FLAGS (x)"),
    ("STORE", "+X-GM-LABELS (x)"),
    ("COPY", "Sent"),
    ("MOVE", "Sent"),
  )
  before = each("x NOOP | x OK | * OK | * OK", "* 3 EXPUNGE | * OK | * OK | * OK", reopening)
  expect commands_of(
    103,
    "{four_messages} | {before} | b uid {name.lower_ascii()} 7,104:102 {rest} | b OK",
  ) == ["line 16: b UID {name} names its UID"]
}

test "other commands and sets with a star or a dollar aren't listed" {
  command = each(
    "UID FETCH 103:* FLAGS",
    "UID FETCH 103,* BODY[]",
    "UID FETCH $ BODY[]",
    "UID COPY 103,$ Sent",
    "UID STORE $ FLAGS ()",
    "UID FETCH 3,102,104 FLAGS",
    "UID EXPUNGE 103",
    "UID SEARCH 103",
    "UID COPY",
    "FETCH 103 FLAGS",
  )
  expect commands_of(103, "{four_messages} | b {command} | b OK").is_empty()
}

test "a command is listed where it becomes current, or finishes if that's sooner" {
  sent = "{four_messages} | b NOOP | c UID COPY 103 x | d UID MOVE 103 x | e UID STORE 103 FLAGS ("
  expect commands_of(103, "{sent} | b OK | c NO | d OK | e BAD") == [
    "line 16: c UID COPY on line 13 names its UID (refused)",
    "line 17: d UID MOVE on line 14 names its UID",
    "line 18: e UID STORE on line 15 names its UID (refused)",
  ]
  expect commands_of(103, "{sent} | d OK | * OK | c OK") == [
    "line 16: d UID MOVE on line 14 names its UID",
    "line 16: e UID STORE on line 15 names its UID (unfinished)",
    "line 18: c UID COPY on line 13 names its UID",
  ]
  expect commands_of(103, sent).is_empty()
}

test "a command that takes several lines is listed on the first, unless it has to wait" {
  sent = "b NOOP | c UID COPY 103 \{4}"
  expect commands_of(103, "{four_messages} | b NOOP | b OK | c UID COPY 103 \{4} | + | Sent | c OK")
    == ["line 14: c UID COPY names its UID"]
  expect commands_of(103, "{four_messages} | {sent} | b OK | + | Sent | c OK")
    == ["line 14: c UID COPY on line 13 names its UID"]
}

test "a command belongs to the mailbox and the validity number that are open when it's judged" {
  ahead = each(
    "b SELECT Work | c UID COPY 103 x | * 1 EXISTS | * OK [UIDVALIDITY 123] | b OK",
    "b SELECT INBOX | c UID COPY 103 x | * 1 EXISTS | * OK | b OK [UIDVALIDITY 5]",
    "b NOOP | c UID COPY 103 x | * OK | * OK [UIDVALIDITY 5] | b OK",
  )
  sections = trace_of(103, "{four_messages} | {ahead} | * 1 FETCH (UID 103) | c OK")
    .split_where(line => line == "")
    .map(section => section.join("\n"))
  expect sections.size == 2
  for section in sections {
    expect section.contains("line 16: c UID COPY on line 13") == not section.contains("line 2: ")
  }

  closing = each("b CLOSE | c UID COPY 103 x | b OK", "b SELECT x | b NO | c UID COPY 103 x")
  expect commands_of(103, "{four_messages} | {closing} | c BAD | {reopening}").is_empty()
}

test "a command before the first response is about the mailbox that was already open" {
  expect story_of(9, "a UID FETCH 9 UID | * 2 FETCH (UID 9) | a OK")
    == ["line 1: a UID FETCH names its UID", "line 2: starts at position 2"]
  expect story_of(9, "a UID FETCH 9 UID | a BAD | {reopening} | * 2 FETCH (UID 9)")
    == ["line 4: starts at position 2"]
}

test "a command by position names the message, or else the lowest position that it has left" {
  moved = "* 9 EXISTS | * 7 FETCH (UID 70) | * 1 EXPUNGE | * 1 EXPUNGE | * 1 EXPUNGE"
  (set, named) = each(
    ("1:9", "it as position 4, which was #6 until line 5"),
    ("7,5", "position 5, which it left on line 5; that is now #8"),
    ("3,6:9", "position 6, which it left on line 4; that is now #9"),
    ("7", "position 7, which it left on line 3; that is now beyond the known count"),
  )
  expect commands_of(70, "{moved} | a COPY {set} x | a OK") == ["line 6: a COPY names {named}"]
  expect commands_of(70, "{moved} | a COPY {each("1:3,8:9", "4:*", "4,$")} x | a OK").is_empty()
}

test "a message's own removal leaves its position, until the positions are lost" {
  lines = "{four_messages} | * 1 EXPUNGE | * 2 EXPUNGE | a COPY 1:4 x | a OK | * 1 EXPUNGE"
    + "| b COPY 3 x | b NO | {each("* 0 EXISTS", "* OK [CLOSED]", reopening)} | c COPY 1:4 x | c OK"
  expect commands_of(103, lines) == [
    "line 14: a COPY names position 2, which it left on line 13; that is now UID 104",
    "line 17: b COPY names position 3, which it left on line 12; that is now beyond the known count (refused)",
  ]
}

test "a command before an unclear VANISHED isn't put down to a message in its gap" {
  lines = "* 5 EXISTS | * 1 EXPUNGE | a COPY 1:4 x | a OK | b UID COPY 30 x | b OK | * VANISHED 20"
    + "| c COPY 2:4 x | c OK | d COPY 3:4 x | d OK | * 2 FETCH (UID 30)"
  expect story_of(30, lines) == [
    "line 5: b UID COPY names its UID",
    "line 7: starts at position 2",
    "line 8: c COPY names it as position 2",
  ]
}

test "a neighbor isn't given a UID that was learned across an unclear VANISHED" {
  before =
    "* 4 EXISTS | * 3 FETCH (UID 30) | * VANISHED 10 | a COPY 2 x | a OK | * 1 FETCH (UID 20)"
  expect commands_of(30, before)
    == ["line 4: a COPY names it as position 2, which was #2 until line 3"]

  after = "* 5 EXISTS | * 3 FETCH (UID 30) | * 1 EXPUNGE | * 1 EXPUNGE | a COPY 3 x | a OK"
    + "| * VANISHED 40 | b COPY 2 x | b OK | * 2 FETCH (UID 50)"
  expect commands_of(30, after) == [
    "line 5: a COPY names position 3, which it left on line 3; that is now #5",
    "line 8: b COPY names position 2, which it left on line 4; that is now UID 50",
  ]
}

test "commands that are judged on one line come in the order that they were sent" {
  expect commands_of(103, "{four_messages} | a NOOP | b UID COPY 103 x | c COPY 3 x | b OK | c OK")
    == [
      "line 15: b UID COPY on line 13 names its UID",
      "line 15: c COPY on line 14 names it as position 3",
    ]
}

test "a command that's refused before its counted string is listed once" {
  (lines, listed) = each(
    ("b COPY 3 \{4} | b NO | b NO", "line 12: b COPY"),
    ("b COPY 3 \{4} | * 1 EXPUNGE | b BAD", "line 12: b COPY"),
    ("a NOOP | b COPY 3 \{4} | a OK | b NO", "line 14: b COPY on line 13"),
    ("a NOOP | b COPY 3 \{4} | * OK | b NO | a OK", "line 15: b COPY on line 13"),
  )
  expect commands_of(103, "{four_messages} | {lines}")
    == ["{listed} names it as position 3 (refused)"]
}

const stale_position = labeled_file(four_messages) + """
  S: * 2 EXPUNGE
  C: a3 FETCH 3 (BODY.PEEK[])
  S: * 3 FETCH (BODY[] "x")
  S: a3 OK done
  C: a4 STORE 3 +FLAGS (\\Seen)
  S: * 3 FETCH (FLAGS (\\Seen))
  S: a4 OK done

  """

test "a trace shows the wrong message being opened and marked" with scenarios {
  stdout = """
    Mailbox INBOX, UIDVALIDITY 123: UID 104 ends at position 3
      line 2: starts at position 4
      line 10, position 4: ()
      line 12: moves from position 4 to 3, as UID 102 is removed
      line 13: a3 FETCH names it as position 3, which was UID 103 until line 12
      line 16: a4 STORE names it as position 3, which was UID 103 until line 12
      line 17, position 3: (\\Seen) +\\Seen, in answer to a4 STORE on line 16

    """
  expect run_tool("--trace 104", stale_position) == CommandResult { stdout }
}

test "a trace shows the commands missing the message that was meant" with scenarios {
  stdout = """
    Mailbox INBOX, UIDVALIDITY 123: UID 103 ends at position 2
      line 2: starts at position 3
      line 9, position 3: ()
      line 12: moves from position 3 to 2, as UID 102 is removed
      line 13: a3 FETCH names position 3, which it left on line 12; that is now UID 104
      line 16: a4 STORE names position 3, which it left on line 12; that is now UID 104

    """
  expect run_tool("--trace 103", stale_position) == CommandResult { stdout }
}

test "a UID with no history has no trace" with scenarios {
  (input, message) = each(
    (stale_position, "the session never shows UID 999"),
    ("* 3 EXISTS\n* VANISHED 999\n", "the session never shows UID 999"),
    ("* OK ready\n", "the session never opens a mailbox, so it never shows UID 999"),
    ("* 1 EXISTS\n* 2 EXPUNGE\n", "line 2: there is no position 2 in a mailbox of 1"),
  )
  expect run_tool("--trace 999", input)
    == CommandResult { exit_code: 1, stderr: "mailbox-sync: {message}\n" }
}

test "a trace goes back to before the UID was learned" with scenarios {
  input = """
    C: a1 SELECT INBOX
    S: * 5 EXISTS
    S: * OK [UIDVALIDITY 123] ok
    S: a1 OK [READ-WRITE] done
    C: a2 IDLE
    S: + idling
    S: * 6 EXISTS
    S: * 1 EXPUNGE
    S: * 7 EXISTS
    S: * 2 EXPUNGE
    S: * 6 EXPUNGE
    C: DONE
    S: a2 OK done
    C: a3 STORE 4 +FLAGS.SILENT (\\Seen)
    S: a3 OK done
    C: a4 UID FETCH 106:* (FLAGS)
    S: * 4 FETCH (UID 106 FLAGS (\\Seen Work))
    S: * 5 FETCH (UID 107 FLAGS ())
    S: a4 OK done
    C: a5 STORE 1 +FLAGS.SILENT (\\Deleted)
    S: a5 OK done
    C: a6 CLOSE
    S: a6 OK done

    """
  stdout = """
    Mailbox INBOX, UIDVALIDITY 123: UID 106 ends at position 3
      line 7: starts at position 6
      lines 8-10: moves from position 6 to 4, as 2 messages are removed
      line 14: a3 STORE names it as position 4, which was #5 until line 10
      line 15, position 4: (\\Seen ...) +\\Seen, assumed from a3 STORE on line 14
      line 17, position 4: (\\Seen Work)
      line 23: moves from position 4 to 3, as #2 is removed

    Notes
      line 23: a6 CLOSE on line 22 may also have removed messages whose flags the session doesn't show

    """
  expect run_tool("--trace 106", input) == CommandResult { stdout }
}

test "a trace shows commands that wait, are refused or never finish" with scenarios {
  input = labeled_file(four_messages) + """
    C: a3 NOOP
    C: a4 STORE 4 +FLAGS.SILENT (\\Seen)
    S: * VANISHED 101:102
    S: a3 OK done
    S: a4 BAD no such message
    C: a5 STORE 2 +FLAGS.SILENT (\\Flagged)
    C: a6 COPY 4,2 Archive
    S: a5 OK done
    S: a6 NO no such message
    C: a7 FETCH 4:3 (FLAGS)
    S: a7 BAD no such message
    C: a8 UID MOVE 100:110 Trash

    """
  stdout = """
    Mailbox INBOX, UIDVALIDITY 123: UID 104 ends at position 2
      line 2: starts at position 4
      line 10, position 4: ()
      line 14: moves from position 4 to 2, as 2 messages are removed
      line 15: a4 STORE on line 13 names position 4, which it left on line 14; that is now beyond the known count (refused)
      line 17: a5 STORE names it as position 2, which was UID 102 until line 14
      line 19, position 2: (\\Flagged) +\\Flagged, assumed from a5 STORE on line 17
      line 19: a6 COPY on line 18 names it as position 2, which was UID 102 until line 14 (refused)
      line 21: a7 FETCH names position 3, which it left on line 14; that is now beyond the known count (refused)
      line 23: a8 UID MOVE names its UID (unfinished)

    """
  expect run_tool("--trace 104", input) == CommandResult { stdout }
}

test "a trace goes on after its message is removed, until the mailbox is reopened" with scenarios {
  input = labeled_file(four_messages) + """
    C: a3 STORE 2 +FLAGS.SILENT (\\Deleted)
    S: * 2 EXPUNGE
    S: a3 OK done
    C: a4 MOVE 2 Trash
    S: * 2 EXPUNGE
    S: a4 OK done
    C: a5 UID STORE 102 +FLAGS.SILENT (\\Seen)
    S: a5 OK done
    C: a6 SELECT INBOX
    S: * 2 EXISTS
    S: * OK [UIDVALIDITY 123] ok
    S: a6 OK [READ-WRITE] done
    C: a7 COPY 2 Archive
    S: a7 OK done

    """
  stdout = """
    Mailbox INBOX, UIDVALIDITY 123: UID 102 was removed
      line 2: starts at position 2
      line 8, position 2: ()
      line 12: a3 STORE names it as position 2
      line 13, position 2: removed
      line 15: a4 MOVE names position 2, which it left on line 13; that is now UID 103
      line 18: a5 UID STORE names its UID

    Notes
      line 13: this removal came during a3 STORE on line 12, where IMAP forbids one, so the app and the server may have meant different messages
      line 14: a3 STORE on line 12 may also have changed messages that the session doesn't identify

    """
  expect run_tool("--trace 102", input) == CommandResult { stdout }
}

test "a trace has a section for each mailbox and validity number" with scenarios {
  input = labeled_file(four_messages) + """
    C: a3 SELECT Work
    S: * 1 EXISTS
    S: * OK [UIDVALIDITY 9] ok
    S: a3 OK [READ-WRITE] done
    C: a4 UID FETCH 103 (FLAGS)
    S: * 1 FETCH (UID 103 FLAGS (Work))
    S: a4 OK done
    C: a5 SELECT INBOX
    S: * 3 EXISTS
    S: * OK [UIDVALIDITY 123] ok
    S: a5 OK [READ-WRITE] done
    C: a6 COPY 3 Archive
    S: a6 OK done
    C: a7 FETCH 2 (UID FLAGS)
    S: * 2 FETCH (UID 103 FLAGS (\\Seen))
    S: a7 OK done
    C: a8 SELECT INBOX
    S: * 2 EXISTS
    S: * OK [UIDVALIDITY 124] ok
    S: a8 OK [READ-WRITE] done
    C: a9 UID FETCH 103 (FLAGS)
    S: * 1 FETCH (UID 103 FLAGS ())
    S: a9 OK done
    C: a10 EXAMINE Work
    S: * 1 EXISTS
    S: * OK [UIDVALIDITY 9] ok
    S: a10 OK [READ-ONLY] done

    """
  stdout = """
    Mailbox INBOX, UIDVALIDITY 124: UID 103 ends at position 1
      line 30: starts at position 1
      line 32: a9 UID FETCH names its UID
      line 33, position 1: ()

    Mailbox INBOX, UIDVALIDITY 123: UID 103 was forgotten on line 30
      line 2: starts at position 3
      line 9, position 3: ()
      line 20: starts at position 2
      line 25: a7 FETCH names it as position 2
      line 26, position 2: (\\Seen) +\\Seen

    Mailbox Work, UIDVALIDITY 9: UID 103 has no known position
      line 13: starts at position 1
      line 16: a4 UID FETCH names its UID
      line 17, position 1: (Work)

    """
  expect run_tool("--trace 103", input) == CommandResult { stdout }
}

test "a problem is reported after the trace so far" with scenarios {
  input = """
    C: a1 SELECT INBOX
    S: * 4 EXISTS
    S: * OK [UIDVALIDITY 123] ok
    S: a1 OK [READ-WRITE] done
    C: a2 FETCH 1,4 (UID)
    S: * 1 FETCH (UID 101)
    S: * 4 FETCH (UID 110)
    S: a2 OK done
    C: a3 STORE 2:3 +FLAGS.SILENT (\\Flagged)
    S: a3 OK done
    S: * VANISHED 105
    C: a4 FETCH 2 (UID FLAGS)
    S: * 2 FETCH (UID 107 FLAGS (\\Flagged))
    S: a4 OK done
    S: * 9 EXPUNGE

    """
  stdout = """
    Mailbox INBOX, UIDVALIDITY 123: UID 107 ends at position 2
      line 11: starts at position 2
      line 12: a4 FETCH names it as position 2
      line 13, position 2: (\\Flagged)

    Notes
      line 11: UID 105 vanished from somewhere in positions 2-3

    Incomplete: the session couldn't be followed from line 15 on.

    """
  expect run_tool("--trace 107", input) == CommandResult {
    exit_code: 1,
    stdout,
    stderr: "mailbox-sync: line 15: there is no position 9 in a mailbox of 3\n",
  }
}

test "a trace with no notes is marked as incomplete too" with scenarios {
  input = "S: * 1 EXISTS\r\nS: * 1 FETCH (UID 5 FLAGS ())\r\nS: * 2 EXPUNGE\r\n"
  stdout = """
    Mailbox: UID 5 ends at position 1
      line 1: starts at position 1
      line 2, position 1: ()

    Incomplete: the session couldn't be followed from line 3 on.

    """
  expect run_tool("--trace 5", input) == CommandResult {
    exit_code: 1,
    stdout,
    stderr: "mailbox-sync: line 3: there is no position 2 in a mailbox of 1\n",
  }
}
