import server/scenarios { CommandResult }
import ./helpers { final_state, four_messages, replay }
import ./main { run_tool }

// Lines 1 to 6.
const inbox = `a SELECT INBOX | * 3 EXISTS | a OK [READ-WRITE]`
  + `| * 1 FETCH (UID 10 FLAGS ()) | * 2 FETCH (UID 20 FLAGS (x)) | * 3 FETCH (UID 30 FLAGS ())`

// The flags at each position, after some more lines.
fn flags_after(lines: Str) -> Text {
  final_state("{inbox} | {lines}")[1..].map(row => row[row.find('(') else row.size - 7..]).join(" ")
}

test "a silent STORE counts once the server accepts it" {
  expect flags_after(`b STORE 1:2 +FLAGS.SILENT (\seen) | b OK`) == `(\Seen) (\Seen x) ()`
  expect flags_after("b store 3,2,2 flags.silent y z | b OK") == "() (y z) (y z)"
  expect flags_after("b STORE 1:* -FLAGS.SILENT (X) | b OK") == "() () ()"
  expect flags_after("b STORE 9:* +FLAGS.SILENT (y) | b OK") == "() (x) (y)"
  expect flags_after("b STORE 1 +FLAGS.SILENT (y)" + each("", "| b NO", "| b BAD")) == "() (x) ()"
}

test "a STORE changes nothing that the server holds back" {
  expect flags_after("b STORE 1:3 (UNCHANGEDSINCE 5) FLAGS.SILENT (y) | b OK [MODIFIED 2]")
    == "(y) (x) (y)"
  expect flags_after("* OK [READ-ONLY] | b STORE 1 FLAGS.SILENT (y) | b OK") == "() (x) ()"
  expect flags_after("b STORE 1 +X-GM-LABELS (y) | b OK") == "() (x) ()"
}

test "the server's word comes before what the client asked for" {
  expect flags_after("b STORE 1:2 +FLAGS.SILENT (y) | * 1 FETCH (FLAGS (z)) | b OK")
    == "(z) (x y) ()"
  expect flags_after("b STORE 1:2 +FLAGS (y) | * 1 FETCH (FLAGS (z)) | b OK") == "(z) (x) ()"
  expect flags_after("b STORE 1 +FLAGS (y) | * 3 FETCH (FLAGS (z)) | b OK") == "(y) (x) (z)"
}

test "a removal that crosses a STORE on the wire shifts its target, but one during it doesn't" {
  expect flags_after("b NOOP | c STORE 2 +FLAGS.SILENT (y) | * 1 EXPUNGE | b OK | c OK")
    == "(x) (y)"
  expect flags_after("c STORE 2 +FLAGS.SILENT (y) | * 1 EXPUNGE | c OK") == "(x) ()"
}

test "a removal after the server's answer doesn't move a STORE to a second message" {
  removal = each("* 1 EXPUNGE", "* VANISHED 10")
  lines = "b STORE 2 {each("FLAGS", "FLAGS.SILENT")} (y) | * 2 FETCH (FLAGS (y)) | {removal} | b OK"
  expect flags_after(lines) == "(y) ()"
  expect replay("{inbox} | {lines}").contains("line 9: this removal came during b STORE on line 7")
}

test "a message that arrives during a STORE isn't its last" {
  expect flags_after("b STORE 3:* +FLAGS.SILENT (y) | * 4 EXISTS | b OK") == "() (x) (y) unknown"
  expect flags_after("b UID STORE * +FLAGS.SILENT (y) | * 5 EXISTS | * 4 EXPUNGE | b OK")
    == "() (x) (y) unknown"
}

test "a STORE shows only some flags of a message that hasn't been seen" {
  expect final_state("b STORE 2 +FLAGS.SILENT (y) | b OK")
    == ["Mailbox: at least 2 messages", "1 unknown unknown", "2 #2 (y ...)"]
  expect replay("b STORE * +FLAGS.SILENT (y) | b OK")
    .contains("b STORE on line 1 may also have changed")
}

test "a history names the command behind each change" {
  lines =
    "{inbox} | b STORE 2 -FLAGS (x) | * 2 FETCH (FLAGS ()) | b OK | c STORE 2 FLAGS.SILENT y | c OK"
  expect replay(lines).contains(
    "  UID 20\n    line 5, position 2: (x)\n"
      + "    line 8, position 2: () -x, in answer to b STORE on line 7\n"
      + "    line 11, position 2: (y) +y, assumed from c STORE on line 10\n"
  )
}

test "a UID STORE isn't moved by a removal" {
  expect flags_after("b UID STORE 20 +FLAGS.SILENT (y) | * 1 EXPUNGE | b OK") == "(x y) ()"
  expect flags_after("b UID STORE 5:25,30 FLAGS.SILENT (y) | b OK [MODIFIED 20]") == "(y) (x) (y)"
  expect flags_after("b UID STORE {each("*", "99:*", "30:*")} +FLAGS.SILENT (y) | b OK")
    == "() (x) (y)"
  expect flags_after("b UID STORE 10:20 +FLAGS.SILENT (y) | * 1 FETCH (FLAGS (z)) | b OK")
    == "(z) (x y) ()"
}

test "a UID STORE takes its place in the history of a message whose UID comes later" {
  lines = "{inbox} | * 4 EXISTS | * 4 FETCH (FLAGS (a)) | b UID STORE 40 FLAGS.SILENT (b) | b OK"
    + "| c STORE 4 +FLAGS.SILENT (c) | c OK | * 4 FETCH (UID 40)"
  expect replay(lines).ends_with(
    "  UID 40\n    line 8, position 4: (a)\n"
      + "    line 10: (b) +b -a, assumed from b UID STORE on line 9\n"
      + "    line 12, position 4: (b c) +c, assumed from c STORE on line 11\n"
  )
}

test "a UID STORE misses messages that had gone, or hadn't come" {
  lines = "* 1 EXPUNGE | b UID STORE 1:* +FLAGS.SILENT (y) | b OK | * 3 EXISTS | * 3 FETCH (UID 40)"
  expect flags_after(lines) == "(x y) (y) unknown"
  expect replay("{inbox} | {lines}").contains("line 7, position 1: removed\n  UID 20")
}

test "a UID STORE doesn't outlast a validity number" {
  expect flags_after(
    "* OK [UIDVALIDITY 1] | b UID STORE 10 +FLAGS.SILENT (y) | b OK"
      + "| * OK [UIDVALIDITY 2] | * 1 FETCH (UID 10)"
  ) == "unknown unknown"
}

test "a UID that's never placed gets a note, unless every message is known" {
  store = "b UID STORE 40 +FLAGS.SILENT (y) | b OK"
  expect replay("{inbox} | * 4 EXISTS | {store}")
    .contains("b UID STORE on line 8 may also have changed")
  expect replay("{inbox} | {store}") == replay(inbox)
}

test "without a count, only a UID that's named outright is known to have arrived" {
  expect final_state("b UID STORE 5 +FLAGS.SILENT (y) | b OK | * 1 FETCH (UID 5)")[1]
    == "1 UID 5 (y ...)"
  expect final_state("b UID STORE 1:* +FLAGS.SILENT (y) | b OK | * 1 FETCH (UID 5)")[1]
    == "1 UID 5 unknown"
}

test "a STORE to a saved search gets a note" {
  expect replay("{inbox} | b STORE $ +FLAGS.SILENT (y) | b OK")
    .contains("b STORE on line 7 may also have")
}

test "fetching a body marks the message as read, unless it's a peek" {
  answer = `* 1 FETCH (UID 10 BODY[] "hi") | b OK`
  read = each("FETCH 1 body[]", "UID FETCH 10 (UID BODY.PEEK[HEADER.FIELDS (To)] RFC822)")
  expect flags_after("b {read} | {answer}") == `(\Seen) (x) ()`
  expect flags_after("* OK [READ-ONLY] | b {read} | {answer}") == "() (x) ()"
  expect flags_after("b {read} | * 1 FETCH (FLAGS (y)) | {answer}") == "(y) (x) ()"
  expect flags_after("b FETCH 1 (BODY.PEEK[] BODY RFC822.HEADER) | {answer}") == "() (x) ()"
}

test "a history shows a flag being cleared, even if the others aren't known" {
  expect replay("b STORE 1 -FLAGS.SILENT (y) | b OK")
    .ends_with("line 2, position 1: unknown -y, assumed from b STORE on line 1\n")
}

test "a UID STORE misses a message that went while the mailbox was closed" {
  (before, after) = each(
    ("* 1 FETCH (UID 20)", ""),
    ("", "* 1 FETCH (UID 20)"),
    ("", "* VANISHED (EARLIER) 10,30 | * 1 FETCH (UID 20)"),
  )
  lines = "{inbox} | b SELECT INBOX | * 1 EXISTS | b OK | {before}"
    + "| c UID STORE 1:* +FLAGS.SILENT (y) | c OK | {after}"
  expect final_state(lines)[1] == "1 UID 20 (x y)"
  expect replay(lines).count("assumed from") == 1
}

test "a UID STORE that comes before any count misses a message that arrives after one" {
  lines = "b UID STORE 1:100 +FLAGS.SILENT (y) | b OK | * 1 EXISTS | * 2 EXISTS"
    + "| * 1 FETCH (UID 5) | * 2 FETCH (UID 50)"
  expect final_state(lines)[1..] == ["1 UID 5 (y ...)", "2 UID 50 unknown"]
}

test "a UID STORE gets a note if a message is removed before its UID is known" {
  lines = "* 4 EXISTS | b UID STORE 40 +FLAGS.SILENT (y) | b OK | * 4 EXPUNGE"
  expect replay("{inbox} | {lines}").contains("b UID STORE on line 8 may also have changed")
}

test "the server's word on a UID STORE stands, even if the UID is only learned later" {
  lines = "* 4 EXISTS | b UID STORE 40 +FLAGS (y) | * 4 FETCH (FLAGS (z)) | b OK"
  expect flags_after("{lines} | * 4 FETCH (UID 40)") == "() (x) () (z)"
}

test "a STORE isn't carried over a validity number that changes while it runs" {
  store =
    each("UID STORE 10 +FLAGS.SILENT (y)", "STORE 1:2 +FLAGS.SILENT y | * 1 FETCH (FLAGS (y))")
  change = each("* OK [UIDVALIDITY 2]", "* STATUS INBOX (UIDVALIDITY 2)")
  lines = "* OK [UIDVALIDITY 1] | b {store} | {change} | b OK | * 2 FETCH (UID 10)"
  expect flags_after(lines) == "unknown unknown unknown"
  expect replay("{inbox} | {lines}").contains("STORE on line 8 may also have changed")
}

test "a star still names the last message when another arrives before the answer" {
  expect flags_after(`b FETCH * BODY[] | * 4 EXISTS | * 3 FETCH (BODY[] "hi") | b OK`)
    == `() (x) (\Seen) unknown`
  expect flags_after("b STORE * +FLAGS (y) | * 4 EXISTS | * 3 FETCH (FLAGS (z)) | b OK")
    == "() (x) (z) unknown"
}

test "fetching the bodies of a saved search marks them as read" {
  expect flags_after(`b FETCH $ BODY[] | * 1 FETCH (BODY[] "hi") | b OK`) == `(\Seen) (x) ()`
}

test "a body that's sent is marked as read, however the command named its message" {
  command = each("FETCH", "UID FETCH")
  number = if command == "FETCH" { "3" } else { "30" }
  set = each("N", "1:N", "N:1", "1,N", "*", "*:*", "1,*", "N:*", "99:*", "$").replace("N", number)
  news = each("", "* 4 EXISTS", "* 5 EXISTS | * 4 EXPUNGE")
  expect flags_after("b {command} {set} BODY[] | {news} | * 3 FETCH (UID 30 BODY[] NIL) | b OK")
    .starts_with(`() (x) (\Seen)`)
}

test "a STORE can't change \\Recent" {
  expect flags_after(`* 1 FETCH (FLAGS (\Recent)) | b STORE 1 -FLAGS.SILENT (\Recent) | b OK`)
    == `(\Recent) (x) ()`
  expect flags_after(`b STORE 1 FLAGS.SILENT (\Recent \Seen) | b OK`) == `(\Seen) (x) ()`
}

test "a history leaves out flags that are repeated in another case" {
  expect replay("{inbox} | * 2 FETCH (FLAGS (X))").contains("position 2: (x)\n  UID 30")
}

test "no STORE adds or removes \\Recent, and no spelling adds a line to a history" {
  start = each("", `\Recent`, "work", `\recent WORK`)
  store = "STORE 1 {each("", "+", "-")}FLAGS.SILENT ({each("", `\Recent`, "Work", `\RECENT work`)})"
  lines =
    "* 1 FETCH (FLAGS ({start})) | * 1 FETCH (FLAGS ({start.upper_ascii()}))" + "| b {store} | b OK"
  expect final_state(lines)[1].contains(`\Recent`) == start.has('\\')
  expect replay(lines).count("position 1:") == 2
}

test "a message that slides into a STORE's position isn't deleted" {
  lines = `a3 STORE 2 +FLAGS.SILENT (\Deleted) | * 2 EXPUNGE | a3 OK done | a4 CLOSE | a4 OK done`
  expect replay("{four_messages} | {lines}") == """
    Mailbox INBOX, UIDVALIDITY 123: 3 messages
      Position  Message        Flags
      1         UID 101        ()
      2         UID 103        ()
      3         UID 104        ()

    History
      UID 101
        line 7, position 1: ()
      UID 102
        line 8, position 2: ()
        line 13, position 2: removed
      UID 103
        line 9, position 3: ()
      UID 104
        line 10, position 4: ()

    Notes
      line 13: this removal came during a3 STORE on line 12, where IMAP forbids one, so the app and the server may have meant different messages
      line 14: a3 STORE on line 12 may also have changed messages that the session doesn't identify

    """
}

test "a STORE that meets a removal changes just what it names both before and after" {
  lines = `a3 STORE 1,3 +FLAGS.SILENT (\Seen) | * 1 FETCH (UID 101 MODSEQ (55))`
    + `| * 3 FETCH (UID 103 MODSEQ (55)) | * 2 EXPUNGE | a3 OK done`
  expect replay("{four_messages} | {lines}") == """
    Mailbox INBOX, UIDVALIDITY 123: 3 messages
      Position  Message        Flags
      1         UID 101        (\\Seen)
      2         UID 103        ()
      3         UID 104        ()

    History
      UID 101
        line 7, position 1: ()
        line 16, position 1: (\\Seen) +\\Seen, assumed from a3 STORE on line 12
      UID 102
        line 8, position 2: ()
        line 15, position 2: removed
      UID 103
        line 9, position 3: ()
      UID 104
        line 10, position 4: ()

    Notes
      line 15: this removal came during a3 STORE on line 12, where IMAP forbids one, so the app and the server may have meant different messages
      line 16: a3 STORE on line 12 may also have changed messages that the session doesn't identify

    """
}

test "a removal leaves no doubt about a STORE to every message" {
  lines = `a3 STORE 1:* +FLAGS.SILENT (\Seen) | * VANISHED 102 | a3 OK done`
  expect replay("{four_messages} | {lines}") == """
    Mailbox INBOX, UIDVALIDITY 123: 3 messages
      Position  Message        Flags
      1         UID 101        (\\Seen)
      2         UID 103        (\\Seen)
      3         UID 104        (\\Seen)

    History
      UID 101
        line 7, position 1: ()
        line 14, position 1: (\\Seen) +\\Seen, assumed from a3 STORE on line 12
      UID 102
        line 8, position 2: ()
        line 13, position 2: removed
      UID 103
        line 9, position 3: ()
        line 14, position 2: (\\Seen) +\\Seen, assumed from a3 STORE on line 12
      UID 104
        line 10, position 4: ()
        line 14, position 3: (\\Seen) +\\Seen, assumed from a3 STORE on line 12

    Notes
      line 13: this removal came during a3 STORE on line 12, where IMAP forbids one, so the app and the server may have meant different messages

    """
}

test "a silent STORE skips what's in [MODIFIED], though the UIDs are only learned later"
    with scenarios {
  input = """
    a SELECT INBOX
    * 3 EXISTS
    * OK [UIDVALIDITY 7] ok
    a OK done
    b STORE 1:3 (UNCHANGEDSINCE 9) +FLAGS.SILENT (\\Seen)
    b OK [MODIFIED 2] done
    c UID SEARCH ALL
    * SEARCH 30 10 20
    c OK done

    """
  stdout = """
    Mailbox INBOX, UIDVALIDITY 7: 3 messages
      Position  Message        Flags
      1         UID 10         (\\Seen ...)
      2         UID 20         unknown
      3         UID 30         (\\Seen ...)

    History
      UID 10
        line 6, position 1: (\\Seen ...) +\\Seen, assumed from b STORE on line 5
      UID 20
        no flags seen
      UID 30
        line 6, position 3: (\\Seen ...) +\\Seen, assumed from b STORE on line 5

    """
  expect run_tool("", input) == CommandResult { stdout }
}
