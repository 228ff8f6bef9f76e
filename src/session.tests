import server/scenarios { CommandResult }
import ./helpers { final_state, replay }
import ./main { run_tool }
import ./report

// Lines 1 to 6.
pub const inbox = `a SELECT inbox | * 2 EXISTS | * OK [UIDVALIDITY 7] | a OK [READ-WRITE]`
  + `| * 1 FETCH (UID 10 FLAGS ()) | * 2 FETCH (UID 20 FLAGS (\Seen))`

test "a new validity number forgets the UIDs, even if the old number comes back" {
  change = each(
    "* OK [UIDVALIDITY 8] | * OK [UIDVALIDITY 7]",
    "b SELECT INBOX | * 2 EXISTS | b OK [UIDVALIDITY 8] | * OK [UIDVALIDITY 7]",
    "b SELECT INBOX | * OK [UIDVALIDITY 8] | b OK | c SELECT INBOX | * 2 EXISTS | * OK [UIDVALIDITY 7] | c OK",
  )
  lines = "{inbox} | {change} | * 1 FETCH (UID 20)"
  expect final_state(lines)
    == ["Mailbox INBOX, UIDVALIDITY 7: 2 messages", "1 UID 20 unknown", "2 unknown unknown"]
  expect replay(lines).contains("History, UIDVALIDITY 7, whose UIDs were forgotten on line ")
}

test "lines that continue a command are passed over" {
  expect replay("{inbox} | b AUTHENTICATE PLAIN | + | AGFiYw== | b OK | c IDLE | + | done | c OK")
    == replay(inbox)
}

test "a session that begins partway gives the least count" {
  expect final_state("* 4 FETCH (UID 9) | * 2 EXPUNGE")
    == ["Mailbox: at least 3 messages", "1-2 unknown unknown", "3 UID 9 unknown"]
}

test "a count that falls by itself unties the positions" {
  lines = "{inbox} | * 1 EXISTS"
  expect final_state(lines) == ["Mailbox INBOX, UIDVALIDITY 7: 1 message", "1 unknown unknown"]
  expect replay(lines).contains("line 7: the count fell from 2 to 1 with no removal")
}

test "what can't be followed is a problem" {
  (lines, line) = each(
    ("12:00:01 S: * 1 EXPUNGE", 7),
    ("< * 1 EXPUNGE", 7),
    ("stray", 7),
    ("b SELECT ( | b OK", 8),
    ("b NOOP | c SELECT X | * 5 EXISTS | c OK", 10),
    ("b SELECT X | * 5 EXISTS | * 5 FETCH (FLAGS ()) | b OK", 10),
    ("b SELECT X | * 5 EXISTS | * 5 FETCH (FLAGS ()) | * OK [UIDVALIDITY 9] | b OK", 11),
  )
  expect replay("{inbox} | {lines}") fails Problem(problem) and problem.line == line
}

test "control characters don't reach the terminal" {
  expect not replay("a SELECT \u{1b}[2J | * 1 EXISTS | a OK | * 1 FETCH (FLAGS (\u{1b}c))")
    .has('\u{1b}')
}

test "a UID SEARCH that lists every message ties them all" {
  lines = "{inbox} | * 3 EXISTS | b UID SEARCH ALL | * SEARCH 30 10 20 (MODSEQ 4) | b OK"
  expect final_state(lines)[3] == "3 UID 30 unknown"

  search = each("b UID SEARCH UNSEEN | * SEARCH 10 30", "b SEARCH ALL | * SEARCH 1 2 3")
  expect final_state("{inbox} | * 3 EXISTS | {search} | b OK")[3] == "3 unknown unknown"
}

test "the positions that a SEARCH finds aren't taken for UIDs" {
  answers =
    each("* SEARCH 20 | * SEARCH 1 2 | b OK | c OK", "* SEARCH 1 2 | c OK | * SEARCH 20 | b OK")
  expect final_state("* 2 EXISTS | b UID SEARCH UNSEEN | c SEARCH ALL | {answers}")[1]
    == "1-2 unknown unknown"
  expect final_state("* 2 EXISTS | b UID SEARCH ALL | c SEARCH ALL | * SEARCH 1 3 | b OK")[2]
    == "2 UID 3 unknown"
}

test "STATUS can show that a closed mailbox's validity number has changed" {
  closed = "{inbox} | b UNSELECT | b OK"
  expect replay("{closed} | * STATUS Inbox (UIDVALIDITY 7) | * STATUS Other (UIDVALIDITY 8)")
    == replay(inbox)
  expect final_state("{closed} | * STATUS \{5} | INBOX (MESSAGES 9 UIDVALIDITY 8)")
    == ["Mailbox INBOX, UIDVALIDITY 8: size unknown"]
}

test "a closed mailbox's histories are printed apart once STATUS gives a new validity number"
    with scenarios {
  input = """
    a SELECT INBOX
    * 1 EXISTS
    * OK [UIDVALIDITY 7] ok
    a OK done
    * 1 FETCH (UID 10 FLAGS ())
    b UNSELECT
    b OK done
    c STATUS INBOX (UIDVALIDITY)
    * STATUS INBOX (UIDVALIDITY 8)
    c OK done

    """
  stdout = """
    Mailbox INBOX, UIDVALIDITY 8: size unknown

    History, UIDVALIDITY 7, whose UIDs were forgotten on line 9
      UID 10
        line 5, position 1: ()

    """
  expect run_tool("", input) == CommandResult { stdout }
}

test "STATUS leaves the open mailbox its count when its validity number changes" {
  expect final_state("{inbox} | * STATUS INBOX (UIDVALIDITY 8)")
    == ["Mailbox INBOX, UIDVALIDITY 8: 2 messages", "1-2 unknown unknown"]
}

test "a change that the server never answered gets a note" {
  lines = "{inbox} | b STORE 1 +FLAGS (x)" + each("", "| c NOOP | c OK")
  expect replay(lines).ends_with("line 7: b STORE never finished, so its effect may be missing\n")
  expect final_state(lines) == final_state(inbox)
}

test "an unfinished command that was sent behind a SELECT gets a note in that mailbox" {
  lines = each("", inbox) + "| b SELECT Sent | c STORE 1 +FLAGS (x) | * 1 EXISTS | b OK"
  (first, sent) = replay(lines).cut_text("Mailbox Sent")
  expect (sent else "").contains("c STORE never finished") and not first.contains("Notes")
}

// Returns the report on a file's contents, or none if they're refused.
fn report_on(file: Str) -> Text? {
  var session = Session.new(), rest = file
  {
    while rest.cut('\n') is (line, some(after)) {
      session.add_line(line)
      rest = after
    }

    if not rest.is_empty() { session.add_line(rest, has_lf: false) }
    session.finish()
  } catch _ {
    return none
  }

  report.render(session.into_folders())
}

// A cut between two lines can't be noticed, so that's the most that any cut may pass for.
test "a file that's cut at any byte is refused, or reads as one that's cut between lines" {
  statements = [
    "a SELECT INBOX",
    "* 14 EXISTS",
    "* OK [UIDVALIDITY 123] valid",
    "a OK [READ-WRITE] done",
    "* VANISHED 110:119",
    "b UID SEARCH ALL",
    "* SEARCH 1 2 12 345",
    "b OK done",
    "* 4 FETCH (BODY[] \{11}\n* 1 EXPUNGE FLAGS (Work) UID 345)",
    "c STORE 1:4 (UNCHANGEDSINCE 5) +FLAGS.SILENT (\\Deleted)",
    "c OK [MODIFIED 2,3] done",
    "* OK [UIDVALIDITY 123]",
    "* STATUS INBOX (UIDVALIDITY 123 MESSAGES 4)",
    "* VANISHED 12",
    "* 2 EXPUNGE",
    "d SELECT INBOX",
    "* OK [CLOSED]",
    "* 1 EXISTS",
    "* VANISHED (EARLIER) 100:345",
    "d OK [READ-ONLY] done",
  ]

  (time, label, ending) = (each("", "[09:15:02.5] "), each("", "S: "), each("\n", "\r\n"))
  var file = ""
  for statement in statements {
    side = if label != "" and statement[0] != '*' and not statement.contains(" OK") {
      "C: "
    } else {
      label
    }

    line = time + side + statement.replace("\n", ending + time + side) + ending
    (without, with_it) = (report_on(file), report_on(file + line))
    expect with_it is not none
    for size in 1..line.size {
      cut = report_on(file + line[..size])
      expect cut is none or cut == without or cut == with_it
    }

    file += line
  }
}

test "wherever a file ends, its report warns once of each change that's outstanding" {
  commands = [
    "a SELECT X", "b STORE 1 FLAGS x", "n NOOP", "c SELECT Y", "d FETCH 1 BODY[]", "e CLOSE",
  ]
  responses = [
    "* 1 EXISTS", "a OK", "b OK", "n OK", "* OK [CLOSED]", "* 1 EXISTS", "c OK", "d OK", "e OK",
  ]
  lost = each("", "b OK", "d OK")
  received = responses[..each(1..=9)].filter(line => line != lost)
  shown = replay("{commands.join("|")} | {received.join("|")}")
  for line in commands.filter(each => each != "n NOOP") {
    words = line.words().list()
    expect shown.count("{words[0]} {words[1]} never finished")
      == Int(not received.any(answer => answer == "{words[0]} OK"))
  }
}
