import server/scenarios { CommandResult }
import ./helpers { four_messages, replay }
import ./main { run_tool }

// Lines 1 to 6.
const inbox = "a SELECT INBOX | * 4 EXISTS | a OK"
  + "| * 1 FETCH (UID 10) | * 2 FETCH (UID 20) | * 3 FETCH (FLAGS ())"

fn notes_after(lines: Str) -> Text { replay("{inbox} | {lines}").cut_text("\nNotes\n").1 else "" }

test "a STORE to a position that has changed hands is explained" {
  answer = each("", "| * 2 FETCH (FLAGS (y))", "| * 2 FETCH (MODSEQ (4))")
  expect notes_after(
    "* 1 EXPUNGE | * 3 EXPUNGE | b STORE 2 FLAGS (y) {answer} | b OK | * 2 FETCH (UID 30)"
  )
    == "  line 9: b STORE named position 2, which had been UID 20 on line 5.\n"
      + "    The removal on line 7 had made it UID 30.\n"
}

test "a STORE that was sent before a removal arrived is explained" {
  expect notes_after(
    "b NOOP | c STORE 2:3 FLAGS (y) | * 2 EXPUNGE | * 2 FETCH (FLAGS ()) | b OK | c OK"
  )
    == "  line 8: c STORE named position 2, which had been UID 20 on line 5.\n"
      + "    The removal on line 9, which arrived after the command was sent, had made it #3.\n"
}

test "a STORE after an unclear VANISHED is explained" {
  expect notes_after("* VANISHED 30 | b STORE 3 FLAGS (y) | b OK")
    == "  line 7: UID 30 vanished from somewhere in positions 3-4\n"
      + "  line 8: b STORE named position 3, which had been #3 on line 6.\n"
      + "    The removal on line 7 had made it #4.\n"
}

test "a note gives no UID to a message that an unclear VANISHED may have removed" {
  gap = "* 6 EXISTS | * 5 FETCH (FLAGS ()) | * 6 FETCH (UID 60)"
  vanish = "* VANISHED 50"
  store = "b STORE 5 FLAGS (y) | b OK"
  expect notes_after("{gap} | {vanish} | * 4 FETCH (UID 40) | {store}")
    .contains("position 5, which had been #5 on line 8.")

  // These UIDs are certain, since one was removed before the VANISHED and the other is outside it.
  expect notes_after(
    "{gap} | * 7 EXISTS | * 4 FETCH (UID 40) | * 4 EXPUNGE | {vanish} | b STORE 4 FLAGS (y) | b OK"
  ).ends_with("had been UID 40 on line 11.\n    The removal on line 13 had made it UID 60.\n")

  later = "* 5 EXISTS | * 1 EXPUNGE | b STORE 3 FLAGS (y) | b OK | {vanish} | * 2 FETCH (UID 30)"
  expect notes_after(later).contains("The removal on line 8 had made it #4.")
}

test "a STORE that can't have been misled needs no explaining" {
  lines = each(
    "* 3 EXPUNGE | b STORE 2 FLAGS (y) | b OK",
    "* 1 EXPUNGE | * 2 FETCH (UID 30) | b STORE 2 FLAGS (y) | b OK",
    "* 1 EXPUNGE | b UID STORE 20 FLAGS (y) | * 1 FETCH (UID 20 FLAGS (y)) | b OK",
    "* 1 EXPUNGE | b STORE 1:* FLAGS (y) | b OK",
    "* 1 EXPUNGE | b STORE 2 FLAGS (y) | b NO",
    "* 1 EXPUNGE | b SELECT INBOX | * 3 EXISTS | b OK | c STORE 2 FLAGS (y) | c OK",
  )
  expect notes_after(lines) == ""
}

test "a SEARCH names positions, as a FETCH does" {
  (search, store) = ("b SEARCH UNSEEN | * SEARCH 2 4 | b OK", "FLAGS (y) | c OK")
  expect notes_after("* 5 EXISTS | {search} | * 1 EXPUNGE | c STORE 4 {store}")
    .starts_with("  line 12: c STORE named position 4, which had been #4 on line 9.\n")
  expect notes_after("* 5 EXISTS | * 1 EXPUNGE | {search} | c STORE 2 {store}") == ""
}

test "a stale STORE is explained when it's answered along with an earlier one" {
  lines = `a3 NOOP | * 2 EXPUNGE | a3 OK done | a4 STORE 1 +FLAGS (\Flagged)`
    + `| a5 STORE 3 +FLAGS (\Seen) | * 1 FETCH (FLAGS (\Flagged)) | * 3 FETCH (FLAGS (\Seen))`
    + `| a4 OK done | a5 OK done`
  expect replay("{four_messages} | {lines}") == """
    Mailbox INBOX, UIDVALIDITY 123: 3 messages
      Position  Message        Flags
      1         UID 101        (\\Flagged)
      2         UID 103        ()
      3         UID 104        (\\Seen)

    History
      UID 101
        line 7, position 1: ()
        line 17, position 1: (\\Flagged) +\\Flagged, in answer to a4 STORE on line 15
      UID 102
        line 8, position 2: ()
        line 13, position 2: removed
      UID 103
        line 9, position 3: ()
      UID 104
        line 10, position 4: ()
        line 18, position 3: (\\Seen) +\\Seen
        line 20, position 3: (\\Seen), assumed from a5 STORE on line 16

    Notes
      line 16: a5 STORE named position 3, which had been UID 103 on line 9.
        The removal on line 13 had made it UID 104.

    """
}

type Place = Int where 1 <= it <= 3

// N stands for a position.
table Exchange | command: Str                | answer: Str              | changes_flags: Bool {
  store        | "STORE N +FLAGS (y)"        | "* N FETCH (FLAGS (y))"  | true
  silent       | "STORE N +FLAGS.SILENT (y)" | "* N FETCH (MODSEQ (5))" | true
  body         | "FETCH N BODY[]"            | "* N FETCH (BODY[] NIL)" | true
  flags        | "FETCH N FLAGS"             | "* N FETCH (FLAGS ())"   | false
  search       | "SEARCH N"                  | "* SEARCH N"             | false
}

test "commands that are sent together are judged by what the app had seen, however they're answered" (
  removed: Place,
  sent: [(Exchange, Place, Bool); 4],
) {
  var commands = "", responses = "", held = "", expected = ""
  for index, (exchange, place, is_ok_held) in sent {
    commands.add("| t{index} {exchange.command.replace(" N", " {place}")}")
    responses.add(
      "| {exchange.answer.words().map(word => if word == "N" { "{place}" } else { "{word}" }).join(" ")}"
    )
    held.add("| t{index} OK")
    if not is_ok_held { responses.add(replace(edit held, "")) }
    if exchange.changes_flags and place >= removed {
      expected.add(
        "  line {13 + index}: t{index} {exchange.command.cut(' ').0} named position {place}, "
          + "which had been UID {100 + place} on line {6 + place}.\n"
          + "    The removal on line 12 had made it UID {101 + place}.\n"
      )
    }
  }

  report = replay("{four_messages} | * {removed} EXPUNGE {commands} {responses} {held}")
  expect (report.cut_text("\nNotes\n").1 else "") == expected
}

type Wide = Int where 1 <= it <= 6
type Some = List<Wide> where it.size <= 4

test "a STORE's note is for its first position that changed hands, whichever the server reports" (
  has_count: Bool,
  is_seen: [Bool; 8],
  removed: [Wide; 2],
  seen_again: Some,
  spans: [(Wide, Wide); 2],
  is_silent: Bool,
  reported: Some,
) {
  var lines: List<Text> = [if has_count { "* 8 EXISTS" } else { "* OK" }]
  var uids: List<Int> = [1, 2, 3, 4, 5, 6, 7, 8], heard = Map<Int, Int>()
  for uid in uids {
    if not is_seen[uid - 1] { continue }
    lines.push("* {uid} FETCH (UID {uid})")
    heard[uid] = uid
  }

  for position in removed {
    lines.push("* {position} EXPUNGE")
    uids.remove(position - 1)
  }

  for position in seen_again {
    lines.push("* {position} FETCH (FLAGS ())")
    heard[position] = uids[position - 1]
  }

  named = [1, 2, 3, 4, 5, 6].filter(at => spans.any(((a, b)) => min(a, b) <= at <= max(a, b)))
  set = spans.map(((a, b)) => "{a}:{b}").join(",")
  lines.push("b STORE {set} +FLAGS{if is_silent { ".SILENT" } else { "" }} (y)")
  answers = reported.map(position => "* {position} FETCH (FLAGS (y))").join("|")
  notes = replay("{lines.join("|")} | {answers} | b OK").cut_text("\nNotes\n").1 else ""
  expect notes == (replay("{lines.join("|")} | b OK").cut_text("\nNotes\n").1 else "")

  if named.first_where(at => heard.get(at) is some(uid) and uid != uids[at - 1]) is some(first) {
    expect notes.contains("named position {first}, which had been UID {first} ")
    expect notes.count("had made it") == 1
  } else {
    expect notes == ""
  }
}

test "a STORE that waited through a removal is explained, though that message isn't reported" {
  expect notes_after(
    "b NOOP | c STORE 1,3 FLAGS (y) | * 3 EXPUNGE | b OK | * 1 FETCH (FLAGS (y)) | c OK"
  ).ends_with("on line 9, which arrived after the command was sent, had made it #4.\n")
}

test "a message that the server refused to change, or had changed before a removal, isn't blamed" {
  lines = each(
    "* 2 EXPUNGE | b STORE 1,3 FLAGS (y) | * 1 FETCH (FLAGS (y)) | b OK [MODIFIED 3]",
    "b STORE 1,3 FLAGS (y) | * 1 FETCH (FLAGS (y)) | * 2 EXPUNGE | b OK",
    "b STORE 1:2 FLAGS (y) | * 2 FETCH (FLAGS (y)) | * 1 EXPUNGE | b OK",
  )
  expect not notes_after(lines).contains("had made it")
}

test "a STORE that's answered from the top down is explained by its lowest position"
    with scenarios {
  input = """
    a SELECT INBOX
    * 4 EXISTS
    a OK done
    * 1 FETCH (UID 101 FLAGS ())
    * 2 FETCH (UID 102 FLAGS ())
    * 3 FETCH (UID 103 FLAGS ())
    * 4 FETCH (UID 104 FLAGS ())
    * 1 EXPUNGE
    b STORE 2:3 +FLAGS (\\Seen)
    * 3 FETCH (FLAGS (\\Seen))
    * 2 FETCH (FLAGS (\\Seen))
    b OK done

    """
  stdout = """
    Mailbox INBOX: 3 messages
      Position  Message        Flags
      1         UID 102        ()
      2         UID 103        (\\Seen)
      3         UID 104        (\\Seen)

    History
      UID 101
        line 4, position 1: ()
        line 8, position 1: removed
      UID 102
        line 5, position 2: ()
      UID 103
        line 6, position 3: ()
        line 11, position 2: (\\Seen) +\\Seen, in answer to b STORE on line 9
      UID 104
        line 7, position 4: ()
        line 10, position 3: (\\Seen) +\\Seen, in answer to b STORE on line 9

    Notes
      line 9: b STORE named position 2, which had been UID 102 on line 5.
        The removal on line 8 had made it UID 103.

    """
  expect run_tool("", input) == CommandResult { stdout }
}

test "a STORE of the wrong message is explained when only its others are reported" with scenarios {
  input = """
    a SELECT INBOX
    * 4 EXISTS
    a OK done
    * 1 FETCH (UID 101 FLAGS ())
    * 2 FETCH (UID 102 FLAGS ())
    * 3 FETCH (UID 103 FLAGS ())
    * 4 FETCH (UID 104 FLAGS (\\Seen))
    * 2 EXPUNGE
    b STORE 1,3 +FLAGS (\\Seen)
    * 1 FETCH (FLAGS (\\Seen))
    b OK done

    """
  stdout = """
    Mailbox INBOX: 3 messages
      Position  Message        Flags
      1         UID 101        (\\Seen)
      2         UID 103        ()
      3         UID 104        (\\Seen)

    History
      UID 101
        line 4, position 1: ()
        line 10, position 1: (\\Seen) +\\Seen, in answer to b STORE on line 9
      UID 102
        line 5, position 2: ()
        line 8, position 2: removed
      UID 103
        line 6, position 3: ()
      UID 104
        line 7, position 4: (\\Seen)

    Notes
      line 9: b STORE named position 3, which had been UID 103 on line 6.
        The removal on line 8 had made it UID 104.

    """
  expect run_tool("", input) == CommandResult { stdout }
}
