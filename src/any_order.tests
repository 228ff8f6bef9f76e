// Rules that hold of lines in any order, even one that no server would send.
import ./report
import ./session { Session }
import ./story

type Small = Int where 1 <= it <= 6
type Tag = a | b

table Verb | text: Str {
  select   | "SELECT INBOX"
  examine  | "EXAMINE Other"
  close    | "CLOSE"
  search   | "UID SEARCH ALL"
  read_all | "FETCH 1:* BODY[]"
  delete   | `STORE 2,* +FLAGS.SILENT (\Deleted)`
  by_uid   | `UID STORE 3:* +FLAGS.SILENT (\Deleted)`
  flag     | "STORE 3 +FLAGS.SILENT (x)"
  move     | "MOVE 2:4 Other"
}

table Ending | text: Str {
  ok         | "OK"
  no         | "NO"
  opened     | "OK [READ-WRITE]"
}

type AnyLine =
  | command(Tag, Verb)
  | completion(Tag, Ending)
  | exists(Small)
  | expunge(Small)
  | uid(Small, Small)
  | body(Small)
  | vanished(Small, Small, is_earlier: Bool)
  | search(Small, Small)
  | validity(Bool)
  | status(Bool)
  | closed

fn AnyLine.text(self) -> Text {
  match self {
    :command(tag, verb) => "{tag.name} {verb.text}"
    :completion(tag, ending) => "{tag.name} {ending.text}"
    :exists(count) => "* {count - 1} EXISTS"
    :expunge(position) => "* {position} EXPUNGE"
    :uid(position, uid) => "* {position} FETCH (UID {uid})"
    :body(position) => "* {position} FETCH (BODY[] NIL)"
    :vanished(a, b, is_earlier) => "* VANISHED {if is_earlier { "(EARLIER) " } else { "" }}{a}:{b}"
    :search(a, b) => "* SEARCH {a} {b}"
    :validity(is_second) => "* OK [UIDVALIDITY {1 + Int(is_second)}]"
    :status(is_second) => "* STATUS INBOX (UIDVALIDITY {1 + Int(is_second)})"
    :closed => "* OK [CLOSED]"
  }
}

// This goes on after a problem, which the tool doesn't, so as to reach deeper states.
test "no order of lines leaves a UID in two places, or a history out of order" (
  lines: List<AnyLine>,
) {
  var session = Session.new()
  for line in lines {
    session.add_line(line.text()) catch _ {}
  }

  folders = session.into_folders()
  expect report.render(folders).is_empty() == folders.is_empty()
  for folder in folders {
    mailbox = folder.mailbox
    uids =
      List.filled_by(mailbox.count(), index => mailbox.uid_at(index + 1)).filter_map(uid => uid)
    expect uids == mailbox.placed.keys()
    expect mailbox.messages.iter()
      .all((_, message) => message.history.is_sorted_by(event => event.line))
  }
}

// Returns what each line was refused for, and then the report and the traces.
fn outcome_of(lines: [AnyLine], time: Str) -> List<Text> {
  var session = Session.new(is_traced: true), shown = List<Text>()
  for line in lines {
    session.add_line(time + line.text()) catch problem {
      shown.push("line {problem.line}: {problem.message}")
    }
  }

  folders = session.into_folders()
  shown.push(report.render(folders))
  for uid in 1..=6 { shown.push(story.render(folders, uid)) }
  shown
}

test "in any order of lines, times change no problem, report or trace" (lines: List<AnyLine>) {
  expect outcome_of(lines, "2027-01-07 09:15:02,123 ") == outcome_of(lines, "")
}

// The number that follows these words, if a line has them.
fn number_after(line: Str, words: Str) -> Int? {
  rest = try line.cut_text(words).1
  rest[..rest.skip(0, ascii_set("0123456789"))].to_int()
}

// Reads a section of a trace as a developer would, keeping track of where the message is.
fn expect_positions_to_follow(section: Str, shown: Str) {
  var start = 0, position = 0, is_removed = false, last_line = 0
  for line in section.lines()[1..] {
    number = number_after(line.replace("  lines ", "  line "), "  line ")
    expect number is some(found) and found >= last_line
    last_line = number else 0

    if number_after(line, "starts at position ") is some(at) {
      (start, position, is_removed) = (at, at, false)
    } else if number_after(line, "moves from position ") is some(from) {
      to = number_after(line, " to ") else 0
      expect from == position and from - to == (number_after(line, ", as ") else 1)
      expect not is_removed
      position = to
    } else if number_after(line, "names it as position ") is some(at) {
      expect at == position and not is_removed and line.contains("which was") == (position < start)
    } else if number_after(line, "names position ") is some(at) {
      expect at <= start and (at > position or (at == position and is_removed))
    } else if number_after(line, ", position ") is some(at) {
      expect at == position and not is_removed and shown.contains("  {line}\n")
      is_removed = line.contains(": removed")
    }
  }

  if number_after(section, "ends at position ") is some(at) {
    expect at == position and not is_removed
    expect shown.contains("  {"{at}".pad_end(9)} UID {number_after(section, ": UID ") else 0} ")
  }
}

// This too goes on after a problem.
test "in any order of lines, a trace's positions follow from its moves and agree with the report" (
  lines: [AnyLine; 60],
) {
  var session = Session.new(is_traced: true)
  for count, line in lines {
    session.add_line(line.text()) catch _ {}
    if count % 10 != 9 { continue }

    folders = (copy session).into_folders()
    shown = report.render(folders)
    for uid in 1..=6 {
      sections =
        story.render(folders, uid).split_text("\n\n").filter(each => each.starts_with("Mailbox"))
      expect sections.size == shown.count("\n  UID {uid}\n") + shown.count("\n  UID {uid}, ")
      for section in sections { expect_positions_to_follow(section, shown) }
    }
  }
}
