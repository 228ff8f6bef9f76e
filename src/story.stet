// Writes out one message's story, which `--trace` prints in place of the report.
import ./course { Move, Naming }
import ./folder { Folder, Forgotten }
import ./history { Message }
import ./mailbox { Mailbox }
import ./mentions { Mention }
import ./numbers { Position, Uid }
import ./positions { Serial }
import ./report

data Entry { line: Int, fact: Fact }

type Fact = start(Position) | move(Move) | history(Text) | command(sent_on: Int, Text)

// The order of the facts on one line of the file.
fn Fact.rank(self) -> (Int, Int) {
  match self {
    :start(_) | :move(_) => (0, 0)
    :history(_) => (1, 0)
    :command(sent_on, _) => (2, sent_on)
  }
}

// Returns nothing if the report has no history for this UID.
pub fn render(folders: [Folder], uid: Uid) -> Text {
  var out = ""
  for folder in folders {
    for index in reverse 0..folder.forgotten.size + 1 { add_section(edit out, folder, index, uid) }
  }

  out
}

// The section is about the mailbox as it was after this many changes of its validity number.
fn add_section(edit out: Text, folder: Folder, changes: Int, uid: Uid) {
  forgotten: read Forgotten? = folder.forgotten.get(changes)
  mailbox = if forgotten is some(earlier) { earlier.mailbox } else { folder.mailbox }
  serial = mailbox.by_uid.get(uid) else return
  fate = fate_of(mailbox, serial, forgotten?.line)
  report.add_heading(edit out, "{report.title_of(folder, mailbox)}: UID {uid} {fate}")

  mentions =
    mentions_between(folder.mentions, folder.forgotten.get(changes - 1)?.line, forgotten?.line)
  add_entries(edit out, mailbox, entries_of(mailbox, uid, mailbox.message(serial), mentions))

  notes = mailbox.notes.filter(note => note.remark is not :shifted(_, _))
  report.add_notes(edit out, mailbox, notes, "Notes")
}

// Returns those that were judged from one line up to, but not including, another.
fn mentions_between(mentions: [Mention], first: Int?, end: Int?) -> [Mention] {
  from = mentions.partition_point(mention => first is some(line) and mention.line < line)
  to = mentions.partition_point(mention => not (end is some(line) and mention.line >= line))
  mentions[from..to]
}

// The position comes before the removal, since a message may be found again after a CLOSE seemed to
// remove it.
fn fate_of(mailbox: Mailbox, serial: Serial, forgotten_on: Int?) -> Text {
  if forgotten_on is some(line) { return "was forgotten on line {line}" }
  if mailbox.positions.position_of(serial) is some(position) {
    return "ends at position {position}"
  }

  if mailbox.message(serial).removal() is none { "has no known position" } else { "was removed" }
}

fn entries_of(mailbox: Mailbox, uid: Uid, message: Message, mentions: [Mention]) -> List<Entry> {
  var entries = List<Entry>()
  for stay in course.stays_of(mailbox, uid, mentions) {
    entries.push(Entry { line: stay.line, fact: :start(stay.start) })
    for move in stay.moves { entries.push(Entry { line: move.line, fact: :move(move) }) }
    for (index, naming) in stay.namings {
      mention = mentions[index]
      entries.push(command_entry(mention, naming_text(mailbox, mention.line, naming)))
    }
  }

  report.each_history_line(message.history, (line, text) => entries.push(Entry {
    line,
    fact: :history(text),
  }))

  for mention in mentions {
    if mention.target.is_by_uid and mention.target.numbers.has(uid) {
      entries.push(command_entry(mention, "its UID"))
    }
  }

  entries.sort_by(entry => (entry.line, entry.fact.rank()))
  entries
}

fn add_entries(edit out: Text, mailbox: Mailbox, entries: [Entry]) {
  var first_move: Move? = none  // Of those that are being joined.
  for at, entry in entries {
    text = match entry.fact {
      :start(position) => "line {entry.line}: starts at position {position}"
      :move(move) => {
        first = first_move.take() else move
        if entries.get(at + 1)?.fact is some(:move(_)) {
          first_move = first
          continue
        }

        moves_text(mailbox, first, move)
      }
      :history(line) | :command(_, line) => line
    }

    out.add("  {text}\n")
  }
}

fn moves_text(mailbox: Mailbox, first: Move, last: Move) -> Text {
  lines = if first.line == last.line {
    "line {first.line}"
  } else {
    "lines {first.line}-{last.line}"
  }

  amount = first.from - last.to
  removed = match first.removed {
    _ if amount > 1 => "{amount.with_commas()} messages are"
    :by_serial(serial) => "{report.label(mailbox, serial)} is"
    :by_uid(uid) => "UID {uid} is"
  }

  "{lines}: moves from position {first.from} to {last.to}, as {removed} removed"
}

fn command_entry(mention: Mention, named: Str) -> Entry {
  cause = mention.cause
  command = if cause.line < mention.line {
    report.cause_text(cause)
  } else {
    report.printable(cause.title)
  }

  ending = match mention.outcome {
    some(:ok) => ""
    some(:no | :bad) => " (refused)"
    none => " (unfinished)"
  }

  text = "line {mention.line}: {command} names {named}{ending}"
  Entry { line: mention.line, fact: :command(cause.line, text) }
}

fn naming_text(mailbox: Mailbox, line: Int, naming: Naming) -> Text {
  match naming {
    :held(position, none) => "it as position {position}"
    :held(position, some(former)) => {
      other = report.label_on(mailbox, former.serial, former.line - 1)
      "it as position {position}, which was {other} until line {former.line}"
    }
    :left(position, left_on, now) => {
      other = if now is some(serial) {
        report.label_on(mailbox, serial, line)
      } else {
        "beyond the known count"
      }

      "position {position}, which it left on line {left_on}; that is now {other}"
    }
  }
}
