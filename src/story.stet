// Writes out one message's story, which `--trace` prints in place of the report.
import ./course { Move }
import ./folder { Folder }
import ./history { Message }
import ./mailbox { Mailbox }
import ./numbers { Position, Uid }
import ./positions { Serial }
import ./report

data Entry { line: Int, fact: Fact }

type Fact = start(Position) | move(Move) | history(Text)

// The order of the facts on one line of the file.
fn Fact.rank(self) -> Int {
  match self {
    :start(_) | :move(_) => 0
    :history(_) => 1
  }
}

// Returns nothing if the report has no history for this UID.
pub fn render(folders: [Folder], uid: Uid) -> Text {
  var out = ""
  for folder in folders {
    add_section(edit out, folder, folder.mailbox, uid, forgotten_on: none)
    for earlier in reverse folder.forgotten {
      add_section(edit out, folder, earlier.mailbox, uid, forgotten_on: earlier.line)
    }
  }

  out
}

fn add_section(edit out: Text, folder: Folder, mailbox: Mailbox, uid: Uid, forgotten_on: Int?) {
  serial = mailbox.by_uid.get(uid) else return
  fate = fate_of(mailbox, serial, forgotten_on)
  report.add_heading(edit out, "{report.title_of(folder, mailbox)}: UID {uid} {fate}")
  add_entries(edit out, mailbox, entries_of(mailbox, uid, mailbox.message(serial)))

  notes = mailbox.notes.filter(note => note.remark is not :shifted(_, _))
  report.add_notes(edit out, mailbox, notes, "Notes")
}

// The position comes before the removal, since a message may be found again after a CLOSE seemed to
// remove it.
fn fate_of(mailbox: Mailbox, serial: Serial, forgotten_on: Int?) -> Text {
  if forgotten_on is some(line) { return "was forgotten on line {line}" }
  if mailbox.positions.position_of(serial) is some(position) {
    return "ends at position {position}"
  }

  if mailbox.message(serial).removal() is none { "has no known position" } else { "was removed" }
}

fn entries_of(mailbox: Mailbox, uid: Uid, message: Message) -> List<Entry> {
  var entries = List<Entry>()
  for stay in course.stays_of(mailbox, uid) {
    entries.push(Entry { line: stay.line, fact: :start(stay.start) })
    for move in stay.moves { entries.push(Entry { line: move.line, fact: :move(move) }) }
  }

  report.each_history_line(message.history, (line, text) => entries.push(Entry {
    line,
    fact: :history(text),
  }))

  entries.sort_by(entry => (entry.line, entry.fact.rank()))
  entries
}

fn add_entries(edit out: Text, mailbox: Mailbox, entries: [Entry]) {
  var first_move: Move? = none  // Of those that are being joined.
  for at, entry in entries {
    text = match entry.fact {
      :start(position) => "line {entry.line}: starts at position {position}"
      :move(move) => {
        first = first_move.take() else move
        if entries.get(at + 1)?.fact is some(:move(_)) {
          first_move = first
          continue
        }

        moves_text(mailbox, first, move)
      }
      :history(line) => line
    }

    out.add("  {text}\n")
  }
}

fn moves_text(mailbox: Mailbox, first: Move, last: Move) -> Text {
  lines = if first.line == last.line {
    "line {first.line}"
  } else {
    "lines {first.line}-{last.line}"
  }

  amount = first.from - last.to
  removed = match first.removed {
    _ if amount > 1 => "{amount.with_commas()} messages are"
    :by_serial(serial) => "{report.label(mailbox, serial)} is"
    :by_uid(uid) => "UID {uid} is"
  }

  "{lines}: moves from position {first.from} to {last.to}, as {removed} removed"
}
