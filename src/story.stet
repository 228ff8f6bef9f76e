// Writes out one message's story, which `--trace` prints in place of the report.
import ./folder { Folder }
import ./mailbox { Mailbox }
import ./numbers { Uid }
import ./positions { Serial }
import ./report

// Returns nothing if the report has no history for this UID.
pub fn render(folders: [Folder], uid: Uid) -> Text {
  var out = ""
  for folder in folders {
    add_section(edit out, folder, folder.mailbox, uid, forgotten_on: none)
    for earlier in reverse folder.forgotten {
      add_section(edit out, folder, earlier.mailbox, uid, forgotten_on: earlier.line)
    }
  }

  out
}

fn add_section(edit out: Text, folder: Folder, mailbox: Mailbox, uid: Uid, forgotten_on: Int?) {
  serial = mailbox.by_uid.get(uid) else return
  fate = fate_of(mailbox, serial, forgotten_on)
  report.add_heading(edit out, "{report.title_of(folder, mailbox)}: UID {uid} {fate}")
  report.each_history_line(mailbox.message(serial).history, (_, text) => out.add("  {text}\n"))

  notes = mailbox.notes.filter(note => note.remark is not :shifted(_, _))
  report.add_notes(edit out, mailbox, notes, "Notes")
}

// The position comes before the removal, since a message may be found again after a CLOSE seemed to
// remove it.
fn fate_of(mailbox: Mailbox, serial: Serial, forgotten_on: Int?) -> Text {
  if forgotten_on is some(line) { return "was forgotten on line {line}" }
  if mailbox.positions.position_of(serial) is some(position) {
    return "ends at position {position}"
  }

  if mailbox.message(serial).removal() is none { "has no known position" } else { "was removed" }
}
