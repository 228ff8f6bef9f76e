import ./folder { Folder }
import ./numbers { Uid }
import ./report
import ./session { Session }
import ./story

// Lines 1 to 11, which put UIDs 101 to 104 at positions 1 to 4, with no flags.
pub const four_messages = "a1 SELECT INBOX | * 4 EXISTS | * OK [UIDVALIDITY 123] ok"
  + "| * OK [UIDNEXT 105] ok | a1 OK [READ-WRITE] done | a2 FETCH 1:* (UID FLAGS)"
  + "| * 1 FETCH (UID 101 FLAGS ()) | * 2 FETCH (UID 102 FLAGS ())"
  + "| * 3 FETCH (UID 103 FLAGS ()) | * 4 FETCH (UID 104 FLAGS ()) | a2 OK done"

// Turns lines that are separated by `|` into a file's contents.
pub fn plain_file(lines: Str) -> Text { lines.split('|').map(line => "{line.trim()}\n").join("") }

// The same with labels, for lines where the server's all begin with `*` or have an OK.
pub fn labeled_file(lines: Str) -> Text {
  var file = ""
  for line in plain_file(lines).lines() {
    label = if line.starts_with("*") or line.contains(" OK") { "S:" } else { "C:" }
    file.add("{label} {line}\n")
  }

  file
}

fn follow(take session: Session, lines: Str) -> List<Folder> {
  for line in lines.split('|') { session.add_line(line.trim()) }
  session.finish()
  session.into_folders()
}

// Returns the report on a session whose lines are separated by `|`.
pub fn replay(lines: Str) -> Text { report.render(follow(Session.new(), lines)) }

// Returns the lines of a trace through such a session, without their indents.
pub fn trace_of(uid: Uid, lines: Str) -> List<Text> {
  story.render(follow(Session.new(is_traced: true), lines), uid)
    .lines()
    .map(line => copy line.trim())
}

// Returns each mailbox's heading and rows from that report, with single spaces.
pub fn final_state(lines: Str) -> List<Text> {
  replay(lines)
    .split_text("\n\n")
    .filter(section => section.starts_with("Mailbox"))
    .flat_map(section => section.lines().map(line => line.words().list().join(" ")))
    .filter(line => not line.starts_with("Position"))
}
