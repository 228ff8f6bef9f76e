import ./report
import ./session { Session }

// Returns the report on a session whose lines are separated by `|`.
pub fn replay(lines: Str) -> Text {
  var session = Session.new()
  for line in lines.split('|') { session.add_line(line.trim()) }
  session.finish()
  report.render(session.into_folders())
}

// Returns each mailbox's heading and rows from that report, with single spaces.
pub fn final_state(lines: Str) -> List<Text> {
  replay(lines)
    .split_text("\n\n")
    .filter(section => section.starts_with("Mailbox"))
    .flat_map(section => section.lines().map(line => line.words().list().join(" ")))
    .filter(line => not line.starts_with("Position"))
}
