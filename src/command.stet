// Parses the client's commands, as far as they affect a mailbox.
import ./problem { Problem }
import ./statement { Statement }
import ./tokens { Tokens }

// `name` is in capitals, as in "UID STORE".
pub data Command { line: Int, tag: List<u8>, name: Text, request: Request }

pub type Request =
  | select(List<u8>)
  | unselect
  | authenticate
  // An app may send nonsense. That only matters if the server accepts it.
  | unreadable(Problem)
  | other

pub fn parse(statement: Statement) -> Command {
  var tokens = Tokens.new(statement)
  what = "a command or a response"
  tag = tokens.atom(what)
  var name = tokens.keyword(what)
  if not is_command_name(name) { fail tokens.expected(what) }
  if name == "UID" and not tokens.is_at_end() { name = "UID {tokens.keyword(what)}" }

  request = parse_request(name, edit tokens) catch problem { Request.unreadable(problem) }
  Command { line: statement.line, tag, name, request }
}

// This is strict so that a log with a prefix on each line, such as a time, isn't read as a long
// list of commands that do nothing.
fn is_command_name(name: Str) -> Bool {
  name.bytes[0].is_letter() and name.bytes.all(byte => byte is 'A'..='Z' | '0'..='9' | '-' | '_')
}

fn parse_request(name: Str, edit tokens: Tokens) -> Request {
  match name {
    "SELECT" | "EXAMINE" => {
      mailbox = tokens.string("a mailbox's name")
      :select(if mailbox.equals_no_case_ascii("INBOX") { mailbox.upper_ascii() } else { mailbox })
    }
    "CLOSE" | "UNSELECT" => :unselect
    "AUTHENTICATE" => :authenticate
    else => :other
  }
}
