// Parses the client's commands, as far as they affect a mailbox.
import ./flags { Change, FlagSet }
import ./history { Cause }
import ./number_set { NumberSet }
import ./problem { Problem }
import ./response { is_body }
import ./statement { Statement }
import ./tokens { Tokens }

pub data Command { tag: List<u8>, cause: Frozen<Cause>, request: Request }

pub type Request =
  | select(name: List<u8>, is_read_only: Bool)
  | store(Store)
  | store_to_search_result  // A STORE to `$`, whose messages only the server knows.
  | read_body(Target)       // A FETCH that sets \Seen.
  | peek_body(Target)       // A FETCH that asks for a body, but only by PEEK.
  | fetch_no_body(Target)
  | close  // This removes the messages that have \Deleted, and the server doesn't list them.
  | search(is_by_uid: Bool)
  | unselect
  | login
  | authenticate
  // An app may send nonsense. That only matters if the server accepts it.
  | unreadable(Problem)
  | other

pub data Target { numbers: NumberSet, is_by_uid: Bool }

pub data Store { target: Target, change: Change, is_silent: Bool }

// The messages that a STORE or a FETCH names.
pub fn Request.target(self) -> read Target? {
  match self {
    :store(store) => store.target
    :read_body(target) | :peek_body(target) | :fetch_no_body(target) => target
    else => none
  }
}

// Whether the command changes the flags of its target.
pub fn Request.changes_target(self) -> Bool { self is :store(_) | :read_body(_) }

pub fn Request.is_fetch(self) -> Bool { self is :read_body(_) | :peek_body(_) | :fetch_no_body(_) }

pub fn Request.is_login(self) -> Bool { self is :login | :authenticate }

pub fn Request.is_store(self) -> Bool { self is :store(_) | :store_to_search_result }

// Whether the command changes flags by position.
pub fn Request.is_positional(self) -> Bool { @changes_target() and @target()?.is_by_uid == false }

pub fn parse(statement: Statement) -> Command {
  var tokens = Tokens.new(statement)
  (tag, name) = parse_start(edit tokens)
  request = parse_request(name, edit tokens) catch problem { Request.unreadable(problem) }
  Command { tag, cause: cause_of(statement, tag, name), request }
}

// Returns the messages that a FETCH, STORE, COPY or MOVE names, whatever it does with them, unless
// its set has `*` or `$`.
pub fn parse_mention(statement: Statement) -> (Frozen<Cause>, Target)? {
  var tokens = Tokens.new(statement)
  (tag, name) = parse_start(edit tokens) catch _ { return none }
  if name.trim_prefix("UID ") is not "FETCH" | "STORE" | "COPY" | "MOVE" { return none }

  numbers = try NumberSet.parse(try tokens.eat_atom())
  if numbers.has_last { return none }
  (cause_of(statement, tag, name), Target { numbers, is_by_uid: name.starts_with("UID ") })
}

// Returns a command's tag and name.
fn parse_start(edit tokens: Tokens) -> (List<u8>, Text) {
  what = "a command or a response"
  tag = tokens.atom(what)
  var name = tokens.keyword(what)
  if not is_command_name(name) { fail tokens.expected(what) }
  if name == "UID" and not tokens.is_at_end() { name = "UID {tokens.keyword(what)}" }
  (tag, name)
}

fn cause_of(statement: Statement, tag: [u8], name: Str) -> Frozen<Cause> {
  Frozen.of(Cause { line: statement.line, title: "{tag.utf8_lossy()} {name}" })
}

// This is strict so that a log with a prefix on each line, such as `9:15`, isn't read as a long
// list of commands that do nothing.
fn is_command_name(name: Str) -> Bool {
  name.bytes[0].is_letter() and name.bytes.all(byte => byte is 'A'..='Z' | '0'..='9' | '-' | '_')
}

fn parse_request(name: Str, edit tokens: Tokens) -> Request {
  match name {
    "SELECT" | "EXAMINE" => :select(tokens.mailbox_name(), name == "EXAMINE")
    "SEARCH" | "UID SEARCH" => :search(name == "UID SEARCH")
    "STORE" | "UID STORE" => parse_store(edit tokens, is_by_uid: name == "UID STORE")
    "FETCH" | "UID FETCH" => parse_fetch(edit tokens, is_by_uid: name == "UID FETCH")
    "CLOSE" => :close
    "UNSELECT" => :unselect
    "LOGIN" => :login
    "AUTHENTICATE" => :authenticate
    else => :other
  }
}

fn parse_store(edit tokens: Tokens, is_by_uid: Bool) -> Request {
  written = tokens.atom("a set of messages")
  if tokens.is_at_list() { tokens.skip_value() }  // A condition, such as (UNCHANGEDSINCE 5).

  item = tokens.keyword("FLAGS")
  verb = item.trim_suffix(".SILENT")
  if verb is not "FLAGS" | "+FLAGS" | "-FLAGS" { return :other }  // Such as Gmail's labels.
  if written == "$".bytes { return :store_to_search_result }

  numbers = NumberSet.parse(written) else fail tokens.expected("a set of messages")
  named = if tokens.is_at_list() {
    FlagSet.read_list(edit tokens)
  } else {
    FlagSet.read_atoms(edit tokens)
  }

  tokens.expect_end()
  flags = named.storable()
  change: Change = match verb {
    "+FLAGS" => :add(flags)
    "-FLAGS" => :remove(flags)
    else => :replace(flags)
  }

  :store(Store {
    target: Target { numbers, is_by_uid },
    change,
    is_silent: item.ends_with(".SILENT"),
  })
}

fn parse_fetch(edit tokens: Tokens, is_by_uid: Bool) -> Request {
  // A saved search may hold any message, and the bodies that come back show which.
  written = tokens.atom("a set of messages")
  numbers =
    NumberSet.parse(if written == "$".bytes { "1:*".bytes } else { written }) else return :other
  target = Target { numbers, is_by_uid }
  var has_peek = false
  _ = tokens.eat("(")
  while not tokens.is_at_end() and not tokens.eat(")") {
    if tokens.eat_atom() is some(item) {
      if is_body(item) { return :read_body(target) }
      if ["BODY.PEEK[", "BINARY.PEEK["].any(prefix => item.starts_with_no_case_ascii(prefix)) {
        has_peek = true
      }
    } else {
      tokens.skip_value()
    }
  }

  if has_peek { :peek_body(target) } else { :fetch_no_body(target) }
}
