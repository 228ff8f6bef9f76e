// Parses the responses that say something about a mailbox, and passes over the others.
import ./flags { FlagSet }
import ./number_set { NumberSet }
import ./numbers { Count, Position, Uid, parse_count, parse_position, parse_uid }
import ./statement { Statement }
import ./tokens { Tokens }

pub type Response =
  | exists(Count)
  | expunge(Position)
  | vanished(NumberSet)
  | vanished_earlier(NumberSet)
  | fetch(Fetch)
  | search(List<Uid>)
  | validity_of(name: List<u8>, validity: Count)  // From STATUS.
  | status(Code)                                  // An untagged OK.
  | completion(Completion)                        // The tagged response that ends a command.
  | bye
  | preauth
  | other

pub data Fetch {
  position: Position,
  uid: Uid? = none,
  flags: FlagSet? = none,
  has_body: Bool = false,
}

pub data Completion { tag: List<u8>, outcome: Outcome, code: Code }

// The messages that a STORE left alone.
pub fn Completion.unchanged(self) -> NumberSet {
  if @code is :modified(numbers) { numbers } else { NumberSet.empty() }
}

pub type Outcome = ok | no | bad

// What's in the brackets that may follow OK.
pub type Code =
  | validity(Count)
  | modified(NumberSet)  // The messages that failed a STORE's condition.
  | access(is_read_only: Bool)
  | closed  // The responses from here on are about the next mailbox.
  | other

pub fn parse(statement: Statement) -> Response {
  var tokens = Tokens.new(statement)
  tag = tokens.atom("a response")
  if tag == "+".bytes { return :other }

  word = tokens.atom("a response")
  if tag != "*".bytes {
    outcome = Outcome.from_name(word.lower_ascii().into_text_lossy())
      else fail tokens.expected("OK, NO or BAD after a tag")
    return :completion(Completion { tag, outcome, code: parse_code(edit tokens) })
  }

  if word[0].is_digit() { return parse_numbered(word, edit tokens) }
  if not word[0].is_letter() { fail tokens.expected("a number or a name after \"*\"") }
  match word.upper_ascii().into_text_lossy() {
    "OK" => :status(parse_code(edit tokens))
    "BYE" => :bye
    "PREAUTH" => :preauth
    "SEARCH" => parse_search(edit tokens)
    "STATUS" => parse_mailbox_status(edit tokens)
    "VANISHED" => parse_vanished(edit tokens)
    "EXISTS" | "RECENT" | "EXPUNGE" | "FETCH" => fail tokens.expected("a number after \"*\"")
    else => :other
  }
}

// A list such as (MODSEQ 5) may follow the numbers.
fn parse_search(edit tokens: Tokens) -> Response {
  var numbers = List<Uid>()
  while tokens.eat_atom() is some(word) {
    numbers.push(parse_uid(word) else fail tokens.expected("a message's number"))
  }

  :search(numbers)
}

fn parse_mailbox_status(edit tokens: Tokens) -> Response {
  name = tokens.mailbox_name()
  if not tokens.eat("(") { fail tokens.expected("a list after the mailbox's name") }

  var validity: Count? = none
  while not tokens.eat(")") {
    if tokens.keyword("an item's name or \")\"") == "UIDVALIDITY" {
      what = "a validity number"
      validity = parse_count(tokens.atom(what)) else fail tokens.expected(what)
    } else {
      tokens.skip_value()
    }
  }

  :validity_of(name, validity else return :other)
}

fn parse_vanished(edit tokens: Tokens) -> Response {
  is_earlier = tokens.eat("(")
  if is_earlier and not (tokens.keyword("EARLIER") == "EARLIER" and tokens.eat(")")) {
    fail tokens.expected("(EARLIER)")
  }

  uids = NumberSet.parse(tokens.atom("a set of UIDs")) else fail tokens.expected("a set of UIDs")
  if uids.has_last { fail tokens.expected("a set of UIDs with no \"*\"") }
  tokens.expect_end()
  if is_earlier { :vanished_earlier(uids) } else { :vanished(uids) }
}

fn parse_numbered(number: [u8], edit tokens: Tokens) -> Response {
  count = parse_count(number) else fail tokens.expected("a number of at most 32 bits")
  names = "EXISTS, RECENT, EXPUNGE or FETCH"
  response: Response = match tokens.keyword(names) {
    "EXISTS" => :exists(count)
    "RECENT" => :other
    "EXPUNGE" => :expunge(position_of(count, tokens))
    "FETCH" => :fetch(parse_fetch(position_of(count, tokens), edit tokens))
    else => fail tokens.expected(names)
  }

  tokens.expect_end()
  response
}

fn position_of(number: Count, tokens: Tokens) -> Position {
  Position.of(number) else fail tokens.expected("a position, which counts from 1")
}

fn parse_fetch(position: Position, edit tokens: Tokens) -> Fetch {
  if not tokens.eat("(") { fail tokens.expected("a list after FETCH") }

  var fetch = Fetch { position }
  while not tokens.eat(")") {
    name = tokens.keyword("an item's name or \")\"")
    match name {
      "UID" => {
        uid = parse_uid(tokens.atom("a UID")) else fail tokens.expected("a UID")
        if fetch.uid is some(first) and first != uid { fail tokens.expected("only one UID") }
        fetch.uid = uid
      }
      "FLAGS" => fetch.flags = FlagSet.read_list(edit tokens)
      else => {
        if is_body(name) { fetch.has_body = true }
        if name.has('[') and not name.has(']') { skip_rest_of_section(edit tokens) }
        tokens.skip_value()
      }
    }
  }

  fetch
}

// Whether asking for this item marks a message as read. BODY.PEEK[] and RFC822.HEADER don't.
pub fn is_body(item: [u8]) -> Bool {
  ["BODY[", "BINARY["].any(prefix => item.starts_with_no_case_ascii(prefix))
    or ["RFC822", "RFC822.TEXT"].any(name => item.equals_no_case_ascii(name))
}

// An item's name can hold spaces and a list, as BODY[HEADER.FIELDS (To From)]<0> does.
fn skip_rest_of_section(edit tokens: Tokens) {
  loop {
    if tokens.eat_atom() is some(atom) {
      if atom.has(']') { return }
    } else {
      tokens.skip_value()
    }
  }
}

// Leaves the free text after the code unread, since its quotes and parentheses needn't balance.
fn parse_code(edit tokens: Tokens) -> Code {
  name = (tokens.eat_atom() else return :other).upper_ascii().utf8_lossy()
  if name.starts_with("[") and not name.has(']') and not tokens.has_ahead(']') {
    fail tokens.expected("\"]\" after a status code")
  }

  match name {
    "[UIDVALIDITY" => {
      what = "a validity number"
      :validity(parse_count(code_argument(edit tokens, what)) else fail tokens.expected(what))
    }
    "[MODIFIED" => {
      what = "a set of messages"
      :modified(NumberSet.parse(code_argument(edit tokens, what)) else fail tokens.expected(what))
    }
    "[READ-WRITE]" => :access(false)
    "[READ-ONLY]" => :access(true)
    "[CLOSED]" => :closed
    else => :other
  }
}

// Only the bracket shows that a number is whole.
fn code_argument(edit tokens: Tokens, what: Str) -> List<u8> {
  (argument, some(_)) = tokens.atom(what).cut(']') else fail tokens.expected("\"]\" after {what}")
  copy argument
}
