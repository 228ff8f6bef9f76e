// Reads a statement's atoms, strings and nested lists.
import ./problem { Problem }
import ./statement { Statement, string_mark }

const spaces = ascii_set(" \t")
const atom_ends = ascii_set(" \t()\"\n")

pub type Token = open | close | atom([u8]) | string(List<u8>)

// Holds the part of a statement that hasn't been read.
pub type Tokens { line: Int, rest: [u8], strings: [List<u8>] }

pub fn Tokens.new(statement: Statement) -> Tokens {
  Tokens { line: statement.line, rest: statement.text, strings: statement.strings }
}

pub fn Tokens.expected(self, what: Str) -> Problem {
  Problem { line: @line, message: "expected {what}" }
}

pub fn Tokens.is_at_end(self) -> Bool { @rest.trim_start_chars(spaces).is_empty() }

pub fn Tokens.is_at_list(self) -> Bool { @rest.trim_start_chars(spaces).starts_with("(") }

pub fn Tokens.has_ahead(self, byte: u8) -> Bool { @rest.has(byte) }

pub fn Tokens.expect_end(self) {
  if not @is_at_end() { fail @expected("the end of the line") }
}

// Consumes a parenthesis if it comes next.
pub fn Tokens.eat(edit self, parenthesis: Str) -> Bool {
  @rest = @rest.trim_start_chars(spaces).strip_prefix(parenthesis) else return false
  true
}

// Consumes an atom if one comes next.
pub fn Tokens.eat_atom(edit self) -> [u8]? {
  text = @rest.trim_start_chars(spaces)
  end = text.find_in_or_end(atom_ends)
  if end == 0 { return none }

  @rest = text[end..]
  text[..end]
}

pub fn Tokens.atom(edit self, what: Str) -> [u8] { @eat_atom() else fail @expected(what) }

// Reads an atom whose case doesn't matter, and returns it in capitals.
pub fn Tokens.keyword(edit self, what: Str) -> Text { @atom(what).upper_ascii().into_text_lossy() }

// Reads an atom, a quoted string or a counted string.
pub fn Tokens.string(edit self, what: Str) -> List<u8> {
  match take @next(what) {
    :atom(bytes) => copy bytes
    :string(bytes) => bytes
    :open | :close => fail @expected(what)
  }
}

// INBOX is the only name whose case doesn't matter.
pub fn Tokens.mailbox_name(edit self) -> List<u8> {
  name = @string("a mailbox's name")
  if name.equals_no_case_ascii("INBOX") { name.upper_ascii() } else { name }
}

// Passes over one value. It counts parentheses and doesn't recurse, so lists can nest to any depth.
pub fn Tokens.skip_value(edit self) {
  var depth = 0
  loop {
    match @next(if depth == 0 { "a value" } else { "\")\"" }) {
      :open => depth += 1
      :close if depth == 0 => fail @expected("a value")
      :close => depth -= 1
      :atom(_) | :string(_) => {}
    }

    if depth == 0 { return }
  }
}

fn Tokens.next(edit self, what: Str) -> Token {
  if @eat_atom() is some(bytes) { return :atom(bytes) }

  text = @rest.trim_start_chars(spaces)
  first = text.first() else fail @expected(what)
  @rest = text[1..]
  match first {
    '(' => :open
    ')' => :close
    '"' => :string(@rest_of_quoted_string())
    else => {
      string = @strings.first() else panic("each mark has a counted string")
      @strings = @strings[1..]
      :string(string)
    }
  }
}

fn Tokens.rest_of_quoted_string(edit self) -> List<u8> {
  text = @rest
  var string = List<u8>(), is_escaped = false
  for at, byte in text {
    if byte == string_mark { break }
    if byte == '"' and not is_escaped {
      @rest = text[at + 1..]
      return string
    }

    is_escaped = byte == '\\' and not is_escaped
    if not is_escaped { string.push(byte) }
  }

  fail @expected("a closing quote")
}
