// Joins the lines that one side sent into whole commands or responses, and sets their counted
// strings aside, so that nothing later can mistake those bytes for syntax.
import ./problem { Problem }

// Stands in a Statement's text for a counted string. No line can hold this byte.
pub const string_mark: u8 = '\n'

// A whole command or response, which begins on `line`. `strings` has an item for each mark in
// `text`.
pub data Statement { line: Int, text: List<u8>, strings: List<List<u8>> }

pub type Assembler {
  pub readonly unfinished: Statement? = none,
  pub readonly owed: Size = 0,  // The bytes of the current counted string that are still to come.
  // Whether the last line ended in `{n}`, after which a client waits to be told to go on. It
  // doesn't after `{n+}`.
  pub readonly asked_to_go_on: Bool = false,
}
  claim @owed == 0 or @unfinished is not none

spec fn Assembler.syntax(self) -> [u8] {
  if @unfinished is some(statement) { statement.text } else { [] }
}

// The number in a `{12}` or a `{12+}` that ends a line.
spec fn written_count(syntax: [u8]) -> Int? {
  open = syntax.find_last('{') else return none
  if syntax[syntax.size - 1] != '}' { return none }

  end = if syntax[syntax.size - 2] == '+' { syntax.size - 2 } else { syntax.size - 1 }
  digits = syntax[open + 1..end]
  if digits.size > 0 and every byte in digits { '0' <= byte <= '9' } {
    value_of_digits(digits, 10)
  } else {
    none
  }
}

// Whether this is `before` once it has taken a line, and returned `completed`. The bytes that were
// owed come off the front of the line, and only the rest can end a statement or begin a count.
pub spec fn Assembler.is_after_line(
  self,
  before: Assembler,
  line: [u8],
  completed: Statement?,
) -> Bool {
  if before.owed > line.size {
    return completed is none
      and @owed == before.owed - line.size - 1
      and @syntax() == before.syntax()
  }

  syntax = line[before.owed..].strip_suffix("\r") else line[before.owed..]
  if completed is some(statement) {
    @unfinished is none
      and statement.text == before.syntax() + syntax
      and (written_count(syntax) is none or ends_in_prose(statement.text))
  } else {
    @unfinished is not none and written_count(syntax) is some(count) and @owed == count
  }
}

pub fn Assembler.new() -> Assembler { Assembler {} }

// Takes a line without its LF, and returns the statement if the line completes one.
pub fn Assembler.add_line(edit self, number: Int, line: [u8]) -> Statement? {
  // A line that's wholly inside a counted string completes nothing, and adds nothing to the syntax.
  claim if old @owed > line.size {
    succeeds
      and result is none
      and @owed == old @owed - line.size - 1
      and @syntax() == (old self).syntax()
  }

  claim if succeeds { @is_after_line(old self, line, result) }

  var statement = @unfinished.take() else Statement { line: number, text: [], strings: [] }
  @asked_to_go_on = false

  counted = min(@owed, line.size)
  if edit statement.strings.last() is some(string) {
    string.extend(line[..counted])
    if @owed > line.size { string.push('\n') }
  }

  if @owed > line.size {
    @owed -= line.size + 1
    @unfinished = statement
    return none
  }

  @owed = 0
  syntax = line[counted..].strip_suffix("\r") else line[counted..]
  statement.text.extend(syntax)
  count = trailing_count(syntax) else return statement
  if ends_in_prose(statement.text) { return statement }

  size = count.digits.parse_digits(10)
  @owed = (if size is some(n) { Size.of(n) } else { none })
    else fail Problem { line: number, message: "a counted string is impossibly long" }
  @asked_to_go_on = not count.has_plus
  statement.text.truncate(statement.text.size - count.width)
  statement.text.push(string_mark)
  statement.strings.push([])
  @unfinished = statement
  none
}

// A count as it's written: `{12}`, `{12+}` or, for binary data, `~{12}`.
data WrittenCount { digits: [u8], has_plus: Bool, width: Int }

fn trailing_count(syntax: [u8]) -> WrittenCount? {
  claim if result is some(count) {
    written_count(syntax) is some(size) and size == value_of_digits(count.digits, 10)
  } else {
    written_count(syntax) is none
  }

  (before, braced) = (try syntax.strip_suffix("}")).cut_last('{')
  inside = try braced
  digits = inside.strip_suffix("+") else inside
  if digits.is_empty() or not digits.all(byte => byte.is_digit()) { return none }

  width = syntax.size - before.size + Int(before.ends_with("~"))
  WrittenCount { digits, has_plus: inside.ends_with("+"), width }
}

// A status response or a continuation request ends in free text, where `{3}` announces nothing.
// Only the bracketed code before that text can hold a counted string.
fn ends_in_prose(text: [u8]) -> Bool {
  if text.starts_with("+ ") { return true }
  [_, word, rest] = text.words_n(3) else return false
  if not is_status_word(word) { return false }

  // This is the one code with strings in it, and they may hold a bracket.
  if rest.starts_with_no_case_ascii("[BADCHARSET (") { return closes_list(rest) }
  not rest.starts_with("[") or rest.has(']')
}

// Whether there's a `)` outside quotes.
fn closes_list(text: [u8]) -> Bool {
  var is_quoted = false, is_escaped = false
  for byte in text {
    if byte == ')' and not is_quoted { return true }
    if byte == '"' and not is_escaped { is_quoted = not is_quoted }
    is_escaped = byte == '\\' and not is_escaped
  }

  false
}

pub fn is_status_word(word: [u8]) -> Bool {
  ["OK", "NO", "BAD", "BYE", "PREAUTH"].any(status => word.equals_no_case_ascii(status))
}

// The first word: a command's tag, the same tag on its completion, `*` or `+`.
pub fn Statement.tag(self) -> [u8] { @text.cut(' ').0 }

// Where a counted string ends partway through a line, its bytes make no difference to the syntax
// that follows, or to where the statement ends.
pub fn counted_bytes_are_inert(take first: Assembler, line: [u8], other: [u8]) -> Bool {
  require first.owed <= line.size, other.size == line.size
  require line[first.owed..] == other[first.owed..]
  claim if succeeds { result }

  var second = copy first
  a = first.add_line(1, line)
  b = second.add_line(1, other)
  a?.text == b?.text
    and first.unfinished?.text == second.unfinished?.text
    and first.owed == second.owed
}
