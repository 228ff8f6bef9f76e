// Recognizes the time that a logger puts at the start of a line.

spec fn is_time_byte(byte: u8) -> Bool {
  byte is '0'..='9' | ':' | '-' | '+' | '.' | ',' | 'T' | 'Z' | '[' | ']' | ' '
}

spec fn drops_only_time_bytes(line: [u8], rest: [u8]) -> Bool {
  size = line.size - rest.size
  size >= 8 and rest == line[size..] and every at in 0..size { is_time_byte(line[at]) }
}

// Returns what follows a line's time and its one space, or none if it doesn't begin with a time.
// A CR is kept, since it may belong to a counted string.
pub fn strip(line: [u8]) -> [u8]? {
  // It only takes bytes from the front, and never a byte that no time has, such as a `*` or a CR.
  claim if result is some(rest) { may_begin(line) and drops_only_time_bytes(line, rest) }

  rest = if line.strip_prefix("[") is some(inside) {
    try (try after_time(inside)).strip_prefix("]")
  } else {
    try after_time(line)
  }

  if rest.is_empty() or rest == "\r".bytes { rest } else { rest.strip_prefix(" ") }
}

// A quick test, which is true of every line that has a time.
pub fn may_begin(line: [u8]) -> Bool { line is ['0'..='9' | '[', ..] }

const digits = ascii_set("0123456789")

fn after_time(text: [u8]) -> [u8]? {
  claim if result is some(rest) { drops_only_time_bytes(text, rest) and text[0].is_digit() }

  var rest = text
  if begins_like(rest, "0000-00-00") and rest.get(10) is some(' ' | 'T') { rest = rest[11..] }
  if not begins_like(rest, "00:00:00") { return none }

  rest = rest[8..]
  if rest is ['.' | ',', '0'..='9', ..] { rest = rest[rest.skip(1, digits)..] }
  if rest is ['+' | '-', ..] and begins_like(rest[1..], "00:00") { return rest[6..] }
  rest.strip_prefix("Z") else rest
}

// A 0 in the shape stands for any digit.
fn begins_like(text: [u8], shape: [u8]) -> Bool {
  claim result
    == (text.size >= shape.size and every at, wanted in shape {
      if wanted == '0' { '0' <= text[at] <= '9' } else { text[at] == wanted }
    })

  if text.size < shape.size { return false }
  for at, wanted in shape {
    fits = if wanted == '0' { text[at].is_digit() } else { text[at] == wanted }
    if not fits { return false }
  }

  true
}
