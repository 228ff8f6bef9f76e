// Shows each statement as "LINE SIDE TEXT", with `#` for a counted string, and then those strings.
fn split(lines: [Str]) -> List<Text> {
  var transcript = Transcript.new(), shown = List<Text>()
  for line in lines {
    (side, statement) = transcript.add_line(line) else continue
    strings = statement.strings.map(string => " <{string.utf8_lossy()}>").join("")
    shown.push(
      "{statement.line} {side.name} {statement.text.utf8_lossy().replace("\n", "#")}{strings}"
    )
  }

  transcript.finish()
  shown
}

test "without labels, a line's shape says who sent it" {
  expect split(["* OK hi", "", "a IDLE", "+", "DONE", "a ok done", "+abc=", "*"]) == [
    "1 server * OK hi",
    "3 client a IDLE",
    "4 server +",
    "5 client DONE",
    "6 server a ok done",
    "7 client +abc=",
    "8 client *",
  ]
}

test "labels aren't part of a counted string, and the two sides may overlap" {
  lines = ["\u{feff}S: * 1 FETCH (A \{9}", "S: C: x", "C: b NOOP", "", "S:", "S: end)"]
  expect split(lines) == ["3 client b NOOP", "1 server * 1 FETCH (A #) <C: x\n\nend>"]
}

test "an uploaded message isn't taken for a response" {
  expect split(["a APPEND X \{13}", "* 4 EXISTS", "+ go", "* 1 EXPUNGE", "", "", "a OK"]) == [
    "2 server * 4 EXISTS",
    "3 server + go",
    "1 client a APPEND X # <* 1 EXPUNGE\n\n>",
    "7 server a OK",
  ]
  expect split(["a APPEND X \{11+}", "* 1 EXPUNGE"]) == ["1 client a APPEND X # <* 1 EXPUNGE>"]
}

test "a refused upload has no counted string" {
  expected: List<Text> = ["2 server a NO full", "3 client b NOOP"]
  expect split(["a APPEND X \{99}", "a NO full", "b NOOP"]) == expected
  expect split(["C: a APPEND X \{99}", "S: a NO full", "C: b NOOP"]) == expected
}

test "a missing label, go-ahead or ending is a problem" {
  expect split(["S: * OK", "* 1 EXISTS"]) fails Problem { line: 2, .. }
  expect split(["a APPEND X \{5}", "hello"]) fails Problem { line: 2, .. }
  expect split(["a APPEND X \{11}", "* 1 EXPUNGE", "a OK"]) fails Problem { line: 3, .. }
  expect split(["* OK", "* 1 FETCH (A \{50}", "short)"]) fails Problem { line: 2, .. }
  expect split(["* OK", "a APPEND X \{50+}", "short"]) fails Problem { line: 2, .. }
}

test "a bracket in a charset's name doesn't hide the count that follows it" {
  expect split([`a NO [BADCHARSET ("]" {11}`, "* 1 EXPUNGE)] no"])
    == [`1 server a NO [BADCHARSET ("]" #)] no <* 1 EXPUNGE>`]
}

test "an upload isn't read as responses when another command with its tag is refused" {
  lines = ["a NOOP", "a APPEND X \{11}", "a NO", "+ go", "* 1 EXPUNGE", "a OK"]
  expect split(lines) fails Problem { line: 4, .. }
}

table Charset | written: Str {
  plain       | "UTF-8"
  bracket     | "x]"
  quoted      | `")] "`
  escaped     | `"\")]\\"`
}

test "a count is heeded anywhere in a list of charsets, and not after it" (names: List<Charset>) {
  start = "a NO [BADCHARSET (" + names.map(name => "{name.written} ").join("")
  expect split(["{start}\{11}", "* 1 EXPUNGE)] \{3}", "b NOOP"])
    == ["1 server {start}#)] \{3} <* 1 EXPUNGE>", "3 client b NOOP"]
}

table Interruption | line: Str {
  news             | "* 4 EXISTS"
  other_refused    | "b NO"
  other_accepted   | "b OK"
  twin_refused     | "a NO"
  twin_accepted    | "a OK"
}

test "nothing before the go-ahead lets an upload pass for a response" (first: List<Interruption>) {
  var lines: List<Str> = ["b NOOP", "a NOOP", "a APPEND X \{11}"]
  for interruption in first { lines.push(interruption.line) }
  lines.extend(["+ go", "* 1 EXPUNGE"])

  shown = split(lines) catch _ {
    expect first.has(:twin_refused) or first.has(:twin_accepted)
    return
  }

  expect shown.last() == "3 client a APPEND X # <* 1 EXPUNGE>"
}

test "times aren't part of a counted string, but the line endings after them are" {
  (time, label) = (each("09:15:02", "[2027-01-07 09:15:02.5Z]"), each("", "S: "))
  lines = ["* 1 FETCH (A \{27}\r", "\r", "09:15:03 x\r", "* 1 EXPUNGE\r", ")\r"]
  timed = lines.map(line => "{time} {label}{line}")
  expect split(timed.map(line => line[..]))
    == ["1 server * 1 FETCH (A #) <\r\n09:15:03 x\r\n* 1 EXPUNGE\r\n>"]
}

test "a time by itself is a blank line, even in a counted string" {
  expect split([
    "\u{feff}09:15:02",
    "09:15:02 a APPEND X \{3+}",
    "09:15:02\r",
    "09:15:02",
    "09:15:02",
  ]) == ["2 client a APPEND X # <\r\n\n>"]
  expect split(["09:15:02 C: a APPEND X \{1+}", "09:15:02", "09:15:02 C: x"])
    == ["1 client a APPEND X # <x>"]
}

test "mail that begins with a time is left alone in a log without times" {
  expect split(["09:15:02", "* 1 FETCH (A \{21}", "09:15:02 * 1 EXPUNGE", ")", "* 2 EXPUNGE"])
    == ["2 server * 1 FETCH (A #) <09:15:02 * 1 EXPUNGE\n>", "5 server * 2 EXPUNGE"]
  expect split(["C: a APPEND X \{10+}", "C: 09:15:02 x"]) == ["1 client a APPEND X # <09:15:02 x>"]
}

test "a log may begin without a time and have them later" {
  expect split(["* OK hi", "09:15:02 a APPEND X \{11}", "+", "09:15:03 * 1 EXPUNGE", "a OK"])
    == ["1 server * OK hi", "3 server +", "2 client a APPEND X # <* 1 EXPUNGE>", "5 server a OK"]
}

test "once a log begins with a time, every command and response needs one" {
  lines: List<Str> = each(
    ["", "09:15:02 a IDLE", " \r", each("* 1 EXPUNGE", "+", "DONE", "9:15 b NOOP", "S: a OK")],
    ["", "09:15:02 C: a IDLE", " \r", each("S: * 1 EXPUNGE", "C: DONE", "* 1 EXPUNGE")],
    ["09:15:02 * 1 FETCH (A \{1}", "", ")", "* 1 EXPUNGE"],
    ["09:15:02 a APPEND X \{9}", "09:15:02 * OK", "", "+"],
    ["09:15:02 S: * 1 FETCH (A \{9}", "S: x", "", "C: b NOOP"],
  )
  expect split(lines) fails Problem { line: 4, message: "expected a time" }
}

test "a time by itself doesn't make the log one that begins with a time" {
  expect split(["09:15:02", "* OK", "a NOOP"]) == ["2 server * OK", "3 client a NOOP"]
}

test "the later lines of a command or a response need no time" {
  (label, last_time) = (each("", "S: "), each("", "09:15:03 "))
  expect split(["09:15:02 {label}* 1 FETCH (A \{12}", "{label}* 1 EXPUNGE", "{last_time}{label})"])
    == ["1 server * 1 FETCH (A #) <* 1 EXPUNGE\n>"]
  expect split(["09:15:02 a APPEND X \{11}", "09:15:03 +", "* 1 EXPUNGE"])
    == ["2 server +", "1 client a APPEND X # <* 1 EXPUNGE>"]
}

test "a counted string that ends well with or without its times is a problem" {
  // Without its time, this string would swallow the removal, and the FETCH would still be whole.
  swallowing: List<Str> = [
    "09:15:02 * 1 FETCH (A \{28}",
    "[2027-01-07 09:15:02,12] hi",
    ")",
    "09:15:02 * 1 EXPUNGE",
    "09:15:02 * 1 FETCH (B (NIL) UID 9)",
  ]
  lines: List<Str> = each(
    swallowing,
    ["09:15:02 a APPEND X \{14+}", "09:15:02 x", "Hi", "", "09:15:02 * 2 EXISTS"],
    ["09:15:02 * 1 FETCH (A \{14}", "09:15:02 x", "Hi", each("09:15:02 )", " B \{1}")],
    ["09:15:02 * 1 FETCH (A \{13}", "09:15:02 x", "Hi)"],
  )
  expect split(lines) fails Problem { line: 1, message } and message.ends_with("end is unclear")
}

test "a counted string with times on some lines is read if it can only end without them" {
  first = each("", "09:15:02 ")
  times = [first, each("", first), each("", "09:15:02 ")]
  expect split([
    "09:15:02 * 1 FETCH (A \{18}",
    "{times[0]}Hello",
    "{times[1]}* 1 EXPUNGE",
    "{times[2]})",
  ]) == ["1 server * 1 FETCH (A #) <Hello\n* 1 EXPUNGE\n>"]
}

test "a counted string's first line that isn't white space decides, in a plain log alone" {
  (blank, time) = (each("", " \t"), "09:15:02 ")
  start = "{time}* 1 FETCH (A \{{blank.size + 15}}"
  expect split([start, blank, "Hi", "{time}x", ")"])
    == ["1 server * 1 FETCH (A #) <{blank}\nHi\n{time}x\n>"]
  expect split([start, blank, "{time}Hi", "{time}* 1 EXPUNGE)"])
    == ["1 server * 1 FETCH (A #) <{blank}\nHi\n* 1 EXPUNGE>"]
  expect split(["{time}S: * 1 FETCH (A \{4}", "S: Hi", "{time}S: x)"])
    == ["1 server * 1 FETCH (A #) <Hi\nx>"]
}

test "blank lines and an earlier string don't make a counted string's end unclear" {
  expect split([
    "09:15:02 a APPEND X \{4+}",
    "Hi",
    "! \{11+}",
    "09:15:02 x",
    "",
    "09:15:02 12345678",
  ]) == ["1 client a APPEND X # # <Hi\n!> <x\n\n12345678>"]
}

// The logger here writes a whole statement at a time, and the mail quotes a log.
test "mail that begins with a time is never miscounted beside a line that doesn't" (
  quoted: List<Bool>,
  untimed_at: Size,
  is_upload: Bool,
  has_last_lf: Bool,
) {
  var lines = quoted.map(is_quoted => if is_quoted { "09:15:02 * 1 EXPUNGE" } else { "" })
  lines.insert(untimed_at % (lines.size + 1), "Hello")
  mail = lines.join("\n") + if has_last_lf { "\n" } else { "" }
  (start, end) = if is_upload {
    ("a APPEND X \{{mail.size}+}", "")
  } else {
    ("* 1 FETCH (A \{{mail.size}}", ")")
  }

  file = "09:15:02 {start}\n{mail}{end}\n09:15:03 * 1 EXPUNGE"
  if mail.trim().starts_with("09:15:02") {
    expect split(file.lines()) fails Problem { line: 1, message } and message.ends_with("unclear")
  } else {
    expect split(file.lines()) == split("{start}\n{mail}{end}\n* 1 EXPUNGE".lines())
  }
}

table MailLine | text: Str {
  empty        | ""
  spaces       | " \t"
  words        | "Hello"
  logged       | "02:00:01 started"
  removal      | "[2027-01-07 02:00:01] * 1 EXPUNGE"
  closing      | "02:00:01 )"
  only_time    | "02:00:01"
}

data Mail { blank_lines: List<Bool>, rest: List<MailLine>, has_last_ending: Bool }

fn Mail.text(self, ending: Str) -> Text {
  blanks = @blank_lines.map(is_empty => if is_empty { MailLine.empty } else { :spaces })
  (blanks + [MailLine.words] + @rest).map(line => line.text).join(ending)
    + if @has_last_ending { ending } else { "" }
}

// The logger here writes a whole statement at a time.
test "mail whose first line has no time is read as it would be in a log without times" (
  first: Mail,
  second: Mail,
  has_crlf: Bool,
) {
  ending = if has_crlf { "\r\n" } else { "\n" }
  (one, two) = (first.text(ending), second.text(ending))
  statements: List<Text> = [
    "* 1 FETCH (A \{{one.size}}{ending}{one} B \{{two.size}}{ending}{two})",
    "a APPEND X \{{one.size}+}{ending}{one}",
    "* 1 EXPUNGE",
  ]

  timed = statements.map(statement => "09:15:02 {statement}").join(ending)
  expect split(timed.split('\n').list()) == split(statements.join(ending).split('\n').list())
}
