import server/scenarios { CommandResult }
import ./main { run_tool }

// Shows each statement as "LINE SIDE TEXT", with `#` for a counted string, and then those strings.
pub fn split(lines: [Str]) -> List<Text> {
  var transcript = Transcript.new(), shown = List<Text>()
  for line in lines {
    (side, statement) = transcript.add_line(line) else continue
    strings = statement.strings.map(string => " <{string.utf8_lossy()}>").join("")
    shown.push(
      "{statement.line} {side.name} {statement.text.utf8_lossy().replace("\n", "#")}{strings}"
    )
  }

  transcript.finish()
  shown
}

test "without labels, a line's shape says who sent it" {
  expect split(["* OK hi", "", "a IDLE", "+", "DONE", "a ok done", "+abc=", "*"]) == [
    "1 server * OK hi",
    "3 client a IDLE",
    "4 server +",
    "5 client DONE",
    "6 server a ok done",
    "7 client +abc=",
    "8 client *",
  ]
}

test "labels aren't part of a counted string, and the two sides may overlap" {
  lines = ["\u{feff}S: * 1 FETCH (A \{9}", "S: C: x", "C: b NOOP", "", "S:", "S: end)"]
  expect split(lines) == ["3 client b NOOP", "1 server * 1 FETCH (A #) <C: x\n\nend>"]
}

test "an uploaded message isn't taken for a response" {
  expect split(["a APPEND X \{13}", "* 4 EXISTS", "+ go", "* 1 EXPUNGE", "", "", "a OK"]) == [
    "2 server * 4 EXISTS",
    "3 server + go",
    "1 client a APPEND X # <* 1 EXPUNGE\n\n>",
    "7 server a OK",
  ]
  expect split(["a APPEND X \{11+}", "* 1 EXPUNGE"]) == ["1 client a APPEND X # <* 1 EXPUNGE>"]
}

test "a refused upload has no counted string" {
  expected: List<Text> = ["2 server a NO full", "3 client b NOOP"]
  expect split(["a APPEND X \{99}", "a NO full", "b NOOP"]) == expected
  expect split(["C: a APPEND X \{99}", "S: a NO full", "C: b NOOP"]) == expected
}

test "a missing label, go-ahead or ending is a problem" {
  expect split(["S: * OK", "* 1 EXISTS"]) fails Problem { line: 2, .. }
  expect split(["a APPEND X \{5}", "hello"]) fails Problem { line: 2, .. }
  expect split(["a APPEND X \{11}", "* 1 EXPUNGE", "a OK"]) fails Problem { line: 3, .. }
  expect split(["* OK", "* 1 FETCH (A \{50}", "short)"]) fails Problem { line: 2, .. }
  expect split(["* OK", "a APPEND X \{50+}", "short"]) fails Problem { line: 2, .. }
}

test "a bracket in a charset's name doesn't hide the count that follows it" {
  expect split([`a NO [BADCHARSET ("]" {11}`, "* 1 EXPUNGE)] no"])
    == [`1 server a NO [BADCHARSET ("]" #)] no <* 1 EXPUNGE>`]
}

test "an upload isn't read as responses when another command with its tag is refused" {
  lines = ["a NOOP", "a APPEND X \{11}", "a NO", "+ go", "* 1 EXPUNGE", "a OK"]
  expect split(lines) fails Problem { line: 4, .. }
}

table Charset | written: Str {
  plain       | "UTF-8"
  bracket     | "x]"
  quoted      | `")] "`
  escaped     | `"\")]\\"`
}

test "a count is heeded anywhere in a list of charsets, and not after it" (names: List<Charset>) {
  start = "a NO [BADCHARSET (" + names.map(name => "{name.written} ").join("")
  expect split(["{start}\{11}", "* 1 EXPUNGE)] \{3}", "b NOOP"])
    == ["1 server {start}#)] \{3} <* 1 EXPUNGE>", "3 client b NOOP"]
}

table Interruption | line: Str {
  news             | "* 4 EXISTS"
  other_refused    | "b NO"
  other_accepted   | "b OK"
  twin_refused     | "a NO"
  twin_accepted    | "a OK"
}

test "nothing before the go-ahead lets an upload pass for a response" (first: List<Interruption>) {
  var lines: List<Str> = ["b NOOP", "a NOOP", "a APPEND X \{11}"]
  for interruption in first { lines.push(interruption.line) }
  lines.extend(["+ go", "* 1 EXPUNGE"])

  shown = split(lines) catch _ {
    expect first.has(:twin_refused) or first.has(:twin_accepted)
    return
  }

  expect shown.last() == "3 client a APPEND X # <* 1 EXPUNGE>"
}

test "a go-ahead for a command that was refused stops the session" with scenarios {
  input = """
    a SELECT INBOX
    * 1 EXISTS
    * OK [UIDVALIDITY 7] ok
    a OK done
    * 1 FETCH (UID 10 FLAGS ())
    b APPEND Sent \{11}
    b NO [TRYCREATE] no such mailbox
    + go ahead
    * 1 EXPUNGE

    """
  stdout = """
    Mailbox INBOX, UIDVALIDITY 7: 1 message
      Position  Message        Flags
      1         UID 10         ()

    History
      UID 10
        line 5, position 1: ()

    Incomplete: the session couldn't be followed from line 8 on.

    """
  expect run_tool("", input) == CommandResult {
    exit_code: 1,
    stdout,
    stderr: "mailbox-sync: line 8: the server asks for the rest of a refused command\n",
  }
}
