fn assemble(bytes: [u8]) -> List<Statement> {
  var assembler = Assembler.new(), statements = List<Statement>()
  for index, line in bytes.split('\n').list() {
    if assembler.add_line(index + 1, line) is some(statement) { statements.push(statement) }
  }

  statements
}

fn statement(line: Int, text: Str, strings: [Str]) -> Statement {
  Statement { line, text: text.bytes, strings: strings.map(string => copy string.bytes) }
}

test "a line may end in CR LF or in LF" {
  expect assemble("* 1 EXISTS\r\n* 2 EXISTS\n* 3 EXISTS") == [
    statement(1, "* 1 EXISTS", []),
    statement(2, "* 2 EXISTS", []),
    statement(3, "* 3 EXISTS", []),
  ]
}

test "a counted string hides what looks like a response or another count" {
  expect assemble("* 1 FETCH (A \{18}\r\n* 1 EXPUNGE\r\n\{9}\r\n B ~\{0}\r\n)\r\n* 2 EXISTS") == [
    statement(1, "* 1 FETCH (A \n B \n)", ["* 1 EXPUNGE\r\n\{9}\r\n", ""]),
    statement(6, "* 2 EXISTS", []),
  ]
}

test "a count can't begin inside a counted string" {
  expect assemble("a X \{2+}\r\n\{12}") == [statement(1, "a X \n2}", ["\{1"])]
}

test "free text may end in braces" {
  line = each("* OK hi \{3}", "a no [ALERT] \{3}", "+ go \{3}", "a X \{}", "a X \{-1}")
  expect assemble(line) == [statement(1, line, [])]
}

test "a response code may hold a counted string" {
  expect assemble("a NO [BADCHARSET (\{1}\r\n])] try \{3}")
    == [statement(1, "a NO [BADCHARSET (\n)] try \{3}", ["]"])]
}

test "a count that no file could meet is refused" {
  expect assemble("* X \{99999999999999999999}") fails Problem { line: 1, .. }
}

test "any bytes come back from counted strings as they were" (strings: List<List<u8>>) {
  var wire = copy "* X".bytes
  for string in strings { wire += concat([" \{{string.size}}\r\n", string]) }
  wire.extend("\r")
  text = "* X" + " \n".repeat(strings.size)
  expect assemble(wire) == [Statement { line: 1, text: text.bytes, strings }]
}
