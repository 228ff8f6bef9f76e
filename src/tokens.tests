fn statement_of(text: Str) -> Statement {
  Statement { line: 7, text: text.bytes, strings: [")(".bytes, "second".bytes] }
}

// Returns the string that follows the first value.
fn after_value(text: Str) -> Text {
  statement = statement_of(text)
  var tokens = Tokens.new(statement)
  tokens.skip_value()
  string = tokens.string("a string")
  tokens.expect_end()
  string.utf8_lossy()
}

test after_value {
  "NIL [Gmail]/Sent"           => "[Gmail]/Sent"
  `(a (b ")" ()) "\"(") "x y"` => "x y"
  `"\\" "a\\b\"c"`             => `a\b"c`
  "((\n)(x))\n"                => "second"
}

test "lists can nest to any depth" {
  expect after_value("(".repeat(100_000) + ")".repeat(100_000) + " x") == "x"
}

test "unbalanced input is a problem on the statement's line" {
  expect after_value(
    each("", "(a (b) x", ") x", `"open x`, "\"\n\" x", "a b c", "a (b)")
  ) fails Problem { line: 7, .. }
}
