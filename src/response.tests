import ./problem { Problem }

// Each LF in the text stands for a counted string that looks like part of a response.
fn parsed(text: Str) -> Response {
  strings = List.filled(text.count("\n"), copy ") UID 9".bytes)
  parse(Statement { line: 1, text: text.bytes, strings })
}

test parsed {
  "* 0 exists"                       => :exists(0)
  "* 3 EXPUNGE"                      => :expunge(3)
  "* STATUS INBOX (MESSAGES 3)"      => :other
  "* 2 RECENT"                       => :other
  `* LIST () "/" "unbalanced (`      => :other
  "+ * 1 EXPUNGE"                    => :other
  "* ok [uidvalidity 77] it's \"(ok" => :status(:validity(77))
  "* OK see [UIDVALIDITY 77]"        => :status(:other)
  "* NO [UIDVALIDITY 77]"            => :other
}

test "a tagged response ends a command" {
  tag = copy "a1".bytes
  expect parsed("a1 OK") == :completion(Completion { tag, outcome: :ok, code: :other })
  expect parsed("a1 NO :(") == :completion(Completion { tag, outcome: :no, code: :other })
}

test "FETCH gives its UID and flags in any order" {
  flags = FlagSet.of([`\Seen`, "$Junk"])
  expect parsed(
    each(`* 2 FETCH (UID 7 FLAGS (\Seen $Junk))`, `* 2 fetch (flags ($Junk \seen) uid 7)`)
  ) == :fetch(Fetch { position: 2, uid: 7, flags })
}

test "a UID or flags inside another item aren't the message's" {
  item = each(
    `ENVELOPE ("UID 9" ((NIL "FLAGS (\\Seen)")) (UID 9 FLAGS (x)))`,
    "BODY[HEADER.FIELDS (UID FLAGS \"a]\" \n)]<0> \n",
    "X-LABEL UID",
  )
  expect parsed("* 2 FETCH ({item} UID 7)")
    == :fetch(Fetch { position: 2, uid: 7, has_body: item.starts_with("BODY") })
}

test "a malformed response is a problem" {
  text = each(
    "*",
    "* (",
    "* -1 EXPUNGE",
    "* 0 EXPUNGE",
    "* 1 EXPUN",
    "* EXPUNGE 1",
    "* 1 EXPUNGE 2",
    "* 4294967296 EXISTS",
    "* 1 FETCH UID 1",
    "* 1 FETCH (UID 0)",
    "* 1 FETCH (UID 1 UID 2)",
    "* 1 FETCH (UID 1",
    "* 1 FETCH (UID 1))",
    "* 1 FETCH (FLAGS NIL)",
    "* 1 FETCH (FLAGS (a (b)))",
    "* 1 FETCH (BODY[HEADER (a) NIL)",
    "* OK [UIDVALIDITY x]",
    "* SEARCH x",
    "* STATUS INBOX",
    "* STATUS INBOX (UIDVALIDITY x)",
    "* VANISHED (LATER) 1",
    "a1 OK [MODIFIED x]",
    "a1 FETCH",
  )
  expect parsed(text) fails Problem { .. }
}

test "a code or a list that's cut short is a problem, wherever the cut is" {
  (start, rest) = each(
    ("* OK [", "UIDVALIDITY 123]"),
    ("* OK [", "CLOSED]"),
    ("* OK [", `PERMANENTFLAGS (\Seen)]`),
    ("a1 OK [", "READ-ONLY]"),
    ("a1 OK [", "MODIFIED 12,14]"),
    ("* STATUS INBOX (", "UIDVALIDITY 123 MESSAGES 4)"),
  )
  expect parsed(start + rest) succeeds
  for size in 0..rest.size { expect parsed(start + rest[..size]) fails Problem { .. } }
}

test "a later bracket doesn't close a number that's cut short" {
  expect parsed(
    each("* OK [UIDVALIDITY 12 * OK [UIDNEXT 4]", "a1 OK [MODIFIED 1 a2 OK [ALERT]")
  ) fails Problem { .. }
}

test "a response that needs a number is a problem without one" {
  body = each("EXISTS", "RECENT", "EXPUNGE", "expunge", "FETCH (UID 1)")
  expect parsed("* 1 {body}") succeeds
  expect parsed(each("* {body}", "* {body} 1", "1 {body}", "* 1x {body}")) fails Problem { .. }
}
