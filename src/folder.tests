import ./helpers { final_state, replay }

// Lines 2 to 8.
const messages = `* 3 EXISTS | a OK | * 1 FETCH (UID 10 FLAGS (\Deleted))`
  + `| * 2 FETCH (UID 20 FLAGS ()) | * 3 FETCH (UID 30 FLAGS ())`
  + `| b UID STORE 30 +FLAGS.SILENT (\Deleted) | b OK`

test "CLOSE removes the deleted messages" {
  lines = "a SELECT INBOX | {messages} | c CLOSE | c OK"
  expect final_state(lines) == ["Mailbox INBOX: 1 message", "1 UID 20 ()"]
  expect replay(lines).ends_with("line 10, position 3: removed, assumed from c CLOSE on line 9\n")
}

test "a mailbox is reported as it was left, even if the server says [CLOSED]" {
  start = "a SELECT INBOX | {messages} | c {each("CLOSE", "UNSELECT")}"
  expect final_state("{start} | * OK [CLOSED] | c OK") == final_state("{start} | c OK")
}

test "nothing is removed by UNSELECT, or from a read-only mailbox" {
  (open, close) = each(("SELECT", "UNSELECT"), ("EXAMINE", "CLOSE"))
  expect final_state("a {open} INBOX | {messages} | c {close} | c OK")[0]
    == "Mailbox INBOX: 3 messages"
}

test "CLOSE gets a note if some flags aren't known" {
  expect replay("a SELECT INBOX | {messages} | * 4 EXISTS | c CLOSE | c OK")
    .contains("c CLOSE on line 10 may also have removed")
}

test "a message may turn out to have survived CLOSE" {
  reopen = "d SELECT INBOX | * 3 EXISTS | d OK | * 1 FETCH (UID 10 FLAGS ())"
  expect final_state("a SELECT INBOX | {messages} | c CLOSE | c OK | {reopen}")[1] == "1 UID 10 ()"

  store =
    "d SELECT INBOX | * 3 EXISTS | d OK | * 1 FETCH (UID 10) | e UID STORE 10 FLAGS (y) | e OK"
  expect final_state("a SELECT INBOX | {messages} | c CLOSE | c OK | {store}")[1] == "1 UID 10 (y)"
}
