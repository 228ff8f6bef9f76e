import server/scenarios { CommandResult }
import ../helpers { final_state, four_messages, plain_file, replay }
import ../main { run_tool }
import ../problem { Problem }
import ../session { inbox }

test "each mailbox has its own messages, even if commands are sent ahead" {
  expect final_state(
    "{inbox} | b NOOP | c SELECT \"Sent \\\"x\\\"\" | * 3 EXISTS | b OK | * 1 EXPUNGE"
      + "| * OK [CLOSED] | * 1 EXISTS | * OK [UIDVALIDITY 7] | * 1 FETCH (UID 10) | c OK"
  )
    == [
      "Mailbox INBOX, UIDVALIDITY 7: 2 messages",
      `1 UID 20 (\Seen)`,
      "2 unknown unknown",
      `Mailbox Sent "x", UIDVALIDITY 7: 1 message`,
      "1 UID 10 unknown",
    ]
}

test "news of the open mailbox that crosses a SELECT stays with that mailbox" {
  news = each("* 3 EXISTS | * 1 RECENT", "* 3 EXISTS | * 1 EXPUNGE | * 2 FETCH (UID 30 FLAGS (x))")
  answer = each(
    "* OK [CLOSED] | * 1 EXISTS | * OK [UIDVALIDITY 9] | b OK",
    "* 5 EXISTS | * OK [UIDVALIDITY 9] | b OK",
    "b NO",
    "b BAD | c STORE 1 +FLAGS.SILENT (y) | c OK",
  )
  expect final_state("{inbox} | b SELECT Sent | {news} | {answer}")
    == final_state("{inbox} | {news} | b SELECT Sent | {answer}")
}

test "a count before [CLOSED] is the old mailbox's" with scenarios {
  input = """
    a SELECT INBOX
    * 1 EXISTS
    * OK [UIDVALIDITY 7] ok
    a OK done
    * 1 FETCH (UID 10 FLAGS ())
    b SELECT Sent
    * 2 EXISTS
    * OK [CLOSED] ok
    * 5 EXISTS
    * OK [UIDVALIDITY 9] ok
    b OK done

    """
  stdout = """
    Mailbox INBOX, UIDVALIDITY 7: 2 messages
      Position  Message        Flags
      1         UID 10         ()
      2         unknown        unknown

    History
      UID 10
        line 5, position 1: ()

    Mailbox Sent, UIDVALIDITY 9: 5 messages
      Position  Message        Flags
      1-5       unknown        unknown

    """
  expect run_tool("", input) == CommandResult { stdout }
}

test "reopening a mailbox keeps its UIDs but not its positions" {
  lines =
    "{inbox} | b EXAMINE INBOX | * 2 EXISTS | * OK [UIDVALIDITY 7] | b OK | * 1 FETCH (UID 20)"
  expect final_state(lines)
    == ["Mailbox INBOX, UIDVALIDITY 7: 2 messages", `1 UID 20 (\Seen)`, "2 unknown unknown"]
  expect replay(lines).contains("  UID 10, position no longer known\n")
}

test "a SELECT that fails changes no mailbox" {
  expect replay(
    "{inbox} | " + each(
      "b SELECT Nope | b NO",
      "b SELECT Nope | * OK [CLOSED] | b NO",
      "b SELECT | b BAD",
      "b SELECT INBOX | b NO",
    )
  ) == replay(inbox)
}

test "the server's half alone shows that a mailbox was reopened" {
  opening = "* 2 EXISTS | * OK [UIDVALIDITY 7]"
  first = "{opening} | * 2 FETCH (UID 20 FLAGS (x)) | a OK [READ-WRITE]"
  expect final_state(first)[2] == "2 UID 20 (x)"
  expect final_state("{first} | {opening} | b OK") == final_state(first)

  again = each("", "* OK [CLOSED] |") + "{opening} | b OK [READ-ONLY] | * 1 FETCH (UID 20)"
  expect final_state("{first} | {again}")[1..] == ["1 UID 20 (x)", "2 unknown unknown"]
}

test "a SELECT that isn't shown gets a note, and a history goes on after it" with scenarios {
  input = """
    * 2 EXISTS
    * OK [UIDVALIDITY 7] ok
    a OK [READ-WRITE] done
    * 2 FETCH (UID 20 FLAGS ())
    * 2 EXISTS
    * OK [UIDVALIDITY 7] ok
    b OK [READ-WRITE] done
    * 1 FETCH (UID 20 FLAGS (\\Seen))

    """
  stdout = """
    Mailbox, UIDVALIDITY 7: 2 messages
      Position  Message        Flags
      1         UID 20         (\\Seen)
      2         unknown        unknown

    History
      UID 20
        line 4, position 2: ()
        line 8, position 1: (\\Seen) +\\Seen

    Notes
      line 7: this answers a SELECT that isn't shown, so earlier positions no longer apply

    """
  expect run_tool("", input) == CommandResult { stdout }
}

test "however a session shows that no mailbox is open, no later line starts a nameless one" {
  closing = each(
    "b CLOSE | b OK",
    "b CLOSE | * OK [CLOSED] | b OK",
    "b UNSELECT | b OK",
    "b SELECT Nope | b NO",
    "b EXAMINE Nope | * OK [CLOSED] | b BAD",
    "b EXAMINE INBOX | * 0 EXISTS | b OK | b CLOSE | b OK",
  )
  start =
    each("{inbox} | {closing}", closing, "b LOGIN me secret | b OK", "b AUTHENTICATE X | b OK")
  news = each(
    "* 1 EXISTS",
    "* 1 EXPUNGE",
    "* 1 FETCH (UID 10)",
    "* VANISHED 10",
    "* VANISHED (EARLIER) 10",
    "* OK [UIDVALIDITY 7]",
    "c STORE 1 FLAGS (y) | c OK",
    "c UID STORE 10 FLAGS (y) | c OK",
    "c STORE $ FLAGS (y) | c OK",
    "c SELECT X | * OK [CLOSED] | * 1 FETCH (UID 10)",
  )
  lines = "{start} | {news}"
  expect replay(lines) fails Problem { line, message: "no mailbox is open" }
    and line == lines.count("|") + 1
}

test "a removal after CLOSE stops the session" with scenarios {
  input = plain_file("{four_messages} | a3 CLOSE | a3 OK done | * 2 EXPUNGE")
  stdout = """
    Mailbox INBOX, UIDVALIDITY 123: 4 messages
      Position  Message        Flags
      1         UID 101        ()
      2         UID 102        ()
      3         UID 103        ()
      4         UID 104        ()

    History
      UID 101
        line 7, position 1: ()
      UID 102
        line 8, position 2: ()
      UID 103
        line 9, position 3: ()
      UID 104
        line 10, position 4: ()

    Incomplete: the session couldn't be followed from line 14 on.

    """
  expect run_tool("", input)
    == CommandResult { exit_code: 1, stdout, stderr: "mailbox-sync: line 14: no mailbox is open\n" }
}

test "what needs no mailbox is still read while none is open" {
  closed = "{inbox} | b UNSELECT | b OK"
  news = each("* 1 RECENT", "* SEARCH 1", "* OK [CLOSED]", "* BYE", "c STORE 1 FLAGS (y) | c BAD")
  expect replay("{closed} | {news}") == replay(inbox)
  expect final_state("{closed} | c SELECT X | * 0 EXISTS | c OK").last() == "Mailbox X: 0 messages"

  unshown = each(
    "b CLOSE | b NO",
    "b SELECT X | b BAD",
    "b LOGIN me secret | b BAD",
    "* OK [CLOSED] | b OK",
  )
  expect final_state("{unshown} | * 0 EXISTS") == ["Mailbox: 0 messages"]
}
