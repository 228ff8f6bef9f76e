// Examples of reconnections. pipeline.tests has them in generated sessions.
import server/scenarios { CommandResult }
import ../helpers { final_state, replay, trace_of }
import ../main { run_tool }
import ../pipeline { inbox }
import ../problem { Problem }

fn any_reconnection() -> Str {
  each(
    "* BYE | * OK ready",
    "* bye | * OK [CAPABILITY X]",
    "* PREAUTH",
    "b LOGIN me secret | b OK",
    "b LOGIN \{2} | b NO",
  )
}

test "a session that ends in a reconnection reads as if the file had ended before it" {
  lost = each(
    "b STORE 1 FLAGS (x) | c FETCH 1 BODY[] | d CLOSE",
    "b STORE 1 FLAGS (x) | c NOOP | c OK | d UID COPY 5 Sent",
    "b SELECT Sent | c STORE 1 FLAGS (x)",
    "b SELECT Sent | c STORE 1 FLAGS (x) | * {each(0, 5)} EXISTS",
  )
  lines = "{inbox} | {lost} | {any_reconnection()} | b OK | c OK | d OK"
  expect replay(lines) == replay("{inbox} | {lost}")
  expect trace_of(5, lines) == trace_of(5, "{inbox} | {lost}")
}

test "a lost command takes no later response" {
  lines = "{inbox} | b {each("FETCH 1 BODY[]", "STORE 1 FLAGS (x)", "SELECT Sent")}"
    + "| {any_reconnection()} | * 2 EXISTS | * 1 FETCH (BODY[] NIL) | * 1 FETCH (FLAGS (y))"
  expect final_state(lines)[1..] == ["1 UID 5 (y)", "2 unknown unknown"]
  expect replay(lines).count(" b ") == 1
}

test "a lost command's note stays under the mailbox that was open for it" {
  report = replay(
    "{inbox} | b STORE 1 FLAGS (x) | {any_reconnection()} | b SELECT Sent | * 1 EXISTS | b OK"
  )
  (first, sent) = report.cut_text("Mailbox Sent")
  expect first.contains("b STORE never finished") and sent is not none
  expect report.count("never finished") == 1
}

test "a command that's sent after the BYE becomes current once the lost ones have gone" {
  expect trace_of(5, "{inbox} | b IDLE | * BYE | c COPY 1 Sent | * OK ready | * 1 RECENT | c OK")
      .last()
    == "line 9: c COPY on line 8 names it as position 1"
}

test "a BYE by itself loses nothing" {
  lines = "{inbox} | b STORE 1 FLAGS (x) | c LOGOUT | * BYE | b OK | c OK"
  expect final_state(lines + each("", "| * OK ready"))[1] == "1 UID 5 (x)"
}

test "a command that's lost before all of its counted string is sent holds up no other" {
  (c, s, upload) = each(
    ("", "", "b APPEND X \{99}"),
    ("C: ", "S: ", "b APPEND X \{99}"),
    ("C: ", "S: ", "b APPEND X \{99+} | C: Hello"),
  )
  lines = "{c}{upload} | {s}{each("* BYE | {s}* OK", "* PREAUTH")} | {c}b SELECT X | {s}* 0 EXISTS"
  expect final_state("{lines} | {s}b OK") == ["Mailbox X: 0 messages"]
}

test "a lost command's counted string isn't read as responses if the server asks for it after all" {
  expect replay("{inbox} | b APPEND X \{11} | * BYE | * OK | + go | * 1 EXPUNGE") fails Problem {
    line: 9,
    ..,
  }
}

test "a counted string doesn't show a reconnection" {
  lines = "b STORE 1 FLAGS (x) | * 1 FETCH (A \{30} | * BYE | * OK | * PREAUTH | a LOGIN u) | b OK"
  expect final_state("{inbox} | {lines}")[1] == "1 UID 5 (x)"
}

test "a go-ahead for a command that was lost stops the session" with scenarios {
  input = """
    a SELECT INBOX
    * 1 EXISTS
    * OK [UIDVALIDITY 7] ok
    a OK done
    * 1 FETCH (UID 10 FLAGS ())
    b STORE 1 +FLAGS.SILENT (\\Deleted)
    c APPEND Sent \{11}
    * PREAUTH hello
    + go ahead
    * 1 EXPUNGE

    """
  stdout = """
    Mailbox INBOX, UIDVALIDITY 7: 1 message
      Position  Message        Flags
      1         UID 10         ()

    History
      UID 10
        line 5, position 1: ()

    Notes
      line 6: b STORE never finished, so its effect may be missing

    Incomplete: the session couldn't be followed from line 9 on.

    """
  expect run_tool("", input) == CommandResult {
    exit_code: 1,
    stdout,
    stderr: "mailbox-sync: line 9: the server asks for the rest of a lost command\n",
  }
}

test "a command that was lost with its connection doesn't hold up later ones" {
  expect final_state(
    "a IDLE | + | * OK hello | b LOGIN me secret | b OK | c SELECT X | * 0 EXISTS | c OK"
  ) == ["Mailbox X: 0 messages"]
}

test "an app may log in again with the same tag" with scenarios {
  input = """
    * OK ready
    a1 LOGIN u p
    * OK ready
    a1 LOGIN u p
    a1 OK done
    a2 SELECT INBOX
    * 1 EXISTS
    a2 OK done
    * 1 FETCH (UID 5 FLAGS ())
    a3 LOGOUT
    * BYE bye
    a3 OK done

    """
  stdout = """
    Mailbox INBOX: 1 message
      Position  Message        Flags
      1         UID 5          ()

    History
      UID 5
        line 9, position 1: ()

    """
  expect run_tool("", input) == CommandResult { stdout }
}

test "a STORE that was lost with its connection takes no later OK" with scenarios {
  input = """
    . SELECT INBOX
    * 1 EXISTS
    . OK done
    * 1 FETCH (UID 5 FLAGS ())
    . STORE 1 +FLAGS.SILENT (\\Deleted)
    * BYE busy
    * OK ready
    . CAPABILITY
    * CAPABILITY IMAP4rev1
    . OK done
    . LOGIN u p
    . OK done
    . SELECT INBOX
    * 1 EXISTS
    . OK done
    * 1 FETCH (UID 5)

    """
  stdout = """
    Mailbox INBOX: 1 message
      Position  Message        Flags
      1         UID 5          ()

    History
      UID 5
        line 4, position 1: ()

    Notes
      line 5: . STORE never finished, so its effect may be missing

    """
  expect run_tool("", input) == CommandResult { stdout }
}
