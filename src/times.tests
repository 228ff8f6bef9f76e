import server/scenarios { CommandResult }
import ./main { run_tool }
import ./problem { Problem }
import ./transcript { split }

test "times aren't part of a counted string, but the line endings after them are" {
  (time, label) = (each("09:15:02", "[2027-01-07 09:15:02.5Z]"), each("", "S: "))
  lines = ["* 1 FETCH (A \{27}\r", "\r", "09:15:03 x\r", "* 1 EXPUNGE\r", ")\r"]
  timed = lines.map(line => "{time} {label}{line}")
  expect split(timed.map(line => line[..]))
    == ["1 server * 1 FETCH (A #) <\r\n09:15:03 x\r\n* 1 EXPUNGE\r\n>"]
}

test "a time by itself is a blank line, even in a counted string" {
  expect split([
    "\u{feff}09:15:02",
    "09:15:02 a APPEND X \{3+}",
    "09:15:02\r",
    "09:15:02",
    "09:15:02",
  ]) == ["2 client a APPEND X # <\r\n\n>"]
  expect split(["09:15:02 C: a APPEND X \{1+}", "09:15:02", "09:15:02 C: x"])
    == ["1 client a APPEND X # <x>"]
}

test "mail that begins with a time is left alone in a log without times" {
  expect split(["09:15:02", "* 1 FETCH (A \{21}", "09:15:02 * 1 EXPUNGE", ")", "* 2 EXPUNGE"])
    == ["2 server * 1 FETCH (A #) <09:15:02 * 1 EXPUNGE\n>", "5 server * 2 EXPUNGE"]
  expect split(["C: a APPEND X \{10+}", "C: 09:15:02 x"]) == ["1 client a APPEND X # <09:15:02 x>"]
}

test "a log may begin without a time and have them later" {
  expect split(["* OK hi", "09:15:02 a APPEND X \{11}", "+", "09:15:03 * 1 EXPUNGE", "a OK"])
    == ["1 server * OK hi", "3 server +", "2 client a APPEND X # <* 1 EXPUNGE>", "5 server a OK"]
}

test "once a log begins with a time, every command and response needs one" {
  lines: List<Str> = each(
    ["", "09:15:02 a IDLE", " \r", each("* 1 EXPUNGE", "+", "DONE", "9:15 b NOOP", "S: a OK")],
    ["", "09:15:02 C: a IDLE", " \r", each("S: * 1 EXPUNGE", "C: DONE", "* 1 EXPUNGE")],
    ["09:15:02 * 1 FETCH (A \{1}", "", ")", "* 1 EXPUNGE"],
    ["09:15:02 a APPEND X \{9}", "09:15:02 * OK", "", "+"],
    ["09:15:02 S: * 1 FETCH (A \{9}", "S: x", "", "C: b NOOP"],
  )
  expect split(lines) fails Problem { line: 4, message: "expected a time" }
}

test "a time by itself doesn't make the log one that begins with a time" {
  expect split(["09:15:02", "* OK", "a NOOP"]) == ["2 server * OK", "3 client a NOOP"]
}

test "the later lines of a command or a response need no time" {
  (label, last_time) = (each("", "S: "), each("", "09:15:03 "))
  expect split(["09:15:02 {label}* 1 FETCH (A \{12}", "{label}* 1 EXPUNGE", "{last_time}{label})"])
    == ["1 server * 1 FETCH (A #) <* 1 EXPUNGE\n>"]
  expect split(["09:15:02 a APPEND X \{11}", "09:15:03 +", "* 1 EXPUNGE"])
    == ["2 server +", "1 client a APPEND X # <* 1 EXPUNGE>"]
}

test "a counted string that ends well with or without its times is a problem" {
  // Without its time, this string would swallow the removal, and the FETCH would still be whole.
  swallowing: List<Str> = [
    "09:15:02 * 1 FETCH (A \{28}",
    "[2027-01-07 09:15:02,12] hi",
    ")",
    "09:15:02 * 1 EXPUNGE",
    "09:15:02 * 1 FETCH (B (NIL) UID 9)",
  ]
  lines: List<Str> = each(
    swallowing,
    ["09:15:02 a APPEND X \{14+}", "09:15:02 x", "Hi", "", "09:15:02 * 2 EXISTS"],
    ["09:15:02 * 1 FETCH (A \{14}", "09:15:02 x", "Hi", each("09:15:02 )", " B \{1}")],
    ["09:15:02 * 1 FETCH (A \{13}", "09:15:02 x", "Hi)"],
  )
  expect split(lines) fails Problem { line: 1, message } and message.ends_with("end is unclear")
}

test "a counted string with times on some lines is read if it can only end without them" {
  first = each("", "09:15:02 ")
  times = [first, each("", first), each("", "09:15:02 ")]
  expect split([
    "09:15:02 * 1 FETCH (A \{18}",
    "{times[0]}Hello",
    "{times[1]}* 1 EXPUNGE",
    "{times[2]})",
  ]) == ["1 server * 1 FETCH (A #) <Hello\n* 1 EXPUNGE\n>"]
}

test "a counted string's first line that isn't white space decides, in a plain log alone" {
  (blank, time) = (each("", " \t"), "09:15:02 ")
  start = "{time}* 1 FETCH (A \{{blank.size + 15}}"
  expect split([start, blank, "Hi", "{time}x", ")"])
    == ["1 server * 1 FETCH (A #) <{blank}\nHi\n{time}x\n>"]
  expect split([start, blank, "{time}Hi", "{time}* 1 EXPUNGE)"])
    == ["1 server * 1 FETCH (A #) <{blank}\nHi\n* 1 EXPUNGE>"]
  expect split(["{time}S: * 1 FETCH (A \{4}", "S: Hi", "{time}S: x)"])
    == ["1 server * 1 FETCH (A #) <Hi\nx>"]
}

test "blank lines and an earlier string don't make a counted string's end unclear" {
  expect split([
    "09:15:02 a APPEND X \{4+}",
    "Hi",
    "! \{11+}",
    "09:15:02 x",
    "",
    "09:15:02 12345678",
  ]) == ["1 client a APPEND X # # <Hi\n!> <x\n\n12345678>"]
}

// The logger here writes a whole statement at a time, and the mail quotes a log.
test "mail that begins with a time is never miscounted beside a line that doesn't" (
  quoted: List<Bool>,
  untimed_at: Size,
  is_upload: Bool,
  has_last_lf: Bool,
) {
  var lines = quoted.map(is_quoted => if is_quoted { "09:15:02 * 1 EXPUNGE" } else { "" })
  lines.insert(untimed_at % (lines.size + 1), "Hello")
  mail = lines.join("\n") + if has_last_lf { "\n" } else { "" }
  (start, end) = if is_upload {
    ("a APPEND X \{{mail.size}+}", "")
  } else {
    ("* 1 FETCH (A \{{mail.size}}", ")")
  }

  file = "09:15:02 {start}\n{mail}{end}\n09:15:03 * 1 EXPUNGE"
  if mail.trim().starts_with("09:15:02") {
    expect split(file.lines()) fails Problem { line: 1, message } and message.ends_with("unclear")
  } else {
    expect split(file.lines()) == split("{start}\n{mail}{end}\n* 1 EXPUNGE".lines())
  }
}

table MailLine | text: Str {
  empty        | ""
  spaces       | " \t"
  words        | "Hello"
  logged       | "02:00:01 started"
  removal      | "[2027-01-07 02:00:01] * 1 EXPUNGE"
  closing      | "02:00:01 )"
  only_time    | "02:00:01"
}

data Mail { blank_lines: List<Bool>, rest: List<MailLine>, has_last_ending: Bool }

fn Mail.text(self, ending: Str) -> Text {
  blanks = @blank_lines.map(is_empty => if is_empty { MailLine.empty } else { :spaces })
  (blanks + [MailLine.words] + @rest).map(line => line.text).join(ending)
    + if @has_last_ending { ending } else { "" }
}

// The logger here writes a whole statement at a time.
test "mail whose first line has no time is read as it would be in a log without times" (
  first: Mail,
  second: Mail,
  has_crlf: Bool,
) {
  ending = if has_crlf { "\r\n" } else { "\n" }
  (one, two) = (first.text(ending), second.text(ending))
  statements: List<Text> = [
    "* 1 FETCH (A \{{one.size}}{ending}{one} B \{{two.size}}{ending}{two})",
    "a APPEND X \{{one.size}+}{ending}{one}",
    "* 1 EXPUNGE",
  ]

  timed = statements.map(statement => "09:15:02 {statement}").join(ending)
  expect split(timed.split('\n').list()) == split(statements.join(ending).split('\n').list())
}

test "a labeled log with times is reported" with scenarios {
  input = """
    09:15:02.000 C: a1 SELECT INBOX
    09:15:03.137 S: * 3 EXISTS
    09:15:04.274 S: * OK [UIDVALIDITY 123] ok
    09:15:05.411 S: a1 OK [READ-WRITE] done
    09:15:06.548 C: a2 FETCH 1:* (UID FLAGS)
    09:15:07.685 S: * 1 FETCH (UID 101 FLAGS ())
    09:15:08.822 S: * 2 FETCH (UID 102 FLAGS ())
    09:15:09.959 S: * 3 FETCH (UID 103 FLAGS ())
    09:15:10.096 S: a2 OK done
    09:15:11.233 C: a3 NOOP
    09:15:12.370 S: * 1 EXPUNGE
    09:15:13.507 S: a3 OK done
    09:15:14.644 C: a4 STORE 2 +FLAGS (\\Seen)
    09:15:15.781 S: * 2 FETCH (FLAGS (\\Seen))
    09:15:16.918 S: a4 OK done

    """
  stdout = """
    Mailbox INBOX, UIDVALIDITY 123: 2 messages
      Position  Message        Flags
      1         UID 102        ()
      2         UID 103        (\\Seen)

    History
      UID 101
        line 6, position 1: ()
        line 11, position 1: removed
      UID 102
        line 7, position 2: ()
      UID 103
        line 8, position 3: ()
        line 14, position 2: (\\Seen) +\\Seen, in answer to a4 STORE on line 13

    Notes
      line 13: a4 STORE named position 2, which had been UID 102 on line 7.
        The removal on line 11 had made it UID 103.

    """
  expect run_tool("", input) == CommandResult { stdout }
}

test "a log with times in brackets is traced" with scenarios {
  input = """
    [2027-01-07 09:15:02+01:00] C: a1 SELECT INBOX
    [2027-01-07 09:15:03+01:00] S: * 3 EXISTS
    [2027-01-07 09:15:04+01:00] S: * OK [UIDVALIDITY 123] ok
    [2027-01-07 09:15:05+01:00] S: a1 OK [READ-WRITE] done
    [2027-01-07 09:15:06+01:00] C: a2 FETCH 1:* (UID FLAGS)
    [2027-01-07 09:15:07+01:00] S: * 1 FETCH (UID 101 FLAGS ())
    [2027-01-07 09:15:08+01:00] S: * 2 FETCH (UID 102 FLAGS ())
    [2027-01-07 09:15:09+01:00] S: * 3 FETCH (UID 103 FLAGS ())
    [2027-01-07 09:15:10+01:00] S: a2 OK done
    [2027-01-07 09:15:11+01:00] C: a3 NOOP
    [2027-01-07 09:15:12+01:00] S: * 1 EXPUNGE
    [2027-01-07 09:15:13+01:00] S: a3 OK done
    [2027-01-07 09:15:14+01:00] C: a4 STORE 2 +FLAGS (\\Seen)
    [2027-01-07 09:15:15+01:00] S: * 2 FETCH (FLAGS (\\Seen))
    [2027-01-07 09:15:16+01:00] S: a4 OK done

    """
  stdout = """
    Mailbox INBOX, UIDVALIDITY 123: UID 102 ends at position 1
      line 2: starts at position 2
      line 7, position 2: ()
      line 11: moves from position 2 to 1, as UID 101 is removed
      line 13: a4 STORE names position 2, which it left on line 11; that is now UID 103

    """
  expect run_tool("--trace 102", input) == CommandResult { stdout }
}

test "a plain log with times and CR LF is reported" with scenarios {
  input = """
    2027-01-07T09:15:02.5Z a1 SELECT INBOX
    2027-01-07T09:15:03.5Z * 3 EXISTS
    2027-01-07T09:15:04.5Z * OK [UIDVALIDITY 123] ok
    2027-01-07T09:15:05.5Z a1 OK [READ-WRITE] done
    2027-01-07T09:15:06.5Z a2 FETCH 1:* (UID FLAGS)
    2027-01-07T09:15:07.5Z * 1 FETCH (UID 101 FLAGS ())
    2027-01-07T09:15:08.5Z * 2 FETCH (UID 102 FLAGS ())
    2027-01-07T09:15:09.5Z * 3 FETCH (UID 103 FLAGS ())
    2027-01-07T09:15:10.5Z a2 OK done
    2027-01-07T09:15:11.5Z a3 UID STORE 102 +FLAGS.SILENT (\\Flagged)
    2027-01-07T09:15:12.5Z a3 OK done

    """.replace("\n", "\r\n")
  stdout = """
    Mailbox INBOX, UIDVALIDITY 123: 3 messages
      Position  Message        Flags
      1         UID 101        ()
      2         UID 102        (\\Flagged)
      3         UID 103        ()

    History
      UID 101
        line 6, position 1: ()
      UID 102
        line 7, position 2: ()
        line 11: (\\Flagged) +\\Flagged, assumed from a3 UID STORE on line 10
      UID 103
        line 8, position 3: ()

    """
  expect run_tool("", input) == CommandResult { stdout }
}

test "times may be mixed, impossible or alone on a line" with scenarios {
  input = """

    23:59:59 * 2 EXISTS
    00:00:00-05:00 * OK [UIDVALIDITY 9] ok
    00:00:01

    2027-13-45 99:99:99,1 * 2 FETCH (UID 8 FLAGS ())
    [00:00:02] 
    [00:00:01.123456789] * 1 EXPUNGE
    00:00:03Z * 1 FETCH (FLAGS (\\Seen))

    """
  stdout = """
    Mailbox, UIDVALIDITY 9: 1 message
      Position  Message        Flags
      1         UID 8          (\\Seen)

    History
      #1
        line 8, position 1: removed
      UID 8
        line 6, position 2: ()
        line 9, position 1: (\\Seen) +\\Seen

    """
  expect run_tool("", input) == CommandResult { stdout }
}

test "a problem in a log with times is reported after the trace so far" with scenarios {
  input = """
    09:15:02 C: a1 SELECT INBOX
    09:15:02 S: * 3 EXISTS
    09:15:02 S: * OK [UIDVALIDITY 123] ok
    09:15:02 S: a1 OK [READ-WRITE] done
    09:15:02 C: a2 FETCH 1:* (UID FLAGS)
    09:15:02 S: * 1 FETCH (UID 101 FLAGS ())
    09:15:02 S: * 2 FETCH (UID 102 FLAGS ())
    09:15:02 S: * 3 FETCH (UID 103 FLAGS ())
    09:15:02 S: a2 OK done
    09:15:03 S: * 1 EXPUNGE
    09:15:04 S: * 3 EXPUNGE

    """
  stdout = """
    Mailbox INBOX, UIDVALIDITY 123: UID 103 ends at position 2
      line 2: starts at position 3
      line 8, position 3: ()
      line 10: moves from position 3 to 2, as UID 101 is removed

    Incomplete: the session couldn't be followed from line 11 on.

    """
  expect run_tool("--trace 103", input) == CommandResult {
    exit_code: 1,
    stdout,
    stderr: "mailbox-sync: line 11: there is no position 3 in a mailbox of 2\n",
  }
}

test "a prefix that isn't a time is refused" with scenarios {
  input = """
    9:15 C: a1 SELECT INBOX
    9:15 S: * 3 EXISTS
    9:15 S: * OK [UIDVALIDITY 123] ok
    9:15 S: a1 OK [READ-WRITE] done
    9:15 C: a2 FETCH 1:* (UID FLAGS)
    9:15 S: * 1 FETCH (UID 101 FLAGS ())
    9:15 S: * 2 FETCH (UID 102 FLAGS ())
    9:15 S: * 3 FETCH (UID 103 FLAGS ())
    9:15 S: a2 OK done

    """
  expect run_tool("", input) == CommandResult {
    exit_code: 1,
    stderr: "mailbox-sync: line 1: expected a command or a response\n",
  }
}

test "a response that lacks its time stops the session" with scenarios {
  input = """
    09:15:02 C: a1 SELECT INBOX
    09:15:02 S: * 3 EXISTS
    09:15:02 S: * OK [UIDVALIDITY 123] ok
    09:15:02 S: a1 OK [READ-WRITE] done
    09:15:02 C: a2 FETCH 1:* (UID FLAGS)
    09:15:02 S: * 1 FETCH (UID 101 FLAGS ())
    09:15:02 S: * 2 FETCH (UID 102 FLAGS ())
    09:15:02 S: * 3 FETCH (UID 103 FLAGS ())
    09:15:02 S: a2 OK done
    S: * 1 EXPUNGE
    09:15:03 S: * 1 EXPUNGE

    """
  stdout = """
    Mailbox INBOX, UIDVALIDITY 123: 3 messages
      Position  Message        Flags
      1         UID 101        ()
      2         UID 102        ()
      3         UID 103        ()

    History
      UID 101
        line 6, position 1: ()
      UID 102
        line 7, position 2: ()
      UID 103
        line 8, position 3: ()

    Incomplete: the session couldn't be followed from line 10 on.

    """
  expect run_tool("", input)
    == CommandResult { exit_code: 1, stdout, stderr: "mailbox-sync: line 10: expected a time\n" }
}

test "mail that quotes a log is read in a log with one time for each command or response"
    with scenarios {
  input = """
    09:15:02 a1 SELECT INBOX
    09:15:02 * 3 EXISTS
    09:15:02 * OK [UIDVALIDITY 7] ok
    09:15:02 a1 OK done
    09:15:02 a2 FETCH 1 (UID BODY.PEEK[])
    09:15:02 * 1 FETCH (UID 101 BODY[] \{61}
    Subject: nightly job

    02:00:01 started
    02:00:07 finished
    )
    09:15:02 a2 OK done
    09:15:02 a3 APPEND Sent \{61+}
    Subject: nightly job

    02:00:01 started
    02:00:07 finished

    09:15:02 * 1 EXPUNGE
    09:15:02 a3 OK done
    09:15:02 * 1 FETCH (UID 102 FLAGS (\\Seen))

    """.replace("\n", "\r\n")
  stdout = """
    Mailbox INBOX, UIDVALIDITY 7: 2 messages
      Position  Message        Flags
      1         UID 102        (\\Seen)
      2         unknown        unknown

    History
      UID 101
        line 19, position 1: removed
      UID 102
        line 21, position 1: (\\Seen)

    """
  expect run_tool("", input) == CommandResult { stdout }
}
