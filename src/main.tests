// These tests run the real main on a simulated machine.
import server/scenarios { CommandResult, run_command, start_command }

const session_text = """
  * OK ready
  * 5 EXISTS
  * OK [UIDVALIDITY 7]
  * 1 FETCH (UID 10 FLAGS ())
  * 3 FETCH (FLAGS (\\Flagged) BODY[] \{12}
  * 1 EXPUNGE
  )
  * 2 EXPUNGE
  * 2 FETCH (FLAGS (\\Seen) UID 30)
  * 2 FETCH (FLAGS (\\Seen))
  """

const session_report = """
  Mailbox, UIDVALIDITY 7: 4 messages
    Position  Message        Flags
    1         UID 10         ()
    2         UID 30         (\\Seen)
    3-4       unknown        unknown

  History
    UID 10
      line 4, position 1: ()
    #2
      line 8, position 2: removed
    UID 30
      line 5, position 3: (\\Flagged)
      line 9, position 2: (\\Seen) +\\Seen -\\Flagged

  """

fn with_tool(scene: fn()) {
  scenarios.run(main, autostart: false, files: [("in", session_text)], scene)
}

// Runs the whole tool once, for the tests of any topic.
pub fn run_tool(arguments: Str, input: Str) -> CommandResult {
  var ended: CommandResult? = none
  with_tool(() => { ended = run_command(arguments, input: input) })
  ended else panic("the scene has run")
}

test "a session is read from a file or from standard input" with scenarios {
  with_tool(() => {
    expect run_command(each("in", "-", ""), input: session_text)
      == CommandResult { stdout: session_report }
  })
}

test "a problem is reported after what led up to it" with scenarios {
  with_tool(() => {
    expect run_command("", input: session_text + "\n* 5 EXPUNGE\n* 1 EXPUNGE\n") == CommandResult {
      exit_code: 1,
      stdout: session_report + "\nIncomplete: the session couldn't be followed from line 11 on.\n",
      stderr: "mailbox-sync: line 11: there is no position 5 in a mailbox of 4\n",
    }
  })
}

test "there's no report without a session" with scenarios {
  with_tool(() => {
    expect run_command("", input: "* OK ready\n")
      == CommandResult { exit_code: 1, stderr: "mailbox-sync: the session never opens a mailbox\n" }
    expect run_command("x")
      == CommandResult { exit_code: 2, stderr: "mailbox-sync: \"x\": no such file or folder\n" }
    expect run_command("--help").stdout.contains("usage")
  })
}

test "a session with no mailbox exits with 1, even if a command finishes" with scenarios {
  expect run_tool("", "S: * OK ready\r\nC: a1 NOOP\r\nS: a1 OK done\r\n")
    == CommandResult { exit_code: 1, stderr: "mailbox-sync: the session never opens a mailbox\n" }
}

test "a bad option or a file that can't be read exits with 2" with scenarios {
  (arguments, message) = each(
    ("--tracing 5", "unknown option --tracing (see --help)"),
    ("missing.imap", "\"missing.imap\": no such file or folder"),
  )
  expect run_tool(arguments, "")
    == CommandResult { exit_code: 2, stderr: "mailbox-sync: {message}\n" }
}

test "a reader that goes away ends the tool with 141" with scenarios {
  with_tool(() => {
    process = start_command("in")
    process.close_output()
    expect process.wait_for_exit(1m) == 141
  })
}

const example: [u8] = embed "../examples/wrong-message.imap"
const readme: [u8] = embed "../README.md"

test "the example prints what the README shows" with scenarios {
  shown = readme.utf8_lossy().split_text("```\n")[1]
  with_tool(() => {
    expect run_command("", input: example.utf8_lossy()) == CommandResult { stdout: shown }
  })
}

test "the example's traces are what the README shows" with scenarios {
  (uid, block) = each((104, 3), (103, 5))
  shown = readme.utf8_lossy().split_text("```\n")[block]
  with_tool(() => {
    expect run_command("--trace {uid}", input: example.utf8_lossy())
      == CommandResult { stdout: shown }
  })
}

test "a validity number that's cut short forgets nothing" with scenarios {
  with_tool(() => {
    expect run_command("", input: session_text + "\n* OK [UIDVALIDITY 12") == CommandResult {
      exit_code: 1,
      stdout: session_report + "\nIncomplete: the session couldn't be followed from line 11 on.\n",
      stderr: "mailbox-sync: line 11: expected \"]\" after a status code\n",
    }
  })
}

test "a last line with no ending is refused only if it may be cut short" with scenarios {
  (last, is_refused) = each(
    ("* VANISHED 1", true),
    ("* VANISHED (EARLIER) 1", true),
    ("* SEARCH 1", true),
    ("b STORE 1 FLAGS.SILENT (x)\nb OK", true),
    ("b STORE 1 FLAGS.SILENT (x)\nb OK done", false),
    ("b STORE 1 FLAGS.SILENT (x)\nb NO", false),
    ("b STORE 1 FLAGS.SILENT (x)", false),
    ("b NOOP\nc STORE 1 FLAGS.SILENT (x)\nb OK", false),
    ("* SEARCH", false),
    ("* 1 EXPUNGE", false),
  )
  with_tool(() => {
    whole = run_command("", input: "* 2 EXISTS\n{last}\n")
    expect whole.exit_code == 0 and run_command("", input: "* 2 EXISTS\n{last}\r") == whole

    unended = run_command("", input: "* 2 EXISTS\n{last}")
    if is_refused {
      expect unended.exit_code == 1 and unended.stderr.ends_with("may have been cut short\n")
    } else {
      expect unended == whole
    }
  })
}

test "a trace is read from a file or from standard input" with scenarios {
  stdout = """
    Mailbox, UIDVALIDITY 7: UID 10 ends at position 1
      line 2: starts at position 1
      line 4, position 1: ()

    """
  with_tool(() => {
    expect run_command(each("--trace 10 in", "in --trace=10", "--trace 10"), input: session_text)
      == CommandResult { stdout }
  })
}

test "only a UID can be traced" with scenarios {
  with_tool(() => {
    refused =
      run_command("in --trace {each("0", "4294967296", "-1", "x", "1.0", "1:2", "1_0", "")}")
    expect refused.exit_code == 2 and refused.stdout == ""
    expect run_command("in --trace {each(1, 4294967295)}").stderr.contains("never shows")
  })
}
