// Holds the report against a plain list of the unfinished commands, which may finish in any order.
import server/scenarios { CommandResult }
import ./helpers { final_state, replay }
import ./main { run_tool }
import ./problem { Problem }

type Small = Int where 0 <= it <= 3

table Verb   | text: Str                       | is_store: Bool {
  noop       | "NOOP"                          | false
  search     | "SEARCH ALL"                    | false
  uid_search | "UID SEARCH ALL"                | false
  store      | "STORE 1 +FLAGS.SILENT (x)"     | true
  uid_store  | "UID STORE 5 +FLAGS.SILENT (x)" | true
}

type Step =
  | send(Verb)
  | finish(Small, is_accepted: Bool)
  | select(is_inbox: Bool)
  | change_validity(is_by_status: Bool)
  | bye
  | greet
  | reconnect(Reconnection)
  | answer_lost(Small)  // An OK with a lost command's tag.

table Reconnection | lines: Str {
  preauth          | "* PREAUTH hello"
  login            | "l LOGIN me secret,l OK"
  authenticate     | "l AUTHENTICATE PLAIN,+,AGFiYw==,l OK"
}

data Sent {
  line: Int,
  verb: Verb,
  is_overtaken: Bool = false,
  met_bye: Bool = false,
  met_opening: Bool = false,
  met_new_validity: Bool = false,
}

// Each mailbox has one message, which is UID 5.
data Server {
  wire: List<Text> = [],
  mailbox: Text = "",
  validity: Int = 1,
  unfinished: List<Sent> = [],
  lost: List<Sent> = [],
  applied: List<Int> = [],  // The lines of the STOREs that change a history.
  doubted: List<Int> = [],  // The lines of those that get a note in place of that.
  stops_on: Int? = none,
}

fn Server.after(steps: [Step]) -> Server {
  var server = Server {}
  server.take_step(:select(true))
  for step in steps {
    if server.stops_on is none { server.take_step(step) }
  }

  server
}

fn Server.take_step(edit self, step: Step) {
  match step {
    :send(verb) => {
      line = @wire.size + 1
      @wire.push("t{line} {verb.text}")
      @unfinished.push(Sent { line, verb })
    }
    :finish(choice, is_accepted) => if not @unfinished.is_empty() {
      @finish(choice % @unfinished.size, is_accepted)
    }
    :select(is_inbox) => {
      @overtake_all()
      @mailbox = if is_inbox { "INBOX" } else { "Sent" }
      @wire.extend(["s SELECT {@mailbox}", "* 1 EXISTS", "* OK [UIDVALIDITY {@validity}]", "s OK"])
      @wire.push("* 1 FETCH (UID 5)")
      @lose(sent => sent.met_bye)
      for edit sent in @unfinished { sent.met_opening = true }
    }
    :change_validity(is_by_status) => {
      @validity += 1
      item = "UIDVALIDITY {@validity}"
      @wire.push(if is_by_status { "* STATUS {@mailbox} ({item})" } else { "* OK [{item}]" })
      @wire.push("* 1 FETCH (UID 5)")
      if not is_by_status { @lose(sent => sent.met_bye) }
      for edit sent in @unfinished {
        sent.met_new_validity = true
        if not sent.is_overtaken { break }  // The rest are waiting behind this one.
      }
    }
    :bye => {
      @wire.push("* BYE busy")
      for edit sent in @unfinished { sent.met_bye = true }
    }
    :greet => {
      @wire.push("* OK ready")
      @lose(sent => sent.met_bye)
    }
    :reconnect(reconnection) => {
      for line in reconnection.lines.split(',') { @wire.push(line) }
      @lose(_ => true)
    }
    :answer_lost(choice) => if @lost.get(@lost.size - 1 - choice) is some(sent) {
      @wire.push("t{sent.line} OK")
    }
  }
}

fn Server.lose(edit self, is_lost: fn(Sent) -> Bool) {
  @lost.append(@unfinished.filter(is_lost))
  @unfinished.retain(sent => not is_lost(sent))
}

fn Server.overtake_all(edit self) {
  @take_step(:send(:noop))
  @finish(@unfinished.size - 1, true)
}

fn Server.finish(edit self, index: Int, is_accepted: Bool) {
  sent = @unfinished.remove(index)
  for edit earlier in @unfinished[..index] { earlier.is_overtaken = true }
  @wire.push("t{sent.line} {if is_accepted { "OK" } else { "NO" }}")
  if not is_accepted or not sent.verb.is_store { return }

  if sent.met_opening {
    @stops_on = @wire.size
  } else if sent.met_new_validity {
    @doubted.push(sent.line)
  } else {
    @applied.push(sent.line)
  }
}

// The lines of the commands that a report names in its rows that have these words.
fn commands_in(report: Str, words: Str) -> List<Int> {
  report.lines()
    .filter(row => row.contains(words))
    .flat_map(row => row.words().filter_map(word => (try word.strip_prefix("t")).to_int()))
    .sorted()
}

fn Step.is_reconnecting(self) -> Bool { self is :bye | :greet | :reconnect(_) | :answer_lost(_) }

fn compare_stores(steps: [Step]) {
  for size in 0..=steps.size by 4 {
    server = Server.after(steps[..size])
    if server.stops_on is some(stop) {
      expect replay(server.wire.join("|")) fails Problem { line, message }
        and line == stop
        and message.contains("opened while")
    } else {
      report = replay(server.wire.join("|"))
      expect commands_in(report, "assumed from") == server.applied.sorted()
      expect commands_in(report, "may also have changed") == server.doubted.sorted()
      expect commands_in(report, "never finished")
        == (server.lost + server.unfinished)
          .filter(sent => sent.verb.is_store)
          .map(sent => sent.line)
    }
  }
}

test "a STORE never reaches a mailbox or a validity number that began while it was running" (
  steps: [Step; 48],
) {
  compare_stores(steps.filter(step => not step.is_reconnecting()))
}

test "a lost command changes no history, takes no OK and holds up no other" (steps: [Step; 32]) {
  compare_stores(steps)
}

test "an answer that may be positions is taken for UIDs just when no SEARCH is unfinished" (
  steps: List<Step>,
) {
  var server = Server.after(steps.filter(step => step is not :select(_)))
  server.take_step(:greet)
  server.overtake_all()
  answer = "s SELECT Work | * 2 EXISTS | s OK | u UID SEARCH ALL | * SEARCH 1 2 | u OK"
  expect (final_state("{server.wire.join("|")} | {answer}").last() == "2 UID 2 unknown")
    == server.unfinished.all(sent => sent.verb != :search)
}

// Lines 1 to 5.
pub const inbox =
  "a SELECT INBOX | * 1 EXISTS | * OK [UIDVALIDITY 7] | a OK | * 1 FETCH (UID 5 FLAGS ())"

test "however a mailbox is opened while a STORE is running, only its OK stops the session" {
  store = "b {each("STORE 1", "UID STORE 5", "STORE $")} +FLAGS.SILENT (x)"
  opening = each(
    "c NOOP | c OK | d {each("SELECT INBOX", "EXAMINE Sent")} | * 1 EXISTS | d OK",
    "c NOOP | c OK | d SELECT Sent | * 1 EXISTS",
    "c NOOP | c OK | d SELECT Sent | * OK [UIDVALIDITY 9] | d OK | e CLOSE | e OK",
    "d SELECT Sent | * OK [CLOSED] | * 1 EXISTS | * OK [UIDVALIDITY 7]",
    "* 1 EXISTS | * OK [UIDVALIDITY 7] | d OK [READ-WRITE]",
  )
  lines = "{inbox} | {store} | {opening}"
  expect replay("{lines} | b OK") fails Problem { line, message }
    and line == lines.count("|") + 2
    and message == "a mailbox was opened while the STORE on line 6 was running"
  expect not replay("{lines} | b NO").contains("b STORE")
}

test "a STORE goes on if no mailbox is opened for it to meet" {
  lines = each(
    "c SELECT INBOX | b STORE 1 FLAGS (x) | * 1 EXISTS | c OK",
    "c SELECT INBOX | b STORE 1 FLAGS (x) | * 1 EXISTS | c OK [UIDVALIDITY 8]",
    "b STORE 1 FLAGS (x) | c NOOP | c OK | d SELECT | d BAD",
    "b STORE 1 FLAGS (x) | c CLOSE | * OK [CLOSED]",
    "b STORE 1 FLAGS (x) | c SELECT Sent",
  )
  expect replay("{inbox} | {lines} | b OK").contains("assumed from b STORE")
}

test "a running STORE meets the validity number in a slow SELECT's OK" {
  store = "b STORE 1 FLAGS (x) {each("", "| e NOOP | e OK")}"
  report = replay(
    "{inbox} | c SELECT INBOX | * 1 EXISTS | d NOOP | d OK | {store} | c OK [UIDVALIDITY 8] | b OK"
  )
  expect not report.contains("assumed") and report.contains("b STORE on line 10 may also have")
}

test "a STORE that finishes in another mailbox stops the session" with scenarios {
  input = """
    a SELECT INBOX
    * 1 EXISTS
    a OK done
    * 1 FETCH (UID 101 FLAGS (\\Seen))
    b STORE 1 +FLAGS.SILENT (\\Deleted)
    c NOOP
    c OK done
    d SELECT Sent
    * 1 EXISTS
    * OK [UIDVALIDITY 9] ok
    d OK done
    b OK done

    """
  stdout = """
    Mailbox INBOX: 1 message
      Position  Message        Flags
      1         UID 101        (\\Seen)

    History
      UID 101
        line 4, position 1: (\\Seen)

    Mailbox Sent, UIDVALIDITY 9: 1 message
      Position  Message        Flags
      1         unknown        unknown

    Incomplete: the session couldn't be followed from line 12 on.

    """
  expect run_tool("", input) == CommandResult {
    exit_code: 1,
    stdout,
    stderr: "mailbox-sync: line 12: a mailbox was opened while the STORE on line 5 was running\n",
  }
}

test "a slow UID STORE doesn't outlast its validity number" with scenarios {
  input = """
    a SELECT INBOX
    * 1 EXISTS
    * OK [UIDVALIDITY 7] ok
    a OK done
    * 1 FETCH (UID 5 FLAGS ())
    b UID STORE 5 +FLAGS.SILENT (\\Seen)
    c NOOP
    c OK done
    * OK [UIDVALIDITY 8] ok
    * 1 FETCH (UID 5 FLAGS ())
    b OK done

    """
  stdout = """
    Mailbox INBOX, UIDVALIDITY 8: 1 message
      Position  Message        Flags
      1         UID 5          ()

    History
      UID 5
        line 10, position 1: ()

    Notes
      line 11: b UID STORE on line 6 may also have changed messages that the session doesn't identify

    History, UIDVALIDITY 7, whose UIDs were forgotten on line 9
      UID 5
        line 5, position 1: ()

    """
  expect run_tool("", input) == CommandResult { stdout }
}

test "a slow SEARCH's positions aren't taken for UIDs" with scenarios {
  input = """
    a SELECT INBOX
    * 2 EXISTS
    a OK done
    b SEARCH TEXT x
    c NOOP
    d UID SEARCH UNSEEN
    c OK done
    * SEARCH 1 2
    b OK done
    * SEARCH 102
    d OK done
    * 1 FETCH (UID 101 FLAGS (\\Seen))

    """
  stdout = """
    Mailbox INBOX: 2 messages
      Position  Message        Flags
      1         UID 101        (\\Seen)
      2         unknown        unknown

    History
      UID 101
        line 12, position 1: (\\Seen)

    """
  expect run_tool("", input) == CommandResult { stdout }
}
