// Holds the report against a plain list of the unfinished commands, which may finish in any order.
import server/scenarios { CommandResult }
import ./helpers { final_state, replay, trace_of }
import ./main { run_tool }
import ./problem { Problem }

type Small = Int where 0 <= it <= 3

table Verb   | text: Str                       | is_store: Bool {
  noop       | "NOOP"                          | false
  search     | "SEARCH ALL"                    | false
  uid_search | "UID SEARCH ALL"                | false
  store      | "STORE 1 +FLAGS.SILENT (x)"     | true
  uid_store  | "UID STORE 5 +FLAGS.SILENT (x)" | true
}

type Step =
  | send(Verb)
  | finish(Small, is_accepted: Bool)
  | select(is_inbox: Bool)
  | change_validity(is_by_status: Bool)
  | bye
  | greet
  | reconnect(Reconnection)
  | answer_lost(Small)  // An OK with a lost command's tag.

table Reconnection | lines: Str {
  preauth          | "* PREAUTH hello"
  login            | "l LOGIN me secret,l OK"
  authenticate     | "l AUTHENTICATE PLAIN,+,AGFiYw==,l OK"
}

data Sent {
  line: Int,
  verb: Verb,
  is_overtaken: Bool = false,
  met_bye: Bool = false,
  met_opening: Bool = false,
  met_new_validity: Bool = false,
}

// Each mailbox has one message, which is UID 5.
data Server {
  wire: List<Text> = [],
  mailbox: Text = "",
  validity: Int = 1,
  unfinished: List<Sent> = [],
  lost: List<Sent> = [],
  applied: List<Int> = [],  // The lines of the STOREs that change a history.
  doubted: List<Int> = [],  // The lines of those that get a note in place of that.
  stops_on: Int? = none,
}

fn Server.after(steps: [Step]) -> Server {
  var server = Server {}
  server.take_step(:select(true))
  for step in steps {
    if server.stops_on is none { server.take_step(step) }
  }

  server
}

fn Server.take_step(edit self, step: Step) {
  match step {
    :send(verb) => {
      line = @wire.size + 1
      @wire.push("t{line} {verb.text}")
      @unfinished.push(Sent { line, verb })
    }
    :finish(choice, is_accepted) => if not @unfinished.is_empty() {
      @finish(choice % @unfinished.size, is_accepted)
    }
    :select(is_inbox) => {
      @overtake_all()
      @mailbox = if is_inbox { "INBOX" } else { "Sent" }
      @wire.extend(["s SELECT {@mailbox}", "* 1 EXISTS", "* OK [UIDVALIDITY {@validity}]", "s OK"])
      @wire.push("* 1 FETCH (UID 5)")
      @lose(sent => sent.met_bye)
      for edit sent in @unfinished { sent.met_opening = true }
    }
    :change_validity(is_by_status) => {
      @validity += 1
      item = "UIDVALIDITY {@validity}"
      @wire.push(if is_by_status { "* STATUS {@mailbox} ({item})" } else { "* OK [{item}]" })
      @wire.push("* 1 FETCH (UID 5)")
      if not is_by_status { @lose(sent => sent.met_bye) }
      for edit sent in @unfinished {
        sent.met_new_validity = true
        if not sent.is_overtaken { break }  // The rest are waiting behind this one.
      }
    }
    :bye => {
      @wire.push("* BYE busy")
      for edit sent in @unfinished { sent.met_bye = true }
    }
    :greet => {
      @wire.push("* OK ready")
      @lose(sent => sent.met_bye)
    }
    :reconnect(reconnection) => {
      for line in reconnection.lines.split(',') { @wire.push(line) }
      @lose(_ => true)
    }
    :answer_lost(choice) => if @lost.get(@lost.size - 1 - choice) is some(sent) {
      @wire.push("t{sent.line} OK")
    }
  }
}

fn Server.lose(edit self, is_lost: fn(Sent) -> Bool) {
  @lost.append(@unfinished.filter(is_lost))
  @unfinished.retain(sent => not is_lost(sent))
}

fn Server.overtake_all(edit self) {
  @take_step(:send(:noop))
  @finish(@unfinished.size - 1, true)
}

fn Server.finish(edit self, index: Int, is_accepted: Bool) {
  sent = @unfinished.remove(index)
  for edit earlier in @unfinished[..index] { earlier.is_overtaken = true }
  @wire.push("t{sent.line} {if is_accepted { "OK" } else { "NO" }}")
  if not is_accepted or not sent.verb.is_store { return }

  if sent.met_opening {
    @stops_on = @wire.size
  } else if sent.met_new_validity {
    @doubted.push(sent.line)
  } else {
    @applied.push(sent.line)
  }
}

// The lines of the commands that a report names in its rows that have these words.
fn commands_in(report: Str, words: Str) -> List<Int> {
  report.lines()
    .filter(row => row.contains(words))
    .flat_map(row => row.words().filter_map(word => (try word.strip_prefix("t")).to_int()))
    .sorted()
}

fn Step.is_reconnecting(self) -> Bool { self is :bye | :greet | :reconnect(_) | :answer_lost(_) }

fn compare_stores(steps: [Step]) {
  for size in 0..=steps.size by 4 {
    server = Server.after(steps[..size])
    if server.stops_on is some(stop) {
      expect replay(server.wire.join("|")) fails Problem { line, message }
        and line == stop
        and message.contains("opened while")
    } else {
      report = replay(server.wire.join("|"))
      expect commands_in(report, "assumed from") == server.applied.sorted()
      expect commands_in(report, "may also have changed") == server.doubted.sorted()
      expect commands_in(report, "never finished")
        == (server.lost + server.unfinished)
          .filter(sent => sent.verb.is_store)
          .map(sent => sent.line)
    }
  }
}

test "a STORE never reaches a mailbox or a validity number that began while it was running" (
  steps: [Step; 48],
) {
  compare_stores(steps.filter(step => not step.is_reconnecting()))
}

test "a lost command changes no history, takes no OK and holds up no other" (steps: [Step; 32]) {
  compare_stores(steps)
}

test "an answer that may be positions is taken for UIDs just when no SEARCH is unfinished" (
  steps: List<Step>,
) {
  var server = Server.after(steps.filter(step => step is not :select(_)))
  server.take_step(:greet)
  server.overtake_all()
  answer = "s SELECT Work | * 2 EXISTS | s OK | u UID SEARCH ALL | * SEARCH 1 2 | u OK"
  expect (final_state("{server.wire.join("|")} | {answer}").last() == "2 UID 2 unknown")
    == server.unfinished.all(sent => sent.verb != :search)
}

// Lines 1 to 5.
const inbox =
  "a SELECT INBOX | * 1 EXISTS | * OK [UIDVALIDITY 7] | a OK | * 1 FETCH (UID 5 FLAGS ())"

test "however a mailbox is opened while a STORE is running, only its OK stops the session" {
  store = "b {each("STORE 1", "UID STORE 5", "STORE $")} +FLAGS.SILENT (x)"
  opening = each(
    "c NOOP | c OK | d {each("SELECT INBOX", "EXAMINE Sent")} | * 1 EXISTS | d OK",
    "c NOOP | c OK | d SELECT Sent | * 1 EXISTS",
    "c NOOP | c OK | d SELECT Sent | * OK [UIDVALIDITY 9] | d OK | e CLOSE | e OK",
    "d SELECT Sent | * OK [CLOSED] | * 1 EXISTS | * OK [UIDVALIDITY 7]",
    "* 1 EXISTS | * OK [UIDVALIDITY 7] | d OK [READ-WRITE]",
  )
  lines = "{inbox} | {store} | {opening}"
  expect replay("{lines} | b OK") fails Problem { line, message }
    and line == lines.count("|") + 2
    and message == "a mailbox was opened while the STORE on line 6 was running"
  expect not replay("{lines} | b NO").contains("b STORE")
}

test "a STORE goes on if no mailbox is opened for it to meet" {
  lines = each(
    "c SELECT INBOX | b STORE 1 FLAGS (x) | * 1 EXISTS | c OK",
    "c SELECT INBOX | b STORE 1 FLAGS (x) | * 1 EXISTS | c OK [UIDVALIDITY 8]",
    "b STORE 1 FLAGS (x) | c NOOP | c OK | d SELECT | d BAD",
    "b STORE 1 FLAGS (x) | c CLOSE | * OK [CLOSED]",
    "b STORE 1 FLAGS (x) | c SELECT Sent",
  )
  expect replay("{inbox} | {lines} | b OK").contains("assumed from b STORE")
}

test "a running STORE meets the validity number in a slow SELECT's OK" {
  store = "b STORE 1 FLAGS (x) {each("", "| e NOOP | e OK")}"
  report = replay(
    "{inbox} | c SELECT INBOX | * 1 EXISTS | d NOOP | d OK | {store} | c OK [UIDVALIDITY 8] | b OK"
  )
  expect not report.contains("assumed") and report.contains("b STORE on line 10 may also have")
}

fn any_reconnection() -> Str {
  each(
    "* BYE | * OK ready",
    "* bye | * OK [CAPABILITY X]",
    "* PREAUTH",
    "b LOGIN me secret | b OK",
    "b LOGIN \{2} | b NO",
  )
}

test "a session that ends in a reconnection reads as if the file had ended before it" {
  lost = each(
    "b STORE 1 FLAGS (x) | c FETCH 1 BODY[] | d CLOSE",
    "b STORE 1 FLAGS (x) | c NOOP | c OK | d UID COPY 5 Sent",
    "b SELECT Sent | c STORE 1 FLAGS (x)",
    "b SELECT Sent | c STORE 1 FLAGS (x) | * {each(0, 5)} EXISTS",
  )
  lines = "{inbox} | {lost} | {any_reconnection()} | b OK | c OK | d OK"
  expect replay(lines) == replay("{inbox} | {lost}")
  expect trace_of(5, lines) == trace_of(5, "{inbox} | {lost}")
}

test "a lost command takes no later response" {
  lines = "{inbox} | b {each("FETCH 1 BODY[]", "STORE 1 FLAGS (x)", "SELECT Sent")}"
    + "| {any_reconnection()} | * 2 EXISTS | * 1 FETCH (BODY[] NIL) | * 1 FETCH (FLAGS (y))"
  expect final_state(lines)[1..] == ["1 UID 5 (y)", "2 unknown unknown"]
  expect replay(lines).count(" b ") == 1
}

test "a lost command's note stays under the mailbox that was open for it" {
  report = replay(
    "{inbox} | b STORE 1 FLAGS (x) | {any_reconnection()} | b SELECT Sent | * 1 EXISTS | b OK"
  )
  (first, sent) = report.cut_text("Mailbox Sent")
  expect first.contains("b STORE never finished") and sent is not none
  expect report.count("never finished") == 1
}

test "a command that's sent after the BYE becomes current once the lost ones have gone" {
  expect trace_of(5, "{inbox} | b IDLE | * BYE | c COPY 1 Sent | * OK ready | * 1 RECENT | c OK")
      .last()
    == "line 9: c COPY on line 8 names it as position 1"
}

test "a BYE by itself loses nothing" {
  lines = "{inbox} | b STORE 1 FLAGS (x) | c LOGOUT | * BYE | b OK | c OK"
  expect final_state(lines + each("", "| * OK ready"))[1] == "1 UID 5 (x)"
}

test "a command that's lost before all of its counted string is sent holds up no other" {
  (c, s, upload) = each(
    ("", "", "b APPEND X \{99}"),
    ("C: ", "S: ", "b APPEND X \{99}"),
    ("C: ", "S: ", "b APPEND X \{99+} | C: Hello"),
  )
  lines = "{c}{upload} | {s}{each("* BYE | {s}* OK", "* PREAUTH")} | {c}b SELECT X | {s}* 0 EXISTS"
  expect final_state("{lines} | {s}b OK") == ["Mailbox X: 0 messages"]
}

test "a lost command's counted string isn't read as responses if the server asks for it after all" {
  expect replay("{inbox} | b APPEND X \{11} | * BYE | * OK | + go | * 1 EXPUNGE") fails Problem {
    line: 9,
    ..,
  }
}

test "a counted string doesn't show a reconnection" {
  lines = "b STORE 1 FLAGS (x) | * 1 FETCH (A \{30} | * BYE | * OK | * PREAUTH | a LOGIN u) | b OK"
  expect final_state("{inbox} | {lines}")[1] == "1 UID 5 (x)"
}

test "a go-ahead for a command that was refused stops the session" with scenarios {
  input = """
    a SELECT INBOX
    * 1 EXISTS
    * OK [UIDVALIDITY 7] ok
    a OK done
    * 1 FETCH (UID 10 FLAGS ())
    b APPEND Sent \{11}
    b NO [TRYCREATE] no such mailbox
    + go ahead
    * 1 EXPUNGE

    """
  stdout = """
    Mailbox INBOX, UIDVALIDITY 7: 1 message
      Position  Message        Flags
      1         UID 10         ()

    History
      UID 10
        line 5, position 1: ()

    Incomplete: the session couldn't be followed from line 8 on.

    """
  expect run_tool("", input) == CommandResult {
    exit_code: 1,
    stdout,
    stderr: "mailbox-sync: line 8: the server asks for the rest of a refused command\n",
  }
}

test "a go-ahead for a command that was lost stops the session" with scenarios {
  input = """
    a SELECT INBOX
    * 1 EXISTS
    * OK [UIDVALIDITY 7] ok
    a OK done
    * 1 FETCH (UID 10 FLAGS ())
    b STORE 1 +FLAGS.SILENT (\\Deleted)
    c APPEND Sent \{11}
    * PREAUTH hello
    + go ahead
    * 1 EXPUNGE

    """
  stdout = """
    Mailbox INBOX, UIDVALIDITY 7: 1 message
      Position  Message        Flags
      1         UID 10         ()

    History
      UID 10
        line 5, position 1: ()

    Notes
      line 6: b STORE never finished, so its effect may be missing

    Incomplete: the session couldn't be followed from line 9 on.

    """
  expect run_tool("", input) == CommandResult {
    exit_code: 1,
    stdout,
    stderr: "mailbox-sync: line 9: the server asks for the rest of a lost command\n",
  }
}
