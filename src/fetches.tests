// Holds the report against a server that runs STOREs and FETCHes in the order that they were sent,
// but holds back their OKs. Unlike model.tests, this knows nothing of how a reader should work.
import server/scenarios { CommandResult }
import ./helpers { final_state, four_messages, replay }
import ./main { run_tool }
import ./model { Flag, Verb, list_of }

type Place = Int where 1 <= it <= 2
type Few = List<Flag> where it.size <= 2

data Numbers { from: Place, to: Place, is_by_uid: Bool }

table Item | text: Str     | answer: Str {
  body     | "BODY[]"      | "BODY[] NIL"
  peek     | "BODY.PEEK[]" | "BODY[] NIL"
  flags    | "FLAGS"       | "MODSEQ (1)"
}

type Step =
  | store(Numbers, Verb, Few)
  | fetch(Numbers, Item, has_flags: Bool)
  | finish_oldest
  | finish_fetch

data Sent { tag: Text, is_store: Bool }

data Server {
  wire: List<Text> = [],
  flags: List<List<Flag>> = [[], []],  // Those of UIDs 101 and 102.
  held: List<Sent> = [],
  needless: List<(Text, Int)> = [],  // Each STORE that a FETCH has spoken for, and the position.
}

fn Numbers.positions(self) -> List<Int> {
  [1, 2].filter(position => min(@from, @to) <= position <= max(@from, @to))
}

fn Server.send(edit self, name: Str, numbers: Numbers, rest: Str) {
  (tag, base) = ("t{@wire.size}", if numbers.is_by_uid { 100 } else { 0 })
  prefix = if numbers.is_by_uid { "UID " } else { "" }
  @wire.push("{tag} {prefix}{name} {base + numbers.from}:{base + numbers.to} {rest}")
  @held.push(Sent { tag, is_store: name == "STORE" })
}

fn Server.take_step(edit self, step: Step) {
  match step {
    :store(numbers, verb, named) => {
      @send("STORE", numbers, "{verb.sign}FLAGS.SILENT {list_of(named)}")
      for position in numbers.positions() {
        had = @flags[position - 1]
        @flags[position - 1] = Flag.all.filter(flag => match verb {
          :replace => named.has(flag)
          :add => had.has(flag) or named.has(flag)
          :remove => had.has(flag) and not named.has(flag)
        })
      }
    }
    :fetch(numbers, item, has_flags) => @fetch(numbers, item, has_flags or item is :flags)
    :finish_oldest => if not @held.is_empty() { @finish(0) }
    :finish_fetch => if @held.find_where(sent => not sent.is_store) is some(at) { @finish(at) }
  }
}

fn Server.fetch(edit self, numbers: Numbers, item: Item, has_flags: Bool) {
  // With no body, only being the current command shows whose the answer is.
  if item is :flags { @wire.extend(["n NOOP", "n OK"]) }

  @send("FETCH", numbers, item.text)
  for position in numbers.positions() {
    if item is :body { @flags[position - 1].push_unique(:seen) }

    uid = if numbers.is_by_uid { "UID {100 + position} " } else { "" }
    flags = if has_flags { "FLAGS {list_of(@flags[position - 1])} " } else { "" }
    @wire.push("* {position} FETCH ({uid}{flags}{item.answer})")
    if has_flags {
      for sent in @held.filter(each => each.is_store) { @needless.push((sent.tag, position)) }
    }
  }
}

fn Server.finish(edit self, index: Int) {
  sent = @held.remove(index)
  @wire.push("{sent.tag} OK")
}

test "however late the OKs come, a STORE never undoes what a later FETCH did or showed" (
  steps: [Step; 16],
) {
  var server = Server {}
  server.wire.push("a SELECT X | * 2 EXISTS | a OK | * 1 FETCH (FLAGS ()) | * 2 FETCH (FLAGS ())")
  for step in steps {
    server.take_step(step)

    // Its UIDs may only be learned after a UID STORE has finished.
    lines = "{server.wire.join("|")} | {server.held.map(sent => "{sent.tag} OK").join("|")}"
      + "| * 1 FETCH (UID 101) | * 2 FETCH (UID 102)"
    (rows, histories) = (final_state(lines), replay(lines).split_text("\n  UID "))
    for position in [1, 2] {
      flags = list_of(Flag.all.filter(flag => server.flags[position - 1].has(flag)))
      expect rows[position] == "{position} UID {100 + position} {flags}"
    }

    expect server.needless.all(((tag, position)) => not histories[position].contains(" {tag} "))
  }
}

test "a STORE that leaves \\Seen alone doesn't set it again" {
  lines = `b STORE 1 FLAGS.SILENT (x) | c FETCH 1 BODY[] | d STORE 1 -FLAGS.SILENT (\Seen)`
    + "| * 1 FETCH (BODY[] NIL) | c OK | d OK | b OK"
  expect final_state("{four_messages} | {lines}")[1] == "1 UID 101 (x)"
}

test "a STORE of \\Seen alone keeps its line, with no change, where a later FETCH set that" {
  lines = `b STORE 1 -FLAGS.SILENT (\Seen) | c FETCH 1 BODY[] | * 1 FETCH (BODY[] NIL) | b OK`
  expect replay(lines)
    .contains("line 4, position 1: (\\Seen ...), assumed from b STORE on line 1\n")
}

test "a FETCH speaks only for its own messages, and not for the rest of a STORE's" {
  fetch = "b STORE 1:2 +FLAGS (x) | n NOOP | n OK | c FETCH 1 {each("FLAGS", "BODY[]")}"
  answers = "* 1 FETCH (FLAGS (x y) BODY[] NIL) | * 2 FETCH (FLAGS (z)) | c OK | b OK"
  expect final_state("{four_messages} | {fetch} | {answers}")[1..3]
    == ["1 UID 101 (x y)", "2 UID 102 (x z)"]
}

test "a STORE doesn't undo a FETCH whose message an unclear VANISHED has untied" {
  (change, body, is_undoing) = each(
    ("FLAGS", each("", "FLAGS (x)"), true),
    ("+FLAGS", "FLAGS (x y)", true),
    ("+FLAGS", "", false),
  )
  report = replay(
    "* 2 EXISTS | b STORE 1:* {change}.SILENT (x) | c FETCH 1:2 BODY[]"
      + "| * {each(1, 2)} FETCH ({body} BODY[] NIL) | * VANISHED 20 | b OK | c OK"
  )
  expect report.contains("assumed from b") != is_undoing
  expect report.contains("may also have changed") == is_undoing
}

test "flags with no body stand against an overtaken UID STORE" with scenarios {
  input = """
    a SELECT INBOX
    * 2 EXISTS
    a OK done
    * 1 FETCH (UID 10 FLAGS ())
    * 2 FETCH (UID 20 FLAGS ())
    b UID STORE 10:20 FLAGS.SILENT (\\Flagged)
    c NOOP
    c OK done
    d FETCH 1 (FLAGS)
    * 1 FETCH (FLAGS (\\Flagged Work))
    d OK done
    b OK done

    """
  stdout = """
    Mailbox INBOX: 2 messages
      Position  Message        Flags
      1         UID 10         (\\Flagged Work)
      2         UID 20         (\\Flagged)

    History
      UID 10
        line 4, position 1: ()
        line 10, position 1: (\\Flagged Work) +\\Flagged +Work
      UID 20
        line 5, position 2: ()
        line 12: (\\Flagged) +\\Flagged, assumed from b UID STORE on line 6

    """
  expect run_tool("", input) == CommandResult { stdout }
}

test "a STORE doesn't undo the FETCH that was sent after it" with scenarios {
  input = """
    a SELECT INBOX
    * 2 EXISTS
    a OK done
    * 1 FETCH (UID 5 FLAGS ())
    * 2 FETCH (UID 6 FLAGS ())
    b STORE 1:2 FLAGS.SILENT (\\Flagged)
    c FETCH 1:2 BODY[]
    * 1 FETCH (FLAGS (\\Flagged \\Seen) BODY[] "hi")
    * 2 FETCH (BODY[] "hi")
    b OK done
    c OK done

    """
  stdout = """
    Mailbox INBOX: 2 messages
      Position  Message        Flags
      1         UID 5          (\\Flagged \\Seen)
      2         UID 6          (\\Flagged \\Seen)

    History
      UID 5
        line 4, position 1: ()
        line 8, position 1: (\\Flagged \\Seen) +\\Flagged +\\Seen, in answer to c FETCH on line 7
      UID 6
        line 5, position 2: ()
        line 9, position 2: (\\Seen) +\\Seen, assumed from c FETCH on line 7
        line 10, position 2: (\\Flagged \\Seen) +\\Flagged, assumed from b STORE on line 6

    """
  expect run_tool("", input) == CommandResult { stdout }
}
