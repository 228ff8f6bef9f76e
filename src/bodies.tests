import ./helpers { four_messages, replay }

test "two bodies that come before either OK both mark their messages as read" {
  lines = `a3 FETCH 1 (BODY[]) | a4 FETCH 3 (BODY[]) | * 1 FETCH (BODY[] "x")`
    + `| * 3 FETCH (BODY[] "y") | a3 OK done | a4 OK done`
  expect replay("{four_messages} | {lines}") == """
    Mailbox INBOX, UIDVALIDITY 123: 4 messages
      Position  Message        Flags
      1         UID 101        (\\Seen)
      2         UID 102        ()
      3         UID 103        (\\Seen)
      4         UID 104        ()

    History
      UID 101
        line 7, position 1: ()
        line 14, position 1: (\\Seen) +\\Seen, assumed from a3 FETCH on line 12
      UID 102
        line 8, position 2: ()
      UID 103
        line 9, position 3: ()
        line 15, position 3: (\\Seen) +\\Seen, assumed from a4 FETCH on line 13
      UID 104
        line 10, position 4: ()

    """
}

test "a PEEK takes the first body of its message, and no more" {
  lines = `a3 FETCH 2:3 (BODY.PEEK[HEADER]) | a4 UID FETCH 103 (BODY[])`
    + `| * 2 FETCH (BODY[HEADER] "g") | * 3 FETCH (BODY[HEADER] "h")`
    + `| * 3 FETCH (UID 103 BODY[] "hy") | a4 OK done | a3 OK done`
  expect replay("{four_messages} | {lines}") == """
    Mailbox INBOX, UIDVALIDITY 123: 4 messages
      Position  Message        Flags
      1         UID 101        ()
      2         UID 102        ()
      3         UID 103        (\\Seen)
      4         UID 104        ()

    History
      UID 101
        line 7, position 1: ()
      UID 102
        line 8, position 2: ()
      UID 103
        line 9, position 3: ()
        line 16, position 3: (\\Seen) +\\Seen, assumed from a4 UID FETCH on line 13
      UID 104
        line 10, position 4: ()

    """
}

type Small = Int where 1 <= it <= 4

table Item    | text: Str                               | is_body: Bool | marks: Bool {
  body        | "BODY[]"                                | true          | true
  peek        | "(FLAGS BODY.PEEK[HEADER.FIELDS (To)])" | true          | false
  binary_peek | "binary.peek[1]"                        | true          | false
  both        | "(BODY.PEEK[1] RFC822)"                 | true          | true
  header      | "(BODY RFC822.HEADER)"                  | false         | false
}

table Other | text: Str {
  noop      | "NOOP"
  select    | "SELECT Sent"
  examine   | "EXAMINE INBOX"
  close     | "CLOSE"
  unselect  | "UNSELECT"
}

data Ask { item: Item, from: Small, to: Small, is_by_uid: Bool }

type Step = ask(Ask) | other(Other) | body(Small) | bodies | finish(Small) | expunge(Small)

data Waiting { line: Int, step: Step, had: List<Int> = [] }

fn Ask.verb(self) -> Text {
  if @is_by_uid { "UID FETCH" } else { "FETCH" }
}

fn Waiting.asks_for(self, position: Int, uid: Int) -> Bool {
  :ask(ask) = @step else return false
  number = if ask.is_by_uid { uid - 100 } else { position }
  ask.item.is_body and min(ask.from, ask.to) <= number <= max(ask.from, ask.to)
}

// Returns the command that a body marks its message as read for, if there is one.
fn give_body(edit queue: List<Waiting>, position: Int, uid: Int) -> Text? {
  end = queue.find_where(each => each.step is :other(other) and other != :noop) else queue.size
  index = queue[..end].find_where(each => each.asks_for(position, uid) and not each.had.has(uid))
  edit owner = try queue.get(index else 0)
  if not owner.asks_for(position, uid) { return none }

  owner.had.push(uid)
  :ask(ask) = owner.step else return none
  if ask.item.marks { "t{owner.line} {ask.verb()} on line {owner.line}" } else { none }
}

// The line and the command of each assumed change.
fn assumed_changes_in(report: Str) -> List<(Int, Text)> {
  var found = List<(Int, Text)>()
  for row in report.lines() {
    (start, some(cause)) = row.cut_text(", assumed from ") else continue
    found.push((start.cut(',').0.trim().trim_prefix("line ").to_int() else 0, cause))
  }

  found.sorted()
}

test "each body goes to the oldest command that still wants one of that message" (
  steps: [Step; 30],
) {
  var lines = List<Text>(), queue = List<Waiting>(), expected = List<(Int, Text)>()
  var uids: List<Int> = [101, 102, 103, 104]
  for step in steps {
    line = 12 + lines.size
    match step {
      :ask(ask) => {
        base = if ask.is_by_uid { 100 } else { 0 }
        lines.push("t{line} {ask.verb()} {base + ask.from}:{base + ask.to} {ask.item.text}")
        queue.push(Waiting { line, step })
      }
      :other(other) => {
        lines.push("t{line} {other.text}")
        queue.push(Waiting { line, step })
      }
      :body(_) | :bodies => for index, uid in uids {
        if step is :body(position) and position != index + 1 { continue }
        if give_body(edit queue, index + 1, uid) is some(cause) {
          expected.push((12 + lines.size, cause))
        }

        lines.push("* {index + 1} FETCH (BODY[] NIL)")
      }
      // BAD leaves the mailbox open, whatever the command was.
      :finish(place) => if place <= queue.size {
        lines.push("t{queue[place - 1].line} BAD")
        queue.remove_range(0, place)
      }
      :expunge(position) => if position < uids.size - 1 {
        uids.remove(position - 1)
        lines.push("* {position} EXPUNGE")
      }
    }
  }

  expect assumed_changes_in(replay("{four_messages} | {lines.join("|")}")) == expected
}

test "a waiting command's star is one message, even if another arrives" {
  (old_last, new_last) = ("* 4 FETCH (BODY[] NIL)", "* 5 FETCH (BODY[] NIL)")
  expect assumed_changes_in(
    replay("{four_messages} | a NOOP | b FETCH * BODY[] | * 5 EXISTS | {each(old_last, new_last)}")
  ) == [(15, "b FETCH on line 13")]

  lines = "a FETCH * BODY.PEEK[] | b FETCH 4 BODY[] | * 5 EXISTS | {new_last} | {old_last}"
  expect assumed_changes_in(replay("{four_messages} | {lines}")) == [(16, "b FETCH on line 13")]
}

test "a waiting command has had no body of the messages under a new validity number" {
  lines = "a NOOP | b FETCH 1 BODY[] | * 1 FETCH (FLAGS () BODY[] NIL) | * OK [UIDVALIDITY 9]"
    + "| * 1 FETCH (BODY[] NIL)"
  expect assumed_changes_in(replay("{four_messages} | {lines}")) == [(16, "b FETCH on line 13")]
}
