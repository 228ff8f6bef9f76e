// Holds what the report says of a UID STORE against what the server really did. Unlike model.tests,
// this knows nothing of how a reader should work that out.
import ./helpers { replay }

type Small = Int where 1 <= it <= 6
type Step = arrive | expunge(Small) | show_uid(Small)
type Steps = List<Step> where it.size <= 4

data Server { uids: List<Int> = [], next_uid: Int = 1, wire: Text = "" }

fn Server.say(edit self, line: Str) { @wire.add("{line} | ") }

fn Server.take_steps(edit self, steps: [Step]) {
  for step in steps {
    size = @uids.size
    match step {
      :arrive => {
        @uids.push(@next_uid)
        @next_uid += 1
        @say("* {size + 1} EXISTS")
      }
      _ if size == 0 => {}
      :expunge(choice) => {
        @uids.remove(choice % size)
        @say("* {choice % size + 1} EXPUNGE")
      }
      :show_uid(choice) => @say("* {choice % size + 1} FETCH (UID {@uids[choice % size]})")
    }
  }
}

fn Server.show_uids(edit self) {
  for index, uid in copy @uids { @say("* {index + 1} FETCH (UID {uid})") }
}

// The UIDs whose histories have the STORE as an assumed change.
fn uids_changed_in(report: Str) -> List<Int> {
  report.split_text("\n  UID ")[1..]
    .filter(history => history.contains("assumed from s UID STORE"))
    .filter_map(history => history.lines()[0].cut(',').0.to_int())
    .sorted()
}

test "a UID STORE is shown on just the messages that it changed, or else gets a note" (
  is_kept: [Bool; 3],
  before: Steps,
  low: Small,
  high: Small,
  answers_first: Bool,
  after: Steps,
) {
  var server = Server {}
  server.say("a SELECT INBOX | * 0 EXISTS | a OK")
  server.take_steps([:arrive, :arrive, :arrive])
  server.show_uids()
  server.uids.retain(uid => is_kept[uid - 1])
  server.say("b SELECT INBOX | * {server.uids.size} EXISTS | b OK")
  server.take_steps(before)

  var unreported = server.uids.filter(uid => min(low, high) <= uid <= max(low, high))
  server.say("s UID STORE {low}:{high} +FLAGS.SILENT (y)")
  if answers_first and copy server.uids.first() is some(first) {
    server.say("* 1 FETCH (FLAGS (z))")
    unreported.retain(uid => uid != first)
  }

  server.say("s OK")
  server.take_steps(after)
  server.show_uids()

  report = replay(server.wire)
  assumed = uids_changed_in(report)
  expect unreported.all(uid => assumed.has(uid)) or report.contains("may also have changed")

  // Only a later removal can hide which UIDs were there.
  expect assumed == unreported or after.any(step => step is :expunge(_))
}

test "a UID STORE in a session that begins partway misses later arrivals" (after: Steps) {
  var server = Server { uids: [1, 2], next_uid: 3 }
  server.say("s UID STORE 1:9 +FLAGS.SILENT (y) | s OK | * 2 EXISTS")
  server.show_uids()
  server.take_steps(after)
  server.show_uids()
  expect uids_changed_in(replay(server.wire)) == [1, 2]
}
