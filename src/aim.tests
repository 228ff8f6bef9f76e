// Holds a STORE by position against the messages that were really at its positions, before and
// after the removals that came during it.
import ./helpers { four_messages, replay }

type Small = Int where 1 <= it <= 6
data Span { from: Small?, to: Small? }  // An end that's none is `*`.
type Spans = List<Span> where 1 <= it.size <= 3
data Departure { choice: Small, is_by_uid: Bool }
type Departures = List<Departure> where 1 <= it.size <= 3

// What comes between the STORE and the removals.
type Start = nothing | overtaken | flags(Small)

fn end_text(end: Small?) -> Text {
  if end is some(number) { "{number}" } else { "*" }
}

fn named_by(spans: [Span], uids: [Int]) -> List<Int> {
  var named = List<Int>()
  for index, uid in uids {
    for span in spans {
      (from, to) = (Int(span.from else uids.size), Int(span.to else uids.size))
      if min(from, to) <= index + 1 <= max(from, to) { named.push_unique(uid) }
    }
  }

  named
}

fn marked_in(report: Str) -> List<Int> {
  report.lines()
    .filter(line => line.contains(" UID ") and line.ends_with("(y)"))
    .filter_map(line => line.words().list()[2].to_int())
}

test "a STORE never reaches a message just because a removal shifted it" (
  is_counted: Bool,
  is_hidden: [Bool; 6],
  spans: Spans,
  start: Start,
  removals: Departures,
) {
  first: List<Int> = [10, 20, 30, 40, 50, 60]
  var wire = if is_counted { "* 6 EXISTS" } else { "" }
  for index, uid in first {
    if not is_hidden[index] { wire.add("| * {index + 1} FETCH (UID {uid})") }
  }

  set = spans.map(span => "{end_text(span.from)}:{end_text(span.to)}").join(",")
  wire.add("| s STORE {set} FLAGS.SILENT (y)")
  if start is :overtaken { wire.add("| n NOOP | n OK") }
  if start is :flags(position) { wire.add("| * {position} FETCH (FLAGS (z))") }

  var last = copy first, is_clear = is_counted or not set.has('*')
  for removal in removals {
    index = removal.choice % last.size
    uid = last.remove(index)
    wire.add(if removal.is_by_uid { "| * VANISHED {uid}" } else { "| * {index + 1} EXPUNGE" })
    if removal.is_by_uid and is_hidden[uid / 10 - 1] { is_clear = false }
  }

  for index, uid in last { wire.add("| * {index + 1} FETCH (UID {uid} MODSEQ (5))") }
  report = replay("{wire} | s OK")

  (before, after) = (named_by(spans, first), named_by(spans, last))
  reported = if start is :flags(position) { first[position - 1] } else { 0 }
  expected = after.filter(uid => before.has(uid) and uid != reported)

  // Without a count, a reader can't rule out that a seventh message has slid into the set.
  may_name_more =
    not is_counted and spans.any(span => max(span.from else 1, span.to else 1) > last.size)
  has_one_way = may_name_more or last.any(uid => before.has(uid) != after.has(uid))
  (marked, has_note) = (marked_in(report), report.contains("may also have changed"))
  expect marked.all(uid => expected.has(uid))
  expect has_note or (marked == expected and not has_one_way)
  expect last.all(
    uid => expected.has(uid) or uid == reported or not report.contains("had made it UID {uid}")
  )
  expect not is_clear or (marked == expected and has_note == has_one_way)
}

test "a message that a STORE leaves out isn't blamed on the app, unless its flags are reported" {
  (answer, is_blamed) = each(
    ("* 1 EXPUNGE | * 2 FETCH (MODSEQ (5))", false),
    ("* 2 FETCH (MODSEQ (5)) | * 1 EXPUNGE", false),
    ("* 2 FETCH (MODSEQ (5)) | * 3 EXPUNGE", true),
    ("* 1 EXPUNGE | * 2 FETCH (FLAGS (y))", true),
    ("* 2 FETCH (FLAGS (y)) | * 1 EXPUNGE", true),
  )
  expect replay("{four_messages} | * 1 EXPUNGE | s STORE 2 FLAGS.SILENT (y) | {answer} | s OK")
      .contains("had made it")
    == is_blamed
}

test "a STORE doesn't override reported flags that an unclear VANISHED has untied" {
  report = replay(
    "* 2 EXISTS | s STORE 1:* FLAGS.SILENT (y) | * 1 FETCH (FLAGS (z)) | * VANISHED 20 | s OK"
  )
  expect not report.contains("assumed") and report.contains("may also have changed")
}

test "the neighbor of a reported message isn't blamed after an unclear VANISHED" {
  expect not replay(
    "* 2 EXISTS | s STORE 1:2 FLAGS.SILENT (y) | * 2 FETCH (FLAGS (z)) | * VANISHED 20"
      + "| * 1 FETCH (UID 10) | s OK"
  ).contains("had made it")
}

test "no position before the next edge has a different answer" (
  count: Small,
  ends: [(Small, Small); 2],
  gaps: [(Small, Small); 2],
  distrusts_gaps: Bool,
) {
  var mailbox = Mailbox.new()
  mailbox.admit(1, count)
  ranges = ends.map(((a, b)) => Range { low: min(a, b), high: max(a, b) })
  var aim = Aim.new(mailbox, 2, NumberSet.of(ranges).ranges)
  if distrusts_gaps { aim.distrust_gaps() }

  mailbox.set_count(2, 8)
  for index, (a, b) in gaps {
    mailbox.remove_some(3 + index, min(a, b), max(a, b), 1 + index, 1)
    mailbox.retire(3 + index, 1 + index, 1 + index)
  }

  for position in 1..=6 {
    next = aim.next_edge(mailbox, position)
    expect next > position
    for later in position..next { expect aim.has(mailbox, later) == aim.has(mailbox, position) }
  }
}
