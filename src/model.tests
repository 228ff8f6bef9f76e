// What the report and a trace should say about a mailbox, worked out from a plain list of its
// messages. This follows NOTES.md and README.md, and shares no code with the tool.
// model_comparison.tests drives it.

pub table Flag | text: Str {
  deleted      | `\Deleted`
  seen         | `\Seen`
  work         | "work"
}

pub table Verb | sign: Str {
  replace      | ""
  add          | "+"
  remove       | "-"
}

pub type Effect =
  | shown(List<Flag>)
  | asked(Verb, List<Flag>)
  | replaced_but_seen(List<Flag>)
  | removed

// What a STORE does to a message that a later FETCH has read.
pub fn Effect.after_reading(self) -> Effect {
  match self {
    :asked(:replace, flags) => :replaced_but_seen(flags)
    :asked(:remove, flags) => :asked(:remove, flags.filter(flag => flag != :seen))
    else => self
  }
}

// `cause` is empty, or is a command as in "t9 STORE on line 9".
pub data Entry { line: Int, position: Int?, effect: Effect, cause: Text = "" }

// A message, as the server knows it. `id` indexes `records`, and changes whenever the reader of the
// session loses track of the message.
pub data Mail { id: Int, uid: Int }

// What the session has shown of a message. `number` is what the report calls it without a UID.
data Record {
  number: Int,
  uid: Int? = none,
  entries: List<Entry> = [],
  is_merged: Bool = false,  // Into a later record, which has the same UID.
  blurred_on: Int = 0,      // The line of the unclear VANISHED that took its position away.
  beats: List<Beat> = [],
  left: List<(Int, Int)> = [],  // Each position that it has left, and the line.
  former: (Int, Int)? = none,   // The id that had its position before its last move, and that line.
}

// A line of a trace, other than history. `other` is the id that's named in place of a `%`.
data Beat { line: Int, text: Text, other: Int? = none, sent: Int? = none, move_from: Int? = none }

// A command with no `*`, on the line where it's judged.
pub data Judged { line: Int, sent: Int, title: Text, ranges: List<(Int, Int)>, is_by_uid: Bool }

// A UID STORE that's waiting for UIDs to be learned.
pub data Waiting {
  entry: Entry,
  sent_on: Int,
  ranges: List<(Int, Int)>,
  late_uid: Int,  // This message and those after it hadn't arrived.
  has_star: Bool,
  last: Int?,  // The id that `*` stood for.
  spared_uid: Int,
  reported: List<Int>,  // The ids that the server gave flags for.
  read: List<Int>,      // The ids that a later FETCH had read.
}

type Note =
  | plain(Text)
  | shift(title: Text, position: Int, before: (Int, Int)?, removal: Text, now: Int)

pub type Model {
  pub name: Text,
  pub validity: Int = 1,
  pub is_size_known: Bool = true,
  pub mails: List<Mail> = [],
  pub next_uid: Int = 1,
  pub waiting: List<Waiting> = [],
  records: List<Record> = [],
  numbers: Int = 0,
  spoken: Map<Int, List<(Int, Int)>> = Map(),  // Each line and id, by position.
  removals: List<(Int, Int)> = [],             // The line and the position.
  stranger_left_on: Int = 0,
  notes: List<(Int, Note)> = [],
  forgotten: Text = "",
  earlier: List<(Int, Model)> = [],  // What it was until each line, the latest first.
  by_uid: List<Judged> = [],
  line_began_with: (Int, List<Mail>) = (0, []),
}

pub fn Model.new(name: Str) -> Model { Model { name } }

fn Model.new_id(edit self) -> Int {
  @numbers += 1
  @records.push(Record { number: @numbers })
  @records.size - 1
}

pub fn Model.arrive(edit self) {
  id = @new_id()
  @mails.push(Mail { id, uid: @next_uid })
  @next_uid += 1
}

pub fn Model.reopen(edit self) {
  @is_size_known = true
  for index in 0..@mails.size {
    id = @new_id()
    @mails[index].id = id
  }

  for edit record in @records { record.left.clear() }
  @spoken.clear()
  @removals.clear()
}

// The UIDs begin again at 1, so that an old one that was kept would soon be met.
pub fn Model.change_validity(edit self, line: Int) {
  @settle()
  suffix = ", UIDVALIDITY {@validity}, whose UIDs were forgotten on line {line}"
  (size, is_size_known) = (@mails.size, @is_size_known)
  var earlier: List<(Int, Model)> = [(line, Model { ..self, earlier: [] })]
  earlier.extend(@earlier)
  self = Model {
    name: @name,
    validity: @validity + 1,
    forgotten: @past(suffix) + @forgotten,
    earlier,
  }

  for _ in 0..size { @arrive() }
  if not is_size_known { @numbers = 0 }  // The session hasn't given these messages positions.
}

pub fn Model.is_tied(self, position: Int) -> Bool {
  @records[@mails[position - 1].id].uid is not none
}

pub fn Model.tie(edit self, position: Int) {
  Mail { id, uid } = copy @mails[position - 1]
  if @is_tied(position) { return }

  if @records.find_where(record => record.uid == uid and not record.is_merged) is some(earlier) {
    joined = @records[earlier].entries + @records[id].entries
    @records[id].entries = joined
    @records[earlier].is_merged = true
  }

  @records[id].uid = uid
}

pub fn Model.speak_of(edit self, line: Int, position: Int) {
  @spoken.get_or_insert(position, []).push((line, @mails[position - 1].id))
}

pub fn Model.add(edit self, line: Int, position: Int, take effect: Effect, cause: Str = "") {
  @records[@mails[position - 1].id].entries.push(Entry { line, position, effect, cause })
}

pub fn Model.remove(edit self, line: Int, position: Int, cause: Str = "") {
  if not @is_tied(position) { @stranger_left_on = line }
  @add(line, position, :removed, cause)
  id = @mails[position - 1].id
  @records[id].left.push((position, line))
  @move_those_after(line, position, "%", id)
  @mails.remove(position - 1)
  @removals.push((line, position))
}

// Returns the first and last positions where a reader might think that this message's UID is.
pub fn Model.gap_around(self, position: Int) -> (Int, Int) {
  var first = position, last = position
  if not @is_tied(position) {
    while first > 1 and not @is_tied(first - 1) { first -= 1 }
    while last < @mails.size and not @is_tied(last + 1) { last += 1 }
  }

  (first, last)
}

// Everything in the gap starts again as a stranger, and the gap's first number goes out of use.
pub fn Model.remove_unclearly(edit self, line: Int, position: Int) {
  (first, last) = @gap_around(position)
  ids = @mails[first - 1..last].map(mail => mail.id)
  @move_those_after(line, last, "UID {@mails[position - 1].uid}", none)
  uid = @mails.remove(position - 1).uid
  for id in ids { @records[id].blurred_on = line }
  for offset, id in ids[1..] {
    @mails[first - 1 + offset].id = @records.size
    @records.push(Record { number: @records[id].number })
  }

  @start_new(line)
  @removals.push((line, first))
  @stranger_left_on = line
  @end_history(line, uid)
  @note(line, "UID {uid} vanished from somewhere in positions {first}-{last}")
}

// Takes in the removal of a UID that has no position.
pub fn Model.end_history(edit self, line: Int, uid: Int) {
  for edit record in @records {
    if record.uid == uid {
      record.entries.push(Entry { line, position: none, effect: :removed })
    }
  }
}

pub fn Model.close(edit self, line: Int, cause: Str) {
  @settle()
  known = @mails.map(mail => @records[mail.id].known())
  if known.any(each => not each.is_complete and not each.flags.has(:deleted)) {
    @note(line, "{cause} may also have removed messages whose flags the session doesn't show")
  }

  for index, each in reverse known {
    if each.flags.has(:deleted) { @remove(line, index + 1, cause) }
  }
}

pub fn Model.note(edit self, line: Int, text: Str) { @notes.push((line, :plain(text))) }

pub fn Model.drop_notes(edit self, line: Int) { @notes.retain(note => note.0 != line) }

pub fn Model.doubt(edit self, line: Int, cause: Str) {
  @note(line, "{cause} may also have changed messages that the session doesn't identify")
}

// Adds a note, and returns true, if a position that a command named on line `sent` has changed
// hands.
pub fn Model.explain(edit self, title: Str, sent: Int, position: Int) -> Bool {
  (line, _) = copy @removals.last_where(((_, at)) => at <= position) else return false
  now = @mails[position - 1].id
  before: (Int, Int)? = if @spoken.get(position) is some(all)
      and all.last_where(each => each.0 < sent) is some(last)
      and last.1 != now {
    last
  } else {
    none
  }

  if before is none and line < sent { return false }

  late = if line > sent { ", which arrived after the command was sent," } else { "" }
  @notes.push((sent, :shift(title, position, before, "{line}{late}", now)))
  true
}

// Whether a reader might think that this UID is at a position whose own isn't known.
fn Model.has_room_for(self, uid: Int) -> Bool {
  var is_open = false
  for mail in @mails {
    if @records[mail.id].uid is none {
      is_open = true
    } else if mail.uid < uid {
      is_open = false
    } else {
      break
    }
  }

  is_open
}

// The ids from earlier visits that are known not to be in the mailbox now.
fn Model.absent(self) -> List<Int> {
  var ids = List<Int>()
  for id, record in @records {
    uid = record.uid else continue
    is_absent = if record.entries.last() is some(entry) and entry.effect is :removed {
      entry.position is none
    } else {
      not @mails.any(mail => mail.id == id) and not @has_room_for(uid)
    }

    if is_absent { ids.push(id) }
  }

  ids
}

pub fn Model.settle(edit self) {
  has_strangers = @mails.any(mail => @records[mail.id].uid is none)
  absent = @absent()
  for store in @waiting.take() {
    has_lost_stranger = @stranger_left_on > store.sent_on
    var found = 0
    for id, edit record in @records {
      if record.is_merged { continue }

      uid = record.uid else 0
      is_in_set = store.ranges.any(((low, high)) => low <= uid <= high)
      found += Int(is_in_set)
      had_gone = record.entries.any(
        entry => entry.effect is :removed and entry.line < store.entry.line
      ) or (absent.has(id) and not has_lost_stranger)
      is_spared = store.reported.has(id) or record.uid == store.spared_uid
      if ((is_in_set and uid < store.late_uid) or store.last == id)
          and not had_gone
          and not is_spared {
        var entry = store.entry
        if store.read.has(id) { entry.effect = entry.effect.after_reading() }
        record.entries.push(entry)
        record.entries.sort_by(each => each.line)
      }
    }

    named = store.ranges.sum(((low, high)) => high - low + 1)
    if ((has_strangers or has_lost_stranger) and found < named)
        or (store.has_star and store.last is none) {
      @doubt(store.entry.line, store.entry.cause)
    }
  }
}

data Known { flags: List<Flag> = [], is_complete: Bool = false }

fn Known.after(self, effect: Effect) -> Known {
  match effect {
    :shown(flags) | :asked(:replace, flags) => Known {
      flags: Flag.all.filter(flag => flags.has(flag)),
      is_complete: true,
    }
    :replaced_but_seen(flags) => @after(:shown(flags + @flags.filter(flag => flag == :seen)))
    :asked(:add, flags) => Known {
      ..self,
      flags: Flag.all.filter(flag => @flags.has(flag) or flags.has(flag)),
    }
    :asked(:remove, flags) => Known { ..self, flags: @flags.filter(flag => not flags.has(flag)) }
    :removed => self
  }
}

fn Known.text(self) -> Text {
  if @is_complete { return list_of(@flags) }
  if @flags.is_empty() { "unknown" } else { list_of(@flags).replace(")", " ...)") }
}

pub fn list_of(flags: [Flag]) -> Text { "({flags.map(flag => flag.text).join(" ")})" }

fn signed(sign: Str, is_wanted: fn(Flag) -> Bool) -> Text {
  Flag.all.filter(is_wanted).map(flag => " {sign}{flag.text}").join("")
}

fn Record.known(self) -> Known {
  var known = Known {}
  for entry in @entries { known = known.after(entry.effect) }
  known
}

fn Record.is_mentioned(self) -> Bool { @uid is not none or not @entries.is_empty() }

fn Record.label(self) -> Text {
  if @uid is some(uid) { "UID {uid}" } else { "#{@number}" }
}

fn Record.history(self) -> Text {
  if @entries.is_empty() {
    "no flags seen\n"
  } else {
    @history_lines().map(each => each.1).join("")
  }
}

fn Record.history_lines(self) -> List<(Int, Text)> {
  var lines = List<(Int, Text)>(), before = Known {}
  for entry in @entries {
    after = before.after(entry.effect)
    is_shown = entry.effect is :shown(_)
    if is_shown and entry.cause == "" and after == before { continue }

    var text =
      "line {entry.line}{if entry.position is some(at) { ", position {at}" } else { "" }}: "
    text.add(if entry.effect is :removed { "removed" } else { after.text() })
    if before.is_complete {
      text.add(signed("+", flag => after.flags.has(flag) and not before.flags.has(flag)))
      text.add(signed("-", flag => before.flags.has(flag) and not after.flags.has(flag)))
    } else if entry.effect is :asked(verb, flags) and verb != :replace {
      text.add(signed(verb.sign, flag => flags.has(flag)))
    }

    link = if is_shown { "in answer to" } else { "assumed from" }
    text.add(if entry.cause == "" { "\n" } else { ", {link} {entry.cause}\n" })
    lines.push((entry.line, text))
    before = after
  }

  lines
}

fn Model.note_text(self, note: Note) -> Text {
  match note {
    :plain(text) => text
    :shift(title, position, before, removal, now) => {
      was = if before is some((line, id)) {
        ", which had been {@records[id].label()} on line {line}"
      } else {
        ""
      }

      "{title} named position {position}{was}.\n"
        + "The removal on line {removal} had made it {@records[now].label()}."
    }
  }
}

fn Model.past(self, suffix: Str) -> Text {
  var histories = "", notes = ""
  ids = List.filled_by(@records.size, id => Int(id))
  for id in ids.sorted_by(each => (@records[each].blurred_on, @records[each].number)) {
    record = @records[id]
    if record.is_merged or not record.is_mentioned() { continue }

    is_lost = not @mails.any(mail => mail.id == id) and record.entries.last()?.effect != :removed
    histories.add("{record.label()}{if is_lost { ", position no longer known" } else { "" }}\n")
    histories.add(record.history())
  }

  for (line, note) in @notes.sorted_by(each => each.0) {
    notes.add("line {line}: {@note_text(note)}\n")
  }

  section("History{suffix}", histories) + section("Notes{suffix}", notes)
}

fn section(heading: Str, body: Str) -> Text {
  if body == "" { "" } else { "{heading}\n{body}" }
}

fn Model.rows(self) -> Text {
  var text = "", first = 1
  for index, mail in @mails {
    record = @records[mail.id]
    next = @mails.get(index + 1)
    if record.is_mentioned() {
      text.add("{index + 1} {record.label()} {record.known().text()}\n")
    } else if next is some(other) and not @records[other.id].is_mentioned() {
      continue
    } else {
      text.add("{if first <= index { "{first}-" } else { "" }}{index + 1} unknown unknown\n")
    }

    first = index + 2
  }

  section("Position Message Flags", text)
}

// The mailbox's part of the report, with single spaces and no blank lines.
pub fn Model.report(take self) -> Text {
  @settle()
  state = if @is_size_known {
    "{@mails.size.with_noun("message", "messages")}\n{@rows()}"
  } else {
    "size unknown\n"
  }

  "Mailbox {@name}, UIDVALIDITY {@validity}: {state}{@past("")}{@forgotten}"
}

// Call this on a line that gives positions.
pub fn Model.start_new(edit self, line: Int) {
  for index, mail in @mails {
    edit beats = @records[mail.id].beats
    if beats.is_empty() {
      beats.push(Beat { line, text: "starts at position {index + 1}" })
    }
  }
}

fn Model.move_those_after(edit self, line: Int, position: Int, text: Str, other: Int?) {
  if @line_began_with.0 != line { @line_began_with = (line, @mails) }
  for from in position + 1..=@mails.size {
    edit record = @records[@mails[from - 1].id]
    record.beats.push(Beat { line, text, other, move_from: from })
    record.left.push((from, line))
    record.former = (@line_began_with.1[from - 2].id, line)
  }
}

fn Judged.has(self, number: Int) -> Bool { @ranges.any(((low, high)) => low <= number <= high) }

fn Judged.beat(self, named: Str, other: Int?) -> Beat {
  sent = if @sent == @line { "" } else { " on line {@sent}" }
  Beat { line: @line, text: "{@title}{sent} names {named}", other, sent: @sent }
}

// Tells every message's story at once, since any of them may be traced.
pub fn Model.judge(edit self, command: Judged) {
  if command.is_by_uid { return @by_uid.push(command) }

  for id, edit record in @records {
    if @mails.find_where(mail => mail.id == id) is some(index) and command.has(index + 1) {
      until = if record.former is some((_, line)) { ", which was % until line {line}" } else { "" }
      record.beats.push(command.beat("it as position {index + 1}{until}", record.former?.0))
    } else if record.left.filter(each => command.has(each.0)).min() is some((position, line)) {
      now = @mails.get(position - 1)?.id
      there = if now is none { "beyond the known count" } else { "%" }
      named = "position {position}, which it left on line {line}; that is now {there}"
      record.beats.push(command.beat(named, now))
    }
  }
}

fn Model.beats_text(self, beats: [Beat], endings: Map<Int, Text>) -> Text {
  var text = "", joined = List<Beat>()
  for index, beat in beats {
    var words = if beat.other is some(id) {
      beat.text.replace("%", @records[id].label())
    } else {
      beat.text
    }

    var lines = "line {beat.line}"
    if beat.move_from is some(from) {
      joined.push(beat)
      if beats.get(index + 1)?.move_from is not none { continue }

      if joined[0].line != beat.line { lines = "lines {joined[0].line}-{beat.line}" }
      removed = if joined.size == 1 { "{words} is" } else { "{joined.size} messages are" }
      words = "moves from position {from + joined.size - 1} to {from - 1}, as {removed} removed"
      joined.clear()
    }

    if beat.sent is some(sent) { words.add(endings.get(sent) else " (unfinished)") }
    text.add(if words.starts_with("line ") { words } else { "{lines}: {words}\n" })
  }

  text
}

fn Model.story(self, uid: Int, forgotten_on: Int?, endings: Map<Int, Text>) -> Text {
  record = @records.first_where(each => each.uid == uid and not each.is_merged) else return ""
  fate = if forgotten_on is some(line) {
    "was forgotten on line {line}"
  } else if @mails.find_where(mail => @records[mail.id].uid == uid) is some(index) {
    "ends at position {index + 1}"
  } else if record.entries.last()?.effect == :removed {
    "was removed"
  } else {
    "has no known position"
  }

  var beats = @records.filter(each => each.uid == uid).flat_map(each => each.beats)
  beats.append(record.history_lines().map(((line, text)) => Beat { line, text }))
  beats.append(@by_uid.filter(each => each.has(uid)).map(each => each.beat("its UID", none)))
  beats.sort_by(beat => (beat.line, beat.sent else 0))

  var notes = ""
  for (line, note) in @notes.sorted_by(each => each.0) {
    if note is :plain(text) { notes.add("line {line}: {text}\n") }
  }

  "Mailbox {@name}, UIDVALIDITY {@validity}: UID {uid} {fate}\n{@beats_text(beats, endings)}"
    + section("Notes", notes)
}

// The mailbox's part of a trace. `endings` has what follows each finished command, by its line.
pub fn Model.stories(take self, uid: Int, endings: Map<Int, Text>) -> Text {
  @settle()
  @story(uid, none, endings) + @earlier.map(((line, was)) => was.story(uid, line, endings)).join("")
}
