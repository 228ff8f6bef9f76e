// One mailbox under one validity number: its messages, their positions and their UIDs.
import sorted { SortedMap }
import ./fetches { Fetched, Fetches }
import ./history { Cause, Event, Message }
import ./journal { Gap, Journal, Removal }
import ./lookup
import ./note { Note, Remark }
import ./numbers { Count, Position, Uid }
import ./positions { Positions, Serial, serial_limit }
import ./problem { Problem }
import ./shifts { Shifts, Sighting }
import ./unclear { Unclear }

pub type Mailbox {
  pub readonly validity: Count? = none,
  pub readonly positions: Positions = Positions.new(),
  // Until the server says how many messages there are, the count is the least that there can be.
  pub readonly is_count_known: Bool = false,
  // Every message that the session has mentioned, including those that have lost their positions.
  pub readonly messages: SortedMap<Serial, Message> = SortedMap.new(),
  pub readonly by_uid: SortedMap<Uid, Serial> = SortedMap.new(),
  // The part of `by_uid` whose messages have positions now.
  pub readonly placed: SortedMap<Uid, Serial> = SortedMap.new(),
  // Messages with no UID that can no longer be told from their neighbors.
  pub readonly untracked: List<(Serial, Message)> = [],
  // The last line that removed a message without showing both its position and its UID, or 0.
  pub readonly last_blind_removal: Int = 0,
  pub readonly unclear: Unclear,
  pub readonly shifts: Shifts = Shifts.new(),
  pub readonly fetches: Fetches = Fetches.new(),
  pub readonly notes: List<Note> = [],
  pub readonly journal: Journal,  // Every change to `positions` goes through this.
}
  claim @messages.is_valid() and @by_uid.is_valid() and @placed.is_valid()
  // The three maps are in step: each UID leads to a message that has it, and `placed` has just the
  // UIDs that are at a position.
  claim every uid: Uid {
    if @by_uid.get(uid) is some(serial) { @messages.get(serial)?.uid == uid }
  }
  claim every uid: Uid {
    if @placed.get(uid) is some(serial) { @by_uid.get(uid) == serial and @positions.has(serial) }
  }
  claim every position in 1..=@positions.count {
    if @at(position).uid is some(uid) {
      @placed.get(uid) is some(serial) and serial == @positions.at(position)
    }
  }
  // A message that has yet to arrive has no UID.
  claim every serial: Serial {
    @messages.get(serial)?.uid is none or serial < @positions.next()
  }
  // UIDs rise with position.
  claim every low: Uid {
    every high: Uid {
      if low < high and @placed.get(low) is some(a) and @placed.get(high) is some(b) { a < b }
    }
  }
  // They rise by at least one for each position.
  claim every low in 1..=@positions.count {
    every high in low..=@positions.count {
      if @at(low).uid is some(a) and @at(high).uid is some(b) { b - a >= high - low }
    }
  }
  // A message never changes its UID, and a UID is never forgotten, until the validity number
  // changes.
  claim every method except [set_validity] {
    every serial: Serial {
      if (old @messages).get(serial)?.uid is some(uid) { @messages.get(serial)?.uid == uid }
    }
  }
  claim every method except [set_validity] {
    @validity == old @validity and every uid: Uid {
      if (old @by_uid).has(uid) { @by_uid.has(uid) }
    }
  }

// What's known of the message at a position, for claims.
pub spec fn Mailbox.at(self, position: Int) -> Message {
  serial = @positions.at(position)
  if 1 <= serial <= serial_limit { @messages.get(serial) else Message {} } else { Message {} }
}

// The history that the report gives for a UID, for claims.
pub spec fn Mailbox.history_of(self, uid: Uid) -> [Event] {
  serial = @by_uid.get(uid) else return []
  (@messages.get(serial) else Message {}).history
}

// Whether every message is as it was, with or without a position, apart from one.
pub spec fn Mailbox.differs_only_in(self, before: Mailbox, changed: Int) -> Bool {
  every serial: Serial {
    serial == changed or @messages.get(serial) == before.messages.get(serial)
  }
}

// Whether this is `before` with the message at a position taken out, and the removal in its
// history.
pub spec fn Mailbox.is_after_removal(self, before: Mailbox, removal: Event) -> Bool {
  position = removal.position else return false
  serial = before.positions.at(position)
  @count() == before.count() - 1
    and (every earlier in 1..position { @at(earlier) == before.at(earlier) })
    and (every later in position + 1..=before.count() { @at(later - 1) == before.at(later) })
    and 1 <= serial <= serial_limit
    and @messages.get(serial) is some(removed)
    and removed.history == before.at(position).history + [removal]
    and removed.uid == before.at(position).uid
    and @differs_only_in(before, serial)
}

// A position with no UID can take one that hasn't been removed, if that's above the UIDs at earlier
// positions and below those at later ones, with a UID to spare for each position between.
pub spec fn Mailbox.can_tie(self, position: Int, uid: Uid) -> Bool {
  opaque
  @at(position).uid is none and @find_removed(uid, uid) is none and every other in 1..=@count() {
    if @at(other).uid is some(known) {
      if other < position {
        known - other <= uid - position
      } else {
        known - other >= uid - position
      }
    }
  }
}

pub fn Mailbox.new(is_traced: Bool = false) -> Mailbox {
  Mailbox { unclear: Unclear.new(is_traced), journal: Journal.new(is_traced) }
}

pub fn Mailbox.count(self) -> Count { @positions.count }

// Whether anything is known about a message that has a position now.
pub fn Mailbox.has_placed_message(self) -> Bool {
  @count() > 0 and @messages.iter().at_least(@positions.serial_at(1)).first() is not none
}

pub fn Mailbox.note(edit self, line: Int, take remark: Remark) {
  @notes.push(Note { line, remark })
}

pub fn Mailbox.withdraw_shift_note(edit self, cause: Frozen<Cause>) {
  index = @notes.find_last_where(note => note.remark is :shifted(noted, _) and noted == cause)
  @notes.remove(index else return)
}

// Whether a message's history has flags that the server gave in answer to a command.
pub fn Mailbox.has_report(self, serial: Serial, cause: Frozen<Cause>) -> Bool {
  history = (@messages.get(serial) else return false).history
  history[history.partition_point(event => event.line < cause.line)..].any(
    event => event.action is :reported(_) and event.cause == cause
  )
}

// Takes in an EXISTS response. Only a removal can lower the count.
pub fn Mailbox.set_count(edit self, line: Int, count: Count) {
  require count >= @count()

  @journal.apply(edit @positions, line, :growth(count))
  @is_count_known = true
}

// Unties every message from its position, for when the server may have renumbered them unseen.
// A message keeps its UID, by which it can be found again.
pub fn Mailbox.lose_positions(edit self, line: Int) {
  @journal.apply(edit @positions, line, :loss)
  @placed.clear()
  @shifts = Shifts.new()
  @is_count_known = false
}

// If the number has changed, this becomes a mailbox of strangers, and returns what it was before.
pub fn Mailbox.set_validity(edit self, line: Int, validity: Count) -> Mailbox? {
  spec is_changed = old @validity is some(before) and before != validity
  claim @validity == validity and @count() == (old self).count()
  claim if is_changed {
    every uid: Uid { not @by_uid.has(uid) and not @placed.has(uid) }
  }

  claim if is_changed { @messages.is_empty() and @untracked.is_empty() }
  claim if is_changed {
    every position in 1..=@count() { @at(position) == Message {} }
  }

  claim if not is_changed { identical(self, Mailbox { ..old self, validity }) }

  if @validity is none or @validity == validity {
    @validity = validity
    return none
  }

  var fresh = Mailbox.new(is_traced: @journal.is_kept)
  fresh.set_count(line, @count())
  fresh.validity = validity
  fresh.is_count_known = @is_count_known
  replace(edit self, fresh)
}

// Checks a position that the server has named.
pub fn Mailbox.admit(edit self, line: Int, position: Position) {
  if position <= @count() { return }
  if @is_count_known {
    fail Problem { line, message: "there is no position {position} in a mailbox of {@count()}" }
  }

  @journal.apply(edit @positions, line, :growth(position))
}

// Remembers that the server has spoken of the message at a position.
pub fn Mailbox.sight(edit self, line: Int, position: Position, keeps_old: Bool) {
  require position <= @count()

  @shifts.add_sighting(
    position,
    Sighting { line, serial: @positions.serial_at(position) },
    keeps_old,
  )
}

// Remembers what a FETCH has done to the message at a position, so that no earlier STORE undoes it.
pub fn Mailbox.add_fetched(edit self, line: Int, position: Position, fetched: Fetched) {
  require position <= @count()

  @fetches.add(line, @positions.serial_at(position), fetched)
}

// Adds to the history of the message that's at a position now.
pub fn Mailbox.record(edit self, position: Position, take event: Event) {
  require position <= @count()
  claim identical(@positions, old @positions)
  claim @at(position).history == (old self).at(position).history + [old event]
  claim @at(position).uid == (old self).at(position).uid
  claim every other in 1..=@count() { other == position or @at(other) == (old self).at(other) }
  claim @differs_only_in(old self, @positions.at(position))

  @messages.get_or_insert(@positions.serial_at(position), Message {}).history.push(event)
}

// Adds an event that only came to light after later lines had been read.
pub fn Mailbox.record_late(edit self, serial: Serial, take event: Event) {
  claim @differs_only_in(old self, serial)

  edit history = @messages.get_or_insert(serial, Message {}).history
  history.insert(history.partition_point(earlier => earlier.line < event.line), event)
}

pub fn Mailbox.expunge(edit self, line: Int, position: Position, cause: Frozen<Cause>? = none) {
  require position <= @count()
  claim @is_after_removal(old self, Event { line, position, action: :removed, cause })
  claim every uid: Uid {
    @placed.has(uid) == ((old @placed).has(uid) and (old self).at(position).uid != uid)
  }

  claim every uid: Uid {
    (old self).at(position).uid == uid or @history_of(uid) == (old self).history_of(uid)
  }

  @record(position, Event { line, position, action: :removed, cause })
  if @uid_at(position) is some(uid) { _ = @placed.remove(uid) } else { @last_blind_removal = line }
  @journal.apply(edit @positions, line, :removal(Removal { first: position }))
  @shifts.add_removal(line, position)
}

// Removes `amount` of the messages from `first` to `last`, none of which has a UID, without knowing
// which. So none of their histories can stay with a position.
pub fn Mailbox.remove_some(
  edit self,
  line: Int,
  first: Position,
  last: Position,
  first_uid: Uid,
  amount: Count,
) {
  require last <= @count(), first - 1 + amount <= last
  proved require every position in first..=last { @at(position).uid is none }
  claim @count() == (old self).count() - amount
  claim every earlier in 1..first { @at(earlier) == (old self).at(earlier) }
  claim every later in last + 1..=(old self).count() { @at(later - amount) == (old self).at(later) }
  claim every position in first..=last - amount { @at(position) == Message {} }
  claim every uid: Uid { @history_of(uid) == (old self).history_of(uid) }

  low = @positions.serial_at(first)
  high = @positions.serial_at(last)
  taken = take_placed(edit @messages, @positions, low, high)
  for (serial, _) in taken { @fetches.untie(serial) }
  @untracked.append(taken)
  removal = Removal { first, amount, unclear: Gap { last, first_uid } }
  @journal.apply(edit @positions, line, :removal(removal))
  @shifts.add_removal(line, first)
  @unclear.add_blur(line, low, high)
}

// Takes out the messages from `low` to `high` that have positions.
fn take_placed(
  edit messages: SortedMap<Serial, Message>,
  positions: Positions,
  low: Serial,
  high: Serial,
) -> List<(Serial, Message)> {
  proved require messages.is_valid()
  claim messages.is_valid()
  claim every serial: Serial {
    if low <= serial <= high and positions.has(serial) {
      not messages.has(serial)
    } else {
      messages.get(serial) == (old messages).get(serial)
    }
  }

  var taken = List<(Serial, Message)>()
  serials = lookup.serials_between(messages, low, high)
  for at, serial in serials {
    invariant messages.is_valid()
    invariant every other: Serial {
      if serials[..at].has(other) and positions.has(other) {
        not messages.has(other)
      } else {
        messages.get(other) == (old messages).get(other)
      }
    }

    if positions.position_of(serial) is none { continue }
    taken.push((serial, messages.remove(serial) else panic("it was just listed")))
  }

  taken
}

// Whether a serial may have passed to another message since a line, because of `remove_some`.
pub fn Mailbox.is_blurred(self, serial: Serial, since: Int) -> Bool {
  @unclear.has_blur(serial, since, @messages.get(serial)?.removal()?.line else Int.max_value())
}

pub fn Mailbox.uid_at(self, position: Position) -> Uid? {
  require position <= @count()

  (try @messages.get(@positions.serial_at(position))).uid
}

// Gives a UID to the message at a position. If that UID was seen before the positions were lost,
// the two histories become one.
pub fn Mailbox.tie(edit self, line: Int, position: Position, uid: Uid) {
  require position <= @count()
  claim identical(@positions, old @positions)
  claim if fails { identical(self, old self) }
  claim if (old self).at(position).uid is some(known) { succeeds == (known == uid) }
  claim if succeeds { @at(position).uid == uid }
  claim every other: Uid {
    other == uid or @placed.has(other) == (old @placed).has(other)
  }

  claim every other in 1..=@count() { other == position or @at(other) == (old self).at(other) }

  // The UID's history is what it had before, if anything, and then the whole of this message's.
  spec is_new = (old self).at(position).uid is none
  claim if succeeds { @history_of(uid) == @at(position).history }
  claim if succeeds and is_new {
    @history_of(uid) == (old self).history_of(uid) + (old self).at(position).history
  }

  claim if not is_new { identical(self, old self) }
  claim if is_new { succeeds == (old self).can_tie(position, uid) }

  // No other history changes, even that of a message which has been removed or has lost its
  // position.
  claim every other: Uid {
    other == uid or @history_of(other) == (old self).history_of(other)
  }

  claim every serial: Serial {
    serial == @positions.at(position)
      or (old @by_uid).get(uid) == serial
      or @messages.get(serial) == (old @messages).get(serial)
  }

  if @uid_at(position) == uid { return }
  if @objection(position, uid) is some(reason) {
    fail Problem { line, message: "position {position} can't be UID {uid}, since {reason}" }
  }

  serial = @positions.serial_at(position)

  // The message that had this UID has no position, so taking its history disturbs none that has.
  prove if @by_uid.get(uid) is some(found) {
    every other in 1..=@count() { @positions.at(other) != found }
  }

  earlier = if @by_uid.put(uid, serial) is some(found) {
    take_history(edit @messages, found)
  } else {
    []
  }

  _ = @placed.put(uid, serial)
  identify(edit @messages, serial, uid, earlier)
  prove every other: Serial {
    other == serial
      or (old @by_uid).get(uid) == other
      or @messages.get(other) == (old @messages).get(other)
  }
}

fn take_history(edit messages: SortedMap<Serial, Message>, serial: Serial) -> List<Event> {
  proved require messages.is_valid()
  claim messages.is_valid()
  claim every other: Serial { messages.get(other)?.uid == (old messages).get(other)?.uid }
  claim every other: Serial {
    other == serial or messages.get(other) == (old messages).get(other)
  }

  claim (old messages).get(serial) is some(message) and result == message.history

  (messages.get(serial) else panic("a UID has a message")).history.take()
}

fn identify(
  edit messages: SortedMap<Serial, Message>,
  serial: Serial,
  uid: Uid,
  take earlier: List<Event>,
) {
  proved require messages.is_valid()
  claim messages.is_valid()
  claim messages.get(serial) is some(message)
    and message.uid == uid
    and message.history == old earlier + ((old messages).get(serial) else Message {}).history
  claim every other: Serial {
    other == serial or messages.get(other) == (old messages).get(other)
  }

  edit message = messages.get_or_insert(serial, Message {})
  earlier.append(message.history.take())
  message = Message { uid, history: earlier }
}

// Says why a position can't be given a UID that it doesn't have yet.
fn Mailbox.objection(self, position: Position, uid: Uid) -> Text? {
  require position <= @count()
  claim (result is none) == @can_tie(position, uid)
  claim if result is none { @at(position).uid is none and not @placed.has(uid) }
  claim if result is none {
    every other: Uid {
      if @placed.get(other) is some(serial) { (other < uid) == (serial < @positions.at(position)) }
    }
  }

  if @uid_at(position) is some(other) { return "it's UID {other}" }
  if @placed.get(uid) is some(other) { return "that's at position {@position_of(other)}" }
  if @find_removed(uid, uid) is some((_, line)) { return "that was removed on line {line}" }

  (after, before) = @neighbors(uid)
  if position <= after or (before is some(next) and position >= next) {
    return "UIDs rise with position"
  }

  if (after > 0 and @is_too_close(after, position, uid))
      or (before is some(next) and @is_too_close(next, position, uid)) {
    return "that leaves too few UIDs for the messages beside it"
  }

  none
}

// Whether fewer UIDs than positions would lie between this message and the one at `other`.
fn Mailbox.is_too_close(self, other: Position, position: Position, uid: Uid) -> Bool {
  require other <= @count()

  @uid_at(other) is some(known) and (uid - known).abs() < (position - other).abs()
}

// Remembers that the server has removed these UIDs, without showing where they were.
pub fn Mailbox.retire(edit self, line: Int, first: Uid, last: Uid) {
  @unclear.add_uids(line, first, last)
  @last_blind_removal = line
}

// Returns one of the UIDs from `first` to `last` that the server has removed, and on which line.
pub fn Mailbox.find_removed(self, first: Uid, last: Uid) -> (Uid, Int)? {
  for entry in @by_uid.iter().at_least(first).at_most(last) {
    // A removal that has a cause was only assumed from that command, so the server may overrule it.
    if @message(entry.value).removal() is some(removal) and removal.cause is none {
      return (entry.key, removal.line)
    }
  }

  @unclear.find(first, last)
}

// Returns the positions of the nearest placed UIDs below and above this one. The first is 0 if
// there's none below.
pub fn Mailbox.neighbors(self, uid: Uid) -> (Count, Position?) {
  claim result.0 == 0 or (result.0 <= @count() and @at(result.0).uid is some(other) and other < uid)
  claim if result.1 is some(next) {
    next <= @count() and @at(next).uid is some(other) and other > uid
  }

  claim every position in 1..=@count() {
    if @at(position).uid is some(other) and other < uid { position <= result.0 }
  }

  claim every position in 1..=@count() {
    if @at(position).uid is some(other) and other > uid {
      result.1 is some(next) and position >= next
    }
  }

  (
    if lookup.below(@placed, uid) is some((_, serial)) { @position_of(serial) } else { 0 },
    if lookup.above(@placed, uid) is some((_, serial)) { @position_of(serial) } else { none },
  )
}

// For a serial from `placed`.
pub fn Mailbox.position_of(self, serial: Serial) -> Position {
  claim result <= @count() and @positions.at(result) == serial

  @positions.position_of(serial) else panic("a placed message has a position")
}

// For a serial from `by_uid`.
pub fn Mailbox.message(self, serial: Serial) -> read Message {
  @messages.get(serial) else panic("a UID has a message")
}
