// The "had made it" note, for a position that may not have meant the message that the app thought.
//
// A STORE or a FETCH gets it at the first response that names such a position, since the command
// may never finish. If a STORE is then accepted, `revise` settles which position it's for.
import ./command { Target }
import ./mailbox { Mailbox }
import ./number_set { NumberSet }
import ./numbers { Position }
import ./pending { Pending }
import ./positions { Serial }
import ./reach { count_at_start, highest, names }

// A set with a `*` in it wasn't aimed at particular messages.
fn can_have_note(target: Target) -> Bool { not target.is_by_uid and not target.numbers.has_last }

// Call this when a response to a command names one of its positions.
pub fn consider(edit mailbox: Mailbox, edit pending: Pending, position: Position) {
  if pending.noted is none
      and pending.command.request.target() is some(target)
      and can_have_note(target) {
    pending.noted = write(edit mailbox, pending, position)
  }
}

// Writes the note if the position has changed hands, and returns the message that has it now.
fn write(edit mailbox: Mailbox, pending: Pending, position: Position) -> Serial? {
  cause = pending.command.cause
  now = mailbox.positions.serial_at(position)
  shift = try mailbox.shifts.surprise(position, now, sent: cause.line)
  mailbox.note(cause.line, :shifted(cause, shift))
  now
}

// The message that a STORE's note is about, unless a removal has left the STORE no effect on it.
pub fn standing(mailbox: Mailbox, pending: Pending) -> Serial? {
  serial = try pending.noted
  aim = pending.store.aim else return serial
  is_reached = mailbox.positions.position_of(serial) is some(position)
    and names(mailbox, pending, position)
    and aim.has(mailbox, position)
  if is_reached or mailbox.has_report(serial, pending.command.cause) { serial } else { none }
}

// Leaves an accepted STORE with a note for the first such position that it reached, or with none.
// The server may have reported its messages in any order, and left out those that didn't change.
pub fn revise(
  edit mailbox: Mailbox,
  line: Int,
  pending: Pending,
  target: Target,
  unchanged: NumberSet,
  standing: Serial?,
) {
  claim if old mailbox.is_count_known {
    succeeds
      and identical(mailbox.positions, old mailbox.positions)
      and identical(mailbox.messages, old mailbox.messages)
  }

  if not can_have_note(target) { return }

  first = first_surprise(mailbox, pending, target.numbers, unchanged)
  if first is some(position) { mailbox.admit(line, position) }
  if standing is some(serial) {
    has_earlier = first is some(position) and mailbox.positions.serial_at(position) < serial
    if not has_earlier { return }
  }

  if pending.noted is not none { mailbox.withdraw_shift_note(pending.command.cause) }
  if first is some(position) { _ = write(edit mailbox, pending, position) }
}

// The lowest position that a STORE reached and that had changed hands.
fn first_surprise(
  mailbox: Mailbox,
  pending: Pending,
  numbers: NumberSet,
  unchanged: NumberSet,
) -> Position? {
  claim if mailbox.is_count_known and result is some(position) { position <= mailbox.count() }

  var last = count_at_start(mailbox, pending)
  if not mailbox.is_count_known and pending.store.aim is none {
    last = max(last, highest(numbers) else 0)
  }

  for range in numbers.ranges {
    high = try Position.of(min(range.high, last))
    var low = range.low
    while mailbox.shifts.first_surprise(low, high, pending.command.cause.line) is some(position) {
      next = first_candidate(mailbox, pending, unchanged, position)
      if next == position { return position }
      low = Position.of(next) else break
    }
  }

  none
}

// Returns this position if the note can be about it, or else the next that it might be about.
fn first_candidate(
  mailbox: Mailbox,
  pending: Pending,
  unchanged: NumberSet,
  position: Position,
) -> Int {
  aim = pending.store.aim else return unchanged.first_outside(position)
  if not aim.has(mailbox, position) { return aim.next_edge(mailbox, position) }

  // The STORE may have changed it before the removal.
  if pending.reported.has(mailbox.positions.serial_at(position)) { return position + 1 }
  unchanged.first_outside(position)
}
