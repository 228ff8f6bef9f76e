// Works out which messages a command's set names, as they arrive and go while it runs.
import ./mailbox { Mailbox }
import ./number_set { NumberSet }
import ./numbers { Count, Position, max_number }
import ./pending { Pending }

// Whether a command takes in the message that's at a position now.
pub fn names(mailbox: Mailbox, pending: Pending, position: Position) -> Bool {
  target = pending.command.request.target() else return false
  if target.numbers.has_last and may_be_last(mailbox, pending, position) { return true }
  if not target.is_by_uid { return target.numbers.has(position) }
  mailbox.uid_at(position) is some(uid) and target.numbers.has(uid)
}

// Whether the message at one of a STORE's positions was also at one before any removal during it.
pub fn was_named(mailbox: Mailbox, pending: Pending, position: Position) -> Bool {
  (pending.store.aim else return true).has(mailbox, position)
}

// If messages have been announced as a command runs, the server may have taken `*` for any of them,
// or for the one before.
pub fn may_be_last(mailbox: Mailbox, pending: Pending, position: Position) -> Bool {
  position >= count_at_start(mailbox, pending)
}

// The positions that a set names now, with no `*` and none beyond the count.
pub fn resolve(mailbox: Mailbox, pending: Pending, numbers: NumberSet) -> NumberSet {
  claim every position: Position {
    result.covers(position)
      == (position <= count_at_start(mailbox, pending)
        and (numbers.covers(position) or last_position(mailbox, pending, numbers) == position))
  }

  numbers.up_to(count_at_start(mailbox, pending), is_last: mailbox.is_count_known)
}

// Returns the position that `*` names, if the set has one and the session shows where that is.
pub fn last_position(mailbox: Mailbox, pending: Pending, numbers: NumberSet) -> Position? {
  if not numbers.has_last or not mailbox.is_count_known { return none }
  Position.of(count_at_start(mailbox, pending))
}

// Leaves out the messages that were announced while the command ran.
pub fn count_at_start(mailbox: Mailbox, pending: Pending) -> Count {
  claim result <= mailbox.count()
  claim every position in 1..=mailbox.count() {
    (position > result)
      == (pending.first_arrival is some(first) and mailbox.positions.at(position) >= first)
  }

  mailbox.positions.count_before(pending.first_arrival else return mailbox.count())
}

// The highest position that a set shows the mailbox to have, if the server accepts it.
pub fn highest(numbers: NumberSet) -> Position? {
  range = try numbers.ranges.last()
  if range.high == max_number { range.low } else { range.high }
}
