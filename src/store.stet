// Works out which messages a STORE changed, where the server doesn't say.
import ./command { Store }
import ./history { Event }
import ./mailbox { Mailbox }
import ./number_set { NumberSet }
import ./numbers { Count, Position, max_number }
import ./pipeline { Pending }

// Whether a command's set takes in the message that's at a position now.
pub fn names(mailbox: Mailbox, numbers: NumberSet, position: Position) -> Bool {
  numbers.has(position) or (numbers.has_last and position == mailbox.count())
}

// Applies a STORE that the server has just accepted. `unchanged` has the messages that it refused
// to change. Positions are read as they are now, and not as they were when the command was sent,
// because a removal that crossed it on the wire had already happened at the server.
pub fn accept(
  edit mailbox: Mailbox,
  line: Int,
  pending: Pending,
  store: Store,
  unchanged: NumberSet,
) {
  // If the server has reported on a STORE, the messages that it left out didn't change. And after
  // a removal that follows its report, the STORE's positions are stale.
  if not pending.reported.is_empty() and (not store.is_silent or pending.met_removal) { return }

  if not mailbox.is_count_known and store.numbers.ranges.last() is some(range) {
    mailbox.admit(line, if range.high == max_number { range.low } else { range.high })
  }

  for position in targets(mailbox, store.numbers, count_at_start(mailbox, pending)) {
    if unchanged.has(position) or pending.reported.has(mailbox.positions.serial_at(position)) {
      continue
    }

    event = Event { line, position, action: :assumed(store.change), cause: pending.command.cause }
    mailbox.record(position, event)
  }

  if store.numbers.has_last and not mailbox.is_count_known {
    mailbox.note(line, :unknown_targets(pending.command.cause))
  }
}

// Leaves out the messages that were announced while the command ran.
fn count_at_start(mailbox: Mailbox, pending: Pending) -> Count {
  if pending.first_arrival is some(serial)
      and mailbox.positions.position_of(serial) is some(first) {
    return first - 1
  }

  mailbox.count()
}

fn targets(mailbox: Mailbox, numbers: NumberSet, count: Count) -> List<Position> {
  var positions = List<Position>()
  for range in numbers.ranges {
    for position in range.low..=min(range.high, count) { positions.push(position) }
  }

  if numbers.has_last and mailbox.is_count_known and count > 0 and not numbers.has(count) {
    positions.push(count)
  }

  positions
}
