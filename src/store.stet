// Works out which messages a STORE changed, where the server doesn't say.
import ./aim { Aim }
import ./command { Store }
import ./flags { Change }
import ./folder { Folder }
import ./history { Event }
import ./mailbox { Mailbox }
import ./number_set { NumberSet }
import ./numbers { Position }
import ./pending { Pending }
import ./reach { count_at_start, highest, last_position, resolve, was_named }
import ./shift_note
import ./uid_store { UidStore }

// Whether an unclear VANISHED during a STORE has untied any of the flags that were reported for it,
// or a message where it could undo a later FETCH.
pub fn has_untied_flags(mailbox: Mailbox, pending: Pending, store: Store) -> Bool {
  pending.store.aim is not none
    and (pending.reported.any(serial => not mailbox.has_report(serial, pending.command.cause))
      or mailbox.fetches.untied.remainder(store.change, pending.command.cause.line) != store.change)
}

// What a STORE that's accepted on this line has left to do to the message at a position.
fn remainder(
  mailbox: Mailbox,
  line: Int,
  pending: Pending,
  store: Store,
  position: Position,
) -> Change? {
  mailbox.fetches.before(line, mailbox.positions.serial_at(position))
    .remainder(store.change, pending.command.cause.line)
}

// Remembers which messages a STORE by position names, before the removal on this line shifts them.
pub fn take_aim(mailbox: Mailbox, line: Int, edit pending: Pending) {
  :store(store) = pending.command.request else return
  if store.target.is_by_uid { return }

  numbers = store.target.numbers
  named = if mailbox.is_count_known { resolve(mailbox, pending, numbers) } else { numbers }
  pending.store.aim = Aim.new(mailbox, line, named.ranges)
}

// Whether an accepted STORE by position has yet to reach the message that's at this one. `*` is the
// last message that had arrived when the server began on it.
spec fn reaches(
  mailbox: Mailbox,
  pending: Pending,
  store: Store,
  unchanged: NumberSet,
  position: Position,
) -> Bool {
  numbers = store.target.numbers
  count = count_at_start(mailbox, pending)
  is_named = numbers.ranges.any(range => range.low <= position <= range.high)
    or (numbers.has_last and position == count)
  is_named
    and position <= count
    and was_named(mailbox, pending, position)
    and not unchanged.has(position)
    and not pending.reported.has(mailbox.positions.serial_at(position))
}

// Whether a STORE went into the history of each message that it reaches, and into no other.
pub spec fn is_stored(
  before: Mailbox,
  after: Mailbox,
  line: Int,
  pending: Pending,
  store: Store,
  unchanged: NumberSet,
) -> Bool {
  after.count() == before.count() and every position in 1..=before.count() {
    if reaches(before, pending, store, unchanged, position)
        and remainder(before, line, pending, store, position) is some(change) {
      before.at(position).history.is_prefix_of(after.at(position).history)
        and after.at(position).history.last() is some(event)
        and event.line == line
        and event.position == position
        and event.cause == pending.command.cause
        and event.action == :assumed(change)
    } else {
      after.at(position) == before.at(position)
    }
  }
}

// Takes in a STORE that the server has just accepted. `unchanged` has the messages that it refused
// to change.
pub fn accept(
  edit folder: Folder,
  line: Int,
  edit pending: Pending,
  store: Store,
  unchanged: NumberSet,
) {
  if pending.has_met(:new_validity) {
    return folder.mailbox.note(line, :unknown_targets(pending.command.cause))
  }

  if not store.target.is_by_uid {
    return accept_by_position(edit folder.mailbox, line, edit pending, store, unchanged)
  }

  mailbox = folder.mailbox
  if is_spelled_out(pending, store) or (mailbox.is_count_known and mailbox.count() == 0) { return }

  uids = store.target.numbers
  last = last_position(mailbox, pending, uids)
  deferred = UidStore {
    line,
    cause: pending.command.cause,
    change: store.change,
    uids,
    last: last.map(position => mailbox.positions.serial_at(position)),
    // Without a count, only naming a UID outright shows that its message had arrived.
    first_arrival: if mailbox.is_count_known or uids.has_last {
      pending.first_arrival else mailbox.positions.next_serial()
    } else {
      none
    },
    unchanged,
    reported: pending.reported.union(pending.store.maybe_reported),
  }

  folder.unsettled.push(deferred)
}

// If the server has reported on a STORE, the messages that it left out didn't change.
fn is_spelled_out(pending: Pending, store: Store) -> Bool {
  not pending.reported.is_empty() and not store.is_silent
}

fn accept_by_position(
  edit mailbox: Mailbox,
  line: Int,
  edit pending: Pending,
  store: Store,
  unchanged: NumberSet,
) {
  claim if old mailbox.is_count_known
      and not is_spelled_out(old pending, store)
      and not has_untied_flags(old mailbox, old pending, store) {
    succeeds and is_stored(old mailbox, mailbox, line, old pending, store, unchanged)
  }

  numbers = store.target.numbers
  if has_untied_flags(mailbox, pending, store) and edit pending.store.aim is some(aim) {
    aim.distrust_gaps()
  }

  // This reads the histories, so it comes before the STORE goes into them.
  standing = shift_note.standing(mailbox, pending)
  var is_last_unknown = false
  if not is_spelled_out(pending, store) {
    apply_by_position(edit mailbox, line, edit pending, store, unchanged)
    is_last_unknown = numbers.has_last and not mailbox.is_count_known
  }

  shift_note.revise(edit mailbox, line, pending, store.target, unchanged, standing)
  if is_last_unknown
      or (pending.store.aim is some(aim)
        and not aim.is_at(mailbox, resolve(mailbox, pending, numbers))) {
    mailbox.note(line, :unknown_targets(pending.command.cause))
  }
}

// Positions are read as they are now, and not as they were when the command was sent, because a
// removal that crossed it on the wire had already happened at the server. One that came during it
// may have happened before or after, so a message has to be named both ways.
fn apply_by_position(
  edit mailbox: Mailbox,
  line: Int,
  edit pending: Pending,
  store: Store,
  unchanged: NumberSet,
) {
  claim if old mailbox.is_count_known {
    succeeds and is_stored(old mailbox, mailbox, line, old pending, store, unchanged)
  }

  numbers = store.target.numbers
  if not mailbox.is_count_known and highest(numbers) is some(last) { mailbox.admit(line, last) }

  var targets = resolve(mailbox, pending, numbers).list()
  targets.retain(position => was_named(mailbox, pending, position))
  prove every position in 1..=mailbox.count() {
    targets.has(position)
      == (resolve(mailbox, pending, numbers).covers(position)
        and was_named(mailbox, pending, position))
  }

  spec start = mailbox
  for at, position in targets {
    invariant every other in 1..=start.count() {
      if targets[..at].has(other)
          and not unchanged.has(other)
          and not pending.reported.has(start.positions.serial_at(other))
          and remainder(start, line, pending, store, other) is some(change) {
        start.at(other).history.is_prefix_of(mailbox.at(other).history)
          and mailbox.at(other).history.last() is some(event)
          and event.line == line
          and event.position == other
          and event.cause == pending.command.cause
          and event.action == :assumed(change)
      } else {
        mailbox.at(other) == start.at(other)
      }
    }

    if unchanged.has(position) or pending.reported.has(mailbox.positions.serial_at(position)) {
      continue
    }

    change = remainder(mailbox, line, pending, store, position) else continue
    event = Event { line, position, action: :assumed(change), cause: pending.command.cause }
    mailbox.record(position, event)
  }
}
