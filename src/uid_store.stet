// Applies a UID STORE that the server accepted without saying what came of it. This is put off for
// as long as the positions last, since the session may reveal a UID well after a command names it.
import ./flags { Change }
import ./history { Cause, Event, Message }
import ./mailbox { Mailbox }
import ./number_set { NumberSet }
import ./positions { Serial }

pub data UidStore {
  line: Int,
  cause: Frozen<Cause>,
  change: Change,
  uids: NumberSet,
  last: Serial?,           // The message that `*` named.
  first_arrival: Serial?,  // This message and those after it came too late.
  unchanged: NumberSet,    // The UIDs that the server refused to change.
  reported: Set<Serial>,   // The messages whose flags the server gave.
}

pub fn UidStore.apply(self, edit mailbox: Mailbox) {
  var targets = List<Serial>()
  for range in @uids.ranges {
    for entry in mailbox.by_uid.iter().at_least(range.low).at_most(range.high) {
      targets.push(entry.value)
    }
  }

  // An unclear VANISHED may have left it open where the mailbox ended when the command ran.
  last = if @last is some(serial) and not mailbox.is_blurred(serial, @cause.line) {
    @last
  } else {
    none
  }

  is_end_unclear = @first_arrival is some(first) and mailbox.is_blurred(first, @cause.line)

  named = @uids.ranges.sum(range => range.high - range.low + 1)
  has_strangers = not mailbox.is_count_known
    or mailbox.placed.size < mailbox.count()
    or mailbox.last_blind_removal > @cause.line
  if (has_strangers and targets.size < named)
      or (@uids.has_last and last is none)
      or is_end_unclear {
    mailbox.note(@line, :unknown_targets(@cause))
  }

  if last is some(serial) { targets.push_unique(serial) }
  for serial in targets {
    if not @affects(mailbox, serial) { continue }

    change = mailbox.fetches.before(@line, serial).remainder(@change, @cause.line) else continue
    mailbox.record_late(serial, Event {
      line: @line,
      position: none,
      action: :assumed(change),
      cause: @cause,
    })
  }
}

fn UidStore.affects(self, mailbox: Mailbox, serial: Serial) -> Bool {
  if @first_arrival is some(first) and serial >= first { return false }
  if @reported.has(serial) { return false }

  message = mailbox.messages.get(serial) else return true
  if message.uid is some(uid) and @unchanged.has(uid) { return false }

  // A message that has a position may have survived the CLOSE that seemed to remove it.
  mailbox.positions.position_of(serial) is not none or not @had_gone(mailbox, message)
}

// Whether a message that has no position now is known to have gone before this STORE.
fn UidStore.had_gone(self, mailbox: Mailbox, message: Message) -> Bool {
  if message.removal() is some(removal) {
    if removal.line < @line { return true }
    if removal.position is not none { return false }
  }

  // It's from an earlier visit, and was never found again.
  if mailbox.last_blind_removal > @cause.line { return false }
  if message.removal() is not none { return true }

  (below, above) = mailbox.neighbors(message.uid else return false)
  above == below + 1 or (mailbox.is_count_known and below == mailbox.count())
}
