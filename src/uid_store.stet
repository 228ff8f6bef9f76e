// Applies a UID STORE that the server accepted without saying what came of it. This is put off for
// as long as the positions last, since the session may reveal a UID well after a command names it.
import ./history { Action, Cause, Event }
import ./mailbox { Mailbox }
import ./number_set { NumberSet }
import ./positions { Serial }

pub data UidStore {
  line: Int,
  cause: Frozen<Cause>,
  action: Action,
  uids: NumberSet,
  last: Serial?,           // The message that `*` named.
  first_arrival: Serial?,  // This message and those after it came too late.
  unchanged: NumberSet,    // The UIDs that the server refused to change.
  reported: Set<Serial>,   // The messages whose flags the server gave.
}

pub fn UidStore.apply(self, edit mailbox: Mailbox) {
  var targets = List<Serial>()
  for range in @uids.ranges {
    for entry in mailbox.by_uid.iter().at_least(range.low).at_most(range.high) {
      targets.push(entry.value)
    }
  }

  // An unclear VANISHED may have left it open where the mailbox ended when the command ran.
  last = if @last is some(serial) and not mailbox.is_blurred(serial, @cause.line) {
    @last
  } else {
    none
  }

  is_end_unclear = @first_arrival is some(first) and mailbox.is_blurred(first, @cause.line)

  named = @uids.ranges.sum(range => range.high - range.low + 1)
  has_strangers = not mailbox.is_count_known or mailbox.placed.size < mailbox.count()
  if (has_strangers and targets.size < named)
      or (@uids.has_last and last is none)
      or is_end_unclear {
    mailbox.note(@line, :unknown_targets(@cause))
  }

  if last is some(serial) { targets.push_unique(serial) }
  for serial in targets {
    if not @affects(mailbox, serial) { continue }
    mailbox.record_late(serial, Event {
      line: @line,
      position: none,
      action: @action,
      cause: @cause,
    })
  }
}

fn UidStore.affects(self, mailbox: Mailbox, serial: Serial) -> Bool {
  if @first_arrival is some(first) and serial >= first { return false }
  if @reported.has(serial) { return false }

  message = mailbox.messages.get(serial) else return true
  was_removed = message.removal() is some(removal)
    and removal.line < @line
    and mailbox.positions.position_of(serial) is none  // It may have survived a CLOSE.
  not was_removed and not (message.uid is some(uid) and @unchanged.has(uid))
}
