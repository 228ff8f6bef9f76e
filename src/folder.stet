// A mailbox through the whole session, across every time that it's opened.
import ./flags { deleted }
import ./history { Cause }
import ./mailbox { Mailbox }
import ./mentions { Mention }
import ./numbers { Count, Position }
import ./steps
import ./uid_store { UidStore }

pub data Folder {
  name: List<u8>? = none,  // Only the client's SELECT gives this.
  mailbox: Mailbox = Mailbox.new(),
  forgotten: List<Forgotten> = [],
  unsettled: List<UidStore> = [],
  mentions: List<Mention> = [],  // For a trace, in order of line, under every validity number.
}

// What a mailbox was until its validity number changed, on `line`.
pub data Forgotten { line: Int, mailbox: Mailbox }

// Whether every history is the same, along with the UID STOREs that have yet to go into them.
pub spec fn Folder.has_histories_of(self, before: Folder) -> Bool {
  identical(@mailbox.messages, before.mailbox.messages)
    and identical(@mailbox.by_uid, before.mailbox.by_uid)
    and identical(@mailbox.untracked, before.mailbox.untracked)
    and identical(@forgotten, before.forgotten)
    and identical(@unsettled, before.unsettled)
}

// Brings the histories up to date with the UIDs that are known by now.
pub fn Folder.settle(edit self) {
  claim @mailbox.validity == old @mailbox.validity
    and identical(@mailbox.by_uid, old @mailbox.by_uid)

  for store in @unsettled.take() { store.apply(edit @mailbox) }
}

pub fn Folder.lose_positions(edit self, line: Int) {
  claim steps.is_reopening(old @mailbox, @mailbox)

  @settle()
  @mailbox.lose_positions(line)
}

// Whatever arrives after the first count came too late for the UID STOREs before it.
pub fn Folder.set_count(edit self, line: Int, count: Count) {
  require count >= @mailbox.count()

  is_first = not @mailbox.is_count_known
  @mailbox.set_count(line, count)
  if not is_first { return }

  next = @mailbox.positions.next_serial()
  for edit store in @unsettled { store.first_arrival = store.first_arrival else next }
}

pub fn Folder.is_new_validity(self, validity: Count) -> Bool {
  @mailbox.validity is some(before) and before != validity
}

pub fn Folder.set_validity(edit self, line: Int, validity: Count) {
  claim steps.is_validity(old @mailbox, @mailbox, validity)

  if @is_new_validity(validity) { @settle() }
  if @mailbox.set_validity(line, validity) is some(mailbox) {
    @forgotten.push(Forgotten { line, mailbox })
  }
}

// Does what CLOSE does, to the messages that are known to have \Deleted.
pub fn Folder.remove_deleted(edit self, line: Int, cause: Frozen<Cause>) {
  @settle()

  var doomed = List<Position>(), decided = 0
  if @mailbox.count() > 0 {
    for entry in @mailbox.messages.iter().at_least(@mailbox.positions.serial_at(1)) {
      position = @mailbox.positions.position_of(entry.key) else continue
      flags = entry.value.flags()
      if flags.set.has(deleted) { doomed.push(position) }
      if flags.set.has(deleted) or flags.is_complete { decided += 1 }
    }
  }

  if decided < @mailbox.count() or not @mailbox.is_count_known {
    @mailbox.note(line, :unknown_removals(cause))
  }

  for position in reverse doomed { @mailbox.expunge(line, position, cause) }
}
