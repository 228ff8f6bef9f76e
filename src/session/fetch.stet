// Applies a FETCH response to its message, and to the command that it answers.
part of session

fn Session.receive_fetch(edit self, line: Int, fetch: Fetch) {
  spec index = (old self).here()
  claim @keeps_all_but(old self, index)
  claim if fetch.uid is none {
    succeeds
      == (not (old self).is_closed() and steps.has_room((old self).mailbox(index), fetch.position))
  }

  claim if succeeds {
    steps.is_fetch((old self).mailbox(index), @mailbox(index), line, fetch)
  }

  spec before = (old self).mailbox(index)
  claim if fetch.uid is some(given) and fetch.position <= before.count() {
    succeeds == steps.admits_uid(before, fetch.position, given)
  }

  claim if succeeds and not (fetch.has_body and (old self).is_reading()) {
    steps.adds_only_flags(before, @mailbox(index), fetch)
  }

  Fetch { position, uid, flags, has_body } = fetch
  edit mailbox = @folders[@open_index(line)].mailbox
  mailbox.admit(line, position)
  if uid is some(known) { mailbox.tie(line, position, known) }

  var cause: Frozen<Cause>? = none
  if answered_by(edit @pipeline, mailbox, fetch) is some(index) {
    has_store = @pipeline.has_store()
    edit pending = @pipeline.at(index) else panic("it was just found")
    is_read = has_body and pending.command.request is :read_body(_) and not @is_read_only
    prove if is_read { (old self).is_reading() }
    if pending.command.request.changes_target() {
      cause = pending.command.cause
      take_answer(edit mailbox, line, edit pending, fetch, is_read)
    }

    if has_store and pending.command.request.is_fetch() {
      guard_from_stores(edit mailbox, line, pending.command.cause.line, fetch, is_read)
    }
  } else if flags is not none
      and edit @pipeline.current() is some(pending)
      and pending.command.request is :store(_) {
    pending.store.maybe_reported.add(mailbox.positions.serial_at(position))
  }

  mailbox.sight(line, position, @pipeline.has_positional())
  if flags is some(set) {
    mailbox.record(position, Event { line, position, action: :reported(set), cause })
  }
}

// Returns the index in the queue of the command that a FETCH response answers. That's the one that
// wants its body, or else the current one, if that names its message.
fn answered_by(edit pipeline: Pipeline, mailbox: Mailbox, fetch: Fetch) -> Int? {
  if fetch.has_body and give_body(edit pipeline, mailbox, fetch.position) is some(index) {
    return index
  }

  // Looking a message up takes time, so it's skipped if nothing could depend on the answer.
  current = try pipeline.current()
  matters = current.command.request.changes_target() or pipeline.has_store()
  if matters and reach.names(mailbox, current, fetch.position) { 0 } else { none }
}

fn give_body(edit pipeline: Pipeline, mailbox: Mailbox, position: Position) -> Int? {
  subject = Subject {
    serial: mailbox.positions.serial_at(position),
    position,
    uid: mailbox.uid_at(position),
    may_be_last: reach.may_be_last(mailbox, try pipeline.current(), position),
  }

  pipeline.give_body(subject)
}

// Takes in a response to a command that changes its message's flags.
fn take_answer(
  edit mailbox: Mailbox,
  line: Int,
  edit pending: Pending,
  fetch: Fetch,
  is_read: Bool,
) {
  position = fetch.position
  if fetch.flags is not none or reach.was_named(mailbox, pending, position) {
    shift_note.consider(edit mailbox, edit pending, position)
  }

  serial = mailbox.positions.serial_at(position)
  if fetch.flags is not none { pending.reported.add(serial) }

  // A server should report that reading a message has set \Seen, but it doesn't have to.
  if is_read and not pending.reported.has(serial) {
    action = Action.assumed(:add(FlagSet.of([seen])))
    mailbox.record(position, Event { line, position, action, cause: pending.command.cause })
  }
}

// Remembers what the FETCH on line `sent` has shown or done, so that no earlier STORE undoes it.
fn guard_from_stores(edit mailbox: Mailbox, line: Int, sent: Int, fetch: Fetch, is_read: Bool) {
  if fetch.flags is not none {
    mailbox.add_fetched(line, fetch.position, Fetched { shown_by: sent })
  } else if is_read {
    mailbox.add_fetched(line, fetch.position, Fetched { read_by: sent })
  }
}
