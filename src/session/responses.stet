// Applies the responses that give a count, a removal, a search's result or a validity number.
part of session

fn Session.receive_count(edit self, line: Int, count: Count) {
  spec index = (old self).addressee(:exists(count))
  spec is_opening = (old self).opening() is not none
  claim @keeps_all_but(old self, index)
  claim fails == ((old self).is_closed() and not is_opening)
  claim if succeeds {
    @selected == index
      and steps.is_exists((old self).mailbox(index), @mailbox(index), count, is_opening)
  }

  @begin_select(line)
  @set_count(line, count)
}

fn Session.set_count(edit self, line: Int, count: Count) {
  spec index = (old self).here()
  claim @keeps_all_but(old self, index)
  claim fails == (old self).is_closed()
  claim if succeeds {
    @selected == index and steps.is_exists((old self).mailbox(index), @mailbox(index), count, false)
  }

  edit folder = @folders[@open_index(line)]
  if count < folder.mailbox.count() {
    folder.mailbox.note(line, :count_fell(folder.mailbox.count(), count))
    folder.lose_positions(line)
  }

  mailbox = folder.mailbox
  if mailbox.is_count_known
      and count > mailbox.count()
      and edit @pipeline.current() is some(pending) {
    pending.first_arrival = pending.first_arrival else mailbox.positions.next_serial()
  }

  folder.set_count(line, count)
}

fn Session.receive_expunge(edit self, line: Int, position: Position) {
  spec index = (old self).here()
  claim @keeps_all_but(old self, index)
  claim succeeds
    == (not (old self).is_closed() and steps.has_room((old self).mailbox(index), position))
  claim if succeeds {
    steps.is_expunge((old self).mailbox(index), @mailbox(index), line, position)
  }

  edit mailbox = @folders[@open_index(line)].mailbox
  mailbox.admit(line, position)
  interrupted = before_removal(edit @pipeline, mailbox, line)
  mailbox.expunge(line, position)
  if interrupted is some(cause) { mailbox.note(line, :removal_during(cause)) }
}

fn Session.receive_vanished(edit self, line: Int, uids: NumberSet) {
  spec index = (old self).here()
  claim @keeps_all_but(old self, index)
  claim if succeeds {
    vanished.is_vanished((old self).mailbox(index), @mailbox(index), uids.ranges)
  }

  edit mailbox = @folders[@open_index(line)].mailbox
  interrupted = before_removal(edit @pipeline, mailbox, line)
  vanished.remove(edit mailbox, line, uids)
  if interrupted is some(cause) { mailbox.note(line, :removal_during(cause)) }
}

// Tells the running commands of the removal on this line. Returns the current one if it changes
// flags by position and this is its first, since that gets a note.
fn before_removal(edit pipeline: Pipeline, mailbox: Mailbox, line: Int) -> Frozen<Cause>? {
  var interrupted: Frozen<Cause>? = none
  pipeline.meet_removal((edit pending) => {
    store.take_aim(mailbox, line, edit pending)
    if pending.command.request.is_positional() and not pending.is_overtaken {
      interrupted = pending.command.cause
    }
  })

  interrupted
}

// A UID SEARCH that finds as many messages as there are has listed them all, and UIDs rise with
// position. That's how many apps learn their UIDs.
fn Session.receive_search(edit self, line: Int, numbers: [Uid]) {
  claim @keeps_all_but(old self, (old self).here())

  some(:search(is_by_uid)) = @pipeline.current()?.command.request else return
  edit mailbox = @folders[@selected else return].mailbox
  are_surely_uids = is_by_uid and numbers.any(number => number > mailbox.count())
  if @pipeline.has_both_searches() and not are_surely_uids { return }

  if not is_by_uid {
    for position in numbers {
      if position <= mailbox.count() { mailbox.sight(line, position, @pipeline.has_positional()) }
    }
  } else if mailbox.is_count_known and numbers.size == mailbox.count() {
    for index, uid in numbers.sorted() {
      mailbox.tie(line, index + 1, uid)
      mailbox.sight(line, index + 1, @pipeline.has_positional())
    }
  }
}

fn Session.receive_validity(edit self, line: Int, validity: Count) {
  spec index = (old self).addressee(:status(:validity(validity)))
  claim @keeps_all_but(old self, index)
  claim fails == ((old self).is_closed() and (old self).opening() is none)
  claim if succeeds {
    @selected == index and steps.is_validity((old self).mailbox(index), @mailbox(index), validity)
  }

  @begin_select(line)
  edit folder = @folders[@open_index(line)]
  if folder.is_new_validity(validity) { @pipeline.meet_new_validity() }
  folder.set_validity(line, validity)
  @may_be_reopening = folder.mailbox.has_placed_message()
}

fn Session.receive_validity_of(edit self, line: Int, index: Int, validity: Count) {
  claim @keeps_all_but(old self, index)
  claim steps.is_validity((old self).mailbox(index), @mailbox(index), validity)

  edit folder = @folders[index]
  is_changed = folder.is_new_validity(validity)
  if is_changed and @selected == index { @pipeline.meet_new_validity() }
  folder.set_validity(line, validity)

  // The count is from the last visit, and so describes the mailbox that's gone.
  if is_changed and @selected != index { folder.lose_positions(line) }
}
