// Opens and closes mailboxes, and says which one a response is about.
part of session

// Switches mailboxes if the server is working on a SELECT. This waits for a response that belongs
// to the new mailbox, since the SELECT may fail, and news of the old one may still be on its way.
fn Session.begin_select(edit self, line: Int) {
  claim if (old self).opening() is some(name) {
    @selected == (old @by_name.get(name) else old @folders.size)
      and @keeps_all_but(old self, @here())
  } else {
    identical(@folders, old @folders) and @selected == old @selected
  }

  claim if (old self).opening() is not none {
    steps.is_reopening((old self).mailbox(@here()), @mailbox(@here()))
  }

  edit pending = @pipeline.current() else return
  :select(name, is_read_only) = copy pending.command.request else return
  if pending.select.is_answered { return }

  pending.select.is_answered = true
  @pipeline.meet_opening()
  index = @by_name.get_or_insert(name, @folders.size)
  if index == @folders.size {
    @folders.push(Folder { name, mailbox: Mailbox.new(@is_traced) })
  }

  @folders[index].lose_positions(line)
  @selected = index
  @is_read_only = is_read_only
}

fn Session.receive_closed(edit self, line: Int) {
  claim @keeps_all_but(old self, (old self).here())

  // These take effect when they finish.
  if @pipeline.current()?.command.request is some(:close | :unselect) { return }

  if edit @pipeline.current() is some(pending) and pending.command.request is :select(_, _) {
    pending.select.is_answered = false  // Anything before this was about the old mailbox.
    @deselect()
  } else {
    // What follows is about another mailbox, though its SELECT isn't current or isn't shown.
    if not @pipeline.is_closing() { @pipeline.meet_opening() }
    if @selected is some(index) { @folders[index].lose_positions(line) }
  }
}

// Takes in the OK of a SELECT, which has usually taken effect by now.
fn Session.complete_select(edit self, line: Int, pending: Pending, code: Code) {
  sent = pending.command.cause.line
  SelectProgress { is_answered, met_late_count } = pending.select
  if met_late_count and not (is_answered and @folders[@open_index(line)].mailbox.is_count_known) {
    fail Problem { line, message: "can't tell which mailbox the EXISTS after line {sent} is for" }
  }

  if not is_answered {
    message = "can't tell which responses answered the command on line {sent}, since an earlier "
      + "command was unfinished or there were none"
    fail Problem { line, message }
  }

  :validity(validity) = code else return
  edit folder = @folders[@open_index(line)]

  // Otherwise the next command has been waiting until this line.
  if pending.is_overtaken and folder.is_new_validity(validity) { @pipeline.meet_new_validity() }
  folder.set_validity(line, validity)
}

// In a file that lacks the client's half, only the last response to a SELECT gives it away. The
// count that came before that is the new one.
fn Session.complete_unseen_select(edit self, line: Int) {
  claim @keeps_all_but(old self, (old self).here())

  edit folder = @folders[@open_index(line)]
  count = folder.mailbox.count()
  folder.lose_positions(line)
  folder.mailbox.set_count(line, count)
  folder.mailbox.note(line, :unseen_select)
  @pipeline.meet_opening()
}

fn Session.deselect(edit self) {
  @selected = none
  @has_been_closed = true
}

fn Session.is_closed(self) -> Bool { @has_been_closed and @selected is none }

fn Session.refuse_if_closed(self, line: Int) {
  if @is_closed() { fail Problem { line, message: "no mailbox is open" } }
}

// Returns the index of the folder that responses are about. If the session hasn't shown one being
// selected, it must have been before the file begins.
fn Session.open_index(edit self, line: Int) -> Int {
  @refuse_if_closed(line)
  if @selected is some(index) { return index }

  @selected = @folders.size
  @folders.push(Folder { mailbox: Mailbox.new(@is_traced) })
  @folders.size - 1
}
