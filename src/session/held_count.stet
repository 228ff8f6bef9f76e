// Holds back an EXISTS that comes during a SELECT, until it's clear which mailbox it's about.
part of session

// An EXISTS that may begin the answer to a SELECT, or be late news of the mailbox that's open.
data HeldCount { line: Int, count: Count }

type Owner = old_mailbox | new_mailbox

// Keeps back an EXISTS that could be about either mailbox, until a later response shows which.
fn Session.hold_count(edit self, line: Int, received: Response) -> Bool {
  claim if result {
    @opening() is not none and received is :exists(count) and @held?.count == count
  }

  claim identical(self, Session { ..old self, held: @held })

  :exists(count) = received else return false
  pending = @pipeline.current() else return false
  if pending.command.request is not :select(_, _) or pending.select.is_answered { return false }
  if count < @folders[@selected else return false].mailbox.count() { return false }

  @held = HeldCount { line, count }
  true
}

// A SELECT's answer has one count, and no removal or FETCH until it has given a validity number.
fn Session.owner_shown_by(self, received: Response) -> Owner? {
  match received {
    :exists(_) | :expunge(_) | :vanished(_) | :fetch(_) | :status(:closed) => :old_mailbox
    :completion(completion) if completion.outcome is not :ok => :old_mailbox
    :completion(_) | :status(:validity(_) | :access(_)) | :vanished_earlier(_) => :new_mailbox
    :search(_) | :validity_of(_, _) | :status(:modified(_) | :other) | :bye | :preauth | :other =>
      none
  }
}

fn Session.release_count(edit self, owner: Owner) {
  claim if old @held is some(held) and not (old self).is_closed() {
    is_opening = owner is :new_mailbox and (old self).opening() is not none
    index = if is_opening { (old self).addressee(:exists(held.count)) } else { (old self).here() }
    @keeps_all_but(old self, index)
      and steps.is_exists((old self).mailbox(index), @mailbox(index), held.count, is_opening)
  }

  claim if old @held is none { identical(self, old self) }
  claim if old @held is not none and owner is :new_mailbox { @is_after_release(old self) }

  HeldCount { line, count } = @held.take() else return
  match owner {
    :new_mailbox => @receive_count(line, count)
    :old_mailbox => {
      @set_count(line, count)
      if edit @pipeline.current() is some(pending) { pending.select.met_late_count = true }
    }
  }
}
