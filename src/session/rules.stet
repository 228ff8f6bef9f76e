// The terms of Session's claims, beyond those in steps.stet.
part of session

// The name in a SELECT that the server is working on, and hasn't begun to answer.
spec fn Session.opening(self) -> List<u8>? {
  pending = @pipeline.current() else return none
  if pending.command.request is :select(name, _) and not pending.select.is_answered {
    name
  } else {
    none
  }
}

// Whether a body that the server sends now may mark its message as read.
spec fn Session.is_reading(self) -> Bool { not @is_read_only and @pipeline.has_reader() }

// The index of the folder that's open, or else of the one that would be added.
spec fn Session.here(self) -> Int { @selected else @folders.size }

// The index of the folder that a response is about.
spec fn Session.addressee(self, received: Response) -> Int {
  if received is :validity_of(name, _) { return @by_name.get(name) else -1 }
  if received is :exists(_) | :status(:validity(_)) and @opening() is some(name) {
    return @by_name.get(name) else @folders.size
  }

  @here()
}

spec fn Session.mailbox(self, index: Int) -> Mailbox {
  if 0 <= index < @folders.size { @folders[index].mailbox } else { Mailbox.new() }
}

spec fn Session.keeps_all_but(self, before: Session, changed: Int) -> Bool {
  @folders.size >= before.folders.size and every index, folder in before.folders {
    index == changed or identical(@folders[index], folder)
  }
}

spec fn Session.adds_no_nameless(self, before: Session) -> Bool {
  every index in before.folders.size..@folders.size { @folders[index].name is not none }
}

// Whether only the commands differ, along with what a trace keeps of them.
spec fn Session.differs_only_in_commands(self, before: Session) -> Bool {
  identical(self, Session { ..before, pipeline: @pipeline, mentions: @mentions })
}

// Whether a held count has gone to its mailbox, which the current SELECT has opened if there is
// one, and nothing else has changed but the commands.
spec fn Session.is_after_release(self, before: Session) -> Bool {
  held = before.held else return false
  rest = Session { ..before, held: none }
  is_opening = before.opening() is not none
  if before.is_closed() and not is_opening { return @differs_only_in_commands(rest) }

  index = before.addressee(:exists(held.count))
  is_read_only = if is_opening { before.is_examining() } else { before.is_read_only }
  @differs_only_in_commands(Session {
    ..rest,
    folders: @folders,
    by_name: @by_name,
    selected: index,
    is_read_only,
  })
    and @folders.size == max(before.folders.size, index + 1)
    and @keeps_all_but(before, index)
    and @mailbox(index).validity == before.mailbox(index).validity
    and steps.is_exists(before.mailbox(index), @mailbox(index), held.count, is_opening)
}

spec fn Session.is_examining(self) -> Bool {
  @pipeline.current()?.command.request is some(:select(_, true))
}
