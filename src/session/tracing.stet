// Tells `mentions` when each command is sent, becomes current and ends. Only a trace needs that.
part of session

fn Session.trace_sent(edit self, statement: Statement) {
  if @is_traced { @mentions.send(statement) }
  @trace_current(statement.line)
}

// Call this after each line that may have changed which command is current.
fn Session.trace_current(edit self, line: Int) {
  if @is_traced {
    @mentions.set_current(line, @pipeline.current()?.command.cause, @place())
  }
}

fn Session.trace_finished(edit self, line: Int, pending: Pending, completion: Completion) {
  if @is_traced {
    @mentions.finish(line, pending.command.cause, completion.outcome, @place())
  }
}

// A command that's refused before its counted string never joins the pipeline, but is still listed.
fn Session.trace_refused(edit self, line: Int, completion: Completion) {
  if @is_traced and @transcript.refused_with_tag(completion.tag) is some(sent) {
    @mentions.refuse(line, sent, completion.outcome, @place())
  }
}

fn Session.place(self) -> Place {
  if @selected is some(index) { return :folder(index) }
  if @has_been_closed { :closed } else { :nameless }
}

// Gives each command to the folder that was open when it was judged.
fn hand_out_mentions(edit folders: List<Folder>, take mentions: Mentions) {
  nameless = folders.find_where(folder => folder.name is none)
  for (place, mention) in take mentions.into_judged() {
    match place {
      :folder(index) => folders[index].mentions.push(mention)
      :nameless => if nameless is some(index) { folders[index].mentions.push(mention) }
      :closed => {}
    }
  }
}
