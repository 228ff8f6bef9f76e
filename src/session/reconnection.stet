// Notices that a connection has ended, and gives up on the commands that went with it.
part of session

// A BYE alone loses no command, since the server may still finish some, as it does a LOGOUT.
fn Session.watch_connection(edit self, line: Int, received: Response) {
  if received is :bye { @bye_line = line }
  ended_on = match received {
    :status(_) => @bye_line.take() else return
    :preauth => line
    // A login has been sent, even if it's refused as it waits to send a counted string.
    :completion(_) => @transcript.refused_login() else return
    else => return
  }

  @transcript.lose_command(ended_on)
  @lose_commands(ended_on)
  @trace_current(line)
}

// Leaves the commands that were sent before this line as they would be at the file's end.
fn Session.lose_commands(edit self, line: Int) {
  claim @differs_only_in_commands(old self) or @is_after_release(old self)

  if @pipeline.current() is some(pending) and pending.command.cause.line < line {
    @release_count(:new_mailbox)
  }

  @pipeline.lose(line, @selected)
}
