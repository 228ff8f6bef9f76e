// mailbox-sync [--trace UID] [FILE]
//
// Reads a saved IMAP session, and prints the final mailbox and each message's history of flags.
import cli
import io
import system
import ./numbers { Uid }
import ./problem { Problem }
import ./report
import ./session { Session }
import ./story

// Follows a saved IMAP session, and prints the final mailbox and each message's history of flags.
data Options {
  file: cli.FileOrDash?,  // the session, which is read from standard input if this is left out
  trace: Uid?,            // print the story of the message with this UID in place of the report
}

Options is cli.Cli { file as "FILE", trace as "--trace UID" }

fn follow(edit session: Session, file: cli.FileOrDash?) {
  var reader = io.reader_or_stdin(file?.path())
  loop {
    start = reader.position()
    line = reader.read_until('\n') else break
    session.add_line(line, has_lf: reader.position() - start > line.size)
  }

  session.finish()
}

fn report_error(exit_code: u8, message: Str) -> u8 {
  io.report(exit_code, "mailbox-sync: {system.unquoted_line(message)}")
}

fn main() -> u8 {
  options = cli.read<Options>("mailbox-sync") catch e { return cli.report(e) }
  var session = Session.new(is_traced: options.trace is not none), problem: Problem? = none
  follow(edit session, options.file) catch e {
    match e {
      Problem(found) => problem = found
      io.Error(reason) => return report_error(2, "{reason}")
    }
  }

  // What led up to a problem is still worth seeing, so long as it can't pass for the whole story.
  folders = session.into_folders()
  var output = if options.trace is some(uid) {
    story.render(folders, uid)
  } else {
    report.render(folders)
  }

  if problem is some(found) and not output.is_empty() {
    output.add("\nIncomplete: the session couldn't be followed from line {found.line} on.\n")
  }

  io.with_stdout(add => add(output)) catch e {
    return report_error(3, "the output is incomplete: {e.text()}")
  }

  if problem is some(found) { return report_error(1, "line {found.line}: {found.message}") }
  if options.trace is some(uid) and output.is_empty() {
    reason = if folders.is_empty() { " never opens a mailbox, so it" } else { "" }
    return report_error(1, "the session{reason} never shows UID {uid}")
  }

  if folders.is_empty() { return report_error(1, "the session never opens a mailbox") }
  0
}
