// Follows a session a line at a time, and applies each response before it reads the next.
import ./history { Event }
import ./mailbox { Mailbox }
import ./numbers { Count }
import ./response { Fetch, Response }
import ./transcript { Transcript }

// A mailbox, and what it was under each validity number that it no longer has.
pub data Folder { mailbox: Mailbox = Mailbox.new(), forgotten: List<Forgotten> = [] }

pub data Forgotten { line: Int, mailbox: Mailbox }

pub type Session {
  pub readonly folders: List<Folder> = [],
  selected: Int? = none,  // An index into `folders`.
  transcript: Transcript = Transcript.new(),
}

pub fn Session.new() -> Session { Session {} }

// Takes the file's next line, without its LF.
pub fn Session.add_line(edit self, line: [u8]) {
  (side, statement) = @transcript.add_line(line) else return
  if side is :server { @receive(statement.line, response.parse(statement)) }
}

// Call this after the last line.
pub fn Session.finish(self) { @transcript.finish() }

fn Session.receive(edit self, line: Int, received: Response) {
  match received {
    :exists(count) => @receive_count(line, count)
    :expunge(position) => {
      edit mailbox = @open_folder().mailbox
      mailbox.admit(line, position)
      mailbox.expunge(line, position)
    }
    :fetch(fetch) => @receive_fetch(line, fetch)
    :status(:validity(validity)) => @open_folder().set_validity(line, validity)
    :status(:other) | :completion(_) | :other => {}
  }
}

fn Session.receive_count(edit self, line: Int, count: Count) {
  edit mailbox = @open_folder().mailbox
  if count < mailbox.count() {
    mailbox.note(line, :count_fell(mailbox.count(), count))
    mailbox.lose_positions()
  }

  mailbox.set_count(count)
}

fn Session.receive_fetch(edit self, line: Int, fetch: Fetch) {
  Fetch { position, uid, flags } = fetch
  edit mailbox = @open_folder().mailbox
  mailbox.admit(line, position)
  if uid is some(known) { mailbox.tie(line, position, known) }
  if flags is some(reported) {
    mailbox.record(position, Event { line, position, action: :reported(reported) })
  }
}

// Returns the folder that responses are about. If the session hasn't shown one being selected, it
// must have been before the file begins.
fn Session.open_folder(edit self) -> edit Folder {
  if @selected is none {
    @selected = @folders.size
    @folders.push(Folder {})
  }

  @folders[@selected else panic("a folder has just been selected")]
}

fn Folder.set_validity(edit self, line: Int, validity: Count) {
  if @mailbox.set_validity(validity) is some(mailbox) {
    @forgotten.push(Forgotten { line, mailbox })
  }
}
