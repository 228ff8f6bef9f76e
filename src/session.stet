// Follows a session a line at a time, and applies each response before it reads the next.
import ./command
import ./history { Event }
import ./mailbox { Mailbox }
import ./numbers { Count }
import ./pipeline { Pending, Pipeline }
import ./problem { Problem }
import ./response { Completion, Fetch, Response }
import ./statement { Statement }
import ./transcript { Transcript }

// A mailbox, and what it was under each validity number that it no longer has.
pub data Folder {
  name: List<u8>? = none,  // Only the client's SELECT gives this.
  mailbox: Mailbox = Mailbox.new(),
  forgotten: List<Forgotten> = [],
}

pub data Forgotten { line: Int, mailbox: Mailbox }

pub type Session {
  pub readonly folders: List<Folder> = [],
  selected: Int? = none,  // An index into `folders`.
  by_name: Map<List<u8>, Int> = Map(),
  pipeline: Pipeline = Pipeline.new(),
  transcript: Transcript = Transcript.new(),
}

pub fn Session.new() -> Session { Session {} }

// Takes the file's next line, without its LF.
pub fn Session.add_line(edit self, line: [u8]) {
  (side, statement) = @transcript.add_line(line) else return
  match side {
    :client => @send(statement)
    :server => @receive(statement.line, response.parse(statement))
  }
}

// Call this after the last line.
pub fn Session.finish(self) { @transcript.finish() }

fn Session.send(edit self, statement: Statement) {
  // These lines continue a command, and have no tag.
  if statement.text.trim().equals_no_case_ascii("DONE") { return }
  if @pipeline.is_authenticating() and not statement.text.trim().has(' ') { return }

  @pipeline.send(command.parse(statement))
}

fn Session.receive(edit self, line: Int, received: Response) {
  match received {
    :exists(count) => @receive_count(line, count)
    :expunge(position) => {
      edit mailbox = @open_folder().mailbox
      mailbox.admit(line, position)
      mailbox.expunge(line, position)
    }
    :fetch(fetch) => @receive_fetch(line, fetch)
    :status(:validity(validity)) => {
      @begin_select()
      @open_folder().set_validity(line, validity)
    }
    :status(:closed) => @begin_select()
    :completion(completion) => if @pipeline.complete(completion.tag) is some(pending) {
      @complete(line, pending, completion)
    }
    :status(:opened | :other) | :other => {}
  }
}

// Switches mailboxes if the server is working on a SELECT. This waits for a response that belongs
// to the new mailbox, since the SELECT may fail, and news of the old one may still be on its way.
fn Session.begin_select(edit self) {
  edit pending = @pipeline.current() else return
  :select(name) = copy pending.command.request else return
  if pending.is_answered { return }

  pending.is_answered = true
  index = @by_name.get_or_insert(name, @folders.size)
  if index == @folders.size { @folders.push(Folder { name }) }
  @folders[index].mailbox.lose_positions()
  @selected = index
}

fn Session.complete(edit self, line: Int, pending: Pending, completion: Completion) {
  if completion.outcome is :no and pending.command.request is :select(_) { @selected = none }
  if completion.outcome is not :ok { return }

  match pending.command.request {
    :select(_) => if not pending.is_answered {
      message = "can't tell which responses answered the {pending.command.name} on line "
        + "{pending.command.line}, since an earlier command was unfinished or there were none"
      fail Problem { line, message }
    }
    :unselect => @selected = none
    :unreadable(problem) => {
      fail Problem {
        line,
        message: "the server accepts line {problem.line}, where we {problem.message}",
      }
    }
    :authenticate | :other => {}
  }
}

fn Session.receive_count(edit self, line: Int, count: Count) {
  @begin_select()
  edit mailbox = @open_folder().mailbox
  if count < mailbox.count() {
    mailbox.note(line, :count_fell(mailbox.count(), count))
    mailbox.lose_positions()
  }

  mailbox.set_count(count)
}

fn Session.receive_fetch(edit self, line: Int, fetch: Fetch) {
  Fetch { position, uid, flags } = fetch
  edit mailbox = @open_folder().mailbox
  mailbox.admit(line, position)
  if uid is some(known) { mailbox.tie(line, position, known) }
  if flags is some(reported) {
    mailbox.record(position, Event { line, position, action: :reported(reported) })
  }
}

// Returns the folder that responses are about. If the session hasn't shown one being selected, it
// must have been before the file begins.
fn Session.open_folder(edit self) -> edit Folder {
  if @selected is none {
    @selected = @folders.size
    @folders.push(Folder {})
  }

  @folders[@selected else panic("a folder has just been selected")]
}

fn Folder.set_validity(edit self, line: Int, validity: Count) {
  if @mailbox.set_validity(validity) is some(mailbox) {
    @forgotten.push(Forgotten { line, mailbox })
  }
}
