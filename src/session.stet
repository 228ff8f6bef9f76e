// Follows a session a line at a time, and applies each response before it reads the next.
part session/fetch, session/held_count, session/reconnection, session/responses
part session/rules, session/select, session/tracing

import ./bodies { Subject }
import ./command { Command }
import ./fetches { Fetched }
import ./flags { FlagSet, seen }
import ./folder { Folder }
import ./history { Action, Cause, Event }
import ./mailbox { Mailbox }
import ./mentions { Mentions, Place }
import ./number_set { NumberSet }
import ./numbers { Count, Position, Uid }
import ./pending { Pending, SelectProgress }
import ./pipeline { Pipeline }
import ./problem { Problem }
import ./reach
import ./response { Code, Completion, Fetch, Response }
import ./shift_note
import ./statement { Statement }
import ./steps
import ./store
import ./transcript { Transcript }
import ./vanished

pub type Session {
  is_traced: Bool,  // Whether to keep what only a trace needs.
  folders: List<Folder> = [],
  selected: Int? = none,  // An index into `folders`.
  // The session has shown that no mailbox was open, so it also shows each one that's opened since.
  has_been_closed: Bool = false,
  is_read_only: Bool = false,
  // A validity number has come since the last completion, while positions were already in use.
  may_be_reopening: Bool = false,
  held: HeldCount? = none,
  bye_line: Int? = none,  // That of the last BYE, until a `* OK` follows it.
  by_name: Map<List<u8>, Int> = Map(),
  pipeline: Pipeline = Pipeline.new(),
  transcript: Transcript = Transcript.new(),
  mentions: Mentions = Mentions.new(),
}
  claim if @selected is some(index) { 0 <= index < @folders.size }
  // Each name has one folder, which `by_name` leads to.
  claim every name, index in @by_name {
    0 <= index < @folders.size and @folders[index].name == name
  }
  claim every index, folder in @folders {
    if folder.name is some(name) { @by_name.get(name) == index }
  }

pub fn Session.new(is_traced: Bool = false) -> Session { Session { is_traced } }

// Takes the file's next line, without its LF. Files that are written by hand often lack the last
// one, so such a line is only refused if a few more bytes could have changed what it does.
pub fn Session.add_line(edit self, line: [u8], has_lf: Bool = true) {
  claim if old @transcript.is_in_string(line) {
    (succeeds or old @transcript.has_patchy_times(line))
      and identical(self, Session { ..old self, transcript: @transcript })
  }

  // A response takes its step in the call that reads its last line, and nothing else takes one.
  // Only an EXISTS may be held over instead.
  claim Transcript.add_line.calls.size == 1
  claim before Transcript.add_line(_, given) { given == line }
  claim after Transcript.add_line returned some((:server, _)) {
    fails or Session.receive called or Session.hold_count returned true
  }

  claim Session.receive.calls.size <= 1
  claim before Session.receive(_, number, received) {
    last Transcript.add_line returned some((:server, statement))
      and number == statement.line
      and response.parse(statement) returns parsed
      and identical(received, parsed)
  }

  (side, statement) = @transcript.add_line(line) else return
  if side is :client { return @send(statement) }

  received = response.parse(statement)
  if not has_lf and not line.ends_with("\r") and @is_open_ended(statement, received) {
    message = "this response has no line ending, so it may have been cut short"
    fail Problem { line: statement.line, message }
  }

  @watch_connection(statement.line, received)
  if @held is not none and @owner_shown_by(received) is some(owner) { @release_count(owner) }
  if not @hold_count(statement.line, received) { @receive(statement.line, received) }
}

fn Session.is_open_ended(self, statement: Statement, received: Response) -> Bool {
  match received {
    :vanished(_) | :vanished_earlier(_) | :search(_) => statement.text.last() is some('0'..='9')
    // A bare OK may have lost the code that says which messages its STORE left alone.
    :completion(completion) => completion.outcome is :ok
      and statement.text.words().count() == 2
      and @pipeline.unfinished(@selected)
        .any(sent => sent.command.tag == completion.tag and sent.command.request is :store(_))
    else => false
  }
}

// Call this after the last line.
pub fn Session.finish(self) { @transcript.finish() }

// Returns all that the session has shown, even if it stopped at a problem.
pub fn Session.into_folders(take self) -> List<Folder> {
  @release_count(:new_mailbox) catch _ { panic("a count is only held while a mailbox is open") }

  var folders = take @folders
  for pending in @pipeline.lost + @pipeline.unfinished(@selected) {
    Command { cause, request, .. } = pending.command
    matters = request.changes_target() or request is :select(_, _) | :close
    if matters and not folders.is_empty() {
      folders[pending.folder else (folders.size - 1)].mailbox.note(cause.line, :unfinished(cause))
    }
  }

  hand_out_mentions(edit folders, take @mentions)
  for edit folder in folders { folder.settle() }
  folders
}

fn Session.send(edit self, statement: Statement) {
  // A command changes nothing until the server responds, though a login may release a held count.
  claim @differs_only_in_commands(old self)
    or (command.parse(statement) returns parsed
      and parsed.request.is_login()
      and @is_after_release(old self))

  // These lines continue a command, and have no tag.
  if statement.text.trim().equals_no_case_ascii("DONE") { return }
  if @pipeline.is_authenticating() and not statement.text.trim().has(' ') { return }

  sent = command.parse(statement)
  if sent.request.is_login() { @lose_commands(statement.line) }
  @pipeline.send(Pending { command: sent, folder: @selected })
  @trace_sent(statement)
}

fn Session.receive(edit self, line: Int, received: Response) {
  spec index = (old self).addressee(received)
  spec before = (old self).mailbox(index)
  claim @keeps_all_but(old self, index)
  claim if received is :bye | :preauth | :other | :status(:other) {
    succeeds and identical(self, old self)
  }

  // Only what answers a SELECT or ends a command can change which mailbox is open.
  spec may_switch = received is :completion(_) | :status(:closed)
    or (received is :exists(_) | :status(:validity(_)) and (old self).opening() is not none)
  claim if old @selected is not none and not may_switch { @selected == old @selected }

  // No mailbox is invented once the session has shown that none is open.
  spec is_open = not (old self).is_closed()
  claim is_open or @adds_no_nameless(old self)

  claim if received is :expunge(position) {
    succeeds == (is_open and steps.has_room(before, position))
      and (fails or steps.is_expunge(before, @mailbox(index), line, position))
  }

  claim if received is :vanished(uids) and succeeds {
    vanished.is_vanished(before, @mailbox(index), uids.ranges)
  }

  claim if received is :fetch(fetch) and succeeds {
    steps.is_fetch(before, @mailbox(index), line, fetch)
  }

  claim if received is :fetch(fetch) and fetch.uid is none {
    succeeds == (is_open and steps.has_room(before, fetch.position))
  }

  claim if received is :fetch(fetch)
      and fetch.uid is some(uid)
      and fetch.position <= before.count() {
    succeeds == steps.admits_uid(before, fetch.position, uid)
  }

  // A message isn't shown as read on a guess, unless the app has just read it.
  claim if received is :fetch(fetch)
      and succeeds
      and not (fetch.has_body and (old self).is_reading()) {
    steps.adds_only_flags(before, @mailbox(index), fetch)
  }

  spec has_mailbox = is_open or (old self).opening() is not none
  claim if received is :exists(_) | :status(:validity(_)) { succeeds == has_mailbox }
  claim if received is :vanished(_) | :vanished_earlier(_) | :fetch(_) { is_open or fails }
  claim if received is :exists(count) and has_mailbox {
    succeeds
      and @selected == index
      and steps.is_exists(before, @mailbox(index), count, (old self).opening() is not none)
  }

  claim if received is :status(:validity(validity)) and has_mailbox {
    succeeds and @selected == index and steps.is_validity(before, @mailbox(index), validity)
  }

  claim if received is :validity_of(_, validity) and index >= 0 {
    succeeds and steps.is_validity(before, @mailbox(index), validity)
  }

  match received {
    :exists(count) => @receive_count(line, count)
    :expunge(position) => @receive_expunge(line, position)
    :vanished(uids) => @receive_vanished(line, uids)
    :vanished_earlier(uids) =>
      vanished.remove_earlier(edit @folders[@open_index(line)].mailbox, line, uids)
    :fetch(fetch) => @receive_fetch(line, fetch)
    :search(numbers) => @receive_search(line, numbers)
    :validity_of(name, validity) => if @by_name.get(name) is some(index) {
      @receive_validity_of(line, index, validity)
    }
    :status(:validity(validity)) => @receive_validity(line, validity)
    :status(:closed) => @receive_closed(line)
    :completion(completion) => {
      if @pipeline.complete(completion.tag, @selected) is some(pending) {
        @trace_finished(line, pending, completion)
        @complete(line, pending, completion)
        @trace_current(line)
      } else if @may_be_reopening and completion.code is :access(_) {
        @complete_unseen_select(line)
      } else {
        @trace_refused(line, completion)
      }

      @may_be_reopening = false
    }
    :status(:access(is_read_only)) => @is_read_only = is_read_only
    :status(:modified(_) | :other) | :bye | :preauth | :other => {}
  }
}

fn Session.complete(edit self, line: Int, take pending: Pending, completion: Completion) {
  spec index = (old self).here()
  claim @keeps_all_but(old self, index)
  claim if completion.outcome is not :ok { succeeds and identical(@folders, old @folders) }
  claim if old pending.command.request is :store(_) and @is_read_only {
    identical(@folders, old @folders)
  }

  claim if old pending.command.request is :store(request)
      and not request.target.is_by_uid
      and completion.outcome is :ok
      and not @is_read_only
      and not (old pending).has_met(:new_validity)
      and not (old pending).has_met(:opening)
      and ((old pending).reported.is_empty() or request.is_silent)
      and not store.has_untied_flags((old self).mailbox(index), old pending, request)
      and (old self).mailbox(index).is_count_known {
    succeeds
      and store.is_stored(
        (old self).mailbox(index),
        @mailbox(index),
        line,
        old pending,
        request,
        completion.unchanged(),
      )
  }

  // Nothing shows which messages such a STORE reached, so it changes no history, now or later.
  claim if old pending.command.request is :store(_) | :store_to_search_result
      and (old pending).has_met(:new_validity) {
    every at, folder in @folders {
      folder.has_histories_of((old @folders).get(at) else Folder {})
    }
  }

  claim if (old pending).command.request.is_store() and (old pending).has_met(:opening) {
    fails == (completion.outcome is :ok) and identical(@folders, old @folders)
  }

  claim if completion.code is not :access(_) { @is_read_only == old @is_read_only }

  if completion.outcome is :no and pending.command.request is :select(_, _) { @deselect() }
  if completion.outcome is not :ok { return }
  if pending.command.request.is_store() and pending.has_met(:opening) {
    sent = pending.command.cause.line
    fail Problem {
      line,
      message: "a mailbox was opened while the STORE on line {sent} was running",
    }
  }

  if completion.code is :access(is_read_only) { @is_read_only = is_read_only }

  match pending.command.request {
    :select(_, _) => @complete_select(line, pending, completion.code)
    :store(request) => if @is_read_only {
      @refuse_if_closed(line)
    } else {
      store.accept(
        edit @folders[@open_index(line)],
        line,
        edit pending,
        request,
        completion.unchanged(),
      )
    }
    :store_to_search_result => {
      @folders[@open_index(line)].mailbox.note(line, :unknown_targets(pending.command.cause))
    }
    :close => {
      if @selected is some(index) and not @is_read_only {
        @folders[index].remove_deleted(line, pending.command.cause)
      }

      @deselect()
    }
    :unselect => @deselect()
    :unreadable(problem) => {
      fail Problem {
        line,
        message: "the server accepts line {problem.line}, where we {problem.message}",
      }
    }
    :login | :authenticate => @has_been_closed = true
    :read_body(_) | :peek_body(_) | :fetch_no_body(_) | :search(_) | :other => {}
  }
}
