// Follows a session a line at a time, and applies each response before it reads the next.
part session/held_count, session/reconnection, session/select, session/tracing

import ./bodies { Subject }
import ./command { Command }
import ./fetches { Fetched }
import ./flags { FlagSet, seen }
import ./folder { Folder }
import ./history { Action, Cause, Event }
import ./mailbox { Mailbox }
import ./mentions { Mentions, Place }
import ./number_set { NumberSet }
import ./numbers { Count, Position, Uid }
import ./pending { Pending, SelectProgress }
import ./pipeline { Pipeline }
import ./problem { Problem }
import ./reach
import ./response { Code, Completion, Fetch, Response }
import ./shift_note
import ./statement { Statement }
import ./steps
import ./store
import ./transcript { Transcript }
import ./vanished

pub type Session {
  is_traced: Bool,  // Whether to keep what only a trace needs.
  folders: List<Folder> = [],
  selected: Int? = none,  // An index into `folders`.
  // The session has shown that no mailbox was open, so it also shows each one that's opened since.
  has_been_closed: Bool = false,
  is_read_only: Bool = false,
  // A validity number has come since the last completion, while positions were already in use.
  may_be_reopening: Bool = false,
  held: HeldCount? = none,
  bye_line: Int? = none,  // That of the last BYE, until a `* OK` follows it.
  by_name: Map<List<u8>, Int> = Map(),
  pipeline: Pipeline = Pipeline.new(),
  transcript: Transcript = Transcript.new(),
  mentions: Mentions = Mentions.new(),
}
  claim if @selected is some(index) { 0 <= index < @folders.size }
  // Each name has one folder, which `by_name` leads to.
  claim every name, index in @by_name {
    0 <= index < @folders.size and @folders[index].name == name
  }
  claim every index, folder in @folders {
    if folder.name is some(name) { @by_name.get(name) == index }
  }

// The name in a SELECT that the server is working on, and hasn't begun to answer.
spec fn Session.opening(self) -> List<u8>? {
  pending = @pipeline.current() else return none
  if pending.command.request is :select(name, _) and not pending.select.is_answered {
    name
  } else {
    none
  }
}

// Whether a body that the server sends now may mark its message as read.
spec fn Session.is_reading(self) -> Bool { not @is_read_only and @pipeline.has_reader() }

// The index of the folder that's open, or else of the one that would be added.
spec fn Session.here(self) -> Int { @selected else @folders.size }

// The index of the folder that a response is about.
spec fn Session.addressee(self, received: Response) -> Int {
  if received is :validity_of(name, _) { return @by_name.get(name) else -1 }
  if received is :exists(_) | :status(:validity(_)) and @opening() is some(name) {
    return @by_name.get(name) else @folders.size
  }

  @here()
}

spec fn Session.mailbox(self, index: Int) -> Mailbox {
  if 0 <= index < @folders.size { @folders[index].mailbox } else { Mailbox.new() }
}

spec fn Session.keeps_all_but(self, before: Session, changed: Int) -> Bool {
  @folders.size >= before.folders.size and every index, folder in before.folders {
    index == changed or identical(@folders[index], folder)
  }
}

spec fn Session.adds_no_nameless(self, before: Session) -> Bool {
  every index in before.folders.size..@folders.size { @folders[index].name is not none }
}

pub fn Session.new(is_traced: Bool = false) -> Session { Session { is_traced } }

// Takes the file's next line, without its LF. Files that are written by hand often lack the last
// one, so such a line is only refused if a few more bytes could have changed what it does.
pub fn Session.add_line(edit self, line: [u8], has_lf: Bool = true) {
  claim if old @transcript.is_in_string(line) {
    (succeeds or old @transcript.has_patchy_times(line))
      and identical(self, Session { ..old self, transcript: @transcript })
  }

  // A response takes its step in the call that reads its last line, and nothing else takes one.
  // Only an EXISTS may be held over instead.
  claim Transcript.add_line.calls.size == 1
  claim before Transcript.add_line(_, given) { given == line }
  claim after Transcript.add_line returned some((:server, _)) {
    fails or Session.receive called or Session.hold_count returned true
  }

  claim Session.receive.calls.size <= 1
  claim before Session.receive(_, number, received) {
    last Transcript.add_line returned some((:server, statement))
      and number == statement.line
      and response.parse(statement) returns parsed
      and identical(received, parsed)
  }

  (side, statement) = @transcript.add_line(line) else return
  if side is :client { return @send(statement) }

  received = response.parse(statement)
  if not has_lf and not line.ends_with("\r") and @is_open_ended(statement, received) {
    message = "this response has no line ending, so it may have been cut short"
    fail Problem { line: statement.line, message }
  }

  @watch_connection(statement.line, received)
  if @held is not none and @owner_shown_by(received) is some(owner) { @release_count(owner) }
  if not @hold_count(statement.line, received) { @receive(statement.line, received) }
}

fn Session.is_open_ended(self, statement: Statement, received: Response) -> Bool {
  match received {
    :vanished(_) | :vanished_earlier(_) | :search(_) => statement.text.last() is some('0'..='9')
    // A bare OK may have lost the code that says which messages its STORE left alone.
    :completion(completion) => completion.outcome is :ok
      and statement.text.words().count() == 2
      and @pipeline.unfinished(@selected)
        .any(sent => sent.command.tag == completion.tag and sent.command.request is :store(_))
    else => false
  }
}

// Call this after the last line.
pub fn Session.finish(self) { @transcript.finish() }

// Returns all that the session has shown, even if it stopped at a problem.
pub fn Session.into_folders(take self) -> List<Folder> {
  @release_count(:new_mailbox) catch _ { panic("a count is only held while a mailbox is open") }

  var folders = take @folders
  for pending in @pipeline.lost + @pipeline.unfinished(@selected) {
    Command { cause, request, .. } = pending.command
    matters = request.changes_target() or request is :select(_, _) | :close
    if matters and not folders.is_empty() {
      folders[pending.folder else (folders.size - 1)].mailbox.note(cause.line, :unfinished(cause))
    }
  }

  hand_out_mentions(edit folders, take @mentions)
  for edit folder in folders { folder.settle() }
  folders
}

fn Session.send(edit self, statement: Statement) {
  // A command changes nothing until the server responds, though a login may release a held count.
  claim identical(self, Session { ..old self, pipeline: @pipeline, mentions: @mentions })
    or (Session.lose_commands called and old @held is not none and @held is none)

  // These lines continue a command, and have no tag.
  if statement.text.trim().equals_no_case_ascii("DONE") { return }
  if @pipeline.is_authenticating() and not statement.text.trim().has(' ') { return }

  sent = command.parse(statement)
  if sent.request.is_login() { @lose_commands(statement.line) }
  @pipeline.send(Pending { command: sent, folder: @selected })
  @trace_sent(statement)
}

fn Session.receive(edit self, line: Int, received: Response) {
  spec index = (old self).addressee(received)
  spec before = (old self).mailbox(index)
  claim @keeps_all_but(old self, index)
  claim if received is :bye | :preauth | :other | :status(:other) {
    succeeds and identical(self, old self)
  }

  // Only what answers a SELECT or ends a command can change which mailbox is open.
  spec may_switch = received is :completion(_) | :status(:closed)
    or (received is :exists(_) | :status(:validity(_)) and (old self).opening() is not none)
  claim if old @selected is not none and not may_switch { @selected == old @selected }

  // No mailbox is invented once the session has shown that none is open.
  spec is_open = not (old self).is_closed()
  claim is_open or @adds_no_nameless(old self)

  claim if received is :expunge(position) {
    succeeds == (is_open and steps.has_room(before, position))
      and (fails or steps.is_expunge(before, @mailbox(index), line, position))
  }

  claim if received is :vanished(uids) and succeeds {
    vanished.is_vanished(before, @mailbox(index), uids.ranges)
  }

  claim if received is :fetch(fetch) and succeeds {
    steps.is_fetch(before, @mailbox(index), line, fetch)
  }

  claim if received is :fetch(fetch) and fetch.uid is none {
    succeeds == (is_open and steps.has_room(before, fetch.position))
  }

  claim if received is :fetch(fetch)
      and fetch.uid is some(uid)
      and fetch.position <= before.count() {
    succeeds == steps.admits_uid(before, fetch.position, uid)
  }

  // A message isn't shown as read on a guess, unless the app has just read it.
  claim if received is :fetch(fetch)
      and succeeds
      and not (fetch.has_body and (old self).is_reading()) {
    steps.adds_only_flags(before, @mailbox(index), fetch)
  }

  spec has_mailbox = is_open or (old self).opening() is not none
  claim if received is :exists(_) | :status(:validity(_)) { succeeds == has_mailbox }
  claim if received is :vanished(_) | :vanished_earlier(_) | :fetch(_) { is_open or fails }
  claim if received is :exists(count) and has_mailbox {
    succeeds
      and @selected == index
      and steps.is_exists(before, @mailbox(index), count, (old self).opening() is not none)
  }

  claim if received is :status(:validity(validity)) and has_mailbox {
    succeeds and @selected == index and steps.is_validity(before, @mailbox(index), validity)
  }

  claim if received is :validity_of(_, validity) and index >= 0 {
    succeeds and steps.is_validity(before, @mailbox(index), validity)
  }

  match received {
    :exists(count) => @receive_count(line, count)
    :expunge(position) => @receive_expunge(line, position)
    :vanished(uids) => @receive_vanished(line, uids)
    :vanished_earlier(uids) =>
      vanished.remove_earlier(edit @folders[@open_index(line)].mailbox, line, uids)
    :fetch(fetch) => @receive_fetch(line, fetch)
    :search(numbers) => @receive_search(line, numbers)
    :validity_of(name, validity) => if @by_name.get(name) is some(index) {
      @receive_validity_of(line, index, validity)
    }
    :status(:validity(validity)) => @receive_validity(line, validity)
    :status(:closed) => @receive_closed(line)
    :completion(completion) => {
      if @pipeline.complete(completion.tag, @selected) is some(pending) {
        @trace_finished(line, pending, completion)
        @complete(line, pending, completion)
        @trace_current(line)
      } else if @may_be_reopening and completion.code is :access(_) {
        @complete_unseen_select(line)
      } else {
        @trace_refused(line, completion)
      }

      @may_be_reopening = false
    }
    :status(:access(is_read_only)) => @is_read_only = is_read_only
    :status(:modified(_) | :other) | :bye | :preauth | :other => {}
  }
}

fn Session.complete(edit self, line: Int, take pending: Pending, completion: Completion) {
  spec index = (old self).here()
  claim @keeps_all_but(old self, index)
  claim if completion.outcome is not :ok { succeeds and identical(@folders, old @folders) }
  claim if old pending.command.request is :store(_) and @is_read_only {
    identical(@folders, old @folders)
  }

  claim if old pending.command.request is :store(request)
      and not request.target.is_by_uid
      and completion.outcome is :ok
      and not @is_read_only
      and not (old pending).has_met(:new_validity)
      and not (old pending).has_met(:opening)
      and ((old pending).reported.is_empty() or request.is_silent)
      and not store.has_untied_flags((old self).mailbox(index), old pending, request)
      and (old self).mailbox(index).is_count_known {
    succeeds
      and store.is_stored(
        (old self).mailbox(index),
        @mailbox(index),
        line,
        old pending,
        request,
        completion.unchanged(),
      )
  }

  // Nothing shows which messages such a STORE reached, so it changes no history, now or later.
  claim if old pending.command.request is :store(_) | :store_to_search_result
      and (old pending).has_met(:new_validity) {
    every at, folder in @folders {
      folder.has_histories_of((old @folders).get(at) else Folder {})
    }
  }

  claim if (old pending).command.request.is_store() and (old pending).has_met(:opening) {
    fails == (completion.outcome is :ok) and identical(@folders, old @folders)
  }

  claim if completion.code is not :access(_) { @is_read_only == old @is_read_only }

  if completion.outcome is :no and pending.command.request is :select(_, _) { @deselect() }
  if completion.outcome is not :ok { return }
  if pending.command.request.is_store() and pending.has_met(:opening) {
    sent = pending.command.cause.line
    fail Problem {
      line,
      message: "a mailbox was opened while the STORE on line {sent} was running",
    }
  }

  if completion.code is :access(is_read_only) { @is_read_only = is_read_only }

  match pending.command.request {
    :select(_, _) => @complete_select(line, pending, completion.code)
    :store(request) => if @is_read_only {
      @refuse_if_closed(line)
    } else {
      store.accept(
        edit @folders[@open_index(line)],
        line,
        edit pending,
        request,
        completion.unchanged(),
      )
    }
    :store_to_search_result => {
      @folders[@open_index(line)].mailbox.note(line, :unknown_targets(pending.command.cause))
    }
    :close => {
      if @selected is some(index) and not @is_read_only {
        @folders[index].remove_deleted(line, pending.command.cause)
      }

      @deselect()
    }
    :unselect => @deselect()
    :unreadable(problem) => {
      fail Problem {
        line,
        message: "the server accepts line {problem.line}, where we {problem.message}",
      }
    }
    :login | :authenticate => @has_been_closed = true
    :read_body(_) | :peek_body(_) | :fetch_no_body(_) | :search(_) | :other => {}
  }
}

fn Session.receive_count(edit self, line: Int, count: Count) {
  spec index = (old self).addressee(:exists(count))
  spec is_opening = (old self).opening() is not none
  claim @keeps_all_but(old self, index)
  claim fails == ((old self).is_closed() and not is_opening)
  claim if succeeds {
    @selected == index
      and steps.is_exists((old self).mailbox(index), @mailbox(index), count, is_opening)
  }

  @begin_select(line)
  @set_count(line, count)
}

fn Session.set_count(edit self, line: Int, count: Count) {
  spec index = (old self).here()
  claim @keeps_all_but(old self, index)
  claim fails == (old self).is_closed()
  claim if succeeds {
    @selected == index and steps.is_exists((old self).mailbox(index), @mailbox(index), count, false)
  }

  edit folder = @folders[@open_index(line)]
  if count < folder.mailbox.count() {
    folder.mailbox.note(line, :count_fell(folder.mailbox.count(), count))
    folder.lose_positions(line)
  }

  mailbox = folder.mailbox
  if mailbox.is_count_known
      and count > mailbox.count()
      and edit @pipeline.current() is some(pending) {
    pending.first_arrival = pending.first_arrival else mailbox.positions.next_serial()
  }

  folder.set_count(line, count)
}

fn Session.receive_expunge(edit self, line: Int, position: Position) {
  spec index = (old self).here()
  claim @keeps_all_but(old self, index)
  claim succeeds
    == (not (old self).is_closed() and steps.has_room((old self).mailbox(index), position))
  claim if succeeds {
    steps.is_expunge((old self).mailbox(index), @mailbox(index), line, position)
  }

  edit mailbox = @folders[@open_index(line)].mailbox
  mailbox.admit(line, position)
  interrupted = before_removal(edit @pipeline, mailbox, line)
  mailbox.expunge(line, position)
  if interrupted is some(cause) { mailbox.note(line, :removal_during(cause)) }
}

fn Session.receive_vanished(edit self, line: Int, uids: NumberSet) {
  spec index = (old self).here()
  claim @keeps_all_but(old self, index)
  claim if succeeds {
    vanished.is_vanished((old self).mailbox(index), @mailbox(index), uids.ranges)
  }

  edit mailbox = @folders[@open_index(line)].mailbox
  interrupted = before_removal(edit @pipeline, mailbox, line)
  vanished.remove(edit mailbox, line, uids)
  if interrupted is some(cause) { mailbox.note(line, :removal_during(cause)) }
}

// Tells the running commands of the removal on this line. Returns the current one if it changes
// flags by position and this is its first, since that gets a note.
fn before_removal(edit pipeline: Pipeline, mailbox: Mailbox, line: Int) -> Frozen<Cause>? {
  var interrupted: Frozen<Cause>? = none
  pipeline.meet_removal((edit pending) => {
    store.take_aim(mailbox, line, edit pending)
    if pending.command.request.is_positional() and not pending.is_overtaken {
      interrupted = pending.command.cause
    }
  })

  interrupted
}

fn Session.receive_fetch(edit self, line: Int, fetch: Fetch) {
  spec index = (old self).here()
  claim @keeps_all_but(old self, index)
  claim if fetch.uid is none {
    succeeds
      == (not (old self).is_closed() and steps.has_room((old self).mailbox(index), fetch.position))
  }

  claim if succeeds {
    steps.is_fetch((old self).mailbox(index), @mailbox(index), line, fetch)
  }

  spec before = (old self).mailbox(index)
  claim if fetch.uid is some(given) and fetch.position <= before.count() {
    succeeds == steps.admits_uid(before, fetch.position, given)
  }

  claim if succeeds and not (fetch.has_body and (old self).is_reading()) {
    steps.adds_only_flags(before, @mailbox(index), fetch)
  }

  Fetch { position, uid, flags, has_body } = fetch
  edit mailbox = @folders[@open_index(line)].mailbox
  mailbox.admit(line, position)
  if uid is some(known) { mailbox.tie(line, position, known) }

  var cause: Frozen<Cause>? = none
  if answered_by(edit @pipeline, mailbox, fetch) is some(index) {
    has_store = @pipeline.has_store()
    edit pending = @pipeline.at(index) else panic("it was just found")
    is_read = has_body and pending.command.request is :read_body(_) and not @is_read_only
    if pending.command.request.changes_target() {
      cause = pending.command.cause
      take_answer(edit mailbox, line, edit pending, fetch, is_read)
    }

    if has_store and pending.command.request.is_fetch() {
      guard_from_stores(edit mailbox, line, pending.command.cause.line, fetch, is_read)
    }
  } else if flags is not none
      and edit @pipeline.current() is some(pending)
      and pending.command.request is :store(_) {
    pending.store.maybe_reported.add(mailbox.positions.serial_at(position))
  }

  mailbox.sight(line, position, @pipeline.has_positional())
  if flags is some(set) {
    mailbox.record(position, Event { line, position, action: :reported(set), cause })
  }
}

// Returns the index in the queue of the command that a FETCH response answers. That's the one that
// wants its body, or else the current one, if that names its message.
fn answered_by(edit pipeline: Pipeline, mailbox: Mailbox, fetch: Fetch) -> Int? {
  if fetch.has_body and give_body(edit pipeline, mailbox, fetch.position) is some(index) {
    return index
  }

  // Looking a message up takes time, so it's skipped if nothing could depend on the answer.
  current = try pipeline.current()
  matters = current.command.request.changes_target() or pipeline.has_store()
  if matters and reach.names(mailbox, current, fetch.position) { 0 } else { none }
}

fn give_body(edit pipeline: Pipeline, mailbox: Mailbox, position: Position) -> Int? {
  subject = Subject {
    serial: mailbox.positions.serial_at(position),
    position,
    uid: mailbox.uid_at(position),
    may_be_last: reach.may_be_last(mailbox, try pipeline.current(), position),
  }

  pipeline.give_body(subject)
}

// Takes in a response to a command that changes its message's flags.
fn take_answer(
  edit mailbox: Mailbox,
  line: Int,
  edit pending: Pending,
  fetch: Fetch,
  is_read: Bool,
) {
  position = fetch.position
  if fetch.flags is not none or reach.was_named(mailbox, pending, position) {
    shift_note.consider(edit mailbox, edit pending, position)
  }

  serial = mailbox.positions.serial_at(position)
  if fetch.flags is not none { pending.reported.add(serial) }

  // A server should report that reading a message has set \Seen, but it doesn't have to.
  if is_read and not pending.reported.has(serial) {
    action = Action.assumed(:add(FlagSet.of([seen])))
    mailbox.record(position, Event { line, position, action, cause: pending.command.cause })
  }
}

// Remembers what the FETCH on line `sent` has shown or done, so that no earlier STORE undoes it.
fn guard_from_stores(edit mailbox: Mailbox, line: Int, sent: Int, fetch: Fetch, is_read: Bool) {
  if fetch.flags is not none {
    mailbox.add_fetched(line, fetch.position, Fetched { shown_by: sent })
  } else if is_read {
    mailbox.add_fetched(line, fetch.position, Fetched { read_by: sent })
  }
}

// A UID SEARCH that finds as many messages as there are has listed them all, and UIDs rise with
// position. That's how many apps learn their UIDs.
fn Session.receive_search(edit self, line: Int, numbers: [Uid]) {
  claim @keeps_all_but(old self, (old self).here())

  some(:search(is_by_uid)) = @pipeline.current()?.command.request else return
  edit mailbox = @folders[@selected else return].mailbox
  are_surely_uids = is_by_uid and numbers.any(number => number > mailbox.count())
  if @pipeline.has_both_searches() and not are_surely_uids { return }

  if not is_by_uid {
    for position in numbers {
      if position <= mailbox.count() { mailbox.sight(line, position, @pipeline.has_positional()) }
    }
  } else if mailbox.is_count_known and numbers.size == mailbox.count() {
    for index, uid in numbers.sorted() {
      mailbox.tie(line, index + 1, uid)
      mailbox.sight(line, index + 1, @pipeline.has_positional())
    }
  }
}

fn Session.receive_validity(edit self, line: Int, validity: Count) {
  spec index = (old self).addressee(:status(:validity(validity)))
  claim @keeps_all_but(old self, index)
  claim fails == ((old self).is_closed() and (old self).opening() is none)
  claim if succeeds {
    @selected == index and steps.is_validity((old self).mailbox(index), @mailbox(index), validity)
  }

  @begin_select(line)
  edit folder = @folders[@open_index(line)]
  if folder.is_new_validity(validity) { @pipeline.meet_new_validity() }
  folder.set_validity(line, validity)
  @may_be_reopening = folder.mailbox.has_placed_message()
}

fn Session.receive_validity_of(edit self, line: Int, index: Int, validity: Count) {
  claim @keeps_all_but(old self, index)
  claim steps.is_validity((old self).mailbox(index), @mailbox(index), validity)

  edit folder = @folders[index]
  is_changed = folder.is_new_validity(validity)
  if is_changed and @selected == index { @pipeline.meet_new_validity() }
  folder.set_validity(line, validity)

  // The count is from the last visit, and so describes the mailbox that's gone.
  if is_changed and @selected != index { folder.lose_positions(line) }
}
