// Compares whole reports and traces with a model's. A pretend server writes the session as it goes,
// and tells the model what each line means.
import ./model { Effect, Entry, Flag, Judged, Model, Verb, Waiting, list_of }
import ./report
import ./session { Session }
import ./story

type Small = Int where 1 <= it <= 7
type Few = List<Flag> where it.size <= 2

// A set such as `2,5:3` or `2,4:*`, of positions or of UIDs.
data Numbers { single: Small?, from: Small, to: Small?, is_by_uid: Bool }

data Store { numbers: Numbers, verb: Verb, flags: Few, is_silent: Bool }

// What happened to a mailbox while it was closed.
type Meanwhile = nothing | gained | lost(Small, is_listed: Bool) | new_validity

data Select {
  is_inbox: Bool = true,
  is_read_only: Bool = false,
  is_counted: Bool = false,  // Whether the name is a counted string.
  says_closed: Bool = false,
  is_count_first: Bool = true,  // Whether EXISTS comes before UIDVALIDITY.
  meanwhile: Meanwhile = :nothing,
}

type Command =
  | select(Select)
  | close(says_closed: Bool)
  | store(Store)
  | read(Numbers)  // A FETCH that isn't a peek.
  | search
  | find(Small)                 // A SEARCH by position, which finds those up to this one.
  | append(is_announced: Bool)  // Whether the client waits for the server's `+`.

type Outcome = ok | refused | spares(Small)  // The last is a STORE's [MODIFIED n].

type Step =
  | arrive
  | expunge(Small)
  | vanish(Small)
  | fetch(Small, Few?, with_uid: Bool, with_body: Bool)
  | run(Command, Outcome)  // Sends a command, and finishes every command.
  | send(Command)
  | answer(Outcome)
  | change_validity
  | status(is_inbox: Bool, is_changed: Bool)

data Sent {
  line: Int,
  title: Text,
  command: Command,
  mailbox: Text?,               // The one that was open when it was sent.
  first_late_uid: Int? = none,  // The first message that arrived while the server worked on it.
  reported: List<Int> = [],
  shown: List<Int> = [],        // Every id whose flags were given while the server worked on it.
  shown_later: List<Int> = [],  // The ids whose flags came with a later FETCH's body.
  read_later: List<Int> = [],   // Those that such a FETCH has read.
  explained: Int? = none,       // The id that its note is about.
  first_named: List<Int> = [],  // The ids that it named before it met a removal.
  bodies: List<Int> = [],       // The ids that it has had a body of.
  has_had_star: Bool = false,
  met_removal: Bool = false,
  is_interrupted: Bool = false,
}

table Time  | text: Str {
  short     | "09:15:02"
  fine      | "09:15:02.123456"
  dated     | "2027-01-07 09:15:02,123"
  zoned     | "2027-01-07T09:15:02.5Z"
  bracketed | "[2027-01-07 09:15:02+01:00]"
}

data Server {
  times: List<Time>,  // The lines take these in turn. It's empty for a log without times.
  has_labels: Bool,
  ending: Text,
  wire: List<Text> = [],
  model: Model = Model.new("INBOX"),  // The mailbox that was opened last.
  other: Model = Model.new("Sent"),
  is_open: Bool = false,
  is_read_only: Bool = false,
  queue: List<Sent> = [],
  endings: Map<Int, Text> = Map(),  // What a trace says of each finished command, by its line.
}

const no_end = 4_294_967_295

fn Numbers.text(self) -> Text {
  first = if @single is some(number) { "{number}," } else { "" }
  "{first}{@from}:{if @to is some(number) { "{number}" } else { "*" }}"
}

fn Numbers.ranges(self) -> List<(Int, Int)> {
  to: Int = @to else no_end
  var ranges: List<(Int, Int)> = [(min(@from, to), max(@from, to))]
  if @single is some(number) and not (ranges[0].0 <= number <= ranges[0].1) {
    ranges.push((number, number))
  }

  ranges
}

fn Numbers.has(self, number: Int) -> Bool { @ranges().any(((low, high)) => low <= number <= high) }

fn Sent.cause(self) -> Text { "{@title} on line {@line}" }

// Returns the line's number.
fn Server.say(edit self, label: Str, line: Str) -> Int {
  var text = "{if @has_labels { label } else { "" }}{line}"
  if not @times.is_empty() {
    time = @times[@wire.size % @times.size].text
    text = if text != "" { "{time} {text}" } else { ["", time, "{time} "][@wire.size % 3] }
  }

  @wire.push(text + @ending)
  @wire.size
}

fn name_of(is_inbox: Bool) -> Text {
  if is_inbox { "INBOX" } else { "Sent" }
}

fn Server.named(self, name: Str) -> edit Model {
  if @model.name == name { @model } else { @other }
}

fn Sent.numbers(self) -> Numbers? {
  match @command {
    :store(store) => store.numbers
    :read(numbers) => numbers
    :select(_) | :close(_) | :search | :find(_) | :append(_) => none
  }
}

// Writes a line that ends in a count, and then a counted string that's full of false leads.
fn Server.say_decoys(edit self, label: Str, start: Str, plus: Str, go_ahead: Str?) {
  decoys = [
    "* 1 EXPUNGE",
    "S: * OK [UIDVALIDITY 99]",
    "",
    "C: x CLOSE",
    "09:15:02 * 1 EXPUNGE",
    "09:15:02",
    "x STORE 1 FLAGS (no) \{5}",
  ]
  _ = @say(label, "{start} \{{decoys.sum(decoy => decoy.size + @ending.size + 1)}{plus}}")
  if go_ahead is some(line) { _ = @say("S: ", line) }
  for decoy in decoys { _ = @say(label, decoy) }
}

fn Server.take_step(edit self, step: Step) {
  if not @is_open and @queue.is_empty() {
    @send(:select(Select {}))
    @answer(:ok)
  }

  size = @model.mails.size
  match step {
    :run(command, outcome) => {
      @send(command)
      @answer_all(outcome)
    }
    :send(command) => @send(command)
    :answer(outcome) => if not @queue.is_empty() { @answer(outcome) }
    :status(is_inbox, is_changed) => @status(name_of(is_inbox), is_changed)
    _ if not @is_open => {}
    :arrive => {
      if edit @queue.first() is some(sent) {
        sent.first_late_uid = sent.first_late_uid else @model.next_uid
      }

      @model.arrive()
      line = @say("S: ", "* {size + 1} EXISTS")
      @model.start_new(line)
    }
    :change_validity => {
      // Here it would be the start of the answer to the SELECT.
      if @queue.first()?.command is some(:select(_)) { @answer_all(:ok) }
      if not @is_open { return }

      line = @say("S: ", "* OK [UIDVALIDITY {@model.validity + 1}]")
      @model.change_validity(line)
      @model.start_new(line)
      @interrupt()
    }
    _ if size == 0 => {}
    :expunge(choice) => @remove(choice % size + 1, "* {choice % size + 1} EXPUNGE")
    :vanish(choice) => @vanish(choice % size + 1)
    :fetch(choice, flags, with_uid, with_body) =>
      @fetch(choice % size + 1, flags, with_uid, with_body)
  }
}

fn Server.status(edit self, name: Str, is_changed: Bool) {
  if is_changed and @model.name == name and @is_select_crossed() { @answer(:ok) }

  is_open = @is_open and @model.name == name
  validity = @named(name).validity + Int(is_changed)
  line = @say("S: ", "* STATUS {name} (UIDVALIDITY {validity})")
  if is_changed {
    @named(name).change_validity(line)
    @named(name).start_new(line)
    if is_open { @interrupt() } else { @named(name).is_size_known = false }
  }
}

// The command that's running began on messages that are no longer there.
fn Server.interrupt(edit self) {
  for edit each in @queue {
    each.reported.clear()
    each.bodies.clear()
    each.shown_later.clear()
    each.read_later.clear()
  }

  edit sent = @queue.first() else return
  sent.is_interrupted = true
  sent.first_late_uid = none
}

// Whether mail has arrived in the old mailbox while the server works on a SELECT.
fn Server.is_select_crossed(self) -> Bool {
  @queue.first() is some(sent) and sent.command is :select(_) and sent.first_late_uid is not none
}

fn Server.open(edit self, select: Select) {
  if select.says_closed { _ = @say("S: ", "* OK [CLOSED]") }
  if @model.name != name_of(select.is_inbox) { swap(edit @model, edit @other) }
  @is_open = true
  @is_read_only = select.is_read_only

  @model.settle()
  var lost: Int? = none
  if select.meanwhile is :lost(choice, is_listed) and not @model.mails.is_empty() {
    mail = @model.mails.remove(choice % @model.mails.size)
    if is_listed { lost = mail.uid }
  }

  @model.reopen()
  if select.meanwhile is :gained { @model.arrive() }

  exists = "* {@model.mails.size} EXISTS"
  is_changed = select.meanwhile is :new_validity

  // Without [CLOSED], only a second count shows that the first was the old mailbox's.
  is_count_first = select.is_count_first or (@is_select_crossed() and not select.says_closed)
  if is_count_first { _ = @say("S: ", exists) }
  line = @say("S: ", "* OK [UIDVALIDITY {@model.validity + Int(is_changed)}]")
  if not is_count_first { _ = @say("S: ", exists) }
  if is_changed { @model.change_validity(line) }
  @model.start_new(if not is_count_first { line + 1 } else if is_changed { line } else { line - 1 })
  if lost is some(uid) {
    listed = @say("S: ", "* VANISHED (EARLIER) {uid}")
    @model.end_history(listed, uid)
  }
}

fn Server.vanish(edit self, position: Int) {
  response = "* VANISHED {@model.mails[position - 1].uid}"
  (first, last) = @model.gap_around(position)
  if first == last {
    @model.tie(position)
    @remove(position, response)
  } else if @queue.is_empty() and @model.waiting.is_empty() {  // vanished.tests has the other cases.
    line = @say("S: ", response)
    @model.remove_unclearly(line, position)
  }
}

fn Server.remove(edit self, position: Int, response: Str) {
  line = @say("S: ", response)
  if edit @queue.first() is some(sent)
      and sent.numbers() is some(numbers)
      and not sent.met_removal {
    sent.first_named = ids_named(@model, sent, numbers)
  }

  @model.remove(line, position)
  edit sent = @queue.first() else return
  if sent.numbers()?.is_by_uid != false or sent.met_removal { return }

  sent.met_removal = true
  @model.note(
    line,
    "this removal came during {sent.cause()}, where IMAP forbids one, so the app and the server "
      + "may have meant different messages",
  )
}

fn Server.fetch(edit self, position: Int, flags: Few?, with_uid: Bool, with_body: Bool) {
  line = @wire.size + 1
  mail = copy @model.mails[position - 1]
  var text = "* {position} FETCH (MODSEQ (1)"
  if with_body {
    @say_decoys("S: ", "{text} BODY[]", "", none)
    text = ""
  }

  if flags is some(some_flags) { text.add(" FLAGS {list_of(some_flags)}") }
  if with_uid {
    text.add(" UID {mail.uid}")
    @model.tie(position)
  }

  _ = @say("S: ", "{text})")
  asker: Int? = if with_body { @give_body(position) } else { none }
  var cause = ""
  if edit @queue.get(asker else 0) is some(sent)
      and sent.numbers() is some(numbers)
      and (asker is not none or names(@model, sent, numbers, position)) {
    cause = sent.cause()
    is_left_out =
      sent.command is :store(_) and sent.met_removal and not sent.first_named.has(mail.id)
    if flags is not none or not is_left_out { explain(edit @model, edit sent, numbers, position) }
    if flags is not none { sent.reported.push(mail.id) }
    is_read = with_body and sent.command is :read(_) and not @is_read_only
    if is_read and not sent.reported.has(mail.id) {
      @model.add(line, position, :asked(:add, [:seen]), cause)
    }
  }

  if flags is not none and edit @queue.get(asker else 0) is some(sent) { sent.shown.push(mail.id) }
  for edit earlier in @queue[..asker else 0] {
    if flags is not none { earlier.shown_later.push(mail.id) }
    if not @is_read_only { earlier.read_later.push(mail.id) }
  }

  @model.speak_of(line, position)
  if flags is some(shown) { @model.add(line, position, :shown(shown), cause) }
}

// Returns the index of the command that a body belongs to.
fn Server.give_body(edit self, position: Int) -> Int? {
  mail = @model.mails[position - 1]
  for index in 0..@queue.size {
    if @queue[index].command is :select(_) | :close(_) { break }

    :read(numbers) = copy @queue[index].command else continue
    if not names(@model, @queue[0], numbers, position) or @queue[index].bodies.has(mail.id) {
      continue
    }

    if not names_by_number(@model, numbers, position) {
      if @queue[index..].any(sent => sent.has_had_star) { continue }
      @queue[index].has_had_star = true
    }

    @queue[index].bodies.push(mail.id)
    return index
  }

  none
}

// Whether someone who reads the session can tell that a set takes in this position.
fn names(model: Model, sent: Sent, numbers: Numbers, position: Int) -> Bool {
  late_uid = sent.first_late_uid else model.next_uid
  if numbers.to is none and model.mails[position..].all(mail => mail.uid >= late_uid) {
    return true
  }

  names_by_number(model, numbers, position)
}

fn names_by_number(model: Model, numbers: Numbers, position: Int) -> Bool {
  if not numbers.is_by_uid { return numbers.has(position) }
  model.is_tied(position) and numbers.has(model.mails[position - 1].uid)
}

fn explain(edit model: Model, edit sent: Sent, numbers: Numbers, position: Int) {
  if sent.explained is not none or numbers.is_by_uid or numbers.to is none { return }
  if model.explain(sent.title, sent.line, position) {
    sent.explained = model.mails[position - 1].id
  }
}

// For a set of positions.
fn ids_named(model: Model, sent: Sent, numbers: Numbers) -> List<Int> {
  mails = model.mails.filter(mail => mail.uid < (sent.first_late_uid else model.next_uid))
  var ids = List<Int>()
  for index, mail in mails {
    if numbers.has(index + 1) or (numbers.to is none and index + 1 == mails.size) {
      ids.push(mail.id)
    }
  }

  ids
}

fn Server.send(edit self, command: Command) {
  line = @wire.size + 1
  mailbox: Text? = if @is_open { @model.name } else { none }
  var sent = Sent { line, title: "t{line} ", command, mailbox }
  if sent.numbers()?.is_by_uid == true { sent.title.add("UID ") }
  rest = match command {
    :select(select) => {
      sent.title.add(if select.is_read_only { "EXAMINE" } else { "SELECT" })
      " {name_of(select.is_inbox)}"
    }
    :close(_) => {
      sent.title.add("CLOSE")
      ""
    }
    :store(store) => {
      sent.title.add("STORE")
      item = "{store.verb.sign}FLAGS{if store.is_silent { ".SILENT" } else { "" }}"
      " {store.numbers.text()} {item} {list_of(store.flags)}"
    }
    :read(numbers) => {
      sent.title.add("FETCH")
      " {numbers.text()} BODY[]"
    }
    :search => "UID SEARCH ALL"
    :find(last) => "SEARCH 1:{last}"
    :append(_) => "APPEND Drafts"
  }

  if command is :append(is_announced) {
    go_ahead: Str? = if is_announced { "+ go on" } else { none }
    @say_decoys("C: ", sent.title + rest, if is_announced { "" } else { "+" }, go_ahead)
    _ = @say("C: ", "")
  } else if command is :select(select) and select.is_counted {
    _ = @say("C: ", "{sent.title} \{{rest.trim().size}}")
    _ = @say("S: ", "+")
    _ = @say("C: ", rest.trim())
  } else {
    _ = @say("C: ", sent.title + rest)
  }

  @queue.push(sent)
  if @queue.size == 1 { @judge_first(line) }
}

fn Server.judge_first(edit self, line: Int) {
  sent = @queue.first() else return
  numbers = sent.numbers() else return
  if not @is_open or numbers.to is none { return }

  @model.judge(Judged {
    line,
    sent: sent.line,
    title: sent.title,
    ranges: numbers.ranges(),
    is_by_uid: numbers.is_by_uid,
  })
}

fn Server.answer_all(edit self, outcome: Outcome) {
  while not @queue.is_empty() { @answer(outcome) }
}

// Finishes the oldest command.
fn Server.answer(edit self, wanted: Outcome) {
  outcome = if @is_open or @queue[0].command is :select(_) { wanted } else { :refused }
  if outcome != :refused { @respond(copy @queue[0].command) }

  var sent = @queue.remove(0)
  status = match outcome {
    :ok => "OK"
    :refused => "NO"
    :spares(number) => "OK [MODIFIED {number}]"
  }

  line = @say("S: ", "t{sent.line} {status} done")
  if outcome == :refused {
    if sent.command is :select(_) { @is_open = false }
  } else if sent.command is :close(_) {
    if not @is_read_only { @model.close(line, sent.cause()) }
    @is_open = false
  } else if copy sent.command is :store(store) and not @is_read_only {
    accept(edit @model, line, edit sent, store, if outcome is :spares(number) { number } else { 0 })
  }

  @endings[sent.line] = if outcome == :refused { " (refused)" } else { "" }
  @judge_first(line)
}

fn Server.respond(edit self, command: Command) {
  size = @model.mails.size
  match command {
    :store(store) => for position in 1..=size {
      if not store.is_silent and names(@model, @queue[0], store.numbers, position) {
        @fetch(position, store.flags, with_uid: false, with_body: false)
      }
    }
    :read(numbers) => for position in 1..=size {
      if numbers.has(if numbers.is_by_uid { @model.mails[position - 1].uid } else { position }) {
        @fetch(position, none, with_uid: numbers.is_by_uid, with_body: true)
      }
    }
    :search => {
      line = @say("S: ", "* SEARCH{@model.mails.reversed().map(mail => " {mail.uid}").join("")}")
      may_be_positions = @model.mails.all(mail => mail.uid <= size)
      if may_be_positions and @queue.any(sent => sent.command is :find(_)) { return }

      for position in 1..=size {
        @model.tie(position)
        @model.speak_of(line, position)
      }
    }
    :find(last) => {
      found = List.filled_by(min(size, last), index => index + 1)
      line = @say("S: ", "* SEARCH{found.map(position => " {position}").join("")}")
      if @queue.any(sent => sent.command is :search) { return }

      for position in found { @model.speak_of(line, position) }
    }
    :select(select) => @open(select)
    :close(says_closed) => if says_closed { _ = @say("S: ", "* OK [CLOSED]") }
    :append(_) => {}
  }
}

fn accept(edit model: Model, line: Int, edit sent: Sent, store: Store, spared: Int) {
  if sent.is_interrupted { return model.doubt(line, sent.cause()) }

  numbers = store.numbers
  var named = ids_named(model, sent, numbers)
  if sent.met_removal {
    if model.mails.any(mail => named.has(mail.id) != sent.first_named.has(mail.id)) {
      model.doubt(line, sent.cause())
    }

    named.retain(id => sent.first_named.has(id))
    if sent.explained is some(id) and not named.has(id) and not sent.reported.has(id) {
      model.drop_notes(sent.line)
      sent.explained = none
    }
  }

  for index, mail in copy model.mails {
    was_judged = sent.met_removal and sent.reported.has(mail.id)
    if numbers.is_by_uid or not named.has(mail.id) or index + 1 == spared or was_judged { continue }

    // The note is for the first of these that has one, unless it's already for an earlier message.
    if sent.explained is some(id) and id <= mail.id { break }
    var trial = model
    trial.drop_notes(sent.line)
    if numbers.to is not none and trial.explain(sent.title, sent.line, index + 1) {
      model = trial
      break
    }
  }

  is_answered = not sent.reported.is_empty() and not store.is_silent
  if model.mails.is_empty() or is_answered { return }

  effect = Effect.asked(store.verb, store.flags)
  late_uid = sent.first_late_uid else model.next_uid
  mails = model.mails.filter(mail => mail.uid < late_uid)
  last: Int? = if numbers.to is none { mails.last()?.id } else { none }
  if numbers.is_by_uid {
    return model.waiting.push(Waiting {
      entry: Entry { line, position: none, effect, cause: sent.cause() },
      sent_on: sent.line,
      ranges: numbers.ranges(),
      late_uid,
      last,
      has_star: numbers.to is none,
      spared_uid: spared,
      reported: sent.shown + sent.shown_later,
      read: sent.read_later,
    })
  }

  for index, mail in mails {
    if named.has(mail.id) and index + 1 != spared and not sent.reported.has(mail.id) {
      if sent.shown_later.has(mail.id) { continue }

      left = if sent.read_later.has(mail.id) { effect.after_reading() } else { effect }
      model.add(line, index + 1, left, sent.cause())
    }
  }
}

// The file ends with these commands unanswered.
fn Server.hang_up(edit self) {
  if @is_select_crossed() { @answer(:ok) }  // Or else nothing would show whose its count was.
  for sent in @queue.take() {
    matters = sent.numbers() is not none or sent.command is :select(_) | :close(_)
    name: Text = if @is_open { @model.name } else { sent.mailbox else "Sent" }
    if matters {
      @named(name).note(sent.line, "{sent.title} never finished, so its effect may be missing")
    }
  }
}

fn without_layout(report: Str) -> Text {
  report.lines()
    .filter(line => line != "")
    .map(line => line.words().list().join(" ") + "\n")
    .join("")
}

fn compare_with_model(steps: [Step], has_labels: Bool, has_crlf: Bool, times: [Time] = []) {
  var server = Server { times, has_labels, ending: if has_crlf { "\r" } else { "" } }
  for is_inbox in [false, true] {
    server.take_step(:run(:select(Select { is_inbox }), :ok))
    for _ in 0..4 { server.take_step(:arrive) }
  }

  for step in steps { server.take_step(step) }
  server.hang_up()

  (inbox, sent) = (server.named("INBOX"), server.named("Sent"))
  for is_traced in [false, true] {
    var session = Session.new(is_traced)
    for line in server.wire { session.add_line(line) }
    session.finish()
    folders = session.into_folders()
    expect without_layout(report.render(folders)) == inbox.report() + sent.report()
    if not is_traced { continue }

    for uid in 1..=9 {
      expect without_layout(story.render(folders, uid))
        == inbox.stories(uid, server.endings) + sent.stories(uid, server.endings)
    }
  }
}

test "the report agrees with a plain list" (steps: List<Step>, has_labels: Bool, has_crlf: Bool) {
  compare_with_model(steps, has_labels, has_crlf)
}

// Most generated lists are too short to reach a note that takes five or six steps to set up.
test "the report agrees with a plain list on long sessions" (steps: [Step; 80], has_labels: Bool) {
  compare_with_model(steps, has_labels, has_crlf: true)
}

test "times change neither the report nor a trace" (
  steps: [Step; 30],
  has_labels: Bool,
  has_crlf: Bool,
  time: Time,
  other_times: List<Time>,
) {
  compare_with_model(steps, has_labels, has_crlf, [time] + other_times)
}
