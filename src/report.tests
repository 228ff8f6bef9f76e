// Compares whole reports with a model's. A pretend server writes the session as it goes, and tells
// the model what each line means.
import ./model { Effect, Entry, Flag, Model, Verb, Waiting, list_of }
import ./session { Session }

type Small = Int where 1 <= it <= 7
type Few = List<Flag> where it.size <= 2

// A set such as `2,5:3` or `2,4:*`, of positions or of UIDs.
data Numbers { single: Small?, from: Small, to: Small?, is_by_uid: Bool }

data Store { numbers: Numbers, verb: Verb, flags: Few, is_silent: Bool }

type Command =
  | store(Store)
  | read(Numbers)  // A FETCH that isn't a peek.
  | search
  | append(is_announced: Bool)  // Whether the client waits for the server's `+`.

type Outcome = ok | refused | spares(Small)  // The last is a STORE's [MODIFIED n].

type Step =
  | arrive
  | expunge(Small)
  | vanish(Small)
  | fetch(Small, Few?, with_uid: Bool, with_body: Bool)
  | run(Command, Outcome)  // Sends a command, and finishes every command.
  | send(Command)
  | answer(Outcome)
  | reopen
  | change_validity

data Sent {
  line: Int,
  title: Text,
  command: Command,
  first_late_uid: Int? = none,  // The first message that arrived while the server worked on it.
  reported: List<Int> = [],
  is_explained: Bool = false,
  met_removal: Bool = false,
}

data Server {
  has_labels: Bool,
  ending: Text,
  wire: List<Text> = [],
  model: Model = Model.new("INBOX"),
  queue: List<Sent> = [],
}

const no_end = 4_294_967_295

fn Numbers.text(self) -> Text {
  first = if @single is some(number) { "{number}," } else { "" }
  "{first}{@from}:{if @to is some(number) { "{number}" } else { "*" }}"
}

fn Numbers.ranges(self) -> List<(Int, Int)> {
  to: Int = @to else no_end
  var ranges: List<(Int, Int)> = [(min(@from, to), max(@from, to))]
  if @single is some(number) and not (ranges[0].0 <= number <= ranges[0].1) {
    ranges.push((number, number))
  }

  ranges
}

fn Numbers.has(self, number: Int) -> Bool { @ranges().any(((low, high)) => low <= number <= high) }

fn Sent.cause(self) -> Text { "{@title} on line {@line}" }

// Returns the line's number.
fn Server.say(edit self, label: Str, line: Str) -> Int {
  @wire.push("{if @has_labels { label } else { "" }}{line}{@ending}")
  @wire.size
}

fn Server.open(edit self) {
  _ = @say("C: ", "s SELECT INBOX")
  _ = @say("S: ", "* {@model.mails.size} EXISTS")
  _ = @say("S: ", "* OK [UIDVALIDITY {@model.validity}]")
  _ = @say("S: ", "s OK")
  @model.reopen()
}

fn Sent.numbers(self) -> Numbers? {
  match @command {
    :store(store) => store.numbers
    :read(numbers) => numbers
    :search | :append(_) => none
  }
}

// Writes a line that ends in a count, and then a counted string that's full of false leads.
fn Server.say_decoys(edit self, label: Str, start: Str, plus: Str, go_ahead: Str?) {
  decoys = [
    "* 1 EXPUNGE",
    "S: * OK [UIDVALIDITY 99]",
    "",
    "C: x CLOSE",
    "x STORE 1 FLAGS (no) \{5}",
  ]
  _ = @say(label, "{start} \{{decoys.sum(decoy => decoy.size + @ending.size + 1)}{plus}}")
  if go_ahead is some(line) { _ = @say("S: ", line) }
  for decoy in decoys { _ = @say(label, decoy) }
}

fn Server.take_step(edit self, step: Step) {
  size = @model.mails.size
  match step {
    :run(command, outcome) => {
      @send(command)
      @answer_all(outcome)
    }
    :send(command) => @send(command)
    :answer(outcome) => if not @queue.is_empty() { @answer(outcome) }
    :arrive => {
      if edit @queue.first() is some(sent) {
        sent.first_late_uid = sent.first_late_uid else @model.next_uid
      }

      @model.arrive()
      _ = @say("S: ", "* {size + 1} EXISTS")
    }
    :reopen => {
      @answer_all(:ok)
      @open()
    }
    :change_validity => {
      @answer_all(:ok)
      line = @say("S: ", "* OK [UIDVALIDITY {@model.validity + 1}]")
      @model.change_validity(line)
    }
    _ if size == 0 => {}
    :expunge(choice) => @remove(choice % size + 1, "* {choice % size + 1} EXPUNGE")
    :vanish(choice) => if @model.is_tied(choice % size + 1) {
      @remove(choice % size + 1, "* VANISHED {@model.mails[choice % size].uid}")
    }
    :fetch(choice, flags, with_uid, with_body) =>
      @fetch(choice % size + 1, flags, with_uid, with_body)
  }
}

fn Server.remove(edit self, position: Int, response: Str) {
  line = @say("S: ", response)
  @model.remove(line, position)
  edit sent = @queue.first() else return
  if sent.numbers()?.is_by_uid != false or sent.met_removal { return }

  sent.met_removal = true
  @model.note(
    line,
    "this removal came during {sent.cause()}, where IMAP forbids one, so the app and the server "
      + "may have meant different messages",
  )
}

fn Server.fetch(edit self, position: Int, flags: Few?, with_uid: Bool, with_body: Bool) {
  line = @wire.size + 1
  mail = copy @model.mails[position - 1]
  var text = "* {position} FETCH (MODSEQ (1)"
  if with_body {
    @say_decoys("S: ", "{text} BODY[]", "", none)
    text = ""
  }

  if flags is some(some_flags) { text.add(" FLAGS {list_of(some_flags)}") }
  if with_uid {
    text.add(" UID {mail.uid}")
    @model.tie(position)
  }

  _ = @say("S: ", "{text})")
  var cause = ""
  if edit @queue.first() is some(sent)
      and sent.numbers() is some(numbers)
      and names(@model, numbers, position) {
    cause = sent.cause()
    explain(edit @model, edit sent, numbers, position)
    if flags is not none { sent.reported.push(mail.id) }
    if with_body and sent.command is :read(_) and not sent.reported.has(mail.id) {
      @model.add(line, position, :asked(:add, [:seen]), cause)
    }
  }

  @model.speak_of(line, position)
  if flags is some(shown) { @model.add(line, position, :shown(shown), cause) }
}

// Whether someone who reads the session can tell that a set takes in this position.
fn names(model: Model, numbers: Numbers, position: Int) -> Bool {
  if numbers.to is none and position == model.mails.size { return true }
  if not numbers.is_by_uid { return numbers.has(position) }
  model.is_tied(position) and numbers.has(model.mails[position - 1].uid)
}

fn explain(edit model: Model, edit sent: Sent, numbers: Numbers, position: Int) {
  if sent.is_explained or numbers.is_by_uid or numbers.to is none { return }
  sent.is_explained = model.explain(sent.title, sent.line, position)
}

fn Server.send(edit self, command: Command) {
  line = @wire.size + 1
  var sent = Sent { line, title: "t{line} ", command }
  if sent.numbers()?.is_by_uid == true { sent.title.add("UID ") }
  rest = match command {
    :store(store) => {
      sent.title.add("STORE")
      item = "{store.verb.sign}FLAGS{if store.is_silent { ".SILENT" } else { "" }}"
      " {store.numbers.text()} {item} {list_of(store.flags)}"
    }
    :read(numbers) => {
      sent.title.add("FETCH")
      " {numbers.text()} BODY[]"
    }
    :search => "UID SEARCH ALL"
    :append(_) => "APPEND Drafts"
  }

  if command is :append(is_announced) {
    go_ahead: Str? = if is_announced { "+ go on" } else { none }
    @say_decoys("C: ", sent.title + rest, if is_announced { "" } else { "+" }, go_ahead)
    _ = @say("C: ", "")
  } else {
    _ = @say("C: ", sent.title + rest)
  }

  @queue.push(sent)
}

fn Server.answer_all(edit self, outcome: Outcome) {
  while not @queue.is_empty() { @answer(outcome) }
}

// Finishes the oldest command.
fn Server.answer(edit self, outcome: Outcome) {
  if outcome != :refused { @respond(copy @queue[0].command) }

  var sent = @queue.remove(0)
  status = match outcome {
    :ok => "OK"
    :refused => "NO"
    :spares(number) => "OK [MODIFIED {number}]"
  }

  line = @say("S: ", "t{sent.line} {status} done")
  if outcome != :refused and copy sent.command is :store(store) {
    accept(edit @model, line, edit sent, store, if outcome is :spares(number) { number } else { 0 })
  }
}

fn Server.respond(edit self, command: Command) {
  size = @model.mails.size
  match command {
    :store(store) => for position in 1..=size {
      if not store.is_silent and names(@model, store.numbers, position) {
        @fetch(position, store.flags, with_uid: false, with_body: false)
      }
    }
    :read(numbers) => for position in 1..=size {
      if numbers.has(if numbers.is_by_uid { @model.mails[position - 1].uid } else { position }) {
        @fetch(position, none, with_uid: numbers.is_by_uid, with_body: true)
      }
    }
    :search => {
      line = @say("S: ", "* SEARCH{@model.mails.reversed().map(mail => " {mail.uid}").join("")}")
      for position in 1..=size {
        @model.tie(position)
        @model.speak_of(line, position)
      }
    }
    :append(_) => {}
  }
}

fn accept(edit model: Model, line: Int, edit sent: Sent, store: Store, spared: Int) {
  is_answered = not sent.reported.is_empty() and (not store.is_silent or sent.met_removal)
  if model.mails.is_empty() or is_answered { return }

  numbers = store.numbers
  effect = Effect.asked(store.verb, store.flags)
  late_uid = sent.first_late_uid else model.next_uid
  mails = model.mails.filter(mail => mail.uid < late_uid)
  last: Int? = if numbers.to is none { mails.last()?.id } else { none }
  if numbers.is_by_uid {
    return model.waiting.push(Waiting {
      entry: Entry { line, position: none, effect, cause: sent.cause() },
      ranges: numbers.ranges(),
      late_uid,
      last,
      has_star: numbers.to is none,
      spared_uid: spared,
      reported: sent.reported,
    })
  }

  for index, mail in mails {
    is_named = numbers.has(index + 1) or last == mail.id
    if is_named and index + 1 != spared and not sent.reported.has(mail.id) {
      explain(edit model, edit sent, numbers, index + 1)
      model.add(line, index + 1, effect, sent.cause())
    }
  }
}

// The file ends with these commands unanswered.
fn Server.hang_up(edit self) {
  for sent in @queue {
    if sent.numbers() is not none {
      @model.note(sent.line, "{sent.title} never finished, so its effect may be missing")
    }
  }
}

fn without_layout(report: Str) -> Text {
  report.lines()
    .filter(line => line != "")
    .map(line => line.words().list().join(" ") + "\n")
    .join("")
}

test "the report agrees with a plain list" (steps: List<Step>, has_labels: Bool, has_crlf: Bool) {
  var server = Server { has_labels, ending: if has_crlf { "\r" } else { "" } }
  server.open()
  for _ in 0..4 { server.take_step(:arrive) }
  for step in steps { server.take_step(step) }
  server.hang_up()

  var session = Session.new()
  for line in server.wire { session.add_line(line) }
  session.finish()
  expect without_layout(render(session.into_folders())) == server.model.report()
}
