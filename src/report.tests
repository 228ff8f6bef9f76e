// Compares whole reports with a model's. A pretend server writes the session as it goes, and tells
// the model what each line means.
import ./model { Effect, Entry, Flag, Model, Verb, Waiting, list_of }
import ./session { Session }

type Small = Int where 1 <= it <= 7
type Few = List<Flag> where it.size <= 2

// A set such as `2,5:3` or `2,4:*`, of positions or of UIDs.
data Numbers { single: Small?, from: Small, to: Small?, is_by_uid: Bool }

data Store { numbers: Numbers, verb: Verb, flags: Few, is_silent: Bool }

type Step =
  | arrive
  | expunge(Small)
  | vanish(Small)
  | fetch(Small, Few, with_uid: Bool, with_body: Bool)
  | store(Store, is_refused: Bool)
  | reopen
  | change_validity

data Sent {
  line: Int,
  title: Text,
  store: Store,
  first_late_uid: Int? = none,  // The first message that arrived while the server worked on it.
  reported: List<Int> = [],
  is_explained: Bool = false,
}

data Server {
  has_labels: Bool,
  ending: Text,
  wire: List<Text> = [],
  model: Model = Model.new("INBOX"),
  queue: List<Sent> = [],
}

const no_end = 4_294_967_295

fn Numbers.text(self) -> Text {
  first = if @single is some(number) { "{number}," } else { "" }
  "{first}{@from}:{if @to is some(number) { "{number}" } else { "*" }}"
}

fn Numbers.ranges(self) -> List<(Int, Int)> {
  to: Int = @to else no_end
  var ranges: List<(Int, Int)> = [(min(@from, to), max(@from, to))]
  if @single is some(number) and not (ranges[0].0 <= number <= ranges[0].1) {
    ranges.push((number, number))
  }

  ranges
}

fn Numbers.has(self, number: Int) -> Bool { @ranges().any(((low, high)) => low <= number <= high) }

fn Sent.cause(self) -> Text { "{@title} on line {@line}" }

// Returns the line's number.
fn Server.say(edit self, label: Str, line: Str) -> Int {
  @wire.push("{if @has_labels { label } else { "" }}{line}{@ending}")
  @wire.size
}

fn Server.open(edit self) {
  _ = @say("C: ", "s SELECT INBOX")
  _ = @say("S: ", "* {@model.mails.size} EXISTS")
  _ = @say("S: ", "* OK [UIDVALIDITY {@model.validity}]")
  _ = @say("S: ", "s OK")
  @model.reopen()
}

fn Server.take_step(edit self, step: Step) {
  size = @model.mails.size
  match step {
    :arrive => {
      @model.arrive()
      _ = @say("S: ", "* {size + 1} EXISTS")
    }
    :reopen => @open()
    :change_validity => {
      line = @say("S: ", "* OK [UIDVALIDITY {@model.validity + 1}]")
      @model.change_validity(line)
    }
    :store(store, is_refused) => {
      @send(store)
      @answer(is_refused)
    }
    _ if size == 0 => {}
    :expunge(choice) => @remove(choice % size + 1, "* {choice % size + 1} EXPUNGE")
    :vanish(choice) => if @model.is_tied(choice % size + 1) {
      @remove(choice % size + 1, "* VANISHED {@model.mails[choice % size].uid}")
    }
    :fetch(choice, flags, with_uid, with_body) =>
      @fetch(choice % size + 1, flags, with_uid, with_body)
  }
}

fn Server.remove(edit self, position: Int, response: Str) {
  line = @say("S: ", response)
  @model.remove(line, position)
}

fn Server.fetch(edit self, position: Int, flags: [Flag], with_uid: Bool, with_body: Bool) {
  line = @wire.size + 1
  mail = copy @model.mails[position - 1]
  var start = "* {position} FETCH ("
  if with_body {
    decoys = ["* 1 EXPUNGE", "S: * OK [UIDVALIDITY 99]", "x STORE 1 FLAGS (no) \{5}"]
    _ = @say("S: ", "{start}BODY[] \{{decoys.sum(decoy => decoy.size + @ending.size + 1)}}")
    for decoy in decoys { _ = @say("S: ", decoy) }
    start = " "
  }

  _ = @say("S: ", "{start}FLAGS {list_of(flags)}{if with_uid { " UID {mail.uid}" } else { "" }})")
  if with_uid { @model.tie(position) }

  var cause = ""
  if edit @queue.first() is some(sent) and names(@model, sent.store.numbers, position) {
    cause = sent.cause()
    explain(edit @model, edit sent, sent.store.numbers, position)
    sent.reported.push(mail.id)
  }

  @model.speak_of(line, position)
  @model.add(line, position, :shown(flags), cause)
}

// Whether someone who reads the session can tell that a set takes in this position.
fn names(model: Model, numbers: Numbers, position: Int) -> Bool {
  if numbers.to is none and position == model.mails.size { return true }
  if not numbers.is_by_uid { return numbers.has(position) }
  model.is_tied(position) and numbers.has(model.mails[position - 1].uid)
}

fn explain(edit model: Model, edit sent: Sent, numbers: Numbers, position: Int) {
  if sent.is_explained or numbers.is_by_uid or numbers.to is none { return }
  sent.is_explained = model.explain(sent.title, sent.line, position)
}

fn Server.send(edit self, store: Store) {
  title = "t{@wire.size + 1} {if store.numbers.is_by_uid { "UID " } else { "" }}STORE"
  item = "{store.verb.sign}FLAGS{if store.is_silent { ".SILENT" } else { "" }}"
  line = @say("C: ", "{title} {store.numbers.text()} {item} {list_of(store.flags)}")
  @queue.push(Sent { line, title, store })
}

// Finishes the oldest command.
fn Server.answer(edit self, is_refused: Bool) {
  store = copy @queue[0].store
  if not is_refused and not store.is_silent {
    for position in 1..=@model.mails.size {
      if names(@model, store.numbers, position) { @fetch(position, store.flags, false, false) }
    }
  }

  var sent = @queue.remove(0)
  line = @say("S: ", "t{sent.line} {if is_refused { "NO" } else { "OK" }}")
  if not is_refused { accept(edit @model, line, edit sent, store) }
}

fn accept(edit model: Model, line: Int, edit sent: Sent, store: Store) {
  if model.mails.is_empty() or (not sent.reported.is_empty() and not store.is_silent) { return }

  numbers = store.numbers
  effect = Effect.asked(store.verb, store.flags)
  late_uid = sent.first_late_uid else model.next_uid
  mails = model.mails.filter(mail => mail.uid < late_uid)
  last: Int? = if numbers.to is none { mails.last()?.id } else { none }
  if numbers.is_by_uid {
    return model.waiting.push(Waiting {
      entry: Entry { line, position: none, effect, cause: sent.cause() },
      uids: List.filled_by(late_uid, uid => Int(uid)).filter(uid => numbers.has(uid)),
      named: numbers.ranges().sum(((low, high)) => high - low + 1),
      ranges: numbers.ranges(),
      last,
      spared: sent.reported,
    })
  }

  for index, mail in mails {
    if (numbers.has(index + 1) or last == mail.id) and not sent.reported.has(mail.id) {
      explain(edit model, edit sent, numbers, index + 1)
      model.add(line, index + 1, effect, sent.cause())
    }
  }
}

fn without_layout(report: Str) -> Text {
  report.lines()
    .filter(line => line != "")
    .map(line => line.words().list().join(" ") + "\n")
    .join("")
}

test "the report agrees with a plain list" (steps: List<Step>, has_labels: Bool, has_crlf: Bool) {
  var server = Server { has_labels, ending: if has_crlf { "\r" } else { "" } }
  server.open()
  for _ in 0..4 { server.take_step(:arrive) }
  for step in steps { server.take_step(step) }

  var session = Session.new()
  for line in server.wire { session.add_line(line) }
  session.finish()
  expect without_layout(render(session.into_folders())) == server.model.report()
}
