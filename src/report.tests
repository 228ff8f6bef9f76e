// Compares whole reports with a model: a plain list of messages that writes the session as it goes.
import ./session { Session }

type Flag = a | b | c

type Step =
  | arrive
  | expunge(u8)
  | vanish(u8)
  | fetch(u8, Flag, with_uid: Bool, with_body: Bool)
  | store(u8, Flag, by_uid: Bool)
  | reopen
  | change_validity

// `uid` is the server's, and `is_tied` says whether the session has shown it at this position.
data Mail { serial: Int, uid: Int, is_tied: Bool = false }

// What the report should say about a message.
data Record {
  uid: Int? = none,
  flags: Text = "unknown",
  lines: List<Text> = [],
  is_removed: Bool = false,
}

data Model {
  has_labels: Bool,
  ending: Text,
  wire: List<Text> = [],
  validity: Int = 1,
  mails: List<Mail> = [],
  serials: Int = 0,
  records: Map<Int, Record> = Map(),
  forgotten: Text = "",
}

fn Model.say(edit self, label: Str, line: Str) {
  @wire.push("{if @has_labels { label } else { "" }}{line}{@ending}")
}

fn Model.open(edit self) {
  @say("C: ", "s SELECT INBOX")
  @say("S: ", "* {@mails.size} EXISTS")
  @say("S: ", "* OK [UIDVALIDITY {@validity}]")
  @say("S: ", "s OK")
  @renumber()
}

fn Model.renumber(edit self) {
  for edit mail in @mails {
    @serials += 1
    mail = Mail { serial: @serials, uid: mail.uid }
  }
}

fn Model.record_at(edit self, index: Int) -> edit Record {
  @records.get_or_insert(@mails[index].serial, Record {})
}

fn Model.tie(edit self, index: Int) {
  mail = copy @mails[index]
  if mail.is_tied { return }

  var record = @records.swap_remove(mail.serial) else Record {}
  for serial in @records.keys() {
    if @records[serial].uid != mail.uid { continue }
    earlier = @records.swap_remove(serial) else panic("it's a key")
    record.lines = earlier.lines + record.lines
    if record.flags == "unknown" { record.flags = earlier.flags }
  }

  @records[mail.serial] = Record { ..record, uid: mail.uid }
  @mails[index].is_tied = true
}

fn Model.remove(edit self, index: Int, response: Str) {
  @say("S: ", response)
  line = "line {@wire.size}, position {index + 1}: removed"
  @record_at(index).lines.push(line)
  @record_at(index).is_removed = true
  @mails.remove(index)
}

// Each change has a flag of its own, so that the report never leaves one out as a repeat.
fn Model.set_flags(edit self, index: Int, place: Str, flags: Str) {
  @record_at(index).lines.push("{place}: {flags}")
  @record_at(index).flags = flags
}

fn Model.take_step(edit self, step: Step) {
  size = @mails.size
  match step {
    :arrive => {
      @serials += 1
      @mails.push(Mail { serial: @serials, uid: 10 * @serials })
      @say("S: ", "* {size + 1} EXISTS")
    }
    :reopen => @open()
    :change_validity => {
      @say("S: ", "* OK [UIDVALIDITY {@validity + 1}]")
      heading = "History, UIDVALIDITY {@validity}, whose UIDs were forgotten on line {@wire.size}"
      @forgotten = @histories(heading) + @forgotten
      @validity += 1
      @records.clear()
      @serials = 0
      @renumber()
      for edit mail in @mails { mail.uid = 10 * mail.serial }
    }
    _ if size == 0 => {}
    :expunge(choice) => @remove(Int(choice) % size, "* {Int(choice) % size + 1} EXPUNGE")
    :vanish(choice) => if @mails[Int(choice) % size].is_tied {
      @remove(Int(choice) % size, "* VANISHED {@mails[Int(choice) % size].uid}")
    }
    :fetch(choice, flag, with_uid, with_body) =>
      @fetch(Int(choice) % size, flag, with_uid, with_body)
    :store(choice, flag, by_uid) => @store(Int(choice) % size, flag, by_uid)
  }
}

fn Model.fetch(edit self, index: Int, flag: Flag, with_uid: Bool, with_body: Bool) {
  line = @wire.size + 1
  flags = "({flag.name}{line})"
  var start = "* {index + 1} FETCH ("
  if with_body {
    decoys = ["* 1 EXPUNGE", "S: * OK [UIDVALIDITY 99]", "x STORE 1 FLAGS (no) \{5}"]
    @say("S: ", "{start}BODY[] \{{decoys.sum(decoy => decoy.size + @ending.size + 1)}}")
    for decoy in decoys { @say("S: ", decoy) }
    start = " "
  }

  @say("S: ", "{start}FLAGS {flags}{if with_uid { " UID {@mails[index].uid}" } else { "" }})")
  if with_uid { @tie(index) }
  @set_flags(index, "line {line}, position {index + 1}", flags)
}

fn Model.store(edit self, index: Int, flag: Flag, by_uid: Bool) {
  if by_uid and not @mails[index].is_tied { return }

  flags = "({flag.name}{@wire.size + 1})"
  command = if by_uid { "UID STORE {@mails[index].uid}" } else { "STORE {index + 1}" }
  @say("C: ", "t {command} FLAGS.SILENT {flags}")
  @say("S: ", "t OK")
  @set_flags(index, "line {@wire.size}{if by_uid { "" } else { ", position {index + 1}" }}", flags)
}

fn Model.label(self, serial: Int) -> Text {
  if @records[serial].uid is some(uid) { "UID {uid}" } else { "#{serial}" }
}

fn Model.histories(self, heading: Str) -> Text {
  if @records.is_empty() { return "" }

  var text = "{heading}\n"
  for serial in @records.keys().sorted() {
    is_lost = not @records[serial].is_removed and not @mails.any(mail => mail.serial == serial)
    text.add("{@label(serial)}{if is_lost { ", position no longer known" } else { "" }}\n")
    for line in @records[serial].lines { text.add("{line}\n") }
  }

  text
}

fn Model.expected(self) -> Text {
  var text =
    "Mailbox INBOX, UIDVALIDITY {@validity}: {@mails.size.with_noun("message", "messages")}\n"
  for index, mail in @mails {
    if @records.get(mail.serial) is some(record) {
      text.add("{index + 1} {@label(mail.serial)} {record.flags}\n")
    }
  }

  text + @histories("History") + @forgotten
}

// Drops the notes, the layout, the rows that say nothing, and what follows each list of flags.
fn essentials(report: Str) -> Text {
  var text = ""
  for section in report.split_text("\n\n") {
    if section.starts_with("Notes") { continue }
    for line in section.lines() {
      words = line[..(line.find(')') else line.size - 1) + 1].words().list().join(" ")
      if not words.starts_with("Position") and not words.ends_with("unknown unknown") {
        text.add("{words}\n")
      }
    }
  }

  text
}

test "the report agrees with a plain list" (steps: List<Step>, has_labels: Bool, has_crlf: Bool) {
  var model = Model { has_labels, ending: if has_crlf { "\r" } else { "" } }
  model.open()
  for _ in 0..4 { model.take_step(:arrive) }
  for step in steps { model.take_step(step) }

  var session = Session.new()
  for line in model.wire { session.add_line(line) }
  session.finish()
  expect essentials(render(session.into_folders())) == model.expected()
}
