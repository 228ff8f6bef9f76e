// Writes out each mailbox as the session left it, and the history of each message.
import printf
import ./flags { FlagSet, Flags }
import ./folder { Folder }
import ./history { Action, Cause, Event, Message }
import ./mailbox { Mailbox }
import ./note { Note }
import ./positions { Serial }
import ./shifts { Shift }

pub fn render(folders: [Folder]) -> Text {
  var out = ""
  for folder in folders {
    add_heading(edit out, "{title_of(folder, folder.mailbox)}: {size_of(folder.mailbox)}")
    add_positions(edit out, folder.mailbox)
    add_past(edit out, folder.mailbox, "")
    for earlier in reverse folder.forgotten {
      suffix = "{validity_of(earlier.mailbox)}, whose UIDs were forgotten on line {earlier.line}"
      add_past(edit out, earlier.mailbox, suffix)
    }
  }

  out
}

pub fn add_heading(edit out: Text, heading: Str) {
  if not out.is_empty() { out.push('\n') }
  out.add("{heading}\n")
}

// Keeps a session from sending escape sequences to the reader's terminal.
pub fn printable(bytes: [u8]) -> Text { printf.replace_control_chars(bytes.utf8_lossy()) }

pub fn title_of(folder: Folder, mailbox: Mailbox) -> Text {
  name = if folder.name is some(bytes) { " {printable(bytes)}" } else { "" }
  "Mailbox{name}{validity_of(mailbox)}"
}

fn validity_of(mailbox: Mailbox) -> Text {
  if mailbox.validity is some(number) { ", UIDVALIDITY {number}" } else { "" }
}

fn size_of(mailbox: Mailbox) -> Text {
  if not mailbox.is_count_known and mailbox.count() == 0 { return "size unknown" }

  size = mailbox.count().with_noun("message", "messages")
  if mailbox.is_count_known { size } else { "at least {size}" }
}

fn add_positions(edit out: Text, mailbox: Mailbox) {
  if mailbox.count() == 0 { return }

  add_row(edit out, "Position", "Message", "Flags")
  var next = 1
  for entry in mailbox.messages.iter() {
    position = mailbox.positions.position_of(entry.key) else continue
    add_unseen_rows(edit out, next, position - 1)
    add_row(edit out, "{position}", label(mailbox, entry.key), flags_text(entry.value.flags()))
    next = position + 1
  }

  add_unseen_rows(edit out, next, mailbox.count())
}

fn add_unseen_rows(edit out: Text, first: Int, last: Int) {
  if first > last { return }
  add_row(edit out, if first == last { "{first}" } else { "{first}-{last}" }, "unknown", "unknown")
}

fn add_row(edit out: Text, position: Str, message: Str, flags: Str) {
  out.add("  {position.pad_end(9)} {message.pad_end(14)} {flags}\n")
}

fn add_past(edit out: Text, mailbox: Mailbox, suffix: Str) {
  if not mailbox.messages.is_empty() or not mailbox.untracked.is_empty() {
    add_heading(edit out, "History{suffix}")
  }

  lost = ", position no longer known"
  for entry in mailbox.messages.iter() {
    if entry.value.uid is some(uid) and mailbox.by_uid.get(uid) != entry.key {
      continue  // It was found again under a later serial, which has its history.
    }

    is_lost = entry.value.removal() is none and mailbox.positions.position_of(entry.key) is none
    out.add("  {label(mailbox, entry.key)}{if is_lost { lost } else { "" }}\n")
    add_history(edit out, entry.value.history)
  }

  for (serial, message) in mailbox.untracked {
    out.add("  #{serial}{lost}\n")
    add_history(edit out, message.history)
  }

  add_notes(edit out, mailbox, mailbox.notes, "Notes{suffix}")
}

pub fn add_notes(edit out: Text, mailbox: Mailbox, notes: [Note], heading: Str) {
  if not notes.is_empty() { add_heading(edit out, heading) }
  for note in notes.sorted_by(each => each.line) {
    out.add("  line {note.line}: {note_text(mailbox, note)}\n")
  }
}

fn add_history(edit out: Text, history: [Event]) {
  if history.is_empty() { out.add("    no flags seen\n") }
  each_history_line(history, (_, text) => out.add("    {text}\n"))
}

// Passes on each line's number and text. Leaves out a report that only repeats the flags, since an
// app may ask for them again and again.
pub fn each_history_line(history: [Event], handle: fn(Int, Str)) {
  var before = Flags {}
  for event in history {
    var after = before
    event.apply_to(edit after)
    if event.action is :reported(_) and event.cause is none and after.is_same_as(before) {
      continue
    }

    var text = "{place_of(event)}: {action_text(event.action, before, after)}"
    if event.cause is some(cause) {
      link = if event.action is :reported(_) { "in answer to" } else { "assumed from" }
      text.add(", {link} {cause_text(cause)}")
    }

    handle(event.line, text)
    before = after
  }
}

fn action_text(action: Action, before: Flags, after: Flags) -> Text {
  if action is :removed { return "removed" }

  change = if before.is_complete {
    signed("+", after.set.without(before.set)) + signed("-", before.set.without(after.set))
  } else if action is :assumed(:add(set)) {
    signed("+", set)
  } else if action is :assumed(:remove(set)) {
    signed("-", set)
  } else {
    ""
  }

  flags_text(after) + change
}

pub fn cause_text(cause: Cause) -> Text { "{printable(cause.title)} on line {cause.line}" }

fn place_of(event: Event) -> Text {
  if event.position is some(position) {
    "line {event.line}, position {position}"
  } else {
    "line {event.line}"
  }
}

fn signed(sign: Str, flags: FlagSet) -> Text {
  printable(flags.names.map(name => " {sign}{name}").join(""))
}

fn flags_text(flags: Flags) -> Text {
  names = printable(flags.set.names.join(" "))
  if flags.is_complete {
    "({names})"
  } else if names.is_empty() {
    "unknown"
  } else {
    "({names} ...)"
  }
}

pub fn label(mailbox: Mailbox, serial: Serial) -> Text {
  if mailbox.messages.get(serial)?.uid is some(uid) { "UID {uid}" } else { "#{serial}" }
}

// A UID that was learned after an unclear VANISHED may not be that of the message on this line.
pub fn label_on(mailbox: Mailbox, serial: Serial, line: Int) -> Text {
  if mailbox.is_blurred(serial, line) { "#{serial}" } else { label(mailbox, serial) }
}

fn note_text(mailbox: Mailbox, note: Note) -> Text {
  match note.remark {
    :count_fell(from, to) =>
      "the count fell from {from} to {to} with no removal, so earlier positions no longer apply"
    :shifted(cause, shift) => shift_text(mailbox, cause, shift)
    :vanished_among(first_uid, amount, from, to) => {
      uids = if amount == 1 {
        "UID {first_uid}"
      } else {
        "UIDs {first_uid}-{first_uid + amount - 1}"
      }

      "{uids} vanished from somewhere in positions {from}-{to}"
    }
    :still_placed(uid, position) =>
      "UID {uid} is said to have vanished earlier, but still has position {position}"
    :unknown_targets(cause) =>
      "{cause_text(cause)} may also have changed messages that the session doesn't identify"
    :unknown_removals(cause) =>
      "{cause_text(cause)} may also have removed messages whose flags the session doesn't show"
    :unfinished(cause) => "{printable(cause.title)} never finished, so its effect may be missing"
    :unseen_select => "this answers a SELECT that isn't shown, so earlier positions no longer apply"
    :removal_during(cause) =>
      "this removal came during {cause_text(cause)}, where IMAP forbids one, so the app and the "
        + "server may have meant different messages"
  }
}

fn shift_text(mailbox: Mailbox, cause: Cause, shift: Shift) -> Text {
  var text = "{printable(cause.title)} named position {shift.position}"
  if shift.before is some(before) {
    text.add(
      ", which had been {label_on(mailbox, before.serial, before.line)} on line {before.line}"
    )
  }

  text.add(".\n    The removal on line {shift.line}")
  if shift.line > cause.line { text.add(", which arrived after the command was sent,") }
  text + " had made it {label_on(mailbox, shift.now, shift.line)}."
}
