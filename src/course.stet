// Goes back over a mailbox's journal, to find where one message was on each line.
import ./journal { Removal, Step }
import ./mailbox { Mailbox }
import ./numbers { Position, Uid }
import ./positions { Positions, Serial }

// An unclear VANISHED shows which UID went, but not which serial had it.
pub type Removed = by_serial(Serial) | by_uid(Uid)

// `removed` is the first of the messages whose removal moved it.
pub data Move { line: Int, from: Position, to: Position, removed: Removed }

// A message's time in the mailbox, from its start until the positions are next lost.
pub type Stay {
  serial: Serial,
  pub readonly line: Int,
  pub readonly start: Position,
  pub readonly moves: List<Move> = [],
  removed_on: Int? = none,
}

type Course {
  positions: Positions = Positions.new(),
  serials: [Serial],  // Those with the UID that have yet to arrive, in order.
  stay: Stay? = none,
  ended: List<Stay> = [],
}

pub fn stays_of(mailbox: Mailbox, uid: Uid) -> List<Stay> {
  // A message gets a new serial after each loss of positions, and the old one keeps its UID.
  var serials = List<Serial>()
  for entry in mailbox.messages.iter() {
    if entry.value.uid == uid { serials.push(entry.key) }
  }

  var course = Course { serials }
  for step in mailbox.journal.steps { course.take_step(step) }
  course.end_stay()
  take course.ended
}

fn Course.take_step(edit self, step: Step) {
  match step.change {
    :growth(_) => {
      step.change.apply_to(edit @positions)
      @start_if_arrived(step.line)
    }
    :removal(removal) => {
      if edit @stay is some(stay) { stay.meet(step.line, removal, @positions) }
      step.change.apply_to(edit @positions)
    }
    :loss => {
      @end_stay()
      step.change.apply_to(edit @positions)
    }
  }
}

fn Course.start_if_arrived(edit self, line: Int) {
  serial = @serials.first() else return
  if serial >= @positions.next_serial() { return }

  start = @positions.position_of(serial) else panic("it has only just arrived")
  @serials = @serials[1..]
  @end_stay()
  @stay = Stay { serial, line, start }
}

fn Course.end_stay(edit self) {
  if @stay.take() is some(stay) { @ended.push(stay) }
}

// Where it is now, or where it was when it was removed.
fn Stay.position(self) -> Position { @moves.last()?.to else @start }

// Takes in a removal that `positions` has yet to go through.
fn Stay.meet(edit self, line: Int, removal: Removal, positions: Positions) {
  if @removed_on is not none { return }

  from = @position()
  to = removal.shift(from) else {
    @removed_on = line
    return
  }

  if from < removal.first { return }

  match removal.unclear {
    // Until now, this serial may have stood for a neighbor.
    some(gap) if from <= gap.last => self = Stay { serial: @serial, line, start: to }
    some(gap) => @moves.push(Move { line, from, to, removed: :by_uid(gap.first_uid) })
    none => {
      removed = Removed.by_serial(positions.serial_at(removal.first))
      @moves.push(Move { line, from, to, removed })
    }
  }
}
