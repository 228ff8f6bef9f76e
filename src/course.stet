// Goes back over a mailbox's journal, to find where one message was on each line, and what each
// command's positions meant for it.
import ./journal { Removal, Step }
import ./mailbox { Mailbox }
import ./mentions { Mention }
import ./number_set { NumberSet }
import ./numbers { Position, Uid }
import ./positions { Positions, Serial }

// An unclear VANISHED shows which UID went, but not which serial had it.
pub type Removed = by_serial(Serial) | by_uid(Uid)

// `removed` is the first of the messages whose removal moved it.
pub data Move { line: Int, from: Position, to: Position, removed: Removed }

// This message had the traced one's position until that moved there, on `line`.
pub data Former { serial: Serial, line: Int }

// A position in a command's set, which the message has or once had. `now` is none beyond the count.
pub type Naming = held(Position, Former?) | left(Position, line: Int, now: Serial?)

// A message's time in the mailbox, from its start until the positions are next lost.
pub type Stay {
  serial: Serial,
  pub readonly line: Int,
  pub readonly start: Position,
  pub readonly moves: List<Move> = [],
  pub readonly namings: List<(Int, Naming)> = [],  // Each with the index of its command.
  former: Former? = none,
  removed_on: Int? = none,
}
  // Each move begins where the last one ended, or at the start.
  claim every index, move in @moves {
    move.from == (if index == 0 { @start } else { @moves[index - 1].to }) and move.to <= move.from
  }

// Whether the message is where its start and its moves say, unless it has been removed.
spec fn Stay.is_in_step(self, positions: Positions) -> Bool {
  @removed_on is not none
    or (@position() <= positions.count and positions.at(@position()) == @serial)
}

type Course {
  positions: Positions = Positions.new(),
  serials: [Serial],  // Those with the UID that have yet to arrive, in order.
  stay: Stay? = none,
  ended: List<Stay> = [],
}
  // A stay never passes to another message.
  claim if @stay is some(stay) { stay.is_in_step(@positions) }

pub fn stays_of(mailbox: Mailbox, uid: Uid, mentions: [Mention]) -> List<Stay> {
  // A message gets a new serial after each loss of positions, and the old one keeps its UID.
  var serials = List<Serial>()
  for entry in mailbox.messages.iter() {
    if entry.value.uid == uid { serials.push(entry.key) }
  }

  // A command is judged by the positions that its line leaves.
  var course = Course { serials }, steps: [Step] = mailbox.journal.steps
  for index, mention in mentions {
    done = steps.partition_point(step => step.line <= mention.line)
    course.take_lines(steps[..done])
    steps = steps[done..]
    if not mention.target.is_by_uid { course.judge(index, mention.target.numbers) }
  }

  course.take_lines(steps)
  course.end_stay()
  take course.ended
}

fn Course.take_lines(edit self, steps: [Step]) {
  for same_line in steps.chunks_by(step => step.line) {
    if edit @stay is some(stay) { stay.find_former(same_line, @positions) }
    for step in same_line { @take_step(step) }
  }
}

fn Course.judge(edit self, index: Int, numbers: NumberSet) {
  if edit @stay is some(stay) and stay.naming(numbers, @positions) is some(naming) {
    stay.namings.push((index, naming))
  }
}

fn Course.take_step(edit self, step: Step) {
  match step.change {
    :growth(_) => {
      step.change.apply_to(edit @positions)
      @start_if_arrived(step.line)
    }
    :removal(removal) => {
      if edit @stay is some(stay) { stay.meet(step.line, removal, @positions) }
      step.change.apply_to(edit @positions)
    }
    :loss => {
      @end_stay()
      step.change.apply_to(edit @positions)
    }
  }
}

fn Course.start_if_arrived(edit self, line: Int) {
  serial = @serials.first() else return
  if serial >= @positions.next_serial() { return }

  start = @positions.position_of(serial) else panic("it has only just arrived")
  @serials = @serials[1..]
  @end_stay()
  @stay = Stay { serial, line, start }
}

fn Course.end_stay(edit self) {
  if @stay.take() is some(stay) { @ended.push(stay) }
}

// Where it is now, or where it was when it was removed.
fn Stay.position(self) -> Position { @moves.last()?.to else @start }

// Takes in a removal that `positions` has yet to go through.
fn Stay.meet(edit self, line: Int, removal: Removal, positions: Positions) {
  spec before = (old self).position()
  spec is_present = old @removed_on is none
  claim @serial == old @serial

  // It's taken to be removed just if its position goes.
  claim if is_present {
    (@removed_on is not none) == (removal.first <= before < removal.first + removal.amount)
  } else {
    identical(self, old self)
  }

  // Nothing is kept from before an unclear VANISHED in its gap, and nothing else restarts it.
  claim if @removed_on is none
      and removal.unclear is some(gap)
      and removal.first <= before <= gap.last {
    @line == line and @moves.is_empty() and @namings.is_empty() and @former is none
  } else {
    @line == old @line and @start == old @start and (old @moves).is_prefix_of(@moves)
  }

  if @removed_on is not none { return }

  from = @position()
  to = removal.shift(from) else {
    @removed_on = line
    return
  }

  if from < removal.first { return }

  match removal.unclear {
    // Until now, this serial may have stood for a neighbor.
    some(gap) if from <= gap.last => self = Stay { serial: @serial, line, start: to }
    some(gap) => @moves.push(Move { line, from, to, removed: :by_uid(gap.first_uid) })
    none => {
      removed = Removed.by_serial(positions.serial_at(removal.first))
      @moves.push(Move { line, from, to, removed })
    }
  }
}

// If a line is about to move the message, this looks at who is still in the place where it'll land.
fn Stay.find_former(edit self, same_line: [Step], positions: Positions) {
  if @removed_on is not none { return }

  var to = @position()
  for step in same_line {
    if step.change is :removal(removal) { to = removal.shift(to) else return }
  }

  if to < @position() {
    @former = Former { serial: positions.serial_at(to), line: same_line[0].line }
  }
}

// Finds the message's position in a set, or else the lowest that it has left.
fn Stay.naming(self, numbers: NumberSet, positions: Positions) -> Naming? {
  proved require @is_in_step(positions)
  claim (result is some(:held(_, _)))
    == (@removed_on is none and numbers.first_from(@position()) == @position())
  claim if result is some(:left(left, left_on, _)) {
    if left == @position() {
      @removed_on == left_on
    } else {
      @moves.any(move => move.line == left_on and move.to < left <= move.from)
    }
  }

  claim if result is some(:held(held, _)) {
    held <= positions.count and positions.at(held) == @serial
  }

  claim if result is some(:left(left, _, now)) {
    @position() <= left <= @start
      and (left > @position() or @removed_on is not none)
      and (if left <= positions.count {
        now is some(serial) and serial == positions.at(left)
      } else {
        now is none
      })
  }

  // It has passed through every position from its start down to its own.
  position = try numbers.first_from(@position())
  if position > @start { return none }

  line = if position > @position() {
    @moves[@moves.partition_point(move => move.to >= position)].line
  } else {
    @removed_on else return :held(position, @former)
  }

  :left(
    position,
    line,
    if position <= positions.count { positions.serial_at(position) } else { none },
  )
}
