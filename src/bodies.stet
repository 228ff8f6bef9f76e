// Finds the oldest command that still wants a message's body, without going through them all.
// Commands are known by their turns, which count up as they're sent.
import ./command { Target }
import ./number_set { Range }
import ./numbers { Position, Uid, max_number }
import ./positions { Serial }

// The message that a body is of, by each name that a command could have used.
pub data Subject { serial: Serial, position: Position, uid: Uid?, may_be_last: Bool }

// Block 1 has every number, and block n's halves are 2n and 2n + 1. So a range is made of a few
// blocks, and a number is in a few.
type Key = positions(block: Int) | uids(block: Int) | last

pub type Bodies {
  askers: Map<Key, List<Int>> = Map(),  // Their turns, in order.
  served: Set<(Int, Serial)> = Set(),
  // How many of a key's askers are known to want no more of a message.
  passed: Map<(Key, Serial), Int> = Map(),
  // A `*` is just one message, and those before this turn have had theirs.
  next_star: Int = 0,
}

pub fn Bodies.new() -> Bodies { Bodies {} }

pub fn Bodies.ask(edit self, turn: Int, target: Target) {
  if target.numbers.has_last { @askers.get_or_insert(:last, []).push(turn) }
  for block in target.numbers.ranges.flat_map(blocks_of) {
    key: Key = if target.is_by_uid { :uids(block) } else { :positions(block) }
    @askers.get_or_insert(key, []).push(turn)
  }
}

// Gives a body to one turn, if its target has that message's number and it hasn't had one.
pub fn Bodies.offer(edit self, subject: Subject, turn: Int, target: Target) -> Bool {
  number = if target.is_by_uid { subject.uid else return false } else { subject.position }
  target.numbers.has(number) and @served.add((turn, subject.serial))
}

// Gives a body to the first turn in `from..end` that wants it, and returns that turn.
pub fn Bodies.serve(edit self, subject: Subject, from: Int, end: Int) -> Int? {
  var keys = blocks_around(subject.position).map(block => Key.positions(block))
  if subject.uid is some(uid) {
    keys.append(blocks_around(uid).map(block => Key.uids(block)))
  }

  var turn = end
  for key in keys {
    turn = min(turn, @first_wanting(key, subject.serial, from) else end)
  }

  if subject.may_be_last
      and @first_wanting(:last, subject.serial, max(from, @next_star)) is some(star)
      and star < turn {
    turn = star
    @next_star = star + 1
  }

  if turn == end { return none }

  @served.add((turn, subject.serial))
  turn
}

// For when serials begin again. Returns the turns that have had a body.
pub fn Bodies.forget_messages(edit self) -> List<Int> {
  @passed = Map()
  replace(edit @served, Set()).map(((turn, _)) => turn)
}

fn Bodies.first_wanting(edit self, key: Key, serial: Serial, from: Int) -> Int? {
  turns = try @askers.get(key)
  start = max(turns.partition_point(turn => turn < from), @passed.get((key, serial)) else 0)
  var at = start
  while at < turns.size and @served.has((turns[at], serial)) { at += 1 }
  if at > start { @passed[(key, serial)] = at }
  turns.get(at)
}

// The block that has just this number.
fn smallest_block(number: Position) -> Int { max_number + 1 + number }

fn blocks_around(number: Position) -> List<Int> {
  List.filled_by(33, level => smallest_block(number) >> level)
}

fn blocks_of(range: Range) -> List<Int> {
  var blocks = List<Int>(), low = smallest_block(range.low), end = smallest_block(range.high) + 1
  while low < end {
    if low % 2 == 1 { blocks.push(low) }
    if end % 2 == 1 { blocks.push(end - 1) }
    low = (low + 1) / 2
    end /= 2
  }

  blocks
}

test "a range's blocks have each of its numbers once, and no others" (
  range: Range,
  drawn: Position,
) {
  for near in [drawn, range.low - 1, range.low, range.high, range.high + 1] {
    number = Position.of(near) else continue
    expect blocks_around(number).count(block => blocks_of(range).has(block))
      == Int(range.low <= number <= range.high)
  }
}
