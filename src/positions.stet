// Says which message is at each position.
//
// Messages get serial numbers in the order that they arrive, so a mailbox is the first `count`
// serials that haven't been removed. Those are kept as a tree of runs, which takes no memory for
// a message until one near it is removed, and no work for each position that a removal shifts.
import ./numbers { Count, Position }

pub const serial_limit = 1 << 62

// A message's place in the order of arrival. It never changes, and is never used again.
pub type Serial = Int where 1 <= it <= serial_limit

pub type Positions { pub readonly count: Count, tree: Tree }
  claim is_valid(@tree) and @count < size(@tree)
  // Messages stay in their order of arrival, so no message is at two positions.
  claim every i in 0..size(@tree) {
    every j in i + 1..size(@tree) { item(@tree, i) < item(@tree, j) }
  }

pub fn Positions.new() -> Positions {
  claim result.count == 0

  Positions { count: 0, tree: :run(1, serial_limit) }
}

// The serial at a position, for claims.
pub spec fn Positions.at(self, position: Int) -> Int { item(@tree, position - 1) }

// Whether a message has a position, for claims.
pub spec fn Positions.has(self, serial: Int) -> Bool {
  any position in 1..=@count { @at(position) == serial }
}

// The serial that the next message to arrive will get, for claims.
pub spec fn Positions.next(self) -> Int { @at(@count + 1) }

pub fn Positions.serial_at(self, position: Position) -> Serial {
  require position <= @count
  claim result == @at(position)

  find(@tree, position - 1)
}

// The serial that the next message to arrive will get.
pub fn Positions.next_serial(self) -> Serial { find(@tree, @count) }

// The serial that follows the first `count` messages, even if there aren't that many yet.
pub fn Positions.serial_after(self, count: Count) -> Serial {
  claim result == @at(count + 1)

  if count >= size(@tree) { panic("a session can't use up 2^62 serials") }
  find(@tree, count)
}

// Returns none if the message has been removed, or hasn't arrived.
pub fn Positions.position_of(self, serial: Serial) -> Position? {
  claim if result is some(position) { position <= @count and @at(position) == serial }
  claim if result is none {
    every position in 1..=@count { @at(position) != serial }
  }

  var low = 0, high: Int = @count
  while low < high {
    invariant 0 <= low <= high <= @count
    invariant every i in 0..@count { low <= i < high or item(@tree, i) != serial }

    middle = low + (high - low) / 2
    found = find(@tree, middle)
    if found == serial { return middle + 1 }
    if found < serial { low = middle + 1 } else { high = middle }
  }

  none
}

// Counts the messages that arrived before this one, which may itself have been removed.
pub fn Positions.count_before(self, serial: Serial) -> Count {
  claim result <= @count
  claim every position in 1..=@count { (position <= result) == (@at(position) < serial) }

  var low = 0, high: Int = @count
  while low < high {
    // The answer stays between `low` and `high`.
    invariant (every i in 0..low { item(@tree, i) < serial })
      and every i in high..@count { item(@tree, i) >= serial }

    middle = low + (high - low) / 2
    if find(@tree, middle) < serial { low = middle + 1 } else { high = middle }
  }

  low
}

// Adds new messages at the end.
pub fn Positions.grow_to(edit self, count: Count) {
  require count >= @count
  claim @count == count
  claim every position in 1..=old @count { @at(position) == (old self).at(position) }
  claim every position in old @count + 1..=@count + 1 { @at(position) >= (old self).next() }
  claim every serial: Serial {
    if (old self).has(serial) { @has(serial) }
  }

  if count >= size(@tree) { panic("a session can't use up 2^62 serials") }
  @count = count
}

// Removes `amount` messages, starting with the one at `first`.
pub fn Positions.remove(edit self, first: Position, amount: Count) {
  require first - 1 + amount <= @count
  claim @count == old @count - amount
  claim every position in 1..=@count {
    @at(position) == (old self).at(if position < first { position } else { position + amount })
  }

  claim @next() == (old self).next()
  claim every position in 1..=old @count {
    first <= position < first + amount or @has((old self).at(position))
  }

  cut(edit @tree, first - 1, first - 1 + amount)
  @count -= amount
  prove every position in first + amount..=old @count {
    @at(position - amount) == (old self).at(position)
  }
}

// A run goes from its first serial up to, but not including, its second. A fork holds its size.
type Tree = run(Serial, Serial) | fork(Int, Tree, Tree)

fn size(tree: Tree) -> Int {
  match tree {
    :run(first, end) => end - first
    :fork(total, _, _) => total
  }
}

spec fn is_valid(tree: Tree) -> Bool {
  claim if result { size(tree) >= 0 }

  match tree {
    :run(first, end) => first <= end
    :fork(total, left, right) =>
      total == size(left) + size(right) and is_valid(left) and is_valid(right)
  }
}

spec fn item(tree: Tree, index: Int) -> Int {
  match tree {
    :run(first, _) => first + index
    :fork(_, left, right) => if index < size(left) {
      item(left, index)
    } else {
      item(right, index - size(left))
    }
  }
}

fn find(tree: Tree, index: Int) -> Serial {
  proved require is_valid(tree) and 0 <= index < size(tree)
  claim result == item(tree, index)

  match tree {
    :run(first, _) => first + index
    :fork(_, left, right) => if index < size(left) {
      find(left, index)
    } else {
      find(right, index - size(left))
    }
  }
}

// Removes the items at `from..to`. A run is only ever split in half, so the tree can't be more
// than 62 levels deep, and needs no balancing.
fn cut(edit tree: Tree, from: Int, to: Int) {
  proved require is_valid(tree) and 0 <= from <= to <= size(tree)
  claim is_valid(tree) and size(tree) == size(old tree) - (to - from)
  claim every i in 0..size(tree) {
    item(tree, i) == item(old tree, if i < from { i } else { i + (to - from) })
  }

  if from == to { return }
  if to - from == size(tree) {
    tree = :run(1, 1)
    return
  }

  if tree is :run(first, end) {
    middle = first + (end - first) / 2
    tree = :fork(end - first, :run(first, middle), :run(middle, end))
  }

  :fork(total, left, right) = edit tree else panic("a run has just been split")
  left_size = size(left)
  cut(edit left, min(from, left_size), min(to, left_size))
  cut(edit right, max(from - left_size, 0), max(to - left_size, 0))
  total -= to - from
}
