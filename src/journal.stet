// Each change to a mailbox's positions, so that a trace can go back over them once it knows which
// message has its UID.
import ./numbers { Count, Position, Uid }
import ./positions { Positions }

pub data Step { line: Int, change: PositionChange }

pub type PositionChange = growth(Count) | removal(Removal) | loss

// `amount` positions go, from `first` on.
pub data Removal { first: Position, amount: Count = 1, unclear: Gap? = none }

// An unclear VANISHED of the UIDs from `first_uid` on, which may have been anywhere up to `last`.
pub data Gap { last: Position, first_uid: Uid }

pub type Journal { pub readonly is_kept: Bool, pub readonly steps: List<Step> = [] }

// Only a trace needs the steps, so a report doesn't keep them.
pub fn Journal.new(is_kept: Bool) -> Journal { Journal { is_kept } }

// Changes the positions, and remembers how.
pub fn Journal.apply(edit self, edit positions: Positions, line: Int, change: PositionChange) {
  change.apply_to(edit positions)
  if not @is_kept { return }

  // An EXISTS that's held over can take effect after a later line's validity number, and nothing is
  // traced back across that.
  @steps.push(Step { line: max(line, @steps.last()?.line else line), change })
}

pub fn PositionChange.apply_to(self, edit positions: Positions) {
  match self {
    :growth(count) => positions.grow_to(count)
    :removal(removal) => positions.remove(removal.first, removal.amount)
    :loss => positions.remove(1, positions.count)
  }
}

// Where the message that was at a position is afterward, unless it's one of those that go.
pub fn Removal.shift(self, position: Position) -> Position? {
  if position < @first { return position }
  if position < @first + @amount { none } else { position - @amount }
}
