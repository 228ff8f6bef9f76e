// Remembers what a position used to mean, to show how an app could have named the wrong message.
import ./numbers { Position }
import ./positions { Serial }

// The server spoke of this message by its position, on this line.
pub data Sighting { line: Int, serial: Serial }

// A position that changed hands at the removal on `line`.
pub data Shift { line: Int, position: Position, before: Sighting?, now: Serial }

data Removal { line: Int, position: Position }

pub type Shifts {
  sightings: Map<Position, Sighting> = Map(),
  // A removal is dropped when a later one shifts all that it did, so both fields rise.
  removals: List<Removal> = [],
}

pub fn Shifts.new() -> Shifts { Shifts {} }

pub fn Shifts.add_sighting(edit self, position: Position, sighting: Sighting) {
  @sightings[position] = sighting
}

pub fn Shifts.add_removal(edit self, line: Int, position: Position) {
  @removals.truncate(@removals.partition_point(removal => removal.position < position))
  @removals.push(Removal { line, position })
}

// Returns the latest shift of a position, where `now` is, if it came after the server last spoke of
// that position, or after the command on line `sent` named it.
pub fn Shifts.surprise(self, position: Position, now: Serial, sent: Int) -> Shift? {
  latest = try @removals.get(@removals.partition_point(removal => removal.position <= position) - 1)
  before = if @sightings.get(position) is some(last) and last.serial != now { last } else { none }
  if before is none and latest.line < sent { return none }
  Shift { line: latest.line, position, before, now }
}
