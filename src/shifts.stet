// Remembers what a position used to mean, to show how an app could have named the wrong message.
import ./numbers { Position }
import ./positions { Serial }

// The server spoke of this message by its position, on this line.
pub data Sighting { line: Int, serial: Serial }

// A position that changed hands at the removal on `line`.
pub data Shift { line: Int, position: Position, before: Sighting?, now: Serial }

data Removal { line: Int, position: Position }

pub type Shifts {
  sightings: Map<Position, Sighting> = Map(),  // The latest of each position.
  // Those that were replaced while a command that may have relied on them was unfinished, in order.
  replaced: Map<Position, List<Sighting>> = Map(),
  // A removal is dropped when a later one shifts all that it did, so both fields rise.
  removals: List<Removal> = [],
}

pub fn Shifts.new() -> Shifts { Shifts {} }

pub fn Shifts.add_sighting(edit self, position: Position, sighting: Sighting, keeps_old: Bool) {
  if keeps_old and @sightings.get(position) is some(latest) {
    @replaced.get_or_insert(position, []).push(latest)
  }

  @sightings[position] = sighting
}

pub fn Shifts.add_removal(edit self, line: Int, position: Position) {
  @removals.truncate(@removals.partition_point(removal => removal.position < position))
  @removals.push(Removal { line, position })
}

// The last that the app had heard of a position when it sent a command on this line.
fn Shifts.sighting_before(self, position: Position, sent: Int) -> Sighting? {
  latest = try @sightings.get(position)
  if latest.line < sent { return latest }

  earlier = try @replaced.get(position)
  earlier.get(earlier.partition_point(sighting => sighting.line < sent) - 1)
}

// Returns the latest shift of a position, where `now` is, if it came after the command on line
// `sent` named that position, or after the last that the app had heard of it by then.
pub fn Shifts.surprise(self, position: Position, now: Serial, sent: Int) -> Shift? {
  latest = try @removals.get(@removals.partition_point(removal => removal.position <= position) - 1)
  before = if @sighting_before(position, sent) is some(last) and last.serial != now {
    last
  } else {
    none
  }

  if before is none and latest.line < sent { return none }
  Shift { line: latest.line, position, before, now }
}
