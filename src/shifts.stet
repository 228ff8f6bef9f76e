// Remembers what a position used to mean, to show how an app could have named the wrong message.
import sorted { SortedMap }
import ./numbers { Position }
import ./positions { Serial }

// The server spoke of this message by its position, on this line.
pub data Sighting { line: Int, serial: Serial }

// A position that changed hands at the removal on `line`.
pub data Shift { line: Int, position: Position, before: Sighting?, now: Serial }

data RemovedPosition { line: Int, position: Position }

pub type Shifts {
  sightings: SortedMap<Position, Sighting> = SortedMap.new(),  // The latest of each position.
  // Those that were replaced while a command that may have relied on them was unfinished, in order.
  replaced: Map<Position, List<Sighting>> = Map(),
  // A removal is dropped when a later one shifts all that it did, so both fields rise.
  removals: List<RemovedPosition> = [],
}
  claim @sightings.is_valid()

pub fn Shifts.new() -> Shifts { Shifts {} }

pub fn Shifts.add_sighting(edit self, position: Position, sighting: Sighting, keeps_old: Bool) {
  if @sightings.put(position, sighting) is some(latest) and keeps_old {
    @replaced.get_or_insert(position, []).push(latest)
  }
}

pub fn Shifts.add_removal(edit self, line: Int, position: Position) {
  @removals.truncate(@removals.partition_point(removal => removal.position < position))
  @removals.push(RemovedPosition { line, position })
}

// The last that the app had heard of a position when it sent a command on this line.
fn Shifts.sighting_before(self, position: Position, sent: Int) -> Sighting? {
  latest = try @sightings.get(position)
  if latest.line < sent { return latest }

  earlier = try @replaced.get(position)
  earlier.get(earlier.partition_point(sighting => sighting.line < sent) - 1)
}

fn Shifts.latest_removal(self, position: Position) -> RemovedPosition? {
  @removals.get(@removals.partition_point(removal => removal.position <= position) - 1)
}

// Returns the first position from `low` to `high` that has a surprise for the command on line
// `sent`. A range may be far larger than the session, so this only goes through the sightings.
pub fn Shifts.first_surprise(self, low: Position, high: Position, sent: Int) -> Position? {
  claim if result is some(position) { position <= high }

  first = max(low, (try @removals.first()).position)

  // Every position from this one on has shifted since the command was sent.
  crossed: Position? = @removals.get(@removals.partition_point(removal => removal.line < sent))
    .map(removal => max(first, removal.position))
  for entry in @sightings.iter().at_least(first).at_most(min(high, crossed else high)) {
    if @sighting_before(entry.key, sent) is some(last)
        and @latest_removal(entry.key) is some(removal)
        and removal.line > last.line {
      return entry.key
    }
  }

  if crossed is some(position) and position <= high { position } else { none }
}

// Returns the latest shift of a position, where `now` is, if it came after the command on line
// `sent` named that position, or after the last that the app had heard of it by then.
pub fn Shifts.surprise(self, position: Position, now: Serial, sent: Int) -> Shift? {
  latest = try @latest_removal(position)
  before = if @sighting_before(position, sent) is some(last) and last.serial != now {
    last
  } else {
    none
  }

  if before is none and latest.line < sent { return none }
  Shift { line: latest.line, position, before, now }
}
