// What FETCHes did to each message, or showed of it, while an earlier STORE was unfinished. That
// STORE came first at the server, but only goes into a history at its OK.
import ./flags { Change }
import ./positions { Serial }

// The lines of the latest FETCH that gave a message's flags, and of the latest that set \Seen,
// or 0.
pub data Fetched { shown_by: Int = 0, read_by: Int = 0 }

// What's left to assume of the change that a STORE on line `sent` asked for.
pub fn Fetched.remainder(self, change: Change, sent: Int) -> Change? {
  if @shown_by > sent { return none }
  if @read_by > sent { change.leaving_seen() } else { change }
}

fn Fetched.join(self, other: Fetched) -> Fetched {
  Fetched { shown_by: max(@shown_by, other.shown_by), read_by: max(@read_by, other.read_by) }
}

// All that had been fetched once the response on this line had come.
data Entry { line: Int, fetched: Fetched }

pub type Fetches {
  // A UID STORE is applied long after its OK, so it needs the past as well.
  entries: Map<Serial, List<Entry>> = Map(),
  pub readonly untied: Fetched = Fetched {},  // For all that an unclear VANISHED has untied.
}

pub fn Fetches.new() -> Fetches { Fetches {} }

pub fn Fetches.add(edit self, line: Int, serial: Serial, fetched: Fetched) {
  edit entries = @entries.get_or_insert(serial, [])
  entries.push(Entry { line, fetched: fetched.join(entries.last()?.fetched else Fetched {}) })
}

pub fn Fetches.before(self, line: Int, serial: Serial) -> Fetched {
  entries = @entries.get(serial) else return Fetched {}
  entries.get(entries.partition_point(entry => entry.line < line) - 1)?.fetched else Fetched {}
}

// For a serial that may now stand for another message.
pub fn Fetches.untie(edit self, serial: Serial) {
  if @entries.swap_remove(serial) is some([.., last]) { @untied = @untied.join(last.fetched) }
}
