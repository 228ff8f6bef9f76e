// Remembers each VANISHED whose positions were unclear, since no history shows what it removed.
import sorted { SortedMap }
import ./numbers { Uid }

data Run { last: Uid, line: Int }

pub type Unclear {
  runs: SortedMap<Uid, Run> = SortedMap.new(),  // By first UID. They don't overlap.
}

pub fn Unclear.new() -> Unclear { Unclear {} }

pub fn Unclear.add_uids(edit self, line: Int, first: Uid, last: Uid) {
  _ = @runs.put(first, Run { last, line })
}

// Returns one of the UIDs from `first` to `last` that has vanished, and the line that said so.
pub fn Unclear.find(self, first: Uid, last: Uid) -> (Uid, Int)? {
  entry = try @runs.iter().at_most(last).descending().first()
  if entry.value.last >= first { (max(entry.key, first), entry.value.line) } else { none }
}
