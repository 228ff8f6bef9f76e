// Remembers each VANISHED whose positions were unclear, since no history shows what it removed.
import sorted { SortedMap }
import ./numbers { Uid }
import ./positions { Serial }

data Run { last: Uid, line: Int }

// From this line on, each of these serials may stand for a neighbor of the message that had it.
data Blur { line: Int, low: Serial, high: Serial }

pub type Unclear {
  runs: SortedMap<Uid, Run> = SortedMap.new(),  // By first UID. They don't overlap.
  blurs: List<Blur> = [],                       // In order of line.
  pub readonly last_line: Int = 0,
}

pub fn Unclear.new() -> Unclear { Unclear {} }

pub fn Unclear.add_uids(edit self, line: Int, first: Uid, last: Uid) {
  _ = @runs.put(first, Run { last, line })
  @last_line = line
}

// Returns one of the UIDs from `first` to `last` that has vanished, and the line that said so.
pub fn Unclear.find(self, first: Uid, last: Uid) -> (Uid, Int)? {
  entry = try @runs.iter().at_most(last).descending().first()
  if entry.value.last >= first { (max(entry.key, first), entry.value.line) } else { none }
}

pub fn Unclear.add_blur(edit self, line: Int, low: Serial, high: Serial) {
  @blurs.push(Blur { line, low, high })
}

// Whether a serial was blurred between two lines, not counting either of them.
pub fn Unclear.has_blur(self, serial: Serial, after: Int, until: Int) -> Bool {
  @blurs[@blurs.partition_point(blur => blur.line <= after)..].any(
    blur => blur.line < until and blur.low <= serial <= blur.high
  )
}

// Whether one VANISHED since a line has blurred both of these serials.
pub fn Unclear.has_blur_over(self, low: Int, high: Int, after: Int) -> Bool {
  @blurs[@blurs.partition_point(blur => blur.line <= after)..].any(
    blur => blur.low <= low and high <= blur.high
  )
}
