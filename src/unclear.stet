// Remembers each VANISHED whose positions were unclear, since no history shows what it removed.
import sorted { SortedMap }
import ./numbers { Uid }
import ./positions { Serial }

data VanishedUids { last: Uid, line: Int }

// From this line on, each of these serials may stand for a neighbor of the message that had it.
data Blur { line: Int, low: Serial, high: Serial }

pub type Unclear {
  vanished: SortedMap<Uid, VanishedUids> = SortedMap.new(),  // By first UID. They don't overlap.
  blurs: List<Blur> = [],                                    // In order of line.
  // A trace asks about a blur for each command, so it can't go through them each time.
  is_indexed: Bool,
  // If so, the line of the last blur of the serials from each key up to the next, or 0.
  last_blurs: SortedMap<Int, Int> = SortedMap.new(),
  pub readonly last_line: Int = 0,
}

pub fn Unclear.new(is_indexed: Bool) -> Unclear { Unclear { is_indexed } }

pub fn Unclear.add_uids(edit self, line: Int, first: Uid, last: Uid) {
  _ = @vanished.put(first, VanishedUids { last, line })
  @last_line = line
}

// Returns one of the UIDs from `first` to `last` that has vanished, and the line that said so.
pub fn Unclear.find(self, first: Uid, last: Uid) -> (Uid, Int)? {
  entry = try @vanished.iter().at_most(last).descending().first()
  if entry.value.last >= first { (max(entry.key, first), entry.value.line) } else { none }
}

pub fn Unclear.add_blur(edit self, line: Int, low: Serial, high: Serial) {
  @blurs.push(Blur { line, low, high })
  if not @is_indexed { return }

  _ = @last_blurs.put(high + 1, @last_blur(high + 1))
  for key in @last_blurs.iter().greater_than(low).at_most(high).map((key, _) => key) {
    _ = @last_blurs.remove(key)
  }

  _ = @last_blurs.put(low, line)
}

fn Unclear.last_blur(self, serial: Int) -> Int {
  @last_blurs.iter().at_most(serial).descending().first()?.value else 0
}

// Whether a serial was blurred between two lines, not counting either of them.
pub fn Unclear.has_blur(self, serial: Serial, after: Int, until: Int) -> Bool {
  last = @last_blur(serial)
  if @is_indexed and last < until { return last > after }

  earlier = @blurs[..@blurs.partition_point(blur => blur.line < until)]
  earlier[earlier.partition_point(blur => blur.line <= after)..].any(
    blur => blur.low <= serial <= blur.high
  )
}

// Whether one VANISHED since a line has blurred both of these serials.
pub fn Unclear.has_blur_over(self, low: Int, high: Int, after: Int) -> Bool {
  @blurs[@blurs.partition_point(blur => blur.line <= after)..].any(
    blur => blur.low <= low and high <= blur.high
  )
}

// The serials that begin or follow each blur since a line.
pub fn Unclear.edges_since(self, after: Int) -> List<Serial> {
  var edges = List<Serial>()
  for blur in @blurs[@blurs.partition_point(each => each.line <= after)..] {
    edges.extend([blur.low, blur.high + 1])
  }

  edges
}

type Small = Int where 1 <= it <= 8

test "a serial is blurred just if a blur between those lines covers it" (
  ends: [(Small, Small); 6],
) {
  var unclear = Unclear.new(is_indexed: each(false, true))
  for index, (a, b) in ends { unclear.add_blur(index + 1, min(a, b), max(a, b)) }
  for serial in 1..=9 {
    for after in 0..=7 {
      for until in after..=8 {
        expect unclear.has_blur(serial, after, until) == unclear.blurs.any(
          blur => after < blur.line < until and blur.low <= serial <= blur.high
        )
      }
    }
  }
}
