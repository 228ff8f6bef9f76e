// A set of positions or UIDs, as in `2,4:7,9:*`.
import ./numbers { Count, Position, max_number, parse_position }

pub data Range { low: Position, high: Position } where low <= high

// `*` stands for the last message, whatever its number. So `9:*` is kept as every number from 9
// up, and also the last message, which it names even if that's below 9.
pub type NumberSet {
  pub readonly ranges: List<Range> = [],  // In order, and with gaps between them.
  pub readonly has_last: Bool = false,
}

// Whether one of the ranges has a number, for claims.
pub spec fn NumberSet.covers(self, number: Int) -> Bool {
  @ranges.any(range => range.low <= number <= range.high)
}

pub fn NumberSet.empty() -> NumberSet { NumberSet {} }

pub fn NumberSet.of(ranges: [Range]) -> NumberSet { NumberSet { ranges: merge(ranges) } }

pub fn NumberSet.parse(text: [u8]) -> NumberSet? {
  var written = List<Range>(), has_last = false
  for part in text.split(',') {
    (first, rest) = part.cut(':')
    var ends = List<Position>()
    for end in [first, rest else first] {
      if end == "*".bytes { has_last = true } else { ends.push(try parse_position(end)) }
    }

    match ends {
      [low] => written.push(Range { low, high: max_number })
      [a, b] => written.push(Range { low: min(a, b), high: max(a, b) })
      else => {}
    }
  }

  NumberSet { ranges: merge(written), has_last }
}

// This leaves `has_last` to the caller, who knows which message is last.
pub fn NumberSet.has(self, number: Int) -> Bool {
  @ranges.get(@ranges.partition_point(range => range.high < number)) is some(range)
    and range.low <= number
}

// Returns the lowest number in the set that's at least this one.
pub fn NumberSet.first_from(self, number: Position) -> Position? {
  range = try @ranges.get(@ranges.partition_point(each => each.high < number))
  max(range.low, number)
}

// Returns the lowest number that's at least this one and isn't in the set.
pub fn NumberSet.first_outside(self, number: Position) -> Int {
  range = @ranges.get(@ranges.partition_point(each => each.high < number)) else return number
  if range.low <= number { range.high + 1 } else { number }
}

// Returns the numbers up to `end`, with no `*`. If `end` is the last message's, a `*` names it.
pub fn NumberSet.up_to(self, end: Count, is_last: Bool) -> NumberSet {
  claim every number: Position {
    result.covers(number)
      == (number <= end and (@covers(number) or (@has_last and is_last and number == end)))
  }

  var ranges = List<Range>()
  for range in @ranges {
    if range.low <= end {
      ranges.push(Range { low: range.low, high: min(range.high, end) })
    }
  }

  if @has_last and is_last and end > 0 {
    if edit ranges.last() is some(highest) and highest.high + 1 >= end {
      highest.high = end
    } else {
      ranges.push(Range { low: end, high: end })
    }
  }

  NumberSet { ranges }
}

// Every number in the ranges, in order.
pub fn NumberSet.list(self) -> List<Position> {
  claim every number: Position { result.has(number) == @covers(number) }

  var numbers = List<Position>()
  for at, range in @ranges {
    for number in range.low..range.high + 1 {
      invariant every other: Position {
        numbers.has(other)
          == (range.low <= other < number
            or @ranges[..at].any(each => each.low <= other <= each.high))
      }

      numbers.push(number)
    }
  }

  numbers
}

fn merge(ranges: [Range]) -> List<Range> {
  var merged = List<Range>()
  for range in ranges.sorted_by(range => range.low) {
    if edit merged.last() is some(last) and range.low <= last.high + 1 {
      last.high = max(last.high, range.high)
    } else {
      merged.push(range)
    }
  }

  merged
}

type Small = Int where 1 <= it <= 12

test "a set has what its ranges cover, in any order" (
  first: (Small, Small),
  more: [(Small, Small)],
) {
  pairs = more.list() + [first]
  set = NumberSet.parse(pairs.map(((a, b)) => "{a}:{b}").join(",")) else panic("it's well formed")
  for number in 0..=13 {
    expect set.has(number) == pairs.any(((a, b)) => a <= number <= b or b <= number <= a)
  }

  for number in 1..=13 {
    expect set.first_from(number)
      == List.filled_by(14, at => at).find_where(at => at >= number and set.has(at))
    expect set.first_outside(number)
      == List.filled_by(14, at => at).find_where(at => at >= number and not set.has(at))
  }

  expect every i in 1..set.ranges.size { set.ranges[i - 1].high + 1 < set.ranges[i].low }
}

test "a star is the last message, and opens a range" {
  expect NumberSet.parse(each("*", "*:*")) == NumberSet { has_last: true }
  expect NumberSet.parse(each("9:*", "*:9"))
    == NumberSet { ranges: [Range { low: 9, high: max_number }], has_last: true }
  expect NumberSet.parse(each("", "0", "1,", "1:2:3", "$", "4294967296")) is none
}

test "a set that's cut off at the last message is the one that names just those numbers" (
  pairs: [(Small, Small)],
  has_last: Bool,
  end: Small,
) {
  ranges = merge(pairs.map(((a, b)) => Range { low: min(a, b), high: max(a, b) }))
  set = NumberSet { ranges, has_last }
  named = List.filled_by(end, at => at + 1).filter(at => set.has(at) or (has_last and at == end))
  expect set.up_to(end, is_last: true) == NumberSet.of(named.map(at => Range { low: at, high: at }))
  expect set.up_to(end, is_last: true).list().map(number => Int(number)) == named
}
