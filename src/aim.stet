// The messages that a STORE's positions named before the first removal that came during it.
import ./mailbox { Mailbox }
import ./number_set { NumberSet, Range }
import ./numbers { Position, max_number }
import ./positions { Serial }

// The positions in `range` had the serials from `first` up to, but not including, `end`.
data Run { range: Range, first: Serial, end: Serial }

pub type Aim {
  since: Int,  // The line before that removal.
  runs: List<Run>,
  first_unseen: Serial,  // Without a count, a STORE can name messages that have no position yet.
  has_lost_report: Bool = false,
}

pub spec fn Aim.covers(self, serial: Int) -> Bool {
  @runs.any(run => run.first <= serial < run.end)
}

pub fn Aim.new(mailbox: Mailbox, line: Int, ranges: [Range]) -> Aim {
  claim every position in 1..=mailbox.count() {
    result.covers(mailbox.positions.at(position))
      == ranges.any(range => range.low <= position <= range.high)
  }

  runs = ranges.map(range => Run {
    range,
    first: mailbox.positions.serial_after(range.low - 1),
    end: mailbox.positions.serial_after(range.high),
  })

  Aim { since: line - 1, runs, first_unseen: mailbox.positions.next_serial() }
}

// An unclear VANISHED has untied flags that the server reported, so any message in its gap may be
// the one that had them.
pub fn Aim.lose_report(edit self) { @has_lost_report = true }

// Whether the message that's at a position now is sure to be one of them.
pub fn Aim.has(self, mailbox: Mailbox, position: Position) -> Bool {
  // No shift brings a message in.
  claim if result { @covers(mailbox.positions.at(position)) }

  serial = mailbox.positions.serial_at(position)
  run = @runs.get(@runs.partition_point(each => each.end <= serial)) else return false
  if not (run.first <= serial < run.end) { return false }
  if @has_lost_report and mailbox.is_blurred(serial, @since) { return false }

  // An unclear VANISHED may have shifted an unseen message further than its serial shows, and one
  // in its gap less far.
  is_still_inside = position >= run.range.low
  if serial >= @first_unseen and mailbox.unclear.last_line > @since {
    return is_still_inside and run.range.high == max_number and not @has_lost_report
  }

  is_still_inside or not mailbox.unclear.has_blur_over(run.first - 1, serial, @since)
}

// Returns a later position, before which `has` gives the same answer as for this one.
pub fn Aim.next_edge(self, mailbox: Mailbox, position: Position) -> Int {
  serial = mailbox.positions.serial_at(position)
  run = @runs.get(@runs.partition_point(each => each.end <= serial)) else return mailbox.count() + 1
  edges = mailbox.unclear.edges_since(@since) + [run.first, @first_unseen]
  next = mailbox.positions.count_before(
    edges.filter(edge => serial < edge < run.end).min() else run.end
  ) + 1
  if position < run.range.low { min(next, run.range.low) } else { next }
}

// Whether those that remain are sure to be at just these positions.
pub fn Aim.is_at(self, mailbox: Mailbox, positions: NumberSet) -> Bool {
  if @has_lost_report { return false }

  var ranges = List<Range>()
  for run in @runs {
    if run.end > @first_unseen and mailbox.unclear.last_line > @since { return false }
    if [run.first, run.end].any(edge => mailbox.unclear.has_blur_over(edge - 1, edge, @since)) {
      return false
    }

    low = mailbox.positions.count_before(run.first) + 1
    high = mailbox.positions.count_before(run.end)
    if low <= high { ranges.push(Range { low, high }) }
  }

  NumberSet.of(ranges) == positions
}
