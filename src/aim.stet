// The messages that a STORE's positions named before the first removal that came during it.
import ./mailbox { Mailbox }
import ./number_set { NumberSet, Range }
import ./numbers { Position, max_number }
import ./positions { Serial }

// The positions in `range` had the serials from `first` up to, but not including, `end`.
data Stretch { range: Range, first: Serial, end: Serial }

pub type Aim {
  since: Int,  // The line before that removal.
  stretches: List<Stretch>,
  first_unseen: Serial,  // Without a count, a STORE can name messages that have no position yet.
  distrusts_gaps: Bool = false,
}

pub spec fn Aim.covers(self, serial: Int) -> Bool {
  @stretches.any(stretch => stretch.first <= serial < stretch.end)
}

pub fn Aim.new(mailbox: Mailbox, line: Int, ranges: [Range]) -> Aim {
  claim every position in 1..=mailbox.count() {
    result.covers(mailbox.positions.at(position))
      == ranges.any(range => range.low <= position <= range.high)
  }

  stretches = ranges.map(range => Stretch {
    range,
    first: mailbox.positions.serial_after(range.low - 1),
    end: mailbox.positions.serial_after(range.high),
  })

  Aim { since: line - 1, stretches, first_unseen: mailbox.positions.next_serial() }
}

// Call this if an unclear VANISHED has untied flags that the STORE has to leave alone, since any
// message in its gap may be the one that had them.
pub fn Aim.distrust_gaps(edit self) { @distrusts_gaps = true }

// Whether the message that's at a position now is sure to be one of them.
pub fn Aim.has(self, mailbox: Mailbox, position: Position) -> Bool {
  // No shift brings a message in.
  claim if result { @covers(mailbox.positions.at(position)) }

  serial = mailbox.positions.serial_at(position)
  stretch = @stretches.get(@stretches.partition_point(each => each.end <= serial)) else return false
  if not (stretch.first <= serial < stretch.end) { return false }
  if @distrusts_gaps and mailbox.is_blurred(serial, @since) { return false }

  // An unclear VANISHED may have shifted an unseen message further than its serial shows, and one
  // in its gap less far.
  is_still_inside = position >= stretch.range.low
  if serial >= @first_unseen and mailbox.unclear.last_line > @since {
    return is_still_inside and stretch.range.high == max_number and not @distrusts_gaps
  }

  is_still_inside or not mailbox.unclear.has_blur_over(stretch.first - 1, serial, @since)
}

// Returns a later position, before which `has` gives the same answer as for this one.
pub fn Aim.next_edge(self, mailbox: Mailbox, position: Position) -> Int {
  serial = mailbox.positions.serial_at(position)
  stretch = @stretches.get(@stretches.partition_point(each => each.end <= serial))
    else return mailbox.count() + 1
  edges = mailbox.unclear.edges_since(@since) + [stretch.first, @first_unseen]
  next = mailbox.positions.count_before(
    edges.filter(edge => serial < edge < stretch.end).min() else stretch.end
  ) + 1
  if position < stretch.range.low { min(next, stretch.range.low) } else { next }
}

// Whether those that remain are sure to be at just these positions.
pub fn Aim.is_at(self, mailbox: Mailbox, positions: NumberSet) -> Bool {
  if @distrusts_gaps { return false }

  var ranges = List<Range>()
  for stretch in @stretches {
    if stretch.end > @first_unseen and mailbox.unclear.last_line > @since { return false }
    if [stretch.first, stretch.end].any(
      edge => mailbox.unclear.has_blur_over(edge - 1, edge, @since)
    ) {
      return false
    }

    low = mailbox.positions.count_before(stretch.first) + 1
    high = mailbox.positions.count_before(stretch.end)
    if low <= high { ranges.push(Range { low, high }) }
  }

  NumberSet.of(ranges) == positions
}
