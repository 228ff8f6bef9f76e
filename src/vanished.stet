// Applies VANISHED (RFC 7162), which names removed messages by UID and not by position.
import ./history { Event }
import ./lookup
import ./mailbox { Mailbox }
import ./number_set { NumberSet, Range }
import ./numbers { Count, Position, Uid }
import ./problem { Problem }

// Whether the UIDs in these ranges have lost their positions, and no others have. Each one lowers
// a known count by one, and no other UID's history changes.
pub spec fn is_vanished(before: Mailbox, after: Mailbox, ranges: [Range]) -> Bool {
  after.is_count_known == before.is_count_known
    and (not before.is_count_known
      or after.count() == before.count() - ranges.sum(range => range.high - range.low + 1))
    and (every uid: Uid {
      ranges.any(range => range.low <= uid <= range.high)
        or after.history_of(uid) == before.history_of(uid)
    })
    and every uid: Uid {
      after.placed.has(uid)
        == (before.placed.has(uid) and not ranges.any(range => range.low <= uid <= range.high))
    }
}

pub fn remove(edit mailbox: Mailbox, line: Int, uids: NumberSet) {
  claim if succeeds { is_vanished(old mailbox, mailbox, uids.ranges) }

  for range in uids.ranges { remove_range(edit mailbox, line, range) }
}

fn remove_range(edit mailbox: Mailbox, line: Int, range: Range) {
  claim if succeeds { is_run_gone(old mailbox, mailbox, range.low, range.high + 1) }

  var next: Int = range.low
  while next <= range.high {
    invariant range.low <= next <= range.high + 1
      and is_run_gone(old mailbox, mailbox, range.low, next)

    if mailbox.placed.get(next) is some(serial) {
      mailbox.expunge(line, mailbox.position_of(serial))
      next += 1
    } else {
      above = lookup.above(mailbox.placed, next)
      last = if above is some((uid, _)) { min(uid - 1, range.high) } else { range.high }
      remove_unplaced(edit mailbox, line, next, last - next + 1)
      next = last + 1
    }
  }
}

// The same as `is_vanished`, for the UIDs from `low` up to but not including `end`.
spec fn is_run_gone(before: Mailbox, after: Mailbox, low: Int, end: Int) -> Bool {
  after.is_count_known == before.is_count_known
    and (not before.is_count_known or after.count() == before.count() - (end - low))
    and (every uid: Uid {
      low <= uid < end or after.history_of(uid) == before.history_of(uid)
    })
    and every uid: Uid {
      after.placed.has(uid) == (before.placed.has(uid) and not (low <= uid < end))
    }
}

// VANISHED (EARLIER) is about messages that went while the mailbox was closed, so nothing shifts.
// One that still has a position keeps it, since its ordinary removal may yet follow.
pub fn remove_earlier(edit mailbox: Mailbox, line: Int, uids: NumberSet) {
  for range in uids.ranges {
    end_unplaced_histories(edit mailbox, line, range.low, range.high)
  }

  for range in uids.ranges {
    lowest = mailbox.placed.iter().at_least(range.low).at_most(range.high).first() else continue
    return mailbox.note(line, :still_placed(lowest.key, mailbox.position_of(lowest.value)))
  }
}

// These messages were seen when the mailbox was open before, and haven't been found again.
fn end_unplaced_histories(edit mailbox: Mailbox, line: Int, low: Uid, high: Uid) {
  claim identical(mailbox.positions, old mailbox.positions)
    and identical(mailbox.placed, old mailbox.placed)
  claim every uid: Uid {
    low <= uid <= high or mailbox.history_of(uid) == (old mailbox).history_of(uid)
  }

  for gone in mailbox.by_uid.iter().at_least(low).at_most(high).map((uid, _) => uid) {
    invariant every uid: Uid {
      low <= uid <= high or mailbox.history_of(uid) == (old mailbox).history_of(uid)
    }

    serial = mailbox.by_uid.get(gone) else panic("it was just listed")
    if mailbox.message(serial).removal() is none and mailbox.positions.position_of(serial) is none {
      mailbox.record_late(serial, Event { line, position: none, action: :removed })
    }
  }
}

// Removes a run of UIDs that have no positions. Since UIDs rise with position, they must be in the
// gap between their placed neighbors.
fn remove_unplaced(edit mailbox: Mailbox, line: Int, first_uid: Uid, amount: Count) {
  proved require amount > 0 and every uid: Uid {
    if first_uid <= uid < first_uid + amount { not mailbox.placed.has(uid) }
  }

  claim if succeeds {
    is_run_gone(old mailbox, mailbox, first_uid, first_uid + amount)
  }

  last_uid = first_uid + amount - 1
  if mailbox.find_removed(first_uid, last_uid) is some((uid, earlier)) {
    fail Problem { line, message: "UID {uid} can't vanish, since it was removed on line {earlier}" }
  }

  (below, above) = mailbox.neighbors(first_uid)
  is_open_ended = above is none and not mailbox.is_count_known
  last = if above is some(position) { position - 1 } else { mailbox.count() }
  gap = last - below
  if amount > gap and not is_open_ended {
    message = "UID {first_uid} can't vanish, since the mailbox has no position left for it"
    fail Problem { line, message }
  }

  if amount == gap and not is_open_ended {
    for offset in 0..amount {
      invariant is_run_gone(old mailbox, mailbox, first_uid, first_uid + offset)

      mailbox.tie(line, below + 1, first_uid + offset)
      mailbox.expunge(line, below + 1)
    }

    return
  }

  end_unplaced_histories(edit mailbox, line, first_uid, last_uid)
  mailbox.retire(line, first_uid, last_uid)
  if gap > 0 {
    mailbox.note(line, :vanished_among(first_uid, amount, below + 1, last))
    mailbox.remove_some(line, below + 1, last, first_uid, min(amount, gap))
  }
}
