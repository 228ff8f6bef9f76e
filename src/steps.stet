// What each response has to do to the mailbox that it's about. Session's claims are in these terms.
import ./history { Event }
import ./mailbox { Mailbox }
import ./numbers { Count, Position, Uid }
import ./response { Fetch }

// Whether the server may name this position.
pub spec fn has_room(before: Mailbox, position: Position) -> Bool {
  position <= before.count() or not before.is_count_known
}

// Whether the first `count` positions have the same messages, with the same UIDs and histories.
pub spec fn keeps_first(before: Mailbox, after: Mailbox, count: Int) -> Bool {
  every position in 1..=count { after.at(position) == before.at(position) }
}

pub spec fn is_expunge(before: Mailbox, after: Mailbox, line: Int, position: Position) -> Bool {
  if position <= before.count() {
    after.is_after_removal(before, Event { line, position, action: :removed })
  } else {
    after.count() == position - 1 and keeps_first(before, after, before.count())
  }
}

pub spec fn is_fetch(before: Mailbox, after: Mailbox, line: Int, fetch: Fetch) -> Bool {
  position = fetch.position
  message = after.at(position)
  after.count() == max(before.count(), position)
    and (every other in 1..=before.count() {
      other == position or after.at(other) == before.at(other)
    })
    and (fetch.uid is none or message.uid == fetch.uid)
    and (if fetch.flags is some(set) {
      message.history.last() is some(event)
        and event.line == line
        and event.position == position
        and event.action == :reported(set)
    } else {
      true
    })
    and (position > before.count() or past_of(before, fetch).is_prefix_of(message.history))
}

// Whether a FETCH added nothing to its message's history but the flags that it gave.
pub spec fn adds_only_flags(before: Mailbox, after: Mailbox, fetch: Fetch) -> Bool {
  fetch.position > before.count()
    or after.at(fetch.position).history.size
      == past_of(before, fetch).size + Int(fetch.flags is not none)
}

// Whether the server may give this UID for a position that's within the count.
pub spec fn admits_uid(before: Mailbox, position: Position, uid: Uid) -> Bool {
  before.at(position).uid == uid or before.can_tie(position, uid)
}

// All that was known of the message that a FETCH names, by its position and by its UID.
spec fn past_of(before: Mailbox, fetch: Fetch) -> [Event] {
  message = before.at(fetch.position)
  if message.uid is none and fetch.uid is some(uid) {
    before.history_of(uid) + message.history
  } else {
    message.history
  }
}

// A count that falls, or that answers a SELECT, leaves no UID at a position.
pub spec fn is_exists(before: Mailbox, after: Mailbox, count: Count, is_opening: Bool) -> Bool {
  after.count() == count
    and after.is_count_known
    and identical(after.by_uid, before.by_uid)
    and if is_opening or count < before.count() {
      every position in 1..=count { after.at(position).uid is none }
    } else {
      keeps_first(before, after, before.count())
    }
}

// A new number forgets every UID, and any other forgets none.
pub spec fn is_validity(before: Mailbox, after: Mailbox, validity: Count) -> Bool {
  is_changed = before.validity is some(earlier) and earlier != validity
  after.validity == validity and every uid: Uid {
    after.by_uid.has(uid) == (before.by_uid.has(uid) and not is_changed)
  }
}

// Opening a mailbox leaves it no positions, and all of its UIDs.
pub spec fn is_reopening(before: Mailbox, after: Mailbox) -> Bool {
  after.count() == 0
    and after.validity == before.validity
    and identical(after.by_uid, before.by_uid)
}
