import ./flags { FlagSet }

fn mailbox_of(uids: [Uid?]) -> Mailbox {
  var mailbox = Mailbox.new()
  _ = mailbox.set_validity(1, 1)
  mailbox.set_count(1, uids.size)
  for index, uid in uids {
    if uid is some(known) { mailbox.tie(1, index + 1, known) }
  }

  mailbox
}

fn Mailbox.uids(self) -> List<Uid?> { List.filled_by(@count(), index => @uid_at(index + 1)) }

fn Mailbox.report_flags(edit self, line: Int, position: Position) {
  @record(position, Event { line, position, action: :reported(FlagSet.of([])) })
}

fn Mailbox.lines_of(self, uid: Uid) -> List<Int> {
  @message(@by_uid.get(uid) else panic("the test tied this UID")).history.map(event => event.line)
}

test "two removals of one position take two neighbors" {
  var mailbox = mailbox_of([10, 20, none, 40])
  mailbox.expunge(2, 2)
  mailbox.expunge(3, 2)
  expect mailbox.uids() == [10, 40] and mailbox.lines_of(20) == [2]
}

test "a UID that's learned after a shift gets the earlier history" {
  var mailbox = mailbox_of([none, none, none])
  mailbox.report_flags(2, 3)
  mailbox.expunge(3, 1)
  mailbox.tie(4, 2, 30)
  expect mailbox.uids() == [none, 30] and mailbox.lines_of(30) == [2]
}

test "a message that lost its position is found again by its UID" {
  var mailbox = mailbox_of([10, 20])
  mailbox.report_flags(2, 2)
  mailbox.lose_positions(3)
  mailbox.set_count(3, 2)
  mailbox.report_flags(3, 1)
  expect mailbox.uids() == [none, none]
  mailbox.tie(4, 1, 20)
  expect mailbox.lines_of(20) == [2, 3]
}

test "only a new validity number forgets the UIDs" {
  var mailbox = mailbox_of([10, 20])
  mailbox.report_flags(2, 2)
  expect mailbox.set_validity(3, 1) is none and mailbox.uids() == [10, 20]
  expect mailbox.set_validity(4, 2) is some(before) and before.lines_of(20) == [2]
  expect mailbox.uids() == [none, none]
  mailbox.tie(3, 1, 20)
  expect mailbox.lines_of(20).is_empty()
}

test "a UID that contradicts an earlier one is a problem" {
  var mailbox = mailbox_of([10, none, 30, 35, 40])
  mailbox.expunge(2, 4)
  (position, uid, reason) = each(
    (1, 11, "it's UID 10"),
    (2, 40, "that's at position 4"),
    (2, 35, "that was removed on line 2"),
    (2, 9, "UIDs rise with position"),
    (2, 31, "UIDs rise with position"),
  )
  expect mailbox.tie(3, position, uid) fails Problem { line: 3, message }
    and message.ends_with(reason)
}

test "two UIDs have to leave one for each position between them" {
  expect mailbox_of([10, none, 12]) succeeds
  expect mailbox_of([10, none, 11]) fails Problem { .. }
}

type Place = Int where 1 <= it <= 5
type NearbyUid = Int where 11 <= it <= 17

test "a UID is accepted just when the other positions could still be numbered" (
  ties: List<(Place, NearbyUid)>,
) {
  var mailbox = mailbox_of([none, none, none, none, none]), accepted = List<(Int, Int)>()
  for (position, uid) in ties {
    fits = accepted.all(((at, known)) => if at == position {
      known == uid
    } else if at < position {
      known + (position - at) <= uid
    } else {
      uid + (at - position) <= known
    })

    if fits {
      mailbox.tie(2, position, uid)
      accepted.push((position, uid))
    } else {
      expect mailbox.tie(2, position, uid) fails Problem { .. }
    }
  }
}

test "any position is believed until the count is known" {
  var mailbox = Mailbox.new()
  mailbox.admit(1, 5)
  expect mailbox.count() == 5
  mailbox.set_count(1, 6)
  expect mailbox.admit(3, 7) fails Problem { line: 3, .. }
}
