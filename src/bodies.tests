import ./helpers { four_messages, replay }

test "two bodies that come before either OK both mark their messages as read" {
  lines = `a3 FETCH 1 (BODY[]) | a4 FETCH 3 (BODY[]) | * 1 FETCH (BODY[] "x")`
    + `| * 3 FETCH (BODY[] "y") | a3 OK done | a4 OK done`
  expect replay("{four_messages} | {lines}") == """
    Mailbox INBOX, UIDVALIDITY 123: 4 messages
      Position  Message        Flags
      1         UID 101        (\\Seen)
      2         UID 102        ()
      3         UID 103        (\\Seen)
      4         UID 104        ()

    History
      UID 101
        line 7, position 1: ()
        line 14, position 1: (\\Seen) +\\Seen, assumed from a3 FETCH on line 12
      UID 102
        line 8, position 2: ()
      UID 103
        line 9, position 3: ()
        line 15, position 3: (\\Seen) +\\Seen, assumed from a4 FETCH on line 13
      UID 104
        line 10, position 4: ()

    """
}

test "a PEEK takes the first body of its message, and no more" {
  lines = `a3 FETCH 2:3 (BODY.PEEK[HEADER]) | a4 UID FETCH 103 (BODY[])`
    + `| * 2 FETCH (BODY[HEADER] "g") | * 3 FETCH (BODY[HEADER] "h")`
    + `| * 3 FETCH (UID 103 BODY[] "hy") | a4 OK done | a3 OK done`
  expect replay("{four_messages} | {lines}") == """
    Mailbox INBOX, UIDVALIDITY 123: 4 messages
      Position  Message        Flags
      1         UID 101        ()
      2         UID 102        ()
      3         UID 103        (\\Seen)
      4         UID 104        ()

    History
      UID 101
        line 7, position 1: ()
      UID 102
        line 8, position 2: ()
      UID 103
        line 9, position 3: ()
        line 16, position 3: (\\Seen) +\\Seen, assumed from a4 UID FETCH on line 13
      UID 104
        line 10, position 4: ()

    """
}
