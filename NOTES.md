# Notes

## Rules that must always hold
Each exception here is one of the limits in README.md.

1. Each removal lowers every later position by exactly one, and moves no earlier one, before the
   next response is read.
2. Text inside a counted string is never taken for a response or a command. The exceptions are a
   string that's miscounted because its mail begins with a time, and the rest of a labeled upload
   after a `* BYE` and a `* OK` that didn't end the connection.
3. When a mailbox's validity number changes, all its earlier UIDs are forgotten. The exception is a
   number that's only given in the tagged OK of a command other than SELECT or EXAMINE.
4. A change of flags goes into the history of the message that had that position at that moment,
   and into no other. The exceptions are the second of two STOREs that the server ran before it
   answered either, an overtaken STORE that meets a new message, and a SELECT that goes unnoticed
   without the client's half.
5. A UID that's learned late belongs to the message's whole history, and a message never changes
   its UID. The exception is a VANISHED that fills a gap with UIDs that aren't consecutive.
6. A session that's malformed or contradicts itself is never passed off as a sound one. The
   exception is a file that's cut between two commands or responses.
7. A STORE is never assumed to change a message just because a removal during it shifted that
   message.
8. Every position in a trace follows from the start and the moves above it, and agrees with the
   report.
9. A trace's section never mixes two messages, even ones that share a UID. The exception is two
   mailboxes with one validity number, in a session without the client's half.
10. A log with times gives the same report and the same traces as that log would without them. The
    exception is a plain log in which mail is mistaken for a time.
11. A STORE never changes a message of a mailbox that was opened, or a validity number that began,
    while it was running. This has rule 3's exception.
12. A STORE never undoes what a FETCH that was sent after it did or showed. The exceptions are flags
    with no body that come while an earlier command is current, and a FETCH that's overtaken.
13. A lost command changes no history after it's lost.

## Other rules
README.md explains *current*, *overtaken*, *running*, *gap* and *unclear*.

### Times
- A log begins with a time if its first command or response has one. Each then needs one on its
  first line only, and so do `DONE` and the server's `+`. In any other log, a time is skipped where
  there is one, and none is needed.
- In a plain log, the later lines of a command or response are taken as they are until some command
  or response has had a time.
- A time by itself counts as a time on a counted string's first line. If that line has a time and a
  later one that isn't blank has none, the string stops the session if, counted with its times, it
  would end where the rest of its command or response could begin.

### What stops a session
- A FETCH beyond the count stops it. So does a UID that comes back or vanishes again after the
  server removed it, and so does UIDFETCH.
- A status code with no closing bracket stops it. So does a last line with no line ending, if it's a
  VANISHED or a SEARCH that ends in a number, or a STORE's OK with nothing after it.
- An accepted CLOSE or UNSELECT, a SELECT that gets NO or [CLOSED], or a login before any mailbox
  shows that no mailbox is open. After that, an accepted STORE or anything that would start a
  nameless mailbox stops the session with "no mailbox is open".
- A command ends partway if it's refused as it waits to send a counted string, or is lost before all
  of one is sent. It gets no note. A go-ahead before the client's next line stops the session.

### Mailboxes
- Each mailbox is reported as it was last seen, with the last flags known for each message.
- A session may begin partway. Until an EXISTS comes, the count is given as "at least". An accepted
  STORE raises that to its highest position, even if it met a removal. If it isn't silent and the
  server reported flags for it, it only raises that to the position in its "had made it" note.
- A SELECT takes effect at its EXISTS or UIDVALIDITY, and stops the session if it finishes ahead of
  an earlier command.
- An EXISTS during a SELECT is the old mailbox's if it doesn't lower that count, and if [CLOSED], a
  refusal, a removal, a FETCH or another EXISTS follows it before any validity number. If that
  leaves an accepted SELECT with no count, the session stops.
- Reopening a mailbox unties its positions and keeps its UIDs, so a history goes on once its UID is
  seen again. An EXISTS that lowers the count does the same, with a note.
- Without the client's half, mailboxes have no names, and a SELECT looks like a reopening of the
  same one, except where it's noticed late or never.
- Under a new validity number, every message is a new one, with no flags known. The earlier
  histories are printed apart, as forgotten. A mailbox's first validity number forgets nothing.

### UIDs
- UIDs are learned from FETCH, from a UID SEARCH that lists every message, and from a VANISHED that
  fills a gap, except where its UIDs aren't consecutive. ESEARCH is passed over.
- While both a SEARCH and a UID SEARCH are unfinished, an answer is passed over unless its numbers
  are too high to be positions. A position that a SEARCH finds beyond the count is passed over too.
- An unclear VANISHED takes their positions from the histories in its gap, and a note then names
  those messages by number.
- A VANISHED (EARLIER) leaves a message that still has a position where it is, and gets one note,
  about the lowest such UID. UIDs that were never seen get none.

### Which command a response belongs to
- A response with a body belongs to the oldest waiting FETCH or UID FETCH that asks for a body of
  that message, even by PEEK, and hasn't had one. It never goes to one that's overtaken, or that
  waits behind a SELECT, EXAMINE, CLOSE or UNSELECT. A `*` asks for one message, and `$` for any.
  RFC822.HEADER isn't a body. A body that fits no command is put down to the current one.
- A reconnection loses the commands that were unfinished at the `* BYE`, at the `* PREAUTH`, or when
  the login was sent. They hold up no other, and the mailbox that was open stays open.
- A command that would change a mailbox, and is lost or never finishes, gets a note, except for an
  EXPUNGE, a MOVE or a `STORE $`. The note is under the mailbox that was open for it, or else under
  the last in the report.

### STORE
- A STORE counts when the server accepts it, with positions as they are then, so a removal while it
  waits behind another command shifts its target. Flags that the server reports for it come before
  what it asked for. It never changes `\Recent`.
- If removals come while a STORE by position is running, its change is assumed only for a message
  that its set names both before the first and after the last. Its OK gets the "may also have
  changed" note if a remaining message is named only one way, or an unclear VANISHED leaves that
  open, even if the server reported the STORE's flags in full.
- A STORE or UID STORE came before any FETCH that was sent after it. Where a response that's put
  down to that FETCH gives a message's flags, they stand, and the STORE adds no line to that
  history. Where it gives only a body, the STORE's change is assumed at its OK, but leaves any
  `\Seen` that the FETCH set. If an unclear VANISHED during a STORE by position unties a message
  where it could undo such a FETCH, nothing is assumed in the gap, and the OK gets the "may also
  have changed" note.
- A running STORE that meets a new validity number changes no history, and gets a note. One that was
  still waiting is applied to the new messages. If it meets the opening of a mailbox, even the same
  one, it gets no note, and its OK stops the session with "opened while". A [CLOSED] while no SELECT
  is current counts as an opening, unless a CLOSE or an UNSELECT is the next to switch mailboxes.
- A UID STORE also reaches a message whose UID is learned later, until the mailbox is next opened,
  and a UID from an earlier visit, unless the session shows that this had gone. There's a note if it
  may have reached others, even ones that have since been removed, and in place of its change to a
  last message that an unclear VANISHED has untied. The exceptions are the messages that it can miss
  with no note: after a reopening, if they're announced while it runs, or if they survived a CLOSE.

### Notes on positions
These are for a command that changes flags by position.
- An EXPUNGE or a VANISHED that's put down to such a command gets a note.
- The command gets the "had made it" note for the first of its positions that changed hands since
  the server last named it in a FETCH or a SEARCH, or since the command was sent. A response that
  came after it was sent doesn't count as naming the position. A set with `*` in it gets none.
- For an accepted STORE, that's its lowest such position, whichever messages the server reports. A
  message in its [MODIFIED] gets the note only if a response during the STORE named it. One that a
  removal during it leaves out gets the note only if the server reported its flags, and one that was
  reported before that removal is judged as it was then.

### Printing
- A history leaves out a report that only repeats the flags, unless it answers a command that could
  have changed them.
- Flags are sorted, and their case is ignored. Mailbox names are shown as they were sent, with
  control characters replaced. No message text or password is printed.

### Traces
- The sections are in the report's order. Each has its mailbox's notes under that validity number,
  without the "had made it" ones. Other messages are named as the notes name them.
- The heading says that the message was forgotten, or else where it ends, or else that it was
  removed or has no known position. So one that's found again after a CLOSE seemed to remove it ends
  at a position, except that it can be called removed once the mailbox is opened yet again.
- Lines are in the file's order. For one line, starts and moves come first, then history, then
  commands in the order that they were sent.
- A message starts on the line that gave it a position, even if its UID is learned later, and again
  after each loss of positions, if it's identified again. A new validity number, or an unclear
  VANISHED in its gap, starts it on that line, and nothing is traced back across it.
- Each removal of an earlier message, by EXPUNGE, VANISHED or CLOSE, moves it. Moves with no other
  line of the trace between them are joined. One removal names its message, by the UID that it gave
  if it's an unclear VANISHED, and several are counted.
- A command is judged where it becomes current, or where it finishes if that's sooner, in the
  mailbox that's open after that line. One that does neither is left out, and one that takes several
  lines counts as sent on the first.
- A command gets one line at most. A UID form names the UID, even if the message has no position.
  Any other names its position, or else the lowest that it has left since its start, by moves or by
  its own removal. A loss of positions ends that.
- If the report has no history for the UID, nothing is printed, and the error says that the session
  "never shows" it. A problem in the session is reported in place of that.
