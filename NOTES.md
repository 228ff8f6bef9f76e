# Notes

## Open questions
- Two more rules miss a command that a later one has finished before. Such a STORE also changes a
  message that's announced while it runs, which the current command doesn't. And such a CLOSE acts
  on whichever mailbox is open at its OK. Should they follow the rules for a running STORE?
- Rule 12 can only be kept for a response that's known to be a FETCH's. Flags with no body that come
  while an earlier command is current may be that command's, so a waiting STORE is still assumed on
  top of them. Should that get a note?
- A reconnection ends an upload that a labeled log shows only partly sent, so the client's next
  lines are read as commands. If a server sent `* BYE` and `* OK` and kept the connection, they
  would be the upload's text, against rule 2. Should such a session stop instead?

## Rules that must always hold
1. Each removal lowers every later position by exactly one, and moves no earlier one, before the
   next response is read.
2. Text inside a counted string is never taken for a response or a command.
3. When a mailbox's validity number changes, all its earlier UIDs are forgotten.
4. A change of flags goes into the history of the message that had that position at that moment,
   and into no other.
5. A UID that's learned late belongs to the message's whole history, and a message never changes
   its UID.
6. A session that's malformed or contradicts itself is never passed off as a sound one.
7. A STORE is never assumed to change a message just because a removal during it shifted that
   message.
8. Every position in a trace follows from the start and the moves above it, and agrees with the
   report.
9. A trace's section never mixes two messages, even ones that share a UID.
10. A log with times gives the same report and the same traces as that log would without them.
11. A STORE never changes a message of a mailbox that was opened, or a validity number that began,
    while it was running.
12. A STORE never undoes what a FETCH that was sent after it did or showed.
13. A lost command changes no history after it's lost.

## Other rules
- A log begins with a time if its first command or response has one. A line with nothing but a time
  decides nothing. In any other log, a time is skipped where there is one, and none is needed.
- Only the first line of a command or response needs a time. `DONE` and the server's `+` need one.
- A time on a later line is skipped too, and doesn't count toward a counted string. But in a plain
  log, such lines are taken as they are until some command or response has had a time.
- In a plain log, a counted string's first line that isn't empty or white space decides how it's
  read. If that has no time, the whole string is taken as it stands. A time by itself counts as one.
- If that line has a time and a later one has none, the string stops the session if, counted with
  its times, it would end where the rest of its command or response could begin. Blank lines don't
  count as lacking one.
- Each mailbox is reported as it was last seen, with the last flags known for each message.
- Reopening a mailbox unties its positions and keeps its UIDs, so a history goes on once its UID is
  seen again. An EXISTS that lowers the count does the same, with a note.
- Under a new validity number, every message is a new one, with no flags known. The earlier
  histories are printed apart, as forgotten. A mailbox's first validity number forgets nothing.
- A command is running from when none is ahead of it until it finishes or is lost. Once a later one
  has finished before it, it's running, and is ahead of no other.
- A command is lost if it was unfinished at a `* BYE`, once any `* OK` follows that, or if it's
  unfinished at a `* PREAUTH` or when a LOGIN or AUTHENTICATE is sent. No later response or OK
  belongs to it, and it holds up no other. The mailbox that was open stays open.
- A command that's lost before all of its counted string is sent ends there, with no note. A
  go-ahead after that, and before the client's next line, stops the session.
- If the validity number changes while a STORE is running, it changes no history, and gets a note.
  One that was waiting behind another command is applied to the new messages.
- If a mailbox, even the same one, is opened while a STORE is running, the STORE's OK stops the
  session with "opened while". It changes no history and gets no note. A [CLOSED] while no SELECT is
  current counts as an opening, unless a CLOSE or an UNSELECT is the next to switch mailboxes.
- Without the client's half, mailboxes have no names, and every SELECT looks like a reopening of the
  same one.
- A session may begin partway. Until an EXISTS comes, the count is given as "at least". An accepted
  STORE raises that to its highest position, even if it met a removal. If it isn't silent and the
  server reported flags for it, it only raises that to the position in its "had made it" note.
- Once the session has shown that no mailbox is open, anything that would start a nameless one stops
  it with "no mailbox is open", and so does any STORE that's accepted. That's shown by an accepted
  CLOSE or UNSELECT, a SELECT that gets NO or [CLOSED], or a login before any mailbox.
- A FETCH or an EXPUNGE that's beyond the count stops the session. So does a UID that changes,
  repeats, is out of order, is too close to another for the positions between them, or comes back or
  vanishes again after the server removed it.
- A VANISHED (EARLIER) leaves a message that still has a position where it is, and gets one note,
  about the lowest such UID. UIDs that were never seen get none.
- A status code with no closing bracket stops the session. So does a last line with no line ending,
  if it's a VANISHED or a SEARCH that ends in a number, or a STORE's OK with nothing after it.
- A command that's refused while it waits to send a counted string ends there. A go-ahead after
  that stops the session.
- A response with a body belongs to the oldest waiting FETCH or UID FETCH that asks for a body of
  that message, even by PEEK, and hasn't had one. It never goes to one that waits behind a SELECT,
  EXAMINE, CLOSE or UNSELECT, or that a later one has finished before. A `*` asks for one message,
  and `$` for any. RFC822.HEADER isn't a body.
- Other responses, and bodies that fit no command, are put down to the oldest unfinished command
  that no later one has finished before.
- A SELECT takes effect at its EXISTS or UIDVALIDITY, and stops the session if it finishes ahead of
  an earlier command.
- An EXISTS during a SELECT is the old mailbox's if it doesn't lower that count, and if [CLOSED], a
  refusal, a removal, a FETCH or another EXISTS follows it before any validity number. If that
  leaves an accepted SELECT with no count, the session stops.
- A validity number during a SELECT is the new mailbox's, even if [CLOSED] follows.
- A command that would change a mailbox, and is lost or never finishes, gets a note. That's under
  the one that was open for it, or else under the last in the report.
- A STORE never changes `\Recent`.
- A STORE counts when the server accepts it, with positions as they are then. Flags that the server
  reports for it come before what it asked for. A refused STORE, or one in a read-only mailbox,
  changes nothing.
- When a body answers a FETCH, any unfinished STORE or UID STORE that was sent before that FETCH
  came first for that message. If flags came with the body, they stand, and the STORE adds no line
  to that history. If none came, its change is assumed at its OK, but leaves any `\Seen` that the
  FETCH set. Flags with no body stand too, if they're put down to a later FETCH of that message.
- If an unclear VANISHED during a STORE by position unties a message where the STORE could undo such
  a FETCH, nothing is assumed in its gap, and the OK gets the "may also have changed" note.
- If removals come during a STORE by position, its change is assumed only for a message that its set
  names both before the first and after the last. One that's left out gets no "had made it" note,
  unless the server reported its flags. If a remaining message is named only one way, or an unclear
  VANISHED leaves that open, the OK gets the "may also have changed" note, even if the server
  reported the STORE's flags in full.
- A removal is during a STORE if the STORE is running. A removal while it waits behind another
  command shifts its target.
- An EXPUNGE or a VANISHED that's put down to a command that changes flags by position gets a note.
- A UID STORE also reaches a message whose UID is learned later, until the mailbox is next opened.
  If it may have reached others, even ones that have since been removed, there's a note. It reaches
  a UID from an earlier visit, unless the session shows that this had gone.
- A command gets a note for the first of its positions that changed hands since the server last
  named it in a FETCH or a SEARCH, or since the command was sent. A response that came after it was
  sent doesn't count as naming the position. An app that tracked the removal gets that note too. A
  set with `*` in it gets none.
- For an accepted STORE, that's its lowest such position, whichever messages the server reports. A
  message in its [MODIFIED] gets the note only if a response during the STORE named it, and one
  that was reported before a removal during it is judged as it was then.
- While both a SEARCH and a UID SEARCH are waiting or running, an answer is passed over unless its
  numbers are too high to be positions. A position that a SEARCH finds beyond the count is passed
  over too.
- UIDs are learned from FETCH, from a UID SEARCH that lists every message, and from a VANISHED that
  fills a gap. ESEARCH is passed over, and UIDFETCH stops the session.
- If it's unclear which message a VANISHED removed, the histories that have no UID in that gap lose
  their positions. A note then names those messages by number, and a UID STORE whose last message
  was among them gets a note in place of that change.
- A history leaves out a report that only repeats the flags, unless it answers a command that could
  have changed them.
- Flags are sorted, and their case is ignored. Mailbox names are shown as they were sent, with
  control characters replaced. No message text or password is printed.

## Rules of a trace
- There's a section for each history that the report has for the UID, in the report's order. Its
  notes are that mailbox's, under that validity number, without the "had made it" ones. Other
  messages are named as the notes name them.
- The heading says that it was forgotten, or else where it ends, or else that it was removed or has
  no known position. So one that's found again after a CLOSE seemed to remove it ends at a position.
- Lines are in the file's order. For one line, starts and moves come first, then history, then
  commands in the order that they were sent.
- A message starts on the line that gave it a position, even if its UID is learned later, and again
  after each loss of positions, if it's identified again. A new validity number, or an unclear
  VANISHED in its gap, starts it on that line, and nothing is traced back across it.
- Each removal of an earlier message, by EXPUNGE, VANISHED or CLOSE, moves it. Moves with no other
  line of the trace between them are joined. One removal names its message, by the UID that it gave
  if it's an unclear VANISHED, and several are counted.
- Every FETCH, STORE, COPY and MOVE is considered, with their UID forms, unless its set has `*` or
  `$`. It's judged where it becomes the current command, or where it finishes if that's sooner, in
  the mailbox that's open after that line. One that takes several lines counts as sent on the first.
- A command that never becomes current and never finishes is left out.
- A command gets one line at most. A UID form names the UID, even if the message has no position.
  Any other names its position, or else the lowest that it has left since its start, by moves or by
  its own removal. A loss of positions ends that.
- If the report has no history for the UID, nothing is printed, and the error says that the session
  "never shows" it. A problem in the session is reported in place of that.
