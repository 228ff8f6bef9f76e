# Notes

## Open questions
- SPEC.md doesn't say how a session is saved. We accept the bytes as they crossed the wire, with or
  without the client's half, and the RFCs' style, where every line begins with `C: ` or `S: `.
- SPEC.md doesn't say what a new validity number does to the flags that we knew. We take every
  message to be a new one, and print the earlier histories apart, as forgotten.

## Rules that must always hold
1. Each removal lowers every later position by exactly one, and moves no earlier one, before the
   next response is read.
2. Text inside a counted string is never taken for a response or a command.
3. When a mailbox's validity number changes, all its earlier UIDs are forgotten.
4. A change of flags goes into the history of the message that had that position at that moment,
   and into no other.
5. A UID that's learned late belongs to the message's whole history, and a message never changes
   its UID.
6. A session that's damaged or contradicts itself is never passed off as a complete one.
