# Reviews

## 2027-01-07, at 9476f98
I tried sessions by hand on VANISHED, reopening, the server's half alone, files cut short, mail that
begins with a time, and large inputs. I also ran 4,000 sessions from a simulated server of my own.
Each gave the same report as a plain log and a labeled one, with times and without. Their counts and
UIDs were right, and their flags were too, where no note warned of them, apart from bug 3. With
lines swapped, repeated or blanked, no report or trace panicked.

Below, ` | ` separates the lines of a session.

### Bugs, worst first
1. **A VANISHED of scattered UIDs takes minutes after many known messages have gone.** An app
   archives 10,000 messages that it has fetched, and then deletes 10,000 by their cached UIDs:

       awk 'BEGIN { print "* 100000 EXISTS"
         for (i = 50000; i < 60000; i++) print "* " i " FETCH (UID " i " FLAGS ())"
         print "* VANISHED 50000:59999"
         printf "* VANISHED 2"; for (i = 2; i <= 10000; i++) printf ",%d", 2 * i; print "" }'

   This 400 KB log should take a second or so. README.md gives 7 seconds for a million messages, and
   2 to 4 for its slow cases of 10,000 rounds. The release build took 3 min 47 s, and 0.02 s without
   the FETCH lines. Twice the size takes four times as long.

2. **A VANISHED that fills a gap loses its histories, unless its UIDs are consecutive.**

       * 2 EXISTS | * 1 FETCH (FLAGS (\Seen)) | * 2 FETCH (FLAGS (\Flagged)) | * VANISHED 103,105

   Both messages went, so the first is UID 103 and the second is UID 105, each with its flags and
   its removal. NOTES.md says that UIDs are learned "from a VANISHED that fills a gap", and rule 5
   gives them the whole history. The report has no UID 103, and no flags for UID 105. It lists `#1`
   and `#2` as "position no longer known", and never as removed. With known UIDs on either side of
   the gap it's the same, and there `--trace 103` exits with 1 and "the session never shows UID
   103", while `103:104` is read correctly.

3. **After a reopening, a UID STORE leaves old flags in the final mailbox, with no note.**

       a SELECT INBOX | * 1 EXISTS | a OK | * 1 FETCH (UID 101) | b SELECT INBOX | * 1 EXISTS |
       b OK | * 1 FETCH (FLAGS ()) | c UID STORE 101 +FLAGS.SILENT (\Seen) | c OK done

   If the STORE changed anything, it was the message at position 1, so that row needs the "may also
   have changed" note. It gets one if the first four lines are left out. The report gives the row as
   `#2 ()`, which says that it's unread, and also shows UID 101 being marked as read. It has no note.

4. **A UID STORE is dropped, with no note, if its message is announced while it runs.**

       a SELECT INBOX | * 0 EXISTS | a OK | b APPEND INBOX {2+} | hi | b OK [APPENDUID 7 102] done |
       c UID STORE 102 +FLAGS.SILENT (\Seen) | * 1 EXISTS | c OK done | * 1 FETCH (UID 102)

   The message existed before the STORE, which names its UID. By NOTES.md, a UID STORE "also reaches
   a message whose UID is learned later", and there's a note if it may have reached others. So UID
   102 should get `+\Seen`, or at least a note. The report says "no flags seen", and nothing of the
   STORE.

5. **With the server's half alone, some SELECTs aren't taken as reopenings.** NOTES.md says that
   every one is.

       * 2 EXISTS | * OK [UIDVALIDITY 7] | a OK [READ-WRITE] | * 2 FETCH (UID 102 FLAGS ()) |
       b OK UNSELECT completed | * 2 EXISTS | * OK [UIDVALIDITY 7] | * VANISHED (EARLIER) 101 |
       * 2 FETCH (UID 103 FLAGS ()) | c OK [READ-WRITE]

   This is a sound QRESYNC answer, after one message left and one came, and it's read with exit 0
   once the commands are put in. Without them it stops with "position 2 can't be UID 103, since it's
   UID 102".

       * 2 EXISTS | * OK [UIDVALIDITY 7] | a OK | * 1 FETCH (UID 101 FLAGS ()) | * 2 EXISTS |
       * OK [UIDVALIDITY 7] | b OK SELECT completed | * 1 FETCH (FLAGS (\Seen))

   A server may leave out `[READ-WRITE]`. Position 1 may now be another message, so it should have
   no UID. The report marks UID 101 as read, with no note. A test in src/session.tests expects the
   positions to be kept here, so either that or the rule is wrong.

6. **An EXPUNGE or a MOVE that never finishes gets no note.**

       a SELECT INBOX | * 1 EXISTS | a OK | * 1 FETCH (UID 5 FLAGS (\Deleted)) | b EXPUNGE

   By NOTES.md, "a command that would change a mailbox and never finishes gets a note", as `b CLOSE`
   does here. The report shows UID 5 still there, with no note and exit 0. It's the same for
   `UID EXPUNGE 5`, `MOVE 1 Trash` and `STORE $ +FLAGS.SILENT (\Seen)`.

### For the owner to decide
- **Mail that begins with a time can get the wrong message marked, with exit 0.** README.md names
  this gap. In this plain log with CR LF, the logger timed every line but the mail's:

      10:00:00 * 3 EXISTS | 10:00:00 * 1 FETCH (UID 101 BODY[TEXT] {57} | 09:15:02 job done |
      09:15:02 job done | 09:15:02 job done | 10:00:00 ) | 10:00:00 * 1 EXPUNGE |
      10:00:00 * 1 FETCH (FLAGS (\Seen))

  UID 101 was removed, and the next message was read. The report has 3 messages, with UID 101 read.
  If that `)` has no time, the session stops with "its end is unclear", as it does for ordinary mail
  with one such line. So neither gives the report that the log would without times. Should such a
  string be read as it stands, as NOTES.md asks?
- **A MOVE of the wrong message gets no note.** README.md says that the tool tells when "a command"
  names a position that has just changed hands, but only commands that change flags get that note.
  `b MOVE 2 Trash` gets none after `* 2 FETCH (UID 102) | * 3 FETCH (UID 103) | * 1 EXPUNGE`, though
  it takes UID 103. Should MOVE and COPY get it, or should README.md and NOTES.md say less?
- **Two STOREs that are sent together, with a removal before either OK.** As README.md says, the
  second is shown on the shifted message, which may be wrong. Its "had made it" note states that as
  a fact, and only the first STORE's notes show any doubt. Should the second's too?
- **Without the client's half, two mailboxes with one validity number become one.** Some servers give
  all of them the same number. UID 5 of each then shares one history, and the only note is about
  positions. Should it warn of that too?
- **After an unclear VANISHED, one `#` number can stand for two messages.**
  `* 3 EXISTS | * 2 FETCH (FLAGS (a)) | * VANISHED 50 | * 1 FETCH (FLAGS (b))` prints two histories
  for `#2`, and the one at position 1 may really be the first message.
- **A deleted mailbox is still reported with its messages,** with no note, since DELETE isn't
  followed.
