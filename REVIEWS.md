# Reviews

## 2027-01-07, at 9476f98
I tried sessions by hand on VANISHED, reopening, the server's half alone, files cut short, mail that
begins with a time, and large inputs. I also ran 4,000 sessions from a simulated server of my own.
Each gave the same report as a plain log and a labeled one, with times and without. Their counts and
UIDs were right, and their flags were too, where no note warned of them, apart from bug 3. With
lines swapped, repeated or blanked, no report or trace panicked.

Below, ` | ` separates the lines of a session.

### Bugs, worst first
1. **A VANISHED of scattered UIDs takes minutes after many known messages have gone.** An app
   archives 10,000 messages that it has fetched, and then deletes 10,000 by their cached UIDs:

       awk 'BEGIN { print "* 100000 EXISTS"
         for (i = 50000; i < 60000; i++) print "* " i " FETCH (UID " i " FLAGS ())"
         print "* VANISHED 50000:59999"
         printf "* VANISHED 2"; for (i = 2; i <= 10000; i++) printf ",%d", 2 * i; print "" }'

   This 400 KB log should take a second or so. README.md gives 7 seconds for a million messages, and
   2 to 4 for its slow cases of 10,000 rounds. The release build took 3 min 47 s, and 0.02 s without
   the FETCH lines. Twice the size takes four times as long.

2. **A VANISHED that fills a gap loses its histories, unless its UIDs are consecutive.**

       * 2 EXISTS | * 1 FETCH (FLAGS (\Seen)) | * 2 FETCH (FLAGS (\Flagged)) | * VANISHED 103,105

   Both messages went, so the first is UID 103 and the second is UID 105, each with its flags and
   its removal. NOTES.md says that UIDs are learned "from a VANISHED that fills a gap", and rule 5
   gives them the whole history. The report has no UID 103, and no flags for UID 105. It lists `#1`
   and `#2` as "position no longer known", and never as removed. With known UIDs on either side of
   the gap it's the same, and there `--trace 103` exits with 1 and "the session never shows UID
   103", while `103:104` is read correctly.

3. **After a reopening, a UID STORE leaves old flags in the final mailbox, with no note.**

       a SELECT INBOX | * 1 EXISTS | a OK | * 1 FETCH (UID 101) | b SELECT INBOX | * 1 EXISTS |
       b OK | * 1 FETCH (FLAGS ()) | c UID STORE 101 +FLAGS.SILENT (\Seen) | c OK done

   If the STORE changed anything, it was the message at position 1, so that row needs the "may also
   have changed" note. It gets one if the first four lines are left out. The report gives the row as
   `#2 ()`, which says that it's unread, and also shows UID 101 being marked as read. It has no note.

4. **A UID STORE is dropped, with no note, if its message is announced while it runs.**

       a SELECT INBOX | * 0 EXISTS | a OK | b APPEND INBOX {2+} | hi | b OK [APPENDUID 7 102] done |
       c UID STORE 102 +FLAGS.SILENT (\Seen) | * 1 EXISTS | c OK done | * 1 FETCH (UID 102)

   The message existed before the STORE, which names its UID. By NOTES.md, a UID STORE "also reaches
   a message whose UID is learned later", and there's a note if it may have reached others. So UID
   102 should get `+\Seen`, or at least a note. The report says "no flags seen", and nothing of the
   STORE.

5. **With the server's half alone, some SELECTs aren't taken as reopenings.** NOTES.md says that
   every one is.

       * 2 EXISTS | * OK [UIDVALIDITY 7] | a OK [READ-WRITE] | * 2 FETCH (UID 102 FLAGS ()) |
       b OK UNSELECT completed | * 2 EXISTS | * OK [UIDVALIDITY 7] | * VANISHED (EARLIER) 101 |
       * 2 FETCH (UID 103 FLAGS ()) | c OK [READ-WRITE]

   This is a sound QRESYNC answer, after one message left and one came, and it's read with exit 0
   once the commands are put in. Without them it stops with "position 2 can't be UID 103, since it's
   UID 102".

       * 2 EXISTS | * OK [UIDVALIDITY 7] | a OK | * 1 FETCH (UID 101 FLAGS ()) | * 2 EXISTS |
       * OK [UIDVALIDITY 7] | b OK SELECT completed | * 1 FETCH (FLAGS (\Seen))

   A server may leave out `[READ-WRITE]`. Position 1 may now be another message, so it should have
   no UID. The report marks UID 101 as read, with no note. A test in src/session.tests expects the
   positions to be kept here, so either that or the rule is wrong.

6. **An EXPUNGE or a MOVE that never finishes gets no note.**

       a SELECT INBOX | * 1 EXISTS | a OK | * 1 FETCH (UID 5 FLAGS (\Deleted)) | b EXPUNGE

   By NOTES.md, "a command that would change a mailbox and never finishes gets a note", as `b CLOSE`
   does here. The report shows UID 5 still there, with no note and exit 0. It's the same for
   `UID EXPUNGE 5`, `MOVE 1 Trash` and `STORE $ +FLAGS.SILENT (\Seen)`.

### For the owner to decide
- **Mail that begins with a time can get the wrong message marked, with exit 0.** README.md names
  this gap. In this plain log with CR LF, the logger timed every line but the mail's:

      10:00:00 * 3 EXISTS | 10:00:00 * 1 FETCH (UID 101 BODY[TEXT] {57} | 09:15:02 job done |
      09:15:02 job done | 09:15:02 job done | 10:00:00 ) | 10:00:00 * 1 EXPUNGE |
      10:00:00 * 1 FETCH (FLAGS (\Seen))

  UID 101 was removed, and the next message was read. The report has 3 messages, with UID 101 read.
  If that `)` has no time, the session stops with "its end is unclear", as it does for ordinary mail
  with one such line. So neither gives the report that the log would without times. Should such a
  string be read as it stands, as NOTES.md asks?
- **A MOVE of the wrong message gets no note.** README.md says that the tool tells when "a command"
  names a position that has just changed hands, but only commands that change flags get that note.
  `b MOVE 2 Trash` gets none after `* 2 FETCH (UID 102) | * 3 FETCH (UID 103) | * 1 EXPUNGE`, though
  it takes UID 103. Should MOVE and COPY get it, or should README.md and NOTES.md say less?
- **Two STOREs that are sent together, with a removal before either OK.** As README.md says, the
  second is shown on the shifted message, which may be wrong. Its "had made it" note states that as
  a fact, and only the first STORE's notes show any doubt. Should the second's too?
- **Without the client's half, two mailboxes with one validity number become one.** Some servers give
  all of them the same number. UID 5 of each then shares one history, and the only note is about
  positions. Should it warn of that too?
- **After an unclear VANISHED, one `#` number can stand for two messages.**
  `* 3 EXISTS | * 2 FETCH (FLAGS (a)) | * VANISHED 50 | * 1 FETCH (FLAGS (b))` prints two histories
  for `#2`, and the one at position 1 may really be the first message.
- **A deleted mailbox is still reported with its messages,** with no note, since DELETE isn't
  followed.

## 2027-01-07, at 869964a
I looked where the review above didn't: commands that are sent together or finish out of order,
reconnections, early refusals, CLOSE, the "had made it" note, and other shapes of large input. Its
six bugs aren't repeated here, and the code hasn't changed since.

I also compared 20,000 sessions with what a simulated server of my own really held. A quarter each
ran one command at a time, held back the OKs of a batch, began partway, or lacked the client's half.
None was refused or panicked. Every UID and position was right, in the reports and in the traces
that I took. Flags, which I compared only with the client's half and no note of doubt, were wrong
just for bug 1 below, bug 3 above, and a log that begins after an EXAMINE. A folder as input, a full
disk and escape sequences in a name were handled properly.

### Bugs, worst first
1. **A STORE is applied after the FETCH that followed it, so a message that was read is shown as
   unread.** README.md allows for a server that answers several commands before it finishes one.

       a SELECT INBOX | * 1 EXISTS | a OK | b STORE 1 FLAGS.SILENT (\Flagged) | c FETCH 1 BODY[] |
       * 1 FETCH (FLAGS (\Flagged \Seen) BODY[] "hi") | b OK | c OK

   The message ends as `(\Flagged \Seen)`. That's the server's last word, and what the commands give
   in the order that they were sent. The report ends with `(\Flagged)`, and a `-\Seen` that never
   happened, "assumed from b STORE". There's no note, and it exits with 0. It's the same for
   `-FLAGS.SILENT (\Seen)`, for the UID forms, and if the body comes without flags.

2. **A STORE of the wrong message gets no note if the server reports only its other messages.**

       * 4 EXISTS | * 3 FETCH (UID 103 FLAGS ()) | * 4 FETCH (UID 104 FLAGS (\Seen)) | * 2 EXPUNGE |
       b STORE 1,3 +FLAGS (\Seen) | * 1 FETCH (FLAGS (\Seen)) | b OK

   The app meant UID 103, and hit UID 104, which the server leaves out since it was read already.
   By README.md and NOTES.md, a command gets a note for a position that changed hands, and `STORE 3`
   with a bare OK does. This report has no note, so nothing says why UID 103 is still unread.

3. **A command that a later one has finished before escapes three rules.** Each exits with 0, and
   has no note.

       a SELECT INBOX | * 2 EXISTS | a OK | b SEARCH TEXT x | c NOOP | d UID SEARCH UNSEEN | c OK |
       * SEARCH 1 2 | b OK | * SEARCH 102 | d OK

   A slow SEARCH and a UID SEARCH are both waiting, so by NOTES.md `1 2` is passed over, as it is
   without the NOOP. The report invents UID 1 and UID 2. If `* 1 FETCH (UID 101)` follows, this
   sound session is refused with "position 1 can't be UID 101, since it's UID 1".

       * 1 EXISTS | * OK [UIDVALIDITY 7] | * 1 FETCH (UID 5 FLAGS ()) |
       b UID STORE 5 +FLAGS.SILENT (\Seen) | c NOOP | c OK | * OK [UIDVALIDITY 8] |
       * 1 FETCH (UID 5 FLAGS ()) | b OK

   The STORE was running before the number changed, and names a forgotten UID. README.md says that
   one "during which the validity number changes leaves every history alone". The report marks the
   new UID 5 as read.

       a SELECT INBOX | * 1 EXISTS | a OK | * 1 FETCH (UID 101 FLAGS (\Seen)) |
       b STORE 1 +FLAGS.SILENT (\Deleted) | c NOOP | c OK | d SELECT Sent | * 1 EXISTS |
       * OK [UIDVALIDITY 9] | d OK | b OK

   By NOTES.md, a SELECT that finishes ahead of an earlier command stops the session. The report
   puts INBOX's `\Deleted` on the first message of Sent.

4. **After a reconnection, the new connection's responses go to a command that was lost.** NOTES.md
   gives an unfinished STORE a note, and a test says that a lost command doesn't hold up later ones.

       * OK ready | a1 LOGIN u p | * BYE busy | * OK ready | a1 LOGIN u p | a1 OK |
       a2 SELECT INBOX | * 1 EXISTS | a2 OK

   An app tries again, and begins its tags afresh. INBOX has one message. The program prints no
   report, and exits with 1 and "line 8: no mailbox is open". A PREAUTH connection that drops during
   IDLE and selects again is refused too.

       . SELECT INBOX | * 1 EXISTS | . OK | . STORE 1 +FLAGS.SILENT (\Deleted) | * BYE |
       * OK ready | . LOGIN u p | . OK

   With one tag throughout, as people type it, the STORE never finished, and needs that note. The
   report takes the login's OK for the STORE's, shows `\Deleted` with no note, and exits with 0.

5. **An upload that's refused before its last line makes the next SELECT fail.**

       C: a SELECT INBOX | S: * 1 EXISTS | S: a OK | C: b APPEND Nope {3+} | S: b NO [TRYCREATE] |
       C: hi | C: | C: c SELECT Sent | S: * 4 EXISTS | S: c OK

   A server may refuse at once, and a client that wrote `{3+}` sends the bytes anyway. INBOX has one
   message and Sent has four, as the program says if the NO comes two lines later. It gives INBOX
   four, leaves out Sent, and exits with 1, saying that "an earlier command was unfinished".

6. **A message that survived a CLOSE is called removed again at the next reopening.**

       a SELECT INBOX | * 1 EXISTS | a OK | * 1 FETCH (UID 5 FLAGS (\Deleted)) | b CLOSE | b OK |
       c SELECT INBOX | * 1 EXISTS | c OK | * 1 FETCH (UID 5) | d SELECT INBOX | * 1 EXISTS | d OK |
       e UID STORE 5 -FLAGS.SILENT (\Deleted) | e OK

   Line 10 shows that UID 5 is still there. So it "has no known position", and by NOTES.md the UID
   STORE reaches it, as happens if line 10 also has flags. `--trace 5` says "UID 5 was removed", and
   the report drops the STORE with no note.

7. **Two kinds of large log take over a minute in the release build.** Both are extreme, and both
   grow with the square of their size, which README.md doesn't say of them.

       awk 'BEGIN { n = 100000; print "a SELECT INBOX\n* " n " EXISTS\na OK"
         for (i = 1; i <= n; i++) print "b" i " STORE " i " +FLAGS.SILENT (\\Seen)"
         print "z NOOP\nz OK"; for (i = 1; i <= n; i++) print "b" i " OK" }'

   These 5 MB took 98 s, and 0.2 s without the NOOP. The other is one `UID STORE 2,4,6,… +FLAGS
   (\Seen)` of 250,000 known UIDs, with a FETCH in answer for each. It took 75 s, and 0.5 s as a
   silent STORE. With 100,000 UIDs it took 13 s.

### For the owner to decide
Each of these exits with 0 and has no note.
- **A STORE of a position that a removal has just emptied leaves no sign in the report.** In
  `* 2 EXISTS | * 2 FETCH (UID 102 FLAGS ()) | * 1 EXPUNGE | b STORE 2 +FLAGS.SILENT (\Seen) | b OK`,
  the app missed the newest message for the very reason that this tool looks for. Should it get a
  note, though no other message has that position?
- **A body isn't marked as read if a later command has finished first,** as NOTES.md says.
  `b FETCH 1 BODY[] | c NOOP | c OK | * 1 FETCH (BODY[] "hi") | b OK` leaves the message unread.
- **A refused STORE may have changed some messages.** In `b STORE 1:2 (UNCHANGEDSINCE 9)
  +FLAGS.SILENT (\Seen) | * 1 FETCH (MODSEQ (10)) | b NO [MODIFIED 2]`, the first was changed. The
  report keeps its old flags, as NOTES.md says. Should it warn?
- **`STORE 1:*` skips a message that's announced while it runs,** as README.md says, though the
  EXISTS may have crossed it on the wire. A removal at that moment gets "may also have changed".
- **A new validity number in the tagged OK of a NOOP is passed over.** After `b OK [UIDVALIDITY 8]`,
  the report keeps number 7 and its UIDs. Few servers would send that, but SPEC.md has no exception.
- **A log that begins partway is taken to be writable.** If it was opened by EXAMINE,
  `FETCH BODY[]` is shown as setting `\Seen`, though the line does say "assumed".
