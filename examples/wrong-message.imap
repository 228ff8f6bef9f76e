S: * OK IMAP4rev1 ready
C: a1 SELECT INBOX
S: * 4 EXISTS
S: * OK [UIDVALIDITY 7] UIDs valid
S: a1 OK [READ-WRITE] SELECT completed
C: a2 FETCH 1:4 (UID FLAGS)
S: * 1 FETCH (UID 101 FLAGS (\Seen))
S: * 2 FETCH (UID 102 FLAGS (\Deleted))
S: * 3 FETCH (UID 103 FLAGS ())
S: * 4 FETCH (UID 104 FLAGS (\Flagged))
S: a2 OK FETCH completed
C: a3 UID FETCH 103 BODY.PEEK[TEXT]
S: * 3 FETCH (UID 103 BODY[TEXT] {33}
S: This is only a mail:
S: * 1 EXPUNGE
S: )
S: * 2 EXPUNGE
S: a3 OK FETCH completed
C: a4 STORE 3 +FLAGS (\Seen)
S: * 3 FETCH (FLAGS (\Flagged \Seen))
S: a4 OK STORE completed
