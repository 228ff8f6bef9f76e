// A mailbox through the whole session, across every time that it's opened.
import ./mailbox { Mailbox }
import ./numbers { Count }
import ./uid_store { UidStore }

pub data Folder {
  name: List<u8>? = none,  // Only the client's SELECT gives this.
  mailbox: Mailbox = Mailbox.new(),
  forgotten: List<Forgotten> = [],
  unsettled: List<UidStore> = [],
}

// What a mailbox was until its validity number changed, on `line`.
pub data Forgotten { line: Int, mailbox: Mailbox }

// Brings the histories up to date with the UIDs that are known by now.
pub fn Folder.settle(edit self) {
  for store in @unsettled.take() { store.apply(edit @mailbox) }
}

pub fn Folder.lose_positions(edit self) {
  @settle()
  @mailbox.lose_positions()
}

pub fn Folder.set_validity(edit self, line: Int, validity: Count) {
  if @mailbox.validity is some(before) and before != validity { @settle() }
  if @mailbox.set_validity(validity) is some(mailbox) {
    @forgotten.push(Forgotten { line, mailbox })
  }
}
