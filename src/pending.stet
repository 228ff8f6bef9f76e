// A command that the server hasn't finished, and what has happened since it was sent.
import ./aim { Aim }
import ./command { Command }
import ./positions { Serial }

pub data Pending {
  command: Command,
  folder: Int?,                   // The one that was selected when it was sent, overtaken or lost.
  is_overtaken: Bool = false,     // Whether a later command has finished before it.
  met: [Bool; 3] = [false; 3],    // For each Interruption, whether one came while it ran.
  first_arrival: Serial? = none,  // The first message that was announced while it was current.
  reported: Set<Serial> = Set(),  // The messages whose flags the server has given in answer to it.
  noted: Serial? = none,          // The message that its "had made it" note is about.
  store: StoreProgress = StoreProgress {},
  select: SelectProgress = SelectProgress {},
}

// What only a STORE keeps.
pub data StoreProgress {
  // These count as reported too, if their UIDs turn out to be ones that it names.
  maybe_reported: Set<Serial> = Set(),
  aim: Aim? = none,  // If it's by position, and has met a removal.
}

// What only a SELECT keeps.
pub data SelectProgress {
  is_answered: Bool = false,     // Whether the server has begun to respond to it.
  met_late_count: Bool = false,  // Whether an EXISTS went to the old mailbox.
}

// What can change the meaning of a command's numbers while it runs.
pub type Interruption = removal | opening | new_validity

pub fn Pending.has_met(self, interruption: Interruption) -> Bool { @met[Int(interruption)] }

// Returns whether it's the first of its kind that the command has met.
pub fn Pending.meet(edit self, interruption: Interruption) -> Bool {
  not replace(edit @met[Int(interruption)], true)
}
