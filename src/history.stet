// What the session has shown of one message.
import ./flags { Change, FlagSet, Flags }
import ./numbers { Position, Uid }

pub data Message { uid: Uid? = none, history: List<Event> = [] }

pub data Event {
  line: Int,
  position: Position?,  // Where the message was at the time, if it was named that way.
  action: Action,
  cause: Frozen<Cause>? = none,
}

pub type Action =
  | reported(FlagSet)
  | assumed(Change)  // The server accepted a command, and didn't say what came of it.
  | removed

// A command of the client's. Its title is its tag and its name, as in "a4 STORE".
pub data Cause { line: Int, title: Text }

pub fn Event.apply_to(self, edit flags: Flags) {
  match @action {
    :reported(set) => flags = Flags { set, is_complete: true }
    :assumed(change) => flags.apply(change)
    :removed => {}
  }
}

// Returns the event that ended the message's life, if it has ended.
pub fn Message.removal(self) -> read Event? {
  last = try @history.last()
  if last.action is :removed { last } else { none }
}

// The last flags that the message was known to have.
pub fn Message.flags(self) -> Flags {
  // Every CLOSE asks this, so it mustn't replay what the latest report has replaced.
  start = @history.find_last_where(event => event.action is :reported(_)) else 0
  var flags = Flags {}
  for event in @history[start..] { event.apply_to(edit flags) }
  flags
}
