// What the session has shown of one message.
import ./flags { FlagSet }
import ./numbers { Position, Uid }

pub data Message { uid: Uid? = none, history: List<Event> = [] }

// `position` is where the message was at the time, if the line named it that way.
pub data Event { line: Int, position: Position?, action: Action }

pub type Action = reported(FlagSet) | removed

// Returns the event that ended the message's life, if it has ended.
pub fn Message.removal(self) -> read Event? {
  last = try @history.last()
  if last.action is :removed { last } else { none }
}

// The last flags that the message was known to have.
pub fn Message.flags(self) -> FlagSet? {
  for event in reverse @history {
    if event.action is :reported(flags) { return flags }
  }

  none
}
