// For a trace: the commands that name particular messages, and where each is judged.
import ./command { Target }
import ./history { Cause }
import ./response { Outcome }
import ./statement { Statement }

pub data Mention {
  cause: Frozen<Cause>,
  target: Target,
  line: Int,  // Where it became the current command, or finished if that was sooner.
  outcome: Outcome?,
}

// The mailbox that's open. Until the session shows otherwise, that's one from before it begins.
pub type Place = folder(index: Int) | nameless | closed

data Sent {
  cause: Frozen<Cause>,
  target: Target,
  judged_at: (Int, Place)? = none,  // The line, and the mailbox that was open after it.
  outcome: Outcome? = none,
}

pub type Mentions {
  sent: List<Sent> = [],  // In order of line.
  idle_since: Int? = 0,   // The line since which no command has been current.
}

pub fn Mentions.new() -> Mentions { Mentions {} }

pub fn Mentions.send(edit self, statement: Statement) {
  (cause, target) = command.parse_mention(statement) else return
  @sent.push(Sent { cause, target })
}

// Call this after each line that may have changed which command is current.
pub fn Mentions.set_current(edit self, line: Int, current: Frozen<Cause>?, place: Place) {
  cause = current else {
    @idle_since = @idle_since else line
    return
  }

  // A command that takes several lines may have begun while an earlier one was unfinished.
  start = max(line, @idle_since.take() else line)
  edit sent = @find(cause) else return
  sent.judged_at = sent.judged_at else (start, place)
}

pub fn Mentions.finish(edit self, line: Int, cause: Cause, outcome: Outcome, place: Place) {
  edit sent = @find(cause) else return
  sent.judged_at = sent.judged_at else (line, place)
  sent.outcome = outcome
}

// Takes in a command that ended as it waited to send a counted string, and so was never whole.
pub fn Mentions.refuse(edit self, line: Int, statement: Statement, outcome: Outcome, place: Place) {
  (cause, target) = command.parse_mention(statement) else return
  if @find(cause) is not none { return }

  start = if @idle_since is some(idle) { max(cause.line, idle) } else { line }
  @sent.push(Sent { cause, target, judged_at: (start, place), outcome })
}

fn Mentions.find(self, cause: Cause) -> edit Sent? {
  at = @sent.partition_point(sent => sent.cause.line < cause.line)
  if @sent.get(at)?.cause.line != cause.line { return none }
  @sent[at]
}

// Returns those that were judged, in order of that line, and of sending within it.
pub fn Mentions.into_judged(take self) -> List<(Place, Mention)> {
  var judged = List<(Place, Mention)>()
  for each_sent in take @sent {
    Sent { cause, target, judged_at, outcome } = take each_sent
    (line, place) = judged_at else continue
    judged.push((place, Mention { cause, target, line, outcome }))
  }

  judged.sort_by(((_, mention)) => mention.line)
  judged
}
