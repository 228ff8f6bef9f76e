// The commands that the client has sent and the server hasn't finished.
import ./bodies { Bodies, Subject }
import ./command { Request }
import ./pending { Interruption, Pending }

pub type Pipeline {
  queue: Deque<Pending> = Deque(),
  turn: Int = 0,  // That of the first in the queue. Each command gets the next as it's sent.
  switches: Deque<Int> = Deque(),  // The turns of those in the queue that open or close a mailbox.
  bodies: Bodies = Bodies.new(),
  searches: [Int; 2] = [0, 0],  // How many unfinished ones are by position, and how many by UID.
  positional: Int = 0,          // How many unfinished commands change flags by position.
  stores: Int = 0,              // How many are STOREs of any kind.
  // A later command has finished before these, so no more responses are put down to them. Like the
  // current one, they're running.
  overtaken: List<Pending> = [],
  pub readonly lost: List<Pending> = [],  // These went with a connection, and will never finish.
}

pub fn Pipeline.new() -> Pipeline { Pipeline {} }

pub fn Pipeline.send(edit self, take pending: Pending) {
  turn = @turn + @queue.size
  match pending.command.request {
    :read_body(target) | :peek_body(target) => @bodies.ask(turn, target)
    :select(_, _) | :close | :unselect => @switches.push_back(turn)
    else => {}
  }

  @tally(pending.command.request, 1)
  @queue.push_back(pending)
}

// Keeps the counts of unfinished commands, as one is sent or ends.
fn Pipeline.tally(edit self, request: Request, step: Int) {
  if request is :search(is_by_uid) { @searches[Int(is_by_uid)] += step }
  if request.is_positional() { @positional += step }
  if request.is_store() { @stores += step }
}

// Those that are still queued belong to the selected folder, even if they were sent before it was.
pub fn Pipeline.unfinished(self, selected: Int?) -> List<Pending> {
  @overtaken + @queue.map(pending => Pending { ..pending, folder: selected else pending.folder })
}

// The command that the server is taken to be working on.
pub fn Pipeline.current(self) -> edit Pending? { @queue.first() }

// The command that has this many ahead of it.
pub fn Pipeline.at(self, index: Int) -> edit Pending? { @queue.get(index) }

// Whether a command that sets \Seen is waiting, for claims.
pub spec fn Pipeline.has_reader(self) -> Bool {
  any index in 0..@queue.size { @queue[index].command.request is :read_body(_) }
}

// Gives a body to the oldest command that wants it from the open mailbox, and returns its index.
pub fn Pipeline.give_body(edit self, subject: Subject) -> Int? {
  claim identical(self, Pipeline { ..old self, bodies: @bodies })

  // It's usually the current command's, which takes no search.
  if @queue.first() is some(first)
      and first.command.request is :read_body(target) | :peek_body(target)
      and @bodies.offer(subject, @turn, target) {
    return 0
  }

  end = @switches.first() else (@turn + @queue.size)
  (try @bodies.serve(subject, @turn, end)) - @turn
}

// Marks every running command, which is the current one and all that are overtaken, and visits
// those that hadn't met this kind of interruption before.
fn Pipeline.interrupt(edit self, interruption: Interruption, visit: fn(edit Pending)) {
  if edit @current() is some(pending) and pending.meet(interruption) { visit(edit pending) }
  for edit pending in reverse @overtaken {
    // If this one has met it, so have the older ones, which were running at the time.
    if not pending.meet(interruption) { break }
    visit(edit pending)
  }
}

// Call this before the positions shift. It visits each running command that has met no removal yet.
pub fn Pipeline.meet_removal(edit self, visit: fn(edit Pending)) { @interrupt(:removal, visit) }

pub fn Pipeline.meet_opening(edit self) {
  @interrupt(:opening, (edit _) => {})
}

pub fn Pipeline.meet_new_validity(edit self) {
  @interrupt(:new_validity, (edit _) => {})

  // Serials begin again, so a command that can still get a response mustn't keep any.
  for turn in @bodies.forget_messages() {
    if edit @at(turn - @turn) is some(served) { served.reported = Set() }
  }

  edit pending = @current() else return
  pending.reported = Set()
  pending.store.maybe_reported = Set()
  pending.first_arrival = none
}

// A SEARCH response has no tag, so then it may list either UIDs or positions.
pub fn Pipeline.has_both_searches(self) -> Bool { @searches.all(count => count > 0) }

// Whether the next command to switch mailboxes is a CLOSE or an UNSELECT.
pub fn Pipeline.is_closing(self) -> Bool {
  @at((@switches.first() else return false) - @turn)?.command.request is some(:close | :unselect)
}

pub fn Pipeline.has_positional(self) -> Bool { @positional > 0 }

pub fn Pipeline.has_store(self) -> Bool { @stores > 0 }

pub fn Pipeline.is_authenticating(self) -> Bool {
  @queue.last() is some(pending) and pending.command.request is :authenticate
}

// Removes the command that a tagged response ends. Returns none if the file doesn't have it.
pub fn Pipeline.complete(edit self, tag: [u8], selected: Int?) -> Pending? {
  pending = try @remove(tag, selected)
  @tally(pending.command.request, -1)
  pending
}

fn Pipeline.remove(edit self, tag: [u8], selected: Int?) -> Pending? {
  if not @queue.any(pending => pending.command.tag == tag) {
    return @overtaken.remove(try @overtaken.find_last_where(pending => pending.command.tag == tag))
  }

  while @current()?.command.tag != tag {
    var overtaken = @pass_over(selected)
    overtaken.is_overtaken = true
    @overtaken.push(overtaken)
  }

  @advance()
}

// Gives up on the commands that were sent before this line.
pub fn Pipeline.lose(edit self, line: Int, selected: Int?) {
  kept = @overtaken.split_off(@overtaken.partition_point(each => each.command.cause.line < line))
  var gone = replace(edit @overtaken, kept)
  while @current() is some(pending) and pending.command.cause.line < line {
    gone.push(@pass_over(selected))
  }

  for pending in gone { @tally(pending.command.request, -1) }
  @lost.append(gone)
}

// Takes the current command out of the queue unfinished. It stays with the folder that's selected.
fn Pipeline.pass_over(edit self, selected: Int?) -> Pending {
  var pending = @advance()
  pending.folder = selected else pending.folder
  pending
}

// Takes the current command out of the queue.
fn Pipeline.advance(edit self) -> Pending {
  pending = @queue.pop_front() else panic("a command is current")
  if @switches.first() == @turn { @switches.pop_front() }
  if @queue.is_empty() { @bodies = Bodies.new() }
  @turn += 1
  pending
}
