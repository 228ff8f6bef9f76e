// A message's flags. IMAP ignores their case, so they're compared that way.
import ./tokens { Tokens }

pub const seen = `\Seen`
pub const deleted = `\Deleted`
const recent = `\Recent`
const system_flags: List<Text> = [`\Answered`, deleted, `\Draft`, `\Flagged`, recent, seen]

// Sorted, and with no flag twice.
pub type FlagSet { pub readonly names: List<Text> = [] }

pub fn FlagSet.of(written: [Str]) -> FlagSet { tidy(written.map(usual_spelling)) }

// Reads a list in parentheses.
pub fn FlagSet.read_list(edit tokens: Tokens) -> FlagSet {
  if not tokens.eat("(") { fail tokens.expected("a list of flags") }
  flags = FlagSet.read_atoms(edit tokens)
  if not tokens.eat(")") { fail tokens.expected("a flag or \")\"") }
  flags
}

pub fn FlagSet.read_atoms(edit tokens: Tokens) -> FlagSet {
  var names = List<Text>()
  while tokens.eat_atom() is some(atom) {
    names.push(usual_spelling(atom.utf8() else fail tokens.expected("a flag in UTF-8")))
  }

  tidy(names)
}

pub fn FlagSet.has(self, flag: Str) -> Bool { @names.any(name => name.equals_no_case_ascii(flag)) }

fn FlagSet.add_all(edit self, other: FlagSet) { self = tidy(@names.take() + other.names) }

pub fn FlagSet.without(self, other: FlagSet) -> FlagSet {
  FlagSet { names: @names.filter(name => not other.has(name)) }
}

// The flags that a client can change.
pub fn FlagSet.storable(self) -> FlagSet { @without(FlagSet.of([recent])) }

// What's known of a message's flags. Until it's complete, the message may have others too.
pub data Flags { set: FlagSet = FlagSet {}, is_complete: Bool = false }

// What a command asks for.
pub type Change = replace(FlagSet) | replace_but_seen(FlagSet) | add(FlagSet) | remove(FlagSet)

// The same change, except that it doesn't clear \Seen.
pub fn Change.leaving_seen(self) -> Change {
  match self {
    :replace(set) if not set.has(seen) => :replace_but_seen(set)
    :remove(set) => :remove(set.without(FlagSet.of([seen])))
    :replace(_) | :replace_but_seen(_) | :add(_) => self
  }
}

pub fn Flags.is_same_as(self, other: Flags) -> Bool {
  @is_complete == other.is_complete
    and @set.names.join(" ").equals_no_case_ascii(other.set.names.join(" "))
}

pub fn Flags.apply(edit self, change: Change) {
  match change {
    // Only the server can change \Recent.
    :replace(set) | :replace_but_seen(set) => {
      @set.names.retain(name => name == recent or (name == seen and change is :replace_but_seen(_)))
      @set.add_all(set)
      @is_complete = true
    }
    :add(set) => @set.add_all(set)
    :remove(set) => @set = @set.without(set)
  }
}

fn usual_spelling(flag: Str) -> Text {
  system_flags.first_where(name => name.equals_no_case_ascii(flag)) else flag
}

fn tidy(take names: List<Text>) -> FlagSet {
  names.sort_by(name => name.lower_ascii())
  names.dedup_by(name => name.lower_ascii())
  FlagSet { names }
}

test "flags are sorted, and their case doesn't matter" {
  var flags = FlagSet.of([`\SEEN`, "Work", "$Junk", "work", `\seen`])
  expect flags.names == ["$Junk", `\Seen`, "Work"]
  expect flags.without(FlagSet.of(["WORK", "other"])).names == ["$Junk", `\Seen`]
  flags.add_all(FlagSet.of(["$junk", deleted]))
  expect flags.names == ["$Junk", deleted, seen, "Work"]
}

test "only replacing the flags makes them all known" {
  var flags = Flags {}
  flags.apply(:add(FlagSet.of([seen, recent, deleted])))
  flags.apply(:remove(FlagSet.of([deleted])))
  expect flags == Flags { set: FlagSet.of([recent, seen]) }
  flags.apply(:replace(FlagSet.of(["Work"])))
  expect flags == Flags { set: FlagSet.of([recent, "Work"]), is_complete: true }
}
