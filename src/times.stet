// Skips the times on a log's lines, and keeps track of which lines have had them.
import ./problem { Problem }
import ./statement { Assembler }
import ./timestamp

// Whether the first command or response had a time, or only a later one, or none so far.
pub type Presence = required | optional | unseen

// What the lines of a plain log's current counted string have shown so far.
pub data StringTimes {
  skipped: Int = 0,  // The bytes that were taken for times.
  has_untimed_line: Bool = false,
}

// Whether the first line that isn't white space had no time. Then the logger timed none of them.
fn StringTimes.began_untimed(self) -> Bool { @has_untimed_line and @skipped == 0 }

fn StringTimes.is_patchy(self) -> Bool { @has_untimed_line and @skipped > 0 }

// `text` is what's left of the line once any time has been skipped.
fn StringTimes.after_line(self, line: [u8], text: [u8]) -> StringTimes {
  StringTimes {
    skipped: @skipped + line.size - text.size,
    has_untimed_line: @has_untimed_line or (text.size == line.size and not line.trim().is_empty()),
  }
}

pub type Times {
  pub readonly presence: Presence = :unseen,
  pub readonly string: StringTimes = StringTimes {},
}
  claim @string.skipped >= 0
  claim @string == StringTimes {} or @presence is not :unseen

pub fn Times.new() -> Times { Times {} }

// A quick test, so that a log without times only pays for a look at each line's first byte.
pub fn Times.may_skip(self, line: [u8]) -> Bool {
  @presence is not :unseen or timestamp.may_begin(line)
}

// For a line that has a label or begins a statement. Returns what follows its time, if it has one.
pub fn Times.skip(edit self, line: [u8], is_first: Bool) -> [u8]? {
  rest = try timestamp.strip(line)
  if @presence is not :required and not rest.trim().is_empty() {
    @presence = if is_first { :required } else { :optional }
  }

  rest
}

// Whether a line that begins a statement has to have a time.
pub fn Times.is_needed_by(self, line: [u8]) -> Bool {
  @presence is :required and not line.trim().is_empty()
}

// For a line of a plain log that goes on with its sender's statement. Returns it as it would be in
// a log without times.
pub fn Times.skip_mid_statement(
  edit self,
  line: [u8],
  sender: Assembler,
  is_command: Bool,
) -> [u8] {
  from line

  // With no label after it, what looks like a time may be someone's mail.
  if @presence is :unseen { return line }

  is_untimed = sender.owed > 0 and @string.began_untimed()
  text = if is_untimed { line } else { timestamp.strip(line) else line }
  string = @string.after_line(line, text)

  // If a counted string began with a time and a later line has none, the logger may have timed none
  // of them, and then what was skipped was mail. So it mustn't also end well when read that way.
  other_end = sender.owed - @string.skipped
  if sender.owed > 0
      and string.is_patchy()
      and 0 <= other_end <= line.size
      and can_follow_mail(if other_end == 0 { text } else { line[other_end..] }, is_command) {
    statement = sender.unfinished else panic("a counted string is in a statement")
    message = "a counted string has times on only some of its lines, so its end is unclear"
    fail Problem { line: statement.line, message }
  }

  @string = if sender.owed > text.size { string } else { StringTimes {} }
  text
}

// For a counted string whose last bytes will never come.
pub fn Times.end_string(edit self) { @string = StringTimes {} }

// Mail may end a command. Otherwise its line goes on, to the end of a list or to another count.
fn can_follow_mail(rest: [u8], is_command: Bool) -> Bool {
  if rest.trim().is_empty() { return is_command }
  rest[0] is ' ' | ')' and rest.trim().last() is some(')' | '}')
}
