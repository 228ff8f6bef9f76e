// Works out who sent each line of a saved session, and returns whole statements in order.
import ./command
import ./problem { Problem }
import ./statement { Assembler, Statement, is_status_word }
import ./timestamp

pub table Side | label: Str {
  client       | "C:"
  server       | "S:"
}

// Whether the first command or response had a time, or only a later one, or none so far.
type Times = required | optional | unseen

// What the lines of a plain log's current counted string have shown so far.
data StringTimes {
  skipped: Int = 0,  // The bytes that were taken for times.
  has_untimed_line: Bool = false,
}

// Whether the first line that isn't white space had no time. Then the logger timed none of them.
fn StringTimes.began_untimed(self) -> Bool { @has_untimed_line and @skipped == 0 }

// A command that ended before all of it was sent.
data CutOff { sent: Statement, reason: Reason }
type Reason = refused | lost

pub type Transcript {
  line: Int = 0,
  times: Times = :unseen,
  string_times: StringTimes = StringTimes {},
  has_labels: Bool? = none,  // The first line that isn't blank decides this.
  client: Assembler = Assembler.new(),
  server: Assembler = Assembler.new(),
  is_client_waiting: Bool = false,  // For the server's `+`, before it sends a counted string.
  cut_off: CutOff? = none,          // This lasts until the client's next line.
}
  claim @line >= 0 and (@line > 0 or @has_labels is none)
  claim @has_labels is not none or (@client.unfinished is none and @server.unfinished is none)
  claim @string_times.skipped >= 0
  // Each counted string is judged afresh.
  claim @string_times == StringTimes {} or (@is_mid_statement() and @times is not :unseen)

fn Transcript.assembler(self, side: Side) -> read Assembler {
  match side {
    :client => @client
    :server => @server
  }
}

// What a line would be in a log without times.
spec fn Transcript.without_time(self, line: [u8]) -> [u8] {
  if @times is :unseen and @is_mid_statement() { return line }
  if @is_untimed_string(line) { line } else { timestamp.strip(line) else line }
}

// Whether a line begins inside a plain log's counted string, whose first line that isn't white
// space has no time. That may be this line, or may be still to come if this one is white space.
spec fn Transcript.is_untimed_string(self, line: [u8]) -> Bool {
  @is_mid_statement()
    and (if @server.unfinished is not none { @server.owed } else { @client.owed }) > 0
    and @string_times.skipped == 0
    and (@string_times.has_untimed_line or timestamp.strip(line) is none)
}

// Whether the next line of a plain log goes on with a command or a response.
spec fn Transcript.is_mid_statement(self) -> Bool {
  @has_labels != true
    and (@server.unfinished is not none
      or (@client.unfinished is not none and not @is_client_waiting))
}

// Whether a plain log's counted string began with a time, but this line or an earlier one lacks
// one.
pub spec fn Transcript.has_patchy_times(self, line: [u8]) -> Bool {
  @has_labels != true
    and @string_times.skipped > 0
    and (@string_times.has_untimed_line
      or (timestamp.strip(line) is none and not line.trim().is_empty()))
}

// Whether all of a line after its time, with its LF, is owed to a counted string.
pub spec fn Transcript.is_in_string(self, line: [u8]) -> Bool { @owes_all(@without_time(line)) }

spec fn Transcript.owes_all(self, line: [u8]) -> Bool {
  if @has_labels == true {
    return (line.starts_with("S: ") and @server.owed > line.size - 3)
      or (line.starts_with("C: ") and @client.owed > line.size - 3)
  }

  @server.owed > line.size
    or (@client.owed > line.size and not @is_client_waiting and @server.unfinished is none)
}

// Whose a line is, and how many of its bytes are a label, or none if it's blank or lacks its label.
spec fn Transcript.sender(self, line: [u8]) -> (Side, Int)? {
  has_label = line.starts_with("C:") or line.starts_with("S:")
  if @has_labels else has_label {
    if not has_label { return none }
    return (
      if line[0] == 'C' { :client } else { :server },
      if line[2..].starts_with(" ") { 3 } else { 2 },
    )
  }

  if @server.unfinished is not none { return (:server, 0) }
  if @client.unfinished is not none and not @is_client_waiting { return (:client, 0) }
  if line.trim().is_empty() { return none }
  (if looks_like_response(line) { :server } else { :client }, 0)
}

// Whether a line may leave the log with these `times`, and be refused or not.
spec fn Transcript.keeps_rules_of_times(self, line: [u8], times: Times, is_refused: Bool) -> Bool {
  has_time = timestamp.strip(line) is not none
  is_blank = @without_time(line).trim().is_empty()
  begins_with_time = @has_labels is none and has_time and not is_blank
  goes_on = @sender(line) is some((side, _)) and @assembler(side).unfinished is not none

  // Once a log has begun with a time, no command or response begins without one. Nothing in a plain
  // log's counted string can make it a log with times.
  (times is :required) == (@times is :required or begins_with_time)
    and (if @times is :required and not has_time and not is_blank { is_refused or goes_on })
    and (if not has_time or @is_mid_statement() { times == @times })
}

// Whether a line may leave this as what its counted string has shown. The first line that isn't
// white space decides whether the string is untimed, and that lasts until the string ends.
spec fn Transcript.keeps_rules_of_strings(self, line: [u8], after: StringTimes) -> Bool {
  if @times is :unseen or not @is_mid_statement() or not @is_in_string(line) {
    return after == StringTimes {}
  }

  if not @is_untimed_string(line) { return after.skipped > 0 }
  after.skipped == 0
    and after.has_untimed_line == (@string_times.has_untimed_line or not line.trim().is_empty())
}

pub fn Transcript.new() -> Transcript { Transcript {} }

// Takes the file's next line, without its LF.
pub fn Transcript.add_line(edit self, line: [u8]) -> (Side, Statement)? {
  claim if (old self).is_in_string(line) {
    if succeeds { result is none } else { (old self).has_patchy_times(line) }
  }

  // Its sender gets the line without its time and label. The other side is still owed what it was.
  spec written = if old @line == 0 { line.strip_prefix("\u{feff}") else line } else { line }
  spec text = (old self).without_time(written)
  claim if succeeds and (old self).sender(text) is some((side, label_size)) {
    @assembler(side).is_after_line((old self).assembler(side), text[label_size..], result?.1)
      and (result is none or result?.0 == side)
  }

  claim if succeeds and (old self).sender(text)?.0 != :server { identical(@server, old @server) }
  claim if succeeds and (old self).sender(text)?.0 != :client and not old @is_client_waiting {
    identical(@client, old @client)
  }

  claim (old self).keeps_rules_of_times(written, @times, fails)
  claim if succeeds { (old self).keeps_rules_of_strings(written, @string_times) }

  @line += 1
  bytes = if @line == 1 { line.strip_prefix("\u{feff}") else line } else { line }

  // A log without times only pays for a look at each line's first byte.
  may_skip = @times is not :unseen or timestamp.may_begin(bytes)
  (side, content) = try @attribute(if may_skip { @skip_time(bytes) } else { bytes })
  match side {
    :client => {
      statement = @client.add_line(@line, content)
      @is_client_waiting = @client.asked_to_go_on
      @cut_off = none
      (side, try statement)
    }
    :server => {
      statement = try @server.add_line(@line, content)

      // So the command didn't end after all. A refusal may have been of another with the same tag.
      if @cut_off is some(cut_off) and statement.tag() == "+".bytes {
        message = "the server asks for the rest of a {cut_off.reason.name} command"
        fail Problem { line: @line, message }
      }

      if @is_client_waiting { @answer_waiting_client(statement) }
      (side, statement)
    }
  }
}

// Gives up on a command that began before this line, since the rest of it will never come.
pub fn Transcript.lose_command(edit self, line: Int) {
  if @client.unfinished is some(sent) and sent.line < line { @cut_off_command(:lost) }
}

fn Transcript.cut_off_command(edit self, reason: Reason) {
  sent = copy @client.unfinished else panic("the client is partway through a command")
  @cut_off = CutOff { sent, reason }
  @client = Assembler.new()
  @string_times = StringTimes {}
  @is_client_waiting = false
}

// The line of a login that was refused as it waited to send a counted string.
pub fn Transcript.refused_login(self) -> Int? {
  some(CutOff { sent, reason: :refused }) = @cut_off else return none
  if (command.parse(sent) catch _ { return none }).request.is_login() { sent.line } else { none }
}

// As much as was sent of a command with this tag, if it was refused as it waited.
pub fn Transcript.refused_with_tag(self, tag: [u8]) -> read Statement? {
  some(CutOff { sent, reason: :refused }) = @cut_off else return none
  if sent.tag() == tag { sent } else { none }
}

// Fails if the file ended partway through a statement.
pub fn Transcript.finish(self) {
  if @server.unfinished is some(statement) {
    fail Problem { line: statement.line, message: "the session ends inside this response" }
  }

  if @client.unfinished is some(statement) {
    fail Problem { line: statement.line, message: "the session ends inside this command" }
  }
}

// Returns the line as it would be in a log without times.
fn Transcript.skip_time(edit self, line: [u8]) -> [u8] {
  claim identical(self, Transcript { ..old self, times: @times, string_times: @string_times })
  claim if succeeds { result == (old self).without_time(line) }
  claim if fails and (old self).is_in_string(line) { (old self).has_patchy_times(line) }
  claim (old self).keeps_rules_of_times(line, @times, fails)
  claim if succeeds { (old self).keeps_rules_of_strings(line, @string_times) }

  rest = timestamp.strip(line)
  if @has_labels != true and @side_under_way() is some(side) {
    // With no label after it, what looks like a time may be someone's mail.
    if @times is :unseen { return line }

    text = if @assembler(side).owed > 0 and @string_times.began_untimed() {
      line
    } else {
      rest else line
    }

    @check_string_times(side, line, text)
    return text
  }

  if rest is some(text) {
    if @times is not :required and not text.trim().is_empty() {
      @times = if @has_labels is none { :required } else { :optional }
    }

    return text
  }

  if @times is :required and not line.trim().is_empty() and not @is_labeled_continuation(line) {
    fail Problem { line: @line, message: "expected a time" }
  }

  line
}

// If a counted string began with a time and a later line has none, the logger may have timed none
// of them, and then what was skipped was mail. This fails if it would also end well when read that
// way.
fn Transcript.check_string_times(edit self, side: Side, line: [u8], text: [u8]) {
  proved require @is_mid_statement() and @times is not :unseen and text.size <= line.size

  owed = @assembler(side).owed
  skipped = @string_times.skipped + line.size - text.size
  has_untimed_line =
    @string_times.has_untimed_line or (text.size == line.size and not line.trim().is_empty())

  other_end = owed - @string_times.skipped
  if owed > 0 and skipped > 0 and has_untimed_line and 0 <= other_end <= line.size {
    if can_follow_mail(side, if other_end == 0 { text } else { line[other_end..] }) {
      statement = @assembler(side).unfinished else panic("a counted string is in a statement")
      message = "a counted string has times on only some of its lines, so its end is unclear"
      fail Problem { line: statement.line, message }
    }
  }

  @string_times = if owed > text.size {
    StringTimes { skipped, has_untimed_line }
  } else {
    StringTimes {}
  }
}

// Mail may end a command. Otherwise its line goes on, to the end of a list or to another count.
fn can_follow_mail(side: Side, rest: [u8]) -> Bool {
  if rest.trim().is_empty() { return side is :client }
  rest[0] is ' ' | ')' and rest.trim().last() is some(')' | '}')
}

fn Transcript.is_labeled_continuation(self, line: [u8]) -> Bool {
  (side, _) = split_label(line) else return false
  @has_labels == true and @assembler(side).unfinished is not none
}

// In a plain log, the side whose command or response goes on in the next line.
fn Transcript.side_under_way(self) -> Side? {
  if @server.unfinished is not none { return :server }
  if @client.unfinished is not none and not @is_client_waiting { :client } else { none }
}

// Returns who sent the line and what they sent, or none if it only spaces the file out.
fn Transcript.attribute(edit self, line: [u8]) -> (Side, [u8])? {
  proved require @line > 0
  claim identical(self, Transcript { ..old self, has_labels: @has_labels })
  claim if (old self).sender(line) is some((side, label_size)) {
    if succeeds {
      @has_labels is not none
        and result is some((found, content))
        and found == side
        and content == line[label_size..]
    }
  } else {
    fails or result is none
  }

  claim if (old self).owes_all(line) { succeeds }

  if @has_labels != true and @side_under_way() is some(side) { return (side, line) }
  if line.trim().is_empty() { return none }

  labeled = split_label(line)
  if @has_labels is none { @has_labels = labeled is not none }
  if @has_labels == true {
    return labeled else fail Problem { line: @line, message: "expected \"C: \" or \"S: \"" }
  }

  if looks_like_response(line) { return (:server, line) }
  if @is_client_waiting {
    fail Problem { line: @line, message: "expected the server's \"+\" before a counted string" }
  }

  (:client, line)
}

// The server either asks for the counted string, or refuses the command without hearing the rest.
fn Transcript.answer_waiting_client(edit self, response: Statement) {
  proved require @string_times == StringTimes {}

  sent = @client.unfinished else panic("a waiting client is partway through a command")
  if response.tag() == "+".bytes {
    @is_client_waiting = false
  } else if response.tag() == sent.tag() {
    if response.text.words().get(1) is some(status) and status.equals_no_case_ascii("OK") {
      fail Problem { line: response.line, message: "the server accepts an unfinished command" }
    }

    @cut_off_command(:refused)
  }
}

// An editor may have trimmed the space after the label of an empty line.
fn split_label(line: [u8]) -> (Side, [u8])? {
  for side in Side.all {
    rest = line.strip_prefix(side.label) else continue
    return (side, rest.strip_prefix(" ") else rest)
  }

  none
}

// A `*` by itself is the client's, which cancels AUTHENTICATE with it.
fn looks_like_response(line: [u8]) -> Bool {
  match line.words_n(3) {
    [first, ..] if first == "+".bytes => true
    [first, second, ..] => first == "*".bytes or is_status_word(second)
    else => false
  }
}
