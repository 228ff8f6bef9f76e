// Works out who sent each line of a saved session, and returns whole statements in order.
part transcript/rules

import ./command
import ./problem { Problem }
import ./statement { Assembler, Statement, is_status_word }
import ./times { Presence, StringTimes, Times }
import ./timestamp

pub table Side | label: Str {
  client       | "C:"
  server       | "S:"
}

// A command that ended before all of it was sent.
data CutOff { sent: Statement, reason: Reason }
type Reason = refused | lost

pub type Transcript {
  line: Int = 0,
  times: Times = Times.new(),
  has_labels: Bool? = none,  // The first line that isn't blank decides this.
  client: Assembler = Assembler.new(),
  server: Assembler = Assembler.new(),
  is_client_waiting: Bool = false,  // For the server's `+`, before it sends a counted string.
  cut_off: CutOff? = none,          // This lasts until the client's next line.
}
  claim @line >= 0 and (@line > 0 or @has_labels is none)
  claim @has_labels is not none or (@client.unfinished is none and @server.unfinished is none)
  // Each counted string is judged afresh.
  claim @times.string == StringTimes {} or @is_mid_statement()

fn Transcript.assembler(self, side: Side) -> read Assembler {
  match side {
    :client => @client
    :server => @server
  }
}

pub fn Transcript.new() -> Transcript { Transcript {} }

// Takes the file's next line, without its LF.
pub fn Transcript.add_line(edit self, line: [u8]) -> (Side, Statement)? {
  claim if (old self).is_in_string(line) {
    if succeeds { result is none } else { (old self).has_patchy_times(line) }
  }

  // Its sender gets the line without its time and label. The other side is still owed what it was.
  spec written = if old @line == 0 { line.strip_prefix("\u{feff}") else line } else { line }
  spec text = (old self).without_time(written)
  claim if succeeds and (old self).sender(text) is some((side, label_size)) {
    @assembler(side).is_after_line((old self).assembler(side), text[label_size..], result?.1)
      and (result is none or result?.0 == side)
  }

  claim if succeeds and (old self).sender(text)?.0 != :server { identical(@server, old @server) }
  claim if succeeds and (old self).sender(text)?.0 != :client and not old @is_client_waiting {
    identical(@client, old @client)
  }

  claim (old self).keeps_rules_of_times(written, @times.presence, fails)
  claim if succeeds { (old self).keeps_rules_of_strings(written, @times.string) }

  @line += 1
  bytes = if @line == 1 { line.strip_prefix("\u{feff}") else line } else { line }
  (side, content) = try @attribute(if @times.may_skip(bytes) { @skip_time(bytes) } else { bytes })
  match side {
    :client => {
      statement = @client.add_line(@line, content)
      @is_client_waiting = @client.asked_to_go_on
      @cut_off = none
      (side, try statement)
    }
    :server => {
      statement = try @server.add_line(@line, content)

      // So the command didn't end after all. A refusal may have been of another with the same tag.
      if @cut_off is some(cut_off) and statement.tag() == "+".bytes {
        message = "the server asks for the rest of a {cut_off.reason.name} command"
        fail Problem { line: @line, message }
      }

      if @is_client_waiting { @answer_waiting_client(statement) }
      (side, statement)
    }
  }
}

// Gives up on a command that began before this line, since the rest of it will never come.
pub fn Transcript.lose_command(edit self, line: Int) {
  if @client.unfinished is some(sent) and sent.line < line { @cut_off_command(:lost) }
}

fn Transcript.cut_off_command(edit self, reason: Reason) {
  sent = copy @client.unfinished else panic("the client is partway through a command")
  @cut_off = CutOff { sent, reason }
  @client = Assembler.new()
  @times.end_string()
  @is_client_waiting = false
}

// The line of a login that was refused as it waited to send a counted string.
pub fn Transcript.refused_login(self) -> Int? {
  some(CutOff { sent, reason: :refused }) = @cut_off else return none
  if (command.parse(sent) catch _ { return none }).request.is_login() { sent.line } else { none }
}

// As much as was sent of a command with this tag, if it was refused as it waited.
pub fn Transcript.refused_with_tag(self, tag: [u8]) -> read Statement? {
  some(CutOff { sent, reason: :refused }) = @cut_off else return none
  if sent.tag() == tag { sent } else { none }
}

// Fails if the file ended partway through a statement.
pub fn Transcript.finish(self) {
  if @server.unfinished is some(statement) {
    fail Problem { line: statement.line, message: "the session ends inside this response" }
  }

  if @client.unfinished is some(statement) {
    fail Problem { line: statement.line, message: "the session ends inside this command" }
  }
}

// Returns the line as it would be in a log without times.
fn Transcript.skip_time(edit self, line: [u8]) -> [u8] {
  claim identical(self, Transcript { ..old self, times: @times })
  claim if succeeds { result == (old self).without_time(line) }
  claim if fails and (old self).is_in_string(line) { (old self).has_patchy_times(line) }
  claim (old self).keeps_rules_of_times(line, @times.presence, fails)
  claim if succeeds { (old self).keeps_rules_of_strings(line, @times.string) }

  if @has_labels != true and @side_under_way() is some(side) {
    return @times.skip_mid_statement(line, @assembler(side), is_command: side is :client)
  }

  if @times.skip(line, is_first: @has_labels is none) is some(rest) { return rest }
  if @times.is_needed_by(line) and not @is_labeled_continuation(line) {
    fail Problem { line: @line, message: "expected a time" }
  }

  line
}

fn Transcript.is_labeled_continuation(self, line: [u8]) -> Bool {
  (side, _) = split_label(line) else return false
  @has_labels == true and @assembler(side).unfinished is not none
}

// In a plain log, the side whose command or response goes on in the next line.
fn Transcript.side_under_way(self) -> Side? {
  if @server.unfinished is not none { return :server }
  if @client.unfinished is not none and not @is_client_waiting { :client } else { none }
}

// Returns who sent the line and what they sent, or none if it only spaces the file out. Every line
// comes here, and a call would add 5% to the work on a long counted string.
inline fn Transcript.attribute(edit self, line: [u8]) -> (Side, [u8])? {
  proved require @line > 0
  claim identical(self, Transcript { ..old self, has_labels: @has_labels })
  claim if (old self).sender(line) is some((side, label_size)) {
    if succeeds {
      @has_labels is not none
        and result is some((found, content))
        and found == side
        and content == line[label_size..]
    }
  } else {
    fails or result is none
  }

  claim if (old self).owes_all(line) { succeeds }

  if @has_labels != true and @side_under_way() is some(side) { return (side, line) }
  if line.trim().is_empty() { return none }

  labeled = split_label(line)
  if @has_labels is none { @has_labels = labeled is not none }
  if @has_labels == true {
    return labeled else fail Problem { line: @line, message: "expected \"C: \" or \"S: \"" }
  }

  if looks_like_response(line) { return (:server, line) }
  if @is_client_waiting {
    fail Problem { line: @line, message: "expected the server's \"+\" before a counted string" }
  }

  (:client, line)
}

// The server either asks for the counted string, or refuses the command without hearing the rest.
fn Transcript.answer_waiting_client(edit self, response: Statement) {
  proved require @times.string == StringTimes {}

  sent = @client.unfinished else panic("a waiting client is partway through a command")
  if response.tag() == "+".bytes {
    @is_client_waiting = false
  } else if response.tag() == sent.tag() {
    if response.text.words().get(1) is some(status) and status.equals_no_case_ascii("OK") {
      fail Problem { line: response.line, message: "the server accepts an unfinished command" }
    }

    @cut_off_command(:refused)
  }
}

// An editor may have trimmed the space after the label of an empty line.
fn split_label(line: [u8]) -> (Side, [u8])? {
  for side in Side.all {
    rest = line.strip_prefix(side.label) else continue
    return (side, rest.strip_prefix(" ") else rest)
  }

  none
}

// A `*` by itself is the client's, which cancels AUTHENTICATE with it.
fn looks_like_response(line: [u8]) -> Bool {
  match line.words_n(3) {
    [first, ..] if first == "+".bytes => true
    [first, second, ..] => first == "*".bytes or is_status_word(second)
    else => false
  }
}
