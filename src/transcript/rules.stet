// What a line has to do to a transcript. Transcript's claims are in these terms.
part of transcript

// Whose a line is, and how many of its bytes are a label, or none if it's blank or lacks its label.
spec fn Transcript.sender(self, line: [u8]) -> (Side, Int)? {
  has_label = line.starts_with("C:") or line.starts_with("S:")
  if @has_labels else has_label {
    if not has_label { return none }
    return (
      if line[0] == 'C' { :client } else { :server },
      if line[2..].starts_with(" ") { 3 } else { 2 },
    )
  }

  if @server.unfinished is not none { return (:server, 0) }
  if @client.unfinished is not none and not @is_client_waiting { return (:client, 0) }
  if line.trim().is_empty() { return none }
  (if looks_like_response(line) { :server } else { :client }, 0)
}

// Whether the next line of a plain log goes on with a command or a response.
spec fn Transcript.is_mid_statement(self) -> Bool {
  @has_labels != true
    and (@server.unfinished is not none
      or (@client.unfinished is not none and not @is_client_waiting))
}

// Whether all of a line after its time, with its LF, is owed to a counted string.
pub spec fn Transcript.is_in_string(self, line: [u8]) -> Bool { @owes_all(@without_time(line)) }

spec fn Transcript.owes_all(self, line: [u8]) -> Bool {
  if @has_labels == true {
    return (line.starts_with("S: ") and @server.owed > line.size - 3)
      or (line.starts_with("C: ") and @client.owed > line.size - 3)
  }

  @server.owed > line.size
    or (@client.owed > line.size and not @is_client_waiting and @server.unfinished is none)
}

// What a line would be in a log without times.
spec fn Transcript.without_time(self, line: [u8]) -> [u8] {
  if @times.presence is :unseen and @is_mid_statement() { return line }
  if @is_untimed_string(line) { line } else { timestamp.strip(line) else line }
}

// Whether a line begins inside a plain log's counted string, whose first line that isn't white
// space has no time. That may be this line, or may be still to come if this one is white space.
spec fn Transcript.is_untimed_string(self, line: [u8]) -> Bool {
  @is_mid_statement()
    and (if @server.unfinished is not none { @server.owed } else { @client.owed }) > 0
    and @times.string.skipped == 0
    and (@times.string.has_untimed_line or timestamp.strip(line) is none)
}

// Whether a plain log's counted string began with a time, but this line or an earlier one lacks
// one.
pub spec fn Transcript.has_patchy_times(self, line: [u8]) -> Bool {
  @has_labels != true
    and @times.string.skipped > 0
    and (@times.string.has_untimed_line
      or (timestamp.strip(line) is none and not line.trim().is_empty()))
}

// Whether a line may leave the log with this `presence` of times, and be refused or not.
spec fn Transcript.keeps_rules_of_times(
  self,
  line: [u8],
  presence: Presence,
  is_refused: Bool,
) -> Bool {
  has_time = timestamp.strip(line) is not none
  is_blank = @without_time(line).trim().is_empty()
  begins_with_time = @has_labels is none and has_time and not is_blank
  goes_on = @sender(line) is some((side, _)) and @assembler(side).unfinished is not none

  // Once a log has begun with a time, no command or response begins without one. Nothing in a plain
  // log's counted string can make it a log with times.
  (presence is :required) == (@times.presence is :required or begins_with_time)
    and (if @times.presence is :required and not has_time and not is_blank {
      is_refused or goes_on
    })
    and (if not has_time or @is_mid_statement() { presence == @times.presence })
}

// Whether a line may leave this as what its counted string has shown. The first line that isn't
// white space decides whether the string is untimed, and that lasts until the string ends.
spec fn Transcript.keeps_rules_of_strings(self, line: [u8], after: StringTimes) -> Bool {
  if @times.presence is :unseen or not @is_mid_statement() or not @is_in_string(line) {
    return after == StringTimes {}
  }

  if not @is_untimed_string(line) { return after.skipped > 0 }
  after.skipped == 0
    and after.has_untimed_line == (@times.string.has_untimed_line or not line.trim().is_empty())
}
