// Takes a question and the echo of its answer out of the console's lines.
//
// The console may echo the answer, print a star for each byte or print nothing, and the answer may
// be a password. So all of the question's line is left out, but for a notice. After a notice the
// console may draw the question again or go on where it was, as it does with a command. Or else the
// line break before the notice was Enter, and the reply comes next.
//
// This only reads the echo. splitter_answers.stet decides what an unrelated line does to it.

import ./echo { Echo }
import ./lines { Segment }
import ./patterns { Patterns }
import ./questions { Asked }

const stars: [u8; echo.max_size] = ['*'; echo.max_size]

// Where the console has got to since the answer.
type Place =
  | start  // Nothing has come, or a closed notice has. The question's line may still go on.
  | open_notice
  | earlier_notice  // An open one that began before the answer, so no redraw can be due to it.
  | line_break

pub type Answer {
  // The two kinds of echo are followed side by side.
  letters: Echo,
  stars: Echo,
  place: Place = :start,
  // If the console is still on the line where it was answered, how much of that had come by then.
  earlier_size: Size?,
  // The latest notice came after a part of the echo, with no other text since.
  pub readonly is_cut_short: Bool = false,
  // Unrelated text has come, so stars or the bare question are no longer taken for the echo.
  hides_only_letters: Bool = false,
}

// What's left of a line without the question and the echo.
pub data Kept {
  notice: [u8]? = none,
  // What follows the echo of one key.
  text: [u8] = "",
  // The question was drawn with none of an echo that was complete, so that's no redraw.
  is_asked_again: Bool = false,
}

pub fn Answer.new(text: [u8], earlier_size: Size) -> Answer {
  require text.size <= echo.max_size

  Answer { letters: Echo(text), stars: Echo(stars[..text.size]), earlier_size }
}

pub fn Answer.text(self) -> [u8] { @letters.command() }

pub fn Answer.keystrokes(self, asked: Asked) -> [u8] {
  from self

  if asked.takes_one_key and not @text().is_empty() { @text() } else { @letters.keystrokes() }
}

fn Answer.is_echoed(self) -> Bool {
  not @text().is_empty() and (@letters.is_complete() or @stars.is_complete())
}

// Some of the answer itself seems to have been echoed, so the rest may come after unrelated text.
pub fn Answer.is_half_shown(self) -> Bool { @letters.least > 0 and not @is_echoed() }

fn Answer.expects_more(self) -> Bool {
  @place is not :line_break or @is_cut_short or @is_half_shown()
}

// Says whether a line that isn't the question's may be nothing but a part of the answer.
pub fn Answer.may_be(self, line: [u8]) -> Bool { @expects_more() and @text().contains(line) }

// The latest line that was read has ended, and had no notice.
pub fn Answer.is_after_line(self) -> Bool { @place is :line_break }

pub fn Answer.hide_only_letters(edit self) { @hides_only_letters = true }

// Says whether a line that starts with the question is the answered one, whatever follows on it.
fn Answer.expects_question(self) -> Bool {
  @place is :start | :open_notice and not @hides_only_letters
}

// Says whether a line has the question, and then something like the echo.
pub fn Answer.is_shown_after_question(self, line: [u8], asked: Asked, notices: Patterns) -> Bool {
  typed = @after_question(line, asked) else return false
  first = typed.first() else return false
  (first == @text().first() or first is '*' | '$') and not notices.matches(typed)
}

// A space is the answer's if it could be, unless the question is known to have one.
fn Answer.after_question(self, line: [u8], asked: Asked) -> [u8]? {
  from line

  rest = try asked.own_part(line).strip_prefix(asked.text())
  if asked.has_space or rest.skip(0, " ") > @text().skip(0, " ") {
    asked.rest_of(line)
  } else {
    rest
  }
}

// Reads a line, or a later piece of the question's or an open notice's. Returns none if it's
// unrelated text.
pub fn Answer.read(
  edit self,
  line: Segment,
  asked: Asked,
  is_prompt: Bool,
  notices: Patterns,
  closes_notices: Bool,
) -> Kept? {
  from line

  claim if result is some(kept) { kept.is_from(line.text) }

  // No text is kept of the line of a question that takes a line.
  claim if (old self).has_had_only_notices()
      and not asked.takes_one_key
      and line.starts_line
      and asked.text().is_prefix_of(line.text) {
    result is some(kept) and kept.text.size == 0
  }

  if line.has_open_notice { return @read_open_notice(line, 0, asked) }
  kept = if not line.starts_line {
    // This is more of the question's line.
    @read_bare_echo(line.text, notices) else notice_in(line.text, notices)
  } else if @after_question(line.text, asked) is some(typed)
      and (@expects_question() or @is_shown_after_question(line.text, asked, notices)) {
    @read_question_line(line.text, typed, asked, notices)
  } else {
    @read_later(line, asked, is_prompt, notices)
  }

  @is_cut_short = kept is not none and (@letters.least > 0 or @stars.least > 0) and not @is_echoed()
  notice = kept?.notice
  if not closes_notices and notice is some(text) and text.size <= line.text.size {
    return @read_open_notice(line, line.text.size - text.size, asked)
  }

  @place = if notice is none { :line_break } else { :start }
  @earlier_size = none
  kept
}

// Reads a line, or a piece of one, that has an open notice from `start` on. The echo may end it.
fn Answer.read_open_notice(edit self, line: Segment, start: Size, asked: Asked) -> Kept {
  from line
  require start <= line.text.size

  claim result.is_from(line.text)

  if @is_echoed() { @is_cut_short = false }
  earlier_size = @earlier_size.take()
  is_earlier = earlier_size is some(size) and (size > start or not line.starts_line)
  if is_earlier { @place = :earlier_notice } else if line.starts_line { @place = :open_notice }
  if not line.ends_line {
    if earlier_size is some(size) { @earlier_size = Size.of(size - line.text.size) }
    return Kept { notice: line.text[start..] }
  }

  // What came before the answer is surely the notice's.
  known = min(max(start, earlier_size else 0), line.text.size)
  rest = line.text[known..]
  echoed = max(@letters.read_end(rest), @stars.read_end(rest))
  if echoed == 0 and is_earlier and @after_key(rest, asked) is some(text) {
    return Kept { notice: line.text[start..known], text }
  }

  Kept { notice: line.text[start..line.text.size - echoed] }
}

// If the answer is one key that's still to be echoed, and the text starts with it, returns the
// rest.
fn Answer.after_key(self, text: [u8], asked: Asked) -> [u8]? {
  from text

  if not asked.takes_one_key or @text().is_empty() or @is_echoed() { return none }
  text.strip_prefix(@text())
}

// Reads the question's line, of which `typed` is the part after the question.
fn Answer.read_question_line(
  edit self,
  line: [u8],
  typed: [u8],
  asked: Asked,
  notices: Patterns,
) -> Kept {
  from typed

  claim result.is_from(typed)

  was_echoed = @is_echoed()
  kept = if @read_echo(line, typed, notices) is some(left) {
    left
  } else if asked.takes_one_key {
    Kept { text: @without_key(typed) }
  } else {
    notice_in(typed, notices)
  }

  Kept { ..kept, is_asked_again: was_echoed and (kept.notice else "").size == typed.size }
}

// Returns what follows a one-key question, without the key or a star for it.
fn Answer.without_key(self, typed: [u8]) -> [u8] {
  from typed

  if @text().is_empty() { return typed }
  typed.strip_prefix(@text()) else typed.strip_prefix("*") else typed
}

// Keeps only a notice of some other kind of echo.
fn notice_in(text: [u8], notices: Patterns) -> Kept {
  from text

  claim result.is_from(text)

  for start in 0..text.size {
    if notices.matches(text[start..]) { return Kept { notice: text[start..] } }
  }

  Kept {}
}

// Reads a line that doesn't have the question.
fn Answer.read_later(
  edit self,
  line: Segment,
  asked: Asked,
  is_prompt: Bool,
  notices: Patterns,
) -> Kept? {
  from line

  claim if result is some(kept) { kept.is_from(line.text) }

  text = line.text
  if @place is :line_break and notices.matches(text) {
    // The line before broke off for this notice, so it's whole.
    _ = @read_bare_echo(text, notices)
    return Kept { notice: text }
  }

  // Only the first blank line after a closed notice can be Enter.
  can_be_echo = if text.is_empty() { @place is :start } else { @expects_more() }
  if can_be_echo and @read_bare_echo(text, notices) is some(kept) { return kept }
  if line.is_further_line { return Kept { notice: text } }
  if is_prompt or @place is not :start { return none }
  Kept { text: try @after_key(text, asked) }
}

// Reads a line whose `typed` part may be the echo and a notice. Returns none if it isn't.
fn Answer.read_echo(edit self, line: [u8], typed: [u8], notices: Patterns) -> Kept? {
  from typed

  as_stars = if @hides_only_letters { none } else { @stars.read(line, typed, notices) }
  reading = try (@letters.read(line, typed, notices) else as_stars)
  if reading is :interrupted(size) { Kept { notice: typed.last_items(size) } } else { Kept {} }
}

// The same, for text with no question before it.
fn Answer.read_bare_echo(edit self, text: [u8], notices: Patterns) -> Kept? {
  from text

  @read_echo(text, text, notices)
}

// The rest is for claims.

// No line has ended since the answer, or else the latest was that of a notice that came after it,
// and no unrelated text has come.
pub spec fn Answer.has_had_only_notices(self) -> Bool {
  @place is :start | :open_notice and not @hides_only_letters
}

pub spec fn Kept.is_from(self, line: [u8]) -> Bool {
  line.contains(@text) and line.contains(@notice else [])
}
