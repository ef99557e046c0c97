// Follows an answer until its echo has ended.

part of splitter

// Answers the question that's waiting, when this much of the console's latest line has come.
pub fn Splitter.start_answer<E>(edit self, text: [u8], line_size: Size, emit: fn(Event) fails E)
    fails E {
  require text.size <= echo.max_size

  // Only a command that quotes notices still has any held.
  @give_held_notices(emit)
  @stage = :absent
  @held.value = Held()
  @is_page_answered = false
  @answer.value = Answer(text, line_size)
  @is_answered = true
  emit(:keys(@answer.keystrokes(@asked)))
}

// Returns what's left of an unfinished line if it ends here, or none if the answer has no part in
// it.
fn Splitter.try_answer(self, line: Segment, notices: Patterns, closes_notices: Bool) -> Kept? {
  from line

  if not @may_have_answer(line, notices) { return none }
  var answer = copy @answer.value
  whole = Segment { ..line, ends_line: true }
  if line.has_open_notice { return answer.read_open_notice(whole, 0, @asked) }
  answer.read(whole, @asked, @split_prompt(line.text) is not none, notices, closes_notices)
}

// Reads a line that isn't an open notice's. Returns none if the answer has no part in it, and that
// usually ends the answer.
fn Splitter.read_answer(
  edit self,
  line: Segment,
  notices: Patterns,
  closes_notices: Bool,
) -> Kept? {
  from line

  if line.has_open_notice or not @may_have_answer(line, notices) { return none }
  is_prompt = @split_prompt(line.text) is not none
  kept = @answer.read(line, @asked, is_prompt, notices, closes_notices)

  // One blank line may be a notice's own.
  is_first_blank = line.text.is_empty() and not @holds_blank
  if kept is none and not is_first_blank and not @answer.is_half_shown() { @is_answered = false }
  kept
}

// Reads an open notice's line, up to any paging prompt. A paging prompt ends the line for the echo.
fn Splitter.read_open_answer(edit self, line: Segment, pager_size: Size) -> Kept? {
  from line
  require pager_size <= line.text.size

  if not @is_answered or @stage is not :absent { return none }
  text = line.text[..line.text.size - pager_size]
  ends_line = line.ends_line or pager_size > 0
  @answer.read_open_notice(Segment { ..line, text, ends_line }, 0, @asked)
}

// A notice in the middle of an echo is surely a new one.
fn Splitter.is_mid_answer(self) -> Bool { @is_answered and @answer.is_cut_short }

fn Splitter.may_have_answer(self, line: Segment, notices: Patterns) -> Bool {
  if not @is_answered or @held_prompt is not none { return false }
  if not line.starts_line { return line.has_open_notice or @route is :nowhere }

  // A question that seemed to be asked again may be a slow redraw after all.
  @stage is :absent or @answer.is_redrawn(line.text, @asked, notices)
}

fn Splitter.take_kept<E>(
  edit self,
  line: Segment,
  kept: Kept,
  notices: Patterns,
  questions: Questions,
  emit: fn(Event) fails E,
) fails E {
  if @stage is not :absent { @release_question(emit) }
  if kept.notice is some(text) {
    piece = Piece { text, ends_line: line.ends_line }
    if @expects_quotes() and not @is_mid_answer() {
      @release(emit)
      @take_text(piece, emit)
      @latest = :notice
    } else if line.is_further_line {
      @take_further_line(piece, emit)
    } else {
      @take_notice(piece, emit)
    }
  } else {
    @release(emit)
    @route = :nowhere
  }

  if kept.is_asked_again {
    @stage = :suspected
    @sequel = if kept.notice is none { :line_break } else { :notice }
  }

  if not kept.text.is_empty() {
    @is_answered = false
    piece = Piece { text: kept.text, ends_line: line.ends_line }
    @take_text_or_question(piece, notices, questions, emit)
    @asked.start = max(line.text.size - kept.text.size, 0)
  }
}

// Returns an unfinished line without anything that may be an answer's echo.
pub fn Splitter.without_answer(
  self,
  line: Segment,
  notices: Patterns,
  closes_notices: Bool,
) -> [u8] {
  from line

  text = line.text
  if not line.starts_line and @route is :nowhere { return "" }
  if @try_answer(line, notices, closes_notices) is some(kept) {
    return if kept.text.is_empty() { kept.notice else "" } else { kept.text }
  }

  if @follows_key(line) { return @asked.own_part(text) }
  if not @is_answered { return text }

  // A notice that has only begun may follow a part of the answer.
  for end in 1..text.size {
    if @answer.may_be(text[..end]) and notices.may_match(text[end..]) { return text[end..] }
  }

  text
}

// Says whether a line starts with an answered question and its key, and then the latest question.
fn Splitter.follows_key(self, line: Segment) -> Bool {
  @stage is not :absent and line.starts_line and @asked.own_part(line.text).size < line.text.size
}

// An answer may look like a prompt, alone or after its question.
fn Splitter.may_be_answer(self, line: [u8]) -> Bool {
  @is_answered and (line.starts_with(@asked.text()) or @answer.may_be(line))
}
