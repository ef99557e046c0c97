// Follows an answer until its echo has ended.

part of splitter

// What may show that the console has gone on from an answer.
type Sign =
  | command
  | prompt
  | pager
  | question          // There's a new one, or one that seemed to be asked again has gone.
  | text_after_key    // The echo of one key has text after it.
  | text              // This and the rest are lines that have none of the echo.
  | line_after_blank  // It isn't a notice, so the blank line before it wasn't a notice's own.
  | second_blank

// Only a line of a reply ends an answer that's half shown, since the rest may be a password's. A
// login has no reply, and blank lines aren't in one that has had no text.
table ends_answer(sign: Sign, phase: Phase, is_half_shown: Bool) -> Bool {
  :command or :prompt or :pager | _         | _    => true
  :question or :text_after_key  | _         | _    => true
  :line_after_blank             | :replying | _    => true
  :line_after_blank             | _         | _    => false
  :text                         | :starting | true => false
  :second_blank                 | _         | true => false
  :text or :second_blank        | _         | _    => true
}

// An answer ends nowhere else. If it goes on after a sign, only its own letters are still hidden.
inline fn Splitter.see_sign(edit self, sign: Sign) {
  if not @is_answered { return }
  if ends_answer(sign, @phase, @answer.is_half_shown()) {
    @is_answered = false
  } else {
    @answer.hide_only_letters()
  }
}

// Answers the question that's waiting, when this much of the console's latest line has come.
pub fn Splitter.start_answer<E>(edit self, text: [u8], line_size: Size, emit: fn(Event) fails E)
    fails E {
  require text.size <= echo.max_size

  // `read_answered_line` in proved_questions.stet goes on from here.
  claim if succeeds {
    @is_answered
      and @stage is :absent
      and @answer.has_had_only_notices()
      and identical(@asked, old @asked)
  }

  @stage = :absent

  // Only a command that quotes notices still has any held.
  held = copy @held.value
  asked = copy @asked
  @held.clear()
  held.each_new_notice(asked, notice => @take_text(Piece { text: notice, ends_line: true }, emit))
  @paging.see_text()
  @answer.value = Answer(text, line_size)
  @is_answered = true
  emit(:keys(@answer.keystrokes(@asked)))
}

// Returns what's left of an unfinished line if it ends here, or none if the answer has no part in
// it.
fn Splitter.try_answer(self, line: Segment, notices: Patterns, closes_notices: Bool) -> Kept? {
  from line

  if not @may_have_answer(line, notices) { return none }
  var answer = copy @answer.value
  if @is_line_after_blank(line, notices) { answer.hide_only_letters() }
  is_prompt = @split_prompt(line.text) is not none
  answer.read(Segment { ..line, ends_line: true }, @asked, is_prompt, notices, closes_notices)
}

// Reads a line up to any paging prompt. Returns none if the answer has no part in it.
fn Splitter.read_answer(
  edit self,
  line: Segment,
  pager_size: Size,
  notices: Patterns,
  closes_notices: Bool,
) -> Kept? {
  from line
  require pager_size <= line.text.size

  if @is_line_after_blank(line, notices) { @see_sign(:line_after_blank) }
  if not @may_have_answer(line, notices) { return none }
  text = line.text[..line.text.size - pager_size]
  part = Segment { ..line, text, ends_line: line.ends_line or pager_size > 0 }
  kept = @answer.read(part, @asked, @split_prompt(text) is not none, notices, closes_notices)
  if kept is some(left) {
    if not left.text.is_empty() { @see_sign(:text_after_key) }
  } else if not text.is_empty() {
    @see_sign(:text)
  } else if @holds_blank {
    @see_sign(:second_blank)
  }

  kept
}

// A blank line is held, and this line shows that it's no notice's own. That leaves out one from
// before the answer, and one after a question that was asked again.
fn Splitter.is_line_after_blank(self, line: Segment, notices: Patterns) -> Bool {
  @holds_blank
    and @stage is :absent
    and @answer.is_after_line()
    and not line.has_open_notice
    and not notices.matches(line.text)
}

// A notice in the middle of an echo is surely a new one.
fn Splitter.is_mid_answer(self) -> Bool { @is_answered and @answer.is_cut_short }

fn Splitter.may_have_answer(self, line: Segment, notices: Patterns) -> Bool {
  if not @is_answered { return false }

  // A question that seemed to be asked again may be a slow redraw after all.
  if @stage is not :absent {
    return line.starts_line and @answer.is_shown_after_question(line.text, @asked, notices)
  }

  line.starts_line or line.has_open_notice or @route is :nowhere
}

// Returns an unfinished line without anything that may be an answer's echo.
pub fn Splitter.without_answer(
  self,
  line: Segment,
  notices: Patterns,
  closes_notices: Bool,
) -> [u8] {
  from line

  text = line.text
  if not line.starts_line and @route is :nowhere { return "" }
  if @try_answer(line, notices, closes_notices) is some(kept) {
    return if kept.text.is_empty() { kept.notice else "" } else { kept.text }
  }

  if @follows_key(line) { return @asked.own_part(text) }
  if not @is_answered { return text }

  // A notice that has only begun may follow a part of the answer.
  for end in 1..text.size {
    if @answer.may_be(text[..end]) and notices.matches_so_far(text[end..]) { return text[end..] }
  }

  text
}

// Says whether a line starts with an answered question and its key, and then the latest question.
fn Splitter.follows_key(self, line: Segment) -> Bool {
  @stage is not :absent and line.starts_line and @asked.own_part(line.text).size < line.text.size
}

// An answer may look like a prompt, alone or after its question.
fn Splitter.may_be_answer(self, line: [u8]) -> Bool {
  @is_answered and (line.starts_with(@asked.text()) or @answer.may_be(line))
}
