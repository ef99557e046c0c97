// Decides which lines are questions.
//
// A line that looks like one is held back, since notices and then a pause may follow it. If
// anything else does, it goes where it would have gone, and so does each redraw of it.

part of splitter

type Stage =
  | absent
  | suspected  // A line that looks like a question has ended, and only notices have come since.
  | waiting    // The caller has been told.

// Returns the question that's waiting, given the line that the console hasn't finished.
pub fn Splitter.question(
  self,
  line: Segment,
  notices: Patterns,
  further_lines: Patterns,
) -> Question? {
  from self

  if @stage is :waiting and @can_ask() and @leaves_question(line, notices, further_lines) {
    @asked.question()
  } else {
    none
  }
}

fn Splitter.can_ask(self) -> Bool { @phase is not :idle | :echoing }

// The question's own line is still to end, or a notice came last.
fn Splitter.can_draw_question(self) -> Bool { not @is_question_broken_off and not @holds_blank }

// Says whether an unfinished line may yet be nothing but the question or a notice.
fn Splitter.leaves_question(
  self,
  line: Segment,
  notices: Patterns,
  further_lines: Patterns,
) -> Bool {
  if not line.starts_line or line.text.is_empty() { return true }
  if @may_be_notice(line.text, notices, further_lines) { return true }
  @can_draw_question() and (@asked.text().starts_with(line.text) or @draws_question(line.text))
}

fn Splitter.may_be_notice(self, line: [u8], notices: Patterns, further_lines: Patterns) -> Bool {
  notices.may_match(line) or (@latest is :notice and further_lines.may_match(line))
}

fn Splitter.draws_question(self, line: [u8]) -> Bool {
  @can_draw_question() and @asked.rest_of(line) is some(rest) and rest.is_empty()
}

// The console has gone quiet. `is_at_end` says that the cursor is at the end of this line.
pub fn Splitter.pause_at_question<E>(
  edit self,
  line: Segment,
  is_at_end: Bool,
  notices: Patterns,
  further_lines: Patterns,
  questions: Questions,
  emit: fn(Event) fails E,
) fails E {
  if not @can_ask() or @question(line, notices, further_lines) is not none { return }
  if @stage is not :suspected or not @confirms_question(line, is_at_end, notices) {
    if not is_at_end or @may_be_other_kind(line.text, notices, further_lines) { return }
    asked = questions.find(line.text) else return
    @release(emit)
    @suspect(asked)
  }

  @stage = :waiting
  emit(:question(@asked.question()))
}

// Says whether the output has stopped in a notice, just after one, or at the question's redraw.
fn Splitter.confirms_question(self, line: Segment, is_at_end: Bool, notices: Patterns) -> Bool {
  if not line.starts_line or line.is_further_line or notices.matches(line.text) { return true }
  if line.text.is_empty() { return @can_draw_question() }
  is_at_end and @draws_question(line.text)
}

// Says whether an unfinished line may be a notice, a prompt or a redraw of the command.
fn Splitter.may_be_other_kind(
  self,
  line: [u8],
  notices: Patterns,
  further_lines: Patterns,
) -> Bool {
  if @may_be_notice(line, notices, further_lines) { return true }
  if @after_redraw(line, notices) is not none { return true }
  (_, rest) = @split_prompt(line) else return false
  rest.is_empty()
    or notices.may_match(rest)
    or (@phase is :interrupted and @echo.command().starts_with(rest.trim_start()))
}

fn Splitter.suspect(edit self, asked: Asked) {
  if @phase is :echoed | :interrupted { @phase = :asking }
  @stage = :suspected
  @asked = asked
  @is_question_broken_off = false
  @is_page_answered = false
}

// Takes a line that's either ordinary text or a question.
inline fn Splitter.take_text_or_question<E>(
  edit self,
  piece: Piece,
  notices: Patterns,
  questions: Questions,
  emit: fn(Event) fails E,
) fails E {
  if piece.ends_line
      and @can_ask()
      and questions.find(piece.text) is some(asked)
      and not notices.matches(piece.text) {
    @suspect(asked)
    @hold_question(piece.text)
  } else {
    @take_text(piece, emit)
  }
}

fn Splitter.hold_question(edit self, line: [u8]) {
  @asked.has_space = line.size > @asked.text().size
  @is_question_broken_off = true

  // No console lives to reach this limit.
  @held_drawings = @held_drawings.saturating_add(1)
}

// The console has gone on, so this wasn't a question.
fn Splitter.release_question<E>(edit self, emit: fn(Event) fails E) fails E {
  @stage = :absent
  for _ in 0..replace(edit @held_drawings, 0) {
    line = copy @asked
    @take_text(Piece { text: line.as_shown(), ends_line: true }, emit)
  }
}
