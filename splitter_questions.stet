// Decides which lines are questions.
//
// A line that looks like one is held back, since notices and then a pause may follow it. If
// anything else does, it goes where it would have gone, and so does each redraw of it. A notice
// on such a line is only known for one if the question is, so the whole line is held.

part of splitter

import hint

type Stage =
  | absent
  | suspected  // A line that looks like a question has ended, and only notices have come since.
  | waiting    // The caller has been told.

// What came last since the question was drawn. A notice is held if it's on a line that's held.
type Sequel = nothing | line_break | held_notice | notice

// Returns the question that's waiting, given the line that the console hasn't finished.
pub fn Splitter.question(
  self,
  line: Segment,
  notices: Patterns,
  further_lines: Patterns,
) -> Question? {
  from self

  if @stage is :waiting and @can_ask() and @leaves_question(line, notices, further_lines) {
    @asked.question()
  } else {
    none
  }
}

fn Splitter.can_ask(self) -> Bool { @phase is not :idle | :echoing }

// The question's own line is still to end, or a notice came last.
fn Splitter.can_draw_question(self) -> Bool { @sequel is not :line_break and not @holds_blank }

// Says whether an unfinished line may yet be nothing but the question or a notice.
fn Splitter.leaves_question(
  self,
  line: Segment,
  notices: Patterns,
  further_lines: Patterns,
) -> Bool {
  if not line.starts_line or line.text.is_empty() { return true }
  if @may_be_notice(line.text, notices, further_lines) { return true }
  if @after_question(line.text) is some(rest) { return rest.is_empty() or notices.may_match(rest) }
  @can_draw_question() and @asked.text().starts_with(line.text)
}

fn Splitter.may_be_notice(self, line: [u8], notices: Patterns, further_lines: Patterns) -> Bool {
  notices.may_match(line) or (@latest is :notice and further_lines.may_match(line))
}

// If a line draws the question where it can be drawn, returns the rest of the line.
fn Splitter.after_question(self, line: [u8]) -> [u8]? {
  from line

  if @can_draw_question() { @asked.rest_of(line) } else { none }
}

// The console has gone quiet. `is_at_end` says that the cursor is at the end of this line.
pub fn Splitter.pause_at_question<E>(
  edit self,
  line: Segment,
  is_at_end: Bool,
  notices: Patterns,
  further_lines: Patterns,
  questions: Questions,
  closes_notices: Bool,
  emit: fn(Event) fails E,
) fails E {
  if not @can_ask() or @question(line, notices, further_lines) is not none { return }
  kept = @try_answer(line, notices, closes_notices)
  if kept is some(left) and left.is_asked_again {
    if not is_at_end { return }
    @sequel = :nothing
  } else if kept is not none
      or @stage is not :suspected
      or not @confirms_question(line, is_at_end, notices) {
    if not is_at_end or line.has_open_notice { return }
    text = kept?.text else if @follows_key(line) { @asked.own_part(line.text) } else { line.text }
    asked = questions.find(text, notices) else return
    if @may_be_other_kind(text, notices, further_lines) { return }
    @release(emit)
    @suspect(asked)
    @asked.start = max(line.text.size - text.size, 0)
  }

  @stage = :waiting
  if not @expects_quotes() { @give_held_notices(emit) }
  emit(:question(@asked.question()))
}

// Says whether the output has stopped in a notice, just after one, or at the question's redraw.
fn Splitter.confirms_question(self, line: Segment, is_at_end: Bool, notices: Patterns) -> Bool {
  if not line.starts_line or line.is_further_line or notices.matches(line.text) { return true }
  if line.text.is_empty() { return @can_draw_question() }
  rest = @after_question(line.text) else return false
  notices.matches(rest) or (is_at_end and rest.is_empty())
}

// Says whether an unfinished line may be a notice, a prompt or a redraw of the command.
fn Splitter.may_be_other_kind(
  self,
  line: [u8],
  notices: Patterns,
  further_lines: Patterns,
) -> Bool {
  if @may_be_notice(line, notices, further_lines) { return true }
  if @after_redraw(line, notices) is not none { return true }
  (_, rest) = @split_prompt(line) else return false
  rest.is_empty()
    or notices.may_match(rest)
    or (@phase is :interrupted and @echo.command().starts_with(rest.trim_start()))
}

fn Splitter.suspect(edit self, asked: Asked) {
  if @phase is :echoed | :interrupted { @phase = :asking }
  @stage = :suspected
  @asked = asked
  @is_answered = false
  @sequel = :nothing
}

// Takes a line that's either ordinary text or a question.
fn Splitter.take_text_or_question<E>(
  edit self,
  piece: Piece,
  notices: Patterns,
  questions: Questions,
  emit: fn(Event) fails E,
) fails E {
  hint.no_inline()
  if piece.ends_line
      and @can_ask()
      and not notices.matches(piece.text)
      and questions.find(piece.text, notices) is some(asked) {
    @suspect(asked)
    if @hold(piece, piece.text.size > asked.as_shown().size) { return }
  }

  @take_text(piece, emit)
}

// Takes a segment that follows a question or its answer. Returns false if it's an ordinary one.
fn Splitter.take_after_question<E>(
  edit self,
  segment: Segment,
  pagers: Patterns,
  notices: Patterns,
  questions: Questions,
  closes_notices: Bool,
  emit: fn(Event) fails E,
) -> Bool fails E {
  hint.no_inline()
  if @read_answer(segment, notices, closes_notices) is some(kept) {
    @take_kept(segment, kept, notices, questions, emit)
  } else if @stage is not :absent and @goes_with_question(segment, pagers, notices) is some(size) {
    @take_question_line(segment, size, notices, questions, emit)
  } else if @follows_key(segment) {
    @release(emit)
    piece = Piece { text: @asked.own_part(segment.text), ends_line: segment.ends_line }
    @take_text_or_question(piece, notices, questions, emit)
  } else {
    return false
  }

  true
}

// If a line shows the question, or is a notice that the reply may need, returns how many of its
// last bytes are a notice's.
fn Splitter.goes_with_question(self, line: Segment, pagers: Patterns, notices: Patterns) -> Size? {
  if not line.starts_line { return none }
  if line.has_open_notice or line.is_further_line or notices.matches(line.text) {
    if line.has_open_notice and @joined_pager_size(line.text, pagers) > 0 { return none }
    is_held = @expects_quotes() or (line.is_further_line and @sequel is :held_notice)
    return if is_held { line.text.size } else { none }
  }

  rest = try @after_question(line.text)
  if is_line_end(rest, piece_of(line)) or notices.matches(rest) { rest.size } else { none }
}

fn Splitter.take_question_line<E>(
  edit self,
  line: Segment,
  notice_size: Size,
  notices: Patterns,
  questions: Questions,
  emit: fn(Event) fails E,
) fails E {
  piece = Piece { text: @asked.own_part(line.text), ends_line: line.ends_line }
  notice = piece.text.last_items(notice_size)
  shown_size = piece.text.size - notice.size
  if shown_size > 0 { @asked.has_space = shown_size > @asked.text().size }
  if @holds_blank and @held.add("") { @holds_blank = false }
  gives_notices = @stage is :waiting and not @expects_quotes()
  if @hold(piece, notice_size > 0) {
    if gives_notices { @give_held_notices(emit) }
  } else if notice_size == 0 {
    @held.count_redraw()
    @sequel = :line_break
  } else if gives_notices {
    if shown_size > 0 { @held.count_redraw() }
    @deliver_notice(Piece { ..piece, text: notice }, emit)
  } else {
    // There's no room to wait any longer, and the reply mustn't lose this line.
    @release(emit)
    @take_text_or_question(piece, notices, questions, emit)
    if line.has_open_notice { @latest = :notice }
  }
}

// Returns false if there's no room for the line.
fn Splitter.hold(edit self, piece: Piece, has_notice: Bool) -> Bool {
  if not piece.ends_line or not @held.add(piece.text) { return false }
  @sequel = if has_notice { :held_notice } else { :line_break }
  if has_notice { @latest = :notice }
  true
}

fn Splitter.give_held_notices<E>(edit self, emit: fn(Event) fails E) fails E {
  hint.no_inline()
  held = copy @held.value
  @held.mark_given()
  questions.each_line(held.new_lines(), line => {
    text = @asked.rest_of(line) else line
    piece = Piece { text, ends_line: true }
    if text.is_empty() { return }
    if @expects_quotes() { @take_text(piece, emit) } else { emit(:notice(piece)) }
  })
}

// The console has gone on, so this wasn't a question.
fn Splitter.release_question<E>(edit self, emit: fn(Event) fails E) fails E {
  hint.no_inline()
  @stage = :absent
  @is_answered = false
  held = replace(edit @held.value, Held())
  asked = copy @asked
  route = @route
  questions.each_line(held.lines(), text => @take_text(Piece { text, ends_line: true }, emit))
  for _ in 0..held.redraws {
    @take_text(Piece { text: asked.as_shown(), ends_line: true }, emit)
  }

  // A paging prompt may have brought this on in the middle of an open notice's line.
  @route = route
}
