// Decides which lines are questions.
//
// A line that looks like one is held back, since notices and then a pause may follow it. If
// anything else does, it goes where it would have gone, and so does each redraw of it. A notice
// on such a line is only known for one if the question is, so the whole line is held.

part of splitter

type Stage =
  | absent
  | suspected  // A line that looks like a question has ended, and only notices have come since.
  | waiting    // The caller has been told.

// What came last since the question was drawn. A notice is held if it's on a line that's held.
type Sequel = nothing | line_break | held_notice | notice

// Returns the question that's waiting, given the line that the console hasn't finished.
pub fn Splitter.question(self, line: Segment, tables: Tables) -> Question? {
  from self

  if @stage is :waiting and @can_ask() and @leaves_question(line, tables) {
    @asked.question()
  } else {
    none
  }
}

fn Splitter.follows_question(self) -> Bool { @stage is not :absent or @is_answered }

fn Splitter.can_ask(self) -> Bool { @phase is not :idle | :echoing }

// The question's own line is still to end, or a notice came last.
fn Splitter.can_draw_question(self) -> Bool { @sequel is not :line_break and not @holds_blank }

// Says whether an unfinished line may yet be nothing but the question or a notice.
fn Splitter.leaves_question(self, line: Segment, tables: Tables) -> Bool {
  if not line.starts_line or line.text.is_empty() { return true }
  if @may_be_notice(line.text, tables) { return true }
  if @after_question(line.text) is some(rest) {
    return rest.is_empty() or tables.notices.matches_so_far(rest)
  }

  @can_draw_question() and @asked.text().starts_with(line.text)
}

fn Splitter.may_be_notice(self, line: [u8], tables: Tables) -> Bool {
  tables.notices.matches_so_far(line)
    or (@latest is :notice and tables.further_lines.matches_so_far(line))
}

// If a line draws the question where it can be drawn, returns the rest of the line.
fn Splitter.after_question(self, line: [u8]) -> [u8]? {
  from line

  if @can_draw_question() { @asked.rest_of(line) } else { none }
}

// The console has gone quiet. `is_at_end` says that the cursor is at the end of this line.
pub fn Splitter.pause_at_question<E>(
  edit self,
  line: Segment,
  is_at_end: Bool,
  tables: Tables,
  closes_notices: Bool,
  emit: fn(Event) fails E,
) fails E {
  claim @keeps_command(old self) and identical(@prompt, old @prompt) and @holds_no_more(old self)

  if not @can_ask() or @question(line, tables) is not none { return }
  kept = @try_answer(line, tables.notices, closes_notices)
  if kept is some(left) and left.is_asked_again {
    if not is_at_end { return }
    @sequel = :nothing
  } else if kept is not none
      or @stage is not :suspected
      or not @confirms_question(line, is_at_end, tables.notices) {
    if not is_at_end or line.has_open_notice { return }
    text = kept?.text else if @follows_key(line) { @asked.own_part(line.text) } else { line.text }
    asked = tables.questions.find(text, tables.notices) else return
    if @may_be_other_kind(text, tables) { return }
    if @stage is not :absent { @release_question(emit) }
    @release(emit)
    @suspect(asked)
    @asked.start = max(line.text.size - text.size, 0)
  }

  @stage = :waiting
  if not @expects_quotes() { @give_held_notices(emit) }
  emit(:question(@asked.question()))
}

// Says whether the output has stopped in a notice, just after one, or at the question's redraw.
fn Splitter.confirms_question(self, line: Segment, is_at_end: Bool, notices: Patterns) -> Bool {
  if not line.starts_line or line.is_further_line or notices.matches(line.text) { return true }
  if line.text.is_empty() { return @can_draw_question() }
  rest = @after_question(line.text) else return false
  notices.matches(rest) or (is_at_end and rest.is_empty())
}

// Says whether an unfinished line may be a notice, a prompt or a redraw of the command.
fn Splitter.may_be_other_kind(self, line: [u8], tables: Tables) -> Bool {
  if @may_be_notice(line, tables) { return true }
  if @after_redraw(line, tables.notices) is not none { return true }
  (_, rest) = @split_prompt(line) else return false
  rest.is_empty()
    or tables.notices.matches_so_far(rest)
    or (@phase is :interrupted and @echo.command().starts_with(rest.trim_start()))
}

fn Splitter.suspect(edit self, asked: Asked) {
  if @phase is :echoed | :interrupted { @phase = :asking }
  @stage = :suspected
  @asked = asked
  @see_sign(:question)
  @sequel = :nothing
}

// Takes a line that's either ordinary text or a question.
fn Splitter.take_text_or_question<E>(
  edit self,
  piece: Piece,
  tables: Tables,
  emit: fn(Event) fails E,
) fails E {
  claim @keeps_command(old self) and @holds_no_more(old self)
  claim identical(@held_prompt, old @held_prompt)

  if piece.ends_line
      and @can_ask()
      and not tables.notices.matches(piece.text)
      and tables.questions.find(piece.text, tables.notices) is some(asked) {
    @suspect(asked)
    if @hold(piece, piece.text.size > asked.as_shown().size) { return }
  }

  @take_text(piece, emit)
}

// What to do with a segment that follows a question or its answer.
data Verdict {
  // The console has gone on, so the lines that were held are ordinary ones.
  ends_question: Bool = false,
  // The notices on those lines can't wait any longer.
  gives_notices: Bool = false,
  // What to give of the segment, or none if it's an ordinary one.
  kept: Kept? = none,
}

// Carries out the verdict on a segment, which may end with a paging prompt of this size. Returns
// false if it's still to be taken as an ordinary one.
fn Splitter.take_if_near_question<E>(
  edit self,
  segment: Segment,
  pager_size: Size,
  tables: Tables,
  closes_notices: Bool,
  emit: fn(Event) fails E,
) -> Bool fails E {
  require pager_size <= segment.text.size

  claim @keeps_command(old self) and @holds_no_more(old self)
  claim old @is_answered or not @is_answered
  claim if succeeds and result { @held_prompt is none }
  claim if succeeds and not result { identical(@held_prompt, old @held_prompt) }

  if not @can_ask() or @held_prompt is not none { return false }
  verdict = @read_near_question(segment, pager_size, tables.notices, closes_notices)
  if verdict.ends_question { @release_question(emit) }
  if verdict.gives_notices { @give_held_notices(emit) }
  kept = verdict.kept else return false
  @take_kept_notice(kept, segment, emit)
  if kept.is_asked_again {
    @stage = :suspected
    @sequel = if kept.notice is none { :line_break } else { :notice }
  }

  if not kept.text.is_empty() { @take_kept_text(kept, segment, pager_size, tables, emit) }
  if pager_size > 0 { @take_pager(closes_notices: false, emit: emit) }
  true
}

// Takes the notice that's kept of a segment. If there's none, the rest of a long line is hidden.
inline fn Splitter.take_kept_notice<E>(
  edit self,
  kept: Kept,
  segment: Segment,
  emit: fn(Event) fails E,
) fails E {
  if kept.notice is some(text) {
    piece = Piece { text, ends_line: segment.ends_line or not kept.text.is_empty() }
    goes_on = not segment.starts_line and @route is not :nowhere
    @take_notice_piece(piece, goes_on, segment.is_further_line, emit)
  } else {
    @release(emit)
    @route = :nowhere
  }
}

// Takes the text that's kept of a segment. With no paging prompt after it, it may be a question.
inline fn Splitter.take_kept_text<E>(
  edit self,
  kept: Kept,
  segment: Segment,
  pager_size: Size,
  tables: Tables,
  emit: fn(Event) fails E,
) fails E {
  piece = Piece { text: kept.text, ends_line: segment.ends_line }
  if pager_size > 0 { @take_text(piece, emit) } else { @take_text_or_question(piece, tables, emit) }
  @asked.start = max(segment.text.size - kept.text.size, 0)

  // A quoted notice may be a new one, whose further lines are open too.
  if segment.has_open_notice and kept.notice is none and @expects_quotes() { @latest = :notice }
}

// Reads a segment as an answer's echo, or else as what follows a question. It gives no event.
fn Splitter.read_near_question(
  edit self,
  line: Segment,
  pager_size: Size,
  notices: Patterns,
  closes_notices: Bool,
) -> Verdict {
  from line
  require pager_size <= line.text.size

  claim @has_only_read(old self) and (old @is_answered or not @is_answered)

  // A line that's left to be an ordinary one of the reply has ended the answer.
  claim if @is_answered
      and @is_running()
      and line.starts_line
      and pager_size == 0
      and @asked.text().size > 0
      and not result.ends_question
      and result.kept is none {
    line.text.size == 0
      or line.has_open_notice
      or line.is_further_line
      or (notices.begins(line.text) and result.gives_notices)
  }

  claim if result.kept is some(kept) { kept.is_from(line.text) }
  claim if line.has_open_notice and pager_size > 0 and result.kept is some(kept) {
    not kept.is_asked_again and (result.ends_question or @stage is :absent)
  }

  has_question = @stage is not :absent
  if @read_answer(line, pager_size, notices, closes_notices) is some(kept) {
    return Verdict { ends_question: has_question, kept }
  }

  if not has_question or not line.starts_line { return Verdict {} }
  is_notice = line.has_open_notice
    or line.is_further_line
    or (notices.matches(line.text) and @split_prompt(line.text) is none)
  if is_notice {
    @read_notice_after_question(line, pager_size)
  } else {
    @read_text_after_question(line, notices)
  }
}

// A notice leaves the question as it is. It's held too if the reply may need its line.
fn Splitter.read_notice_after_question(edit self, line: Segment, pager_size: Size) -> Verdict {
  from line

  is_quoted = @expects_quotes()
  if pager_size == 0 and (is_quoted or (line.is_further_line and @sequel is :held_notice)) {
    text = @asked.own_part(line.text)
    return @hold_line(text, notice: text, ends_line: line.ends_line)
  }

  if is_quoted { return Verdict { ends_question: true } }
  @sequel = :notice
  Verdict { gives_notices: true }
}

// Any other line ends the question, unless it draws that again or is the first blank one.
fn Splitter.read_text_after_question(edit self, line: Segment, notices: Patterns) -> Verdict {
  from line

  text = @asked.own_part(line.text)
  if @after_question(line.text) is some(rest)
      and (is_line_end(rest, piece_of(line)) or notices.matches(rest)) {
    @asked.has_space = text.size - rest.size > @asked.text().size
    return @hold_line(text, notice: rest, ends_line: line.ends_line)
  }

  // One blank line may be a notice's own.
  if is_line_end(text, piece_of(line)) and not @holds_blank { return Verdict {} }
  Verdict { ends_question: true, kept: if @follows_key(line) { Kept { text } } else { none } }
}

// Holds a line that shows the question, or a notice that the reply may need, or both.
fn Splitter.hold_line(edit self, line: [u8], notice: [u8], ends_line: Bool) -> Verdict {
  from line, notice

  if @holds_blank and @held.add("") { @holds_blank = false }
  gives_notices = @stage is :waiting and not @expects_quotes()
  if @hold(Piece { text: line, ends_line }, not notice.is_empty()) {
    return Verdict { gives_notices, kept: Kept {} }
  }

  // There's no room to wait any longer, and the reply mustn't lose this line.
  if not notice.is_empty() and not gives_notices {
    return Verdict { ends_question: true, kept: Kept { text: line } }
  }

  if notice.size < line.size { @held.count_redraw() }
  @sequel = if notice.is_empty() { :line_break } else { :notice }
  Verdict { gives_notices, kept: Kept { notice: if notice.is_empty() { none } else { notice } } }
}

// Returns false if there's no room for the line.
fn Splitter.hold(edit self, piece: Piece, has_notice: Bool) -> Bool {
  if not piece.ends_line or not @held.add(piece.text) { return false }
  @sequel = if has_notice { :held_notice } else { :line_break }
  if has_notice { @latest = :notice }
  true
}

fn Splitter.give_held_notices<E>(edit self, emit: fn(Event) fails E) fails E {
  claim identical(self, Splitter { ..old self, held: @held })

  @held.each_new_notice(@asked, text => emit(:notice(Piece { text, ends_line: true })))
  @held.mark_given()
}

// The console has gone on, so this wasn't a question.
fn Splitter.release_question<E>(edit self, emit: fn(Event) fails E) fails E {
  claim @keeps_command(old self) and not @is_near_question()
  claim identical(@held_prompt, old @held_prompt) and @holds_blank == old @holds_blank

  @stage = :absent
  @see_sign(:question)
  if @held.is_empty() { return }

  // This leaves the route alone, since a paging prompt may bring it on inside an open notice.
  @start_text()
  @paging.see_text()
  @held.each_line(@asked, text => {
    piece = Piece { text, ends_line: true }
    emit(if @phase is :replying { :reply(piece) } else { :other(piece) })
  })

  @held.clear()
}
