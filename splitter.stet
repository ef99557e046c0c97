// Decides what each line of a console is, from how far the current command has got.

part splitter_answers, splitter_questions, splitter_rules

import ./answers { Answer, Kept }
import ./echo { Echo }
import ./lines { Segment }
import ./paging { Paging }
import ./patterns { Patterns }
import ./prompts { Prompt }
import ./questions { Asked, Held }
import ./switch_console { Event, Piece, Question, SendOptions, StopKey }
import ./tables { Tables }

type Phase =
  | starting  // There has been no prompt yet.
  | idle
  | echoing      // A command has been sent.
  | echoed       // Its reply has no text yet.
  | interrupted  // A notice came as the echo ended, so the console may still redraw the command.
  | asking       // Its reply has no text yet, but a question has ruled out a redraw.
  | replying

// Whether the echo's line ended early. A notice that comes next explains that.
type Cut =
  | absent
  | unexplained
  | by_enter  // The prompt came next, so no later notice explains it.

// What came last, which decides whether the next line can be a further one or a redraw.
type Latest = notice | quote | erasure | other

// A quote is a notice that goes to the reply.
type Route = reply | quote | notice | other | nowhere

pub type Splitter {
  phase: Phase = :starting,
  pub readonly prompt: Prompt? = none,
  pub readonly echo: Echo = Echo(""),
  options: SendOptions = SendOptions {},
  // Some text that wasn't the echo has come in its place.
  has_strayed: Bool = false,
  cut: Cut = :absent,
  // The running command's reply has been stopped, so a paging prompt gets this in place of a space.
  pub readonly stop_key: StopKey? = none,
  paging: Paging = Paging(),
  // The latest lines, if the next one will show what they are: a bare prompt, then a blank line.
  pub readonly held_prompt: Prompt? = none,
  holds_blank: Bool = false,
  latest: Latest = :other,
  // Where the rest of a long line goes.
  route: Route = :other,
  // The latest question, and what has come since.
  stage: Stage = :absent,
  sequel: Sequel = :nothing,
  asked: Asked = Asked(),
  // That question has been answered, and the echo may still come. `ends_answer` says for how long.
  is_answered: Bool = false,
  // These are seldom used. Without boxes, a list of sessions is read about 15% more slowly.
  held: Box<Held> = Box.of(Held()),
  answer: Box<Answer> = Box.of(Answer("", 0)),
  // Every line so far, for claims. It takes no memory.
  pub readonly lines: ProofOnly<List<Line>> = proof_only([]),
}
  // A stop never outlasts its command.
  claim @stop_key is none or @phase is not :starting | :idle

pub fn Splitter.new() -> Splitter { Splitter {} }

pub fn Splitter.is_idle(self) -> Bool { @phase is :idle }

pub fn Splitter.is_running(self) -> Bool { @phase is not :starting | :idle }

pub fn Splitter.is_after_notice(self) -> Bool { @latest is :notice }

// A console doesn't page as it echoes, so what looks like a paging prompt then is in the command.
fn Splitter.is_mid_echo(self) -> Bool { @phase is :echoing and not @has_strayed }

pub fn Splitter.start(edit self, command: [u8], options: SendOptions) {
  require command.size <= echo.max_size

  @phase = :echoing

  // A line that ended while the console was idle was broken off for a notice.
  @echo = Echo(command, is_notice_due: @held_prompt is not none or @holds_blank)
  @options = options
  @has_strayed = false
  @cut = :absent
  @paging.see_command()
  @held_prompt = none
  @holds_blank = false
  @stage = :absent
  @see_sign(:command)
}

pub fn Splitter.stop(edit self, key: StopKey) {
  require @is_running()

  @stop_key = key
}

pub fn Splitter.take_segment<E>(
  edit self,
  segment: Segment,
  tables: Tables,
  closes_notices: Bool,
  emit: fn(Event) fails E,
) fails E {
  claim if (old self).holds_only_latest() { @holds_only_latest() }
  claim @keeps_stop(old self)
  claim if succeeds { identical(@lines, old @lines + (old self).line_of(segment)) }
  claim if succeeds and (old self).holds_only_latest() {
    @ends_only_at_notice(old self, tables.notices)
  }

  spec line = @line_of(segment)
  piece = piece_of(segment)
  if segment.pager is :erased { @paging.see_erased_line() }
  follows_erasure = @latest is :erasure
  follows_quote = @latest is :quote
  if segment.starts_line { @latest = :other }
  has_pager = segment.has_open_notice and segment.ends_line
  pager_size = if has_pager { @joined_pager_size(segment.text, tables.pagers) } else { 0 }
  if @follows_question()
      and @take_if_near_question(segment, pager_size, tables, closes_notices, emit) {
    // The line has been dealt with.
  } else if segment.has_open_notice {
    @take_open_notice(segment, pager_size, emit)
  } else if not segment.starts_line {
    @deliver(@route, piece, emit)
  } else if @is_mid_echo() {
    shown = Piece { ..piece, text: segment.shown }
    @take_echo(shown, segment.is_further_line, tables.notices, closes_notices, emit)
  } else if segment.pager is :visible and piece.ends_line and piece.text.trim().is_empty() {
    // This line break only moves off a paging prompt.
    @release(emit)
  } else if @phase is :echoing {
    @take_echo(piece, segment.is_further_line, tables.notices, closes_notices, emit)
  } else if segment.is_further_line {
    @take_further_line(piece, emit)
  } else if follows_quote and @expects_quotes() and tables.further_lines.matches(piece.text) {
    @take_quoted_line(piece, emit)
  } else {
    // A console that leaves its notices open shows the command again only as it scrolls.
    if not closes_notices and not follows_erasure { @rule_out_redraw() }
    @take_line(piece, segment.may_have_notice, tables, emit)
  }

  @lines = proof_only(@lines + line)
}

pub fn Splitter.take_pager<E>(edit self, closes_notices: Bool, emit: fn(Event) fails E) fails E {
  claim if (old self).holds_only_latest() { @holds_only_latest() }
  claim @is_idle() == (old self).is_idle() and identical(@expected(), (old self).expected())
  claim identical(@lines, old @lines) and @keeps_stop(old self)

  @latest = :other
  if @is_mid_echo() { return }
  @see_sign(:pager)
  if @stage is not :absent { @release_question(emit) }
  @release(emit)
  if @paging.take_pager(@stop_key, closes_notices) is some(key) { emit(:keys([key])) }
}

pub fn Splitter.take_erasure(edit self, closes_notices: Bool) {
  @latest = :erasure
  if @paging.see_erasure(closes_notices) { @rule_out_redraw() }
}

fn Splitter.rule_out_redraw(edit self) {
  if @phase is :interrupted { @phase = :echoed }
}

// The console has gone quiet, and this is all of its last line.
pub fn Splitter.pause_at<E>(edit self, line: [u8], emit: fn(Event) fails E) fails E {
  (prompt, rest) = @split_prompt(line) else return
  if not rest.is_empty() or @may_be_answer(line) { return }
  if @phase is :echoing and not @has_missed_echo() { return }
  if @stage is not :absent { @release_question(emit) }
  @release(emit)
  @reach_prompt(prompt, emit)
}

// The console has gone quiet in an open notice. Returns false to leave that for later: until the
// command has ended, the line may have a part of its echo, a question or an answer's echo.
pub fn Splitter.pause_in_notice<E>(
  edit self,
  segment: Segment,
  tables: Tables,
  emit: fn(Event) fails E,
) -> Bool fails E {
  pager_size = @joined_pager_size(segment.text, tables.pagers)
  if pager_size == 0 and @is_running() and @held_prompt is none { return false }
  if pager_size == 0 and @is_answered { return false }
  spec line = @line_of(segment)
  if not @follows_question()
      or not @take_if_near_question(
        segment,
        pager_size,
        tables,
        closes_notices: false,
        emit: emit,
      ) {
    @take_open_notice(segment, pager_size, emit)
  }

  @lines = proof_only(@lines + line)
  true
}

// Unless something else has come before a prompt, the command is still on its way to the switch.
fn Splitter.has_missed_echo(self) -> Bool { @has_strayed or @cut is not :absent }

inline fn Splitter.split_prompt(self, line: [u8]) -> (Prompt, [u8])? {
  from line

  if @options.may_rename { return prompts.split(line, none, "") }
  prompts.split(line, @prompt, @echo.command())
}

fn Splitter.reach_prompt<E>(edit self, prompt: Prompt, emit: fn(Event) fails E) fails E {
  if @phase is :echoing { emit(:echo_missed) }
  @see_sign(:prompt)
  @paging.see_progress()
  was_idle = @is_idle()
  @phase = :idle
  @prompt = prompt
  @options = SendOptions {}
  @stop_key = none
  if not was_idle { emit(:ready(prompt.text())) }
}

fn Splitter.take_echo<E>(
  edit self,
  piece: Piece,
  is_further_line: Bool,
  notices: Patterns,
  closes_notices: Bool,
  emit: fn(Event) fails E,
) fails E {
  claim if succeeds { @holds_just(piece, old self) } else { @holds_no_more(old self) }
  claim if succeeds and (old self).is_echoing() { @ends_just_at(piece.text, old self, notices) }
  claim if (old self).is_echoing() { @keeps_stop(old self) }

  if @held_prompt is not none and is_line_end(piece.text, piece) { return @hold_blank(emit) }
  @release(emit)
  split = @split_prompt(piece.text)
  if @cut is :unexplained and split is not none { @cut = :by_enter }

  // An open notice may come next, and then this prompt is never drawn again.
  if not closes_notices
      and @has_missed_echo()
      and split is some((prompt, rest))
      and is_line_end(rest, piece) {
    @held_prompt = prompt
    return
  }

  typed = if split is some((_, rest)) { rest.trim_start() } else { piece.text }

  // This lets the claims of `Echo.read` apply to what follows the prompt.
  prove if split is some((_, rest)) and (rest.size == 0 or rest[0] > ' ') {
    typed == piece.text[prompts.shown_end(piece.text)..]
  }

  match @echo.read(piece.text, typed, notices) {
    some(:complete) => @finish_echo(:echoed, emit)
    some(:partial) => if not typed.is_empty() { @cut = :unexplained }
    some(:interrupted(size)) => {
      if @cut is :unexplained { @cut = :absent }
      @take_notice(Piece { ..piece, text: piece.text.last_items(size) }, emit)
    }

    // This comes last, since the rest of a command may start as a further line does.
    none => if is_further_line {
      @take_further_line(piece, emit)
    } else {
      @has_strayed = true
      @deliver(:other, piece, emit)
    }
  }
}

fn Splitter.finish_echo<E>(edit self, next: Phase, emit: fn(Event) fails E) fails E {
  require next is :echoed | :interrupted

  @phase = next
  emit(:echo(@echo.command()))
}

// Returns the size of the paging prompt that ends an open notice's line, or 0 if there's none.
fn Splitter.joined_pager_size(self, line: [u8], pagers: Patterns) -> Size {
  claim result <= line.size
  claim if result > 0 { is_last_pager(line, line.size - result, pagers) }
  claim if result == 0 and @is_paging() {
    every start in 0..line.size - 1 { not is_last_pager(line, start, pagers) }
  }

  if @is_idle() or @is_mid_echo() or @held_prompt is not none { return 0 }
  end = line.size - Int(line.last() == ' ')
  for start in 0..end {
    if pagers.match_size(line[start..]) is some(size) and start + size >= end {
      return line.size - start
    }
  }

  0
}

// The line of an open notice may end with a paging prompt, or else with more of an echo.
fn Splitter.take_open_notice<E>(
  edit self,
  segment: Segment,
  pager_size: Size,
  emit: fn(Event) fails E,
) fails E {
  require pager_size <= segment.text.size

  claim @holds_no_more(old self) and identical(@lines, old @lines) and @keeps_stop(old self)
  claim if succeeds and segment.starts_line { @held_prompt is none }
  claim if (old self).is_idle() {
    @is_idle()
  } else if @is_idle() {
    old @held_prompt is not none and segment.starts_line and not segment.is_further_line
  } else {
    identical(@expected(), (old self).expected())
  }

  has_echo = @phase is :echoing and @held_prompt is none and segment.ends_line and pager_size == 0
  end = segment.text.size - if has_echo { @echo.read_end(segment.text) } else { pager_size }
  piece = Piece { text: segment.text[..end], ends_line: segment.ends_line }
  @take_notice_piece(piece, not segment.starts_line, segment.is_further_line, emit)
  if pager_size > 0 { @take_pager(closes_notices: false, emit: emit) }
  if has_echo {
    // The line break wasn't the notice's own, so it's Enter unless another notice follows or the
    // command scrolls.
    if @echo.is_complete() { @finish_echo(:interrupted, emit) } else { @cut = :unexplained }

    // A notice's last word may pass for a command, but several words are really its echo. So that
    // was Enter, and the reply may start with a traceback of its own.
    command = @echo.command()
    if command.has(' ') and segment.text.ends_with(command) { @latest = :other }
  }
}

// Takes a line that's known to be a notice's, or a piece that goes on with one.
inline fn Splitter.take_notice_piece<E>(
  edit self,
  piece: Piece,
  goes_on: Bool,
  is_further_line: Bool,
  emit: fn(Event) fails E,
) fails E {
  if goes_on {
    @deliver(@route, piece, emit)
  } else if @expects_quotes() and not @is_mid_answer() {
    @release(emit)
    @take_text(piece, emit)

    // A quoted notice may be a new one, whose further lines are open too.
    @latest = :notice
  } else if is_further_line {
    @take_further_line(piece, emit)
  } else {
    @take_notice(piece, emit)
  }
}

// Says whether a line that looks like a notice belongs to the reply.
fn Splitter.expects_quotes(self) -> Bool {
  @options.quotes_notices and @phase is not :echoing and @held_prompt is none
}

// If a line shows the command again after a notice, returns the rest of the line, which is empty or
// another notice. A command that scrolls is shown again without the prompt.
inline fn Splitter.after_redraw(self, line: [u8], notices: Patterns) -> [u8]? {
  from line

  if @phase is not :interrupted or @held_prompt is not none or @echo.command().is_empty() {
    return none
  }

  rest = if @split_prompt(line) is some((_, typed)) {
    try @echo.after_redraw(typed.trim_start())
  } else {
    try @echo.after_scrolled(line)
  }

  if rest.is_empty() or notices.matches(rest) { rest } else { none }
}

inline fn Splitter.take_line<E>(
  edit self,
  piece: Piece,
  may_have_notice: Bool,
  tables: Tables,
  emit: fn(Event) fails E,
) fails E {
  claim if succeeds { @holds_just(piece, old self) } else { @holds_no_more(old self) }
  claim if succeeds { @ends_just_at(piece.text, old self, tables.notices) }
  claim @keeps_stop(old self)

  if is_line_end(piece.text, piece) {
    @hold_blank(emit)
  } else if @after_redraw(piece.text, tables.notices) is some(rest) {
    if not rest.is_empty() { @take_notice(Piece { ..piece, text: rest }, emit) }
  } else if @split_prompt(piece.text) is some((prompt, rest))
      and (is_line_end(rest, piece) or tables.notices.matches(rest)) {
    @release(emit)
    @see_sign(:prompt)
    @held_prompt = prompt
    if not rest.is_empty() { @take_notice(Piece { ..piece, text: rest }, emit) }
  } else if tables.notices.matches(piece.text) {
    if @expects_quotes() { @take_quote(piece, emit) } else { @take_notice(piece, emit) }
  } else {
    @release(emit)

    // Most lines are ruled out at once.
    if tables.questions.has_plausible_end(piece.text)
        or (may_have_notice
          and tables.notices.has_telltale(piece.text)
          and tables.questions.has_plausible_start(piece.text)) {
      @take_text_or_question(piece, tables, emit)
    } else {
      @take_text(piece, emit)
    }
  }
}

fn piece_of(segment: Segment) -> Piece {
  Piece { text: segment.text, ends_line: segment.ends_line }
}

// Says whether nothing is left of a line, given the rest of its piece.
fn is_line_end(rest: [u8], piece: Piece) -> Bool { rest.is_empty() and piece.ends_line }

fn Splitter.hold_blank<E>(edit self, emit: fn(Event) fails E) fails E {
  if @holds_blank { @release(emit) }
  @holds_blank = true
}

// A notice may start with a line break of its own. That's what made any line that is being held, so
// a blank one was never in the reply, and a prompt was really one.
fn Splitter.take_notice<E>(edit self, piece: Piece, emit: fn(Event) fails E) fails E {
  @holds_blank = false
  if @held_prompt.take() is some(prompt) { @reach_prompt(prompt, emit) }
  if @phase is :echoed { @phase = :interrupted }
  @paging.see_notice()
  @latest = :notice
  @deliver(:notice, piece, emit)
}

// The notice's first line has done all that a notice does to the echo, the prompt and the page.
fn Splitter.take_further_line<E>(edit self, piece: Piece, emit: fn(Event) fails E) fails E {
  @release(emit)
  @latest = :notice
  @deliver(:notice, piece, emit)
}

// Takes the first line of a closed notice that belongs to the reply, as does its own blank line.
fn Splitter.take_quote<E>(edit self, piece: Piece, emit: fn(Event) fails E) fails E {
  if @holds_blank { @give_blank(emit) }
  @paging.see_notice()
  @take_quoted_line(piece, emit)
}

fn Splitter.take_quoted_line<E>(edit self, piece: Piece, emit: fn(Event) fails E) fails E {
  @start_text()
  @latest = :quote
  @deliver(:quote, piece, emit)
}

// What comes next isn't a notice, so the lines that were held are ordinary ones.
fn Splitter.release<E>(edit self, emit: fn(Event) fails E) fails E {
  if @held_prompt is some(held) {
    prompt = copy held

    // An empty command is redrawn as a bare prompt.
    is_redraw = @phase is :interrupted and @echo.command().is_empty()
    if not @is_idle() and not is_redraw {
      @take_text(Piece { text: prompt.as_shown(), ends_line: true }, emit)
    }

    @held_prompt = none
  }

  if @holds_blank {
    if @phase is :replying { @paging.see_text() } else { @paging.see_dropped_blank() }
    @give_blank(emit)
  }
}

// A blank line is dropped unless it's in a reply that has had text.
fn Splitter.give_blank<E>(edit self, emit: fn(Event) fails E) fails E {
  @holds_blank = false
  if @phase is :replying { emit(:reply(Piece { text: "", ends_line: true })) }
}

fn Splitter.take_text<E>(edit self, piece: Piece, emit: fn(Event) fails E) fails E {
  @start_text()
  @deliver(if @phase is :replying { :reply } else { :other }, piece, emit)
}

fn Splitter.start_text(edit self) {
  if @phase is :echoed | :interrupted | :asking { @phase = :replying }
}

fn Splitter.deliver<E>(edit self, route: Route, piece: Piece, emit: fn(Event) fails E) fails E {
  @route = route
  if route is :reply | :other { @paging.see_text() }
  if route is :quote | :nowhere { @paging.see_progress() }
  match route {
    :reply | :quote => emit(:reply(piece))
    :notice => emit(:notice(piece))
    :other => emit(:other(piece))
    :nowhere => {}
  }
}
