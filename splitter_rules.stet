// The terms of the claims about the splitter.

part of splitter

// A line, or the first piece of a long one.
pub spec data Line { text: [u8], is_whole: Bool, is_open_notice: Bool, is_further_line: Bool }

// Returns the line that a segment starts, if any. A console doesn't page as it echoes, so nothing
// is taken out of a line then.
spec fn Splitter.line_of(self, segment: Segment) -> List<Line> {
  if not segment.starts_line { return [] }
  text = if @is_mid_echo() and not segment.has_open_notice { segment.shown } else { segment.text }
  [
    Line {
      text,
      is_whole: segment.ends_line,
      is_open_notice: segment.has_open_notice,
      is_further_line: segment.is_further_line,
    },
  ]
}

pub spec fn Splitter.is_echoing(self) -> Bool { @phase is :echoing }

// What decides which names a prompt may have.
pub spec data Expected { learned: Prompt?, command: [u8] }

pub spec fn Splitter.expected(self) -> Expected {
  if @options.may_rename { return Expected { learned: none, command: [] } }
  Expected { learned: @prompt, command: @echo.command() }
}

pub spec fn is_bare_prompt(text: [u8], expected: Expected) -> Bool {
  prompts.starts_with_prompt(text, expected.learned, expected.command)
    and prompts.shown_end(text) == text.size
}

spec fn is_prompt_and_notice(text: [u8], expected: Expected, notices: Patterns) -> Bool {
  prompts.starts_with_prompt(text, expected.learned, expected.command)
    and notices.begins(text[prompts.shown_end(text)..])
}

spec fn is_prompt_line(line: Line, expected: Expected) -> Bool {
  line.is_whole and not line.is_open_notice and is_bare_prompt(line.text, expected)
}

spec fn is_blank_line(line: Line) -> Bool { line.is_whole and line.text.size == 0 }

// The line at `at` has a notice that comes straight after a prompt: on the prompt's line, on the
// next, or after one blank line.
pub spec fn is_notice_after_prompt(
  lines: [Line],
  at: Int,
  expected: Expected,
  notices: Patterns,
) -> Bool {
  if not (0 <= at < lines.size) { return false }
  if is_prompt_and_notice(lines[at].text, expected, notices) { return true }
  ((lines[at].is_open_notice and not lines[at].is_further_line) or notices.begins(lines[at].text))
    and ((at >= 1 and is_prompt_line(lines[at - 1], expected))
      or (at >= 2 and is_blank_line(lines[at - 1]) and is_prompt_line(lines[at - 2], expected)))
}

// A prompt that's held is all of the latest line, or of the one before a blank line.
pub spec fn Splitter.holds_only_latest(self) -> Bool {
  held = @held_prompt else return true
  at = @lines.size - if @holds_blank { 2 } else { 1 }
  at >= 0
    and is_prompt_line(@lines[at], @expected())
    and @lines[at].text == held.as_shown()
    and (not @holds_blank or is_blank_line(@lines[at + 1]))
}

// If a prompt is held after this line, then the line is that prompt, or the first blank one after
// it.
spec fn Splitter.holds_just(self, piece: Piece, earlier: Splitter) -> Bool {
  if not identical(@lines, earlier.lines) { return false }
  held = @held_prompt else return true
  piece.ends_line
    and identical(@expected(), earlier.expected())
    and if @holds_blank {
      piece.text.size == 0
        and not earlier.holds_blank
        and identical(@held_prompt, earlier.held_prompt)
    } else {
      piece.text == held.as_shown() and is_bare_prompt(piece.text, @expected())
    }
}

spec fn Splitter.holds_no_more(self, earlier: Splitter) -> Bool {
  @held_prompt is none
    or (identical(@held_prompt, earlier.held_prompt)
      and @holds_blank == earlier.holds_blank
      and identical(@lines, earlier.lines)
      and identical(@expected(), earlier.expected()))
}

// If this line has ended the reply, it's a notice after a prompt that was held or is on the line.
spec fn Splitter.ends_just_at(self, text: [u8], earlier: Splitter, notices: Patterns) -> Bool {
  if earlier.is_idle() { return @is_idle() }
  if not @is_idle() { return identical(@expected(), earlier.expected()) }
  is_prompt_and_notice(text, earlier.expected(), notices)
    or (earlier.held_prompt is not none and notices.begins(text))
}

// If the reply has ended since `earlier`, one of the new lines is a notice straight after the
// prompt.
pub spec fn Splitter.ends_only_at_notice(self, earlier: Splitter, notices: Patterns) -> Bool {
  if not earlier.lines.is_prefix_of(@lines) { return false }
  if earlier.is_idle() { return @is_idle() }
  if not @is_idle() { return identical(@expected(), earlier.expected()) }
  any at in earlier.lines.size..@lines.size {
    is_notice_after_prompt(@lines, at, earlier.expected(), notices)
  }
}

pub proof fn ends_in_steps(first: Splitter, second: Splitter, third: Splitter, notices: Patterns) {
  claim if second.ends_only_at_notice(first, notices)
      and third.ends_only_at_notice(second, notices) {
    third.ends_only_at_notice(first, notices)
  }
}

// A command is running, and nothing shows that it has ended.
pub spec fn Splitter.is_paging(self) -> Bool {
  @phase is :echoed | :interrupted | :asking | :replying and @held_prompt is none
}

// No line is being held, as after any notice away from a question, and the command isn't one that
// quotes notices.
pub spec fn Splitter.is_after_notice_in_reply(self) -> Bool {
  @is_paging() and not @holds_blank and not @options.quotes_notices and not @is_near_question()
}

pub spec fn Splitter.is_after_erasure(self) -> Bool { @latest is :erasure }

// From `start` on, the line is a paging prompt and perhaps a space.
pub spec fn is_last_pager(line: [u8], start: Int, pagers: Patterns) -> Bool {
  if not (0 <= start < line.size) { return false }
  size = pagers.found_in(line[start..]) else return false
  start + size == line.size or (start + size == line.size - 1 and line[line.size - 1] == ' ')
}

pub spec fn Splitter.owes_key(self) -> Bool { not @paging.is_waiting() and not @is_echoing() }

// A stop key has been given, and nothing shows that the console has ignored it.
pub spec fn Splitter.has_given_stop_key(self) -> Bool { @paging.follows_stop_key() }

// The reply has been stopped, and its next paging prompt could be a redraw.
pub spec fn Splitter.risks_spare_stop_key(self) -> Bool {
  @stop_key is not none and @paging.could_be_redraw()
}

// The segment may be of a notice that the command quotes.
pub spec fn Splitter.may_quote(self, segment: Segment, tables: Tables) -> Bool {
  if not segment.starts_line { return @route is :quote }
  @options.quotes_notices
    and (tables.notices.begins(segment.text) or tables.further_lines.begins(segment.text))
}

// What a new paging prompt is to get.
pub spec fn Splitter.page_key(self) -> [u8] {
  if @stop_key is some(key) { [key] } else { " " }
}

// Since `earlier`, no command has started, and nothing but `ready` has ended one or its stop.
pub spec fn Splitter.keeps_stop(self, earlier: Splitter) -> Bool {
  if earlier.is_idle() { return @is_idle() }
  @is_idle() or (@is_running() == earlier.is_running() and @stop_key == earlier.stop_key)
}

pub proof fn keeps_stop_in_steps(first: Splitter, second: Splitter, third: Splitter) {
  claim if second.keeps_stop(first) and third.keeps_stop(second) { third.keeps_stop(first) }
}

pub spec fn Splitter.differs_only_in_stop(self, earlier: Splitter) -> Bool {
  identical(self, Splitter { ..earlier, stop_key: @stop_key })
}

// A command has been sent, and nothing has come yet but parts of its echo, and notices.
pub spec fn Splitter.follows_echo(self) -> Bool {
  @is_mid_echo() and @held_prompt is none and not @is_near_question()
}

pub spec fn Splitter.was_cut_short(self) -> Bool { @cut is not :absent }

// This command has been sent, and none of its echo has come. A notice is due only if its line break
// had come already.
pub spec fn Splitter.awaits_echo(self, command: [u8], earlier: Splitter) -> Bool {
  @follows_echo()
    and not @was_cut_short()
    and @echo.command() == command
    and @echo.is_at(0)
    and @echo.is_notice_due == (earlier.held_prompt is not none or earlier.holds_blank)
}

// No command has ended or been echoed since `earlier`, and the same prompts are expected.
spec fn Splitter.keeps_command(self, earlier: Splitter) -> Bool {
  @is_idle() == earlier.is_idle()
    and @is_echoing() == earlier.is_echoing()
    and @keeps_stop(earlier)
    and identical(@expected(), earlier.expected())
    and identical(@lines, earlier.lines)
}

// A line that looks like a question is being held or is waiting, or an answer's echo may still
// come.
pub spec fn Splitter.is_near_question(self) -> Bool { @stage is not :absent or @is_answered }

// A line may be taken for an answer's echo, or for a redraw of its question.
pub spec fn Splitter.follows_answer(self) -> Bool { @is_answered }

// A question has been asked, in a reply that doesn't quote notices and hasn't ended.
pub spec fn Splitter.is_in_plain_reply_with_question(self) -> Bool {
  @is_paging() and not @options.quotes_notices and @asked.text().size > 0
}

// The line follows an answer, and starts with its question or is a part of the answer itself.
pub spec fn Splitter.could_be_answer(self, line: [u8]) -> Bool {
  @is_answered and (@asked.text().is_prefix_of(line) or @answer.text().contains(line))
}

// The caller has been told of a question, and has neither answered it nor been given its line.
pub spec fn Splitter.has_told(self) -> Bool { @stage is :waiting }

// This may be one of the lines that are held for a question.
pub spec fn Splitter.holds_for_question(self, text: [u8]) -> Bool {
  @stage is not :absent and (text.size == 0 or @held.has(text) or @asked.is_shown_as(text))
}

// A question that takes a line has just been answered, and this line starts with it.
pub spec fn Splitter.is_answered_on(self, line: [u8]) -> Bool {
  @is_answered
    and @stage is :absent
    and @can_ask()
    and @held_prompt is none
    and not @holds_blank
    and not @options.quotes_notices
    and not @asked.takes_one_key
    and @answer.has_had_only_notices()
    and @asked.text().is_prefix_of(line)
}

// Nothing has changed but what's known of the question and its answer, or a blank line is held
// there.
spec fn Splitter.has_only_read(self, earlier: Splitter) -> Bool {
  identical(self, Splitter {
    ..earlier,
    holds_blank: @holds_blank,
    latest: @latest,
    sequel: @sequel,
    asked: @asked,
    is_answered: @is_answered,
    held: @held,
    answer: @answer,
  })
}
