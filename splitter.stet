// Decides what each line of a console is, from how far the current command has got.

import ./echo { Echo }
import ./lines { Segment }
import ./prompts { Prompt }
import ./switch_console { Event, Piece, SendOptions }

type Phase =
  | starting  // There has been no prompt yet.
  | idle
  | echoing  // A command has been sent.
  | echoed   // Its reply has no text yet.
  | replying

type Route = reply | other

pub type Splitter {
  phase: Phase = :starting,
  pub readonly prompt: Prompt? = none,
  pub readonly echo: Echo = Echo(""),
  options: SendOptions = SendOptions {},
  // Some text that wasn't the echo has come in its place.
  has_strayed: Bool = false,
  // The latest paging prompt was answered, and nothing shows yet that the switch has read the key.
  is_page_answered: Bool = false,
  // Where the rest of a long line goes.
  route: Route = :other,
}

pub fn Splitter.new() -> Splitter { Splitter {} }

pub fn Splitter.is_idle(self) -> Bool { @phase is :idle }

pub fn Splitter.start(edit self, take command: Echo, options: SendOptions) {
  @phase = :echoing
  @echo = command
  @options = options
  @has_strayed = false
}

pub fn Splitter.take_segment<E>(edit self, segment: Segment, emit: fn(Event) fails E) fails E {
  piece = Piece { text: segment.text, ends_line: segment.ends_line }
  if segment.pager is :erased { @is_page_answered = false }
  if not segment.starts_line {
    @deliver(@route, piece, emit)
  } else if segment.pager is :visible and piece.text.trim().is_empty() {
    // This line break only moves off a paging prompt.
  } else if @phase is :echoing {
    @take_echo(piece, emit)
  } else if not piece.text.is_empty() or @phase is :replying {
    @take_text(piece, emit)
  }
}

// A console that's waiting for its key may draw the same paging prompt again.
pub fn Splitter.take_pager<E>(edit self, emit: fn(Event) fails E) fails E {
  if @is_page_answered { return }
  @is_page_answered = true
  emit(:keys(" "))
}

// The console has gone quiet, and this is all of its last line.
pub fn Splitter.pause_at<E>(edit self, line: [u8], emit: fn(Event) fails E) fails E {
  (prompt, rest) = @split_prompt(line) else return
  if not rest.is_empty() { return }
  if @phase is :echoing {
    // Unless something else has come, the command is still on its way to the switch.
    if not @has_strayed { return }
    emit(:echo_missed)
  }

  @reach_prompt(prompt, emit)
}

fn Splitter.split_prompt(self, line: [u8]) -> (Prompt, [u8])? {
  from line

  if @options.may_rename { prompts.split(line, none) } else { prompts.split(line, @prompt) }
}

fn Splitter.reach_prompt<E>(edit self, prompt: Prompt, emit: fn(Event) fails E) fails E {
  was_idle = @is_idle()
  @phase = :idle
  @prompt = prompt
  @is_page_answered = false
  @options = SendOptions {}
  if not was_idle { emit(:ready(prompt.text())) }
}

fn Splitter.take_echo<E>(edit self, piece: Piece, emit: fn(Event) fails E) fails E {
  typed = if @split_prompt(piece.text) is some((_, rest)) { rest } else { piece.text }
  if typed == @echo.command() {
    @phase = :echoed
    emit(:echo(@echo.command()))
  } else if not typed.is_empty() {
    @has_strayed = true
    @deliver(:other, piece, emit)
  }
}

fn Splitter.take_text<E>(edit self, piece: Piece, emit: fn(Event) fails E) fails E {
  if @phase is :echoed { @phase = :replying }
  @deliver(if @phase is :replying { :reply } else { :other }, piece, emit)
}

fn Splitter.deliver<E>(edit self, route: Route, piece: Piece, emit: fn(Event) fails E) fails E {
  @route = route
  @is_page_answered = false
  match route {
    :reply => emit(:reply(piece))
    :other => emit(:other(piece))
  }
}
