// Divides a network switch's console output into command echoes, replies, paging prompts and
// unsolicited notices, so that a script knows when to send its next command.
//
// The caller does all the reading, writing and waiting. It gives a Session each chunk that arrives
// (`feed`), tells it when the console has gone quiet (`pause`), and acts on the events.

pub module

part dialect

import ./echo
import ./lines { LineReader }
import ./patterns { Patterns }
import ./prompts
import ./questions { Questions }
import ./splitter { Splitter }
import ./tables { Tables }

// The most bytes that a command may have. IOS takes a few less.
pub const max_command_size = echo.max_size

pub const max_answer_size = echo.max_size

// An event's bytes are borrowed, so copy the ones that you want to keep.
pub type Event =
  // The console is at this prompt. Any reply is complete, and the next command can be sent.
  | ready([u8])
  // Write these keystrokes to the console: a command, an answer, or the key for a paging prompt.
  | keys([u8])
  // The console has echoed this command, so its reply comes next.
  | echo([u8])
  // The console is back at its prompt, but never echoed the command as it was sent. Something may
  // have run all the same. What it printed came as `other`, and `ready` comes next.
  | echo_missed
  // The console is waiting for an `answer`. That's said once for each question.
  | question(Question)
  | reply(Piece)
  // A line that the switch printed of its own accord, as when a link went down.
  | notice(Piece)
  // Any other text, such as a login banner.
  | other(Piece)

// A question, as in "Password:", without any space after it.
pub data Question { text: [u8], takes_one_key: Bool }

// A line without its line break. One of over 512 bytes comes in several pieces.
pub data Piece { text: [u8], ends_line: Bool }

// Adds the piece to a text whose lines end with "\n".
pub fn Piece.append_to(self, edit output: List<u8>) {
  output.extend(@text)
  if @ends_line { output.push('\n') }
}

pub type SendError = not_ready | too_long | control_byte

SendError is Shown {
  fn text(self) -> Text {
    match self {
      :not_ready => "the console isn't at its prompt"
      :too_long => "a command can have at most {max_command_size} bytes"
      :control_byte => "a command can't have a line break, a tab or another control byte"
    }
  }
}

pub type AnswerError = no_question | too_long | not_one_key | control_byte

AnswerError is Shown {
  fn text(self) -> Text {
    match self {
      :no_question => "no question is waiting"
      :too_long => "an answer can have at most {max_answer_size} bytes"
      :not_one_key => "this question takes one key"
      :control_byte => "an answer can't have a line break, a tab or another control byte"
    }
  }
}

pub type StopError = no_command

StopError is Shown {
  fn text(self) -> Text { "no command is running" }
}

// The state of one console.
pub type Session {
  dialect: Dialect,
  // The console prints a line break after each notice, as IOS does with `logging synchronous`. If a
  // command changes that, change this when its reply has ended.
  pub closes_notices: Bool,
  reader: LineReader,
  splitter: Splitter,
}
  claim @reader.has_whole_line()
  claim @reader.is_marked(@dialect.tables.value)
  claim @splitter.holds_only_latest()

pub fn Session.new(dialect: Dialect, closes_notices: Bool = true) -> Session {
  claim not result.is_running()

  Session { dialect, closes_notices, reader: LineReader(), splitter: Splitter() }
}

// Reads the next chunk of the console's output, which may be cut anywhere. If `handle` fails, the
// rest of the chunk is lost, so give the session up.
pub fn Session.feed<E>(edit self, chunk: [u8], handle: fn(Event) fails E) fails E {
  // Without a pause, a reply ends only at a notice that comes straight after the prompt.
  claim if succeeds {
    @splitter.ends_only_at_notice(old @splitter, @dialect.tables.notices)
  }

  // A stop lasts until the reply ends.
  claim if succeeds { @splitter.keeps_stop(old @splitter) }

  // Text in the middle of a line is never taken for the start of one.
  claim before Splitter.take_segment(_, segment) { segment.has_whole_line() }
  claim if succeeds { identical(@reader.cursor, (old @reader.cursor).after(chunk)) }

  // No line keeps a paging prompt at its start.
  claim before Splitter.take_segment(_, segment) { segment.is_marked(old @dialect.tables.value) }

  if @closes_notices {
    @read(chunk, closes_notices: true, handle: handle)
  } else {
    @read(chunk, closes_notices: false, handle: handle)
  }
}

// Each kind of console gets its own copy of this, so that neither pays for the other. That takes a
// constant `closes_notices`, which is why it's passed beside the tables and not in a record.
inline fn Session.read<E>(edit self, chunk: [u8], closes_notices: Bool, handle: fn(Event) fails E)
    fails E {
  tables = @dialect.tables.value
  spec first = @splitter
  @reader.read(chunk, tables, closes_notices, found => {
    invariant @splitter.holds_only_latest()
    invariant @splitter.ends_only_at_notice(first, tables.notices)

    // Until `ready`, each line and paging prompt is read with any stop that came before the chunk.
    invariant @splitter.keeps_stop(first)

    spec before = @splitter
    match found {
      :segment(segment) => @splitter.take_segment(segment, tables, closes_notices, handle)
      :pager => @splitter.take_pager(closes_notices, handle)
      :erasure => @splitter.take_erasure(closes_notices)
    }

    prove @splitter.keeps_stop(before)
    proof splitter.keeps_stop_in_steps(first, before, @splitter)
    proof splitter.ends_in_steps(first, before, @splitter, tables.notices)
    @splitter.is_after_notice()
  })
}

// Tells the session that nothing has arrived for a moment. That's what tells a prompt from a line
// that only starts like one. It does nothing unless the output has stopped at a prompt or a
// question, or in a notice that the console leaves open.
pub fn Session.pause<E>(edit self, handle: fn(Event) fails E) fails E {
  // Prompt-like text after other text never ends a reply.
  claim if @is_ready() and not (old self).is_ready() {
    ((old self).reader.waiting_at() is some(line)
        and is_one_prompt(line)
        and (old self).reader.is_at_whole_line())
      or (old self).is_in_notice_after_prompt()
  }

  // That line is the prompt that's expected, or else that notice comes straight after it.
  claim if succeeds and not (old self).is_at_prompt() {
    @splitter.ends_only_at_notice(old @splitter, @dialect.tables.notices)
  }

  // Once the command has been echoed, a pause at that prompt does end the reply, unless it could be
  // an answer's echo.
  claim if succeeds
      and (old self).is_at_prompt()
      and not (old @splitter).is_echoing()
      and not (old @splitter).could_be_answer((old @reader).unfinished()) {
    @is_ready()
      and (old @reader).waiting_at() is some(line)
      and @prompt() == line[..prompts.prompt_end(line)]
  }

  // A stop lasts until the reply ends.
  claim @splitter.keeps_stop(old @splitter)

  tables = @dialect.tables.value
  if not @closes_notices and @reader.is_in_notice() {
    @reader.offer_notice(segment => @splitter.pause_in_notice(segment, tables, handle))
  } else if @reader.waiting_at() is some(line) {
    @splitter.pause_at(line, handle)
  }

  is_at_end = @reader.waiting_at() is not none
  @splitter.pause_at_question(@reader.pending(), is_at_end, tables, @closes_notices, handle)
}

pub spec fn Session.has_told(self) -> Bool { @splitter.has_told() }

pub spec fn Session.is_running(self) -> Bool { @splitter.is_running() }

// Returns none unless a reply has been stopped.
pub spec fn Session.stop_key(self) -> StopKey? { @splitter.stop_key }

pub spec fn Session.page_key(self) -> [u8] { @splitter.page_key() }

spec fn Session.is_at_prompt(self) -> Bool {
  (@closes_notices or not @reader.is_in_notice())
    and @reader.waiting_at() is some(line)
    and splitter.is_bare_prompt(line, @splitter.expected())
}

spec fn Session.is_in_notice_after_prompt(self) -> Bool {
  not @closes_notices and @reader.is_in_notice() and @splitter.held_prompt is not none
}

// One word, which ends at its only # or >, and perhaps a space.
spec fn is_one_prompt(line: [u8]) -> Bool {
  end = if line.last() == ' ' { line.size - 2 } else { line.size - 1 }
  end >= 1
    and line[end] is '#' | '>'
    and every at in 0..end { line[at] > ' ' and line[at] is not '#' | '>' }
}

// What a command may do that its output can't show.
pub data SendOptions {
  // It may lead to a prompt with another name, as `ssh` does. `hostname` doesn't need this.
  may_rename: Bool = false,
  // It prints old notices, as `show logging` does. They stay in its reply, as does any new one.
  quotes_notices: Bool = false,
}

// Starts a command. The handler gets its `keys`: the command without any indentation, and Enter.
pub fn Session.send<E>(
  edit self,
  command: [u8],
  handle: fn(Event) fails E,
  options: SendOptions = SendOptions {},
) fails SendError | E {
  // The claims in proved_echoes.stet go on from here.
  claim if succeeds { @splitter.awaits_echo(command.trim_start(), old @splitter) }

  // The echo's line starts with just the text that was judged, such as the prompt.
  claim if succeeds { @reader.pending().shown == (old @reader).unfinished() }

  if not @is_ready() { fail SendError.not_ready }

  // A line break would start a second command, whose reply would be taken for the next one's.
  if has_control_byte(command) { fail SendError.control_byte }
  typed = command.trim_start()
  if typed.size > max_command_size { fail SendError.too_long }
  @reader.forget_pagers()
  @splitter.start(typed, options)
  handle(:keys(@splitter.echo.keystrokes()))
}

fn has_control_byte(text: [u8]) -> Bool { text.any(byte => byte < ' ' or byte == 0x7f) }

// Answers the question that's waiting. The handler gets its `keys`: all of the text, and Enter. If
// the question takes one key, that's the text's one byte alone, or Enter for an empty text.
pub fn Session.answer<E>(edit self, text: [u8], handle: fn(Event) fails E) fails AnswerError | E {
  question = @question() else fail AnswerError.no_question
  if has_control_byte(text) { fail AnswerError.control_byte }
  if question.takes_one_key and text.size > 1 { fail AnswerError.not_one_key }
  if text.size > max_answer_size { fail AnswerError.too_long }
  @splitter.start_answer(text, @reader.unfinished().size, handle)
}

// Stops the running command's reply: until `ready`, each new paging prompt gets the dialect's stop
// key in place of a space. One that has had its space gets no second key, so this gives none.
// On a console that closes its notices, nor does one that may be a redraw.
pub fn Session.stop(edit self) fails StopError {
  // It changes nothing else, so a question goes on waiting, and no paging prompt is answered again.
  claim if succeeds {
    @stop_key() == @dialect.stop_key
      and @splitter.differs_only_in_stop(old @splitter)
      and identical(self, Session { ..old self, splitter: @splitter })
  }

  if not @splitter.is_running() { fail StopError.no_command }
  @splitter.stop(@dialect.stop_key)
}

// Says whether a command can be sent.
pub fn Session.is_ready(self) -> Bool { @splitter.is_idle() }

// Returns the question that's waiting for an answer, if there's one.
pub fn Session.question(self) -> Question? {
  @splitter.question(@reader.pending(), @dialect.tables.value)
}

// Returns the latest prompt, as in "sw1(config-if)#", or none if there hasn't been one.
pub fn Session.prompt(self) -> [u8]? { (try @splitter.prompt).text() }

// Returns the line that the console hasn't finished. If it has gone quiet and isn't ready, this may
// be a question that the dialect doesn't know. It never has an answer's echo.
pub fn Session.unfinished_line(self) -> [u8] {
  @splitter.without_answer(@reader.pending(), @dialect.tables.notices, @closes_notices)
}
