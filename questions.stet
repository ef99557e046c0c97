// What a question looks like. splitter_questions.stet decides which lines really are one.

import ./lines
import ./patterns { Patterns }
import ./switch_console { Question }

// This includes any space after the question.
pub const max_size = 256

// A question, as it was printed.
pub type Asked {
  buffer: [u8; max_size + 1] = [' '; max_size + 1],
  size: Size = 0,
  pub has_space: Bool = false,
  // It may follow a one-key question and that key's echo, which take this much of its line.
  pub start: Size = 0,
  pub readonly takes_one_key: Bool = false,
} where size <= max_size

pub fn Asked.new() -> Asked { Asked {} }

// Returns the question without any space after it.
pub fn Asked.text(self) -> [u8] { @buffer[..@size] }

pub fn Asked.as_shown(self) -> [u8] { @buffer[..@size + Int(@has_space)] }

pub fn Asked.question(self) -> Question {
  Question { text: @text(), takes_one_key: @takes_one_key }
}

// Returns a line without any earlier question and key that this question follows.
pub fn Asked.own_part(self, line: [u8]) -> [u8] {
  from line

  if @start <= line.size and line[@start..].starts_with(@text()) { line[@start..] } else { line }
}

// If the line starts with this question, returns what follows it and any space.
pub fn Asked.rest_of(self, line: [u8]) -> [u8]? {
  from line

  rest = try @own_part(line).strip_prefix(@text())
  rest.strip_prefix(" ") else rest
}

// A dialect's patterns for questions.
pub type Questions { for_line: Patterns, for_key: Patterns, can_end: [Bool; 256] }

pub fn Questions.new(for_line: Patterns, for_key: Patterns) -> Questions {
  var can_end = [false; 256]
  for byte in 0..256 {
    can_end[byte] = for_line.can_end(u8(byte)) or for_key.can_end(u8(byte))
  }

  Questions { for_line, for_key, can_end }
}

// If this is false, no question ends the line.
pub inline fn Questions.has_plausible_end(self, line: [u8]) -> Bool {
  last = line.last() else return false
  @can_end[last] or (last == ' ' and line.size > 1 and @can_end[line[line.size - 2]])
}

// If this is false, no question starts the line.
pub inline fn Questions.has_plausible_start(self, line: [u8]) -> Bool {
  @for_line.has_plausible_start(line) or @for_key.has_plausible_start(line)
}

// Returns the question that a line starts with, if nothing but a notice follows it.
pub fn Questions.find(self, line: [u8], notices: Patterns) -> Asked? {
  first = if notices.has_telltale(line) { 0 } else { max(line.size - 2, 0) }
  for at in first..min(line.size, max_size) {
    if not @can_end[line[at]] { continue }
    has_space = line.get(at + 1) == ' '
    rest = line[at + 1 + Int(has_space)..]
    if @parse(line[..at + 1], has_space) is some(asked)
        and (rest.is_empty() or notices.matches(rest)) {
      return asked
    }
  }

  none
}

fn Questions.parse(self, text: [u8], has_space: Bool) -> Asked? {
  if text.size + Int(has_space) > max_size { return none }
  takes_one_key = @for_key.matches_all(text)
  if not takes_one_key and not @for_line.matches_all(text) { return none }
  var asked = Asked { size: text.size, has_space, takes_one_key }
  asked.buffer[..text.size].copy_from(text)
  asked
}

// This has room for any whole line, and its line feed.
const held_capacity = lines.capacity + 1

// The lines that belong in the reply if a question turns out not to be one.
pub type Held {
  // Each ends with a line feed.
  buffer: [u8; held_capacity] = [0; held_capacity],
  size: Size = 0,
  // The notices on the lines up to here have been given.
  given: Size = 0,
  // How many later lines showed the question, and had no room.
  redraws: Int = 0,
} where given <= size <= held_capacity

pub fn Held.new() -> Held { Held {} }

pub fn Held.is_empty(self) -> Bool { @size == 0 and @redraws == 0 }

pub fn Held.clear(edit self) {
  @given = 0
  @size = 0
  @redraws = 0
}

// Visits each line as it was printed.
pub fn Held.each_line<E>(self, asked: Asked, visit: fn([u8]) fails E) fails E {
  split_lines(@buffer[..@size], visit)
  for _ in 0..@redraws { visit(asked.as_shown()) }
}

// Visits each notice that hasn't been given.
pub fn Held.each_new_notice<E>(self, asked: Asked, visit: fn([u8]) fails E) fails E {
  split_lines(@buffer[@given..@size], line => {
    notice = asked.rest_of(line) else line
    if not notice.is_empty() { visit(notice) }
  })
}

pub fn Held.mark_given(edit self) { @given = @size }

// Returns false if there's no room for the line.
pub fn Held.add(edit self, line: [u8]) -> Bool {
  claim if result { @has(line) }

  if @redraws > 0 or line.size >= held_capacity - @size { return false }
  @buffer[@size..@size + line.size].copy_from(line)
  @buffer[@size + line.size] = '\n'
  @size += line.size + 1
  prove appears_at(@buffer[..@size], line, old @size)
  true
}

// No console lives to reach this count's limit.
pub fn Held.count_redraw(edit self) { @redraws = @redraws.saturating_add(1) }

fn split_lines<E>(text: [u8], visit: fn([u8]) fails E) fails E {
  var rest = text
  while rest.find('\n') is some(end) {
    decreases rest.size

    prove appears_at(text, rest[..end], text.size - rest.size)
    visit(rest[..end])
    rest = rest[end + 1..]
  }
}

// The rest is for claims.

pub spec fn Held.has(self, text: [u8]) -> Bool { @buffer[..@size].contains(text) }

// The text is the question, with or without its space.
pub spec fn Asked.is_shown_as(self, text: [u8]) -> Bool {
  text == @buffer[..@size] or text == @buffer[..@size + 1]
}
