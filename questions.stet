// What a question looks like. splitter_questions.stet decides which lines really are one.

import ./patterns { Patterns }
import ./switch_console { Question }

// This includes any space after the question.
pub const max_size = 256

// A question, as it was printed.
pub type Asked {
  buffer: [u8; max_size + 1] = [' '; max_size + 1],
  size: Size = 0,
  pub has_space: Bool = false,
  pub readonly takes_one_key: Bool = false,
} where size <= max_size

pub fn Asked.new() -> Asked { Asked {} }

// Returns the question without any space after it.
pub fn Asked.text(self) -> [u8] { @buffer[..@size] }

pub fn Asked.as_shown(self) -> [u8] { @buffer[..@size + Int(@has_space)] }

pub fn Asked.question(self) -> Question {
  Question { text: @text(), takes_one_key: @takes_one_key }
}

// If the line starts with this question, returns what follows it and any space.
pub fn Asked.rest_of(self, line: [u8]) -> [u8]? {
  from line

  rest = try line.strip_prefix(@text())
  rest.strip_prefix(" ") else rest
}

// A dialect's patterns for questions.
pub type Questions { for_line: Patterns, for_key: Patterns }

pub fn Questions.new(for_line: Patterns, for_key: Patterns) -> Questions {
  Questions { for_line, for_key }
}

// Returns the question that's all of a line, if it's one.
pub fn Questions.find(self, line: [u8]) -> Asked? {
  if line.size > max_size { return none }
  text = line.strip_suffix(" ") else line
  takes_one_key = @for_key.matches_all(text)
  if not takes_one_key and not @for_line.matches_all(text) { return none }
  var asked = Asked { size: text.size, has_space: text.size < line.size, takes_one_key }
  asked.buffer[..text.size].copy_from(text)
  asked
}
