// Takes a question and the echo of its answer out of the console's lines.
//
// The console may echo the answer, print a star for each byte or print nothing, and the answer may
// be a password.

import ./echo { Echo }
import ./lines { Segment }
import ./questions { Asked }

pub type Answer { letters: Echo }

pub fn Answer.new(text: [u8]) -> Answer {
  require text.size <= echo.max_size

  Answer { letters: Echo(text) }
}

pub fn Answer.keystrokes(self, asked: Asked) -> [u8] {
  from self

  text = @letters.command()
  if asked.takes_one_key and not text.is_empty() { text } else { @letters.keystrokes() }
}

// Returns what's left of the question's line, or none for any other.
pub fn Answer.read(self, line: Segment, asked: Asked) -> [u8]? {
  from line

  typed = try asked.rest_of(line.text)
  if not asked.takes_one_key { return typed[..0] }
  key = @letters.command()
  typed.strip_prefix(key) else typed.strip_prefix("*") else typed
}
