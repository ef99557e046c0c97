// Follows an answer until its echo has ended.

part of splitter

// Answers the question that's waiting.
pub fn Splitter.start_answer<E>(edit self, text: [u8], emit: fn(Event) fails E) fails E {
  require text.size <= echo.max_size

  // Only a command that quotes notices still has any held.
  @give_held_notices(emit)
  @stage = :absent
  @held = Held()
  @is_page_answered = false
  answer = Answer(text)
  @answer = answer
  emit(:keys(answer.keystrokes(@asked)))
}

// Returns false if the line has nothing of the question or the answer.
fn Splitter.take_answer_line<E>(edit self, line: Segment, emit: fn(Event) fails E) -> Bool fails E {
  answer = @answer.take() else return false
  text = answer.read(line, @asked) else return false
  @route = :nowhere
  if not text.is_empty() { @take_text(Piece { text, ends_line: line.ends_line }, emit) }
  true
}

// Returns an unfinished line without anything that may be an answer's echo.
pub fn Splitter.without_answer(self, line: Segment) -> [u8] {
  from line

  if not line.starts_line and @route is :nowhere { return line.text[..0] }
  answer = @answer else return line.text
  answer.read(line, @asked) else line.text
}

// An answer may look like a prompt or a question.
fn Splitter.may_be_answer(self, line: [u8]) -> Bool {
  @answer is not none and @asked.rest_of(line) is not none
}
