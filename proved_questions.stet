// Claims about when a question is told, and about its answer.

import ./lines { Segment }
import ./proof_helpers { Inbox, Setup, read_line, read_pager }
import ./splitter { Splitter }
import ./switch_console { Session }

pub fn questions_for_line(edit state: Splitter, segment: Segment, setup: Setup) -> Inbox {
  // Only a pause tells of a question.
  claim result.questions == 0 and (not state.has_told() or (old state).has_told())

  proof {
    unfold read_line
    unfold Splitter.take_segment
  }

  read_line(edit state, segment, setup)
}

pub fn questions_for_pager(edit state: Splitter, closes_notices: Bool) -> Inbox {
  claim result.questions == 0 and (not state.has_told() or (old state).has_told())

  read_pager(edit state, closes_notices)
}

pub fn questions_for_pause(edit session: Session) -> Inbox {
  // A pause tells of one question at most, and never of one that was waiting already.
  claim result.questions <= Int((old session).question() is none)

  // No question starts to wait without that.
  claim if session.has_told() and not (old session).has_told() { result.questions == 1 }

  var inbox = Inbox {}
  session.pause(event => inbox.add(event))
  inbox
}

pub fn answer(edit session: Session, text: [u8]) -> Inbox {
  // Keys are given only for a question that's waiting, and which the caller was told of.
  claim if result.keys != "" {
    (old session).question() is not none and (old session).has_told() and not session.has_told()
  }

  // An answer that uses its question up always gives some.
  claim if (old session).has_told() and not session.has_told() { result.keys != "" }

  // They're all of the answer and Enter, or just its one key.
  claim if result.keys != "" and (old session).question() is some(question) {
    result.keys == if question.takes_one_key and text.size == 1 { text } else { text + ['\r'] }
  }

  claim result.echoes == 0 and result.misses == 0 and result.questions == 0 and result.readies == 0

  var inbox = Inbox {}
  session.answer(text, event => inbox.add(event)) catch _ {}
  inbox
}

// The question's line has ended, or has been drawn again after a notice.
pub fn read_answered_line(edit state: Splitter, segment: Segment, setup: Setup) -> Inbox {
  // Whatever the console printed after the question, none of it is given as text or as an echo.
  claim if segment.starts_line
      and not segment.has_open_notice
      and (old state).is_answered_on(segment.text) {
    result.reply == "" and result.other == "" and result.echoes == 0 and result.misses == 0
  }

  read_line(edit state, segment, setup)
}

// A line has come after an answer, in a command that doesn't quote notices.
pub fn read_line_after_answer(edit state: Splitter, segment: Segment, setup: Setup) -> Inbox {
  // Once the reply has had more than a blank line, no echo of the answer is looked for.
  claim if (old state).is_in_plain_reply_with_question()
      and segment.starts_line
      and result.reply.size > 1 {
    not state.follows_answer()
  }

  // No later line starts that again.
  claim if not (old state).follows_answer() { not state.follows_answer() }

  proof {
    unfold read_line
    unfold Splitter.take_segment
  }

  read_line(edit state, segment, setup)
}
