// Claims about each of a session's calls, in any state: that it's safe, and when it's refused. The
// handler does nothing, so they're about the session.

import ./switch_console { SendOptions, Session }

// Whatever state a session is in and whatever it's given, a call ends, can't crash, and needs no
// more memory.
pub fn feed_anything(edit session: Session, chunk: [u8]) {
  claim never panics
  claim never allocates
  claim terminates

  session.feed(chunk, _ => {})
}

pub fn pause_anywhere(edit session: Session) {
  claim never panics
  claim never allocates
  claim terminates

  session.pause(_ => {})
}

pub data Refused {}

// The session's own claims hold just as well if the handler fails.
pub fn feed_and_pause_until_failure(edit session: Session, chunk: [u8], accepted: Size)
    fails Refused {
  var left = accepted
  session.feed(chunk, _ => count_down(edit left))
  session.pause(_ => count_down(edit left))
}

fn count_down(edit left: Size) { left = Size.of(left - 1) else fail Refused {} }

pub fn send_anything(edit session: Session, command: [u8], options: SendOptions) {
  claim never panics
  claim never allocates
  claim terminates

  // A second command can't be sent until the first has ended.
  claim if not (old session).is_ready() { fails }
  claim if succeeds { not session.is_ready() } else { identical(session, old session) }

  // The new command can be stopped, and no earlier stop applies to it.
  claim if succeeds { session.is_running() and session.stop_key() is none }

  // A ready session takes any command that fits on a line.
  claim succeeds
    == ((old session).is_ready()
      and command.trim_start().size <= 256
      and every byte in command { byte >= ' ' and byte != 0x7f })

  session.send(command, _ => {}, options)
}

pub fn answer_anything(edit session: Session, text: [u8]) {
  claim never panics
  claim never allocates
  claim terminates

  // A question that's waiting takes any answer that fits it, and nothing else does.
  claim succeeds
    == ((old session).question() is some(question)
      and text.size <= if question.takes_one_key { 1 } else { 256 }
      and every byte in text { byte >= ' ' and byte != 0x7f })

  // It can't be answered twice, and a refusal changes nothing.
  claim if succeeds { session.question() is none } else { identical(session, old session) }

  // No command can be sent to a question, or straight after its answer.
  claim if (old session).question() is not none {
    not (old session).is_ready() and not session.is_ready()
  }

  // A stop lasts through it.
  claim session.is_running() == (old session).is_running()
  claim session.stop_key() == (old session).stop_key()

  session.answer(text, _ => {})
}

pub fn stop_anywhere(edit session: Session) {
  claim never panics
  claim never allocates
  claim terminates

  // Only a running command can be stopped, and a refusal changes nothing.
  claim succeeds == (old session).is_running()
  claim if (old session).is_ready() { fails }
  claim if fails { identical(session, old session) }

  session.stop()
}

// Returns the session as the first stop left it.
pub fn stop_twice(edit session: Session) -> Session {
  // A second stop is allowed, and adds nothing.
  claim succeeds == (old session).is_running()
  claim if succeeds { identical(session, result) }

  session.stop()
  stopped = copy session
  session.stop()
  stopped
}

pub fn look_anywhere(session: Session) -> Bool {
  claim never panics
  claim never allocates
  claim terminates

  session.question() is none and session.unfinished_line().is_empty()
}
