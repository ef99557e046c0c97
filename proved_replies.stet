// Claims about when `ready` is given, and what a reply gets.

import ./lines { Segment }
import ./proof_helpers { Inbox, Setup, read_line, read_pager }
import ./splitter { Splitter }
import ./switch_console { Session }

pub fn reply_for_line(edit state: Splitter, segment: Segment, setup: Setup) -> Inbox {
  // `ready` is given when a reply ends, once, and at no other time.
  claim result.readies == Int(state.is_idle() and not (old state).is_idle())

  // The reply gets nothing but the line's text, which has no paging prompt, and lines that were
  // held. After a question, that may be a later part of the line.
  claim before Inbox.add(_, event) {
    if event is :reply(piece) {
      piece.text.is_prefix_of(segment.text)
        or (old state.held_prompt is some(held) and piece.text == held.as_shown())
        or (old state).holds_for_question(piece.text)
        or ((old state).is_near_question() and segment.text.contains(piece.text))
    }
  }

  proof {
    unfold read_line
    unfold Splitter.take_segment
  }

  read_line(edit state, segment, setup)
}

pub fn reply_for_pager(edit state: Splitter, closes_notices: Bool) -> Inbox {
  claim result.readies == 0 and result.notices == ""

  // The reply gets nothing but lines that were held.
  claim before Inbox.add(_, event) {
    if event is :reply(piece) {
      piece.text == ""
        or (old state.held_prompt is some(held) and piece.text == held.as_shown())
        or (old state).holds_for_question(piece.text)
    }
  }

  read_pager(edit state, closes_notices)
}

// A pause gives `ready` only as the reply ends.
pub fn ready_for_pause(edit session: Session) -> Inbox {
  claim result.readies == Int(session.is_ready() and not (old session).is_ready())

  var inbox = Inbox {}
  session.pause(event => inbox.add(event))
  inbox
}

// A console that leaves its notices open has printed a line after the echo, with no erasure first.
pub fn read_plain_line(edit state: Splitter, segment: Segment, setup: Setup) -> Inbox {
  spec line = segment.text
  spec is_plain = not setup.closes_notices
    and (old state).is_paging()
    and not (old state).is_after_erasure()
    and not (old state).is_near_question()
    and segment.starts_line
    and segment.ends_line
    and segment.pager is :absent
    and not segment.has_open_notice
    and not segment.is_further_line
    and line.size > 0
    and not splitter.is_bare_prompt(line, (old state).expected())
    and every at in 0..line.size { not setup.tables.notices.begins(line[at..]) }

  // It's in the reply, however much it looks like the command, or else it's held as a question.
  claim if is_plain {
    result.reply.ends_with(line + ['\n']) or state.holds_for_question(line)
  }

  read_line(edit state, segment, setup)
}
