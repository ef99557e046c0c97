// Claims about the further lines of a notice.

import ./lines { Segment }
import ./proof_helpers { Inbox, Setup, read_line }
import ./splitter { Splitter }

// The reader has marked this line as a further one of a notice.
pub fn read_further_line_after_echo(edit state: Splitter, segment: Segment, setup: Setup) -> Inbox {
  spec is_further = segment.is_further_line and segment.starts_line and segment.pager is :absent
  spec is_in_reply = is_further and (old state).is_after_notice_in_reply()

  // It never ends the reply.
  claim if is_further and not (old state).is_echoing() { result.readies == 0 }

  // None of it is in the reply.
  claim if is_in_reply { result.reply == "" and result.other == "" }

  // A closed one comes whole as a notice, and makes no paging prompt a new one.
  claim if is_in_reply and segment.ends_line and not segment.has_open_notice {
    result.notices == segment.text + ['\n'] and state.owes_key() == (old state).owes_key()
  }

  read_line(edit state, segment, setup)
}

// The line is a further one of a closed notice. proved_echoes.stet covers an open one.
pub fn read_further_line_in_echo(edit state: Splitter, segment: Segment, setup: Setup) -> Inbox {
  spec is_further = (old state).follows_echo()
    and setup.closes_notices
    and segment.is_further_line
    and segment.starts_line
    and not segment.has_open_notice

  // It's never taken for text in place of the echo, which could get the echo reported as missed.
  claim if is_further {
    result.has_no_text() and result.readies == 0 and (state.follows_echo() or result.echoes == 1)
  }

  read_line(edit state, segment, setup)
}
