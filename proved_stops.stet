// Claims about the keys of a reply that has been stopped.

import ./lines { Segment }
import ./prompts
import ./proof_helpers { Inbox, Setup, read_line, read_pager }
import ./proved_paging { keys_for_pause }
import ./splitter { Splitter }
import ./switch_console { Session, StopKey }

pub fn stop_keys_for_line(edit state: Splitter, segment: Segment, setup: Setup) -> Inbox {
  // Once the reply has been stopped, no key is a space.
  claim if old state.stop_key is not none { not result.keys.has(' ') }

  // Away from a question, only text shows that the console has ignored a stop key.
  claim if (old state).has_given_stop_key()
      and segment.ends_line
      and not (old state).is_near_question()
      and result.reply == ""
      and result.other == "" {
    state.has_given_stop_key()
  }

  proof {
    unfold read_line
    unfold Splitter.take_segment
  }

  read_line(edit state, segment, setup)
}

pub fn stop_keys_for_pager(edit state: Splitter, closes_notices: Bool) -> Inbox {
  claim if old state.stop_key is not none { not result.keys.has(' ') }

  // After a stop key, a console that closes its notices gets no other unless text has come.
  claim if old state.stop_key is not none and result.keys != "" { state.has_given_stop_key() }
  claim if closes_notices
      and old state.stop_key is not none
      and (old state).has_given_stop_key()
      and not (old state).is_near_question()
      and result.reply == ""
      and result.other == "" {
    result.keys == "" and state.has_given_stop_key()
  }

  read_pager(edit state, closes_notices)
}

pub fn stop_keys_for_pause(edit session: Session) -> Inbox {
  claim if (old session).stop_key() is not none { not result.keys.has(' ') }

  keys_for_pause(edit session)
}

// The line is a closed notice in a reply, and may be quoted.
spec fn is_closed_notice(segment: Segment, state: Splitter, setup: Setup) -> Bool {
  expected = state.expected()
  setup.closes_notices
    and state.is_paging()
    and not state.is_near_question()
    and segment.starts_line
    and not segment.has_open_notice
    and not segment.is_further_line
    and setup.tables.notices.begins(segment.text)
    and segment.text.trim().size > 0
    and not prompts.starts_with_prompt(segment.text, expected.learned, expected.command)
}

// Quoted or not, a notice doesn't show that the console has ignored a stop key.
pub fn read_notice_after_stop_key(edit state: Splitter, segment: Segment, setup: Setup) -> Inbox {
  claim if (old state).has_given_stop_key() and is_closed_notice(segment, old state, setup) {
    state.has_given_stop_key()
  }

  read_line(edit state, segment, setup)
}

// Nor does one notice bring a stop key, though the stop comes after it.
pub fn stop_at_redraw(edit state: Splitter, segment: Segment, setup: Setup, key: StopKey) -> Inbox {
  claim if is_closed_notice(segment, old state, setup) { result.keys == "" }

  _ = read_pager(edit state, setup.closes_notices)
  _ = read_line(edit state, segment, setup)
  if state.is_running() { state.stop(key) }
  read_pager(edit state, setup.closes_notices)
}
