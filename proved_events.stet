// This file is only here for its proofs, which are about the events that are given for a line, a
// paging prompt or a pause. Each holds whatever came before.

import ./lines { Segment }
import ./prompts
import ./splitter { Splitter }
import ./switch_console { Event, Session, StopKey }
import ./tables { Tables }

// All that the splitter is told about its console.
pub data Setup { tables: Tables, closes_notices: Bool }

// What a handler has been given.
pub data Inbox {
  keys: List<u8> = [],
  reply: List<u8> = [],
  notices: List<u8> = [],
  other: List<u8> = [],
  echoes: Int = 0,
  misses: Int = 0,
  readies: Int = 0,
  questions: Int = 0,
}

pub fn Inbox.add(edit self, event: Event) {
  match event {
    :keys(keys) => @keys.extend(keys)
    :reply(piece) => piece.append_to(edit @reply)
    :notice(piece) => piece.append_to(edit @notices)
    :other(piece) => piece.append_to(edit @other)
    :echo(_) => @echoes += 1
    :echo_missed => @misses += 1
    :ready(_) => @readies += 1
    :question(_) => @questions += 1
  }
}

pub fn read_line(edit state: Splitter, segment: Segment, setup: Setup) -> Inbox {
  // `ready` is given when a reply ends, once, and at no other time.
  claim result.readies == Int(state.is_idle() and not (old state).is_idle())

  // Only a pause tells of a question.
  claim result.questions == 0 and (not state.has_told() or (old state).has_told())

  // A line gets a key only for a paging prompt that's joined onto an open notice.
  claim result.keys == ""
    or (result.keys == (old state).page_key()
      and segment.has_open_notice
      and any start in 0..segment.text.size {
        splitter.is_last_pager(segment.text, start, setup.tables.pagers)
      })

  // That's never a space, once the reply has been stopped.
  claim if old state.stop_key is not none { not result.keys.has(' ') }

  // In a reply, such a paging prompt is answered.
  claim if segment.has_open_notice
      and segment.ends_line
      and (old state).is_paging()
      and (old state).owes_key() {
    result.keys == (old state).page_key() or every start in 0..segment.text.size - 1 {
      not splitter.is_last_pager(segment.text, start, setup.tables.pagers)
    }
  }

  // The reply gets nothing but the line's text, which has no paging prompt, and lines that were
  // held. After a question, that may be a later part of the line.
  claim before Inbox.add(_, event) {
    if event is :reply(piece) {
      piece.text.is_prefix_of(segment.text)
        or (old state.held_prompt is some(held) and piece.text == held.as_shown())
        or (old state).holds_for_question(piece.text)
        or ((old state).is_near_question() and segment.text.contains(piece.text))
    }
  }

  // The next paging prompt will be answered, if this line gave text.
  claim if not (old state).is_echoing()
      and result.keys == ""
      and result.reply.size + result.other.size > 0 {
    state.owes_key()
  }

  // That goes for a stopped reply too, unless the text was a quoted notice.
  claim if not (old state).is_echoing()
      and not (old state).may_quote(segment, setup.tables)
      and result.keys == ""
      and result.reply.size + result.other.size > 0 {
    not state.risks_spare_stop_key()
  }

  // Away from a question, only text shows that the console has ignored a stop key.
  claim if (old state).has_given_stop_key()
      and segment.ends_line
      and not (old state).is_near_question()
      and result.reply == ""
      and result.other == "" {
    state.has_given_stop_key()
  }

  proof { unfold Splitter.take_segment }

  var inbox = Inbox {}
  state.take_segment(segment, setup.tables, setup.closes_notices, event => inbox.add(event))
  inbox
}

// A pause gives `ready` only as the reply ends, and at most one key.
pub fn pause(edit session: Session) -> Inbox {
  claim result.readies == Int(session.is_ready() and not (old session).is_ready())
  claim result.keys == ""
    or (result.keys == (old session).page_key() and not session.closes_notices)

  // None is a space, once the reply has been stopped.
  claim if (old session).stop_key() is not none { not result.keys.has(' ') }

  // It tells of one question at most, and never of one that was waiting already.
  claim result.questions <= Int((old session).question() is none)

  // No question starts to wait without that.
  claim if session.has_told() and not (old session).has_told() { result.questions == 1 }

  var inbox = Inbox {}
  session.pause(event => inbox.add(event))
  inbox
}

pub fn read_pager(edit state: Splitter, closes_notices: Bool) -> Inbox {
  claim result.keys == "" or result.keys == (old state).page_key()
  claim if (old state).owes_key() and not (closes_notices and (old state).risks_spare_stop_key()) {
    result.keys == (old state).page_key()
  }

  claim if old state.stop_key is not none { not result.keys.has(' ') }

  // After a stop key, a console that closes its notices gets no other unless text has come.
  claim if old state.stop_key is not none and result.keys != "" { state.has_given_stop_key() }
  claim if closes_notices
      and old state.stop_key is not none
      and (old state).has_given_stop_key()
      and not (old state).is_near_question()
      and result.reply == ""
      and result.other == "" {
    result.keys == "" and state.has_given_stop_key()
  }

  claim result.readies == 0 and result.notices == ""
  claim result.questions == 0 and (not state.has_told() or (old state).has_told())

  // The reply gets nothing but lines that were held.
  claim before Inbox.add(_, event) {
    if event is :reply(piece) {
      piece.text == ""
        or (old state.held_prompt is some(held) and piece.text == held.as_shown())
        or (old state).holds_for_question(piece.text)
    }
  }

  var inbox = Inbox {}
  state.take_pager(closes_notices, event => inbox.add(event))
  inbox
}

// After a line of text, a paging prompt is answered. If it's drawn again, it isn't.
pub fn page_twice(edit state: Splitter, segment: Segment, setup: Setup) -> (Inbox, Inbox, Inbox) {
  spec is_stopped_quote = setup.closes_notices
    and old state.stop_key is not none
    and (old state).may_quote(segment, setup.tables)

  claim if not (old state).is_echoing()
      and not is_stopped_quote
      and result.0.keys == ""
      and result.0.reply.size + result.0.other.size > 0 {
    result.1.keys == state.page_key()
  }

  claim result.2.keys == ""

  (
    read_line(edit state, segment, setup),
    read_pager(edit state, setup.closes_notices),
    read_pager(edit state, setup.closes_notices),
  )
}

// Nor is it answered again when it's drawn after a notice.
pub fn page_around_notice(
  edit state: Splitter,
  segment: Segment,
  setup: Setup,
) -> (Inbox, Inbox, Inbox) {
  claim if not (old state).is_echoing()
      and not state.is_idle()
      and result.1.notices != ""
      and result.1.reply == ""
      and result.1.other == "" {
    result.1.keys == "" and result.2.keys == ""
  }

  (
    read_pager(edit state, setup.closes_notices),
    read_line(edit state, segment, setup),
    read_pager(edit state, setup.closes_notices),
  )
}

// The line is a closed notice in a reply, and may be quoted.
spec fn is_closed_notice(segment: Segment, state: Splitter, setup: Setup) -> Bool {
  expected = state.expected()
  setup.closes_notices
    and state.is_paging()
    and not state.is_near_question()
    and segment.starts_line
    and not segment.has_open_notice
    and not segment.is_further_line
    and setup.tables.notices.begins(segment.text)
    and segment.text.trim().size > 0
    and not prompts.starts_with_prompt(segment.text, expected.learned, expected.command)
}

// Quoted or not, a notice doesn't show that the console has ignored a stop key.
pub fn read_notice_after_stop_key(edit state: Splitter, segment: Segment, setup: Setup) -> Inbox {
  claim if (old state).has_given_stop_key() and is_closed_notice(segment, old state, setup) {
    state.has_given_stop_key()
  }

  read_line(edit state, segment, setup)
}

// Nor does one notice bring a stop key, though the stop comes after it.
pub fn stop_at_redraw(edit state: Splitter, segment: Segment, setup: Setup, key: StopKey) -> Inbox {
  claim if is_closed_notice(segment, old state, setup) { result.keys == "" }

  _ = read_pager(edit state, setup.closes_notices)
  _ = read_line(edit state, segment, setup)
  if state.is_running() { state.stop(key) }
  read_pager(edit state, setup.closes_notices)
}

// A console that leaves its notices open has a new page after an erasure, so its paging prompt is
// answered. On any other console, an erasure alone doesn't make one.
pub fn page_after_erasure(edit state: Splitter, closes_notices: Bool) -> (Inbox, Inbox) {
  claim if not (old state).is_echoing() {
    result.1.keys == if closes_notices { [] } else { (old state).page_key() }
  }

  first = read_pager(edit state, closes_notices)
  state.take_erasure(closes_notices)
  (first, read_pager(edit state, closes_notices))
}

// The reader has marked this line as a further one of a notice. proved_echoes.stet has those that
// come in an echo.
pub fn read_further_line_after_echo(edit state: Splitter, segment: Segment, setup: Setup) -> Inbox {
  spec is_further = segment.is_further_line and segment.starts_line and segment.pager is :absent
  spec is_in_reply = is_further and (old state).is_after_notice_in_reply()

  // It never ends the reply.
  claim if is_further and not (old state).is_echoing() { result.readies == 0 }

  // None of it is in the reply.
  claim if is_in_reply { result.reply == "" and result.other == "" }

  // A closed one comes whole as a notice, and makes no paging prompt a new one.
  claim if is_in_reply and segment.ends_line and not segment.has_open_notice {
    result.notices == segment.text + ['\n'] and state.owes_key() == (old state).owes_key()
  }

  read_line(edit state, segment, setup)
}

// A console that leaves its notices open has printed a line after the echo, with no erasure first.
pub fn read_plain_line(edit state: Splitter, segment: Segment, setup: Setup) -> Inbox {
  spec line = segment.text
  spec is_plain = not setup.closes_notices
    and (old state).is_paging()
    and not (old state).is_after_erasure()
    and not (old state).is_near_question()
    and segment.starts_line
    and segment.ends_line
    and segment.pager is :absent
    and not segment.has_open_notice
    and not segment.is_further_line
    and line.size > 0
    and not splitter.is_bare_prompt(line, (old state).expected())
    and every at in 0..line.size { not setup.tables.notices.begins(line[at..]) }

  // It's in the reply, however much it looks like the command, or else it's held as a question.
  claim if is_plain {
    result.reply.ends_with(line + ['\n']) or state.holds_for_question(line)
  }

  read_line(edit state, segment, setup)
}

pub fn answer(edit session: Session, text: [u8]) -> Inbox {
  // Keys are given only for a question that's waiting, and which the caller was told of.
  claim if result.keys != "" {
    (old session).question() is not none and (old session).has_told() and not session.has_told()
  }

  // An answer that uses its question up always gives some.
  claim if (old session).has_told() and not session.has_told() { result.keys != "" }

  // They're all of the answer and Enter, or just its one key.
  claim if result.keys != "" and (old session).question() is some(question) {
    result.keys == if question.takes_one_key and text.size == 1 { text } else { text + ['\r'] }
  }

  claim result.echoes == 0 and result.misses == 0 and result.questions == 0 and result.readies == 0

  var inbox = Inbox {}
  session.answer(text, event => inbox.add(event)) catch _ {}
  inbox
}

// The question's line has ended, or has been drawn again after a notice.
pub fn read_answered_line(edit state: Splitter, segment: Segment, setup: Setup) -> Inbox {
  // Whatever the console printed after the question, none of it is given as text or as an echo.
  claim if segment.starts_line
      and not segment.has_open_notice
      and (old state).is_answered_on(segment.text) {
    result.reply == "" and result.other == "" and result.echoes == 0 and result.misses == 0
  }

  read_line(edit state, segment, setup)
}

// A line has come after an answer, in a command that doesn't quote notices.
pub fn read_line_after_answer(edit state: Splitter, segment: Segment, setup: Setup) -> Inbox {
  // Once the reply has had more than a blank line, no echo of the answer is looked for.
  claim if (old state).is_in_plain_reply_with_question()
      and segment.starts_line
      and result.reply.size > 1 {
    not state.follows_answer()
  }

  // No later line starts that again.
  claim if not (old state).follows_answer() { not state.follows_answer() }

  proof {
    unfold read_line
    unfold Splitter.take_segment
  }

  read_line(edit state, segment, setup)
}
