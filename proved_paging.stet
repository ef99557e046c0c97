// Claims about which paging prompts get a key.

import ./lines { Segment }
import ./proof_helpers { Inbox, Setup, read_pager }
import ./splitter { Splitter }
import ./switch_console { Session }

pub fn keys_for_line(edit state: Splitter, segment: Segment, setup: Setup) -> Inbox {
  // A line gets a key only for a paging prompt that's joined onto an open notice.
  claim result.keys == ""
    or (result.keys == (old state).page_key()
      and segment.has_open_notice
      and any start in 0..segment.text.size {
        splitter.is_last_pager(segment.text, start, setup.tables.pagers)
      })

  // In a reply, such a paging prompt is answered.
  claim if segment.has_open_notice
      and segment.ends_line
      and (old state).is_paging()
      and (old state).owes_key() {
    result.keys == (old state).page_key() or every start in 0..segment.text.size - 1 {
      not splitter.is_last_pager(segment.text, start, setup.tables.pagers)
    }
  }

  // The next paging prompt will be answered, if this line gave text.
  claim if not (old state).is_echoing()
      and result.keys == ""
      and result.reply.size + result.other.size > 0 {
    state.owes_key()
  }

  // That goes for a stopped reply too, unless the text was a quoted notice.
  claim if not (old state).is_echoing()
      and not (old state).may_quote(segment, setup.tables)
      and result.keys == ""
      and result.reply.size + result.other.size > 0 {
    not state.risks_spare_stop_key()
  }

  // Through `read_line`, the search for these would be too long.
  proof { unfold Splitter.take_segment }

  var inbox = Inbox {}
  state.take_segment(segment, setup.tables, setup.closes_notices, event => inbox.add(event))
  inbox
}

pub fn keys_for_pager(edit state: Splitter, closes_notices: Bool) -> Inbox {
  claim result.keys == "" or result.keys == (old state).page_key()
  claim if (old state).owes_key() and not (closes_notices and (old state).risks_spare_stop_key()) {
    result.keys == (old state).page_key()
  }

  read_pager(edit state, closes_notices)
}

// A pause gives at most one key, and only on a console that leaves its notices open.
pub fn keys_for_pause(edit session: Session) -> Inbox {
  // The prover needs these two as steps toward the third.
  claim before Inbox.add(_, event) {
    if event is :keys(keys) {
      keys == (old session).page_key() and not old session.closes_notices
    }
  }

  claim result.keys.size <= 1
  claim result.keys == ""
    or (result.keys == (old session).page_key() and not session.closes_notices)

  var inbox = Inbox {}
  session.pause(event => inbox.add(event))
  inbox
}

// After a line of text, a paging prompt is answered. If it's drawn again, it isn't.
pub fn page_twice(edit state: Splitter, segment: Segment, setup: Setup) -> (Inbox, Inbox, Inbox) {
  spec is_stopped_quote = setup.closes_notices
    and old state.stop_key is not none
    and (old state).may_quote(segment, setup.tables)

  claim if not (old state).is_echoing()
      and not is_stopped_quote
      and result.0.keys == ""
      and result.0.reply.size + result.0.other.size > 0 {
    result.1.keys == state.page_key()
  }

  claim result.2.keys == ""

  (
    keys_for_line(edit state, segment, setup),
    keys_for_pager(edit state, setup.closes_notices),
    keys_for_pager(edit state, setup.closes_notices),
  )
}

// Nor is it answered again when it's drawn after a notice.
pub fn page_around_notice(
  edit state: Splitter,
  segment: Segment,
  setup: Setup,
) -> (Inbox, Inbox, Inbox) {
  claim if not (old state).is_echoing()
      and not state.is_idle()
      and result.1.notices != ""
      and result.1.reply == ""
      and result.1.other == "" {
    result.1.keys == "" and result.2.keys == ""
  }

  (
    keys_for_pager(edit state, setup.closes_notices),
    keys_for_line(edit state, segment, setup),
    keys_for_pager(edit state, setup.closes_notices),
  )
}

// A console that leaves its notices open has a new page after an erasure, so its paging prompt is
// answered. On any other console, an erasure alone doesn't make one.
pub fn page_after_erasure(edit state: Splitter, closes_notices: Bool) -> (Inbox, Inbox) {
  claim if not (old state).is_echoing() {
    result.1.keys == if closes_notices { [] } else { (old state).page_key() }
  }

  first = keys_for_pager(edit state, closes_notices)
  state.take_erasure(closes_notices)
  (first, keys_for_pager(edit state, closes_notices))
}
