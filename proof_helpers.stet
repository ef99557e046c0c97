// What the proved_*.stet files share. It collects the events of one line or paging prompt, so
// that they can claim what holds of those whatever came before.

import ./lines { Segment }
import ./splitter { Splitter }
import ./switch_console { Event }
import ./tables { Tables }

// All that the splitter is told about its console.
pub data Setup { tables: Tables, closes_notices: Bool }

// What a handler has been given.
pub data Inbox {
  keys: List<u8> = [],
  reply: List<u8> = [],
  notices: List<u8> = [],
  other: List<u8> = [],
  echoes: Int = 0,
  misses: Int = 0,
  readies: Int = 0,
  questions: Int = 0,
}

pub fn Inbox.add(edit self, event: Event) {
  match event {
    :keys(keys) => @keys.extend(keys)
    :reply(piece) => piece.append_to(edit @reply)
    :notice(piece) => piece.append_to(edit @notices)
    :other(piece) => piece.append_to(edit @other)
    :echo(_) => @echoes += 1
    :echo_missed => @misses += 1
    :ready(_) => @readies += 1
    :question(_) => @questions += 1
  }
}

pub spec fn Inbox.has_no_text(self) -> Bool { @reply == "" and @other == "" }

pub fn read_line(edit state: Splitter, segment: Segment, setup: Setup) -> Inbox {
  proof { unfold Splitter.take_segment }

  var inbox = Inbox {}
  state.take_segment(segment, setup.tables, setup.closes_notices, event => inbox.add(event))
  inbox
}

pub fn read_pager(edit state: Splitter, closes_notices: Bool) -> Inbox {
  var inbox = Inbox {}
  state.take_pager(closes_notices, event => inbox.add(event))
  inbox
}
