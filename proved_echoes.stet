// Claims that follow an interrupted echo a line at a time. What each says about the echo after a
// line is what the next needs before its own, so they cover any number of notices.

import ./lines { Segment }
import ./patterns { Patterns }
import ./prompts
import ./proof_helpers { Inbox, Setup, read_line }
import ./splitter { Splitter }

// The bytes of the command from `from` to `to`, as they stand on a line from `start` on.
pub data Part { start: Size, from: Size, to: Size } where from <= to

spec fn Part.end(self) -> Int { @start + @to - @from }

// A whole line shows that part. It goes on from where the echo was, or starts again after the
// prompt.
spec fn shows(segment: Segment, part: Part, state: Splitter, setup: Setup) -> Bool {
  line = segment.shown
  state.follows_echo()
    and (setup.closes_notices or not state.was_cut_short())
    and segment.starts_line
    and segment.ends_line
    and not segment.has_open_notice
    and part.start <= line.size
    and if part.start == 0 {
      state.echo.may_be_at(part.from) and state.echo.is_shown(line, part.from, part.to)
    } else {
      part.from == 0
        and (part.to > 0 or state.echo.is_at(0))
        and has_prompt(line, part.start, state, setup.tables.notices)
        and state.echo.is_shown(line[part.start..], 0, part.to)
    }
}

// The line has a prompt up to `end`, which can't be taken for a part of the command or of a notice.
// What follows isn't indented, and hasn't scrolled sideways.
spec fn has_prompt(line: [u8], end: Int, state: Splitter, notices: Patterns) -> Bool {
  expected = state.expected()
  prompts.starts_with_prompt(line, expected.learned, expected.command)
    and prompts.shown_end(line) == end
    and state.echo.is_clear_prompt(line, end, notices)
    and (end == line.size or (line[end] > ' ' and line[end] != '$'))
}

// The line has only a part of the command.
pub fn read_part(edit state: Splitter, segment: Segment, part: Part, setup: Setup) -> Inbox {
  spec is_part = shows(segment, part, old state, setup) and part.end() == segment.shown.size
  spec size = (old state).echo.command().size

  // The command is recognized at its last part.
  claim if is_part and part.to == size { result.echoes == 1 }

  // It isn't at an earlier one, which a notice has broken off.
  claim if is_part and part.to < size and (part.start > 0 or (old state.echo).is_at(part.from)) {
    result.echoes == 0
      and state.follows_echo()
      and state.echo.is_at(part.to)
      and state.echo.is_notice_due
  }

  // No part is given as text.
  claim if is_part { result.notices == "" }
  claim if is_part { result.has_no_text() }

  read_line(edit state, segment, setup)
}

// The line has a part of the command, which may be empty, and then a notice.
pub fn read_part_and_notice(
  edit state: Splitter,
  segment: Segment,
  part: Part,
  setup: Setup,
) -> Inbox {
  spec line = segment.shown
  spec is_due = old state.echo.is_notice_due
  spec is_interrupted = shows(segment, part, old state, setup)
    and setup.tables.notices.begins(line[part.end()..])
    and not (old state.echo).quotes(line[part.start..])
    and (not is_due or part.end() == 0)

  // A notice is given, and the echo can go on from the end of that part.
  claim if is_interrupted {
    result.has_no_text()
      and result.echoes == 0
      and result.notices != ""
      and state.follows_echo()
      and state.echo.may_be_at(part.to)
      and not state.echo.is_notice_due
  }

  // It's just the notice, if that had a line break first or could start nowhere else.
  claim if is_interrupted
      and (is_due or every at in 0..line.size {
        at == part.end() or not setup.tables.notices.begins(line[at..])
      }) {
    result.notices == line[part.end()..] + ['\n']
  }

  claim if is_interrupted and is_due and (old state.echo).is_at(part.from) {
    state.echo.is_at(part.to)
  }

  read_line(edit state, segment, setup)
}

// The line has an open notice, and then a part of the command.
pub fn read_open_notice_and_part(
  edit state: Splitter,
  segment: Segment,
  part: Part,
  setup: Setup,
) -> Inbox {
  spec line = segment.text
  spec command = (old state).echo.command()
  spec is_joined = (old state).follows_echo()
    and segment.starts_line
    and segment.ends_line
    and segment.has_open_notice
    and part.from <= old state.echo.most
    and part.to <= command.size
    and appears_at(line, command[part.from..part.to], part.start)
    and part.end() == line.size

  // The echo gets at least to the end of that part, so the last part completes it.
  claim if is_joined {
    result.has_no_text()
      and state.echo.most >= part.to
      and if state.echo.most == command.size {
        result.echoes == 1
      } else {
        result.echoes == 0 and state.follows_echo()
      }
  }

  // Each byte of the line goes to the notice or to the command.
  claim if is_joined {
    taken = state.echo.most - old state.echo.most
    0 <= taken <= line.size
      and result.notices == line[..line.size - taken] + ['\n']
      and line[line.size - taken..] == command[old state.echo.most..state.echo.most]
  }

  // None of the notice's does to the command, if that doesn't have the notice's last letter.
  claim if is_joined
      and part.from == old state.echo.most
      and part.start > 0
      and not command.has(line[part.start - 1]) {
    state.echo.most == part.to
  }

  // The prover doesn't look this deep by itself.
  proof {
    unfold read_line
    unfold Splitter.take_segment
  }

  read_line(edit state, segment, setup)
}
