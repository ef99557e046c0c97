// Turns a console's bytes into lines, as a person at a terminal would read them.
//
// Backspaces erase, and escape sequences and other control bytes are dropped. A carriage return
// with no line feed ends a line that has text, so that nothing is lost, and wipes one of spaces.
//
// Paging prompts are taken out here, since a console erases one and then prints over it.
//
// A console that doesn't close its notices prints whatever comes next on the notice's line. Such an
// *open* notice is marked here, and the splitter divides its line. An erasure just ends that line,
// since it's meant for what was there before the notice.
//
// A notice's further lines are marked here too, since they may be open in the same way. One has to
// come straight after a line of the notice, and only the visitor knows which lines those are.

part lines_rules

import ./echo
import ./patterns { Patterns }
import ./tables { Tables }

// A longer line is handed over in pieces of this size.
pub const capacity = 512

const backspace = 0x08
const escape = 0x1b
const controls = ascii_set_where(c => (c < ' ' and c != '\t') or c == 0x7f)

// Every notice of most dialects has this byte, which costs nothing to look for with the line's end.
const notice_mark = ':'
const stops = ascii_set_where(c => controls.has(c) or c == notice_mark)

// Whether a line has had a paging prompt, and what became of it.
pub type PagerMark = absent | visible | erased

// A line without its line break and its paging prompt, or a part of a long one.
pub data Segment {
  text: [u8],
  // The same, with any paging prompt that's still on the line.
  shown: [u8],
  starts_line: Bool = true,
  ends_line: Bool = true,
  pager: PagerMark = :absent,
  has_open_notice: Bool = false,
  is_further_line: Bool = false,
  // If this is false, no notice starts anywhere in the text.
  may_have_notice: Bool = true,
  // What a terminal has printed on this line, for claims.
  printed: ProofOnly<List<u8>>,
}

// A paging prompt is reported as soon as its last byte has come. One erasure may be reported
// several times.
pub type Found = segment(Segment) | pager | erasure

type Sequence = outside | after_escape | in_brackets

pub type LineReader {
  buffer: [u8; capacity] = [0; capacity],
  size: Size = 0,
  // The line's text starts here, after any paging prompt.
  pager_size: Size = 0,
  pager: PagerMark = :absent,
  // A paging prompt has come since they were last forgotten, on this line or an earlier one.
  has_paged: Bool = false,
  starts_line: Bool = true,
  // A carriage return has come, and what it means depends on what follows.
  has_returned: Bool = false,
  // The line has been erased, so any spaces in it may only be there to cover what it had.
  is_wiped: Bool = false,
  has_open_notice: Bool = false,
  // The line before was a notice's, and nothing has been erased since.
  is_after_notice: Bool = false,
  is_further_line: Bool = false,
  sequence: Sequence = :outside,
  // What a terminal would make of the same bytes, for claims. It takes no memory.
  pub readonly cursor: ProofOnly<Cursor> = proof_only(Cursor {}),
} where pager_size <= size <= capacity

pub fn LineReader.new() -> LineReader { LineReader {} }

// Returns the text that hasn't been handed over yet.
pub fn LineReader.unfinished(self) -> [u8] { @buffer[@text_start()..@size] }

// A space after a paging prompt belongs to it.
fn LineReader.text_start(self) -> Size {
  has_space = 0 < @pager_size < @size and @buffer[@pager_size] == ' '
  @pager_size + Int(has_space)
}

// Returns the unfinished line, if all of it is here and the cursor is at its end.
pub fn LineReader.waiting_at(self) -> [u8]? {
  if @starts_line and not @has_returned { @unfinished() } else { none }
}

// Returns the unfinished line as it would be handed over, if it were cut here.
pub fn LineReader.pending(self) -> Segment { @segment(@size, ends_line: false) }

// Offers what has come of an open notice to `accept`, and forgets it if that returns true.
pub fn LineReader.offer_notice<E>(edit self, accept: fn(Segment) -> Bool fails E) fails E {
  if @is_in_notice() and accept(@pending()) { @drop_first(@size) }
}

// Forgets the paging prompts so far, and takes any off the line as if they had never been printed.
pub fn LineReader.forget_pagers(edit self) {
  claim @pager_size == 0 and @unfinished() == (old self).unfinished()

  start = @text_start()
  @buffer.copy_items(start, 0, @size - start)
  @pager = :absent
  @has_paged = false
  @pager_size = 0
  @size -= start
  @cursor = proof_only(Cursor { ..@cursor, printed: @cursor.printed.last_items(@size) })
}

pub fn LineReader.is_in_notice(self) -> Bool { @has_open_notice and not @unfinished().is_empty() }

// `visit` returns true if what it was given is a line of a notice, which the next line may
// continue.
pub inline fn LineReader.read<E>(
  edit self,
  chunk: [u8],
  tables: Tables,
  closes_notices: Bool,
  visit: fn(Found) -> Bool fails E,
) fails E {
  // This isn't a `proved require`, since every importer would have to prove that for its handler.
  spec was_sound = @has_whole_line() and @is_marked(tables)
  spec end = @cursor.after(chunk)
  var rest = chunk
  while not rest.is_empty() {
    decreases rest.size
    invariant if was_sound { @is_marked(tables) }
    invariant if was_sound { @has_whole_line() and identical(@cursor.after(rest), end) }

    if controls.has(rest[0]) {
      @read_control(rest[0], visit)
      @cursor = proof_only(@cursor.after_byte(rest[0]))
      rest = rest[1..]
      continue
    }

    if @sequence is not :outside {
      @read_in_sequence(rest[0], visit)
      @cursor = proof_only(@cursor.after_byte(rest[0]))
      rest = rest[1..]
      continue
    }

    stop = rest.find_in_or_end(stops)
    has_notice_mark = stop < rest.size and rest[stop] == notice_mark
    run = if has_notice_mark { stop + rest[stop..].find_in_or_end(controls) } else { stop }
    proof text_at_once(@cursor, rest, run)
    if @is_fresh()
        and run <= capacity
        and rest[run..].starts_with("\r\n")
        and not tables.pagers.matches(rest[..run])
        and (closes_notices or not tables.notices.matches(rest[..run])) {
      // Most lines are whole and plain, and go to the visitor without being copied.
      spec typed = @cursor.after_text(rest[..run])
      @is_after_notice = visit(:segment(Segment {
        text: rest[..run],
        shown: rest[..run],
        may_have_notice: has_notice_mark or not tables.notices.always_has(notice_mark),
        printed: proof_only(typed.printed),
      }))

      proof line_break(typed, rest[run..])
      @cursor = proof_only(Cursor {})
      rest = rest[run + 2..]
    } else {
      @read_text(rest[..run], tables, closes_notices, visit)
      rest = rest[run..]
    }
  }
}

fn LineReader.is_fresh(self) -> Bool {
  @is_empty() and not @is_wiped and not @has_returned and not @is_after_notice
}

fn LineReader.is_empty(self) -> Bool { @starts_line and @size == 0 }

fn LineReader.is_blank(self) -> Bool { @starts_line and @unfinished().all(byte => byte == ' ') }

inline fn LineReader.read_text<E>(
  edit self,
  text: [u8],
  tables: Tables,
  closes_notices: Bool,
  visit: fn(Found) -> Bool fails E,
) fails E {
  spec was_sound = @has_whole_line() and @is_marked(tables) and @sequence is :outside
  spec end = @cursor.after_text(text)
  if @has_returned {
    if @is_empty() {
      // This erases nothing. Some consoles return after their line feed.
      @wipe()
    } else if @has_open_notice or @is_blank() {
      @erase(visit)
    } else {
      @hand_over(ends_line: true, visit: visit)
    }
  }

  @cursor = proof_only(@cursor.after_text([]))
  var rest = text
  while not rest.is_empty() {
    decreases rest.size
    invariant if was_sound { @is_marked(tables) }
    invariant if was_sound {
      @has_whole_line()
        and not @cursor.has_returned
        and @sequence is :outside
        and identical(@cursor.after_text(rest), end)
    }

    if @size == capacity { @make_room(visit) }
    count = min(rest.size, capacity - @size)
    @buffer[@size..@size + count].copy_from(rest[..count])
    @size += count
    @cursor = proof_only(@cursor.after_text(rest[..count]))
    rest = rest[count..]
    if @starts_line and tables.pagers.matches(@unfinished()) {
      @has_paged = true
      for _ in 0..@skip_pagers(tables.pagers) { @is_after_notice = visit(:pager) }
    }

    if @starts_line {
      @is_further_line = @is_after_notice and tables.further_lines.matches(@unfinished())
      if not closes_notices {
        @has_open_notice = @is_further_line or tables.notices.matches(@unfinished())
      }
    }
  }
}

// Takes any paging prompts off the start of the text, and returns how many there were.
fn LineReader.skip_pagers(edit self, pagers: Patterns) -> Size {
  claim result == count_pagers((old self).unfinished(), pagers)
  claim @unfinished() == without_pagers((old self).unfinished(), pagers)
  claim not pagers.begins(@unfinished()) and @has_only_skipped(old self, result, pagers)

  spec start = self
  var count: Size = 0
  while pagers.match_size(@unfinished()) is some(size) {
    invariant count <= @pager_size and @has_only_skipped(start, count, pagers)
    invariant count + count_pagers(@unfinished(), pagers)
      == count_pagers(start.unfinished(), pagers)
    invariant without_pagers(@unfinished(), pagers) == without_pagers(start.unfinished(), pagers)

    @pager_size = @text_start() + size
    @pager = :visible
    @has_open_notice = false
    count += 1
  }

  count
}

// A whole command may end an open notice's line, so that much is kept for the line's last piece.
fn LineReader.make_room<E>(edit self, visit: fn(Found) -> Bool fails E) fails E {
  require @size == capacity

  if not @has_open_notice { return @hand_over(ends_line: false, visit: visit) }
  end = max(@text_start(), capacity - echo.max_size)
  @is_after_notice = visit(:segment(@segment(end, ends_line: false)))
  @drop_first(end)
}

fn LineReader.read_control<E>(edit self, byte: u8, visit: fn(Found) -> Bool fails E) fails E {
  match byte {
    '\n' => @hand_over(ends_line: true, visit: visit)
    '\r' => {
      if @is_wiped and @is_blank() { @erase(visit) }
      @has_returned = true
    }
    lines.backspace => if not @has_returned {
      if @has_open_notice or @unfinished().is_empty() { @erase(visit) } else { @size -= 1 }
    }
    else => {}
  }

  // A control byte ends any sequence, so that a stray escape can't swallow a line break.
  @sequence = if byte == escape { :after_escape } else { :outside }
}

// The ranges are those of ECMA-48: bytes below '0', or below '@' in brackets, never end a sequence.
fn LineReader.read_in_sequence<E>(edit self, byte: u8, visit: fn(Found) -> Bool fails E) fails E {
  if @sequence is :in_brackets {
    // Some consoles erase a paging prompt by moving left (D), or by returning and clearing (K).
    is_erasing = byte == 'D' or (byte == 'K' and @has_returned)
    if is_erasing and (@has_open_notice or (@may_cover_pager() and @is_blank())) {
      @erase(visit)
    } else if is_erasing and @is_empty() {
      // There's nothing to wipe, but this still comes between a notice and the next line.
      @is_after_notice = visit(:erasure)
    }

    if byte >= '@' { @sequence = :outside }
  } else if byte >= '0' {
    @sequence = if byte == '[' { :in_brackets } else { :outside }
  }
}

// A notice may have moved the cursor off a paging prompt, which is then erased on a new line.
fn LineReader.may_cover_pager(self) -> Bool {
  @pager is not :absent or (@has_paged and (@is_empty() or @is_wiped))
}

fn LineReader.erase<E>(edit self, visit: fn(Found) -> Bool fails E) fails E {
  if @has_open_notice {
    @hand_over(ends_line: true, visit: visit)
    @pager = :erased
  }

  @is_after_notice = visit(:erasure)
  @wipe()
}

fn LineReader.wipe(edit self) {
  @pager_size = 0
  @size = 0
  @has_returned = false
  @has_open_notice = false
  @is_further_line = false
  @is_wiped = true
  if @pager is :visible { @pager = :erased }
}

fn LineReader.hand_over<E>(edit self, ends_line: Bool, visit: fn(Found) -> Bool fails E) fails E {
  @is_after_notice = visit(:segment(@segment(@size, ends_line)))
  @drop_first(@size)
  @starts_line = ends_line
  @has_returned = false
  @has_open_notice = false
}

fn LineReader.segment(self, end: Size, ends_line: Bool) -> Segment {
  require @text_start() <= end <= @size

  Segment {
    text: @buffer[@text_start()..end],
    shown: @buffer[..end],
    starts_line: @starts_line,
    ends_line,
    pager: @pager,
    has_open_notice: @has_open_notice,
    is_further_line: @is_further_line,
    printed: proof_only(@cursor.printed),
  }
}

// Forgets the start of the line, which has been handed over.
fn LineReader.drop_first(edit self, count: Size) {
  require count <= @size

  @buffer.copy_items(count, 0, @size - count)
  @pager = :absent
  @is_wiped = false
  @is_further_line = false
  @pager_size = 0
  @size -= count
  @starts_line = false
}
