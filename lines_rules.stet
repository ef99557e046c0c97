// The terms of the claims about where a line starts, and about the paging prompts there.

part of lines

// A plain model of a terminal, which reads a byte at a time and has no limit on a line.
pub spec data Cursor {
  // The text since the last line feed, or since the cursor last moved back.
  printed: List<u8> = [],
  has_returned: Bool = false,
  sequence: Sequence = :outside,
}

spec fn is_control(byte: u8) -> Bool { (byte < 0x20 and byte != 0x09) or byte == 0x7f }

pub spec fn Cursor.after(self, output: [u8]) -> Cursor {
  decreases output.size

  if output.size == 0 { self } else { @after_byte(output[0]).after(output[1..]) }
}

spec fn Cursor.after_byte(self, byte: u8) -> Cursor {
  if is_control(byte) {
    next = Cursor { ..self, sequence: if byte == 0x1b { :after_escape } else { :outside } }
    if byte == '\n' { return Cursor {} }
    if byte == '\r' { return Cursor { ..next, has_returned: true } }
    return if byte == 0x08 { next.moved_back() } else { next }
  }

  match @sequence {
    :outside => @after_text([byte])
    :after_escape => if byte < '0' {
      self
    } else {
      Cursor { ..self, sequence: if byte == '[' { :in_brackets } else { :outside } }
    }
    :in_brackets => if byte < '@' {
      self
    } else {
      next = Cursor { ..self, sequence: :outside }
      if byte == 'D' { next.moved_back() } else { next }
    }
  }
}

spec fn Cursor.moved_back(self) -> Cursor {
  if @has_returned { self } else { Cursor { ..self, printed: [] } }
}

spec fn Cursor.after_text(self, text: [u8]) -> Cursor {
  Cursor { printed: if @has_returned { text } else { @printed + text } }
}

proof fn text_at_once(cursor: Cursor, output: [u8], run: Int) {
  require 1 <= run <= output.size
  require every at in 0..run { not is_control(output[at]) }
  decreases run

  claim if cursor.sequence is :outside {
    identical(cursor.after(output), cursor.after_text(output[..run]).after(output[run..]))
  }

  if run > 1 {
    text_at_once(cursor.after_byte(output[0]), output[1..], run - 1)
  }
}

proof fn line_break(cursor: Cursor, output: [u8]) {
  require output.size >= 2 and output[0] == '\r' and output[1] == '\n'

  claim identical(cursor.after(output), Cursor {}.after(output[2..]))
}

// A reader that says it has the start of a line has all that the terminal has printed there.
pub spec fn LineReader.has_whole_line(self) -> Bool {
  is_whole = not @starts_line or @buffer[..@size].ends_with(@cursor.printed)
  @sequence == @cursor.sequence
    and if @cursor.has_returned {
      @size == 0 or (@has_returned and is_whole)
    } else {
      is_whole and not @has_returned
    }
}

// So has any segment that could be taken for a prompt.
pub spec fn Segment.has_whole_line(self) -> Bool {
  not @starts_line or @has_open_notice or @shown.size == 0 or @shown.ends_with(@printed)
}

// The cursor is at the end of the reader's line, and nothing was printed before that line's start.
pub spec fn LineReader.is_at_whole_line(self) -> Bool {
  not @cursor.has_returned and @buffer[..@size].ends_with(@cursor.printed)
}

// The text after the paging prompt that it starts with, and after a space that follows that.
spec fn after_pager(text: [u8], size: Int) -> [u8] {
  if not (1 <= size < text.size) { return [] }
  if text[size] == ' ' { text[size + 1..] } else { text[size..] }
}

spec fn count_pagers(text: [u8], pagers: Patterns) -> Int {
  decreases text.size
  claim 0 <= result <= text.size

  size = pagers.found_in(text) else return 0
  1 + count_pagers(after_pager(text, size), pagers)
}

spec fn without_pagers(text: [u8], pagers: Patterns) -> [u8] {
  decreases text.size

  size = pagers.found_in(text) else return text
  without_pagers(after_pager(text, size), pagers)
}

// No paging prompt is left at the start of the text, nothing is hidden on a line that doesn't start
// with one, and only a notice, or a further line straight after one, is marked as an open one.
pub spec fn LineReader.is_marked(self, tables: Tables) -> Bool {
  if not @starts_line { return @pager_size == 0 }
  not tables.pagers.begins(@unfinished())
    and @hides_only_pagers(tables.pagers)
    and (not @has_open_notice
      or if @is_further_line {
        @is_after_notice and tables.further_lines.begins(@unfinished())
      } else {
        tables.notices.begins(@unfinished())
      })
}

spec fn LineReader.hides_only_pagers(self, pagers: Patterns) -> Bool {
  @pager_size == 0 or pagers.begins(@buffer[..@pager_size])
}

// Since `start`, nothing has changed but that this many paging prompts were skipped.
spec fn LineReader.has_only_skipped(self, start: LineReader, count: Int, pagers: Patterns) -> Bool {
  if count == 0 { return identical(self, start) }
  @pager is :visible
    and not @has_open_notice
    and identical(start, LineReader {
      ..self,
      pager_size: start.pager_size,
      pager: start.pager,
      has_open_notice: start.has_open_notice,
    })
    and (@hides_only_pagers(pagers) or not start.hides_only_pagers(pagers))
}

// `make_room` keeps a command's 256 bytes of a full buffer back, so the first piece of a long open
// notice may have only the other 256, and stop short of its tag.
const least_first_piece = 256

// What `LineReader.is_marked` says, of a segment.
pub spec fn Segment.is_marked(self, tables: Tables) -> Bool {
  if not @starts_line { return @text == @shown }
  not tables.pagers.begins(@text)
    and (@text == @shown or (tables.pagers.begins(@shown) and @shown.ends_with(@text)))
    and (not @has_open_notice
      or (if @is_further_line {
        tables.further_lines.begins(@text)
      } else {
        tables.notices.begins(@text)
      })
      or @shown.size >= least_first_piece)
}
