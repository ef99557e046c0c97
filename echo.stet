// Recognizes the echo of the command that was sent.
//
// A notice may interrupt an echo at any byte, with or without a line break first. The console then
// either carries on where it was, or redraws its prompt and what had been typed. So an echo comes
// as a series of lines, each with a part of the command and perhaps a notice. The part comes
// before a notice that ends its line, and after one that was left open.

import ./patterns { Patterns }

pub const max_size = 256

// A notice's sequence number is padded to this many digits, and may have more.
pub const min_sequence_digits = 6

// Where a notice starts can be unclear: "ping 10.Mar  1 …" may have the dot of an address or of a
// timestamp. So there's a range, from `least` to `most`, for how many bytes have been echoed.
pub type Echo {
  buffer: [u8; max_size + 1],
  size: Size,
  pub readonly least: Size = 0,
  pub readonly most: Size = 0,
  // The latest line broke off with no notice on it, so the next should start with one.
  pub readonly is_notice_due: Bool = false,
} where least <= most <= size <= max_size

pub type Reading =
  | complete
  | partial
  // The line ends with a notice of this many bytes.
  | interrupted(Size)

pub fn Echo.new(command: [u8], is_notice_due: Bool = false) -> Echo {
  require command.size <= max_size

  var echo = Echo { buffer: ['\r'; max_size + 1], size: command.size, is_notice_due }
  echo.buffer[..command.size].copy_from(command)
  echo
}

pub fn Echo.command(self) -> [u8] { @buffer[..@size] }

// Returns the command and then Enter.
pub fn Echo.keystrokes(self) -> [u8] { @buffer[..@size + 1] }

// Reads a line, of which `typed` is the part after any prompt. Returns none if it's unrelated text.
pub fn Echo.read(edit self, line: [u8], typed: [u8], notices: Patterns) -> Reading? {
  claim @command() == (old self).command()
  claim every from in old @least..=old @most {
    every to in from..=@size {
      if (old self).is_shown(line, from, to) {
        @has_read(old self, result, line, from, to, (old self).is_at(from), notices)
      }
    }
  }

  // After a prompt, the command starts again.
  claim if (old self).is_clear_prompt(line, line.size - typed.size, notices)
      and typed.first() != '$' {
    every to in 0..=@size {
      if to > 0 or (old self).is_at(0) {
        if (old self).is_shown(typed, 0, to) {
          @has_read(old self, result, typed, 0, to, true, notices)
        }
      }
    }
  }

  // The whole line goes first, since the rest of a command may itself look like a prompt.
  if @read_from(line, @least, @most, notices) is some(reading) { return reading }
  is_redrawn = typed.first() == @command().first()
  if is_redrawn and @read_from(typed, 0, 0, notices) is some(reading) { return reading }
  if @read_scrolled(typed, notices) is some(reading) { return reading }
  @read_from(typed, @least, @most, notices)
}

// Reads the line of an open notice, and returns how many of its last bytes are the command's.
//
// That's as many as could be. Taking too many only leaves them over in a later notice, while taking
// too few would lose the echo.
pub fn Echo.read_end(edit self, line: [u8]) -> Size {
  claim result <= line.size

  var count = min(@size - @most, line.size)
  while count > 0 and not line.ends_with(@command()[@most..@most + count]) { count -= 1 }

  @most += count
  @least = @most
  count
}

pub fn Echo.is_complete(self) -> Bool { @least == @size }

// If this is the command again, whole or scrolled, returns what follows it on the line.
pub fn Echo.after_redraw(self, typed: [u8]) -> [u8]? {
  from typed

  @after_scrolled(typed) else typed.strip_prefix(@command())
}

// If the text starts with a part of the command that has scrolled, returns what follows that.
pub fn Echo.after_scrolled(self, text: [u8]) -> [u8]? {
  from text

  size = try @scrolled_size(text)
  text[1 + size..]
}

// IOS shows a command that's wider than the terminal as "$" and its latest part. Returns the size
// of that part.
fn Echo.scrolled_size(self, text: [u8]) -> Size? {
  size = @longest_part(try text.strip_prefix("$"), 0, @size)
  if size > 0 { size } else { none }
}

// A part that has scrolled may be from wherever the command has those bytes.
fn Echo.read_scrolled(edit self, typed: [u8], notices: Patterns) -> Reading? {
  size = try @scrolled_size(typed)
  part = typed[1..1 + size]
  first = @command().find_bytes(part) else panic("a scrolled part is in the command")
  last = @command().find_last_bytes(part) else panic("a scrolled part is in the command")
  @read_from(typed[1..], first, last, notices)
}

// Reads text as the part of the command that starts somewhere from `least` to `most`.
fn Echo.read_from(edit self, text: [u8], least: Size, most: Size, notices: Patterns) -> Reading? {
  require least <= most <= @size

  claim @command() == (old self).command()
  claim if result is none { identical(self, old self) }
  claim every end in 0..=text.size {
    if (old self).is_clear_prompt(text, end, notices) { result is none }
  }

  claim every from in least..=most {
    every to in from..=@size {
      if (old self).is_shown(text, from, to) {
        @has_read(old self, result, text, from, to, least == most, notices)
      }
    }
  }

  echoed = @longest_part(text, least, most)
  if echoed == text.size {
    @is_notice_due = true
    @least = least + echoed
    @most = min(most + echoed, @size)
    return if @most == @size and @command().ends_with(text) { :complete } else { :partial }
  }

  // The command may quote a notice, so the real one is the last that could start in it, unless the
  // line before broke off for this one.
  var last = if @is_notice_due and notices.matches(text) { 0 } else { echoed }
  spec top = last
  while not notices.matches(text[last..]) {
    invariant last <= top and every at in last + 1..=top { not notices.begins(text[at..]) }

    if last == 0 { return none }
    last -= 1
  }

  // The notice gets the bytes before that too, if it could start with them, but no spare digit.
  var first = last
  while first > 0
      and notices.matches(text[first - 1..])
      and not has_spare_digit(text[first - 1..]) {
    invariant first <= last and notices.begins(text[first..])

    first -= 1
  }

  // Any earlier start is still possible, so the rest of the echo is accepted from there too.
  var earliest: Size = 0
  while earliest < first and not notices.matches(text[earliest..]) {
    invariant earliest <= first and every at in 0..earliest { not notices.begins(text[at..]) }

    earliest += 1
  }

  @is_notice_due = false
  @least = least + earliest
  @most = min(most + last, @size)
  :interrupted(text.size - first)
}

// Says whether a text would start with a sequence number even without its first digit.
fn has_spare_digit(text: [u8]) -> Bool {
  text.size > min_sequence_digits and text[..min_sequence_digits + 1].all(byte => byte.is_digit())
}

// Returns how many of the text's first bytes could be a part of the command that starts somewhere
// from `least` to `most`.
fn Echo.longest_part(self, text: [u8], least: Size, most: Size) -> Size {
  require least <= most <= @size

  claim result <= text.size
  claim any start in least..=most { appears_at(@command(), text[..result], start) }
  claim every start in least..=most {
    result == text.size or not appears_at(@command(), text[..result + 1], start)
  }

  var longest: Size = 0
  for start in least..=most {
    longest = max(longest, @command()[start..].common_prefix(text).size)
  }

  longest
}

// The rest is for claims.

pub spec fn Echo.may_be_at(self, at: Int) -> Bool { @least <= at <= @most }

pub spec fn Echo.is_at(self, at: Int) -> Bool { @least == at and @most == at }

pub spec fn Echo.quotes(self, text: [u8]) -> Bool {
  any at in 0..=@size { appears_at(@command(), text, at) }
}

// The text starts with the command's bytes from `from` to `to`.
pub spec fn Echo.is_shown(self, text: [u8], from: Int, to: Int) -> Bool {
  opaque

  claim if result { 0 <= from <= to <= @size and to - from <= text.size }

  0 <= from <= to <= @size and appears_at(text, @command()[from..to], 0)
}

// The line's start, up to `end`, can't be taken for a part of the command or of a notice.
pub spec fn Echo.is_clear_prompt(self, line: [u8], end: Int, notices: Patterns) -> Bool {
  0 <= end <= line.size
    and not @quotes(line[..end])
    and every at in 0..end { not notices.begins(line[at..]) }
}

// A text that shows those bytes has been read as it should be. `is_exact` says that the echo was
// known to be at `from`.
pub spec fn Echo.has_read(
  self,
  earlier: Echo,
  reading: Reading?,
  text: [u8],
  from: Int,
  to: Int,
  is_exact: Bool,
  notices: Patterns,
) -> Bool {
  if not earlier.is_shown(text, from, to) { return false }
  rest = text[to - from..]
  if rest.size == 0 {
    if to == earlier.size { return reading is some(:complete) }
    if is_exact {
      return reading is some(:partial) and @is_at(to) and @is_notice_due
    }

    return reading is some(:partial) or reading is some(:complete)
  }

  if not notices.begins(rest) or earlier.quotes(text) or (earlier.is_notice_due and from < to) {
    return true
  }

  reading is some(:interrupted(size))
    and 1 <= size <= text.size
    and notices.begins(text[text.size - size..])
    and @may_be_at(to)
    and not @is_notice_due
    and (not earlier.is_notice_due or (size == text.size and (@is_at(to) or not is_exact)))
}
