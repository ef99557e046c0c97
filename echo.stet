// Recognizes the echo of the command that was sent.
//
// A notice may interrupt an echo at any byte, with or without a line break first. The console then
// either carries on where it was, or redraws its prompt and what had been typed. So an echo comes
// as a series of lines, each with a part of the command and perhaps a notice. The part comes
// before a notice that ends its line, and after one that was left open.

import ./patterns { Patterns }

pub const max_size = 256

// Where a notice starts can be unclear: "ping 10.Mar  1 …" may have the dot of an address or of a
// timestamp. So there's a range, from `least` to `most`, for how many bytes have been echoed.
pub type Echo {
  buffer: [u8; max_size + 1],
  size: Size,
  least: Size = 0,
  most: Size = 0,
  // The latest line broke off with no notice on it, so the next should start with one.
  is_notice_due: Bool = false,
} where least <= most <= size <= max_size

pub type Reading =
  | complete
  | partial
  // The line ends with a notice of this many bytes.
  | interrupted(Size)

pub fn Echo.new(command: [u8]) -> Echo {
  require command.size <= max_size

  var echo = Echo { buffer: ['\r'; max_size + 1], size: command.size }
  echo.buffer[..command.size].copy_from(command)
  echo
}

pub fn Echo.command(self) -> [u8] { @buffer[..@size] }

// Returns the command and then Enter.
pub fn Echo.keystrokes(self) -> [u8] { @buffer[..@size + 1] }

// Reads a line, of which `typed` is the part after any prompt. Returns none if it's unrelated text.
pub fn Echo.read(edit self, line: [u8], typed: [u8], notices: Patterns) -> Reading? {
  // The whole line goes first, since the rest of a command may itself look like a prompt.
  if @read_from(line, @least, @most, notices) is some(reading) { return reading }
  is_redrawn = typed.first() == @command().first()
  if is_redrawn and @read_from(typed, 0, 0, notices) is some(reading) { return reading }
  if @is_scrolled(typed) { return :complete }
  @read_from(typed, @least, @most, notices)
}

// Reads the line of an open notice, and returns how many of its last bytes are the command's.
//
// That's as many as could be. Taking too many only leaves them over in a later notice, while taking
// too few would lose the echo.
pub fn Echo.read_end(edit self, line: [u8]) -> Size {
  claim result <= line.size

  var count = min(@size - @most, line.size)
  while count > 0 and not line.ends_with(@command()[@most..@most + count]) { count -= 1 }
  @most += count
  @least = @most
  count
}

// If this is a part of the command that has scrolled sideways, moves on to its end and returns
// true.
pub fn Echo.read_scrolled(edit self, typed: [u8]) -> Bool {
  shown = typed.strip_prefix("$") else return false
  if shown.is_empty() { return false }
  start = @command().find_last_bytes(shown) else return false
  @most = start + shown.size
  @least = @most
  true
}

pub fn Echo.is_complete(self) -> Bool { @least == @size }

// If this is the whole command again, returns what follows it on the line.
pub fn Echo.after_redraw(self, typed: [u8]) -> [u8]? {
  from typed

  if @is_scrolled(typed) { typed[..0] } else { typed.strip_prefix(@command()) }
}

// IOS shows a command that's wider than the terminal as "$" and its end.
fn Echo.is_scrolled(self, typed: [u8]) -> Bool {
  typed.strip_prefix("$") is some(end) and not end.is_empty() and @command().ends_with(end)
}

// Reads text as the part of the command that starts somewhere from `least` to `most`.
fn Echo.read_from(edit self, text: [u8], least: Size, most: Size, notices: Patterns) -> Reading? {
  require least <= most <= @size

  var echoed: Size = 0
  for start in least..=most {
    echoed = max(echoed, @command()[start..].common_prefix(text).size)
  }

  if echoed == text.size {
    @is_notice_due = true
    @least = least + echoed
    @most = min(most + echoed, @size)
    return if @most == @size and @command().ends_with(text) { :complete } else { :partial }
  }

  // The command may quote a notice, so the real one is the last that could start in it, unless the
  // line before broke off for this one.
  var last = if @is_notice_due and notices.matches(text) { 0 } else { echoed }
  while not notices.matches(text[last..]) {
    if last == 0 { return none }
    last -= 1
  }

  var first = last
  while first > 0 and notices.matches(text[first - 1..]) { first -= 1 }

  // Any earlier start is still possible, so the rest of the echo is accepted from there too.
  var earliest: Size = 0
  while earliest < first and not notices.matches(text[earliest..]) { earliest += 1 }
  @is_notice_due = false
  @least = least + earliest
  @most = min(most + last, @size)
  :interrupted(text.size - first)
}
