// What a prompt looks like, and which prompts belong to the same switch.
//
// A prompt is a name, any modes in parentheses, `#` or `>`, and perhaps a space, as in `sw1>`,
// `sw1(config-if)#` or `ops@sw1> `.

pub const max_size = 128

// IOS shortens its name to this many bytes in configuration modes.
const significant_name_size = 20

const name_bytes =
  ascii_set_where(c => c is 'a'..='z' | 'A'..='Z' | '0'..='9' | '-' | '_' | '.' | '@' | ':' | '/')

const mode_bytes = ascii_set_where(c => c > ' ' and c < 0x7f and c != '#' and c != '>')

pub type Prompt { buffer: [u8; max_size + 1], name_size: Size, size: Size, has_space: Bool }
  where name_size < size <= max_size

// Returns the prompt that a line starts with, and the rest of the line. If there's a known prompt,
// the new one has to be able to follow it after this command.
pub inline fn split(line: [u8], known: Prompt?, command: [u8]) -> (Prompt, [u8])? {
  from line

  // Every line of a reply comes here, and most are ruled out by their first byte.
  first = try line.first()
  if known is some(earlier) and earlier.mode().is_empty() and first != earlier.buffer[0] {
    return none
  }

  if first.is_letter() or first.is_digit() { parse(line, known, command) } else { none }
}

fn parse(line: [u8], known: Prompt?, command: [u8]) -> (Prompt, [u8])? {
  from line

  head = line.first_items(max_size)
  name_size = head.skip(0, name_bytes)
  mode_end = if head.get(name_size) == '(' { head.skip(name_size, mode_bytes) } else { name_size }
  if (try head.get(mode_end)) is not '#' | '>' { return none }
  mode = head[name_size..mode_end]
  if not mode.is_empty() and not mode.ends_with(")") { return none }
  if known is some(earlier) and not earlier.can_become(head[..mode_end], name_size, command) {
    return none
  }

  size = mode_end + 1
  has_space = line.get(size) == ' '
  var prompt = Prompt { buffer: [' '; max_size + 1], name_size, size, has_space }
  prompt.buffer[..size].copy_from(head[..size])
  (prompt, line[size + Int(has_space)..])
}

// A switch keeps its name as it changes mode, and keeps its mode as `hostname` renames it. `next`
// is a name and its modes.
fn Prompt.can_become(self, next: [u8], name_size: Size, command: [u8]) -> Bool {
  require name_size <= next.size

  (name, mode) = (next[..name_size], next[name_size..])
  keeps_mode = not mode.is_empty() and mode == @mode()

  // "to-sw1(config)#" is this prompt in the middle of a line, unless it's what was asked for.
  if next.size >= @size and next.ends_with(@buffer[..@size - 1]) {
    return keeps_mode and command.contains(name)
  }

  keeps_mode
    or name.first_items(significant_name_size) == @name().first_items(significant_name_size)
}

// Returns the whole prompt, without any space after it.
pub fn Prompt.text(self) -> [u8] { @buffer[..@size] }

pub fn Prompt.as_shown(self) -> [u8] { @buffer[..@size + Int(@has_space)] }

pub fn Prompt.name(self) -> [u8] { @buffer[..@name_size] }

// Returns the mode with its parentheses, as in "(config-if)". It's empty outside of any mode.
pub fn Prompt.mode(self) -> [u8] { @buffer[@name_size..@size - 1] }
