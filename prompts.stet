// What a prompt looks like, and which prompts belong to the same switch.
//
// A prompt is a name, any modes in parentheses, `#` or `>`, and perhaps a space, as in `sw1>`,
// `sw1(config-if)#` or `ops@sw1> `.

pub const max_size = 128

// IOS shortens its name to this many bytes in configuration modes.
const significant_name_size = 20

const name_bytes =
  ascii_set_where(c => c is 'a'..='z' | 'A'..='Z' | '0'..='9' | '-' | '_' | '.' | '@' | ':' | '/')

const mode_bytes = ascii_set_where(c => c > ' ' and c < 0x7f and c != '#' and c != '>')

// What may stand around a name in a command.
const padding = ascii_set(" \"")

pub type Prompt { buffer: [u8; max_size + 1], name_size: Size, size: Size, has_space: Bool }
  where name_size < size <= max_size
  claim is_prompt(@buffer[..@size]) and @name_size == name_end(@buffer[..@size])
  claim @buffer[@size] == ' '

// Returns the prompt that a line starts with, and the rest of the line. If there's a known prompt,
// the new one has to be able to follow it after this command.
pub inline fn split(line: [u8], known: Prompt?, command: [u8]) -> (Prompt, [u8])? {
  from line

  claim is_split(result, line, known, command)

  // Every line of a reply comes here, and most are ruled out by their first byte.
  first = try line.first()
  if known is some(earlier) and earlier.mode().is_empty() and first != earlier.buffer[0] {
    return none
  }

  if first.is_letter() or first.is_digit() { parse(line, known, command) } else { none }
}

fn parse(line: [u8], known: Prompt?, command: [u8]) -> (Prompt, [u8])? {
  from line
  proved require line.size > 0 and is_letter_or_digit(line[0])

  claim is_split(result, line, known, command)

  head = line.first_items(max_size)
  name_size = head.skip(0, name_bytes)
  mode_end = if head.get(name_size) == '(' { head.skip(name_size, mode_bytes) } else { name_size }
  if (try head.get(mode_end)) is not '#' | '>' { return none }
  mode = head[name_size..mode_end]
  if not mode.is_empty() and not mode.ends_with(")") { return none }
  if known is some(earlier) and not earlier.can_become(head[..mode_end], name_size, command) {
    return none
  }

  size = mode_end + 1
  has_space = line.get(size) == ' '
  var buffer: [u8; max_size + 1] = [' '; max_size + 1]
  buffer[..size].copy_from(head[..size])
  (Prompt { buffer, name_size, size, has_space }, line[size + Int(has_space)..])
}

// A switch keeps its name as it changes mode, and keeps its mode as someone renames it. A command
// that renames it may leave a submode too. `next` is a name and its modes.
fn Prompt.can_become(self, next: [u8], name_size: Size, command: [u8]) -> Bool {
  require name_size <= next.size

  (name, mode) = (next[..name_size], next[name_size..])
  is_configuring = not mode.is_empty() and not @mode().is_empty()
  if is_configuring and is_argument(name, command) { return true }

  // "to-sw1(config)#" is this prompt in the middle of a line.
  if next.size >= @size and next.ends_with(@buffer[..@size - 1]) { return false }
  (is_configuring and mode == @mode()) or is_same_name(name, @name())
}

fn is_argument(name: [u8], command: [u8]) -> Bool {
  claim result == asks_for(name, command)

  (_, rest) = command.cut(' ')
  rest is some(argument) and is_same_name(argument.trim_chars(padding), name)
}

fn is_same_name(a: [u8], b: [u8]) -> Bool {
  a.first_items(significant_name_size) == b.first_items(significant_name_size)
}

// Returns the whole prompt, without any space after it.
pub fn Prompt.text(self) -> [u8] { @buffer[..@size] }

pub fn Prompt.as_shown(self) -> [u8] { @buffer[..@size + Int(@has_space)] }

pub fn Prompt.name(self) -> [u8] { @buffer[..@name_size] }

// Returns the mode with its parentheses, as in "(config-if)". It's empty outside of any mode.
pub fn Prompt.mode(self) -> [u8] { @buffer[@name_size..@size - 1] }

// The rest defines prompts again for claims, from NOTES.md, and shares nothing with the code above.

// A prompt is found if and only if the line starts with one that's allowed.
spec fn is_split(found: (Prompt, [u8])?, line: [u8], known: Prompt?, command: [u8]) -> Bool {
  if found is some((prompt, rest)) {
    starts_with_prompt(line, known, command)
      and prompt.as_shown() == line[..shown_end(line)]
      and prompt.text() == line[..prompt_end(line)]
      and rest == line[shown_end(line)..]
  } else {
    not starts_with_prompt(line, known, command)
  }
}

pub spec fn starts_with_prompt(line: [u8], known: Prompt?, command: [u8]) -> Bool {
  opaque
  text = line[..prompt_end(line)]
  is_prompt(text)
    and if known is some(last) { may_follow(text, last.text(), command) } else { true }
}

// Returns the position after the line's first # or >, or 0 if it has neither.
pub spec fn prompt_end(line: [u8]) -> Int {
  if line.find_where(byte => byte is '#' | '>') is some(at) { at + 1 } else { 0 }
}

// The same, with any space after that.
pub spec fn shown_end(line: [u8]) -> Int {
  end = prompt_end(line)
  if end < line.size and line[end] == ' ' { end + 1 } else { end }
}

// One word: a name, any modes in parentheses, and its only # or >.
pub spec fn is_prompt(text: [u8]) -> Bool {
  end = text.size - 1
  2 <= text.size <= 128
    and is_letter_or_digit(text[0])
    and text[end] is '#' | '>'
    and (every at in 0..end { ' ' < text[at] <= '~' and text[at] is not '#' | '>' })
    and (every at in 0..name_end(text) { is_name_byte(text[at]) })
    and (name_end(text) == end or text[end - 1] == ')')
}

spec fn name_end(text: [u8]) -> Int { text.find_where(byte => byte is '(' | '#' | '>') else 0 }

spec fn is_letter_or_digit(byte: u8) -> Bool { byte is 'a'..='z' | 'A'..='Z' | '0'..='9' }

spec fn is_name_byte(byte: u8) -> Bool {
  is_letter_or_digit(byte) or byte is '-' | '_' | '.' | '@' | ':' | '/'
}

spec fn name_of(text: [u8]) -> [u8] { text[..name_end(text)] }

spec fn without_mark(text: [u8]) -> [u8] { text[..max(text.size - 1, 0)] }

spec fn mode_of(text: [u8]) -> [u8] { text[name_end(text)..max(text.size - 1, 0)] }

spec fn first_20(name: [u8]) -> [u8] { name[..min(name.size, 20)] }

// The command is one word and then that name, which may be in quotes.
spec fn asks_for(name: [u8], command: [u8]) -> Bool {
  opaque
  command.cut(' ').1 is some(rest) and first_20(rest.trim_chars(ascii_set(" \""))) == first_20(name)
}

spec fn may_follow(next: [u8], last: [u8], command: [u8]) -> Bool {
  is_configuring = mode_of(next).size > 0 and mode_of(last).size > 0
  if is_configuring and asks_for(name_of(next), command) { return true }
  if next.size > last.size and without_mark(next).ends_with(without_mark(last)) { return false }
  (is_configuring and mode_of(next) == mode_of(last))
    or first_20(name_of(next)) == first_20(name_of(last))
}
