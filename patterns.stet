// Small prefix matchers that run together, as the bits of eight words (the shift-and method).
//
// A pattern is written in a subset of regular expressions:
//
//   a        that byte, and `\` makes the next byte a plain one, unless it's a letter or a digit
//   .        any byte
//   [A-Z_]   any of those bytes
//   +        one or more of the item before it
//
// Each item takes one bit, which is set while that item may match the next byte.

// The claims spell out each word, in `both`, `is_zero` and `advanced`, so change those with this.
const words = 8
const word_size = 64

// Each case holds the pattern that was refused.
pub type BadPattern = malformed(Text) | no_room(Text)

BadPattern is Shown {
  fn text(self) -> Text {
    match self {
      :malformed(pattern) => "the pattern \"{pattern}\" is malformed"
      :no_room(pattern) => "there's no room for \"{pattern}\": a set of patterns holds {words} "
        + "groups of {word_size} items, and a pattern has to fit in one group"
    }
  }
}

type Bits = [u64; words]

// Every match has one of these bytes, as a syslog line has ":". One byte is found faster than a
// set.
type Telltales = unknown | one(u8) | several(AsciiSet)

pub type Patterns {
  // For each byte, the items that match it.
  matching: [Bits; 256] = [[0; words]; 256],
  // Most lines are ruled out by their first byte.
  is_first_byte: [Bool; 256] = [false; 256],
  firsts: Bits = [0; words],
  // The same, without the patterns that start with `.`, which any text could start.
  firm_firsts: Bits = [0; words],
  lasts: Bits = [0; words],
  repeating: Bits = [0; words],
  telltales: Telltales = :unknown,
  // The same, for just the patterns that start with `.`.
  loose_telltales: Telltales = :unknown,
}

type Item { bytes: [Bool; 256] = [false; 256], plain: u8? = none, repeats: Bool = false }

// No line has a zero byte, so `.` is the only item with a reason to match one.
fn Item.is_any_byte(self) -> Bool { @bytes[0] }

pub fn Patterns.new(sources: [Str]) -> Patterns fails BadPattern {
  var patterns = Patterns {}, used = [0; words]
  var plain = List<List<u8>>(), loose_plain = List<List<u8>>()
  for source in sources {
    items = parse(source) else fail :malformed(source)

    // A pattern stays within a word, so that a shift never has to carry.
    word = used.find_where(bits => bits + items.size <= word_size) else fail :no_room(source)
    for index, item in items {
      bit = u64(1) << (used[word] + index)
      if index == 0 { patterns.firsts[word] |= bit }
      if index == 0 and not item.is_any_byte() { patterns.firm_firsts[word] |= bit }
      if index == items.size - 1 { patterns.lasts[word] |= bit }
      if item.repeats { patterns.repeating[word] |= bit }
      for byte, is_match in item.bytes {
        if is_match { patterns.matching[byte][word] |= bit }
        if is_match and index == 0 { patterns.is_first_byte[byte] = true }
      }
    }

    used[word] += items.size
    plain.push(plain_bytes(items))
    if source.starts_with(".") { loose_plain.push(plain_bytes(items)) }
  }

  patterns.telltales = telltales_of(plain)
  patterns.loose_telltales = telltales_of(loose_plain)
  patterns
}

// Returns the size of the shortest prefix of the text that one of the patterns matches.
pub inline fn Patterns.match_size(self, text: [u8]) -> Size? {
  claim result == @found_in(text)

  if @is_first_byte[try text.first()] { @run(text) } else { none }
}

// Without `simd`, a `feed` of one byte is about 15% slower.
simd fn Patterns.run(self, text: [u8]) -> Size? {
  claim if result is some(size) { 1 <= size <= text.size }
  claim result == @scan(@firsts, text, 0)

  var expected = @firsts
  for at, byte in text {
    invariant @scan(expected, text, at) == @scan(@firsts, text, 0)

    (alive, finished) = @step(edit expected, byte)
    if alive == 0 { return none }

    // Stopping here also keeps a last item's bit from moving on into the next pattern.
    if finished != 0 { return at + 1 }
  }

  none
}

// Moves `expected` past a byte. The first word that it returns is zero if no item matched, and the
// second if no pattern's last item did.
inline fn Patterns.step(self, edit expected: Bits, byte: u8) -> (u64, u64) {
  var alive = u64(0), finished = u64(0)
  for word in 0..words {
    matched = expected[word] & @matching[byte][word]
    alive |= matched
    finished |= matched & @lasts[word]
    expected[word] = (matched <<% 1) | (matched & @repeating[word])
  }

  (alive, finished)
}

pub inline fn Patterns.matches(self, text: [u8]) -> Bool { @match_size(text) is not none }

// Says whether one of the patterns matches all of the text. This reads backward, since a pattern
// for a whole text often starts with `.+`, and so rules a text out only by its end.
pub fn Patterns.matches_all(self, text: [u8]) -> Bool {
  var expected = @lasts, finished = u64(0)
  for byte in reverse text {
    var alive = u64(0)
    finished = 0
    for word in 0..words {
      matched = expected[word] & @matching[byte][word]
      alive |= matched
      finished |= matched & @firsts[word]
      expected[word] = ((matched & ~@firsts[word]) >> 1) | (matched & @repeating[word])
    }

    if alive == 0 { return false }
  }

  finished != 0
}

// Says whether the text starts with a match, or could once more of it has come. That would hold of
// any text for a pattern that starts with `.`, so such a pattern has to have matched.
pub fn Patterns.matches_so_far(self, text: [u8]) -> Bool {
  if @matches(text) { return true }
  var expected = @firm_firsts
  for byte in text {
    (alive, _) = @step(edit expected, byte)
    if alive == 0 { return false }
  }

  not text.is_empty()
}

// Says whether a match may have this as its last byte.
pub fn Patterns.can_end(self, byte: u8) -> Bool {
  any word in 0..words { (@matching[byte][word] & @lasts[word]) != 0 }
}

// A quick test of the text's first byte, or of a telltale for the patterns that start with `.`. If
// it's false, no match starts the text. `matches` would read all of the text for such a pattern.
pub inline fn Patterns.has_plausible_start(self, text: [u8]) -> Bool {
  first = text.first() else return false
  @loose_telltales.are_in(text)
    or any word in 0..words { (@matching[first][word] & @firm_firsts[word]) != 0 }
}

// A quick test of all of the text. If it's false, no match starts anywhere in it.
pub inline fn Patterns.has_telltale(self, text: [u8]) -> Bool { @telltales.are_in(text) }

inline fn Telltales.are_in(self, text: [u8]) -> Bool {
  match self {
    :unknown => true
    :one(byte) => text.find_or_end(byte) < text.size
    :several(bytes) => text.find_in(bytes) is not none
  }
}

// If this is true, every match has the byte.
pub inline fn Patterns.always_has(self, byte: u8) -> Bool {
  @telltales is :one(found) and found == byte
}

// Takes the plain bytes of each pattern.
fn telltales_of(plain: [List<u8>]) -> Telltales {
  if plain.any(bytes => bytes.is_empty()) { return :unknown }
  shared = plain.first()?.first_where(byte => plain.all(bytes => bytes.has(byte)))
  if shared is some(byte) { return :one(byte) }
  :several(ascii_set_where(byte => plain.any(bytes => bytes[0] == byte)))
}

// Returns the ASCII bytes that every match has. Punctuation and capitals come first, as they're
// rare.
fn plain_bytes(items: [Item]) -> List<u8> {
  items.filter_map(item => item.plain).filter(byte => '!' <= byte < 0x7f).sorted()
}

// These two are `match_size` and `matches` for claims. They follow the same method, so they only
// give proofs a name for what's found. That it's what the patterns say is tested.
pub spec fn Patterns.found_in(self, text: [u8]) -> Int? {
  opaque

  claim if result is some(size) { 1 <= size <= text.size }

  if text.size > 0 and @is_first_byte[text[0]] { @scan(@firsts, text, 0) } else { none }
}

pub spec fn Patterns.begins(self, text: [u8]) -> Bool { @found_in(text) is not none }

spec fn Patterns.scan(self, expected: Bits, text: [u8], at: Int) -> Int? {
  decreases text.size - at
  claim if result is some(size) { at < size <= text.size }

  if not (0 <= at < text.size) { return none }
  matched = both(expected, @matching[text[at]])
  if is_zero(matched) { return none }
  if not is_zero(both(matched, @lasts)) { return at + 1 }
  @scan(advanced(matched, both(matched, @repeating)), text, at + 1)
}

// These three spell out each word, since with loops here the prover can't match `scan` to `run`.
// So they have to follow `words`.
spec fn both(a: Bits, b: Bits) -> Bits {
  [
    a[0] & b[0],
    a[1] & b[1],
    a[2] & b[2],
    a[3] & b[3],
    a[4] & b[4],
    a[5] & b[5],
    a[6] & b[6],
    a[7] & b[7],
  ]
}

spec fn is_zero(bits: Bits) -> Bool {
  (bits[0] | bits[1] | bits[2] | bits[3] | bits[4] | bits[5] | bits[6] | bits[7]) == 0
}

spec fn advanced(a: Bits, b: Bits) -> Bits {
  [
    (a[0] <<% 1) | b[0],
    (a[1] <<% 1) | b[1],
    (a[2] <<% 1) | b[2],
    (a[3] <<% 1) | b[3],
    (a[4] <<% 1) | b[4],
    (a[5] <<% 1) | b[5],
    (a[6] <<% 1) | b[6],
    (a[7] <<% 1) | b[7],
  ]
}

// A match doesn't depend on what comes after it.
pub proof fn same_start(patterns: Patterns, text: [u8], other: [u8]) {
  about patterns.found_in(text), patterns.found_in(other)
  claim if patterns.found_in(text) is some(size)
      and size <= other.size
      and text[..size] == other[..size] {
    patterns.found_in(other) == size
  }

  same_scan(patterns, patterns.firsts, text, other, 0)
}

proof fn same_scan(patterns: Patterns, expected: Bits, text: [u8], other: [u8], at: Int) {
  claim if patterns.scan(expected, text, at) is some(size)
      and size <= other.size
      and text[..size] == other[..size] {
    patterns.scan(expected, other, at) == size
  }

  decreases text.size - at

  if 0 <= at < text.size {
    matched = both(expected, patterns.matching[text[at]])
    same_scan(patterns, advanced(matched, both(matched, patterns.repeating)), text, other, at + 1)
  }
}

// Returns none if the pattern is empty or malformed.
fn parse(source: [u8]) -> List<Item>? {
  var items = List<Item>(), rest = source
  while rest.first() is some(first) {
    rest = rest[1..]
    match first {
      '+' => {
        edit repeated = try items.last()
        repeated.repeats = true
      }
      '.' => items.push(Item { bytes: [true; 256] })
      '[' => {
        (members, after) = rest.cut(']')
        rest = try after
        items.push(try parse_class(members))
      }
      '\\' => {
        // In a regular expression, `\d` isn't a "d".
        escaped = try rest.first()
        if escaped.is_letter() or escaped.is_digit() { return none }
        items.push(single_byte(escaped))
        rest = rest[1..]
      }

      // Taking these as plain bytes would silently differ from a regular expression.
      '*' | '?' | '|' | '(' | ')' | '{' | '^' | '$' => return none
      else => items.push(single_byte(first))
    }
  }

  if items.is_empty() { none } else { items }
}

fn single_byte(byte: u8) -> Item {
  var item = Item { plain: byte }
  item.bytes[byte] = true
  item
}

// Reads what stands between square brackets. There's no negation, no escaping and no named class.
fn parse_class(members: [u8]) -> Item? {
  if members.is_empty() or members[0] == '^' or members.has('\\') { return none }
  if members.contains("[:") { return none }
  var item = Item {}, at: Size = 0
  while at < members.size {
    is_range = at + 2 < members.size and members[at + 1] == '-'
    (low, high) = (members[at], members[if is_range { at + 2 } else { at }])
    if low > high { return none }
    for byte in Int(low)..=Int(high) { item.bytes[byte] = true }
    at += if is_range { 3 } else { 1 }
  }

  item
}
