fn size_of(source: Str, text: Str) -> Size? { Patterns([source]).match_size(text) }

test size_of {
  "ab", "abc"             => 2
  "ab", "a"               => none
  "ab", "xab"             => none
  "a.c", "a%c"            => 3
  "a+b", "aaab"           => 4
  "a+b", "b"              => none
  "[0-9x-]+:", "19x-: up" => 5
  "[0-9]", "a"            => none
  `\(\.`, "(."            => 2
  `\(\.`, "(x"            => none
}

test "what isn't understood is refused" {
  source = each("", "+", "[", "[]", "[z-a]", "[^a]", `[\d]`, `a\`, "a*", "a?", "a|b", "(a)")
  expect Patterns([source]) fails :malformed(_)
}

test "a class of a regular expression isn't taken for plain letters" {
  expect Patterns([each(`\d+: %`, "[[:digit:]]+: %")]) fails :malformed(_)
}

test "an escaped byte is itself, or is refused if a regular expression gives it a meaning" {
  byte = u8(each(0x20..0x7f))
  (source, text) = (`\` + "{Char(byte)}", "{Char(byte)}")
  if byte.is_letter() or byte.is_digit() {
    expect size_of(source, text) fails :malformed(_)
  } else {
    expect size_of(source, text) == 1 and size_of(source, "x") is none
  }
}

test "every bit can be used, and no more" {
  full = ["a", "b", "c", "d", "e", "f", "g", "h"].map(letter => letter.repeat(64))
  sources = full.map(source => source[..])
  patterns = Patterns(sources)
  for source in full {
    expect patterns.match_size(source) == 64 and not patterns.matches(source[1..])
  }

  expect Patterns(sources + ["i"]) fails :no_room("i")
  expect Patterns(["a".repeat(65)[..]]) fails :no_room(_)
}

table Atom | source: Str | letters: Str {
  a        | "a"         | "a"
  b        | "b"         | "b"
  not_a    | "[b-c]"     | "bc"
  anything | "."         | "abc"
}

type Letter = a | b | c
data Term { atom: Atom, repeats: Bool }
type Terms = List<Term> where 1 <= it.size <= 5
type TermLists = List<Terms> where it.size <= 30

// The plain version, which backtracks.
fn matches_whole(terms: [Term], text: [u8]) -> Bool {
  if terms.is_empty() or text.is_empty() { return terms.is_empty() and text.is_empty() }
  if not terms[0].atom.letters.bytes.has(text[0]) { return false }
  matches_whole(terms[1..], text[1..]) or (terms[0].repeats and matches_whole(terms, text[1..]))
}

fn source_of(terms: [Term]) -> Text {
  terms.map(term => term.atom.source + if term.repeats { "+" } else { "" }).join("")
}

test "running together agrees with trying each alone" (lists: TermLists, letters: List<Letter>) {
  text = letters.first_items(12).map(letter => letter.name).join("")
  sources = lists.map(source_of)
  shortest = List
    .filled_by(text.size + 1, size => size)
    .first_where(size => { lists.any(terms => matches_whole(terms, text.bytes[..size])) })

  expect Patterns(sources.map(source => source[..])).match_size(text) == shortest
}

test "matching all of a text agrees with trying each pattern alone" (
  lists: TermLists,
  letters: List<Letter>,
) {
  text = letters.first_items(6).map(letter => letter.name).join("")
  sources = lists.map(source_of)
  patterns = Patterns(sources.map(source => source[..]))
  expect patterns.matches_all(text) == lists.any(terms => matches_whole(terms, text))
  if patterns.matches(text) {
    expect patterns.has_telltale(text) and patterns.has_plausible_start(text)
  }

  if patterns.matches_all(text) { expect patterns.can_end(text[text.size - 1]) }
}

test "one pattern's end doesn't run on into the next" {
  patterns = Patterns(["ab", "cd"])
  expect patterns.matches_all("cd") and not patterns.matches_all("abcd")
  expect patterns.can_end('b') and not patterns.can_end('c')
}

test "a text is ruled out only if it has no pattern's telltale byte" {
  expect not Patterns(["a+%b", "Msg"]).has_telltale("ab msg")
  expect Patterns(["a+%b", "Msg"]).has_telltale(each("5%", "M"))
  expect Patterns(["a%", "%b"]).has_telltale("5%") and not Patterns(["a%", "%b"]).has_telltale("ab")
  expect Patterns(["a+%b", "[0-9]é"]).has_telltale("x")
}

test "a byte that every pattern has is the only telltale" {
  expect Patterns(["%a:", "1: "]).always_has(':')
    and not Patterns(["%a:", "1: "]).has_telltale("5%")
  expect not Patterns(["%a:", "%b"]).always_has(':')
}

test "a text's start is ruled out by its first byte, or by the telltale of a pattern with none" {
  patterns = Patterns(["ab:", ".+]"])
  expect patterns.has_plausible_start(each("a", "x]"))
    and not patterns.has_plausible_start(each("", "xab:"))
}

fn matches_so_far(source: Str, text: Str) -> Bool { Patterns([source]).matches_so_far(text) }

test matches_so_far {
  "a.+c", ""    => false
  "a.+c", "a"   => true
  "a.+c", "abb" => true
  "abc", "abcd" => true
  "abc", "ax"   => false
  ".+c", "ab"   => false
  ".+c", "abcd" => true
}
