import ./questions { Questions }

// Shows what was found, with "$" at the end of a line, "|" between a long line's pieces, and "^"
// for a paging prompt.
fn shown(chunks: [[u8]]) -> List<u8> {
  var reader = LineReader(), output = List<u8>()
  empty = Patterns([])
  tables = Tables {
    pagers: Patterns(["More:"]),
    notices: empty,
    further_lines: empty,
    questions: Questions(empty, empty),
  }

  for chunk in chunks {
    reader.read(chunk, tables, closes_notices: true, visit: found => {
      match found {
        :segment(segment) => {
          expect segment.starts_line == not output.ends_with("|")
          output.extend(segment.text)
          output.push(if segment.ends_line { '$' } else { '|' })
        }
        :pager => output.push('^')
        :erasure => {}
      }

      false
    })
  }

  output + reader.unfinished()
}

fn lines_of(text: Str) -> Text { shown([text.bytes]).utf8_lossy() }

test lines_of {
  "a\r\nb\nc"                      => "a$b$c"
  "a\r\r\n\r\nb\n\rc\r\0\n"        => "a$$b$c$"
  "10%\r20%\r\n"                   => "10%$20%$"
  "   \rab\r\n  \r\n"              => "ab$  $"
  "a\r\n\r   \r\r\n"               => "a$$"
  "abx\u{8}c\u{7}\td\r\n"          => "abc\td$"
  "\u{8}a\r\u{8}\n"                => "a$"
  "\u{1b}[1;31mred\u{1b}(B\u{1b}7" => "red"
  "a\u{1b}[1\r\nb"                 => "a$b"
  "  \u{1b}[Db\r\n"                => "  b$"
  "\u{1b}[D \r\n"                  => " $"
  "café\r\n"                       => "café$"
}

test "a paging prompt is taken out, however it's erased" {
  erasure =
    each("", "\r", "\r     \r", "\r\u{1b}[K", "\u{8} \u{8}".repeat(6), "\u{1b}[6D  \u{1b}[6D")
  expect lines_of("a\r\nMore: {erasure} b\r\n") == "a$^ b$"
  expect lines_of("see More:\r\n") == "see More:$"
}

test "a line that's too long for the buffer comes in pieces" {
  full = "x".repeat(capacity)
  expect lines_of("{full}\r\n") == "{full}$"
  expect lines_of("{full}{full}y\r\n") == "{full}|{full}|y$"
  expect lines_of("{full} \ry\r\n") == "{full}| $y$"
}

table Token | text: Str  | count: Size {
  word      | "up"       | 1
  pager     | "More:"    | 1
  clear     | "\u{1b}[K" | 1
  spaces    | " "        | 2
  long      | "x"        | 510
  line_end  | "\r\n"     | 1
  returned  | "\r"       | 1
  line_feed | "\n"       | 1
  erase     | "\u{8}"    | 1
  color     | "\u{1b}[1" | 1
}

test "whole lines that skip the buffer come out as they do byte by byte" (tokens: List<Token>) {
  bytes = tokens.map(token => token.text.repeat(token.count)).join("").into_bytes()
  expect shown([bytes[..]]) == shown(bytes.chunks(1).list())
}

test "an endless escape sequence is read once, and not again for each of its bytes" {
  expect lines_of("\u{1b}[{"1".repeat(1_000_000)}mok") == "ok"
}
