// What one kind of switch prints.

part of switch_console

pub type BadPattern = patterns.BadPattern

pub const standard_pagers: List<Text> = [
  `--More--`,
  ` +--More--`,
  `<--- More --->`,
  `---\(more\)---`,
  `---\(more [0-9]+%\)---`,
  `-- MORE --, next page: Space, next line: Enter, quit: Control-C`,
]

// A syslog tag, as in "%LINK-3-UPDOWN:". An error such as "% Invalid input" is part of a reply.
const tag = `%[A-Z0-9_-]+-[0-7]-[A-Z0-9_]+:`
const month = `[JFMASOND][a-z][a-z]`
const two_digits = `[0-9][0-9]`
const sequence_number = "{"[0-9]".repeat(echo.min_sequence_digits)}+:"

// The timestamps of IOS. A date may have a year, a fraction of a second and a time zone.
const date = "{month} +[0-9]+ [0-9 ]+:{two_digits}:[0-9][0-9.]+"  // Mar  1 00:01:02.123
const zoned_date = "{date} [A-Z][A-Z0-9+-]+"
const short_uptime = "{two_digits}:{two_digits}:{two_digits}"  // Under a day.
const long_uptime = "[0-9]+[dwy][0-9]+[hdw]"                   // 2w3d

// Numbers have a fixed size where they can, to tell them from the digits of an interrupted echo.
pub const standard_notices: List<Text> = [
  tag,
  "{month} +[0-9]+ [0-9].+{tag}",      // Jan  6 06:04:55 sw1 Ebra: %…
  "[*.]{month} +[0-9]+ [0-9].+{tag}",  // The same, from a clock that isn't synchronized.
  "20{two_digits} {month} .+{tag}",    // 2027 Jan  6 06:04:55 sw1 %…
  "{sequence_number}.+{tag}",

  // After a timestamp of IOS there may be no tag, as in a debug line.
  "{date}: ",
  "{zoned_date}: ",
  "[*.]{date}: ",
  "[*.]{zoned_date}: ",
  "{short_uptime}: ",
  "{long_uptime}: ",
  "{sequence_number}[ *.]+{date}: ",
  "{sequence_number}[ *.]+{zoned_date}: ",
  "{sequence_number} {short_uptime}: ",
  "{sequence_number} {long_uptime}: ",
]

// Straight after a line of a notice, these start a further line of it.
pub const standard_further_lines: List<Text> = ["-Process= ", "-Traceback= "]

// These take a line for an answer. A pattern for a question has to match all of it.
pub const standard_questions: List<Text> = [
  "Username:",
  "login:",
  "Password:",
  `\][?:]`,
  `.+\][?:]`,
]

// These take one key.
pub const standard_key_questions: List<Text> = [`\[confirm\]`, `.+\[confirm\]`]

// The byte that stops a reply at a paging prompt. A space would ask for the next page.
pub type StopKey = u8 where it != ' '

pub const standard_stop_key: StopKey = 'q'

// Make one, and give it to all of your sessions, which then share its tables.
pub type Dialect { tables: Frozen<Tables>, stop_key: StopKey }

// Each pattern is matched at the start of a line. The top of patterns.stet has their syntax.
pub fn Dialect.new(
  pagers: [Text] = standard_pagers,
  notices: [Text] = standard_notices,
  further_lines: [Text] = standard_further_lines,
  questions: [Text] = standard_questions,
  key_questions: [Text] = standard_key_questions,
  stop_key: StopKey = standard_stop_key,
) -> Dialect fails BadPattern {
  compiled = Tables {
    pagers: compile(pagers),
    notices: compile(notices),
    further_lines: compile(further_lines),
    questions: Questions(compile(questions), compile(key_questions)),
  }

  Dialect { tables: Frozen.of(compiled), stop_key }
}

pub fn Dialect.standard() -> Dialect {
  Dialect() catch _ { panic("a standard pattern is malformed") }
}

fn compile(sources: [Text]) -> Patterns { Patterns(sources.map(source => source[..])) }
