// What one kind of switch prints.

part of switch_console

pub type BadPattern = patterns.BadPattern

pub const standard_pagers: List<Text> = [
  `--More--`,
  ` +--More--`,
  `<--- More --->`,
  `---\(more\)---`,
  `---\(more [0-9]+%\)---`,
  `-- MORE --, next page: Space, next line: Enter, quit: Control-C`,
]

// Make one, and give it to all of your sessions, which then share its tables.
pub type Dialect { pagers: Frozen<Patterns> }

// Each pattern is matched at the start of a line. The top of patterns.stet has their syntax.
pub fn Dialect.new(pagers: [Text] = standard_pagers) -> Dialect fails BadPattern {
  Dialect { pagers: compile(pagers) }
}

pub fn Dialect.standard() -> Dialect {
  Dialect() catch _ { panic("a standard pattern is malformed") }
}

fn compile(sources: [Text]) -> Frozen<Patterns> {
  Frozen.of(Patterns(sources.map(source => source[..])))
}
