// Times 10,000 sessions that take turns to read one recorded conversation, a chunk at a time.

import switch_console { Dialect, Event, Session }
import ../simulator { Habits, Switch }

const session_count = 10_000

const commands: List<Text> = [
  "show interfaces status",
  "configure terminal",
  "interface Gi1/0/1",
  "description uplink",
  "end",
  "show running-config",
]

// A command, and all that the switch printed up to its next prompt.
data Turn { command: Text, output: List<u8> }

data Totals { reply_bytes: Int = 0, notices: Int = 0, prompts: Int = 0 }

fn Totals.add(edit self, event: Event) {
  match event {
    :reply(piece) => @reply_bytes += piece.text.size
    :notice(_) => @notices += 1
    :ready(_) => @prompts += 1
    else => {}
  }
}

fn record(rounds: Size) -> List<Turn> {
  var switch = Switch(Habits {}, seed: 1)
  _ = switch.read()
  commands.repeat(rounds).map(command => {
    pages_before = switch.pages_shown
    switch.write("{command}\r")
    var answered = 0
    while pages_before + answered < switch.pages_shown {
      switch.write(" ")
      answered += 1
    }

    Turn { command, output: switch.read() }
  })
}

fn time(turns: [Turn], chunk_size: Size) {
  dialect = Dialect.standard()
  var sessions = List.filled_by(session_count, _ => Session(dialect)), totals = Totals {}
  for edit session in sessions {
    session.feed("sw1#", _ => {})
    session.pause(_ => {})
  }

  start = Clock.monotonic()
  for turn in turns {
    for edit session in sessions { session.send(turn.command, event => totals.add(event)) }
    for chunk in turn.output.chunks(chunk_size) {
      for edit session in sessions { session.feed(chunk, event => totals.add(event)) }
    }

    for edit session in sessions { session.pause(event => totals.add(event)) }
  }

  seconds = (Clock.monotonic() - start).float_seconds()
  megabytes = F64(turns.sum(turn => turn.output.size) * session_count) / 1e6
  speed = "{megabytes.to_fixed(0)} MB at {(megabytes / seconds).to_fixed(0)} MB/s"
  Console.print("chunks of {chunk_size}: {speed}, {totals}")
}

fn main() {
  time(record(20), 4096)
  time(record(20), 64)
  time(record(1), 1)
}
