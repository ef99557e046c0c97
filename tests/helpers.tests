// What the tests in this folder share. A helper for just one subject is in that subject's file.

import switch_console { Dialect, Event, Piece, Question, SendOptions, Session }

// What a console prints.

pub const more = " --More-- "
pub const erase = "\u{8}".repeat(9) + " ".repeat(8) + "\u{8}".repeat(9)
pub const move_left = "\u{1b}[10D"
pub const left_erasure = "{move_left}          {move_left}"

pub const erasures: List<Text> = [
  erase,
  "\r",
  "\r          \r",
  "\r\u{1b}[K",
  "\u{8} \u{8}".repeat(10),
  left_erasure,
]

pub const link = "%LINK-3-UPDOWN: Interface Gi1/0/7, changed state to down"
pub const config = "*Mar  1 00:14:07.351: %SYS-5-CONFIG_I: Configured from console by console"
pub const hog = "%SYS-3-CPUHOG: Task ran for 2004 msec"
pub const process = `-Process= "IP Input", ipl= 0, pid= 42`
pub const traceback = "-Traceback= 1A2B 3C4D"
pub const debug_text = "IP: s=10.0.0.1, d=10.0.0.2"
pub const debug = "*Mar  1 00:14:07.351: {debug_text}"

pub const stamps: List<Text> = [
  "",
  "*Mar  1 00:01:02.123: ",
  ".Mar  1 00:01:02: ",
  "Jan 16 2027 06:04:55 UTC: ",
  "Jan  6 06:04:55 sw1 Ebra: ",
  "2027 Jan  6 06:04:55 sw1 ",
  "00:01:02: ",
  "2w3d: ",
  "000123: ",
  "000123: *Mar  1 00:01:02: ",
  "1000123: ",
  "4294967295: *Mar  1 00:01:02: ",
]

pub const dest = "Destination filename [sw1-confg]?"

pub const first_page = "show vlan\r\n10 storage\r\n{more}"
pub const vlan_events: List<Text> = ["echo show vlan", "reply 10 storage", "ready sw1#"]

pub const quoting = SendOptions { quotes_notices: true }

// Returns a notice as it interrupts a line that shows `typed`, in each of the ways that it can.
pub fn interruption(notice: Str, typed: Str) -> Text {
  "{each("", "\r\n")}{notice}\r\n{if each(false, true) { "sw1#{typed}" } else { "" }}"
}

// Pieces of a reply that has questions, or text like them.
pub table Bit | text: Text {
  line_break  | "\r\n"
  question    | "Password: "
  asked       | "Password: \r\n"
  key         | "[confirm]"
  word        | "x"
  long        | "x".repeat(250)
  notice      | link
  whole       | "{link}\r\n"
  further     | "{traceback}\r\n"
  pager       | more
  erased      | more + erase
  cut_off     | link + erase
  prompt      | "sw1#"
}

// Playing steps to a session.

pub type Step =
  | prints(Text)
  | pauses
  | sends(Text)
  | sends_with(Text, SendOptions)
  | answers(Text)
  | stops

// The console pauses after each thing that it prints.
pub fn says(outputs: [Str]) -> List<Step> {
  outputs.flat_map(output => [Step.prints(output), :pauses])
}

pub fn play(edit session: Session, steps: [Step], chunk_size: Int) -> List<Text> {
  var log = List<Text>()
  for step in steps {
    match step {
      :prints(text) => for chunk in text.bytes.chunks(chunk_size) {
        session.feed(chunk, event => log.push(describe(event)))
      }
      :pauses => session.pause(event => log.push(describe(event)))
      :sends(command) => session.send(command, _ => {})
      :sends_with(command, options) => session.send(command, _ => {}, options)
      :answers(text) => session.answer(text, event => log.push(describe(event)))
      :stops => session.stop()
    }
  }

  log
}

// Returns the events of a copy of the session, which have to be the same for chunks of several
// sizes.
pub fn events_from(start: Session, steps: [Step]) -> List<Text> {
  logs = [10_000, 1, 2, 7].map(chunk_size => {
    var session = copy start
    play(edit session, steps, chunk_size)
  })

  expect logs.all(log => log == logs[0])
  logs[0]
}

// Returns the events as the console prints this and pauses. The session goes on from there.
pub fn hears(edit session: Session, output: Str) -> List<Text> {
  log = events_from(session, says([output]))
  _ = play(edit session, says([output]), 3)
  log
}

pub fn answers(edit session: Session, text: Str) -> List<Text> {
  play(edit session, [:answers(text)], 1)
}

pub fn keys_for(edit session: Session, command: Str) -> List<u8> {
  var typed = List<u8>()
  session.send(command, event => if event is :keys(keys) { typed.extend(keys) })
  typed
}

// Sessions to start from.

pub fn new_session(closes_notices: Bool = true) -> Session {
  Session(Dialect.standard(), closes_notices)
}

pub fn ready_session(prompt: Str = "sw1#", closes_notices: Bool = true) -> Session {
  var session = new_session(closes_notices)
  _ = play(edit session, says([prompt]), 100)
  session
}

pub fn sent_vlan(take session: Session) -> Session {
  session.send("show vlan", _ => {})
  session
}

// Returns a session whose command has been echoed, and has then printed these things.
pub fn running(
  closes_notices: Bool,
  outputs: [Str],
  options: SendOptions = SendOptions {},
) -> Session {
  var session = ready_session(closes_notices: closes_notices)
  _ = play(edit session, [Step.sends_with("copy", options), :prints("copy\r\n")] + says(outputs), 3)
  session
}

// The events of a session that starts ready at "sw1#".

pub fn events(steps: [Step], closes_notices: Bool = true) -> List<Text> {
  events_from(ready_session(closes_notices: closes_notices), steps)
}

// Returns the events that follow the echo of a command, as the console says these things.
pub fn after_echo(outputs: [Str], closes_notices: Bool = true) -> List<Text> {
  log = events(
    [Step.sends("show")] + says(["show\r\n{outputs[0]}"]) + says(outputs[1..]),
    closes_notices,
  )
  expect log[0] == "echo show"
  copy log[1..]
}

// Returns the events from "show vlan" to a pause. The output has to have the echo.
pub fn show_vlan(output: Str, closes_notices: Bool = true) -> List<Text> {
  events([:sends("show vlan"), :prints(output), :pauses], closes_notices)
}

// Events as text.

fn describe(event: Event) -> Text {
  match event {
    :ready(prompt) => "ready {prompt.utf8_lossy()}"
    :keys(keys) => "keys '{keys.utf8_lossy()}'"
    :echo(command) => "echo {command.utf8_lossy()}"
    :echo_missed => "echo missed"
    :question(question) => describe_question(question)
    :reply(piece) => "reply {describe_piece(piece)}"
    :notice(piece) => "notice {describe_piece(piece)}"
    :other(piece) => "other {describe_piece(piece)}"
  }
}

pub fn describe_question(question: Question) -> Text {
  "{if question.takes_one_key { "key " } else { "" }}question {question.text.utf8_lossy()}"
}

fn describe_piece(piece: Piece) -> Text {
  piece.text.utf8_lossy() + if piece.ends_line { "" } else { "…" }
}

// Puts the pieces of each long or divided line together.
pub fn whole_lines(log: [Text]) -> List<Text> {
  log.join("\n").replace("…\nnotice ", "").replace("…\nreply ", "").lines().map(line => copy line)
}
