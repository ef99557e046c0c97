// A script that renames a simulated switch and lists its ports. The switch pages its output, and
// often interrupts with notices.

import switch_console { Dialect, Event, Session }
import ../simulator { Habits, Switch }

const commands: List<Text> = [
  "configure terminal",
  "hostname leaf9",
  "end",
  "show interfaces status",
]

// Prints an event, or sends its keystrokes.
fn handle(event: Event, edit switch: Switch) {
  match event {
    :keys(keys) => {
      Console.print("keys    \"{keys.utf8_lossy().replace("\r", `\r`)}\"")
      switch.write(keys)
    }
    :echo(command) => Console.print("echo    {command.utf8_lossy()}")
    :echo_missed => Console.print("the command wasn't echoed")
    :question(question) => Console.print("asked   {question.text.utf8_lossy()}")
    :reply(piece) => Console.print("reply   {piece.text.utf8_lossy()}")
    :notice(piece) => Console.print("notice  {piece.text.utf8_lossy()}")
    :other(piece) => Console.print("other   {piece.text.utf8_lossy()}")
    :ready(prompt) => Console.print("ready   {prompt.utf8_lossy()}")
  }
}

data Stuck { line: Text }

// With a real console, this would read with a short timeout, and pause whenever that ran out.
fn wait_until_ready(edit session: Session, edit switch: Switch) {
  loop {
    output = switch.read()
    if output.is_empty() { break }
    for chunk in output.chunks(16) { session.feed(chunk, event => handle(event, edit switch)) }
  }

  session.pause(event => handle(event, edit switch))
  if not session.is_ready() { fail Stuck { line: session.unfinished_line().utf8_lossy() } }
}

fn main() {
  var switch = Switch(Habits { notice_chance: 0.04 }, seed: 1)
  var session = Session(Dialect.standard())
  wait_until_ready(edit session, edit switch)
  for command in commands {
    session.send(command, event => handle(event, edit switch))
    wait_until_ready(edit session, edit switch)
  }
}
