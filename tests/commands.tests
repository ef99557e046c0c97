// Sending a command, and what one command leaves for the next.

import switch_console { SendOptions, Session }
import ./helpers {
  Step, answers, dest, erase, events, events_from, first_page, hears, hog, interruption, keys_for,
  link, more, move_left, new_session, play, quoting, ready_session, running, says, sent_vlan,
}

test "only one command is sent at a time, and only one that fits on a line" {
  var fresh = new_session(), session = ready_session()
  expect keys_for(edit fresh, "show") fails :not_ready
  expect keys_for(edit session, each("a\rb", "a\n", "a\t", "\u{7f}")) fails :control_byte
  expect keys_for(edit session, "x".repeat(257)) fails :too_long
  expect keys_for(edit session, "  " + "x".repeat(256)) == "x".repeat(256) + "\r"
  expect keys_for(edit session, "show") fails :not_ready
}

// Returns the text with which a command is refused.
fn send_refusal(edit session: Session, command: Str) -> Text? {
  session.send(command, _ => {}) catch error { return "{error}" }
  none
}

fn answer_refusal(edit session: Session, text: Str) -> Text? {
  session.answer(text, _ => {}) catch error { return "{error}" }
  none
}

test "a refused command or answer says why in words" {
  var session = new_session()
  expect session.prompt() is none
  expect send_refusal(edit session, "show") == "the console isn't at its prompt"
  expect answer_refusal(edit session, "x") == "no question is waiting"
  expect play(edit session, [:prints("sw1#")], 100) == [] and session.prompt() is none
  expect play(edit session, [:pauses], 100) == ["ready sw1#"] and session.prompt() == "sw1#".bytes
  expect send_refusal(edit session, "x".repeat(257)) == "a command can have at most 256 bytes"
  expect send_refusal(edit session, "a\tb")
    == "a command can't have a line break, a tab or another control byte"
  expect send_refusal(edit session, "reload") is none
  expect hears(edit session, "reload\r\nProceed? [confirm]")
    == ["echo reload", "key question Proceed? [confirm]"]
  expect answer_refusal(edit session, "yes") == "this question takes one key"
  expect answer_refusal(edit session, "\t")
    == "an answer can't have a line break, a tab or another control byte"
}

test "a command's options end with its reply" {
  send = Step.sends_with("x", SendOptions { may_rename: true, quotes_notices: true })
  var session = ready_session()
  steps: List<Step> = [send, :prints("x\r\nsw1#"), :pauses, :prints("\r\n{link}\r\nPort#"), :pauses]
  expect play(edit session, steps, 5) == ["echo x", "ready sw1#", "notice {link}"]
  expect session.prompt() == "sw1#".bytes
}

test "an empty command gets a new prompt" {
  expect events([:sends(""), :pauses, :prints("\r\nsw1#"), :pauses]) == ["echo ", "ready sw1#"]
}

test "a prompt that's redrawn before an empty command's Enter isn't its reply" {
  expect events([:sends(""), :prints("\r\n{link}\r\nsw1#\r\nsw1#"), :pauses])
    == ["echo ", "notice {link}", "ready sw1#"]
}

test "nothing that's redrawn before Enter is in the reply, or disturbs the next command" {
  command = each("", "x")
  var output = copy command
  count = each(1..=3)
  for _ in 0..count { output += interruption(link, command) }
  first: List<Step> = [:sends(command), :prints("{output}\r\nsw1#"), :pauses]
  log = events(first + [:sends("y"), :prints("y\r\nok\r\nsw1#"), :pauses])
  expect log.count(entry => entry == "notice {link}") == count
  expect log.filter(entry => entry != "notice {link}")
    == ["echo {command}", "ready sw1#", "echo y", "reply ok", "ready sw1#"]
}

test "a prompt on a paging prompt's line costs the next command nothing" {
  var session = sent_vlan(ready_session(closes_notices: each(true, false)))
  session.stop()
  expect hears(edit session, first_page) == ["echo show vlan", "reply 10 storage", "keys 'q'"]
  expect hears(edit session, "{each("", "\u{1b}[2K\u{1b}[G", "\u{1b}[G\u{1b}[K")}sw1#")
    == ["ready sw1#"]
  session.send("write erase", _ => {})
  expect hears(edit session, "write erase\r\nErase? [confirm]")
    == ["echo write erase", "key question Erase? [confirm]"]
  expect answers(edit session, "y") == ["keys 'y'"]
  expect hears(edit session, "y\r\n[OK]\r\nsw1#") == ["reply [OK]", "ready sw1#"]
}

// Pieces of a reply that may be left on a line, or may seem to have been erased.
table Leftover | text: Text {
  line_break   | "\r\n"
  returned     | "\r"
  word         | "x"
  space        | " "
  pager        | more
  pagers       | more.repeat(45)
  backspaces   | erase
  left         | move_left
  cleared      | "\u{1b}[2K\u{1b}[G"
  notice       | link
  question     | "[confirm]"
  prompt       | "sw1#"
}

test "whatever a reply has left, the command after its ready goes as any other does" (
  leftovers: List<Leftover>,
) {
  var session = running(each(true, false), [], each(SendOptions {}, quoting))
  for output in leftovers.map(leftover => leftover.text) + ["sw1#"] {
    _ = play(edit session, says([output]), 100)
    if session.question() is not none { _ = answers(edit session, "y") }
    if session.is_ready() { break }
  }

  if not session.is_ready() { return }
  command = "copy ".pad_end(each(10, 256), 'x')
  notice = each("", "\r\n{hog}{if session.closes_notices { "\r\n" } else { "" }}")
  steps = [Step.sends(command)] + says(["copy{notice}{command[4..]}\r\nok\r\n{dest}"])
  expect events_from(session, steps).filter(entry => not entry.starts_with("notice"))
    == ["echo {command}", "reply ok", "question {dest}"]
}
