// Which lines are notices, and that each comes whole.

import switch_console { SendOptions }
import ./helpers {
  Bit, Step, after_echo, config, debug, debug_text, events, events_from, hears, interruption, link,
  play, quoting, ready_session, says, sent_vlan, stamps, vlan_events, whole_lines,
}

test "a notice is taken out of a reply, with any line break of its own" {
  notice = each(stamps) + link
  expect after_echo(["a\r\n{each("", "\r\n")}{notice}\r\nb\r\nsw1#"])
    == ["reply a", "notice {notice}", "reply b", "ready sw1#"]
}

test "errors and mentions of a notice stay in the reply" {
  line = each("% Invalid input", "%Error opening flash:x", "Mar  1 00:01:02", " saw {link}")
  expect after_echo(["{line}\r\n"]) == ["reply {line}"]
}

test "a long notice is a notice to its end" {
  expect after_echo(["{link.pad_end(512)}sw1#\r\n"])
    == ["notice {link.pad_end(512)}…", "notice sw1#"]
}

// An open notice.

test "a pause gives an open notice that came while the console was idle" {
  steps: List<Step> = [:prints("\r\n{link}"), :pauses]
  expect events(steps, closes_notices: false) == ["notice {link}…"]

  // An empty piece ends the notice's line.
  echoed: List<Step> = [:sends("show vlan"), :prints("show vlan\r\n10 storage\r\nsw1#"), :pauses]
  expect events(steps + echoed, closes_notices: false)
    == ["notice {link}…", "notice "] + vlan_events
}

test "a pause at any byte of open notices loses none of them, and puts none in a reply" {
  notice = each(stamps) + link
  first = "sh\r\n{config}ow\r\na\r\n{config}\r\nb\r\nsw1#\r\n{notice}\r\n{notice}"
  at = each(0..=first.size)
  steps: List<Step> = [:sends("show"), :prints(first[..at]), :pauses, :prints(first[at..]), :pauses]
  log = events(steps + [:sends("show"), :prints("show\r\nc\r\n")], closes_notices: false)
  expect whole_lines(log).join(", ")
    == "notice {config}, echo show, reply a, notice {config}, reply b, ready sw1#, "
      + "notice {notice}, notice {notice}, echo show, reply c"
}

test "a session follows a console that starts to close its notices" {
  var session = ready_session("sw1(config-line)#", closes_notices: false)
  output = "logging\r\n{link} synchronous\r\nsw1(config-line)#"
  expect play(edit session, [:sends("logging synchronous"), :prints(output), :pauses], 5)
    == ["notice {link}", "echo logging synchronous", "ready sw1(config-line)#"]

  session.closes_notices = true
  expect events_from(session, [:sends("no exec"), :prints("\r\n{link}\r\nno exec\r\n")])
    == ["notice {link}", "echo no exec"]
}

// A debug line, which has a timestamp and no tag.

test "a debug line before the echo is a notice, and doesn't end the command" {
  stamp = each(
    "*Mar  1 00:14:07.351: ",
    "Mar  1 00:14:07: ",
    ".Mar 11 00:14:07.351 UTC: ",
    "00:14:07: ",
    "2w3d: ",
    "000123: *Mar  1 00:14:07.351: ",
  )

  var session = sent_vlan(ready_session())
  expect hears(edit session, "\r\n{stamp}{debug_text}\r\nsw1#") == ["notice {stamp}{debug_text}"]
  expect hears(edit session, "show vlan\r\n10 storage\r\nsw1#") == vlan_events
}

test "a debug line is taken out of a reply, unless the command quotes notices" {
  (quotes_notices, kind) = each((true, "reply"), (false, "notice"))
  lines = ["*00:14:07.351 UTC Mon Mar 1 2027", "00:11:22:33:44:55 Gi1/0/7", "00000010: 210A 7665"]
  send = Step.sends_with("show x", SendOptions { quotes_notices })
  expect events([send] + says(["show x\r\n{lines.join("\r\n")}\r\n{debug}\r\nsw1#"]))
    == ["echo show x"] + lines.map(line => "reply {line}") + ["{kind} {debug}", "ready sw1#"]
}

// Each timestamp that `service timestamps` can give, with or without a sequence number.
fn ios_stamps() -> List<Text> {
  var times: List<Text> = ["00:14:07", "1d02h", "2w3d", "1y12w"]
  for clock in ["", "*", "."] {
    for day in ["Mar  1", "Dec 31", "Jan  6 2027"] {
      for fraction in ["", ".351"] {
        for zone in ["", " UTC", " GMT+1"] { times.push("{clock}{day} 23:14:07{fraction}{zone}") }
      }
    }
  }

  ["", "000123: ", "4294967295: "].flat_map(number => times.map(time => "{number}{time}: "))
}

test "a line that starts with any IOS timestamp is a notice" {
  text = each("", debug_text[..])
  lines = ios_stamps().map(stamp => stamp + text)
  expect after_echo(["{lines.join("\r\n")}\r\n"], closes_notices: each(true, false))
    == lines.map(line => "notice {line}")
}

test "a line that only starts like a timestamp, or has one later, stays in the reply" {
  line = each(
    "Mar  1 00:14:07.351",
    "Mar  1 00:14:07:x",
    "Mar  1 00:14: x",
    "Mar  1 00:14:07 sw1 sshd: x",
    "Mar  1 00:14:07 10.0.0.1: x",
    "Mar  1 00:14:07 UTC IP: x",
    "Mar  1 2027: x",
    "00:14: x",
    "2w3d Gi1/0/7: up",
    "000123: IP: x",
    "123: 00:14:07: x",
    "00000010: 3030 3A31 343A 3037 3A20  00:14:07: ",
    "IP: s=10.0.0.1",
    " {debug}",
  )

  expect after_echo(["{line}\r\n"], closes_notices: each(true, false)) == ["reply {line}"]
}

test "in any output, a stamped line does the same with a tag or without" (
  bits: List<(Bit, Bool)>,
  choice: u16,
) {
  all_stamps = ios_stamps()
  stamp = all_stamps[Int(choice) % all_stamps.size]
  session = ready_session(closes_notices: each(true, false))
  send = Step.sends_with("xx", each(SendOptions {}, quoting))
  echoed = each("", "xx\r\n")
  logs = ["%", "~"].map(mark => {
    var steps: List<Step> = [send, :prints(echoed)]
    for (bit, pauses) in bits {
      steps.push(:prints(bit.text.replace("%", stamp + mark)))
      if pauses { steps.push(:pauses) }
    }

    events_from(session, steps).map(entry => entry.replace(mark, "%"))
  })

  expect logs[1] == logs[0]
}

// A sequence number, which has six digits or more.

test "a sequence number of seven digits doesn't hide a notice" {
  notice = "1000123: {link}"
  steps: List<Step> = [:sends("end"), :prints("end\r\nsw1#\r\n{notice}"), :pauses]
  expect events_from(ready_session("sw1(config)#", closes_notices: false), steps)
    == ["echo end", "ready sw1#", "notice {notice}…"]
  expect after_echo(["{notice}\r\n"]) == ["notice {notice}"]
}

test "a digit that could be a sequence number's or the command's goes to the command" {
  output = "show vlan id 1000123: {link}\r\n0\r\n10 storage\r\nsw1#"
  expect events([:sends("show vlan id 10"), :prints(output), :pauses])
    == ["notice 000123: {link}", "echo show vlan id 10", "reply 10 storage", "ready sw1#"]
}

// With only two digits, a number often goes on as a command does.
type Digits = List<Bool> where it.size <= 5

fn digits_of(digits: [Bool]) -> Text { digits.map(is_one => "{Int(is_one)}").join("") }

test "a command gets the digits that could be its next ones, and a notice keeps six" (
  argument: Digits,
  leading: Digits,
) {
  set_time_limit(120s)
  command = "{each("", "vlan ")}{digits_of(argument)}{each("1", "x")}"
  notice = "{digits_of(leading)}100101: {link}"
  at = each(0..=command.size)
  joined = interruption(notice, command[..at])
  output = "{command[..at]}{joined}{command[at..]}\r\nok\r\nsw1#"
  log = events([:sends(command), :prints(output), :pauses])

  var taken = if joined.starts_with("\r\n") { 0 } else { leading.size }
  while not command[at..].starts_with(notice[..taken]) { taken -= 1 }
  expect log[..2].sorted() == ["echo {command}", "notice {notice[taken..]}"]
  expect log[2..] == ["reply ok", "ready sw1#"]
}

test "a command is recognized, wherever two numbers join its echo" (
  argument: Digits,
  leading: Digits,
) {
  command = "vlan {digits_of(argument)}"
  notice = "{digits_of(leading)}100101: {link}"
  first = each(4..=command.size)
  second = each(first..=command.size)
  redraws = each(false, true)
  var output = copy command[..first]
  for (from, to) in [(first, second), (second, command.size)] {
    output += "{notice}\r\n{if redraws { "sw1#{command[..from]}" } else { "" }}{command[from..to]}"
  }

  log = events([:sends(command), :prints("{output}\r\nok\r\nsw1#"), :pauses])
  expect log[..2].all(entry => entry.starts_with("notice ") and entry.ends_with("100101: {link}"))
  expect log[2..] == ["echo {command}", "reply ok", "ready sw1#"]
}

test "a number that had its line break comes whole, though a command is sent before it ends" {
  notice = "1000123: {link}"
  at = each(0..notice.size)
  before: List<Step> = [:prints("{each("\r\n", "\r\n\r\n")}{notice[..at]}"), :sends("10 permit")]
  expect events(before + [:prints("{notice[at..]}\r\n{each("", "sw1#")}10 permit\r\n")])
    == ["notice {notice}", "echo 10 permit"]
}
