// Recognizing a command's echo.

import switch_console { SendOptions }
import ./helpers {
  Step, config, erase, events, events_from, hog, interruption, link, more, new_session,
  ready_session, show_vlan, stamps, traceback, vlan_events, whole_lines,
}

// A closed notice in an echo.

test "a notice may interrupt an echo at any byte" {
  command = each("show version", "ping 10.0.0.100", "ssh", "description sw1#%A-1-B: x")
  notice = each("", "*Mar  1 00:01:02: ", "Mar  1 00:01:02: ", "000123: ") + link
  at = each(0..=command.size)
  output = command[..at] + interruption(notice, command[..at]) + command[at..]
  log = events([:sends(command), :prints("{output}\r\nok\r\nsw1#"), :pauses])
  expect log.count(entry => entry == "echo {command}") == 1
  expect log.size == 4 and log[2..] == ["reply ok", "ready sw1#"]

  // A dot just before a timestamp can't be told from one that's part of it.
  is_unclear = output.contains(".Mar")
  expect log.has(if is_unclear { "notice .{notice}" } else { "notice {notice}" })
}

test "an echo is recognized even if the command goes on as the notice's timestamp starts" {
  stamp = each(stamps)
  command = "description {stamp}ok"
  at = each(0..=command.size)
  notice = "{stamp}{link}"
  output = command[..at] + interruption(notice, command[..at]) + command[at..]
  log = events([:sends(command), :prints("{output}\r\nok\r\nsw1#"), :pauses])
  expect log.size == 4 and log[2..] == ["reply ok", "ready sw1#"]
  expect log.has("echo {command}")

  // Without a line break, it's unclear whose the timestamp is.
  is_clear = output.contains("\r\n{notice}")
  expect log.has("notice {notice}") or (not is_clear and log[0].ends_with(link))
}

test "several notices may interrupt one echo" {
  first = each(0..=4)
  second = each(first..=4)
  output = "show"[..first]
    + interruption(link, "show"[..first])
    + "show"[first..second]
    + interruption(link, "show"[..second])
    + "show"[second..]
  log = events([:sends("show"), :prints("{output}\r\nok\r\nsw1#"), :pauses])
  expect log[..3].sorted() == ["echo show", "notice {link}", "notice {link}"]
  expect log[3..] == ["reply ok", "ready sw1#"]
}

test "a prompt that's redrawn while the command is on its way doesn't end the command" {
  expect events([:sends("x"), :prints("\r\n{link}\r\nsw1#"), :pauses, :prints("x\r\nok\r\n")])
    == ["notice {link}", "echo x", "reply ok"]
}

test "a notice on a line of its own isn't taken for the end of the command" {
  notice = "*Mar  1 00:01:02: {link}"
  output = "clear counters \r\n{notice}\r\n\r\n{notice}\r\n*\r\nok\r\n"
  expect events([:sends("clear counters *"), :prints(output)])
    == ["notice {notice}", "notice {notice}", "echo clear counters *", "reply ok"]
}

test "an echo that resumes with a paging prompt's words isn't answered" {
  expect events([:sends("include --More--"), :prints("include\r\n{link}\r\n --More--\r\n")])
    == ["notice {link}", "echo include --More--"]
}

test "a closed notice keeps a last letter that's also the command's first" {
  output = "\r\n{link}\r\nno shutdown\r\nsw1(config-if)#"
  steps: List<Step> = [:prints("sw1(config-if)#"), :pauses, :sends("no shutdown"), :prints(output)]
  expect events_from(new_session(), steps + [:pauses])[1..]
    == ["notice {link}", "echo no shutdown", "ready sw1(config-if)#"]
}

// An open notice in an echo.

test "an echo goes on along the line of an open notice" {
  expect show_vlan("show v\r\n{link}lan\r\n10 storage\r\nsw1#", closes_notices: false)
    == ["notice {link}"] + vlan_events
  expect show_vlan("sh\r\n{link}ow v\r\n{config}lan\r\n10 storage\r\nsw1#", closes_notices: false)
    == ["notice {link}", "notice {config}"] + vlan_events
}

test "an echo starts on the line of a notice that came while the console was idle" {
  echoed: List<Step> = [:sends("show vlan"), :prints("show vlan\r\n10 storage\r\nsw1#"), :pauses]
  expect events([Step.prints("\r\n{link}")] + echoed, closes_notices: false)
    == ["notice {link}"] + vlan_events
}

test "an open notice of any length leaves an echo of any length whole" {
  notice = link.pad_end(each(255, 256, 257, 500, 511, 512, 513, 767, 768, 769, 2000), '.')
  command = "description ".pad_end(each(20, 256), 'x')
  at = each(0, 1, command.size - 1, command.size)
  output = "{command[..at]}\r\n{notice}{command[at..]}\r\nok\r\n"
  log = whole_lines(events([:sends(command), :prints(output)], closes_notices: false))
  expect log[..2].sorted() == ["echo {command}", "notice {notice}"] and log[2..] == ["reply ok"]
}

test "letters that could be an open notice's or the command's go to the command" {
  send = Step.sends("no shutdown")
  expect events([send, :prints("\r\n{link}no shutdown\r\n")], closes_notices: false)
    == ["notice {link}", "echo no shutdown"]
  expect events([send, :prints("\r\n{link}\r\n{config}no shutdown\r\n")], closes_notices: false)
    == ["notice {link.trim_suffix("n")}", "notice {config}n", "echo no shutdown"]
  expect events(
    [send, :prints("no shut\r\n{link}\r\n{config}down\r\nok\r\n")],
    closes_notices: false,
  ) == ["notice {link.trim_suffix("down")}", "echo no shutdown", "notice {config}down", "reply ok"]
}

test "a command may be sent at any byte of an open notice" {
  at = each(0..=config.size)
  before: List<Step> = [:prints("\r\n{config[..at]}"), each(Step.pauses, Step.prints(""))]
  rest = "{config[at..]}show vlan\r\n10 storage\r\nsw1#"
  log = events(
    before + [:sends("show vlan"), :pauses, :prints(rest), :pauses],
    closes_notices: false,
  )
  expect whole_lines(log) == ["notice {config}"] + vlan_events
}

test "open notices don't end a command that's still on its way" {
  expect not show_vlan("\r\n{link}\r\n{link}", closes_notices: false).has("ready sw1#")
}

test "the command takes no letter from where a long open notice is divided" {
  notice = link.pad_end(600, 's') + "."
  expect whole_lines(
    show_vlan("\r\n{notice}show vlan\r\n10 storage\r\nsw1#", closes_notices: false)
  ) == ["notice {notice}"] + vlan_events
}

test "a command that quotes notices still has an open one taken out of its echo" {
  send = Step.sends_with("show logging", SendOptions { quotes_notices: true })
  expect events(
    [send, :prints("show\r\n{config} logging\r\na\r\n\r\n{link}\r\n")],
    closes_notices: false,
  ) == ["notice {config}", "echo show logging", "reply a", "reply ", "reply {link}"]
}

test "a reply on an open console may start with the command, though a notice interrupted its echo" {
  first = each("sw1#show clock", "$clock")
  output = "show c\r\n{link}lock\r\n{first}\r\n06:04\r\nsw1#"
  expect events([:sends("show clock"), :prints(output), :pauses], closes_notices: false)
    == ["notice {link}", "echo show clock", "reply {first}", "reply 06:04", "ready sw1#"]
}

test "an open console's reply has every line, whatever it starts with and wherever notices came" {
  command = each("no shutdown", "")
  first = each(0..=command.size)
  second = each(first..=command.size)
  echoed = "{command[..first]}\r\n{link}{command[first..second]}"
    + each("", "\r\n{hog}\r\n{traceback}")
    + command[second..]

  // Only what's drawn after backspaces is the echo.
  scrolled = if command.is_empty() { "" } else { each("", "{"\u{8}".repeat(11)}$shutdown") }
  line = each("sw1#{command}", "sw1#$shut", "$shutdown", "$n")
  output = "{echoed}{scrolled}\r\n{line}\r\n{line}\r\nok\r\nsw1#"
  log = events([:sends(command), :prints(output), :pauses], closes_notices: false)
  expect log.filter(entry => not entry.starts_with("notice"))
    == ["echo {command}", "reply {line}", "reply {line}", "reply ok", "ready sw1#"]
}

// Other text in an echo.

// Neither is a notice, since a traceback is one only straight after a notice's line.
const strays: List<Text> = ["fan 2 is slow", "-Traceback= 1A2B"]

test "text that's no notice doesn't stop an echo from being recognized" {
  stray = each(strays)
  expect events([:sends("show"), :prints("sh\r\n{stray}\r\now\r\nok\r\n")])
    == ["other {stray}", "echo show", "reply ok"]
}

test "an echo goes on past a bare redrawn prompt, or past text that's no notice" {
  between = each("{link}\r\nsw1#\r\n{link}\r\no", "{each(strays)}\r\no{link}\r\n")
  log = events([:sends("show"), :prints("sh\r\n{between}w\r\nok\r\n")])
  expect log[1..] == ["notice {link}", "echo show", "reply ok"]
}

// An echo that scrolls sideways.

test "an echo that scrolls sideways is recognized" {
  scroll = "\u{8}".repeat(9) + "$on to   " + "\u{8}".repeat(3)
  expect events([:sends("description to core"), :prints("descripti{scroll} core\r\n")])
    == ["echo description to core"]
}

test "a notice may interrupt an echo that has scrolled sideways" {
  command = "description to core"
  (shown, rest) = each(("$on to", " core"), ("$on to core", ""))
  output = "descripti{"\u{8}".repeat(9)}{shown}{interruption(link, shown)}{rest}"
  log = events([:sends(command), :prints("{output}\r\nok\r\nsw1#"), :pauses])
  expect log[..2].sorted() == ["echo {command}", "notice {link}"]
  expect log[2..] == ["reply ok", "ready sw1#"]
}

test "a scrolled command that's redrawn after a notice isn't part of the reply" {
  output = "$to core\r\n{link}\r\nsw1#$to core\r\nsw1#description to core too\r\n"
  expect events([:sends("description to core"), :prints(output)])[1..]
    == ["notice {link}", "reply sw1#description to core too"]
}

test "an open notice may interrupt an echo that scrolls sideways, at any key" {
  scroll = "\u{8}".repeat(9) + "$on to   " + "\u{8}".repeat(3)
  keys = "descripti".chars.map(key => "{key}") + [scroll] + " core".chars.map(key => "{key}")
  at = each(0..=keys.size)
  output = "{keys[..at].join("")}\r\n{link}.{keys[at..].join("")}\r\nok\r\n"
  log = events([:sends("description to core"), :prints(output)], closes_notices: false)
  expect log[..2].sorted() == ["echo description to core", "notice {link}."]
  expect log[2..] == ["reply ok"]
}

test "an echo that scrolls after an open notice has finished it isn't part of the reply" {
  // The last key is on the notice's line, or else the notice's own "n" passes for it.
  last = each("n", "", "\r\n{config}n")
  output = "description dow\r\n{link}{last}{"\u{8}".repeat(16)}$on down\r\nok\r\nsw1#"
  log = events([:sends("description down"), :prints(output), :pauses], closes_notices: false)
  expect log.filter(entry => not entry.starts_with("notice"))
    == ["echo description down", "reply ok", "ready sw1#"]
}

// An echo that's missed.

test "a damaged echo is reported, and what follows isn't taken for the reply" {
  expect events([:sends("show"), :prints("shzw\r\n% Invalid input\r\nsw1#"), :pauses])
    == ["other sw1#shzw", "other % Invalid input", "echo missed", "ready sw1#"]
}

test "an echo that lost its end is reported" {
  expect events([:sends("show"), :prints("sho\r\nsw1#"), :pauses]) == ["echo missed", "ready sw1#"]
}

test "an echo that repeats a letter after a notice is reported" {
  expect events([:sends("show"), :prints("sho{link}\r\now\r\nsw1#"), :pauses])
    == ["notice {link}", "other ow", "echo missed", "ready sw1#"]
}

test "a notice after the prompt doesn't hide that an echo lost its end" {
  output = "no shutdow\r\nsw1#\r\n{link}\r\nsw1#"
  expect events([:sends("no shutdown"), :prints(output), :pauses])
    == ["notice {link}", "echo missed", "ready sw1#"]
}

test "an echo that went wrong at any byte is reported, whatever notices follow the prompt" {
  var session = ready_session()
  session.closes_notices = each(true, false)
  at = each(1..4)
  echoed = "show"[..at] + each("", "z", "z{"show"[at..]}")
  var output = "{echoed}\r\n{each("", "\r\n", "% Invalid\r\n")}sw1#"
  count = each(0..=3)
  for _ in 0..count {
    output += if session.closes_notices {
      "{each("", "\r\n", "\r\n\r\n")}{link}\r\nsw1#"
    } else {
      "\r\n{link}"
    }
  }

  log = events_from(session, [:sends("show"), :prints(output), :pauses])
  expect log.count(entry => entry.starts_with("notice {link}")) == count
  expect log.filter(entry => not entry.starts_with("notice") and not entry.starts_with("other"))
    == ["echo missed", "ready sw1#"]
}

test "a damaged echo doesn't end the next command before its own echo" {
  steps: List<Step> = [:sends("show"), :prints("{each("shzw", "sho")}\r\nsw1#"), :pauses]
  expect events(steps + [:sends("x"), :pauses, :prints("x\r\n")]) == events(steps) + ["echo x"]
}

test "an echo that scrolls sideways and loses its end is reported" {
  var session = ready_session()
  session.closes_notices = each(true, false)
  shown = each("$", "$on to")
  log = events_from(session, [:sends("description to core"), :prints("{shown}\r\nsw1#"), :pauses])
  expect log[..log.size - 2] == if shown == "$" { ["other sw1#$"] } else { [] }
  expect log.last_items(2) == ["echo missed", "ready sw1#"]
}

test "an echo that's damaged after an open notice is reported" {
  expect show_vlan("show v\r\n{link}lxn\r\nsw1#", closes_notices: false)
    == ["notice {link}lxn", "echo missed", "ready sw1#"]
}

test "after a damaged echo, open notices and the lines around them stay whole" {
  output = "nx\r\nsw1#\r\n% Invalid\r\n{link}{more}{erase}sw1#\r\n{link}\r\n"
  expect events([:sends("no"), :prints(output)], closes_notices: false).join(", ")
    == "other sw1#nx, other sw1#, other % Invalid, notice {link}, keys ' ', echo missed, "
      + "ready sw1#, notice {link}"

  // The paging prompt's last space could pass for the command's next byte.
  expect events([:sends("no ip"), :prints("no\r\n?\r\n{link}{more}{erase}")], closes_notices: false)
    == ["other ?", "notice {link}", "keys ' '"]
}
