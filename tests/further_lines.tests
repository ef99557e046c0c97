// Notices of several lines, on both kinds of console.

import switch_console { SendOptions }
import ./helpers {
  Step, erase, erasures, events, hog, interruption, link, more, process, show_vlan, traceback,
  vlan_events, whole_lines,
}

test "a notice's further lines are taken out of a reply" {
  output = "show vlan\r\n10 storage\r\n{hog}\r\n{process}\r\n{traceback}\r\n20 backup\r\nsw1#"
  expect show_vlan(output).join(", ")
    == "echo show vlan, reply 10 storage, notice {hog}, notice {process}, notice {traceback}, "
      + "reply 20 backup, ready sw1#"
}

test "further lines stay in the reply of a command that quotes notices" {
  send = Step.sends_with("show logging", SendOptions { quotes_notices: true })
  notice = "{hog}\r\n{traceback}\r\n"
  output = "\r\n{notice}show logging\r\n{notice}sw1#\r\n{notice}"
  expect events([send, :prints(output)], closes_notices: each(true, false)).join(", ")
    == "notice {hog}, notice {traceback}, echo show logging, reply {hog}, reply {traceback}, "
      + "ready sw1#, notice {hog}, notice {traceback}"
}

test "a pause or a command at any byte of a notice's lines loses none of them" {
  closes_notices = each(true, false)
  notice = "{hog}\r\n{process}\r\n{traceback}{if closes_notices { "\r\nsw1#" } else { "" }}"
  at = each(0..=notice.size)
  steps: List<Step> = [:prints("\r\n{notice[..at]}"), :pauses, :sends("show vlan"), :pauses]
  rest: List<Step> = [:prints("{notice[at..]}show vlan\r\n10 storage\r\nsw1#"), :pauses]
  expect whole_lines(events(steps + rest, closes_notices))
    == ["notice {hog}", "notice {process}", "notice {traceback}"] + vlan_events
}

test "a notice's lines may have any length and any line break, and follow the prompt" {
  lines = [hog[..], process, traceback].map(line => line.pad_end(each(0, 512, 1100), '.'))
  line_break = each("\r\n", "\n", "\n\r", "\r\r\n")
  output = "show\r\nsw1#{each("", "\r\n")}{lines.join(line_break)}\r\n"
  log = events([:sends("show"), :prints(output)], closes_notices: each(true, false))
  expect whole_lines(log) == ["echo show", "ready sw1#"] + lines.map(line => "notice {line}")
}

// In an echo.

test "a further line before the echo doesn't end a command that's still on its way" {
  steps: List<Step> = [:sends("show vlan"), :prints("\r\n{hog}\r\n{traceback}\r\nsw1#"), :pauses]
  expect events(steps) == ["notice {hog}", "notice {traceback}"]
  expect events(steps + [:prints("show vlan\r\n10 storage\r\nsw1#"), :pauses])
    == events(steps) + vlan_events
}

test "an echo goes on along a further line of an open notice" {
  expect show_vlan("show v\r\n{hog}\r\n{traceback}lan\r\n10 storage\r\nsw1#", closes_notices: false)
    == ["notice {hog}", "notice {traceback}"] + vlan_events
}

test "an open notice goes on, though a line's last letters passed for the command's end" {
  (command, at) = each(("show ip arp static", 17), ("show vlan id 42", 12), ("msec", 0), ("", 0))
  output = "{command[..at]}\r\n{hog}\r\n{process}\r\n{traceback}{command[at..]}\r\nok\r\nsw1#"
  log = events(
    [:prints("\r\n{link}"), :sends(command), :prints(output), :pauses],
    closes_notices: false,
  )
  expect log.count(entry => entry.starts_with("notice")) == 4
  expect log.filter(entry => not entry.starts_with("notice"))
    == ["echo {command}", "reply ok", "ready sw1#"]
}

test "a command that holds a further line's start may be interrupted at any byte" {
  command = "show logging | include -Traceback= 1A"
  at = each(0..=command.size)
  notice = "{hog}{each("", "\r\n{traceback}")}"
  output = command[..at] + interruption(notice, command[..at]) + command[at..]
  log = events([:sends(command), :prints("{output}\r\nok\r\nsw1#"), :pauses])
  expect log.filter(entry => entry != "echo {command}")
    == notice.lines().map(line => "notice {line}") + ["reply ok", "ready sw1#"]
  expect log.has("echo {command}")
}

// A traceback that's part of the reply.

test "a traceback that follows no notice is part of the reply" {
  output = "more crashinfo:1\r\nStack:\r\n{traceback}\r\nsw1#"
  expect events([:sends("more crashinfo:1"), :prints(output), :pauses])
    == ["echo more crashinfo:1", "reply Stack:", "reply {traceback}", "ready sw1#"]
}

test "a traceback is ordinary text once anything has come between it and a notice" {
  between = each("\r\nStack:\r\n", "\r\n\r\n", "\r\n{more}{each(erasures)}", "\r\n{more}\r\n")
  output = "show\r\na\r\n{hog}{between}{process}\r\n{traceback}\r\nsw1#"
  log = events([:sends("show"), :prints(output), :pauses], closes_notices: each(true, false))
  expect log.last_items(3) == ["reply {process}", "reply {traceback}", "ready sw1#"]
}

test "a page may start with a traceback, though a notice came at its paging prompt" {
  erasure = each(erasures)
  (closes_notices, paged) = each(
    (false, "{more}\r\n{hog}\r\n{process}{erasure}"),
    (false, "{hog}\r\n{process}{more}{erasure}"),
    (false, "{hog}\r\n{process}{more}\r\n"),
    (true, "{more}\r\n{hog}\r\n{process}\r\n{more}{erasure}"),
    (true, "{more}\r\n{hog}\r\n{process}\r\n{each(erase[..], "\r    \r", "\r\u{1b}[K")}"),
  )

  steps: List<Step> = [:sends("show"), :prints("show\r\na\r\n{paged}{traceback}\r\n")]
  log = events(steps, closes_notices)
  expect log[2..5].sorted() == ["keys ' '", "notice {hog}", "notice {process}"]
  expect log[5..] == ["reply {traceback}"]
}

test "a reply may start with a traceback, though its whole echo was joined onto an open notice" {
  before: List<Step> = [:prints("\r\n{hog}"), each(Step.pauses, Step.prints(""))]
  steps: List<Step> = [:sends("more crashinfo:1"), :prints("more crashinfo:1\r\n{traceback}\r\n")]
  expect whole_lines(events(before + steps, closes_notices: false))
    == ["notice {hog}", "echo more crashinfo:1", "reply {traceback}"]
}
