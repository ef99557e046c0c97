// Where a reply ends: learning the prompt, following it, and text that only looks like it.

import switch_console { SendOptions }
import ./helpers {
  Step, after_echo, answers, config, debug, erase, events, events_from, hears, link, more,
  new_session, play, ready_session, sent_vlan, show_vlan, vlan_events, whole_lines,
}

test "the prompt is learned from where the console pauses, and not from its banner" {
  steps: List<Step> = [:prints("####\r\n"), :pauses, :prints("Welcome#\r\n\r\nsw1> "), :pauses]
  expect events_from(new_session(), steps) == ["other ####", "other Welcome#", "ready sw1>"]
}

test "a reply has neither the echo nor the prompt, and starts at its first text" {
  expect after_echo(["\r\none\r\n\r\n two\r\n\r\nsw1#"])
    == ["reply one", "reply ", "reply  two", "reply ", "ready sw1#"]
  expect after_echo(["sw1#"]) == ["ready sw1#"]
}

test "ready comes once, however often the console pauses or repeats its prompt" {
  expect events([:pauses, :sends("x"), :pauses, :prints("x\r\nsw1#"), :pauses, :pauses])
    == ["echo x", "ready sw1#"]
}

// Text that looks like the prompt.

test "prompt-like text in the middle of a line never ends a reply" {
  prompt = each("sw1#", "sw1(config)#", "sw1(config-if)#", "dc1-row07-rack12-leaf-a>")
  var session = ready_session(prompt)
  session.closes_notices = each(true, false)

  // These make the line look like a prompt with another name, or in another mode.
  words: List<Text> = ["x", "to-", "from:", "ops@", "sw1(", prompt[..prompt.size - 1]]
  others: List<Text> = [" ", "uplink to ", prompt, "(", "x".repeat(512), "x".repeat(1024)]
  start = each(words + others)
  unseen = each("", "\u{1b}[1m\u{7}")

  // Each of these would end the reply after a real prompt.
  (joined, next) = each(("", ""), (link, ""), ("", link), ("", "\r\n{link}"))
  steps: List<Step> = [:sends("show"), :prints("show\r\n{start}{unseen}{prompt}"), :pauses]
  log = events_from(session, steps + [:prints("{joined}\r\n{next}"), :pauses])
  expect not log.any(entry => entry.starts_with("ready"))
  expect whole_lines(log)[1] == "reply {start}{prompt}{joined}"
}

test "a line that starts with the prompt and goes on is part of the reply" {
  expect after_echo(["sw1#reload\r\nsw1# \r\nend\r\nsw1#"])
    == ["reply sw1#reload", "reply sw1# ", "reply end", "ready sw1#"]
}

test "lines that were held back stay in the reply, in order" {
  expect after_echo(["sw1#show\r\n\r\nsw1#\r\nsw1>\r\n\r\nsw1#\r\n{link}\r\n"]) == [
    "reply sw1#show",
    "reply ",
    "reply sw1#",
    "reply sw1>",
    "reply ",
    "ready sw1#",
    "notice {link}",
  ]
}

test "a pause in the line break after a prompt-like line doesn't end the reply" {
  expect after_echo(["sw1#\r"]) == []
}

// Modes and names.

test "the prompt is followed through modes and a rename" {
  var session = ready_session()
  for (command, prompt) in [
    ("configure terminal", "sw1(config)#"),
    ("interface Gi1/0/1", "sw1(config-if)#"),
    ("exit", "sw1(config)#"),
    ("hostname leaf9", "leaf9(config)#"),
    ("end", "leaf9#"),
    ("disable", "leaf9>"),
  ] {
    log = play(edit session, [:sends(command), :prints("{command}\r\n{prompt}"), :pauses], 3)
    expect log == ["echo {command}", "ready {prompt}"]
    expect session.prompt() == prompt.bytes
  }
}

test "a switch may be renamed to a name that ends with its old one" {
  command = each("hostname dc-sw1", `hostname "dc-sw1"`)
  steps: List<Step> = [:sends(command), :prints("{command}\r\ndc-sw1(config)#"), :pauses]
  expect events_from(ready_session("sw1(config)#"), steps)
    == ["echo {command}", "ready dc-sw1(config)#"]
}

test "a switch may be renamed from a mode that the command leaves" {
  (name, prompt) = each(
    ("leaf9", "leaf9(config)#"),
    ("dc-sw1", "dc-sw1(config)#"),
    ("dc1-row07-rack12-leaf-a", "dc1-row07-rack12-lea(config)#"),
  )

  steps: List<Step> = [:sends("hostname {name}"), :prints("hostname {name}\r\n{prompt}"), :pauses]
  expect events_from(ready_session("sw1(config-if)#"), steps)
    == ["echo hostname {name}", "ready {prompt}"]
}

test "a command that only mentions a name doesn't make it a prompt's" {
  command = "do show run | include to-sw1"
  steps: List<Step> = [:sends(command), :prints("{command}\r\nto-sw1(config)#"), :pauses]
  session = ready_session(each("sw1(config)#", "sw1(config-if)#"))
  expect events_from(session, steps) == ["echo {command}"]
}

test "another name doesn't end a reply, unless the command may lead to one" {
  expect after_echo(["sw2#"]) == []
  hop = Step.sends_with("ssh sw2", SendOptions { may_rename: true })
  steps: List<Step> = [hop, :pauses, :prints("ssh sw2\r\nsw2>"), :pauses]
  expect events(steps + [:sends("x"), :prints("x\r\nsw1#"), :pauses])
    == ["echo ssh sw2", "ready sw2>", "echo x"]
}

test "the name that a login leads to is remembered for the next command" {
  var session = ready_session()
  session.send("ssh sw2", _ => {}, SendOptions { may_rename: true })
  expect hears(edit session, "ssh sw2\r\nPassword: ") == ["echo ssh sw2", "question Password:"]
  expect answers(edit session, "s3cret") == ["keys 's3cret\r'"]
  expect hears(edit session, "\r\nWelcome\r\nops@sw2> ") == ["reply Welcome", "ready ops@sw2>"]
  session.send("configure", _ => {})
  expect hears(edit session, "configure\r\n[edit]\r\nops@sw2# ")
    == ["echo configure", "reply [edit]", "ready ops@sw2#"]
}

// A notice after the prompt.

test "a notice straight after the prompt doesn't hide it" {
  notice = "{each("", "\r\n", "\r\n\r\n")}{link}\r\n{each("", "sw1#")}"
  expect after_echo(["a\r\nsw1#{notice}"]) == ["reply a", "ready sw1#", "notice {link}"]
  expect events_from(new_session(), [:prints("sw1#{notice}"), :pauses])
    == ["ready sw1#", "notice {link}"]
  expect events([:prints(notice), :pauses]) == ["notice {link}"]
}

test "a notice ends a reply only if a bare prompt comes straight before it" {
  var session = ready_session()
  session.closes_notices = each(true, false)
  before = each(
    "show\r\nsw1#\r\n\r\n\r\n",
    "show\r\nsw1#\r\n \r\n",
    "show\r\nsw1#\r\nx\r\n",
    "show\r\nsw1#  \r\n",
    "show\r\nsw1#\r\n{more}{erase}",
    "show\r\n{link}\r\nsw1#\r\nsw1#show\r\n",
    "show\r\n{link}\r\nsw1#\r\nsw1#show",
    "show\r\n{"--More-- sw1#".pad_start(512)}reload\r\n",
    "shzw\r\nsw1#\r\n\r\n\r\n",
    "shzw\r\nsw1#  \r\n",
    "shzw\r\n{"sw1#".pad_end(512)}reload\r\n",
  )

  log = events_from(session, [:sends("show"), :prints("{before}{link}\r\n"), :pauses])
  expect not log.any(entry => entry.starts_with("ready"))
}

test "a pause in an open notice after the prompt gives the notice, and the session is ready" {
  steps: List<Step> = [:sends("end"), :prints("end\r\nsw1#\r\n{config}"), :pauses]
  session = ready_session("sw1(config)#", closes_notices: false)
  expect events_from(session, steps) == ["echo end", "ready sw1#", "notice {config}…"]
  expect events_from(session, steps + [:pauses]) == events_from(session, steps)
}

test "an open notice hides no prompt, however the command ended" {
  (output, log) = each(
    ("show vlan\r\n", "echo show vlan"),
    ("show vl\r\n", "echo missed"),
    ("show vxan\r\n% Invalid\r\n", "other sw1#show vxan, other % Invalid, echo missed"),
    ("show\r\n{config} vxan\r\n", "notice {config} vxan, echo missed"),
  )

  expect show_vlan("{output}sw1#{each("\r\n", "\r\n\r\n")}{link}", closes_notices: false).join(", ")
    == "{log}, ready sw1#, notice {link}…"
}

test "an open debug line doesn't hide the prompt before it" {
  var session = sent_vlan(ready_session(closes_notices: false))
  expect hears(edit session, "show vlan\r\n10 storage\r\nsw1#\r\n{debug}")
    == vlan_events + ["notice {debug}…"]
  session.send("show clock", _ => {})
  expect hears(edit session, "show clock\r\n12:00\r\nsw1#")
    == ["notice ", "echo show clock", "reply 12:00", "ready sw1#"]
}

// A prompt that's joined onto an open notice.

test "text that's joined onto an open notice in a reply is the notice's, and ends no reply" {
  expect show_vlan("show vlan\r\n10 storage\r\n%SYS-5-NOTE: seen on sw1#", closes_notices: false)
    == vlan_events[..2]
  expect show_vlan("show vlan\r\n{link}1 default\r\n10 storage\r\nsw1#", closes_notices: false)
    == ["echo show vlan", "notice {link}1 default", "reply 10 storage", "ready sw1#"]
}

test "a prompt that's joined onto an open notice never ends a reply, wherever that's divided" {
  notice = link.pad_end(each(0, 252, 256, 508, 512, 768), '.') + each("", more[..])
  steps: List<Step> = [
    :sends("show"),
    :prints("show\r\n{notice}"),
    :pauses,
    :prints("sw1#"),
    :pauses,
  ]
  log = events(steps + [:prints("\r\n{link}"), :pauses], closes_notices: false)
  expect not log.any(entry => entry.starts_with("ready") or entry.starts_with("reply"))
}

test "Enter brings back a prompt that was joined onto an open notice" {
  var session = ready_session(closes_notices: false)
  _ = play(edit session, [:sends("end"), :prints("end\r\n{config}sw1#"), :pauses], 5)
  expect not session.is_ready() and session.unfinished_line() == "{config}sw1#"
  expect events_from(session, [:prints("\r\nsw1#"), :pauses])
    == ["notice {config}sw1#", "ready sw1#"]
}

test "clearing the rest of an open notice's line doesn't end it" {
  expect show_vlan("show vlan\r\n{link}\u{1b}[Ksw1#", closes_notices: false) == ["echo show vlan"]
}
