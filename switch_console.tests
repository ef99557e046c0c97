import ./tests/helpers {
  Bit, Step, answers, debug, describe_question, erase, events, events_from, first_page, hears, hog,
  link, more, new_session, play, process, quoting, ready_session, running, says, sent_vlan,
  traceback, whole_lines,
}

data Closed {}

test "the handler's failure reaches the caller" {
  var session = new_session()
  expect session.feed("banner\r\n", _ => fail Closed {}) fails Closed {}
}

test "a dialect can have other paging prompts" {
  session = Session(Dialect(pagers: [`--More-- or \(q\)uit`]))
  expect events_from(session, [:prints("--More-- or (q)uit\rb\r\n")]) == ["keys ' '", "other b"]
}

test "a dialect can have other notices" {
  session = Session(Dialect(notices: standard_notices + ["Message from syslogd"]))
  expect events_from(session, [:prints("Message from syslogd: hot\r\n{link}\r\n")])
    == ["notice Message from syslogd: hot", "notice {link}"]
}

// Pieces of output, to be mixed in ways that no console would.
table Scrap  | text: Text {
  line_break | "\r\n"
  returned   | "\r"
  line_feed  | "\n"
  backspace  | "\u{8}"
  sequence   | "\u{1b}["
  clear      | "K"
  space      | " "
  prompt     | "sw1#"
  mode       | "sw1(config)#"
  echo_start | "sh"
  echo_end   | "ow"
  scroll     | "$"
  pager      | "--More--"
  tag        | "%A-1-B: "
  stamp      | "*Mar  1 00:01:02: "
  further    | "-Traceback= "
  long       | "x".repeat(500)
}

test "any output gives the same events in chunks of any size" (turns: List<List<Scrap>>) {
  var session = ready_session()
  session.closes_notices = each(true, false)
  for turn in turns {
    var steps: List<Step> = [:prints(turn.map(scrap => scrap.text).join("")), :pauses]
    if session.is_ready() { steps.insert(0, :sends("show")) }
    expect events_from(session, steps) == play(edit session, steps, 3)
  }
}

test "a pause before the last prompt changes nothing" {
  output = "sh\r\n{link}\r\nsw1#show\r\nto sw1#\r\nPort#\r\n{more}{erase}b\r\nsw1#"
  at = each(0..output.size)
  before: List<Step> = [:sends("show"), :prints(output[..at])]
  after: List<Step> = [:prints(output[at..]), :pauses]
  expect events(before + [:pauses] + after) == events(before + after)
}

test "a dialect can have other further lines" {
  session = Session(Dialect(further_lines: [" +at "]), each(true, false))
  expect events_from(session, [:prints("{hog}\r\n  at 1A2B\r\n{traceback}\r\n  at 3C4D\r\n")])
    == ["notice {hog}", "notice   at 1A2B", "other {traceback}", "other   at 3C4D"]
}

test "a dialect's own notice may be on a question's line" {
  dialect = Dialect(notices: standard_notices + [each("Message from", "[M-N][a-z]+[ _][e-f][r-s]")])
  expect events_from(Session(dialect), says(["Password: Message from syslogd\r\n"]))
    == ["notice Message from syslogd", "question Password:"]
}

test "a dialect can have other questions" {
  dialect = Dialect(questions: ["Name:", "Clé…"], key_questions: [`.+\(y/n\)`])
  (line, log) = each(
    ("Name: ", "question Name:"),
    ("Clé…", "question Clé…"),
    ("Sure (y/n)", "key question Sure (y/n)"),
    ("Password: ", ""),
  )

  expect events_from(Session(dialect), says([line])).join("") == log
}

test "a stopped reply's next paging prompt gets q, and its lines still come" {
  var session = sent_vlan(ready_session())
  expect hears(edit session, first_page) == ["echo show vlan", "reply 10 storage", "keys ' '"]
  expect hears(edit session, "{erase}20 backup\r\n") == ["reply 20 backup"]
  session.stop()
  expect hears(edit session, "") == []
  expect hears(edit session, "30 lab\r\n{more}") == ["reply 30 lab", "keys 'q'"]
  expect hears(edit session, "{erase}sw1#") == ["ready sw1#"]
}

test "a reply may be stopped twice before its echo, and the next one isn't stopped" {
  var session = sent_vlan(ready_session())
  session.stop()
  session.stop()
  expect hears(edit session, first_page) == ["echo show vlan", "reply 10 storage", "keys 'q'"]
  expect hears(edit session, "{erase}sw1#") == ["ready sw1#"]
  session = sent_vlan(session)
  expect hears(edit session, first_page) == ["echo show vlan", "reply 10 storage", "keys ' '"]
}

test "a stopped reply with no paging prompt runs to its end" {
  steps =
    says(["show vlan\r\n10 storage\r\n"]) + [Step.stops] + says(["{link}\r\n20 backup\r\nsw1#"])
  expect events_from(sent_vlan(ready_session()), steps)
    == ["echo show vlan", "reply 10 storage", "notice {link}", "reply 20 backup", "ready sw1#"]
}

test "a stop is refused while no command is running, says why, and changes nothing" {
  var session = new_session()
  expect session.stop() fails :no_command
  expect hears(edit session, "sw1#") == ["ready sw1#"]
  expect session.stop() fails :no_command
  session = sent_vlan(session)
  expect hears(edit session, first_page) == ["echo show vlan", "reply 10 storage", "keys ' '"]
  expect "{StopError.no_command}" == "no command is running"
}

test "a login can't be stopped" {
  var session = new_session()
  expect hears(edit session, "Username: ") == ["question Username:"]
  expect session.stop() fails :no_command
  _ = answers(edit session, "ops")
  expect session.stop() fails :no_command
  expect hears(edit session, "ops\r\nWelcome\r\n{more}") == ["other Welcome", "keys ' '"]
}

test "a stop leaves a question waiting, and lasts through it" {
  var session = ready_session()
  session.send("show tech", _ => {})
  expect hears(edit session, "show tech\r\nContinue? [confirm]")
    == ["echo show tech", "key question Continue? [confirm]"]
  session.stop()
  expect hears(edit session, "") == []
  expect session.question().map(describe_question) == "key question Continue? [confirm]"
  expect answers(edit session, "y") == ["keys 'y'"]
  expect hears(edit session, "y\r\nuptime 3 days\r\n{more}") == ["reply uptime 3 days", "keys 'q'"]
  expect hears(edit session, "{erase}sw1#") == ["ready sw1#"]
}

test "a paging prompt that's joined onto an open notice gets q, if the stop came before the pause" {
  page = Step.prints("show vlan\r\n10 storage\r\n{link}{more}")
  var session = sent_vlan(ready_session(closes_notices: false))
  steps: List<Step> = if each(true, false) { [:stops, page] } else { [page, :stops] }
  expect events_from(session, steps + [:pauses])
    == ["echo show vlan", "reply 10 storage", "notice {link}…", "keys 'q'"]
  _ = play(edit session, steps + [:pauses], 3)
  expect hears(edit session, "{erase}sw1#") == ["notice ", "ready sw1#"]
}

test "a dialect can have another stop key, which each page gets if the console goes on" {
  var session = Session(Dialect(stop_key: 3), closes_notices: each(true, false))
  _ = hears(edit session, "sw1#")
  session = sent_vlan(session)
  session.stop()
  expect hears(edit session, first_page) == ["echo show vlan", "reply 10 storage", "keys '\u{3}'"]
  expect hears(edit session, "{erase}20 backup\r\n{more}") == ["reply 20 backup", "keys '\u{3}'"]
  expect hears(edit session, "{erase}sw1#") == ["ready sw1#"]
}

test "any byte but a space can be the stop key" {
  byte = u8(each(0..256))
  expect (StopKey.of(byte) is none) == (byte == ' ')
  stop_key = StopKey.of(byte) else return
  var session = Session(Dialect(notices: [], questions: [], key_questions: [], stop_key: stop_key))
  _ = play(edit session, says(["sw1#"]) + [Step.sends("show vlan"), :stops], 100)
  var typed = List<u8>()
  session.feed(first_page, event => if event is :keys(keys) { typed.extend(keys) })
  expect typed == [byte]
}

test "a stop gives no second key for a paging prompt, even when that's redrawn" {
  var session = sent_vlan(ready_session())
  if each(true, false) { session.stop() }
  _ = hears(edit session, first_page)
  session.stop()
  expect hears(edit session, "") == []
  expect hears(edit session, "{each("", erase[..])}\r\n{link}\r\n{more}") == ["notice {link}"]
  expect hears(edit session, "{erase}20 backup\r\n{more}") == ["reply 20 backup", "keys 'q'"]
}

test "a redraw after a space and two notices looks like another page, and gets a spare q" {
  var session = running(true, ["a\r\n{more}"], each(SendOptions {}, quoting))
  session.stop()
  expect hears(edit session, "{erase}{link}\r\n{link}\r\n{more}").last() == "keys 'q'"
  expect hears(edit session, "{erase}sw1#q") == [] and session.unfinished_line() == "sw1#q"
}

test "a stop ends with its command, however that ends" {
  closes_notices = each(true, false)
  var session = sent_vlan(ready_session(closes_notices: closes_notices))
  session.stop()
  echoed = each("show vlan", "shzw vlan")

  // A console that closes its notices has to redraw the prompt for a missed echo to be reported.
  needs_redraw = closes_notices and echoed != "show vlan"
  notice = each("", "\r\n{link}\r\n{if needs_redraw { "sw1#" } else { "" }}")
  log = hears(edit session, "{echoed}\r\n10 storage\r\n{more}{erase}sw1#{notice}")
  expect log.filter(entry => entry.starts_with("keys")) == ["keys 'q'"] and session.is_ready()
  expect session.stop() fails :no_command
  expect events_from(session, says(["\r\nx\r\n{more}"])).last() == "keys ' '"
  expect events_from(sent_vlan(session), says([first_page])).last() == "keys ' '"
}

// Says whether an event may be a line of a notice, which may be quoted, or a blank one before it.
fn may_be_notice(entry: Str) -> Bool {
  entry == "reply "
    or ["notice", "reply %LINK-3-UPDOWN:", "reply {traceback}"].any(
      start => entry.starts_with(start)
    )
}

test "in any output, a stop turns each space until ready into q, or into no key at a redraw" (
  turns: List<(List<Bit>, Bool)>,
) {
  var plain = running(each(true, false), [], each(SendOptions {}, quoting))
  var session = copy plain, is_stopped = false, has_text = true, is_mid_line = false
  for (bits, stops) in turns {
    if plain.is_ready() {
      expect session.stop() fails :no_command
      _ = play(edit plain, [:sends("copy"), :prints("copy\r\n")], 3)
      _ = play(edit session, [:sends("copy"), :prints("copy\r\n")], 3)
    }

    if stops {
      session.stop()
      is_stopped = true
    }

    steps = says([bits.map(bit => bit.text).join("")])
    log = play(edit session, steps, 3)
    var due = List<Text>()
    for entry in play(edit plain, steps, 10_000) {
      if entry.starts_with("ready") { is_stopped = false }
      if entry != "keys ' '" {
        due.push(entry)
        if not is_mid_line and not may_be_notice(entry) { has_text = true }
        is_mid_line = entry.ends_with("…")
      } else if not is_stopped {
        due.push(entry)
        has_text = false
      } else if has_text or not plain.closes_notices or log.get(due.size) == "keys 'q'" {
        // After nothing but closed notices there may be no key. A test below says just when.
        due.push("keys 'q'")
        has_text = false
      }
    }

    expect log == due
    if plain.question() is not none and bits.size % 2 == 0 {
      expect answers(edit session, " ") == answers(edit plain, " ")
    }
  }
}

test "the standard notices leave room for a dialect's own" {
  own = ["a".repeat(64), "b".repeat(64), "c".repeat(19), "d".repeat(9)]
  session = Session(Dialect(notices: standard_notices + own))
  expect events_from(session, says(["{own.join("\r\n")}\r\n"])) == own.map(line => "notice {line}")
}

fn keys_in(log: [Text]) -> List<Text> { log.filter(entry => entry.starts_with("keys")) }

test "a stopped log gets one q, however its paging prompt is redrawn" {
  (quotes_notices, kind) = each((true, "reply"), (false, "notice"))
  entry = "{kind} {link}"
  var session = ready_session()
  session.send("show logging", _ => {}, SendOptions { quotes_notices })
  session.stop()
  expect hears(edit session, "show logging\r\n{link}\r\n{more}")
    == ["echo show logging", entry, "keys 'q'"]
  expect hears(edit session, "\r\n{link}\r\n{more}") == [entry]
  expect hears(edit session, "{erase}{link}\r\n{link}\r\n{more}") == [entry, entry]
  expect hears(edit session, "{erase}sw1#") == ["ready sw1#"]
}

test "a log that's stopped after its space gets q at its next page, and not at a redraw" {
  var session = ready_session()
  session.send("show logging", _ => {}, quoting)
  expect hears(edit session, "show logging\r\n{link}\r\n{more}")
    == ["echo show logging", "reply {link}", "keys ' '"]
  session.stop()
  expect hears(edit session, "\r\n{link}\r\n{more}") == ["reply {link}"]
  expect hears(edit session, "{erase}{link}\r\n{link}\r\n{more}")
    == ["reply {link}", "reply {link}", "keys 'q'"]
  expect hears(edit session, "{erase}sw1#") == ["ready sw1#"]
}

// What a console that closes its notices may print between two paging prompts.
table Item | text: Text                              | is_notice: Bool {
  line     | "a\r\n"                                 | false
  blanks   | "\r\n\r\na\r\n"                         | false
  stack    | "{erase}{traceback}\r\n"                | false
  notice   | "{link}\r\n"                            | true
  broken   | "\r\n{link}\r\n"                        | true
  untagged | "{debug}\r\n"                           | true
  long     | "{link.pad_end(1100, '.')}\r\n"         | true
  several  | "{hog}\r\n{process}\r\n{traceback}\r\n" | true
}

data Stretch { is_erased: Bool, items: List<Item> } where items.size <= 3

type Stretches = List<Stretch> where it.size <= 6

test "a stopped reply gets a key for each paging prompt, but not for what may be a redraw" (
  stretches: Stretches,
) {
  options = each(SendOptions {}, quoting)
  var session = running(true, ["a\r\n{more}"], options), plain = copy session
  var has_stop_key = false, is_stopped = false, is_drawn_over = false
  stop_at = each(0..3)
  stops_late = each(false, true)
  for at, stretch in stretches {
    var steps = says([if stretch.is_erased { erase[..] } else { "\r\n" }])
    steps.append(says(stretch.items.map(item => item.text[..])))
    unstopped = play(edit plain, steps + says([more]), 100)
    if at == stop_at {
      steps.insert(if stops_late { steps.size } else { 0 }, :stops)
      is_stopped = true
    }

    // A line break counts as a blank line if its paging prompt was drawn straight after an erasure.
    has_blank =
      is_drawn_over and not stretch.is_erased and stretch.items.first() is none | some(:broken)
    is_drawn_over = stretch.is_erased and stretch.items.is_empty()
    has_text = has_blank or stretch.items.any(item => not item.is_notice)
    if has_text { has_stop_key = false }
    is_redraw = not has_text and (stretch.items.size <= 1 or has_stop_key)
    var due = copy unstopped
    if is_stopped and due.last() == "keys ' '" {
      _ = due.pop()
      if not is_redraw { due.push("keys 'q'") }
    }

    expect events_from(session, steps + says([more])) == due
    _ = play(edit session, steps + says([more]), 100)
    if has_text { expect keys_in(due).size == 1 }
    if due.has("keys 'q'") { has_stop_key = true }
  }
}

test "in any output, a closed console gets no two stop keys with only notices between" (
  bits: List<(Bit, Bool)>,
) {
  var session = running(true, [], each(SendOptions {}, quoting)), has_stop_key = false
  session.stop()
  steps = bits.flat_map(((bit, pauses)) => says([bit.text]).first_items(1 + Int(pauses)).list())
  for entry in whole_lines(play(edit session, steps, 100)) {
    if entry == "keys 'q'" {
      expect not has_stop_key
      has_stop_key = true
    } else if not entry.starts_with("notice") and not entry.starts_with("reply %LINK-3-UPDOWN:") {
      has_stop_key = false
    }
  }
}
