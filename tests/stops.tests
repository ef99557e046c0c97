// Stopping a reply.

import switch_console { SendOptions, StopError }
import ./helpers {
  Bit, Step, answers, debug, describe_question, erase, events_from, first_page, hears, hog, link,
  more, new_session, play, process, quoting, ready_session, running, says, sent_vlan, traceback,
  whole_lines,
}

test "a stopped reply's next paging prompt gets q, and its lines still come" {
  var session = sent_vlan(ready_session())
  expect hears(edit session, first_page) == ["echo show vlan", "reply 10 storage", "keys ' '"]
  expect hears(edit session, "{erase}20 backup\r\n") == ["reply 20 backup"]
  session.stop()
  expect hears(edit session, "") == []
  expect hears(edit session, "30 lab\r\n{more}") == ["reply 30 lab", "keys 'q'"]
  expect hears(edit session, "{erase}sw1#") == ["ready sw1#"]
}

test "the other standard paging prompts get a space, and q after a stop" {
  pager = each("---(more)---", "-- MORE --, next page: Space, next line: Enter, quit: Control-C")
  wipe = "\r{" ".repeat(63)}\r"
  var session = sent_vlan(ready_session())
  expect hears(edit session, "show vlan\r\n10 storage\r\n{pager}")
    == ["echo show vlan", "reply 10 storage", "keys ' '"]
  session.stop()
  expect hears(edit session, "{wipe}20 backup\r\n{pager}") == ["reply 20 backup", "keys 'q'"]
  expect hears(edit session, "{wipe}sw1#") == ["ready sw1#"]
}

test "a reply may be stopped twice before its echo, and the next one isn't stopped" {
  var session = sent_vlan(ready_session())
  session.stop()
  session.stop()
  expect hears(edit session, first_page) == ["echo show vlan", "reply 10 storage", "keys 'q'"]
  expect hears(edit session, "{erase}sw1#") == ["ready sw1#"]
  session = sent_vlan(session)
  expect hears(edit session, first_page) == ["echo show vlan", "reply 10 storage", "keys ' '"]
}

test "a stopped reply with no paging prompt runs to its end" {
  steps =
    says(["show vlan\r\n10 storage\r\n"]) + [Step.stops] + says(["{link}\r\n20 backup\r\nsw1#"])
  expect events_from(sent_vlan(ready_session()), steps)
    == ["echo show vlan", "reply 10 storage", "notice {link}", "reply 20 backup", "ready sw1#"]
}

test "a stop is refused while no command is running, says why, and changes nothing" {
  var session = new_session()
  expect session.stop() fails :no_command
  expect hears(edit session, "sw1#") == ["ready sw1#"]
  expect session.stop() fails :no_command
  session = sent_vlan(session)
  expect hears(edit session, first_page) == ["echo show vlan", "reply 10 storage", "keys ' '"]
  expect "{StopError.no_command}" == "no command is running"
}

test "a login can't be stopped" {
  var session = new_session()
  expect hears(edit session, "Username: ") == ["question Username:"]
  expect session.stop() fails :no_command
  _ = answers(edit session, "ops")
  expect session.stop() fails :no_command
  expect hears(edit session, "ops\r\nWelcome\r\n{more}") == ["other Welcome", "keys ' '"]
}

test "a stop leaves a question waiting, and lasts through it" {
  var session = ready_session()
  session.send("show tech", _ => {})
  expect hears(edit session, "show tech\r\nContinue? [confirm]")
    == ["echo show tech", "key question Continue? [confirm]"]
  session.stop()
  expect hears(edit session, "") == []
  expect session.question().map(describe_question) == "key question Continue? [confirm]"
  expect answers(edit session, "y") == ["keys 'y'"]
  expect hears(edit session, "y\r\nuptime 3 days\r\n{more}") == ["reply uptime 3 days", "keys 'q'"]
  expect hears(edit session, "{erase}sw1#") == ["ready sw1#"]
}

test "a paging prompt that's joined onto an open notice gets q, if the stop came before the pause" {
  page = Step.prints("show vlan\r\n10 storage\r\n{link}{more}")
  var session = sent_vlan(ready_session(closes_notices: false))
  steps: List<Step> = if each(true, false) { [:stops, page] } else { [page, :stops] }
  expect events_from(session, steps + [:pauses])
    == ["echo show vlan", "reply 10 storage", "notice {link}…", "keys 'q'"]
  _ = play(edit session, steps + [:pauses], 3)
  expect hears(edit session, "{erase}sw1#") == ["notice ", "ready sw1#"]
}

test "a stop ends with its command, however that ends" {
  closes_notices = each(true, false)
  var session = sent_vlan(ready_session(closes_notices: closes_notices))
  session.stop()
  echoed = each("show vlan", "shzw vlan")

  // A console that closes its notices has to redraw the prompt for a missed echo to be reported.
  needs_redraw = closes_notices and echoed != "show vlan"
  notice = each("", "\r\n{link}\r\n{if needs_redraw { "sw1#" } else { "" }}")
  log = hears(edit session, "{echoed}\r\n10 storage\r\n{more}{erase}sw1#{notice}")
  expect log.filter(entry => entry.starts_with("keys")) == ["keys 'q'"] and session.is_ready()
  expect session.stop() fails :no_command
  expect events_from(session, says(["\r\nx\r\n{more}"])).last() == "keys ' '"
  expect events_from(sent_vlan(session), says([first_page])).last() == "keys ' '"
}

// Says whether an event may be a line of a notice, which may be quoted, or a blank one before it.
fn may_be_notice(entry: Str) -> Bool {
  entry == "reply "
    or ["notice", "reply %LINK-3-UPDOWN:", "reply {traceback}"].any(
      start => entry.starts_with(start)
    )
}

test "in any output, a stop turns each space until ready into q, or into no key at a redraw" (
  turns: List<(List<Bit>, Bool)>,
) {
  var plain = running(each(true, false), [], each(SendOptions {}, quoting))
  var session = copy plain, is_stopped = false, has_text = true, is_mid_line = false
  for (bits, stops) in turns {
    if plain.is_ready() {
      expect session.stop() fails :no_command
      _ = play(edit plain, [:sends("copy"), :prints("copy\r\n")], 3)
      _ = play(edit session, [:sends("copy"), :prints("copy\r\n")], 3)
    }

    if stops {
      session.stop()
      is_stopped = true
    }

    steps = says([bits.map(bit => bit.text).join("")])
    log = play(edit session, steps, 3)
    var due = List<Text>()
    for entry in play(edit plain, steps, 10_000) {
      if entry.starts_with("ready") { is_stopped = false }
      if entry != "keys ' '" {
        due.push(entry)
        if not is_mid_line and not may_be_notice(entry) { has_text = true }
        is_mid_line = entry.ends_with("…")
      } else if not is_stopped {
        due.push(entry)
        has_text = false
      } else if has_text or not plain.closes_notices or log.get(due.size) == "keys 'q'" {
        // After nothing but closed notices there may be no key. A test below says just when.
        due.push("keys 'q'")
        has_text = false
      }
    }

    expect log == due
    if plain.question() is not none and bits.size % 2 == 0 {
      expect answers(edit session, " ") == answers(edit plain, " ")
    }
  }
}

// A paging prompt that may be a redraw, as those of a log are.

test "a stop gives no second key for a paging prompt, even when that's redrawn" {
  var session = sent_vlan(ready_session())
  if each(true, false) { session.stop() }
  _ = hears(edit session, first_page)
  session.stop()
  expect hears(edit session, "") == []
  expect hears(edit session, "{each("", erase[..])}\r\n{link}\r\n{more}") == ["notice {link}"]
  expect hears(edit session, "{erase}20 backup\r\n{more}") == ["reply 20 backup", "keys 'q'"]
}

test "a redraw after a space and two notices looks like another page, and gets a spare q" {
  var session = running(true, ["a\r\n{more}"], each(SendOptions {}, quoting))
  session.stop()
  expect hears(edit session, "{erase}{link}\r\n{link}\r\n{more}").last() == "keys 'q'"
  expect hears(edit session, "{erase}sw1#q") == [] and session.unfinished_line() == "sw1#q"
}

test "a stopped log gets one q, however its paging prompt is redrawn" {
  (quotes_notices, kind) = each((true, "reply"), (false, "notice"))
  entry = "{kind} {link}"
  var session = ready_session()
  session.send("show logging", _ => {}, SendOptions { quotes_notices })
  session.stop()
  expect hears(edit session, "show logging\r\n{link}\r\n{more}")
    == ["echo show logging", entry, "keys 'q'"]
  expect hears(edit session, "\r\n{link}\r\n{more}") == [entry]
  expect hears(edit session, "{erase}{link}\r\n{link}\r\n{more}") == [entry, entry]
  expect hears(edit session, "{erase}sw1#") == ["ready sw1#"]
}

test "a log that's stopped after its space gets q at its next page, and not at a redraw" {
  var session = ready_session()
  session.send("show logging", _ => {}, quoting)
  expect hears(edit session, "show logging\r\n{link}\r\n{more}")
    == ["echo show logging", "reply {link}", "keys ' '"]
  session.stop()
  expect hears(edit session, "\r\n{link}\r\n{more}") == ["reply {link}"]
  expect hears(edit session, "{erase}{link}\r\n{link}\r\n{more}")
    == ["reply {link}", "reply {link}", "keys 'q'"]
  expect hears(edit session, "{erase}sw1#") == ["ready sw1#"]
}

test "a stopped log gets q again once a question has come between" {
  var session = ready_session()
  session.send("show logging", _ => {}, quoting)
  session.stop()
  expect hears(edit session, "show logging\r\n{link}\r\n{more}")
    == ["echo show logging", "reply {link}", "keys 'q'"]
  expect hears(edit session, "{erase}Continue? [confirm]") == ["key question Continue? [confirm]"]
  expect answers(edit session, "y") == ["keys 'y'"]
  expect hears(edit session, "y\r\n{link}\r\n{more}") == ["reply {link}", "keys 'q'"]
  expect hears(edit session, "\r\n{debug}\r\n{more}") == ["reply {debug}"]
  expect hears(edit session, "{erase}sw1#") == ["ready sw1#"]
}

// What a console that closes its notices may print between two paging prompts.
table Item | text: Text                              | is_notice: Bool {
  line     | "a\r\n"                                 | false
  blanks   | "\r\n\r\na\r\n"                         | false
  stack    | "{erase}{traceback}\r\n"                | false
  notice   | "{link}\r\n"                            | true
  broken   | "\r\n{link}\r\n"                        | true
  untagged | "{debug}\r\n"                           | true
  long     | "{link.pad_end(1100, '.')}\r\n"         | true
  several  | "{hog}\r\n{process}\r\n{traceback}\r\n" | true
}

data Stretch { is_erased: Bool, items: List<Item> } where items.size <= 3
type Stretches = List<Stretch> where it.size <= 6

fn keys_in(log: [Text]) -> List<Text> { log.filter(entry => entry.starts_with("keys")) }

test "a stopped reply gets a key for each paging prompt, but not for what may be a redraw" (
  stretches: Stretches,
) {
  options = each(SendOptions {}, quoting)
  var session = running(true, ["a\r\n{more}"], options), plain = copy session
  var has_stop_key = false, is_stopped = false, is_drawn_over = false
  stop_at = each(0..3)
  stops_late = each(false, true)
  for at, stretch in stretches {
    var steps = says([if stretch.is_erased { erase[..] } else { "\r\n" }])
    steps.append(says(stretch.items.map(item => item.text[..])))
    unstopped = play(edit plain, steps + says([more]), 100)
    if at == stop_at {
      steps.insert(if stops_late { steps.size } else { 0 }, :stops)
      is_stopped = true
    }

    // A line break counts as a blank line if its paging prompt was drawn straight after an erasure.
    has_blank =
      is_drawn_over and not stretch.is_erased and stretch.items.first() is none | some(:broken)
    is_drawn_over = stretch.is_erased and stretch.items.is_empty()
    has_text = has_blank or stretch.items.any(item => not item.is_notice)
    if has_text { has_stop_key = false }
    is_redraw = not has_text and (stretch.items.size <= 1 or has_stop_key)
    var due = copy unstopped
    if is_stopped and due.last() == "keys ' '" {
      _ = due.pop()
      if not is_redraw { due.push("keys 'q'") }
    }

    expect events_from(session, steps + says([more])) == due
    _ = play(edit session, steps + says([more]), 100)
    if has_text { expect keys_in(due).size == 1 }
    if due.has("keys 'q'") { has_stop_key = true }
  }
}

test "in any output, a closed console gets no two stop keys with only notices between" (
  bits: List<(Bit, Bool)>,
) {
  var session = running(true, [], each(SendOptions {}, quoting)), has_stop_key = false
  session.stop()
  steps = bits.flat_map(((bit, pauses)) => says([bit.text]).first_items(1 + Int(pauses)).list())
  for entry in whole_lines(play(edit session, steps, 100)) {
    if entry == "keys 'q'" {
      expect not has_stop_key
      has_stop_key = true
    } else if not entry.starts_with("notice") and not entry.starts_with("reply %LINK-3-UPDOWN:") {
      has_stop_key = false
    }
  }
}
