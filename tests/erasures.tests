// What the erasure of a paging prompt takes, and what it leaves.

import switch_console { SendOptions }
import ./helpers {
  Step, debug, erase, erasures, events_from, first_page, hog, left_erasure, link, more, move_left,
  quoting, ready_session, running, says, sent_vlan, show_vlan, traceback,
}

test "erasing a paging prompt takes nothing from an open notice that followed it" {
  erasure = each(erase[..], "\r\u{1b}[K")
  pages = "10 storage\r\n{more}\r\n{link}{erasure}20 backup\r\n{more}{erasure}30 lab\r\n"
  expect show_vlan("show vlan\r\n{pages}sw1#", closes_notices: false).join(", ")
    == "echo show vlan, reply 10 storage, keys ' ', notice {link}, reply 20 backup, keys ' ', "
      + "reply 30 lab, ready sw1#"
}

test "erasing a paging prompt doesn't make an open console's next line a redraw" {
  line = each("sw1#show vlan", "$vlan")
  paged = "{link}10 storage\r\n{more}{each("", "\r\n{link}")}{each(erasures)}"
  expect show_vlan("show vlan\r\n{paged}{line}\r\nsw1#", closes_notices: false).last_items(2)
    == ["reply {line}", "ready sw1#"]
}

test "after a notice at a paging prompt, an erasure that moves left leaves no spaces" {
  expect events_from(
    sent_vlan(ready_session()),
    says([first_page, "\r\n{link}\r\n{left_erasure}  20 backup\r\nsw1#"]),
  ).join(", ")
    == "echo show vlan, reply 10 storage, keys ' ', notice {link}, reply   20 backup, ready sw1#"
}

test "after a notice at a paging prompt, an erasure that moves left doesn't hide the prompt" {
  steps = [Step.stops] + says([first_page, "\r\n{link}\r\n{left_erasure}sw1#"])
  expect events_from(sent_vlan(ready_session()), steps)
    == ["echo show vlan", "reply 10 storage", "keys 'q'", "notice {link}", "ready sw1#"]
}

test "an erasure leaves just what it would with no notice at its paging prompt" {
  moves = ["\r", "\u{8}".repeat(10), move_left, "\u{1b}[D".repeat(10)]
  erasure = if each(true, false) {
    "{each(moves)}{each("          ", "\u{1b}[K")}{each(moves)}"
  } else {
    each("\u{8} \u{8}", "\u{1b}[D \u{1b}[D").repeat(10)
  }

  notices = each("\r\n{link}\r\n", "{erasure}{link}\r\n", "{hog}\r\n{traceback}\r\n\r\n{debug}\r\n")
  next = each("", "b\r\n", "  b\r\n", "\r\nb\r\n")
  session = running(each(true, false), ["a\r\n{more}"], each(SendOptions {}, quoting))
  log = events_from(session, says([notices, "{erasure}{next}sw1#"]))
  last_notice = log.find_last_where(entry => entry.contains(link) or entry.contains(debug))
    else panic("a notice is lost")
  expect log[last_notice + 1..] == events_from(session, says(["{erasure}{next}sw1#"]))
}

test "a move left that erases no paging prompt takes no spaces from a reply" {
  paged = says([each("", "{more}{left_erasure}"), "a\r\n  \u{1b}[Db\r\nsw1#"])
  steps = paged + [Step.sends("x")] + says(["x\r\n\u{1b}[D \r\n"])
  expect events_from(running(true, []), steps).last_items(5)
    == ["reply a", "reply   b", "ready sw1#", "echo x", "reply  "]
}
