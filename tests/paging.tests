// Which paging prompts get a space, and that none is in a reply.

import switch_console { SendOptions }
import ./helpers {
  Step, after_echo, erase, erasures, events, events_from, hog, link, more, new_session, play,
  ready_session, show_vlan, traceback, whole_lines,
}

test "each paging prompt is answered once, and left out of the reply" {
  pager =
    each(more[..], "--More--", "<--- More --->", "---(more 42%)---", "\u{1b}[7m--More--\u{1b}[m")
  erasure = each(erase[..], "\r              \r", "\r\u{1b}[K", "\r\n")
  expect after_echo(["a\r\n{pager}{erasure}\r\n b\r\n{pager}{erasure}sw1#"])
    == ["reply a", "keys ' '", "reply ", "reply  b", "keys ' '", "ready sw1#"]
}

test "a paging prompt is answered without waiting, and not again when it's redrawn" {
  steps: List<Step> = [:sends("show"), :prints("show\r\na\r\n{more}")]
  expect events(steps) == ["echo show", "reply a", "keys ' '"]
  expect events(steps + [:pauses, :prints("\r{more}"), :pauses]) == events(steps)
}

test "a page of blank lines is still a page" {
  expect after_echo(["a\r\n{more}{erase}\r\n{more}"]).count(entry => entry == "keys ' '") == 2
}

test "a reply that ends at a paging prompt doesn't use up the next one's answer" {
  steps: List<Step> = [:sends("show"), :prints("show\r\n{more}{erase}sw1#"), :pauses]
  expect events(steps) == ["echo show", "keys ' '", "ready sw1#"]
  expect events(steps + steps) == events(steps).repeat(2)
}

test "a paging prompt's words in the middle of a line are only text" {
  expect after_echo(["press --More-- to go on\r\n"]) == ["reply press --More-- to go on"]
}

test "a long banner is paged too" {
  expect events_from(new_session(), [:prints("a\r\n{more}{erase}sw1>"), :pauses])
    == ["other a", "keys ' '", "ready sw1>"]
}

test "a long line stays in the reply, however little of it follows a paging prompt" {
  start = each("", "  ", "sw1#")
  log = after_echo(["a\r\n{"--More-- {start}".pad_start(512)}x\r\n"])
  expect log == ["reply a", "keys ' '", "reply {start}…", "reply x"]
}

test "the output of a command whose echo was damaged is still paged" {
  expect events([:sends("show"), :prints("shzw\r\n{more}{erase}sw1#"), :pauses])
    == ["other sw1#shzw", "keys ' '", "echo missed", "ready sw1#"]
}

// On a console that closes its notices.

test "a paging prompt that's redrawn after a notice isn't answered again" {
  notice = "{each("", erase[..])}{each("", "\r\n")}{link}\r\n"
  expect after_echo(["a\r\n{more}{notice}{more}{notice}{more}"]).count(entry => entry == "keys ' '")
    == 1
}

test "a paging prompt that wasn't erased is only redrawn, however many notices come" {
  notices = "{link}\r\n".repeat(each(2, 5))
  log = after_echo(["a\r\n{more}{erase}b\r\n{more}\r\n{notices}{more}"])
  expect log.count(entry => entry == "keys ' '") == 2
}

test "a paging prompt that a notice follows is left out of the reply" {
  notice = "{each("", "\r\n", "\r\n\r\n")}{link}\r\n"
  expect after_echo(["a\r\n{more}{notice}{more}{erase}b\r\nsw1#"])
    == ["reply a", "keys ' '", "notice {link}", "reply b", "ready sw1#"]
}

test "a paging prompt that's redrawn after a notice of several lines isn't answered again" {
  paged = "{more}{erase}{hog}\r\n{traceback}\r\n{more}{erase}"
  expect show_vlan("show vlan\r\n10 storage\r\n{paged}20 backup\r\nsw1#").join(", ")
    == "echo show vlan, reply 10 storage, keys ' ', notice {hog}, notice {traceback}, "
      + "reply 20 backup, ready sw1#"
}

test "a log is paged through, and is the reply if the command is said to quote notices" {
  (quotes_notices, kind) = each((true, "reply"), (false, "notice"))
  send = Step.sends_with("show logging", SendOptions { quotes_notices })
  page = "{link}\r\n{link}\r\n{more}{erase}"
  log = events([send, :prints("show logging\r\n{page}{page}sw1#\r\n{link}\r\n")])
  entry = "{kind} {link}"
  expect log[1..]
    == [entry, entry, "keys ' '", entry, entry, "keys ' '", "ready sw1#", "notice {link}"]
}

// On a console that leaves its notices open.

test "a paging prompt that's joined onto an open notice is answered" {
  expect show_vlan("show vlan\r\n10 storage\r\n{link}{more}", closes_notices: false)[2..]
    == ["notice {link}…", "keys ' '"]
}

test "a paging prompt that's joined onto a further line is answered, even a quoted one" {
  (quotes_notices, kind) = each((true, "reply"), (false, "notice"))
  send = Step.sends_with("show", SendOptions { quotes_notices })
  expect events(
    [send, :prints("show\r\n{hog}\r\n{traceback}{more}"), :pauses],
    closes_notices: false,
  ) == ["echo show", "{kind} {hog}", "{kind} {traceback}…", "keys ' '"]
}

test "open notices around a paging prompt change neither the reply nor the keys" {
  notice = link.pad_end(each(0, 505, 1000), '.')
  (before, after) = (each(0..=2), each(0..=2))
  erasure = each(erasures)
  next = each(" b\r\n", "")

  // A bare carriage return before a line break is only a line break.
  blank = if erasure == "\r" { "" } else { each("", "\r\n") }
  (first, second) = (List.filled(before, notice).join("\r\n"), "\r\n{notice}".repeat(after))
  pause = each(Step.pauses, Step.prints(""))
  paged: List<Step> = [
    :sends("show"),
    :prints("show\r\na\r\n{first}{more}"),
    pause,
    :prints(second),
  ]
  log = events(
    paged + [pause, :prints("{erasure}{blank}{next}sw1#"), :pauses],
    closes_notices: false,
  )
  expect log.count(entry => entry == "keys ' '") == 1

  lines = whole_lines(log.filter(entry => entry != "keys ' '"))
  expect lines[..2 + before + after]
    == ["echo show", "reply a"] + List.filled(before + after, "notice {notice}")
  expect lines[2 + before + after..]
    == "{blank}{next}".lines().map(line => "reply {line}") + ["ready sw1#"]
}

test "a paging prompt's words in an open notice aren't answered, unless they end it in a reply" {
  mention = "{link} --More-- was typed"
  expect show_vlan("show vlan\r\n{mention}\r\nsw1#\r\n{link}{more}", closes_notices: false)
    == ["echo show vlan", "notice {mention}", "ready sw1#", "notice {link}{more}…"]
  expect events(
    [:sends("include --More--"), :prints("include\r\n{link} --More--"), :pauses],
    closes_notices: false,
  ) == []
}

test "an idle console gets no key for an open notice that ends like a paging prompt" {
  expect events([:prints("\r\n{link}\r\n{link}{more}"), :pauses], closes_notices: false)
    == ["notice {link}", "notice {link}{more}…"]
}

test "a paging prompt that follows only an open notice is a new one if the last was erased" {
  (erasure, key_count) = each(("", 1), (erase[..], 2))
  log = show_vlan("show vlan\r\na\r\n{more}{erasure}\r\n{link}\r\n{more}", closes_notices: false)
  expect log.count(entry => entry == "keys ' '") == key_count
}

test "a log is paged through on a console that leaves its notices open" {
  (quotes_notices, kind) = each((true, "reply"), (false, "notice"))
  send = Step.sends_with("show logging", SendOptions { quotes_notices })
  page = "{link}\r\n{link}\r\n{more}{erase}"
  log = events(
    [send, :prints("show logging\r\n{page}{page}sw1#\r\n{link}"), :pauses],
    closes_notices: false,
  )
  entry = "{kind} {link}"
  expect log[1..]
    == [entry, entry, "keys ' '", entry, entry, "keys ' '", "ready sw1#", "notice {link}…"]
}

test "paging goes on when a page's only line is joined onto an open notice" {
  expect show_vlan(
    "show vlan\r\n10 storage\r\n{more}{erase}{link}20 backup\r\n{more}",
    closes_notices: false,
  ).join(", ") == "echo show vlan, reply 10 storage, keys ' ', notice {link}20 backup, keys ' '"
}

// What an open console prints between the erasure of one paging prompt and the next.
table Page    | text: Text {
  nothing     | ""
  line        | "a\r\n"
  blank       | "\r\n"
  joined_line | "{link}a\r\n"
  notice      | link
  broken      | "\r\n{link}\r\n"
  traceback   | "{hog}\r\n{traceback}a\r\n"
  notices     | "{link}\r\n{link}"
}

test "an open console gets one space for each paging prompt, whatever its pages hold" (
  pages: List<(Page, Bool)>,
) {
  erasure = each(erasures)
  var session = ready_session(closes_notices: false)
  _ = play(edit session, [:sends("show"), :prints("show\r\na\r\n{more}")], 100)
  for (page, is_interrupted) in pages {
    // A bare carriage return before a line break is only a line break.
    if erasure == "\r" and page.text.starts_with("\r\n") { continue }
    waiting = if is_interrupted { "\r\n{link}" } else { "" }
    steps: List<Step> = [:prints("{waiting}{erasure}{page.text}{more}"), :pauses, :pauses]
    expect events_from(session, steps).count(entry => entry == "keys ' '") == 1
    _ = play(edit session, steps, 100)
  }
}
