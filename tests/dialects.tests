// Dialects other than the standard one.

import switch_console { Dialect, Session, StopKey, standard_notices }
import ./helpers {
  Step, answers, erase, events_from, first_page, hears, hog, link, more, play, says, sent_vlan,
  traceback,
}

test "a dialect can have other paging prompts" {
  session = Session(Dialect(pagers: [`--More-- or \(q\)uit`]))
  expect events_from(session, [:prints("--More-- or (q)uit\rb\r\n")]) == ["keys ' '", "other b"]
}

test "a dialect can have other notices" {
  session = Session(Dialect(notices: standard_notices + ["Message from syslogd"]))
  expect events_from(session, [:prints("Message from syslogd: hot\r\n{link}\r\n")])
    == ["notice Message from syslogd: hot", "notice {link}"]
}

test "the standard notices leave room for a dialect's own" {
  own = ["a".repeat(64), "b".repeat(64), "c".repeat(19), "d".repeat(9)]
  session = Session(Dialect(notices: standard_notices + own))
  expect events_from(session, says(["{own.join("\r\n")}\r\n"])) == own.map(line => "notice {line}")
}

test "a dialect can have other further lines" {
  session = Session(Dialect(further_lines: [" +at "]), each(true, false))
  expect events_from(session, [:prints("{hog}\r\n  at 1A2B\r\n{traceback}\r\n  at 3C4D\r\n")])
    == ["notice {hog}", "notice   at 1A2B", "other {traceback}", "other   at 3C4D"]
}

test "a dialect's own notice may be on a question's line" {
  dialect = Dialect(notices: standard_notices + [each("Message from", "[M-N][a-z]+[ _][e-f][r-s]")])
  expect events_from(Session(dialect), says(["Password: Message from syslogd\r\n"]))
    == ["notice Message from syslogd", "question Password:"]
}

test "a dialect can have other questions" {
  dialect = Dialect(questions: ["Name:", "Clé…"], key_questions: [`.+\(y/n\)`])
  (line, log) = each(
    ("Name: ", "question Name:"),
    ("Clé…", "question Clé…"),
    ("Sure (y/n)", "key question Sure (y/n)"),
    ("Password: ", ""),
  )

  expect events_from(Session(dialect), says([line])).join("") == log
}

test "a question that matches both kinds of pattern takes one key" {
  var session = Session(Dialect(questions: [`.+\?`], key_questions: [`.+\(y/n\)\?`]))
  expect hears(edit session, "Save (y/n)? ") == ["key question Save (y/n)?"]
  expect answers(edit session, "y") == ["keys 'y'"]
  expect hears(edit session, "y\r\nName? ") == ["question Name?"]
  expect answers(edit session, "y") == ["keys 'y\r'"]
}

test "a dialect can have another stop key, which each page gets if the console goes on" {
  var session = Session(Dialect(stop_key: 3), closes_notices: each(true, false))
  _ = hears(edit session, "sw1#")
  session = sent_vlan(session)
  session.stop()
  expect hears(edit session, first_page) == ["echo show vlan", "reply 10 storage", "keys '\u{3}'"]
  expect hears(edit session, "{erase}20 backup\r\n{more}") == ["reply 20 backup", "keys '\u{3}'"]
  expect hears(edit session, "{erase}sw1#") == ["ready sw1#"]
}

test "any byte but a space can be the stop key" {
  byte = u8(each(0..256))
  expect (StopKey.of(byte) is none) == (byte == ' ')
  stop_key = StopKey.of(byte) else return
  var session = Session(Dialect(notices: [], questions: [], key_questions: [], stop_key: stop_key))
  _ = play(edit session, says(["sw1#"]) + [Step.sends("show vlan"), :stops], 100)
  var typed = List<u8>()
  session.feed(first_page, event => if event is :keys(keys) { typed.extend(keys) })
  expect typed == [byte]
}

test "a malformed pattern is refused, and named" {
  refusal = {
    _ = Dialect(notices: ["a*"])
    ""
  } catch error {
    "{error}"
  }

  expect refusal == `the pattern "a*" is malformed`
}
