import ./tests/helpers {
  Bit, Step, answers, config, debug, describe_question, dest, erase, events, events_from,
  first_page, hears, hog, keys_for, link, more, new_session, play, process, quoting, ready_session,
  running, says, sent_vlan, stamps, traceback, whole_lines,
}

data Closed {}

test "the handler's failure reaches the caller" {
  var session = new_session()
  expect session.feed("banner\r\n", _ => fail Closed {}) fails Closed {}
}

test "a dialect can have other paging prompts" {
  session = Session(Dialect(pagers: [`--More-- or \(q\)uit`]))
  expect events_from(session, [:prints("--More-- or (q)uit\rb\r\n")]) == ["keys ' '", "other b"]
}

test "a dialect can have other notices" {
  session = Session(Dialect(notices: standard_notices + ["Message from syslogd"]))
  expect events_from(session, [:prints("Message from syslogd: hot\r\n{link}\r\n")])
    == ["notice Message from syslogd: hot", "notice {link}"]
}

// Pieces of output, to be mixed in ways that no console would.
table Scrap  | text: Text {
  line_break | "\r\n"
  returned   | "\r"
  line_feed  | "\n"
  backspace  | "\u{8}"
  sequence   | "\u{1b}["
  clear      | "K"
  space      | " "
  prompt     | "sw1#"
  mode       | "sw1(config)#"
  echo_start | "sh"
  echo_end   | "ow"
  scroll     | "$"
  pager      | "--More--"
  tag        | "%A-1-B: "
  stamp      | "*Mar  1 00:01:02: "
  further    | "-Traceback= "
  long       | "x".repeat(500)
}

test "any output gives the same events in chunks of any size" (turns: List<List<Scrap>>) {
  var session = ready_session()
  session.closes_notices = each(true, false)
  for turn in turns {
    var steps: List<Step> = [:prints(turn.map(scrap => scrap.text).join("")), :pauses]
    if session.is_ready() { steps.insert(0, :sends("show")) }
    expect events_from(session, steps) == play(edit session, steps, 3)
  }
}

test "a pause before the last prompt changes nothing" {
  output = "sh\r\n{link}\r\nsw1#show\r\nto sw1#\r\nPort#\r\n{more}{erase}b\r\nsw1#"
  at = each(0..output.size)
  before: List<Step> = [:sends("show"), :prints(output[..at])]
  after: List<Step> = [:prints(output[at..]), :pauses]
  expect events(before + [:pauses] + after) == events(before + after)
}

test "a dialect can have other further lines" {
  session = Session(Dialect(further_lines: [" +at "]), each(true, false))
  expect events_from(session, [:prints("{hog}\r\n  at 1A2B\r\n{traceback}\r\n  at 3C4D\r\n")])
    == ["notice {hog}", "notice   at 1A2B", "other {traceback}", "other   at 3C4D"]
}

test "a dialect's own notice may be on a question's line" {
  dialect = Dialect(notices: standard_notices + [each("Message from", "[M-N][a-z]+[ _][e-f][r-s]")])
  expect events_from(Session(dialect), says(["Password: Message from syslogd\r\n"]))
    == ["notice Message from syslogd", "question Password:"]
}

test "a dialect can have other questions" {
  dialect = Dialect(questions: ["Name:", "Clé…"], key_questions: [`.+\(y/n\)`])
  (line, log) = each(
    ("Name: ", "question Name:"),
    ("Clé…", "question Clé…"),
    ("Sure (y/n)", "key question Sure (y/n)"),
    ("Password: ", ""),
  )

  expect events_from(Session(dialect), says([line])).join("") == log
}

test "a copy's two questions are answered, and left out of its reply" {
  var session = ready_session()
  session.send("copy run tftp:", _ => {})
  expect hears(edit session, "copy run tftp:\r\nAddress or name of remote host []? ")
    == ["echo copy run tftp:", "question Address or name of remote host []?"]
  expect hears(edit session, "") == []
  expect keys_for(edit session, "show") fails :not_ready
  expect answers(edit session, "10.0.0.9") == ["keys '10.0.0.9\r'"]
  expect answers(edit session, "10.0.0.9") fails :no_question
  expect hears(edit session, "10.0.0.9\r\n{dest} ") == ["question {dest}"]
  expect answers(edit session, "") == ["keys '\r'"]
  expect hears(edit session, "\r\n!!\r\n1204 bytes copied\r\nsw1#")
    == ["reply !!", "reply 1204 bytes copied", "ready sw1#"]
}

test "a login's password is in no event, nor in the unfinished line" {
  var session = new_session()
  expect hears(edit session, "User Access Verification\r\n\r\nUsername: ")
    == ["other User Access Verification", "question Username:"]
  expect answers(edit session, "ops") == ["keys 'ops\r'"]
  expect hears(edit session, "ops\r\nPassword: ") == ["question Password:"]
  expect answers(edit session, " s3cret") == ["keys ' s3cret\r'"]
  expect hears(edit session, " s3c") == [] and session.unfinished_line() == ""
  expect hears(edit session, "ret\r\nsw1>") == ["ready sw1>"]
}

test "a one-key question takes one key, and what follows its echo is in the reply" {
  var session = ready_session()
  session.send("write erase", _ => {})
  expect hears(edit session, "write erase\r\nContinue? [confirm]")
    == ["echo write erase", "key question Continue? [confirm]"]
  expect answers(edit session, "yes") fails :not_one_key
  expect session.question() is not none
  (key, keys, shown) = each(("y", "y", "y"), ("y", "y", "*"), ("y", "y", ""), ("", "\r", ""))
  expect answers(edit session, key) == ["keys '{keys}'"]
  expect hears(edit session, "{shown}{each("", "\r\n")}[OK]\r\nsw1#")
    == ["reply [OK]", "ready sw1#"]
}

test "a refused answer says why, and changes nothing" {
  var idle = ready_session(), session = running(true, ["{dest} "])
  expect answers(edit idle, "x") fails :no_question
  expect answers(edit session, each("a\rb", "a\n", "\t", "\u{7f}")) fails AnswerError.control_byte
  expect answers(edit session, " ".repeat(257)) fails AnswerError.too_long
  expect answers(edit session, " ".repeat(256)) == ["keys '{" ".repeat(256)}\r'"]
}

test "an answer is refused once the console has gone on" {
  var session = running(true, [" description wait for [confirm]", each(" first", " first\r\n")])
  expect answers(edit session, "y") fails :no_question
}

test "an answer's echo is never a prompt or a question, and may overfill its line" {
  question = each("login:", "]: ".pad_start(256, 'x')[..])
  answer = each("root#", "[x]:", "secret".pad_end(256, 't')[..])
  shown = each(copy answer, "*".repeat(answer.size), "", "?".repeat(600))
  var session = new_session()
  _ = hears(edit session, question)
  _ = answers(edit session, answer)
  for chunk in shown.bytes.chunks(each(1, 256)) {
    expect play(edit session, says([chunk.utf8_lossy()]), 256) == []
    expect session.unfinished_line() == ""
  }

  expect hears(edit session, "\r\nsw1>") == ["ready sw1>"]
}

test "a question that the dialect doesn't know can still be read after an answer" {
  var session = running(true, ["Password: "])
  _ = answers(edit session, "Secret")
  expect hears(edit session, "\r\nSure? ") == [] and session.unfinished_line() == "Sure? "
}

test "the text after one key's echo is never a prompt" {
  var session = running(true, ["[confirm]"])
  _ = answers(edit session, "y")
  expect hears(edit session, "{each("y", "")}sw1#") == [] and session.unfinished_line() == "sw1#"
  expect hears(edit session, "\r\n{link}\r\n") == ["reply sw1#", "notice {link}"]
}

test "a reply's blank lines are kept around a question, unless they start it" {
  (before, log) = each(("", "reply b"), ("a\r\n", "reply a, reply , reply , reply b"))
  steps = says(["{before}\r\n{dest} "]) + [Step.answers("x")] + says(["x\r\n\r\nb\r\n"])
  expect events_from(running(each(true, false), []), steps)
      .filter(entry => entry.starts_with("reply"))
      .join(", ")
    == log
}

test "paging goes on after a question" {
  var session = running(each(true, false), ["a\r\n{more}", "{erase}{dest} "])
  _ = answers(edit session, "x")
  expect hears(edit session, "{each("x", "")}\r\n{more}{erase}b\r\n{more}")
    == ["keys ' '", "reply b", "keys ' '"]
}

test "a command's options last through its questions" {
  var session =
    running(true, ["Password: "], SendOptions { may_rename: true, quotes_notices: true })
  _ = answers(edit session, "x")
  expect hears(edit session, "x\r\n{link}\r\nsw2>") == ["reply {link}", "ready sw2>"]
}

test "a question after a wrong password is new, but after only a notice it's a redraw" {
  var session = ready_session("sw1>")
  session.send("enable", _ => {})
  expect hears(edit session, "enable\r\nPassword: ") == ["echo enable", "question Password:"]
  _ = answers(edit session, "bad")
  expect hears(edit session, "***\r\nPassword: ") == ["question Password:"]
  _ = answers(edit session, "good")
  expect hears(edit session, "\r\n{link}\r\nPassword: ") == ["notice {link}"]
  expect answers(edit session, "good") fails :no_question
  expect hears(edit session, "\r\nsw1#") == ["ready sw1#"]
}

test "a notice may come before an answer, and in its echo" {
  var session = ready_session()
  session.send("copy run flash:", _ => {})
  expect hears(edit session, "copy run flash:\r\n{dest} ")
    == ["echo copy run flash:", "question {dest}"]
  expect hears(edit session, "\r\n{link}\r\n{dest} ") == ["notice {link}"]
  _ = answers(edit session, "backup")
  expect hears(edit session, "bac\r\n{link}\r\n{each("{dest} backup", "kup")}\r\n[OK]\r\nsw1#")
    == ["notice {link}", "reply [OK]", "ready sw1#"]
}

// Returns a session that has just answered the question, which has any space that it needs.
fn answered(closes_notices: Bool, question: Str, answer: Str) -> Session {
  var session = running(closes_notices, [question])
  _ = answers(edit session, answer)
  session
}

test "two notices may interrupt an answer's echo at any bytes" {
  answer = each(" s3c", "ab#", "[a]:", "")
  shown = each(copy answer, "*".repeat(answer.size), "")
  first = each(0..=shown.size)
  second = each(first..=shown.size)
  (own_break, redraws) = (each("", "\r\n"), each(true, false))
  var output = copy shown[..first]
  for (from, to) in [(first, second), (second, shown.size)] {
    redraw = if redraws { "Password: {shown[..from]}" } else { "" }
    output += "{own_break}{hog}\r\n{traceback}\r\n{redraw}{shown[from..to]}"
  }

  expect events_from(answered(true, "Password: ", answer), says([output, "\r\nok\r\nsw1#"]))
    == ["notice {hog}", "notice {traceback}"].repeat(2) + ["reply ok", "ready sw1#"]
}

test "a pause at any byte of an interrupted echo shows none of it" {
  output = "Q#{each("", "\r\n")}{each(stamps)}{link}\r\n{each("", "login:Q#")}Q#{link}\r\n[Q]:"
  var session = new_session(), log = List<Text>()
  _ = hears(edit session, "login:")
  _ = answers(edit session, "Q#Q#[Q]:")
  for byte in output.chars {
    log.append(play(edit session, says(["{byte}"]), 1))
    expect not session.unfinished_line().has('Q')
  }

  expect log.size == 2 and log.all(entry => entry.starts_with("notice") and not entry.has('Q'))
  expect hears(edit session, "\r\nsw1>") == ["ready sw1>"]
}

test "a notice that follows Enter costs no line of the reply" {
  shown = each("backup", "******", "")
  line = each("[OK]", "backup done", "*".repeat(20)[..])
  expect events_from(answered(true, dest, "backup"), says(["{shown}\r\n{link}\r\n{line}\r\nsw1#"]))
    == ["notice {link}", "reply {line}", "ready sw1#"]
}

test "a notice is taken out of any other kind of echo" {
  expect events_from(answered(true, dest, "backup"), says(["BACKUP{link}\r\n{dest}BACKUP\r\nsw1#"]))
    == ["notice {link}", "ready sw1#"]
}

test "an echo goes on past a wrap, a return or a scroll, but not past a line of the reply" {
  (between, log) = each(
    ("\r\nfan 2 is slow\r\n", "reply fan 2 is slow, reply kup, "),
    ("\r\n\r\n", ""),
    ("\r\n", ""),
    ("\r{dest} bac", ""),
    ("\u{8}\u{8}\u{8}$ac\r\n{link}\r\n", "notice {link}, "),
  )

  session = answered(true, "{dest} ", "backup")
  expect events_from(session, says(["bac{between}kup\r\nsw1#"])).join(", ") == "{log}ready sw1#"
}

test "a question that follows a whole echo and a notice is new, and a slow redraw stays hidden" {
  shown = each("bad", "***")
  var session = answered(true, "Password: ", "bad")
  notice = each("", "\r\n{link}\r\n")
  log = hears(edit session, "{shown}\r\n{link}\r\nPassword: {notice}")
  expect log.filter(entry => entry != "notice {link}") == ["question Password:"]
  expect session.question() is not none
  redraw = if notice.is_empty() { "" } else { "Password: " }
  expect hears(edit session, "{redraw}{shown}") == [] and session.question() is none
  expect not session.unfinished_line().contains(shown)
  expect not hears(edit session, "\r\nsw1#").any(entry => entry.contains(shown))
}

test "a redrawn answer that looks like a notice isn't the question asked again" {
  output = "%A-1-B:\r\n{link}\r\nPassword: %A-1-B:\r\n{link}\r\n"
  expect events_from(answered(true, "Password: ", "%A-1-B:"), says([output]))
    == ["notice {link}", "notice {link}"]
}

test "a redraw without the stars isn't in the reply" {
  expect events_from(
    answered(true, "Password: ", "bad"),
    says(["***\r\n{link}\r\nPassword: \r\nsw1#"]),
  ) == ["notice {link}", "ready sw1#"]
}

test "a notice may come before or after one key's echo" {
  output = each(
    "\r\n{link}\r\n{each("", "[confirm]")}y{each("", "\r\n")}[OK]",
    "{link}\r\ny[OK]",
    "y{each("", "\r\n")}{link}\r\n{each("", "[confirm]y")}[OK]",
  )

  expect events_from(answered(true, "[confirm]", "y"), says(["{output}\r\nsw1#"]))
    == ["notice {link}", "reply [OK]", "ready sw1#"]
}

test "a prompt isn't taken for a key that was never echoed" {
  expect events_from(answered(true, "[confirm]", "s"), says(["\r\n{link}\r\nsw1#\r\n{link}\r\n"]))
    == ["notice {link}", "ready sw1#", "notice {link}"]
}

test "quoted notices around a question are in the reply, but not one inside the echo" {
  var session = running(true, ["{dest} \r\n{hog}\r\n{dest} "], quoting)
  expect answers(edit session, "backup") == ["reply {hog}", "keys 'backup\r'"]
  expect hears(edit session, "bac\r\n{link}\r\nkup\r\n{hog}\r\n{traceback}\r\nsw1#")
    == ["notice {link}", "reply {hog}", "reply {traceback}", "ready sw1#"]
}

test "questions may follow one another on a line, after each key's echo" {
  var session = answered(each(true, false), "Delete a? [confirm]", "y")
  notice = each("", "\r\n{link}\r\n{each("", "Delete a? [confirm]y")}Delete b? [confirm]")
  log = hears(edit session, "yDelete b? [confirm]{notice}") + hears(edit session, "")
  expect log.filter(entry => entry != "notice {link}") == ["key question Delete b? [confirm]"]
  expect session.unfinished_line() == "Delete b? [confirm]"
  if each(true, false) {
    expect hears(edit session, " no\r\n").last() == "reply Delete b? [confirm] no"
  } else {
    _ = answers(edit session, "n")
    expect hears(edit session, "nPassword: ") == ["question Password:"]
    _ = answers(edit session, "secret")
    expect hears(edit session, "secret\r\nsw1#") == ["ready sw1#"]
  }
}

test "one key's echo is taken off an open notice, and what follows it is in the reply" {
  (key, after) = (each("y", "n"), each("", "[OK]"))
  notice = link.pad_end(each(0, 300, 511, 512, 700), '.')
  asks = says(["clear counters\r\nClear all counters [confirm]\r\n{notice}"])
  steps =
    [Step.sends("clear counters")] + asks + [Step.answers(key)] + says(["{key}{after}\r\nsw1#"])
  log = events(steps, closes_notices: false)
  expect log.filter(entry => not entry.starts_with("notice"))
    == ["echo clear counters", "key question Clear all counters [confirm]", "keys '{key}'"]
      + after.lines().map(line => "reply {line}")
      + ["ready sw1#"]
  expect whole_lines(log.filter(entry => entry.starts_with("notice"))) == ["notice {notice}"]
}

test "a byte that could be one key's echo or an open notice's next is taken for the echo" {
  steps = says(["[confirm]\r\n{link} b"]) + [Step.answers("y")] + says(["y ops\r\nsw1#"])
  expect events_from(running(false, []), steps)[1..]
    == ["keys 'y'", "notice {link} b", "reply  ops", "ready sw1#"]
}

test "a question may be answered at any byte of a notice, which loses none of it" {
  closes_notices = each(true, false)
  (question, answer, keys) = each(("[confirm]", "y", "y"), ("Password:", "y#", "y#\r"))
  output = "{each("", "\r\n")}{config}{if closes_notices { "\r\n" } else { "" }}"
  at = each(0..=output.size)
  steps = says([question, output[..at]]) + [Step.answers(answer)]
  session = each(running(closes_notices, []), new_session(closes_notices))
  log = events_from(session, steps + says([output[at..], answer, "\r\nsw1#"]))
  expect whole_lines(log[1..].filter(entry => entry != "keys '{keys}'"))
    == ["notice {config}", "ready sw1#"]
}

test "two open notices may interrupt an answer's echo at any bytes, and a pause shows none of it" {
  shown = each(" Q#Q", "****", "")
  first = each(0..=shown.size)
  second = each(first..=shown.size)
  var session = each(running(false, []), new_session(closes_notices: false)), log = List<Text>()
  _ = hears(edit session, "Password: ")
  _ = answers(edit session, " Q#Q")
  output =
    "{shown[..first]}\r\n{link}{shown[first..second]}\r\n{hog}\r\n{traceback}{shown[second..]}"
  for byte in "{output}\r\nsw1#".chars {
    log.append(play(edit session, says(["{byte}"]), 1))
    expect not session.unfinished_line().has('Q') and not session.unfinished_line().has('*')
  }

  expect log == ["notice {link}", "notice {hog}", "notice {traceback}", "ready sw1#"]
}

test "an open notice that came before the answer keeps letters that could be the answer's" {
  session = answered(false, "Password: \r\n{link}", "nimda")
  expect events_from(session, says(["{each("", "nimda")}\r\nsw1#"]))
    == ["notice {link}", "ready sw1#"]
}

test "letters that could be a later open notice's or the answer's go to the answer" {
  expect events_from(answered(false, "Password: ", "nimda"), says(["\r\n{link}\r\n{hog}nimda\r\n"]))
    == ["notice {link.trim_suffix("n")}", "notice {hog}n"]
}

test "a question after an open notice is a redraw only if that came after the answer" {
  expect events_from(answered(false, "Password: \r\n{link}", "bad"), says(["\r\nPassword: "]))
    == ["notice {link}", "question Password:"]
  expect events_from(answered(false, "Password: ", "bad"), says(["\r\n{link}\r\nPassword: "]))
    == ["notice {link}"]
}

test "a paging prompt on an open notice's line is answered after a question" {
  expect events_from(answered(false, "[confirm]", "y"), says(["\r\n{link}y{more}", "{erase}y\r\n"]))
    == ["notice {link}…", "keys ' '", "notice ", "reply y"]
}

test "an open notice inside an answer's echo isn't taken for a quoted one" {
  var session = running(false, ["{dest} "], quoting)
  _ = answers(edit session, "backup")
  expect hears(edit session, "bac\r\n{link}kup\r\n{hog}\r\nsw1#")
    == ["notice {link}", "reply {hog}", "ready sw1#"]
}

test "in any output, in chunks of any size, each answer needs a question of its own" (
  turns: List<(List<Bit>, Bool)>,
) {
  var session = running(each(true, false), [], each(SendOptions {}, quoting)), unanswered = 0
  for (bits, is_answered) in turns {
    log = hears(edit session, bits.map(bit => bit.text).join(""))
    told = log.count(entry => entry.contains("question"))
    expect told <= 1 and hears(edit session, "") == []
    if told == 1 {
      expect session.question() is not none and not session.is_ready()
    }

    unanswered += told
    if session.is_ready() { return }
    if is_answered and session.question() is not none {
      expect unanswered > 0
        and answers(edit session, "x").count(entry => entry.starts_with("keys")) == 1
      expect answers(edit session, "x") fails :no_question
      unanswered = 0
    }
  }
}

test "a stopped reply's next paging prompt gets q, and its lines still come" {
  var session = sent_vlan(ready_session())
  expect hears(edit session, first_page) == ["echo show vlan", "reply 10 storage", "keys ' '"]
  expect hears(edit session, "{erase}20 backup\r\n") == ["reply 20 backup"]
  session.stop()
  expect hears(edit session, "") == []
  expect hears(edit session, "30 lab\r\n{more}") == ["reply 30 lab", "keys 'q'"]
  expect hears(edit session, "{erase}sw1#") == ["ready sw1#"]
}

test "a reply may be stopped twice before its echo, and the next one isn't stopped" {
  var session = sent_vlan(ready_session())
  session.stop()
  session.stop()
  expect hears(edit session, first_page) == ["echo show vlan", "reply 10 storage", "keys 'q'"]
  expect hears(edit session, "{erase}sw1#") == ["ready sw1#"]
  session = sent_vlan(session)
  expect hears(edit session, first_page) == ["echo show vlan", "reply 10 storage", "keys ' '"]
}

test "a stopped reply with no paging prompt runs to its end" {
  steps =
    says(["show vlan\r\n10 storage\r\n"]) + [Step.stops] + says(["{link}\r\n20 backup\r\nsw1#"])
  expect events_from(sent_vlan(ready_session()), steps)
    == ["echo show vlan", "reply 10 storage", "notice {link}", "reply 20 backup", "ready sw1#"]
}

test "a stop is refused while no command is running, says why, and changes nothing" {
  var session = new_session()
  expect session.stop() fails :no_command
  expect hears(edit session, "sw1#") == ["ready sw1#"]
  expect session.stop() fails :no_command
  session = sent_vlan(session)
  expect hears(edit session, first_page) == ["echo show vlan", "reply 10 storage", "keys ' '"]
  expect "{StopError.no_command}" == "no command is running"
}

test "a login can't be stopped" {
  var session = new_session()
  expect hears(edit session, "Username: ") == ["question Username:"]
  expect session.stop() fails :no_command
  _ = answers(edit session, "ops")
  expect session.stop() fails :no_command
  expect hears(edit session, "ops\r\nWelcome\r\n{more}") == ["other Welcome", "keys ' '"]
}

test "a stop leaves a question waiting, and lasts through it" {
  var session = ready_session()
  session.send("show tech", _ => {})
  expect hears(edit session, "show tech\r\nContinue? [confirm]")
    == ["echo show tech", "key question Continue? [confirm]"]
  session.stop()
  expect hears(edit session, "") == []
  expect session.question().map(describe_question) == "key question Continue? [confirm]"
  expect answers(edit session, "y") == ["keys 'y'"]
  expect hears(edit session, "y\r\nuptime 3 days\r\n{more}") == ["reply uptime 3 days", "keys 'q'"]
  expect hears(edit session, "{erase}sw1#") == ["ready sw1#"]
}

test "a paging prompt that's joined onto an open notice gets q, if the stop came before the pause" {
  page = Step.prints("show vlan\r\n10 storage\r\n{link}{more}")
  var session = sent_vlan(ready_session(closes_notices: false))
  steps: List<Step> = if each(true, false) { [:stops, page] } else { [page, :stops] }
  expect events_from(session, steps + [:pauses])
    == ["echo show vlan", "reply 10 storage", "notice {link}…", "keys 'q'"]
  _ = play(edit session, steps + [:pauses], 3)
  expect hears(edit session, "{erase}sw1#") == ["notice ", "ready sw1#"]
}

test "a dialect can have another stop key, which each page gets if the console goes on" {
  var session = Session(Dialect(stop_key: 3), closes_notices: each(true, false))
  _ = hears(edit session, "sw1#")
  session = sent_vlan(session)
  session.stop()
  expect hears(edit session, first_page) == ["echo show vlan", "reply 10 storage", "keys '\u{3}'"]
  expect hears(edit session, "{erase}20 backup\r\n{more}") == ["reply 20 backup", "keys '\u{3}'"]
  expect hears(edit session, "{erase}sw1#") == ["ready sw1#"]
}

test "any byte but a space can be the stop key" {
  byte = u8(each(0..256))
  expect (StopKey.of(byte) is none) == (byte == ' ')
  stop_key = StopKey.of(byte) else return
  var session = Session(Dialect(notices: [], questions: [], key_questions: [], stop_key: stop_key))
  _ = play(edit session, says(["sw1#"]) + [Step.sends("show vlan"), :stops], 100)
  var typed = List<u8>()
  session.feed(first_page, event => if event is :keys(keys) { typed.extend(keys) })
  expect typed == [byte]
}

test "a stop gives no second key for a paging prompt, even when that's redrawn" {
  var session = sent_vlan(ready_session())
  if each(true, false) { session.stop() }
  _ = hears(edit session, first_page)
  session.stop()
  expect hears(edit session, "") == []
  expect hears(edit session, "{each("", erase[..])}\r\n{link}\r\n{more}") == ["notice {link}"]
  expect hears(edit session, "{erase}20 backup\r\n{more}") == ["reply 20 backup", "keys 'q'"]
}

test "a redraw after a space and two notices looks like another page, and gets a spare q" {
  var session = running(true, ["a\r\n{more}"], each(SendOptions {}, quoting))
  session.stop()
  expect hears(edit session, "{erase}{link}\r\n{link}\r\n{more}").last() == "keys 'q'"
  expect hears(edit session, "{erase}sw1#q") == [] and session.unfinished_line() == "sw1#q"
}

test "a stop ends with its command, however that ends" {
  closes_notices = each(true, false)
  var session = sent_vlan(ready_session(closes_notices: closes_notices))
  session.stop()
  echoed = each("show vlan", "shzw vlan")

  // A console that closes its notices has to redraw the prompt for a missed echo to be reported.
  needs_redraw = closes_notices and echoed != "show vlan"
  notice = each("", "\r\n{link}\r\n{if needs_redraw { "sw1#" } else { "" }}")
  log = hears(edit session, "{echoed}\r\n10 storage\r\n{more}{erase}sw1#{notice}")
  expect log.filter(entry => entry.starts_with("keys")) == ["keys 'q'"] and session.is_ready()
  expect session.stop() fails :no_command
  expect events_from(session, says(["\r\nx\r\n{more}"])).last() == "keys ' '"
  expect events_from(sent_vlan(session), says([first_page])).last() == "keys ' '"
}

// Says whether an event may be a line of a notice, which may be quoted, or a blank one before it.
fn may_be_notice(entry: Str) -> Bool {
  entry == "reply "
    or ["notice", "reply %LINK-3-UPDOWN:", "reply {traceback}"].any(
      start => entry.starts_with(start)
    )
}

test "in any output, a stop turns each space until ready into q, or into no key at a redraw" (
  turns: List<(List<Bit>, Bool)>,
) {
  var plain = running(each(true, false), [], each(SendOptions {}, quoting))
  var session = copy plain, is_stopped = false, has_text = true, is_mid_line = false
  for (bits, stops) in turns {
    if plain.is_ready() {
      expect session.stop() fails :no_command
      _ = play(edit plain, [:sends("copy"), :prints("copy\r\n")], 3)
      _ = play(edit session, [:sends("copy"), :prints("copy\r\n")], 3)
    }

    if stops {
      session.stop()
      is_stopped = true
    }

    steps = says([bits.map(bit => bit.text).join("")])
    log = play(edit session, steps, 3)
    var due = List<Text>()
    for entry in play(edit plain, steps, 10_000) {
      if entry.starts_with("ready") { is_stopped = false }
      if entry != "keys ' '" {
        due.push(entry)
        if not is_mid_line and not may_be_notice(entry) { has_text = true }
        is_mid_line = entry.ends_with("…")
      } else if not is_stopped {
        due.push(entry)
        has_text = false
      } else if has_text or not plain.closes_notices or log.get(due.size) == "keys 'q'" {
        // After nothing but closed notices there may be no key. A test below says just when.
        due.push("keys 'q'")
        has_text = false
      }
    }

    expect log == due
    if plain.question() is not none and bits.size % 2 == 0 {
      expect answers(edit session, " ") == answers(edit plain, " ")
    }
  }
}

test "the standard notices leave room for a dialect's own" {
  own = ["a".repeat(64), "b".repeat(64), "c".repeat(19), "d".repeat(9)]
  session = Session(Dialect(notices: standard_notices + own))
  expect events_from(session, says(["{own.join("\r\n")}\r\n"])) == own.map(line => "notice {line}")
}

fn keys_in(log: [Text]) -> List<Text> { log.filter(entry => entry.starts_with("keys")) }

test "a stopped log gets one q, however its paging prompt is redrawn" {
  (quotes_notices, kind) = each((true, "reply"), (false, "notice"))
  entry = "{kind} {link}"
  var session = ready_session()
  session.send("show logging", _ => {}, SendOptions { quotes_notices })
  session.stop()
  expect hears(edit session, "show logging\r\n{link}\r\n{more}")
    == ["echo show logging", entry, "keys 'q'"]
  expect hears(edit session, "\r\n{link}\r\n{more}") == [entry]
  expect hears(edit session, "{erase}{link}\r\n{link}\r\n{more}") == [entry, entry]
  expect hears(edit session, "{erase}sw1#") == ["ready sw1#"]
}

test "a log that's stopped after its space gets q at its next page, and not at a redraw" {
  var session = ready_session()
  session.send("show logging", _ => {}, quoting)
  expect hears(edit session, "show logging\r\n{link}\r\n{more}")
    == ["echo show logging", "reply {link}", "keys ' '"]
  session.stop()
  expect hears(edit session, "\r\n{link}\r\n{more}") == ["reply {link}"]
  expect hears(edit session, "{erase}{link}\r\n{link}\r\n{more}")
    == ["reply {link}", "reply {link}", "keys 'q'"]
  expect hears(edit session, "{erase}sw1#") == ["ready sw1#"]
}

// What a console that closes its notices may print between two paging prompts.
table Item | text: Text                              | is_notice: Bool {
  line     | "a\r\n"                                 | false
  blanks   | "\r\n\r\na\r\n"                         | false
  stack    | "{erase}{traceback}\r\n"                | false
  notice   | "{link}\r\n"                            | true
  broken   | "\r\n{link}\r\n"                        | true
  untagged | "{debug}\r\n"                           | true
  long     | "{link.pad_end(1100, '.')}\r\n"         | true
  several  | "{hog}\r\n{process}\r\n{traceback}\r\n" | true
}

data Stretch { is_erased: Bool, items: List<Item> } where items.size <= 3

type Stretches = List<Stretch> where it.size <= 6

test "a stopped reply gets a key for each paging prompt, but not for what may be a redraw" (
  stretches: Stretches,
) {
  options = each(SendOptions {}, quoting)
  var session = running(true, ["a\r\n{more}"], options), plain = copy session
  var has_stop_key = false, is_stopped = false, is_drawn_over = false
  stop_at = each(0..3)
  stops_late = each(false, true)
  for at, stretch in stretches {
    var steps = says([if stretch.is_erased { erase[..] } else { "\r\n" }])
    steps.append(says(stretch.items.map(item => item.text[..])))
    unstopped = play(edit plain, steps + says([more]), 100)
    if at == stop_at {
      steps.insert(if stops_late { steps.size } else { 0 }, :stops)
      is_stopped = true
    }

    // A line break counts as a blank line if its paging prompt was drawn straight after an erasure.
    has_blank =
      is_drawn_over and not stretch.is_erased and stretch.items.first() is none | some(:broken)
    is_drawn_over = stretch.is_erased and stretch.items.is_empty()
    has_text = has_blank or stretch.items.any(item => not item.is_notice)
    if has_text { has_stop_key = false }
    is_redraw = not has_text and (stretch.items.size <= 1 or has_stop_key)
    var due = copy unstopped
    if is_stopped and due.last() == "keys ' '" {
      _ = due.pop()
      if not is_redraw { due.push("keys 'q'") }
    }

    expect events_from(session, steps + says([more])) == due
    _ = play(edit session, steps + says([more]), 100)
    if has_text { expect keys_in(due).size == 1 }
    if due.has("keys 'q'") { has_stop_key = true }
  }
}

test "in any output, a closed console gets no two stop keys with only notices between" (
  bits: List<(Bit, Bool)>,
) {
  var session = running(true, [], each(SendOptions {}, quoting)), has_stop_key = false
  session.stop()
  steps = bits.flat_map(((bit, pauses)) => says([bit.text]).first_items(1 + Int(pauses)).list())
  for entry in whole_lines(play(edit session, steps, 100)) {
    if entry == "keys 'q'" {
      expect not has_stop_key
      has_stop_key = true
    } else if not entry.starts_with("notice") and not entry.starts_with("reply %LINK-3-UPDOWN:") {
      has_stop_key = false
    }
  }
}

test "a notice that joins an answer's echo costs no later line of the reply" {
  var session = ready_session()
  session.send("copy tftp: flash:", _ => {})
  expect hears(edit session, "copy tftp: flash:\r\nRemote host []? ")
    == ["echo copy tftp: flash:", "question Remote host []?"]
  _ = answers(edit session, "10.1.1.1")
  output = "10.1.1.1000123: {link}\r\n\r\nLoading\r\n*****\r\n1\r\nDone\r\nsw1#"
  expect hears(edit session, output).join(", ")
    == "notice 000123: {link}, reply Loading, reply *****, reply 1, reply Done, ready sw1#"
}

test "a password that's asked for again after a line of text is told, whatever notices came" {
  (start, kind) = each((running(false, []), "reply"), (new_session(closes_notices: false), "other"))
  var session = start
  expect hears(edit session, "Password: ") == ["question Password:"]
  _ = answers(edit session, "n0tagain")
  expect hears(edit session, "\r\n{link}\r\n% Bad password\r\n{link}\r\nPassword: ").join(", ")
    == "notice {link.trim_suffix("n")}, {kind} % Bad password, notice {link}, question Password:"
}

// What may come after the answer "n1": its echo, notices, and lines that look like either.
table After | text: Text {
  letter    | "n"
  digit     | "1"
  star      | "*"
  broken    | "\r\n"
  letters   | "n1\r\n"
  digits    | "1\r\n"
  stars     | "**\r\n"
  word      | "ok\r\n"
  question  | "Password: "
  notice    | "{link}\r\n"
  numbered  | "000123: {link}\r\n"
}

type Afters = List<After> where it.size <= 5

fn says_each(afters: [After]) -> List<Step> { says(afters.map(after => after.text[..])) }

test "once a reply has gone on after an answer, its rest is as if there had been none" (
  before: Afters,
  rest: Afters,
) {
  (closes_notices, options) = (each(true, false), each(SendOptions {}, quoting))
  var session = running(closes_notices, ["a\r\nPassword: "], options)
  _ = answers(edit session, "n1")
  _ = play(edit session, says_each(before) + says(["\r\n"]), 100)

  // Two blank lines make sure of one, since the first may be Enter.
  (line, next) = each(("ok\r\n", ""), ("\r\n\r\n", each("1\r\n", "**\r\n")))
  expect hears(edit session, line + next).last()
    == "reply {if next == "" { "ok" } else { next.trim() }}"
  steps = says_each(rest) + says(["\r\nsw1#"])
  expect events_from(session, steps)
    == events_from(running(closes_notices, ["ok\r\n"], options), steps)
}

test "after a login's answer and other text, only the rest of the answer's letters are hidden" {
  var session = new_session(closes_notices: each(true, false))
  _ = hears(edit session, "Password: ")
  _ = answers(edit session, "s3cret")
  (between, log) = each(("fan 2 is slow", "other fan 2 is slow, "), ("", ""))
  expect hears(edit session, "s3c\r\n{between}\r\n***\r\nret\r\nsw1>").join(", ")
    == "{log}other ***, ready sw1>"
}
