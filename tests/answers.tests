// Answering a question, and keeping the answer's echo out of every event.

import switch_console { AnswerError, SendOptions, Session }
import ./helpers {
  Bit, Step, answers, config, debug, dest, erase, events, events_from, hears, hog, keys_for, link,
  more, new_session, play, quoting, ready_session, running, says, stamps, traceback, whole_lines,
}

// Returns a session that has just answered the question, which has any space that it needs.
fn answered(closes_notices: Bool, question: Str, answer: Str) -> Session {
  var session = running(closes_notices, [question])
  _ = answers(edit session, answer)
  session
}

test "a copy's two questions are answered, and left out of its reply" {
  var session = ready_session()
  session.send("copy run tftp:", _ => {})
  expect hears(edit session, "copy run tftp:\r\nAddress or name of remote host []? ")
    == ["echo copy run tftp:", "question Address or name of remote host []?"]
  expect hears(edit session, "") == []
  expect keys_for(edit session, "show") fails :not_ready
  expect answers(edit session, "10.0.0.9") == ["keys '10.0.0.9\r'"]
  expect answers(edit session, "10.0.0.9") fails :no_question
  expect hears(edit session, "10.0.0.9\r\n{dest} ") == ["question {dest}"]
  expect answers(edit session, "") == ["keys '\r'"]
  expect hears(edit session, "\r\n!!\r\n1204 bytes copied\r\nsw1#")
    == ["reply !!", "reply 1204 bytes copied", "ready sw1#"]
}

test "a login's password is in no event, nor in the unfinished line" {
  var session = new_session()
  expect hears(edit session, "User Access Verification\r\n\r\nUsername: ")
    == ["other User Access Verification", "question Username:"]
  expect answers(edit session, "ops") == ["keys 'ops\r'"]
  expect hears(edit session, "ops\r\nPassword: ") == ["question Password:"]
  expect answers(edit session, " s3cret") == ["keys ' s3cret\r'"]
  expect hears(edit session, " s3c") == [] and session.unfinished_line() == ""
  expect hears(edit session, "ret\r\nsw1>") == ["ready sw1>"]
}

test "a one-key question takes one key, and what follows its echo is in the reply" {
  var session = ready_session()
  session.send("write erase", _ => {})
  expect hears(edit session, "write erase\r\nContinue? [confirm]")
    == ["echo write erase", "key question Continue? [confirm]"]
  expect answers(edit session, "yes") fails :not_one_key
  expect session.question() is not none
  (key, keys, shown) = each(("y", "y", "y"), ("y", "y", "*"), ("y", "y", ""), ("", "\r", ""))
  expect answers(edit session, key) == ["keys '{keys}'"]
  expect hears(edit session, "{shown}{each("", "\r\n")}[OK]\r\nsw1#")
    == ["reply [OK]", "ready sw1#"]
}

test "questions may follow one another on a line, after each key's echo" {
  var session = answered(each(true, false), "Delete a? [confirm]", "y")
  notice = each("", "\r\n{link}\r\n{each("", "Delete a? [confirm]y")}Delete b? [confirm]")
  log = hears(edit session, "yDelete b? [confirm]{notice}") + hears(edit session, "")
  expect log.filter(entry => entry != "notice {link}") == ["key question Delete b? [confirm]"]
  expect session.unfinished_line() == "Delete b? [confirm]"
  if each(true, false) {
    expect hears(edit session, " no\r\n").last() == "reply Delete b? [confirm] no"
  } else {
    _ = answers(edit session, "n")
    expect hears(edit session, "nPassword: ") == ["question Password:"]
    _ = answers(edit session, "secret")
    expect hears(edit session, "secret\r\nsw1#") == ["ready sw1#"]
  }
}

test "a refused answer says why, and changes nothing" {
  var idle = ready_session(), session = running(true, ["{dest} "])
  expect answers(edit idle, "x") fails :no_question
  expect answers(edit session, each("a\rb", "a\n", "\t", "\u{7f}")) fails AnswerError.control_byte
  expect answers(edit session, " ".repeat(257)) fails AnswerError.too_long
  expect answers(edit session, " ".repeat(256)) == ["keys '{" ".repeat(256)}\r'"]
}

test "an answer is refused once the console has gone on" {
  var session = running(true, [" description wait for [confirm]", each(" first", " first\r\n")])
  expect answers(edit session, "y") fails :no_question
}

test "a question that the dialect doesn't know can still be read after an answer" {
  var session = running(true, ["Password: "])
  _ = answers(edit session, "Secret")
  expect hears(edit session, "\r\nSure? ") == [] and session.unfinished_line() == "Sure? "
}

test "a reply's blank lines are kept around a question, unless they start it" {
  (before, log) = each(("", "reply b"), ("a\r\n", "reply a, reply , reply , reply b"))
  steps = says(["{before}\r\n{dest} "]) + [Step.answers("x")] + says(["x\r\n\r\nb\r\n"])
  expect events_from(running(each(true, false), []), steps)
      .filter(entry => entry.starts_with("reply"))
      .join(", ")
    == log
}

test "paging goes on after a question" {
  var session = running(each(true, false), ["a\r\n{more}", "{erase}{dest} "])
  _ = answers(edit session, "x")
  expect hears(edit session, "{each("x", "")}\r\n{more}{erase}b\r\n{more}")
    == ["keys ' '", "reply b", "keys ' '"]
}

test "a command's options last through its questions" {
  var session =
    running(true, ["Password: "], SendOptions { may_rename: true, quotes_notices: true })
  _ = answers(edit session, "x")
  expect hears(edit session, "x\r\n{link}\r\nsw2>") == ["reply {link}", "ready sw2>"]
}

test "in any output, in chunks of any size, each answer needs a question of its own" (
  turns: List<(List<Bit>, Bool)>,
) {
  var session = running(each(true, false), [], each(SendOptions {}, quoting)), unanswered = 0
  for (bits, is_answered) in turns {
    log = hears(edit session, bits.map(bit => bit.text).join(""))
    told = log.count(entry => entry.contains("question"))
    expect told <= 1 and hears(edit session, "") == []
    if told == 1 {
      expect session.question() is not none and not session.is_ready()
    }

    unanswered += told
    if session.is_ready() { return }
    if is_answered and session.question() is not none {
      expect unanswered > 0
        and answers(edit session, "x").count(entry => entry.starts_with("keys")) == 1
      expect answers(edit session, "x") fails :no_question
      unanswered = 0
    }
  }
}

// What's hidden.

test "an answer's echo is never a prompt or a question, and may overfill its line" {
  question = each("login:", "]: ".pad_start(256, 'x')[..])
  answer = each("root#", "[x]:", "secret".pad_end(256, 't')[..])
  shown = each(copy answer, "*".repeat(answer.size), "", "?".repeat(600))
  var session = new_session()
  _ = hears(edit session, question)
  _ = answers(edit session, answer)
  for chunk in shown.bytes.chunks(each(1, 256)) {
    expect play(edit session, says([chunk.utf8_lossy()]), 256) == []
    expect session.unfinished_line() == ""
  }

  expect hears(edit session, "\r\nsw1>") == ["ready sw1>"]
}

test "the text after one key's echo is never a prompt" {
  var session = running(true, ["[confirm]"])
  _ = answers(edit session, "y")
  expect hears(edit session, "{each("y", "")}sw1#") == [] and session.unfinished_line() == "sw1#"
  expect hears(edit session, "\r\n{link}\r\n") == ["reply sw1#", "notice {link}"]
}

test "an echo goes on past a wrap, a return or a scroll, but not past a line of the reply" {
  (between, log) = each(
    ("\r\nfan 2 is slow\r\n", "reply fan 2 is slow, reply kup, "),
    ("\r\n\r\n", ""),
    ("\r\n", ""),
    ("\r{dest} bac", ""),
    ("\u{8}\u{8}\u{8}$ac\r\n{link}\r\n", "notice {link}, "),
  )

  session = answered(true, "{dest} ", "backup")
  expect events_from(session, says(["bac{between}kup\r\nsw1#"])).join(", ") == "{log}ready sw1#"
}

// A closed notice near an answer.

test "a notice may come before an answer, and in its echo" {
  var session = ready_session()
  session.send("copy run flash:", _ => {})
  expect hears(edit session, "copy run flash:\r\n{dest} ")
    == ["echo copy run flash:", "question {dest}"]
  expect hears(edit session, "\r\n{link}\r\n{dest} ") == ["notice {link}"]
  _ = answers(edit session, "backup")
  expect hears(edit session, "bac\r\n{link}\r\n{each("{dest} backup", "kup")}\r\n[OK]\r\nsw1#")
    == ["notice {link}", "reply [OK]", "ready sw1#"]
}

test "two notices may interrupt an answer's echo at any bytes" {
  answer = each(" s3c", "ab#", "[a]:", "")
  shown = each(copy answer, "*".repeat(answer.size), "")
  first = each(0..=shown.size)
  second = each(first..=shown.size)
  (own_break, redraws) = (each("", "\r\n"), each(true, false))
  var output = copy shown[..first]
  for (from, to) in [(first, second), (second, shown.size)] {
    redraw = if redraws { "Password: {shown[..from]}" } else { "" }
    output += "{own_break}{hog}\r\n{traceback}\r\n{redraw}{shown[from..to]}"
  }

  expect events_from(answered(true, "Password: ", answer), says([output, "\r\nok\r\nsw1#"]))
    == ["notice {hog}", "notice {traceback}"].repeat(2) + ["reply ok", "ready sw1#"]
}

test "a debug line may interrupt a password's echo, on either kind of console" {
  (closes_notices, rest) = each((true, "\r\nPassword: s3cret"), (false, "ret"))
  var session = ready_session(closes_notices: closes_notices)
  session.send("enable", _ => {})
  expect hears(edit session, "enable\r\nPassword: ") == ["echo enable", "question Password:"]
  expect answers(edit session, "s3cret") == ["keys 's3cret\r'"]
  expect hears(edit session, "s3c\r\n{debug}{rest}\r\n[OK]\r\nsw1#")
    == ["notice {debug}", "reply [OK]", "ready sw1#"]
}

test "a pause at any byte of an interrupted echo shows none of it" {
  output = "Q#{each("", "\r\n")}{each(stamps)}{link}\r\n{each("", "login:Q#")}Q#{link}\r\n[Q]:"
  var session = new_session(), log = List<Text>()
  _ = hears(edit session, "login:")
  _ = answers(edit session, "Q#Q#[Q]:")
  for byte in output.chars {
    log.append(play(edit session, says(["{byte}"]), 1))
    expect not session.unfinished_line().has('Q')
  }

  expect log.size == 2 and log.all(entry => entry.starts_with("notice") and not entry.has('Q'))
  expect hears(edit session, "\r\nsw1>") == ["ready sw1>"]
}

test "a notice that follows Enter costs no line of the reply" {
  shown = each("backup", "******", "")
  line = each("[OK]", "backup done", "*".repeat(20)[..])
  expect events_from(answered(true, dest, "backup"), says(["{shown}\r\n{link}\r\n{line}\r\nsw1#"]))
    == ["notice {link}", "reply {line}", "ready sw1#"]
}

test "a notice is taken out of any other kind of echo" {
  expect events_from(answered(true, dest, "backup"), says(["BACKUP{link}\r\n{dest}BACKUP\r\nsw1#"]))
    == ["notice {link}", "ready sw1#"]
}

test "a notice may come before or after one key's echo" {
  output = each(
    "\r\n{link}\r\n{each("", "[confirm]")}y{each("", "\r\n")}[OK]",
    "{link}\r\ny[OK]",
    "y{each("", "\r\n")}{link}\r\n{each("", "[confirm]y")}[OK]",
  )

  expect events_from(answered(true, "[confirm]", "y"), says(["{output}\r\nsw1#"]))
    == ["notice {link}", "reply [OK]", "ready sw1#"]
}

test "a prompt isn't taken for a key that was never echoed" {
  expect events_from(answered(true, "[confirm]", "s"), says(["\r\n{link}\r\nsw1#\r\n{link}\r\n"]))
    == ["notice {link}", "ready sw1#", "notice {link}"]
}

test "quoted notices around a question are in the reply, but not one inside the echo" {
  var session = running(true, ["{dest} \r\n{hog}\r\n{dest} "], quoting)
  expect answers(edit session, "backup") == ["reply {hog}", "keys 'backup\r'"]
  expect hears(edit session, "bac\r\n{link}\r\nkup\r\n{hog}\r\n{traceback}\r\nsw1#")
    == ["notice {link}", "reply {hog}", "reply {traceback}", "ready sw1#"]
}

test "a question may be answered at any byte of a notice, which loses none of it" {
  closes_notices = each(true, false)
  (question, answer, keys) = each(("[confirm]", "y", "y"), ("Password:", "y#", "y#\r"))
  output = "{each("", "\r\n")}{config}{if closes_notices { "\r\n" } else { "" }}"
  at = each(0..=output.size)
  steps = says([question, output[..at]]) + [Step.answers(answer)]
  session = each(running(closes_notices, []), new_session(closes_notices))
  log = events_from(session, steps + says([output[at..], answer, "\r\nsw1#"]))
  expect whole_lines(log[1..].filter(entry => entry != "keys '{keys}'"))
    == ["notice {config}", "ready sw1#"]
}

// An open notice near an answer.

test "one key's echo is taken off an open notice, and what follows it is in the reply" {
  (key, after) = (each("y", "n"), each("", "[OK]"))
  notice = link.pad_end(each(0, 300, 511, 512, 700), '.')
  asks = says(["clear counters\r\nClear all counters [confirm]\r\n{notice}"])
  steps =
    [Step.sends("clear counters")] + asks + [Step.answers(key)] + says(["{key}{after}\r\nsw1#"])
  log = events(steps, closes_notices: false)
  expect log.filter(entry => not entry.starts_with("notice"))
    == ["echo clear counters", "key question Clear all counters [confirm]", "keys '{key}'"]
      + after.lines().map(line => "reply {line}")
      + ["ready sw1#"]
  expect whole_lines(log.filter(entry => entry.starts_with("notice"))) == ["notice {notice}"]
}

test "a byte that could be one key's echo or an open notice's next is taken for the echo" {
  steps = says(["[confirm]\r\n{link} b"]) + [Step.answers("y")] + says(["y ops\r\nsw1#"])
  expect events_from(running(false, []), steps)[1..]
    == ["keys 'y'", "notice {link} b", "reply  ops", "ready sw1#"]
}

test "two open notices may interrupt an answer's echo at any bytes, and a pause shows none of it" {
  shown = each(" Q#Q", "****", "")
  first = each(0..=shown.size)
  second = each(first..=shown.size)
  var session = each(running(false, []), new_session(closes_notices: false)), log = List<Text>()
  _ = hears(edit session, "Password: ")
  _ = answers(edit session, " Q#Q")
  output =
    "{shown[..first]}\r\n{link}{shown[first..second]}\r\n{hog}\r\n{traceback}{shown[second..]}"
  for byte in "{output}\r\nsw1#".chars {
    log.append(play(edit session, says(["{byte}"]), 1))
    expect not session.unfinished_line().has('Q') and not session.unfinished_line().has('*')
  }

  expect log == ["notice {link}", "notice {hog}", "notice {traceback}", "ready sw1#"]
}

test "an open notice that came before the answer keeps letters that could be the answer's" {
  session = answered(false, "Password: \r\n{link}", "nimda")
  expect events_from(session, says(["{each("", "nimda")}\r\nsw1#"]))
    == ["notice {link}", "ready sw1#"]
}

test "letters that could be a later open notice's or the answer's go to the answer" {
  expect events_from(answered(false, "Password: ", "nimda"), says(["\r\n{link}\r\n{hog}nimda\r\n"]))
    == ["notice {link.trim_suffix("n")}", "notice {hog}n"]
}

test "a paging prompt on an open notice's line is answered after a question" {
  expect events_from(answered(false, "[confirm]", "y"), says(["\r\n{link}y{more}", "{erase}y\r\n"]))
    == ["notice {link}…", "keys ' '", "notice ", "reply y"]
}

test "an open notice inside an answer's echo isn't taken for a quoted one" {
  var session = running(false, ["{dest} "], quoting)
  _ = answers(edit session, "backup")
  expect hears(edit session, "bac\r\n{link}kup\r\n{hog}\r\nsw1#")
    == ["notice {link}", "reply {hog}", "ready sw1#"]
}

// A question that's redrawn, or asked again.

test "a question after a wrong password is new, but after only a notice it's a redraw" {
  var session = ready_session("sw1>")
  session.send("enable", _ => {})
  expect hears(edit session, "enable\r\nPassword: ") == ["echo enable", "question Password:"]
  _ = answers(edit session, "bad")
  expect hears(edit session, "***\r\nPassword: ") == ["question Password:"]
  _ = answers(edit session, "good")
  expect hears(edit session, "\r\n{link}\r\nPassword: ") == ["notice {link}"]
  expect answers(edit session, "good") fails :no_question
  expect hears(edit session, "\r\nsw1#") == ["ready sw1#"]
}

test "a password that's never echoed may be asked for three times" {
  var session = ready_session()
  session.send("enable", _ => {})
  expect hears(edit session, "enable\r\nPassword: ") == ["echo enable", "question Password:"]
  for password in ["a", "b"] {
    expect answers(edit session, password) == ["keys '{password}\r'"]
    expect hears(edit session, "\r\nPassword: ") == ["question Password:"]
  }

  expect answers(edit session, "c") == ["keys 'c\r'"]
  expect hears(edit session, "\r\n% Bad secrets\r\n\r\nsw1#")
    == ["reply % Bad secrets", "reply ", "ready sw1#"]
}

test "a question that follows a whole echo and a notice is new, and a slow redraw stays hidden" {
  shown = each("bad", "***")
  var session = answered(true, "Password: ", "bad")
  notice = each("", "\r\n{link}\r\n")
  log = hears(edit session, "{shown}\r\n{link}\r\nPassword: {notice}")
  expect log.filter(entry => entry != "notice {link}") == ["question Password:"]
  expect session.question() is not none
  redraw = if notice.is_empty() { "" } else { "Password: " }
  expect hears(edit session, "{redraw}{shown}") == [] and session.question() is none
  expect not session.unfinished_line().contains(shown)
  expect not hears(edit session, "\r\nsw1#").any(entry => entry.contains(shown))
}

test "a redrawn answer that looks like a notice isn't the question asked again" {
  output = "%A-1-B:\r\n{link}\r\nPassword: %A-1-B:\r\n{link}\r\n"
  expect events_from(answered(true, "Password: ", "%A-1-B:"), says([output]))
    == ["notice {link}", "notice {link}"]
}

test "a redraw without the stars isn't in the reply" {
  expect events_from(
    answered(true, "Password: ", "bad"),
    says(["***\r\n{link}\r\nPassword: \r\nsw1#"]),
  ) == ["notice {link}", "ready sw1#"]
}

test "a question after an open notice is a redraw only if that came after the answer" {
  expect events_from(answered(false, "Password: \r\n{link}", "bad"), says(["\r\nPassword: "]))
    == ["notice {link}", "question Password:"]
  expect events_from(answered(false, "Password: ", "bad"), says(["\r\n{link}\r\nPassword: "]))
    == ["notice {link}"]
}

test "a password that's asked for again after a line of text is told, whatever notices came" {
  (start, kind) = each((running(false, []), "reply"), (new_session(closes_notices: false), "other"))
  var session = start
  expect hears(edit session, "Password: ") == ["question Password:"]
  _ = answers(edit session, "n0tagain")
  expect hears(edit session, "\r\n{link}\r\n% Bad password\r\n{link}\r\nPassword: ").join(", ")
    == "notice {link.trim_suffix("n")}, {kind} % Bad password, notice {link}, question Password:"
}

// When an answer ends.

test "a notice that joins an answer's echo costs no later line of the reply" {
  var session = ready_session()
  session.send("copy tftp: flash:", _ => {})
  expect hears(edit session, "copy tftp: flash:\r\nRemote host []? ")
    == ["echo copy tftp: flash:", "question Remote host []?"]
  _ = answers(edit session, "10.1.1.1")
  output = "10.1.1.1000123: {link}\r\n\r\nLoading\r\n*****\r\n1\r\nDone\r\nsw1#"
  expect hears(edit session, output).join(", ")
    == "notice 000123: {link}, reply Loading, reply *****, reply 1, reply Done, ready sw1#"
}

test "a blank line that came before the answer doesn't end it" {
  var session = running(each(true, false), ["a\r\nPassword: ", "\r\n\r\n"])
  _ = answers(edit session, "s3cret")
  expect hears(edit session, "s3cret\r\nsw1#") == ["reply ", "ready sw1#"]
}

test "a slow redraw stays hidden after a question that seemed new, and a blank line" {
  var session = running(true, ["a\r\nPassword: "])
  _ = answers(edit session, "bad")
  expect hears(edit session, "bad\r\n{link}\r\nPassword: \r\n\r\nPassword: bad\r\nsw1#")
    == ["notice {link}", "reply ", "ready sw1#"]
}

// What may come after the answer "n1": its echo, notices, and lines that look like either.
table After | text: Text {
  letter    | "n"
  digit     | "1"
  star      | "*"
  broken    | "\r\n"
  letters   | "n1\r\n"
  digits    | "1\r\n"
  stars     | "**\r\n"
  word      | "ok\r\n"
  question  | "Password: "
  notice    | "{link}\r\n"
  numbered  | "000123: {link}\r\n"
}

type Afters = List<After> where it.size <= 5

fn says_each(afters: [After]) -> List<Step> { says(afters.map(after => after.text[..])) }

test "once a reply has gone on after an answer, its rest is as if there had been none" (
  before: Afters,
  rest: Afters,
) {
  (closes_notices, options) = (each(true, false), each(SendOptions {}, quoting))
  var session = running(closes_notices, ["a\r\nPassword: "], options)
  _ = answers(edit session, "n1")
  _ = play(edit session, says_each(before) + says(["\r\n"]), 100)

  // Two blank lines make sure of one, since the first may be Enter.
  (line, next) = each(("ok\r\n", ""), ("\r\n\r\n", each("1\r\n", "**\r\n")))
  expect hears(edit session, line + next).last()
    == "reply {if next == "" { "ok" } else { next.trim() }}"
  steps = says_each(rest) + says(["\r\nsw1#"])
  expect events_from(session, steps)
    == events_from(running(closes_notices, ["ok\r\n"], options), steps)
}

test "after a login's answer and other text, only the rest of the answer's letters are hidden" {
  var session = new_session(closes_notices: each(true, false))
  _ = hears(edit session, "Password: ")
  _ = answers(edit session, "s3cret")
  (between, log) = each(("fan 2 is slow", "other fan 2 is slow, "), ("", ""))
  expect hears(edit session, "s3c\r\n{between}\r\n***\r\nret\r\nsw1>").join(", ")
    == "{log}other ***, ready sw1>"
}
