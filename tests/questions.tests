// Which lines are questions, and what becomes of one that isn't answered.

import switch_console { Dialect, SendOptions, Session }
import ./helpers {
  Bit, Step, after_echo, describe_question, dest, erase, events, events_from, hog, keys_for, link,
  more, new_session, play, process, quoting, ready_session, running, says, stamps, traceback,
  whole_lines,
}

test "a question can be read, and is left for the caller to answer" {
  var session = ready_session()
  log = play(edit session, [:sends("reload"), :prints("reload\r\nProceed? [confirm]"), :pauses], 5)
  expect log == ["echo reload", "key question Proceed? [confirm]"]
  expect session.unfinished_line() == "Proceed? [confirm]"
}

test "a question is told once, without its space, and the session isn't ready" {
  (text, kind) = each(
    ("Username:", ""),
    ("login:", ""),
    ("Password:", ""),
    (dest[..], ""),
    ("Save? [yes/no]:", ""),
    ("]?", ""),
    ("[a]: or [b]:", ""),
    ("Continue? [confirm]", "key "),
    ("[confirm]", "key "),
  )

  steps = says([text + each("", " "), ""])
  var session = each(running(true, []), running(false, []), new_session())
  expect events_from(session, steps) == ["{kind}question {text}"]
  _ = play(edit session, steps, 1)
  expect session.question().map(describe_question) == "{kind}question {text}"
  expect not session.is_ready()
  expect keys_for(edit session, "show") fails :not_ready
}

test "a question has at most 256 bytes, and stays one if a space comes after the pause" {
  longest = "]?".pad_start(256, 'x')
  expect after_echo([longest, " "]) == ["question {longest}"]
  expect running(true, [longest, " "]).question() is not none
  expect after_echo([each("x{longest}", "{longest} ")]) == []
}

test "other lines aren't questions" {
  line = each("Password:  ", "New Password:", "Password:x", "Sure?", "[confirm]\r", "[confirm]\r\n")
  expect after_echo([line], closes_notices: each(true, false)) == []
}

test "there's no question at the prompt, or in place of the echo" {
  expect events(says(["\r\nPassword: "])) == []
  expect events([Step.sends("show")] + says(["shzw\r\nPassword: "])) == ["other sw1#shzw"]
}

test "a notice's own line is never a question, wherever the console pauses in it" {
  stamped = "Jan  6 06:04:55 sw1 Ebra[12]: {hog}\r\n{traceback} [x]:"
  notice = each("", "sw1#") + each("%SYS-5-NOTE: saw [confirm]", stamped[..])
  at = each(0..=notice.size)
  log = after_echo(
    ["a\r\n{notice[..at]}", notice[at..], "\r\n{link}\r\n"],
    closes_notices: each(true, false),
  )
  expect not log.any(entry => entry.contains("question"))
}

test "a command that ends like a question isn't one, as it's echoed or redrawn" {
  command = "show run | include [confirm]"
  notice = "%SYS-5-NOTE: user saw [confirm]"
  expect events(
    [Step.sends(command)] + says([command, "\r\nbanner x\r\n{notice}", "\r\nsw1#"]),
    closes_notices: false,
  ) == ["echo {command}", "reply banner x", "notice {notice}", "ready sw1#"]

  rest = each("", " x")
  redrawn = "{command}{rest}\r\n{link}\r\n{each("sw1#{command}", "$lude [confirm]")}"
  expect events([Step.sends(command + rest)] + says([redrawn, "{rest}\r\nsw1#"]))
    == ["echo {command}{rest}", "notice {link}", "ready sw1#"]
}

test "a question that's asked again with no notice between is a new one" {
  expect after_echo(["Password: ", "\r\nPassword: "], closes_notices: each(true, false))
    == ["question Password:", "reply Password: ", "question Password:"]
}

// Notices around a question.

test "notices don't hide a question or repeat it, wherever the console pauses" {
  closes_notices = each(true, false)
  after = if closes_notices { each("\r\n", "\r\n{dest} ") } else { "" }
  output = "{dest} \r\n{each("", "\r\n")}{hog}\r\n{traceback}{after}\r\n{link}{after}"
  at = each(0..=output.size)
  outputs = [output[..at], output[at..]]
  log = after_echo(outputs, closes_notices)
  expect log.filter(entry => not entry.starts_with("notice ")) == ["question {dest}"]
  expect running(closes_notices, outputs).question() is not none
}

test "a question that's joined onto an open notice is missed" {
  expect after_echo(["{link}{dest} "], closes_notices: false) == []
}

test "notices on a question's line come in order, wherever the console pauses" {
  redraw = each("", "{dest} ")
  notice = each(stamps) + hog
  output = "{dest} {notice}\r\n{traceback}\r\n{redraw}{link}\r\n{redraw}"
  at = each(0..=output.size)
  log = after_echo([output[..at], output[at..]])
  expect log.count(entry => entry == "question {dest}") == 1
  expect log.filter(entry => entry != "question {dest}")
    == ["notice {notice}", "notice {traceback}", "notice {link}"]
}

test "a question that's waiting outlasts any number of notices on its line, of any length" {
  notice = link.pad_end(each(0, 600), '.')
  log = whole_lines(after_echo(["{dest} ", "{notice}\r\n{traceback}\r\n{dest} ".repeat(50)]))
  expect log == ["question {dest}"] + ["notice {notice}", "notice {traceback}"].repeat(50)
}

test "a question may be erased for a notice, and a blank line before it stays in the reply" {
  outputs = ["a\r\n\r\nPassword: ", "{erase}{link}\r\nPassword: "]
  expect after_echo(outputs) == ["reply a", "reply ", "question Password:", "notice {link}"]
  expect running(true, outputs).question() is not none
}

test "a quoted notice doesn't hide a question, and keeps its place in the reply" {
  session = running(each(true, false), [], quoting)
  steps = says(["{dest}\r\n\r\n{hog}", "\r\n{traceback}", "\r\nx\r\n"])
  expect events_from(session, steps)
    == ["question {dest}", "reply {dest}", "reply ", "reply {hog}", "reply {traceback}", "reply x"]
}

// A question that isn't answered.

test "text that only looks like a question stays in the reply" {
  var session = ready_session()
  first = [Step.sends("show run")] + says(["show run\r\n description wait for [confirm]"])
  expect play(edit session, first, 1)
    == ["echo show run", "key question  description wait for [confirm]"]
  expect play(edit session, says([" first\r\n"]), 1)
    == ["reply  description wait for [confirm] first"]
  expect session.question() is none
  expect events_from(session, says(["banner [confirm]\r\n{link}\r\nend\r\nsw1#"]))
    == ["notice {link}", "reply banner [confirm]", "reply end", "ready sw1#"]
}

test "a question stops waiting as soon as anything else comes" {
  var session = running(each(true, false), ["{dest} "])
  next = each("x", "\r\nx", "\r\n\r\n\r\n", "\r\n{link}\r\nx", "\r\n{more}", "\r\nsw1#", "\r\nDest")
  session.feed(next, _ => {})
  expect session.question() is none
}

test "a script that types its own answer gets each line that showed the question" {
  count = each(0, 1, 100)
  log = after_echo(["{dest} ", "\r\n{link}\r\n{dest} ".repeat(count), "backup\r\nsw1#"])
  expect log
    == ["question {dest}"]
      + List.filled(count, "notice {link}")
      + List.filled(count, "reply {dest} ")
      + ["reply {dest} backup", "ready sw1#"]
}

test "lines that look like a question and a notice stay in the reply, however many there are" {
  lines =
    ["sshd[1]: {hog}".pad_end(each(0, 512, 600), '.'), process, traceback].repeat(each(1, 2, 50))
  log = after_echo(["{lines.join("\r\n")}\r\nsw1#"], closes_notices: each(true, false))
  expect whole_lines(log) == lines.map(line => "reply {line}") + ["ready sw1#"]
}

test "a question that isn't answered keeps the notice on its line" {
  expect after_echo(["{dest} {link}\r\n", "end\r\n"])
    == ["notice {link}", "question {dest}", "reply {dest} {link}", "reply end"]
}

test "a paging prompt on an open notice's line ends a question, and the line stays a notice" {
  expect events_from(running(false, []), says(["{dest} \r\n{link}", more, "x\r\n"]))
    == ["question {dest}", "notice {link}…", "reply {dest} ", "keys ' '", "notice x"]
}

test "a question that's erased doesn't make a paging prompt a new one" {
  expect after_echo(["{more}[confirm]", "{erase}{more}"]) == ["keys ' '", "key question [confirm]"]
}

test "a script that answers nothing gets what a dialect without questions gives" (
  bits: List<(Bit, Bool)>,
) {
  (closes_notices, quotes_notices) = (each(true, false), each(true, false))
  var steps =
    says(["sw1#"]) + [Step.sends_with("copy", SendOptions { quotes_notices }), :prints("copy\r\n")]
  for (bit, pauses) in bits {
    steps.push(:prints(bit.text))
    if pauses { steps.push(:pauses) }
  }

  steps.append(says(["\r\nend\r\nsw1#"]))
  log = events_from(new_session(closes_notices), steps)
  plain = events_from(Session(Dialect(questions: [], key_questions: []), closes_notices), steps)
  (got, due) = (without_asides(log), without_asides(plain))

  // Once a question is waiting, only 512 bytes are held. Later notices on its lines are only
  // notices.
  is_told = log.any(entry => entry.contains("question"))
  held_size = due.sum(entry => entry.trim_prefix("reply").size)
  if is_told and not quotes_notices and held_size > 513 {
    expect without_notice_text(got) == without_notice_text(due)
  } else {
    expect got == due
  }
}

fn without_asides(log: [Text]) -> List<Text> {
  log.filter(entry => not entry.starts_with("notice") and not entry.contains("question"))
}

fn without_notice_text(log: [Text]) -> List<Text> {
  whole_lines(log).filter(entry => not entry.starts_with("reply {traceback}")).map(entry => {
    var line = entry[..]
    for question in ["Password: ", "[confirm]"] {
      if line.find_bytes("{question}%") is some(at) { line = line[..at + question.size] }
    }

    copy line
  })
}
