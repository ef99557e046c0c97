// What holds for any output. The other tests are in tests/, with a file for each subject.

import ./tests/helpers {
  Step, erase, events, events_from, link, more, new_session, play, ready_session,
}

// Pieces of output, to be mixed in ways that no console would.
table Scrap  | text: Text {
  line_break | "\r\n"
  returned   | "\r"
  line_feed  | "\n"
  backspace  | "\u{8}"
  sequence   | "\u{1b}["
  clear      | "K"
  space      | " "
  prompt     | "sw1#"
  mode       | "sw1(config)#"
  echo_start | "sh"
  echo_end   | "ow"
  scroll     | "$"
  pager      | "--More--"
  tag        | "%A-1-B: "
  stamp      | "*Mar  1 00:01:02: "
  further    | "-Traceback= "
  long       | "x".repeat(500)
}

test "any output gives the same events in chunks of any size" (turns: List<List<Scrap>>) {
  var session = ready_session()
  session.closes_notices = each(true, false)
  for turn in turns {
    var steps: List<Step> = [:prints(turn.map(scrap => scrap.text).join("")), :pauses]
    if session.is_ready() { steps.insert(0, :sends("show")) }
    expect events_from(session, steps) == play(edit session, steps, 3)
  }
}

test "a pause before the last prompt changes nothing" {
  output = "sh\r\n{link}\r\nsw1#show\r\nto sw1#\r\nPort#\r\n{more}{erase}b\r\nsw1#"
  at = each(0..output.size)
  before: List<Step> = [:sends("show"), :prints(output[..at])]
  after: List<Step> = [:prints(output[at..]), :pauses]
  expect events(before + [:pauses] + after) == events(before + after)
}

data Closed {}

test "the handler's failure reaches the caller" {
  var session = new_session()
  expect session.feed("banner\r\n", _ => fail Closed {}) fails Closed {}
}
