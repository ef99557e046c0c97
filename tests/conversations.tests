// Whole conversations with a simulated switch, compared with the switch's own record of them.

import random
import switch_console { Dialect, Event, Session }
import ../simulator { Erasure, Habits, NoticeBreak, PasswordEcho, Switch }

// What a script has collected.
data Inbox {
  keys: List<u8> = [],
  echoes: List<Text> = [],
  reply: List<u8> = [],
  notices: List<u8> = [],
  other: List<u8> = [],
  prompts: List<Text> = [],
  questions: List<Text> = [],
  pages_answered: Int = 0,
  pages_refused: Int = 0,
}

fn Inbox.add(edit self, event: Event) {
  match event {
    :keys(keys) => {
      @keys.extend(keys)
      if keys == " " { @pages_answered += 1 }
      if keys == "q" { @pages_refused += 1 }
    }
    :echo(command) => @echoes.push(command.utf8_lossy())
    :echo_missed => @echoes.push("(missed)")
    :question(question) => @questions.push(question.text.utf8_lossy())
    :reply(piece) => piece.append_to(edit @reply)
    :notice(piece) => piece.append_to(edit @notices)
    :other(piece) => piece.append_to(edit @other)
    :ready(prompt) => @prompts.push(prompt.utf8_lossy())
  }
}

fn joined(lines: [Text]) -> Text { lines.map(line => line + "\n").join("") }

// A script and the switch that it talks to.
data Conversation { switch: Switch, session: Session, inbox: Inbox, rng: random.Rng }

// Returns a conversation that has read all that the switch prints before any key.
fn Conversation.new(habits: Habits, seed: Int) -> Conversation {
  var talk = Conversation {
    switch: Switch(habits, seed),
    session: Session(Dialect.standard(), habits.closes_notices),
    inbox: Inbox {},
    rng: random.stream(seed, 1),
  }

  talk.exchange()
  talk
}

// Forgets the last command's echo, reply and prompt, and sends this one.
fn Conversation.send(edit self, command: Str) {
  @inbox = Inbox { ..@inbox, echoes: [], reply: [], prompts: [] }
  @session.send(command, event => @inbox.add(event))
}

fn Conversation.pause(edit self) { @session.pause(event => @inbox.add(event)) }

// Gives the switch its keys, and reads what it prints in chunks of a random size. Returns false if
// it's quiet.
fn Conversation.take_turn(edit self) -> Bool {
  @switch.write(replace(edit @inbox.keys, []))
  output = @switch.read()
  if output.is_empty() { return false }
  for chunk in output.chunks([1, 2, 5, 64, 4096][@rng.below(5)]) {
    @session.feed(chunk, event => @inbox.add(event))
  }

  // A pause may come before a key has reached the switch, too.
  @pause()
  true
}

// Passes bytes both ways until the switch is quiet.
fn Conversation.exchange(edit self) {
  while @take_turn() {}
}

// The script has had these echoes, and then just the switch's reply and its prompt.
fn Conversation.expect_reply(self, echoes: [Text]) {
  expect @inbox.echoes == echoes
  expect @inbox.reply.utf8_lossy() == joined(@switch.reply)
  expect @inbox.prompts == [@switch.prompt()]
}

// Returns the script's notices. All of the last has come, though its line may still be open.
fn Conversation.notices(self) -> Text {
  text = @inbox.notices.utf8_lossy()
  is_open = not @session.closes_notices and not text.is_empty() and not text.ends_with("\n")
  if is_open { text + "\n" } else { text }
}

table Command      | text: Str {
  status           | "show interfaces status"
  configuration    | "show running-config"
  crash_report     | "more crashinfo:1"
  configure        | "configure terminal"
  interface        | "interface Gi1/0/10"
  description      | "description 100 sw1# --More-- %A-1-B: *"
  enable_port      | "no shutdown"
  rename           | "hostname leaf9"
  rename_at_length | "hostname dc1-row07-rack12-leaf-a"
  exit             | "exit"
  end              | "end"
  mistake          | "xx"
}

// No command has its last letter.
const unmistakable = "DOWN"

// Returns the notices from `first` on, which came during a command, as the script should get them.
// The keys that follow an open one are on its line, and the command gets as many of that line's
// last letters as could be its next ones.
fn due_notices(switch: Switch, first: Size, command: Str) -> List<Text> {
  var due = copy switch.notices[first..]
  cuts = switch.keys_before[first..].filter(keys => keys > 0) + [command.size]
  var taken = cuts[0]
  for at in 0..cuts.size - 1 {
    line = due[at] + command[cuts[at]..cuts[at + 1]]
    var end = command.size
    while not line.ends_with(command[taken..end]) { end -= 1 }
    due[at] = line.trim_suffix(command[taken..end])
    taken = end
  }

  due
}

fn converse(habits: Habits, commands: [Command], seed: Int) {
  var talk = Conversation(habits, seed)
  expect talk.inbox.prompts == ["sw1#"]
  banner = copy talk.inbox.other
  var due = copy talk.switch.notices
  for command in commands {
    talk.send(command.text)
    talk.pause()
    talk.exchange()
    talk.expect_reply(echoes: [command.text])
    due.append(due_notices(talk.switch, due.size, command.text))
  }

  (notices, printed) = (talk.notices(), talk.switch.notices)
  if habits.closes_notices or habits.link_state == unmistakable {
    expect notices == joined(printed)
  } else {
    // An open notice's last letters may pass for the command's, which then turn up in a later
    // one. Only those move, and none is lost.
    expect notices == joined(due)
    expect notices.bytes.sorted() == joined(printed).bytes.sorted()
    for at, line in notices.lines() {
      expect line.starts_with(printed[at].trim_suffix(habits.link_state))
    }
  }

  expect talk.inbox.pages_answered == talk.switch.pages_shown
  expect talk.inbox.other == banner and talk.inbox.questions == []
}

type PageLines = Int where 1 <= it <= 30
type Commands = List<Command> where it.size <= 12

test "a script gets just what the switch meant" (
  commands: Commands,
  notice_break: NoticeBreak,
  redraws: Bool,
  erasure: Erasure,
  page_lines: PageLines,
  seed: u32,
) {
  notice_chance = [0.0, 0.02, 0.2, 0.5][seed % 4]
  converse(Habits { notice_break, redraws, erasure, page_lines, notice_chance }, commands, seed)
}

test "every command works with every habit, in a storm of notices" {
  habits = Habits {
    notice_break: each(NoticeBreak.all),
    redraws: each(false, true),
    erasure: each(Erasure.all),
    page_lines: each(1, 9),
    notice_chance: 0.4,
  }

  converse(habits, Command.all, each(0..3))
}

test "a script gets just what the switch meant, if its notices are left open" (
  commands: Commands,
  notice_break: NoticeBreak,
  erasure: Erasure,
  page_lines: PageLines,
  seed: u32,
) {
  habits = Habits {
    closes_notices: false,
    link_state: each("down", unmistakable),
    notice_break,
    erasure,
    page_lines,
    notice_chance: [0.02, 0.2, 0.5][seed % 3],
  }

  converse(habits, commands, seed)
}

test "every command works with every habit, in a storm of open notices" {
  habits = Habits {
    closes_notices: false,
    link_state: each("down", unmistakable),
    notice_break: each(:in_a_line, :always),
    erasure: each(Erasure.all),
    page_lines: each(1, 9),
    notice_chance: 0.4,
  }

  converse(habits, Command.all, each(0..3))
}

type EchoColumns = Int where 12 <= it <= 40

test "a script gets just what the switch meant, if its commands scroll sideways" (
  commands: Commands,
  notice_break: NoticeBreak,
  redraws: Bool,
  echo_columns: EchoColumns,
  seed: u32,
) {
  habits = Habits {
    closes_notices: each(true, false),
    link_state: unmistakable,
    notice_break,
    redraws,
    echo_columns,
    notice_chance: [0.02, 0.2, 0.5][seed % 3],
  }

  converse(habits, commands, seed)
}

test "a script gets just what the switch meant, if its notices have several lines" (
  commands: Commands,
  notice_break: NoticeBreak,
  redraws: Bool,
  erasure: Erasure,
  page_lines: PageLines,
  seed: u32,
) {
  habits = Habits {
    has_tracebacks: true,
    closes_notices: each(true, false),
    link_state: unmistakable,
    notice_break,
    redraws,
    erasure,
    page_lines,
    echo_columns: [12, 512][seed % 2],
    notice_chance: [0.02, 0.2, 0.5][seed % 3],
  }

  converse(habits, commands, seed)
}

test "every command works with every habit, in a storm of notices of several lines" {
  (closes_notices, redraws) = each((true, true), (true, false), (false, false))
  habits = Habits {
    has_tracebacks: true,
    closes_notices,
    redraws,
    notice_break: each(NoticeBreak.all),
    erasure: each(Erasure.all),
    page_lines: each(1, 9),
    notice_chance: 0.4,
  }

  converse(habits, Command.all, each(0..2))
}

test "a script gets just what the switch meant, however many lines it has logged" (
  commands: Commands,
  redraws: Bool,
  erasure: Erasure,
  page_lines: PageLines,
  seed: u32,
) {
  // With a line break before it, every digit is plainly the notice's.
  habits = Habits {
    lines_logged: each(999_990, 99_999_990, 4_000_000_000),
    notice_break: :always,
    closes_notices: each(true, false),
    link_state: unmistakable,
    has_tracebacks: true,
    redraws,
    erasure,
    page_lines,
    notice_chance: [0.02, 0.2, 0.5][seed % 3],
  }

  converse(habits, commands, seed)
}

// The rest is about conversations with questions.

type Task = enable | mistype | copy_file | copy_default | erase | erase_by_enter | decline | list

// Returns a task's command and the answers to its questions.
fn script(task: Task) -> (Text, List<Text>) {
  match task {
    :enable => ("enable", [simulator.enable_password])
    :mistype => ("enable", ["guess", "", simulator.enable_password])
    :copy_file => ("copy running-config flash:", ["backup-1.cfg"])
    :copy_default => ("copy running-config flash:", [""])
    :erase => ("write erase", ["y"])
    :erase_by_enter => ("write erase", [""])
    :decline => ("write erase", ["n"])
    :list => ("show running-config", [])
  }
}

type Tasks = List<Task> where it.size <= 8

fn converse_with_questions(habits: Habits, tasks: [Task], seed: Int) {
  var talk = Conversation(habits, seed), given = List<Text>()
  login: List<Text> = [simulator.username, "guess", simulator.username, simulator.password]
  var turns: List<(Text?, List<Text>)> = [(none, if habits.has_login { login } else { [] })]
  for task in tasks {
    (command, answers) = script(task)
    if command == "enable" { turns.push(("disable", [])) }
    turns.push((command, answers))
  }

  for (command, answers) in turns {
    if command is some(text) { talk.send(text) }
    talk.exchange()
    for answer in answers {
      asked = talk.switch.questions

      // A new question that follows nothing but a notice is taken for a redraw.
      if talk.session.question() is none {
        expect not habits.closes_notices and asked.last_items(2) == ["Password:"; 2]
        expect habits.password_echo is :nothing or talk.switch.answers.last() == ""
        expect talk.inbox.questions == asked[..asked.size - 1]
        return
      }

      expect talk.inbox.questions == asked and talk.inbox.prompts == []
      talk.session.answer(answer, event => talk.inbox.add(event))
      given.push(answer)
      talk.exchange()
    }

    talk.expect_reply(echoes: if command is some(text) { [text] } else { [] })
  }

  expect talk.notices() == joined(talk.switch.notices)
  expect talk.inbox.questions == talk.switch.questions and talk.switch.answers == given
  expect talk.inbox.pages_answered == talk.switch.pages_shown
  greeting = if habits.has_login { "User Access Verification\n% Login invalid\n" } else { "" }
  expect talk.inbox.other.utf8_lossy()
    == "################\n# Staff only #\n################\n{greeting}"
}

test "a script is told each question, and gets just what the switch meant around its answers" (
  tasks: Tasks,
  notice_break: NoticeBreak,
  redraws: Bool,
  password_echo: PasswordEcho,
  has_login: Bool,
  has_tracebacks: Bool,
  page_lines: PageLines,
  seed: u32,
) {
  habits = Habits {
    closes_notices: each(true, false),
    link_state: unmistakable,
    notice_break,
    redraws,
    password_echo,
    has_login,
    has_tracebacks,
    page_lines,
    notice_chance: [0.0, 0.02, 0.2, 0.5][seed % 4],
  }

  converse_with_questions(habits, tasks, seed)
}

test "every question works with every habit, in a storm of notices" {
  (closes_notices, redraws) = each((true, true), (true, false), (false, false))
  habits = Habits {
    has_login: true,
    has_tracebacks: true,
    link_state: unmistakable,
    closes_notices,
    redraws,
    notice_break: each(NoticeBreak.all),
    password_echo: each(PasswordEcho.all),
    page_lines: each(1, 9),
    notice_chance: 0.4,
  }

  converse_with_questions(
    habits,
    Task.all.filter(task => closes_notices or task is not :mistype),
    each(0..2),
  )
}

// The rest is about conversations whose replies are stopped.

// Returns all of a command's reply, from a switch that doesn't page it.
fn whole_reply(command: Command) -> List<Text> {
  var switch = Switch(Habits { page_lines: 1000 }, 0)
  switch.write("{command.text}\r")
  copy switch.reply
}

// Each reply is stopped when this many of its pages have been read, unless it has ended by then.
type PagesRead = Int where 0 <= it <= 4
type Stops = List<PagesRead> where it.size <= 6

fn converse_with_stops(habits: Habits, stops: [PagesRead], seed: Int) {
  var talk = Conversation(habits, seed)
  for pages_read in stops {
    command = [Command.status, :configuration, :crash_report][talk.rng.below(3)]
    talk.inbox = Inbox { notices: talk.inbox.notices }
    talk.send(command.text)
    for _ in 0..pages_read { _ = talk.take_turn() }
    if not talk.session.is_ready() { talk.session.stop() }
    talk.exchange()
    talk.expect_reply(echoes: [command.text])

    // The last page that was read has had its space, so one more comes.
    whole = whole_reply(command)
    due = whole.first_items((pages_read + 1) * habits.page_lines)
    expect talk.switch.reply == due
    expect talk.inbox.pages_answered == due.size.ceil_div(habits.page_lines) - 1
    expect talk.inbox.pages_refused == Int(due.size < whole.size)
    expect talk.inbox.prompts == ["sw1#"] and talk.inbox.other == ""
  }

  expect talk.notices() == joined(talk.switch.notices)
}

test "a stopped reply ends with the next page, and the next command starts afresh" (
  stops: Stops,
  notice_break: NoticeBreak,
  redraws: Bool,
  erasure: Erasure,
  has_tracebacks: Bool,
  page_lines: PageLines,
  seed: u32,
) {
  habits = Habits {
    closes_notices: each(true, false),
    link_state: unmistakable,
    notice_break,
    redraws,
    erasure,
    has_tracebacks,
    page_lines,
    notice_chance: [0.0, 0.02, 0.2, 0.5][seed % 4],
  }

  converse_with_stops(habits, stops, seed)
}

test "a stop works with every habit, in a storm of notices" {
  (closes_notices, redraws) = each((true, true), (true, false), (false, false))
  habits = Habits {
    has_tracebacks: true,
    link_state: unmistakable,
    closes_notices,
    redraws,
    notice_break: each(NoticeBreak.all),
    erasure: each(Erasure.all),
    page_lines: each(1, 9),
    notice_chance: 0.4,
  }

  converse_with_stops(habits, [0, 4, 1, 0, 2, 3], each(0..2))
}
