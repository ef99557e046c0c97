// A switch's console, for trying scripts without a switch. It shares no code with the
// scanner, and keeps its own record of what it meant, to compare with what the scanner finds.

pub module

import random { Rng }

// When a notice starts with a line break.
pub type NoticeBreak = none_at_all | in_a_line | always
pub type Erasure = backspaces | spaces | escape

pub type PasswordEcho = nothing | stars | letters

// What the switch accepts.
pub const username = "ops"
pub const password = " s3cret"
pub const enable_password = "let me in#"

pub data Habits {
  notice_break: NoticeBreak = :in_a_line,
  // After a notice, it shows the interrupted line again.
  redraws: Bool = true,
  erasure: Erasure = :backspaces,
  page_lines: Int = 23,
  // The chance of a notice at each place where one can come, and of one more after each. So at 1.0
  // they never end.
  notice_chance: F64 = 0.01,
  // A notice ends with a line break. If not, it starts on a new line and nothing is redrawn.
  closes_notices: Bool = true,
  // The last word of each notice.
  link_state: Text = "down",
  // When a command has filled this many columns, it scrolls sideways. By default none does.
  echo_columns: Int = 512,
  // A notice may go on with "-Process=" and "-Traceback=" lines.
  has_tracebacks: Bool = false,
  // How many lines the switch has logged before. Its sequence numbers go on from there.
  lines_logged: u32 = 0,
  // It asks for a name and a password before its first prompt, which is then "sw1>".
  has_login: Bool = false,
  password_echo: PasswordEcho = :nothing,
} where page_lines >= 1 and echo_columns >= 12

// How many columns a command moves when it scrolls.
const scroll_columns = 5

const traceback: List<Text> = [`-Process= "IP Input", ipl= 0, pid= 58`, "-Traceback= 1A2B 3C4D"]

table Question   | text: Str                                    | is_secret: Bool {
  name           | "Username: "                                 | false
  login_password | "Password: "                                 | true
  enable         | "Password: "                                 | true
  file_name      | "Destination filename [sw1-confg]? "         | false
  erase          | "Erase the startup configuration? [confirm]" | false
}

pub type Switch {
  habits: Habits,
  rng: Rng,
  name: Text = "sw1",
  modes: List<Text> = [],
  is_enabled: Bool = true,
  // The question that's waiting, and the name that was given at the latest login.
  question: Question? = none,
  user: Text = "",
  // Bytes that the script hasn't read yet.
  output: Text = "",
  // The line that the cursor is on, and the command that's being typed.
  screen_line: Text = "",
  typed: List<u8> = [],
  // How many of its bytes have scrolled out of sight.
  hidden: Size = 0,
  // How many lines of the reply have been printed.
  printed: Size = 0,
  // The latest reply, without any lines that `q` cut off.
  pub readonly reply: List<Text> = [],
  // Each line of each notice.
  pub readonly notices: List<Text> = [],
  // For each of those, how many keys of an unfinished command had been echoed when it came.
  pub readonly keys_before: List<Size> = [],
  pub readonly pages_shown: Int = 0,
  // Each question that was asked, and each answer that was given.
  pub readonly questions: List<Text> = [],
  pub readonly answers: List<Text> = [],
}

pub fn Switch.new(habits: Habits, seed: Int) -> Switch {
  var switch = Switch { habits, rng: random.new(seed) }
  switch.output.add("################\r\n# Staff only #\r\n################\r\n\r\n")
  if habits.has_login {
    switch.is_enabled = false
    switch.print_line("User Access Verification")
    switch.print_line("")
    switch.question = :name
  }

  switch.go_on()
  switch
}

pub fn Switch.prompt(self) -> Text {
  if not @is_enabled { return "{@name}>" }
  if @modes.last() is some(mode) { "{@name.first_bytes(20)}({mode})#" } else { "{@name}#" }
}

// Returns all that it has printed since the last call. After that it's quiet until it gets keys.
pub fn Switch.read(edit self) -> List<u8> { replace(edit @output, "").into_bytes() }

pub fn Switch.write(edit self, keys: [u8]) {
  for key in keys {
    if @question is some(question) {
      @take_answer_key(question, key)
    } else if @printed < @reply.size {
      @erase_pager()
      if key == 'q' { @reply.truncate(@printed) }
      @print_page()
    } else if key == '\r' {
      @print_line("")
      @reply = @run(replace(edit @typed, []).utf8_lossy())
      @hidden = 0
      @printed = 0
      @go_on()
    } else {
      @typed.push(key)
      @print("{Char(key)}")
      if @typed.size - @hidden == @habits.echo_columns { @scroll() }
      @maybe_notify()
    }
  }
}

fn Switch.go_on(edit self) {
  question = @question else return @print_page()
  @print(question.text)
  @questions.push(question.text.trim_end())

  // A reader can hold only so many lines that have a question and a notice, before its first pause.
  @maybe_notify(if @habits.notice_break is :none_at_all { 2 } else { Int.max_value() })
}

fn Switch.take_answer_key(edit self, question: Question, key: u8) {
  if key != '\r' {
    @typed.push(key)
    match if question.is_secret { @habits.password_echo } else { PasswordEcho.letters } {
      :letters => @print("{Char(key)}")
      :stars => @print("*")
      :nothing => {}
    }

    // What follows one key is on its line, and no reader could tell that from an open notice.
    if question is not :erase or @habits.closes_notices { @maybe_notify() }
    if question is not :erase { return }
  }

  answer = replace(edit @typed, []).utf8_lossy()
  if question is not :erase or answer != "y" { @print_line("") }
  @answers.push(answer)
  @question = none
  @reply = @take_answer(question, answer)
  @go_on()
}

fn Switch.take_answer(edit self, question: Question, answer: Str) -> List<Text> {
  match question {
    :name => {
      @user = answer
      @question = :login_password
    }
    :login_password => if @user != username or answer != password {
      @print_line("% Login invalid")
      @print_line("")
      @question = :name
    }
    :enable => if answer == enable_password { @is_enabled = true } else { @question = :enable }
    :file_name => return ["!!", "1204 bytes copied"]
    :erase => if answer is "y" | "" { return ["[OK]", "Erase of nvram: complete"] }
  }

  []
}

fn Switch.print(edit self, text: Str) {
  @output.add(text)
  @screen_line.add(text)
}

fn Switch.print_line(edit self, text: Str) {
  @output.add("{text}\r\n")
  @screen_line.clear()
}

// Goes back to the prompt, and shows the command's end with "$" in place of its first byte.
fn Switch.scroll(edit self) {
  @output.add("\u{8}".repeat(@habits.echo_columns))
  @screen_line = @screen_line.first_bytes(max(@screen_line.size - @habits.echo_columns, 0))
  @hidden += scroll_columns
  @print("$")
  for key in copy @typed[@hidden + 1..] { @print("{Char(key)}") }
  @output.add(" ".repeat(scroll_columns) + "\u{8}".repeat(scroll_columns))
}

fn Switch.print_page(edit self) {
  end = min(@printed + @habits.page_lines, @reply.size)
  while @printed < end {
    line = @reply[@printed]
    @print_line(line)
    @printed += 1

    // No reader could tell a blank line from the break that another console puts before a notice.
    is_clear = not line.is_empty() or @habits.notice_break is :always

    // Nor could one tell an open notice from a line or a prompt that's joined onto it.
    is_before_pager = @printed == end and end < @reply.size

    // Nor a reply's traceback from that of a notice just before it.
    is_before_traceback = @printed < end and traceback.has(@reply[@printed])
    if is_clear and (@habits.closes_notices or is_before_pager) and not is_before_traceback {
      @maybe_notify()
    }
  }

  if @printed < @reply.size {
    @print(" --More-- ")
    @pages_shown += 1
  } else {
    @print(@prompt())
  }

  @maybe_notify()
}

fn Switch.erase_pager(edit self) {
  @output.add(match @habits.erasure {
    :backspaces => "\u{8}".repeat(9) + " ".repeat(8) + "\u{8}".repeat(9)
    :spaces => "\r          \r"
    :escape => "\r\u{1b}[K"
  })

  @screen_line.clear()
}

fn Switch.maybe_notify(edit self, most: Int = Int.max_value()) {
  for _ in 0..most {
    if not @rng.chance(@habits.notice_chance) { return }
    number = Int(@habits.lines_logged) + @notices.size + 1
    stamp = ["", "*Mar  1 00:14:07.351: ", "{number.zero_pad(6)}: "][@rng.below(3)]
    change = "Interface Gi1/0/{number % 48 + 1}, changed state to {@habits.link_state}"
    var lines: List<Text> = ["{stamp}%LINK-3-UPDOWN: {change}"]
    if @habits.has_tracebacks { lines.extend(traceback.last_items(@rng.below(3))) }
    notice = lines.join("\r\n")
    if @habits.closes_notices { @print_closed(notice) } else { @print_open(notice) }
    @notices.extend(lines)
    @keys_before.grow_by(lines.size, @typed.size)
  }
}

fn Switch.print_closed(edit self, notice: Str) {
  interrupted = copy @screen_line
  if @habits.redraws and @habits.erasure is :escape and @printed < @reply.size { @erase_pager() }
  has_break = match @habits.notice_break {
    :none_at_all => false
    :in_a_line => not @screen_line.is_empty()
    :always => true
  }

  if has_break { @print_line("") }
  @print_line(notice)
  if @habits.redraws { @print(interrupted) }
}

fn Switch.print_open(edit self, notice: Str) {
  if @habits.notice_break is :always or not @screen_line.is_empty() { @print_line("") }
  @print(notice)
}

fn Switch.run(edit self, command: Str) -> List<Text> {
  match command.words().list() {
    [] => {}
    ["configure", "terminal"] => @modes = ["config"]
    ["interface", _] if not @modes.is_empty() => @modes = ["config", "config-if"]
    ["description", ..] if @modes.size == 2 => {}
    ["hostname", name] if not @modes.is_empty() => {
      @name = name
      @modes = ["config"]
    }
    ["enable"] => if not @is_enabled { @question = :enable }
    ["disable"] => @is_enabled = false
    ["copy", "running-config", "flash:"] => @question = :file_name
    ["write", "erase"] => @question = :erase
    ["exit"] => _ = @modes.pop()
    ["end"] => @modes.clear()
    ["show", "interfaces", "status"] => return List.filled_by(48, index => @port_status(index + 1))
    ["show", "running-config"] => return @configuration()
    ["more", "crashinfo:1"] => return ["Stack:"] + traceback + ["Interrupt stack:"] + traceback
    else => return ["% Invalid input detected"]
  }

  []
}

fn Switch.port_status(self, number: Int) -> Text {
  "Gi1/0/{number}".pad_end(10) + "to {@prompt()}".pad_end(19) + "connected    10   a-full a-1000"
}

// Its lines are chosen to look like prompts, paging prompts and notices.
fn Switch.configuration(self) -> List<Text> {
  [
    "Building configuration...",
    "",
    "hostname {@name}",
    "banner motd ^C",
    "Your prompt is {@prompt()}",
    "{@prompt()}show clock",
    "Port#",
    "from:{@prompt()}",
    "Press space at --More--",
    "^C",
    "",
    "",
    "interface Gi1/0/1",
    " description saw %LINK-3-UPDOWN: twice",
    " switchport trunk allowed vlan {List.filled_by(150, vlan => "{vlan * 2 + 100}").join(",")}",
    "end",
  ]
}
