# switch_console

This package is for scripts that drive the text console of a network switch in the style of Cisco
IOS. Such a console mixes its replies with your echoed typing, with paging prompts such as
`--More--`, and with notices that it prints of its own accord. You give the package the console's
bytes. It gives you clean replies, separate notices and the keys that keep the output flowing, and
it tells you when to send the next command.

It learns the prompt and follows it through configuration modes. It can also answer questions, such
as a login's, and stop a long reply. It does no I/O, so the reading, writing and waiting are yours.
It has been tried on a simulator, but not on a real switch.

Start with [Running a command](#running-a-command). The [finer points](#finer-points), the
[limits](#limits), [what's proved](#whats-proved) and [what's only tested](#whats-only-tested)
follow it, and NOTES.md has the exact rules for odd output.

## Running a command
Add the package to your project with `stet add PATH net/switch_console`. This program runs one
command, with strings in place of a console. A notice interrupts the echo, and the reply has two
pages.

```stet
import net/switch_console { Dialect, Event, Session }

fn show(event: Event) {
  match event {
    :keys(keys) => Console.print("write: \"{keys.utf8_lossy().replace("\r", `\r`)}\"")
    :echo(command) => Console.print("echo: {command.utf8_lossy()}")
    :echo_missed => Console.print("the command wasn't echoed")
    :question(question) => Console.print("asked: {question.text.utf8_lossy()}")
    :reply(piece) => Console.print("reply: {piece.text.utf8_lossy()}")
    :notice(piece) => Console.print("notice: {piece.text.utf8_lossy()}")
    :other(_) => {}  // A banner, for example.
    :ready(prompt) => Console.print("ready at {prompt.utf8_lossy()}")
  }
}

fn main() {
  dialect = Dialect.standard()  // Make one, and share it among your sessions.
  var session = Session(dialect)
  session.feed("Welcome\r\nsw1#", show)
  session.pause(show)  // The console has gone quiet, so that was its prompt.

  session.send("show vlan", show)
  session.feed("show v\r\n%LINK-3-UPDOWN: Gi1/0/7 down\r\nlan\r\n10 to sw1#\r\n --Mo", show)
  session.feed("re-- \r          \r20 storage\r\nsw1#", show)
  session.pause(show)
}
```
```text
ready at sw1#
write: "show vlan\r"
notice: %LINK-3-UPDOWN: Gi1/0/7 down
echo: show vlan
reply: 10 to sw1#
write: " "
reply: 20 storage
ready at sw1#
```

With a real console, a script does the same things in a loop:
1. Call `feed` with each chunk as it arrives, and write the bytes of each `keys` event to the
   console.
2. Call `pause` when nothing has arrived for a moment, such as 50 ms. **Prompts and questions are
   noticed at a pause,** since only silence tells `sw1#` from the start of `sw1#show clock`.
3. When `is_ready()` is true, `send` a command. Its reply comes as `reply` events, a line at a time,
   and is complete at the next `ready`.
4. **Give each command a time limit,** since some of the limits below leave a session unready. To
   give up on a command, start a new `Session` and press Enter.

Two kinds of command need `SendOptions` as the last argument of `send`. Set `quotes_notices: true`
for one such as `show logging`, whose lines would otherwise come as notices. Set `may_rename: true`
for one such as `ssh`, which leads to a prompt with another name.

## Finer points

### Answering a question
When the console stops to ask something, you get one `question` event, and `question()` returns it
for as long as it's waiting. Call `answer`, but only for the questions that you expect. These lines
go on from the end of `main` above:

```stet
session.send("enable", show)
session.feed("enable\r\nPassword: ", show)
session.pause(show)
session.answer("s3cret", show)
session.feed("******\r\nsw1#", show)
session.pause(show)
```
```text
write: "enable\r"
echo: enable
asked: Password:
write: "s3cret\r"
ready at sw1#
```

A question is an unfinished line of at most 256 bytes at which the console pauses, before the first
prompt or after your command's echo. Notices may come between it and the pause. In the standard
dialect it's `Username:`, `login:` or `Password:`, or ends with `]?` or `]:`, and those take a line.
One that ends with `[confirm]` takes one key. One space may follow. If the console stays quiet and
isn't ready, `unfinished_line()` may have a question that the dialect doesn't know.

`answer` gives your text and Enter as `keys`. For one key it gives just that byte, or Enter if the
text is empty. It refuses if no question is waiting, or if the text has a control byte or is over
256 bytes, or over one for a one-key question.

The question and the rest of its line are left out of the reply, other text and `unfinished_line()`,
whether the console echoes your answer, prints stars or prints nothing. Only text after one key's
echo is kept, as a line of the reply. If you don't answer and the console goes on, it wasn't a
question, and its whole line comes in its place in the reply.

### Stopping a reply
Once you have what you want of a long reply, call `stop`. From then on each paging prompt gets `q`
in place of a space, with no Enter. You can stop at any time from `send` until `ready`, and at any
other time `stop` fails. Lines, notices and questions still come, so keep reading until `ready`. If
no paging prompt comes, the reply runs to its end.

The bytes can't always tell a redraw from a page. So on a console that closes its notices, a stopped
reply's paging prompt gets no key if just one notice has come since the last paging prompt, or if
nothing but notices has come since a stop key. That holds whether or not the command quotes them.

### Notices
A notice is a syslog line, or a line that starts with an IOS timestamp, a colon and a space, as the
debug line `*Mar  1 00:14:07.351: IP: s=10.0.0.1` does. A line that starts with `-Process= ` or
`-Traceback= `, straight after a line of a notice, is a *further line* of it, and comes as a
`notice` of its own.

With `logging synchronous`, a console *closes* each notice with a line break. Without it, the
console leaves the notice's line *open*, and whatever comes next follows on it. The bytes can't show
which kind you have, so for the second kind write `Session(dialect, closes_notices: false)`. If your
script turns `logging synchronous` on, set `session.closes_notices = true` once that reply has ended.

When such a console goes quiet in a notice after its prompt, `pause` gives you `ready` and what has
come of the notice. Any more of it comes as further pieces, and the last, which has `ends_line`, may
be empty. An open notice in an echo or a reply comes when its line ends, and a paging prompt that's
joined onto one is answered at the next pause.

### Other switches
The standard dialect knows the paging prompts, notices and questions of IOS and its like. For
others, write `Dialect(pagers: standard_pagers + ["Press any key to continue"])`, or the same with
`notices`, `further_lines`, `questions` or `key_questions`. A pattern may use `.`, `[a-z]`, `+`, and
`\` before punctuation. One for a question has to match all of it but its space, as `.+\(y/n\)`
does. `Dialect(stop_key: 3)` gives Control-C in place of `q`, and any byte but a space will do.

### The simulator
`net/switch_console/simulator` is a switch to try scripts on. It asks questions at an optional
login, `enable`, `copy running-config flash:` and `write erase`, and ends a reply when its paging
prompt gets `q`. demo/main.stet drives it, and `stet run demo/main.stet` runs that.

### Speed and memory
A session takes about 2.7 KB. bench/main.stet has 10,000 sessions take turns on one core, in 28 MB.
On a busy shared Xeon they read about 1.1 GB/s in chunks of 4 KB, 0.7 GB/s in chunks of 64 bytes,
and 25 MB/s byte by byte.

## Limits

### Commands and replies
- A command can have at most 256 bytes, and no control byte.
- **A pause just after prompt-like text at the start of a line ends the reply early,** as one may
  after the `#` of `sw1#show clock` in a saved log. The first prompt is learned the same way, so
  wait a little longer during the banner.
- **A missed echo that can't be told from a slow one isn't reported,** so the session stays unready.
- **With `quotes_notices`, a command that's redrawn after its whole echo and a notice is in its own
  reply,** with the prompt before it. If it ends like a question, it may be told as one.
- If a notice interrupts a scrolled command that repeats itself, such as `remark ====…`, the end of
  the echo may come in the reply, or in an open notice.

### Paging prompts
- **A log stalls for good if a notice comes at one of its paging prompts, and that isn't redrawn.**
  The next page's paging prompt then gets no key, if the page has nothing but notices. With
  `quotes_notices` it does, but then a redraw after a real notice gets a spare space.
- **A pattern has to cover the whole paging prompt,** or the rest may end up in the reply. The
  shortest match wins, so `--More-- or (q)uit` needs its own dialect, without the standard patterns.
- If a paging prompt is erased by `ESC[2K` and then a return, and the reply's next line is blank,
  that line is lost.

### Which lines are notices
- **A reply's line that starts with an IOS timestamp is taken for a notice,** as those of an event
  trace are. Send such a command with `quotes_notices`.
- **A debug line with no timestamp is ordinary text.** So is a further line that matches none of the
  dialect's patterns, and any after it. Such text may end up in your reply or cost a spare space,
  and before the echo it can get you `echo_missed` and an early `ready`.
- A sequence number has six digits or more. Where one joins an echo with no line break, the command
  gets the digits that could be its next ones, so long as six are left for the notice. So `1000123:`
  after `show vlan id ` comes as `000123:`, if the command is `show vlan id 10`. The command is
  recognized either way.

### Open notices
- **A notice's last letters go to the command if they could be its next ones.** So if two notices
  precede the echo of `no shutdown` and the first ends in "down", that one loses its "n" and the
  second gains one. The command is still recognized. For the same reason, if an echo ends on a
  notice's line and the reply starts with `-Traceback= `, that may be taken for a further line.
- **Reply text or a prompt that's joined onto a notice in a reply is part of the notice, and ends no
  reply.** If the line had the prompt, the session stays unready with that line in
  `unfinished_line()`. Press Enter to get another prompt.

### Questions
- **A notice's own line is never a question, so one that's joined onto an open notice is missed.**
  So is one that starts as a notice does, with a timestamp for example.
- **If only notices have come since your answer, the same question is taken as a redraw,** so that a
  password is never typed twice. If it was really asked again, the session stays unready.
- **After your answer's whole echo, a notice and then the bare question make a new question,** since
  that's what a wrong password looks like. So a console that pauses just there in a redraw would get
  your answer twice.
- 512 bytes of lines are held for a question, and any number of plain redraws. That only matters if
  notices are on the question's line, or the command quotes them. Past it, those lines go to the
  reply, and a later redraw is a new question. But if you've been told of the question and the
  command doesn't quote notices, it goes on waiting, and later notices come only as notices.

### Answers
- **If text that's no known notice interrupts your answer's echo, the rest of that echo is in the
  reply, even if it's a password.** Once a line of the reply has come, nothing after it is taken for
  the echo or for a redraw of the question.
- **Past the question's own line, an echo is hidden only if it's the answer itself or stars.** So
  the rest of it may come as text if it's damaged, holds a paging prompt or shares a line of over
  512 bytes with a notice. The same goes if text that's no known notice comes before its first byte.
- **A notice in an answer's echo has the limits of one in a command's, so it may hold bytes of your
  answer.** It gets those that it could start with, such as a `.`, `*` or digits just before a
  timestamp. An open one's last letters go to the answer if they could be its next ones, and then a
  later notice gains them. A damaged echo on an open notice's line stays in that notice.
- **If you give one key during an open notice, and the next byte equals it, that's taken as its
  echo,** unless the line ends with the key too. So `y[OK]` gives the reply `[OK]`. But if the
  console had paused inside the notice, just before a `y`, the notice loses that byte, and the rest
  of it is in your reply.
- If an open notice starts between your one key and its echo, and text follows that echo, the whole
  line is the notice.
- If an answer holds the prompt, a prompt that follows it and a notice may be taken for its echo.

### Stops
- **A paging prompt that has had its space gets no second key,** so one more page comes. A handler
  can't call its own session, so have it note what it found, and stop when `feed` has returned.
- **A console that ignores the stop key in a log may wait for good,** since its next page looks like
  notices and a redraw. So may one whose page is just one notice.
- **A stopped reply can still get a spare `q`.** That happens if a paging prompt has had its space
  and is redrawn after two notices or more, when it was erased or the command quotes them. It also
  happens if a redraw follows a blank line or text that's no known notice, if a line of the reply
  starts with `--More--`, and wherever a console that leaves its notices open would get a spare
  space. The `q` is then typed at the prompt, so the session may stay unready with `sw1#q` in
  `unfinished_line()`, or the next command may start with it. Erase it before you press Enter.

### The simulator's limits
- It garbles the echo of a command that isn't ASCII, so a sound script gets `echo_missed`.
- Its `notice_chance` has to be well under 1.0, since at 1.0 it prints notices until memory is full.

## What's proved
The first two rules below are proved for any output in any chunks. **The others are proved for one
call, line or paging prompt at a time,** and whole conversations are only tested. The proofs assume
that your handler succeeds, and a notice or a paging prompt is whatever the dialect's patterns find.
The exact claims are in switch_console.stet and in the files that proved.stet lists.

- **No output can crash a session.** `feed`, `pause`, `send`, `answer`, `stop`, `question` and
  `unfinished_line` always end, never panic and never allocate, apart from what your handler does.
- **Text in the middle of a line never ends a reply.** One ends only at a prompt where the console
  pauses, or that a notice follows with at most one blank line between. Nothing but paging prompts
  has come before that prompt, since the last line feed or since the cursor last moved back. It has
  the learned name or a new one that NOTES.md allows, unless it's the first or `may_rename` is set.
- **You get one `ready` for each reply that ends.** After the echo, a pause at the prompt does end
  the reply, unless that line could be an answer's echo.
- **A call is refused just when it should be.** `send` needs a ready session and a valid command,
  `answer` a waiting question that the text fits, and `stop` a running command. A refusal changes
  nothing. The session isn't ready just after a command or an answer, or while a question waits.
- **A paging prompt gets one key.** One that starts a line is left out of the reply. After the echo,
  it gets a key if it follows a line of the reply, unless that's a quoted notice in a stopped reply.
  It gets none if it's drawn again at once, or after one line that you got as a `notice`. Text gets
  no key, unless it's an open notice that ends with a paging prompt.
- **A notice in an echo comes separately, and the command is still recognized.** That holds for any
  number of notices, at any bytes. A closed one comes exactly if it had a line break first, and each
  byte on an open one's line goes to the notice or to the command. These cases are left out:
  - A line has over 512 bytes, or a pause divides an open notice.
  - The echo is scrolled, damaged or interrupted by other text.
  - The command starts with `$`, or holds the prompt or a notice's whole line.
  - A notice could start in the prompt, or only some of the notices have a line break first.
- **After the echo, a further line never ends a reply.** Nor is it in one, unless the command quotes
  notices. Straight after a question, an answer, a blank line or a line that looks like the prompt,
  that's only tested.
- **A question takes one answer.** No question waits that you weren't told of, and none is told
  while one waits. `answer` gives the keys that are described above. If the question takes a line,
  nothing in the first 512 bytes of its line then comes as reply or other text. Once the reply has
  had a line with text, no later line is taken for the answer's echo. Those last two are only tested
  after a blank line, and if the command quotes notices.
- **A stopped reply gets no space.** Until the session is ready, any key that a line, a paging
  prompt or a pause gives is the stop key. A stop changes nothing else, and each command starts
  without one.

## What's only tested
The tests are in tests/, with a file for each subject. They generate whole conversations on both
kinds of console, and compare every echo, reply, notice, page, prompt and question with the
simulator's own record. These rules rest on tests, apart from the limits above:
- The events are the same however the output is cut into chunks, and no paging prompt, erasure or
  notice goes unnoticed in it. The patterns match what they say, and the standard ones find the
  usual paging prompts, syslog lines and timestamps.
- A reply has every one of its lines, in order, and no notice's first line. A prompt that a notice
  follows does end it, its name is remembered for the next command, and `SendOptions` take effect.
- A damaged echo is reported as missed, a scrolled one is recognized, and a redrawn command is kept
  out of its reply. The command after a `ready` gets its echo. NOTES.md has the exceptions.
- Every page gets its key, even one that has nothing but notices. Erasing a paging prompt costs no
  line and leaves no spaces, and one that ends an open notice is left out of it.
- A pause or an erasure takes nothing from an open notice, and puts none of it in a reply.
- Each question is told, and a script that answers none gets the same replies as from a dialect
  without questions. Your answer is kept out of notices, redraws, later lines and
  `unfinished_line()`.
- A stopped reply gives the same lines, notices and questions as any other would. Its paging prompts
  follow the rule for redraws, of which only the simplest cases are proved.
