# switch_console

Divides a network switch's console output into command echoes, replies, paging prompts and
unsolicited notices, so that a script knows when to send its next command. It learns the prompt and
follows it through configuration modes. It tells you of questions, such as a login's, and takes your
answers. It can stop a long reply. It does no I/O, and a session takes about 2.7 KB.

Add it to a project with `stet add PATH net/switch_console`.

```stet
import net/switch_console { Dialect, Event, Session }

fn show(event: Event) {
  match event {
    :keys(keys) => Console.print("write {keys.size} byte(s) to the console")
    :echo(command) => Console.print("echo: {command.utf8_lossy()}")
    :echo_missed => Console.print("the command wasn't echoed")
    :question(question) => Console.print("asked: {question.text.utf8_lossy()}")
    :reply(piece) => Console.print("reply: {piece.text.utf8_lossy()}")
    :notice(piece) => Console.print("notice: {piece.text.utf8_lossy()}")
    :other(_) => {}  // A banner, for example.
    :ready(prompt) => Console.print("ready at {prompt.utf8_lossy()}")
  }
}

fn main() {
  dialect = Dialect.standard()  // Make one, and share it among your sessions.
  var session = Session(dialect)
  session.feed("Welcome\r\nUsername: ", show)
  session.pause(show)  // The console has gone quiet.
  session.answer("ops", show)
  session.feed("ops\r\nPassword: ", show)
  session.pause(show)
  session.answer("s3cret", show)
  session.feed("******\r\nsw1#", show)
  session.pause(show)

  session.send("show vlan", show)
  session.feed("show v\r\n%LINK-3-UPDOWN: Gi1/0/7 down\r\nlan\r\n10 to sw1#\r\n --Mo", show)
  session.feed("re-- \r          \r20 storage\r\nsw1#", show)
  session.pause(show)
}
```
```text
asked: Username:
write 4 byte(s) to the console
asked: Password:
write 7 byte(s) to the console
ready at sw1#
write 10 byte(s) to the console
notice: %LINK-3-UPDOWN: Gi1/0/7 down
echo: show vlan
reply: 10 to sw1#
write 1 byte(s) to the console
reply: 20 storage
ready at sw1#
```

## Driving a console
1. `feed` each chunk as it arrives, and write the bytes of each `keys` event to the console.
2. Call `pause` when nothing has arrived for a moment, such as 50 ms. **A prompt is noticed there,**
   since only silence tells `sw1#` from the start of `sw1#show clock` in a saved log. A pause
   anywhere else does no harm, but one that falls just after such a `#` ends the reply early.
   The first prompt is learned the same way, so wait a little longer during the banner. Questions
   are noticed at a pause too, so answer only the ones that you expect.
3. When `is_ready()`, `send` the next command.
4. When you get a `question`, `answer` it. If the console stays quiet with no question and isn't
   ready, `unfinished_line()` may have one that the dialect doesn't know. To give up on a command,
   start a new Session and press Enter.
5. **Give each command a time limit.** A missed echo that can't be told from a slow one isn't
   reported, so the session just stays unready.

`send` takes `SendOptions { quotes_notices: true }` for a command such as `show logging`, whose
lines would otherwise come as notices, and `may_rename: true` for one such as `ssh`.

The standard dialect knows the paging prompts and syslog lines of IOS and its like. For others,
write `Dialect(pagers: standard_pagers + ["Press any key to continue"])`, or the same with
`notices`, `further_lines`, `questions` or `key_questions`. A pattern may use `.`, `[a-z]`, `+`, and
`\` before punctuation. NOTES.md has the finer rules.

A line that starts with an IOS timestamp, a colon and a space is a notice even with no tag, as the
debug line `*Mar  1 00:14:07.351: IP: s=10.0.0.1` is. **The bytes can't tell that from a stamped
line of a reply, such as an event trace's, so send that command with `quotes_notices`.** A debug
line with no timestamp is ordinary text. It may end up in your reply, and before the echo it can get
you `echo_missed` and an early `ready`.

A line that starts with `-Process= ` or `-Traceback= `, straight after a line of a notice, is a
further line of that notice, and comes as a `notice` of its own. **A further line that matches none
of the dialect's patterns is ordinary text,** as are any after it. It may end up in your reply or
cost a spare space, and before the echo it can get you `echo_missed` and an early `ready`.

A notice's sequence number may have six digits or more. Where one joins an echo with no line break,
the bytes may not settle whose a digit is. **The command gets the digits that could be its next
ones, so long as six are left for the notice.** So `1000123:` after `show vlan id ` comes as
`000123:`, if the command is `show vlan id 10`. The command is recognized either way, and a number
that has its own line break before it comes whole.

**A pattern has to cover the whole paging prompt,** or the rest may end up in the reply. The
shortest match wins, so `--More-- or (q)uit` needs its own dialect, without the standard
patterns.

`net/switch_console/simulator` is a switch to try scripts on. It asks questions at an optional
login, `enable`, `copy running-config flash:` and `write erase`, and ends a reply when its paging
prompt gets `q`. demo/main.stet drives it: build that with `stet build demo/main.stet -o tmp/demo`.
No real switch has been tried. The simulator has two limits. It garbles the echo of a command that
isn't ASCII, so a sound script gets `echo_missed`. And `notice_chance` has to be well under 1.0,
since at 1.0 it prints notices until memory is full.

## Other limits
- **A log stalls for good if a notice comes at one of its paging prompts, and that isn't redrawn.**
  The next page's paging prompt then gets no key, if the page has nothing but notices. With
  `quotes_notices` it does.
- **With `quotes_notices`, a command that's redrawn after its whole echo and a notice is in its own
  reply,** with the prompt before it. If it ends like a question, it may be told as one.
- If a notice interrupts a scrolled command that repeats itself, such as `remark ====…`, the end of
  the echo may come in the reply, or in an open notice.
- If a paging prompt is erased by `ESC[2K` and then a return, and the reply's next line is blank,
  that line is lost.

## Stopping a reply
Once you have what you want of a long reply, call `stop`. From then on each paging prompt gets `q`
in place of a space, with no Enter. This goes on from the example above:

```stet
session.send("show tech-support", show)
session.feed("show tech-support\r\nVersion 15.2\r\n --More-- ", show)  // This gets a space.
session.stop()
session.feed("\r          \ruptime 3 days\r\n --More-- ", show)  // This gets q.
session.feed("\r          \rsw1#", show)
session.pause(show)
```
```text
write 18 byte(s) to the console
echo: show tech-support
reply: Version 15.2
write 1 byte(s) to the console
reply: uptime 3 days
write 1 byte(s) to the console
ready at sw1#
```

You can stop at any time from `send` until `ready`, and a second stop adds nothing. At any other
time `stop` fails with `no_command`, and changes nothing. Lines, notices and questions still come,
and the reply ends at the prompt, so keep reading until `ready`. If no paging prompt comes, the
reply runs to its end. `Dialect(stop_key: 3)` gives Control-C in place of `q`. Any byte but a space
will do.

The bytes can't always tell a redraw from a page. So on a console that closes its notices, a stopped
reply's paging prompt gets no key if just one notice has come since the last paging prompt, or if
nothing but notices has come since a stop key. That holds whether or not the command quotes them.

There are three limits:
- **A paging prompt that has had its space gets no second key,** so one more page comes. A handler
  can't call its own session, so have it note what it found, and stop when `feed` has returned.
- **A console that ignores the stop key in a log may wait for good,** since its next page looks like
  notices and a redraw. So may one whose page is just one notice.
- **A stopped reply can still get a spare `q`.** That happens if a paging prompt has had its space
  and is redrawn after two notices or more, when it was erased or the command quotes them. It also
  happens if a redraw follows a blank line or text that's no known notice, if a line of the reply
  starts with `--More--`, and wherever a console that leaves its notices open would get a spare
  space. The `q` is then typed at the prompt, so the session may stay unready with `sw1#q` in
  `unfinished_line()`, or the next command may start with it. Erase it before you press Enter.

## Questions
A question is an unfinished line of at most 256 bytes at which the console pauses, before the first
prompt or after your command's echo. Notices may come between it and the pause, on its line or after
it. In the standard dialect it's `Username:`, `login:` or `Password:`, or ends with `]?` or `]:`,
and those take a line. One that ends with `[confirm]` takes one key. One space may follow. A
dialect's own pattern has to match the whole question, without that space, as `.+\(y/n\)` does.

You get one `question` event, and `question()` returns it for as long as it's waiting. `answer` then
gives the `keys`: your text and Enter, or for one key just that byte, or Enter if the text is empty.
It refuses, and changes nothing, if no question is waiting, or if the text has a control byte or is
over 256 bytes, or over one for a one-key question.

The question and the rest of its line are left out of the reply, other text and `unfinished_line()`,
whether the console echoes your answer, prints stars or prints nothing. Only text after one key's
echo is kept, as a line of the reply. If you don't answer and the console goes on, it wasn't a
question, and its whole line comes in its place in the reply.

There are these limits:
- **A notice's own line is never a question, so one that's joined onto an open notice is missed.**
  So is one that starts as a notice does, with a timestamp for example.
- **If only notices have come since your answer, the same question is taken as a redraw,** so that a
  password is never typed twice. If it was really asked again, the session stays unready.
- **After your answer's whole echo, a notice and then the bare question make a new question,** since
  that's what a wrong password looks like. So a console that pauses just there in a redraw would get
  your answer twice.
- **A notice in an answer's echo has the limits of one in a command's, so it may hold bytes of your
  answer.** It gets those that it could start with, such as a `.`, `*` or digits just before a
  timestamp. An open one's last letters go to the answer if they could be its next ones, and then a
  later notice gains them. A damaged echo on an open notice's line stays in that notice.
- **If you give one key during an open notice, and the next byte equals it, that's taken as its
  echo,** unless the line ends with the key too. So `y[OK]` gives the reply `[OK]`. But if the
  console had paused inside the notice, just before a `y`, the notice loses that byte, and the rest
  of it is in your reply.
- If an open notice starts between your one key and its echo, and text follows that echo, the whole
  line is the notice.
- **Past the question's own line, an echo is hidden only if it's the answer itself or stars.** So
  the rest of it may come as text if it's damaged, holds a paging prompt or shares a line of over
  512 bytes with a notice. The same goes if text that's no known notice comes before its first byte.
- **Once a line of the reply has come, nothing after it is your answer's echo or a redraw of its
  question.** So if text that's no known notice interrupts an echo, the rest of that is in the
  reply.
- If an answer holds the prompt, a prompt that follows it and a notice may be taken for its echo.
- 512 bytes of lines are held for a question, and any number of plain redraws. That only matters if
  notices are on the question's line, or the command quotes them. Past it, those lines go to the
  reply, and a later redraw is a new question. But if you've been told of the question and the
  command doesn't quote notices, it goes on waiting, and later notices come only as notices.

## Without `logging synchronous`
Such a console starts each notice on a new line, but leaves that line open, so whatever comes next
follows on it. The bytes can't show which kind of console you have, so say so:

```stet
var session = Session(dialect, closes_notices: false)
```

If your script then turns `logging synchronous` on, set `session.closes_notices = true` once that
command's reply has ended.

When the console goes quiet in a notice after its prompt, `pause` gives you `ready` and what has
come of the notice. Any more of it comes as further pieces, and the last, which has `ends_line`, may
be empty. A notice in an echo or a reply comes when its line ends. A paging prompt that's joined
onto a notice is answered too, at the next pause. All of that goes for a further line as well.

There are two limits:
- **A notice's last letters may also be the command's next ones. They go to the command,** as many
  as could be its. So if two notices precede the echo of `no shutdown` and the first ends in "down",
  that one loses its "n" and the second gains one. The command is still recognized. For the
  same reason, if an echo ends on a notice's line and the reply starts with `-Traceback= `, that may
  be taken for a further line. NOTES.md says when.
- **Reply text or a prompt may be joined onto a notice in the middle of a reply. That whole line is
  the notice, and it ends no reply.** If it had the prompt, the session stays unready with that line
  in `unfinished_line()`. Press Enter to get another prompt.

## Speed
bench/main.stet has 10,000 sessions take turns on one core, in 28 MB. On a busy shared Xeon they
read about 1.1 GB/s in chunks of 4 KB, 0.7 GB/s in chunks of 64 bytes, and 25 MB/s byte by byte.

## What's proved
All of this assumes that your handler succeeds, and a notice or a paging prompt is whatever the
dialect's patterns find. **Most rules are proved for one line, paging prompt or pause at a time.**
It's only tested that no paging prompt, erasure, open notice or further line goes unnoticed in the
console's bytes, and that your `SendOptions` take effect. The claims are in switch_console.stet and
the proved*.stet files, and their terms are in the *_rules.stet files.

**When a reply ends.** This holds for any output in any chunks.
- `pause` ends a reply only if the line is just a prompt, and perhaps a space. Once the command has
  been echoed, such a pause does end it. That leaves out a line that follows an answer, and starts
  with its question or is a part of the answer.
- Otherwise `feed` or `pause` ends one only at a notice that comes straight after a prompt: on its
  line, or after a line that's just the prompt and at most one blank one. For `pause`, that has to
  be an open notice.
- That prompt has the learned name, or a new one that NOTES.md allows. With `may_rename`, and for a
  session's first prompt, any name will do. That the name is remembered from one command to the
  next is only tested.
- That line is whole. It has all the text since the last line feed, or since the cursor last moved
  back, apart from paging prompts at its start.
- Each line or pause gives `ready` once if it ends a reply, and otherwise not at all.

**Paging prompts.** In a stopped reply, read the stop key for each space here.
- A paging prompt at the start of a line is left out of the reply. Leaving out one that ends an open
  notice is only tested.
- After the echo, a paging prompt that follows a line of the reply gets one space. That leaves out a
  quoted notice in a stopped reply, on a console that closes its notices.
- If it's drawn again at once, or after one line that you got as a `notice`, it gets none. With
  `quotes_notices` that line is in the reply, so the redraw gets a spare space. "Stops", below, has
  the exception.
- If it's erased and another comes at once, that one gets a space on a console that leaves its
  notices open, and none on any other.
- Text gets no key, unless it's an open notice that ends with a paging prompt. That gets one space.
- **That every page gets its key is only tested.** In particular, no proof covers a page that has
  nothing but notices, as a log's may, and the limits above have some that get none.

**Stops**
- `stop` succeeds just from a `send` until the session is ready. A refusal changes nothing, and nor
  does a second stop. A first one changes nothing but the key for paging prompts.
- No output, pause or answer ends a stop before the session is ready. Until then, any key that a
  line, a paging prompt or a pause gives is the dialect's stop key, and is never a space.
- After the echo, on a console that closes its notices, a paging prompt gets no stop key if just a
  notice's first line has come since the last one. After a stop key it gets none if only such lines
  have come, quoted or not, or lines that are never given as reply or other text. That's only tested
  near a question, across a pause or an erasure, for a quoted notice's further lines, and for a line
  of over 512 bytes.
- No stop is left once the session is ready, and each command starts without one.

**Further lines, and a reply's first.** Straight after a question, an answer, a blank line or a line
that looks like the prompt, these are only tested.
- After the echo, a further line never ends a reply. Nor is it in one, unless the command quotes
  notices. A closed one comes whole as a notice, and doesn't use up or renew a page's space.
- In an undamaged echo, a closed one is never given as reply or other text, and never gives `ready`.
- On a console that leaves its notices open, a line after the echo is in the reply however much it
  looks like the command. That leaves out a line that's blank, a bare prompt or over 512 bytes, and
  one that has a notice, a paging prompt or an erasure. The line may be held back as a question
  instead, and that it comes later is only tested.

**Interrupted echoes.** These cover any number of notices, at any bytes of the echo.
- A notice in an echo is given as a notice, none of the line is given as reply or other text, and
  the command's last part gives `echo`. The console may go on where it was, or redraw.
- A closed notice comes exactly, if it had a line break first or could start at no other byte.
- Each byte on an open notice's line goes to the notice or to the command. The notice comes exactly
  if the command doesn't have its last letter, and has taken none from an earlier notice.
- They leave out a line of over 512 bytes, an open notice that a pause divides, an echo that's
  scrolled, damaged or interrupted by other text, a command that starts with `$`, a command that
  holds the prompt or a notice's whole line, and a prompt in which a notice could start. They also
  leave out a console that breaks the line before only some of the notices in one echo.
- Keeping a command out of its reply, when it's redrawn after a whole echo, is only tested, and only
  without `quotes_notices`.

**Questions.** Which lines are questions, and that each one is told, is only tested.
- A line or a paging prompt never tells of a question. A pause tells of one at most, and of none
  while one is waiting. No question waits that you weren't told of.
- `answer` succeeds just when a question is waiting and the text fits it. It then gives the keys
  that are described above, and no question is waiting any more. A refusal changes nothing.
- The session isn't ready while a question is waiting, or just after its answer.
- Once you've answered a question that takes a line, nothing on its line comes as reply, other text,
  an echo or a missed echo. That's proved for the line's first 512 bytes, unless a blank line has
  just come or the command quotes notices. Keeping your answer out of notices, redraws, later lines
  and `unfinished_line()` is only tested.
- Once the reply has had a line with text, no later line is taken for your answer's echo. That's
  only tested after a blank line, and if the command quotes notices.

**Safety**
- `feed`, `pause`, `send`, `answer`, `stop`, `question` and `unfinished_line` always end, never
  panic and never allocate, whatever the console prints. That leaves out your handler.
- `send` takes a command just when the session is ready and the command is valid. A refusal changes
  nothing, and after a command is sent the session isn't ready.

## What's only tested
- That a reply has every one of its lines, in order, and that erasing a paging prompt costs none
  and leaves no spaces, even after a notice. "Other limits" has the exceptions.
- That a line with an IOS timestamp is a notice, and does the same with a tag or without.
- That the command after a `ready` gets its echo, whatever the reply left on the line.
- That a notice's first line in the middle of a reply comes as a notice, and isn't in the reply.
- That a prompt which a notice follows does end a reply, and is learned.
- Whole conversations, which are generated and compared with the simulator's own record, on both
  kinds of console. That covers every echo, reply, notice and prompt, the number of pages,
  commands that scroll sideways, notices of several lines, long sequence numbers, questions and
  stops.
- That a stopped reply gives the same lines, notices and questions as any other would, and the same
  keys apart from the rule for redraws.
- That a script which answers nothing gets the same replies as from a dialect without questions.
- Notices at any byte of an answer's echo, and what's kept after one key.
- Whose a digit is, where a sequence number joins an echo.
- That an open console gets one space for each page, whatever the page holds.
- That a damaged echo is reported as missed. NOTES.md has the cases where it isn't.
- Long notices in an echo, notices with and without line breaks in one echo, and a command that
  quotes the prompt or a notice. NOTES.md has the cases of those last two that go wrong.
- That a pause or an erasure takes nothing from an open notice, and puts none of it in a reply.
- That the events are the same however the output is cut into chunks, also for noise.
- That the bit-parallel matchers agree with a plain backtracking one, and that the standard
  patterns find the usual paging prompts and notices.
