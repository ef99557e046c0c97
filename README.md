# switch_console

Divides a network switch's console output into command echoes, replies, paging prompts and
unsolicited notices, so that a script knows when to send its next command. It learns the prompt and
follows it through configuration modes. It does no I/O, and a session takes about 1.2 KB.

Add it to a project with `stet add PATH net/switch_console`.

```stet
import net/switch_console { Dialect, Event, Session }

fn show(event: Event) {
  match event {
    :keys(keys) => Console.print("write {keys.size} byte(s) to the console")
    :echo(command) => Console.print("echo: {command.utf8_lossy()}")
    :echo_missed => Console.print("the command wasn't echoed")
    :reply(piece) => Console.print("reply: {piece.text.utf8_lossy()}")
    :notice(piece) => Console.print("notice: {piece.text.utf8_lossy()}")
    :other(_) => {}  // A banner, for example.
    :ready(prompt) => Console.print("ready at {prompt.utf8_lossy()}")
  }
}

fn main() {
  dialect = Dialect.standard()  // Make one, and share it among your sessions.
  var session = Session(dialect)
  session.feed("Welcome\r\nsw1#", show)
  session.pause(show)  // The console has gone quiet.

  session.send("show vlan", show)
  session.feed("show v\r\n%LINK-3-UPDOWN: Gi1/0/7 down\r\nlan\r\n10 to sw1#\r\n --Mo", show)
  session.feed("re-- \r          \r20 storage\r\nsw1#", show)
  session.pause(show)
}
```
```text
ready at sw1#
write 10 byte(s) to the console
notice: %LINK-3-UPDOWN: Gi1/0/7 down
echo: show vlan
reply: 10 to sw1#
write 1 byte(s) to the console
reply: 20 storage
ready at sw1#
```

## Driving a console
1. `feed` each chunk as it arrives, and write the bytes of each `keys` event to the console.
2. Call `pause` when nothing has arrived for a moment, such as 50 ms. **A prompt is noticed there,**
   since only silence tells `sw1#` from the start of `sw1#show clock` in a saved log. A pause
   anywhere else does no harm, but one that falls just after such a `#` ends the reply early.
   The first prompt is learned the same way, so wait a little longer during the banner.
3. When `is_ready()`, `send` the next command.
4. If the console stays quiet and isn't ready, `unfinished_line()` has what it's asking, such as
   `Password:` or `[confirm]`. Write the answer yourself. To give up on a command, start a new
   Session and press Enter.

`send` takes `SendOptions { quotes_notices: true }` for a command such as `show logging`, whose
lines would otherwise come as notices, and `may_rename: true` for one such as `ssh`.

The standard dialect knows the paging prompts and syslog lines of IOS and its like. For others, write
`Dialect(pagers: standard_pagers + ["Press any key"])`, or the same with `notices`. A pattern may
use `.`, `[a-z]`, `+` and `\`. NOTES.md has the finer rules.

`net/switch_console/simulator` is a switch to try scripts on. demo/main.stet drives it: build that
with `stet build demo/main.stet -o tmp/demo`. No real switch has been tried.

## Without `logging synchronous`
Such a console starts each notice on a new line, but leaves that line open, so whatever comes next
follows on it. The bytes can't show which kind of console you have, so say so:

```stet
var session = Session(dialect, closes_notices: false)
```

If your script then turns `logging synchronous` on, set `session.closes_notices = true` once that
command's reply has ended.

When the console goes quiet in a notice after its prompt, `pause` gives you `ready` and what has
come of the notice. Any more of it comes as further pieces, and the last, which has `ends_line`, may
be empty. A notice in an echo or a reply comes when its line ends. A paging prompt that's joined
onto a notice is answered too, at the next pause.

There are two limits:
- **A notice's last letters may also be the command's next ones. They go to the command,** as many
  as could be its. So if two notices precede the echo of `no shutdown` and the first ends in "down",
  that one loses its "n" and the second gains one. The command is still recognized.
- **Reply text or a prompt may be joined onto a notice in the middle of a reply. That whole line is
  the notice, and it ends no reply.** If it had the prompt, the session stays unready with that line
  in `unfinished_line()`. Press Enter to get another prompt.

## Speed
bench/main.stet has 10,000 sessions take turns on one core, in 12 MB. On a shared Xeon they read
1.2 to 2 GB/s in chunks of 4 KB, about 0.9 GB/s in chunks of 64 bytes, and 30 MB/s byte by byte.

## What's proved
- `feed`, `pause` and `send` always end, never panic and never allocate, whatever the console prints.
  That leaves out your handler.
- A pause ends a reply only if the current line is one word that ends at its only `#` or `>`, and
  perhaps a space. Finding where that line starts is only tested. With `closes_notices: false` it
  may also end one in a notice, but only while the session is holding a prompt. That this was a bare
  prompt just before the notice is only tested.
- `send` is refused unless the session is ready, a refusal changes nothing, and after a command is
  sent the session isn't ready.

## What's only tested
- That a real prompt does end a reply, once, in every mode, and that no prompt-like text in the
  middle of a line does so during `feed`.
- That each paging prompt is answered once and left out, and that notices come separately, even at
  any byte of an echo. Generated conversations are compared with the simulator's own record, on
  both kinds of console.
- That a pause or an erasure takes nothing from an open notice, and puts none of it in a reply.
- That the events are the same however the output is cut into chunks, also for noise.
- That the bit-parallel matchers agree with a plain backtracking one.
