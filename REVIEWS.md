# Reviews

## 2027-01-07, at 89d19a3
I drove sessions from a throwaway caller, with about 110 consoles written by hand and 60,000
conversations from a model of my own. Those mixed both kinds of console, five erasures, three line
endings, notices and pauses at any point, questions, stops and lines around 512 bytes. Another
20,000 added `quotes_notices`. Nothing panicked, and no stopped reply got a space. A line or an
escape sequence of 100 MB took under a second. The slowest input that I found, lines of 500 digits
fed byte by byte, ran at 0.7 MB/s.

MORE is ` --More-- `. ERASE is nine backspaces, eight spaces and nine backspaces. LINK is
`%LINK-3-UPDOWN: Interface Gi1/0/7, changed state to down`. Each case starts ready
at `sw1#`, in the standard dialect, on a console that closes its notices. The console pauses after
each thing that it prints.

### Bugs, worst first
1. **A log stalls for good if a notice comes at one of its paging prompts, and that isn't redrawn.**
   - Input: send `show logging`, with no options. The console prints
     `show logging\r\nLog Buffer:\r\n{MORE}`, then `\r\n{LINK}\r\n`, and then the next page of the
     log, `{ERASE}{LINK}\r\n{LINK}\r\n{MORE}`.
   - Right: a second space, or `q` after a stop. Each paging prompt is answered exactly once
     (SPEC.md), and NOTES.md says that an erasure and several notices make a page of the log.
   - Seen: the notices come, but no key does. The session never gets ready, and `unfinished_line()`
     is empty. It's the same with a page of 22 lines, after a stop, with no line break before the
     notice, and with `\r          \r` or `\r\e[K` for ERASE. The space does come without the first
     LINK, with MORE redrawn after it, or with `quotes_notices`.
2. **After a notice at a paging prompt, an erasure that moves left hides the prompt or changes the
   reply.** LEFT is `\e[10D`, ten spaces and `\e[10D`, which is among the tests' own `erasures`.
   - Input: send `show vlan`, and stop. The console prints `show vlan\r\n10 storage\r\n{MORE}`, and
     then `\r\n{LINK}\r\n{LEFT}sw1#`.
   - Right: the notice and `ready` (rule 4), since a terminal shows just `sw1#` on that line.
   - Seen: the notice, and no `ready`. `unfinished_line()` is ten spaces and `sw1#`.
   - With no stop, and `\r\n{LINK}\r\n{LEFT}20 backup\r\nsw1#`, the reply's second line should be
     `20 backup`. It comes with ten spaces before it, and no warning. In a configuration, that
     would move a line into the section above. Both cases are right with ERASE for LEFT, and on a
     console that leaves its notices open.
3. **With `quotes_notices`, a redrawn command is in its own reply, and can be told as a question.**
   - Input: send `show logging` with `quotes_notices`. A notice comes just before Enter is echoed,
     so the console prints `show logging\r\n{LINK}\r\nsw1#show logging\r\nLog Buffer:\r\nsw1#`.
   - Right: no `sw1#show logging` in the reply. NOTES.md says that if a notice comes as the echo
     ends, a line with the prompt and the command is left out, and it makes no exception here.
   - Seen: the reply is LINK, `sw1#show logging` and `Log Buffer:`. So a script that searches the
     reply of `show logging | include X` for X finds it in the command.
   - If the command is `show logging | include sshd[42]:` and the console pauses after the redraw,
     I get the question `sw1#show logging | include sshd[42]:`. NOTES.md says that a redraw of the
     command is never a question. Both cases are right without the option.

### Known gaps that could hurt, for the owner to decide
README.md or NOTES.md names each of these, and I saw each.
- **A saved console log ends its own reply early, even with `quotes_notices`.** If `more flash:log`
  prints `sw1#\r\n{LINK}\r\nsw1#show clock\r\n12:00\r\n`, I get `ready` at the notice, and the rest
  of the file as `other`. The script has a short reply, and types while the switch is printing.
- **A spare `q` spoils the next command.** After a stop, the switch would get `qshow vlan`. Besides
  the case in README.md, a spare `q` is given for `{ERASE}{LINK}\r\n{LINK}\r\n{MORE}` when that's
  only a redraw after two real notices, and for a line of a banner that starts with `--More--`.
  That line also loses those words, stopped or not.
- **A password can reach the reply,** if the console echoes it and unknown text comes first. After I
  answer `s3cret`, the output `\r\ndebug: x\r\ns3cret\r\n` gives the reply `debug: x`, `s3cret`.
- **A wrong password stalls the session if a notice comes before it's asked for again.** After my
  answer, `\r\n{LINK}\r\nPassword: ` gives no question. A switch may well log each failure there.
- **On a console that leaves its notices open, a reply silently loses a line that's joined onto
  one.** `10 storage\r\n{LINK}20 backup\r\nsw1#` gives just `10 storage`, and `ready`.
- **On that console, a notice loses letters to a password that's never echoed.** After I answer
  `n0tagain`, `\r\n{LINK}\r\n` comes as `… state to dow`, which also gives away the first letter.

## 2027-01-07, second review, at eb3bad8
The code is the same, so the bugs above stand. I looked at what one command leaves for the next, how
long an answer stays hidden, commands that scroll, other dialects and the simulator. I drove about
70 consoles written by hand, and 240,000 conversations from a model of my own. Those had up to three
commands, odd prompts and answers, six erasures, five line endings and six kinds of timestamp.
Another 48,000 runs of noise in four dialects, with `closes_notices` changed on the way, gave the
same events whole and byte by byte. Nothing panicked.

MORE, ERASE and LINK are as above, and so is the start of each case.

### Bugs, worst first
1. **If the prompt comes on the line of a paging prompt that wasn't erased, the next command's reply
   is lost.**
   - Input: send `show vlan`, and stop. The console prints `show vlan\r\n10 storage\r\n{MORE}`, and
     then `sw1#`, and I get `ready`. Send `show clock`. It prints `show clock\r\n12:00\r\nsw1#`.
   - Right: the echo, the reply `12:00` and `ready`. The echo is exact. NOTES.md allows for a console
     that never erases, and says that what follows a paging prompt counts as the start of its line.
   - Seen: ` --More-- sw1#show clock` and `12:00` as `other`, then `echo_missed` and `ready`. A
     script that tries again runs the command twice. If the command is `write erase`, and the
     console prints `write erase\r\nErase? [confirm]`, I get no question and the session stalls.
   - It's the same on a console that leaves its notices open, with no stop, and if the console
     erases by `\e[2K\e[G` or `\e[G\e[K`. It's right with ERASE or a line break before `sw1#`.
2. **After a notice near an answer, later lines of the reply are dropped with no warning.**
   - Input: send `copy tftp: flash:`, and answer `Remote host []? ` with `10.1.1.1`. A notice joins
     the whole echo, so the console prints
     `10.1.1.1000123: {LINK}\r\n\r\nLoading\r\n*****\r\n1\r\nDone\r\nsw1#`.
   - Right: all four lines. NOTES.md takes a line for the answer or its stars only if nothing but
     the echo and notices have come since, and here `Loading` has.
   - Seen: the reply is `Loading`, `Done`. With the answer `server` it's whole.
   - On a console that leaves its notices open, answer `Password: ` with `n0tagain`, which isn't
     echoed. Then `\r\n{LINK}\r\nWelcome\r\n*****\r\nStaff only\r\nsw1#` loses `*****`. And
     `\r\n{LINK}\r\n% Bad password\r\n{LINK}\r\nPassword: ` gives no question, so the session
     stalls. Both are right with the password `s3cret!!`.
3. **The end of a scrolled command that repeats itself goes to its reply, or to a notice.**
   - Input: send `remark ` and 80 `=`. The console prints the first 70 bytes, 70 backspaces, `$` and
     62 `=`, and then `\r\n{LINK}\r\n====\r\nsw1#`, where `====` is the rest of the echo.
   - Right: the notice, the echo, no reply and `ready` (rule 3). NOTES.md's exceptions are for
     commands that quote a prompt or a tag, or that end with `*` or digits.
   - Seen: the reply is `====`, and a script may well take any reply to such a command for an error.
     On a console that leaves its notices open, `\r\n{LINK}====\r\nsw1#` gives the notice
     `{LINK}====`. Both are right for a remark of that size that doesn't repeat.
4. **Erasing a paging prompt by `\e[2K\r` costs a blank line of the reply.**
   - Input: send `show vlan`. The console prints `show vlan\r\n10 storage\r\n{MORE}`, and then
     `\e[2K\r\r\n20 backup\r\nsw1#`.
   - Right: `10 storage`, a blank line and `20 backup` (rule 2), as with `\r\e[2K`.
   - Seen: `10 storage`, `20 backup`.
5. **The simulator garbles the echo of a command that isn't ASCII.**
   - Input: with a simulated switch and no notices, send `configure terminal`, `interface Gi1/0/1`
     and `description café`.
   - Right: the echo and `ready`, which a session gives if the console echoes those same bytes.
   - Seen: the simulator prints `description cafÃ©`, so a sound script gets `echo_missed`.
6. **The simulator fills memory if every place is to have a notice.**
   - Input: `Switch(Habits { notice_chance: 1.0 }, seed: 1)`.
   - Right: a notice at each place where one can come, as the field's comment says, or a refusal.
   - Seen: it had printed nothing and taken 2.3 GB when I ended it after 3 seconds.

### More known gaps that could hurt, for the owner to decide
Each follows from a rule in README.md or NOTES.md, and I saw each.
- **One unknown line before an echo can put a script a command ahead from then on.** I send
  `show vlan`, and `\r\ndebug: x\r\nsw1#` gives `echo_missed` and `ready`. If I send the next command
  at once, the late echo and reply of `show vlan` are its missed echo, and so on for each command.
  All of them run, and none gets a reply. An IOS debug line has no tag, so it's such a line.
- **A session that's logged out while it's idle still says that it's ready.** `\r\nUsername: ` gives
  no event, so my next command is typed as a name. The `Password: ` after it isn't told either.
- **A pause inside the redraw of a command ends its reply before it starts.** After
  `show vlan\r\n{LINK}\r\nsw1#` I get the echo, no reply and `ready`. The reply then comes as
  `other`.
- **A password can be asked for twice, if a notice has a blank line after it.** After my answer, the
  redraw in `\r\n{LINK}\r\n\r\nPassword: ` is a new question. The switch would get the second answer
  as a command.
- **A prompt straight after one key's echo stalls the session.** I answer `Clear? [confirm]` with
  `y`, and `ysw1#` gives no `ready`.
- **With `may_rename`, a banner's line and a notice can teach the wrong prompt for good.**
  `ssh sw2\r\nWelcome>\r\n{LINK}\r\nsw2>` gives `ready` at `Welcome>`, and the next command never
  ends.
