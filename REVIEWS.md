# Reviews

## 2027-01-07, at 89d19a3
I drove sessions from a throwaway caller, with about 110 consoles written by hand and 60,000
conversations from a model of my own. Those mixed both kinds of console, five erasures, three line
endings, notices and pauses at any point, questions, stops and lines around 512 bytes. Another
20,000 added `quotes_notices`. Nothing panicked, and no stopped reply got a space. A line or an
escape sequence of 100 MB took under a second. The slowest input that I found, lines of 500 digits
fed byte by byte, ran at 0.7 MB/s.

MORE is ` --More-- `. ERASE is nine backspaces, eight spaces and nine backspaces. LINK is
`%LINK-3-UPDOWN: Interface Gi1/0/7, changed state to down`. Each case starts ready
at `sw1#`, in the standard dialect, on a console that closes its notices. The console pauses after
each thing that it prints.

### Bugs, worst first
1. **A log stalls for good if a notice comes at one of its paging prompts, and that isn't redrawn.**
   - Input: send `show logging`, with no options. The console prints
     `show logging\r\nLog Buffer:\r\n{MORE}`, then `\r\n{LINK}\r\n`, and then the next page of the
     log, `{ERASE}{LINK}\r\n{LINK}\r\n{MORE}`.
   - Right: a second space, or `q` after a stop. Each paging prompt is answered exactly once
     (SPEC.md), and NOTES.md says that an erasure and several notices make a page of the log.
   - Seen: the notices come, but no key does. The session never gets ready, and `unfinished_line()`
     is empty. It's the same with a page of 22 lines, after a stop, with no line break before the
     notice, and with `\r          \r` or `\r\e[K` for ERASE. The space does come without the first
     LINK, with MORE redrawn after it, or with `quotes_notices`.
2. **After a notice at a paging prompt, an erasure that moves left hides the prompt or changes the
   reply.** LEFT is `\e[10D`, ten spaces and `\e[10D`, which is among the tests' own `erasures`.
   - Input: send `show vlan`, and stop. The console prints `show vlan\r\n10 storage\r\n{MORE}`, and
     then `\r\n{LINK}\r\n{LEFT}sw1#`.
   - Right: the notice and `ready` (rule 4), since a terminal shows just `sw1#` on that line.
   - Seen: the notice, and no `ready`. `unfinished_line()` is ten spaces and `sw1#`.
   - With no stop, and `\r\n{LINK}\r\n{LEFT}20 backup\r\nsw1#`, the reply's second line should be
     `20 backup`. It comes with ten spaces before it, and no warning. In a configuration, that
     would move a line into the section above. Both cases are right with ERASE for LEFT, and on a
     console that leaves its notices open.
3. **With `quotes_notices`, a redrawn command is in its own reply, and can be told as a question.**
   - Input: send `show logging` with `quotes_notices`. A notice comes just before Enter is echoed,
     so the console prints `show logging\r\n{LINK}\r\nsw1#show logging\r\nLog Buffer:\r\nsw1#`.
   - Right: no `sw1#show logging` in the reply. NOTES.md says that if a notice comes as the echo
     ends, a line with the prompt and the command is left out, and it makes no exception here.
   - Seen: the reply is LINK, `sw1#show logging` and `Log Buffer:`. So a script that searches the
     reply of `show logging | include X` for X finds it in the command.
   - If the command is `show logging | include sshd[42]:` and the console pauses after the redraw,
     I get the question `sw1#show logging | include sshd[42]:`. NOTES.md says that a redraw of the
     command is never a question. Both cases are right without the option.

### Known gaps that could hurt, for the owner to decide
README.md or NOTES.md names each of these, and I saw each.
- **A saved console log ends its own reply early, even with `quotes_notices`.** If `more flash:log`
  prints `sw1#\r\n{LINK}\r\nsw1#show clock\r\n12:00\r\n`, I get `ready` at the notice, and the rest
  of the file as `other`. The script has a short reply, and types while the switch is printing.
- **A spare `q` spoils the next command.** After a stop, the switch would get `qshow vlan`. Besides
  the case in README.md, a spare `q` is given for `{ERASE}{LINK}\r\n{LINK}\r\n{MORE}` when that's
  only a redraw after two real notices, and for a line of a banner that starts with `--More--`.
  That line also loses those words, stopped or not.
- **A password can reach the reply,** if the console echoes it and unknown text comes first. After I
  answer `s3cret`, the output `\r\ndebug: x\r\ns3cret\r\n` gives the reply `debug: x`, `s3cret`.
- **A wrong password stalls the session if a notice comes before it's asked for again.** After my
  answer, `\r\n{LINK}\r\nPassword: ` gives no question. A switch may well log each failure there.
- **On a console that leaves its notices open, a reply silently loses a line that's joined onto
  one.** `10 storage\r\n{LINK}20 backup\r\nsw1#` gives just `10 storage`, and `ready`.
- **On that console, a notice loses letters to a password that's never echoed.** After I answer
  `n0tagain`, `\r\n{LINK}\r\n` comes as `… state to dow`, which also gives away the first letter.
