# Notes

## Open questions
1. **Should the rest of an answer's echo stay hidden after text that's no known notice?** In a reply
   it doesn't, since that text is a line of the reply, and rule 17 says so. So the rest of a
   password that the console echoes can reach the reply, which README.md gives as a limit of
   rule 11. Before the first prompt there's no reply, and the rest of its letters are still hidden.

## Rules that must always hold
1. Prompt-like text in the middle of a line never ends my reply.
2. Each paging prompt is answered exactly once, and isn't in my reply. Erasing it costs me no line
   of the reply, and nothing of a notice. That's apart from the limits that README.md gives.
3. A notice that interrupts an echo reaches me separately, and my command is still recognized,
   whether or not the notice ends with a line break. README.md gives a limit for a scrolled command
   that repeats itself.
4. I'm told to send the next command once for each reply, when all of it has come, in whichever
   configuration mode.
5. What I get doesn't depend on how the output was cut into chunks.
6. A session takes the same memory whatever its console prints, and no output can crash it.
7. A pause inside a notice loses none of it, and puts none of it in my reply, apart from the limit
   that README.md gives for one key in an open notice.
8. No line of a notice that the dialect knows is in my reply, unless my command quotes notices.
9. A notice of several lines never costs me my command, a line of my reply or a spare key, and never
   makes the session ready early.
10. I'm told of each question once, and an answer's keys are given only while a question is waiting,
    once at most.
11. My answer's echo never reaches me as reply, notice or other text, apart from the limits that
    README.md gives.
12. Text that only looks like a question, and that I don't answer, costs me nothing of my reply.
13. Once I've stopped a reply, no space is given for it. So a dialect's stop key can't be a space.
14. A stop applies to one command only.
15. Once I'm told that I can send, nothing that an earlier reply left on the line costs my next
    command its echo.
16. On a console that closes its notices, I never get two stop keys with nothing but notices between
    them.
17. Once the reply has gone on after my answer, none of its later lines is taken for that answer's
    echo, or for a redraw of its question.

## Other rules
- Consoles are in the style of Cisco IOS. A notice inside a prompt or a paging prompt isn't handled.
- Prompt-like text at the start of a line is a prompt only if the console pauses there, or a notice
  comes straight after it, with at most one blank line between them. What follows a paging prompt
  counts as the start of its line.
- A paging prompt that follows nothing but notices is a redraw, unless the one before was erased and
  several notices came, which makes them a page of the log. That erasure counts only if it's on the
  paging prompt's own line, and not after a notice. So to get through a log on a console that never
  erases, or with pages of one line, set `quotes_notices`. With that option every line counts as a
  page, so a redraw after a real notice gets a spare space. README.md has the rule for a stopped
  reply.
- A line break after a paging prompt isn't a blank line of the reply, unless that prompt was erased
  and drawn again with no line between.
- A console that leaves its notices open never redraws, so there a paging prompt that comes after
  the last was erased is always a new one.
- A prompt is a name, any modes in parentheses, and `#` or `>`, in at most 128 bytes.
- A new prompt has to keep the first 20 bytes of the name, or else keep a mode that it was in. The
  last prompt with other text before it, as in `to-sw1(config)#`, doesn't count. But from one
  configuration mode to any, a name counts if the command is one word and that name, as
  `hostname leaf9` is. So `no hostname` in a submode needs `may_rename`.
- If someone else gives the switch a name that ends with its old one, the session stays unready.
  A line with any other name in the same configuration mode, such as `sw2(config)#`, is a prompt.
- A command has at most 256 bytes and no control bytes. It's typed without its indentation.
- A command may quote the prompt or a notice's tag or timestamp, but its echo can be misread, mostly
  when notices interrupt it. Then it's reported as missed, or a part of it is in the reply. The same
  goes for a command that ends with `*` or digits, if the notices in its echo start with those bytes
  and only some have a line break before them.
- A reply is only ever text that follows its command's echo. If the console returns to its prompt
  after other text instead, the caller gets `echo_missed` and then `ready`.
- A missed echo that can't be told from a slow one isn't reported, and the session stays unready.
  That happens if only line breaks come before the prompt. On a console that closes its notices, it
  also happens if a notice comes between an echo that lost its end and the prompt, or follows the
  prompt with no redraw.
- An echo that scrolled sideways, as `$` and the latest part of the command, counts as the echo.
  If that part is also the command's end, it counts as the whole echo.
- If a notice comes as the echo ends, a line with the prompt and the command, or with a scrolled
  part of it, is a redraw and is left out of the reply, unless the command quotes notices. On a
  console that leaves its notices open, it has to be drawn after backspaces or another erasure,
  which isn't that of a paging prompt.
- A paging prompt at the start of a line is answered without a pause. Elsewhere it counts only at
  the end of an open notice's line, at a pause, an erasure or a line break, and it's left out of the
  notice. So a notice in a reply that itself stops at `--More--` loses those words, and gets a spare
  space. A pause before the paging prompt's last space leaves that on the line.
- In a stopped reply, a notice's further lines and its own blank line count as part of it, quoted or
  not. A blank line that's dropped, at the reply's start, brings no second stop key.
- A stop ends at `ready`, so a paging prompt between that and my next command gets a space. A space
  that I give as an answer is my own, and is typed in a stopped reply too.
- The rest of a paging prompt's line is kept, since it may be the reply's next line.
- Outside an echo, a notice counts only at the start of a line, or after a prompt, a paging prompt
  or a question.
- An IOS timestamp is an uptime, or a date and time that may have `*` or `.` first, a year, a
  fraction and a time zone in capitals. A sequence number may come before it, but is no timestamp.
- A notice's line is known only once a whole pattern has matched, which for its first is usually at
  the space after its timestamp or the colon after its tag. A pause before that gives nothing yet.
- A further line is treated as the notice's first is, and they count as one notice. It has to come
  straight after a line of the notice, with no blank line, paging prompt or erasure between them.
  Nor may the whole echo of a command of several words be between them, on an open notice's line.
  Less of an echo may be the notice's own last letters, so a reply's first line that looks like a
  further line is taken for one then.
- An echo that's joined onto anything but a known notice is missed. If a damaged one is joined onto
  a notice, its letters stay in the notice.
- If an echo stops at a `.` or `*` and a timestamp follows at once, the notice gets that byte too.
  If a notice with no line break before it starts with the command's next word, as `2027 Jan …` may,
  it can lose that word. The command is recognized either way.
- One blank line just before a notice belongs to the notice. Blank lines at the start of a reply, or
  outside of one, are dropped.
- A line of over 512 bytes comes in pieces, and is judged by its first.
- Backspaces erase, and escape sequences and control bytes other than tab are dropped. The text of a
  window's title isn't, so it hides a prompt on its line. A carriage return with no line feed ends a
  line that has text. A backspace or another erasure ends the line of an open notice, and takes
  nothing from it.
- A move left erases a line of spaces that has had a paging prompt. Once a reply has had one, it
  also erases spaces that were printed after an earlier move back, since a notice may have ended
  that line.
- A question's 256 bytes include the space after it. A line that's a prompt, a redraw of the command
  or the start of a notice, such as a timestamp, is never a question. But a redraw may be one if the
  command quotes notices. One that matches both kinds of pattern takes one key.
- A question is still waiting after a bare line break, or the first bytes of a notice or a redraw.
  It's redrawn only straight after a notice, so after a blank line it's a new one.
- A notice on the line of a question that I don't answer comes twice: as a notice when I'm told of
  the question, and then with the whole line in my reply.
- A finished line that looks like a question is held back until a later line shows what it is. Any
  notice after it comes first. A notice on its line is also given as one if another notice follows.
- If my command quotes notices, those around a question stay in its reply, and come once I answer.
  One that follows a part of my answer's echo, but not all of it, comes separately.
- If nothing but its echo and notices have come since my answer, a line that could be a part of the
  answer, or stars for it, is taken for that. So is a blank line after a closed notice, for Enter.
  A notice that my command quotes is still only a notice here.
- After other text before the first prompt, or blank lines that are dropped, the rest of a
  half-shown answer is still hidden. Stars aren't, and the bare question is a new one.
- The text after one key's echo may be another question, but never a prompt. Before the first prompt
  it's other text.
- A blank line or a prompt-like one before a question that I was told of is ordinary text, even if
  the console then erases the question for a notice.
