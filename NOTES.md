# Notes

## Rules that must always hold
1. Prompt-like text in the middle of a line never ends my reply.
2. Each paging prompt is answered exactly once, and isn't in my reply. Erasing it costs me no line
   of the reply, and nothing of a notice. That's apart from the limits that README.md gives.
3. A notice that interrupts an echo reaches me separately, and my command is still recognized,
   whether or not the notice ends with a line break. README.md gives a limit for a scrolled command
   that repeats itself.
4. I'm told to send the next command once for each reply, when all of it has come, in whichever
   configuration mode. Nothing that the reply left on the line then costs that command its echo.
5. What I get doesn't depend on how the output was cut into chunks.
6. A session takes the same memory whatever its console prints, and no output can crash it.
7. A pause inside a notice loses none of it, and puts none of it in my reply, apart from the limit
   that README.md gives for one key in an open notice.
8. No line of a notice that the dialect knows is in my reply, unless my command quotes notices. Nor
   does a notice of several lines cost me my command, a line of my reply or a spare key, or make the
   session ready early.
9. I'm told of each question once, and an answer's keys are given only while a question is waiting,
   once at most. Text that only looks like a question, and that I don't answer, costs me nothing of
   my reply.
10. My answer's echo never reaches me as reply, notice or other text, apart from the limits that
    README.md gives. Once the reply has gone on, none of its later lines is taken for that echo, or
    for a redraw of the question.
11. A stop applies to one command only. Once I've stopped a reply, no space is given for it. On a
    console that closes its notices, I never get two stop keys with nothing but notices between
    them.

## Other rules

### Lines
- Backspaces erase, and escape sequences and control bytes other than tab are dropped. The text of a
  window's title isn't, so it hides a prompt on its line. A carriage return with no line feed ends a
  line that has text. A backspace or another erasure ends the line of an open notice.
- A line of over 512 bytes comes in pieces, and is judged by its first.
- One blank line just before a notice belongs to the notice. Blank lines at the start of a reply, or
  outside of one, are dropped.

### Prompts
- A prompt is a name, any modes in parentheses, and `#` or `>`, in at most 128 bytes.
- A new prompt has to keep the first 20 bytes of the name, or else keep a mode that it was in, as
  `sw2(config)#` does after `sw1(config)#`. The last prompt with other text before it, as in
  `to-sw1(config)#`, doesn't count, so the session stays unready if someone else gives the switch
  such a name. But from one configuration mode to any, a name counts if the command is one word and
  that name, as `hostname leaf9` is. So `no hostname` in a submode needs `may_rename`.

### Commands and their echoes
- A command is typed without its indentation.
- A reply is only ever text that follows its command's echo. If the console returns to its prompt
  after other text instead, the caller gets `echo_missed` and then `ready`. An echo that's joined
  onto anything but a known notice is missed. If a damaged one is joined onto a notice, its letters
  stay in the notice.
- A missed echo can't be told from a slow one if only line breaks come before the prompt. On a
  console that closes its notices, nor can it if a notice comes between an echo that lost its end
  and the prompt, or follows the prompt with no redraw.
- A command may quote the prompt or a notice's tag or timestamp, but its echo can be misread, mostly
  when notices interrupt it. Then it's reported as missed, or a part of it is in the reply. The same
  goes for a command that ends with `*` or digits, if the notices in its echo start with those bytes
  and only some have a line break before them.
- If an echo stops at a `.` or `*` and a timestamp follows at once, the notice gets that byte too.
  If a notice with no line break before it starts with the command's next word, as `2027 Jan …` may,
  it can lose that word. The command is recognized either way.
- An echo that scrolled sideways, as `$` and the latest part of the command, counts as the echo.
  If that part is also the command's end, it counts as the whole echo.
- If a notice comes as the echo ends, a line with the prompt and the command, or with a scrolled
  part of it, is a redraw and is left out of the reply, unless the command quotes notices. On a
  console that leaves its notices open, it has to be drawn after backspaces or another erasure,
  which isn't that of a paging prompt.

### Paging prompts
- A paging prompt at the start of a line is answered without a pause. What follows it is kept, and
  counts as the start of the line. A line break after it isn't a blank line of the reply, unless it
  was erased and drawn again with no line between.
- Elsewhere it counts only at the end of an open notice's line, at a pause, an erasure or a line
  break, and it's left out of the notice. So a notice in a reply that itself stops at `--More--`
  loses those words, and gets a spare space. A pause before the paging prompt's last space leaves
  that on the line.
- A paging prompt that follows nothing but notices is a redraw, unless the one before was erased and
  several notices came, which makes them a page of the log. That erasure counts only if it's on the
  paging prompt's own line, and not after a notice. On a console that leaves its notices open, any
  erasure makes the next paging prompt a new one. So does any quoted notice, so set `quotes_notices`
  to get through a log on a console that never erases, or with pages of one line.
- A move left erases a line of spaces that has had a paging prompt. Once a reply has had one, it
  also erases spaces that were printed after an earlier move back, since a notice may have ended
  that line.

### Stops
- In a stopped reply, a notice's further lines and its own blank line count as part of it, quoted or
  not. A blank line that's dropped, at the reply's start, brings no second stop key.
- A paging prompt between `ready` and my next command gets a space. A space that I give as an answer
  is my own, and is typed in a stopped reply too.

### Notices
- Outside an echo, a notice counts only at the start of a line, or after a prompt, a paging prompt
  or a question. One inside a prompt or a paging prompt isn't handled.
- An IOS timestamp is an uptime, or a date and time that may have `*` or `.` first, a year, a
  fraction and a time zone in capitals. A sequence number may come before it, but is no timestamp.
- A notice's line is known only once a whole pattern has matched, which for its first is usually at
  the space after its timestamp or the colon after its tag. A pause before that gives nothing yet.
- A further line is treated as the notice's first is, and they count as one notice. It has to come
  straight after a line of the notice, with no blank line, paging prompt or erasure between them.
  Nor may the whole echo of a command of several words be between them, on an open notice's line.
  Less of an echo may be the notice's own last letters, so a reply's first line that looks like a
  further line is taken for one then.

### Questions
- A question's 256 bytes include the space after it. A line that's a prompt or a redraw of the
  command is never a question, unless it's a redraw and the command quotes notices. One that matches
  both kinds of pattern takes one key.
- A question is still waiting after a bare line break, or the first bytes of a notice or a redraw.
  It's redrawn only straight after a notice, so after a blank line it's a new one.
- A finished line that looks like a question is held back until a later line shows what it is, and
  any notice after it comes first. A notice on its own line is given as one if I'm told of the
  question or another notice follows. If I don't answer, that notice comes again with the whole line
  in my reply.
- A blank line or a prompt-like one before a question that I was told of is ordinary text, even if
  the console then erases the question for a notice.

### Answers
- If my command quotes notices, those around a question stay in its reply, and come once I answer.
  One that follows a part of my answer's echo, but not all of it, comes separately.
- If nothing but its echo and notices, quoted or not, have come since my answer, a line that could
  be a part of the answer, or stars for it, is taken for that. So is a blank line after a closed
  notice, for Enter. After other text before the first prompt, or blank lines that are dropped, the
  rest of a half-shown answer is still hidden. Stars aren't, and the bare question is a new one.
- The text after one key's echo may be another question, but never a prompt. Before the first prompt
  it's other text.
