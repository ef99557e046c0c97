# Notes

## Open questions
- **Which consoles?** SPEC.md names no vendor. The package assumes the style of Cisco IOS, which
  many others copy, and lets the caller add other paging prompts and notices. It assumes that a
  notice ends with a line break, and never lands inside a prompt or a paging prompt.
- **Is prompt-like text at the start of a line a prompt?** The bytes can't say: `sw1#` may go on as
  `sw1#show version`, in a saved log or a redrawn command. So it counts only when the caller reports
  that the console has paused there, or when a notice comes straight after it.
- **Is a paging prompt that follows nothing but notices a new one?** It's taken as a redraw, unless
  the one before was erased and several notices came, which makes them a page of the log. So to get
  through a log on a console that never erases, or with pages of one line, set `quotes_notices`.
  With that option every line counts as a page, so a redraw after a real notice gets a spare space.

## Rules that must always hold
1. Prompt-like text in the middle of a line never ends my reply.
2. Each paging prompt is answered exactly once, and isn't in my reply.
3. A notice that interrupts an echo reaches me separately, and my command is still recognized.
4. I'm told to send the next command once for each reply, when all of it has come, in whichever
   configuration mode.
5. What I get doesn't depend on how the output was cut into chunks.
6. A session takes the same memory whatever its console prints, and no output can crash it.

## Other rules
- A prompt is a name, any modes in parentheses, and `#` or `>`, in at most 128 bytes.
- A new prompt has to keep the first 20 bytes of the name, or else keep a mode that it was in, as
  after `hostname`.
- A command has at most 256 bytes and no control bytes. It's typed without its indentation.
- A reply is only ever text that follows its command's echo. If the console returns to its prompt
  after other text instead, the caller gets `echo_missed` and then `ready`.
- An echo that scrolled sideways, as `$` and the end of the command, counts as the echo.
- A paging prompt counts only at the start of a line. It's answered with a space, without a pause.
- Outside an echo, a notice counts only at the start of a line, or after a prompt or paging prompt.
- Only the first line of a notice is known as one.
- If an echo stops at a `.` or `*` and a timestamp follows at once, the notice gets that byte too.
- One blank line just before a notice belongs to the notice. Blank lines at the start of a reply, or
  outside of one, are dropped.
- A line of over 512 bytes comes in pieces, and is judged by its first.
- Backspaces erase, and escape sequences and control bytes other than tab are dropped. A carriage
  return with no line feed ends a line that has text.
