# Notes

## Open questions
- **Which consoles?** SPEC.md names no vendor. The package assumes the style of Cisco IOS, which
  many others copy, and lets the caller add other paging prompts and notices.
- **Is prompt-like text at the start of a line a prompt?** The bytes can't say: `sw1#` may go on as
  `sw1#show version`, in a saved log or a redrawn command. So it counts only when the caller reports
  that the console has paused there, or when a notice comes straight after it.

## Rules that must always hold
1. Prompt-like text in the middle of a line never ends my reply.
2. Each paging prompt is answered exactly once, and isn't in my reply.
3. A notice that interrupts an echo reaches me separately, and my command is still recognized.
4. I'm told to send the next command once for each reply, when all of it has come, in whichever
   configuration mode.
5. What I get doesn't depend on how the output was cut into chunks.
6. A session takes the same memory whatever its console prints, and no output can crash it.
