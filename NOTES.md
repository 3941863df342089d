# Notes

## Open questions
- Linux has no count of what `send` puts on a Unix socket, and doesn't say who closed a TCP
  connection that no look found open. A renderer that's waiting on either can be ended as hung.
  README.md lists both as unseen. Is that enough, or should wrapup be able to guess?

## Rules that must always hold
1. A completion message alone never gets my renderer ended. Every layer also has to be written,
   closed and passed by the checking command, or else the render has to have stalled (rule 7).
2. Any write that's seen to an expected file starts the grace period again, in full.
3. A renderer that's still writing elsewhere, or that can't be inspected, isn't ended. That includes
   one that's seen to be sending more than the allowance over TCP, even while it waits in `close`.
4. A forced ending is a success only if every layer passes its check after the renderer, and all
   that it started, is gone.
5. A frame that's missing or damaged is never reported as a success. A layer counts only if its file
   changed during this run, and any change will do.
6. A renderer that's done and hangs does get ended, and its frame counts as a success. That holds
   when its connections are idle, stuck or refused, however busy the machine's network is.
7. A render is only given up on if I gave `--stall`, and after a whole stall period in which no sign
   of life was seen. README.md lists the signs.
8. A render that's given up on is never a success.
9. `--stall` never cuts short the checks or the grace period of a renderer that's done.
10. Until the message or the render's end, no check is run, and a renderer that keeps a processor
    busy has its layers examined ten times per `--stall` at most.
11. The `--on-hang` command is only started for a renderer that's due to be ended, and before wrapup
    has sent that renderer any signal.
12. A command that fails or never returns doesn't cost a good frame its success, and is never waited
    for beyond its time limit.
13. Ending a hung renderer never lets it remove or change its frame, however it was launched.
14. Unless a renderer goes back to work, how it ends after `--on-hang` starts doesn't change the
    outcome. README.md says what counts as going back to work.

Where rules 3 and 6 clash, rule 3 wins, since a lost frame costs more than a held machine.

## Other rules
- A renderer that exits with a code other than 0, or dies of a signal that wrapup didn't send, is
  incomplete even if every layer passes, unless rule 14 applies.
- Without `--stall`, a hang with a bad, missing or open layer is left to the farm's time limit.
- So may these hangs be, since rule 3 wins. `--stall` only ends the third, as incomplete:
  - Without root, one that keeps starting detached helpers. Only root may read what such a helper
    wrote just before it ended, so each ending starts the grace period again.
  - One that rewrites a tiny file more than twice a second. A write to a disk counts as at least a
    page, so that uses up the default allowance.
  - One that maps a file on another disk with a layer's inode number, which makes the layer look
    open.
  - One that writes to a file whose path is over 4,096 bytes long, and so can't be inspected.
- A connection counts whoever is at the other end, even the renderer itself, and whoever sends on
  it, if the renderer shares the socket with another program. After it's closed, it counts for as
  long as its queue drains. One that's handed to another program stops counting.
- A file in memory counts by how much it grows while the renderer holds it open for writing, whoever
  fills it, unless it's only open to append. Overwriting it counts by how far its offset has moved,
  but only if the renderer made no `write` meanwhile except to a disk or its output. Before the
  message, rule 10 only lets these files be examined when the layers are.
- A byte that's sent by `write` counts twice if the other end only takes it after the next look.
- `ss` is looked for on the PATH and then in /usr/sbin, and gets 10 s. A renderer that holds a
  socket can't be inspected if its TCP tables in /proc can't be read.
- A hung or stalled renderer, or a failed one's helpers, get SIGKILL with no SIGTERM first, since a
  handler might remove the output. They all get SIGSTOP just before, and up to a second to stop.
- If it's still there after `--kill-timeout`, the render is incomplete.
- A completion message is matched as exact text anywhere in a stream. It isn't needed for a normal
  finish, but without one a hang is only ended by `--stall`.
- Helpers that outlive the first process count as the renderer. If that process failed, they're
  killed at once, unless it forbade inspection, which hides the failure until they end or are ended.
- A renderer that's done and stopped by a signal counts as hung. The renderer has a process group of
  its own, so suspending wrapup's group doesn't suspend it.
- Time doesn't count toward the grace or stall period while the log's reader holds up the renderer's
  output, and a pause of wrapup itself, or a slow look, counts for a second at most.
- A stop by a signal pauses the stall period, and doesn't restart it. A debugger's stop does
  neither. What the renderer writes, reads or computes during a pause or a check still counts.
- Any change to a layer's file is a sign of life, whoever makes it, and even a `touch` or a `chmod`.
  So is closing one that was seen open for writing, even if nothing was written. Opening one isn't.
  For this, a file that can't be examined is like a missing one.
- Once a check has failed, the renderer doesn't count as done, so a stall period that runs out
  before the retry, or at the same look, ends it.
- Rules 2, 3, 7 and 9 outrank ending the renderer straight after the `--on-hang` command. wrapup
  looks again, and what happened meanwhile counts as part of the period that had run out, even if
  the command caused it.
- The command is run once at most for a hang, and once for a stall. Otherwise one that provokes a
  large dump would put off the ending for good, against rule 6.
- A stop by a signal during the command doesn't put off giving up, since a debugger that's killed
  may leave one behind. If there was also a sign of life, it pauses the new period as usual.
- The command is still waited for if the renderer exits or fails meanwhile, and a failed one's
  helpers are left until then. While it still counts as hung, they're left to the grace period too,
  since a success mustn't cut off their writes or uploads.
- For rule 14, any change to a layer's file will do, even a `touch` or a `chmod`. Closing one isn't
  a change, and nor is failing to examine it. A command that couldn't be started doesn't count.
- Rule 8 outranks rule 14: a renderer that was traced as hung, and is later given up on, is
  incomplete however it ends.
- A renderer that's judged by rule 14 has no exit code in the report. The log says how it ended.
- At its time limit, or on a request to stop, the command gets SIGKILL with no SIGTERM first. Time
  for which the log's reader holds it up counts toward that limit.
- Its failure is logged after the next look and any kill, so that a full log can't put those off.
- Layers are checked one at a time. While the renderer runs, a check that fails or times out is
  tried again when a file changes, or after a grace period. A final check gets one try. Only the
  exit code of the check's own shell counts, and whatever it leaves in the background is killed.
- A layer whose file changes during the final checks, or is open for writing then, fails. A writer
  that the renderer didn't start is only seen on a local disk, and without root only in a file that
  the user owns and can read.
- SIGTERM, SIGINT or SIGHUP to wrapup sends the renderer SIGTERM, and SIGKILL 10 s later. The render
  is incomplete, and wrapup ends by the signal it got. If wrapup is killed, so is the renderer.
  A log that isn't read delays SIGTERM by 5 s at most, and wrapup gives up on it after 20 s.
- The report is replaced at the start by one that says incomplete, so an old success can't linger.
  A wrong command line leaves it as it was. It isn't saved to a path that leads to a layer's file.
- Output that can't be passed on is dropped with one warning, and doesn't affect the outcome.
- The renderer inherits standard input, unless that's a terminal.
