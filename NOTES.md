# Notes

## Rules that must always hold
1. A completion message alone never gets my renderer ended. Every layer also has to be written,
   closed and passed by the checking command, or else the render has to have stalled (rule 7).
2. Any write that's seen to an expected file starts the grace period again, in full.
3. A renderer that's still writing elsewhere, or that can't be inspected, isn't ended. That includes
   one that's seen to be sending more than the allowance over TCP, even while it waits in `close`.
4. A forced ending is a success only if every layer passes its check after the renderer, and all
   that it started, is gone.
5. A frame that's missing or damaged is never reported as a success. A layer counts only if its file
   changed during this run, and any change will do.
6. A renderer that's done and hangs does get ended, and its frame counts as a success. That holds
   when its connections are idle, stuck or refused, however busy the machine's network is. Where
   this clashes with rule 3, that one wins, since a lost frame costs more than a held machine.
7. A render is only given up on if I gave `--stall`, and after a whole stall period in which no sign
   of life was seen. README.md lists the signs.
8. A render that's given up on is never a success, however it ends, and even if `--on-hang` was run
   for it as hung before that. This outranks rule 12.
9. `--stall` never cuts short the checks or the grace period of a renderer that's done.
10. Until the message or the render's end, no check is run, and a renderer that keeps a processor
    busy has its layers examined ten times per `--stall` at most.
11. The `--on-hang` command is only started for a renderer that's due to be ended, and before wrapup
    has sent that renderer any signal. It's never waited for beyond its time limit.
12. A command that fails or never returns doesn't cost a good frame its success. Once it has
    started, how the renderer ends doesn't change the outcome either, unless the renderer goes back
    to work. README.md says what counts as that.
13. Ending a hung renderer never lets it remove or change its frame, however it was launched.

## Other rules

### Evidence
- A connection counts whoever is at the other end, even the renderer itself, and whoever sends on
  it, if the renderer shares the socket with another program. One that's handed to another program
  stops counting. A byte that's sent by `write` counts twice if the other end only takes it after
  the next look.
- `ss` is looked for on the PATH and then in /usr/sbin, and gets 10 s. A renderer that holds a
  socket can't be inspected if its TCP tables in /proc can't be read.
- A file in memory counts by how much it grows while the renderer holds it open for writing, whoever
  fills it, unless it's only open to append. Overwriting it counts by how far its offset has moved,
  but only if the renderer made no `write` meanwhile except to a disk or its output. Before the
  message, rule 10 only lets these files be examined when the layers are.
- Any change to a layer's file, whoever makes it, and even a `touch` or a `chmod`, is a sign of life
  (rule 7), and counts as going back to work (rule 12). Closing one that was seen open for writing
  is only a sign of life, even if nothing was written, and opening one is neither. A file that can't
  be examined is like a missing one for rule 7, and is unchanged for rule 12.

### Time
- Time doesn't count toward the grace or stall period while the log's reader holds up the renderer's
  output, and a pause of wrapup itself, or a slow look, counts for a second at most. What the
  renderer writes, reads or computes during a pause or a check still counts.
- A stop by a signal doesn't hold up the grace period, so a renderer that's done and stopped counts
  as hung. It pauses the stall period without restarting it, and a debugger's stop does neither. A
  stop during `--on-hang` doesn't put off giving up, since a debugger that's killed may leave one
  behind, but if there was also a sign of life, it pauses the new period as usual.

### Checks
- Layers are checked one at a time, and whatever a check leaves in the background is killed.
- While the renderer runs, a check that fails or times out is tried again when a file changes, or
  after a grace period. Until then the renderer doesn't count as done, so a stall period that runs
  out first, or at the same look, ends it.
- A final check gets one try. A layer whose file changes during the final checks, or is open for
  writing then, fails.

### `--on-hang`
- Rules 2, 3, 7 and 9 outrank ending the renderer straight after the command. What happened while it
  ran counts as part of the period that had run out, even if the command caused it.
- The command is still waited for if the renderer exits or fails meanwhile, and a failed one's
  helpers are left until then. While it still counts as hung, they're left to the grace period too,
  since a success mustn't cut off their writes or uploads.
- A renderer whose ending is set aside by rule 12 has no exit code in the report, and the log says
  how it ended. A command that couldn't be started sets nothing aside.
- At its time limit, or on a request to stop, the command gets SIGKILL with no SIGTERM first. A full
  log can't put off that or the renderer's ending: time for which its reader holds the command up
  counts toward the limit, and the command's failure is logged after the next look and any kill.

### Processes and signals
- The renderer has a process group of its own, so suspending wrapup's group doesn't suspend it. It
  inherits standard input, unless that's a terminal.
- Helpers that outlive the first process count as the renderer. If that process failed, they're
  killed at once, unless it forbade inspection, which hides the failure until they end or are ended.
- A hung or stalled renderer, or a failed one's helpers, get SIGKILL with no SIGTERM first, since a
  handler might remove the output. They all get SIGSTOP just before, and up to a second to stop.
- SIGTERM, SIGINT or SIGHUP to wrapup sends the renderer SIGTERM, and SIGKILL 10 s later. The render
  is incomplete, and wrapup ends by the signal it got. If wrapup is killed, so is the renderer.
  A log that isn't read delays SIGTERM by 5 s at most, and wrapup gives up on it after 20 s.

### The report and the log
- The report is replaced at the start by one that says incomplete, so an old success can't linger.
  A wrong command line leaves it as it was.
- Output that can't be passed on is dropped with one warning, and doesn't affect the outcome.
