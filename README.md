# wrapup
Some renders write their last image and then hold a machine for hours while shutting down. wrapup
runs a renderer on Linux, ends it if it hangs after its work is demonstrably done, and tells the
farm whether the frame is good. With [`--stall`](#giving-up-on-a-stalled-render) it also gives up on
one that hangs before that, and with [`--on-hang`](#seeing-where-it-was-stuck) you can take a stack
trace first.

Build it with `stet release -o out/wrapup`. This example's renderer writes a layer and then hangs:

    out/wrapup --layer beauty=/tmp/beauty.txt --done 'Render complete' \
      --check 'grep -q END "$1"' --grace 2s --report /tmp/report.json \
      sh -c 'echo END > /tmp/beauty.txt; echo Render complete; sleep 1000'

Give `--layer NAME=FILE` once for each layer; several may share a file. `--check` is a shell line
that gets the file in `$1` and the name in `$2`, and exits with 0 if that layer is good. It should
read all the pixels, and mustn't change the file. Don't let it put its work in the background: only
the exit code of its own shell counts, so a bad layer would pass. If the renderer holds back its
output when that isn't a terminal, as most C programs do, add `--terminal`. `--help` lists the rest.

## When a renderer that's done is ended
1. It has printed a `--done` text, on either stream.
2. Every layer's file has changed during this run, isn't empty, and isn't open or mapped for
   writing.
3. Every layer passes `--check`.
4. Then `--grace` passes (2 minutes by default). Any write to a layer's file goes back to step 2.
   The period also starts again if the renderer's processes write more than `--write-allowance`
   bytes in it to files, pipes and [TCP connections](#uploads) (1 MiB by default, to allow for
   logging), or can't be inspected. Raise the allowance for a renderer with a fast heartbeat file,
   or it's never ended. [Writes that Linux doesn't show](#writes-that-linux-doesnt-show) can't
   restart the period.

wrapup then kills the renderer and all that it started, waits for them to go, and checks every layer
again. It has to start the renderer itself, and not a client for one, such as `docker run` or `ssh`.

Any change to a layer's inode, size or modified time will do for step 2, and for the final checks.
So an old frame passes if it's touched, linked to, or finished by an earlier attempt. If your farm
minds that, remove old layers first.

| Outcome | Meaning | Exit code |
|-|-|-|
| `finished` | The renderer exited with 0, and every layer then passed | 0 |
| `hung_after_success` | wrapup ended it, and every layer then passed | 0 |
| `incomplete` | Anything else | 1 |

The outcome is logged on standard error, and `--report` saves it as JSON with each layer's result.
Exit code 2 means that the setup was wrong and nothing was started, and 3 that the final report
couldn't be saved.

### Uploads
Bytes that the renderer's processes send over TCP, on IPv4 or IPv6, count once the other end has
taken them. So an idle or stuck connection doesn't count, and nor does what the renderer receives or
other programs send. An upload has to move more than the allowance in each grace period, which by
default is about 9 KB a second. None of this needs root.

The exact count comes from `ss`, so **install iproute2 on the farm's machines**. While a renderer
that's done holds a connection, wrapup runs `ss` at each look, and with `--stall` it does so from
the start. The log says so if that fails.

Without `ss`, or for a process in another network namespace, wrapup goes by the connection's send
queue. One that has grown since the last look counts its growth, and one that has shrunk counts all
that it held. That can count too much, and it misses an upload whose queue is the same size at every
look: one that the network keeps up with, or a steady one with a small send buffer.

### Writes that Linux doesn't show
- What a helper wrote since the last look (250 ms), if it ends and its parent ignores SIGCHLD.
  Without root, that's also missed for as long as the helper stays a zombie.
- Those of a helper that /proc hides, such as a setuid one when it's mounted with `hidepid`.
- Those through a mapping of a file in memory (tmpfs).
- What's sent on a connection that opens and closes between two looks, or in the last 250 ms of one
  that closes with nothing queued. Uploads by UDP, such as QUIC, usually aren't seen either.
- Whether a `write` went to a socket. So as not to count a byte twice, a look that finds both sent
  bytes and writes to tmpfs, a device or the renderer's own pipes counts just the larger. Writes to
  a disk and to its output do add to what's sent.

## Giving up on a stalled render
With `--stall TIME`, wrapup kills a renderer that shows no sign of life for that long, and all that
it started, and then checks every layer. The outcome is `incomplete` even if they all pass, and the
report has `"stalled":true`, so the farm can retry elsewhere. In every other report that's false.

The period begins when the renderer starts, and again in full whenever:
- A layer's file is written, replaced, created, removed or closed after writing.
- The renderer's processes write and send more than `--write-allowance` bytes in the period, or read
  more than that.
- They use more processor time in it than `--cpu-allowance` (a twentieth of `--stall` by default).
- They print a `--progress` text, of which there can be several, or their first `--done` text.
- They can't be inspected, or a grace period is voided.

It's paused during checks, while a signal has stopped any of the processes, and while the log's
reader holds up their output. A renderer that's done always gets its checks and its whole grace
period.

### Choosing `--stall`
Make it a few times the longest that a healthy render sits idle, such as while it queues for a
licence or waits out a file server's restart. How long a frame takes doesn't matter. If the longest
wait is 5 minutes, try `--stall 15m`. For a render on a graphics card, add `--progress` with a text
that only appears when work gets done, and make `--stall` a few times the longest gap between two of
those. The renderer may need `--terminal` to print them promptly. Raise `--cpu-allowance` if an idle
renderer's polling takes more than 5% of one processor.

Before the message, wrapup reads /proc four times a second, but only examines the layers after each
ninth of a period with no sign of life, and once more before it gives up. So the ending can come a
ninth of `--stall` late, plus about a second.

### What it gets wrong
- **A hang that spins looks alive,** and so does one that keeps reading, writing or touching a
  layer. So does one with a helper that stays stopped, or, without root, one that keeps starting
  detached helpers. Keep the farm's time limit for those.
- **Work that wrapup can't see looks stalled.** That includes a graphics card's, another machine's,
  a service's that the renderer didn't start, and a download by `recv` that stays in memory, since
  Linux only counts `read`. The [writes that Linux doesn't show](#writes-that-linux-doesnt-show) are
  missed here too, as are the reads and processor time of the helpers listed there.

## Seeing where it was stuck
`--on-hang` is a shell line that wrapup runs, and waits for, when it's about to end a renderer that
has hung or stalled:

    --on-hang 'gdb -batch -ex "thread apply all bt" -p "$1"'

Its arguments are the ids of the renderer's living processes, detached helpers included. The one
that wrapup started comes first, if it's alive, and the rest follow in rising order. If that one is
a launch script, trace them all with `for pid; do gdb ... -p "$pid"; done`. A debugger needs the
right to attach, which without root usually means that `kernel.yama.ptrace_scope` is 0.

All that the command prints goes to wrapup's standard error, and its input is empty. It's killed at
`--check-timeout` (5 minutes by default), and whatever it leaves in the background is killed when it
ends. If it fails or times out, the log says so, and the outcome is the same. It isn't run for a
renderer that has exited or crashed, and a request to stop neither runs it nor waits for it.

The renderer is left running, so the command can ask it for a dump of its own. Give that time to
come, as in `--on-hang 'kill -USR1 "$1"; sleep 5'`. **Don't send a signal that ends the renderer.**
One that ends during the command is judged as if it had done so by itself: a death makes a good
frame incomplete, and an exit with 0 lets a stalled render's early images pass.

wrapup doesn't look at the renderer while the command runs, but does once more afterward. If it has
gone back to work, or its dump was over an allowance, the grace or stall period starts again. The
command is run once at most for a hang and once for a stall, so it isn't repeated after that period.

## What's proved
Each proof is about what wrapup saw. Whether it saw everything is in the next section.

**Ending a renderer**
- A renderer is killed as hung only after a completion message was seen, the latest round of checks
  passed every layer, the latest look found every layer ready and counted the renderer's writes, and
  the countdown said that the grace period was over. Otherwise it's only ended if it stalled, its
  first process was seen to have failed, or the wait for it was canceled, as by SIGTERM.
- It isn't killed as hung or stalled if that look found more than the allowance sent over TCP. A
  look gives the countdown no less than it found sent or written, and no more than their sum.
- An open connection with an exact count adds just what that count has grown by, whatever is queued.
  One without adds something exactly when its queue has changed.
- wrapup logs nothing between the latest look and a kill for a hang, so its own lines can't put that
  off. Each process from that look is sent SIGSTOP before any is sent SIGKILL.
- The countdown never says that the period is over while a layer is seen to be unready or changed.
  Either one voids the checks, and the next grace period starts in full. So it does after too many
  bytes were written elsewhere, or a look that couldn't count them. Otherwise it says so exactly
  when the time is up.
- The countdown has the `--grace` and `--write-allowance` that were given, and gets each look once,
  unaltered. A look counts no more time than the clock shows since the previous look or check.
- A layer is ready only if it's a regular file, isn't empty, wasn't seen to be open for writing, and
  differs in inode, size or modified time from any that was there before the render. Two looks at it
  differ if any of those does, or its device, its changed time or its count of inotify's events.

**Giving up**
- A render is only given up on if `--stall` was given, and the looks since the last sign of life add
  up to the whole period, and one more then found no sign and the layers unchanged. The period has
  the `--stall` and the allowances that were given. It counts no look's time twice, and none on
  either side of a look that found the renderer stopped, unless the period has already run out and
  wrapup has decided to give up.
- The period starts again in full exactly when a look finds a changed layer, a progress text or a
  total over its allowance, or can't count one, or the renderer may be done. That the first message
  counts as that is only tested.
- Once wrapup has noticed the message, a renderer is never given up on in a grace period, or by the
  look that voids one. It takes a layer that isn't ready, or layers that haven't changed since the
  latest check failed. Noticing a message that comes during the last look is only tested.
- While the renderer is watched, no check is run before the message.
- Once a renderer has been killed for stalling, the exit code is never 0. The report only says
  `stalled` after such a kill, and then says incomplete.

**`--on-hang`**
- The command is only run when the countdown or the stall period has just said to end the renderer,
  and before wrapup has begun to end it for a hang, a stall or a request to stop. Its first process
  has just been seen not to have failed, which is the only other reason that wrapup signals it.
- Its time limit is the `--check-timeout` that was given. That the wait ends then is only tested.
- After it's run, the renderer isn't killed as hung or stalled until there has been another look, to
  which all of the above applies.

**The outcome**
- An ending is forced only if the renderer was sent SIGKILL, its first process either exited with 0
  or died of that signal and wasn't seen dead beforehand, and each process from the latest look was
  then seen to be gone. One that can't be examined isn't gone.
- The deciding checks run after the ending, on the layers that were given. A layer passes only if
  its check passed, and it was ready and the same before the first check and after the last. If all
  of them meet that, all pass.
- The outcome is a success exactly when the renderer exited with 0 or its ending was forced, and
  every layer passes.
- The exit code is 0 for a success and 1 for an incomplete render, unless it's 2 because nothing was
  started or 3 because the report couldn't be saved. With 0 or 1, the last thing saved to
  `--report` is JSON that has that outcome and says which layers passed. One that says incomplete is
  saved before the renderer starts. Ending by a signal that wrapup received, in place of a code, is
  only tested.
- Before each save, the report's path is compared with every layer's, and nothing is saved if it's
  found to lead to one. A layer whose path can't be followed doesn't stop the save.

## What's only tested
- Gathering the evidence: finding the message, reading /proc to find the renderer's processes, their
  open files and their write counters, adding those up, following a layer's link, and counting
  inotify's events.
- Finding the renderer's connections, reading their counts and queues, following one that's been
  closed, and adding those up.
- Finding the signs of life: processor time, reads, stopped processes, progress texts and changes to
  a layer's file. So is how seldom the layers are examined, and that a check's time is left out.
- That a renderer which is done, or has stalled, does get ended in the end, and that one which ends
  by itself first isn't given up on.
- Reading the command line, and running the renderer and the check with the right arguments.
- That `--on-hang` does get run, with the right ids, and not after a request to stop; that it's
  killed on time, with what it leaves behind; and that its failure leaves the outcome alone.
- Relaying output, the log, the report's wording and field names, and signals.

src/main.tests runs the program in simulated time, and test/ runs it on real processes, which needs
python3, ss and strace. Two rules are checked at run time: a report has one finding for each layer,
and the grace and stall periods have the same allowance of bytes.

It hasn't been tried with a real renderer or graphics card, on NFS or as a user other than root.
test/unprivileged.sh comes closest, as root with no capabilities. That can still open files that
root owns, such as those in /proc of a process that's exiting. So before using wrapup on a farm, run
`stet test --scripts` as the farm's user. Uploads were only tried on the loopback address, and
another network namespace and a machine without IPv6 only in simulation.
