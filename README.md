# wrapup
On a rendering farm, some renders write their last image and then hold a machine for hours while
shutting down. wrapup is a Linux command that runs the renderer, ends it if it hangs after its work
is demonstrably done, and tells the farm whether the frame is good.

## A first run
Build it in this folder:

    stet release -o out/wrapup

In this example a shell line stands in for the renderer. It writes one image layer, says that it's
done, and then hangs.

    out/wrapup --layer beauty=/tmp/beauty.txt --done 'Render complete' \
      --check 'grep -q END "$1"' --grace 2s --report /tmp/report.json \
      sh -c 'echo END > /tmp/beauty.txt; echo Render complete; sleep 1000'

wrapup ends it after about three seconds, and exits with 0:

    Render complete
    wrapup: the renderer says that it's done
    wrapup: every layer passes its check, so a grace period of 2s begins
    wrapup: the grace period is over, so the renderer is being ended
    wrapup: hung_after_success: the renderer hung after its work was done, and was ended

For a real render, put the renderer's own command line after the options. It has to be the renderer
itself or its launch script, and not a client for one, such as `docker run` or `ssh`. The first
three of these options are required, and `--help` lists the rest.
- `--layer NAME=FILE` names a layer that the render should write. Give it once for each layer.
  Several layers may share a file.
- `--done TEXT` is what the renderer prints when it's done. It's matched as exact text, anywhere on
  either stream. A renderer that exits by itself doesn't have to print it.
- `--check COMMAND` is a shell line that gets a layer's file in `$1` and its name in `$2`, and exits
  with 0 if that layer is good. It should read all the pixels, and mustn't change the file.
- `--grace TIME` is how long a renderer that's done has to be quiet before it's ended. The default
  is 2 minutes.
- `--terminal` is needed if the renderer holds back its output when that isn't a terminal, as most C
  programs do.
- `--report FILE` saves the outcome as JSON, with each layer's result.

## Outcomes
Once the renderer has ended, wrapup checks every layer, and logs one of these on standard error.

| Outcome | Meaning | Exit code |
|-|-|-|
| `finished` | The renderer exited with 0, and every layer then passed. | 0 |
| `hung_after_success` | wrapup or `--on-hang` ended its hang, and every layer then passed. | 0 |
| `incomplete` | Anything else happened. | 1 |

So even with good layers, a render is incomplete if the renderer fails or crashes by itself, or is
still there `--kill-timeout` after it was killed. Exit code 2 means that the setup was wrong and
nothing was started, and 3 means that the final report couldn't be saved.

Before you use wrapup on a farm, read its [limits](#limits), and see [what's proved](#whats-proved)
and [what's only tested](#whats-only-tested).

## When a renderer that's done is ended
About four times a second, wrapup examines the renderer's processes and the layers' files. That's
called a *look*. It ends the renderer once all of these have happened:
1. The renderer has printed a `--done` text.
2. Every layer is *ready*. That means that its file is a regular one, has changed during this run,
   isn't empty, and isn't seen to be open or mapped for writing.
3. Every layer has passed `--check`.
4. The *grace period*, `--grace`, has then gone by. Any write to a layer's file goes back to step 2.
   The period also starts again if the renderer's processes can't be inspected, or if they write
   more than `--write-allowance` bytes elsewhere in it.

wrapup then kills the renderer and all that it started, waits for them to go, and checks every layer
again. None of the renderer's signal handlers gets to run, even under `script`, `setsid` or
`timeout`, because wrapup stops every process, and kills them in an order that doesn't let Linux
wake one with SIGHUP.

### What counts toward the allowance
The allowance is 1 MiB by default, so that a hung renderer can go on logging. It covers what the
renderer's processes write to files and pipes, and what they send over TCP, on IPv4 or IPv6.

Bytes that are sent count once the other end has taken them. So an idle or stuck connection doesn't
count, and nor does what the renderer receives or other programs send. An upload has to move more
than the allowance in each grace period, which by default is about 9 KB a second. A connection
that's been closed counts while its queue drains, which covers a renderer that waits for that with
SO_LINGER. None of this needs root.

The exact count comes from `ss`, so **install iproute2 on the farm's machines**. While a renderer
that's done holds a connection, wrapup runs `ss` at each look, and with `--stall` it does so from
the start. The log says so if that fails.

## Giving up on a stalled render
With `--stall TIME`, wrapup also ends a renderer that hangs before its work is done. If one shows no
sign of life for that long, wrapup kills it and all that it started, and then checks every layer.
The outcome is `incomplete` even if they all pass, and the report has `"stalled":true`, so the farm
can retry elsewhere. In every other report that's false.

The period begins when the renderer starts, and again in full at each of these signs of life:
- A layer's file is written, replaced, created, removed or closed after writing.
- The renderer's processes write and send more than `--write-allowance` bytes in the period, or read
  more than that.
- They use more processor time in it than `--cpu-allowance` (a twentieth of `--stall` by default).
- They print a `--progress` text, of which there can be several, or their first `--done` text.
- They can't be inspected, or a grace period is voided.

It's paused during checks, while a signal has stopped any of the processes, and while the log's
reader holds up their output. A renderer that's done always gets its checks and its whole grace
period.

### Choosing `--stall`
Make it a few times the longest that a healthy render sits idle, such as while it queues for a
licence or waits out a file server's restart. How long a frame takes doesn't matter. If the longest
wait is 5 minutes, try `--stall 15m`. For a render on a graphics card, add `--progress` with a text
that only appears when work gets done, and make `--stall` a few times the longest gap between two of
those. The renderer may need `--terminal` to print them promptly. Raise `--cpu-allowance` if an idle
renderer's polling takes more than 5% of one processor.

Before the message, wrapup reads /proc four times a second, but only examines the layers after each
ninth of a period with no sign of life, and once more before it gives up. So the ending can come a
ninth of `--stall` late, plus about a second.

## Seeing where it was stuck
`--on-hang` is a shell line that wrapup runs, and waits for, when it's about to end a renderer that
has hung or stalled:

    --on-hang 'gdb -batch -ex "thread apply all bt" -p "$1"'

Its arguments are the ids of the renderer's living processes, detached helpers included. The one
that wrapup started comes first, if it's alive, and the rest follow in rising order. If that one is
a launch script, trace them all with `for pid; do gdb ... -p "$pid"; done`. A debugger needs the
right to attach, which without root usually means that `kernel.yama.ptrace_scope` is 0.

All that the command prints goes to wrapup's standard error, and its input is empty. It's killed at
`--check-timeout` (5 minutes by default), and whatever it leaves in the background is killed when it
ends. If it fails or times out, the log says so, and the outcome is the same. It isn't run for a
renderer that has exited or crashed, and a request to stop neither runs it nor waits for it.

The renderer is left running, so the command can ask it for a dump of its own. Give that time to
come, as in `--on-hang 'kill -USR1 "$1"; sleep 5'`. It may also end it, as SIGABRT does for a core.

Once the command has started, and after it has returned too, a renderer that ends with any code or
signal is judged as if wrapup had ended it, for the reason that the command was last run. So a hung
one is `hung_after_success` if every layer passes, and a stalled one is `incomplete` and `stalled`.
That lapses if a layer's file has changed since the command last started, or the first `--done` text
has come since. The renderer then went back to work, and is judged by how it ended.

wrapup doesn't look at the renderer while the command runs, but does once more afterward. If it has
gone back to work, or its dump was over an allowance, the grace or stall period starts again. The
command is run once at most for a hang and once for a stall, so it isn't repeated after that period.

## Limits

### A bad frame can be a success
- **`--done` matches part of a line, and computing doesn't restart the grace period.** So with
  `--done 'Render complete'`, a renderer that saves an early image, prints "Render completed: 10%"
  and then only computes is ended with that image. A launch script under `sh -x` can print the text
  too. Choose one that can't appear early.
- Any change to a file's inode, size or modified time makes a layer new. So an old frame passes if
  it's touched, linked to, or finished by an earlier attempt. If your farm minds that, remove old
  layers first.
- Only the exit code of the check's own shell counts, so a check that puts its work in the
  background passes a bad layer.
- Only the exit code of the renderer's first process counts, so a helper's crash doesn't prevent
  `finished`.
- A stalled renderer that answers `--on-hang` by saving an early image and exiting with 0 can pass.
- If a program that the renderer didn't start has a layer open for writing, that's only seen on a
  local disk, and without root only in a file that the user owns and can read.

### Work that wrapup can't see can be cut off
Linux doesn't show these writes, and wrapup doesn't guess at them:
- It keeps no count of what's sent to a Unix socket by `send` or `sendmsg`, as Python's `sendall`
  does, or of what's spliced into one or into a pipe. It does count `write`.
- What's sent on a TCP connection is missed if no look finds it open, even if `close` then waits for
  it. So is the last 250 ms of one that closes with nothing queued. There are no looks during the
  checks, or before the message without `--stall`. Uploads by UDP, such as QUIC, usually aren't seen
  either.
- Without `ss`, or for a process in another network namespace, wrapup goes by a connection's send
  queue. One that has grown since the last look counts its growth, and one that has shrunk counts
  all that it held. That can count too much, and it misses an upload whose queue is the same size at
  every look, as when the network keeps up with it, or it's steady and has a small send buffer.
- Writes to a file in memory (tmpfs or a memfd) by a mapping or a `splice` are missed, unless two
  looks find the file open and it has grown between them. A splice that overwrites one usually
  counts too, if it moves the file's offset.
- What a helper wrote since the last look is missed if it ends and its parent ignores SIGCHLD.
  Without root, that's also missed for as long as the helper stays a zombie. Nothing is seen of a
  helper that /proc hides, such as a setuid one when it's mounted with `hidepid`.
- Linux doesn't say whether a `write` went to a socket. So as not to count a byte twice, a look that
  finds both sent bytes and writes to tmpfs, a device or the renderer's own pipes counts just the
  larger. Writes to a disk and to its output do add to what's sent.

**A renderer that hands over its image in one of those ways can be killed partway, and still be
`hung_after_success`.** To prevent that, give a `--done` text that's only printed after the
hand-over, or a `--grace` that's longer than it takes. Or have the renderer use `write` or a TCP
connection on the loopback address, or keep a layer open until it's over.

To `--stall`, all of those look like no work, and so do the reads and processor time of those
helpers. So does the work of a graphics card, another machine or a service that the renderer didn't
start, and a download by `recv` that stays in memory, since Linux only counts `read`.

### A good render can fail
- Watching a layer can, rarely, make the renderer's own `open` of it fail with EAGAIN, if that's a
  non-blocking one. `touch` opens files in that way.
- A layer that's written through a stream that wrapup inherited, as in `wrapup ... > frame.exr`,
  always counts as open, so the render is incomplete. Have the renderer open the file itself.
- SIGUSR1, SIGUSR2 or SIGXCPU to wrapup or its process group ends the render, and isn't passed on.
  Some schedulers send those as a warning.
- Suspending the whole job during a final check, for longer than `--check-timeout`, fails that
  check.
- If `--stall` is shorter than `--grace`, a check that fails once, as on a busy file server, isn't
  tried again before the render is given up on.
- A handler may still run as the renderer is killed, in a process that wrapup may not signal, or in
  the other threads of one that's stuck in the kernel. The order of the kills also assumes that a
  terminal's other end is held outside that terminal's session, and not just by a session with a
  newer terminal.

### A hang may never be ended
Keep the farm's own time limit for these. Without `--stall`, wrapup never ends a renderer that
hasn't printed its `--done` text, or that has a bad, missing or open layer. A layer also looks open
if the renderer maps a file on another disk that has the same inode number.

These hangs look busy or can't be inspected, with or without `--stall`:
- One that rewrites a tiny heartbeat file more than twice a second uses up the default allowance,
  since a write to a disk counts as at least a page. Raise `--write-allowance` for it.
- One that keeps waking itself by an eventfd, as event loops do, can use it up too, since Linux
  counts those writes.
- Without root, one that keeps starting detached helpers restarts the period whenever one ends,
  since only root may read what such a helper last wrote.
- One that writes to a file whose path is over 4,096 bytes long can't be inspected.

These hide a stall:
- A hang that spins looks alive, and so does one that keeps reading, writing or touching a layer.
- So does a launch script that polls with `sleep 1`. Each start of `sleep` reads about 7 KB, which
  uses up the default allowance in a few minutes.
- The stall period is paused for as long as any process stays stopped. So a stalled renderer is
  never ended if `--on-hang` provokes a dump that's over the allowance, and then leaves it stopped.

Helpers can also outlive wrapup, and go on to change a layer, if someone sends SIGKILL to just the
`stet-exec` process that's between wrapup and the renderer. That render is incomplete.

### What hasn't been tried
wrapup hasn't been tried with a real renderer or graphics card, on NFS or as a user other than root.
test/unprivileged.sh comes closest, as root with no capabilities. That can still open files that
root owns, such as those in /proc of a process that's exiting. So before using wrapup on a farm, run
`stet test --scripts` as the farm's user. Uploads were only tried on the loopback address, and
another network namespace and a machine without IPv6 only in simulation.

## What's proved
The proofs are about what wrapup decides from what its looks saw. They don't show that it sees
everything, or that a renderer that's due to be ended ever is. Both are
[only tested](#whats-only-tested).

A layer is ready only if it's a regular file, isn't empty, wasn't seen open for writing, and
differs in inode, size or modified time from any that was there before the render. That needn't be
the final image: only your `--done` text and `--check` can tell it from an early one.

**Ending a renderer**
- wrapup only ends a renderer that has hung after its work, has stalled or whose first process has
  failed, or when wrapup itself is told to stop.
- It's only ended as hung after its `--done` text was seen, every layer passed its check, and a
  whole `--grace` then went by. The last look must have found every layer ready.
- If a layer is seen to change or not to be ready, the checks and the grace period start again. A
  change is one to its file's inode, device, size or times, or a write that Linux told wrapup of.
- The grace period also starts again in full when the renderer has written and sent more than
  `--write-allowance` in it, or its writes can't be counted. Using the processor doesn't restart it.
- In a grace period, what a look finds written and sent over TCP counts as at least the larger of
  the two, and at most their sum. What it finds that files in memory gained besides is added.
- With `ss`, an open connection counts just what the other end has newly taken. Without it, one
  counts as sending exactly when its send queue has changed.
- No renderer is killed as hung or stalled if the last look found more than the allowance sent over
  TCP.
- wrapup logs nothing between the last look and a kill for a hang, so a full log can't hold up that
  kill. For a hang or a stall, every process from that look gets SIGSTOP before any gets SIGKILL.

**Giving up**
- A render is only given up on if you gave `--stall`, and wrapup counted that long with no sign of
  life, and then looked once more and found none. Before the `--done` text, it's only tested that
  this count doesn't run faster than the clock.
- The period starts again in full when wrapup sees a changed layer or a `--progress` text, and when
  writes, reads or processor time go over your allowances or can't be counted. That the first
  `--done` text restarts it is only tested.
- Time doesn't count while the renderer is seen to be stopped by a signal, unless wrapup has already
  decided to give up.
- Once wrapup has noticed the `--done` text, it only gives up if a layer isn't ready, or if the
  latest check failed and no layer has changed since. It never gives up in a grace period, or at the
  look that interrupts one. Noticing a text that comes during the last look is only tested.
- While the renderer runs, no check is run before the `--done` text.
- Once a renderer has been killed for stalling, the exit code is never 0. The report only says
  `stalled` after such a kill, or if the renderer ended after `--on-hang` was run for a stall. It
  then says `incomplete`.

**`--on-hang`**
- The command is only run for a renderer that's due to be ended as hung or stalled, whose first
  process hasn't failed, and before wrapup has begun to end it.
- It's given your `--check-timeout` as its time limit. That it's killed then is only tested.
- wrapup looks again after the command, before it kills the renderer as hung or stalled. The rules
  above apply to that look too.
- Once the command has started, an exit or a death is recorded as a hang or a stall for which the
  command was run, unless wrapup finds a changed layer or a new `--done` text, or has since killed
  the renderer for stalling. It's only recorded that way if wrapup looked for both and found
  neither. Finding them is only tested, and so is that the reason is that of the latest run.

**The outcome**
- A success always means that every layer passed its final check, after the renderer had ended, and
  was ready and unchanged from before the first of those checks until after the last.
- `finished` also means that the renderer's first process exited with 0. How its helpers exited
  doesn't count.
- `hung_after_success` also means that wrapup sent SIGKILL, that the first process died of that or
  exited with 0, and that every process from the last look was then seen to be gone. Or else it
  means that the renderer exited or died after `--on-hang` was run for a hang.
- If wrapup records one of those two endings and every layer passes in that way, the frame is a
  success. That an exit with 0 is always recorded as one is only tested.
- The exit code is 0 for a success and 1 for an incomplete render, unless it's 2 because nothing was
  started or 3 because the report couldn't be saved. Ending by a signal that wrapup received, in
  place of a code, is only tested.
- With 0 or 1, the last report saved has that outcome and says which layers passed. One that says
  `incomplete` is saved before the renderer starts.
- No report is saved to a path that's found to lead to a layer's file, and that's looked for before
  each save. A layer whose path can't be followed doesn't stop the save.

## What's only tested
- Gathering the evidence: finding the message, reading /proc to find the renderer's processes, their
  open files and their write counters, adding those up, following a layer's link, and counting
  inotify's events.
- Finding the renderer's connections, reading their counts and queues, following one that's been
  closed, and adding those up. So is finding its files in memory, and adding up what they gain.
- Finding the signs of life: processor time, reads, stopped processes, progress texts and changes to
  a layer's file. So is how seldom the layers are examined, and that a check's time is left out.
- That a renderer which is done, or has stalled, does get ended in the end, and that one which ends
  by itself first isn't given up on.
- That no handler runs as the renderer is killed: stopping the processes that are newer than the
  last look, the order of the kills, and that no other program gets a signal.
- Reading the command line, and running the renderer and the check with the right arguments.
- That `--on-hang` does get run, with the right ids, and not after a request to stop; that it's
  killed on time, with what it leaves behind; that its failure leaves the outcome alone; and that a
  hung renderer's helpers keep their grace period if it ends the first process.
- Relaying output, the log, the report's wording and field names, and signals.

src/scenes/ runs the program in simulated time, and test/ runs it on real processes, which needs
python3, script, ss and strace. Two rules are checked at run time: a report has one finding for each
layer, and the grace and stall periods have the same allowance of bytes.
