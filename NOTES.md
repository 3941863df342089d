# Notes

## Open questions
- **Is a crash on the way out a success?** The spec only speaks of hangs. For now, a renderer that
  exits with a code other than 0, or dies of a signal that wrapup didn't send, is incomplete even if
  every layer passes.
- **Should a renderer that hangs with a bad, missing or open layer be ended too?** The spec ends one
  only when its work is demonstrably done, so it's left to the farm's own time limit.
- **Does a layer from an earlier attempt count?** For now it doesn't: a file has to change during
  this run. So a renderer that skips frames which already exist is reported as incomplete. But any
  change will do, which falls short of rule 5: an old frame passes if it's only touched, if a link
  is pointed at it, or if an earlier attempt that's still alive finishes writing it.
- **What about writes that Linux doesn't show?** Rule 3 depends on its counters.
  - Only root may read what a detached helper wrote just before it ended. For any other user, each
    such ending starts the grace period again, so a hung renderer that keeps starting detached
    helpers is left to the farm's time limit. That puts rule 3 before rule 6.
  - What a helper wrote since the last look (250 ms) is missed if it ends and its parent ignores
    SIGCHLD. Without root, it's also missed for as long as the helper stays a zombie.
  - If /proc is mounted with `hidepid`, a helper that it hides, such as a setuid one, isn't seen.
  - Bytes that go to a socket by `send`, or through a mapping of a file in memory (tmpfs), aren't
    counted. So a renderer that uploads its frame after its message can be ended partway, unless
    `--grace` is longer than the upload.
- **May these hangs be left to the farm's time limit?** Each falls short of rule 6, to be safe.
  - A write to a disk counts as at least a page, so a renderer that rewrites a tiny file more than
    twice a second uses up the default allowance.
  - A mapped file is matched to a layer by its inode number alone, so one on another disk that
    happens to have the same number makes the layer look open.
  - A renderer can't be inspected while it writes to a file whose path is over 4,096 bytes long.

## Rules that must always hold
1. A completion message alone never gets my renderer ended. Every layer also has to be written,
   closed and passed by the checking command.
2. Any write that's seen to an expected file starts the grace period again, in full.
3. A renderer that's still writing elsewhere, or that can't be inspected, isn't ended.
4. A forced ending is a success only if every layer passes its check after the renderer, and all
   that it started, is gone.
5. A frame that's missing, damaged or left from an earlier attempt is never reported as a success.
6. A renderer that's done and hangs does get ended, and its frame counts as a success.

## Other rules
- A hung renderer gets SIGKILL with no SIGTERM first, since a handler might remove its output. All
  its processes get SIGSTOP just before, so that none can clean up after another's death.
- If it's still there after `--kill-timeout`, the render is incomplete.
- A completion message is matched as exact text anywhere in a stream. It isn't needed for a normal
  finish, but without one a hang is never ended.
- Helpers that outlive the first process count as the renderer. If that process failed, they're
  killed at once, unless it forbade inspection, which hides the failure until they end or are ended.
- A renderer that's stopped by a signal is treated like any other that hangs. The renderer has a
  process group of its own, so suspending wrapup's group doesn't suspend it.
- Time doesn't count toward the grace period while the log's reader holds up the renderer's output,
  and a pause of wrapup itself counts for a second at most.
- Layers are checked one at a time. While the renderer runs, a check that fails or times out is
  tried again when a file changes, or after a grace period. A final check gets one try. Only the
  exit code of the check's own shell counts, and whatever it leaves in the background is killed.
- A layer whose file changes during the final checks, or is open for writing then, fails. A writer
  that the renderer didn't start is only seen on a local disk, and without root only in a file that
  the user owns and can read.
- SIGTERM, SIGINT or SIGHUP to wrapup sends the renderer SIGTERM, and SIGKILL 10 s later. The render
  is incomplete, and wrapup ends by the signal it got. If wrapup is killed, so is the renderer.
  A log that isn't read delays SIGTERM by 5 s at most, and wrapup gives up on it after 20 s.
- The report is replaced at the start by one that says incomplete, so an old success can't linger.
  A wrong command line leaves it as it was. It isn't saved to a path that leads to a layer's file.
- Output that can't be passed on is dropped with one warning, and doesn't affect the outcome.
- The renderer inherits standard input, unless that's a terminal.
