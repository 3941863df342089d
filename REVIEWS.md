# Reviews

## 2027-01-07, at a096a32
I ran the built program as root, on real processes. These were fine: odd arguments and file names,
closed or shared streams, signals to wrapup and its group, wrapup inside wrapup, 1,000 layers,
19,000 open files, 60,000 mappings, heavy logging, short-lived threads and helpers, and a real gdb
on 64 threads. I didn't try a real renderer, NFS or another user. The rule numbers are NOTES.md's.

Each case runs in an empty folder. `w` is the shell function below, and `r.py` is the three lines
after it, followed by the case's own.

    w() { wrapup --layer b=a --done DONE --check 'grep -q END "$1"' "$@"; }

    import ctypes, os, select, socket, threading, time
    open("a", "w").write("END")
    print("DONE", flush=True)

### Bugs, worst first
**1. An `--on-hang` command that never returns can cost a good frame its success.** Here a debugger
is still waiting on a breakpoint at its time limit.

    while True: time.sleep(.05)

    w --grace 1s --check-timeout 3s \
      --on-hang 'gdb -batch -ex "b clock_nanosleep" -ex "ignore 1 10000" -ex c -p $1' python3 r.py

- Right: `hung_after_success` and exit code 0, as without `--on-hang`. That's rule 12 and the
  ticket's second "must hold", and README.md says that after a timeout "the outcome is the same".
- Seen: "the --on-hang command timed out, and was killed", then "incomplete: the renderer died of
  signal 5", and exit code 1. The renderer lived for as long as the command did.

**2. A renderer that's done, and hangs retrying a refused connection, isn't ended.** It might be
trying to hand back a licence to a server that's down.

    while True:
        with socket.socket() as s: s.connect_ex(("127.0.0.1", 1))

    w python3 r.py

- Right: `hung_after_success` after the default 2 minutes (rule 6). It writes and sends nothing,
  root may inspect it, and it's none of the hangs that NOTES.md leaves to the farm.
- Seen: it was still running when I stopped it, after 400 s in one run and 480 s in another. Every
  15 to 30 s on average, the log said `the renderer can't be inspected, and won't be ended until it
  can: "/proc/PID/fd/3": access is denied`. With a sleep of 1 ms in the loop, it's ended at 121 s.

**3. A renderer is killed while it sends megabytes a second to a Unix socket, or splices them into
a file in memory.** The first is a usual way to hand an image to a local service.

    x, y = socket.socketpair()
    def drain():
        while True: y.recv(1 << 20)
    threading.Thread(target=drain, daemon=True).start()
    end = time.time() + 6
    while time.time() < end: x.sendall(bytes(65536)); time.sleep(.002)

    w --grace 2s python3 r.py

- Right: `finished`, after 6 s (rule 3). README.md's list of the writes that wrapup misses has
  neither kind, so an operator has no warning.
- Seen: it was killed at 3 s, in the middle of sending, with `hung_after_success` and exit code 0.
  The same happens with `os.splice` from a pipe into a file in tmpfs, at 16 KiB every 2 ms.

**4. Watching a layer can make the renderer's own `open` of it fail.** This is rare, and I only saw
it with `O_NONBLOCK`, which is how `touch` opens a file.

    end = time.time() + 20
    while time.time() < end:
        try: os.close(os.open("a", os.O_WRONLY | os.O_NONBLOCK))
        except BlockingIOError: print("EAGAIN")

    w python3 r.py

- Right: no failures, as when it's run without wrapup. A watcher mustn't break what it watches.
- Seen: 5 opens failed with EAGAIN in the 20 s.

### For the owner to decide
README.md or NOTES.md allows each of these, but I saw each one, and it could hurt a user.

**A bad frame can be a success**
- **README.md's own gdb example can change the outcome.** It warns only against sending a signal,
  but attaching a debugger also interrupts `epoll_wait`. A stalled renderer that then left its loop
  and exited with 0 was `finished`, with its early image. A hung one that exited with 1 made a good
  frame `incomplete`. Without `--on-hang` both were judged rightly. This is NOTES.md's open
  question, and no mistake by the operator is needed to meet it.
- **`--done` matches part of a line, and computing doesn't restart the grace period.** With
  `--done 'Render complete'`, a renderer that saved an early image, printed "Render completed: 10%"
  and went on computing was killed as `hung_after_success`. A launch script run by `sh -x` can print
  the text too.
- An old frame that's only touched passes, as in `w touch a`. So does any layer with
  `--check 'false &'`.
- A helper that crashes after the first process has exited with 0 doesn't stop `finished`.

**A good frame can be incomplete**
- A renderer that fails by itself while `--on-hang` runs is incomplete, though it would have been
  ended as a success before then. Try `w --grace 1s --check-timeout 5s --on-hang 'sleep 100' sh -c
  'echo END > a; echo DONE; sleep 3; exit 70'`. That also strains rule 12.
- If `--stall` is shorter than `--grace`, a check that fails once, as on a busy file server, isn't
  tried again in time. With `--grace 4s --stall 2s`, a frame that passed its final check was
  reported as stalled.

**A machine can be held, or a trace lost**
- If `--on-hang` provokes a dump that's over the allowance and leaves the renderer stopped, a
  stalled one is never ended. Try `--stall 1s --on-hang 'kill -USR1 "$1"; sleep 1; kill -STOP "$1"'`
  on one that dumps 3 MB on SIGUSR1.
- A renderer that goes back to work after `--on-hang`, and hangs again, is ended with no new trace.
