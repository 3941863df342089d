# Reviews
Bugs 1, 2, 5 and 6 have since been fixed, and so has an outcome that's changed by `--on-hang`. Of
bug 3, the splice is fixed, and README.md lists the Unix socket as unseen. Bugs 4 and 7 are open.

## 2027-01-07, at a096a32
I ran the built program as root, on real processes. These were fine: odd arguments and file names,
closed or shared streams, signals to wrapup and its group, wrapup inside wrapup, 1,000 layers,
19,000 open files, 60,000 mappings, heavy logging, short-lived threads and helpers, and a real gdb
on 64 threads. I didn't try a real renderer, NFS or another user. The rule numbers are NOTES.md's.

Each case runs in an empty folder. `w` is the shell function below, and `r.py` is the three lines
after it, followed by the case's own.

    w() { wrapup --layer b=a --done DONE --check 'grep -q END "$1"' "$@"; }

    import ctypes, os, select, socket, threading, time
    open("a", "w").write("END")
    print("DONE", flush=True)

### Bugs, worst first
**1. An `--on-hang` command that never returns can cost a good frame its success.** Here a debugger
is still waiting on a breakpoint at its time limit.

    while True: time.sleep(.05)

    w --grace 1s --check-timeout 3s \
      --on-hang 'gdb -batch -ex "b clock_nanosleep" -ex "ignore 1 10000" -ex c -p $1' python3 r.py

- Right: `hung_after_success` and exit code 0, as without `--on-hang`. That's rule 12 and the
  ticket's second "must hold", and README.md says that after a timeout "the outcome is the same".
- Seen: "the --on-hang command timed out, and was killed", then "incomplete: the renderer died of
  signal 5", and exit code 1. The renderer lived for as long as the command did.

**2. A renderer that's done, and hangs retrying a refused connection, isn't ended.** It might be
trying to hand back a licence to a server that's down.

    while True:
        with socket.socket() as s: s.connect_ex(("127.0.0.1", 1))

    w python3 r.py

- Right: `hung_after_success` after the default 2 minutes (rule 6). It writes and sends nothing,
  root may inspect it, and it's none of the hangs that NOTES.md leaves to the farm.
- Seen: it was still running when I stopped it, after 400 s in one run and 480 s in another. Every
  15 to 30 s on average, the log said `the renderer can't be inspected, and won't be ended until it
  can: "/proc/PID/fd/3": access is denied`. With a sleep of 1 ms in the loop, it's ended at 121 s.

**3. A renderer is killed while it sends megabytes a second to a Unix socket, or splices them into
a file in memory.** The first is a usual way to hand an image to a local service.

    x, y = socket.socketpair()
    def drain():
        while True: y.recv(1 << 20)
    threading.Thread(target=drain, daemon=True).start()
    end = time.time() + 6
    while time.time() < end: x.sendall(bytes(65536)); time.sleep(.002)

    w --grace 2s python3 r.py

- Right: `finished`, after 6 s (rule 3). README.md's list of the writes that wrapup misses has
  neither kind, so an operator has no warning.
- Seen: it was killed at 3 s, in the middle of sending, with `hung_after_success` and exit code 0.
  The same happens with `os.splice` from a pipe into a file in tmpfs, at 16 KiB every 2 ms.

**4. Watching a layer can make the renderer's own `open` of it fail.** This is rare, and I only saw
it with `O_NONBLOCK`, which is how `touch` opens a file.

    end = time.time() + 20
    while time.time() < end:
        try: os.close(os.open("a", os.O_WRONLY | os.O_NONBLOCK))
        except BlockingIOError: print("EAGAIN")

    w python3 r.py

- Right: no failures, as when it's run without wrapup. A watcher mustn't break what it watches.
- Seen: 5 opens failed with EAGAIN in the 20 s.

### For the owner to decide
README.md or NOTES.md allows each of these, but I saw each one, and it could hurt a user.

**A bad frame can be a success**
- **README.md's own gdb example can change the outcome.** It warns only against sending a signal,
  but attaching a debugger also interrupts `epoll_wait`. A stalled renderer that then left its loop
  and exited with 0 was `finished`, with its early image. A hung one that exited with 1 made a good
  frame `incomplete`. Without `--on-hang` both were judged rightly. This is NOTES.md's open
  question, and no mistake by the operator is needed to meet it.
- **`--done` matches part of a line, and computing doesn't restart the grace period.** With
  `--done 'Render complete'`, a renderer that saved an early image, printed "Render completed: 10%"
  and went on computing was killed as `hung_after_success`. A launch script run by `sh -x` can print
  the text too.
- An old frame that's only touched passes, as in `w touch a`. So does any layer with
  `--check 'false &'`.
- A helper that crashes after the first process has exited with 0 doesn't stop `finished`.

**A good frame can be incomplete**
- A renderer that fails by itself while `--on-hang` runs is incomplete, though it would have been
  ended as a success before then. Try `w --grace 1s --check-timeout 5s --on-hang 'sleep 100' sh -c
  'echo END > a; echo DONE; sleep 3; exit 70'`. That also strains rule 12.
- If `--stall` is shorter than `--grace`, a check that fails once, as on a busy file server, isn't
  tried again in time. With `--grace 4s --stall 2s`, a frame that passed its final check was
  reported as stalled.

**A machine can be held, or a trace lost**
- If `--on-hang` provokes a dump that's over the allowance and leaves the renderer stopped, a
  stalled one is never ended. Try `--stall 1s --on-hang 'kill -USR1 "$1"; sleep 1; kill -STOP "$1"'`
  on one that dumps 3 MB on SIGUSR1.
- A renderer that goes back to work after `--on-hang`, and hangs again, is ended with no new trace.

## 2027-01-07, a second look, at 6a637c3
The code is the same as above, and I looked where that review didn't, again as root on real
processes. `w` and `r.py` are as above, and the bugs are numbered on from there. These were fine:
- An ignored SIGCHLD, blocked signals, `ulimit -v` and `-f`, and a removed working folder.
- A log that's a non-blocking pipe or a socket, and `--terminal` with a slow reader.
- Checks that fail, die, stop or flood with a helper left behind, and limits of centuries.
- `strace` and `gcore` as `--on-hang`, and SIGTERM with stopped and detached helpers.
- Deleted and nameless open files, a 12 GB renderer, and the default grace period while other
  programs fork all the time. Memory and descriptors held steady over two minutes of looks.

### Bugs, worst first
**5. Ending a renderer that runs under `script` lets it clean up, and the frame is lost.** `script`
is a usual way to give a renderer a terminal or to record its log. This one removes its output on
SIGHUP, as it might for any job that's cut off.

    import signal
    signal.signal(signal.SIGHUP, lambda *_: os.remove("a"))
    time.sleep(1000)

    w --grace 1s script -qec 'python3 r.py' /dev/null

- Right: `hung_after_success`, with `a` intact. SPEC.md ends a hang "without losing the frame", and
  NOTES.md says that no process "can clean up after another's death".
- Seen: the handler ran while wrapup was ending the renderer, and the good frame was deleted, in 8
  runs of 10. The log said "its file is missing", and the exit code was 1. It was 10 of 10 under
  `python3 -c 'import pty; pty.spawn(["python3", "r.py"])'`, and also, with no terminal, under
  `setsid -w sh -c 'timeout 1h python3 r.py; echo over'`. With plain `python3 r.py` it was 0 of 10.

**6. A renderer is killed in the middle of an upload, while it waits in `close`.** With SO_LINGER,
`close` returns once the other end has taken everything. This sends 3.5 MB at 17 KB a second.

    import struct
    server = socket.create_server(("127.0.0.1", 0))
    server.setsockopt(socket.SOL_SOCKET, socket.SO_RCVBUF, 32768)
    s = socket.create_connection(server.getsockname())
    def drain(c):
        while c.recv(20000): time.sleep(1)
    threading.Thread(target=drain, args=server.accept()[:1], daemon=True).start()
    s.setsockopt(socket.SOL_SOCKET, socket.SO_LINGER, struct.pack("ii", 1, 600))
    s.sendall(bytes(3500000)); time.sleep(2); s.close()

    w python3 r.py

- Right: `finished`, after the 210 s that it takes alone (rule 3). That's about twice README.md's
  9 KB a second, and by NOTES.md a closed connection "counts for as long as its queue drains".
- Seen: it was killed at 121 s, with `hung_after_success` and exit code 0, so whatever it had to do
  after `close` is silently skipped. For a quick case, send 2 MB, sleep 0.1 s in `drain`, and give
  `--grace 2s --write-allowance 65536`. It's killed at 4 s of 12. With no SO_LINGER, and a hang
  after `close`, wrapup rightly waits for the queue.

**7. A renderer that's done, and hangs in an event loop that keeps waking itself, isn't ended.**
Event loops commonly do that through an eventfd.

    e = os.eventfd(0)
    while True: os.eventfd_write(e, 1); os.eventfd_read(e); time.sleep(.0005)

    w python3 r.py

- Right: `hung_after_success` after 2 minutes (rule 6). It writes to no file, pipe or connection,
  and it's none of the hangs that NOTES.md leaves to the farm.
- Seen: "the renderer is still writing, so the grace period starts again", and it was still running
  when I stopped it at 420 s. With a sleep of 2 ms, it's ended at 121 s.

### For the owner to decide
README.md and NOTES.md don't rule these out, but I saw each one, and it could hurt a user.

- **A launch script that polls hides a stall.** `w --stall 10m sh -c 'sleep 2000 & while kill -0 $!;
  do sleep 1; done'` was still running after 20 minutes. Each start of `sleep` reads about 7 KB,
  which adds up to more than the default allowance. README.md warns of a hang that "keeps reading",
  but an operator wouldn't think of this as one.
- **Suspending the job during a final check fails a good frame.** I stopped wrapup and all below it
  for 4 s, with `--check-timeout 3s` and a check of 1.5 s. On resuming, the check "timed out". By
  default that takes a suspension of 5 minutes. Stopping wrapup alone was fine.
- **SIGUSR1, SIGUSR2 or SIGXCPU to wrapup's group kills the render,** even if the renderer handles
  that signal, since it isn't passed on. Some schedulers send those as a warning.
- A layer that the renderer writes to a stream is always incomplete, as in `w sh -c 'echo END >&3'
  3> a`, or with `> a`. It's "open for writing" at the final check, in wrapup itself.
- If SIGKILL hits only the `stet-exec` process between wrapup and the renderer, wrapup reports
  `incomplete` and exits, but helpers live on. One then overwrote the layer.
