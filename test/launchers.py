"""A stand-in renderer that starts workers under many chains of launchers, and hangs.

usage: launchers.py hang|fail|spawn

Any process that runs a signal handler, or sees another one die, adds its chain to the file "woken".
With `fail`, the first process exits with 1 in place of hanging. With `spawn`, it goes on starting
chains, so that some are too new for wrapup's last look.
"""
import ctypes, fcntl, itertools, os, random, signal, sys, termios, time

prctl = ctypes.CDLL(None).prctl
woken = os.open("woken", os.O_WRONLY | os.O_CREAT | os.O_APPEND)
started, has_started = os.pipe()
chain = ()


def tell(what):
    os.write(woken, f"{what} under {[launcher.__name__ for launcher in chain]}\n".encode())


def hang():
    time.sleep(50)
    os._exit(0)


# Each launcher returns in the process that it has launched.
def child():
    if os.fork():
        hang()


def new_group():
    """As timeout and a shell with job control do."""
    child()
    os.setpgid(0, 0)


def new_session():
    child()
    os.setsid()


def detached():
    """Its parent is gone, so wrapup adopts it, but it stays in its group."""
    child()
    middle = os.getpid()
    if os.fork():
        os._exit(0)
    while os.getppid() == middle:
        time.sleep(0.01)


def take_terminal(master, slave):
    os.close(master)
    os.setsid()
    fcntl.ioctl(slave, termios.TIOCSCTTY, 0)


def terminal():
    """As script does."""
    master, slave = os.openpty()
    child()
    take_terminal(master, slave)


def detached_terminal():
    master, slave = os.openpty()
    detached()
    take_terminal(master, slave)


def terminal_held_by_child():
    """Only a younger process, in a session of its own, keeps the terminal from hanging up."""
    child()
    master, slave = os.openpty()
    if os.fork() == 0:
        os.setsid()
        hang()
    take_terminal(master, slave)


def told_of_parents_death():
    child()
    prctl(1, signal.SIGHUP, 0, 0, 0)  # PR_SET_PDEATHSIG


def launch(launchers):
    global chain
    if os.fork():
        return
    chain = launchers
    os.setpgid(0, 0)
    for launcher in chain:
        launcher()

    # The worker waits for the end of a pipe that only its helper holds open.
    death, life = os.pipe()
    if os.fork() == 0:
        os.setsid()
        hang()
    os.close(life)
    signal.signal(signal.SIGCHLD, lambda *_: tell("SIGCHLD"))
    os.write(has_started, b".")
    os.read(death, 1)
    tell("a death")
    hang()


for kind in signal.SIGHUP, signal.SIGCONT, signal.SIGTERM:
    signal.signal(kind, lambda number, _: tell(signal.Signals(number).name))

launchers = [new_group, new_session, detached, told_of_parents_death]
launchers += [terminal, detached_terminal, terminal_held_by_child]
random.seed(1)
chains = list(itertools.product(launchers, repeat=2))
chains += [random.choices(launchers, k=4) for _ in range(50)]
how = sys.argv[1]
if how != "spawn":
    for each in chains:
        launch(each)
        os.read(started, 1)
os.system("echo END > a; echo END > b; echo DONE")
if how == "fail":
    os._exit(1)
if how == "spawn":
    for each in chains:
        launch(each)
        time.sleep(0.05)
hang()
