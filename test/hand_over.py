"""A stand-in renderer that writes the layers, says DONE, and hands an image to a local service.

usage: hand_over.py HOW PLACE SECONDS

It repeats HOW twenty times a second for that long, makes the file "survived", and hangs.
"""
import fcntl, os, socket, sys, tempfile, threading, time

how, place, seconds = sys.argv[1:]
piece, rounds = 65536, int(seconds) * 20
zeros = os.open("/dev/zero", os.O_RDONLY)
pipe_out, pipe_in = os.pipe()
writers = []


# Each place returns a descriptor.
def tmpfs():
    file, path = tempfile.mkstemp(dir="/dev/shm")
    os.remove(path)
    return file


def memfd():
    return os.memfd_create("image")


def sparse():
    file = tmpfs()
    os.ftruncate(file, piece * rounds)
    return file


def allocated():
    file = memfd()
    os.posix_fallocate(file, 0, piece * rounds)
    return file


def read_only():
    file = allocated()
    reader = os.open(f"/proc/self/fd/{file}", os.O_RDONLY)
    os.close(file)
    return reader


def log():
    file = tmpfs()
    fcntl.fcntl(file, fcntl.F_SETFL, os.O_APPEND)
    return file


def unix_socket():
    ours, theirs = socket.socketpair()

    def drain():
        while theirs.recv(piece):
            pass

    threading.Thread(target=drain, daemon=True).start()
    return ours.detach()


# These move a piece of the image, which begins `at` that byte.
def write(at):
    os.write(target, bytes(piece))


def splice(at):
    os.splice(pipe_out, target, os.splice(zeros, pipe_in, piece))


def splice_at(at):
    os.splice(pipe_out, target, os.splice(zeros, pipe_in, piece), offset_dst=at)


def splice_and_print(at):
    splice(at)
    print(at, flush=True)


# These don't.
def idle(at):
    pass


def read(at):
    os.read(target, piece)


def reopen(at):
    """It's open for writing in every other half second."""
    if at // piece % 20 < 10:
        writers.append(open(f"/proc/self/fd/{target}", "r+b"))
    else:
        writers.clear()


def resize(at):
    os.ftruncate(target, at)


def seek_and_mark(at):
    os.lseek(target, at, os.SEEK_SET)
    os.write(target, b".")


def trickle(at):
    """This comes to 60% of the allowance."""
    os.write(target, bytes(1000))


def fallocate(at):
    """No counter shows this, just as if another program had added to the file."""
    os.posix_fallocate(target, at, piece)


target = globals()[place]()
os.system("echo END > a; echo END > b; echo DONE")
for round in range(rounds):
    globals()[how](round * piece)
    time.sleep(0.05)
open("survived", "w").close()
time.sleep(15)
