"""A stand-in renderer that writes the layers, says DONE, and hands an image to a local service.

usage: hand_over.py HOW PLACE

It repeats HOW twenty times a second for 5 seconds, makes the file "survived", and hangs.
"""
import os, sys, tempfile, time

how, place = sys.argv[1:]
piece, rounds = 65536, 100
zeros = os.open("/dev/zero", os.O_RDONLY)
pipe_out, pipe_in = os.pipe()


def tmpfs():
    file, path = tempfile.mkstemp(dir="/dev/shm")
    os.remove(path)
    return file


def splice(at, offset=None):
    os.splice(pipe_out, target, os.splice(zeros, pipe_in, piece), offset_dst=offset)


target = globals()[place]()
os.system("echo END > a; echo END > b; echo DONE")
for round in range(rounds):
    globals()[how](round * piece)
    time.sleep(0.05)
open("survived", "w").close()
time.sleep(15)
