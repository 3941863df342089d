"""A stand-in renderer that writes the layers, says DONE, and then retries something in vain.

usage: churn.py WHAT

Three processes repeat it as fast as they can. If nothing ends them, they exit after 20 seconds.
"""
import os, socket, sys, threading, time


def connection():
    with socket.socket() as licence:
        licence.connect_ex(("127.0.0.1", 1))


def descriptors():
    for each in [*os.pipe(), os.open("lock", os.O_RDWR | os.O_CREAT), os.memfd_create("scratch")]:
        os.close(each)


def thread():
    attempt = threading.Thread(target=connection)
    attempt.start()
    attempt.join()


def process():
    os.waitpid(os.posix_spawnp("env", ["env", "env", "true"], os.environ), 0)


retry = globals()[sys.argv[1]]
os.system("echo END > a; echo END > b; echo DONE")
end = time.monotonic() + 20
os.fork() and os.fork()
while time.monotonic() < end:
    retry()
