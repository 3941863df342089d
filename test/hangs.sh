#!/bin/sh
# Renderers that say they're done and then hang.
set -eu
. "$(dirname "$0")/helpers.sh"

begin "a hang, with helpers in other sessions, and a SIGTERM handler that would lose the frame"
wrapup --grace 1s --report report sh -c "
  trap 'rm a b' TERM
  (setsid sleep 50 & echo \$! >> pids); sleep 50 & echo \$! \$\$ >> pids
  $done; wait"
expect_outcome 0 hung_after_success
expect_text report '"outcome":"hung_after_success"'
expect_gone

begin "a message that comes before the last layer"
wrapup --grace 1s sh -c 'echo END > a; echo DONE; sleep 3; touch survived; echo END > b; sleep 50'
expect_ended_after_work

begin "a layer that's rewritten with the same bytes and the same time"
wrapup --grace 2s sh -c "
  $done; cp -p b copy
  for round in 1 2 3 4 5 6 7 8; do sleep 0.5; cp -p copy b; done
  touch survived; sleep 50"
expect_ended_after_work

# Only /proc can tell that these are open, as on NFS, since the layer's path is a link.
begin "an orphan that holds a layer open"
wrapup --grace 1s sh -c "
  ln -s real b; (setsid sh -c 'sleep 3; touch survived' 3>> real &)
  $done; sleep 50"
expect_ended_after_work
expect_text err 'layer depth: its file is open for writing'

begin "a layer that stays mapped, in a process whose first thread has exited"
wrapup --grace 1s python3 -c '
import ctypes, os, threading, time
libc = ctypes.CDLL(None)
libc.mmap.restype = ctypes.c_void_p
os.system("ln -s real b; echo END > a; echo END > b")
file = os.open("b", os.O_RDWR)
mapping = libc.mmap(None, 4, 3, 1, file, 0)
os.close(file)
def shut_down():
    print("DONE", flush=True)
    time.sleep(3)
    open("survived", "w").close()
    libc.munmap(ctypes.c_void_p(mapping), 4)
    time.sleep(50)
threading.Thread(target=shut_down).start()
libc.pthread_exit(None)'
expect_ended_after_work
expect_text err 'layer depth: its file is open for writing'

begin "a writer that the renderer didn't start"
sh -c 'sleep 3; touch survived' 3>> b &
wrapup --grace 1s sh -c "$done; sleep 50"
expect_ended_after_work

begin "short-lived helpers that write a temporary file"
wrapup --grace 2s sh -c "
  $done
  for round in 1 2 3 4 5 6 7 8; do sleep 0.5; head -c 2000000 /dev/zero > denoised; done
  touch survived; sleep 50"
expect_ended_after_work
expect_text err 'still writing'

begin "a hang that keeps logging, reading its layers and starting processes"
wrapup --grace 1s sh -c "$done; exec 3< a; while :; do echo waiting for a licence; sleep 0.01; done"
expect_outcome 0 hung_after_success
! grep -q "can't be inspected" err || die "a short-lived process got in the way"

begin "a hang with a thousand processes and a hundred layers"
wrapup --grace 1s $(seq -f '--layer=aov=%g' 100) sh -c "
  for n in \$(seq 1000); do sleep 50 & echo \$! >> pids; done
  for n in \$(seq 100); do echo END > \$n; done
  $done; wait"
expect_outcome 0 hung_after_success
expect_gone

# Each cleaner waits for the end of a pipe that only the first process holds open.
begin "cleaners in other sessions that would remove the frame if they saw the renderer die"
wrapup --grace 1s python3 -c '
import os, sys, time
death, life = os.pipe()
for cleaner in range(50):
    if os.fork() == 0:
        os.setsid()
        os.close(life)
        os.read(death, 1)
        os.remove("a")
        os._exit(0)
os.system(sys.argv[1])
time.sleep(50)' "$done"
expect_outcome 0 hung_after_success

begin "a layer that only passes while the renderer lives"
check='kill -0 "$(cat pids)"'
wrapup --grace 1s sh -c "echo \$\$ > pids; $done; sleep 50"
expect_outcome 1 incomplete
expect_text err 'was ended'
