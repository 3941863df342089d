#!/bin/sh
# Renderers that say they're done and then hang.
set -eu
. "$(dirname "$0")/helpers.sh"

begin "a hang, with helpers in other sessions, and a SIGTERM handler that would lose the frame"
wrapup --grace 1s --report report sh -c "
  trap 'rm a b' TERM
  (setsid sleep 50 & echo \$! >> pids); sleep 50 & echo \$! \$\$ >> pids
  $done; wait"
expect_outcome 0 hung_after_success
expect_text report '"outcome":"hung_after_success"'
expect_gone

begin "a message that comes before the last layer"
wrapup --grace 1s sh -c 'echo END > a; echo DONE; sleep 3; touch survived; echo END > b; sleep 50'
expect_ended_after_work

begin "two layers in one file, and a second message on standard error"
check='grep -qx "$2" "$1"'
wrapup --layer normals=b --done 'Frame written' --grace 1s sh -c '
  echo beauty > a; echo depth > b; echo Frame written >&2
  sleep 3; touch survived; echo normals >> b; sleep 50'
expect_ended_after_work

begin "a layer that's rewritten with the same bytes and the same time"
wrapup --grace 2s sh -c "
  $done; cp -p b copy
  for round in 1 2 3 4 5 6 7 8; do sleep 0.5; cp -p copy b; done
  touch survived; sleep 50"
expect_ended_after_work

begin "a writer that the renderer didn't start"
sh -c 'sleep 3; touch survived' 3>> b &
wrapup --grace 1s sh -c "$done; sleep 50"
expect_ended_after_work

begin "short-lived helpers that write a temporary file"
wrapup --grace 2s sh -c "
  $done
  for round in 1 2 3 4 5 6 7 8; do sleep 0.5; head -c 2000000 /dev/zero > denoised; done
  touch survived; sleep 50"
expect_ended_after_work
expect_text err 'still writing'

begin "a hang that keeps logging, reading its layers and starting processes"
wrapup --grace 1s sh -c "$done; exec 3< a; while :; do echo waiting for a licence; sleep 0.01; done"
expect_outcome 0 hung_after_success
expect_no_text err "can't be inspected"

begin "a hang with a thousand processes and a hundred layers"
wrapup --grace 1s $(seq -f '--layer=aov=%g' 100) sh -c "
  for n in \$(seq 1000); do sleep 50 & echo \$! >> pids; done
  for n in \$(seq 100); do echo END > \$n; done
  $done; wait"
expect_outcome 0 hung_after_success
expect_gone

# Each cleaner waits for the end of a pipe that only the first process holds open.
begin "cleaners in other sessions that would remove the frame if they saw the renderer die"
wrapup --grace 1s python3 -c '
import os, sys, time
death, life = os.pipe()
for cleaner in range(50):
    if os.fork() == 0:
        os.setsid()
        os.close(life)
        os.read(death, 1)
        os.remove("a")
        os._exit(0)
os.system(sys.argv[1])
time.sleep(50)' "$done"
expect_outcome 0 hung_after_success

begin "a layer that only passes while the renderer lives"
check='kill -0 "$(cat pids)"'
wrapup --grace 1s sh -c "echo \$\$ > pids; $done; sleep 50"
expect_outcome 1 incomplete
expect_text err 'was ended'
