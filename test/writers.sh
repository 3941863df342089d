#!/bin/sh
# Helpers that write elsewhere and end between two looks, with no parent that waits for them.
set -eu
. "$(dirname "$0")/helpers.sh"

begin "detached helpers"
wrapup --grace 2s sh -c "
  $done
  for round in 1 2 3 4 5 6 7 8; do sleep 0.5; (head -c 2000000 /dev/zero > denoised &); done
  touch survived; sleep 50"
expect_ended_after_work

begin "a hang with a zombie, and an allowance of nothing"
wrapup --grace 1s --write-allowance 0 sh -c "$done; (true &); true & exec sleep 50"
expect_outcome 0 hung_after_success

# Linux only shows these counters to root.
[ "$(id -u)" = 0 ] || exit 0

begin "helpers that are left as zombies"
wrapup --grace 2s python3 -c '
import os, sys, time
os.system(sys.argv[1])
for round in range(8):
    time.sleep(0.5)
    os.posix_spawnp("sh", ["sh", "-c", "head -c 2000000 /dev/zero > denoised"], os.environ)
open("survived", "w").close()
time.sleep(50)' "$done"
expect_ended_after_work
expect_text err 'still writing'
