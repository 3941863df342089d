#!/bin/sh
# Renders that --stall gives up on.
set -eu
. "$(dirname "$0")/helpers.sh"

begin "a hang with a message and a truncated layer"
wrapup --grace 1s --stall 2s --report report sh -c '
  echo END > a; echo EN > b; echo DONE; sleep 1; echo still here; sleep 7; echo never ended'
expect_stalled
expect_output DONE 'still here'
expect_text report '"stalled":true'

begin "a hang that spins within its allowance, and whose early images pass"
wrapup --stall 2s --cpu-allowance 1m sh -c '
  echo END > a; echo END > b; echo first pass
  timeout 8 sh -c "while :; do :; done"; echo never ended'
expect_stalled
expect_output 'first pass'

begin "progress that stops, while other logging goes on"
wrapup --stall 2s --cpu-allowance 1m --progress tile sh -c '
  for i in 1 2 3 4 5 6; do sleep 0.5; echo tile $i; done
  for i in $(seq 11); do sleep 0.5; echo waiting for a licence >&2; done; echo never ended'
expect_stalled
expect_output 'tile 1' 'tile 2' 'tile 3' 'tile 4' 'tile 5' 'tile 6'

begin "a failing check that computes, reads and opens its file for writing"
check='head -c 5000000 /dev/urandom | cksum; : >> "$1"; exit 1'
wrapup --grace 100ms --stall 2s --cpu-allowance 0s sh -c "$done; sleep 20; echo never ended"
expect_stalled
expect_output DONE

begin "a burst of writes to open layers, whose events are slow to collect"
wrapup --stall 9s sh -c '
  exec 3> a 4> b; sleep 2; for i in $(seq 20000); do echo >&3; echo >&4; done
  sleep 8.5; echo still here; sleep 4; echo never ended'
expect_stalled
expect_output 'still here'

# Once the first process has exited, wrapup's tracker keeps reading /proc to follow the others.
begin "a thousand orphans and a hundred layers, with allowances of nothing"
wrapup --stall 2s --cpu-allowance 0s --write-allowance 0 $(seq -f '--layer=aov=%g' 100) sh -c '
  for n in $(seq 1000); do sleep 50 & echo $! >> pids; done
  for n in $(seq 100); do echo END > $n; done'
expect_stalled
expect_gone
