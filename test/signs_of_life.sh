#!/bin/sh
# Renders that --stall leaves alone.
set -eu
. "$(dirname "$0")/helpers.sh"

last_pass='echo END >> a; echo END >> b; echo rendered'
spin='timeout 0.1 sh -c "while :; do :; done"'

expect_rendered() {
  expect_outcome 0 finished
  expect_output rendered
}

begin "short-lived helpers that compute"
wrapup --stall 2s sh -c "for i in \$(seq 40); do $spin; done; $last_pass"
expect_rendered

begin "detached helpers that compute"
wrapup --stall 2s sh -c "for i in \$(seq 30); do ($spin &); sleep 0.1; done; $last_pass"
expect_rendered

begin "an open layer that grows"
wrapup --stall 2s --cpu-allowance 1m sh -c "
  exec 3> a; for i in 1 2 3 4 5 6 7 8; do sleep 0.5; echo row >&3; done; $last_pass"
expect_rendered

for reader in 'cksum scene' '(cksum scene &)'; do
  begin "helpers that read: $reader"
  wrapup --stall 2s --cpu-allowance 1m --write-allowance 200000 sh -c "
    head -c 500000 /dev/zero > scene
    for i in 1 2 3 4 5 6 7 8; do sleep 0.5; $reader > /dev/null; done; $last_pass"
  expect_rendered
done

begin "an upload, with no message"
wrapup --stall 2s --cpu-allowance 1m --write-allowance 65536 \
  sh -c 'python3 "$0" paced > /dev/null' "$network"
expect_stalled
expect_survived

begin "a renderer that's suspended"
wrapup --stall 2s sh -c "(sleep 4; kill -CONT \$\$) & kill -STOP \$\$; $last_pass"
expect_rendered

begin "a grace period that's longer than --stall"
wrapup --grace 4s --stall 1s sh -c "$done; sleep 3; echo still here; sleep 5; echo never ended"
expect_outcome 0 hung_after_success
expect_output DONE 'still here'
