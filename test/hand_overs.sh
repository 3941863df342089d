#!/bin/sh
# Renderers that hand an image to a local service after their message. hand_over.py has the ways.
set -eu
. "$(dirname "$0")/helpers.sh"

hand_over() {
  begin "$1 to $2"
  wrapup --grace 2s --write-allowance 65536 python3 "$scripts/hand_over.py" "$@"
}

counts() {
  hand_over "$1" "$2" 5
  expect_ended_after_work
}

does_not_count() {
  hand_over "$1" "$2" 15
  expect_ended_during_work
}

# Starts one way in each of these places. The cases run side by side, and mostly sleep.
started=
try() {
  expectation=$1 how=$2
  shift 2
  for place; do
    $expectation $how $place &
    started="$started $!"
  done
}

wait_for_cases() {
  failed=0
  for pid in $started; do wait $pid || failed=1; done
  started=
  return $failed
}

try counts write tmpfs memfd sparse allocated log unix_socket
wait_for_cases

try counts splice tmpfs memfd sparse allocated
try counts splice_and_print tmpfs allocated
try counts splice_at tmpfs memfd sparse
wait_for_cases

try does_not_count idle allocated unix_socket
try does_not_count read allocated
try does_not_count reopen read_only
try does_not_count resize tmpfs
try does_not_count seek_and_mark allocated
try does_not_count trickle tmpfs
try does_not_count fallocate log
wait_for_cases

begin "a splice before the message, with --stall"
wrapup --stall 2s --cpu-allowance 1m --write-allowance 65536 \
  sh -c 'python3 "$0" splice tmpfs 5 > /dev/null' "$scripts/hand_over.py"
expect_stalled
expect_survived
