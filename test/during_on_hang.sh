#!/bin/sh
# What the renderer, the farm and the log's reader may do while --on-hang's command runs.
set -eu
. "$(dirname "$0")/helpers.sh"

begin "a renderer that wakes up, and is half way through a layer when the command returns"
wrapup --grace 1s --on-hang 'touch began; until [ -e half ]; do sleep 0.1; done' sh -c "
  $done; until [ -e began ]; do sleep 0.1; done
  { echo half; touch half; sleep 3; echo END; } > a
  touch survived; sleep 50"
expect_ended_after_work

begin "a dump that's over the allowance"
wrapup --grace 1s --on-hang 'kill -USR1 "$1"; sleep 0.5' sh -c "
  trap 'head -c 2000000 /dev/zero > dump; echo dumped' USR1
  $done; sleep 50 & while :; do wait; done"
expect_outcome 0 hung_after_success
expect_output DONE dumped

begin "a hung renderer that opens a layer again, and then stalls"
wrapup --grace 1s --stall 2s --on-hang 'kill -USR1 "$1"; sleep 0.5' sh -c "
  trap 'echo traced; exec 3>> a' USR1
  $done; sleep 50 & while :; do wait; done"
expect_stalled
expect_output DONE traced traced

# Starts wrapup in the background, on a renderer that hangs, and waits for the command to begin.
start_traced() {
  start_wrapup --grace 1s "$@" sh -c "
    trap 'echo > terminated; exit' TERM; sleep 50 & echo \$! \$\$ >> pids; $done; wait" > out
  wait_for began
}

begin "a request to stop"
start_traced --on-hang 'trap "" TERM; sleep 50 & echo $! $$ >> pids; echo > began; wait' 2> err
kill $wrapup_pid
wait_for_wrapup
expect_outcome 143 incomplete
[ -e terminated ] || die "the renderer didn't get it"
expect_gone

# Makes a log that isn't read until the renderer has gone.
make_late_log() {
  mkfifo log
  {
    wait_for began
    read -r pid _ < pids
    for _ in $(seq 300); do [ ! -e "/proc/$pid" ] || sleep 0.1; done
    [ -e "/proc/$pid" ] || cat > err
  } < log &
}

begin "a full log doesn't put off the time limit or the kill"
make_late_log
start_traced --check-timeout 2s --on-hang 'echo > began; yes' 2> log
wait_for_wrapup
wait
expect_outcome 0 hung_after_success
expect_text err 'the --on-hang command timed out'

begin "nor does it lose what the command printed"
make_late_log
start_traced --on-hang 'seq 18000; echo > began' 2> log
wait_for_wrapup
wait
expect_outcome 0 hung_after_success
[ "$(sed 's/wrapup: .*//' err | tr -d '\n')" = "$(seq -s '' 18000)" ] || die "output was lost"

begin "a gigabyte of output"
mkfifo log
tr -cd '\0' < log | wc -c > err &
start_traced --on-hang 'echo > began; head -c 1000000000 /dev/zero' 2> log
wait_for_wrapup
wait
expect_code 0
expect_text err 1000000000
