#!/bin/sh
# Signals that are sent to wrapup itself.
set -eu
. "$(dirname "$0")/helpers.sh"

layers='--layer beauty=a'

# Starts a renderer, waits for it to make the file pids, and sends wrapup a signal.
interrupt() {
  start_wrapup --report report sh -c "$2" > out 2> err
  wait_for pids
  kill "-$1" $wrapup_pid
  wait_for_wrapup
}

begin "SIGTERM is passed on, and the renderer's last words are relayed"
interrupt TERM 'trap "seq 100000; exit 0" TERM; echo END > a; sleep 50 & echo $! $$ > pids; wait'
expect_outcome 143 incomplete
expect_text out 100000
expect_gone

begin "a renderer that ignores SIGTERM is killed"
interrupt TERM 'trap "" TERM; setsid sleep 50 & echo $! $$ > pids; wait'
expect_outcome 143 incomplete
expect_gone

begin "SIGKILL takes the renderer along, and leaves a report that says incomplete"
interrupt KILL 'setsid sleep 50 & echo $! $$ > pids; wait'
sleep 3
expect_text report '"outcome":"incomplete"'
expect_gone

# The log's reader takes 4 KB at a time, and pauses for that many seconds in between.
for stream in 1 2; do
  for pause in 0.1 50; do
    begin "SIGTERM is passed on while stream $stream is held up for $pause s at a time"
    mkfifo log
    python3 -c "import os, time
while os.read(0, 4096): time.sleep($pause)" < log &
    reader=$!
    eval "exec 3> out 4> err $((stream + 2))> log"
    start_wrapup sh -c "
      trap 'echo > terminated; exit' TERM; yes >&$stream & echo \$! \$\$ > pids; wait" >&3 2>&4
    wait_for pids
    sleep 0.5
    kill $wrapup_pid
    wait_for terminated
    kill $reader
    wait_for_wrapup
    [ -e terminated ] || die "the renderer didn't get it"
    expect_code 143
    expect_gone
  done
done
