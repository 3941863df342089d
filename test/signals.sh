#!/bin/sh
# Signals that are sent to wrapup itself.
set -eu
. "$(dirname "$0")/helpers.sh"

# Starts a renderer, waits for it to make the file pids, and sends wrapup a signal.
interrupt() {
  "$PROGRAM" --layer beauty=a --done DONE --check "$check" --report report sh -c "$2" > out 2> err &
  for _ in $(seq 300); do [ -s pids ] || sleep 0.1; done
  kill "-$1" $!
  code=0
  wait $! || code=$?
}

begin "SIGTERM is passed on, and the renderer's last words are relayed"
interrupt TERM 'trap "seq 100000; exit 0" TERM; echo END > a; sleep 50 & echo $! $$ > pids; wait'
expect_outcome 143 incomplete
expect_text out 100000
expect_gone

begin "a renderer that ignores SIGTERM is killed"
interrupt TERM 'trap "" TERM; setsid sleep 50 & echo $! $$ > pids; wait'
expect_outcome 143 incomplete
expect_gone

begin "SIGKILL takes the renderer along, and leaves a report that says incomplete"
interrupt KILL 'setsid sleep 50 & echo $! $$ > pids; wait'
sleep 3
expect_text report '"outcome":"incomplete"'
expect_gone
