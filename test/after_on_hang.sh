#!/bin/sh
# Renderers that end once --on-hang's command has started.
set -eu
. "$(dirname "$0")/helpers.sh"

preview='echo END > a; echo END > b; echo first pass'
wait_for_licence='mkfifo licence; read answer <> licence'
nudge='kill -USR1 "$1"; sleep 1'

begin "a stalled renderer that exits with 0 on the command's signal"
wrapup --stall 2s --on-hang "$nudge" --report report sh -c "
  trap 'exit 0' USR1; $preview; $wait_for_licence"
expect_stalled
expect_output 'first pass'
expect_text report '"stalled":true'

begin "a hung renderer that's aborted for a core"
wrapup --grace 1s --on-hang 'kill -ABRT "$1"; sleep 1' sh -c "ulimit -c 0; $done; exec sleep 8"
expect_outcome 0 hung_after_success
expect_output DONE

begin "a stalled renderer that goes back to work"
wrapup --stall 2s --on-hang "$nudge" sh -c "
  trap 'echo END >> a; echo rendered; exit 0' USR1; $preview; $wait_for_licence"
expect_outcome 0 finished
expect_output 'first pass' rendered

begin "a hung renderer that goes back to work and fails"
wrapup --grace 1s --on-hang "$nudge" sh -c "
  trap 'echo END >> a; exit 70' USR1; $done; $wait_for_licence"
expect_outcome 1 incomplete
expect_text err 'exited with code 70'

begin "a hung renderer that only changes a layer's mode, and fails"
wrapup --grace 1s --on-hang "$nudge" sh -c "
  trap 'chmod 400 a; exit 70' USR1; $done; $wait_for_licence"
expect_outcome 1 incomplete
expect_text err 'exited with code 70'

begin "a stalled renderer whose last act is to say that it's done"
wrapup --stall 1s --on-hang 'kill -USR1 "$1"' sh -c "
  trap 'echo DONE; exit 0' USR1; $preview; $wait_for_licence"
expect_outcome 0 finished

begin "a launch script that's aborted, and whose helper then uploads"
wrapup --grace 2s --write-allowance 65536 \
  --on-hang 'kill -ABRT "$1"; echo > licence; sleep 1' sh -c "
  ulimit -c 0; $done
  ($wait_for_licence; mkdir upload; cd upload; exec python3 '$network' upload) & wait"
expect_outcome 0 hung_after_success
expect_survived upload
