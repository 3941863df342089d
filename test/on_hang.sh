#!/bin/sh
# What --on-hang's command is given, and commands that go wrong.
set -eu
. "$(dirname "$0")/helpers.sh"

hang="$done; sleep 20; echo never ended"

begin "a hang after the work, whose command reads nothing and prints on both streams"
echo input > in
wrapup --grace 1s \
  --on-hang 'cat; echo "stuck-in-$(cat /proc/$1/comm)"; echo warning > /dev/stderr' \
  sh -c "$done; exec sleep 20" < in
expect_outcome 0 hung_after_success
expect_output DONE
[ "$(grep -v '^wrapup: ' err | xargs)" = 'stuck-in-sleep warning' ] || die "its output is wrong"
expect_text err 'a grace period of 1s begins'

begin "a stall with a detached helper"
wrapup --stall 2s --on-hang 'echo "$@" >> given' sh -c '
  (setsid sleep 20 & echo $$ $! > pids); echo loading; exec sleep 20'
expect_stalled
expect_output loading
cmp pids given

begin "a renderer that prints a dump of its own"
wrapup --grace 1s --on-hang 'kill -USR1 "$1"; sleep 0.5' sh -c "
  trap 'echo waiting for a licence' USR1; $done; sleep 20 & wait; wait; echo never ended"
expect_outcome 0 hung_after_success
expect_output DONE 'waiting for a licence'

begin "a command that doesn't exist"
wrapup --grace 1s --on-hang 'no-such-debugger -p "$1"' sh -c "$hang"
expect_outcome 0 hung_after_success
expect_output DONE
expect_text err 'the --on-hang command failed with code 127'

begin "a command that crashes"
wrapup --grace 1s --on-hang 'kill -KILL $$' sh -c "$hang"
expect_outcome 0 hung_after_success
expect_text err 'the --on-hang command died of signal 9'

begin "a command that never returns"
wrapup --grace 1s --check-timeout 2s \
  --on-hang 'trap "" TERM; setsid sleep 30 & echo $! $$ > pids; echo so far; wait' sh -c "$hang"
expect_outcome 0 hung_after_success
expect_output DONE
expect_text err 'so far'
expect_text err 'the --on-hang command timed out'
expect_gone

begin "a command that leaves a helper behind"
wrapup --grace 1s --on-hang 'setsid sleep 30 & echo $! > pids' sh -c "$hang"
expect_outcome 0 hung_after_success
expect_no_text err 'on-hang command'
expect_gone

begin "a command that times out with a stalled renderer stopped"
wrapup --stall 1s --check-timeout 1s --on-hang 'kill -STOP "$@"; sleep 30' sleep 20
expect_stalled

begin "a renderer that exits in its grace period"
wrapup --grace 4s --on-hang 'rm a' sh -c "$done; sleep 1.5; echo goodbye"
expect_outcome 0 finished
expect_output DONE goodbye

begin "a renderer that crashes and leaves a helper"
wrapup --grace 4s --on-hang 'touch ran' sh -c "$done; sleep 20 & sleep 1; kill -KILL \$\$"
expect_outcome 1 incomplete
[ ! -e ran ] || die "the command was run"

begin "a blank command"
wrapup --on-hang ' ' echo started
expect_code 2
[ ! -s out ] || die "it wasn't refused"
expect_text err blank

begin "a thousand orphans and a hundred layers"
wrapup --grace 1s --on-hang 'printf "%s\n" "$@" >> given' $(seq -f '--layer=aov=%g' 100) sh -c "
  for n in \$(seq 1000); do sleep 50 & echo \$! >> pids; done
  for n in \$(seq 100); do echo END > \$n; done
  $done"
expect_outcome 0 hung_after_success
sort -n pids | cmp - given
expect_gone
