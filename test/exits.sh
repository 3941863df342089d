#!/bin/sh
# Renderers that end by themselves.
set -eu
. "$(dirname "$0")/helpers.sh"

begin "a normal finish"
wrapup sh -c 'echo END > a; echo END > b'
expect_outcome 0 finished

begin "a truncated layer"
wrapup sh -c 'echo END > a; echo EN > b'
expect_outcome 1 incomplete
expect_text err 'layer depth: its check failed with code 1'

begin "a layer from an earlier attempt, whose mode is changed"
echo END > b
wrapup sh -c 'echo END > a; chmod 600 b'
expect_outcome 1 incomplete
expect_text err "layer depth: its file hasn't been written"

begin "a layer from an earlier attempt, which is opened for writing but not changed"
echo END > b
wrapup sh -c 'echo END > a; : >> b; echo DONE'
expect_outcome 1 incomplete
expect_text err "layer depth: its file hasn't been written"

begin "a layer from an earlier attempt, which is touched"
echo END > b
touch -d yesterday b
wrapup sh -c 'echo END > a; touch b'
expect_outcome 0 finished

begin "a layer that a stranger still has open for writing"
exec 3>> b
sleep 50 &
exec 3>&-
wrapup sh -c 'echo END > a; echo END > b'
kill $!
expect_outcome 1 incomplete
expect_text err 'layer depth: its file is open for writing'

begin "a layer that a stranger still has open for writing, and whose path is a link"
ln -s real b
exec 3>> real
sleep 50 &
exec 3>&-
wrapup sh -c 'echo END > a; echo END > b'
kill $!
expect_outcome 1 incomplete
expect_text err 'layer depth: its file is open for writing'

begin "a check that changes the file that it passes"
check='echo END >> "$1"'
wrapup sh -c 'echo END > a; echo END > b'
expect_outcome 1 incomplete
expect_text err 'layer depth: its file changed during the checks'

begin "a renderer that finds an old success replaced, and then removes the report's folder"
mkdir reports
echo '{"outcome":"finished"}' > reports/frame
wrapup --report reports/frame sh -c "grep -o incomplete reports/frame; rm -r reports; $done"
expect_outcome 3 finished
expect_output incomplete DONE
expect_text err "the report wasn't saved"

begin "a crash"
wrapup sh -c 'echo END > a; echo END > b; kill -KILL $$'
expect_outcome 1 incomplete
expect_text err 'died of signal 9'

begin "a crash on the way out, after the message"
wrapup sh -c "ulimit -c 0; $done; kill -SEGV \$\$"
expect_outcome 1 incomplete
expect_text err 'died of signal 11'

begin "a renderer that doesn't exist"
wrapup ./nothing
expect_outcome 1 incomplete
expect_text err "didn't start"

begin "a helper that writes after the first process has exited"
wrapup sh -c 'echo END > a; (sleep 1; echo END > b) &'
expect_outcome 0 finished

begin "odd names reach the renderer and the check unchanged"
odd=$(printf -- '-x $(y)=\377')
wrapup --layer "odd=$odd" sh -c 'for file in a b "$1"; do echo END > "./$file"; done' sh "$odd"
expect_outcome 0 finished

begin "a failure that leaves a helper behind"
wrapup sh -c 'setsid sleep 100 & echo $! > pids; exit 4'
expect_outcome 1 incomplete
expect_text err 'exited with code 4'
expect_gone

begin "a success that leaves a helper hanging"
wrapup --grace 1s sh -c 'setsid sleep 100 & echo $! > pids; echo END > a; echo END > b; echo DONE'
expect_outcome 0 hung_after_success
expect_gone

begin "a check that passes and leaves a helper behind"
check='sleep 50 & echo $! >> pids'
wrapup sh -c 'echo END > a; echo END > b'
expect_outcome 0 finished
expect_gone

begin "a check that fails and leaves a helper behind"
check='sleep 50 & exit 1'
wrapup sh -c 'echo END > a; echo END > b'
expect_outcome 1 incomplete

begin "a check that runs out of time, and exits with 0 when it's stopped"
check='trap "exit 0" TERM; sleep 50 & wait'
wrapup --check-timeout 300ms sh -c 'echo END > a; echo END > b'
expect_outcome 1 incomplete
expect_text err 'timed out'
