#!/bin/sh
# The renderer's output, and readers of it that misbehave.
set -eu
. "$(dirname "$0")/helpers.sh"

layers='--layer beauty=a'

begin "binary output is passed on whole, to a reader that's late"
head -c 100000 /dev/urandom > noise
piped sh -c 'cat noise; echo END > a' 2> err | { sleep 7; cat > out; }
expect_outcome 0 finished
cmp noise out

begin "a gigabyte with no line break"
piped sh -c 'head -c 1000000000 /dev/zero; echo END > a' 2> err | wc -c > out
expect_outcome 0 finished
expect_text out 1000000000

begin "the log's reader goes away"
piped --report err sh -c 'sleep 1; seq 100000; seq 100000 >&2; echo END > a' 2>&1 | true
expect_code 0
expect_text err '"outcome":"finished"'

begin "the log's disk is full"
piped sh -c 'seq 100000; echo END > a' > /dev/full 2> err
expect_outcome 0 finished
expect_text err 'output was lost'

begin "a renderer that closes its output and works on"
piped sh -c 'exec >&- 2>&-; sleep 1; echo END > a' 2> err
expect_outcome 0 finished

for stream in 1 2; do
  begin "a renderer that's only held up by the reader of stream $stream"
  piped --grace 2s sh -c "echo END > a; echo DONE; sleep 1; seq 100000 >&$stream" 2>&1 \
    | { sleep 6; cat > err; }
  expect_outcome 0 finished
done

begin "a renderer that's held up on one stream while it logs on the other"
piped --grace 2s sh -c 'echo END > a; echo DONE; sleep 1
  while :; do echo waiting >&2; sleep 0.1; done & seq 100000; kill $!' 2> err \
  | { sleep 6; cat > out; }
expect_outcome 0 finished

begin "a renderer that's held up by the reader hasn't stalled"
piped --stall 1s sh -c 'seq 100000; echo END > a' 2> err | { sleep 4; cat > out; }
expect_outcome 0 finished

begin "a hang whose log has no reader"
piped --grace 1s --report err sh -c 'sleep 1; echo END > a; echo DONE; sleep 50' 2>&1 | true
expect_code 0
expect_text err '"outcome":"hung_after_success"'

# Like C's stdio, Python holds back what it prints to a pipe until it exits.
begin "a renderer that buffers its completion message"
piped --terminal --grace 1s sh -c 'setsid sleep 50 & echo $! > pids; echo END > a
  python3 -E -c "import time; print(\"DONE\"); time.sleep(50)"' > out 2> err
expect_outcome 0 hung_after_success
echo DONE | cmp - out
expect_gone

begin "binary output is passed on whole through a terminal"
head -c 1000000 /dev/urandom > noise
piped --terminal sh -c 'cat noise; echo END > a' > out 2> err
expect_outcome 0 finished
cmp noise out

begin "on a terminal too, a helper may write after the first process has exited"
piped --terminal sh -c '(sleep 1; echo END > a) &' > out 2> err
expect_outcome 0 finished

# The pipe fills up during the grace period, and is read again in the middle of the second write.
begin "a log that holds up wrapup itself doesn't put off the kill until a layer is half written"
{
  { sleep 2; head -c 200000 /dev/zero; } &
  piped --grace 3s --report err sh -c 'echo END > a; echo DONE
    sleep 6; { echo half; sleep 3; echo END; } > a' 2>&1
} | { sleep 7; cat > out; }
expect_code 0
