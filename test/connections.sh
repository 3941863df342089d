#!/bin/sh
# Renderers that are to be ended though they have a TCP connection. network.py has the scenes.
set -eu
. "$(dirname "$0")/helpers.sh"

for scene in idle stuck stuck_lingering keep_alive; do
  begin "a hang with a connection: $scene"
  play $scene
  expect_outcome 0 hung_after_success
done

begin "an upload that fits in the allowance"
wrapup --grace 1s --write-allowance 1000000000 python3 "$network" upload
expect_ended_during_work

begin "keep-alives that would exceed the allowance if they counted as both written and sent"
play chat_by_write
expect_ended_during_work

begin "a download, from another program that sends all the time"
python3 -c '
import socket, sys, time
listener = socket.create_server(("127.0.0.1", int(sys.argv[1])))
listener.settimeout(10)
open("listening", "w").close()
peer, _ = listener.accept()
for _ in range(1500):
    peer.sendall(b"x" * 100_000)
    time.sleep(0.01)' "$PORT" 2> sender &
until [ -e listening ]; do
  kill -0 $! || die "the sender didn't start"
  sleep 0.1
done
play download 127.0.0.1 "$PORT"
wait
expect_outcome 0 hung_after_success
