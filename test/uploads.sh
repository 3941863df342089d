#!/bin/sh
# Renderers that use TCP after their message. network.py has the scenes.
set -eu
. "$(dirname "$0")/helpers.sh"

begin "an upload"
play upload
expect_ended_after_work
expect_text err 'the renderer is still writing, so the grace period starts again'

if grep -qs ' lo$' /proc/net/if_inet6; then
  begin "an upload over IPv6, by a helper in another session"
  play helper ::1
  expect_ended_after_work
fi

for scene in small_buffer paced; do
  begin "an upload whose send queue never seems to change: $scene"
  play $scene
  expect_ended_after_work
done

begin "an upload that goes on after its socket is closed"
play closed
expect_ended_after_work

for scene in idle stuck keep_alive; do
  begin "a hang with a connection: $scene"
  play $scene
  expect_outcome 0 hung_after_success
done

begin "an upload that fits in the allowance"
wrapup --grace 1s --write-allowance 1000000000 python3 "$network" upload
expect_outcome 0 hung_after_success
[ ! -e survived ] || die "it wasn't ended in time"
