#!/bin/sh
# Renderers that upload over TCP after their message. network.py has the scenes.
set -eu
. "$(dirname "$0")/helpers.sh"

begin "an upload"
play upload
expect_ended_after_work
expect_text err 'the renderer is still writing, so the grace period starts again'

if grep -qs ' lo$' /proc/net/if_inet6; then
  begin "an upload over IPv6, by a helper in another session"
  play helper ::1
  expect_ended_after_work
fi

for scene in small_buffer paced; do
  begin "an upload whose send queue never seems to change: $scene"
  play $scene
  expect_ended_after_work
done

begin "an upload that goes on after its socket is closed"
play closed
expect_ended_after_work

begin "an upload that the renderer waits for in close"
play lingering
expect_ended_after_work

begin "sending and logging, which only exceed the allowance together"
play chat_and_log
expect_ended_after_work
