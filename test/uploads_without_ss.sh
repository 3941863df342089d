#!/bin/sh
# Renderers that use TCP on a machine where ss fails, which leaves only the send queues to go by.
set -eu
. "$(dirname "$0")/helpers.sh"

mkdir "$top/bin"
ln -s /bin/false "$top/bin/ss"
PATH=$top/bin:$PATH

begin "an upload"
play upload
expect_ended_after_work
expect_text err 'uploads are only estimated'

begin "an upload that the renderer waits for in close"
play lingering
expect_ended_after_work

for scene in stuck stuck_lingering keep_alive; do
  begin "a hang with a connection: $scene"
  play $scene
  expect_outcome 0 hung_after_success
done
