#!/bin/sh
# Renderers that hand an image to a local service after their message. hand_over.py has the ways.
set -eu
. "$(dirname "$0")/helpers.sh"

begin "a splice into a file in memory"
wrapup --grace 2s --write-allowance 65536 python3 "$scripts/hand_over.py" splice tmpfs
expect_ended_after_work
