#!/bin/sh
# Hung renderers whose descriptors, threads or helpers come and go. churn.py has the ways.
set -eu
. "$(dirname "$0")/helpers.sh"

for what in connection descriptors thread process; do
  begin "a hang that retries: $what"
  wrapup --grace 5s python3 "$scripts/churn.py" $what
  expect_outcome 0 hung_after_success
  expect_no_text err "can't be inspected"
done
