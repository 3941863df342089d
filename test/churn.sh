#!/bin/sh
# Hung renderers whose descriptors come and go as they're inspected. churn.py has the ways.
set -eu
. "$(dirname "$0")/helpers.sh"

begin "a hang that retries a refused connection"
wrapup --grace 5s python3 "$scripts/churn.py" connection
expect_outcome 0 hung_after_success
! grep -q "can't be inspected" err || die "it was taken for one that can't be inspected"
