#!/bin/sh
# What a busy render costs the file server before its message, with --stall.
set -eu
. "$(dirname "$0")/helpers.sh"

if ! strace -o /dev/null true 2> /dev/null; then
  echo "strace can't be run" > "$SKIP_FILE"
  exit 0
fi

layers='--layer beauty=open.exr --layer depth=missing.exr'

# Each examination follows the descriptor of the open layer once, and asks for the missing one once.
# The render lasts for one stall period, and the missing one is also examined before it and twice
# after.
for allowance in 250ms 1m; do
  begin "a busy renderer with an open layer and a missing one, and an allowance of $allowance"
  launcher='strace -f -b execve -o calls'
  wrapup --stall 5s --cpu-allowance $allowance \
    timeout 5 sh -c 'exec 7> open.exr; while :; do :; done'
  expect_text err 'exited with code 124'
  expect_no_text err "can't be inspected"
  [ "$(grep -c 'readlinkat(.*/fd/7"' calls)" -le 10 ] || die "the open layer was examined too often"
  [ "$(grep -c '"missing.exr"' calls)" -le 13 ] || die "the missing layer was examined too often"
done
