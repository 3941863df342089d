# Shared by the scripts, which run the built program, $PROGRAM, each in an empty folder.
# The stand-in renderers are shell lines, and a good layer is a file whose last line is END.

scripts=$(cd "$(dirname "$0")" && pwd)
done='echo END > a; echo END > b; echo DONE'

# A script whose cases all have other layers sets this at its top.
layers='--layer beauty=a --layer depth=b'

die() {
  echo "$case_name: $*"
  cat err
  exit 1
}

# Begins a case in a folder of its own. The case may then change `check`, or `launcher`, which is
# the command that wrapup runs under. Both go back to the usual at the next case.
top=$PWD
begin() {
  case_name=$1
  cd "$(mktemp -d "$top/case.XXXXXX")"
  check='test "$(tail -n 1 "$1")" = END'
  launcher='timeout 60'
}

# Replaces a subshell with wrapup.
become_wrapup() { exec $launcher "$PROGRAM" $layers --done DONE --check "$check" "$@"; }

# Runs wrapup with the caller's streams. Its exit code goes in a file, to outlast a pipeline.
piped() { (become_wrapup "$@") && echo 0 > code || echo $? > code; }

# Runs wrapup, and saves what it prints in out and err.
wrapup() { piped "$@" > out 2> err; }

# Starts wrapup in the background with the caller's streams. It has no launcher, so that a signal to
# $wrapup_pid reaches it.
start_wrapup() {
  (launcher=; become_wrapup "$@") &
  wrapup_pid=$!
}

wait_for_wrapup() { wait $wrapup_pid && echo 0 > code || echo $? > code; }

# Runs wrapup on one of network.py's scenes.
network=$scripts/network.py
play() { wrapup --grace 2s --write-allowance 65536 python3 "$network" "$@"; }

# Waits up to 30 s for a file to have something in it.
wait_for() { for _ in $(seq 300); do [ -s "$1" ] || sleep 0.1; done; }

expect_text() { grep -qF -- "$2" "$1" || die "expected '$2' in $1"; }

expect_no_text() { ! grep -qF -- "$2" "$1" || die "didn't expect '$2' in $1"; }

expect_code() { [ "$(cat code)" = "$1" ] || die "expected exit code $1, but got $(cat code)"; }

expect_outcome() {
  expect_code "$1"
  expect_text err "wrapup: $2: "
}

# A renderer that has more to do before it hangs makes the file "survived" when it has done it.
# That's in the case's folder, unless another is given.
expect_survived() { [ -e "${1:-.}/survived" ] || die "it was ended early"; }

expect_ended_after_work() {
  expect_outcome 0 hung_after_success
  expect_survived
}

expect_ended_during_work() {
  expect_outcome 0 hung_after_success
  [ ! -e survived ] || die "it wasn't ended in time"
}

# Tests the processes whose ids the renderer put in the file pids.
expect_gone() {
  for pid in $(cat pids); do
    [ ! -e "/proc/$pid" ] || die "process $pid is still there"
  done
}

expect_stalled() {
  expect_outcome 1 incomplete
  expect_text err 'incomplete: the renderer stalled, and was ended'
}

# Tests that the renderer printed just these lines.
expect_output() { printf '%s\n' "$@" | cmp -s - out || die "it printed: $(cat out)"; }
