# Shared by the scripts, which run the built program, $PROGRAM, each in an empty folder.
# The stand-in renderers are shell lines, and a good layer is a file whose last line is END.

scripts=$(cd "$(dirname "$0")" && pwd)
check='test "$(tail -n 1 "$1")" = END'
done='echo END > a; echo END > b; echo DONE'

die() {
  echo "$case_name: $*"
  cat err
  exit 1
}

# Begins a case in a folder of its own.
top=$PWD
begin() {
  case_name=$1
  cd "$(mktemp -d "$top/case.XXXXXX")"
}

# Runs wrapup on the layers in the files a and b, and saves what it prints in out and err.
wrapup() {
  code=0
  timeout 60 "$PROGRAM" --layer beauty=a --layer depth=b --done DONE --check "$check" "$@" \
    > out 2> err || code=$?
}

# Runs wrapup on one of network.py's scenes.
network=$scripts/network.py
play() { wrapup --grace 2s --write-allowance 65536 python3 "$network" "$@"; }

# Waits up to 30 s for a file to have something in it.
wait_for() { for _ in $(seq 300); do [ -s "$1" ] || sleep 0.1; done; }

expect_text() { grep -qF -- "$2" "$1" || die "expected '$2' in $1"; }

expect_outcome() {
  [ "$code" = "$1" ] || die "expected exit code $1, but got $code"
  expect_text err "wrapup: $2: "
}

# A renderer that has more to do before it hangs makes the file "survived" when it has done it.
expect_ended_after_work() {
  expect_outcome 0 hung_after_success
  [ -e survived ] || die "it was ended early"
}

# Tests the processes whose ids the renderer put in the file pids.
expect_gone() {
  for pid in $(cat pids); do
    [ ! -e "/proc/$pid" ] || die "process $pid is still there"
  done
}

expect_stalled() {
  expect_outcome 1 incomplete
  expect_text err 'incomplete: the renderer stalled, and was ended'
}

# Tests that the renderer printed just these lines.
expect_output() { printf '%s\n' "$@" | cmp -s - out || die "it printed: $(cat out)"; }
