# Shared by the scripts, which run the built program, $PROGRAM, each in an empty folder.
# The stand-in renderers are shell lines, and a good layer is a file whose last line is END.

check='test "$(tail -n 1 "$1")" = END'

die() {
  echo "$case_name: $*"
  cat err
  exit 1
}

# Begins a case in a folder of its own.
top=$PWD
begin() {
  case_name=$1
  cd "$(mktemp -d "$top/case.XXXXXX")"
}

# Runs wrapup on the layers in the files a and b, and saves what it prints in out and err.
wrapup() {
  code=0
  timeout 60 "$PROGRAM" --layer beauty=a --layer depth=b --done DONE --check "$check" "$@" \
    > out 2> err || code=$?
}

expect_text() { grep -qF -- "$2" "$1" || die "expected '$2' in $1"; }

expect_outcome() {
  [ "$code" = "$1" ] || die "expected exit code $1, but got $code"
  expect_text err "wrapup: $2: "
}

# Tests the processes whose ids the renderer put in the file pids.
expect_gone() {
  for pid in $(cat pids); do
    [ ! -e "/proc/$pid" ] || die "process $pid is still there"
  done
}
