#!/bin/sh
# However a renderer was launched, none of its handlers runs because wrapup ends it.
set -eu
. "$(dirname "$0")/helpers.sh"

cat > "$top/render.py" <<'END'
import os, signal, time
signal.signal(signal.SIGHUP, lambda *_: os.remove("a"))
os.system("echo END > a; echo END > b; echo DONE")
time.sleep(50)
END
render="python3 '$top/render.py'"

begin "a renderer under script that removes its output on SIGHUP"
wrapup --grace 1s script -qec "$render" /dev/null
expect_outcome 0 hung_after_success

begin "the same under setsid and timeout"
wrapup --grace 1s setsid -w sh -c "timeout 1h $render; echo over"
expect_outcome 0 hung_after_success
expect_output DONE

for how in hang spawn fail; do
  begin "every pair of launchers, and some longer chains: $how"
  wrapup --grace 1s python3 "$scripts/launchers.py" $how
  if [ $how = fail ]; then expect_outcome 1 incomplete; else expect_outcome 0 hung_after_success; fi
  [ ! -s woken ] || die "$(wc -l < woken) reactions, such as $(head -n 1 woken)"
done
