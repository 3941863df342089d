#!/bin/sh
# Renders with no special rights, as on a farm. This never changes user. Under root it gives up
# every capability, so modes and /proc's checks apply, but files that belong to root are still its
# own. To cover the rest, run the scripts as an ordinary user.
set -eu
. "$(dirname "$0")/helpers.sh"

no_capabilities='^CapEff:.0*$'
if ! grep -q "$no_capabilities" /proc/self/status; then
  drop='setpriv --bounding-set=-all --inh-caps=-all'
  if $drop grep -q "$no_capabilities" /proc/self/status; then exec $drop sh "$0"; fi
  echo "setpriv can't drop this user's capabilities" > "$SKIP_FILE"
  exit 0
fi

begin "a normal finish"
wrapup sh -c "$done"
expect_outcome 0 finished

begin "a hang, with a helper in another session and others that come and go"
wrapup --grace 1s --report report sh -c "
  setsid sleep 50 & echo \$! \$\$ > pids; $done; while :; do sleep 0.01; done"
expect_outcome 0 hung_after_success
expect_text report '"outcome":"hung_after_success"'
expect_gone

begin "a failure that leaves a helper behind"
wrapup sh -c 'setsid sleep 100 & echo $! > pids; exit 4'
expect_outcome 1 incomplete
expect_gone

# prctl's option 4 is PR_SET_DUMPABLE, which licence clients turn off to keep debuggers out.
begin "a renderer that forbids inspection for a while"
wrapup --grace 1s python3 -c '
import ctypes, os, sys, time
prctl = ctypes.CDLL(None).prctl
prctl(4, 0, 0, 0, 0)
os.system(sys.argv[1])
time.sleep(3)
open("survived", "w").close()
prctl(4, 1, 0, 0, 0)
time.sleep(50)' "$done"
expect_ended_after_work
expect_text err "can't be inspected"

begin "a renderer that forbids inspection, and is killed by someone else while its helper lives"
wrapup --grace 1s python3 -c '
import ctypes, os, sys
os.system("sleep 50 & " + sys.argv[1])
ctypes.CDLL(None).prctl(4, 0, 0, 0, 0)
os.kill(os.getpid(), 9)' "$done"
expect_outcome 1 incomplete
expect_text err 'died of signal 9'

begin "detached helpers, whose last writes only root may count"
wrapup --grace 2s sh -c "
  $done
  for round in 1 2 3 4 5 6 7 8; do sleep 0.5; (head -c 2000000 /dev/zero > denoised &); done
  touch survived; sleep 50"
expect_ended_after_work
expect_text err "a helper's writes can't be counted"

begin "a stall, with helpers that come and go"
wrapup --stall 2s sh -c 'setsid sleep 50 & echo $! $$ > pids; while :; do sleep 0.3; done'
expect_stalled
expect_gone

begin "a stall that only begins once the renderer allows inspection"
wrapup --stall 1s python3 -c '
import ctypes, time
prctl = ctypes.CDLL(None).prctl
prctl(4, 0, 0, 0, 0)
time.sleep(3)
print("survived", flush=True)
prctl(4, 1, 0, 0, 0)
time.sleep(50)'
expect_stalled
expect_output survived

begin "an upload"
play small_buffer
expect_ended_after_work

begin "a layer that can't be read"
wrapup sh -c "$done; chmod 0 b"
expect_outcome 1 incomplete
expect_text err 'layer depth: its check failed'

for option in --report= --layer=normals=; do
  begin "$option names a file in a forbidden folder"
  mkdir -m 0 forbidden
  wrapup "${option}forbidden/file" touch started
  rmdir forbidden
  expect_code 2
  [ ! -e started ] || die "it wasn't refused before the render"
  expect_text err 'denied'
done

# Only /proc can tell that these are open, as on NFS, since b can't be read.
check_without_reading='test -s "$1"'

begin "an orphan that holds a layer open"
check=$check_without_reading
wrapup --grace 1s sh -c "
  touch b; chmod 200 b; (setsid sh -c 'sleep 3; touch survived' 3>> b &)
  $done; sleep 50"
expect_ended_after_work
expect_text err 'layer depth: its file is open for writing'

begin "a layer that stays mapped, in a process whose first thread has exited"
check=$check_without_reading
wrapup --grace 1s python3 -c '
import ctypes, os, threading, time
libc = ctypes.CDLL(None)
libc.mmap.restype = ctypes.c_void_p
os.system("echo END > a; echo END > b")
file = os.open("b", os.O_RDWR)
mapping = libc.mmap(None, 4, 3, 1, file, 0)
os.close(file)
os.chmod("b", 0o200)
def shut_down():
    print("DONE", flush=True)
    time.sleep(3)
    open("survived", "w").close()
    libc.munmap(ctypes.c_void_p(mapping), 4)
    time.sleep(50)
threading.Thread(target=shut_down).start()
libc.pthread_exit(None)'
expect_ended_after_work
expect_text err 'layer depth: its file is open for writing'
