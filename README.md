# wrapup
Some renders write their last image and then hold a machine for hours while shutting down. wrapup
runs a renderer on Linux, ends it if it hangs after its work is demonstrably done, and tells the
farm whether the frame is good.

Build it with `stet release -o out/wrapup`. This example's renderer writes a layer and then hangs:

    out/wrapup --layer beauty=/tmp/beauty.txt --done 'Render complete' \
      --check 'grep -q END "$1"' --grace 2s --report /tmp/report.json \
      sh -c 'echo END > /tmp/beauty.txt; echo Render complete; sleep 1000'

Give `--layer NAME=FILE` once for each layer; several may share a file. `--check` is a shell line
that gets the file in `$1` and the name in `$2`, and exits with 0 if that layer is good. It should
read all the pixels, and mustn't change the file. If the renderer holds back its output when that
isn't a terminal, as most C programs do, add `--terminal`. `--help` lists the rest.

## When a renderer is ended
1. It has printed a `--done` text, on either stream.
2. Every layer's file has been written during this run, isn't empty, and isn't open or mapped for
   writing.
3. Every layer passes `--check`.
4. Then `--grace` passes (2 minutes by default). Any write to a layer's file goes back to step 2.
   The period also starts again if the renderer's processes write more than `--write-allowance`
   bytes anywhere in it (1 MiB by default, to allow for logging), or can't be inspected.

wrapup then kills the renderer and all that it started, waits for them to go, and checks every layer
again. It has to start the renderer itself, and not a client for one, such as `docker run` or `ssh`.

| Outcome | Meaning | Exit code |
|-|-|-|
| `finished` | The renderer exited with 0, and every layer then passed | 0 |
| `hung_after_success` | wrapup ended it, and every layer then passed | 0 |
| `incomplete` | Anything else | 1 |

The outcome is logged on standard error, and `--report` saves it as JSON with each layer's result.
Exit code 2 means that the setup was wrong and nothing was started, and 3 that the final report
couldn't be saved.

## What's proved
- A renderer is killed as hung only after a completion message was seen, the latest round of checks
  passed every layer, and the countdown said that the grace period was over.
- The countdown never says so while a layer is seen to be unready or changed. Either one voids the
  checks, and the next grace period starts in full. So it does after too many bytes were written
  elsewhere, or a look that couldn't count them. Otherwise it says so exactly when the time is up.
- An ending counts as forced only if the test that the renderer's processes are gone said yes, and
  the deciding checks are run after that.
- The outcome is a success exactly when the renderer exited with 0 or its ending was forced, and
  every layer's final finding is a pass. That takes a passed run of the check on each layer.

## What's only tested
Gathering the evidence is only tested: finding the message, reading /proc and inotify, telling a new
file from an old one, measuring time, reading the check's exit code, and seeing that processes are
gone. So are relaying output, signals, the report file and the program's exit code. src/main.tests
runs the program in simulated time, and test/ runs it on real processes, which needs python3. It
hasn't been tried with a real renderer, on NFS or as a user other than root.
