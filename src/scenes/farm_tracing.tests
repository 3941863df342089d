// Helpers for scenes with `--on-hang`.
import exec { Script }
import server/scenarios { HostProcess }
import ../renderer { Cause }
import ./farm { pass_time, start_stall, write_layers }

with scenarios

pub const slow_trace = Script { steps: [:sleep(30s)] }

// Starts a renderer that hangs, with `--on-hang trace`. `trace` is what that command does.
pub fn start_traced(cause: Cause, trace: Script, options: Str = "") -> HostProcess {
  Exec.register("/bin/sh", trace, ["trace"])
  wrapup = start_stall(if cause is :hang { "DONE" } else { "99%" }, "--on-hang trace {options}")
  write_layers()
  wrapup
}

// Returns the arguments of each run of the command.
pub fn traces() -> List<Text> {
  Exec.calls.filter(call => call.has("trace")).map(call => call[5..].join(" "))
}

pub fn wait_for_trace() {
  for _ in 0..300 {
    if traces().is_empty() { pass_time(100ms) }
  }

  expect traces().size == 1
}
