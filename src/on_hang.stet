// Runs the operator's `--on-hang` command, which takes evidence from a renderer before it's ended.
import exec
import tasks
import ./processes { ProcessId }
import ./renderer { Cause, Renderer }

// `command` is a shell line, if the operator gave one.
pub type OnHang {
  pub readonly command: Text?,
  pub readonly timeout: Duration,
  has_run_for: List<Cause> = [],
}

pub fn OnHang.new(take command: Text?, timeout: Duration) -> OnHang { OnHang { command, timeout } }

// Runs the command for a renderer that's due to be ended, and returns whether it did. If so, what
// was known about the renderer is out of date.
//
// It only does that once for each cause. A dump that the command provokes can start the period
// again, and that mustn't go on for good.
pub fn OnHang.run_once(edit self, running: Renderer, known: [ProcessId], cause: Cause) -> Bool {
  command = @command else return false
  if @has_run_for.has(cause) { return false }

  // A look can be slow, and a request to stop only arrives at a wait.
  if tasks.sleep(1ms) is not :woke { return false }
  pids = running.living_pids(known)
  if pids.is_empty() or running.has_failed() { return false }

  @has_run_for.push(cause)
  @run(command, pids)
  true
}

fn OnHang.run(self, command: Str, pids: [Int]) {
  words: List<Text> = ["-c", "--", command, "on-hang"]
  shell = exec.any_program("/bin/sh", words + pids.map(pid => "{pid}"))
  tasks.limit_waits(@timeout, () => {
    // Dropping the child kills it, and all that it started.
    :started(child) = exec.start(shell, exec.Start { group: :tree(0s) }) else return
    _ = exec.wait_for_end(child)
  })
}
