// Runs the operator's `--on-hang` command, which takes evidence from a renderer before it's ended.
import exec
import net { Conn }
import tasks
import ./processes { ProcessId }
import ./renderer { Cause, Renderer }
import ./report { say }

// A shell line, and the ends of a pipe for all that it prints.
pub data Hook { command: Text, timeout: Duration, output: Conn, its_output: Conn }

pub fn Hook.new(command: Str, timeout: Duration) -> Hook {
  (output, its_output) = renderer.open_pipe()
  Hook { command, timeout, output, its_output }
}

// What has been done with the hook in this render, if there is one.
pub type OnHang {
  pub readonly hook: read Hook?,
  has_run_for: List<Cause> = [],
  problem: Text? = none,
}

pub fn OnHang.new(hook: read Hook?) -> OnHang { OnHang { hook } }

// Runs the command for a renderer that's due to be ended, and returns whether it did. If so, what
// was known about the renderer is out of date.
//
// It only does that once for each cause. A dump that the command provokes can start the period
// again, and that mustn't go on for good.
pub fn OnHang.run_once(edit self, running: Renderer, known: [ProcessId], cause: Cause) -> Bool {
  claim result == (Hook.run called) and Hook.run.calls.size <= 1
  claim if (old @has_run_for).has(cause) { not result }
  claim @has_run_for == if result { old @has_run_for + [cause] } else { old @has_run_for }

  claim before Hook.run(hook, _) { old @hook is some(given) and identical(given, hook) }
  claim identical(@hook, old @hook)

  // It isn't run for a renderer that has exited or crashed.
  claim before Hook.run(_, pids) {
    last Renderer.may_have_failed returned false
      and last Renderer.living_pids(_, known) returned living
      and pids == living
      and not pids.is_empty()
  }

  hook = @hook else return false
  if @has_run_for.has(cause) { return false }

  // A look can be slow, and a request to stop only arrives at a wait.
  if tasks.sleep(1ms) is not :woke { return false }
  pids = running.living_pids(known)
  if pids.is_empty() or running.may_have_failed() { return false }

  @has_run_for.push(cause)
  problem = hook.run(pids)
  if not tasks.is_canceled() { @problem = problem }
  true
}

// Returns what went wrong, if anything did.
fn Hook.run(self, pids: [Int]) -> Text? {
  words: List<Text> = ["-c", "--", @command, "on-hang"]
  shell = exec.any_program("/bin/sh", words + pids.map(pid => "{pid}"))
  options = exec.Start { output: :conn(@its_output.id()), error: :same_as_output, group: :tree(0s) }

  // Dropping the child kills it, and all that it started.
  tasks.limit_waits(@timeout, () => match exec.start(shell, options) {
    :started(child) => problem_with(exec.wait_for_end(child))
    :not_runnable => "didn't start: /bin/sh isn't a program"
    :failed(reason) => "didn't start: {reason}"
  })
}

fn problem_with(end: exec.StopResult) -> Text? {
  match end {
    :exited(0) => none
    :exited(code) => "failed with code {code}"
    :killed(signal) => "died of signal {signal}"
    :gone => "ended, and its exit status was lost"
    :timed_out => "timed out, and was killed"
  }
}

// This is apart from the run because a full log blocks it, which mustn't put off the kill.
pub fn OnHang.log_problem(edit self) {
  if @problem.take() is some(problem) { say("the --on-hang command {problem}") }
}
