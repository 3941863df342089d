// Runs the operator's `--on-hang` command, which takes evidence from a renderer before it's ended.
import exec
import net { Conn }
import tasks
import ./layers { Layers, Sighting }
import ./processes { ProcessId }
import ./relay { Output }
import ./renderer { Cause, NotStarted, Renderer }
import ./report { say }
import ./verdict { Ending }

// A shell line, and the ends of a pipe for all that it prints.
pub data Hook { command: Text, timeout: Duration, output: Conn, its_output: Conn }

pub fn Hook.new(command: Str, timeout: Duration) -> Hook {
  (output, its_output) = renderer.open_pipe()
  Hook { command, timeout, output, its_output }
}

// What has been done with the hook in this render, if there is one.
pub type OnHang {
  pub readonly hook: read Hook?,
  has_run_for: List<Cause> = [],
  pub readonly latest: Run? = none,
  problem: Text? = none,
}

// Why the command was started, and how far the render had got.
pub data Run { cause: Cause, sightings: List<Sighting>, had_message: Bool }

pub fn OnHang.new(hook: read Hook?) -> OnHang { OnHang { hook } }

// Runs the command for a renderer that's due to be ended, and returns whether it did. If so, what
// was known about the renderer is out of date.
//
// It only does that once for each cause. A dump that the command provokes can start the period
// again, and that mustn't go on for good.
pub fn OnHang.run_once(
  edit self,
  running: Renderer,
  files: Layers,
  known: [ProcessId],
  cause: Cause,
  had_message: Bool,
) -> Bool {
  claim result == (Hook.run called) and Hook.run.calls.size <= 1
  claim if (old @has_run_for).has(cause) { not result }
  claim @has_run_for == if result { old @has_run_for + [cause] } else { old @has_run_for }

  claim before Hook.run(hook, _) { old @hook is some(given) and identical(given, hook) }
  claim identical(@hook, old @hook)

  // Just a command that started is recorded, with the layers as they were before it.
  claim before Hook.run(_, _) { Layers.sightings.calls.size == 1 }
  claim if not Hook.run returned _ { @latest == old @latest }
  claim (not Hook.run returned _)
    or (last Layers.sightings returned sightings
      and @latest == Run { cause, sightings, had_message })

  // It isn't run for a renderer that has exited or crashed.
  claim before Hook.run(_, pids) {
    last Renderer.may_have_failed returned false
      and last Renderer.living_pids(_, known) returned living
      and pids == living
      and not pids.is_empty()
  }

  hook = @hook else return false
  if @has_run_for.has(cause) { return false }
  run = Run { cause, sightings: files.sightings(), had_message }

  // A look can be slow, and a request to stop only arrives at a wait.
  if tasks.sleep(1ms) is not :woke { return false }
  pids = running.living_pids(known)
  if pids.is_empty() or running.may_have_failed() { return false }

  @has_run_for.push(cause)
  problem = hook.run(pids) catch NotStarted(e) {
    @problem = "didn't start: {e.why}"
    return true
  }

  @latest = run
  if not tasks.is_canceled() { @problem = problem }
  true
}

// Call this before killing the renderer. A render that's given up on mustn't then pass for one that
// hung earlier.
pub fn OnHang.record_kill(edit self, cause: Cause) {
  if cause is :stall and @latest?.cause == :hang { @latest = none }
}

// Says that the command was last run for this cause, and the renderer hasn't gone back to work.
pub fn OnHang.has_settled(self, cause: Cause, files: Layers) -> Bool {
  run = @latest else return false
  run.cause == cause
    and Output.has_message() == run.had_message
    and not files.have_changed_since(run.sightings)
}

// Nothing shows whether the command ended a renderer, so one that ends after it has started is
// taken to have been ended by wrapup. Call this once all of its output has been read.
pub fn OnHang.judge(self, ending: Ending, files: Layers) -> Ending {
  claim result
    == if @latest is some(run)
        and ending is :exited(_) | :crashed(_)
        and not went_back_to_work(run) {
          if run.cause is :hang { Ending.forced } else { Ending.stalled(false) }
        } else {
          ending
        }

  // The harm to avoid is calling a crash a success without seeing that nothing has changed.
  claim if result != ending {
    @latest is some(run)
      and last Output.has_message returned has_message
      and has_message == run.had_message
      and last Layers.have_changed_since(examined, run.sightings) returned false
      and identical(examined, files)
  }

  cause = @latest?.cause else return ending
  if ending is not :exited(_) | :crashed(_) or not @has_settled(cause, files) { return ending }
  say("{ending.describe()} after the --on-hang command began, which counts as being ended")
  cause.ending(has_survived: false)
}

spec fn went_back_to_work(run: Run) -> Bool {
  (last Output.has_message returned now and now != run.had_message)
    or (last Layers.have_changed_since(_, earlier) returned true and earlier == run.sightings)
}

// Returns what went wrong, if anything did once it had started.
fn Hook.run(self, pids: [Int]) -> Text? {
  words: List<Text> = ["-c", "--", @command, "on-hang"]
  shell = exec.any_program("/bin/sh", words + pids.map(pid => "{pid}"))
  options = exec.Start { output: :conn(@its_output.id()), error: :same_as_output, group: :tree(0s) }

  // Dropping the child kills it, and all that it started.
  tasks.limit_waits(@timeout, () => match exec.start(shell, options) {
    :started(child) => problem_with(exec.wait_for_end(child))
    :not_runnable => fail NotStarted { why: "/bin/sh isn't a program" }
    :failed(reason) => fail NotStarted { why: "{reason}" }
  })
}

fn problem_with(end: exec.StopResult) -> Text? {
  match end {
    :exited(0) => none
    :exited(code) => "failed with code {code}"
    :killed(signal) => "died of signal {signal}"
    :gone => "ended, and its exit status was lost"
    :timed_out => "timed out, and was killed"
  }
}

// This is apart from the run because a full log blocks it, which mustn't put off the kill.
pub fn OnHang.log_problem(edit self) {
  if @problem.take() is some(problem) { say("the --on-hang command {problem}") }
}
