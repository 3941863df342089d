// Runs the renderer and watches it until it's gone.
import io
import tasks
import unix
import ./checker { Checker }
import ./countdown { Countdown }
import ./layers { Layers }
import ./monitor { Monitor }
import ./narrator { Narrator }
import ./observer { Observer }
import ./on_hang { Hook, OnHang }
import ./processes { ProcessId }
import ./relay { Messages, Output, OutputState, Sources }
import ./renderer { Cause, Interrupted, Launch, NotStarted, Renderer }
import ./stall { Limits, Stall }
import ./stopwatch { Stopwatch }
import ./uploads { Uploads }
import ./verdict { Ending }

pub data Plan {
  launch: Launch,
  messages: Messages,
  checker: Checker,
  on_hang: Text?,
  grace: Duration,
  write_allowance: Size,
  kill_timeout: Duration,
  stall: Limits?,
} where stall is none or stall?.bytes == write_allowance

const look_interval = 250ms

pub fn render(plan: Plan, files: Layers) -> Ending {
  claim if result is :forced { Renderer.kill returned :forced or ended_after_command(:hang) }
  claim if result is :exited(code) { last Renderer.wait returned some(:exited(code)) }
  claim if result is :stalled(_) {
    (last Renderer.kill(cause: :stall) returned ending and ending == result)
      or ended_after_command(:stall)
  }

  // Once the command has started, every ending is judged by that, unless wrapup gave up on it.
  claim (not Hook.run returned _)
    or (last OnHang.judge(judge, _, examined) returned judged
      and judged == result
      and identical(examined, files)
      and (judge.latest is not none or Renderer.kill(cause: :stall) called))

  claim if Renderer.kill(cause: :stall) called { result is not :forced | :exited(0) }
  claim before watch(_, followed, watched, _) { followed == plan and identical(watched, files) }

  // Apart from `watch`, only a request to stop wrapup ends the renderer. A check only signals its
  // own command.
  claim before Renderer.stop(_) { watch failed _ }
  claim never uses Exec.signal except [
    Renderer.kill_if_failed,
    Renderer.kill,
    Renderer.stop,
    Checker.run,
  ]
  claim never uses ProcessControl except [Renderer.kill_if_failed, Renderer.kill]
  claim never uses Renderer.kill except [watch]

  // The command is the plan's, and comes before any attempt to end the renderer.
  claim before Hook.run(hook, _) {
    plan.on_hang == hook.command and hook.timeout == plan.checker.timeout
  }

  claim before Hook.run(_, _) { Renderer.kill never called and Renderer.stop never called }
  claim never uses Hook.run except [OnHang.run_once]
  claim never uses OnHang.run_once except [watch]

  // The renderer's output mustn't hold up a request to stop, and these writes block every task.
  claim before Stderr.write(_) { Exec.standard_stream returned :failed(_) }
  claim never uses Console.print except [io.write_stdout]

  (hook, running) = {
    (
      plan.on_hang.map(command => Hook.new(command, plan.checker.timeout)),
      Renderer.start(plan.launch),
    )
  } catch NotStarted(e) {
    return :not_started(e.why)
  }

  var on_hang = OnHang.new(hook)
  with Output = OutputState.new() {
    ending = relay.during(
      Sources { stdout: running.stdout.id(), stderr: running.stderr.id(), hook: hook?.output.id() },
      plan.messages,
      () => watch(running, plan, files, edit on_hang) catch Interrupted(_) {
        tasks.uncanceled(forever, () => running.stop())
        :interrupted
      },
    )

    on_hang.log_problem()
    on_hang.judge(ending, files)
  }
}

spec fn ended_after_command(cause: Cause) -> Bool {
  OnHang.run_once(cause: cause) returned true and last watch returned :exited(_) | :crashed(_)
}

fn watch(running: Renderer, plan: Plan, files: Layers, edit on_hang: OnHang) -> Ending {
  require on_hang.latest is none

  // The kill and the command are only for a renderer that's due to be ended.
  claim before Renderer.kill(_, known, patience, cause) {
    is_due(cause) and is_latest_survey(known) and patience == plan.kill_timeout
  }

  claim before OnHang.run_once(_, _, _, known, cause, _) {
    is_due(cause) and is_latest_survey(known)
  }

  // The harms to avoid are killing one that's at work, or that may have gone back to work, and
  // cutting off the helpers of one whose failure is going to count as a success.
  claim before Renderer.kill(_, _, _, cause) { was_seen_idle(cause, plan.write_allowance) }
  claim before Renderer.kill(_, _, _, _) { is_look_fresh() }
  claim before Renderer.kill_if_failed(_) { not last OnHang.has_settled returned true }

  // The limits and the command are those that it was given.
  claim before Stall.observe(stall, _) { plan.stall == stall.limits }
  claim before Countdown.observe(countdown, _) { has_limits_of(plan, countdown) }
  claim before Hook.run(hook, _) { old on_hang.hook is some(given) and identical(given, hook) }

  // No look gets around the claims of `Monitor.look`.
  claim never uses Observer.look except [Monitor.look]
  claim never uses Stopwatch.lap except [Monitor.look]
  claim never uses Countdown.observe except [Monitor.look]
  claim never uses Stall.observe except [Monitor.look]

  // Checks only follow the message, and each grace period begins after a round of its own.
  claim before Checker.check(_, _) { Output.has_message returned true }
  claim before check_layers(checker, checked, _) {
    checker == plan.checker and identical(checked, files)
  }

  claim before Countdown.record_check(_, all_passed) { is_answer_of_new_round(all_passed) }

  // The ending is the one that was seen.
  claim if succeeds and result is :forced { Renderer.kill returned :forced }
  claim if succeeds and result is :exited(code) { last Renderer.wait returned some(:exited(code)) }
  claim if succeeds and Renderer.kill(cause: :stall) called { result is not :forced | :exited(0) }
  claim if succeeds and result is :stalled(_) {
    last Renderer.kill(cause: :stall) returned ending and ending == result
  }

  // Returning would also kill the renderer, so that takes its end, the kill or a cancel.
  claim if Renderer.kill never called {
    if succeeds {
      last Renderer.wait returned some(ending) and ending == result
    } else {
      Renderer.wait failed _
    }
  }

  // The command's latest start is kept for the verdict, unless that could turn a stall into a hang.
  claim if on_hang.latest is some(run) { OnHang.run_once(cause: run.cause) returned true }
  claim if Renderer.kill(cause: :stall) called {
    on_hang.latest?.cause != :hang
  } else {
    is_latest_run(on_hang)
  }

  var monitor = Monitor.new(plan.grace, plan.write_allowance, plan.stall, files)
  var log = Narrator.new(), has_message = false
  loop {
    invariant is_in_step(monitor, plan)
    invariant if has_message {
      Output.has_message returned true
    } else {
      Countdown.observe never called
    }

    invariant identical(on_hang.hook, old on_hang.hook) and is_latest_run(on_hang)

    if not has_message and Output.has_message() {
      has_message = true
      narrator.note_message()
    }

    // A failure that won't spoil the frame mustn't cut off a helper that's still writing or
    // sending.
    failure_counts = not on_hang.has_settled(:hang, files)
    if failure_counts { running.kill_if_failed() }
    if running.wait(look_interval) is some(ending) { return ending }

    action = monitor.look(running, files, has_message)
    if action is not :end(_) { on_hang.log_problem() }
    match action {
      :wait => {
        log.note_unready_layer(files, monitor.countdown.layers)
        log.note_estimates(monitor.observer.outflow.uploads.ss_problem)
      }
      :restart_grace(bytes_out) => if not monitor.observer.is_blind { log.note_activity(bytes_out) }
      :check_layers => {
        // If the render ends meanwhile, the checks that count have to start from scratch.
        all_passed = tasks.cancel_when(
          () => check_layers(plan.checker, files, edit log),
          () => wait_for_end(running, or_failure: failure_counts),
        )

        if all_passed { log.note_grace_period(plan.grace) }
        monitor.record_check(all_passed)
      }
      :end(cause) => {
        known = monitor.observer.survey.living()
        if on_hang.run_once(running, files, known, cause, has_message) { continue }
        on_hang.record_kill(cause)
        return running.kill(known, plan.kill_timeout, cause)
      }
    }
  }
}

// Returns early if the task is canceled.
fn wait_for_end(running: Renderer, or_failure: Bool) {
  while not (or_failure and running.has_failed()) and not tasks.is_canceled() {
    if running.ends_within(look_interval) { return }
  }
}

// Returns whether every layer passes, and stops at the first that doesn't.
fn check_layers(checker: Checker, files: Layers, edit log: Narrator) -> Bool {
  claim if result {
    every layer in files.list() {
      any Checker.check(_, checked) returned finding {
        identical(checked, layer) and finding is :passed
      }
    }
  }

  for layer in files.list() {
    if checker.check(layer) is :failed(why) {
      if not tasks.is_canceled() { log.note_bad_layer(layer, why) }
      return false
    }
  }

  true
}

// A hang is due after the message, a round of checks that passed, and the countdown. A stall is due
// when its period is over, and never cuts short a renderer that's done.
spec fn is_due(cause: Cause) -> Bool {
  match cause {
    :hang => Output.has_message returned true
      and last check_layers returned true
      and last Countdown.observe returned :end_renderer
    :stall => last Stall.observe returned true and is_not_done()
  }
}

// The renderer has no message, or else it wasn't in a grace period, and has a layer that isn't
// ready, or none that has changed since a check failed.
spec fn is_not_done() -> Bool {
  last Output.has_message returned false
    or (last Countdown.observe(earlier, seen) returned _
      and earlier.phase is not :in_grace(_, _)
      and (seen.layers.any(state => state is :not_ready(_))
        or (seen.layers == earlier.layers
          and earlier.phase is :rejected(_)
          and last check_layers returned false)))
}

// The last look didn't find it uploading. For a hang, it could be inspected too, and had no
// unfinished work.
spec fn was_seen_idle(cause: Cause, allowance: Size) -> Bool {
  last Uploads.count returned some(sent)
    and sent <= allowance
    and (cause is :stall
      or (last Observer.look returned look
        and look.layers.all(state => state is :ready(_, _))
        and look.bytes_out is some(bytes)
        and bytes <= allowance))
}

// Neither the command nor a line for the log, which can wait for any length of time, has made the
// last look stale.
spec fn is_look_fresh() -> Bool {
  (after OnHang.run_once returned true { Observer.survey_again called })
    and after Countdown.observe returned :end_renderer {
      Log.line never called or Countdown.observe called
    }
}

spec fn is_latest_survey(known: [ProcessId]) -> Bool {
  last Renderer.survey returned survey and known == survey.living()
}

// The countdown asked for this round of checks, whose time has been discarded.
spec fn is_answer_of_new_round(all_passed: Bool) -> Bool {
  last Countdown.observe returned :check_layers
    and last check_layers returned answer
    and answer == all_passed
    and check_layers.calls.size == Countdown.record_check.calls.size + 1
    and after check_layers returned _ { Stopwatch.restart called }
}

spec fn has_limits_of(plan: Plan, countdown: Countdown) -> Bool {
  (countdown.grace, countdown.allowance) == (plan.grace, plan.write_allowance)
}

// The monitor has the plan's limits, and the answer of the latest round of checks.
spec fn is_in_step(monitor: Monitor, plan: Plan) -> Bool {
  has_limits_of(plan, monitor.countdown)
    and monitor.watchdog?.stall.limits == plan.stall
    and check_layers.calls.size == Countdown.record_check.calls.size
    and match monitor.countdown.phase {
      :unchecked => true
      :rejected(_) => last check_layers returned false
      :in_grace(_, bytes_left) =>
        last check_layers returned true and bytes_left <= plan.write_allowance
    }
}

spec fn is_latest_run(on_hang: OnHang) -> Bool {
  match on_hang.latest {
    some(run) => OnHang.run_once(cause: run.cause) returned true
    none => not Hook.run returned _
  }
}
