// Runs the renderer and watches it until it's gone.
import io
import tasks
import unix
import ./checker { Checker }
import ./countdown { Countdown }
import ./layers { Layers }
import ./narrator { Narrator, note_message }
import ./observer { Observer }
import ./on_hang { Hook, OnHang }
import ./relay { Messages, Output, OutputState, Sources }
import ./renderer { Cause, Interrupted, Launch, NotStarted, Renderer }
import ./stall { Limits, Stall }
import ./stopwatch { Stopwatch }
import ./uploads { Uploads }
import ./verdict { Ending }
import ./watchdog { Watchdog }

pub data Plan {
  launch: Launch,
  messages: Messages,
  checker: Checker,
  on_hang: Text?,
  grace: Duration,
  write_allowance: Size,
  kill_timeout: Duration,
  stall: Limits?,
} where stall is none or stall?.bytes == write_allowance

const look_interval = 250ms

pub fn render(plan: Plan, files: Layers) -> Ending {
  claim if result is :forced { Renderer.kill returned :forced or ended_after_command(:hang) }
  claim if result is :exited(code) { last Renderer.wait returned some(:exited(code)) }
  claim if result is :stalled(_) {
    (last Renderer.kill(cause: :stall) returned ending and ending == result)
      or ended_after_command(:stall)
  }

  // Once the command has started, every ending is judged by that, unless wrapup gave up on it.
  claim (not Hook.run returned _)
    or (last OnHang.judge(judge, _, examined) returned judged
      and judged == result
      and identical(examined, files)
      and (judge.latest is not none or Renderer.kill(cause: :stall) called))

  claim if Renderer.kill(cause: :stall) called { result is not :forced | :exited(0) }
  claim before watch(_, followed, watched, _) { followed == plan and identical(watched, files) }

  // Apart from `watch`, only a request to stop wrapup ends the renderer. A check only signals its
  // own command.
  claim before Renderer.stop(_) { watch failed _ }
  claim never uses Exec.signal except [
    Renderer.kill_if_failed,
    Renderer.kill,
    Renderer.stop,
    Checker.run,
  ]
  claim never uses ProcessControl except [Renderer.kill_if_failed, Renderer.kill]
  claim never uses Renderer.kill except [watch]

  // The command is the plan's, and comes before any attempt to end the renderer.
  claim before Hook.run(hook, _) {
    plan.on_hang == hook.command and hook.timeout == plan.checker.timeout
  }

  claim before Hook.run(_, _) { Renderer.kill never called and Renderer.stop never called }
  claim never uses Hook.run except [OnHang.run_once]
  claim never uses OnHang.run_once except [watch]

  // The renderer's output mustn't hold up a request to stop, and these writes block every task.
  claim before Stderr.write(_) { Exec.standard_stream returned :failed(_) }
  claim never uses Console.print except [io.write_stdout]

  (hook, running) = {
    (
      plan.on_hang.map(command => Hook.new(command, plan.checker.timeout)),
      Renderer.start(plan.launch),
    )
  } catch NotStarted(e) {
    return :not_started(e.why)
  }

  var on_hang = OnHang.new(hook)
  with Output = OutputState.new() {
    ending = relay.during(
      Sources { stdout: running.stdout.id(), stderr: running.stderr.id(), hook: hook?.output.id() },
      plan.messages,
      () => watch(running, plan, files, edit on_hang) catch Interrupted(_) {
        tasks.uncanceled(forever, () => running.stop())
        :interrupted
      },
    )

    on_hang.log_problem()
    on_hang.judge(ending, files)
  }
}

spec fn ended_after_command(cause: Cause) -> Bool {
  OnHang.run_once(cause: cause) returned true and last watch returned :exited(_) | :crashed(_)
}

fn watch(running: Renderer, plan: Plan, files: Layers, edit on_hang: OnHang) -> Ending {
  require on_hang.latest is none

  // The renderer is only killed as hung after its message, a round of checks that passed, and the
  // countdown.
  claim before Renderer.kill(_, _, _, cause) {
    if cause is :hang {
      Output.has_message returned true
        and last check_layers returned true
        and last Countdown.observe returned :end_renderer
    }
  }

  // It's only given up on when the stall period is over, which has the plan's limits and is given
  // no time twice.
  claim before Renderer.kill(_, _, _, cause) {
    if cause is :stall { last Stall.observe returned true }
  }

  claim before Stall.observe(stall, signs) {
    plan.stall == stall.limits
      and last Stopwatch.lap returned elapsed
      and signs.elapsed <= elapsed
      and Stopwatch.lap.calls.size == looks_used() + 1
      and last Observer.survey_again returned written
      and signs.written == written
  }

  // That never cuts short a renderer that's done.
  claim before Renderer.kill(_, _, _, cause) {
    if cause is :stall { is_not_done() }
  }

  // The command is only run for a renderer that's due to be ended in one of those ways.
  claim before OnHang.run_once(_, _, _, known, cause, _) {
    last Renderer.survey returned survey and known == survey.processes() and match cause {
      :hang => Output.has_message returned true
        and last check_layers returned true
        and last Countdown.observe returned :end_renderer
      :stall => last Stall.observe returned true and is_not_done()
    }
  }

  claim before Hook.run(hook, _) { old on_hang.hook is some(given) and identical(given, hook) }

  // The harm to avoid is killing a renderer that went back to work while the command ran.
  claim before Renderer.kill(_, _, _, _) {
    after OnHang.run_once returned true { Observer.survey_again called }
  }

  // Or cutting off the helpers of one whose failure is going to count as a success.
  claim before Renderer.kill_if_failed(_) { not last OnHang.has_settled returned true }

  claim before Checker.check(_, _) { Output.has_message returned true }
  claim before check_layers(checker, checked, _) {
    checker == plan.checker and identical(checked, files)
  }

  // The countdown has the plan's limits, and is given each look once, as soon as it's taken.
  claim before Countdown.observe(countdown, look) {
    (countdown.grace, countdown.allowance) == (plan.grace, plan.write_allowance)
      and last Observer.look returned taken
      and taken == look
      and Observer.look.calls.size == Countdown.observe.calls.size + 1
  }

  // A grace period only begins with a round of checks of its own, and their time isn't part of it.
  claim before Countdown.record_check(_, all_passed) {
    last Countdown.observe returned :check_layers
      and last check_layers returned answer
      and answer == all_passed
      and check_layers.calls.size == Countdown.record_check.calls.size + 1
      and after check_layers returned _ { Stopwatch.restart called }
  }

  // The harm to avoid is killing a renderer that was last seen with unfinished work, or wasn't
  // seen.
  claim before Renderer.kill(_, _, _, cause) {
    if cause is :hang {
      last Observer.look returned look
        and look.layers.all(state => state is :ready(_, _))
        and look.written is some(bytes)
        and bytes <= plan.write_allowance
    }
  }

  // Nor one that was last seen to be uploading.
  claim before Renderer.kill(_, _, _, _) {
    last Uploads.count returned some(sent) and sent <= plan.write_allowance
  }

  // That look mustn't go stale, and a line for the log can wait for any length of time.
  claim before Log.line(_) { Observer.look.calls.size == Countdown.observe.calls.size }

  claim before Renderer.kill(_, _, _, _) {
    after Countdown.observe returned :end_renderer {
      Log.line never called or Countdown.observe called
    }
  }

  // It then waits for all the processes that this look found.
  claim before Renderer.kill(_, known, patience, _) {
    last Renderer.survey returned survey
      and known == survey.processes()
      and patience == plan.kill_timeout
  }

  claim if succeeds and result is :forced { Renderer.kill returned :forced }
  claim if succeeds and result is :exited(code) { last Renderer.wait returned some(:exited(code)) }
  claim if succeeds and result is :stalled(_) {
    last Renderer.kill(cause: :stall) returned ending and ending == result
  }

  claim if succeeds and Renderer.kill(cause: :stall) called { result is not :forced | :exited(0) }

  // The command's latest start is kept for the verdict, unless that could turn a stall into a hang.
  claim if on_hang.latest is some(run) { OnHang.run_once(cause: run.cause) returned true }
  claim if Renderer.kill(cause: :stall) called {
    on_hang.latest?.cause != :hang
  } else {
    is_latest_run(on_hang)
  }

  // Returning would also kill the renderer, so that takes its end, the kill or a cancel.
  claim if Renderer.kill never called {
    if succeeds {
      last Renderer.wait returned some(ending) and ending == result
    } else {
      Renderer.wait failed _
    }
  }

  var observer = Observer.new(), stopwatch = Stopwatch.new()
  var log = Narrator.new()
  var watchdog = plan.stall.map(limits => Watchdog.new(limits, files))

  // Before the message only a watchdog examines the files, and seldom, to spare the file server.
  while not Output.has_message() {
    invariant watchdog?.stall.limits == plan.stall
    invariant if watchdog is not none { Stopwatch.lap.calls.size == looks_used() }
    invariant identical(on_hang.hook, old on_hang.hook)
    invariant is_latest_run(on_hang) and on_hang.latest?.cause != :hang

    running.kill_if_failed()
    if running.wait(look_interval) is some(ending) { return ending }
    edit on_guard = watchdog else continue
    written = observer.survey_again(running, examines_files: on_guard.stall.needs_layers())
    elapsed = stopwatch.lap()
    if on_guard.has_stalled(observer.survey, written, elapsed, may_be_done: false)
        and not Output.has_message() {
      if on_hang.run_once(running, files, observer.survey.processes(), :stall, had_message: false) {
        continue
      }

      return running.kill(observer.survey.processes(), plan.kill_timeout, :stall)
    }

    on_hang.log_problem()
    log.note_estimates(observer.uploads.ss_problem)
  }

  note_message()
  var countdown = Countdown.new(plan.grace, plan.write_allowance)
  loop {
    invariant if countdown.phase is :in_grace(_, _) { last check_layers returned true }
    invariant if countdown.phase is :in_grace(_, bytes_left) { bytes_left <= plan.write_allowance }
    invariant (countdown.grace, countdown.allowance) == (plan.grace, plan.write_allowance)
    invariant Observer.look.calls.size == Countdown.observe.calls.size
    invariant check_layers.calls.size == Countdown.record_check.calls.size
    invariant if countdown.phase is :rejected(_) { last check_layers returned false }
    invariant watchdog?.stall.limits == plan.stall
    invariant if watchdog is not none { Stopwatch.lap.calls.size == looks_used() }
    invariant identical(on_hang.hook, old on_hang.hook)
    invariant is_latest_run(on_hang)

    // A failure that won't spoil the frame mustn't cut off a helper that's still writing or
    // sending.
    failure_counts = not on_hang.has_settled(:hang, files)
    if failure_counts { running.kill_if_failed() }
    if running.wait(look_interval) is some(ending) { return ending }
    look = observer.look(running, files, edit stopwatch)
    was_done = countdown.may_be_done()
    step = countdown.observe(look)

    // So the message starts a stall period in full, and so does the look that voids a grace period.
    may_be_done = was_done or countdown.may_be_done()
    if step is not :end_renderer
        and edit watchdog is some(on_guard)
        and on_guard.has_stalled(observer.survey, look.written, look.elapsed, may_be_done) {
      if on_hang.run_once(running, files, observer.survey.processes(), :stall, had_message: true) {
        continue
      }

      on_hang.forget_hang()
      return running.kill(observer.survey.processes(), plan.kill_timeout, :stall)
    }

    if step is not :end_renderer { on_hang.log_problem() }
    match step {
      :wait => {
        log.note_unready_layer(files, look.layers)
        log.note_estimates(observer.uploads.ss_problem)
      }
      :restart_grace => if not observer.is_blind { log.note_activity(look.written) }
      :check_layers => {
        // If the render ends meanwhile, the checks that count have to start from scratch.
        all_passed = tasks.cancel_when(
          () => check_layers(plan.checker, files, edit log),
          () => wait_for_end(running, or_failure: failure_counts),
        )

        if all_passed { log.note_grace_period(plan.grace) }
        stopwatch.restart()
        countdown.record_check(all_passed)
      }
      :end_renderer => {
        if on_hang.run_once(running, files, observer.survey.processes(), :hang, had_message: true) {
          continue
        }

        return running.kill(observer.survey.processes(), plan.kill_timeout, :hang)
      }
    }
  }
}

spec fn is_latest_run(on_hang: OnHang) -> Bool {
  match on_hang.latest {
    some(run) => OnHang.run_once(cause: run.cause) returned true
    none => not Hook.run returned _
  }
}

// Each look goes to the stall period, except one that ends a grace period.
spec fn looks_used() -> Int {
  Stall.observe.calls.size + OnHang.run_once(cause: :hang).calls.size
}

// The renderer has no message, or else it wasn't in a grace period, and has a layer that isn't
// ready, or none that has changed since a check failed.
spec fn is_not_done() -> Bool {
  last Output.has_message returned false
    or (last Countdown.observe(earlier, seen) returned _
      and earlier.phase is not :in_grace(_, _)
      and (seen.layers.any(state => state is :not_ready(_))
        or (seen.layers == earlier.layers
          and earlier.phase is :rejected(_)
          and last check_layers returned false)))
}

// Returns early if the task is canceled.
fn wait_for_end(running: Renderer, or_failure: Bool) {
  while not (or_failure and running.has_failed()) and not tasks.is_canceled() {
    if running.ends_within(look_interval) { return }
  }
}

// Returns whether every layer passes, and stops at the first that doesn't.
fn check_layers(checker: Checker, files: Layers, edit log: Narrator) -> Bool {
  claim if result {
    every layer in files.list() {
      any Checker.check(_, checked) returned finding {
        identical(checked, layer) and finding is :passed
      }
    }
  }

  for layer in files.list() {
    if checker.check(layer) is :failed(why) {
      if not tasks.is_canceled() { log.note_bad_layer(layer, why) }
      return false
    }
  }

  true
}
