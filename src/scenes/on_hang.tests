// When the `--on-hang` command is run, what it's given, and what may happen while it runs.
import exec { Script, ScriptStep }
import server/scenarios { HostProcess, write_file }
import ../fake_proc
import ../fake_tcp { Socket }
import ../renderer { Cause }
import ./farm {
  expect_given_up_after, expect_left_alone, expect_success_after_grace, on_farm, on_host, pass_time,
  renderer_pid, set_renderer_status, set_renderer_writes, show_renderer_gone, start_render,
  start_watched, tracker, wait_for_grace_period, was_killed, write_layers,
}
import ./farm_network { family, show_tables }
import ./farm_tracing { slow_trace, start_traced, traces, wait_for_trace }

with scenarios

type LastMoment = exits | crashes | hides | is_told_to_stop

// Expects the kill within a second, and the outcome that it would have had with no command.
fn expect_usual_ending(wrapup: HostProcess, cause: Cause) {
  pass_time(1s)
  expect was_killed()
  show_renderer_gone()
  (code, reason) = match cause {
    :hang => (0, "hung_after_success: the renderer hung after its work was done, and was ended")
    :stall => (1, "incomplete: the renderer stalled, and was ended")
  }

  expect wrapup.wait_for_exit(5s) == code
  expect wrapup.stderr().ends_with("wrapup: {reason}\n")
}

test "--on-hang is run when the period is over, and the renderer is ended once it returns" {
  (cause, period) = each<(Cause, Duration)>((:hang, 20s), (:stall, 9s))
  on_farm(() => {
    wrapup = start_traced(cause, slow_trace)
    pass_time(period)
    expect traces().is_empty()
    wait_for_trace()
    expect_left_alone(29.8s)
    expect_usual_ending(wrapup, cause)
    expect traces() == ["{renderer_pid}"]
  })
}

test "--on-hang gets the first process if it's alive, and then the living helpers in rising order" {
  (state, first) = each(("S", "{renderer_pid} "), ("Z", ""))
  cause = each(Cause.all)
  on_farm(() => {
    _ = start_traced(cause, slow_trace)
    set_renderer_status(state)
    on_host(() => {
      for (pid, parent) in [(202, tracker), (99, 202), (201, renderer_pid), (203, 202), (300, 1)] {
        fake_proc.add_process(pid, parent)
      }

      fake_proc.set_status(203, fake_proc.stat_line(202, "Z"))
    })

    wait_for_trace()
    expect traces() == ["{first}99 201 202"]
  })
}

test "--on-hang isn't run for a renderer that exits" {
  code = each(0, 7)
  on_farm(() => {
    script = Script { code, steps: [:stdout("DONE"), :sleep(15s)] }
    wrapup = start_watched(script, "--grace 20s --on-hang trace")
    write_layers()
    expect wrapup.wait_for_exit(1m) == min(code, 1)
    expect traces().is_empty()
  })
}

test "--on-hang isn't run for a renderer that has exited while its exit code is on the way" {
  cause = each(Cause.all)
  on_farm(() => {
    _ = start_traced(cause, slow_trace)
    set_renderer_status("Z")
    pass_time(30s)
    expect traces().is_empty()
  })
}

test "a request to stop doesn't start --on-hang, or wait for it" {
  (cause, runs) = (each(Cause.all), each(0, 1))
  on_farm(() => {
    wrapup = start_traced(cause, Script { ..slow_trace, ignores_signals: true })
    if runs == 1 { wait_for_trace() } else { pass_time(5s) }
    wrapup.signal(:term)
    expect wrapup.wait_for_exit(500ms) == 143
    expect was_killed() and traces().size == runs
    expect wrapup.stderr().ends_with("wrapup: incomplete: wrapup was told to stop\n")
    expect not wrapup.stderr().contains("--on-hang")
  })
}

test "a write during --on-hang restarts the grace period, and the command isn't run again" {
  is_to_layer = each(false, true)
  on_farm(() => {
    wrapup = start_traced(:hang, slow_trace)
    wait_for_trace()
    if is_to_layer { write_file("depth.exr", "denoised") } else { set_renderer_writes(2_000_000) }

    expect_left_alone(30s)
    expect_success_after_grace(wrapup)
    expect traces().size == 1
  })
}

test "a sign of life during --on-hang restarts the stall period, and the command isn't run again" {
  is_in_layer = each(false, true)
  on_farm(() => {
    wrapup = start_traced(:stall, slow_trace)
    wait_for_trace()
    if is_in_layer { write_file("depth.exr", "next pass") } else { set_renderer_status(ticks: 46) }
    expect_left_alone(30s + 9s)
    expect_usual_ending(wrapup, :stall)
    expect traces().size == 1
  })
}

test "a stalled render that gets done during --on-hang succeeds, and its hang is traced too" {
  on_farm(() => {
    Exec.register("/bin/sh", slow_trace, ["trace"])
    steps: List<ScriptStep> = [:sleep(20s), :stdout("DONE"), :sleep(1h)]
    wrapup = start_watched(Script { steps }, "--grace 20s --stall 9s --on-hang trace")
    write_layers()
    wait_for_trace()
    expect_left_alone(30s * 2)
    expect_success_after_grace(wrapup)
    expect traces().size == 2
  })
}

test "a forced ending waits for a helper that was started during --on-hang" {
  on_farm(() => {
    wrapup = start_traced(:hang, slow_trace, "--kill-timeout 5s")
    wait_for_trace()
    on_host(() => fake_proc.add_process(202, tracker))
    pass_time(31s)
    show_renderer_gone()
    expect wrapup.wait_for_exit(10s) == 1
    expect wrapup.stderr().ends_with("is still there after being killed\n")
  })
}

test "--on-hang that fails or never returns is logged, and doesn't change the outcome" {
  cause = each(Cause.all)
  (trace, time, problem) = each(
    (Script { ..slow_trace, code: 127 }, 30s, "failed with code 127"),
    (Script { steps: [:sleep(24h)], ignores_signals: true }, 40s, "timed out, and was killed"),
    (Script { runnable: false }, 0.2s, "didn't start: /bin/sh isn't a program"),
  )

  on_farm(() => {
    wrapup = start_traced(cause, trace, "--check-timeout 40s")
    wait_for_trace()
    expect_left_alone(time - 0.2s)
    expect_usual_ending(wrapup, cause)
    expect wrapup.stderr().count("wrapup: the --on-hang command {problem}\n") == 1
  })
}

test "a failure of --on-hang is logged at the next look if the renderer has gone back to work" {
  (cause, code) = (each(Cause.all), each(0, 1))
  on_farm(() => {
    wrapup = start_traced(cause, Script { ..slow_trace, code })
    wait_for_trace()
    write_file("depth.exr", "next pass")
    expect_left_alone(32s)
    expect wrapup.stderr().count("the --on-hang command") == code
  })
}

test "what --on-hang prints goes to standard error, and isn't taken for the renderer's" {
  on_farm(() => {
    trace = Script { steps: [:stdout("DONE\n"), :stderr("tile\n")] }
    wrapup = start_traced(:stall, trace, "--progress tile")
    wait_for_trace()
    expect_usual_ending(wrapup, :stall)
    expect wrapup.stdout() == "99%" and wrapup.stderr().starts_with("DONE\ntile\n")
  })
}

test "a renderer that --on-hang leaves stopped is still ended" {
  cause = each(Cause.all)
  on_farm(() => {
    wrapup = start_traced(cause, slow_trace)
    wait_for_trace()
    set_renderer_status("T")
    expect_left_alone(29.8s)
    expect_usual_ending(wrapup, cause)
  })
}

test "a stalled renderer that wakes up during --on-hang and is then stopped gets a whole period" {
  on_farm(() => {
    _ = start_traced(:stall, slow_trace)
    wait_for_trace()
    set_renderer_status("T", ticks: 46)
    expect_left_alone(45s)
    set_renderer_status("S", ticks: 46)
    expect_given_up_after(9s)
  })
}

test "--on-hang isn't started if the renderer ends or wrapup is stopped during the last look" {
  run_as_written()  // It waits for ss to be run, which damaged input can put off for good.
  event = each<LastMoment?>(none, :exits, :crashes, :hides, :is_told_to_stop)
  on_farm(() => {
    Exec.register("ss", Script { steps: [:sleep(5s)] })
    on_host(() => {
      for pid in family { fake_proc.add_process(pid, tracker) }
      fake_tcp.hold(201, 70)
    })

    show_tables([Socket { port: 70 }])
    script = Script { steps: [:stdout("DONE"), :sleep(1h)] }
    wrapup = start_render(script, "--grace 1s --on-hang trace")
    write_layers()
    wait_for_grace_period(wrapup)
    pass_time(3s)  // The look has surveyed the processes, and is waiting for ss.
    match event {
      none => {}
      some(:exits) => for pid in family {
        on_host(() => fake_proc.set_status(pid, fake_proc.stat_line(tracker, "Z")))
      }
      some(:crashes) => on_host(() => {
        fake_proc.set_status(renderer_pid, fake_proc.stat_line(tracker, "Z", wait_status: 11))
      })
      some(:hides) => show_renderer_gone()
      some(:is_told_to_stop) => wrapup.signal(:term)
    }

    pass_time(3s)
    expect traces().size == if event is none { 1 } else { 0 }
  })
}
