// When `--stall` gives up on a render, and what counts as a sign of life.
import exec { Script, ScriptStep }
import sim
import server/scenarios { main_host, read_file, start_command, write_file }
import ../fake_proc
import ../fake_tcp { Socket }
import ./farm {
  Flaw, close_layer, exits_with, expect_given_up_after, expect_left_alone,
  expect_success_after_grace, job, look, on_farm, on_host, open_layer, pass_time, renderer_pid,
  set_denied, set_renderer_status, set_renderer_writes, show_renderer, show_renderer_gone,
  start_stall, start_watched, was_killed, write_flawed_layers, write_layers,
}
import ./farm_network { family, show_sockets }

with scenarios

type Work = writing | reading | computing

test "a render that stalls is ended and then checked, and is incomplete though its layers pass" {
  (is_gone, fate) = each((true, "was ended"), (false, "is still there after being killed"))
  on_farm(() => {
    wrapup = start_stall(options: "--report report.json --kill-timeout 5s")
    write_layers()
    expect_given_up_after(9s, latest_sight: 1s)
    expect Exec.calls.size == 1
    if is_gone { show_renderer_gone() }
    expect wrapup.wait_for_exit(10s) == 1
    expect wrapup.stderr().lines() == [
      "wrapup: the stall period has passed with no sign of life, so the renderer is being ended",
      "wrapup: incomplete: the renderer stalled, and {fate}",
    ]

    expect read_file("report.json")
      == `{"outcome":"incomplete","reason":"the renderer stalled, and `
        + fate
        + `","stalled":true,"layers":[{"name":"beauty","file":"beauty.exr","passed":true},`
        + `{"name":"depth","file":"depth.exr","passed":true}]}`
        + "\n"
  })
}

test "a renderer that exits as its stall period runs out has finished" {
  on_farm(() => {
    wrapup = start_watched(exits_with(0), "--stall 8.9s")
    write_layers()
    expect wrapup.wait_for_exit(1m) == 0
    expect wrapup.stderr() == "wrapup: finished: the renderer exited with code 0\n"
  })
}

test "a renderer that has exited isn't given up on while its exit code is on the way" {
  on_farm(() => {
    wrapup = start_watched(exits_with(0), "--stall 2s")
    write_layers()
    set_renderer_status("Z")
    expect wrapup.wait_for_exit(1m) == 0
  })
}

test "a stalled renderer may use exactly an allowance, and any more restarts the period" {
  (work, option, allowance) = each<(Work, Str, Int)>(
    (:writing, "--write-allowance 100", 100),
    (:reading, "--write-allowance 100", 100),
    (:computing, "", 45),
    (:computing, "--cpu-allowance 0s", 0),
    (:computing, "--cpu-allowance 1m", 6000),
  )

  excess = each(0, 1)
  on_farm(() => {
    _ = start_stall(options: option)
    for total in [allowance / 2, allowance + excess] {
      pass_time(2s)
      match work {
        :writing => set_renderer_writes(total)
        :reading => on_host(() => fake_proc.set_read(renderer_pid, total))
        :computing => set_renderer_status(ticks: total)
      }
    }

    expect_given_up_after(if excess > 0 { 9s } else { 4s })
  })
}

test "closing a layer restarts the stall period, and keeping it open doesn't" {
  closes = each(false, true)
  on_farm(() => {
    write_layers()
    _ = start_stall()
    open_layer()
    pass_time(7.9s)
    if closes { close_layer() }
    expect_given_up_after(if closes { 9.3s } else { 0.1s })
  })
}

test "a renderer that can't be inspected starts the stall period again" {
  on_farm(() => {
    _ = start_stall()
    pass_time(5s)
    set_denied(["/proc/{renderer_pid}/io"])
    expect_left_alone(20s)
    set_denied([])
    expect_given_up_after(9s)
  })
}

test "the stall period is paused while the renderer is stopped" {
  on_farm(() => {
    _ = start_stall()
    pass_time(5s)
    set_renderer_status("T")
    expect_left_alone(20s)
    set_renderer_status("S")
    expect_given_up_after(3s)
  })
}

test "an hour for which the machine was paused takes a second at most from the stall period" {
  on_farm(() => {
    _ = start_stall()
    main_host().pause(1h)
    expect_given_up_after(1h + 7s)
  })
}

test "a hang with a message and a bad layer stalls, however often its check is tried again" {
  flaw = each<Flaw>(:missing, :empty, :left_over, :damaged)
  sim.set_max_delay(0ms)  // Otherwise the checks take time, which doesn't count.
  on_farm(() => {
    Exec.register("/bin/sh", Script {})
    if flaw is :left_over { write_file("depth.exr", "depth") }
    wrapup = start_stall("DONE", "--grace 1ms")
    write_flawed_layers(flaw)
    expect_given_up_after(9s, latest_sight: look)
    show_renderer_gone()
    expect wrapup.wait_for_exit(5s) == 1
    expect wrapup.stderr().lines().last_items(2) == [
      "wrapup: layer depth: {flaw.why}",
      "wrapup: incomplete: the renderer stalled, and was ended",
    ]
    if flaw is :damaged { expect Exec.calls.size > 50 }
  })
}

test "time spent in a check that fails doesn't count toward the stall period" {
  on_farm(() => {
    Exec.register("/bin/sh", Script { code: 1, steps: [:sleep(10s)] })
    _ = start_stall("DONE", "--grace 4s")
    write_layers()
    expect_given_up_after(9s + 10s * 3, latest_sight: look)
  })
}

test "the first completion message restarts the stall period, and a second doesn't" {
  on_farm(() => {
    steps: List<ScriptStep> = [
      :sleep(9.1s),
      :stdout("DONE"),
      :sleep(5s),
      :stderr("DONE"),
      :sleep(1h),
    ]
    _ = start_watched(Script { steps }, "--stall 9s")
    expect_given_up_after(17.1s, latest_sight: look)
  })
}

test "a renderer that's done gets its checks and its grace period, however short --stall is" {
  state = each("S", "T")
  on_farm(() => {
    show_renderer()
    Exec.register("render", Script { steps: [:stdout("DONE"), :sleep(1h)] })
    wrapup = start_command("{job} --grace 20s --stall 1ms --cpu-allowance 0s render")
    pass_time(100ms)
    write_layers()
    expect_left_alone(10s)

    // Computing and reading don't restart the grace period.
    set_renderer_status(state, ticks: 500)
    on_host(() => fake_proc.set_read(renderer_pid, 5_000_000))
    expect_left_alone(12s)
    pass_time(1s)
    expect was_killed()
    show_renderer_gone()
    expect wrapup.wait_for_exit(5s) == 0
  })
}

test "when a grace period is voided, the stall period starts in full" {
  on_farm(() => {
    _ = start_stall("DONE")
    write_layers()
    expect_left_alone(15s)
    open_layer()
    expect_given_up_after(9s)
  })
}

test "every progress text restarts the stall period, on either stream, and other output doesn't" {
  first_words = each("99%", "DONE")
  on_farm(() => {
    var steps: List<ScriptStep> = [:stdout(first_words)]
    for step in [
      ScriptStep.stdout("tile"),
      :stderr("pass"),
      :stdout("tile ti"),
      :stdout("le"),
      :stdout("!"),
    ] {
      steps.extend([:sleep(6s), step])
    }

    _ = start_watched(
      Script { steps: steps + [:sleep(1h)] },
      "--stall 9s --progress tile --progress pass",
    )
    expect_given_up_after(23s + 9s)
  })
}

test "a progress text doesn't restart the grace period" {
  on_farm(() => {
    steps: List<ScriptStep> = [:stdout("DONE"), :sleep(15s), :stdout("tile"), :sleep(1h)]
    wrapup = start_watched(Script { steps }, "--grace 20s --stall 9s --progress tile")
    write_layers()
    expect_success_after_grace(wrapup)
  })
}

test "an upload before the message restarts the stall period if it's over the allowance" {
  delivered = each(5, 6)
  sim.set_max_delay(0ms)  // Otherwise ss makes each look longer.
  on_farm(() => {
    Exec.register("ss", Script {})
    for pid in family[1..] { on_host(() => fake_proc.add_process(pid, renderer_pid)) }
    _ = start_stall(options: "--write-allowance 5")
    pass_time(4s)
    on_host(() => fake_tcp.hold(renderer_pid, 70))
    show_sockets([Socket { port: 70, delivered }])
    expect_given_up_after(if delivered > 5 { 9s } else { 4s })
  })
}
