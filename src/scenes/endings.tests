// Ending a renderer's processes: after a hang, after its failure, or on a request to stop.
import exec { Script }
import unix
import server/scenarios
import ../fake_proc
import ./farm {
  Flaw, exits_with, expect_kill_after_grace, expect_left_alone, on_farm, on_host, pass_time,
  renderer_pid, saved_report, set_denied, show_renderer_gone, start_hang, start_render, tracker,
  was_killed, write_flawed_layers, write_layers,
}

with scenarios

test "a layer that's damaged as the renderer dies makes a forced ending incomplete" {
  on_farm(() => {
    wrapup = start_hang()
    write_layers()
    expect_kill_after_grace()
    write_flawed_layers(:damaged)
    show_renderer_gone()
    expect wrapup.wait_for_exit(5s) == 1
    expect wrapup.stderr().contains("wrapup: layer depth: {Flaw.damaged.why}\nwrapup: incomplete: ")
  })
}

test "a renderer that outlasts the kill is incomplete" {
  on_farm(() => {
    wrapup = start_hang()
    write_layers()
    expect wrapup.wait_for_exit(6m) == 1
    expect wrapup.stderr().ends_with("is still there after being killed\n")
  })
}

test "a renderer at work is left alone unless its first process is seen to have failed" {
  (line, has_failed) = each(
    ("nonsense", false),
    (fake_proc.stat_line(tracker, "Z"), false),
    (fake_proc.stat_line(tracker, "Z", threads: 2, wait_status: 256), false),
    (fake_proc.stat_line(tracker, "T", wait_status: 19), false),
    (fake_proc.stat_line(tracker, "Z", wait_status: 1), true),
    (fake_proc.stat_line(tracker, "Z", wait_status: 256), true),
  )

  on_farm(() => {
    _ = start_hang("99%")
    on_host(() => fake_proc.set_status(renderer_pid, line))
    pass_time(1s)
    expect was_killed() == has_failed
  })
}

test "a failed renderer's helpers are killed at once, at any stage of the checks and the grace" {
  delay = each(0s, 30s, 90s, 130s)
  on_farm(() => {
    Exec.register("/bin/sh", Script { steps: [:sleep(1m)] })
    _ = start_hang()
    write_layers()
    expect_left_alone(delay)
    failed = fake_proc.stat_line(tracker, "Z", wait_status: 256)
    on_host(() => fake_proc.set_status(renderer_pid, failed))
    pass_time(2s)
    expect was_killed()
  })
}

test "a killed renderer that can't be examined isn't taken for gone" {
  on_farm(() => {
    wrapup = start_hang()
    write_layers()
    expect_kill_after_grace()
    set_denied(["/proc/{renderer_pid}/stat"])
    expect wrapup.wait_for_exit(6m) == 1
    expect wrapup.stderr().ends_with("is still there after being killed\n")
  })
}

test "a forced ending waits for every helper to go" {
  on_farm(() => {
    wrapup = start_hang()
    on_host(() => {
      fake_proc.add_process(201, renderer_pid)
      fake_proc.add_process(202, tracker)
    })

    write_layers()
    expect_kill_after_grace()
    for pid in each([renderer_pid, 201, 202], [202, renderer_pid, 201]) {
      expect wrapup.wait_for_exit(10s) is none and Exec.calls.size == 3
      on_host(() => fake_proc.remove_process(pid))
    }

    expect wrapup.wait_for_exit(5s) == 0
  })
}

test "a request to stop at any stage leaves nothing running, and the render is incomplete" {
  (signal, code) = each<(unix.SignalKind, Int)>((:term, 143), (:int, 130), (:hup, 129))
  delay = each(0s, 1s, 10s, 1m)
  on_farm(() => {
    wrapup = start_hang(options: "--report report.json")
    write_layers()
    pass_time(delay)
    wrapup.signal(signal)
    expect wrapup.wait_for_exit(15s) == code
    expect was_killed()
    expect saved_report().starts_with(`{"outcome":"incomplete","reason":"wrapup was told to stop"`)
  })
}

test "SIGTERM during the final checks leaves the render incomplete" {
  on_farm(() => {
    wrapup = start_render(exits_with(0), "--report report.json")
    write_layers()
    pass_time(10.5s)
    wrapup.signal(:term)
    expect wrapup.wait_for_exit(15s) == 143
    expect saved_report()
      .starts_with(`{"outcome":"incomplete","reason":"the renderer exited with code 0"`)
  })
}
