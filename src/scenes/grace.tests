// When a renderer that's done is ended, and what starts its grace period again.
import exec { Script }
import file_details
import io
import server/scenarios { main_host, write_file }
import ./farm {
  Flaw, close_layer, expect_kill_after_grace, expect_left_alone, expect_success_after_grace,
  on_farm, on_host, open_layer, pass_time, renderer_pid, set_denied, set_renderer_writes,
  show_renderer_gone, start_hang, start_watched, was_killed, write_flawed_layers, write_layers,
}

with scenarios

test "a renderer that's done and hangs is ended, and its layers are checked again once it's gone" {
  on_farm(() => {
    wrapup = start_hang()
    write_layers()
    expect_kill_after_grace()
    pass_time(1m)
    expect Exec.calls.size == 3
    show_renderer_gone()
    expect wrapup.wait_for_exit(5s) == 0
    expect Exec.calls[3..] == Exec.calls[1..3]
    expect wrapup.stderr().lines() == [
      "wrapup: the renderer says that it's done",
      "wrapup: waiting for layer beauty: its file is missing",
      "wrapup: every layer passes its check, so a grace period of 20s begins",
      "wrapup: the grace period is over, so the renderer is being ended",
      "wrapup: hung_after_success: the renderer hung after its work was done, and was ended",
    ]
  })
}

test "any of the completion messages will do" {
  message = each("DONE", "Frame written")
  on_farm(() => {
    wrapup = start_hang(message, "--done written")
    write_layers()
    expect_success_after_grace(wrapup)
  })
}

test "the grace period is two minutes by default" {
  on_farm(() => {
    _ = start_watched(Script { steps: [:stderr("DONE"), :sleep(24h)] })
    write_layers()
    pass_time(100s)
    expect_kill_after_grace()
  })
}

test "good layers with no completion message don't get a renderer ended" {
  on_farm(() => {
    _ = start_hang("99%")
    write_layers()
    expect_left_alone()
  })
}

test "a completion message doesn't get a renderer ended until its flawed layer is mended" {
  flaw = each(Flaw.all)
  on_farm(() => {
    if flaw is :left_over { write_file("depth.exr", "depth") }
    wrapup = start_hang()
    write_flawed_layers(flaw)
    expect_left_alone(if flaw is :slow_check { 5m + 10s } else { 1m })
    expect wrapup.stderr().contains("waiting for layer depth: {flaw.why}\n")
    Exec.register("/bin/sh", Script { steps: [:sleep(1s)] }, ["depth"])
    write_file("depth.exr", "mended")
    expect_success_after_grace(wrapup)
  })
}

test "a write at any point in the checks or the grace period restarts it" {
  delay = each(0s, 1s, 2s, 10s, 21s)
  on_farm(() => {
    wrapup = start_hang()
    write_layers()
    pass_time(delay)
    write_file("beauty.exr", "BEAUTY")
    expect_success_after_grace(wrapup)
  })
}

test "a write that only inotify sees restarts the grace period" {
  on_farm(() => {
    wrapup = start_hang()
    write_layers()
    pass_time(15s)
    on_host(() => Watch.after(0s, :written, "depth.exr"))
    expect_success_after_grace(wrapup)
  })
}

test "a machine with no watches to spare still sees a write" {
  on_farm(() => {
    main_host().edit_disk(disk => { disk.max_watches = 0 })
    wrapup = start_hang()
    write_layers()
    pass_time(15s)
    write_file("depth.exr", "DEPTH")
    expect_success_after_grace(wrapup)
  })
}

test "events that inotify lost restart the grace period" {
  on_farm(() => {
    wrapup = start_hang()
    write_layers()
    pass_time(15s)
    on_host(() => Watch.emit(-1, :events_lost, false, 0, []))
    expect_success_after_grace(wrapup)
  })
}

test "with no watches to spare, a rewrite that keeps the size and the modified time is seen" {
  on_farm(() => {
    main_host().edit_disk(disk => { disk.max_watches = 0 })
    wrapup = start_hang()
    write_layers()
    pass_time(15s)
    on_host(() => {
      was = file_details.metadata("depth.exr", true) else panic("it was just written")
      io.open_to_write("depth.exr").write_at(0, "DEPTH")
      file_details.set_times("depth.exr", was.modified, was.accessed)
    })

    expect_success_after_grace(wrapup)
  })
}

test "a layer that's open for writing holds off the grace period" {
  on_farm(() => {
    wrapup = start_hang()
    write_layers()
    open_layer()
    expect_left_alone()
    close_layer()
    expect_success_after_grace(wrapup)
  })
}

test "a renderer that's writing elsewhere is left alone until it stops" {
  on_farm(() => {
    wrapup = start_hang()
    write_layers()
    for round in 1..=5 {
      expect_left_alone(15s)
      set_renderer_writes(round * 2_000_000)
    }

    expect_success_after_grace(wrapup)
  })
}

test "a renderer may write exactly its allowance, and one byte more restarts the grace period" {
  (option, allowance) = each(
    ("--write-allowance 0", 0),
    ("--write-allowance 100", 100),
    ("", 1048576),
    ("--write-allowance 5000000", 5_000_000),
  )

  excess = each(0, 1)
  on_farm(() => {
    wrapup = start_hang(options: option)
    write_layers()
    pass_time(15s)
    set_renderer_writes(allowance + excess)
    if excess > 0 {
      expect_success_after_grace(wrapup)
    } else {
      pass_time(10s)
      expect was_killed()
    }
  })
}

test "a renderer that can't be inspected is left alone" {
  on_farm(() => {
    wrapup = start_hang()
    write_layers()
    set_denied(["/proc/{renderer_pid}/io"])
    expect_left_alone()
    expect wrapup.stderr().count("can't be inspected") == 1
    set_denied([])
    pass_time(21s)
    expect was_killed()
  })
}

test "an hour for which the machine was paused doesn't use up the grace period" {
  on_farm(() => {
    _ = start_hang()
    write_layers()
    pass_time(5s)
    main_host().pause(1h)
    expect_left_alone(1h + 15s)
    pass_time(5s)
    expect was_killed()
  })
}
