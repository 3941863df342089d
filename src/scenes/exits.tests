// Starting a render, and judging one that ends by itself.
import exec { Script, ScriptStep }
import server/scenarios { run_command, write_file }
import ./farm {
  Flaw, exits_with, job, on_farm, on_host, pass_time, start_render, start_watched,
  write_flawed_layers, write_layers,
}

with scenarios

test "a wrong command line starts nothing" {
  line = each(
    "--done d --check c render",
    "--layer a=a --done d render",
    "--layer a=a --check c render",
    "{job} --done= render",
    "{job}",
    "{job} --check-timeout 0s render",
    "{job} --stall 0s render",
    "{job} --stall 1m --cpu-allowance=-1s render",
    "{job} --cpu-allowance 0s render",
    "{job} --progress tile render",
    "{job} --stall 1m --progress= render",
    "{job} --on-hang= render",
  )
  on_farm(() => {
    expect run_command(line).exit_code == 2
    expect Exec.calls.is_empty()
  })
}

test "a renderer that writes every layer and exits with 0 has finished" {
  on_farm(() => {
    wrapup = start_render(exits_with(0))
    write_layers()
    expect wrapup.wait_for_exit(1m) == 0
    expect wrapup.stderr() == "wrapup: finished: the renderer exited with code 0\n"
    expect Exec.calls == [
      ["render", "-f", "12"],
      ["/bin/sh", "-c", "--", "exrcheck", "check", "beauty.exr", "beauty"],
      ["/bin/sh", "-c", "--", "exrcheck", "check", "depth.exr", "depth"],
    ]
  })
}

test "a renderer that fails is incomplete, even with good layers" {
  on_farm(() => {
    wrapup = start_render(exits_with(7))
    write_layers()
    expect wrapup.wait_for_exit(1m) == 1
    expect wrapup.stderr() == "wrapup: incomplete: the renderer exited with code 7\n"
  })
}

test "one flawed layer makes the render incomplete" {
  flaw = each(Flaw.all)
  on_farm(() => {
    if flaw is :left_over { write_file("depth.exr", "depth") }
    wrapup = start_render(exits_with(0))
    write_flawed_layers(flaw)
    expect wrapup.wait_for_exit(10m) == 1
    expect wrapup.stderr().lines()
      == ["wrapup: layer depth: {flaw.why}", "wrapup: incomplete: the renderer exited with code 0"]
  })
}

test "a layer that changes after its check, while another is checked, doesn't pass" {
  on_farm(() => {
    wrapup = start_render(exits_with(0))
    write_layers()
    pass_time(10.5s)
    write_file("beauty.exr", "bea")
    expect wrapup.wait_for_exit(1m) == 1
    expect wrapup.stderr().contains("layer beauty: its file changed during the checks")
  })
}

test "a write during the final checks that only inotify sees fails the layer" {
  on_farm(() => {
    wrapup = start_render(exits_with(0))
    write_layers()
    on_host(() => Watch.after(10.5s, :written, "beauty.exr"))
    expect wrapup.wait_for_exit(1m) == 1
    expect wrapup.stderr().contains("layer beauty: its file changed during the checks")
  })
}

test "the renderer's output is passed on, and a message may come in pieces on either stream" {
  on_farm(() => {
    steps: List<ScriptStep> = [
      :stdout("50%\rALL"),
      :stderr("DO"),
      :sleep(5s),
      :stderr("NE\n"),
      :sleep(5s),
      :stdout("bye"),
    ]
    wrapup = start_render(Script { steps }, "--done ALLDO")
    write_layers()
    expect wrapup.stderr() == "DO"
    expect wrapup.wait_for_exit(1m) == 0
    expect wrapup.stdout() == "50%\rALLbye"
    expect wrapup.stderr().starts_with("DONE\nwrapup: the renderer says that it's done\n")
  })
}

test "a renderer that exits during the checks or the grace period has finished" {
  shutdown = each(2s, 15s)
  on_farm(() => {
    wrapup = start_watched(Script { steps: [:stdout("DONE"), :sleep(shutdown)] }, "--grace 20s")
    write_layers()
    expect wrapup.wait_for_exit(shutdown + 1.5s) == 0
    expect wrapup.stderr().ends_with("wrapup: finished: the renderer exited with code 0\n")
  })
}
