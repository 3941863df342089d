// These tests run the real main on a simulated machine, in simulated time.
import exec { Script, ScriptStep }
import tasks
import server/scenarios {
  HostProcess, main_host, read_file, run_command, start_command, write_file,
}

with scenarios

const job = "--layer beauty=beauty.exr --layer depth=depth.exr --done DONE --check exrcheck"

// Runs a scene on a machine where every check takes a second and passes.
fn on_farm(scene: fn()) {
  scenarios.run(main, autostart: false, () => {
    Exec.register("/bin/sh", Script { steps: [:sleep(1s)] })
    scene()
  })
}

fn pass_time(time: Duration) { _ = tasks.sleep(time) }

fn start_render(script: Script, options: Str = "") -> HostProcess {
  Exec.register("render", script)
  wrapup = start_command("{job} {options} render -f 12")
  pass_time(1s)
  wrapup
}

fn write_layers() {
  write_file("beauty.exr", "beauty")
  write_file("depth.exr", "depth")
}

fn exits_with(code: Int) -> Script { Script { code, steps: [:sleep(10s)] } }

test "a renderer that writes every layer and exits with 0 has finished" {
  on_farm(() => {
    wrapup = start_render(exits_with(0))
    write_layers()
    expect wrapup.wait_for_exit(1m) == 0
    expect wrapup.stderr() == "wrapup: finished: the renderer exited with code 0\n"
    expect Exec.calls == [
      ["render", "-f", "12"],
      ["/bin/sh", "-c", "--", "exrcheck", "check", "beauty.exr", "beauty"],
      ["/bin/sh", "-c", "--", "exrcheck", "check", "depth.exr", "depth"],
    ]
  })
}

test "a renderer that fails is incomplete, even with good layers" {
  on_farm(() => {
    wrapup = start_render(exits_with(7))
    write_layers()
    expect wrapup.wait_for_exit(1m) == 1
    expect wrapup.stderr() == "wrapup: incomplete: the renderer exited with code 7\n"
  })
}

table Flaw   | why: Str {
  missing    | "its file is missing"
  empty      | "its file is empty"
  left_over  | "its file hasn't been written since the render began"
  damaged    | "its check failed with code 3: bad scanline"
  slow_check | "its check didn't finish: it timed out"
}

test "one flawed layer makes the render incomplete" {
  flaw = each(Flaw.all)
  on_farm(() => {
    if flaw is :left_over { write_file("depth.exr", "depth") }
    wrapup = start_render(exits_with(0))
    write_file("beauty.exr", "beauty")
    match flaw {
      :missing | :left_over => {}
      :empty => write_file("depth.exr", "")
      :damaged => {
        write_file("depth.exr", "dep")
        Exec.register("/bin/sh", Script { code: 3, steps: [:stdout("bad scanline\n")] }, ["depth"])
      }
      :slow_check => {
        write_file("depth.exr", "depth")
        Exec.register("/bin/sh", Script { steps: [:sleep(1h)] }, ["depth"])
      }
    }

    expect wrapup.wait_for_exit(10m) == 1
    expect wrapup.stderr().lines()
      == ["wrapup: layer depth: {flaw.why}", "wrapup: incomplete: the renderer exited with code 0"]
  })
}

test "a layer that changes after its check, while another is checked, doesn't pass" {
  on_farm(() => {
    wrapup = start_render(exits_with(0))
    write_layers()
    pass_time(10.5s)
    write_file("beauty.exr", "bea")
    expect wrapup.wait_for_exit(1m) == 1
    expect wrapup.stderr().contains("layer beauty: its file changed during the checks")
  })
}

test "a wrong command line starts nothing" {
  line = each(
    "--done d --check c render",
    "--layer a=a --done d render",
    "--layer a=a --check c render",
    "{job} --done= render",
    "{job}",
    "{job} --check-timeout 0s render",
  )
  on_farm(() => {
    expect run_command(line).exit_code == 2
    expect Exec.calls.is_empty()
  })
}

test "the report says incomplete until the render is over, and then lists each layer" {
  on_farm(() => {
    write_file("report.json", `{"outcome":"finished"}`)
    wrapup = start_render(exits_with(0), "--report report.json")
    expect read_file("report.json")
      == `{"outcome":"incomplete","reason":"wrapup is still running, or was killed","layers":[]}`
        + "\n"

    write_file("beauty.exr", "beauty")
    expect wrapup.wait_for_exit(1m) == 1
    expect read_file("report.json")
      == `{"outcome":"incomplete","reason":"the renderer exited with code 0","renderer_exit_code":0,`
        + `"layers":[{"name":"beauty","file":"beauty.exr","passed":true},`
        + `{"name":"depth","file":"depth.exr","passed":false,"problem":"its file is missing"}]}`
        + "\n"
  })
}

test "a report that can't be saved, or would replace a layer, is refused before the render" {
  path = each("nowhere/report.json", "./depth.exr", "beauty.exr")
  on_farm(() => {
    write_file("depth.exr", "depth")
    expect run_command("{job} --report {path} render").exit_code == 2
    expect Exec.calls.is_empty()
    expect read_file("depth.exr") == "depth" and read_file("beauty.exr") is none
  })
}

test "a report that's lost at the end has an exit code of its own" {
  on_farm(() => {
    wrapup = start_render(exits_with(0), "--report report.json")
    write_layers()
    main_host().edit_disk(disk => { disk.free_bytes = 0 })
    expect wrapup.wait_for_exit(1m) == 3
    expect wrapup.stderr().contains("wrapup: finished: ")
  })
}

test "the renderer's output is passed on, and a message may come in pieces on either stream" {
  on_farm(() => {
    steps: List<ScriptStep> = [
      :stdout("50%\rALL"),
      :stderr("DO"),
      :sleep(5s),
      :stderr("NE\n"),
      :sleep(5s),
      :stdout("bye"),
    ]
    wrapup = start_render(Script { steps }, "--done ALLDO")
    write_layers()
    expect wrapup.stderr() == "DO"
    expect wrapup.wait_for_exit(1m) == 0
    expect wrapup.stdout() == "50%\rALLbye"
    expect wrapup.stderr().starts_with("DONE\nwrapup: the renderer says that it's done\n")
  })
}
