// What's saved by `--report`, and when it isn't.
import exec { Script, ScriptStep }
import file_details
import system
import server/scenarios { main_host, read_file, run_command, write_file }
import ./farm {
  Flaw, exits_with, expect_kill_after_grace, job, on_farm, on_host, set_denied, show_renderer_gone,
  start_hang, start_render, was_killed, write_flawed_layers, write_layers,
}

with scenarios

test "the report says incomplete until the render is over, and then lists each layer" {
  on_farm(() => {
    write_file("report.json", `{"outcome":"finished"}`)
    wrapup = start_render(exits_with(0), "--report report.json")
    expect read_file("report.json")
      == `{"outcome":"incomplete","reason":"wrapup is still running, or was killed",`
        + `"stalled":false,"layers":[]}`
        + "\n"

    write_file("beauty.exr", "beauty")
    expect wrapup.wait_for_exit(1m) == 1
    expect read_file("report.json")
      == `{"outcome":"incomplete","reason":"the renderer exited with code 0",`
        + `"stalled":false,"renderer_exit_code":0,`
        + `"layers":[{"name":"beauty","file":"beauty.exr","passed":true},`
        + `{"name":"depth","file":"depth.exr","passed":false,"problem":"its file is missing"}]}`
        + "\n"
  })
}

test "a report that can't be saved, or would replace a layer, is refused before the render" {
  path = each("nowhere/report.json", "./depth.exr", "beauty.exr")
  on_farm(() => {
    write_file("depth.exr", "depth")
    expect run_command("{job} --report {path} render").exit_code == 2
    expect Exec.calls.is_empty()
    expect read_file("depth.exr") == "depth" and read_file("beauty.exr") is none
  })
}

test "an earlier attempt's success doesn't linger when a layer's path can't be examined" {
  // A path through a file only counts as missing, so that render starts.
  (path, code) = each(("file/normals.exr", 1), ("loop", 2), ("forbidden.exr", 2))
  on_farm(() => {
    Exec.register("render", Script {})
    write_file("report.json", `{"outcome":"finished"}`)
    write_file("file", "not a folder")
    on_host(() => file_details.make_symlink("loop", "loop"))
    set_denied(["forbidden.exr"])
    expect run_command("{job} --layer normals={path} --report report.json render").exit_code == code
    expect Exec.calls.is_empty() == (code == 2)
    expect read_file("report.json") is some(report)
      and report.starts_with(`{"outcome":"incomplete"`)
  })
}

test "a report that only turns out to be a layer's file after the start doesn't replace the frame" {
  (link, file) = each(("report.json", "depth.exr"), ("depth.exr", "report.json"))
  on_farm(() => {
    on_host(() => file_details.make_symlink(system.any_path(file), system.any_path(link)))
    wrapup = start_render(exits_with(0), "--report report.json")
    write_file("beauty.exr", "beauty")
    write_file(file, "depth")
    code = wrapup.wait_for_exit(1m)
    expect read_file(file) == "depth"
    expect code == 3
    expect wrapup.stderr().ends_with("the report wasn't saved: --report names a layer's file\n")
  })
}

test "a report that's lost at the end has an exit code of its own" {
  on_farm(() => {
    wrapup = start_render(exits_with(0), "--report report.json")
    write_layers()
    main_host().edit_disk(disk => { disk.free_bytes = 0 })
    expect wrapup.wait_for_exit(1m) == 3
    expect wrapup.stderr().contains("wrapup: finished: ")
  })
}

test "whatever fails, a flawed frame is never a success, and exit code 0 comes with its report" {
  flaw = each<Flaw?>(none, :left_over, :damaged)
  on_farm(() => {
    if flaw == :left_over { write_file("depth.exr", "depth") }
    code = simulate(() => {
      steps: List<ScriptStep> = [:stdout("50%"), :stderr("warning"), :sleep(2s)]
      wrapup = start_render(Script { steps }, "--report report.json")
      if flaw is some(kind) { write_flawed_layers(kind) } else { write_layers() }
      wrapup.wait_for_exit(20m)
    })

    says_success =
      read_file("report.json") is some(report) and not report.starts_with(`{"outcome":"incomplete"`)
    if code is none { expect not was_killed() }  // A hang with no message is left alone.
    if code == 0 { expect says_success }
    if flaw is not none { expect code != 0 and not says_success }
  })
}

test "the exit code and the report agree about a forced ending" {
  is_damaged = each(false, true)
  on_farm(() => {
    wrapup = start_hang(options: "--report report.json")
    write_layers()
    expect_kill_after_grace()
    if is_damaged { write_flawed_layers(:damaged) }
    show_renderer_gone()
    (code, outcome, depth) = if is_damaged {
      (1, "incomplete", `false,"problem":"its check failed with code 3: bad scanline"`)
    } else {
      (0, "hung_after_success", "true")
    }

    expect wrapup.wait_for_exit(5s) == code
    expect read_file("report.json")
      == `{"outcome":"`
        + outcome
        + `","reason":"the renderer hung after its work was done, and was ended",`
        + `"stalled":false,"layers":[{"name":"beauty","file":"beauty.exr","passed":true},`
        + `{"name":"depth","file":"depth.exr","passed":`
        + depth
        + "}]}\n"
  })
}
