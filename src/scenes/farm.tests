// The tests in this folder run the real main on a simulated machine, in simulated time. These
// helpers start a render there, play the renderer's part, and expect what wrapup then does.
import exec { Script }
import tasks
import unix
import server/scenarios { HostProcess, main_host, read_file, start_command, write_file }
import ../fake_proc
import ../main as program

with scenarios

pub const job = "--layer beauty=beauty.exr --layer depth=depth.exr --done DONE --check exrcheck"

pub const tracker = 100
pub const renderer_pid = unix.first_child_pid + 1  // The simulator gives the first to wrapup.

pub const look = 270ms  // the interval, and two waits for inotify

// Runs a scene on a machine where every check takes a second and passes.
pub fn on_farm(scene: fn()) {
  scenarios.run(program.main, autostart: false, () => {
    Exec.register("/bin/sh", Script { steps: [:sleep(1s)] })
    scene()
  })
}

pub fn on_host(f: fn()) { main_host().run_function(f) }

pub fn pass_time(time: Duration) { _ = tasks.sleep(time) }

pub fn exits_with(code: Int) -> Script { Script { code, steps: [:sleep(10s)] } }

pub fn start_render(script: Script, options: Str = "") -> HostProcess {
  Exec.register("render", script)
  wrapup = start_command("{job} {options} render -f 12")
  pass_time(1s)
  wrapup
}

// Starts a renderer that wrapup can inspect.
pub fn start_watched(script: Script, options: Str = "") -> HostProcess {
  show_renderer()
  start_render(script, options)
}

// Starts a renderer that prints this and then hangs. The grace period is 20 s.
pub fn start_hang(message: Str = "DONE", options: Str = "") -> HostProcess {
  start_watched(Script { steps: [:stdout(message), :sleep(24h)] }, "--grace 20s {options}")
}

// Starts a renderer that prints this and then hangs, and returns 1 s into a stall period of 9 s.
pub fn start_stall(message: Str = "99%", options: Str = "") -> HostProcess {
  start_hang(message, "--stall 9s {options}")
}

pub fn write_layers() {
  write_file("beauty.exr", "beauty")
  write_file("depth.exr", "depth")
}

pub table Flaw | why: Str {
  missing      | "its file is missing"
  empty        | "its file is empty"
  left_over    | "its file hasn't been written since the render began"
  damaged      | "its check failed with code 3: bad scanline"
  slow_check   | "its check didn't finish: it timed out"
}

pub fn write_flawed_layers(flaw: Flaw) {
  write_file("beauty.exr", "beauty")
  match flaw {
    :missing | :left_over => {}
    :empty => write_file("depth.exr", "")
    :damaged => {
      write_file("depth.exr", "dep")
      Exec.register("/bin/sh", Script { code: 3, steps: [:stdout("bad scanline\n")] }, ["depth"])
    }
    :slow_check => {
      write_file("depth.exr", "depth")
      Exec.register("/bin/sh", Script { steps: [:sleep(1h)] }, ["depth"])
    }
  }
}

// A simulated program has no entry in /proc, so a scene has to add that, and remove it.
pub fn show_renderer() { on_host(() => fake_proc.add_process(renderer_pid, tracker)) }

pub fn show_renderer_gone() { on_host(() => fake_proc.remove_process(renderer_pid)) }

pub fn set_renderer_status(state: Str = "S", ticks: Int = 0) {
  line = fake_proc.stat_line(tracker, state, ticks: [ticks, 0, 0, 0])
  on_host(() => fake_proc.set_status(renderer_pid, line))
}

pub fn set_renderer_writes(by_calls: Int, to_storage: Int = 0) {
  on_host(() => fake_proc.set_written(renderer_pid, by_calls, to_storage))
}

pub fn open_layer() {
  on_host(() => fake_proc.open_file(renderer_pid, 5, "depth.exr", true))
}

pub fn close_layer() { on_host(() => fake_proc.close_file(renderer_pid, 5)) }

pub fn set_denied(paths: List<Text>) {
  main_host().edit_disk(disk => { disk.denied = paths })
}

pub fn wait_for_grace_period(wrapup: HostProcess) {
  while not wrapup.stderr().contains("begins") { pass_time(100ms) }
}

pub fn saved_report() -> Text {
  read_file("report.json") else panic("it's saved before the render")
}

pub fn was_killed() -> Bool {
  not main_host().run_function(() => Process.is_alive(renderer_pid))
}

pub fn expect_left_alone(time: Duration = 1m) {
  pass_time(time)
  expect not was_killed()
}

// The grace period may first wait for a round of checks that was under way (2 s), a new round (2 s)
// and four looks (1 s).
pub fn expect_kill_after_grace() {
  expect_left_alone(19.9s)
  pass_time(5.1s)
  expect was_killed()
}

pub fn expect_success_after_grace(wrapup: HostProcess) {
  expect_kill_after_grace()
  show_renderer_gone()
  expect wrapup.wait_for_exit(5s) == 0
  expect wrapup.stderr().contains("wrapup: hung_after_success: ")
}

// A look may pass before a sign is seen, and two after the period. The message and a check each
// take one more, and before the message a layer's change may wait for a ninth of the period.
pub fn expect_given_up_after(time: Duration, latest_sight: Duration = 0s) {
  expect_left_alone(time)
  pass_time(latest_sight + look * 3 + 10ms)  // The last look also waits for the relay.
  expect was_killed()
}
