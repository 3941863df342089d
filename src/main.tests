// These tests run the real main on a simulated machine, in simulated time.
import exec { Script, ScriptStep }
import file_details
import io
import sim
import system
import tasks
import unix
import ./fake_proc
import ./fake_tcp { Socket }
import ./renderer { Cause }
import server/scenarios {
  HostProcess, main_host, read_file, run_command, start_command, write_file,
}

with scenarios

const job = "--layer beauty=beauty.exr --layer depth=depth.exr --done DONE --check exrcheck"

// Runs a scene on a machine where every check takes a second and passes.
fn on_farm(scene: fn()) {
  scenarios.run(main, autostart: false, () => {
    Exec.register("/bin/sh", Script { steps: [:sleep(1s)] })
    scene()
  })
}

fn pass_time(time: Duration) { _ = tasks.sleep(time) }

fn start_render(script: Script, options: Str = "") -> HostProcess {
  Exec.register("render", script)
  wrapup = start_command("{job} {options} render -f 12")
  pass_time(1s)
  wrapup
}

fn write_layers() {
  write_file("beauty.exr", "beauty")
  write_file("depth.exr", "depth")
}

fn exits_with(code: Int) -> Script { Script { code, steps: [:sleep(10s)] } }

test "a renderer that writes every layer and exits with 0 has finished" {
  on_farm(() => {
    wrapup = start_render(exits_with(0))
    write_layers()
    expect wrapup.wait_for_exit(1m) == 0
    expect wrapup.stderr() == "wrapup: finished: the renderer exited with code 0\n"
    expect Exec.calls == [
      ["render", "-f", "12"],
      ["/bin/sh", "-c", "--", "exrcheck", "check", "beauty.exr", "beauty"],
      ["/bin/sh", "-c", "--", "exrcheck", "check", "depth.exr", "depth"],
    ]
  })
}

test "a renderer that fails is incomplete, even with good layers" {
  on_farm(() => {
    wrapup = start_render(exits_with(7))
    write_layers()
    expect wrapup.wait_for_exit(1m) == 1
    expect wrapup.stderr() == "wrapup: incomplete: the renderer exited with code 7\n"
  })
}

table Flaw   | why: Str {
  missing    | "its file is missing"
  empty      | "its file is empty"
  left_over  | "its file hasn't been written since the render began"
  damaged    | "its check failed with code 3: bad scanline"
  slow_check | "its check didn't finish: it timed out"
}

fn write_flawed_layers(flaw: Flaw) {
  write_file("beauty.exr", "beauty")
  match flaw {
    :missing | :left_over => {}
    :empty => write_file("depth.exr", "")
    :damaged => {
      write_file("depth.exr", "dep")
      Exec.register("/bin/sh", Script { code: 3, steps: [:stdout("bad scanline\n")] }, ["depth"])
    }
    :slow_check => {
      write_file("depth.exr", "depth")
      Exec.register("/bin/sh", Script { steps: [:sleep(1h)] }, ["depth"])
    }
  }
}

test "one flawed layer makes the render incomplete" {
  flaw = each(Flaw.all)
  on_farm(() => {
    if flaw is :left_over { write_file("depth.exr", "depth") }
    wrapup = start_render(exits_with(0))
    write_flawed_layers(flaw)
    expect wrapup.wait_for_exit(10m) == 1
    expect wrapup.stderr().lines()
      == ["wrapup: layer depth: {flaw.why}", "wrapup: incomplete: the renderer exited with code 0"]
  })
}

test "a layer that changes after its check, while another is checked, doesn't pass" {
  on_farm(() => {
    wrapup = start_render(exits_with(0))
    write_layers()
    pass_time(10.5s)
    write_file("beauty.exr", "bea")
    expect wrapup.wait_for_exit(1m) == 1
    expect wrapup.stderr().contains("layer beauty: its file changed during the checks")
  })
}

test "a write during the final checks that only inotify sees fails the layer" {
  on_farm(() => {
    wrapup = start_render(exits_with(0))
    write_layers()
    on_host(() => Watch.after(10.5s, :written, "beauty.exr"))
    expect wrapup.wait_for_exit(1m) == 1
    expect wrapup.stderr().contains("layer beauty: its file changed during the checks")
  })
}

test "a wrong command line starts nothing" {
  line = each(
    "--done d --check c render",
    "--layer a=a --done d render",
    "--layer a=a --check c render",
    "{job} --done= render",
    "{job}",
    "{job} --check-timeout 0s render",
    "{job} --stall 0s render",
    "{job} --stall 1m --cpu-allowance=-1s render",
    "{job} --cpu-allowance 0s render",
    "{job} --progress tile render",
    "{job} --stall 1m --progress= render",
    "{job} --on-hang= render",
  )
  on_farm(() => {
    expect run_command(line).exit_code == 2
    expect Exec.calls.is_empty()
  })
}

test "the report says incomplete until the render is over, and then lists each layer" {
  on_farm(() => {
    write_file("report.json", `{"outcome":"finished"}`)
    wrapup = start_render(exits_with(0), "--report report.json")
    expect read_file("report.json")
      == `{"outcome":"incomplete","reason":"wrapup is still running, or was killed",`
        + `"stalled":false,"layers":[]}`
        + "\n"

    write_file("beauty.exr", "beauty")
    expect wrapup.wait_for_exit(1m) == 1
    expect read_file("report.json")
      == `{"outcome":"incomplete","reason":"the renderer exited with code 0",`
        + `"stalled":false,"renderer_exit_code":0,`
        + `"layers":[{"name":"beauty","file":"beauty.exr","passed":true},`
        + `{"name":"depth","file":"depth.exr","passed":false,"problem":"its file is missing"}]}`
        + "\n"
  })
}

test "a report that can't be saved, or would replace a layer, is refused before the render" {
  path = each("nowhere/report.json", "./depth.exr", "beauty.exr")
  on_farm(() => {
    write_file("depth.exr", "depth")
    expect run_command("{job} --report {path} render").exit_code == 2
    expect Exec.calls.is_empty()
    expect read_file("depth.exr") == "depth" and read_file("beauty.exr") is none
  })
}

test "an earlier attempt's success doesn't linger when a layer's path can't be examined" {
  // A path through a file only counts as missing, so that render starts.
  (path, code) = each(("file/normals.exr", 1), ("loop", 2), ("forbidden.exr", 2))
  on_farm(() => {
    Exec.register("render", Script {})
    write_file("report.json", `{"outcome":"finished"}`)
    write_file("file", "not a folder")
    on_host(() => file_details.make_symlink("loop", "loop"))
    main_host().edit_disk(disk => { disk.denied = ["forbidden.exr"] })
    expect run_command("{job} --layer normals={path} --report report.json render").exit_code == code
    expect Exec.calls.is_empty() == (code == 2)
    expect read_file("report.json") is some(report)
      and report.starts_with(`{"outcome":"incomplete"`)
  })
}

test "a report that only turns out to be a layer's file after the start doesn't replace the frame" {
  (link, file) = each(("report.json", "depth.exr"), ("depth.exr", "report.json"))
  on_farm(() => {
    on_host(() => file_details.make_symlink(system.any_path(file), system.any_path(link)))
    wrapup = start_render(exits_with(0), "--report report.json")
    write_file("beauty.exr", "beauty")
    write_file(file, "depth")
    code = wrapup.wait_for_exit(1m)
    expect read_file(file) == "depth"
    expect code == 3
    expect wrapup.stderr().ends_with("the report wasn't saved: --report names a layer's file\n")
  })
}

test "a report that's lost at the end has an exit code of its own" {
  on_farm(() => {
    wrapup = start_render(exits_with(0), "--report report.json")
    write_layers()
    main_host().edit_disk(disk => { disk.free_bytes = 0 })
    expect wrapup.wait_for_exit(1m) == 3
    expect wrapup.stderr().contains("wrapup: finished: ")
  })
}

test "whatever fails, a flawed frame is never a success, and exit code 0 comes with its report" {
  flaw = each<Flaw?>(none, :left_over, :damaged)
  on_farm(() => {
    if flaw == :left_over { write_file("depth.exr", "depth") }
    code = simulate(() => {
      steps: List<ScriptStep> = [:stdout("50%"), :stderr("warning"), :sleep(2s)]
      wrapup = start_render(Script { steps }, "--report report.json")
      if flaw is some(kind) { write_flawed_layers(kind) } else { write_layers() }
      wrapup.wait_for_exit(20m)
    })

    says_success =
      read_file("report.json") is some(report) and not report.starts_with(`{"outcome":"incomplete"`)
    if code is none { expect not was_killed() }  // A hang with no message is left alone.
    if code == 0 { expect says_success }
    if flaw is not none { expect code != 0 and not says_success }
  })
}

test "the renderer's output is passed on, and a message may come in pieces on either stream" {
  on_farm(() => {
    steps: List<ScriptStep> = [
      :stdout("50%\rALL"),
      :stderr("DO"),
      :sleep(5s),
      :stderr("NE\n"),
      :sleep(5s),
      :stdout("bye"),
    ]
    wrapup = start_render(Script { steps }, "--done ALLDO")
    write_layers()
    expect wrapup.stderr() == "DO"
    expect wrapup.wait_for_exit(1m) == 0
    expect wrapup.stdout() == "50%\rALLbye"
    expect wrapup.stderr().starts_with("DONE\nwrapup: the renderer says that it's done\n")
  })
}

const tracker = 100
const renderer_pid = unix.first_child_pid + 1  // The simulator gives the first to wrapup.

fn on_host(f: fn()) { main_host().run_function(f) }

// Starts a renderer that prints this and then hangs. The grace period is 20 s.
fn start_hang(message: Str = "DONE", options: Str = "") -> HostProcess {
  on_host(() => fake_proc.add_process(renderer_pid, tracker))
  start_render(Script { steps: [:stdout(message), :sleep(24h)] }, "--grace 20s {options}")
}

fn was_killed() -> Bool {
  not main_host().run_function(() => Process.is_alive(renderer_pid))
}

fn expect_left_alone(time: Duration = 1m) {
  pass_time(time)
  expect not was_killed()
}

// The grace period may first wait for a round of checks that was under way (2 s), a new round (2 s)
// and four looks (1 s).
fn expect_kill_after_grace() {
  expect_left_alone(19.9s)
  pass_time(5.1s)
  expect was_killed()
}

fn expect_success_after_grace(wrapup: HostProcess) {
  expect_kill_after_grace()
  on_host(() => fake_proc.remove_process(renderer_pid))
  expect wrapup.wait_for_exit(5s) == 0
  expect wrapup.stderr().contains("wrapup: hung_after_success: ")
}

test "a renderer that's done and hangs is ended, and its layers are checked again once it's gone" {
  on_farm(() => {
    wrapup = start_hang()
    write_layers()
    expect_kill_after_grace()
    pass_time(1m)
    expect Exec.calls.size == 3
    on_host(() => fake_proc.remove_process(renderer_pid))
    expect wrapup.wait_for_exit(5s) == 0
    expect Exec.calls[3..] == Exec.calls[1..3]
    expect wrapup.stderr().lines() == [
      "wrapup: the renderer says that it's done",
      "wrapup: waiting for layer beauty: its file is missing",
      "wrapup: every layer passes its check, so a grace period of 20s begins",
      "wrapup: the grace period is over, so the renderer is being ended",
      "wrapup: hung_after_success: the renderer hung after its work was done, and was ended",
    ]
  })
}

test "any of the completion messages will do" {
  message = each("DONE", "Frame written")
  on_farm(() => {
    wrapup = start_hang(message, "--done written")
    write_layers()
    expect_success_after_grace(wrapup)
  })
}

test "the grace period is two minutes by default" {
  on_farm(() => {
    on_host(() => fake_proc.add_process(renderer_pid, tracker))
    _ = start_render(Script { steps: [:stderr("DONE"), :sleep(24h)] })
    write_layers()
    pass_time(100s)
    expect_kill_after_grace()
  })
}

test "good layers with no completion message don't get a renderer ended" {
  on_farm(() => {
    _ = start_hang("99%")
    write_layers()
    expect_left_alone()
  })
}

test "a completion message doesn't get a renderer ended until its flawed layer is mended" {
  flaw = each(Flaw.all)
  on_farm(() => {
    if flaw is :left_over { write_file("depth.exr", "depth") }
    wrapup = start_hang()
    write_flawed_layers(flaw)
    expect_left_alone(if flaw is :slow_check { 5m + 10s } else { 1m })
    expect wrapup.stderr().contains("waiting for layer depth: {flaw.why}\n")
    Exec.register("/bin/sh", Script { steps: [:sleep(1s)] }, ["depth"])
    write_file("depth.exr", "mended")
    expect_success_after_grace(wrapup)
  })
}

test "a write at any point in the checks or the grace period restarts it" {
  delay = each(0s, 1s, 2s, 10s, 21s)
  on_farm(() => {
    wrapup = start_hang()
    write_layers()
    pass_time(delay)
    write_file("beauty.exr", "BEAUTY")
    expect_success_after_grace(wrapup)
  })
}

test "a write that only inotify sees restarts the grace period" {
  on_farm(() => {
    wrapup = start_hang()
    write_layers()
    pass_time(15s)
    on_host(() => Watch.after(0s, :written, "depth.exr"))
    expect_success_after_grace(wrapup)
  })
}

test "a machine with no watches to spare still sees a write" {
  on_farm(() => {
    main_host().edit_disk(disk => { disk.max_watches = 0 })
    wrapup = start_hang()
    write_layers()
    pass_time(15s)
    write_file("depth.exr", "DEPTH")
    expect_success_after_grace(wrapup)
  })
}

test "events that inotify lost restart the grace period" {
  on_farm(() => {
    wrapup = start_hang()
    write_layers()
    pass_time(15s)
    on_host(() => Watch.emit(-1, :events_lost, false, 0, []))
    expect_success_after_grace(wrapup)
  })
}

test "with no watches to spare, a rewrite that keeps the size and the modified time is seen" {
  on_farm(() => {
    main_host().edit_disk(disk => { disk.max_watches = 0 })
    wrapup = start_hang()
    write_layers()
    pass_time(15s)
    on_host(() => {
      was = file_details.metadata("depth.exr", true) else panic("it was just written")
      io.open_to_write("depth.exr").write_at(0, "DEPTH")
      file_details.set_times("depth.exr", was.modified, was.accessed)
    })

    expect_success_after_grace(wrapup)
  })
}

test "a layer that's open for writing holds off the grace period" {
  on_farm(() => {
    wrapup = start_hang()
    write_layers()
    on_host(() => fake_proc.open_file(renderer_pid, 5, "depth.exr", true))
    expect_left_alone()
    on_host(() => fake_proc.close_file(renderer_pid, 5))
    expect_success_after_grace(wrapup)
  })
}

test "a renderer that's writing elsewhere is left alone until it stops" {
  on_farm(() => {
    wrapup = start_hang()
    write_layers()
    for round in 1..=5 {
      expect_left_alone(15s)
      on_host(() => fake_proc.set_written(renderer_pid, round * 2_000_000))
    }

    expect_success_after_grace(wrapup)
  })
}

test "a renderer may write exactly its allowance, and one byte more restarts the grace period" {
  (option, allowance) = each(
    ("--write-allowance 0", 0),
    ("--write-allowance 100", 100),
    ("", 1048576),
    ("--write-allowance 5000000", 5_000_000),
  )

  excess = each(0, 1)
  on_farm(() => {
    wrapup = start_hang(options: option)
    write_layers()
    pass_time(15s)
    on_host(() => fake_proc.set_written(renderer_pid, allowance + excess))
    if excess > 0 {
      expect_success_after_grace(wrapup)
    } else {
      pass_time(10s)
      expect was_killed()
    }
  })
}

const family = [renderer_pid, 201, 202]

fn show_tables(sockets: [Socket]) {
  on_host(() => {
    for pid in family { fake_tcp.set_tables(pid, sockets) }
  })
}

fn show_sockets(sockets: [Socket]) {
  show_tables(sockets)
  listing = main_host().run_function(() => fake_tcp.ss_output(sockets))
  Exec.register("ss", Script { steps: [:stdout(listing)] })
}

// The first process, its child, an orphan and a stranger each hold one of these. The child has also
// inherited its parent's.
const sockets_at_start: List<Socket> = [
  Socket { port: 70, delivered: 5000 },
  Socket { port: 71, is_ipv6: true },
  Socket { port: 72, queued: 9000 },
  Socket { port: 73 },
]

const strangers_socket = 3

// Returns as the grace period begins. The allowance is 5 bytes, so that a few steps exceed it.
fn start_hang_with_sockets() -> HostProcess {
  on_host(() => {
    for (pid, parent) in [(renderer_pid, tracker), (201, renderer_pid), (202, tracker), (300, 1)] {
      fake_proc.add_process(pid, parent)
    }

    for (pid, port) in [(renderer_pid, 70), (201, 70), (201, 71), (202, 72), (300, 73)] {
      fake_tcp.hold(pid, port)
    }
  })

  show_sockets(sockets_at_start)
  wrapup = start_hang(options: "--write-allowance 5")
  write_layers()
  while not wrapup.stderr().contains("begins") { pass_time(100ms) }
  wrapup
}

type Which = Int where 0 <= it <= strangers_socket
type Amount = Int where 1 <= it <= 6

type Traffic =
  | delivers(Which, Amount)
  | queues(Which, Amount)
  | receives(Which, Amount)
  | writes_a_file(Amount)

type Seconds = List<Traffic> where it.size <= 12

test "whatever the traffic, the kill comes a grace period after the allowance was last exceeded" (
  seconds: Seconds,
) {
  sim.set_max_delay(0ms)  // The expected time is exact, apart from the wait for a look.
  on_farm(() => {
    _ = start_hang_with_sockets()
    var sockets = sockets_at_start, written = 0, spent = 0, quiet_since = Clock.monotonic()
    for traffic in seconds {
      match traffic {
        :delivers(which, bytes) => {
          sockets[which].delivered += bytes
          if which != strangers_socket { spent += bytes }
        }
        :queues(which, bytes) => sockets[which].queued += bytes
        :receives(which, bytes) => sockets[which].received += bytes
        :writes_a_file(bytes) => {
          written += bytes
          spent += bytes
        }
      }

      if spent > 5 {
        spent = 0
        quiet_since = Clock.monotonic()
      }

      show_sockets(sockets)
      on_host(() => fake_proc.set_written(renderer_pid, written, written))
      expect_left_alone(1s)
    }

    expect_left_alone(quiet_since + 19.8s - Clock.monotonic())
    pass_time(1s)
    expect was_killed()
  })
}

test "bytes that go to a socket by `write` count once, and writes to a disk add to them" {
  run_as_written()  // It waits for ss to be run, which damaged input can put off for good.
  (by_calls, to_storage, is_over) = each((3, 0, false), (5, 2, false), (6, 3, true), (3, 3, true))
  sim.set_max_delay(0ms)
  on_farm(() => {
    _ = start_hang_with_sockets()
    listing =
      main_host().run_function(() => fake_tcp.ss_output([Socket { port: 72, delivered: 3 }]))
    pass_time(15s)

    // The next look finds both counts.
    looks = Exec.calls.size
    while Exec.calls.size == looks { pass_time(10ms) }
    Exec.register("ss", Script { steps: [:stdout(listing)] })
    on_host(() => fake_proc.set_written(renderer_pid, by_calls, to_storage))
    pass_time(10s)
    expect was_killed() == not is_over
  })
}

test "if ss is missing, fails or hangs, a queue that moves is an upload and a stuck one isn't" {
  (script, why) = each(
    (Script { runnable: false }, "ss can't be started"),
    (Script { code: 1 }, "ss failed"),
    (Script { steps: [:sleep(1h)] }, "ss didn't finish"),
  )

  on_farm(() => {
    wrapup = start_hang_with_sockets()
    for program in ["ss", "/usr/sbin/ss"] { Exec.register(program, script) }
    for queued in reverse 8990..9000 {
      show_tables([Socket { port: 72, queued }])
      expect_left_alone(15s)
    }

    // A look that waits for ss to time out only counts for a second.
    pass_time(if script.steps.is_empty() { 7s } else { 4m })
    expect was_killed()
    expect wrapup.stderr().count("uploads are only estimated, and may be missed: {why}\n") == 1
  })
}

test "ss is also looked for outside the PATH" {
  on_farm(() => {
    _ = start_hang_with_sockets()
    pass_time(15s)
    listing =
      main_host().run_function(() => fake_tcp.ss_output([Socket { port: 72, delivered: 6 }]))
    Exec.register("/usr/sbin/ss", Script { steps: [:stdout(listing)] })
    Exec.register("ss", Script { runnable: false })
    expect_kill_after_grace()
  })
}

test "an upload from another network namespace, which ss doesn't list, is seen by its queue" {
  on_farm(() => {
    _ = start_hang_with_sockets()
    on_host(() => fake_tcp.isolate(202))
    show_sockets(sockets_at_start[..2])
    pass_time(15s)
    on_host(() => fake_tcp.set_tables(202, [Socket { port: 72, queued: 8999 }]))
    expect_kill_after_grace()
  })
}

test "a connection that the renderer has closed counts while it drains, and a stranger's doesn't" {
  on_farm(() => {
    _ = start_hang_with_sockets()
    on_host(() => {
      for (pid, port) in [(renderer_pid, 70), (201, 70), (201, 71), (202, 72)] {
        fake_proc.close_file(pid, port)
      }
    })

    for queued in [8994, 8988, 8982] {
      show_sockets([
        Socket { port: 72, is_closed: true, queued },
        Socket { port: 73, is_closed: true, queued },
      ])
      expect_left_alone(15s)
    }

    show_sockets([
      Socket { port: 72, is_closed: true, queued: 8977 },
      Socket { port: 73, is_closed: true },
    ])
    pass_time(7s)
    expect was_killed()
  })
}

// What happens to an upload's connection. A busy machine's table can skip it at one look.
type Turn = goes_on | is_shut_down | lingers | is_closed | is_skipped
type Turns = List<Turn> where it.size <= 4

test "whatever becomes of its socket, an upload is left alone for just as long as it moves" (
  turns: Turns,
  has_ss: Bool,
) {
  sim.set_max_delay(0ms)  // A skip has to last for one look.
  on_farm(() => {
    _ = start_hang_with_sockets()
    for program in ["ss", "/usr/sbin/ss"] { Exec.register(program, Script { code: 1 }) }
    var upload = sockets_at_start[2], is_held = true
    for turn in turns + [:goes_on, :goes_on] {
      if turn is :is_skipped {
        show_tables([])
        pass_time(look)
      }

      if turn is :is_shut_down | :lingers { upload.is_shut_down = true }
      if turn is :is_closed { upload.is_closed = true }
      if turn is :lingers | :is_closed and replace(edit is_held, false) {
        on_host(() => fake_proc.close_file(202, upload.port))
      }

      upload.queued -= 6
      upload.delivered += 6
      if has_ss { show_sockets([upload]) } else { show_tables([upload]) }
      expect_left_alone(15s)
    }

    pass_time(6s)
    expect was_killed()
  })
}

test "a connection that the renderer has handed to another program no longer counts" {
  on_farm(() => {
    _ = start_hang_with_sockets()
    on_host(() => fake_proc.close_file(202, 72))
    for second in 1..=21 {
      show_sockets([Socket { port: 72, queued: 9000 - second * 6, delivered: second * 6 }])
      pass_time(1s)
    }

    expect was_killed()
  })
}

test "an idle connection that a listing skips isn't counted afresh when it's back" {
  is_in_tables = each(false, true)
  on_farm(() => {
    _ = start_hang_with_sockets()
    pass_time(10s)
    if is_in_tables { Exec.register("ss", Script {}) } else { show_sockets([]) }
    pass_time(2s)
    show_sockets(sockets_at_start)
    pass_time(10s)
    expect was_killed()
  })
}

test "a renderer whose connections can't be listed is left alone" {
  on_farm(() => {
    wrapup = start_hang_with_sockets()
    main_host().edit_disk(disk => { disk.denied = family.map(pid => "/proc/{pid}/net/tcp6") })
    expect_left_alone()
    expect wrapup.stderr().count("can't be inspected") == 1
  })
}

test "a renderer that can't be inspected is left alone" {
  on_farm(() => {
    wrapup = start_hang()
    write_layers()
    main_host().edit_disk(disk => { disk.denied = ["/proc/{renderer_pid}/io"] })
    expect_left_alone()
    expect wrapup.stderr().count("can't be inspected") == 1
    main_host().edit_disk(disk => { disk.denied = [] })
    pass_time(21s)
    expect was_killed()
  })
}

test "a layer that's damaged as the renderer dies makes a forced ending incomplete" {
  on_farm(() => {
    wrapup = start_hang()
    write_layers()
    expect_kill_after_grace()
    write_flawed_layers(:damaged)
    on_host(() => fake_proc.remove_process(renderer_pid))
    expect wrapup.wait_for_exit(5s) == 1
    expect wrapup.stderr().contains("wrapup: layer depth: {Flaw.damaged.why}\nwrapup: incomplete: ")
  })
}

test "the exit code and the report agree about a forced ending" {
  is_damaged = each(false, true)
  on_farm(() => {
    wrapup = start_hang(options: "--report report.json")
    write_layers()
    expect_kill_after_grace()
    if is_damaged { write_flawed_layers(:damaged) }
    on_host(() => fake_proc.remove_process(renderer_pid))
    (code, outcome, depth) = if is_damaged {
      (1, "incomplete", `false,"problem":"its check failed with code 3: bad scanline"`)
    } else {
      (0, "hung_after_success", "true")
    }

    expect wrapup.wait_for_exit(5s) == code
    expect read_file("report.json")
      == `{"outcome":"`
        + outcome
        + `","reason":"the renderer hung after its work was done, and was ended",`
        + `"stalled":false,"layers":[{"name":"beauty","file":"beauty.exr","passed":true},`
        + `{"name":"depth","file":"depth.exr","passed":`
        + depth
        + "}]}\n"
  })
}

test "a renderer that outlasts the kill is incomplete" {
  on_farm(() => {
    wrapup = start_hang()
    write_layers()
    expect wrapup.wait_for_exit(6m) == 1
    expect wrapup.stderr().ends_with("is still there after being killed\n")
  })
}

test "a renderer at work is left alone unless its first process is seen to have failed" {
  (line, has_failed) = each(
    ("nonsense", false),
    (fake_proc.stat_line(tracker, "Z"), false),
    (fake_proc.stat_line(tracker, "Z", threads: 2, wait_status: 256), false),
    (fake_proc.stat_line(tracker, "T", wait_status: 19), false),
    (fake_proc.stat_line(tracker, "Z", wait_status: 1), true),
    (fake_proc.stat_line(tracker, "Z", wait_status: 256), true),
  )

  on_farm(() => {
    _ = start_hang("99%")
    on_host(() => fake_proc.set_status(renderer_pid, line))
    pass_time(1s)
    expect was_killed() == has_failed
  })
}

test "a failed renderer's helpers are killed at once, at any stage of the checks and the grace" {
  delay = each(0s, 30s, 90s, 130s)
  on_farm(() => {
    Exec.register("/bin/sh", Script { steps: [:sleep(1m)] })
    _ = start_hang()
    write_layers()
    expect_left_alone(delay)
    failed = fake_proc.stat_line(tracker, "Z", wait_status: 256)
    on_host(() => fake_proc.set_status(renderer_pid, failed))
    pass_time(2s)
    expect was_killed()
  })
}

test "a killed renderer that can't be examined isn't taken for gone" {
  on_farm(() => {
    wrapup = start_hang()
    write_layers()
    expect_kill_after_grace()
    main_host().edit_disk(disk => { disk.denied = ["/proc/{renderer_pid}/stat"] })
    expect wrapup.wait_for_exit(6m) == 1
    expect wrapup.stderr().ends_with("is still there after being killed\n")
  })
}

test "a forced ending waits for every helper to go" {
  on_farm(() => {
    wrapup = start_hang()
    on_host(() => {
      fake_proc.add_process(201, renderer_pid)
      fake_proc.add_process(202, tracker)
    })

    write_layers()
    expect_kill_after_grace()
    for pid in each([renderer_pid, 201, 202], [202, renderer_pid, 201]) {
      expect wrapup.wait_for_exit(10s) is none and Exec.calls.size == 3
      on_host(() => fake_proc.remove_process(pid))
    }

    expect wrapup.wait_for_exit(5s) == 0
  })
}

test "a renderer that exits during the checks or the grace period has finished" {
  shutdown = each(2s, 15s)
  on_farm(() => {
    on_host(() => fake_proc.add_process(renderer_pid, tracker))
    wrapup = start_render(Script { steps: [:stdout("DONE"), :sleep(shutdown)] }, "--grace 20s")
    write_layers()
    expect wrapup.wait_for_exit(shutdown + 1.5s) == 0
    expect wrapup.stderr().ends_with("wrapup: finished: the renderer exited with code 0\n")
  })
}

test "an hour for which the machine was paused doesn't use up the grace period" {
  on_farm(() => {
    _ = start_hang()
    write_layers()
    pass_time(5s)
    main_host().pause(1h)
    expect_left_alone(1h + 15s)
    pass_time(5s)
    expect was_killed()
  })
}

test "a request to stop at any stage leaves nothing running, and the render is incomplete" {
  (signal, code) = each<(unix.SignalKind, Int)>((:term, 143), (:int, 130), (:hup, 129))
  delay = each(0s, 1s, 10s, 1m)
  on_farm(() => {
    wrapup = start_hang(options: "--report report.json")
    write_layers()
    pass_time(delay)
    wrapup.signal(signal)
    expect wrapup.wait_for_exit(15s) == code
    expect was_killed()
    report = read_file("report.json") else panic("it's saved before the render")
    expect report.starts_with(`{"outcome":"incomplete","reason":"wrapup was told to stop"`)
  })
}

test "SIGTERM during the final checks leaves the render incomplete" {
  on_farm(() => {
    wrapup = start_render(exits_with(0), "--report report.json")
    write_layers()
    pass_time(10.5s)
    wrapup.signal(:term)
    expect wrapup.wait_for_exit(15s) == 143
    report = read_file("report.json") else panic("it's saved before the render")
    expect report.starts_with(`{"outcome":"incomplete","reason":"the renderer exited with code 0"`)
  })
}

// Starts a renderer that prints this and then hangs, and returns 1 s into a stall period of 9 s.
fn start_stall(message: Str = "99%", options: Str = "") -> HostProcess {
  start_hang(message, "--stall 9s {options}")
}

const look = 270ms  // the interval, and two waits for inotify

// A look may pass before a sign is seen, and two after the period. The message and a check each
// take one more, and before the message a layer's change may wait for a ninth of the period.
fn expect_given_up_after(time: Duration, latest_sight: Duration = 0s) {
  expect_left_alone(time)
  pass_time(latest_sight + look * 3 + 10ms)  // The last look also waits for the relay.
  expect was_killed()
}

fn set_renderer_status(state: Str = "S", ticks: Int = 0) {
  line = fake_proc.stat_line(tracker, state, ticks: [ticks, 0, 0, 0])
  on_host(() => fake_proc.set_status(renderer_pid, line))
}

test "a render that stalls is ended and then checked, and is incomplete though its layers pass" {
  (is_gone, fate) = each((true, "was ended"), (false, "is still there after being killed"))
  on_farm(() => {
    wrapup = start_stall(options: "--report report.json --kill-timeout 5s")
    write_layers()
    expect_given_up_after(9s, latest_sight: 1s)
    expect Exec.calls.size == 1
    if is_gone { on_host(() => fake_proc.remove_process(renderer_pid)) }
    expect wrapup.wait_for_exit(10s) == 1
    expect wrapup.stderr().lines() == [
      "wrapup: the stall period has passed with no sign of life, so the renderer is being ended",
      "wrapup: incomplete: the renderer stalled, and {fate}",
    ]

    expect read_file("report.json")
      == `{"outcome":"incomplete","reason":"the renderer stalled, and `
        + fate
        + `","stalled":true,"layers":[{"name":"beauty","file":"beauty.exr","passed":true},`
        + `{"name":"depth","file":"depth.exr","passed":true}]}`
        + "\n"
  })
}

test "a renderer that exits as its stall period runs out has finished" {
  on_farm(() => {
    on_host(() => fake_proc.add_process(renderer_pid, tracker))
    wrapup = start_render(exits_with(0), "--stall 8.9s")
    write_layers()
    expect wrapup.wait_for_exit(1m) == 0
    expect wrapup.stderr() == "wrapup: finished: the renderer exited with code 0\n"
  })
}

test "a renderer that has exited isn't given up on while its exit code is on the way" {
  on_farm(() => {
    on_host(() => fake_proc.add_process(renderer_pid, tracker))
    wrapup = start_render(exits_with(0), "--stall 2s")
    write_layers()
    set_renderer_status("Z")
    expect wrapup.wait_for_exit(1m) == 0
  })
}

type Work = writing | reading | computing

test "a stalled renderer may use exactly an allowance, and any more restarts the period" {
  (work, option, allowance) = each<(Work, Str, Int)>(
    (:writing, "--write-allowance 100", 100),
    (:reading, "--write-allowance 100", 100),
    (:computing, "", 45),
    (:computing, "--cpu-allowance 0s", 0),
    (:computing, "--cpu-allowance 1m", 6000),
  )

  excess = each(0, 1)
  on_farm(() => {
    _ = start_stall(options: option)
    for total in [allowance / 2, allowance + excess] {
      pass_time(2s)
      match work {
        :writing => on_host(() => fake_proc.set_written(renderer_pid, total))
        :reading => on_host(() => fake_proc.set_read(renderer_pid, total))
        :computing => set_renderer_status(ticks: total)
      }
    }

    expect_given_up_after(if excess > 0 { 9s } else { 4s })
  })
}

test "closing a layer restarts the stall period, and keeping it open doesn't" {
  closes = each(false, true)
  on_farm(() => {
    write_layers()
    _ = start_stall()
    on_host(() => fake_proc.open_file(renderer_pid, 5, "depth.exr", true))
    pass_time(7.9s)
    if closes { on_host(() => fake_proc.close_file(renderer_pid, 5)) }
    expect_given_up_after(if closes { 9.3s } else { 0.1s })
  })
}

test "a renderer that can't be inspected starts the stall period again" {
  on_farm(() => {
    _ = start_stall()
    pass_time(5s)
    main_host().edit_disk(disk => { disk.denied = ["/proc/{renderer_pid}/io"] })
    expect_left_alone(20s)
    main_host().edit_disk(disk => { disk.denied = [] })
    expect_given_up_after(9s)
  })
}

test "the stall period is paused while the renderer is stopped" {
  on_farm(() => {
    _ = start_stall()
    pass_time(5s)
    set_renderer_status("T")
    expect_left_alone(20s)
    set_renderer_status("S")
    expect_given_up_after(3s)
  })
}

test "an hour for which the machine was paused takes a second at most from the stall period" {
  on_farm(() => {
    _ = start_stall()
    main_host().pause(1h)
    expect_given_up_after(1h + 7s)
  })
}

test "a hang with a message and a bad layer stalls, however often its check is tried again" {
  flaw = each<Flaw>(:missing, :empty, :left_over, :damaged)
  sim.set_max_delay(0ms)  // Otherwise the checks take time, which doesn't count.
  on_farm(() => {
    Exec.register("/bin/sh", Script {})
    if flaw is :left_over { write_file("depth.exr", "depth") }
    wrapup = start_stall("DONE", "--grace 1ms")
    write_flawed_layers(flaw)
    expect_given_up_after(9s, latest_sight: look)
    on_host(() => fake_proc.remove_process(renderer_pid))
    expect wrapup.wait_for_exit(5s) == 1
    expect wrapup.stderr().lines().last_items(2) == [
      "wrapup: layer depth: {flaw.why}",
      "wrapup: incomplete: the renderer stalled, and was ended",
    ]
    if flaw is :damaged { expect Exec.calls.size > 50 }
  })
}

test "time spent in a check that fails doesn't count toward the stall period" {
  on_farm(() => {
    Exec.register("/bin/sh", Script { code: 1, steps: [:sleep(10s)] })
    _ = start_stall("DONE", "--grace 4s")
    write_layers()
    expect_given_up_after(9s + 10s * 3, latest_sight: look)
  })
}

test "the first completion message restarts the stall period, and a second doesn't" {
  on_farm(() => {
    on_host(() => fake_proc.add_process(renderer_pid, tracker))
    steps: List<ScriptStep> = [
      :sleep(9.1s),
      :stdout("DONE"),
      :sleep(5s),
      :stderr("DONE"),
      :sleep(1h),
    ]
    _ = start_render(Script { steps }, "--stall 9s")
    expect_given_up_after(17.1s, latest_sight: look)
  })
}

test "a renderer that's done gets its checks and its grace period, however short --stall is" {
  state = each("S", "T")
  on_farm(() => {
    on_host(() => fake_proc.add_process(renderer_pid, tracker))
    Exec.register("render", Script { steps: [:stdout("DONE"), :sleep(1h)] })
    wrapup = start_command("{job} --grace 20s --stall 1ms --cpu-allowance 0s render")
    pass_time(100ms)
    write_layers()
    expect_left_alone(10s)

    // Computing and reading don't restart the grace period.
    set_renderer_status(state, ticks: 500)
    on_host(() => fake_proc.set_read(renderer_pid, 5_000_000))
    expect_left_alone(12s)
    pass_time(1s)
    expect was_killed()
    on_host(() => fake_proc.remove_process(renderer_pid))
    expect wrapup.wait_for_exit(5s) == 0
  })
}

test "when a grace period is voided, the stall period starts in full" {
  on_farm(() => {
    _ = start_stall("DONE")
    write_layers()
    expect_left_alone(15s)
    on_host(() => fake_proc.open_file(renderer_pid, 5, "depth.exr", true))
    expect_given_up_after(9s)
  })
}

test "every progress text restarts the stall period, on either stream, and other output doesn't" {
  first_words = each("99%", "DONE")
  on_farm(() => {
    on_host(() => fake_proc.add_process(renderer_pid, tracker))
    var steps: List<ScriptStep> = [:stdout(first_words)]
    for step in [
      ScriptStep.stdout("tile"),
      :stderr("pass"),
      :stdout("tile ti"),
      :stdout("le"),
      :stdout("!"),
    ] {
      steps.extend([:sleep(6s), step])
    }

    _ = start_render(
      Script { steps: steps + [:sleep(1h)] },
      "--stall 9s --progress tile --progress pass",
    )
    expect_given_up_after(23s + 9s)
  })
}

test "a progress text doesn't restart the grace period" {
  on_farm(() => {
    on_host(() => fake_proc.add_process(renderer_pid, tracker))
    steps: List<ScriptStep> = [:stdout("DONE"), :sleep(15s), :stdout("tile"), :sleep(1h)]
    wrapup = start_render(Script { steps }, "--grace 20s --stall 9s --progress tile")
    write_layers()
    expect_success_after_grace(wrapup)
  })
}

test "an upload before the message restarts the stall period if it's over the allowance" {
  delivered = each(5, 6)
  sim.set_max_delay(0ms)  // Otherwise ss makes each look longer.
  on_farm(() => {
    Exec.register("ss", Script {})
    for pid in family[1..] { on_host(() => fake_proc.add_process(pid, renderer_pid)) }
    _ = start_stall(options: "--write-allowance 5")
    pass_time(4s)
    on_host(() => fake_tcp.hold(renderer_pid, 70))
    show_sockets([Socket { port: 70, delivered }])
    expect_given_up_after(if delivered > 5 { 9s } else { 4s })
  })
}

// Starts a renderer that hangs, with `--on-hang trace`. `trace` is what that command does.
fn start_traced(cause: Cause, trace: Script, options: Str = "") -> HostProcess {
  Exec.register("/bin/sh", trace, ["trace"])
  wrapup = start_stall(if cause is :hang { "DONE" } else { "99%" }, "--on-hang trace {options}")
  write_layers()
  wrapup
}

const slow_trace = Script { steps: [:sleep(30s)] }

// Returns the arguments of each run of the command.
fn traces() -> List<Text> {
  Exec.calls.filter(call => call.has("trace")).map(call => call[5..].join(" "))
}

fn wait_for_trace() {
  for _ in 0..300 {
    if traces().is_empty() { pass_time(100ms) }
  }

  expect traces().size == 1
}

// Expects the kill within a second, and the outcome that it would have had with no command.
fn expect_usual_ending(wrapup: HostProcess, cause: Cause) {
  pass_time(1s)
  expect was_killed()
  on_host(() => fake_proc.remove_process(renderer_pid))
  (code, reason) = match cause {
    :hang => (0, "hung_after_success: the renderer hung after its work was done, and was ended")
    :stall => (1, "incomplete: the renderer stalled, and was ended")
  }

  expect wrapup.wait_for_exit(5s) == code
  expect wrapup.stderr().ends_with("wrapup: {reason}\n")
}

test "--on-hang is run when the period is over, and the renderer is ended once it returns" {
  (cause, period) = each<(Cause, Duration)>((:hang, 20s), (:stall, 9s))
  on_farm(() => {
    wrapup = start_traced(cause, slow_trace)
    pass_time(period)
    expect traces().is_empty()
    wait_for_trace()
    expect_left_alone(29.8s)
    expect_usual_ending(wrapup, cause)
    expect traces() == ["{renderer_pid}"]
  })
}

test "--on-hang gets the first process if it's alive, and then the living helpers in rising order" {
  (state, first) = each(("S", "{renderer_pid} "), ("Z", ""))
  cause = each(Cause.all)
  on_farm(() => {
    _ = start_traced(cause, slow_trace)
    set_renderer_status(state)
    on_host(() => {
      for (pid, parent) in [(202, tracker), (99, 202), (201, renderer_pid), (203, 202), (300, 1)] {
        fake_proc.add_process(pid, parent)
      }

      fake_proc.set_status(203, fake_proc.stat_line(202, "Z"))
    })

    wait_for_trace()
    expect traces() == ["{first}99 201 202"]
  })
}

test "--on-hang isn't run for a renderer that exits" {
  code = each(0, 7)
  on_farm(() => {
    on_host(() => fake_proc.add_process(renderer_pid, tracker))
    script = Script { code, steps: [:stdout("DONE"), :sleep(15s)] }
    wrapup = start_render(script, "--grace 20s --on-hang trace")
    write_layers()
    expect wrapup.wait_for_exit(1m) == min(code, 1)
    expect traces().is_empty()
  })
}

test "--on-hang isn't run for a renderer that has exited while its exit code is on the way" {
  cause = each(Cause.all)
  on_farm(() => {
    _ = start_traced(cause, slow_trace)
    set_renderer_status("Z")
    pass_time(30s)
    expect traces().is_empty()
  })
}

test "a request to stop doesn't start --on-hang, or wait for it" {
  (cause, runs) = (each(Cause.all), each(0, 1))
  on_farm(() => {
    wrapup = start_traced(cause, Script { ..slow_trace, ignores_signals: true })
    if runs == 1 { wait_for_trace() } else { pass_time(5s) }
    wrapup.signal(:term)
    expect wrapup.wait_for_exit(500ms) == 143
    expect was_killed() and traces().size == runs
    expect wrapup.stderr().ends_with("wrapup: incomplete: wrapup was told to stop\n")
    expect not wrapup.stderr().contains("--on-hang")
  })
}

test "a write during --on-hang restarts the grace period, and the command isn't run again" {
  is_to_layer = each(false, true)
  on_farm(() => {
    wrapup = start_traced(:hang, slow_trace)
    wait_for_trace()
    if is_to_layer {
      write_file("depth.exr", "denoised")
    } else {
      on_host(() => fake_proc.set_written(renderer_pid, 2_000_000))
    }

    expect_left_alone(30s)
    expect_success_after_grace(wrapup)
    expect traces().size == 1
  })
}

test "a sign of life during --on-hang restarts the stall period, and the command isn't run again" {
  is_in_layer = each(false, true)
  on_farm(() => {
    wrapup = start_traced(:stall, slow_trace)
    wait_for_trace()
    if is_in_layer { write_file("depth.exr", "next pass") } else { set_renderer_status(ticks: 46) }
    expect_left_alone(30s + 9s)
    expect_usual_ending(wrapup, :stall)
    expect traces().size == 1
  })
}

test "a stalled render that gets done during --on-hang succeeds, and its hang is traced too" {
  on_farm(() => {
    on_host(() => fake_proc.add_process(renderer_pid, tracker))
    Exec.register("/bin/sh", slow_trace, ["trace"])
    steps: List<ScriptStep> = [:sleep(20s), :stdout("DONE"), :sleep(1h)]
    wrapup = start_render(Script { steps }, "--grace 20s --stall 9s --on-hang trace")
    write_layers()
    wait_for_trace()
    expect_left_alone(30s * 2)
    expect_success_after_grace(wrapup)
    expect traces().size == 2
  })
}

type Fate = exits_with(u8) | dies_of(Fatal)

table Fatal | signal: unix.SignalKind {
  abort     | :abrt
  trap      | :trap
  kill      | :kill
}

type Response = nothing | closes_a_layer | changes_a_layer | removes_a_layer | says_done

// A renderer that's to end after the command has returned is kept until then by a large dump.
fn expect_judged(cause: Cause, response: Response, fate: Fate, is_after_command: Bool) {
  started_at = if cause is :hang { 24s } else { 12s }  // The command has started by then.
  ends_at = started_at + if is_after_command { 32s } else { 10s }
  var steps: List<ScriptStep> = [:stdout(if cause is :hang { "DONE" } else { "99%" })]
  steps.push(:sleep(ends_at))
  if response is :says_done { steps.push(:stdout("DONE")) }
  if fate is :dies_of(_) { steps.push(:sleep(1h)) }
  script = Script { steps, code: if fate is :exits_with(code) { code } else { 0 } }

  on_host(() => fake_proc.add_process(renderer_pid, tracker))
  Exec.register("/bin/sh", slow_trace, ["trace"])
  wrapup = start_render(script, "--grace 20s --stall 9s --on-hang trace --report report.json")
  write_layers()
  if cause is :stall {
    on_host(() => fake_proc.open_file(renderer_pid, 5, "depth.exr", true))
  }

  pass_time(started_at)
  expect traces().size == 1
  if is_after_command {
    on_host(() => fake_proc.set_written(renderer_pid, 2_000_000))
  }

  match response {
    :nothing | :says_done => {}
    :closes_a_layer => on_host(() => fake_proc.close_file(renderer_pid, 5))
    :changes_a_layer => write_file("depth.exr", "DEPTH")
    :removes_a_layer => on_host(() => io.remove("beauty.exr"))
  }

  pass_time(ends_at - started_at)
  if fate is :dies_of(fatal) {
    on_host(() => { _ = ProcessControl.signal(renderer_pid, fatal.signal) })
  }

  if not is_after_command { expect wrapup.wait_for_exit(15s) is none }  // It waits for the command.
  went_back_to_work =
    response is :changes_a_layer | :removes_a_layer or (response is :says_done and cause is :stall)
  (outcome, reason) = if went_back_to_work {
    match fate {
      :exits_with(code) => (
        if code == 0 and response is not :removes_a_layer { "finished" } else { "incomplete" },
        "exited with code {code}",
      )
      :dies_of(fatal) => ("incomplete", "died of signal {fatal.signal.number}")
    }
  } else if cause is :hang {
    ("hung_after_success", "hung after its work was done, and was ended")
  } else {
    ("incomplete", "stalled, and was ended")
  }

  expect wrapup.wait_for_exit(10s) == if outcome == "incomplete" { 1 } else { 0 }
  expect wrapup.stderr().ends_with("wrapup: {outcome}: the renderer {reason}\n")
  report = read_file("report.json") else panic("it's saved before the render")
  expect report.contains(`"stalled":true`) == (cause is :stall and not went_back_to_work)
}

test "unless a renderer goes back to work, how it ends after --on-hang starts doesn't matter" (
  cause: Cause,
  response: Response,
  fate: Fate,
  is_after_command: Bool,
) {
  sim.set_max_delay(0ms)  // The renderer's script has to keep in step with the command.
  on_farm(() => expect_judged(cause, response, fate, is_after_command))
}

test "a stalled renderer that answers --on-hang and exits with 0 only finishes if it did more work" {
  response = each(Response.all)
  is_after_command = each(false, true)
  sim.set_max_delay(0ms)
  on_farm(() => expect_judged(:stall, response, :exits_with(0), is_after_command))
}

test "a first process that dies during --on-hang leaves its helpers to the grace period, or to none" {
  has_changed = each(false, true)
  on_farm(() => {
    wrapup = start_traced(:hang, slow_trace)
    on_host(() => fake_proc.add_process(202, tracker))
    wait_for_trace()
    on_host(() => {
      fake_proc.set_status(renderer_pid, fake_proc.stat_line(tracker, "Z", wait_status: 6))
      fake_proc.set_written(202, 2_000_000)
    })

    if has_changed { write_file("depth.exr", "DEPTH") }
    expect_left_alone(29.8s)
    pass_time(1s)
    expect was_killed() == has_changed
    if has_changed { return }
    expect_left_alone(19s)
    expect wrapup.wait_for_exit(1m) is none  // The helper has to go first.
    expect was_killed()
  })
}

test "a layer that can't be examined as the renderer ends doesn't count as new work" {
  on_farm(() => {
    on_host(() => fake_proc.add_process(renderer_pid, tracker))
    Exec.register("/bin/sh", slow_trace, ["trace"])
    wrapup = start_render(Script { steps: [:sleep(20s)] }, "--stall 9s --on-hang trace")
    write_layers()
    wait_for_trace()
    main_host().edit_disk(disk => { disk.denied = ["depth.exr"] })
    expect wrapup.wait_for_exit(1m) == 1
    expect wrapup.stderr().ends_with("wrapup: incomplete: the renderer stalled, and was ended\n")
  })
}

test "a forced ending waits for a helper that was started during --on-hang" {
  on_farm(() => {
    wrapup = start_traced(:hang, slow_trace, "--kill-timeout 5s")
    wait_for_trace()
    on_host(() => fake_proc.add_process(202, tracker))
    pass_time(31s)
    on_host(() => fake_proc.remove_process(renderer_pid))
    expect wrapup.wait_for_exit(10s) == 1
    expect wrapup.stderr().ends_with("is still there after being killed\n")
  })
}

test "--on-hang that fails or never returns is logged, and doesn't change the outcome" {
  cause = each(Cause.all)
  (trace, time, problem) = each(
    (Script { ..slow_trace, code: 127 }, 30s, "failed with code 127"),
    (Script { steps: [:sleep(24h)], ignores_signals: true }, 40s, "timed out, and was killed"),
    (Script { runnable: false }, 0.2s, "didn't start: /bin/sh isn't a program"),
  )

  on_farm(() => {
    wrapup = start_traced(cause, trace, "--check-timeout 40s")
    wait_for_trace()
    expect_left_alone(time - 0.2s)
    expect_usual_ending(wrapup, cause)
    expect wrapup.stderr().count("wrapup: the --on-hang command {problem}\n") == 1
  })
}

test "a failure of --on-hang is logged at the next look if the renderer has gone back to work" {
  (cause, code) = (each(Cause.all), each(0, 1))
  on_farm(() => {
    wrapup = start_traced(cause, Script { ..slow_trace, code })
    wait_for_trace()
    write_file("depth.exr", "next pass")
    expect_left_alone(32s)
    expect wrapup.stderr().count("the --on-hang command") == code
  })
}

test "what --on-hang prints goes to standard error, and isn't taken for the renderer's" {
  on_farm(() => {
    trace = Script { steps: [:stdout("DONE\n"), :stderr("tile\n")] }
    wrapup = start_traced(:stall, trace, "--progress tile")
    wait_for_trace()
    expect_usual_ending(wrapup, :stall)
    expect wrapup.stdout() == "99%" and wrapup.stderr().starts_with("DONE\ntile\n")
  })
}

test "a renderer that --on-hang leaves stopped is still ended" {
  cause = each(Cause.all)
  on_farm(() => {
    wrapup = start_traced(cause, slow_trace)
    wait_for_trace()
    set_renderer_status("T")
    expect_left_alone(29.8s)
    expect_usual_ending(wrapup, cause)
  })
}

test "a stalled renderer that wakes up during --on-hang and is then stopped gets a whole period" {
  on_farm(() => {
    _ = start_traced(:stall, slow_trace)
    wait_for_trace()
    set_renderer_status("T", ticks: 46)
    expect_left_alone(45s)
    set_renderer_status("S", ticks: 46)
    expect_given_up_after(9s)
  })
}

type LastMoment = exits | crashes | hides | is_told_to_stop

test "--on-hang isn't started if the renderer ends or wrapup is stopped during the last look" {
  run_as_written()  // It waits for ss to be run, which damaged input can put off for good.
  event = each<LastMoment?>(none, :exits, :crashes, :hides, :is_told_to_stop)
  on_farm(() => {
    Exec.register("ss", Script { steps: [:sleep(5s)] })
    on_host(() => {
      for pid in family { fake_proc.add_process(pid, tracker) }
      fake_tcp.hold(201, 70)
    })

    show_tables([Socket { port: 70 }])
    script = Script { steps: [:stdout("DONE"), :sleep(1h)] }
    wrapup = start_render(script, "--grace 1s --on-hang trace")
    write_layers()
    while not wrapup.stderr().contains("begins") { pass_time(100ms) }
    pass_time(3s)  // The look has surveyed the processes, and is waiting for ss.
    match event {
      none => {}
      some(:exits) => for pid in family {
        on_host(() => fake_proc.set_status(pid, fake_proc.stat_line(tracker, "Z")))
      }
      some(:crashes) => on_host(() => {
        fake_proc.set_status(renderer_pid, fake_proc.stat_line(tracker, "Z", wait_status: 11))
      })
      some(:hides) => on_host(() => fake_proc.remove_process(renderer_pid))
      some(:is_told_to_stop) => wrapup.signal(:term)
    }

    pass_time(3s)
    expect traces().size == if event is none { 1 } else { 0 }
  })
}
