// Which of a renderer's TCP traffic starts its grace period again.
import exec { Script }
import sim
import server/scenarios { HostProcess, main_host }
import ../fake_proc
import ../fake_tcp { Socket }
import ./farm {
  expect_kill_after_grace, expect_left_alone, look, on_farm, on_host, pass_time, renderer_pid,
  set_denied, set_renderer_writes, start_hang, tracker, wait_for_grace_period, was_killed,
  write_layers,
}
import ./farm_network { family, show_sockets, show_tables }

with scenarios

// The first process, its child, an orphan and a stranger each hold one of these. The child has also
// inherited its parent's.
const sockets_at_start: List<Socket> = [
  Socket { port: 70, delivered: 5000 },
  Socket { port: 71, is_ipv6: true },
  Socket { port: 72, queued: 9000 },
  Socket { port: 73 },
]

const strangers_socket = 3

// Returns as the grace period begins. The allowance is 5 bytes, so that a few steps exceed it.
fn start_hang_with_sockets() -> HostProcess {
  on_host(() => {
    for (pid, parent) in [(renderer_pid, tracker), (201, renderer_pid), (202, tracker), (300, 1)] {
      fake_proc.add_process(pid, parent)
    }

    for (pid, port) in [(renderer_pid, 70), (201, 70), (201, 71), (202, 72), (300, 73)] {
      fake_tcp.hold(pid, port)
    }
  })

  show_sockets(sockets_at_start)
  wrapup = start_hang(options: "--write-allowance 5")
  write_layers()
  wait_for_grace_period(wrapup)
  wrapup
}

type Which = Int where 0 <= it <= strangers_socket
type Amount = Int where 1 <= it <= 6

type Traffic =
  | delivers(Which, Amount)
  | queues(Which, Amount)
  | receives(Which, Amount)
  | writes_a_file(Amount)

type Seconds = List<Traffic> where it.size <= 12

// What happens to an upload's connection. A busy machine's table can skip it at one look.
type Turn = goes_on | is_shut_down | lingers | is_closed | is_skipped
type Turns = List<Turn> where it.size <= 4

test "whatever the traffic, the kill comes a grace period after the allowance was last exceeded" (
  seconds: Seconds,
) {
  sim.set_max_delay(0ms)  // The expected time is exact, apart from the wait for a look.
  on_farm(() => {
    _ = start_hang_with_sockets()
    var sockets = sockets_at_start, written = 0, spent = 0, quiet_since = Clock.monotonic()
    for traffic in seconds {
      match traffic {
        :delivers(which, bytes) => {
          sockets[which].delivered += bytes
          if which != strangers_socket { spent += bytes }
        }
        :queues(which, bytes) => sockets[which].queued += bytes
        :receives(which, bytes) => sockets[which].received += bytes
        :writes_a_file(bytes) => {
          written += bytes
          spent += bytes
        }
      }

      if spent > 5 {
        spent = 0
        quiet_since = Clock.monotonic()
      }

      show_sockets(sockets)
      set_renderer_writes(written, written)
      expect_left_alone(1s)
    }

    expect_left_alone(quiet_since + 19.8s - Clock.monotonic())
    pass_time(1s)
    expect was_killed()
  })
}

test "bytes that go to a socket by `write` count once, and writes to a disk add to them" {
  run_as_written()  // It waits for ss to be run, which damaged input can put off for good.
  (by_calls, to_storage, is_over) = each((3, 0, false), (5, 2, false), (6, 3, true), (3, 3, true))
  sim.set_max_delay(0ms)
  on_farm(() => {
    _ = start_hang_with_sockets()
    listing =
      main_host().run_function(() => fake_tcp.ss_output([Socket { port: 72, delivered: 3 }]))
    pass_time(15s)

    // The next look finds both counts.
    looks = Exec.calls.size
    while Exec.calls.size == looks { pass_time(10ms) }
    Exec.register("ss", Script { steps: [:stdout(listing)] })
    set_renderer_writes(by_calls, to_storage)
    pass_time(10s)
    expect was_killed() == not is_over
  })
}

test "if ss is missing, fails or hangs, a queue that moves is an upload and a stuck one isn't" {
  (script, why) = each(
    (Script { runnable: false }, "ss can't be started"),
    (Script { code: 1 }, "ss failed"),
    (Script { steps: [:sleep(1h)] }, "ss didn't finish"),
  )

  on_farm(() => {
    wrapup = start_hang_with_sockets()
    for program in ["ss", "/usr/sbin/ss"] { Exec.register(program, script) }
    for queued in reverse 8990..9000 {
      show_tables([Socket { port: 72, queued }])
      expect_left_alone(15s)
    }

    // A look that waits for ss to time out only counts for a second.
    pass_time(if script.steps.is_empty() { 7s } else { 4m })
    expect was_killed()
    expect wrapup.stderr().count("uploads are only estimated, and may be missed: {why}\n") == 1
  })
}

test "ss is also looked for outside the PATH" {
  on_farm(() => {
    _ = start_hang_with_sockets()
    pass_time(15s)
    listing =
      main_host().run_function(() => fake_tcp.ss_output([Socket { port: 72, delivered: 6 }]))
    Exec.register("/usr/sbin/ss", Script { steps: [:stdout(listing)] })
    Exec.register("ss", Script { runnable: false })
    expect_kill_after_grace()
  })
}

test "an upload from another network namespace, which ss doesn't list, is seen by its queue" {
  on_farm(() => {
    _ = start_hang_with_sockets()
    on_host(() => fake_tcp.isolate(202))
    show_sockets(sockets_at_start[..2])
    pass_time(15s)
    on_host(() => fake_tcp.set_tables(202, [Socket { port: 72, queued: 8999 }]))
    expect_kill_after_grace()
  })
}

test "a connection that the renderer has closed counts while it drains, and a stranger's doesn't" {
  on_farm(() => {
    _ = start_hang_with_sockets()
    on_host(() => {
      for (pid, port) in [(renderer_pid, 70), (201, 70), (201, 71), (202, 72)] {
        fake_proc.close_file(pid, port)
      }
    })

    for queued in [8994, 8988, 8982] {
      show_sockets([
        Socket { port: 72, is_closed: true, queued },
        Socket { port: 73, is_closed: true, queued },
      ])
      expect_left_alone(15s)
    }

    show_sockets([
      Socket { port: 72, is_closed: true, queued: 8977 },
      Socket { port: 73, is_closed: true },
    ])
    pass_time(7s)
    expect was_killed()
  })
}

test "whatever becomes of its socket, an upload is left alone for just as long as it moves" (
  turns: Turns,
  has_ss: Bool,
) {
  sim.set_max_delay(0ms)  // A skip has to last for one look.
  on_farm(() => {
    _ = start_hang_with_sockets()
    for program in ["ss", "/usr/sbin/ss"] { Exec.register(program, Script { code: 1 }) }
    var upload = sockets_at_start[2], is_held = true
    for turn in turns + [:goes_on, :goes_on] {
      if turn is :is_skipped {
        show_tables([])
        pass_time(look)
      }

      if turn is :is_shut_down | :lingers { upload.is_shut_down = true }
      if turn is :is_closed { upload.is_closed = true }
      if turn is :lingers | :is_closed and replace(edit is_held, false) {
        on_host(() => fake_proc.close_file(202, upload.port))
      }

      upload.queued -= 6
      upload.delivered += 6
      if has_ss { show_sockets([upload]) } else { show_tables([upload]) }
      expect_left_alone(15s)
    }

    pass_time(6s)
    expect was_killed()
  })
}

test "a connection that the renderer has handed to another program no longer counts" {
  on_farm(() => {
    _ = start_hang_with_sockets()
    on_host(() => fake_proc.close_file(202, 72))
    for second in 1..=21 {
      show_sockets([Socket { port: 72, queued: 9000 - second * 6, delivered: second * 6 }])
      pass_time(1s)
    }

    expect was_killed()
  })
}

test "an idle connection that a listing skips isn't counted afresh when it's back" {
  is_in_tables = each(false, true)
  on_farm(() => {
    _ = start_hang_with_sockets()
    pass_time(10s)
    if is_in_tables { Exec.register("ss", Script {}) } else { show_sockets([]) }
    pass_time(2s)
    show_sockets(sockets_at_start)
    pass_time(10s)
    expect was_killed()
  })
}

test "a renderer whose connections can't be listed is left alone" {
  on_farm(() => {
    wrapup = start_hang_with_sockets()
    set_denied(family.map(pid => "/proc/{pid}/net/tcp6"))
    expect_left_alone()
    expect wrapup.stderr().count("can't be inspected") == 1
  })
}
