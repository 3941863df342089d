// Judging a renderer that ends once the `--on-hang` command has started.
import exec { Script, ScriptStep }
import io
import sim
import unix
import server/scenarios { HostProcess, write_file }
import ../fake_proc
import ../renderer { Cause }
import ./farm {
  close_layer, expect_left_alone, on_farm, on_host, open_layer, pass_time, renderer_pid,
  saved_report, set_denied, set_renderer_writes, start_watched, tracker, was_killed, write_layers,
}
import ./farm_tracing { slow_trace, start_traced, traces, wait_for_trace }

with scenarios

type Fate = exits_with(u8) | dies_of(Fatal)

table Fatal | signal: unix.SignalKind {
  abort     | :abrt
  trap      | :trap
  kill      | :kill
}

type Response = nothing | closes_a_layer | changes_a_layer | removes_a_layer | says_done

// A renderer that's to end after the command has returned is kept until then by a large dump.
fn play_ending(
  cause: Cause,
  response: Response,
  fate: Fate,
  is_after_command: Bool,
) -> HostProcess {
  started_at = if cause is :hang { 24s } else { 12s }  // The command has started by then.
  ends_at = started_at + if is_after_command { 32s } else { 10s }
  var steps: List<ScriptStep> = [:stdout(if cause is :hang { "DONE" } else { "99%" })]
  steps.push(:sleep(ends_at))
  if response is :says_done { steps.push(:stdout("DONE")) }
  if fate is :dies_of(_) { steps.push(:sleep(1h)) }
  script = Script { steps, code: if fate is :exits_with(code) { code } else { 0 } }

  Exec.register("/bin/sh", slow_trace, ["trace"])
  wrapup = start_watched(script, "--grace 20s --stall 9s --on-hang trace --report report.json")
  write_layers()
  if cause is :stall { open_layer() }

  pass_time(started_at)
  expect traces().size == 1
  if is_after_command { set_renderer_writes(2_000_000) }
  match response {
    :nothing | :says_done => {}
    :closes_a_layer => close_layer()
    :changes_a_layer => write_file("depth.exr", "DEPTH")
    :removes_a_layer => on_host(() => io.remove("beauty.exr"))
  }

  pass_time(ends_at - started_at)
  if fate is :dies_of(fatal) {
    on_host(() => { _ = ProcessControl.signal(renderer_pid, fatal.signal) })
  }

  if not is_after_command { expect wrapup.wait_for_exit(15s) is none }  // It waits for the command.
  wrapup
}

data Judgment { outcome: Text, reason: Text, is_stalled: Bool = false }

// The model, from README.md's account of `--on-hang`.
fn right_judgment(cause: Cause, response: Response, fate: Fate) -> Judgment {
  went_back_to_work =
    response is :changes_a_layer | :removes_a_layer or (response is :says_done and cause is :stall)
  if not went_back_to_work {
    return match cause {
      :hang => Judgment {
        outcome: "hung_after_success",
        reason: "hung after its work was done, and was ended",
      }
      :stall => Judgment {
        outcome: "incomplete",
        reason: "stalled, and was ended",
        is_stalled: true,
      }
    }
  }

  match fate {
    :exits_with(code) => Judgment {
      outcome: if code == 0 and response is not :removes_a_layer {
        "finished"
      } else {
        "incomplete"
      },
      reason: "exited with code {code}",
    }
    :dies_of(fatal) => Judgment {
      outcome: "incomplete",
      reason: "died of signal {fatal.signal.number}",
    }
  }
}

fn expect_judgment(wrapup: HostProcess, expected: Judgment) {
  expect wrapup.wait_for_exit(10s) == if expected.outcome == "incomplete" { 1 } else { 0 }
  expect wrapup.stderr().ends_with("wrapup: {expected.outcome}: the renderer {expected.reason}\n")
  expect saved_report().contains(`"stalled":true`) == expected.is_stalled
}

test "unless a renderer goes back to work, how it ends after --on-hang starts doesn't matter" (
  cause: Cause,
  response: Response,
  fate: Fate,
  is_after_command: Bool,
) {
  sim.set_max_delay(0ms)  // The renderer's script has to keep in step with the command.
  on_farm(() => {
    wrapup = play_ending(cause, response, fate, is_after_command)
    expect_judgment(wrapup, right_judgment(cause, response, fate))
  })
}

test "a stalled renderer that answers --on-hang and exits with 0 only finishes if it did more work" {
  response = each(Response.all)
  is_after_command = each(false, true)
  sim.set_max_delay(0ms)
  on_farm(() => {
    wrapup = play_ending(:stall, response, :exits_with(0), is_after_command)
    expect_judgment(wrapup, right_judgment(:stall, response, :exits_with(0)))
  })
}

test "a first process that dies during --on-hang leaves its helpers to the grace period, or to none" {
  has_changed = each(false, true)
  on_farm(() => {
    wrapup = start_traced(:hang, slow_trace)
    on_host(() => fake_proc.add_process(202, tracker))
    wait_for_trace()
    on_host(() => {
      fake_proc.set_status(renderer_pid, fake_proc.stat_line(tracker, "Z", wait_status: 6))
      fake_proc.set_written(202, 2_000_000)
    })

    if has_changed { write_file("depth.exr", "DEPTH") }
    expect_left_alone(29.8s)
    pass_time(1s)
    expect was_killed() == has_changed
    if has_changed { return }
    expect_left_alone(19s)
    expect wrapup.wait_for_exit(1m) is none  // The helper has to go first.
    expect was_killed()
  })
}

test "a layer that can't be examined as the renderer ends doesn't count as new work" {
  on_farm(() => {
    Exec.register("/bin/sh", slow_trace, ["trace"])
    wrapup = start_watched(Script { steps: [:sleep(20s)] }, "--stall 9s --on-hang trace")
    write_layers()
    wait_for_trace()
    set_denied(["depth.exr"])
    expect wrapup.wait_for_exit(1m) == 1
    expect wrapup.stderr().ends_with("wrapup: incomplete: the renderer stalled, and was ended\n")
  })
}
