import io
import system { FakeDisk }
import unix { FakeProcess, SignalKind }
import ./fake_proc { add_process, set_status, stat_line }

with Fs, Disk, FileInfo, FileControl = FakeDisk.new(), Process, ProcessControl = FakeProcess.new()

const tracker = 10

fn add(pid: Int, parent: Int, group: Int, state: Str = "S") {
  add_process(pid, parent)
  set_status(pid, stat_line(parent, state, group: group))
}

fn groups_sent(signal: SignalKind) -> List<Int> {
  ProcessControl.signal_group.calls
    .filter(call => call.args.what == signal)
    .map(call => call.args.group)
}

test "a group is killed before its parents' groups, whatever their ids" {
  [top, middle, bottom] = each([11, 12, 13], [13, 12, 11], [12, 13, 11])
  add(top, tracker, top)
  add(middle, top, middle)
  add(bottom, middle, bottom)
  add(14, tracker, each(top, middle, bottom))
  stop_and_kill(tracker, [])
  expect groups_sent(:kill) == [bottom, middle, top]
}

test "a group that a stranger is in gets no signal" {
  add(11, tracker, 11)
  add(12, 11, 20)
  add(20, 1, 20)
  stop_and_kill(tracker, [])
  expect groups_sent(:stop) == [11] and groups_sent(:kill) == [11]
  expect ProcessControl.signal_exact.calls.map(call => call.args.pid) == [11, 12]
}

test "nor does init's group, or one in another namespace, even if no stranger is seen in it" {
  add(11, tracker, each(0, 1))
  stop_and_kill(tracker, [])
  expect ProcessControl.signal_group never called
}

test "a process that doesn't stop puts off the kill for a second, and no longer" {
  add(11, tracker, 11, "R")
  start = Clock.monotonic()
  stop_and_kill(tracker, [])
  expect 1s <= Clock.monotonic() - start <= 1.1s
  expect groups_sent(:kill) == [11]
}

test "under a debugger, SIGSTOP is sent again for as long as a thread is left" {
  state = each("S", "t")
  add(11, tracker, 11, "t")
  add(12, 1, 12, state)
  io.make_folders("/proc/11/task/12")
  stop_and_kill(tracker, [])
  expect (ProcessControl.signal_exact.calls.size > 1) == (state == "S")
}
