import system { FakeDisk }
import ./fake_proc { add_family, remove_process, set_status, stat_line }
import ./survey { Survey }

with Fs, Disk, FileInfo, FileControl = FakeDisk.new()

test "a process is gone once it's dead or its id is reused, and not while it's exiting" {
  add_family()
  process = ProcessId { pid: 12, start_time: 27289 }
  expect not is_gone(process) and is_gone(ProcessId { pid: 12, start_time: 5 })
  set_status(12, stat_line(11, "D", flags: 4))
  expect not is_gone(process) and Survey.of(11).living().has(process)
  set_status(12, stat_line(11, "Z"))
  expect is_gone(process)
  remove_process(12)
  expect is_gone(process)
}
