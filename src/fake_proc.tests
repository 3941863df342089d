// Fills /proc on a simulated disk.
import file_details
import io
import system

pub fn stat_line(
  parent: Int,
  state: Str = "S",
  name: Str = "render",
  flags: Int = 4194304,
  threads: Int = 1,
  wait_status: Int = 0,
  child_faults: Int = 78,
) -> Text {
  "2342 ({name}) {state} {parent} 2342 1420 0 -1 {flags} 75 {child_faults} 0 0 0 0 0 0 20 0 "
    + "{threads} 0 27289 0 0 18446744073709551615 0 0 0 0 0 0 0 0 65538 1 0 0 17 0 0 0 0 0 0 0 0 0 "
    + "0 0 0 0 {wait_status}\n"
}

pub fn add_process(pid: Int, parent: Int) {
  io.make_folders("/proc/{pid}/task/{pid}")
  io.make_folders("/proc/{pid}/fd")
  io.make_folders("/proc/{pid}/fdinfo")
  io.save("/proc/{pid}/maps", "")
  set_written(pid, 0)
  set_status(pid, stat_line(parent))
}

pub fn remove_process(pid: Int) { io.remove_tree("/proc/{pid}") }

pub fn set_status(pid: Int, line: Str) { io.save("/proc/{pid}/stat", line) }

pub fn set_written(pid: Int, by_calls: Int, to_storage: Int = 0) {
  io.save("/proc/{pid}/io", "wchar: {by_calls}\nwrite_bytes: {to_storage}\n")
}

pub fn open_file(pid: Int, descriptor: Int, name: Str, is_writable: Bool) {
  io.save("/proc/{pid}/fdinfo/{descriptor}", "flags:\t010000{if is_writable { 1 } else { 0 }}\n")
  file_details.make_symlink(system.any_path("/here/{name}"), "/proc/{pid}/fd/{descriptor}")
}

pub fn close_file(pid: Int, descriptor: Int) { io.remove("/proc/{pid}/fd/{descriptor}") }
