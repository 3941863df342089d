// Fills /proc on a simulated disk.
import file_details
import io
import system

pub fn stat_line(
  parent: Int,
  state: Str = "S",
  name: Str = "render",
  flags: Int = 4194304,
  threads: Int = 1,
  wait_status: Int = 0,
  child_faults: Int = 78,
  ticks: [Int; 4] = [0; 4],  // its user and system time, and then its children's
  start_time: Int = 27289,
  group: Int = 2342,
) -> Text {
  "2342 ({name}) {state} {parent} {group} 1420 0 -1 {flags} 75 {child_faults} 0 0 "
    + "{ticks[0]} {ticks[1]} {ticks[2]} {ticks[3]} 20 0 {threads} 0 {start_time} 0 0 "
    + "18446744073709551615 0 0 0 0 0 0 0 0 65538 1 0 0 17 0 0 0 0 0 0 0 0 0 0 0 0 0 {wait_status}\n"
}

pub fn add_process(pid: Int, parent: Int) {
  io.make_folders("/proc/{pid}/task/{pid}")
  io.make_folders("/proc/{pid}/fd")
  io.make_folders("/proc/{pid}/fdinfo")
  io.save("/proc/{pid}/maps", "")
  io.save("/proc/{pid}/mountinfo", "32 1 254:0 / / rw - ext4 /dev/vda rw\n")
  set_written(pid, 0)
  set_own_reads(pid, 0)
  set_status(pid, stat_line(parent))
}

// Below the tracker, 10, are the renderer, its child and an orphan. Process 20 is a stranger.
pub fn add_family() {
  for (pid, parent) in [(10, 1), (11, 10), (12, 11), (13, 10), (20, 1)] { add_process(pid, parent) }
}

pub fn remove_process(pid: Int) { io.remove_tree("/proc/{pid}") }

pub fn set_status(pid: Int, line: Str) { io.save("/proc/{pid}/stat", line) }

pub fn set_written(pid: Int, by_calls: Int, to_storage: Int = 0) {
  io.save(
    "/proc/{pid}/io",
    "rchar: 0\nwchar: {by_calls}\nread_bytes: 0\nwrite_bytes: {to_storage}\n",
  )
}

pub fn set_read(pid: Int, by_calls: Int, from_storage: Int = 0) {
  io.save("/proc/{pid}/io", reads(by_calls, from_storage))
}

// Sets the part of a process's reads that its first thread made.
pub fn set_own_reads(pid: Int, by_calls: Int, from_storage: Int = 0) {
  io.save("/proc/{pid}/task/{pid}/io", reads(by_calls, from_storage))
}

fn reads(by_calls: Int, from_storage: Int) -> Text {
  "rchar: {by_calls}\nwchar: 0\nread_bytes: {from_storage}\nwrite_bytes: 0\n"
}

pub fn open_file(pid: Int, descriptor: Int, name: Str, is_writable: Bool, mount: Int = 32) {
  io.save(
    "/proc/{pid}/fdinfo/{descriptor}",
    "flags:\t010000{if is_writable { 1 } else { 0 }}\nmnt_id:\t{mount}\n",
  )
  file_details.make_symlink(system.any_path("/here/{name}"), "/proc/{pid}/fd/{descriptor}")
}

pub fn close_file(pid: Int, descriptor: Int) { io.remove("/proc/{pid}/fd/{descriptor}") }
