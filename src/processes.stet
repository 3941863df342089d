// Finds out from /proc which processes make up the renderer, and whether they're still alive.
import io
import ./proc_files { Status, numbers_in, parsed }

// Process ids are reused, but not with the same start time.
pub data ProcessId { pid: Int, start_time: Int }

pub type Processes = Map<ProcessId, Status>

// Returns none if there's no such process or thread.
pub fn status(pid: Int) -> Status? {
  parsed("/proc/{pid}/stat", proc_files.parse_status) catch e {
    if io.exists("/proc/{pid}") { fail e }
    return none
  }
}

pub fn is_gone(process: ProcessId) -> Bool {
  claim if succeeds {
    last status(process.pid) returned found
      and result
        == (found is none or found?.is_dead == true or found?.start_time != process.start_time)
  }

  now = status(process.pid) else return true
  now.is_dead or now.start_time != process.start_time
}

// With the mount option hidepid, some processes are listed but can't be read.
pub fn visible_status(pid: Int) -> Status? {
  status(pid) catch io.Error { reason: :denied, .. } { none }
}

pub fn all_visible() -> Processes {
  var everyone = Map<ProcessId, Status>()
  for pid in numbers_in("/proc") {
    found = visible_status(pid) else continue
    everyone[ProcessId { pid, start_time: found.start_time }] = found
  }

  everyone
}

// The renderer is everything below the parent of `first`. That parent is the runtime's tracker,
// which adopts the renderer's orphans and has no other children.
pub fn tracker_of(first: Int) -> Int {
  status(first)?.parent else fail io.Error { path: "/proc/{first}", reason: :missing }
}

// Lists each process after its parent.
pub fn descendants(root: Int, everyone: Processes) -> Processes {
  var children = everyone.entry_list().group_by(child => child.value.parent)
  var found = Map<ProcessId, Status>(), parents: List<Int> = [root]
  while parents.pop() is some(parent) {
    for child in children.swap_remove(parent) else [] {
      parents.push(child.key.pid)
      found[child.key] = child.value
    }
  }

  found
}

pub fn thread_statuses(pid: Int) -> List<Status> {
  numbers_in("/proc/{pid}/task").filter_map(thread => status(thread))
}

// Once the first thread has exited, a process's files and state only show under one of the others.
// The oldest is the least likely to exit as it's read.
pub fn running_thread(pid: Int) -> (Int, Status)? {
  if status(pid) is some(first) and not first.is_exiting { return (pid, first) }
  threads = numbers_in("/proc/{pid}/task") catch io.Error { reason: :missing, .. } { return none }
  threads
    .filter_map(thread => (thread, try status(thread)))
    .filter(((_, found)) => not found.is_exiting)
    .min_by(((_, found)) => found.start_time)
}
