// Finds out from /proc which processes make up the renderer, and what they're writing.
import file_details
import io
import ./proc_files { Counters, Status }

// Process ids are reused, but not with the same start time.
pub data ProcessId { pid: Int, start_time: Int }

// The files that some processes can write to. For a mapping only the inode is kept, because btrfs
// and overlayfs show another device there than they do to stat.
pub type OpenFiles { by_descriptor: Set<(Int, Int)> = Set(), by_mapping: Set<Int> = Set() }

pub fn OpenFiles.empty() -> OpenFiles { OpenFiles {} }

pub fn OpenFiles.has(self, device: Int, inode: Int) -> Bool {
  @by_descriptor.has((device, inode)) or @by_mapping.has(inode)
}

// The living processes of a renderer at one moment. One that's exiting has no counters.
pub type Survey {
  pub readonly open_files: OpenFiles = OpenFiles {},
  counters: Map<ProcessId, Counters?> = Map(),
}

pub fn Survey.empty() -> Survey { Survey {} }

// Surveys everything below the parent of `first`. That parent is the runtime's tracker, which
// adopts the renderer's orphans and has no other children.
pub fn Survey.of(first: Int) -> Survey {
  root = status(first) else fail io.Error { path: "/proc/{first}", reason: :missing }
  var survey = Survey {}
  for process in living_descendants(root.parent) {
    // A process that exits or execs as it's read gives errors, which a second try doesn't.
    survey.add(process) catch _ { survey.add(process) }
  }

  survey
}

pub fn Survey.processes(self) -> List<ProcessId> { @counters.keys() }

// Returns how many bytes were written between the two surveys, or none if that makes no sense. What
// a process wrote counts a second time when its parent waits for it, which errs on the side of
// leaving the renderer alone.
pub fn Survey.written_since(self, earlier: Survey) -> Size? {
  var total: i128 = 0
  for process, counters in @counters {
    now = counters else continue
    before = if earlier.counters.get(process) is some(some(known)) { known } else { Counters {} }
    total += max(now.by_calls - before.by_calls, now.to_storage - before.to_storage)
  }

  Size.of(total)
}

// Returns none if there's no such process or thread.
pub fn status(pid: Int) -> Status? {
  parsed("/proc/{pid}/stat", proc_files.parse_status) catch e {
    if io.exists("/proc/{pid}") { fail e }
    return none
  }
}

pub fn is_gone(process: ProcessId) -> Bool {
  claim if succeeds {
    last status(process.pid) returned found
      and result
        == (found is none or found?.is_dead == true or found?.start_time != process.start_time)
  }

  now = status(process.pid) else return true
  now.is_dead or now.start_time != process.start_time
}

fn living_descendants(root: Int) -> List<ProcessId> {
  var children = Map<Int, List<(Int, Status)>>()
  for pid in numbers_in("/proc") {
    // With the mount option hidepid, other users' processes are listed but can't be read.
    found = status(pid) catch io.Error { reason: :denied, .. } { continue }
    if found is some(child) { children.get_or_insert(child.parent, []).push((pid, child)) }
  }

  var living = List<ProcessId>(), parents: List<Int> = [root]
  while parents.pop() is some(parent) {
    for (pid, child) in children.swap_remove(parent) else [] {
      parents.push(pid)
      if not child.is_dead { living.push(ProcessId { pid, start_time: child.start_time }) }
    }
  }

  living
}

fn Survey.add(edit self, process: ProcessId) {
  thread = running_thread(process.pid) else {
    // It has let go of its files, but it isn't gone until the kernel has finished with it.
    @counters[process] = none
    return
  }

  for descriptor in numbers_in("/proc/{thread}/fd") {
    // It was closed.
    @open_files.add(thread, descriptor) catch io.Error { reason: :missing, .. } {}
  }

  mapped = parsed("/proc/{thread}/maps", proc_files.parse_writable_mappings)
  @open_files.by_mapping.extend(mapped)

  // This comes last, so that it fails if the thread went away while the rest was being read.
  @counters[process] = parsed("/proc/{thread}/io", proc_files.parse_counters)
}

// Once the first thread has exited, a process's files only show under one of the others.
fn running_thread(pid: Int) -> Int? {
  threads = numbers_in("/proc/{pid}/task") catch io.Error { reason: :missing, .. } { return none }
  for thread in threads {
    if status(thread) is some(found) and not found.is_exiting { return thread }
  }

  none
}

fn OpenFiles.add(edit self, thread: Int, descriptor: Int) {
  if not parsed("/proc/{thread}/fdinfo/{descriptor}", proc_files.parse_is_writable) { return }
  link: Path = "/proc/{thread}/fd/{descriptor}"
  file = file_details.metadata(link.any_links(), true) else return
  @by_descriptor.add((file.device, file.inode))
}

fn numbers_in(folder: Path) -> List<Int> { io.list_names(folder).filter_map(name => name.to_int()) }

fn parsed<T: Owned>(path: Path, parse: fn([u8]) -> T?) -> T {
  parse(io.read(path)) else fail io.error(path, :invalid)
}
