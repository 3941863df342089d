// Finds out from /proc which processes make up the renderer, and what they're doing.
import file_details
import io
import system { FileTime }
import unix
import ./proc_files { Counters, Mount, Status, TcpEntry }

// Process ids are reused, but not with the same start time.
pub data ProcessId { pid: Int, start_time: Int }

// The files that some processes can write to. For a mapping only the inode is kept, because btrfs
// and overlayfs show another device there than they do to stat.
pub type OpenFiles { by_descriptor: Set<(Int, Int)> = Set(), by_mapping: Set<Int> = Set() }

pub fn OpenFiles.empty() -> OpenFiles { OpenFiles {} }

pub fn OpenFiles.has(self, device: Int, inode: Int) -> Bool {
  @by_descriptor.has((device, inode)) or @by_mapping.has(inode)
}

// A file in tmpfs, or from memfd_create. `bytes` leaves out its holes, and `offset` is the furthest
// of the descriptors that can write to it.
pub data MemoryFile { bytes: Int, offset: Int, modified: FileTime }

// A process whose work counts as the renderer's. It has no counters if they can't be read.
pub data Member { status: Status, counters: Counters? }

// A renderer's processes at one moment.
pub type Survey {
  // If not, `open_files` and `memory_files` leave out all that are on a mount.
  pub readonly examines_files: Bool = true,
  pub readonly open_files: OpenFiles = OpenFiles {},
  pub readonly memory_files: Map<(Int, Int), MemoryFile> = Map(),  // by device and inode
  pub readonly sockets: Set<Int> = Set(),  // the inodes of those that they hold, of any kind
  // One thread in each of their network namespaces. A kernel that has none has just one network.
  networks: Map<Int?, Int> = Map(),
  mounts: Map<Int, Mount> = Map(),
  mount_namespaces: Set<Int?> = Set(),  // those whose mounts have been read
  living: List<ProcessId> = [],
  pub readonly is_stopped: Bool = false,  // whether a signal has stopped any of them
  // These include the zombies' and the tracker's, which hold what finished helpers did.
  statuses: Map<Int, Status> = Map(),
  pub readonly counters: Map<ProcessId, Counters> = Map(),
  // This changes when an orphan ends, if the tracker's counters can't be read.
  pub readonly uncounted_orphans: Int = 0,
}

pub fn Survey.empty() -> Survey { Survey {} }

pub fn Survey.of(first: Int, examines_files: Bool = true) -> Survey {
  tracker = tracker_of(first)
  var survey = Survey { examines_files }
  for (pid, found) in descendants(tracker, all_visible()) {
    process = ProcessId { pid, start_time: found.start_time }
    survey.statuses[pid] = found
    if found.is_dead {
      // Only root may read a zombie's counters. Its parent gets them when it waits for it.
      survey.counters[process] = counters_of(pid) catch _ { continue }
    } else {
      survey.living.push(process)

      // A process that exits or execs as it's read gives errors, which a second try doesn't.
      survey.add(process) catch _ { survey.add(process) }
    }
  }

  survey.add_tracker(tracker)
  survey
}

pub fn Survey.processes(self) -> [ProcessId] { @living }

pub fn Survey.members(self) -> Map<Int, Member> {
  Map.of_pairs(@statuses.map((pid, found) => {
    process = ProcessId { pid, start_time: found.start_time }
    (pid, Member { status: found, counters: @counters.get(process) })
  }))
}

// Reads every program's TCP connections, in the networks that these processes are in.
pub fn Survey.read_tcp_tables(self) -> List<TcpEntry> {
  var entries = List<TcpEntry>()
  for _, thread in @networks {
    for name in ["tcp", "tcp6"] {
      path: Path = "/proc/{thread}/net/{name}"

      // It's missing if the machine has no IPv6, or the thread has just exited.
      found = parsed(path, proc_files.parse_tcp_table) catch io.Error { reason: :missing, .. } {
        continue
      }

      entries.append(found)
    }
  }

  entries
}

// A renderer's living processes, parents first. Finding them needs no right to inspect them.
pub data Family {
  members: Map<ProcessId, Status> = Map(),
  own_groups: Set<Int> = Set(),  // their process groups, except any that a stranger is in
}

pub fn Family.of(tracker: Int) -> Family {
  everyone = all_visible()
  ours = Map.of_pairs(descendants(tracker, everyone))
  shared = Set.of(everyone.filter(((pid, _)) => not ours.has(pid)).map(((_, other)) => other.group))
  var family = Family {}
  for pid, found in ours {
    if found.is_dead { continue }
    family.members[ProcessId { pid, start_time: found.start_time }] = found

    // Group 1 is init's, and /proc gives 0 for one that's outside its namespace.
    if found.group > 1 and not shared.has(found.group) { family.own_groups.add(found.group) }
  }

  family
}

// Returns none if there's no such process or thread.
pub fn status(pid: Int) -> Status? {
  parsed("/proc/{pid}/stat", proc_files.parse_status) catch e {
    if io.exists("/proc/{pid}") { fail e }
    return none
  }
}

pub fn is_gone(process: ProcessId) -> Bool {
  claim if succeeds {
    last status(process.pid) returned found
      and result
        == (found is none or found?.is_dead == true or found?.start_time != process.start_time)
  }

  now = status(process.pid) else return true
  now.is_dead or now.start_time != process.start_time
}

// With the mount option hidepid, some processes are listed but can't be read.
fn visible_status(pid: Int) -> Status? {
  status(pid) catch io.Error { reason: :denied, .. } { none }
}

fn all_visible() -> List<(Int, Status)> {
  numbers_in("/proc").filter_map(pid => (pid, try visible_status(pid)))
}

// The renderer is everything below the parent of `first`. That parent is the runtime's tracker,
// which adopts the renderer's orphans and has no other children.
pub fn tracker_of(first: Int) -> Int {
  status(first)?.parent else fail io.Error { path: "/proc/{first}", reason: :missing }
}

// Lists each process after its parent.
fn descendants(root: Int, everyone: [(Int, Status)]) -> List<(Int, Status)> {
  var children = everyone.group_by(((_, child)) => child.parent)
  var found = List<(Int, Status)>(), parents: List<Int> = [root]
  while parents.pop() is some(parent) {
    for (pid, child) in children.swap_remove(parent) else [] {
      parents.push(pid)
      found.push((pid, child))
    }
  }

  found
}

// An orphan's counters pass to the tracker when it ends. Only root may read the tracker's, but
// anyone can see that it has waited for a process.
fn Survey.add_tracker(edit self, pid: Int) {
  tracker = visible_status(pid) else return
  @statuses[pid] = Status { ..tracker, own_ticks: 0 }
  counters = tracker_counters(pid) catch io.Error { reason: :denied, .. } {
    @uncounted_orphans = tracker.child_faults
    return
  }

  @counters[ProcessId { pid, start_time: tracker.start_time }] = counters
}

// Leaves out the tracker's own reads, since it polls /proc once the first process has exited. The
// two files only agree if it read nothing between them.
fn tracker_counters(pid: Int) -> Counters {
  own_file: Path = "/proc/{pid}/task/{pid}/io"
  loop {
    total = counters_of(pid)
    own = parsed(own_file, proc_files.parse_counters)
    if counters_of(pid) != total { continue }
    return Counters {
      ..total,
      read_by_calls: Size.of(total.read_by_calls - own.read_by_calls)
        else fail io.error(own_file, :invalid),
      read_from_storage: Size.of(total.read_from_storage - own.read_from_storage)
        else fail io.error(own_file, :invalid),
    }
  }
}

fn Survey.add(edit self, process: ProcessId) {
  // One that's exiting has let go of its files, but isn't gone until the kernel has finished with
  // it.
  (thread, its_status) = running_thread(process.pid) else return
  if its_status.is_stopped { @is_stopped = true }
  @add_mounts(thread)
  for descriptor in numbers_in("/proc/{thread}/fd") { @add_unless_closed(thread, descriptor) }

  if @examines_files {
    mapped = parsed("/proc/{thread}/maps", proc_files.parse_writable_mappings)
    @open_files.by_mapping.extend(mapped)
  }

  network = namespace_of(thread, "net")
  if not @networks.has(network) { @networks[network] = thread }

  // This comes last, so that it fails if the thread went away while the rest was being read.
  @counters[process] = counters_of(thread)
}

fn Survey.add_mounts(edit self, thread: Int) {
  namespace = namespace_of(thread, "mnt")
  if @mount_namespaces.has(namespace) { return }
  for mount in parsed("/proc/{thread}/mountinfo", proc_files.parse_mounts) {
    @mounts[mount.id] = mount
  }

  @mount_namespaces.add(namespace)
}

fn namespace_of(thread: Int, kind: Str) -> Int? {
  link: Path = "/proc/{thread}/ns/{kind}"
  file_details.metadata(link.any_links(), true)?.inode
}

fn counters_of(pid: Int) -> Counters { parsed("/proc/{pid}/io", proc_files.parse_counters) }

pub fn thread_statuses(pid: Int) -> List<Status> {
  numbers_in("/proc/{pid}/task").filter_map(thread => status(thread))
}

// Once the first thread has exited, a process's files and state only show under one of the others.
// The oldest is the least likely to exit as it's read.
fn running_thread(pid: Int) -> (Int, Status)? {
  if status(pid) is some(first) and not first.is_exiting { return (pid, first) }
  threads = numbers_in("/proc/{pid}/task") catch io.Error { reason: :missing, .. } { return none }
  threads
    .filter_map(thread => (thread, try status(thread)))
    .filter(((_, found)) => not found.is_exiting)
    .min_by(((_, found)) => found.start_time)
}

// Following a descriptor's link takes several steps, and is denied if it's closed between them. One
// that keeps being opened again can do that many times running, but a real denial lasts.
const tries_for_descriptor = 30

fn Survey.add_unless_closed(edit self, thread: Int, descriptor: Int) {
  for tries in 1..=tries_for_descriptor {
    @add_descriptor(thread, descriptor) catch e {
      if e.reason is :denied and tries < tries_for_descriptor { continue }
      if e.reason is not :missing { fail e }
    }

    return
  }
}

fn Survey.add_descriptor(edit self, thread: Int, descriptor: Int) {
  info = parsed("/proc/{thread}/fdinfo/{descriptor}", proc_files.parse_descriptor)

  // Examining an open file can reach a file server. Sockets and memfds aren't on a listed mount.
  mount = if info.mount is some(id) { @mounts.get(id) } else { none }
  if not info.is_writable or (mount is not none and not @examines_files) { return }
  link: Path = "/proc/{thread}/fd/{descriptor}"
  file = file_details.metadata(link.any_links(), true) else return
  @open_files.by_descriptor.add((file.device, file.inode))
  if file.kind is :socket { @sockets.add(file.inode) }

  // Linux refuses a splice to a descriptor that appends, and other programs may share such a log.
  if file.kind is :file and mount?.is_in_memory != false and not info.appends {
    @add_memory_file(file, info.offset else 0)
  }
}

fn Survey.add_memory_file(edit self, file: unix.Metadata, offset: Int) {
  id = (file.device, file.inode)
  @memory_files[id] = MemoryFile {
    bytes: min(file.size, file.blocks * 512),
    offset: max(offset, @memory_files.get(id)?.offset else 0),
    modified: file.modified,
  }
}

fn numbers_in(folder: Path) -> List<Int> { io.list_names(folder).filter_map(name => name.to_int()) }

fn parsed<T: Owned>(path: Path, parse: fn([u8]) -> T?) -> T {
  parse(io.read(path)) else fail io.error(path, :invalid)
}
