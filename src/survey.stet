// Inspects the renderer's processes at one moment, for their counters and what they have open.
import io
import ./open_files { OpenFiles }
import ./proc_files { Counters, Status, namespace_of, parsed }
import ./processes { ProcessId, Processes }

pub type Survey {
  // These include the zombies and the tracker, which hold the totals of helpers that have finished.
  pub readonly members: Processes = Map(),
  tracker: ProcessId? = none,
  pub readonly is_stopped: Bool = false,  // whether a signal has stopped any of them
  pub readonly counters: Map<ProcessId, Counters> = Map(),  // those that can be read
  // This changes when an orphan ends, if the tracker's counters can't be read.
  pub readonly uncounted_orphans: Int = 0,
  // If not, `open_files` leaves out all that are on a mount.
  pub readonly examines_files: Bool = true,
  pub readonly open_files: OpenFiles = OpenFiles.empty(),
  // One thread in each of their network namespaces. A kernel that has none has just one network.
  pub readonly networks: Map<Int?, Int> = Map(),
}

pub fn Survey.empty() -> Survey { Survey {} }

pub fn Survey.of(first: Int, examines_files: Bool = true) -> Survey {
  tracker = processes.tracker_of(first)
  var survey = Survey { examines_files }
  for process, status in processes.descendants(tracker, processes.all_visible()) {
    survey.members[process] = status
    if status.is_dead {
      // Only root may read a zombie's counters. Its parent gets them when it waits for it.
      survey.counters[process] = counters_of(process.pid) catch _ { continue }
    } else {
      // A process that exits or execs as it's read gives errors, which a second try doesn't.
      survey.inspect(process) catch _ { survey.inspect(process) }
    }
  }

  survey.add_tracker(tracker)
  survey
}

// Returns the renderer's processes that were alive, parents first.
pub fn Survey.living(self) -> List<ProcessId> {
  @members.filter_map((process, status) => {
    if status.is_dead or @tracker == process { none } else { process }
  })
}

fn Survey.inspect(edit self, process: ProcessId) {
  // One that's exiting has let go of its files, but isn't gone until the kernel has finished with
  // it.
  (thread, its_status) = processes.running_thread(process.pid) else return
  if its_status.is_stopped { @is_stopped = true }
  @open_files.add_those_of(thread, @examines_files)
  network = namespace_of(thread, "net")
  if not @networks.has(network) { @networks[network] = thread }

  // This comes last, so that it fails if the thread went away while the rest was being read.
  @counters[process] = counters_of(thread)
}

fn counters_of(pid: Int) -> Counters { parsed("/proc/{pid}/io", proc_files.parse_counters) }

// An orphan's counters pass to the tracker when it ends. Only root may read the tracker's, but
// anyone can see that it has waited for a process.
fn Survey.add_tracker(edit self, pid: Int) {
  status = processes.visible_status(pid) else return
  tracker = ProcessId { pid, start_time: status.start_time }
  @tracker = tracker
  @members[tracker] = Status { ..status, own_ticks: 0 }
  counters = tracker_counters(pid) catch io.Error { reason: :denied, .. } {
    @uncounted_orphans = status.child_faults
    return
  }

  @counters[tracker] = counters
}

// Leaves out the tracker's own reads, since it polls /proc once the first process has exited. The
// two files only agree if it read nothing between them.
fn tracker_counters(pid: Int) -> Counters {
  own_file: Path = "/proc/{pid}/task/{pid}/io"
  loop {
    total = counters_of(pid)
    own = parsed(own_file, proc_files.parse_counters)
    if counters_of(pid) != total { continue }
    return Counters {
      ..total,
      read_by_calls: Size.of(total.read_by_calls - own.read_by_calls)
        else fail io.error(own_file, :invalid),
      read_from_storage: Size.of(total.read_from_storage - own.read_from_storage)
        else fail io.error(own_file, :invalid),
    }
  }
}
