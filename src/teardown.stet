// Kills a renderer's processes so that none of them gets to run a handler or clean up.
//
// They're all stopped first, so that none sees another die, and parents before children, so that
// none handles SIGCHLD. But Linux sends a stopped process SIGHUP and SIGCONT when a death orphans
// its process group or hangs up its terminal, so each has to be killed before any such death.
import tasks
import ./proc_files { Status }
import ./processes { ProcessId, Processes }

// How long to wait for them all to stop. One that wrapup may not signal never does.
const time_to_freeze = 1s

// Kills everything below `tracker`. `known` has the processes from the last look, parents first.
// This misses any that /proc doesn't show, so the caller still has to kill the whole tree.
pub fn stop_and_kill(tracker: Int?, known: [ProcessId]) {
  for process in known { stop(process) }
  root = tracker else return
  for group in kill_order(freeze(root, known)) { _ = ProcessControl.signal_group(group, :kill) }
}

data Family {
  members: Processes = Map(),    // those that are alive, parents first
  own_groups: Set<Int> = Set(),  // their process groups, except any that a stranger is in
}

// Unlike a survey, this needs no right to inspect them.
fn Family.of(tracker: Int) -> Family {
  everyone = processes.all_visible()
  var members = processes.descendants(tracker, everyone), shared = Set<Int>()
  for process, status in everyone {
    if not members.has(process) { shared.add(status.group) }
  }

  members.retain((_, status) => not status.is_dead)
  groups = members.map((_, status) => status.group)

  // Group 1 is init's, and /proc gives 0 for one that's outside its namespace.
  own_groups = Set.of(groups.filter(group => group > 1 and not shared.has(group)))
  Family { members, own_groups }
}

// Stops the processes that are newer than `known`, and returns them all.
fn freeze(tracker: Int, known: [ProcessId]) -> Family {
  var family = Family {}, stopped = Set.of(known), stopped_groups = Set<Int>()
  deadline = Clock.monotonic() + time_to_freeze
  loop {
    is_frozen = {
      family = Family.of(tracker)
      family.own_groups.all(group => stopped_groups.has(group))
        and family.members.all(
          (process, status) => stopped.has(process) and is_still(process, status)
        )
    } catch _ {
      false
    }

    if is_frozen { return family }
    for process, _ in family.members {
      stop(process)
      stopped.add(process)
    }

    // A signal to a group also reaches a child that's just being forked.
    for group in family.own_groups { _ = ProcessControl.signal_group(group, :stop) }
    stopped_groups.add_all(family.own_groups)
    if Clock.monotonic() >= deadline or tasks.sleep(1ms) is not :woke { return family }
  }
}

// One that's running hasn't yet taken its signal, so its other threads can still be woken. Under a
// debugger, each SIGSTOP only stops one thread.
fn is_still(process: ProcessId, status: Status) -> Bool {
  if not status.is_trapped { return not status.is_running }
  processes.thread_statuses(process.pid).all(thread => thread.is_trapped or thread.is_exiting)
}

// This fails for one that has gone, or that couldn't be killed either.
fn stop(process: ProcessId) {
  _ = ProcessControl.signal_exact(process.pid, process.start_time, :stop)
}

// Returns the process groups to kill, in order. One signal kills all of a group at once.
//
// - A session that has a terminal comes before whoever holds the other end, which is taken to be in
//   an older session, or one that has no terminal. Its leader's group comes last.
// - In a session, a group comes before those of its members' parents.
fn kill_order(family: Family) -> List<Int> {
  by_pid = Map.of_pairs(family.members.map((process, status) => (process.pid, status)))
  var below = Map<Int, List<Int>>()
  for _, child in by_pid {
    if by_pid.get(child.parent) is some(parent) and parent.session == child.session {
      below.get_or_insert(parent.group, []).push(child.group)
    }
  }

  last_to_first = by_pid.values().sorted_by(status => {
    opened = if by_pid.get(status.session) is some(leader) and leader.has_terminal {
      (leader.start_time, status.session)
    } else {
      (0, 0)
    }

    (opened, status.group != status.session)
  })

  var order = List<Int>(), left = family.own_groups
  for status in reverse last_to_first { add_group(status.group, below, edit left, edit order) }
  order
}

fn add_group(group: Int, below: Map<Int, List<Int>>, edit left: Set<Int>, edit order: List<Int>) {
  if not left.swap_remove(group) { return }
  for lower in below.get(group) else [] { add_group(lower, below, edit left, edit order) }
  order.push(group)
}
