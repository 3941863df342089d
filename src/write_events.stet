// Counts the writes to files that inotify reports. That catches one which leaves a file's size and
// times as they were, as on a disk whose clock ticks once a second.
import tasks
import unix { Watcher }

// This adds to the other evidence, so it counts nothing where the system has no watch to spare.
pub type WriteEvents { watcher: Watcher?, by_watch: Map<Int, Int> = Map(), overflows: Int = 0 }

pub fn WriteEvents.new() -> WriteEvents {
  WriteEvents { watcher: if take Watch.open() is :ok(watcher) { watcher } else { none } }
}

// Takes in the events that have arrived.
pub fn WriteEvents.collect(edit self) { _ = @collect_batch() }

// Takes in a backlog too, which would otherwise pass for later writes. The time limit is for a
// writer that never pauses.
pub fn WriteEvents.catch_up(edit self) {
  deadline = Clock.monotonic() + 100ms
  while @collect_batch() and Clock.monotonic() < deadline {}
}

// Returns whether there were any events.
fn WriteEvents.collect_batch(edit self) -> Bool {
  watcher = @watcher?.id() else return false
  :ok(changes) = tasks.limit_waits(10ms, () => Watch.read(watcher)) else return false
  for change in changes {
    if change.kind is :written { @by_watch.increment(change.id) }
    if change.kind is :events_lost { @overflows += 1 }
  }

  true
}

// Returns a number that grows whenever the file that's now at `path` may have been written. The
// first call for a file starts watching it.
pub fn WriteEvents.count(self, path: Path) -> Int {
  watcher = @watcher?.id() else return 0
  :ok(watch) = Watch.add(watcher, path) else return 0
  (@by_watch.get(watch) else 0) + @overflows
}
