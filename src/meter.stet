// Measures the processor time that the renderer's processes use, and the bytes that they read.
//
// When a process is waited for, Linux adds its totals to those of the one that waits. The meter
// leaves out the part of them that it has already counted.
import ./proc_files { Counters, Status }
import ./processes { ProcessId, Processes }
import ./survey { Survey }

pub data Usage { cpu: Duration, bytes_read: Size }

// Linux gives times in hundredths of a second, however fast the kernel's own clock ticks.
const tick = 10ms

// `known` has the latest totals of each process, by its id.
pub type Meter { known: Map<Int, Reading> = Map() }

data Reading { process: ProcessId, parent: Int, own_ticks: Size = 0, totals: Totals = Totals {} }

// The counts that grow when a process waits for another.
data Totals { child_ticks: Size = 0, read_by_calls: Size = 0, read_from_storage: Size = 0 }

pub fn Meter.new() -> Meter { Meter {} }

// Returns what was used since the previous call, or none if that's too much to count.
pub fn Meter.advance(edit self, survey: Survey) -> Usage? {
  earlier = replace(edit @known, Map())
  inherited = inheritances(earlier, survey.members)
  var ticks: i128 = 0, bytes: i128 = 0
  for process, status in survey.members {
    before = if earlier.get(process.pid) is some(reading) and reading.process == process {
      reading
    } else {
      Reading { process, parent: status.parent }
    }

    now = before.updated(status, survey.counters.get(process))
    counted = inherited.get(process.pid) else Totals {}
    ticks += max(now.own_ticks - before.own_ticks, 0)
    ticks += growth(before.totals.child_ticks, now.totals.child_ticks, counted.child_ticks)
    bytes += max(
      growth(before.totals.read_by_calls, now.totals.read_by_calls, counted.read_by_calls),
      growth(
        before.totals.read_from_storage, now.totals.read_from_storage, counted.read_from_storage,
      ),
    )

    @known[process.pid] = now
  }

  Usage { cpu: tick * (try Size.of(ticks)), bytes_read: try Size.of(bytes) }
}

// A process whose counters can no longer be read keeps the ones that it had.
fn Reading.updated(self, status: Status, latest: Counters?) -> Reading {
  counters = latest else Counters {
    read_by_calls: @totals.read_by_calls,
    read_from_storage: @totals.read_from_storage,
  }

  Reading {
    process: @process,
    parent: status.parent,
    own_ticks: status.own_ticks,
    totals: Totals {
      child_ticks: status.child_ticks,
      read_by_calls: counters.read_by_calls,
      read_from_storage: counters.read_from_storage,
    },
  }
}

// Returns the part of a total's growth that's new. `counted` is what had been counted of the
// processes that have just gone. If the total grew by less, it didn't get theirs, as happens to a
// parent that ignores SIGCHLD.
fn growth(before: Size, now: Size, counted: Size) -> Size {
  claim if now >= before + counted { before + counted + result == now }
  claim if before <= now < before + counted { before + result == now }

  grown = max(now - before, 0)
  if grown >= counted { grown - counted } else { grown }
}

// Adds up the totals of the processes that have gone, under the nearest ancestor that's left.
fn inheritances(earlier: Map<Int, Reading>, members: Processes) -> Map<Int, Totals> {
  var gone = earlier, by_heir = Map<Int, Totals>()
  gone.retain((_, reading) => not members.has(reading.process))
  for _, reading in gone {
    var heir = reading.parent
    while gone.get(heir) is some(ancestor) { heir = ancestor.parent }
    edit totals = by_heir.get_or_insert(heir, Totals {})
    totals.child_ticks += reading.own_ticks + reading.totals.child_ticks
    totals.read_by_calls += reading.totals.read_by_calls
    totals.read_from_storage += reading.totals.read_from_storage
  }

  by_heir
}
