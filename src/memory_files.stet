// Counts what goes into the files in memory that the renderer holds open. A process's counters in
// /proc leave out a `splice`, and it never reaches a disk, so only the file itself shows it.
import ./processes { MemoryFile, Survey }

pub type MemoryFiles {
  latest: Map<(Int, Int), MemoryFile> = Map(),  // from the last survey that examined files
  written_since: Int = 0,
}

pub fn MemoryFiles.new() -> MemoryFiles { MemoryFiles {} }

// `written` is the bytes since the previous call that the counters show, and that may have gone to
// these files. Returns those that the files have gained besides, or none if they're too many.
pub fn MemoryFiles.count(edit self, survey: Survey, written: Size) -> Size? {
  @written_since += written
  if not survey.examines_files { return 0 }
  earlier = replace(edit @latest, survey.memory_files)
  counted = replace(edit @written_since, 0)
  var total: i128 = 0
  for id, now in @latest {
    // What a file held when it was first seen may be anyone's, and of any age.
    was = earlier.get(id) else continue
    total += gain(was, now, may_have_sought: counted > 0)
  }

  Size.of(max(total - counted, 0))
}

// Overwriting a file only moves its offset. But so does a read, which leaves the modified time
// alone, and a seek before a `write`.
fn gain(was: MemoryFile, now: MemoryFile, may_have_sought: Bool) -> Int {
  claim result >= now.bytes - was.bytes and result >= 0
  claim if now.bytes <= was.bytes and (now.modified == was.modified or may_have_sought) {
    result == 0
  }

  growth = max(now.bytes - was.bytes, 0)
  if now.modified == was.modified or may_have_sought { return growth }
  max(growth, now.offset - was.offset)
}
