// Counts what goes into the files in memory that the renderer holds open. A process's counters in
// /proc leave out a `splice`, and it never reaches a disk, so only the file itself shows it.
import ./open_files { MemoryFile }
import ./survey { Survey }

pub type MemoryFiles { latest: Map<(Int, Int), MemoryFile> = Map() }

pub fn MemoryFiles.new() -> MemoryFiles { MemoryFiles {} }

// Returns the bytes that they have gained since the previous call, or none if they're too many. The
// renderer `may_have_sought` if it has made a `write` meanwhile that could have gone to them.
pub fn MemoryFiles.count(edit self, survey: Survey, may_have_sought: Bool) -> Size? {
  earlier = replace(edit @latest, survey.open_files.in_memory)
  var total: i128 = 0
  for id, now in @latest {
    // What a file held when it was first seen may be anyone's, and of any age.
    was = earlier.get(id) else continue
    total += gain(was, now, may_have_sought)
  }

  Size.of(total)
}

// Overwriting a file only moves its offset. But so does a read, which leaves the modified time
// alone, and a seek before a `write`.
fn gain(was: MemoryFile, now: MemoryFile, may_have_sought: Bool) -> Int {
  claim result >= now.bytes - was.bytes and result >= 0
  claim if now.bytes <= was.bytes and (now.modified == was.modified or may_have_sought) {
    result == 0
  }

  growth = max(now.bytes - was.bytes, 0)
  if now.modified == was.modified or may_have_sought { return growth }
  max(growth, now.offset - was.offset)
}
