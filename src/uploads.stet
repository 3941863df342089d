// Counts what the renderer's processes send over TCP, which the counters in /proc leave out.
import ./processes { Survey }
import ./ss

// What each socket had delivered when it was last listed, by its inode.
pub type Uploads { delivered: Map<Int, Size> = Map() }

pub fn Uploads.new() -> Uploads { Uploads {} }

// Returns the bytes sent since the previous call, or none if they're too many to count.
pub fn Uploads.count(edit self, survey: Survey) -> Size? {
  @delivered.retain((inode, _) => survey.sockets.has(inode))
  if survey.sockets.is_empty() { return 0 }

  var total: i128 = 0
  for inode, now in ss.delivered_bytes() {
    if not survey.sockets.has(inode) { continue }
    total += max(now - (@delivered.get(inode) else 0), 0)
    @delivered[inode] = now
  }

  Size.of(total)
}
