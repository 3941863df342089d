// Counts what the renderer's processes send over TCP, which the counters in /proc leave out.
import ./processes { Survey }
import ./ss

pub type Uploads {
  connections: Map<Int, Connection> = Map(),        // by the socket's inode
  pub readonly ss_problem: ss.Unavailable? = none,  // the first, if there has been one
}

// The latest that's known of a connection's send queue, and of all that the other end has taken.
data Connection { queued: Size = 0, delivered: Size = 0 }

pub fn Uploads.new() -> Uploads { Uploads {} }

// Returns the bytes sent since the previous call, or none if they're too many to count.
pub fn Uploads.count(edit self, survey: Survey) -> Size? {
  // A busy machine's tables can skip a connection, which mustn't then be counted from its start.
  @connections.retain((inode, _) => survey.sockets.has(inode))
  if survey.sockets.is_empty() { return 0 }
  entries = survey.read_tcp_tables().filter(entry => survey.sockets.has(entry.inode))
  if entries.is_empty() { return 0 }

  delivered = ss.delivered_bytes() catch e {
    if @ss_problem is none { @ss_problem = e }
    Map<Int, Size>()
  }

  var total: i128 = 0
  for entry in entries {
    edit connection = @connections.get_or_insert(entry.inode, Connection {})
    total += connection.advance(entry.queued, delivered.get(entry.inode))
  }

  Size.of(total)
}

// Returns the bytes sent since the previous look. `delivered` is the kernel's count, if it gave
// one.
fn Connection.advance(edit self, queued: Size, delivered: Size?) -> Size {
  was_queued = replace(edit @queued, queued)
  if delivered is some(now) { return max(now - replace(edit @delivered, now), 0) }

  // A queue that shrank is moving, and may have been emptied and refilled meanwhile.
  if queued < was_queued { was_queued } else { queued - was_queued }
}
