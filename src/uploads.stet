// Counts what the renderer's processes send over TCP, which the counters in /proc mostly leave out.
import io
import ./proc_files { TcpEntry, parsed }
import ./ss { Unavailable }
import ./survey { Survey }

pub type Uploads {
  connections: Map<Int, Connection> = Map(),     // by the inode that each socket has, or had
  pub readonly ss_problem: Unavailable? = none,  // the first, if there has been one
}

// The latest that's known of a connection's send queue, and of all that the other end has taken.
data Connection { ends: List<u8>, queued: Size = 0, delivered: Size = 0, looks_missed: Int = 0 }

// A busy machine's tables can skip a connection, so one that's been closed is only forgotten after
// this many looks in a row without it.
const looks_to_forget = 4

pub fn Uploads.new() -> Uploads { Uploads {} }

// Returns the bytes sent since the previous call, or none if they're too many to count.
pub fn Uploads.count(edit self, survey: Survey) -> Size? {
  held = survey.open_files.sockets
  if held.is_empty() and @connections.is_empty() { return 0 }
  entries = read_tcp_tables(survey)
  Size.of(@count_open(entries, held) + @count_closed(entries, held))
}

// Reads every program's TCP connections, in the networks that the renderer's processes are in.
fn read_tcp_tables(survey: Survey) -> List<TcpEntry> {
  var entries = List<TcpEntry>()
  for _, thread in survey.networks {
    for name in ["tcp", "tcp6"] {
      path: Path = "/proc/{thread}/net/{name}"

      // It's missing if the machine has no IPv6, or the thread has just exited.
      found = parsed(path, proc_files.parse_tcp_table) catch io.Error { reason: :missing, .. } {
        continue
      }

      entries.append(found)
    }
  }

  entries
}

fn Uploads.count_open(edit self, entries: [TcpEntry], held: Set<Int>) -> i128 {
  ours = entries.filter(entry => held.has(entry.inode))
  if ours.is_empty() { return 0 }
  delivered = ss.delivered_bytes() catch e {
    if @ss_problem is none { @ss_problem = e }
    Map<Int, Size>()
  }

  var total: i128 = 0
  for entry in ours {
    edit connection = @connections.get_or_insert(entry.inode, Connection { ends: entry.ends })
    total += connection.advance(entry.queued, delivered.get(entry.inode))
  }

  total
}

// The kernel goes on sending what was queued when a socket was closed, which can be megabytes.
// With SO_LINGER the renderer waits for that, though it no longer holds the socket.
fn Uploads.count_closed(edit self, entries: [TcpEntry], held: Set<Int>) -> i128 {
  closed = Map.of(entries.filter(entry => entry.is_shut_down), entry => (entry.ends, entry.queued))
  var total: i128 = 0
  for inode, edit connection in @connections {
    if held.has(inode) {
      connection.looks_missed = 0
    } else if closed.get(connection.ends) is some(left) {
      connection.looks_missed = 0
      total += max(replace(edit connection.queued, left) - left, 0)
    } else {
      connection.looks_missed += 1
    }
  }

  @connections.retain((_, connection) => connection.looks_missed < looks_to_forget)
  total
}

// Returns the bytes sent since the previous look. `delivered` is the kernel's count, if it gave
// one.
fn Connection.advance(edit self, queued: Size, delivered: Size?) -> Size {
  // With a count, just what the other end has taken since is sent, whatever the queue does.
  claim if delivered is some(now) { result == max(now - old @delivered, 0) and @delivered == now }

  // Without one, a connection is sending exactly when its queue moves, and by no less than that.
  claim if delivered is none {
    (result > 0) == (queued != old @queued)
      and result >= max(queued - old @queued, old @queued - queued)
      and @delivered == old @delivered
  }

  claim @queued == queued

  was_queued = replace(edit @queued, queued)
  if delivered is some(now) { return max(now - replace(edit @delivered, now), 0) }

  // A queue that shrank is moving, and may have been emptied and refilled meanwhile.
  if queued < was_queued { was_queued } else { queued - was_queued }
}
