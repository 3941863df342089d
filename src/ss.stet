// Asks iproute2's ss for the kernel's count of the bytes that each TCP connection has delivered.
// Linux shows that to any user, but only over netlink, which Stet can't speak.
import exec
import net
import tasks

pub data Unavailable { why: Text }

const time_limit = 10s
const piece_bytes = 65536

// Returns the counts by socket inode, for the connections in wrapup's own network namespace.
pub fn delivered_bytes() -> Map<Int, Size> {
  // Some systems keep it in a folder that's only on root's PATH.
  child = start("ss -tnie")
    else start("/usr/sbin/ss -tnie")
    else fail Unavailable { why: "ss can't be started" }

  parse(tasks.limit_waits(time_limit, () => output_of(child)))
}

fn start(command: Command) -> exec.Child? {
  :started(child) = take exec.start(command, exec.Start { output: :pipe }) else return none
  child
}

fn output_of(child: exec.Child) -> List<u8> {
  stream = Exec.stream(child, :output) else panic("its output is a pipe")
  var output = List<u8>()
  loop {
    match Net.read(stream, edit output, piece_bytes) {
      :ok(_) => {}
      :closed => break
      else => fail Unavailable { why: "ss didn't finish" }
    }
  }

  if exec.wait_for_end(child) is not :exited(0) { fail Unavailable { why: "ss failed" } }
  output
}

// A connection's line has its inode, and the indented line below it has its counters. A count of 0
// is left out, and so are all of them if the kernel doesn't give any.
fn parse(listing: [u8]) -> Map<Int, Size> {
  var counts = Map<Int, Size>(), inode: Int? = none
  for line in listing.split('\n') {
    if not line.starts_with("\t") {
      inode = number_after("ino:", line)
    } else if inode is some(socket) and number_after("bytes_acked:", line) is some(acknowledged) {
      counts[socket] = max(acknowledged - 1, 0)  // Opening a connection counts as one byte.
    }
  }

  counts
}

fn number_after(label: Str, line: [u8]) -> Size? {
  word = try line.words().first_where(word => word.starts_with(label))
  Size.of(try word[label.size..].to_int())
}
