// Reads the files in Linux's /proc, as proc(5) describes them. Each parser returns none for text
// that it doesn't understand.
import file_details
import io

pub fn numbers_in(folder: Path) -> List<Int> {
  io.list_names(folder).filter_map(name => name.to_int())
}

pub fn parsed<T: Owned>(path: Path, parse: fn([u8]) -> T?) -> T {
  parse(io.read(path)) else fail io.error(path, :invalid)
}

pub fn namespace_of(thread: Int, kind: Str) -> Int? {
  link: Path = "/proc/{thread}/ns/{kind}"
  file_details.metadata(link.any_links(), true)?.inode
}

// The parts of /proc/PID/stat that matter here.
pub data Status {
  parent: Int,
  group: Int,
  session: Int,
  has_terminal: Bool,
  start_time: Int,
  is_running: Bool,
  is_exiting: Bool,
  is_dead: Bool,
  is_stopped: Bool,   // by a signal
  is_trapped: Bool,   // stopped for a debugger
  wait_status: Int,   // 0 unless it has exited and failed
  child_faults: Int,  // the page faults of the children that it has waited for
  own_ticks: Size,    // the user and system time of all its threads
  child_ticks: Size,  // that of the children that it has waited for
}

const exiting_flag = 4  // the kernel's PF_EXITING

pub fn parse_status(text: [u8]) -> Status? {
  // The second field is a name in parentheses, which may hold anything.
  (_, some(rest)) = text.cut_last(')') else return none
  fields = rest.words().list()
  if fields.size < 50 { return none }

  // The first thread also shows as a zombie when it has exited and others are still running.
  is_zombie = fields[0] == "Z".bytes or fields[0] == "X".bytes
  threads = try fields[17].to_int()
  flags = try fields[6].to_int()
  Status {
    parent: try fields[1].to_int(),
    group: try fields[2].to_int(),
    session: try fields[3].to_int(),
    has_terminal: fields[4] != "0".bytes,
    start_time: try fields[19].to_int(),
    is_running: fields[0] == "R".bytes,
    is_exiting: is_zombie or (flags & exiting_flag) != 0,
    is_dead: is_zombie and threads <= 1,
    is_stopped: fields[0] == "T".bytes,
    is_trapped: fields[0] == "t".bytes,
    wait_status: try fields[49].to_int(),
    child_faults: try fields[8].to_int(),
    own_ticks: try sum_of(fields[11], fields[12]),
    child_ticks: try sum_of(fields[13], fields[14]),
  }
}

fn sum_of(first: [u8], second: [u8]) -> Size? {
  Size.of(try (try first.to_int()).checked_add(try second.to_int()))
}

// The counters in /proc/PID/io, which include those of the children that it has waited for.
// Only those for calls see a pipe or a file in memory, and only those for storage see a mapping.
pub data Counters {
  written_by_calls: Size = 0,
  written_to_storage: Size = 0,
  read_by_calls: Size = 0,
  read_from_storage: Size = 0,
}

pub fn parse_counters(text: [u8]) -> Counters? {
  Counters {
    written_by_calls: try Size.of(try number_after("wchar:", text, 10)),
    written_to_storage: try Size.of(try number_after("write_bytes:", text, 10)),
    read_by_calls: try Size.of(try number_after("rchar:", text, 10)),
    read_from_storage: try Size.of(try number_after("read_bytes:", text, 10)),
  }
}

// The parts of /proc/PID/fdinfo/FD that matter here. Before Linux 3.15 it has no mount.
pub data Descriptor { is_writable: Bool, appends: Bool, offset: Int?, mount: Int? }

const append_flag = 1024  // O_APPEND

pub fn parse_descriptor(text: [u8]) -> Descriptor? {
  Descriptor {
    is_writable: try parse_is_writable(text),
    appends: ((try number_after("flags:", text, 8)) & append_flag) != 0,
    offset: number_after("pos:", text, 10),
    mount: number_after("mnt_id:", text, 10),
  }
}

fn parse_is_writable(text: [u8]) -> Bool? {
  access_mode = (try number_after("flags:", text, 8)) & 3
  access_mode != 0
}

// A line of /proc/PID/mountinfo.
pub data Mount { id: Int, is_in_memory: Bool }

pub fn parse_mounts(text: [u8]) -> List<Mount>? {
  var mounts = List<Mount>()
  for line in text.split('\n') {
    if line.is_empty() { continue }
    mounts.push(Mount {
      id: try line.cut(' ').0.to_int(),
      is_in_memory: line.contains(" - tmpfs ") or line.contains(" - ramfs "),
    })
  }

  mounts
}

// Reads /proc/PID/maps, and returns the inodes of the files that can be changed through a mapping.
pub fn parse_writable_mappings(text: [u8]) -> List<Int>? {
  var inodes = List<Int>()
  for line in text.split('\n') {
    // Shared memory that has no name also counts as deleted.
    if line.is_empty() or line.ends_with(" (deleted)") { continue }
    [_, permissions, _, _, inode, ..] = line.words().list() else return none
    if permissions.has('w') and permissions.has('s') { inodes.push(Int.wrap(try inode.to_u64())) }
  }

  inodes
}

// A line of /proc/PID/net/tcp or tcp6. `queued` is the bytes that the other end hasn't yet taken.
// `ends` has both addresses. Nothing more can be queued once it `is_shut_down`, as by `close`, and
// `inode` is 0 once that call has returned.
pub data TcpEntry { inode: Int, ends: List<u8>, queued: Size, is_shut_down: Bool }

// Leaves out sockets that are listening or still connecting, whose queues don't hold data.
pub fn parse_tcp_table(text: [u8]) -> List<TcpEntry>? {
  var entries = List<TcpEntry>()
  (_heading, some(lines)) = text.cut('\n') else return none
  for line in lines.split('\n') {
    if line.is_empty() { continue }
    [_, local, remote, state, queues, _, _, _, _, inode, ..] = line.words().list() else return none
    if state == listening.bytes or state == connecting.bytes { continue }
    (queued, _) = queues.cut(':')
    entries.push(TcpEntry {
      inode: try inode.to_int(),
      ends: concat([local, remote]),
      queued: try Size.of(try queued.parse_digits(16)),
      is_shut_down: state != established.bytes and state != closed_by_peer.bytes,
    })
  }

  entries
}

const established = "01"
const closed_by_peer = "08"
const listening = "0A"
const connecting = "02"

fn number_after(label: Str, text: [u8], radix: Int) -> Int? {
  require radix is 8 | 10

  for line in text.split('\n') {
    if line.strip_prefix(label) is some(value) {
      return Int.of(try value.trim().parse_digits(radix))
    }
  }

  none
}
