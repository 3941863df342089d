import ./fake_proc { stat_line }

test "no name can be mistaken for a process's other fields" (name: Text) {
  expect parse_status(stat_line(2341, name: "{name}) Z 1 (", threads: 8, ticks: [1, 2, 4, 8]))
    == Status {
      parent: 2341,
      group: 2342,
      session: 1420,
      has_terminal: false,
      start_time: 27289,
      is_running: false,
      is_exiting: false,
      is_dead: false,
      is_stopped: false,
      is_trapped: false,
      wait_status: 0,
      child_faults: 78,
      own_ticks: 3,
      child_ticks: 12,
    }
}

test "a process is dead only when its last thread is" {
  expect parse_status(stat_line(1, "Z", wait_status: 768))
    is some(Status { is_dead: true, wait_status: 768, .. })
  expect parse_status(stat_line(1, "Z", threads: 2))
    is some(Status { is_exiting: true, is_dead: false, .. })
  expect parse_status(stat_line(1, "D", flags: 4194308))
    is some(Status { is_exiting: true, is_dead: false, .. })
}

expect parse_status("2342 (sh) S 2341") is none

expect parse_counters(
  "rchar: 1\nwchar: 20\nread_bytes: 512\ncancelled_write_bytes: 7\nwrite_bytes: 4096\n"
)
  == Counters {
    written_by_calls: 20,
    written_to_storage: 4096,
    read_by_calls: 1,
    read_from_storage: 512,
  }

expect parse_counters("rchar: 1\nwchar: 20\n") is none

expect parse_is_writable("pos:\t0\nflags:\t0100001\nmnt_id:\t32\n") == true
expect parse_is_writable("pos:\t0\nflags:\t02100002\n") == true
expect parse_is_writable("pos:\t9\nflags:\t02100000\n") == false
expect parse_is_writable("") is none

expect parse_descriptor("pos:\t9\nflags:\t02001\nmnt_id:\t32\n")
  == Descriptor { is_writable: true, appends: true, offset: 9, mount: 32 }

expect parse_descriptor("flags:\t01\n")
  == Descriptor { is_writable: true, appends: false, offset: none, mount: none }

expect parse_mounts("26 32 0:5 / /dev/shm rw - tmpfs shm rw\n32 1 8:0 / / rw - nfs tmpfs rw\n")
  == [Mount { id: 26, is_in_memory: true }, Mount { id: 32, is_in_memory: false }]

test "only a shared, writable mapping can change a file" {
  maps = """
    561cd53cd000-561cd53ce000 rw-p 0001e000 fe:00 11      /usr/bin/dash
    7f0000000000-7f0000001000 r--s 00000000 fe:00 12      /show/texture.tx
    7f0000001000-7f0000002000 rw-s 00000000 00:2f 13      /show/my frame.exr
    7f0000002000-7f0000003000 rw-s 00000000 00:01 14      /dev/zero (deleted)
    7f0000003000-7f0000004000 rw-p 00000000 00:00 0
    """
  expect parse_writable_mappings(maps) == [13]
}

test "a TCP table gives each connection's send queue" {
  listing = [
    "  sl  local_address rem_address   st tx_queue rx_queue tr tm->when retrnsmt   uid  timeout inode",
    "   0: 00000000:07E8 00000000:0000 0A 00000080:00000000 00:00000000 00000000     0        0 17 1",
    "   1: 0100007F:E830 0100007F:8CC1 01 00022BAB:00000007 04:00000013 00000000  1000        0 3958 2",
    "   2: 0100007F:E831 0100007F:8CC1 02 00000001:00000000 01:00000064 00000000  1000        0 3959 2",
    "",
  ].join("\n")

  ends = copy "0100007F:E8300100007F:8CC1".bytes
  expect parse_tcp_table(listing)
    == [TcpEntry { inode: 3958, ends, queued: 142251, is_shut_down: false }]
}

expect parse_tcp_table("sl\n0: nonsense\n") is none

test "no text makes a parser panic" (text: List<u8>) {
  _ = (parse_status(text), parse_counters(text), parse_tcp_table(text))
  _ = (parse_descriptor(text), parse_mounts(text), parse_writable_mappings(text))
}
