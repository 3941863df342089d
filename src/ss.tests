test "each count goes with the inode on the line above it" {
  listing = [
    "State Recv-Q Send-Q  Local Address:Port  Peer Address:Port Process     ",
    "ESTAB 0      142251      127.0.0.1:59440    127.0.0.1:36033 timer:(persist,200ms,0) ino:3958 sk:1",
    "\t ts sack bbr rto:208 bytes_sent:36069661 bytes_retrans:47417 bytes_acked:36022245 segs_out:764",
    "ESTAB 29298  0           127.0.0.1:43181    127.0.0.1:50952 ino:799 sk:2 cgroup:/ <->",
    "\t ts sack bbr rto:200 bytes_received:3798349 segs_out:98       ",
    "ESTAB 0      0               [::1]:45637        [::1]:34010 uid:1000 ino:5309 sk:3 cgroup:/ <->",
    "\t ts sack cubic rto:200 bytes_acked:1 segs_out:2",
    "a line with no inode",
    "\t bytes_acked:77",
  ].join("\n")

  expect parse(listing) == Map.of_pairs([(3958, 36022244), (5309, 0)])
}

test "no text makes the parser panic" (text: List<u8>) { _ = parse(text) }
