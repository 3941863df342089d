// Shows TCP connections in a simulated /proc, and through a simulated ss.
import exec { Script }
import file_details
import io
import system

pub data Socket {
  inode: Int,
  is_ipv6: Bool = false,
  queued: Int = 0,
  delivered: Int = 0,
  received: Int = 0,
}

// Gives a process the socket, under a descriptor whose number is the inode.
pub fn hold(pid: Int, inode: Int) {
  io.save("/proc/{pid}/fdinfo/{inode}", "flags:\t02000002\n")
  file_details.make_symlink(system.any_path("socket:[{inode}]"), "/proc/{pid}/fd/{inode}")
}

// Lists the sockets in the network that this process sees. With none on IPv6, it has no such table.
pub fn set_tables(pid: Int, sockets: [Socket]) {
  io.make_folders("/proc/{pid}/net")
  io.save("/proc/{pid}/net/tcp", table_of(sockets.filter(socket => not socket.is_ipv6)))
  on_ipv6 = sockets.filter(socket => socket.is_ipv6)
  if not on_ipv6.is_empty() { io.save("/proc/{pid}/net/tcp6", table_of(on_ipv6)) }
}

fn table_of(sockets: [Socket]) -> Text {
  var text = "  sl  local_address rem_address   st tx_queue rx_queue tr tm->when retrnsmt   uid\n"
  for at, socket in sockets {
    host = if socket.is_ipv6 { "00000000000000000000000001000000" } else { "0100007F" }
    text.add("   {at}: {host}:{socket.inode.hex(4)} {host}:01BB 01 ")
    text.add("{socket.queued.hex(8)}:{socket.received.hex(8)} 00:00000000 00000000  1000        0 ")
    text.add("{socket.inode} 2 000000005c0b89a4 20 0 0 12 8     \n")
  }

  text
}

pub fn ss(sockets: [Socket]) -> Script {
  var text = "State Recv-Q Send-Q  Local Address:Port  Peer Address:Port Process\n"
  for socket in sockets {
    text.add("ESTAB {socket.received} {socket.queued} 127.0.0.1:{socket.inode} 127.0.0.1:443 ")
    text.add("uid:1000 ino:{socket.inode} sk:1 cgroup:/ <->\n")
    text.add("\t ts sack cubic rto:208 bytes_acked:{socket.delivered + 1} ")
    text.add("bytes_received:{socket.received} segs_out:764   \n")
  }

  Script { steps: [:stdout(text)] }
}
