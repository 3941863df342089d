// Shows TCP connections in a simulated /proc, and through a simulated ss.
import io
import net
import ./fake_proc

pub data Socket {
  port: Int,
  is_ipv6: Bool = false,
  is_shut_down: Bool = false,  // Nothing more can be queued, as after a call to close.
  is_closed: Bool = false,     // That call has returned.
  queued: Int = 0,
  delivered: Int = 0,
  received: Int = 0,
}

// Gives a process the socket that has this port, under a descriptor with the same number. A Unix
// socket's file stands in for it.
pub fn hold(pid: Int, port: Int) {
  if not io.exists("/here/socket{port}") {
    _listener = net.listen_at("/here/listener")
    io.rename("/here/listener", "/here/socket{port}")
  }

  fake_proc.open_file(pid, port, "socket{port}", true, mount: 14)
}

fn Socket.inode(self) -> Int {
  if @is_closed { return 0 }
  io.stat("/here/socket{@port}")?.inode else panic("it was held")
}

// Moves a process to a network namespace of its own.
pub fn isolate(pid: Int) {
  io.make_folders("/proc/{pid}/ns")
  io.save("/proc/{pid}/ns/net", "")
}

// Lists the sockets in the network that this process sees. With none on IPv6, it has no such table.
pub fn set_tables(pid: Int, sockets: [Socket]) {
  io.make_folders("/proc/{pid}/net")
  io.save("/proc/{pid}/net/tcp", table_of(sockets.filter(socket => not socket.is_ipv6)))
  on_ipv6 = sockets.filter(socket => socket.is_ipv6)
  if not on_ipv6.is_empty() { io.save("/proc/{pid}/net/tcp6", table_of(on_ipv6)) }
}

fn table_of(sockets: [Socket]) -> Text {
  var text = "  sl  local_address rem_address   st tx_queue rx_queue tr tm->when retrnsmt   uid\n"
  for at, socket in sockets {
    host = if socket.is_ipv6 { "00000000000000000000000001000000" } else { "0100007F" }
    state = if socket.is_shut_down or socket.is_closed { "04" } else { "01" }
    text.add("   {at}: {host}:{socket.port.hex(4)} {host}:01BB {state} ")
    text.add("{socket.queued.hex(8)}:{socket.received.hex(8)} 00:00000000 00000000  1000        0 ")
    text.add("{socket.inode()} 2 000000005c0b89a4 20 0 0 12 8     \n")
  }

  text
}

pub fn ss_output(sockets: [Socket]) -> Text {
  var text = "State Recv-Q Send-Q  Local Address:Port  Peer Address:Port Process\n"
  for socket in sockets {
    text.add("ESTAB {socket.received} {socket.queued} 127.0.0.1:{socket.port} 127.0.0.1:443 ")
    text.add("uid:1000 ino:{socket.inode()} sk:1 cgroup:/ <->\n")
    text.add("\t ts sack cubic rto:208 bytes_acked:{socket.delivered + 1} ")
    text.add("bytes_received:{socket.received} segs_out:764   \n")
  }

  text
}
