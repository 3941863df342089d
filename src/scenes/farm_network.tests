// Helpers for scenes in which the renderer has TCP connections.
import exec { Script }
import server/scenarios { main_host }
import ../fake_tcp { Socket }
import ./farm { on_host, renderer_pid }

with scenarios

pub const family = [renderer_pid, 201, 202]

pub fn show_tables(sockets: [Socket]) {
  on_host(() => {
    for pid in family { fake_tcp.set_tables(pid, sockets) }
  })
}

pub fn show_sockets(sockets: [Socket]) {
  show_tables(sockets)
  listing = main_host().run_function(() => fake_tcp.ss_output(sockets))
  Exec.register("ss", Script { steps: [:stdout(listing)] })
}
