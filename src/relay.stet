// Passes the renderer's output on unchanged, and looks in it for messages of completion and
// progress.
import exec
import io
import net { ConnId }
import tasks
import unix
import ./messages { Finder }
import ./report { say }

// What the tasks that relay the two streams share with the one that watches the renderer.
pub shared port Output = Progress {
  has_message,
  note_message,
  note_progress,
  take_progress,
  is_backed_up,
  take_relayed,
  begin_write,
  end_write,
}

pub type Progress {
  was_message_seen: Bool = false,
  was_progress_seen: Bool = false,
  writes_under_way: Int = 0,
  relayed: Size = 0,
}

pub fn Progress.new() -> Progress { Progress {} }

fn Progress.has_message(self) -> Bool { @was_message_seen }
fn Progress.note_message(edit self) { @was_message_seen = true }
fn Progress.is_backed_up(self) -> Bool { @writes_under_way > 0 }
fn Progress.note_progress(edit self) { @was_progress_seen = true }

// Returns whether a progress text was printed since the previous call.
fn Progress.take_progress(edit self) -> Bool { replace(edit @was_progress_seen, false) }

// Returns the bytes of output since the previous call.
fn Progress.take_relayed(edit self) -> Size { replace(edit @relayed, 0) }

fn Progress.begin_write(edit self, bytes: Size) {
  @writes_under_way += 1
  @relayed += bytes
}

fn Progress.end_write(edit self) { @writes_under_way -= 1 }

// A write to `stderr` lets other tasks run while it waits for the reader. `blocking_stderr`
// doesn't.
pub type Destination = stdout | stderr(ConnId) | blocking_stderr

pub fn open_stderr() -> Destination {
  if Exec.standard_stream(:error) is :ok(conn) { :stderr(conn) } else { :blocking_stderr }
}

const piece_bytes = 65536

// Relays until the stream ends. If the task is canceled, it still relays what has already arrived.
pub fn run(source: ConnId, destination: Destination, take done: Finder, take progress: Finder) {
  var has_warned = false
  while next_piece(source) is some(piece) {
    if not Output.has_message() and done.feed(piece) { Output.note_message() }
    if progress.feed(piece) { Output.note_progress() }

    // Losing the log mustn't cost the frame, so the stream is read to its end whatever happens.
    Output.begin_write(piece.size)
    tasks.uncanceled(forever, () => write(destination, piece)) catch e {
      if not has_warned { say("some of the renderer's output was lost: {e}") }
      has_warned = true
    }

    Output.end_write()
  }
}

// Relays a stream that isn't the renderer's, and so says nothing about the render.
pub fn pass_to_stderr(source: ConnId) {
  destination = open_stderr()
  while next_piece(source) is some(piece) {
    // A warning would be lost in the same way.
    tasks.uncanceled(forever, () => write(destination, piece)) catch _ {}
  }
}

fn next_piece(source: ConnId) -> List<u8>? {
  var piece = List<u8>()
  if Net.read(source, edit piece, piece_bytes) is :canceled | :timed_out {
    _ = Net.read_some(source, edit piece, piece_bytes)
  }

  if piece.is_empty() { none } else { piece }
}

fn write(destination: Destination, piece: [u8]) {
  match destination {
    :stdout => io.write_stdout(piece)
    :stderr(conn) => if Net.write(conn, piece) is not :sent {
      fail io.Error { path: "stderr", reason: :closed }
    }
    :blocking_stderr => if Stderr.write(piece) is :failed(reason) {
      fail io.Error { path: "stderr", reason }
    }
  }
}
