// Passes the renderer's output on unchanged, and looks in it for messages of completion and
// progress.
import exec
import io
import net { ConnId }
import tasks
import unix
import ./messages { Finder }
import ./report { say }

// What the tasks that relay the two streams share with the one that watches the renderer.
pub shared port Output = OutputState {
  has_message,
  note_message,
  note_progress,
  take_progress,
  is_backed_up,
  take_relayed,
  begin_write,
  end_write,
}

pub type OutputState {
  was_message_seen: Bool = false,
  was_progress_seen: Bool = false,
  writes_under_way: Int = 0,
  relayed: Size = 0,
}

pub fn OutputState.new() -> OutputState { OutputState {} }

fn OutputState.has_message(self) -> Bool { @was_message_seen }
fn OutputState.note_message(edit self) { @was_message_seen = true }
fn OutputState.is_backed_up(self) -> Bool { @writes_under_way > 0 }
fn OutputState.note_progress(edit self) { @was_progress_seen = true }

// Returns whether a progress text was printed since the previous call.
fn OutputState.take_progress(edit self) -> Bool { replace(edit @was_progress_seen, false) }

// Returns the bytes of output since the previous call.
fn OutputState.take_relayed(edit self) -> Size { replace(edit @relayed, 0) }

fn OutputState.begin_write(edit self, bytes: Size) {
  @writes_under_way += 1
  @relayed += bytes
}

fn OutputState.end_write(edit self) { @writes_under_way -= 1 }

// The renderer's two streams, and the one that `--on-hang` prints to.
pub data Sources { stdout: ConnId, stderr: ConnId, hook: ConnId? }

// The texts of `--done` and `--progress`.
pub data Messages { done: List<List<u8>>, progress: List<List<u8>> }

// Relays the output for as long as `work` takes. A cancel only reaches `work`, which can then stop
// the renderer without waiting for the log's reader, and have its last words relayed.
pub fn during<T: Owned>(sources: Sources, wanted: Messages, work: fn() -> T) -> T {
  work_is_over = tasks.Notify.new()
  (answer, _) = tasks.all(
    () => {
      answer = work()
      work_is_over.wake_all()
      answer
    },
    () => tasks.uncanceled(forever, () => {
      tasks.cancel_on_wake(work_is_over, () => run_all(sources, wanted))
    }),
  )

  answer
}

fn run_all(sources: Sources, wanted: Messages) {
  done = Finder.new(wanted.done)
  progress = Finder.new(wanted.progress)
  _ = tasks.all(
    () => run(sources.stdout, :stdout, done, progress),
    () => run(sources.stderr, open_stderr(), done, progress),
    () => if sources.hook is some(source) { pass_to_stderr(source) },
  )
}

// A write to `stderr` lets other tasks run while it waits for the reader. `blocking_stderr`
// doesn't.
type Destination = stdout | stderr(ConnId) | blocking_stderr

fn open_stderr() -> Destination {
  if Exec.standard_stream(:error) is :ok(conn) { :stderr(conn) } else { :blocking_stderr }
}

const piece_bytes = 65536

// Relays until the stream ends. If the task is canceled, it still relays what has already arrived.
fn run(source: ConnId, destination: Destination, take done: Finder, take progress: Finder) {
  var has_warned = false
  while next_piece(source) is some(piece) {
    if not Output.has_message() and done.feed(piece) { Output.note_message() }
    if progress.feed(piece) { Output.note_progress() }

    // Losing the log mustn't cost the frame, so the stream is read to its end whatever happens.
    Output.begin_write(piece.size)
    tasks.uncanceled(forever, () => write(destination, piece)) catch e {
      if not has_warned { say("some of the renderer's output was lost: {e}") }
      has_warned = true
    }

    Output.end_write()
  }
}

// Relays a stream that isn't the renderer's, and so says nothing about the render.
fn pass_to_stderr(source: ConnId) {
  destination = open_stderr()
  while next_piece(source) is some(piece) {
    // A warning would be lost in the same way.
    tasks.uncanceled(forever, () => write(destination, piece)) catch _ {}
  }
}

fn next_piece(source: ConnId) -> List<u8>? {
  var piece = List<u8>()
  if Net.read(source, edit piece, piece_bytes) is :canceled | :timed_out {
    _ = Net.read_some(source, edit piece, piece_bytes)
  }

  if piece.is_empty() { none } else { piece }
}

fn write(destination: Destination, piece: [u8]) {
  match destination {
    :stdout => io.write_stdout(piece)
    :stderr(conn) => if Net.write(conn, piece) is not :sent {
      fail io.Error { path: "stderr", reason: :closed }
    }
    :blocking_stderr => if Stderr.write(piece) is :failed(reason) {
      fail io.Error { path: "stderr", reason }
    }
  }
}
