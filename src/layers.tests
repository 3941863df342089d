import system { Disks, FakeDisk }
import tasks
import unix { FakeWatch }

with Fs, Disk, Disks, FileInfo, FileControl = FakeDisk.new(), Watch = FakeWatch.new()

const frame = "frame.exr"

// Makes an earlier attempt's frame, and starts a render a second later.
fn second_attempt() -> Layers {
  io.save(frame, "pixels")
  _ = tasks.sleep(1s)
  Layers.new([Layer { name: "beauty", path: frame }])
}

fn Layers.state(self) -> State {
  var events = WriteEvents.new()
  @look(edit events)[0]
}

type Rewrite = same_size | same_time | another_file

test "a frame is new if just one of its time, its size and its inode is" {
  files = second_attempt()
  was = file_details.metadata(frame, true) else panic("it was just saved")
  rewrite = each(Rewrite.all)
  match rewrite {
    :same_size => io.open_to_write(frame).write_at(0, "PIXELS")
    :same_time => io.open_to_write(frame).add("!")
    :another_file => io.save(frame, "PIXELS")
  }

  if rewrite is not :same_size { file_details.set_times(frame, was.modified, was.accessed) }
  expect files.state() is :ready(_, _)
}

test "a new mode or a new link doesn't make an old frame new" {
  files = second_attempt()
  file_details.chmod(frame, 0o600)
  file_details.make_hard_link(frame, "backup.exr")
  expect files.state() == :not_ready(:left_over)
}

test "a folder isn't a layer" {
  files = second_attempt()
  io.remove(frame)
  io.make_folders(frame)
  expect files.state() == :not_ready(:not_a_file)
}

test "a file that can't be examined is neither ready nor taken for missing at the start" {
  files = second_attempt()
  io.save(frame, "new pixels")
  Fs.denied = [frame]
  expect files.state() == :not_ready(:unreadable(:denied))
  expect Layers.new(files.list()) fails io.Error { reason: :denied, .. }
}

test "a write is seen on a machine that has no watcher to spare" {
  files = second_attempt()
  io.save(frame, "new pixels")
  Watch.open.answer_next(:failed(:full))
  var events = WriteEvents.new()
  before = files.look(edit events)
  expect before is [:ready(_, _)] and files.look(edit events) == before
  io.open_to_write(frame).add("!")
  expect files.look(edit events) != before
}
