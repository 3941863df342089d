import system { Disks, FakeDisk }
import tasks
import unix { FakeWatch }

with Fs, Disk, Disks, FileInfo, FileControl = FakeDisk.new(), Watch = FakeWatch.new()

const frame = "frame.exr"

// Makes an earlier attempt's frame, and starts a render a second later.
fn second_attempt() -> Layers {
  io.save(frame, "pixels")
  _ = tasks.sleep(1s)
  Layers.new([Layer { name: "beauty", path: frame }])
}

fn Layers.state(self) -> State {
  var events = WriteEvents.new()
  @look(edit events)[0]
}

type Rewrite = same_size | same_time | another_file

test "a frame is new if just one of its time, its size and its inode is" {
  files = second_attempt()
  was = file_details.metadata(frame, true) else panic("it was just saved")
  rewrite = each(Rewrite.all)
  match rewrite {
    :same_size => io.open_to_write(frame).write_at(0, "PIXELS")
    :same_time => io.open_to_write(frame).add("!")
    :another_file => io.save(frame, "PIXELS")
  }

  if rewrite is not :same_size { file_details.set_times(frame, was.modified, was.accessed) }
  expect files.state() is :ready(_, _)
}

test "a new mode or a new link doesn't make an old frame new" {
  files = second_attempt()
  file_details.chmod(frame, 0o600)
  file_details.make_hard_link(frame, "backup.exr")
  expect files.state() == :not_ready(:left_over)
}

test "a folder isn't a layer" {
  files = second_attempt()
  io.remove(frame)
  io.make_folders(frame)
  expect files.state() == :not_ready(:not_a_file)
}

test "a file that can't be examined is neither ready nor taken for missing at the start" {
  files = second_attempt()
  io.save(frame, "new pixels")
  Fs.denied = [frame]
  expect files.state() == :not_ready(:unreadable(:denied))
  expect Layers.new(files.list()) fails io.Error { reason: :denied, .. }
}

test "a write is seen on a machine that has no watcher to spare" {
  files = second_attempt()
  io.save(frame, "new pixels")
  Watch.open.answer_next(:failed(:full))
  var events = WriteEvents.new()
  before = files.look(edit events)
  expect before is [:ready(_, _)] and files.look(edit events) == before
  io.open_to_write(frame).add("!")
  expect files.look(edit events) != before
}

type Change = written | emptied | replaced | removed | only_inotify_sees

test "each change to a file is seen once, whether or not it's open" {
  var changes = Changes.new(second_attempt())
  _writer = if each(false, true) { io.open_to_write(frame) } else { io.open(frame) }
  expect not changes.examine(OpenFiles.empty())
  match each(Change.all) {
    :written => io.open_to_write(frame).write_at(0, "PIXELS")
    :emptied => io.open_to_write(frame).resize(0)
    :replaced => io.save(frame, "pixels")
    :removed => io.remove(frame)
    :only_inotify_sees => Watch.after(0s, :written, frame)
  }

  expect changes.examine(OpenFiles.empty())
  expect not changes.examine(OpenFiles.empty())
}

test "creating a file is a change, and staying missing or unreadable isn't" {
  var changes = Changes.new(Layers.new([Layer { name: "beauty", path: frame }]))
  expect not changes.examine(OpenFiles.empty())
  Fs.denied = [frame]
  expect not changes.examine(OpenFiles.empty())
  Fs.denied = []
  io.save(frame, "")
  expect changes.examine(OpenFiles.empty())
}

test "closing a file is a change, and opening it or keeping it open isn't" {
  var changes = Changes.new(second_attempt())
  {
    _writer = io.open_to_write(frame)
    for _ in 0..2 { expect not changes.examine(OpenFiles.empty()) }
  }

  expect changes.examine(OpenFiles.empty())
}

table Event     | changes_state: Bool | is_sign_of_life: Bool | is_new_work: Bool {
  nothing       | false               | false                 | false
  new_mode      | true                | true                  | true
  removal       | true                | true                  | true
  inotify_write | true                | true                  | false
  opening       | true                | false                 | false
  closing       | true                | true                  | false
  denial        | true                | true                  | false
}

test "the three questions about a layer's file each have their own answer to an event" {
  event = each(Event.all)
  files = second_attempt()
  io.save(frame, "new pixels")
  var writers = List<io.File>(), events = WriteEvents.new(), changes = Changes.new(files)
  if event is :closing { writers.push(io.open_to_write(frame)) }
  _ = changes.examine(OpenFiles.empty())
  (states, sightings) = (files.look(edit events), files.sightings())
  match event {
    :nothing => {}
    :new_mode => file_details.chmod(frame, 0o600)
    :removal => io.remove(frame)
    :inotify_write => Watch.after(0s, :written, frame)
    :opening => writers.push(io.open_to_write(frame))
    :closing => writers.clear()
    :denial => Fs.denied = [frame]
  }

  expect (files.look(edit events) != states) == event.changes_state
  expect changes.examine(OpenFiles.empty()) == event.is_sign_of_life
  expect files.have_changed_since(sightings) == event.is_new_work
}
