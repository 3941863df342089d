import system { FakeDisk }
import ./fake_proc { add_family, add_process, open_file, set_status, stat_line }

with Fs, Disk, FileInfo, FileControl = FakeDisk.new()

fn is_open(name: Str) -> Bool {
  file = io.stat("./{name}") else panic("the test made it")
  Survey.of(11).open_files.has(file.device, file.inode)
}

test "a survey has children and orphans, but no strangers or zombies" {
  add_family()
  add_process(14, 12)
  set_status(14, stat_line(12, "Z"))
  expect Survey.of(11).living().map(process => process.pid).sorted() == [11, 12, 13]
}

test "only the renderer's writable descriptors and mappings make a file open" {
  add_family()
  for name in ["written", "read", "mapped", "foreign"] { io.save("./{name}", "x") }
  open_file(13, 3, "written", true)
  open_file(11, 3, "read", false)
  open_file(20, 3, "foreign", true)
  inode = io.stat("mapped")?.inode else panic("it was just saved")
  io.save("/proc/12/maps", "1000-2000 rw-s 00000000 00:2f {inode} /here/mapped\n")
  expect ["written", "read", "mapped", "foreign"].filter(name => is_open(name))
    == ["written", "mapped"]
}

test "a process that can't be inspected fails the survey" {
  add_family()
  io.save(each<Path>("/proc/12/io", "/proc/12/maps", "/proc/12/stat"), "nonsense")
  expect Survey.of(11) fails io.Error { reason: :invalid, .. }
}

test "a descriptor that was closed is passed over, but one that can't be read fails the survey" {
  add_family()
  io.save("./written", "x")
  open_file(12, 3, "written", true)
  Fs.denied = ["/proc/12/fdinfo/3"]
  expect Survey.of(11) fails io.Error { reason: :denied, .. }
  Fs.denied = []
  io.remove("/proc/12/fdinfo/3")
  expect not is_open("written")
}

type Misses = Int where 0 <= it <= 12

// That's what following a link gives if its descriptor is closed partway.
test "a descriptor that's denied a few times running doesn't fail a survey, or hide its file" (
  misses: Misses,
) {
  add_process(11, 10)
  io.save("./written", "x")
  open_file(11, 3, "written", true)
  file = io.stat("./written") else panic("it was just saved")
  FileInfo.stat.answer_next(:failed(:missing))  // The first is for the mount namespace.
  for _ in 0..misses { FileInfo.stat.answer_next(:failed(:denied)) }
  expect Survey.of(11).open_files.has(file.device, file.inode)
}

test "a descriptor that's always denied fails the survey" {
  add_family()
  io.save("./written", "x")
  open_file(12, 3, "written", true)
  Fs.denied = ["/proc/12/fd/3"]
  expect Survey.of(11) fails io.Error { reason: :denied, .. }
}

type ThreadId = Int where 100 <= it <= 9999

test "threads that end as they're read don't fail a survey, whatever their ids" (
  brief: Set<ThreadId>,
  has_first_exited: Bool,
) {
  add_process(50, 10)
  if has_first_exited {
    set_status(50, stat_line(10, "Z", threads: 2))
    add_process(60, 1)
    io.make_folders("/proc/50/task/60")
  }

  for thread in brief {
    io.make_folders("/proc/50/task/{thread}")
    io.make_folders("/proc/{thread}")
    set_status(thread, stat_line(1, start_time: 30000))
  }

  expect Survey.of(50).living().size == 1
}

test "whichever call fails once, a survey fails or still finds the open file" {
  add_family()
  io.save("./written", "x")
  open_file(12, 3, "written", true)
  file = io.stat("./written") else panic("it was just saved")
  failing_call = each(0..=300)
  Fs.failing_calls = [failing_call]
  survey = Survey.of(11) catch e {
    expect not e.path.contains("/fd") and not e.path.contains("/maps")  // These get a second try.
    return
  }

  if failing_call == 300 { expect not Fs.failing_calls.is_empty() }  // No call was left out.
  expect survey.open_files.has(file.device, file.inode)
  expect survey.living().size == 3
}

test "a renderer is stopped if a signal has stopped any of its processes" {
  (pid, parent, state, is_stopped) =
    each((11, 10, "T", true), (13, 10, "T", true), (12, 11, "t", false), (20, 1, "T", false))
  add_family()
  set_status(pid, stat_line(parent, state))
  expect Survey.of(11).is_stopped == is_stopped
}

test "a process whose first thread has exited is stopped if its other threads are" {
  add_family()
  set_status(12, stat_line(11, "Z", threads: 2))
  add_process(15, 1)
  io.make_folders("/proc/12/task/15")
  expect not Survey.of(11).is_stopped
  set_status(15, stat_line(1, "T"))
  expect Survey.of(11).is_stopped
}

test "a survey can leave the open files alone" {
  add_family()
  io.save("./written", "x")
  open_file(12, 3, "written", true)
  file = io.stat("./written") else panic("it was just saved")
  survey = Survey.of(11, examines_files: false)
  expect not survey.open_files.has(file.device, file.inode)
}
