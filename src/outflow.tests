import system { FakeDisk }
import ./fake_proc { add_family, add_process, remove_process, set_status, set_written, stat_line }

with Fs, Disk, FileInfo, FileControl = FakeDisk.new()

test "a process that exits doesn't hide what the others wrote" {
  add_family()
  set_written(13, 5000)
  earlier = Survey.of(11)
  remove_process(13)
  set_written(11, 30, 10)
  set_written(12, 0, 400)
  add_process(14, 11)
  set_written(14, 2)
  set_written(20, 9999)
  expect written_between(earlier, Survey.of(11)) == 432
}

test "what an orphan or a zombie wrote counts, though no survey saw it alive" {
  add_family()
  earlier = Survey.of(11)
  set_written(10, 500)
  add_process(14, 11)
  set_written(14, 30)
  set_status(14, stat_line(11, "Z"))
  later = Survey.of(11)
  expect written_between(earlier, later) == 530
  expect written_between(later, Survey.of(11)) == 0
}

test "where only root may read those counters, the writes are unknown just when an orphan ends" {
  add_family()
  add_process(14, 11)
  set_status(14, stat_line(11, "Z"))
  Fs.denied = ["/proc/10/io", "/proc/14/io"]
  earlier = Survey.of(11)
  expect written_between(earlier, Survey.of(11)) == 0
  set_status(10, stat_line(1, child_faults: 200))
  later = Survey.of(11)
  expect written_between(earlier, later) is none
  expect written_between(later, Survey.of(11)) == 0
}

test "a /proc that hides strangers and the tracker can still be surveyed" {
  add_family()
  Fs.denied = ["/proc/10/stat", "/proc/10/io", "/proc/20/stat"]
  earlier = Survey.of(11)
  set_written(13, 7)
  expect written_between(earlier, Survey.of(11)) == 7
}
