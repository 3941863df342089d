import system { FakeDisk }
import ./fake_proc { add_process, remove_process, set_own_reads, set_read, set_status, stat_line }

with Fs, Disk, FileInfo, FileControl = FakeDisk.new()

// Below the tracker, 10, are the renderer, its child and grandchild, and an orphan, 14. Process 20
// is a stranger.
fn meter_on_family() -> Meter {
  for (pid, parent) in [(10, 1), (11, 10), (12, 11), (13, 12), (14, 10), (20, 1)] {
    add_process(pid, parent)
  }

  var meter = Meter.new()
  meter.expect_next(0s, 0)
  meter
}

fn Meter.expect_next(edit self, cpu: Duration, bytes_read: Size) {
  expect @advance(Survey.of(11)) == Usage { cpu, bytes_read }
}

test "the renderer's processes are added up, without strangers or the tracker's own work" {
  var meter = meter_on_family()
  set_status(11, stat_line(10, ticks: [1, 2, 4, 8]))
  set_status(14, stat_line(10, "Z", ticks: [16, 0, 0, 0]))
  set_status(10, stat_line(1, ticks: [500, 500, 32, 64]))
  set_status(20, stat_line(1, ticks: [500, 500, 500, 500]))
  set_read(11, 30, 10)
  set_read(13, 0, 400)
  set_read(10, 9002, 9000)
  set_own_reads(10, 9000, 9000)
  set_read(20, 9999)
  meter.expect_next(1270ms, 432)
  meter.expect_next(0s, 0)
}

test "what a helper used isn't counted again when it's waited for" {
  (helper, its_parent, heir, heirs_parent) =
    each((13, 12, 12, 11), (13, 12, 11, 10), (14, 10, 10, 1))
  var meter = meter_on_family()
  set_status(helper, stat_line(its_parent, ticks: [30, 0, 20, 0]))
  set_read(helper, 700)
  meter.expect_next(500ms, 700)
  if each(false, true) {
    set_status(helper, stat_line(its_parent, "Z", ticks: [30, 0, 20, 0]))
    Fs.denied = ["/proc/{helper}/io"]
    meter.expect_next(0s, 0)
    Fs.denied = []
  }

  remove_process(helper)
  if its_parent != heir { remove_process(its_parent) }
  set_status(heir, stat_line(heirs_parent, ticks: [0, 0, 53, 0]))
  set_read(heir, 705)
  meter.expect_next(30ms, 5)
}

test "a helper that nobody waits for doesn't hide what the others use" {
  var meter = meter_on_family()
  set_status(13, stat_line(12, ticks: [50, 0, 0, 0]))
  set_read(13, 700)
  meter.expect_next(500ms, 700)
  remove_process(13)
  set_status(12, stat_line(11, ticks: [60, 0, 2, 0]))
  set_read(12, 9)
  set_read(11, 800)
  meter.expect_next(620ms, 809)
}

test "a process with a reused id is counted from its start" {
  var meter = meter_on_family()
  set_status(13, stat_line(12, ticks: [50, 0, 0, 0]))
  meter.expect_next(500ms, 0)
  set_status(12, stat_line(11, ticks: [0, 0, 50, 0]))
  set_status(13, stat_line(12, ticks: [7, 0, 0, 0], start_time: 30000))
  meter.expect_next(70ms, 0)
}
