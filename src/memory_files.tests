import io
import system { FakeDisk }
import ./fake_proc { add_process, close_file, open_file }

with Fs, Disk, FileInfo, FileControl = FakeDisk.new()

const page = 4096

fn add_page() { io.open_to_write("image").add("x".repeat(page)) }

// Like a memfd, it isn't on a mount that's listed.
fn open_image() { open_file(11, 3, "image", true, mount: 1) }

fn MemoryFiles.next_count(edit self) -> Size? { @count(Survey.of(11), may_have_sought: false) }

test "a file counts by its growth, and not by what it held when it was opened, or opened again" {
  add_process(11, 10)
  var files = MemoryFiles.new()
  for _ in 0..2 {
    expect files.next_count() == 0
    add_page()
    open_image()
    expect files.next_count() == 0
    add_page()
    expect files.next_count() == page
    expect files.next_count() == 0
    close_file(11, 3)
  }
}
