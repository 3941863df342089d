// The image layers that the renderer is expected to write, and the state of their files.
//
// Three questions are asked about a file, and each starts from a `Sighting` of it:
// - `Layers.look`: is it ready and undisturbed, for the grace period and the checks?
// - `Changes.examine`: has it shown a sign of life, for `--stall`?
// - `Layers.have_changed_since`: has the renderer gone back to work on it, after `--on-hang`?
//
// They all count a new stamp as a change, and a file that comes or goes. They differ on the rest:
//
//                             look        examine           have_changed_since
//   only inotify saw a write  a change    a change          no change
//   it's been opened          not ready   no change         no change
//   it's been closed          a change    a change          no change
//   it can't be examined      not ready   as if missing     no change
import file_details
import io
import system { FileTime }
import unix
import ./open_files { OpenFiles }
import ./write_events { WriteEvents }

// Several layers may be in one file.
pub data Layer { name: Text, path: Path }

// Tells one version of a file from the next.
pub data Stamp { device: Int, inode: Int, size: Int, modified: FileTime, changed: FileTime }

// What was at a layer's path at one moment.
pub type Sighting = found(stamp: Stamp, is_regular: Bool) | missing | unreadable(system.FsError)

// Two ready states differ if any write was seen between them.
pub type State = ready(stamp: Stamp, writes_seen: Int) | not_ready(Problem)

pub type Problem = missing | not_a_file | empty | left_over | open | unreadable(system.FsError)

pub fn Problem.describe(self) -> Text {
  match self {
    :missing => "its file is missing"
    :not_a_file => "its path isn't a regular file"
    :empty => "its file is empty"
    :left_over => "its file hasn't been written since the render began"
    :open => "its file is open for writing"
    :unreadable(reason) => "its file can't be examined: {reason}"
  }
}

// `earlier` is the file that was there before the renderer started.
type Expected { layer: Layer, earlier: Stamp? }

pub type Layers { expected: List<Expected> }

// Call this before the renderer starts. It fails if it can't tell what's already there.
pub fn Layers.new(layers: [Layer]) -> Layers {
  claim if succeeds { identical(result.list(), layers) }
  claim if succeeds {
    every expected in result.expected {
      any file_details.metadata(path, follows) returned found {
        identical(path, expected.layer.path) and follows and match found {
          some(file) => expected.earlier is some(earlier) and is_stamp_of(earlier, file)
          none => expected.earlier is none
        }
      }
    }
  }

  Layers {
    expected: layers.map(layer => {
      Expected {
        layer,
        earlier: file_details.metadata(layer.path, true).map(file => Stamp.of(file)),
      }
    }),
  }
}

pub fn Layers.list(self) -> List<Layer> { @expected.map(expected => expected.layer) }

// Returns each layer's state, in the order of `list`. Only compare looks that share their `events`.
pub fn Layers.look(
  self,
  edit events: WriteEvents,
  open_files: OpenFiles = OpenFiles.empty(),
) -> List<State> {
  claim before Expected.state(_, _, given) {
    WriteEvents.collect called and identical(given, open_files)
  }

  claim result.size == @expected.size
  claim every at in 0..result.size {
    if result[at] is :ready(_, _) {
      any Expected.state(expected, _, _) returned state {
        identical(expected, @expected[at]) and state == result[at]
      }
    }
  }

  events.collect()
  @expected.map(expected => expected.state(events, open_files) catch e {
    :not_ready(:unreadable(e.reason))
  })
}

fn Expected.state(self, events: WriteEvents, open_files: OpenFiles) -> State {
  claim file_details.metadata.calls.size == 1
  claim before file_details.metadata(path, follows) { identical(path, @layer.path) and follows }

  // A layer is ready exactly when its file is new, has something in it, and isn't seen to be open.
  claim if succeeds {
    (result is :ready(_, _))
      == (last file_details.metadata returned some(file)
        and file.kind is :file
        and file.size != 0
        and not is_left_over(file, @earlier)
        and not open_files.has(file.device, file.inode)
        and not io.is_open_for_writing returned some(true))
  }

  // All that's known about the file's version goes into its state.
  claim if succeeds and result is :ready(version, writes_seen) {
    last file_details.metadata returned some(file)
      and is_stamp_of(version, file)
      and last behind_link(given) returned target
      and identical(given, @layer.path)
      and last io.is_open_for_writing(tested) returned _
      and identical(tested, target)
      and last WriteEvents.count(_, watched) returned count
      and identical(watched, @layer.path)
      and count == writes_seen
  }

  now = match sight(@layer.path) {
    :found(stamp, true) => stamp
    :found(_, false) => return :not_ready(:not_a_file)
    :missing => return :not_ready(:missing)
    :unreadable(reason) => return :not_ready(:unreadable(reason))
  }

  if @earlier is some(earlier) and not is_rewritten(earlier, now) { return :not_ready(:left_over) }
  if now.size == 0 { return :not_ready(:empty) }
  if is_open(@layer.path, now, open_files, is_regular: true) { return :not_ready(:open) }
  :ready(now, events.count(@layer.path))
}

// Follows the layers' files from one examination to the next, whether or not they're ready.
pub type Changes { events: WriteEvents, latest: List<Followed> }

data Followed { path: Path, stamp: Stamp?, writes_seen: Int = 0, is_open: Bool = false }

// Starts from what was there before the render, and examines nothing.
pub fn Changes.new(files: Layers) -> Changes {
  Changes {
    events: WriteEvents.new(),
    latest: files.expected.map(file => Followed { path: file.layer.path, stamp: file.earlier }),
  }
}

// Returns whether a file was written, replaced, created, removed or closed since the previous call.
pub fn Changes.examine(edit self, open_files: OpenFiles) -> Bool {
  @events.catch_up()
  var has_changed = false
  for edit was in @latest {
    var now = Followed { path: was.path, stamp: none }
    if sight(was.path) is :found(stamp, is_regular) {
      now.stamp = stamp
      now.is_open = is_open(was.path, stamp, open_files, is_regular) catch _ { false }
      now.writes_seen = @events.count(was.path)
    }

    was_closed = was.is_open and not now.is_open
    if now.stamp != was.stamp or now.writes_seen != was.writes_seen or was_closed {
      has_changed = true
    }

    was = now
  }

  has_changed
}

pub fn Layers.sightings(self) -> List<Sighting> {
  @expected.map(expected => sight(expected.layer.path))
}

pub fn Layers.have_changed_since(self, earlier: [Sighting]) -> Bool {
  for at, now in @sightings() {
    was = earlier[at]
    if now != was and now is not :unreadable(_) and was is not :unreadable(_) { return true }
  }

  false
}

fn sight(path: Path) -> Sighting {
  found = file_details.metadata(path, true) catch e { return :unreadable(e.reason) }
  if found is some(file) { :found(Stamp.of(file), file.kind is :file) } else { :missing }
}

// The second test also sees writers that the renderer didn't start, but only on a local disk.
fn is_open(path: Path, stamp: Stamp, open_files: OpenFiles, is_regular: Bool) -> Bool {
  open_files.has(stamp.device, stamp.inode)
    or (is_regular and io.is_open_for_writing(behind_link(path)) == true)
}

// Returns the path of the file itself, for a call that doesn't follow links.
fn behind_link(path: Path) -> Path {
  if io.stat_no_follow(path)?.kind == :link { system.any_path(io.real_path(path)) } else { path }
}

fn Stamp.of(file: unix.Metadata) -> Stamp {
  Stamp {
    device: file.device,
    inode: file.inode,
    size: file.size,
    modified: file.modified,
    changed: file.changed,
  }
}

// This ignores `changed` and `device`, since neither a chmod nor a share that's mounted again makes
// an old frame new.
fn is_rewritten(earlier: Stamp, now: Stamp) -> Bool {
  now.inode != earlier.inode or now.size != earlier.size or now.modified != earlier.modified
}

spec fn is_stamp_of(version: Stamp, file: unix.Metadata) -> Bool {
  (version.device, version.inode, version.size) == (file.device, file.inode, file.size)
    and (version.modified, version.changed) == (file.modified, file.changed)
}

spec fn is_left_over(file: unix.Metadata, earlier: Stamp?) -> Bool {
  earlier is some(was)
    and (file.inode, file.size, file.modified) == (was.inode, was.size, was.modified)
}
