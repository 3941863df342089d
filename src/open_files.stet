// Finds out from /proc which files and sockets some processes can write to.
import file_details
import system { FileTime }
import unix
import ./proc_files { Mount, namespace_of, numbers_in, parsed }

pub type OpenFiles {
  by_descriptor: Set<(Int, Int)> = Set(),
  // Only the inode is kept, because btrfs and overlayfs show another device here than to stat.
  by_mapping: Set<Int> = Set(),
  pub readonly in_memory: Map<(Int, Int), MemoryFile> = Map(),  // by device and inode
  pub readonly sockets: Set<Int> = Set(),  // the inodes of those that they hold, of any kind
  mounts: Map<Int, Mount> = Map(),
  mount_namespaces: Set<Int?> = Set(),  // those whose mounts have been read
}

// A file in tmpfs, or from memfd_create. `bytes` leaves out its holes, and `offset` is the furthest
// of the descriptors that can write to it.
pub data MemoryFile { bytes: Int, offset: Int, modified: FileTime }

pub fn OpenFiles.empty() -> OpenFiles { OpenFiles {} }

pub fn OpenFiles.has(self, device: Int, inode: Int) -> Bool {
  @by_descriptor.has((device, inode)) or @by_mapping.has(inode)
}

// Unless it `examines_files`, this leaves out all that are on a mount.
pub fn OpenFiles.add_those_of(edit self, thread: Int, examines_files: Bool) {
  @add_mounts(thread)
  for descriptor in numbers_in("/proc/{thread}/fd") {
    @add_unless_closed(thread, descriptor, examines_files)
  }

  if examines_files {
    @by_mapping.extend(parsed("/proc/{thread}/maps", proc_files.parse_writable_mappings))
  }
}

fn OpenFiles.add_mounts(edit self, thread: Int) {
  namespace = namespace_of(thread, "mnt")
  if @mount_namespaces.has(namespace) { return }
  for mount in parsed("/proc/{thread}/mountinfo", proc_files.parse_mounts) {
    @mounts[mount.id] = mount
  }

  @mount_namespaces.add(namespace)
}

// Following a descriptor's link takes several steps, and is denied if it's closed between them. One
// that keeps being opened again can do that many times running, but a real denial lasts.
const tries_for_descriptor = 30

fn OpenFiles.add_unless_closed(edit self, thread: Int, descriptor: Int, examines_files: Bool) {
  for tries in 1..=tries_for_descriptor {
    @add_descriptor(thread, descriptor, examines_files) catch e {
      if e.reason is :denied and tries < tries_for_descriptor { continue }
      if e.reason is not :missing { fail e }
    }

    return
  }
}

fn OpenFiles.add_descriptor(edit self, thread: Int, descriptor: Int, examines_files: Bool) {
  info = parsed("/proc/{thread}/fdinfo/{descriptor}", proc_files.parse_descriptor)

  // Examining an open file can reach a file server. Sockets and memfds aren't on a listed mount.
  mount = if info.mount is some(id) { @mounts.get(id) } else { none }
  if not info.is_writable or (mount is not none and not examines_files) { return }
  link: Path = "/proc/{thread}/fd/{descriptor}"
  file = file_details.metadata(link.any_links(), true) else return
  @by_descriptor.add((file.device, file.inode))
  if file.kind is :socket { @sockets.add(file.inode) }

  // Linux refuses a splice to a descriptor that appends, and other programs may share such a log.
  if file.kind is :file and mount?.is_in_memory != false and not info.appends {
    @add_memory_file(file, info.offset else 0)
  }
}

fn OpenFiles.add_memory_file(edit self, file: unix.Metadata, offset: Int) {
  id = (file.device, file.inode)
  @in_memory[id] = MemoryFile {
    bytes: min(file.size, file.blocks * 512),
    offset: max(offset, @in_memory.get(id)?.offset else 0),
    modified: file.modified,
  }
}
