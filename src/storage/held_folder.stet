// Keeps a command in the folder that it locked, even if that's moved or a link to it is switched.
//
// server/wal can only be given a path, and opens files by it even as it closes. So a held folder
// answers each open and stat of a path that's inside it, from the open folder. Other operations
// still go by path, so remove, rename or save a file through `folder`.
//
// Each step of a change takes the held folder, as `turn`, and so does every function that writes to
// the store's files. A helper that takes a bare `store_path` only reads or syncs them.
import error
import io
import system { At, Disk, FileAccess, Fs, OpenMode }
import unix { FileInfo }

internal type HeldFolder {
  pub readonly path: Path,
  pub readonly folder: io.Folder,
  identity: io.Stat,
  lock: io.Lock,
}

// Waits until no other command has `folder`, which was opened at `path`.
internal fn HeldFolder.new(path: Path, take folder: io.Folder) -> HeldFolder {
  identity = folder.stat() else fail folder.error("", :missing)
  lock = folder.lock()
  HeldFolder { path, folder, identity, lock }
}

fn HeldFolder.is_at_its_path(self) -> Bool {
  // `io.stat` would be answered from the open folder. The dot makes this follow a link.
  Fs.stat_path(:path("{@path}/.")) is :ok(found) and found.is_same_file(@identity)
}

internal fn HeldFolder.fail_if_moved(self) {
  if not @is_at_its_path() {
    fail error.other("the store was moved or replaced meanwhile")
  }
}

// These are the same for data, data/ and ./data/.
fn names_in(path: Path) -> List<Text> {
  path.display().split('/').filter(name => name is not "" | ".").map(name => Text(name))
}

// Returns where to find what was at `at` when the folder was opened.
fn HeldFolder.locate(self, at: At) -> At {
  :path(path) = at else return at
  (outer, whole) = (names_in(@path), names_in(path))
  if whole.first_items(outer.size) != outer[..] { return at }
  below = @folder.handle.below(whole[outer.size..].join("/"))

  // A file may be a link to elsewhere in the store, which only a path can follow.
  is_link = Fs.stat_path(below) is :ok(found) and found.kind is :link
  if is_link and @is_at_its_path() { at } else { below }
}

pub HeldFolder is Disk {
  fn open(self, at: At, mode: OpenMode, access: FileAccess) -> Disk.open {
    Disk.open(@locate(at), mode, access)
  }

  forward open_like,
    open_to_change,
    open_above,
    save_target,
    draft,
    draft_in_turn,
    draft_like,
    create_to_replace,
    publish,
    copy_range,
    read_at,
    read_at_yielding,
    write_at,
    sync,
    sync_yielding,
    resize,
    reserve,
    truncate_and_reopen,
    size,
    stat_file,
    lock,
    is_locked,
    sync_parent,
    unlink,
    keep_open,
    free_space,
    close,
    real_path
}

pub HeldFolder is FileInfo {
  fn stat(self, at: At, follow: Bool) -> FileInfo.stat { FileInfo.stat(@locate(at), follow) }

  forward stat_of,
    id_of,
    open_parent,
    read_folder,
    read_names,
    read_link_in,
    disk_space,
    get_attribute,
    read_attributes,
    check_access,
    has_writer_in,
    real_path_of,
    take_cause,
    forget_causes,
    are_new_files_private
}
