// The hidden folder beside a timeline, where the new one is built and the old one is checked once
// it's been swapped out. Its lock turns a second run away.
//
// After a kill, nothing says which of the two is in there. So neither is ever removed whole.
import file_details
import io
import system
import unix { Process }
import ./access { Access }
import ./fingerprint { Fingerprint }
import ./refusal { NotWritten, not_written }
import ./sharing { pass_on, set_mode }
import ./spares { is_on_same_mount, remove_spares }

// Where the new timeline is built. A swap puts the old one there.
pub const new_name = "new"

// Where the old timeline goes if the disk can't swap.
const aside_name = "old"

const lock_name = "lock"

// Hears of files that can't be spared, and are kept in a folder beside the timeline.
pub port Keeping {
  // Has to get the right to make that folder.
  prepare()

  // Tells the user where they are.
  announce(folder: Str)
}

// `name` is the timeline's in `parent`.
pub type Staging {
  out: Path,
  parent: io.Folder,
  name: Text,
  pub readonly hidden: io.Folder,
  lock: io.File,
}

// `parent_path` is the folder that holds `out`.
pub fn Staging.open(out: Path, parent_path: Path) -> Staging {
  name = name_of(out) else fail io.error(out, :invalid)
  parent = io.Folder.open_to_edit(parent_path) catch e { fail io.error(out, e.reason) }
  (hidden, lock) = lock_hidden(parent, hidden_name(out)) catch e {
    _ = parent.remove_folder_if_empty(hidden_name(out)) catch _ {}  // `e` is the one to report.

    // What's missing was removed by a run that has just finished.
    fail if e.reason is :busy | :missing { busy(out) } else { not_written(io.error(out, e.reason)) }
  }

  Staging { out, parent, name, hidden, lock }
}

pub fn hidden_name(out: Path) -> Text {
  name = name_of(out) else ""
  tail = if name.size > max_stem_bytes { "~{Fingerprint.of(name).hash}" } else { "" }
  ".partial-timeline-of-{name.first_bytes(max_stem_bytes)}{tail}"
}

// Leaves room in 255 bytes for what's added to a timeline's name.
const max_stem_bytes = 200

fn name_of(out: Path) -> Text? { system.decode_file_name((try out.name()).bytes) }

fn busy(out: Path) -> NotWritten { NotWritten { message: "{out.display()} is busy" } }

fn lock_hidden(parent: io.Folder, name: Str) -> (io.Folder, io.File) {
  parent.make_folders(name, mode: 0o700)
  hidden = parent.subfolder(name)

  // In a folder like /tmp, anyone could have made it.
  is_sticky = (file_details.metadata_of(parent).mode & 0o1000) != 0
  if is_sticky and file_details.metadata_of(hidden).user != Process.user() {
    fail parent.error(name, :busy)
  }

  // A run removes its lock's file before it lets go.
  lock = hidden.open_to_write(lock_name, durable: false)
  lock.lock(0s)
  if not (hidden.stat(lock_name) is some(named) and named.is_same_file(lock.stat())) {
    fail parent.error(name, :busy)
  }

  (hidden, lock)
}

// Removes the hidden folder, unless a timeline is still in it.
pub fn Staging.close(take self) {
  claim never uses files except [files.read, io.Folder.remove, io.Folder.remove_folder_if_empty]
  claim before io.Folder.remove(_, name, _) { name == lock_name }

  Staging { out, parent, hidden, lock, .. } = take self
  hidden.remove(lock_name, durable: false)
  _ = take lock  // NFS keeps an open file's name.
  _ = parent.remove_folder_if_empty(hidden_name(out))
}

// Fails if what's in the timeline's place couldn't be removed, or is another user's. Another
// group's fails only if it has no ACL, and its mode treats that group differently from others.
pub fn Staging.check_replaceable(self) {
  top = file_details.metadata_in(@parent, @name) else return
  if top.kind is not :folder {
    kind = if top.kind is :link { "link" } else { "file" }
    fail NotWritten {
      message: "{@out.display()}: it's a {kind}, and only a folder can be replaced",
    }
  }

  fresh = file_details.metadata_of(@hidden)
  if top.user != fresh.user {
    fail NotWritten { message: "{@out.display()}: it belongs to another user" }
  }

  // With an ACL, the mode doesn't show what the group may do.
  earlier = Access.of_folder(@parent.subfolder(@name))
  if earlier.group != fresh.group and earlier.depends_on_group() and earlier.grants.is_empty() {
    fail io.error(@out, :denied)
  }

  @check_removable(@name, fresh.user)
  _ = @parent.walk(@name, below => {
    @check_removable("{@name}/{below}", fresh.user)
    true
  })
}

fn Staging.check_removable(self, path: Str, user: Int) {
  if not is_on_same_mount(@parent, path) { fail @parent.error(path, :cross_device) }
  folder = file_details.metadata_of(@parent.subfolder(path))
  if Process.user() != 0 and (folder.user != user or (folder.mode & 0o700) != 0o700) {
    fail @parent.error(path, :denied)
  }
}

// Puts the new timeline in its place, and any old one in the hidden folder.
pub fn Staging.swap(self) {
  claim never uses files except [
    files.read,
    pass_on,
    io.Folder.sync,
    io.Folder.swap,
    io.Folder.rename_new,
  ]

  built = "{hidden_name(@out)}/{new_name}"
  if @timeline_access() is some(earlier) {
    // A private timeline stays private.
    folder = @hidden.subfolder(new_name)
    if pass_on(earlier, Access.of_folder(folder), folder.handle, @out.display()) { folder.sync() }

    if @parent.swap(built, @name) { return }
    @parent.rename_new(@name, aside_name, into: @hidden)
  }

  @parent.rename_new(built, @name)
}

// Returns none if no folder is in the timeline's place.
fn Staging.timeline_access(self) -> Access? {
  if (try @parent.stat(@name)).kind is not :folder { return none }
  Access.of_folder(@parent.subfolder(@name))
}

// Whether a run that was stopped has left a timeline here.
pub fn Staging.has_leftovers(self) -> Bool {
  @hidden.exists(new_name) or @hidden.exists(aside_name)
}

// Clears the hidden folder of timelines. What isn't among the `copied` goes to a visible folder.
pub fn Staging.clear(self, copied: Set<Fingerprint>) {
  claim never uses files except [
    files.read,
    io.Folder.sync,
    io.Folder.rename_new,
    io.Folder.remove_folder_if_empty,
    remove_spares,
    set_mode,
  ]
  claim before remove_spares(_, among) { among == copied }

  // Otherwise a power cut could undo the swap, and bring back a timeline that's been emptied.
  @hidden.sync()
  @parent.sync()

  // With both here, the new one never took the place that the old one had left.
  if @hidden.exists(aside_name) and @hidden.exists(new_name) {
    if @parent.exists(@name) {
      @keep(aside_name)
    } else {
      @hidden.rename_new(aside_name, @name, into: @parent)
    }
  }

  for name in [new_name, aside_name] {
    stat = @hidden.stat(name) else continue
    if stat.kind is :folder { remove_spares(@hidden.subfolder(name), copied) }
    if @hidden.remove_folder_if_empty(name) { continue }

    // After a kill, this can be a new timeline that was never made as private as the old one.
    if stat.kind is :folder and @timeline_access() is some(limit) {
      folder = @hidden.subfolder(name)
      set_mode(Access.of_folder(folder).narrowed_to(limit), folder.handle, folder.name)
    }

    @keep(name)
  }
}

// Moves this out of the hidden folder, to the first name that's free.
fn Staging.keep(self, name: Str) {
  Keeping.prepare()
  stem = "{@name.first_bytes(max_stem_bytes).trim_chars(".")}-kept"
  var kept = copy stem, number = 1
  while @parent.exists(kept) {
    number += 1
    kept = "{stem}-{number}"
  }

  // The folder is named before the sync, which could fail.
  @hidden.rename_new(name, kept, durable: false, into: @parent)
  Keeping.announce(@parent.name_of(kept))
  @parent.sync()
}
