// Empties a timeline that's been swapped out, but for what would be lost.
//
// A program that has the folder open can still save there. So each file is removed just after its
// own check, and a folder only if that leaves it empty.
import file_details
import io
import unix { FileInfo }
import ./fingerprint { Fingerprint }
import ./ledger { Ledger }
import ./marker { is_as_written, marker_name, read_ledger }

// `copied` has the fingerprints of originals that are kept elsewhere.
pub fn remove_spares(timeline: io.Folder, copied: Set<Fingerprint>) {
  claim never uses files except [
    files.read,
    io.Folder.sync,
    io.Folder.remove,
    io.Folder.remove_folder_if_empty,
  ]
  claim before io.Folder.remove(_, name, _) {
    last is_spare(_, entry, _, among) returned true and entry.name == name and among == copied
  }

  claim before is_spare(_, _, known, _) {
    known.listed.is_empty() or last read_ledger returned found and found.listed == known.listed
  }

  entries = timeline.walk(
    enter: below => is_on_same_mount(timeline, below) catch e {
      fail_unless_interfered(e)
      false
    },
    on_failure: (_, e) => fail_unless_interfered(e),
  )

  ledger = read_ledger(timeline) catch e {
    fail_unless_interfered(e)
    Ledger.of([])
  }

  // Going backward empties a folder before its turn. The marker comes last, once the other removals
  // are on the disk, since after a kill only it says that the report and corrected copies are
  // spare.
  for entry in reverse entries.sorted_by(each => each.name != marker_name) {
    {
      if entry.name == marker_name { timeline.sync() }
      if entry.stat.kind is :folder {
        is_gone = timeline.remove_folder_if_empty(entry.name, durable: false)
        if not is_gone { timeline.sync(entry.name) }
      } else if is_spare(timeline, entry, ledger, copied) {
        timeline.remove(entry.name, durable: false)
      }
    } catch e {
      fail_unless_interfered(e)
    }
  }
}

fn is_spare(
  timeline: io.Folder,
  entry: io.Entry,
  ledger: Ledger,
  copied: Set<Fingerprint>,
) -> Bool {
  claim if succeeds and result {
    is_as_written(name: entry.name) returned true
      or any Fingerprint.read(_, name) returned found {
        name == entry.name and ledger.is_copy(name, found, copied)
      }
  }

  entry.stat.kind is :file
    and (is_as_written(timeline, entry.name)
      or ledger.is_copy(entry.name, Fingerprint.read(timeline, entry.name), copied))
    and timeline.is_open_for_writing(entry.name) != true
    and timeline.stat(entry.name) == entry.stat
}

// What someone else has moved or locked away is left as it is.
fn fail_unless_interfered(e: io.Error) {
  if e.reason is not (:missing | :denied | :busy | :changed) { fail e }
}

// What's mounted in a timeline isn't part of it, and could even be the originals.
pub fn is_on_same_mount(top: io.Folder, below: Str) -> Bool {
  mount_of(top.subfolder(below)) == mount_of(top)
}

fn mount_of(folder: io.Folder) -> Int {
  if FileInfo.id_of(folder.handle) is :ok(identity) { return identity.mount }
  file_details.metadata_of(folder).device
}
