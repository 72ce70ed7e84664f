// Decides whether the folder that's already at the output's place may be replaced.
//
// It has to be an earlier timeline, and every file in it that a run didn't make up has to be an
// untouched copy of an original that the new one has. That one rule protects a file that someone
// added, a copy that they retouched, notes in the report, and a copy whose original is gone.
import io
import ./fingerprint { Fingerprint }
import ./marker { is_as_written, marker_name, read_ledger }
import ./refusal { Refusal, refusal }

// A quick look, to save copying for minutes and then giving up. `sizes` are those of the originals.
pub fn check_sizes(out: Path, sizes: Set<Int>) {
  for entry in files_at_stake(out) {
    if not sizes.has(entry.stat.size) { fail would_be_lost(out, entry.name) }
  }
}

// `copied` has the fingerprints of the originals that the new timeline was made from.
pub fn check_nothing_lost(out: Path, copied: Set<Fingerprint>) {
  claim never uses files except [files.read]

  // It passes only if the files that were checked are those that the folder has at the end.
  claim if succeeds {
    last files_at_stake(listed) returned entries
      and listed == out
      and any check_copied(folder, checked, among) returned _ {
        folder == out and checked == entries and among == copied
      }
  }

  entries = files_at_stake(out)
  check_copied(out, entries, copied)

  // Reading them all takes long enough for someone to save a file there.
  if files_at_stake(out) != entries { fail io.error(out, :changed) }
}

fn check_copied(out: Path, entries: [io.Entry], copied: Set<Fingerprint>) {
  claim before io.Folder.open_to_read(path) { path == out }
  claim if succeeds {
    every entry in entries {
      any Fingerprint.read(_, name) returned found {
        name == entry.name
          and any read_ledger(_) returned ledger { ledger.is_copy(name, found, copied) }
      }
    }
  }

  if entries.is_empty() { return }
  folder = io.Folder.open_to_read(out)
  ledger = read_ledger(folder)
  for entry in entries {
    if not ledger.is_copy(entry.name, Fingerprint.read(folder, entry.name), copied) {
      fail would_be_lost(out, entry.name)
    }
  }
}

// Returns the files that replacing the folder would remove, but for an unedited marker and report.
fn files_at_stake(out: Path) -> List<io.Entry> {
  claim before io.Folder.open_to_read(path) { path == out }
  claim if succeeds {
    io.Folder.walk returned _ or io.Folder.open_to_read failed io.Error { reason: :missing, .. }
  }

  // Only an empty folder or an earlier timeline passes.
  claim if succeeds {
    io.Folder.exists(path: marker_name) returned true
      or every io.Folder.walk(_, _, _, _) returned entries { entries.is_empty() }
  }

  // Nothing in it is passed over but folders, and those two files if they're as they were written.
  claim if succeeds {
    after io.Folder.walk(_, below, _, _) returned entries {
      below == "" and every entry in entries {
        entry.stat.kind is :folder
          or (entry.stat.kind is :file
            and (result.has(entry) or is_as_written(name: entry.name) returned true))
      }
    }
  }

  folder = io.Folder.open_to_read(out) catch io.Error { reason: :missing, .. } { return [] }
  entries = folder.walk(enter: _ => true)
  if not entries.is_empty() and not folder.exists(marker_name) {
    fail refusal("{folder.name} isn't empty, and isn't an earlier timeline")
  }

  if entries.first_where(entry => entry.stat.kind is not (:file | :folder)) is some(special) {
    fail would_be_lost(out, special.name)
  }

  var at_stake = List<io.Entry>()
  for entry in entries {
    if entry.stat.kind is :file and not is_as_written(folder, entry.name) { at_stake.push(entry) }
  }

  at_stake
}

fn would_be_lost(out: Path, name: Str) -> Refusal {
  refusal(
    "replacing {out.display()} would lose {name}, which isn't a copy of any of these originals. "
      + "Move it away, or choose another --out"
  )
}
