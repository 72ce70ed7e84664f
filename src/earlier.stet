// Decides whether the folder that's already at the output's place may be replaced.
//
// It has to be an earlier timeline, and the new one has to hold the bytes of every file in it. That
// one rule protects a file that someone added, a copy that they retouched, and a copy whose
// original has since been deleted.
import io
import xxh
import ./refusal { Refusal, refusal }

// A hidden file that marks a folder as a timeline.
pub const marker_name = ".straighten-timeline"

pub const report_name = "report.txt"

pub data Fingerprint { size: Int, hash: u64 }

// A quick look, to save copying for minutes and then giving up. `sizes` are those of the originals.
pub fn check_sizes(out: Path, sizes: Set<Int>) {
  for entry in files_at_stake(out) {
    if not sizes.has(entry.stat.size) { fail would_be_lost(out, entry.name) }
  }
}

// `copied` has the fingerprints of the new timeline's files.
pub fn check_nothing_lost(out: Path, copied: Set<Fingerprint>) {
  entries = files_at_stake(out)
  for entry in entries {
    var hash = xxh.Xxh64.new()
    io.Folder.open_to_read(out).open(entry.name).read_with(piece => hash.add(piece))
    if not copied.has(Fingerprint { size: entry.stat.size, hash: hash.digest() }) {
      fail would_be_lost(out, entry.name)
    }
  }

  // Reading them all takes long enough for someone to save a file there.
  if files_at_stake(out) != entries { fail io.error(out, :changed) }
}

// Returns the files that replacing the folder would remove, apart from those that each run writes.
fn files_at_stake(out: Path) -> List<io.Entry> {
  folder = io.Folder.open_to_read(out) catch io.Error { reason: :missing, .. } { return [] }
  entries = folder.walk(enter: _ => true)
  if not entries.is_empty() and not folder.exists(marker_name) {
    fail refusal("{folder.name} isn't empty, and isn't an earlier timeline")
  }

  if entries.first_where(entry => entry.stat.kind is not (:file | :folder)) is some(special) {
    fail would_be_lost(out, special.name)
  }

  entries.filter(entry => {
    entry.stat.kind is :file and entry.name != marker_name and entry.name != report_name
  })
}

fn would_be_lost(out: Path, name: Str) -> Refusal {
  refusal(
    "replacing {out.display()} would lose {name}, which isn't a copy of any of these originals. "
      + "Move it away, or choose another --out"
  )
}
