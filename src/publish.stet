// Writes the timeline's folder. It's built beside its place, synced, and then renamed, so it
// appears whole or not at all.
import file_details
import file_trees
import io
import system { EntryMetadata, TreeOptions, UnpackStep }
import ./sources { Sources }
import ./timeline { PlannedCopy }

const report_name = "report.txt"

// Returns the names of the copies whose file times the disk couldn't store.
pub fn publish(out: Path, sources: Sources, copies: [PlannedCopy], report: Str) -> List<Text> {
  options = TreeOptions {
    max_total_bytes: Size.largest(),
    max_entries: Size.largest(),
    max_depth: Size.largest(),
    allow_control_chars: true,
    mode: 0o666,
    allow_empty_target: true,
  }

  var copier = Copier {}, has_report = false
  _ = file_trees.save_tree(out, options, from: none, keep_times: true, (_, edit bytes) => {
    if copier.step(sources, copies, edit bytes) is some(step) { return step }
    if has_report { return :done }
    has_report = true
    bytes.extend(report)
    :file(report_name, EntryMetadata {})
  })

  with_wrong_times(out, copies)
}

// `begun` counts the copies that have been started. The last of them is being read from `open`.
type Copier { begun: Size = 0, open: io.File? = none, at: Size = 0, folders: Set<Text> = Set() }

// Makes a folder for the next copy, starts it, or adds a piece. Returns none once they're all made.
fn Copier.step(
  edit self,
  sources: Sources,
  copies: [PlannedCopy],
  edit bytes: List<u8>,
) -> UnpackStep? {
  if @open is some(file) {
    if file.next_at(edit @at) is some(piece) {
      bytes.append(piece)
    } else {
      sources.check_unchanged(copies[@begun - 1].picture, file)
      @open = none
    }

    return :bytes
  }

  planned = try copies.get(@begun)
  for end, byte in planned.name.bytes {
    if byte == '/' and not @folders.has(planned.name[..end]) {
      @folders.add(planned.name[..end])
      return :folder(planned.name[..end], EntryMetadata {})
    }
  }

  file = sources.open(planned.picture)

  // The original's mode is passed on so that a private picture's copy is private too.
  mode = file_details.metadata_of(file).mode & 0o777
  (@begun, @open, @at) = (@begun + 1, file, 0)
  :file(planned.name, EntryMetadata { mode, modified: planned.modified.floor_div(1_000) })
}

// A disk silently keeps the nearest time that it can. FAT's are two seconds apart.
fn with_wrong_times(out: Path, copies: [PlannedCopy]) -> List<Text> {
  folder = io.Folder.open_to_read(out)
  copies.filter_map(planned => {
    kept = (try folder.stat(planned.name)).modified.seconds
    if (kept - planned.modified.floor_div(1_000)).abs() > 1 { planned.name } else { none }
  })
}
