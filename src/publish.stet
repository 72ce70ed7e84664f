// Writes the timeline's folder. It's built beside its place, synced, and then swapped with the
// earlier one, so it appears whole or not at all. A second run is locked out meanwhile.
import file_details
import file_trees
import io
import system { EntryMetadata, TreeOptions, UnpackStep }
import xxh
import ./earlier { Fingerprint, marker_name, report_name }
import ./sources { Sources }
import ./timeline { PlannedCopy }

const marker_text = "This folder is a timeline. The next run of straighten may replace it.\n"

// Returns the names of the copies whose file times the disk couldn't store.
pub fn publish(out: Path, sources: Sources, copies: [PlannedCopy], report: Str) -> List<Text> {
  options = TreeOptions {
    max_total_bytes: Size.largest(),
    max_entries: Size.largest(),
    max_depth: Size.largest(),
    allow_control_chars: true,
    mode: 0o666,
    allow_empty_target: true,
    replace_target: true,
  }

  var writer = Writer { sources, copies, report }
  _ = file_trees.save_tree(out, options, from: none, keep_times: true, (_, edit bytes) => {
    writer.step(out, edit bytes)
  })

  with_wrong_times(out, copies)
}

type Stage = starting | copying | finishing

// The copy that's being made.
type OpenCopy { picture: Size, file: io.File, at: Size = 0, hash: xxh.Xxh64 = xxh.Xxh64.new() }

type Writer {
  sources: read Sources,
  copies: [PlannedCopy],
  report: Str,
  stage: Stage = :starting,
  begun: Size = 0,
  open: OpenCopy? = none,
  folders: Set<Text> = Set(),
  copied: Set<Fingerprint> = Set(),
}

// Says what goes in the new folder next. The earlier folder is replaced once this returns :done.
fn Writer.step(edit self, out: Path, edit bytes: List<u8>) -> UnpackStep {
  claim if succeeds and result is :done { earlier.check_nothing_lost returned _ }

  match @stage {
    :starting => {
      earlier.check_sizes(out, Set.of(@sources.album.pictures.map(each => each.original.size)))
      @stage = :copying
      bytes.extend(marker_text)
      :file(marker_name, EntryMetadata {})
    }
    :copying if @open is not none => @continue_copy(edit bytes)
    :copying if @begun < @copies.size => @begin_copy()
    :copying => {
      @stage = :finishing
      bytes.extend(@report)
      :file(report_name, EntryMetadata {})
    }
    :finishing => {
      earlier.check_nothing_lost(out, @copied)
      :done
    }
  }
}

// Starts the next copy, or first makes a folder that it needs.
fn Writer.begin_copy(edit self) -> UnpackStep {
  planned = @copies[@begun]
  for end, byte in planned.name.bytes {
    if byte == '/' and not @folders.has(planned.name[..end]) {
      @folders.add(planned.name[..end])
      return :folder(planned.name[..end], EntryMetadata {})
    }
  }

  file = @sources.open(planned.picture)

  // The original's mode is passed on so that a private picture's copy is private too.
  mode = file_details.metadata_of(file).mode & 0o777
  @open = OpenCopy { picture: planned.picture, file }
  @begun += 1
  :file(planned.name, EntryMetadata { mode, modified: planned.modified.floor_div(1_000) })
}

fn Writer.continue_copy(edit self, edit bytes: List<u8>) -> UnpackStep {
  edit open = @open else panic("a copy has been begun")
  if open.file.next_at(edit open.at) is some(piece) {
    open.hash.add(piece)
    bytes.append(piece)
  } else {
    @sources.check_unchanged(open.picture, open.file)
    @copied.add(Fingerprint { size: open.at, hash: open.hash.digest() })
    @open = none
  }

  :bytes
}

// A disk silently keeps the nearest time that it can. FAT's are two seconds apart.
fn with_wrong_times(out: Path, copies: [PlannedCopy]) -> List<Text> {
  folder = io.Folder.open_to_read(out)
  copies.filter_map(planned => {
    kept = (try folder.stat(planned.name)).modified.seconds
    if (kept - planned.modified.floor_div(1_000)).abs() > 1 { planned.name } else { none }
  })
}
