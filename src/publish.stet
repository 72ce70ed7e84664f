// Writes the timeline's folder. It's built beside its place, synced, and then swapped with the
// earlier one, so it appears whole or not at all. That one is checked before the swap and after it.
import file_trees
import io
import system { EntryMetadata, TreeOptions, UnpackStep }
import tasks
import unix { FileControl }
import ./access { Access }
import ./earlier
import ./fingerprint { Fingerprint, Hasher }
import ./fixes { Fixes }
import ./ledger { CorrectedCopy, hash_of_name }
import ./marker { marker_name, marker_text, report_name }
import ./patches { Patch, apply, is_patched }
import ./sharing { pass_on }
import ./sources { Sources }
import ./staging { Staging }
import ./timeline { PlannedCopy }

// What goes in a timeline.
pub data Contents { sources: read Sources, copies: [PlannedCopy], fixes: read Fixes, report: Str }

// Returns the names of the copies whose file times the disk couldn't store. `parent` is the folder
// that holds `out`. The caller provides `staging.Keeping`.
pub fn publish(out: Path, parent: Path, contents: Contents) -> List<Text> {
  claim never uses files except [files.read, Staging.open, replace_timeline, Staging.close]
  claim before Staging.open(to, beside) { to == out and beside == parent }
  claim before Writer.step(writer, folder, _) {
    folder == out and writer.copies == contents.copies and writer.fixes == contents.fixes
  }

  place = Staging.open(out, parent)
  Contents { sources, copies, fixes, report } = contents
  writer = Writer { sources, copies, fixes, report }
  replace_timeline(place, out, writer) catch failure {
    place.close() catch _ {}  // `failure` is the one to report.
    fail failure
  }

  place.close()
  with_wrong_times(out, copies)
}

fn replace_timeline(place: Staging, out: Path, take writer: Writer) {
  claim never uses files except [
    files.read,
    file_trees.save_tree_in,
    flush_disk_of,
    share_private_copies,
    Staging.swap,
    Staging.clear,
  ]
  claim before file_trees.save_tree_in(_, name, options, _, _, _) {
    name == staging.new_name and not options.replace_target
  }

  claim before Staging.swap(_) { file_trees.save_tree_in returned _ }
  claim after Staging.swap(_) returned _ { Staging.clear called }

  // This comes first, since the disk may have no room for a third timeline.
  if place.has_leftovers() { place.clear(writer.sources.fingerprints()) }
  place.check_replaceable()

  options = TreeOptions {
    max_total_bytes: Size.largest(),
    max_entries: Size.largest(),
    max_depth: Size.largest(),
    allow_control_chars: true,
    mode: 0o666,
  }

  {
    _ = file_trees.save_tree_in(
      place.hidden,
      staging.new_name,
      options,
      from: none,
      keep_times: true,
      (_, edit bytes) => writer.step(out, edit bytes),
    )

    share_private_copies(place.hidden.subfolder(staging.new_name), out, writer.private)
    place.swap()
  } catch failure {
    // What this can't clear is left for the next run.
    tasks.uncanceled(forever, () => place.clear(writer.copied)) catch _ {}
    fail failure
  }

  tasks.uncanceled(forever, () => place.clear(writer.copied))
}

// A copy whose original not everyone may read. It's written for the user alone.
data PrivateCopy { name: Text, original: Access }

// Opens each copy in the `built` timeline to those who may open its original.
fn share_private_copies(built: io.Folder, out: Path, copies: [PrivateCopy]) {
  claim never uses files except [files.read, io.Folder.open_to_write, pass_on, flush]

  if copies.is_empty() { return }

  // The report has the mode that the umask gives any new file.
  usual = Access.of(built.open(report_name).handle, report_name)
  var has_changed = false
  for each in copies {
    file = built.open_to_write(each.name, create: false)
    if pass_on(each.original, usual, file.handle, each.name) { has_changed = true }
  }

  if has_changed { flush(built, out) }
}

type Stage = starting | copying | finishing

// The copy that's being made. `hasher` sees its original's bytes, and if there are patches,
// `patched` sees its own.
type OpenCopy {
  picture: Size,
  name: Text,
  file: io.File,
  patches: List<Patch>,
  at: Size = 0,
  hasher: Hasher = Hasher.new(),
  patched: Hasher = Hasher.new(),
}

type Writer {
  sources: read Sources,
  copies: [PlannedCopy],
  fixes: read Fixes,
  report: Str,
  stage: Stage = :starting,
  begun: Size = 0,
  open: OpenCopy? = none,
  folders: Set<Text> = Set(),
  copied: Set<Fingerprint> = Set(),
  corrected: List<CorrectedCopy> = [],
  private: List<PrivateCopy> = [],
}
  claim @begun <= @copies.size
  claim if @stage is :starting { @open is none }
  claim if @stage is :finishing { @begun == @copies.size and @open is none }

// Says what goes in the new folder next. It's swapped in once this returns :done.
fn Writer.step(edit self, out: Path, edit bytes: List<u8>) -> UnpackStep {
  claim if succeeds and result is :done {
    @begun == @copies.size
      and @open is none
      and any earlier.check_nothing_lost(folder, copied) returned _ {
        folder == out and copied == @copied
      }
  }

  // The slow flush doesn't come between that check and the swap, so a file saved in it stays put.
  claim before earlier.check_nothing_lost(_, _) {
    FileControl.sync_filesystem called
      or io.Folder.open_to_edit(path: out) failed io.Error { reason: :missing, .. }
  }

  // The copies are begun one by one, each under its planned name and time.
  claim if succeeds and @begun != old @begun {
    @begun == old @begun + 1 and old @open is none and begins(result, @copies[old @begun])
  }

  // Just the bytes that a copy's hasher sees go in its file, but for its patches.
  claim if succeeds and @open is some(open) {
    match old @open {
      none => @begun != old @begun and open.hasher.seen.is_empty() and bytes == old bytes
      some(was) => result is :bytes
        and (old bytes).is_prefix_of(bytes)
        and is_patched(
          open.hasher.seen[was.hasher.seen.size..],
          was.patches,
          was.at,
          bytes[(old bytes).size..],
        )
        and was.hasher.seen.is_prefix_of(open.hasher.seen)
    }
  }

  // Its patches are its picture's, and if it has any, `patched` sees just what goes in its file.
  claim if succeeds and @open is some(open) {
    match old @open {
      none => open.patches == (@fixes.patches.get(@copies[old @begun].picture) else [])
        and open.patched.seen.is_empty()
      some(was) => open.patches == was.patches
        and (was.patches.is_empty()
          or open.patched.seen == was.patched.seen + bytes[(old bytes).size..])
    }
  }

  // Nothing is listed as a corrected copy but what was written, with what it was made from.
  claim every each in @corrected {
    (old @corrected).has(each)
      or (old @open is some(was)
        and not was.patches.is_empty()
        and @open is none
        and each.written.is_of(was.patched.seen)
        and each.original.is_of(was.hasher.seen))
  }

  // A copy goes on to its original's end, and nothing else counts as copied.
  claim if old @open is not none and @open is none { io.File.next_at returned none }
  claim every found in @copied {
    (old @copied).has(found)
      or (old @open is some(was) and @open is none and found.is_of(was.hasher.seen))
  }

  match @stage {
    :starting => {
      earlier.check_sizes(out, Set.of(@sources.album.pictures.map(each => each.original.size)))
      @stage = :copying
      bytes.extend(@report)
      :file(report_name, EntryMetadata {})
    }
    :copying if @open is not none => @continue_copy(edit bytes)
    :copying if @begun < @copies.size => @begin_copy()
    :copying => {
      @stage = :finishing
      bytes.extend(marker_text(Fingerprint.of(@report), @corrected))
      :file(marker_name, EntryMetadata {})
    }
    :finishing => {
      flush_disk_of(out)
      earlier.check_nothing_lost(out, @copied)
      :done
    }
  }
}

spec fn begins(step: UnpackStep, planned: PlannedCopy) -> Bool {
  step is :file(name, kept)
    and name == planned.name
    and kept.modified is some(second)
    and 1_000 * second <= planned.modified < 1_000 * (second + 1)
}

// Starts the next copy, or first makes a folder that it needs.
fn Writer.begin_copy(edit self) -> UnpackStep {
  proved require @stage is :copying
  claim before Sources.open(_, picture) { picture == (old @copies[@begun]).picture }

  planned = @copies[@begun]
  for end, byte in planned.name.bytes {
    if byte == '/' and not @folders.has(planned.name[..end]) {
      @folders.add(planned.name[..end])
      return :folder(planned.name[..end], EntryMetadata {})
    }
  }

  file = @sources.open(planned.picture)
  original = Access.of(file.handle, file.name)
  is_public = original.for_everyone().can_read
  if not is_public { @private.push(PrivateCopy { name: planned.name, original }) }

  mode = if is_public { 0o666 } else { 0o600 }
  patches = @fixes.patches.get(planned.picture) else []
  @open = OpenCopy { picture: planned.picture, name: planned.name, file, patches }
  @begun += 1
  :file(planned.name, EntryMetadata { mode, modified: planned.modified.floor_div(1_000) })
}

fn Writer.continue_copy(edit self, edit bytes: List<u8>) -> UnpackStep {
  edit open = @open else panic("a copy has been begun")
  (start, filled) = (open.at, bytes.size)
  if open.file.next_at(edit open.at) is some(piece) {
    open.hasher.add(piece)
    bytes.append(piece)
    if not open.patches.is_empty() {
      apply(open.patches, start, edit bytes[filled..])
      open.patched.add(bytes[filled..])
    }
  } else {
    @sources.check_unchanged(open.picture, open.file)
    original = open.hasher.fingerprint()
    @copied.add(original)
    if not open.patches.is_empty() {
      written = open.patched.fingerprint()
      @corrected.push(CorrectedCopy { name_hash: hash_of_name(open.name), written, original })
    }

    @open = none
  }

  :bytes
}

// The save flushes the copies itself, but only after the last step. If they're on the disk already,
// that's quick. Some disks, such as FAT and network ones, answer that this can't be done.
fn flush_disk_of(out: Path) {
  claim never uses files except [files.read, io.Folder.open_to_edit, FileControl.sync_filesystem]
  claim if succeeds {
    FileControl.sync_filesystem called
      or io.Folder.open_to_edit(path: out) failed io.Error { reason: :missing, .. }
  }

  folder = io.Folder.open_to_edit(out) catch io.Error { reason: :missing, .. } { return }
  flush(folder, out)
}

fn flush(folder: io.Folder, out: Path) {
  match FileControl.sync_filesystem(folder.handle) {
    :done | :failed(:invalid) => {}
    :failed(reason) => fail io.error(out, reason)
    :canceled => fail io.error(out, :canceled)
    :timed_out | :malformed => fail io.error(out, :other)
  }
}

// A disk silently keeps the nearest time that it can. FAT's are two seconds apart.
fn with_wrong_times(out: Path, copies: [PlannedCopy]) -> List<Text> {
  folder = io.Folder.open_to_read(out)
  copies.filter_map(planned => {
    kept = (try folder.stat(planned.name)).modified.seconds
    if (kept - planned.modified.floor_div(1_000)).abs() > 1 { planned.name } else { none }
  })
}
