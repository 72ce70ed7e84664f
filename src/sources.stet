// Finds the originals in the photographers' folders, which are only ever opened to read.
import io
import ./album { Album, Folder, Original }
import ./copy_names { is_corrected_copy }
import ./exif
import ./fingerprint { Fingerprint }
import ./marker { marker_name }
import ./refusal { refusal }
import ./units { Millis }

// `folders` are in the order of the album's names. `skipped` has the paths of links and the like.
pub type Sources {
  pub readonly album: Album,
  pub readonly skipped: List<Text>,
  folders: List<io.Folder>,
}

pub fn Sources.scan(paths: [Path]) -> Sources {
  // The album is made of what was found, with a folder for each path.
  claim if succeeds {
    last Album.of(listed) returned made and made == result.album and listed.size == paths.size
  }

  claim before Album.of(listed) {
    every each in listed {
      any find_originals(_, _) returned files { files == each.originals }
    }
  }

  // Sorting makes the result the same however the command line is ordered.
  named = paths.map(path => (name_of(path), path)).sorted_by(((name, _)) => name)
  check_distinct(named)

  var folders = List<io.Folder>(), found = List<Folder>(), skipped = List<Text>()
  for (name, path) in named {
    folder = io.Folder.open_to_read(path)
    originals = find_originals(folder, edit skipped)

    // This is most likely a card that isn't mounted.
    if originals.is_empty() { fail refusal("{folder.name} has no pictures") }
    found.push(Folder { name, originals })
    folders.push(folder)
  }

  Sources { album: Album.of(found), skipped, folders }
}

// These originals are corrected copies from a timeline.
pub data StrayCopies { paths: List<Text> }

// Such a copy would be corrected twice.
pub fn Sources.check_no_copies(self) {
  strays = @album.pictures.filter(picture => is_corrected_copy(picture.original))
  if not strays.is_empty() {
    fail StrayCopies { paths: strays.map(each => @album.path_of(each)) }
  }
}

// Opens the original of the picture at this position in the album.
pub fn Sources.open(self, position: Size) -> io.File {
  picture = @album.pictures[position]
  @folders[picture.folder].open(picture.original.name)
}

// Reads every original to its end.
pub fn Sources.fingerprints(self) -> Set<Fingerprint> {
  Set.of(@album.pictures.map(each => Fingerprint.read(@folders[each.folder], each.original.name)))
}

// Fails if the file isn't as it was when its time was read, as when it's still being uploaded.
pub fn Sources.check_unchanged(self, position: Size, file: io.File) {
  (stat, original) = (file.stat(), @album.pictures[position].original)
  if stat.size != original.size or modified_ms(stat) != original.modified {
    fail file.error(:changed)
  }
}

// Writing inside a photographer's folder would change it, and feed the copies to the next run.
pub fn check_outside(out: Path, paths: [Path]) {
  for path in paths {
    if io.is_within(out, path) or io.is_within(path, out) {
      fail refusal("{out.display()} has to be apart from the originals in {path.display()}")
    }
  }
}

// Returns the name that marks use for a folder, which is the last part of its path.
fn name_of(path: Path) -> Text {
  var name = last_part(path.display())
  if name is "" | "." | ".." { name = last_part(io.real_path(path)) }
  if name.is_empty() { fail refusal("/ isn't one photographer's folder") }
  name
}

fn last_part(path: Str) -> Text {
  path.split('/').filter(part => not part.is_empty()).last() else ""
}

fn check_distinct(named: [(Text, Path)]) {
  for i, (name, path) in named {
    for (other_name, other) in named[..i] {
      if io.is_within(path, other) or io.is_within(other, path) {
        fail refusal("{other.display()} and {path.display()} hold the same pictures")
      }

      if name == other_name {
        fail refusal("two folders are called {name}, so marks couldn't tell them apart")
      }
    }
  }
}

fn find_originals(folder: io.Folder, edit skipped: List<Text>) -> List<Original> {
  // Each regular file that's listed and isn't hidden is an original, once, and nothing else is.
  claim if succeeds {
    last io.Folder.walk(_, _, _, _) returned entries
      and result.map(original => original.name) == names_to_copy(entries)
  }

  var originals = List<Original>()
  for entry in folder.walk(enter: below => not is_hidden(below)) {
    // Correcting a timeline's copies again would pile one correction on another.
    if last_part(entry.name) == marker_name {
      fail refusal("{folder.name} holds an earlier timeline, and not just originals")
    }

    if is_hidden(entry.name) { continue }
    match entry.stat.kind {
      :file => originals.push(read_original(folder, entry.name))
      :folder => {}
      else => skipped.push(folder.name_of(entry.name))
    }
  }

  originals
}

spec fn names_to_copy(entries: [io.Entry]) -> [Text] {
  entries
    .filter(entry => entry.stat.kind is :file and not is_hidden(entry.name))
    .map(entry => entry.name)
}

fn is_hidden(path: Str) -> Bool { last_part(path).starts_with(".") }

fn read_original(folder: io.Folder, name: Str) -> Original {
  claim if succeeds { result.name == name }

  file = folder.open(name)
  stat = file.stat()
  modified = modified_ms(stat) else fail refusal("{file.name} has an impossible file time")
  stamp = exif.read_stamp((at, size) => read_part(file, stat.size, at, size))
  Original { name, size: stat.size, modified, stamp }
}

// A damaged file can claim any size, so that's tested before memory is set aside for it.
pub fn read_part(file: io.File, file_size: Int, at: Int, size: Int) -> List<u8>? {
  if at > file_size - size { none } else { file.read_exact(at, size) }
}

fn modified_ms(stat: io.Stat) -> Millis? {
  whole = try stat.modified.seconds.checked_mul(1_000)
  Millis.of(try whole.checked_add(stat.modified.subsecond_nanos / 1_000_000))
}
