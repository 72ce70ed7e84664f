// Sorts the files of the photographers' folders by the clock that stamped them.
//
// A folder usually holds one camera. But pictures from a second model, or files that have only a
// file time, were stamped by another clock, and correcting them with the first would be a guess.
import ./correction { Millis }
import ./exif { Stamp }
import ./marks { Reading }

// `name` is a path below the folder.
pub data Original { name: Text, size: Int, modified: Millis, stamp: Stamp? }

pub data Folder { name: Text, originals: List<Original> }

// A camera that `shows_local_time` gives the time on its display. Any other's readings are in UTC.
pub data Camera { label: Text, shows_local_time: Bool, picture_count: Size, span: Duration }

// `folder` is a position in the album's `folder_names`.
pub data Picture { folder: Size, original: Original, reading: Reading }

// Each camera's pictures are together, in the order that it took them.
pub data Album { folder_names: List<Text>, cameras: List<Camera>, pictures: List<Picture> }

pub fn Album.of(folders: [Folder]) -> Album {
  var album = Album { folder_names: folders.map(folder => folder.name), cameras: [], pictures: [] }
  for position, folder in folders {
    groups = folder.originals.group_by(original => original.stamp?.model)
    for model, originals in groups {
      album.add_camera(position, label(folder.name, model, is_alone: groups.size == 1), originals)
    }
  }

  album
}

// Returns the name that a mark gives the picture, as in ana/DCIM/IMG_0012.JPG.
pub fn Album.path_of(self, picture: Picture) -> Text {
  "{@folder_names[picture.folder]}/{picture.original.name}"
}

pub fn Original.file_name(self) -> Str {
  (before, after) = @name.cut_last('/')
  after else before
}

fn Album.add_camera(edit self, folder: Size, label: Str, originals: [Original]) {
  // A phone's display jumps when summer time ends, so its UTC offsets are needed to keep its
  // pictures in order. But using them on only some of the pictures would shuffle those.
  has_offsets = originals.all(original => original.stamp?.utc is not none)
  clock = @cameras.size
  var pictures = originals.map(original => {
    Picture { folder, original, reading: Reading { clock, shown: shown_by(original, has_offsets) } }
  })

  pictures.sort_by(picture => (picture.reading.shown, counting_key(picture.original.name)))
  span_ms = pictures[pictures.size - 1].reading.shown - pictures[0].reading.shown
  @cameras.push(Camera {
    label,
    shows_local_time: originals[0].stamp is not none and not has_offsets,
    picture_count: pictures.size,
    span: Duration.from_ms(span_ms),
  })

  @pictures.append(pictures)
}

fn shown_by(original: Original, uses_offset: Bool) -> Millis {
  stamp = original.stamp else return original.modified
  if uses_offset and stamp.utc is some(utc) { utc } else { stamp.wall }
}

fn label(folder: Str, model: Text?, is_alone: Bool) -> Text {
  match model {
    none => "{folder} (file times)"
    some(_) if is_alone => folder
    some(name) => "{folder} ({if name.is_empty() { "no model" } else { name }})"
  }
}

// Orders names as a camera counts, with IMG_9 before IMG_10, for pictures that have the same time.
fn counting_key(name: Str) -> List<Int> {
  var key = List<Int>()
  for run in name.bytes.chunks_by(byte => byte.is_digit()) {
    if run[0].is_digit() { key.extend([Int('0'), run.size]) }
    key.append(run.map(byte => Int(byte)))
  }

  key
}
