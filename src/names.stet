// Finds the pictures that a name in a mark could mean.
//
// A copy is known by its name alone, and not by the timeline on the disk. Each run replaces that,
// with new numbers and times, and the marks have to mean the same afterward.
import ./album { Album }
import ./timeline { set_apart_folder }

pub type Names {
  album: read Album,
  originals: Map<Text, List<Size>>,
  by_ending: Map<List<u8>, List<Size>>,
}

// `folders` are those in front of the copy's own name, such as race/.
pub data CopyPath { folders: Text, pictures: List<Size> }

pub fn Names.of(album: Album) -> Names {
  var originals = Map<Text, List<Size>>(), by_ending = Map<List<u8>, List<Size>>()
  for i, picture in album.pictures {
    short = "{album.folder_names[picture.folder]}/{picture.original.file_name()}"
    originals.get_or_insert(short, []).push(i)
    by_ending.get_or_insert(ending_of(timeline.tail_for(album, i)), []).push(i)
  }

  for i, picture in album.pictures { originals[album.path_of(picture)] = [i] }
  Names { album, originals, by_ending }
}

// A mark may leave out the folders below the camera's.
pub fn Names.originals_called(self, name: Str) -> List<Size> { @originals.get(name) else [] }

pub fn Names.has_original(self, name: Str) -> Bool { @originals.has(name) }

// As few folders as possible are taken off, since a picture that's set apart may itself be named
// like a copy.
pub fn Names.find_copy(self, path: Str) -> CopyPath? {
  for start in 0..path.size {
    if start > 0 and path[start - 1] != '/' { continue }
    pictures = @copied_as(path[start..])
    if not pictures.is_empty() { return CopyPath { folders: path[..start], pictures } }
  }

  none
}

// Returns the pictures whose copies could have this path below a timeline's folder.
fn Names.copied_as(self, name: Str) -> List<Size> {
  if name.strip_prefix("{set_apart_folder}/") is some(path) {
    return @originals_called(path).filter(i => @path_of(i) == path)
  }

  head = timeline.head_of(name) else return []
  alike = @by_ending.get(ending_of(name[head.size..])) else return []
  alike.filter(i => timeline.name_with(head, @album, i) == name)
}

pub fn Names.path_of(self, picture: Size) -> Text { @album.path_of(@album.pictures[picture]) }

// This much is left even of a long name that has lost its middle.
fn ending_of(tail: [u8]) -> [u8] { tail.last_items(50) }
