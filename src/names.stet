// Finds the pictures that a name in a mark could mean.
//
// A copy is known by its name alone, and not by the timeline on the disk. Each run replaces that,
// with new numbers and times, and the marks have to mean the same afterward.
import ./album { Album }
import ./timeline

pub type Names {
  album: read Album,
  originals: Map<Text, List<Size>>,
  by_ending: Map<List<u8>, List<Size>>,
}

pub fn Names.of(album: Album) -> Names {
  var originals = Map<Text, List<Size>>(), by_ending = Map<List<u8>, List<Size>>()
  for i, picture in album.pictures {
    short = "{album.folder_names[picture.folder]}/{picture.original.file_name()}"
    originals.get_or_insert(short, []).push(i)
    by_ending.get_or_insert(ending_of(timeline.tail_for(album, i)), []).push(i)
  }

  for i, picture in album.pictures { originals[album.path_of(picture)] = [i] }
  Names { album, originals, by_ending }
}

// A mark may leave out the folders below the camera's.
pub fn Names.originals_called(self, name: Str) -> List<Size> { @originals.get(name) else [] }

// Returns the pictures whose copies could have this name in a timeline.
pub fn Names.copied_as(self, name: Str) -> List<Size> {
  head = timeline.head_of(name) else return []
  alike = @by_ending.get(ending_of(name[head.size..])) else return []
  alike.filter(i => timeline.name_with(head, @album, i) == name)
}

pub fn Names.path_of(self, picture: Size) -> Text { @album.path_of(@album.pictures[picture]) }

// This much is left even of a long name that has lost its middle.
fn ending_of(tail: [u8]) -> [u8] { tail.last_items(50) }
