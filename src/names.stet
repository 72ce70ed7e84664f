// Finds the pictures that a name in a mark could mean.
//
// A copy is known by its name alone, and not by the timeline on the disk. Each run replaces that,
// with new numbers and times, and the marks have to mean the same afterward.
import ./album { Album, Picture }
import ./copy_names { ending_of, head_of, name_with, set_apart_folder, tail_for }

pub type Names {
  pub readonly album: read Album,
  originals: Map<Text, List<Size>>,
  by_ending: Map<List<u8>, List<Size>>,
}
  claim lists_originals(@originals, @album)
  claim every picture in @album.pictures {
    @originals.has(short_name(@album, picture))
      and @originals.get(@album.path_of(picture)) is some([i])
      and @album.path_of(@album.pictures[i]) == @album.path_of(picture)
  }

  claim every i in 0..@album.pictures.size {
    @by_ending.get(ending_of(tail_for(@album, i))) is some(alike) and alike.has(i)
  }

spec fn lists_originals(originals: Map<Text, List<Size>>, album: Album) -> Bool {
  every name, found in originals {
    every i in found {
      i < album.pictures.size and is_name_of_original(name, album, i)
    }
  }
}

pub spec fn is_name_of_original(name: Str, album: Album, i: Size) -> Bool {
  name == album.path_of(album.pictures[i]) or name == short_name(album, album.pictures[i])
}

// The picture's copy has this name if it's set apart, or else with some number and time.
pub spec fn is_name_of_copy(name: Str, album: Album, i: Size) -> Bool {
  match name.strip_prefix("set-apart/") {
    some(path) => path == album.path_of(album.pictures[i])
    none => head_of(name) is some(head) and name == name_with(head, album, i)
  }
}

// No two pictures have one path, but Album doesn't say so.
pub spec fn are_all_that_fit(found: [Size], name: Str, album: Album) -> Bool {
  do_all_fit = every i in found { is_name_of_copy(name, album, i) }
  do_all_fit and every other in 0..album.pictures.size {
    if is_name_of_copy(name, album, other) {
      any i in found {
        album.path_of(album.pictures[i]) == album.path_of(album.pictures[other])
      }
    }
  }
}

// `folders` are those in front of the copy's own name, such as race/.
pub data CopyPath { folders: Text, pictures: List<Size> }

pub fn Names.of(album: Album) -> Names {
  claim result.album == album

  var originals = Map<Text, List<Size>>(), by_ending = Map<List<u8>, List<Size>>()
  for i, picture in album.pictures {
    originals.get_or_insert(short_name(album, picture), []).push(i)
    by_ending.get_or_insert(ending_of(tail_for(album, i)), []).push(i)
  }

  for i, picture in album.pictures { originals[album.path_of(picture)] = [i] }
  Names { album, originals, by_ending }
}

// A mark may leave out the folders below the camera's.
fn short_name(album: Album, picture: Picture) -> Text {
  "{album.folder_names[picture.folder]}/{picture.original.file_name()}"
}

pub fn Names.originals_called(self, name: Str) -> List<Size> { @originals.get(name) else [] }

pub fn Names.has_original(self, name: Str) -> Bool { @originals.has(name) }

// As few folders as possible are taken off, since a picture that's set apart may itself be named
// like a copy.
pub fn Names.find_copy(self, path: Str) -> CopyPath? {
  claim if result is some(found) {
    path.starts_with(found.folders)
      and (found.folders.is_empty() or found.folders.ends_with("/"))
      and are_all_that_fit(found.pictures, path[found.folders.size..], @album)
  }

  for start in 0..path.size {
    if start > 0 and path[start - 1] != '/' { continue }
    pictures = @copied_as(path[start..])
    if not pictures.is_empty() { return CopyPath { folders: path[..start], pictures } }
  }

  none
}

// Returns the pictures whose copies could have this path below a timeline's folder.
fn Names.copied_as(self, name: Str) -> List<Size> {
  claim are_all_that_fit(result, name, @album)

  if name.strip_prefix("{set_apart_folder}/") is some(path) {
    return @originals_called(path).filter(i => @path_of(i) == path)
  }

  head = head_of(name) else return []
  alike = @by_ending.get(ending_of(name[head.size..])) else return []
  alike.filter(i => name_with(head, @album, i) == name)
}

pub fn Names.path_of(self, picture: Size) -> Text { @album.path_of(@album.pictures[picture]) }
