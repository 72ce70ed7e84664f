// Sorts the files of the photographers' folders by the clock that stamped them.
//
// A folder usually holds one camera. But pictures from a second model, or files that have only a
// file time, were stamped by another clock, and correcting them with the first would be a guess.
import ./exif { Stamp }
import ./marks { Reading }
import ./outings { Outing, outings_of }
import ./units { Millis }

// `name` is a path below the folder.
pub data Original { name: Text, size: Int, modified: Millis, stamp: Stamp? }

pub data Folder { name: Text, originals: List<Original> }

// A camera that `shows_local_time` gives the time on its display. Any other's readings are in UTC.
pub data Camera { label: Text, shows_local_time: Bool, picture_count: Size, outings: List<Outing> }

// `folder` is a position in the album's `folder_names`.
pub data Picture { folder: Size, original: Original, reading: Reading }

pub type Album {
  pub readonly folder_names: List<Text>,
  pub readonly cameras: List<Camera>,
  pub readonly pictures: List<Picture>,
}
  claim every picture in @pictures { picture.reading.clock < @cameras.size }

  // Each camera's pictures are in the order that it took them.
  claim every j in 0..@pictures.size {
    every i in 0..j {
      if @pictures[i].reading.clock == @pictures[j].reading.clock {
        may_precede(@pictures[i], @pictures[j])
      }
    }
  }

// As in a Setup, true time is the clock after the last camera.
pub fn Album.true_clock(self) -> Size { @cameras.size }

// A camera's order is that of its times, and then of its names.
spec fn may_precede(one: Picture, other: Picture) -> Bool {
  one.reading.shown < other.reading.shown
    or (one.reading.shown == other.reading.shown
      and counting_key(one.original.name) <= counting_key(other.original.name))
}

pub fn Album.of(folders: [Folder]) -> Album {
  claim result.folder_names == folders.map(folder => folder.name)

  // Each file that was found is a picture of its own folder, once, and there are no others.
  claim every picture in result.pictures { picture.folder < folders.size }
  claim every position in 0..folders.size {
    every file: Original {
      times_held(result.pictures, position, file)
        == folders[position].originals.count(each => each == file)
    }
  }

  claim has_clock_per_model(result.pictures)
  claim has_own_times(result.pictures, result.cameras)

  var album = Album { folder_names: folders.map(folder => folder.name), cameras: [], pictures: [] }
  for position, folder in folders {
    invariant every done in 0..position {
      every file: Original {
        times_held(album.pictures, done, file)
          == folders[done].originals.count(each => each == file)
      }
    }

    album.add_folder(position, folder)
  }

  album
}

spec fn times_held(pictures: [Picture], folder: Int, file: Original) -> Int {
  pictures.count(picture => picture.folder == folder and picture.original == file)
}

// A camera is one model in one folder.
spec fn has_clock_per_model(pictures: [Picture]) -> Bool {
  every one in pictures {
    every other in pictures {
      (one.reading.clock == other.reading.clock)
        == (one.folder == other.folder and one.original.stamp?.model == other.original.stamp?.model)
    }
  }
}

// A picture's reading is its own time, of the kind that its whole camera goes by.
spec fn has_own_times(pictures: [Picture], cameras: [Camera]) -> Bool {
  every picture in pictures {
    cameras.get(picture.reading.clock) is some(camera)
      and is_own_time(picture, camera.shows_local_time, pictures)
  }
}

// A stamp is cut to its second if, and only if, one of its camera's stamps then has no fraction.
spec fn is_own_time(picture: Picture, is_local: Bool, pictures: [Picture]) -> Bool {
  shown = picture.reading.shown
  stamp = picture.original.stamp else return shown == picture.original.modified
  time = own_time(stamp, is_local) else return false
  is_cut = any other in pictures {
    other.reading.clock == picture.reading.clock
      and is_bare_in(other.original, time.floor_div(1_000), is_local)
  }

  shown == if is_cut { 1_000 * time.floor_div(1_000) } else { time }
}

spec fn is_bare_in(original: Original, second: Int, is_local: Bool) -> Bool {
  original.stamp is some(stamp)
    and not stamp.has_fraction
    and own_time(stamp, is_local) is some(time)
    and time.floor_div(1_000) == second
}

spec fn own_time(stamp: Stamp, is_local: Bool) -> Millis? {
  if is_local { some(stamp.wall) } else { stamp.utc }
}

// Returns the name that a mark gives the picture, as in ana/DCIM/IMG_0012.JPG.
pub fn Album.path_of(self, picture: Picture) -> Text {
  "{@folder_names[picture.folder]}/{picture.original.name}"
}

pub fn Original.file_name(self) -> Str {
  (before, after) = @name.cut_last('/')
  after else before
}

fn Album.add_folder(edit self, position: Size, folder: Folder) {
  proved require every picture in @pictures { picture.folder < position }
  proved require has_clock_per_model(@pictures) and has_own_times(@pictures, @cameras)
  claim every picture in @pictures { picture.folder <= position }
  claim has_clock_per_model(@pictures) and has_own_times(@pictures, @cameras)
  claim every other: Size {
    every file: Original {
      times_held(@pictures, other, file) - times_held(old @pictures, other, file)
        == if other == position { folder.originals.count(each => each == file) } else { 0 }
    }
  }

  groups = folder.originals.group_by(original => original.stamp?.model)
  for model, originals in groups {
    invariant has_clock_per_model(@pictures) and has_own_times(@pictures, @cameras)
    invariant every picture in @pictures {
      picture.folder < position
        or (picture.folder == position and not _rest.has(picture.original.stamp?.model))
    }

    invariant every other: Size {
      every file: Original {
        times_held(@pictures, other, file) - times_held(old @pictures, other, file)
          == if other == position and not _rest.has(file.stamp?.model) {
            folder.originals.count(each => each == file)
          } else {
            0
          }
      }
    }

    prove every file: Original {
      originals.count(each => each == file)
        == if file.stamp?.model == model { folder.originals.count(each => each == file) } else { 0 }
    }

    @add_camera(position, label(folder.name, model, is_alone: groups.size == 1), originals)
  }
}

fn Album.add_camera(edit self, folder: Size, label: Str, originals: [Original]) {
  proved require every original in originals { original.stamp?.model == originals[0].stamp?.model }
  claim @cameras.size == old @cameras.size + 1 and (old @cameras).is_prefix_of(@cameras)
  claim (old @pictures).is_prefix_of(@pictures)
  claim every picture in @pictures[old @pictures.size..] {
    picture.folder == folder
      and picture.reading.clock == old @cameras.size
      and picture.original.stamp?.model == originals[0].stamp?.model
      and is_own_time(
        picture,
        @cameras[old @cameras.size].shows_local_time,
        @pictures[old @pictures.size..],
      )
  }

  claim every other: Size {
    every file: Original {
      times_held(@pictures, other, file) - times_held(old @pictures, other, file)
        == if other == folder { originals.count(each => each == file) } else { 0 }
    }
  }

  // A phone's display jumps when summer time ends, so its UTC offsets are needed to keep its
  // pictures in order. But using them on only some of the pictures would shuffle those.
  has_offsets = originals.all(original => original.stamp?.utc is not none)
  pictures = in_order(pictures_of(folder, @cameras.size, originals, has_offsets))
  @cameras.push(Camera {
    label,
    shows_local_time: originals[0].stamp is not none and not has_offsets,
    picture_count: pictures.size,
    outings: outings_of(pictures.map(picture => picture.reading.shown)),
  })

  @pictures.append(pictures)
}

fn pictures_of(
  folder: Size,
  clock: Size,
  originals: [Original],
  uses_offset: Bool,
) -> List<Picture> {
  proved require not uses_offset or originals.all(original => original.stamp?.utc is not none)
  claim result.map(picture => picture.original) == originals
  claim every picture in result {
    picture.folder == folder
      and picture.reading.clock == clock
      and is_own_time(picture, not uses_offset, result)
  }

  bare_seconds = seconds_with_no_fraction(originals, uses_offset)
  originals.map(original => {
    shown = shown_by(original, uses_offset, bare_seconds)
    Picture { folder, original, reading: Reading { clock, shown } }
  })
}

fn in_order(pictures: [Picture]) -> List<Picture> {
  claim is_permutation(result, pictures)
  claim every j in 0..result.size {
    every i in 0..j { may_precede(result[i], result[j]) }
  }

  var keyed = pictures.map(picture => (picture, counting_key(picture.original.name)))
  spec unsorted = keyed
  keyed.sort_by(((picture, key)) => (picture.reading.shown, key[..]))
  prove every j in 0..keyed.size {
    every i in 0..j {
      keyed[i].0.reading.shown < keyed[j].0.reading.shown
        or (keyed[i].0.reading.shown == keyed[j].0.reading.shown and keyed[i].1 <= keyed[j].1)
    }
  }

  prove every each in keyed { each.1 == counting_key(each.0.original.name) }
  prove unsorted.map(each => each.0) == pictures
  keyed.map(each => each.0)
}

// Returns the seconds in which some picture has no fraction. The others' fractions can't place it
// among them, so those seconds go by the names alone.
fn seconds_with_no_fraction(originals: [Original], uses_offset: Bool) -> Set<Millis> {
  proved require not uses_offset or originals.all(original => original.stamp?.utc is not none)
  claim every time: Millis {
    result.has(second_of(time))
      == any original in originals { is_bare_in(original, time.floor_div(1_000), not uses_offset) }
  }

  var seconds = Set<Millis>()
  for original in originals {
    if original.stamp is some(stamp) and not stamp.has_fraction {
      seconds.add(second_of(time_of(stamp, uses_offset)))
    }
  }

  seconds
}

fn shown_by(original: Original, uses_offset: Bool, bare_seconds: Set<Millis>) -> Millis {
  stamp = original.stamp else return original.modified
  time = time_of(stamp, uses_offset)
  if bare_seconds.has(second_of(time)) { second_of(time) } else { time }
}

fn time_of(stamp: Stamp, uses_offset: Bool) -> Millis {
  if uses_offset and stamp.utc is some(utc) { utc } else { stamp.wall }
}

fn second_of(time: Millis) -> Millis { Millis(time - time.floor_mod(1_000)) }

fn label(folder: Str, model: Text?, is_alone: Bool) -> Text {
  match model {
    none => "{folder} (file times)"
    some(_) if is_alone => folder
    some(name) => "{folder} ({if name.is_empty() { "no model" } else { name }})"
  }
}

// Orders names as a camera counts, with IMG_9 before IMG_10, for pictures that have the same time.
fn counting_key(name: Str) -> List<Int> {
  var key = List<Int>()
  for run in name.bytes.chunks_by(byte => byte.is_digit()) {
    if run[0].is_digit() { key.extend([Int('0'), run.size]) }
    key.append(run.map(byte => Int(byte)))
  }

  key
}
