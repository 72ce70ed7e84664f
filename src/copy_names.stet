// Spells the names of a timeline's copies, and recognizes them.
import zone { Zone }
import ./album { Album, Original }
import ./numbering
import ./units { Millis }

pub const set_apart_folder = "set-apart"

const max_name_bytes = 255

// A name that's too long keeps this much of its start, a ~, and as much of its end as then fits.
const kept_start_bytes = 200
const kept_end_bytes = max_name_bytes - kept_start_bytes - 1

// Neither cut splits a character, so each of those parts may be this much shorter.
const max_lost_bytes = 3

const time_in_name = "%Y-%m-%d_%H-%M-%S"

// A copy's number has at most 19 digits, its time has 19 bytes, and an underscore follows each.
const max_head_bytes = 40

// The number keeps names apart, and in order within a second or when the clocks go back.
pub fn name_of(
  album: Album,
  picture: Size,
  number: Size,
  count: Size,
  modified: Millis,
  local: Zone,
) -> Text {
  claim result.size <= max_name_bytes
  claim numbering.spelled(number, count).is_prefix_of(result)

  when = local.format(time_in_name, Moment.from_ms(modified))
  name_with("{numbering.padded(number, count)}_{when}_", album, picture)
}

// A copy's name has a head, such as 0001_2026-10-04_09-00-00_, which depends on the marks, and a
// tail, such as ana_1.jpg, which doesn't.
pub fn name_with(head: Str, album: Album, picture: Size) -> Text {
  claim if head.size <= max_head_bytes {
    head.size <= result.size
      and ending_of(result.bytes[head.size..]) == ending_of(tail_for(album, picture))
  }

  shorten("{head}{tail_for(album, picture)}")
}

pub fn tail_for(album: Album, picture: Size) -> Text {
  (folder, original) = (album.pictures[picture].folder, album.pictures[picture].original)
  "{album.folder_names[folder]}_{original.file_name()}"
}

// This much is left even of a long name that has lost its middle, so pictures are looked up by it.
pub fn ending_of(tail: [u8]) -> [u8] { tail.last_items(kept_end_bytes - max_lost_bytes) }

// Returns none unless the name begins as a copy's does. A mark's name may be from any earlier run,
// so any time will do, even one that's typed loosely. A longer head is refused, since `name_with`
// couldn't promise what ending it leaves.
pub fn head_of(name: Str) -> Str? {
  claim if result is some(head) { name.starts_with(head) and head.size <= max_head_bytes }

  (head, time) = try cut_head(name)
  if head.size <= max_head_bytes and zone.parse(time_in_name, time) is not none {
    head
  } else {
    none
  }
}

// Whether a file is named as a timeline's copies are, and has that name's time as its Exif time.
// That refuses the file, so the time has to be spelled just as a run spells it.
pub fn is_corrected_copy(file: Original) -> Bool {
  stamp = file.stamp else return false
  (_, time) = cut_head(file.file_name()) else return false
  time == zone.format(time_in_name, Moment.from_ms(stamp.wall))
}

// Returns the head of a name that begins with four digits or more, and what it has for a time.
fn cut_head(name: Str) -> (Str, Text)? {
  (number, some(after_number)) = name.cut('_') else return none
  if number.size < 4 or not number.bytes.all(byte => byte.is_digit()) { return none }

  (day, some(after_day)) = after_number.cut('_') else return none
  (time_of_day, some(tail)) = after_day.cut('_') else return none
  (name[..name.size - tail.size], "{day}_{time_of_day}")
}

// Cuts the middle out of a name that's too long for the disk, which keeps its number and its type.
fn shorten(name: Str) -> Text {
  claim result.size <= max_name_bytes
  claim if name.size <= max_name_bytes {
    result == name
  } else {
    name[..kept_start_bytes - max_lost_bytes].is_prefix_of(result)
  }

  claim name.size <= max_name_bytes
    or (result.size >= max_name_bytes - 2 * max_lost_bytes and ending_of(result) == ending_of(name))

  if name.size <= max_name_bytes { return name }

  // `last_bytes` does this too, but doesn't claim to give up at most three bytes.
  var resume_at = name.size - kept_end_bytes
  spec boundary = name.first_bytes(resume_at + max_lost_bytes).size
  while not name.is_boundary(resume_at) {
    invariant name.size - kept_end_bytes <= resume_at <= boundary

    resume_at += 1
  }

  "{name.first_bytes(kept_start_bytes)}~{name[resume_at..]}"
}
