// Made-up times, folders and marks that several modules' tests use.
import zone { Zone }
import ./album { Folder, Original }
import ./exif { Stamp }
import ./moments { Tie }
import ./units { Millis }

// The race starts at 2026-10-04 09:00:00 UTC.
pub const start_ms = 1_791_104_400_000

// There the race starts at 11:00, and summer time ends three weeks later.
pub fn berlin() -> Zone {
  zone.parse_posix("CET-1CEST,M3.5.0,M10.5.0/3") else panic("it's valid")
}

pub fn stamped(name: Str, wall: Millis, model: Str = "A", utc: Millis? = none) -> Original {
  Original { name, size: 1, modified: 777, stamp: Stamp { wall, utc, model } }
}

pub fn unstamped(name: Str, modified: Millis) -> Original {
  Original { name, size: 1, modified, stamp: none }
}

// Each file is a path and a file time.
pub fn folder(name: Str, files: [(Str, Millis)]) -> Folder {
  Folder { name, originals: files.map(((path, modified)) => unstamped(path, modified)) }
}

pub fn pair(picture: Size, other: Size) -> Tie { Tie { picture, other: :picture(other) } }

pub fn typed(picture: Size, time: Millis) -> Tie { Tie { picture, other: :true_time(time) } }
