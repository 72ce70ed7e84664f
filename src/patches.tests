import ./sample_files { OtherTime, Tags, bytes_at, heic, jpeg, tiff }
import ./samples { start_ms }

const fast = "2026:10:04 09:01:30"
const right = "2026:10:04 09:00:00"

fn corrected(file: [u8], time: Millis, local: Zone = Zone.new_utc()) -> List<u8>? {
  patches = try patches_to(time, local, (at, size) => bytes_at(file, at, size))
  var patched = copy file
  apply(patches, 0, edit patched)
  expect patches.is_empty() == (patched == file)
  patched
}

type Kind = jpeg | big_tiff | little_tiff | heic

fn Kind.file(self, tags: Tags) -> List<u8> {
  match self {
    :jpeg => jpeg(tags)
    :big_tiff => tiff(tags, true)
    :little_tiff => tiff(tags, false)
    :heic => heic(tags, 1)
  }
}

// The corrected file has to be the very one that a camera would have written with the new tags.
fn expect_correction(from: Tags, to: Tags, time: Millis = start_ms, local: Zone = Zone.new_utc()) {
  kind = each(Kind.all)
  expect corrected(kind.file(from), time, local) == kind.file(to)
}

test "the other times are set, with their offsets and fractions, just if they were the time taken" {
  same = OtherTime { time: fast, subsecond: "987654", utc_offset: "+05:45" }
  later = OtherTime { ..same, time: "2026:10:04 09:01:31" }
  no_room = OtherTime { ..same, time: "2026:10:4 9:01:30" }
  missing = OtherTime { ..same, time: "" }
  set = OtherTime { time: right, subsecond: "025000", utc_offset: "+00:00" }
  pairs = [(same, set), (later, later), (no_room, no_room), (missing, missing)]
  (digitized, modified) = (pairs[each(0..4)], pairs[each(0..4)])
  expect_correction(
    Tags { taken: fast, subsecond: "40", digitized: digitized.0, modified: modified.0 },
    Tags { taken: right, subsecond: "02", digitized: digitized.1, modified: modified.1 },
    start_ms + 25,
  )
}

test "the time and its offset are the local zone's at that moment" {
  (rule, hours_later, taken, utc_offset) = each(
    ("CET-1CEST,M3.5.0,M10.5.0/3", 20 * 24 + 15, "2026:10:25 02:00:00", "+02:00"),
    ("CET-1CEST,M3.5.0,M10.5.0/3", 20 * 24 + 16, "2026:10:25 02:00:00", "+01:00"),
    ("NST3:30", -9, "2026:10:03 20:30:00", "-03:30"),
  )

  expect_correction(
    Tags { taken: fast, utc_offset: "+09:00" },
    Tags { taken, utc_offset },
    start_ms + hours_later * 3_600_000,
    zone.parse_posix(rule) else panic("it's valid"),
  )
}

test "a fraction keeps its number of digits, and one that's blank or damaged stays" {
  (was, now) =
    each(("1", "9"), ("11", "98"), ("111", "987"), ("11111", "98700"), (" 11  ", " 98  "))
  kept = each("  ", "\0\0\0\0\0", "x", "-1", "123x", "1 2")
  expect_correction(
    Tags { taken: fast, subsecond: was, modified: OtherTime { time: fast, subsecond: kept } },
    Tags { taken: right, subsecond: now, modified: OtherTime { time: right, subsecond: kept } },
    start_ms + 987,
  )
}

test "a time before 1970 has the fraction that follows its second" {
  expect_correction(
    Tags { taken: fast, subsecond: "000" },
    Tags { taken: "1969:12:31 23:59:59", subsecond: "750" },
    -250,
  )
}

test "an offset keeps its form, and one that's blank, damaged or too short stays" {
  kept = each("   :  ", "\0\0\0\0\0\0", "+2:00 ", "+25:00", "Berlin", "+02")
  expect_correction(
    Tags { taken: fast, utc_offset: "+0200", modified: OtherTime { time: fast, utc_offset: kept } },
    Tags {
      taken: right,
      utc_offset: "+0000",
      modified: OtherTime { time: right, utc_offset: kept },
    },
  )
}

test "a time that's oddly spelled or padded is set if it has room" {
  (was, now) = each(
    (" {fast} ", " {right} "),
    ("{fast}\0junk", "{right}\0junk"),
    ("2026:10:04  09:01:30", "{right}\0"),
    ("2026:10:4 9:1:30\0junk", "{right}\0\0"),
  )

  expect_correction(Tags { taken: was }, Tags { taken: now })
}

expect corrected(jpeg(Tags { taken: "2026:10:4 9:21:30", subsecond: "5" }), start_ms) is none

test "a picture that's right already needs no patch" {
  tags = Tags { taken: right, subsecond: "00", utc_offset: "+00:00" }
  expect_correction(tags, tags)
}

// Has a tag's entry in a little-endian file point to other bytes.
fn repoint(edit file: List<u8>, tag: u16, at: Int, size: Int) {
  entry = file.find_bytes(concat([tag.le_bytes(), [2, 0]])) else panic("it has the tag")
  for i, byte in concat([u32(size).le_bytes(), u32(at).le_bytes()]) { file[entry + 4 + i] = byte }
}

test "fields that share bytes don't spoil the time taken" {
  var file = tiff(Tags { taken: fast, subsecond: "1", modified: OtherTime { time: "x" } }, false)
  at = file.find_bytes(fast) else panic("it has the time")
  file.extend("\0\0")
  repoint(edit file, 0x0132, at, 20)
  repoint(edit file, 0x9291, at + 17, 5)
  expect corrected(file, start_ms + 990) == file.replace(fast, right)
}

test "a picture isn't corrected if that would lose the way to its time taken" {
  // The Exif directory is at 50, which is the digit 2. This makes that byte the fraction.
  var file = tiff(Tags { taken: fast, subsecond: "1" }, false)
  repoint(edit file, 0x9291, file.find(50) else panic("it's in the first directory"), 5)
  expect corrected(file, start_ms + 990) is none
}

test "a file that's patched in pieces comes out as one that's patched whole" {
  file = jpeg(Tags { taken: fast, subsecond: "40", utc_offset: "+02:00" })
  patches = patches_to(start_ms, Zone.new_utc(), (at, size) => bytes_at(file, at, size)) else []
  cut = each(0..=file.size)
  var patched = copy file
  apply(patches, 0, edit patched[..cut])
  apply(patches, cut, edit patched[cut..])
  expect patched == jpeg(Tags { taken: right, subsecond: "00", utc_offset: "+00:00" })
}

test "a damaged file that's corrected has the new time" (damage: List<(u8, u8)>, time: Millis) {
  other = OtherTime { time: fast, subsecond: "123456", utc_offset: "+01:00" }
  var file = each(Kind.all).file(Tags { taken: fast, subsecond: "4", digitized: other })
  for (at, byte) in damage.first_items(4) { file[Int(at) % file.size] = byte }
  patched = corrected(file, time) else return
  stamp = exif.read_stamp((at, size) => bytes_at(patched, at, size)) else panic("it was lost")
  expect stamp.wall.floor_div(1_000) == time.floor_div(1_000)
}
