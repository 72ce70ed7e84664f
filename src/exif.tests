import ./sample_files { OtherTime, Tags, bytes_at, heic, jpeg, tiff }
import ./samples { start_ms }

fn stamp_of(file: [u8]) -> Stamp? { read_stamp((at, size) => bytes_at(file, at, size)) }

fn full_tags() -> Tags {
  Tags {
    taken: "2026:10:04 09:00:00",
    subsecond: "25",
    utc_offset: "-03:30",
    model: "Z 6  ",
    digitized: OtherTime { time: "2026:10:04 09:00:01", subsecond: "123456", utc_offset: "+01:00" },
    modified: OtherTime { time: "2026:10:04 18:00:00", subsecond: "7", utc_offset: "+02:00" },
  }
}

fn each_kind_of_file() -> List<u8> {
  tags = full_tags()
  each(jpeg(tags), tiff(tags, true), tiff(tags, false), heic(tags, 0), heic(tags, 1))
}

test "reads the time, its fraction, its offset and the model" {
  expect stamp_of(each_kind_of_file())
    == Stamp { wall: start_ms + 250, utc: start_ms + 250 + 210 * 60_000, model: "Z 6" }
}

test "finds where each of the three times is in the file, with its offset and its fraction" {
  file = each_kind_of_file()
  times = read_times((at, size) => bytes_at(file, at, size)) else panic("it has times")
  (found, expected) = each(
    (some(times.taken), ["2026:10:04 09:00:00", "-03:30", "25"]),
    (times.digitized, ["2026:10:04 09:00:01", "+01:00", "123456"]),
    (times.modified, ["2026:10:04 18:00:00", "+02:00", "7"]),
  )

  for i, field in [found?.time, found?.offset, found?.fraction] {
    Field { at, bytes } = field else panic("it has them all")
    expect bytes == "{expected[i]}\0".bytes and file[at..].starts_with(bytes)
  }
}

test "only the time is needed" {
  expect stamp_of(jpeg(Tags { taken: "2026:10:04 09:00:00", utc_offset: "   :  ", model: "" }))
    == Stamp { wall: start_ms, utc: none, model: "", has_fraction: false }
}

test "a fraction's digits count from the left" {
  (subsecond, ms) = each(("5", 500), ("05", 50), ("123456", 123), ("x", 0))
  expect stamp_of(jpeg(Tags { taken: "2026:10:04 09:00:00", subsecond }))?.wall == start_ms + ms
}

test "a blank or impossible time is no stamp" {
  taken = each("", "0000:00:00 00:00:00", "    :  :     :  :  ", "2026:02:30 09:00:00")
  expect stamp_of(jpeg(Tags { taken })) is none
}

expect stamp_of("") is none
expect stamp_of("MMXXVI was a good year for running") is none

test "a damaged file doesn't stop the reader" (damage: List<(u8, u8)>, kept: u8) {
  var file = each_kind_of_file()
  for (at, byte) in damage { file[Int(at) % file.size] = byte }
  _ = stamp_of(file)
  _ = stamp_of(file.first_items(kept))
}
