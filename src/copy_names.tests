import ./album { Folder }
import ./samples { stamped, start_ms, unstamped }
import ./timeline { plan }

test "a long name loses no more than whole characters need" (start: Text, end: Text) {
  name = "{start}{"😀".repeat(64)}{end}"
  expect shorten(name) == "{name.first_bytes(200)}~{name.last_bytes(54)}"
}

test "any copy whose Exif time is its name's is known for one" (time: Millis, file_name: Text) {
  album = Album.of([Folder { name: "ana", originals: [stamped(file_name, 0)] }])
  name = plan(album, [time], Zone.new_utc())[0].name
  expect is_corrected_copy(stamped(each(name, "from/day/{name}", "1{name}"), time, utc: 0))
}

test "a picture isn't taken for a copy unless both its name and its Exif time say so" {
  name = "0001_2026-10-04_09-00-00_ana_1.jpg"
  expect is_corrected_copy(stamped(name, start_ms + 999, utc: 0))
  expect not is_corrected_copy(stamped(name, each(start_ms - 1, start_ms + 1_000)))
  expect not is_corrected_copy(unstamped(name, start_ms))

  other = each(
    "2026-10-04_09-00-00_ana_1.jpg",
    "IMG1_2026-10-04_09-00-00_ana_1.jpg",
    "1_2026-10-04_09-00-00_ana_1.jpg",
    "0001_2026-10-04_09-00-001.jpg",
    "{name}/1.jpg",
  )

  expect not is_corrected_copy(stamped(other, start_ms))
}

test "a mark's head may be typed loosely, and a corrected copy's may be of any length" {
  loose = "0001_2026-10-4_9-00-00_"
  expect head_of("{loose}ana_1.jpg") == loose
  expect not is_corrected_copy(stamped("{loose}ana_1.jpg", start_ms))

  long = "{"1".repeat(20)}_2026-10-04_09-00-00_ana_1.jpg"
  expect head_of(long) is none and head_of(long[1..]) is not none
  expect is_corrected_copy(stamped(long, start_ms))
}
