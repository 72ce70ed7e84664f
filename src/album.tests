import ./exif
import ./sample_files { Tags, jpeg }
import ./samples { stamped, unstamped }

fn album_of(originals: [Original]) -> Album { Album.of([Folder { name: "ana", originals }]) }

fn order_of(originals: [Original]) -> Text {
  album_of(originals).pictures.map(picture => picture.original.name).join(" ")
}

test "pictures are in the order of their times, and then of their numbers" {
  expect order_of([stamped("0001", 9), stamped("9999", 8)]) == "9999 0001"
  expect order_of([stamped("p10", 5), stamped("p11", 4), stamped("p9", 5)]) == "p11 p9 p10"
  expect order_of([stamped("101/0001", 5), stamped("100/9999", 5)]) == "100/9999 101/0001"
}

test "pictures of one second are in the order of their numbers" (one: u32, other: u32) {
  (prefix, width) = each(("IMG_", 0), ("IMG_", 4), ("100CANON/P1.", 0), ("", 0))
  names = [one, other].map(number => "{prefix}{Int(number).zero_pad(width)}.JPG")
  expected = if one <= other { names } else { names.reversed() }
  expect order_of(names.map(name => stamped(name, 5))) == expected.join(" ")
}

// Each shot has the milliseconds since the one before, and what its file records.
data Shot { pause_ms: u8, has_fraction: Bool, has_offset: Bool }

type Burst = List<Shot> where it.size <= 40

test "a burst is in the order that it was shot, whichever tags each file has" (burst: Burst) {
  are_all_offset = each(false, true)
  var ms = 0, originals = List<Original>()
  for i, shot in burst {
    ms += 4 * Int(shot.pause_ms)
    file = jpeg(Tags {
      taken: "2026:10:04 09:00:{(ms / 1_000).zero_pad(2)}",
      subsecond: if shot.has_fraction { (ms % 1_000).zero_pad(3) } else { "" },
      utc_offset: if are_all_offset or shot.has_offset { "+02:00" } else { "" },
    })

    stamp = exif.read_stamp((at, size) => file.slice(at, at + size).map(bytes => copy bytes))
    originals.push(Original { name: "IMG_{i}", size: 1, modified: 0, stamp })
  }

  expect order_of(originals.reversed()) == originals.map(each => each.name).join(" ")
}

test "a stamp with no fraction costs only the pictures of its own second theirs" {
  bare = Stamp { wall: 2_000, utc: none, model: "A", has_fraction: false }
  album = album_of([
    stamped("a", 1_999),
    stamped("b", 2_999),
    Original { ..stamped("c", 0), stamp: bare },
    stamped("d", 3_001),
  ])
  expect album.pictures.map(picture => picture.reading.shown) == [1_999, 2_000, 2_000, 3_001]
}

test "a phone that shows one second twice keeps the fractions of the other hour" {
  bare = Stamp { wall: 2_000, utc: 3_602_000, model: "A", has_fraction: false }
  album = album_of([stamped("a", 2_700, utc: 2_700), Original { ..stamped("b", 0), stamp: bare }])
  expect album.pictures.map(picture => picture.reading.shown) == [2_700, 3_602_000]
}

test "UTC offsets keep a phone in order when its clock goes back, if every picture has one" {
  (before, after) = (stamped("before", 50, utc: 10), stamped("after", 20, utc: 40))
  expect order_of([after, before]) == "before after"
  expect not album_of([after, before]).cameras[0].shows_local_time
  expect order_of([stamped("b", 60, utc: 1), stamped("a", 50)]) == "a b"
}

test "a folder with one model is one camera" {
  outings: List<Outing> = [Outing { first: 1_000, last: 9_000 }]
  expect album_of([stamped("a", 9_000), stamped("b", 1_000)]).cameras
    == [Camera { label: "ana", shows_local_time: true, picture_count: 2, outings }]
}

test "each model in a folder has its own clock, and so do file times" {
  album = album_of([stamped("a", 1), unstamped("b", 2), stamped("c", 3, "B"), stamped("d", 4)])
  expect album.cameras.map(camera => camera.label) == ["ana (A)", "ana (file times)", "ana (B)"]
  expect album.pictures.map(picture => (album.path_of(picture), picture.reading)) == [
    ("ana/a", Reading { clock: 0, shown: 1 }),
    ("ana/d", Reading { clock: 0, shown: 4 }),
    ("ana/b", Reading { clock: 1, shown: 2 }),
    ("ana/c", Reading { clock: 2, shown: 3 }),
  ]
}

expect album_of([]).cameras.is_empty()
