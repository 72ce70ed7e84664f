import zone { Zone }
import ./samples { folder }
import ./timeline
import ./units { Millis }

// Each picture has a folder of its own, so they keep this order.
fn album_of(pictures: [(Str, Str)]) -> Album {
  Album.of(pictures.map(((owner, name)) => folder(owner, [(name, 0)])))
}

fn copies_of(album: Album, time: Millis?) -> List<Text> {
  times = album.pictures.map(_ => time.map(ms => Int(ms)))
  timeline.plan(album, times, Zone.new_utc()).map(each => each.name)
}

test "any copy's name leads back to its original" (owner: Text, file: Text, time: Millis?, n: u8) {
  album = album_of([("ana", "1.jpg"), ("b{owner.replace("/", "")}", file + "é".repeat(n))])
  expect copies_of(album, time).map(name => Names.of(album).copied_as(name)) == [[0], [1]]
}

test "a long name is found wherever it was cut, and however wide its number is" {
  file = "{"x".repeat(each(0..=12))}{"😀".repeat(53)}{"x".repeat(each(0..4))}.jpg"
  album = album_of([("a", file), ("b", file)])
  name = name_with("{each("0002", "00002", "120000")}_2026-10-04_09-00-00_", album, 1)
  expect Names.of(album).copied_as(name) == [1]
}

test "a name fits every picture whose copy could have it" {
  (start, end) = ("x".repeat(190), "x".repeat(60))
  album = each(
    album_of([("a", "1.jpg"), ("a", "DCIM/1.jpg")]),
    album_of([("a", "b_1.jpg"), ("a_b", "1.jpg")]),
    album_of([("a", "{start}1{end}"), ("a", "{start}2{end}")]),
  )

  expect copies_of(album, 0).map(name => Names.of(album).copied_as(name)) == [[0, 1], [0, 1]]
}

test "a name that no copy could have fits nothing" {
  name = each(
    "ana_1.jpg",
    "0001_ana_1.jpg",
    "001_2026-10-04_09-00-00_ana_1.jpg",
    "00000000000000000001_2026-10-04_09-00-00_ana_1.jpg",
    "IMG1_2026-10-04_09-00-00_ana_1.jpg",
    "0001_2026-13-04_09-00-00_ana_1.jpg",
    "0001_2026-10-04_09-00-00_",
    "0001_2026-10-04_09-00-00_1.jpg",
    "0001_2026-10-04_09-00-00_diana_1.jpg",
    "0001_2026-10-04_09-00-00_ana_1.JPG",
    "ana/DCIM/1.jpg",
    "set-apart/ana/1.jpg",
    "set-apart/DCIM/1.jpg",
  )

  album = album_of([("ana", "DCIM/1.jpg")])
  expect Names.of(album).copied_as(name) == []
}
