import ./album { Folder }
import ./exact_clock { ExactClock }
import ./fitted_clock { FittedClock }
import ./placing
import ./samples { berlin, folder, start_ms, unstamped }

fn plan_of(folders: [Folder], fitted: [FittedClock?]) -> List<(Text, Int)> {
  exact = fitted.map(found => found.map(each => ExactClock.of(each)))
  album = Album.of(folders)
  times = placing.shots_of(album, exact).map(shot => shot.by_clock)
  plan(album, times, berlin()).map(each => (each.name, Int(each.modified)))
}

test "cameras are interleaved under local times, and an unplaced one keeps its names and times" {
  folders = [
    folder("ana", [("DCIM/1.jpg", 0), ("DCIM/2.jpg", 60_000)]),
    folder("ben", [("x/b.jpg", 5)]),
    folder("cy", [("c.jpg", 7_000)]),
  ]

  ana = FittedClock { pivot: 0, true_pivot: start_ms }
  cy = FittedClock { pivot: 7_000, true_pivot: start_ms + 30_500 }
  expect plan_of(folders, [ana, none, cy]) == [
    ("0001_2026-10-04_11-00-00_ana_1.jpg", start_ms),
    ("0002_2026-10-04_11-00-30_cy_c.jpg", start_ms + 30_500),
    ("0003_2026-10-04_11-01-00_ana_2.jpg", start_ms + 60_000),
    ("set-apart/ben/x/b.jpg", 5),
  ]
}

test "names sort in the timeline's order, past 9,999 pictures and when the clocks go back" {
  originals = List.filled_by(10_001, i => unstamped("{i}.jpg", Millis(i * 1_000)))
  last_summer_hour = start_ms + (20 * 24 + 15) * 3_600_000
  fitted = FittedClock { pivot: 0, true_pivot: last_summer_hour }
  names = plan_of([Folder { name: "a", originals }], [fitted]).map(((name, _)) => name)
  expect names[0] == "00001_2026-10-25_02-00-00_a_0.jpg"
  expect names[3_600] == "03601_2026-10-25_02-00-00_a_3600.jpg"
  expect names.is_sorted()
}

test "long names that differ only in their middles stay apart" {
  files = ["1", "2"].map(middle => "{"x".repeat(190)}{middle}{"x".repeat(60)}.jpg")
  folders = [folder("a", [(files[0], 0), (files[1], 0)])]
  names =
    plan_of(folders, [FittedClock { pivot: 0, true_pivot: start_ms }]).map(((name, _)) => name)
  expect names.map(name => name.first_bytes(28))
    == ["0001_2026-10-04_11-00-00_a_x", "0002_2026-10-04_11-00-00_a_x"]
}

test "a long name is cut to fit, and keeps its ends" {
  long = "{"é".repeat(125)}.jpg"
  (name, _) =
    plan_of([folder("a", [(long, 0)])], [FittedClock { pivot: 0, true_pivot: start_ms }])[0]
  expect name.size <= 255 and name.starts_with("0001_") and name.ends_with("é.jpg")
}

expect plan_of(
  [folder("a", [("b", 0)])],
  [FittedClock { pivot: 0, true_pivot: 1 << 50 }],
) fails OffTheCalendar { path: "a/b" }
