import ./album { Folder }
import ./samples { berlin, stamped, start_ms }

expect length_text(0) == "0.0s"
expect length_text(59_960) == "1m 0.0s"
expect length_text(3_635_240) == "1h 0m 35.2s"
expect length_text(86_400_000 * 9_000) == "9000d 0h 0m 0.0s"
expect offset_text(-49) == "on time"

expect drift_text(:rough, FittedClock { pivot: 0, true_pivot: 0, rate: 1_001_000_000 })
  == "loses 3.6s/h, roughly"

// Its pictures are called 0, 1 and so on, and are stamped this many seconds after 11:00.
fn card(name: Str, seconds: [Int]) -> Folder {
  eleven = start_ms + 2h.ms()
  originals = List.filled_by(seconds.size, i => stamped("{i}", Millis(eleven + 1_000 * seconds[i])))
  Folder { name, originals }
}

test "a report has each clock's error, and all that needs another look" {
  album = Album.of([
    card("ana", [95, 1_895, 3_695]),
    card("ben", [-3_600, -1_795, 10]),
    card("cy", [0, 900]),
  ])

  marks = """
    ana/0 = 2026-10-04 11:00:00
    ana/1 = 2026-10-04 11:30:00
    ana/2 = 2026-10-04 12:00:00
    ana/2 = 2026-10-04 13:00:00
    ana/0 = ben/0
    ana/2 = ben/2
    cy/0 = ben/0
    cy/1 = ben/1
    """

  file = marks_file.parse(marks, album, berlin())
  outings = album.cameras.map(camera => camera.outings)
  setup = Setup { outings, tolerance_ms: 2_000, max_drift: 30 }
  found = solution.solve(setup, file.marks)
  expect needs_attention(album, found)
  expect report(album, file, setup, found, berlin()) == """
    Camera  Pictures  Marks  Offset           Drift          Tied to
    ana            3      5  1m 35.0s fast    none           true time
    ben            3      2  1h 0m 0.0s slow  gains 10.0s/h  ana
    cy             2      0  unknown
    Offsets are as of 2026-10-04 11:00:00 CEST, the earliest true time.

    These marks contradict the others, and weren't used:
      line 4: ana/2 = 2026-10-04 13:00:00 (off by 1h 0m 0.0s)

    These marks can't all be right, and none was used. Check them, or add more to settle it:
      line 7: cy/0 = ben/0
      line 8: cy/1 = ben/1

    A mark may be off by 2.0s (--tolerance), and a clock may drift by 30s/h (--max-drift).

    These clocks drift more than a working clock does, so check their marks:
      ben

    These cameras are set apart, since no chain of marks ties them to a true time:
      cy

    6 pictures in the timeline, 2 set apart.

    """
}
