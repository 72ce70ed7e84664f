// The times that the copies get.
import random
import server/scenarios { CommandResult, run_command, write_file }
import ../main { file_time, files_in, gun, on_a_machine, picture, run_race, time_of_day }
import ../sample_files { Tags, jpeg }

with scenarios

// Each copy is a time of day and the end of its name. The time has to be its file time too.
fn expect_copies(copies: [(Str, Str)]) {
  expected = List.filled_by(copies.size, i => {
    (time, name) = copies[i]
    ("race/000{i + 1}_2026-10-04_{time.replace(":", "-")}_{name}.jpg", "2026-10-04T{time}.000Z")
  })

  expect files_in("race/0").map(path => (path, file_time(path))) == expected
}

test "the starting gun's picture gets the second that was typed" {
  on_a_machine(() => {
    marks = [gun, "ana/2.jpg = 2026-10-04 12:00:00"]
    expect run_race([("ana", ["09:01:30", "12:01:31"])], marks) == CommandResult {
      stdout: """
        Camera  Pictures  Marks  Offset         Drift         Tied to
        ana            2      2  1m 30.0s fast  gains 0.3s/h  true time
        Offsets are as of 2026-10-04 09:00:00 UTC, the earliest true time.

        2 pictures in the timeline, 0 set apart.

        """,
    }

    expect_copies([("09:00:00", "ana_1"), ("12:00:00", "ana_2")])

    write_file("ana/1.jpg", concat([picture("09:01:30"), ", retouched"]))
    again = run_command("-m marks -o race ana")
    expect again.exit_code == 2 and again.stderr.contains("0001_2026-10-04_09-00-00_ana_1.jpg")
  })
}

test "three true times that disagree a little are each shown as typed" {
  on_a_machine(() => {
    result = run_race(
      [
        ("ana", ["09:01:30", "09:01:30", "10:01:30", "10:31:31", "12:01:30"]),
        ("ben", ["08:00:00"]),
      ],
      [
        gun,
        "ana/4.jpg = 2026-10-04 10:30:00",
        "ana/5.jpg = 2026-10-04 12:00:00",
        "ana/1.jpg = ben/1.jpg",
      ],
    )

    expect result == CommandResult {
      stdout: """
        Camera  Pictures  Marks  Offset          Drift         Tied to
        ana            5      4  1m 30.3s fast   none          true time
        ben            1      1  59m 59.7s slow  not measured  ana
        Offsets are as of 2026-10-04 09:00:00 UTC, the earliest true time.

        6 pictures in the timeline, 0 set apart.

        """,
    }

    expect_copies([
      ("09:00:00", "ana_1"),
      ("09:00:00", "ana_2"),
      ("09:00:00", "ben_1"),
      ("09:59:59", "ana_3"),
      ("10:30:00", "ana_4"),
      ("12:00:00", "ana_5"),
    ])

    write_file("ben/1.jpg", concat([picture("08:00:00"), ", retouched"]))
    again = run_command("-m marks -o race ana ben")
    expect again.exit_code == 2 and again.stderr.contains("_2026-10-04_09-00-00_ben_1.jpg")
  })
}

test "true times that agree within a wider tolerance are shown as typed, with no drift between" {
  on_a_machine(() => {
    for i, stamp in ["09:00:00", "09:05:00", "09:10:06"] {
      write_file("ana/{i + 1}.jpg", picture(stamp))
    }

    write_file("marks", "{gun}\nana/3.jpg = 2026-10-04 09:10:00\n")
    expect run_command("-m marks -o race --tolerance 5s ana") == CommandResult {
      stdout: """
        Camera  Pictures  Marks  Offset     Drift         Tied to
        ana            3      2  3.0s fast  not measured  true time
        Offsets are as of 2026-10-04 09:00:00 UTC, the earliest true time.

        3 pictures in the timeline, 0 set apart.

        """,
    }

    expect_copies([("09:00:00", "ana_1"), ("09:04:57", "ana_2"), ("09:10:00", "ana_3")])
  })
}

test "a flagged true time isn't shown, and doesn't cost its picture the one that's right" {
  on_a_machine(() => {
    marks = [
      gun,
      "ana/1.jpg = 2026-10-04 09:01:00",
      "ana/2.jpg = 2026-10-04 10:05:00",
      "ana/3.jpg = 2026-10-04 10:30:00",
      "ana/4.jpg = 2026-10-04 12:00:00",
    ]

    stamps: List<Str> = ["09:01:30", "10:01:30", "10:31:31", "12:01:30"]
    expect run_race([("ana", stamps)], marks).exit_code == 1
    expect_copies([
      ("09:00:00", "ana_1"),
      ("09:59:59", "ana_2"),
      ("10:30:00", "ana_3"),
      ("12:00:00", "ana_4"),
    ])
  })
}

test "a picture from last week on the same card doesn't move the starting gun" {
  on_a_machine(() => {
    write_file("ana/old.jpg", jpeg(Tags { taken: "2026:09:27 09:01:30" }))
    result = run_race([("ana", ["09:01:30", "12:01:31"])], [gun, "ana/2.jpg = 2026-10-04 12:00:00"])
    expect files_in("race/0") == [
      "race/0001_2026-09-27_09-00-55_ana_old.jpg",
      "race/0002_2026-10-04_09-00-00_ana_1.jpg",
      "race/0003_2026-10-04_12-00-00_ana_2.jpg",
    ]

    expect result.exit_code == 0 and result.stdout.contains("1m 30.0s fast  gains 0.3s/h")
  })
}

test "an unmarked picture that works out to a whole second gets it" {
  on_a_machine(() => {
    marks = [gun, "ana/3.jpg = 2026-10-04 11:00:00"]
    result = run_race([("ana", ["09:01:30", "10:01:29", "11:01:28"])], marks)
    expect result.exit_code == 0 and result.stdout.contains("1m 30.0s fast  loses 1.0s/h")
    expect_copies([("09:00:00", "ana_1"), ("10:00:00", "ana_2"), ("11:00:00", "ana_3")])
  })
}

test "two pictures of one moment get the same second" {
  on_a_machine(() => {
    result = run_race(
      [("ana", ["09:01:30", "11:01:31"]), ("ben", ["08:00:00", "09:59:58"])],
      [gun, "ana/2.jpg = 2026-10-04 11:00:00", "ana/1.jpg = ben/1.jpg", "ana/2.jpg = ben/2.jpg"],
    )

    expect result.exit_code == 0 and result.stdout.contains("1h 0m 0.0s slow  loses 1.0s/h")
    expect_copies([
      ("09:00:00", "ana_1"),
      ("09:00:00", "ben_1"),
      ("11:00:00", "ana_2"),
      ("11:00:00", "ben_2"),
    ])
  })
}

// 10:01:30 works out to 09:59:59.67, and 09:01:31 to 09:00:00.99991.
test "a time between two seconds is cut to the earlier" {
  on_a_machine(() => {
    (stamp, time) = each(("10:01:30", "09:59:59"), ("09:01:31", "09:00:00"))
    marks = [gun, "ana/3.jpg = 2026-10-04 12:00:00"]
    expect run_race([("ana", ["09:01:30", stamp, "12:01:31"])], marks).exit_code == 0
    expect_copies([("09:00:00", "ana_1"), (time, "ana_2"), ("12:00:00", "ana_3")])
  })
}

test "a picture with no fraction of a second stays after the one before it" {
  on_a_machine(() => {
    write_file("ana/1.jpg", jpeg(Tags { taken: "2026:10:04 09:01:30", subsecond: "4" }))
    write_file("ana/2.jpg", picture("09:01:30"))
    write_file("marks", gun)
    expect run_command("-m marks -o race ana").exit_code == 0
    expect_copies([("09:00:00", "ana_1"), ("09:00:00", "ana_2")])
  })
}

test "a picture keeps its fraction if only another second's stamp has none" {
  on_a_machine(() => {
    write_file("ana/1.jpg", jpeg(Tags { taken: "2026:10:04 09:01:30", subsecond: "700" }))
    write_file("ana/2.jpg", picture("09:01:31"))
    write_file("marks", gun)
    expect run_command("-m marks ana") == CommandResult {
      stdout: """
        Camera  Pictures  Marks  Offset         Drift         Tied to
        ana            2      1  1m 30.7s fast  not measured  true time
        Offsets are as of 2026-10-04 09:00:00 UTC, the earliest true time.

        2 pictures in the timeline, 0 set apart.

        """,
    }
  })
}

// Three cameras take a picture at each of three moments, and stamp it to the whole second. At each
// moment one picture has its true time, and a chain of pairs leads from it to the other two.
test "every picture of a moment that I typed shows that time, however the clocks drift" {
  on_a_machine(() => {
    var rng = random.new(each(0..60)), names: List<Str> = ["ana", "ben", "cy"]
    moments = List.filled_by(3, i => 3_600 * i + rng.below(1_800))
    for name in names {
      (ahead_ms, gain_ms) = (rng.below(900_000), rng.between(-3_000, 3_000))
      for i, moment in moments {
        shown = (1_000 * moment + ahead_ms + gain_ms * moment / 3_600) / 1_000
        write_file("{name}/{i}.jpg", picture(time_of_day(shown)))
      }
    }

    var marks = "", expected = List<(Text, Text)>()
    for i, moment in moments {
      rng.shuffle(edit names)
      marks.add("{names[0]}/{i}.jpg = 2026-10-04 {time_of_day(moment)}\n")
      for j in 1..3 { marks.add("{names[j]}/{i}.jpg = {names[j - 1]}/{i}.jpg\n") }
      for name in names.sorted() { expected.push((time_of_day(moment), "{name}_{i}")) }
    }

    write_file("marks", marks)
    expect run_command("-m marks -o race ana ben cy").exit_code == 0
    expect_copies(expected.map(((time, name)) => (time[..], name[..])))
  })
}

test "Ben's marks leave Ana's clock alone, if no pair joins them" {
  on_a_machine(() => {
    expected = CommandResult {
      stdout: """
        Camera  Pictures  Marks  Offset     Drift         Tied to
        ana            2      2  on time    gains 4.0s/h  true time
        ben            2      2  0.7s fast  gains 1.5s/h  true time
        Offsets are as of 2026-10-04 09:00:00 UTC, the earliest true time.

        4 pictures in the timeline, 0 set apart.

        """,
    }

    expect expected == run_race(
      [("ana", ["09:00:00", "10:00:04"]), ("ben", ["09:00:00", "09:20:02"])],
      [
        gun,
        "ana/2.jpg = 2026-10-04 10:00:00",
        "ben/1.jpg = 2026-10-04 09:00:00",
        "ben/2.jpg = 2026-10-04 09:20:00",
      ],
    )

    expect run_command("-m marks --tolerance 60s ana ben").stdout
      .contains("on time    gains 4.0s/h")
  })
}
