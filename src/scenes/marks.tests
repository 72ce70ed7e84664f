// How the marks file is read, above all where it names copies or a folder that begins with #.
import server/scenarios { CommandResult, run_command, write_file }
import ../main {
  ana_1, ana_2, at_the_race, ben_a, ben_b, contents_of, copies_in_race, cy_1, files_in, good_marks,
  gun, on_a_machine, picture, raw, refused, report_of_gun_alone, report_with_cy, run_race, tags_at,
}

with scenarios

test "marks may have Windows line ends, a time with an offset, and no spaces around the =" {
  on_a_machine(() => {
    result = run_race(
      [("cy", ["12:00:00"]), ("ben", ["08:00:00", "10:00:04"]), ("ana", ["09:00:00", "11:00:00"])],
      [
        "# The gun\r",
        "ana/1.jpg = 2026-10-04T11:00:00+02:00\r",
        "\r",
        "ana/1.jpg = ben/1.jpg\r",
        "ana/2.jpg=ben/2.jpg\r",
        "ben/2.jpg = cy/1.jpg\r\n",
      ],
    )

    expect result == CommandResult {
      stdout: """
        Camera  Pictures  Marks  Offset           Drift                  Tied to
        ana            2      3  on time          not measured           true time
        ben            2      3  1h 0m 0.0s slow  gains 2.0s/h, roughly  ana
        cy             1      1  1h 0m 0.0s fast  not measured           ben
        Offsets are as of 2026-10-04 09:00:00 UTC, the earliest true time.

        5 pictures in the timeline, 0 set apart.

        """,
    }
  })
}

fn rerun_with(marks: Str, options: Str = "") -> CommandResult {
  write_file("marks", marks)
  run_command("-m marks -o race ana ben cy{options}")
}

// Leaves a timeline in race/, with Cy set apart.
fn after_a_good_run(scene: fn()) {
  at_the_race(() => {
    expect rerun_with(good_marks) == CommandResult { exit_code: 1, stdout: report_with_cy }
    scene()
  })
}

test "a copy that's unknown, repeats a mark or is paired with its own camera is refused" {
  after_a_good_run(() => {
    (mark, message) = each(
      (
        "cy/1.tif = 0004_2026-10-04_09-30-00_ben_9.tif",
        "there's no picture \"0004_2026-10-04_09-30-00_ben_9.tif\"",
      ),
      (
        "0004_2026-10-04_09-20-00_ben_b.tif = race/0003_2026-10-04_09-20-00_ana_2.jpg",
        "this repeats line 2",
      ),
      (
        "race/0004_2026-10-04_09-20-00_ben_b.tif = 0002_2026-10-04_09-10-00_ben_a.tif",
        "both pictures are from one camera",
      ),
    )

    before = contents_of("race")
    expect rerun_with(good_marks + mark) == refused("marks, line 3: {message}")
    expect contents_of("race") == before
  })
}

test "a set-apart copy's mark brings its camera into the timeline" {
  after_a_good_run(() => {
    before = files_in("race/0")
    mark = "race/set-apart/cy/DCIM/1.tif = race/0004_2026-10-04_09-20-00_ben_b.tif"
    expect rerun_with(good_marks + mark) == CommandResult {
      stdout: """
        Camera  Pictures  Marks  Offset           Drift         Tied to
        ana            2      2  1m 30.0s fast    not measured  true time
        ben            2      2  1h 0m 0.0s slow  not measured  ana
        cy             1      1  25m 0.0s fast    not measured  ben
        Offsets are as of 2026-10-04 09:00:00 UTC, the earliest true time.

        5 pictures in the timeline, 0 set apart.

        """,
    }

    expect files_in("race/0") == before + ["race/0005_2026-10-04_09-20-00_cy_1.tif"]
    expect files_in("race/set-apart") == []
  })
}

test "a flagged mark is quoted with its copy's name" {
  after_a_good_run(() => {
    marks = """
      0005_2026-10-04_09-30-00_cy_1.tif = ben/a.tif
      race/0002_2026-10-04_09-10-00_ben_a.tif = 2026-10-04 09:10:00
      0004_2026-10-04_09-20-00_ben_b.tif = 2026-10-04 09:25:00
      """

    expect rerun_with(good_marks + marks) == CommandResult {
      exit_code: 1,
      stdout: """
        Camera  Pictures  Marks  Offset           Drift         Tied to
        ana            2      2  1m 30.0s fast    not measured  true time
        ben            2      3  1h 0m 0.0s slow  not measured  true time
        cy             1      1  35m 0.0s fast    not measured  ben
        Offsets are as of 2026-10-04 09:00:00 UTC, the earliest true time.

        These marks contradict the others, and weren't used:
          line 5: 0004_2026-10-04_09-20-00_ben_b.tif = 2026-10-04 09:25:00 (off by 5m 0.0s)

        A mark may be off by 2.0s (--tolerance), and a clock may drift by 5s/h (--max-drift).

        5 pictures in the timeline, 0 set apart.

        """,
    }
  })
}

test "marks by copies give what those by originals do, even once the copies have other names" {
  after_a_good_run(() => {
    by_copies = """
      0001_2026-10-04_09-00-00_ana_1.jpg = 2026-10-04 09:05:00
      0003_2026-10-04_09-20-00_ana_2.jpg = 0004_2026-10-04_09-20-00_ben_b.tif
      ben/a.tif = {each("0005_2026-10-04_09-30-00_cy_1.tif", "race/set-apart/cy/DCIM/1.tif")}
      """

    expected = CommandResult {
      stdout: """
        Camera  Pictures  Marks  Offset           Drift         Tied to
        ana            2      2  3m 30.0s slow    not measured  true time
        ben            2      2  1h 5m 0.0s slow  not measured  ana
        cy             1      1  30m 0.0s fast    not measured  ben
        Offsets are as of 2026-10-04 09:05:00 UTC, the earliest true time.

        5 pictures in the timeline, 0 set apart.
        Exif times corrected: 5.

        """,
    }

    expect rerun_with(by_copies, " --fix-exif") == expected
    expect copies_in_race() == [
      ("0001_2026-10-04_09-05-00_ana_1.jpg", ana_1("09:05:00")),
      ("0002_2026-10-04_09-15-00_ben_a.tif", ben_a("09:15:00")),
      ("0003_2026-10-04_09-15-00_cy_1.tif", cy_1("09:15:00")),
      ("0004_2026-10-04_09-25-00_ana_2.jpg", ana_2("09:25:00")),
      ("0005_2026-10-04_09-25-00_ben_b.tif", ben_b("09:25:00")),
    ]

    written = contents_of("race")
    expect run_command("-m marks --fix-exif ana ben cy") == expected
    by_originals = "ana/1.jpg = 2026-10-04 09:05:00\nana/2.jpg = ben/b.tif\nben/a.tif = cy/1.tif"
    expect rerun_with(each(by_copies, by_originals), " --fix-exif") == expected
    expect contents_of("race") == written
  })
}

test "a copy's name that two originals could have is refused" {
  on_a_machine(() => {
    write_file("ana/100/1.jpg", picture("09:01:30"))
    write_file("ana/101/1.jpg", picture("09:21:30"))
    write_file("marks", "race/0001_2026-10-04_09-01-30_ana_1.jpg = 2026-10-04 09:00:00\n")
    result = run_command("-m marks -o race ana")
    expect result.exit_code == 2 and result.stdout == "" and result.stderr.contains("ana/101/1.jpg")
  })
}

test "a copy's name that's too long loses its middle, and a mark may use it" {
  on_a_machine(() => {
    name = "start-{"x".repeat(234)}-end.jpg"
    whole = "0001_2026-10-04_09-00-00_ana_{name}"
    short = "{whole[..200]}~{whole[whole.size - 54..]}"
    write_file("ana/{name}", picture("09:01:30"))
    write_file("marks", "race/{short.replace("09-00-00", "09-01-30")} = 2026-10-04 09:00:00\n")
    expect run_command("-m marks -o race ana") == CommandResult { stdout: report_of_gun_alone }
    expect files_in("race/0") == ["race/{short}"]
  })
}

test "an original's name isn't taken for that of another picture's copy" {
  on_a_machine(() => {
    write_file("ana/0001_2026-10-04_08-20-00_ben_1.tif", raw(tags_at("09:01:30"), "a1"))
    write_file("ben/1.tif", raw(tags_at("08:20:00"), "b1"))
    write_file("marks", "ana/0001_2026-10-04_08-20-00_ben_1.tif = 2026-10-04 09:00:00")
    expect run_command("-m marks -o race ana ben") == CommandResult {
      exit_code: 1,
      stdout: """
        Camera  Pictures  Marks  Offset         Drift         Tied to
        ana            1      1  1m 30.0s fast  not measured  true time
        ben            1      0  unknown
        Offsets are as of 2026-10-04 09:00:00 UTC, the earliest true time.

        These cameras are set apart, since no chain of marks ties them to a true time:
          ben

        1 picture in the timeline, 1 set apart.

        """,
    }
  })
}

test "a remark that names a copy is refused, and so is a line that's switched off with //" {
  on_a_machine(() => {
    name = "0002_2026-10-04_09-20-00_ana_2.jpg"
    (mark, in_front) = each(
      ("cy/1.jpg = ana/1.jpg; not race/{name}", "ana/1.jpg; not race/"),
      ("// race/{name} = cy/1.jpg", "// race/"),
    )

    expect run_race([("ana", ["09:00:00", "09:20:00"]), ("cy", ["12:00:00"])], [gun, mark])
      == refused("marks, line 2: leave out what's in front of the copy's name, \"{in_front}\"")
    expect files_in("race") == []
  })
}

test "plain folders may stand in front of a copy whose own name isn't plain" {
  on_a_machine(() => {
    write_file("ana/bib #2.jpg", picture("09:20:00"))
    mark = "cy/1.jpg = ~/Läufe/fun-run_2026.10/race/0002_2026-10-04_09-20-00_ana_bib #2.jpg"
    expect run_race([("ana", ["09:00:00"]), ("cy", ["12:00:00"])], [gun, mark]) == CommandResult {
      stdout: """
        Camera  Pictures  Marks  Offset            Drift         Tied to
        ana            2      2  on time           not measured  true time
        cy             1      1  2h 40m 0.0s fast  not measured  ana
        Offsets are as of 2026-10-04 09:00:00 UTC, the earliest true time.

        3 pictures in the timeline, 0 set apart.

        """,
    }
  })
}

fn run_finish_camera(marks: [Str]) -> CommandResult {
  run_race([("#1", ["09:00:00", "11:00:08"])], marks)
}

test "a mistyped picture in that folder is refused" {
  on_a_machine(() => {
    expect run_finish_camera(["#1/1.jpg = 2026-10-04 09:00:00", "#1/22.jpg = 2026-10-04 11:00:00"])
      == refused("marks, line 2: there's no picture \"#1/22.jpg\"")
  })
}

test "lines that only look like that folder's are comments" {
  on_a_machine(() => {
    marks = [
      "#1 is the finish camera",
      "#1/1.jpg = 2026-10-04 09:00:00",
      "# #1/2.jpg = 2026-10-04 11:30:00",
      "##1/22.jpg = 2026-10-04 11:00:00",
      "#10/2.jpg = 2026-10-04 11:45:00",
      "#1/2.jpg = 2026-10-04 11:00:00",
    ]

    expect run_finish_camera(marks) == CommandResult {
      stdout: """
        Camera  Pictures  Marks  Offset   Drift         Tied to
        #1             2      2  on time  gains 4.0s/h  true time
        Offsets are as of 2026-10-04 09:00:00 UTC, the earliest true time.

        2 pictures in the timeline, 0 set apart.

        """,
    }
  })
}
