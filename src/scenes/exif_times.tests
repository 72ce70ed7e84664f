// What --fix-exif writes in the copies.
import server/scenarios { CommandResult, read_file, run_command, write_file }
import ../main {
  ana_1, ana_2, at_the_race, ben_a, ben_b, contents_of, copies_in_race, cy_1, file_time, files_in,
  fix, gun, on_a_machine, raw, report_with_cy, tags_at,
}
import ../sample_files { Tags, heic, jpeg }

with scenarios

test "the timeline's copies get their names' times, and one that's set apart is as it was" {
  at_the_race(() => {
    originals = ["ana", "ben", "cy"].map(folder => contents_of(folder))
    expected = CommandResult { exit_code: 1, stdout: "{report_with_cy}Exif times corrected: 4.\n" }
    expect run_command("-m marks --fix-exif ana ben cy") == expected and files_in("race") == []
    expect run_command(fix) == expected and read_file("race/report.txt") == expected.stdout
    expect copies_in_race() == [
      ("0001_2026-10-04_09-00-00_ana_1.jpg", ana_1("09:00:00")),
      ("0002_2026-10-04_09-10-00_ben_a.tif", ben_a("09:10:00")),
      ("0003_2026-10-04_09-20-00_ana_2.jpg", ana_2("09:20:00")),
      ("0004_2026-10-04_09-20-00_ben_b.tif", ben_b("09:20:00")),
      ("set-apart/cy/DCIM/1.tif", cy_1("09:45:00")),
    ]

    expect file_time("race/0004_2026-10-04_09-20-00_ben_b.tif") == "2026-10-04T09:20:00.000Z"
    expect ["ana", "ben", "cy"].map(folder => contents_of(folder)) == originals
  })
}

test "offsets and fractions are corrected, and a copy that's right already isn't counted" {
  on_a_machine(() => {
    on_time = Tags { ..tags_at("09:00:00"), utc_offset: "+00:00" }
    write_file("ana/1.tif", raw(on_time, "ana 1"))
    write_file("ben/1.tif", raw(Tags { ..tags_at("11:00:00"), utc_offset: "+02:00" }, "ben 1"))
    write_file("cy/1.tif", raw(Tags { ..tags_at("09:00:00"), subsecond: "40" }, "cy 1"))
    write_file("cy/2.tif", raw(Tags { ..tags_at("09:10:00"), subsecond: "65" }, "cy 2"))
    marks = ["ana", "ben", "cy"].map(name => "{name}/1.tif = 2026-10-04 09:00:00\n")
    write_file("marks", marks.join(""))
    expect run_command(fix) == CommandResult {
      stdout: """
        Camera  Pictures  Marks  Offset     Drift         Tied to
        ana            1      1  on time    not measured  true time
        ben            1      1  on time    not measured  true time
        cy             2      1  0.4s fast  not measured  true time
        Offsets are as of 2026-10-04 09:00:00 UTC, the earliest true time.

        4 pictures in the timeline, 0 set apart.
        Exif times corrected: 3.

        """,
    }

    expect copies_in_race().map(((_, bytes)) => bytes) == [
      raw(on_time, "ana 1"),
      raw(on_time, "ben 1"),
      raw(Tags { ..tags_at("09:00:00"), subsecond: "00" }, "cy 1"),
      raw(Tags { ..tags_at("09:10:00"), subsecond: "25" }, "cy 2"),
    ]
  })
}

test "a picture whose time has no room is copied as it is, and named" {
  on_a_machine(() => {
    short = raw(Tags { taken: "2026:10:4 9:21:30", subsecond: "5" }, "ana 2")
    write_file("ana/1.jpg", ana_1("09:01:30"))
    write_file("ana/short.tif", short)
    write_file("marks", gun)
    expected = CommandResult {
      exit_code: 1,
      stdout: """
        Camera  Pictures  Marks  Offset         Drift         Tied to
        ana            2      1  1m 30.0s fast  not measured  true time
        Offsets are as of 2026-10-04 09:00:00 UTC, the earliest true time.

        2 pictures in the timeline, 0 set apart.
        Exif times corrected: 1.

        """,
      stderr: "straighten: ana/short.tif has no room for its corrected Exif time, "
        + "so its copy keeps the old one\n",
    }

    expect run_command("-m marks ana").exit_code == 0
    expect run_command("-m marks --fix-exif ana") == expected
    expect run_command("-m marks -o race --fix-exif ana") == expected
    expect copies_in_race().map(((_, bytes)) => bytes) == [ana_1("09:00:00"), short]
  })
}

test "a JPEG and a HEIC are corrected too, and a file with no Exif time isn't" {
  on_a_machine(() => {
    image = "2026:10:04 09:01:30".repeat(30_000)
    write_file("ana/1.jpg", jpeg(tags_at("09:01:30"), image))
    write_file("ana/2.heic", heic(tags_at("09:02:30"), 1))
    write_file("ana/3.mov", image)
    write_file("marks", "{gun}\nana/3.mov = 2026-10-04 09:30:00")
    result = run_command("-m marks -o race --fix-exif ana")
    expect result.exit_code == 0 and result.stdout.ends_with("\nExif times corrected: 2.\n")
    expect copies_in_race().map(((_, bytes)) => bytes)
      == [jpeg(tags_at("09:00:00"), image), heic(tags_at("09:01:00"), 1), copy image.bytes]
  })
}
