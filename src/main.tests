// These tests run the real main on a simulated machine, whose time zone is UTC.
import io
import sim
import server/scenarios {
  CommandResult, check_all_or_nothing, check_concurrent, main_host, read_file, read_file_bytes,
  remove_file, run_command, write_file,
}
import ./sample_files { OtherTime, Tags, heic, jpeg, tiff }

pub fn on_a_machine(scene: fn()) { scenarios.run(main, autostart: false, scene) }

pub fn tags_at(time: Str) -> Tags { Tags { taken: "2026:10:04 {time}" } }

pub fn picture(time: Str) -> List<u8> { jpeg(tags_at(time), image: time) }

pub fn raw(tags: Tags, image: Str) -> List<u8> { concat([tiff(tags, is_big_endian: true), image]) }

// The race's pictures, each with this Exif time. Ana's first has it in all three fields, and her
// second was edited that evening.
pub fn ana_1(time: Str) -> List<u8> {
  same = OtherTime { time: "2026:10:04 {time}" }
  jpeg(Tags { ..tags_at(time), digitized: same, modified: same }, "ana 1")
}

pub fn ana_2(time: Str) -> List<u8> {
  jpeg(Tags { ..tags_at(time), modified: OtherTime { time: "2026:10:04 18:00:00" } }, "ana 2")
}

pub fn ben_a(time: Str) -> List<u8> { raw(tags_at(time), "ben a") }

pub fn ben_b(time: Str) -> List<u8> { raw(tags_at(time), "ben b") }

pub fn cy_1(time: Str) -> List<u8> { raw(tags_at(time), "cy 1") }

pub const gun = "ana/1.jpg = 2026-10-04 09:00:00"

pub const good_marks = "{gun}\nben/b.tif = ana/2.jpg\n"

// Ana's clock is 90 seconds fast, and Ben's an hour slow. No mark names Cy's picture.
pub fn at_the_race(scene: fn()) {
  on_a_machine(() => {
    write_file("ana/1.jpg", ana_1("09:01:30"))
    write_file("ana/2.jpg", ana_2("09:21:30"))
    write_file("ben/DCIM/a.tif", ben_a("08:10:00"))
    write_file("ben/DCIM/b.tif", ben_b("08:20:00"))
    write_file("cy/DCIM/1.tif", cy_1("09:45:00"))
    write_file("marks", good_marks)
    scene()
  })
}

pub fn refused(message: Str) -> CommandResult {
  CommandResult { exit_code: 2, stderr: "straighten: {message}\n" }
}

pub const good_run = "-m marks -o race ana ben"

pub const good_report = """
  Camera  Pictures  Marks  Offset           Drift         Tied to
  ana            2      2  1m 30.0s fast    not measured  true time
  ben            2      1  1h 0m 0.0s slow  not measured  ana
  Offsets are as of 2026-10-04 09:00:00 UTC, the earliest true time.

  4 pictures in the timeline, 0 set apart.

  """

pub const report_with_cy = """
  Camera  Pictures  Marks  Offset           Drift         Tied to
  ana            2      2  1m 30.0s fast    not measured  true time
  ben            2      1  1h 0m 0.0s slow  not measured  ana
  cy             1      0  unknown
  Offsets are as of 2026-10-04 09:00:00 UTC, the earliest true time.

  These cameras are set apart, since no chain of marks ties them to a true time:
    cy

  4 pictures in the timeline, 1 set apart.

  """

test "reports the clocks, however the folders are spelled, and passes over hidden files"
    with scenarios {
  at_the_race(() => {
    write_file("ana/._1.jpg", "junk")
    write_file("ana/.thumbnails/1.jpg", "junk")
    expect run_command("-m marks ana ben") == CommandResult { stdout: good_report }
    expect run_command("-m marks ben/DCIM/.. ./ana/") == CommandResult { stdout: good_report }
  })
}

test "exits with 1 if a camera is set apart or a mark is flagged" with scenarios {
  at_the_race(() => {
    write_file("none", "")
    unmarked = run_command("-m none ana ben")
    expect unmarked.exit_code == 1 and unmarked.stdout.ends_with("in the timeline, 4 set apart.\n")

    write_file("marks", good_marks + "ben/a.tif = 2026-10-04 09:10:30\n")
    expect run_command("-m marks ana ben").exit_code == 1
    expect run_command("-m marks ana ben --tolerance 20s").exit_code == 0
    expect run_command("-m marks ana ben --max-drift 300").exit_code == 0
  })
}

test "refuses folders and marks that it can't use" with scenarios {
  at_the_race(() => {
    write_file("other/ana/9.jpg", "x")
    write_file("empty/.hidden", "x")
    expect run_command("-m marks ana dee") == refused("dee: no such file or folder")
    expect run_command("-m nope ana") == refused("nope: no such file or folder")
    expect run_command("-m marks ana empty") == refused("empty has no pictures")
    expect run_command("-m marks ben ben/DCIM")
      == refused("ben/DCIM and ben hold the same pictures")
    expect run_command("-m marks ana other/ana")
      == refused("two folders are called ana, so marks couldn't tell them apart")
    expect run_command("-m marks ana") == refused("marks, line 2: there's no picture \"ben/b.tif\"")
    expect run_command("-m marks ana ben --tolerance 0s").exit_code == 2

    write_file("marks", "ana/\u{1b}[8m = ana/1.jpg")
    expect run_command("-m marks ana")
      == refused("marks, line 1: there's no picture \"ana/\u{fffd}[8m\"")
  })
}

// Returns the paths of the files on the disk that begin this way.
pub fn files_in(prefix: Str) -> List<Text> {
  main_host().edit_disk(disk => disk.files.keys()).filter(path => path.starts_with(prefix)).sorted()
}

test "copies everything, with an unmarked camera set apart" with scenarios {
  at_the_race(() => {
    write_file("dee/clips/c.mov", "movie")
    write_file("dee/empty", "")
    result = run_command("-m marks -o race ana ben dee")
    expect result.exit_code == 1 and read_file("race/report.txt") == result.stdout
    expect files_in("race/") == [
      "race/.straighten-timeline",
      "race/0001_2026-10-04_09-00-00_ana_1.jpg",
      "race/0002_2026-10-04_09-10-00_ben_a.tif",
      "race/0003_2026-10-04_09-20-00_ana_2.jpg",
      "race/0004_2026-10-04_09-20-00_ben_b.tif",
      "race/report.txt",
      "race/set-apart/dee/clips/c.mov",
      "race/set-apart/dee/empty",
    ]

    expect read_file_bytes("race/0002_2026-10-04_09-10-00_ben_a.tif") == ben_a("08:10:00")
    expect read_file("race/set-apart/dee/clips/c.mov") == "movie"
  })
}

// Runs a race in which each folder has pictures 1.jpg, 2.jpg and so on, with these stamps.
pub fn run_race(folders: [(Str, List<Str>)], marks: [Str]) -> CommandResult {
  for (folder, stamps) in folders {
    for i, stamp in stamps { write_file("{folder}/{i + 1}.jpg", picture(stamp)) }
  }

  write_file("marks", marks.join("\n"))
  run_command("-m marks -o race {folders.map(((folder, _)) => folder).join(" ")}")
}

pub fn file_time(path: Str) -> Text {
  stat = main_host().edit_disk(disk => {
    with Fs, Disk, FileInfo, FileControl = edit disk { io.Folder.open_to_read(".").stat(path) }
  })

  "{Moment.from_seconds((stat else panic("it was listed")).modified.seconds)}"
}

pub fn time_of_day(seconds_after_nine: Int) -> Text {
  seconds = 9 * 3_600 + seconds_after_nine
  [seconds / 3_600, seconds / 60 % 60, seconds % 60].map(part => part.zero_pad(2)).join(":")
}

test "won't write among the originals" with scenarios {
  at_the_race(() => {
    expect run_command("-m marks -o ana/race ana ben")
      == refused("ana/race has to be apart from the originals in ana")
    write_file(".partial-timeline-of-race/new/cy/1.jpg", "an original")
    expect run_command("-m marks -o race ana ben .partial-timeline-of-race/new/cy").exit_code == 2
    expect run_command("-m marks -o . ana ben")
      == refused(". has to be apart from the originals in ana")
  })
}

pub const poor_run = "-m poor -o race ana ben"

// Leaves a timeline in race/ that was made from poor marks, with Ben set apart.
pub fn after_a_first_try(scene: fn()) {
  at_the_race(() => {
    write_file("poor", "ana/1.jpg = 2026-10-04 07:00:00\n")
    expect run_command(poor_run).exit_code == 1
    scene()
  })
}

pub fn contents_of(folder: Str) -> List<(Text, List<u8>?)> {
  files_in("{folder}/").map(path => (copy path[folder.size..], read_file_bytes(path)))
}

test "better marks give the timeline that they would have given the first time" with scenarios {
  after_a_first_try(() => {
    expect run_command(good_run) == CommandResult { stdout: good_report }
    expect run_command("-m marks -o fresh ana ben") == CommandResult { stdout: good_report }
    expect contents_of("race") == contents_of("fresh")
  })
}

test "a timeline isn't taken for originals" with scenarios {
  after_a_first_try(() => {
    expect run_command("-m marks ana ben race")
      == refused("race holds an earlier timeline, and not just originals")
  })
}

test "corrected copies among the originals are refused, and each is named" with scenarios {
  at_the_race(() => {
    write_file("ana/0001_2026-10-04_09-00-00_ana_1.jpg", picture("09:01:30"))
    expect run_command("-m marks ana ben").exit_code == 0

    write_file("ana/0002_2026-10-04_09-20-00_ana_2.jpg", picture("09:20:00"))
    write_file("ben/x/0003_2026-10-04_09-10-00_ben_a.tif", picture("09:10:00"))
    before = files_in("")
    expect run_command("-m marks ana ben{each("", " -o race")}{each("", " --fix-exif")}")
      == CommandResult {
        exit_code: 2,
        stderr: """
          straighten: ana/0002_2026-10-04_09-20-00_ana_2.jpg is a copy from a timeline. Move it away
          straighten: ben/x/0003_2026-10-04_09-10-00_ben_a.tif is a copy from a timeline. Move it away

          """,
      }

    expect files_in("") == before
  })
}

test "a folder that isn't a timeline is never replaced, even if it only has copies" with scenarios {
  at_the_race(() => {
    write_file("backup/1.jpg", ana_1("09:01:30"))
    expect run_command("-m marks -o backup ana ben")
      == refused("backup isn't empty, and isn't an earlier timeline")
  })
}

type OnlyCopy = added | added_in_hidden_folder | retouched | original_deleted

test "a timeline that has the only copy of a file is kept" with scenarios {
  after_a_first_try(() => {
    name = "set-apart/ben/DCIM/a.tif"
    lost = match each(OnlyCopy.all) {
      :added => {
        write_file("race/.notes", "Ben won")
        ".notes"
      }
      :added_in_hidden_folder => {
        write_file("race/.edits/report.txt", "Ben won")
        ".edits/report.txt"
      }
      :retouched => {
        write_file("race/{name}", ben_a("08:10:01"))
        name
      }
      :original_deleted => {
        remove_file("ben/DCIM/a.tif")
        name
      }
    }

    before = contents_of("race")
    result = run_command(good_run)
    expect result.exit_code == 2 and result.stderr.contains("replacing race would lose {lost},")
    expect contents_of("race") == before
  })
}

test "notes in the report stop a rerun" with scenarios {
  after_a_first_try(() => {
    noted = "{read_file("race/report.txt") else ""}Ask Ana when the last runner came in.\n"
    write_file("race/report.txt", noted)
    result = run_command(poor_run)
    expect result.exit_code == 2 and result.stdout == "" and result.stderr.contains("report.txt")
    expect read_file("race/report.txt") == noted
  })
}

type Edit = append | change_a_byte | shorten

test "any edit to any file of the timeline stops a rerun" with scenarios {
  after_a_first_try(() => {
    paths = files_in("race/")
    path = paths[each(0..paths.size)]
    var bytes = read_file_bytes(path) else panic("it was listed")
    match each(Edit.all) {
      :append => bytes.extend("Ben won")
      :change_a_byte => bytes[0] ^= 1
      :shorten => bytes.truncate(bytes.size - 1)
    }

    write_file(path, bytes)
    before = contents_of("race")
    result = run_command(good_run)
    expect result.exit_code == 2 and result.stderr.contains("would lose {path["race/".size..]},")
    expect contents_of("race") == before
  })
}

type Harmless = missing_report | unrecorded_report | empty_folder | renamed_copy

test "a timeline that has nothing to lose is replaced" with scenarios {
  after_a_first_try(() => {
    match each(Harmless.all) {
      :missing_report => remove_file("race/report.txt")
      :unrecorded_report => {
        marker = "This folder is a timeline. The next run of straighten may replace it.\n"
        write_file("race/.straighten-timeline", marker)
        write_file("race/report.txt", "The report of a version that didn't record it")
      }
      :empty_folder => main_host().edit_disk(disk => { disk.folders["race/best"] = true })
      :renamed_copy => {
        remove_file("race/0001_2026-10-04_07-00-00_ana_1.jpg")
        write_file("race/the gun.jpg", ana_1("09:01:30"))
      }
    }

    expect run_command(good_run) == CommandResult { stdout: good_report }
    expect run_command("-m marks -o fresh ana ben") == CommandResult { stdout: good_report }
    expect contents_of("race") == contents_of("fresh")
  })
}

test "a file of many pieces is copied whole, and a change to any one byte of it is kept"
    with scenarios {
  at_the_race(() => {
    movie = List.filled_by(600_001, i => u8(i % 251))
    write_file("dee/long.mov", movie)
    for _ in 0..2 {
      expect run_command("-m marks -o race ana ben dee").exit_code == 1
    }

    name = "race/set-apart/dee/long.mov"
    expect read_file_bytes(name) == movie

    var edited = copy movie
    edited[each(0, 300_000, 600_000)] ^= 1
    write_file(name, edited)
    expect run_command("-m marks -o race ana ben dee").exit_code == 2
    expect read_file_bytes(name) == edited
  })
}

pub const fix = "-m marks -o race --fix-exif ana ben cy"

// Returns the names and bytes of the files in race/, but for the marker and the report.
pub fn copies_in_race() -> List<(Text, List<u8>)> {
  files_in("race/")
    .filter(path => path is not ("race/.straighten-timeline" | "race/report.txt"))
    .map(path => (copy path["race/".size..], read_file_bytes(path) else panic("it was listed")))
}

pub const later_marks = """
  ana/1.jpg = 2026-10-04 09:00:10
  ben/b.tif = ana/2.jpg
  cy/1.tif = 2026-10-04 09:45:00
  """

pub const later_report = """
  Camera  Pictures  Marks  Offset            Drift         Tied to
  ana            2      2  1m 20.0s fast     not measured  true time
  ben            2      1  1h 0m 10.0s slow  not measured  ana
  cy             1      1  on time           not measured  true time
  Offsets are as of 2026-10-04 09:00:10 UTC, the earliest true time.

  5 pictures in the timeline, 0 set apart.

  """

pub const bens_copy = "race/0004_2026-10-04_09-20-00_ben_b.tif"

test "a rerun replaces corrected copies, with the option or without, and nothing piles up"
    with scenarios {
  at_the_race(() => {
    expect run_command(fix).exit_code == 1
    if each(false, true) {
      remove_file(bens_copy)
      write_file("race/best/Ben.tif", ben_b("09:20:00"))
    }

    write_file("marks", later_marks)
    expect run_command("-m marks -o race ana ben cy") == CommandResult { stdout: later_report }
    expect copies_in_race().map(((_, bytes)) => bytes) == [
      ana_1("09:01:30"),
      ben_a("08:10:00"),
      ana_2("09:21:30"),
      ben_b("08:20:00"),
      cy_1("09:45:00"),
    ]

    for _ in 0..2 {
      expect run_command(fix)
        == CommandResult { stdout: "{later_report}Exif times corrected: 4.\n" }
      expect copies_in_race().map(((_, bytes)) => bytes) == [
        ana_1("09:00:10"),
        ben_a("09:10:10"),
        ana_2("09:20:10"),
        ben_b("09:20:10"),
        cy_1("09:45:00"),
      ]
    }

    write_file("marks", good_marks)
    expect run_command(fix).exit_code == 1
    expect run_command("-m marks -o fresh --fix-exif ana ben cy").exit_code == 1
    expect contents_of("race") == contents_of("fresh")
  })
}

type Unsafe =
  | original_gone
  | original_retouched
  | original_retimed
  | original_overwritten
  | copy_retouched
  | copy_retimed
  | copy_retimed_as_the_rerun_would

test "a corrected copy stops a rerun if it's been edited, or its original has" with scenarios {
  at_the_race(() => {
    expect run_command(fix).exit_code == 1
    match each(Unsafe.all) {
      :original_gone => {
        remove_file("ben/DCIM/b.tif")
        write_file("marks", "")
      }
      :original_retouched => write_file("ben/DCIM/b.tif", raw(tags_at("08:20:00"), "ben B"))
      :original_retimed => write_file("ben/DCIM/b.tif", ben_b("08:20:01"))
      :original_overwritten => write_file("ben/DCIM/b.tif", ben_b("09:20:00"))
      :copy_retouched => write_file(bens_copy, raw(tags_at("09:20:00"), "ben B"))
      :copy_retimed => write_file(bens_copy, ben_b("09:20:15"))
      :copy_retimed_as_the_rerun_would => {
        write_file(bens_copy, ben_b("09:20:10"))
        write_file("marks", later_marks)
      }
    }

    before = contents_of("race")
    expect run_command(each(fix, "-m marks -o race ana ben cy")) == refused(
      "replacing race would lose 0004_2026-10-04_09-20-00_ben_b.tif, which isn't a copy of any of "
        + "these originals. Move it away, or choose another --out"
    )

    expect contents_of("race") == before
  })
}
