// These tests, and those in scenes/, run the real main on a simulated machine, whose time zone is
// UTC. Here are the helpers and the race that they share, and the tests of which folders are taken.
import io
import server/scenarios {
  CommandResult, main_host, read_file, read_file_bytes, run_command, write_file,
}
import ./sample_files { OtherTime, Tags, jpeg, tiff }

with scenarios

pub fn on_a_machine(scene: fn()) { scenarios.run(main, autostart: false, scene) }

pub fn refused(message: Str) -> CommandResult {
  CommandResult { exit_code: 2, stderr: "straighten: {message}\n" }
}

// Returns the paths of the files on the disk that begin this way.
pub fn files_in(prefix: Str) -> List<Text> {
  main_host().edit_disk(disk => disk.files.keys()).filter(path => path.starts_with(prefix)).sorted()
}

pub fn contents_of(folder: Str) -> List<(Text, List<u8>?)> {
  files_in("{folder}/").map(path => (copy path[folder.size..], read_file_bytes(path)))
}

// Returns the names and bytes of the files in race/, but for the marker and the report.
pub fn copies_in_race() -> List<(Text, List<u8>)> {
  files_in("race/")
    .filter(path => path is not ("race/.straighten-timeline" | "race/report.txt"))
    .map(path => (copy path["race/".size..], read_file_bytes(path) else panic("it was listed")))
}

pub fn file_time(path: Str) -> Text {
  stat = main_host().edit_disk(disk => {
    with Fs, Disk, FileInfo, FileControl = edit disk { io.Folder.open_to_read(".").stat(path) }
  })

  "{Moment.from_seconds((stat else panic("it was listed")).modified.seconds)}"
}

pub fn time_of_day(seconds_after_nine: Int) -> Text {
  seconds = 9 * 3_600 + seconds_after_nine
  [seconds / 3_600, seconds / 60 % 60, seconds % 60].map(part => part.zero_pad(2)).join(":")
}

pub fn tags_at(time: Str) -> Tags { Tags { taken: "2026:10:04 {time}" } }

pub fn picture(time: Str) -> List<u8> { jpeg(tags_at(time), image: time) }

pub fn raw(tags: Tags, image: Str) -> List<u8> { concat([tiff(tags, is_big_endian: true), image]) }

// Runs a race in which each folder has pictures 1.jpg, 2.jpg and so on, with these stamps.
pub fn run_race(folders: [(Str, List<Str>)], marks: [Str]) -> CommandResult {
  for (folder, stamps) in folders {
    for i, stamp in stamps { write_file("{folder}/{i + 1}.jpg", picture(stamp)) }
  }

  write_file("marks", marks.join("\n"))
  run_command("-m marks -o race {folders.map(((folder, _)) => folder).join(" ")}")
}

// The race's pictures, each with this Exif time. Ana's first has it in all three fields, and her
// second was edited that evening.
pub fn ana_1(time: Str) -> List<u8> {
  same = OtherTime { time: "2026:10:04 {time}" }
  jpeg(Tags { ..tags_at(time), digitized: same, modified: same }, "ana 1")
}

pub fn ana_2(time: Str) -> List<u8> {
  jpeg(Tags { ..tags_at(time), modified: OtherTime { time: "2026:10:04 18:00:00" } }, "ana 2")
}

pub fn ben_a(time: Str) -> List<u8> { raw(tags_at(time), "ben a") }

pub fn ben_b(time: Str) -> List<u8> { raw(tags_at(time), "ben b") }

pub fn cy_1(time: Str) -> List<u8> { raw(tags_at(time), "cy 1") }

pub const gun = "ana/1.jpg = 2026-10-04 09:00:00"

pub const good_marks = "{gun}\nben/b.tif = ana/2.jpg\n"

// Ana's clock is 90 seconds fast, and Ben's an hour slow. No mark names Cy's picture.
pub fn at_the_race(scene: fn()) {
  on_a_machine(() => {
    write_file("ana/1.jpg", ana_1("09:01:30"))
    write_file("ana/2.jpg", ana_2("09:21:30"))
    write_file("ben/DCIM/a.tif", ben_a("08:10:00"))
    write_file("ben/DCIM/b.tif", ben_b("08:20:00"))
    write_file("cy/DCIM/1.tif", cy_1("09:45:00"))
    write_file("marks", good_marks)
    scene()
  })
}

pub const good_run = "-m marks -o race ana ben"

pub const good_report = """
  Camera  Pictures  Marks  Offset           Drift         Tied to
  ana            2      2  1m 30.0s fast    not measured  true time
  ben            2      1  1h 0m 0.0s slow  not measured  ana
  Offsets are as of 2026-10-04 09:00:00 UTC, the earliest true time.

  4 pictures in the timeline, 0 set apart.

  """

pub const report_of_gun_alone = """
  Camera  Pictures  Marks  Offset         Drift         Tied to
  ana            1      1  1m 30.0s fast  not measured  true time
  Offsets are as of 2026-10-04 09:00:00 UTC, the earliest true time.

  1 picture in the timeline, 0 set apart.

  """

pub const report_with_cy = """
  Camera  Pictures  Marks  Offset           Drift         Tied to
  ana            2      2  1m 30.0s fast    not measured  true time
  ben            2      1  1h 0m 0.0s slow  not measured  ana
  cy             1      0  unknown
  Offsets are as of 2026-10-04 09:00:00 UTC, the earliest true time.

  These cameras are set apart, since no chain of marks ties them to a true time:
    cy

  4 pictures in the timeline, 1 set apart.

  """

pub const poor_run = "-m poor -o race ana ben"

// Leaves a timeline in race/ that was made from poor marks, with Ben set apart.
pub fn after_a_first_try(scene: fn()) {
  at_the_race(() => {
    write_file("poor", "ana/1.jpg = 2026-10-04 07:00:00\n")
    expect run_command(poor_run).exit_code == 1
    scene()
  })
}

pub const fix = "-m marks -o race --fix-exif ana ben cy"

pub const bens_copy = "race/0004_2026-10-04_09-20-00_ben_b.tif"

// These put Ana and Ben ten seconds later, and bring Cy in.
pub const later_marks = """
  ana/1.jpg = 2026-10-04 09:00:10
  ben/b.tif = ana/2.jpg
  cy/1.tif = 2026-10-04 09:45:00
  """

pub const later_report = """
  Camera  Pictures  Marks  Offset            Drift         Tied to
  ana            2      2  1m 20.0s fast     not measured  true time
  ben            2      1  1h 0m 10.0s slow  not measured  ana
  cy             1      1  on time           not measured  true time
  Offsets are as of 2026-10-04 09:00:10 UTC, the earliest true time.

  5 pictures in the timeline, 0 set apart.

  """

test "reports the clocks, however the folders are spelled, and passes over hidden files" {
  at_the_race(() => {
    write_file("ana/._1.jpg", "junk")
    write_file("ana/.thumbnails/1.jpg", "junk")
    expect run_command("-m marks ana ben") == CommandResult { stdout: good_report }
    expect run_command("-m marks ben/DCIM/.. ./ana/") == CommandResult { stdout: good_report }
  })
}

test "exits with 1 if a camera is set apart or a mark is flagged" {
  at_the_race(() => {
    write_file("none", "")
    unmarked = run_command("-m none ana ben")
    expect unmarked.exit_code == 1 and unmarked.stdout.ends_with("in the timeline, 4 set apart.\n")

    write_file("marks", good_marks + "ben/a.tif = 2026-10-04 09:10:30\n")
    expect run_command("-m marks ana ben").exit_code == 1
    expect run_command("-m marks ana ben --tolerance 20s").exit_code == 0
    expect run_command("-m marks ana ben --max-drift 300").exit_code == 0
  })
}

test "refuses folders and marks that it can't use" {
  at_the_race(() => {
    write_file("other/ana/9.jpg", "x")
    write_file("empty/.hidden", "x")
    expect run_command("-m marks ana dee") == refused("dee: no such file or folder")
    expect run_command("-m nope ana") == refused("nope: no such file or folder")
    expect run_command("-m marks ana empty") == refused("empty has no pictures")
    expect run_command("-m marks ben ben/DCIM")
      == refused("ben/DCIM and ben hold the same pictures")
    expect run_command("-m marks ana other/ana")
      == refused("two folders are called ana, so marks couldn't tell them apart")
    expect run_command("-m marks ana") == refused("marks, line 2: there's no picture \"ben/b.tif\"")
    expect run_command("-m marks ana ben --tolerance 0s").exit_code == 2

    write_file("marks", "ana/\u{1b}[8m = ana/1.jpg")
    expect run_command("-m marks ana")
      == refused("marks, line 1: there's no picture \"ana/\u{fffd}[8m\"")
  })
}

test "copies everything, with an unmarked camera set apart" {
  at_the_race(() => {
    write_file("dee/clips/c.mov", "movie")
    write_file("dee/empty", "")
    result = run_command("-m marks -o race ana ben dee")
    expect result.exit_code == 1 and read_file("race/report.txt") == result.stdout
    expect files_in("race/") == [
      "race/.straighten-timeline",
      "race/0001_2026-10-04_09-00-00_ana_1.jpg",
      "race/0002_2026-10-04_09-10-00_ben_a.tif",
      "race/0003_2026-10-04_09-20-00_ana_2.jpg",
      "race/0004_2026-10-04_09-20-00_ben_b.tif",
      "race/report.txt",
      "race/set-apart/dee/clips/c.mov",
      "race/set-apart/dee/empty",
    ]

    expect read_file_bytes("race/0002_2026-10-04_09-10-00_ben_a.tif") == ben_a("08:10:00")
    expect read_file("race/set-apart/dee/clips/c.mov") == "movie"
  })
}

test "each model in a folder is a camera, and so are its files with no Exif time" {
  on_a_machine(() => {
    cards = [("09:01:30", "Z 6"), ("08:10:00", "Pixel"), ("09:31:30", "Z 6")]
    for i, (time, model) in cards {
      write_file("ana/{i + 1}.tif", raw(Tags { ..tags_at(time), model }, time))
    }

    write_file("ana/clip.mov", "a film")
    write_file("ana/.DS_Store", "hidden")
    write_file("marks", "ana/1.tif = 2026-10-04 09:00:00\nana/2.tif = ana/3.tif\n")
    expect run_command("-m marks -o race ana") == CommandResult {
      exit_code: 1,
      stdout: """
        Camera            Pictures  Marks  Offset            Drift         Tied to
        ana (Z 6)                2      2  1m 30.0s fast     not measured  true time
        ana (Pixel)              1      1  1h 20m 0.0s slow  not measured  ana (Z 6)
        ana (file times)         1      0  unknown
        Offsets are as of 2026-10-04 09:00:00 UTC, the earliest true time.

        These cameras are set apart, since no chain of marks ties them to a true time:
          ana (file times)

        3 pictures in the timeline, 1 set apart.

        """,
    }

    expect copies_in_race().map(((name, _)) => name) == [
      "0001_2026-10-04_09-00-00_ana_1.tif",
      "0002_2026-10-04_09-30-00_ana_3.tif",
      "0003_2026-10-04_09-30-00_ana_2.tif",
      "set-apart/ana/clip.mov",
    ]
  })
}

test "won't write among the originals" {
  at_the_race(() => {
    expect run_command("-m marks -o ana/race ana ben")
      == refused("ana/race has to be apart from the originals in ana")
    write_file(".partial-timeline-of-race/new/cy/1.jpg", "an original")
    expect run_command("-m marks -o race ana ben .partial-timeline-of-race/new/cy").exit_code == 2
    expect run_command("-m marks -o . ana ben")
      == refused(". has to be apart from the originals in ana")
  })
}

test "a timeline isn't taken for originals" {
  after_a_first_try(() => {
    expect run_command("-m marks ana ben race")
      == refused("race holds an earlier timeline, and not just originals")
  })
}

test "corrected copies among the originals are refused, and each is named" {
  at_the_race(() => {
    write_file("ana/0001_2026-10-04_09-00-00_ana_1.jpg", picture("09:01:30"))
    expect run_command("-m marks ana ben").exit_code == 0

    write_file("ana/0002_2026-10-04_09-20-00_ana_2.jpg", picture("09:20:00"))
    write_file("ben/x/0003_2026-10-04_09-10-00_ben_a.tif", picture("09:10:00"))
    before = files_in("")
    expect run_command("-m marks ana ben{each("", " -o race")}{each("", " --fix-exif")}")
      == CommandResult {
        exit_code: 2,
        stderr: """
          straighten: ana/0002_2026-10-04_09-20-00_ana_2.jpg is a copy from a timeline. Move it away
          straighten: ben/x/0003_2026-10-04_09-10-00_ben_a.tif is a copy from a timeline. Move it away

          """,
      }

    expect files_in("") == before
  })
}
