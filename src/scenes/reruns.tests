// Which earlier timelines a rerun replaces, and which it refuses to lose.
import server/scenarios {
  CommandResult, main_host, read_file, read_file_bytes, remove_file, run_command, write_file,
}
import ../main {
  after_a_first_try, ana_1, ana_2, at_the_race, ben_a, ben_b, bens_copy, contents_of,
  copies_in_race, cy_1, files_in, fix, good_marks, good_report, good_run, later_marks, later_report,
  poor_run, raw, refused, tags_at,
}

with scenarios

test "better marks give the timeline that they would have given the first time" {
  after_a_first_try(() => {
    expect run_command(good_run) == CommandResult { stdout: good_report }
    expect run_command("-m marks -o fresh ana ben") == CommandResult { stdout: good_report }
    expect contents_of("race") == contents_of("fresh")
  })
}

test "a rerun replaces corrected copies, with the option or without, and nothing piles up" {
  at_the_race(() => {
    expect run_command(fix).exit_code == 1
    if each(false, true) {
      remove_file(bens_copy)
      write_file("race/best/Ben.tif", ben_b("09:20:00"))
    }

    write_file("marks", later_marks)
    expect run_command("-m marks -o race ana ben cy") == CommandResult { stdout: later_report }
    expect copies_in_race().map(((_, bytes)) => bytes) == [
      ana_1("09:01:30"),
      ben_a("08:10:00"),
      ana_2("09:21:30"),
      ben_b("08:20:00"),
      cy_1("09:45:00"),
    ]

    for _ in 0..2 {
      expect run_command(fix)
        == CommandResult { stdout: "{later_report}Exif times corrected: 4.\n" }
      expect copies_in_race().map(((_, bytes)) => bytes) == [
        ana_1("09:00:10"),
        ben_a("09:10:10"),
        ana_2("09:20:10"),
        ben_b("09:20:10"),
        cy_1("09:45:00"),
      ]
    }

    write_file("marks", good_marks)
    expect run_command(fix).exit_code == 1
    expect run_command("-m marks -o fresh --fix-exif ana ben cy").exit_code == 1
    expect contents_of("race") == contents_of("fresh")
  })
}

type Harmless = missing_report | unrecorded_report | empty_folder | renamed_copy

test "a timeline that has nothing to lose is replaced" {
  after_a_first_try(() => {
    match each(Harmless.all) {
      :missing_report => remove_file("race/report.txt")
      :unrecorded_report => {
        marker = "This folder is a timeline. The next run of straighten may replace it.\n"
        write_file("race/.straighten-timeline", marker)
        write_file("race/report.txt", "The report of a version that didn't record it")
      }
      :empty_folder => main_host().edit_disk(disk => { disk.folders["race/best"] = true })
      :renamed_copy => {
        remove_file("race/0001_2026-10-04_07-00-00_ana_1.jpg")
        write_file("race/the gun.jpg", ana_1("09:01:30"))
      }
    }

    expect run_command(good_run) == CommandResult { stdout: good_report }
    expect run_command("-m marks -o fresh ana ben") == CommandResult { stdout: good_report }
    expect contents_of("race") == contents_of("fresh")
  })
}

test "a folder that isn't a timeline is never replaced, even if it only has copies" {
  at_the_race(() => {
    write_file("backup/1.jpg", ana_1("09:01:30"))
    expect run_command("-m marks -o backup ana ben")
      == refused("backup isn't empty, and isn't an earlier timeline")
  })
}

type OnlyCopy = added | added_in_hidden_folder | retouched | original_deleted

test "a timeline that has the only copy of a file is kept" {
  after_a_first_try(() => {
    name = "set-apart/ben/DCIM/a.tif"
    lost = match each(OnlyCopy.all) {
      :added => {
        write_file("race/.notes", "Ben won")
        ".notes"
      }
      :added_in_hidden_folder => {
        write_file("race/.edits/report.txt", "Ben won")
        ".edits/report.txt"
      }
      :retouched => {
        write_file("race/{name}", ben_a("08:10:01"))
        name
      }
      :original_deleted => {
        remove_file("ben/DCIM/a.tif")
        name
      }
    }

    before = contents_of("race")
    result = run_command(good_run)
    expect result.exit_code == 2 and result.stderr.contains("replacing race would lose {lost},")
    expect contents_of("race") == before
  })
}

test "notes in the report stop a rerun" {
  after_a_first_try(() => {
    noted = "{read_file("race/report.txt") else ""}Ask Ana when the last runner came in.\n"
    write_file("race/report.txt", noted)
    result = run_command(poor_run)
    expect result.exit_code == 2 and result.stdout == "" and result.stderr.contains("report.txt")
    expect read_file("race/report.txt") == noted
  })
}

type Edit = append | change_a_byte | shorten

test "any edit to any file of the timeline stops a rerun" {
  after_a_first_try(() => {
    paths = files_in("race/")
    path = paths[each(0..paths.size)]
    var bytes = read_file_bytes(path) else panic("it was listed")
    match each(Edit.all) {
      :append => bytes.extend("Ben won")
      :change_a_byte => bytes[0] ^= 1
      :shorten => bytes.truncate(bytes.size - 1)
    }

    write_file(path, bytes)
    before = contents_of("race")
    result = run_command(good_run)
    expect result.exit_code == 2 and result.stderr.contains("would lose {path["race/".size..]},")
    expect contents_of("race") == before
  })
}

test "a file of many pieces is copied whole, and a change to any one byte of it is kept" {
  at_the_race(() => {
    movie = List.filled_by(600_001, i => u8(i % 251))
    write_file("dee/long.mov", movie)
    for _ in 0..2 {
      expect run_command("-m marks -o race ana ben dee").exit_code == 1
    }

    name = "race/set-apart/dee/long.mov"
    expect read_file_bytes(name) == movie

    var edited = copy movie
    edited[each(0, 300_000, 600_000)] ^= 1
    write_file(name, edited)
    expect run_command("-m marks -o race ana ben dee").exit_code == 2
    expect read_file_bytes(name) == edited
  })
}

type Unsafe =
  | original_gone
  | original_retouched
  | original_retimed
  | original_overwritten
  | copy_retouched
  | copy_retimed
  | copy_retimed_as_the_rerun_would

test "a corrected copy stops a rerun if it's been edited, or its original has" {
  at_the_race(() => {
    expect run_command(fix).exit_code == 1
    match each(Unsafe.all) {
      :original_gone => {
        remove_file("ben/DCIM/b.tif")
        write_file("marks", "")
      }
      :original_retouched => write_file("ben/DCIM/b.tif", raw(tags_at("08:20:00"), "ben B"))
      :original_retimed => write_file("ben/DCIM/b.tif", ben_b("08:20:01"))
      :original_overwritten => write_file("ben/DCIM/b.tif", ben_b("09:20:00"))
      :copy_retouched => write_file(bens_copy, raw(tags_at("09:20:00"), "ben B"))
      :copy_retimed => write_file(bens_copy, ben_b("09:20:15"))
      :copy_retimed_as_the_rerun_would => {
        write_file(bens_copy, ben_b("09:20:10"))
        write_file("marks", later_marks)
      }
    }

    before = contents_of("race")
    expect run_command(each(fix, "-m marks -o race ana ben cy")) == refused(
      "replacing race would lose 0004_2026-10-04_09-20-00_ben_b.tif, which isn't a copy of any of "
        + "these originals. Move it away, or choose another --out"
    )

    expect contents_of("race") == before
  })
}
