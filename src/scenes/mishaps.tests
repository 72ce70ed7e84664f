// Runs that meet a failing disk, a kill, a power cut, another run, or a file saved meanwhile.
import sim
import server/scenarios {
  CommandResult, check_all_or_nothing, check_concurrent, main_host, read_file, read_file_bytes,
  remove_file, run_command, write_file,
}
import ../main {
  after_a_first_try, ana_1, ana_2, at_the_race, ben_b, bens_copy, contents_of, files_in, fix,
  good_report, good_run, gun, later_marks, later_report, on_a_machine, poor_run,
  report_of_gun_alone,
}

with scenarios

const only_copy = "the only copy"

const kept_message = "straighten: files that were saved in the old timeline are in race-kept\n"

const first_try_copy = "race/0001_2026-10-04_07-00-00_ana_1.jpg"

fn places_of_only_copy() -> List<Text> {
  files_in("").filter(path => read_file_bytes(path) == only_copy.bytes)
}

// Whether a power cut now would leave the last copy of a run with the good marks, wherever it is.
fn are_new_copies_flushed() -> Bool {
  var after = main_host().edit_disk(disk => disk.at_snapshot())
  after.restart(0)
  after.files.any((path, bytes) => path.ends_with("_ben_b.tif") and bytes == ben_b("08:20:00"))
}

type DiskKind = ext4 | exfat

fn use_disk(kind: DiskKind) {
  main_host().edit_disk(disk => {
    disk.supports_swaps = kind is :ext4
    disk.supports_links = kind is :ext4
    disk.supports_new_renames = kind is :ext4
    if kind is :exfat { disk.fixed_mode = 0o755 }
  })
}

// Has the disk remember how it is after this many more changes.
fn snapshot_after(changes: Size) {
  main_host().edit_disk(disk => { disk.snapshot_at = changes })
}

// Goes back to that moment, where the run is killed or loses its power, in each of several ways.
// Returns false if it had ended by then.
fn stop_at_snapshot() -> Bool {
  if not main_host().edit_disk(disk => disk.has_snapshot()) { return false }

  power_loss = each(none, some(0), some(1), some(2), some(3))
  main_host().edit_disk(disk => {
    disk = disk.at_snapshot()
    if power_loss is some(seed) { disk.restart(seed) } else { disk.kill_process() }
  })

  true
}

// Reruns, and calls `meanwhile` at the last moment that the first try's timeline is in its place.
fn rerun_with_last_moment(meanwhile: concurrent fn()) -> CommandResult {
  var in_place = 1, gone = 1_000
  while gone - in_place > 1 {
    operation = (in_place + gone) / 2
    (_, is_there) = sim.pause_at_file_operation(
      operation,
      1m,
      () => run_command(good_run),
      _ => { read_file_bytes(first_try_copy) is not none },
    )

    if is_there == true { in_place = operation } else { gone = operation }
    expect run_command(poor_run).exit_code == 1
  }

  sim.pause_at_file_operation(in_place, 1m, () => run_command(good_run), _ => meanwhile()).0
}

// Leaves a corrected timeline in race/, with copies moved to either side of the marker's name.
fn after_correcting(scene: fn()) {
  at_the_race(() => {
    expect run_command(fix).exit_code == 1
    remove_file("race/0001_2026-10-04_09-00-00_ana_1.jpg")
    write_file("race/!gun.jpg", ana_1("09:00:00"))
    remove_file("race/0003_2026-10-04_09-20-00_ana_2.jpg")
    write_file("race/best/2.jpg", ana_2("09:20:00"))
    write_file("marks", later_marks)
    scene()
  })
}

test "a full disk leaves nothing behind" {
  at_the_race(() => {
    before = files_in("")
    main_host().edit_disk(disk => { disk.free_bytes = 300 })
    result = run_command(good_run)
    expect result.exit_code == 3 and result.stderr.contains("full") and result.stdout == ""
    expect files_in("") == before
  })
}

test "whatever fails, there's the old timeline or the new one" {
  set_time_limit(300s)
  if each(false, true) {
    after_a_first_try(() => check_all_or_nothing(good_run))
  } else {
    at_the_race(() => check_all_or_nothing(good_run))
  }
}

test "whatever fails, there's the old corrected timeline or the new one" {
  set_time_limit(300s)
  after_correcting(() => {
    // A simulation's work is limited. With four pictures and two turns, it tries every fault.
    remove_file("ben/DCIM/a.tif")
    remove_file("race/0002_2026-10-04_09-10-00_ben_a.tif")
    for_other_turn = each(sim.FaultKind.error, sim.FaultKind.torn_power_loss)
    check_all_or_nothing(fix, except: [for_other_turn])
  })
}

test "two runs at once act as if one ran after the other" {
  set_time_limit(300s)
  after_a_first_try(() => { check_concurrent(good_run, poor_run, busy: ["race is busy"]) })
}

test "a file that's saved in the timeline at any step of a rerun is kept, and I'm told where" {
  set_time_limit(300s)
  after_a_first_try(() => {
    use_disk(each(DiskKind.all))
    name = each("winner.jpg", "set-apart/ben/new/1.jpg", "set-apart/ben/DCIM/a.tif", "report.txt")
    operation = each(1..=620)
    (result, was_flushed) = sim.pause_at_file_operation(
      operation,
      1m,
      () => run_command(good_run),
      _ => {
        write_file("race/{name}", only_copy)
        are_new_copies_flushed()
      },
    )

    if operation == 620 { expect was_flushed is none }  // So no operation was left out.
    if was_flushed is none { return }

    // The flush can take minutes, and a file that's saved before its end stops the run.
    if was_flushed == false {
      expect result.exit_code != 0 and places_of_only_copy() == ["race/{name}"]
    } else if places_of_only_copy() != ["race/{name}"] {
      expect places_of_only_copy() == ["race-kept/{name}"]
      expect result == CommandResult { exit_code: 1, stdout: good_report, stderr: kept_message }
    }

    expect files_in(".") == []
  })
}

test "a corrected copy whose time is edited at any step of a rerun is kept" {
  set_time_limit(300s)
  after_correcting(() => {
    edited = ben_b("09:20:10")
    operation = each(1..=850)
    (result, was_saved) = sim.pause_at_file_operation(
      operation,
      1m,
      () => run_command(fix),
      _ => {
        is_there = read_file_bytes(bens_copy) is not none
        if is_there { write_file(bens_copy, edited) }
        is_there
      },
    )

    if operation == 850 { expect was_saved is none }  // So no operation was left out.
    if was_saved != true { return }

    kept = bens_copy.replace("race/", "race-kept/")
    if result.exit_code == 1 {
      expect files_in("race-") == [kept] and read_file_bytes(kept) == edited
    } else {
      expect result.exit_code != 0 and read_file_bytes(bens_copy) == edited
    }
  })
}

test "a file that's saved just before the swap is kept beside the new timeline" {
  after_a_first_try(() => {
    result = rerun_with_last_moment(() => write_file("race/winner.jpg", only_copy))
    expect result == CommandResult { exit_code: 1, stdout: good_report, stderr: kept_message }
    expect files_in("race-") == ["race-kept/winner.jpg"] and files_in(".") == []
    expect read_file("race-kept/winner.jpg") == only_copy

    expect run_command("-m marks -o fresh ana ben").exit_code == 0
    expect contents_of("race") == contents_of("fresh")
  })
}

test "a folder of kept files is never reused" {
  after_a_first_try(() => {
    write_file("race-kept/winner.jpg", "from last time")
    result = rerun_with_last_moment(() => write_file("race/winner.jpg", only_copy))
    expect result.exit_code == 1 and result.stderr.ends_with(" race-kept-2\n")
    expect places_of_only_copy() == ["race-kept-2/winner.jpg"]
    expect read_file("race-kept/winner.jpg") == "from last time"
  })
}

test "a disk that fails around the swap loses neither that file nor the timeline" {
  set_time_limit(120s)
  after_a_first_try(() => {
    use_disk(each(DiskKind.all))
    before = contents_of("race")
    _ = rerun_with_last_moment(() => {
      write_file("race/winner.jpg", only_copy)
      main_host().edit_disk(disk => { disk.failing_changes = [each(0..40)] })
    })

    main_host().edit_disk(disk => { disk.failing_changes = [] })
    _ = run_command(good_run)
    expect run_command("-m marks -o fresh ana ben").exit_code == 0 and files_in(".") == []
    if places_of_only_copy() == ["race/winner.jpg"] {
      remove_file("race/winner.jpg")
      expect contents_of("race") == before
    } else {
      expect files_in("race-") == ["race-kept/winner.jpg"]
        and contents_of("race") == contents_of("fresh")
    }
  })
}

test "no later run deletes that file, wherever this one was killed or lost its power" {
  set_time_limit(300s)
  after_a_first_try(() => {
    use_disk(each(DiskKind.all))
    changes = each(0..=40)
    _ = rerun_with_last_moment(() => {
      write_file("race/winner.jpg", only_copy)
      snapshot_after(changes)
    })

    if not stop_at_snapshot() { return }
    expect changes < 40  // So no change was left out.

    was_in_sight = places_of_only_copy() == ["race-kept/winner.jpg"]
    result = run_command(good_run)
    if places_of_only_copy() == ["race/winner.jpg"] {
      expect result.exit_code == 2 and read_file_bytes(first_try_copy) is not none
    } else {
      expect places_of_only_copy() == ["race-kept/winner.jpg"] and result.stdout == good_report
      expect (result.exit_code, result.stderr)
        == if was_in_sight { (0, "") } else { (1, kept_message) }
      expect run_command(good_run).exit_code == 0 and read_file("race-kept/winner.jpg") == only_copy
    }

    expect files_in(".") == []
  })
}

test "corrected copies are cleared away, wherever a rerun was killed or lost its power" {
  set_time_limit(300s)
  after_correcting(() => {
    use_disk(each(DiskKind.all))
    changes = each(0..=100)
    snapshot_after(changes)
    expect run_command(fix).exit_code == 0

    if not stop_at_snapshot() { return }
    expect changes < 100  // So no change was left out.

    expect run_command("-m marks -o race ana ben cy") == CommandResult { stdout: later_report }
    expect files_in(".") == [] and files_in("race-") == []
  })
}

test "of what a killed run left, just the file that isn't a copy is kept" {
  on_a_machine(() => {
    write_file("ana/1.jpg", ana_1("09:01:30"))
    write_file("marks", gun)
    left = ".partial-timeline-of-race/new"
    write_file("{left}/winner.txt", "Ben won")
    write_file("{left}/0001_2026-10-04_09-00-00_ana_1.jpg", ana_1("09:01:30"))
    expect run_command("-m marks -o race ana")
      == CommandResult { exit_code: 1, stdout: report_of_gun_alone, stderr: kept_message }
    expect files_in("race-") == ["race-kept/winner.txt"]
    expect read_file("race-kept/winner.txt") == "Ben won" and files_in(".") == []
    expect not main_host().edit_disk(disk => disk.folders.has(".partial-timeline-of-race"))
  })
}

test "after a kill, a corrected copy whose original has changed is kept" {
  at_the_race(() => {
    expect run_command("-m marks -o old --fix-exif ana ben cy").exit_code == 1
    for (name, bytes) in contents_of("old") {
      write_file(".partial-timeline-of-race/new{name}", bytes else panic("it was listed"))
    }

    write_file("ben/DCIM/b.tif", ben_b("08:20:01"))
    expect run_command("-m marks -o race ana ben cy").stderr == kept_message
    expect contents_of("race-kept") == [(copy bens_copy["race".size..], some(ben_b("09:20:00")))]
  })
}
