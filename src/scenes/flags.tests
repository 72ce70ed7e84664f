// Which marks are flagged, and what the report says of them.
import server/scenarios { CommandResult, run_command }
import ../main { files_in, gun, on_a_machine, run_race, time_of_day }

with scenarios

test "a finish time that's mistyped by a minute is flagged, unless steep drifts are allowed" {
  on_a_machine(() => {
    marks = [gun, "ana/2.jpg = 2026-10-04 12:01:00"]
    expect run_race([("ana", ["09:01:30", "12:01:30"])], marks) == CommandResult {
      exit_code: 1,
      stdout: """
        Camera  Pictures  Marks  Offset   Drift  Tied to
        ana            2      0  unknown

        These marks can't all be right, and none was used. Check them, or add more to settle it:
          line 1: ana/1.jpg = 2026-10-04 09:00:00
          line 2: ana/2.jpg = 2026-10-04 12:01:00

        A mark may be off by 2.0s (--tolerance), and a clock may drift by 5s/h (--max-drift).

        These cameras are set apart, since no chain of marks ties them to a true time:
          ana

        0 pictures in the timeline, 2 set apart.

        """,
    }

    expect run_command("-m marks -o race --max-drift 30 ana") == CommandResult {
      stdout: """
        Camera  Pictures  Marks  Offset         Drift          Tied to
        ana            2      2  1m 30.0s fast  loses 19.9s/h  true time
        Offsets are as of 2026-10-04 09:00:00 UTC, the earliest true time.

        These clocks drift more than a working clock does, so check their marks:
          ana

        2 pictures in the timeline, 0 set apart.

        """,
    }
  })
}

test "by default a working clock is believed, and a slip of a minute is never taken for drift" {
  on_a_machine(() => {
    (hours, gain, slip) = (each(1, 3, 6), each(-4, 0, 4), each(0, -60, 60))
    finish = time_of_day(90 + hours * (3_600 + gain))
    typed = "ana/2.jpg = 2026-10-04 {time_of_day(hours * 3_600 + slip)}"
    result = run_race([("ana", ["09:01:30", finish])], [gun, typed])
    expect result.exit_code == if slip == 0 { 0 } else { 1 }
  })
}

test "two true times that the pairs fit just as well are both flagged, whatever the folders' names" {
  on_a_machine(() => {
    (ana, ben, cy) = each(("ana", "ben", "cy"), ("z", "y", "x"), ("zoe", "ben", "cy"))
    result = run_race(
      [
        (ana, ["09:03:00", "10:13:01", "11:08:01"]),
        (ben, ["09:03:00", "09:08:00"]),
        (cy, ["09:12:05", "10:12:00", "11:12:00"]),
      ],
      [
        "{ana}/1.jpg = {ben}/1.jpg",
        "{ben}/2.jpg = {cy}/1.jpg",
        "{ana}/3.jpg = {cy}/3.jpg",
        "{ana}/2.jpg = 2026-10-04 10:15:00",
        "{cy}/2.jpg = 2026-10-04 10:10:20",
      ],
    )

    cameras = [(ana, 3), (ben, 2), (cy, 3)].sorted()
    rows = cameras.map(((name, count)) => "{name.pad_end(15)}{count}      2  unknown")
    expect result == CommandResult {
      exit_code: 1,
      stdout: """
        Camera  Pictures  Marks  Offset   Drift  Tied to
        {rows.join("\n")}

        These marks can't all be right, and none was used. Check them, or add more to settle it:
          line 4: {ana}/2.jpg = 2026-10-04 10:15:00
          line 5: {cy}/2.jpg = 2026-10-04 10:10:20

        A mark may be off by 2.0s (--tolerance), and a clock may drift by 5s/h (--max-drift).

        These cameras are set apart, since no chain of marks ties them to a true time:
          {cameras.map(((name, _)) => name).join("\n  ")}

        0 pictures in the timeline, 8 set apart.

        """,
    }
  })
}

test "a loop of pairs that doesn't close is disputed, until one more mark settles it" {
  on_a_machine(() => {
    folders: List<(Str, List<Str>)> = [
      ("ana", ["09:00:00", "09:02:00", "09:06:00"]),
      ("ben", ["08:02:00", "08:03:00", "08:05:00"]),
      ("cy", ["09:15:00", "09:16:00", "09:18:00"]),
    ]

    marks = [gun, "ana/2.jpg = ben/1.jpg", "ben/2.jpg = cy/3.jpg", "cy/2.jpg = ana/3.jpg"]
    expect run_race(folders, marks) == CommandResult {
      exit_code: 1,
      stdout: """
        Camera  Pictures  Marks  Offset   Drift         Tied to
        ana            3      1  on time  not measured  true time
        ben            3      0  unknown
        cy             3      0  unknown
        Offsets are as of 2026-10-04 09:00:00 UTC, the earliest true time.

        These marks can't all be right, and none was used. Check them, or add more to settle it:
          line 2: ana/2.jpg = ben/1.jpg
          line 3: ben/2.jpg = cy/3.jpg
          line 4: cy/2.jpg = ana/3.jpg

        A mark may be off by 2.0s (--tolerance), and a clock may drift by 5s/h (--max-drift).

        These cameras are set apart, since no chain of marks ties them to a true time:
          ben
          cy

        3 pictures in the timeline, 6 set apart.

        """,
    }

    expect run_race(folders, marks + ["ben/3.jpg = cy/1.jpg"]) == CommandResult {
      exit_code: 1,
      stdout: """
        Camera  Pictures  Marks  Offset           Drift         Tied to
        ana            3      3  on time          not measured  true time
        ben            3      2  1h 0m 0.0s slow  not measured  ana
        cy             3      2  10m 0.0s fast    not measured  ana
        Offsets are as of 2026-10-04 09:00:00 UTC, the earliest true time.

        These marks contradict the others, and weren't used:
          line 3: ben/2.jpg = cy/3.jpg (off by 5m 0.0s)

        A mark may be off by 2.0s (--tolerance), and a clock may drift by 5s/h (--max-drift).

        9 pictures in the timeline, 0 set apart.

        """,
    }

    expect files_in("race/0").size == 9 and files_in("race/set-apart") == []
  })
}

// Ana takes a picture every five minutes, and each has a true time. Every third one is wrong, by a
// minute more than the one before, until there are this many mistakes.
fn run_with_mistakes(count: Int) -> CommandResult {
  stamps = List.filled_by(24, i => time_of_day(90 + 300 * i))
  marks = List.filled_by(24, i => {
    nth = i / 3 + 1
    late = if i % 3 != 1 or nth > count { 0 } else if nth % 2 == 0 { 60 * nth } else { -60 * nth }
    "ana/{i + 1}.jpg = 2026-10-04 {time_of_day(300 * i + late)}"
  })

  run_race([("ana", stamps.map(stamp => stamp[..]))], marks.map(mark => mark[..]))
}

test "the report says when there were too many mistakes to try every explanation" {
  on_a_machine(() => {
    expect run_with_mistakes(8) == CommandResult {
      exit_code: 1,
      stdout: """
        Camera  Pictures  Marks  Offset         Drift  Tied to
        ana           24     16  1m 30.0s fast  none   true time
        Offsets are as of 2026-10-04 09:00:00 UTC, the earliest true time.

        These marks contradict the others, and weren't used:
          line 2: ana/2.jpg = 2026-10-04 09:04:00 (off by 1m 0.0s)
          line 5: ana/5.jpg = 2026-10-04 09:22:00 (off by 2m 0.0s)
          line 8: ana/8.jpg = 2026-10-04 09:32:00 (off by 3m 0.0s)
          line 11: ana/11.jpg = 2026-10-04 09:54:00 (off by 4m 0.0s)
          line 14: ana/14.jpg = 2026-10-04 10:00:00 (off by 5m 0.0s)
          line 17: ana/17.jpg = 2026-10-04 10:26:00 (off by 6m 0.0s)
          line 20: ana/20.jpg = 2026-10-04 10:28:00 (off by 7m 0.0s)
          line 23: ana/23.jpg = 2026-10-04 10:58:00 (off by 8m 0.0s)

        A mark may be off by 2.0s (--tolerance), and a clock may drift by 5s/h (--max-drift).
        There were too many mistakes to try every explanation, so other marks may be wrong too.

        24 pictures in the timeline, 0 set apart.

        """,
    }
  })
}

// Among 24 marks of one camera, every set of up to five is tried.
test "the report has that line whenever the search decides, and only then" {
  on_a_machine(() => {
    mistakes = each(0..8)
    expect run_with_mistakes(mistakes).stdout.contains("too many mistakes") == (mistakes > 5)
  })
}
