// Tells the organizer what was found, and what to mark next.
import printf
import unicode
import zone { Zone }
import ./album { Album }
import ./blame { Verdict }
import ./estimate { Drift, has_unusual_drift }
import ./fit { Setup }
import ./fitted_clock { FittedClock }
import ./marks_file { MarksFile }
import ./solution { Solution }
import ./units { Millis }

pub fn report(
  album: Album,
  file: MarksFile,
  setup: Setup,
  solution: Solution,
  local: Zone,
) -> Text {
  as_of = solution.trusted
    .filter(mark => mark.second.clock == setup.true_clock())
    .map(mark => mark.second.shown)
    .min()

  var text = camera_table(album, solution, as_of, local)
  if as_of is some(ms) {
    when = local.format("%Y-%m-%d %H:%M:%S %Z", Moment.from_ms(ms))
    text.add("Offsets are as of {when}, the earliest true time.\n")
  }

  text.add(
    section(
      "These marks contradict the others, and weren't used:",
      marks_judged(:wrong, file, solution),
    )
  )
  text.add(
    section(
      "These marks can't all be right, and none was used. Check them, or add more to settle it:",
      marks_judged(:disputed, file, solution),
    )
  )

  if has_flagged_marks(solution) {
    text.add("\nA mark may be off by {length_text(setup.tolerance_ms)} (--tolerance), ")
    text.add("and a clock may drift by {setup.max_drift}s/h (--max-drift).\n")
  }

  if solution.was_searched {
    text.add("There were too many mistakes to try every explanation, ")
    text.add("so other marks may be wrong too.\n")
  }

  text.add(
    section(
      "These clocks drift more than a working clock does, so check their marks:",
      labels_where(album, solution, found => found is some(each) and has_unusual_drift(each)),
    )
  )
  text.add(
    section(
      "These cameras are set apart, since no chain of marks ties them to a true time:",
      labels_where(album, solution, found => found is none),
    )
  )

  apart = set_apart_count(album, solution)
  placed = (album.pictures.size - apart).with_noun("picture", "pictures")
  text + "\n{placed} in the timeline, {apart.with_commas()} set apart.\n"
}

// The report's last line under --fix-exif.
pub fn exif_line(corrected: Size) -> Text { "Exif times corrected: {corrected.with_commas()}.\n" }

// Whether the organizer has more to do: a mark was flagged, or a camera was set apart.
pub fn needs_attention(album: Album, solution: Solution) -> Bool {
  has_flagged_marks(solution) or set_apart_count(album, solution) > 0
}

fn has_flagged_marks(solution: Solution) -> Bool {
  solution.verdicts.any(verdict => verdict is not :trusted)
}

fn set_apart_count(album: Album, solution: Solution) -> Int {
  album.pictures.count(picture => solution.clocks.fitted[picture.reading.clock] is none)
}

fn camera_table(album: Album, solution: Solution, as_of: Millis?, local: Zone) -> Text {
  var rows: List<List<Text>> = [["Camera", "Pictures", "Marks", "Offset", "Drift", "Tied to"]]
  for clock, camera in album.cameras {
    mark_count = solution.trusted.count(mark => mark.touches(clock))
    var row: List<Text> = [camera.label, camera.picture_count.with_commas(), "{mark_count}"]
    if (solution.clocks.fitted[clock], solution.clocks.links[clock]) is (some(fitted), some(link)) {
      ms = as_of else panic("a chain ends at a true time")
      utc_offset = if camera.shows_local_time {
        local.offset_at(Moment.from_ms(ms)).seconds
      } else {
        0
      }

      row.push(offset_text(fitted.shown_at(ms) - (ms + 1_000 * utc_offset)))
      row.push(drift_text(solution.clocks.drifts[clock], fitted))
      row.push(album.cameras.get(link.via)?.label else "true time")
    } else {
      row.push("unknown")
    }

    rows.push(row)
  }

  unicode.format_table(rows, [:left, :right, :right])
}

fn section(heading: Str, lines: [Text]) -> Text {
  if lines.is_empty() { return "" }
  "\n{heading}\n{lines.map(line => "  {printf.replace_control_chars(line)}\n").join("")}"
}

fn marks_judged(verdict: Verdict, file: MarksFile, solution: Solution) -> List<Text> {
  var lines = List<Text>()
  for i, mark in file.marks {
    if solution.verdicts[i] != verdict { continue }
    miss = solution.clocks.miss_ms(mark).map(ms => " (off by {length_text(ms.abs())})") else ""
    lines.push("line {mark.line}: {file.texts[i]}{miss}")
  }

  lines
}

fn labels_where(
  album: Album,
  solution: Solution,
  is_wanted: fn(FittedClock?) -> Bool,
) -> List<Text> {
  var labels = List<Text>()
  for clock, camera in album.cameras {
    if is_wanted(solution.clocks.fitted[clock]) { labels.push(camera.label) }
  }

  labels
}

fn offset_text(ahead_ms: Int) -> Text {
  if ahead_ms.abs() < 50 { return "on time" }
  "{length_text(ahead_ms.abs())} {if ahead_ms > 0 { "fast" } else { "slow" }}"
}

fn drift_text(drift: Drift, fitted: FittedClock) -> Text {
  gain = fitted.gain_per_hour()
  amount = if gain.abs() < 0.05 {
    "none"
  } else {
    "{if gain > 0.0 { "gains" } else { "loses" }} {gain.abs().to_fixed(1)}s/h"
  }

  match drift {
    :unmeasured => "not measured"
    :rough => "{amount}, roughly"
    :measured => amount
  }
}

// Writes a length of time to a tenth of a second, as in 1h 0m 35.2s.
fn length_text(ms: Int) -> Text {
  var tenths = (ms + 50) / 100, text = ""
  for (unit, size) in [("d", 864_000), ("h", 36_000), ("m", 600)] {
    if tenths >= size or not text.is_empty() { text.add("{tenths / size}{unit} ") }
    tenths %= size
  }

  text + "{tenths / 10}.{tenths % 10}s"
}
