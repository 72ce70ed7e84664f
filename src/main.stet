// The command line, and the steps of a run: scan the folders, solve the clocks, report, and copy.
import cli
import error
import io
import printf
import settings
import sockets
import system
import zone { Zone }
import ./fit { Setup, ToleranceMs }
import ./fixes { Fixes }
import ./marks_file { MarksFile }
import ./placing
import ./publish { Contents }
import ./refusal { NotWritten, Refusal, not_written }
import ./report
import ./solution { Solution }
import ./sources { Sources, StrayCopies, check_outside }
import ./staging { Keeping }
import ./timeline { PlannedCopy }
import ./units { SecondsPerHour }

// Merges photographers' folders into one timeline, correcting each camera's clock.
//
// Each line of the marks file says that two pictures show one moment, or gives a true time:
//   ana/IMG_0012.JPG = ben/DSC_0440.JPG
//   ana/IMG_0001.JPG = 2026-10-04 09:00:00
//
// A picture may also go by its copy's name, with or without the folders in front:
//   0003_2026-10-04_09-20-00_ben_DSC_0440.JPG = 2026-10-04 09:20:05
//   race/set-apart/cy/P1000.JPG = race/0002_2026-10-04_09-20-00_ana_IMG_0002.JPG
data Options {
  folders: Folders,               // one for each photographer
  marks: cli.File,                // the marks file
  out: cli.File?,                 // the folder to write; without it, only the report is printed
  tolerance: Tolerance = 2s,      // how far off a mark may be
  max_drift: SecondsPerHour = 5,  // the seconds that a clock may gain or lose in an hour
  fix_exif: Bool,                 // correct the Exif times in the copies too
}

type Folders = List<cli.File> where it.size > 0
type Tolerance = Duration where 100ms <= it <= 1h, "must be from 100ms to 1h"

Options is cli.Cli {
  folders as "FOLDER",
  marks as "-m --marks FILE",
  out as "-o --out FOLDER",
  tolerance as "--tolerance TIME",
  max_drift as "--max-drift SECONDS",
  fix_exif as "--fix-exif"
}

table Outcome     | exit_code: u8 {
  done            | 0
  needs_attention | 1
  bad_input       | 2
  not_written     | 3
}

fn run(options: Options) -> Outcome {
  claim if options.out is none { write never called }
  claim never uses files except [files.read, write]

  // What's written is apart from the very folders that are read.
  claim before write(out, _, _) {
    any check_outside(checked, _) returned _ { checked == out }
  }

  claim before Sources.scan(read_from) {
    every check_outside(_, paths) returned _ { paths == read_from }
  }

  // Each step works on what the one before it gave, so their claims join up.
  claim before solution.solve(_, marks) {
    last marks_file.parse returned file and file.marks == marks
  }

  claim before placing.shots_of(_, clocks) {
    last solution.solve returned solved and solved.clocks.exact == clocks
  }

  claim before placing.place(shots, ties, tolerance_ms) {
    last placing.shots_of returned found
      and found == shots
      and last MarksFile.trusted_ties returned trusted
      and trusted == ties
      and tolerance_ms == options.tolerance.ms()
  }

  claim before MarksFile.trusted_ties(file, verdicts) {
    last marks_file.parse returned parsed
      and parsed == file
      and last solution.solve returned solved
      and solved.verdicts == verdicts
  }

  claim before timeline.plan(album, times, _) {
    last placing.shots_of(shot, _) returned _
      and shot == album
      and last placing.place returned placed
      and placed == times
  }

  claim before write(_, _, contents) {
    last timeline.plan(album, _, _) returned planned
      and album == contents.sources.album
      and planned == contents.copies
  }

  // Nothing is patched without --fix-exif, and with it, the patches are for those very copies.
  claim before write(_, _, contents) {
    if options.fix_exif {
      last Fixes.read(_, planned, times, _) returned found
        and planned == contents.copies
        and found == contents.fixes
        and last placing.place returned placed
        and placed == times
    } else {
      contents.fixes.patches.is_empty()
    }
  }

  local = zone.local(system.time_zone())
  paths = options.folders.map(folder => folder.path())
  if options.out is some(out) {
    check_outside(out.path(), paths)
    check_outside(allow_hidden_folder(), paths)
  }

  sources = Sources.scan(paths)
  for path in sources.skipped { complain("left out {path}, which isn't a regular file") }
  sources.check_no_copies()

  // The marks are decoded as file names are, so that they can name one that isn't UTF-8.
  text = system.decode_file_name(io.read(options.marks.path()))
  file = marks_file.parse(text, sources.album, local)
  setup = Setup {
    outings: sources.album.cameras.map(camera => camera.outings),
    tolerance_ms: ToleranceMs(options.tolerance.ms()),
    max_drift: options.max_drift,
  }

  solved = solution.solve(setup, file.marks)
  var findings = report.report(sources.album, file, setup, solved, local)
  (copies, fixes) = plan_copies(options, sources, file, solved, local)
  if options.fix_exif { findings.add(report.exif_line(fixes.patches.size)) }
  for path in fixes.without_room {
    complain("{path} has no room for its corrected Exif time, so its copy keeps the old one")
  }

  contents = Contents { sources, copies, fixes, report: findings }
  wrote_cleanly = if options.out is some(out) {
    write(out.path(), parent_of(out), contents)
  } else {
    true
  }

  io.write_stdout(findings) catch e { fail not_written(e) }
  is_clean = wrote_cleanly
    and sources.skipped.is_empty()
    and fixes.without_room.is_empty()
    and not report.needs_attention(sources.album, solved)

  if is_clean { :done } else { :needs_attention }
}

// A plain report needs no copies, so it isn't refused if the marks put one off the calendar.
fn plan_copies(
  options: Options,
  sources: Sources,
  file: MarksFile,
  solved: Solution,
  local: Zone,
) -> (List<PlannedCopy>, Fixes) {
  if options.out is none and not options.fix_exif { return ([], Fixes {}) }

  shots = placing.shots_of(sources.album, solved.clocks.exact)
  times = placing.place(shots, file.trusted_ties(solved.verdicts), options.tolerance.ms())
  copies = timeline.plan(sources.album, times, local)
  if not options.fix_exif { return (copies, Fixes {}) }

  fixes = Fixes.read(sources, copies, times, local) catch e { fail not_written(e) }
  (copies, fixes)
}

fn parent_of(out: cli.File) -> Path { "{out.setting().parent_folder()}" }

// Adds the hidden folder beside --out to the limits, and returns its path.
fn allow_hidden_folder() -> Path {
  hidden = settings.load(() => {
    out = try given_out()
    Path.read("{out.setting().parent_folder()}/{staging.hidden_name(out.path())}")
  })

  hidden else fail Refusal { message: "--out can't be read from the command line" }
}

// Adds the folder that holds --out to the limits. That's put off until files have to be kept there,
// since it may hold the originals too, and the runtime follows no link out of such a folder.
// If it can't be added, keeping them fails as denied, and they wait for the next run.
fn allow_parent() {
  _ = settings.load(() => Path.read((try given_out()).setting().parent_folder()))
}

// The limits only take names that come straight from the command line.
fn given_out() -> cli.File? {
  options = cli.given<Options>() catch _ { return none }
  options.out
}

// Returns false if it had to complain. A signal cancels the copying, so that gigabytes of
// unfinished copies don't stay on the disk.
fn write(out: Path, parent: Path, contents: Contents) -> Bool {
  claim never uses files except [publish.publish]
  claim before publish.publish(to, _, given) {
    to == out
      and given.sources.album == contents.sources.album
      and given.copies == contents.copies
      and given.fixes == contents.fixes
  }

  var keeper = Keeper {}
  (wrong_times, received) = sockets.until_signal([:int, :term, :hup], 30s, () => {
    with Keeping = edit keeper { publish.publish(out, parent, contents) }
  }) catch failure {
    match failure {
      io.Error(e) => fail not_written(e)
      error.Error(e) => fail NotWritten { message: e.operator_message() }
      NotWritten(e) => fail e
      Refusal(e) => fail e
    }
  }

  if received is some(signal) { Signals.exit_with_signal(signal) }
  for name in wrong_times { complain("the disk couldn't store the file time of {name}") }
  wrong_times.is_empty() and not keeper.has_kept
}

type Keeper { has_kept: Bool = false }

Keeper is Keeping {
  fn prepare(self) { allow_parent() }

  fn announce(edit self, folder: Str) {
    complain("files that were saved in the old timeline are in {folder}")
    @has_kept = true
  }
}

// Messages have other people's file names in them, which mustn't steer the terminal.
fn complain(message: Str) {
  io.print_error("straighten: {printf.replace_control_chars(message)}")
}

fn main() -> u8 {
  options = cli.read<Options>("straighten") catch e { return cli.report(e) }
  outcome = run(options) catch failure {
    match failure {
      io.Error(e) => complain(e.unquoted())
      Refusal(e) => complain(e.message)
      NotWritten(e) => complain(e.message)
      StrayCopies(strays) => for path in strays.paths {
        complain("{path} is a copy from a timeline. Move it away")
      }
      timeline.OffTheCalendar(e) => complain("the marks put {e.path} off the calendar")
      zone.UnknownZone(e) => complain("{e}")
      marks_file.BadLines(bad) => for message in bad.messages {
        complain("{options.marks.text()}, {message}")
      }
    }

    if failure is NotWritten(_) { Outcome.not_written } else { Outcome.bad_input }
  }

  outcome.exit_code
}
