// The hidden file that marks a folder as a timeline. It has the fingerprint of the report, so that
// a later run can tell whether someone has added to that.
import io
import ./fingerprint { Fingerprint }

pub const marker_name = ".straighten-timeline"

pub const report_name = "report.txt"

const heading = "This folder is a timeline. The next run of straighten may replace it.\n"

// Earlier versions wrote just the heading, so their reports are `unrecorded`.
type Marker = recorded(Fingerprint) | unrecorded

pub fn marker_text(report: Fingerprint) -> Text { "{heading}{report.size} {report.hash}\n" }

// Whether this is the folder's marker or its report, and is still as a run wrote it.
pub fn is_as_written(folder: io.Folder, name: Str) -> Bool {
  claim never uses files except [files.read]
  claim if succeeds and result {
    last read_marker returned some(marker)
      and (name == marker_name or name == report_name)
      and if name == report_name and marker is :recorded(written) {
        any Fingerprint.read(_, read_name) returned found { read_name == name and found == written }
      }
  }

  if name != marker_name and name != report_name { return false }
  match read_marker(folder) {
    some(:recorded(written)) if name == report_name => Fingerprint.read(folder, name) == written
    some(_) => true
    none => false
  }
}

// Returns none if there's no marker, or if it's been edited.
fn read_marker(folder: io.Folder) -> Marker? {
  claim if succeeds and result is not none { last parse returned parsed and parsed == result }
  claim before parse(bytes) {
    last io.Folder.read(path: marker_name) returned contents and contents == bytes
  }

  stat = try folder.stat(marker_name)
  longest = marker_text(Fingerprint { size: Int.max_value(), hash: u64.max_value() })
  if stat.kind is not :file or stat.size > longest.size { return none }
  parse(folder.read(marker_name))
}

fn parse(bytes: [u8]) -> Marker? {
  claim match result {
    some(:recorded(report)) => bytes == marker_text(report).bytes
    some(:unrecorded) => bytes == heading.bytes
    none => true
  }

  if bytes == heading.bytes { return :unrecorded }
  (size, hash) = (try bytes.strip_prefix(heading)).trim().cut(' ')
  report = Fingerprint { size: try size.to_int(), hash: try (try hash).to_u64() }
  if bytes == marker_text(report).bytes { :recorded(report) } else { none }
}

test "a marker gives back the fingerprint that it was written with" (report: Fingerprint) {
  expect parse(marker_text(report)) == :recorded(report)
}
