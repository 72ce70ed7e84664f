// The hidden file that marks a folder as a timeline. It has the fingerprint of the report, so that
// a later run can tell whether someone has added to that. It also lists the corrected copies.
import io
import ./fingerprint { Fingerprint }
import ./ledger { CorrectedCopy, Ledger }

pub const marker_name = ".straighten-timeline"

pub const report_name = "report.txt"

const heading = "This folder is a timeline. The next run of straighten may replace it.\n"

// Earlier versions wrote just the heading, so their reports are `unrecorded`.
type Marker = recorded(Fingerprint, List<CorrectedCopy>) | unrecorded

pub fn marker_text(report: Fingerprint, corrected: [CorrectedCopy]) -> Text {
  head = "{heading}{report.size} {report.hash}\n"
  if corrected.is_empty() { return head }

  // The list's own hash shows an edit to it.
  list = corrected.map(each => line_of(each)).join("")
  "{head}{list}{Fingerprint.of(list).hash}\n"
}

fn line_of(each: CorrectedCopy) -> Text {
  CorrectedCopy { name_hash, written, original } = each
  "{name_hash} {written.size} {written.hash} {original.size} {original.hash}\n"
}

// It's empty if there's no marker, or if that's been edited.
pub fn read_ledger(folder: io.Folder) -> Ledger {
  claim never uses files except [files.read]
  claim if succeeds and not result.listed.is_empty() {
    last read_marker returned some(:recorded(_, corrected)) and result.listed == corrected
  }

  Ledger.of(if read_marker(folder) is some(:recorded(_, corrected)) { corrected } else { [] })
}

// Whether this is the folder's marker or its report, and is still as a run wrote it.
pub fn is_as_written(folder: io.Folder, name: Str) -> Bool {
  claim never uses files except [files.read]
  claim if succeeds and result {
    last read_marker returned some(marker)
      and (name == marker_name or name == report_name)
      and if name == report_name and marker is :recorded(written, _) {
        any Fingerprint.read(_, read_name) returned found { read_name == name and found == written }
      }
  }

  if name != marker_name and name != report_name { return false }
  match read_marker(folder) {
    some(:recorded(written, _)) if name == report_name => Fingerprint.read(folder, name) == written
    some(_) => true
    none => false
  }
}

// Returns none if there's no marker, or if it's been edited.
fn read_marker(folder: io.Folder) -> Marker? {
  claim if succeeds and result is not none { last parse returned parsed and parsed == result }
  claim before parse(bytes) {
    last io.Folder.read(path: marker_name) returned contents and contents == bytes
  }

  stat = try folder.stat(marker_name)
  if stat.kind is not :file { return none }

  // Some other file under this name could be too large to read whole.
  if folder.open(marker_name).read_exact(0, heading.size) != heading.bytes { return none }
  parse(folder.read(marker_name))
}

fn parse(bytes: [u8]) -> Marker? {
  claim match result {
    some(:recorded(report, corrected)) => bytes == marker_text(report, corrected).bytes
    some(:unrecorded) => bytes == heading.bytes
    none => true
  }

  if bytes == heading.bytes { return :unrecorded }
  (first, rest) = (try bytes.strip_prefix(heading)).cut('\n')
  [size, hash] = first.words().list() else return none
  report = try parse_fingerprint(size, hash)
  corrected = (try rest).split('\n').filter_map(line => parse_line(line))
  if bytes == marker_text(report, corrected).bytes { :recorded(report, corrected) } else { none }
}

fn parse_line(line: [u8]) -> CorrectedCopy? {
  [name_hash, size, hash, original_size, original_hash] = line.words().list() else return none
  CorrectedCopy {
    name_hash: try name_hash.to_u64(),
    written: try parse_fingerprint(size, hash),
    original: try parse_fingerprint(original_size, original_hash),
  }
}

fn parse_fingerprint(size: [u8], hash: [u8]) -> Fingerprint? {
  Fingerprint { size: try size.to_int(), hash: try hash.to_u64() }
}

test "a marker gives back what it was written with" (
  report: Fingerprint,
  corrected: List<CorrectedCopy>,
) {
  expect parse(marker_text(report, corrected)) == :recorded(report, corrected)
}

test "a marker's list can't be edited unnoticed" (report: Fingerprint, listed: CorrectedCopy) {
  var bytes = marker_text(report, [listed]).into_bytes()
  for at in marker_text(report, []).size..bytes.size {
    bytes[at] ^= 1
    expect parse(bytes) is none
    bytes[at] ^= 1
  }
}

// This is how the version before --fix-exif wrote it.
expect parse("{heading}12 34\n") == :recorded(Fingerprint { size: 12, hash: 34 }, [])
