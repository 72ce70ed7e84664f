// Reads when a picture was taken, and by which model of camera, from a JPEG, a HEIC or a TIFF,
// which most raw files are. A file that's damaged or of another kind just has no stamp.
//
// `fetch(at, size)` returns those bytes of the file, or none if the file ends first.
import zone
import ./heif
import ./units { Millis }

// `wall` is the time on the camera's display, counted as if it were UTC. `utc` is the same time
// less the camera's offset from UTC, if it recorded one. Without `has_fraction`, the picture could
// be from anywhere in that second.
pub data Stamp { wall: Millis, utc: Millis?, model: Text, has_fraction: Bool = true }

// All the bytes that a tag has for its text, and where they are in the file.
pub data Field { at: Int, bytes: List<u8> }

// A date and a time of day, with its offset from UTC and its fraction of a second.
pub data TimeFields { time: Field, offset: Field?, fraction: Field? }

pub data Times { taken: TimeFields, digitized: TimeFields?, modified: TimeFields? }

table TimeKind | time_tag: Int | offset_tag: Int | fraction_tag: Int {
  taken        | 0x9003        | 0x9011          | 0x9291
  digitized    | 0x9004        | 0x9012          | 0x9292
  modified     | 0x0132        | 0x9010          | 0x9290
}

const model_tag = 0x0110
const exif_directory_tag = 0x8769

pub const time_pattern = "%Y:%m:%d %H:%M:%S"

// The tags that are read hold a few words, so a longer one is damaged.
const max_text_bytes = 256

pub fn read_stamp<E>(fetch: fn(Int, Int) -> List<u8>? fails E) -> Stamp? {
  exif = try read_exif(fetch)
  taken = try exif.time_fields(:taken, fetch)
  fraction_ms = parse_fraction(text_of(taken.fraction))
  wall = try parse_time(text_of(taken.time), fraction_ms else 0)
  Stamp {
    wall,
    utc: parse_utc(text_of(taken.offset), wall),
    model: text_of(exif.top.field(model_tag, fetch)),
    has_fraction: fraction_ms is not none,
  }
}

pub fn read_times<E>(fetch: fn(Int, Int) -> List<u8>? fails E) -> Times? {
  exif = try read_exif(fetch)
  Times {
    taken: try exif.time_fields(:taken, fetch),
    digitized: exif.time_fields(:digitized, fetch),
    modified: exif.time_fields(:modified, fetch),
  }
}

// The first directory, and the Exif one that it points to.
type Exif { top: Directory, details: Directory }

fn read_exif<E>(fetch: fn(Int, Int) -> List<u8>? fails E) -> Exif? {
  start = match (try fetch(0, 8))[..] {
    [0xff, 0xd8, ..] => try find_in_jpeg(fetch)
    [_, _, _, _, 'f', 't', 'y', 'p'] => try heif.find_exif(fetch)
    else => 0
  }

  // The number after the byte order isn't tested, since Olympus and Panasonic have their own.
  header = try fetch(start, 8)
  order = match (header[0], header[1]) {
    ('I', 'I') => ByteOrder.little
    ('M', 'M') => ByteOrder.big
    else => return none
  }

  top = try read_directory(order, start, try order.u32_at(header, 4), fetch)
  details_at = try order.u32_at(top.entries, 8 + try top.find(exif_directory_tag))
  Exif { top, details: try read_directory(order, start, details_at, fetch) }
}

fn Exif.time_fields<E>(
  self,
  kind: TimeKind,
  fetch: fn(Int, Int) -> List<u8>? fails E,
) -> TimeFields? {
  directory = if kind is :modified { @top } else { @details }
  TimeFields {
    time: try directory.field(kind.time_tag, fetch),
    offset: @details.field(kind.offset_tag, fetch),
    fraction: @details.field(kind.fraction_tag, fetch),
  }
}

// Returns where the Exif segment's TIFF data starts.
fn find_in_jpeg<E>(fetch: fn(Int, Int) -> List<u8>? fails E) -> Int? {
  var at = 2
  loop {
    head = try fetch(at, 10)
    match (head[0], head[1]) {
      (0xff, 0xff) => at += 1  // This is padding.
      (0xff, 0xe1) if head[4..].starts_with("Exif\0") => return at + 10
      (0xff, 0xda | 0xd9) => return none  // The image itself starts or ends here.
      (0xff, _) => at += 2 + Int(try head.be16(2))
      else => return none
    }
  }
}

type ByteOrder = little | big

fn ByteOrder.u16_at(self, bytes: [u8], at: Int) -> Int? {
  Int(try if self is :little { bytes.le16(at) } else { bytes.be16(at) })
}

fn ByteOrder.u32_at(self, bytes: [u8], at: Int) -> Int? {
  Int(try if self is :little { bytes.le32(at) } else { bytes.be32(at) })
}

// A TIFF directory. Each entry has 12 bytes: a tag, a type, a count, and a value or where it is.
// That's counted from `start`. Both `start` and `entries_at` are positions in the file.
type Directory { order: ByteOrder, start: Int, entries_at: Int, entries: List<u8> }

fn read_directory<E>(
  order: ByteOrder,
  start: Int,
  at: Int,
  fetch: fn(Int, Int) -> List<u8>? fails E,
) -> Directory? {
  count = try order.u16_at(try fetch(start + at, 2), 0)
  entries_at = start + at + 2
  Directory { order, start, entries_at, entries: try fetch(entries_at, 12 * count) }
}

// Returns where a tag's entry is in `entries`.
fn Directory.find(self, tag: Int) -> Int? {
  for at in 0..@entries.size by 12 {
    if @order.u16_at(@entries, at) == tag { return at }
  }

  none
}

fn Directory.field<E>(self, tag: Int, fetch: fn(Int, Int) -> List<u8>? fails E) -> Field? {
  entry = try @find(tag)
  size = try @order.u32_at(@entries, entry + 4)
  if size > max_text_bytes { return none }

  value = entry + 8
  if size <= 4 {
    return Field { at: @entries_at + value, bytes: @entries[value..value + size] }
  }

  at = @start + try @order.u32_at(@entries, value)
  Field { at, bytes: try fetch(at, size) }
}

// Returns the field's text, without what pads it.
pub fn Field.value(self) -> [u8] { @bytes.cut(0).0.trim() }

pub fn text_of(field: Field?) -> Text { (field else return "").value().utf8_lossy() }

// A camera whose clock was never set writes zeros or blanks, which aren't a date.
pub fn parse_time(text: Str, ms: Int) -> Millis? {
  local = (try zone.parse(time_pattern, text)).local_time()
  Millis.of(local.date.at(local.time).ms() + ms)
}

fn parse_fraction(digits: Str) -> Int? {
  if digits.is_empty() { return none }
  Int(try digits.first_bytes(3).pad_end(3, '0').parse_digits(10))
}

fn parse_utc(offset: Str, wall: Millis) -> Millis? {
  Millis.of(wall - 1_000 * try (try zone.parse("%z", offset)).offset)
}
