// Reads when a picture was taken, and by which model of camera, from a JPEG, a HEIC or a TIFF,
// which most raw files are. A file that's damaged or of another kind just has no stamp.
//
// `fetch(at, size)` returns those bytes of the file, or none if the file ends first.
import zone
import ./correction { Millis }
import ./heif

// `wall` is the time on the camera's display, counted as if it were UTC. `utc` is the same time
// less the camera's offset from UTC, if it recorded one. Without `has_fraction`, the picture could
// be from anywhere in that second.
pub data Stamp { wall: Millis, utc: Millis?, model: Text, has_fraction: Bool = true }

const model_tag = 0x0110
const exif_directory_tag = 0x8769
const time_taken_tag = 0x9003
const utc_offset_tag = 0x9011
const subsecond_tag = 0x9291

// The tags that are read hold a few words, so a longer one is damaged.
const max_text_bytes = 256

pub fn read_stamp<E>(fetch: fn(Int, Int) -> List<u8>? fails E) -> Stamp? {
  start = match (try fetch(0, 8))[..] {
    [0xff, 0xd8, ..] => try find_in_jpeg(fetch)
    [_, _, _, _, 'f', 't', 'y', 'p'] => try heif.find_exif(fetch)
    else => 0
  }

  read_tiff((at, size) => fetch(start + at, size))
}

// Returns where the Exif segment's TIFF data starts.
fn find_in_jpeg<E>(fetch: fn(Int, Int) -> List<u8>? fails E) -> Int? {
  var at = 2
  loop {
    head = try fetch(at, 10)
    match (head[0], head[1]) {
      (0xff, 0xff) => at += 1  // This is padding.
      (0xff, 0xe1) if head[4..].starts_with("Exif\0") => return at + 10
      (0xff, 0xda | 0xd9) => return none  // The image itself starts or ends here.
      (0xff, _) => at += 2 + Int(try head.be16(2))
      else => return none
    }
  }
}

type ByteOrder = little | big

fn ByteOrder.u16_at(self, bytes: [u8], at: Int) -> Int? {
  Int(try if self is :little { bytes.le16(at) } else { bytes.be16(at) })
}

fn ByteOrder.u32_at(self, bytes: [u8], at: Int) -> Int? {
  Int(try if self is :little { bytes.le32(at) } else { bytes.be32(at) })
}

// A TIFF directory. Each entry has 12 bytes: a tag, a type, a count, and a value or where it is.
type Directory { order: ByteOrder, entries: List<u8> }

fn read_tiff<E>(fetch: fn(Int, Int) -> List<u8>? fails E) -> Stamp? {
  // The number after the byte order isn't tested, since Olympus and Panasonic have their own.
  header = try fetch(0, 8)
  order = match (header[0], header[1]) {
    ('I', 'I') => ByteOrder.little
    ('M', 'M') => ByteOrder.big
    else => return none
  }

  top = try read_directory(order, try order.u32_at(header, 4), fetch)
  details = try read_directory(order, try order.u32_at(try top.entry(exif_directory_tag), 8), fetch)
  fraction_ms = parse_fraction(details.text(subsecond_tag, fetch) else "")
  wall = try parse_time(try details.text(time_taken_tag, fetch), fraction_ms else 0)
  utc = parse_utc(details.text(utc_offset_tag, fetch) else "", wall)
  Stamp {
    wall,
    utc,
    model: top.text(model_tag, fetch) else "",
    has_fraction: fraction_ms is not none,
  }
}

fn read_directory<E>(
  order: ByteOrder,
  at: Int,
  fetch: fn(Int, Int) -> List<u8>? fails E,
) -> Directory? {
  count = try order.u16_at(try fetch(at, 2), 0)
  Directory { order, entries: try fetch(at + 2, 12 * count) }
}

fn Directory.entry(self, tag: Int) -> [u8]? {
  @entries.chunks(12).first_where(entry => @order.u16_at(entry, 0) == tag)
}

fn Directory.text<E>(self, tag: Int, fetch: fn(Int, Int) -> List<u8>? fails E) -> Text? {
  entry = try @entry(tag)
  size = try @order.u32_at(entry, 4)
  if size > max_text_bytes { return none }
  bytes = if size <= 4 {
    copy entry[8..8 + size]
  } else {
    try fetch(try @order.u32_at(entry, 8), size)
  }

  copy bytes.cut(0).0.trim().utf8_lossy()
}

// A camera whose clock was never set writes zeros or blanks, which aren't a date.
fn parse_time(text: Str, ms: Int) -> Millis? {
  local = (try zone.parse("%Y:%m:%d %H:%M:%S", text)).local_time()
  Millis.of(local.date.at(local.time).ms() + ms)
}

fn parse_fraction(digits: Str) -> Int? {
  if digits.is_empty() { return none }
  Int(try digits.first_bytes(3).pad_end(3, '0').parse_digits(10))
}

fn parse_utc(offset: Str, wall: Millis) -> Millis? {
  Millis.of(wall - 1_000 * try (try zone.parse("%z", offset)).offset)
}
