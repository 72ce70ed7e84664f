// Works out which bytes of a picture have to change for its Exif data to show another time.
import zone { Zone }
import ./exif { Field, TimeFields, Times, parse_time, text_of, time_pattern }
import ./units { Millis }

// New bytes for one of a file's fields.
pub data Patch { field: Field, bytes: List<u8> } where bytes.size == field.bytes.size

// Returns the patches that give a picture this time, or none if its time taken has no room for it.
// Each changes at least one byte, and no two overlap. `fetch` is as in the exif module.
pub fn patches_to<E>(
  time: Millis,
  local: Zone,
  fetch: fn(Int, Int) -> List<u8>? fails E,
) -> List<Patch>? {
  // They're for the fields that were read from the file.
  claim if succeeds and result is some(patches) {
    any exif.read_times(_) returned some(times) {
      every patch in patches { is_to_be_set(patch.field, times) }
    }
  }

  patches = try patches_of(try exif.read_times(fetch), time, local)

  // In a damaged file, a field can lie on top of what leads to the time taken.
  patched = try exif.read_times((at, size) => {
    var piece = try fetch(at, size)
    apply(patches, at, edit piece)
    piece
  })

  if text_of(patched.taken.time) == time_text(time, local) { patches } else { none }
}

// Patches the piece of a file that starts at `start`.
pub fn apply(patches: [Patch], start: Int, edit piece: [u8]) {
  claim is_patched(old piece, patches, start, piece)

  for patch in patches {
    for i, byte in patch.bytes {
      at = patch.field.at + i - start
      if 0 <= at < piece.size { piece[at] = byte }
    }
  }
}

// Each byte that a patch covers is a patch's, and every other is as it was.
pub spec fn is_patched(was: [u8], patches: [Patch], start: Int, now: [u8]) -> Bool {
  now.size == was.size and every i in 0..now.size {
    if any patch in patches { byte_at(patch, start + i) is not none } {
      any patch in patches { byte_at(patch, start + i) == now[i] }
    } else {
      now[i] == was[i]
    }
  }
}

spec fn byte_at(patch: Patch, at: Int) -> u8? { patch.bytes.get(at - patch.field.at) }

fn patches_of(times: Times, time: Millis, local: Zone) -> List<Patch>? {
  claim (result is none) == (times.taken.time.bytes.size < time_text(time, local).size)
  claim if result is some(patches) {
    every patch in patches {
      is_to_be_set(patch.field, times) and patch.bytes != patch.field.bytes
    }
  }

  var wanted = try set_time(times.taken, time, local)
  for found in [times.digitized, times.modified] {
    if found is some(other) and is_same_time(other.time, times.taken.time) {
      wanted.append(set_time(other, time, local) else [])
    }
  }

  // Fields can share their bytes, and then the first one counts.
  var apart = List<Patch>()
  for patch in wanted {
    if not apart.any(earlier => overlap(earlier.field, patch.field)) { apart.push(patch) }
  }

  apart.filter(patch => patch.bytes != patch.field.bytes)
}

spec fn is_to_be_set(field: Field, times: Times) -> Bool {
  is_part_of(field, times.taken) or any found in [times.digitized, times.modified] {
    found is some(other) and is_same_time(other.time, times.taken.time) and is_part_of(field, other)
  }
}

spec fn is_part_of(field: Field, fields: TimeFields) -> Bool {
  fields.time == field or fields.offset == field or fields.fraction == field
}

fn is_same_time(one: Field, other: Field) -> Bool {
  parse_time(text_of(one), 0) == parse_time(text_of(other), 0)
}

fn overlap(one: Field, other: Field) -> Bool {
  one.at < other.at + other.bytes.size and other.at < one.at + one.bytes.size
}

// Returns none if there's no room for the time itself.
fn set_time(fields: TimeFields, time: Millis, local: Zone) -> List<Patch>? {
  claim (result is none) == (fields.time.bytes.size < time_text(time, local).size)
  claim if result is some(patches) {
    every patch in patches { is_part_of(patch.field, fields) }
  }

  var patches: List<Patch> = [try set_text(fields.time, time_text(time, local))]
  if set_offset(fields.offset, time, local) is some(patch) { patches.push(patch) }
  if set_fraction(fields.fraction, time) is some(patch) { patches.push(patch) }
  patches
}

fn time_text(time: Millis, local: Zone) -> Text { local.format(time_pattern, Moment.from_ms(time)) }

fn set_offset(field: Field?, time: Millis, local: Zone) -> Patch? {
  was = text_of(field)
  if zone.parse("%z", was) is none { return none }
  pattern = if was.size == "+0200".size { "%z" } else { "%:z" }
  set_text(try field, local.format(pattern, Moment.from_ms(time)))
}

fn set_fraction(field: Field?, time: Millis) -> Patch? {
  was = text_of(field)
  if was.is_empty() or not was.bytes.all(byte => byte.is_digit()) { return none }
  digits = time.floor_mod(1_000).zero_pad(3).pad_end(was.size, '0')
  set_text(try field, digits.first_bytes(was.size))
}

// A text that's as long as the old one takes its place, so whatever pads it stays.
fn set_text(field: Field, text: [u8]) -> Patch? {
  size = field.bytes.size
  if text.size > size { return none }
  if text.size != field.value().size {
    return Patch { field, bytes: concat([text, List.filled(size - text.size, u8(0))]) }
  }

  start = size - field.bytes.trim_start().size
  Patch { field, bytes: concat([field.bytes[..start], text, field.bytes[start + text.size..]]) }
}
