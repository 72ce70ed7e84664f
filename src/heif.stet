// Finds the Exif data in a HEIC or an AVIF, which is what phones save.
//
// Such a file is a row of boxes, each with a size and a type. The `meta` box has more boxes in it:
// `iinf` says which item is the Exif data, and `iloc` says where in the file each item is.
import cursor { Cursor }

// Returns where the Exif item's TIFF data starts. `fetch` is as in the exif module.
pub fn find_exif<E>(fetch: fn(Int, Int) -> List<u8>? fails E) -> Int? {
  meta = try read_meta(fetch)
  item_at = try (exif_item_position(meta) catch cursor.Error(_) { none })

  // The item starts by saying how much padding comes before its data.
  padding = try (try fetch(item_at, 4)).be32(0)
  item_at + 4 + padding
}

fn read_meta<E>(fetch: fn(Int, Int) -> List<u8>? fails E) -> List<u8>? {
  var at = 0
  loop {
    head = try fetch(at, 16)
    var size = Int(try head.be32(0))
    if size == 1 { size = try Int.of(try head.be64(8)) }
    if size < 8 { return none }
    if head[4..8] == "meta".bytes { return fetch(at + 8, size - 8) }
    at = try at.checked_add(size)
  }
}

data InnerBox { kind: [u8], body: [u8] }

fn boxes_in(bytes: [u8]) -> List<InnerBox> {
  var rest = cursor.new(bytes), boxes = List<InnerBox>()
  while not rest.is_at_end() {
    size = Int(rest.be32())
    boxes.push(InnerBox { kind: rest.bytes(4), body: rest.bytes(size - 8) })
  }

  boxes
}

fn exif_item_position(meta: [u8]) -> Int? {
  var body = cursor.new(meta)
  _ = read_version(edit body)
  boxes = boxes_in(body.rest)
  id = try exif_item_id((try boxes.first_where(each => each.kind == "iinf".bytes)).body)
  item_position((try boxes.first_where(each => each.kind == "iloc".bytes)).body, id)
}

fn exif_item_id(iinf: [u8]) -> Int? {
  var body = cursor.new(iinf)
  count_size = if read_version(edit body) == 0 { 2 } else { 4 }
  _ = body.bytes(count_size)
  for entry in boxes_in(body.rest) {
    var info = cursor.new(entry.body)
    id_size = if read_version(edit info) < 3 { 2 } else { 4 }
    id = info.be_uint(id_size)
    _protection = info.be16()
    if info.bytes(4) == "Exif".bytes { return id }
  }

  none
}

fn item_position(iloc: [u8], wanted: Int) -> Int? {
  var body = cursor.new(iloc)
  version = read_version(edit body)
  (offset_size, length_size) = halves(body.u8())
  (base_size, stated_index_size) = halves(body.u8())
  index_size = if version == 0 { 0 } else { stated_index_size }

  id_size = if version < 2 { 2 } else { 4 }
  for _ in 0..body.be_uint(id_size) {
    id = body.be_uint(id_size)
    is_in_file = version == 0 or (body.be16() & 0xf) == 0
    _reference = body.be16()
    base = try read_offset(edit body, base_size)
    piece_count = Int(body.be16())
    var pieces = cursor.new(body.bytes(piece_count * (index_size + offset_size + length_size)))
    if id == wanted and is_in_file {
      _ = pieces.bytes(index_size)
      return base.checked_add(try read_offset(edit pieces, offset_size))
    }
  }

  none
}

fn read_offset(edit body: Cursor, size: Int) -> Int? {
  match size {
    0 | 4 => body.be_uint(size)
    8 => Int.of(body.be64())
    else => none
  }
}

// Reads the version and the flags that begin most boxes.
fn read_version(edit body: Cursor) -> Int { Int(body.be32() >> 24) }

fn halves(byte: u8) -> (Int, Int) { (Int(byte >> 4), Int(byte & 0xf)) }
