// Builds small picture files for tests.

// The texts of a picture's Exif tags. One that's empty is left out.
pub data Tags {
  taken: Text,
  subsecond: Text = "",
  utc_offset: Text = "",
  model: Text = "Pocket 1",
  digitized: OtherTime = OtherTime {},
  modified: OtherTime = OtherTime {},
}

pub data OtherTime { time: Text = "", subsecond: Text = "", utc_offset: Text = "" }

// Reads a file that's in memory, as the exif module's `fetch` does.
pub fn bytes_at(file: [u8], at: Int, size: Int) -> List<u8>? {
  if at > file.size - size { none } else { copy file[at..at + size] }
}

pub fn jpeg(tags: Tags, image: Str = "image") -> List<u8> {
  exif = concat(["Exif\0\0", tiff(tags, is_big_endian: true)])
  var file: List<u8> = [0xff, 0xd8, 0xff, 0xe0, 0, 7, 'J', 'F', 'I', 'F', 0, 0xff, 0xe1]
  file.put_be16(u16(exif.size + 2))
  concat([file, exif, [0xff, 0xda], image])
}

// Item 1 is the image, and item 2 the Exif data. `version` is that of the box that locates them.
pub fn heic(tags: Tags, version: u8) -> List<u8> {
  exif = concat([[0, 0, 0, 6], "Exif\0\0", tiff(tags, is_big_endian: true)])
  head = heic_head(version, exif_at: 0)
  heic_head(version, exif_at: head.size + 8) + box_of("mdat", exif)
}

fn heic_head(version: u8, exif_at: Int) -> List<u8> {
  var infos: List<u8> = [0, 0, 0, 0, 0, 2], places: List<u8> = [version, 0, 0, 0, 0x44, 0x80, 0, 2]
  for (id, kind) in [(u8(1), "hvc1"), (u8(2), "Exif")] {
    infos.append(box_of("infe", concat([[2, 0, 0, 0, 0, id, 0, 0], kind, [0]])))
    places.extend([0, id])
    if version > 0 { places.put_be16(0) }
    places.put_be16(0)
    places.put_be64(if id == 2 { u64(exif_at / 2) } else { 0 })
    places.put_be16(1)
    places.put_be32(if id == 2 { u32(exif_at - exif_at / 2) } else { 0 })
    places.put_be32(100)
  }

  meta = concat([[0, 0, 0, 0], box_of("iinf", infos), box_of("iloc", places)])
  box_of("ftyp", "heic\0\0\0\0mif1") + box_of("meta", meta)
}

fn box_of(kind: Str, body: [u8]) -> List<u8> { concat([u32(body.size + 8).be_bytes(), kind, body]) }

// The first directory is at 8, the Exif one at 50, and the longer texts start at 152.
pub fn tiff(tags: Tags, is_big_endian: Bool) -> List<u8> {
  var file = Tiff { is_big_endian, bytes: copy (if is_big_endian { "MM" } else { "II" }).bytes }
  file.add_number(42, 2)
  file.add_number(8, 4)

  file.add_number(3, 2)
  file.add_text(0x0110, tags.model)
  file.add_text(0x0132, tags.modified.time)
  for (number, size) in [(0x8769, 2), (4, 2), (1, 4), (50, 4), (0, 4)] {
    file.add_number(number, size)
  }

  file.add_number(8, 2)
  file.add_text(0x9003, tags.taken)
  file.add_text(0x9004, tags.digitized.time)
  file.add_text(0x9010, tags.modified.utc_offset)
  file.add_text(0x9011, tags.utc_offset)
  file.add_text(0x9012, tags.digitized.utc_offset)
  file.add_text(0x9290, tags.modified.subsecond)
  file.add_text(0x9291, tags.subsecond)
  file.add_text(0x9292, tags.digitized.subsecond)
  file.add_number(0, 4)
  file.bytes + file.texts
}

type Tiff { is_big_endian: Bool, bytes: List<u8>, texts: List<u8> = [] }

fn Tiff.add_number(edit self, number: Int, size: Size) {
  little = List.filled_by(size, i => u8.wrap(number >> (8 * i)))
  @bytes.append(if @is_big_endian { little.reversed() } else { little })
}

fn Tiff.add_text(edit self, tag: Int, text: Str) {
  @add_number(if text.is_empty() { 0xeeee } else { tag }, 2)
  @add_number(2, 2)
  @add_number(text.size + 1, 4)
  if text.size < 4 {
    @bytes.extend(text.pad_end(4, '\0'))
  } else {
    @add_number(152 + @texts.size, 4)
    @texts.extend("{text}\0")
  }
}
