// Builds small picture files for tests.

// The texts of a picture's Exif tags. One that's empty is left out.
pub data Tags { taken: Text, subsecond: Text = "", utc_offset: Text = "", model: Text = "Pocket 1" }

pub fn jpeg(tags: Tags, image: Str = "image") -> List<u8> {
  exif = concat(["Exif\0\0", tiff(tags, is_big_endian: true)])
  var file: List<u8> = [0xff, 0xd8, 0xff, 0xe0, 0, 7, 'J', 'F', 'I', 'F', 0, 0xff, 0xe1]
  file.put_be16(u16(exif.size + 2))
  concat([file, exif, [0xff, 0xda], image])
}

// The first directory is at 8, the Exif one at 38, and the longer texts start at 80.
pub fn tiff(tags: Tags, is_big_endian: Bool) -> List<u8> {
  var file = Tiff { is_big_endian, bytes: copy (if is_big_endian { "MM" } else { "II" }).bytes }
  file.add_number(42, 2)
  file.add_number(8, 4)

  file.add_number(2, 2)
  file.add_text(0x0110, tags.model)
  for (number, size) in [(0x8769, 2), (4, 2), (1, 4), (38, 4), (0, 4)] {
    file.add_number(number, size)
  }

  file.add_number(3, 2)
  file.add_text(0x9003, tags.taken)
  file.add_text(0x9011, tags.utc_offset)
  file.add_text(0x9291, tags.subsecond)
  file.add_number(0, 4)
  file.bytes + file.texts
}

type Tiff { is_big_endian: Bool, bytes: List<u8>, texts: List<u8> = [] }

fn Tiff.add_number(edit self, number: Int, size: Size) {
  little = List.filled_by(size, i => u8.wrap(number >> (8 * i)))
  @bytes.append(if @is_big_endian { little.reversed() } else { little })
}

fn Tiff.add_text(edit self, tag: Int, text: Str) {
  @add_number(if text.is_empty() { 0xeeee } else { tag }, 2)
  @add_number(2, 2)
  @add_number(text.size + 1, 4)
  if text.size < 4 {
    @bytes.extend(text.pad_end(4, '\0'))
  } else {
    @add_number(80 + @texts.size, 4)
    @texts.extend("{text}\0")
  }
}
