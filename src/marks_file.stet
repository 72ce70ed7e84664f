// Reads the organizer's marks. Each line equates a picture with another one, or with a true time:
//
//     ana/IMG_0012.JPG = ben/DSC_0440.JPG
//     ana/IMG_0001.JPG = 2026-10-04 09:00:00
//
// A picture may also go by its copy's name.
import zone { Zone }
import ./album { Album }
import ./blame { Verdict }
import ./correction { Millis }
import ./marks { Mark, Reading }
import ./moments { Side, Tie }
import ./names { Names }
import ./timeline

// `ties` has each mark by its pictures, and `texts` has it as it was written.
pub data MarksFile { marks: List<Mark> = [], ties: List<Tie> = [], texts: List<Text> = [] }

// Has a message for each line that can't be used, so that they can all be mended at once.
pub data BadLines { messages: List<Text> }

data Mistake { message: Text }

// A true time with no offset from UTC is read in the zone `local`.
pub fn parse(text: Str, album: Album, local: Zone) -> MarksFile {
  claim if succeeds {
    result.ties.size == result.marks.size and every i, tie in result.ties {
      result.marks[i].first == reading_of(:picture(tie.picture), album)
        and result.marks[i].second == reading_of(tie.other, album)
    }
  }

  names = Names.of(album)
  var file = MarksFile {}, messages = List<Text>(), line_of = Map<(Side, Side), Size>()
  for index, raw in text.lines() {
    (line, written) = (Size(index + 1), raw.trim())
    if written.is_empty() or is_comment(written, names) { continue }

    {
      tie = parse_tie(written, names, local)
      (first, second) = (Side.picture(tie.picture), tie.other)

      // A repeated mark would get two votes against the others.
      if (line_of.get((first, second)) else line_of.get((second, first))) is some(earlier) {
        fail Mistake { message: "this repeats line {earlier}" }
      }

      mark = Mark { line, first: reading_of(first, album), second: reading_of(second, album) }
      if mark.first.clock == mark.second.clock {
        fail Mistake { message: "both pictures are from one camera" }
      }

      line_of[(first, second)] = line
      file.marks.push(mark)
      file.ties.push(tie)
      file.texts.push(written)
    } catch mistake {
      messages.push("line {line}: {mistake.message}")
    }
  }

  if not messages.is_empty() { fail BadLines { messages } }
  file
}

pub fn MarksFile.trusted_ties(self, verdicts: [Verdict]) -> List<Tie> {
  require verdicts.size == @ties.size
  claim every tie: Tie {
    result.has(tie) == any i, given in @ties { given == tie and verdicts[i] is :trusted }
  }

  var trusted = List<Tie>()
  for i, tie in @ties {
    if verdicts[i] is :trusted { trusted.push(tie) }
  }

  trusted
}

// A photographer's folder may be called #1.
fn is_comment(line: Str, names: Names) -> Bool {
  line.starts_with("#") and find_equals_sign(line, name => names.originals_called(name)) is none
}

// A name may have an equals sign in it, so this looks for the one that follows a picture's name.
fn find_equals_sign(line: Str, pictures_called: fn(Str) -> List<Size>) -> Size? {
  for at, byte in line.bytes {
    if byte == '=' and not pictures_called(line[..at].trim()).is_empty() { return at }
  }

  none
}

fn parse_tie(line: Str, names: Names, local: Zone) -> Tie {
  at = find_equals_sign(line, name => names.originals_called(name))
    else find_equals_sign(line, name => names.copied_as(name))
    else line.find('=')
    else fail Mistake { message: "expected PICTURE = PICTURE, or PICTURE = TIME" }

  picture = find_picture(line[..at].trim(), names)
  rest = line[at + 1..].trim()
  if rest.has('/') or timeline.head_of(rest) is not none {
    return Tie { picture, other: :picture(find_picture(rest, names)) }
  }

  Tie { picture, other: parse_true_time(rest, local) }
}

fn find_picture(name: Str, names: Names) -> Size {
  found = names.originals_called(name)
  if found.is_empty() { return find_by_copy(name, names) }
  [only] = found else fail Mistake {
    message: "{found.size} pictures are called \"{name}\", so give its whole path",
  }

  only
}

fn find_by_copy(name: Str, names: Names) -> Size {
  found = names.copied_as(name)
  if found.is_empty() { fail Mistake { message: "there's no picture \"{name}\"" } }
  [only] = found else {
    paths = found.map(picture => names.path_of(picture)).join(" or ")
    fail Mistake { message: "\"{name}\" could be a copy of {paths}, so name its original" }
  }

  only
}

const time_patterns: [Str; 4] = ["%F %T%.f", "%F %T%.f %z", "%FT%T%.f", "%FT%T%.f %z"]

fn parse_true_time(text: Str, local: Zone) -> Side {
  parsed = time_patterns.filter_map(pattern => zone.parse(pattern, text))
  if parsed.is_empty() {
    fail Mistake { message: "\"{text}\" isn't FOLDER/PICTURE, or a time like 2026-10-04 09:00:00" }
  }

  :unique(moment) = parsed[0].moment_in(local) else fail Mistake {
    message: "the clocks changed around {text}, so add its offset from UTC, as in +01:00",
  }

  :true_time(Millis.of(moment.ms()) else fail Mistake { message: "{text} is off the calendar" })
}

fn reading_of(side: Side, album: Album) -> Reading {
  match side {
    :picture(i) => album.pictures[i].reading
    :true_time(shown) => Reading { clock: album.cameras.size, shown }
  }
}
