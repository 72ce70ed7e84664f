// Reads the organizer's marks. Each line equates a picture with another one, or with a true time:
//
//     ana/IMG_0012.JPG = ben/DSC_0440.JPG
//     ana/IMG_0001.JPG = 2026-10-04 09:00:00
//
// A picture may also go by its copy's name or path.
import unicode
import zone { Zone }
import ./album { Album }
import ./blame { Verdict }
import ./copy_names
import ./marks { Mark, Reading }
import ./moments { Side, Tie }
import ./names { Names, are_all_that_fit, is_name_of_original }
import ./units { Millis }

// `ties` has each mark by its pictures, and `texts` has it as it was written.
pub data MarksFile { marks: List<Mark> = [], ties: List<Tie> = [], texts: List<Text> = [] }

// Has a message for each line that can't be used, so that they can all be mended at once.
pub data BadLines { messages: List<Text> }

data Mistake { message: Text }

// A true time with no offset from UTC is read in the zone `local`.
pub fn parse(text: Str, album: Album, local: Zone) -> MarksFile {
  claim if succeeds {
    result.ties.size == result.marks.size and every i, tie in result.ties {
      result.marks[i].first == reading_of(:picture(tie.picture), album)
        and result.marks[i].second == reading_of(tie.other, album)
    }
  }

  // No line is skipped without a word, unless it's blank or a comment.
  claim if succeeds {
    every index, raw in text.lines() {
      may_be_skipped(raw.trim(), album) or any mark in result.marks { mark.line == index + 1 }
    }
  }

  names = Names.of(album)
  var file = MarksFile {}, messages = List<Text>(), line_of = Map<(Side, Side), Size>()
  for index, raw in text.lines() {
    invariant if messages.is_empty() {
      every done in 0..index {
        may_be_skipped(text.lines()[done].trim(), album)
          or any mark in file.marks { mark.line == done + 1 }
      }
    }

    (line, written) = (Size(index + 1), raw.trim())
    if written.is_empty() or is_comment(written, album) { continue }

    {
      tie = parse_tie(written, names, local)
      (first, second) = (Side.picture(tie.picture), tie.other)

      // A repeated mark would get two votes against the others.
      if (line_of.get((first, second)) else line_of.get((second, first))) is some(earlier) {
        fail Mistake { message: "this repeats line {earlier}" }
      }

      mark = Mark { line, first: reading_of(first, album), second: reading_of(second, album) }
      if mark.first.clock == mark.second.clock {
        fail Mistake { message: "both pictures are from one camera" }
      }

      line_of[(first, second)] = line
      file.marks.push(mark)
      file.ties.push(tie)
      file.texts.push(written)
    } catch mistake {
      messages.push("line {line}: {mistake.message}")
    }
  }

  if not messages.is_empty() { fail BadLines { messages } }
  file
}

spec fn may_be_skipped(line: Str, album: Album) -> Bool {
  names_a_folder = any folder in album.folder_names {
    line.starts_with(folder) and line.get(folder.size) == '/'
  }

  line.is_empty() or (line.starts_with("#") and not names_a_folder)
}

pub fn MarksFile.trusted_ties(self, verdicts: [Verdict]) -> List<Tie> {
  require verdicts.size == @ties.size
  claim every tie: Tie {
    result.has(tie) == any i, given in @ties { given == tie and verdicts[i] is :trusted }
  }

  var trusted = List<Tie>()
  for i, tie in @ties {
    if verdicts[i] is :trusted { trusted.push(tie) }
  }

  trusted
}

// A photographer's folder may be called #1.
fn is_comment(line: Str, album: Album) -> Bool {
  line.starts_with("#") and not album.folder_names.any(folder => line.starts_with("{folder}/"))
}

// A name may have an equals sign in it, so this looks for the one that follows a picture's name.
fn find_equals_sign(line: Str, is_picture: fn(Str) -> Bool) -> Size? {
  for at, byte in line.bytes {
    if byte == '=' and is_picture(line[..at].trim()) { return at }
  }

  none
}

// Originals come first, as they do in `find_picture`: an original's name may begin with what would
// be a copy's and an equals sign. If no picture is in front of any sign, the line is a mistake, and
// the first one just says which name to quote.
fn parse_tie(line: Str, names: Names, local: Zone) -> Tie {
  at = find_equals_sign(line, name => names.has_original(name))
    else find_equals_sign(line, name => names.find_copy(name) is not none)
    else line.find('=')
    else fail Mistake { message: "expected PICTURE = PICTURE, or PICTURE = TIME" }

  picture = find_picture(line[..at].trim(), names)
  rest = line[at + 1..].trim()
  if rest.has('/') or copy_names.head_of(rest) is not none {
    return Tie { picture, other: :picture(find_picture(rest, names)) }
  }

  Tie { picture, other: parse_true_time(rest, local) }
}

fn find_picture(name: Str, names: Names) -> Size {
  // An original's name is never taken for a copy's, and a copy's is never guessed at.
  claim if succeeds {
    if any i in 0..names.album.pictures.size { is_name_of_original(name, names.album, i) } {
      is_name_of_original(name, names.album, result)
    } else {
      names.find_copy(name) is some(found)
        and are_plain_folders(found.folders)
        and are_all_that_fit([result], name[found.folders.size..], names.album)
    }
  }

  if not names.has_original(name) { return find_by_copy(name, names) }
  found = names.originals_called(name)
  [only] = found else fail Mistake {
    message: "{found.size} pictures are called \"{name}\", so give its whole path",
  }

  only
}

fn find_by_copy(name: Str, names: Names) -> Size {
  found = names.find_copy(name) else fail Mistake { message: "there's no picture \"{name}\"" }
  if not are_plain_folders(found.folders) {
    fail Mistake { message: "leave out what's in front of the copy's name, \"{found.folders}\"" }
  }

  [only] = found.pictures else {
    paths = found.pictures.map(picture => names.path_of(picture)).join(" or ")
    fail Mistake { message: "\"{name}\" could be a copy of {paths}, so name its original" }
  }

  only
}

// The folders in front of a copy are passed over, so they mustn't have room for a remark or another
// side of the mark, as "ana/1.jpg; not race/" has.
fn are_plain_folders(folders: Str) -> Bool {
  not folders.contains("//")
    and folders.char_list().all(c => c is '.' | '_' | '-' | '~' | '/' or is_letter_or_digit(c))
}

// An accent or a vowel sign can be a character of its own. The Chinese zero is a letter number.
fn is_letter_or_digit(c: Char) -> Bool {
  unicode.is_letter(c)
    or unicode.is_digit(c)
    or unicode.category(c) is :nonspacing_mark | :spacing_mark | :letter_number
}

const time_patterns: [Str; 4] = ["%F %T%.f", "%F %T%.f %z", "%FT%T%.f", "%FT%T%.f %z"]

fn parse_time(text: Str) -> zone.ParsedTime? {
  time_patterns.filter_map(pattern => zone.parse(pattern, text)).first()
}

fn parse_true_time(text: Str, local: Zone) -> Side {
  parsed = parse_time(text) else fail Mistake {
    message: "\"{text}\" isn't FOLDER/PICTURE, or a time like 2026-10-04 09:00:00",
  }

  :unique(moment) = parsed.moment_in(local) else fail Mistake {
    message: "the clocks changed around {text}, so add its offset from UTC, as in +01:00",
  }

  :true_time(Millis.of(moment.ms()) else fail Mistake { message: "{text} is off the calendar" })
}

fn reading_of(side: Side, album: Album) -> Reading {
  match side {
    :picture(i) => album.pictures[i].reading
    :true_time(shown) => Reading { clock: album.true_clock(), shown }
  }
}
