import ./samples { berlin, folder, start_ms }

// The cameras are clocks 0 to 2, so true time is clock 3.
fn parse_sample(text: Str) -> MarksFile {
  album = Album.of([
    folder("ana", [("1.jpg", 1), ("x/1.jpg", 2), ("x/2.jpg", 3), ("x/3.jpg", 4), ("y/3.jpg", 5)]),
    folder("Ben's phone", [("a = b.jpg", 6)]),
    folder("#3", [("c.jpg", 7)]),
  ])

  parse(text, album, berlin())
}

fn sides_of(line: Str) -> (Int, Int, Int, Int) {
  mark = parse_sample(line).marks[0]
  (mark.first.clock, mark.first.shown, mark.second.clock, mark.second.shown)
}

test "names need no quotes, and may leave out the folders in between" {
  expect sides_of("ana/1.jpg = Ben's phone/a = b.jpg") == (0, 1, 1, 6)
  expect sides_of("  Ben's phone/a = b.jpg=ana/x/1.jpg\r\n") == (1, 6, 0, 2)
  expect sides_of("#3/c.jpg = ana/2.jpg") == (2, 7, 0, 3)
}

test "a true time is local unless it has an offset" {
  (text, ms) = each(
    ("2026-10-04 11:00:00", 0),
    ("2026-10-04T11:00:00.25", 250),
    ("2026-10-04T09:00:00Z", 0),
    ("2026-10-04 04:00:01 -05:00", 1_000),
  )

  expect sides_of("ana/1.jpg = {text}") == (0, 1, 3, start_ms + ms)
}

test "comments and blank lines are skipped, but counted" {
  file = parse_sample("\u{feff}# the start\n\n#ana/2.jpg = #3/c.jpg\nana/1.jpg = #3/c.jpg \n")
  expect file.marks.map(mark => mark.line) == [4] and file.texts == ["ana/1.jpg = #3/c.jpg"]
}

test "every line that can't be used is reported" {
  text = """
    ana/1.jpg = #3/c.jpg
    #3/c.jpg = ana/1.jpg
    ana/1.jpg ana/2.jpg
    ana/9.jpg = #3/c.jpg
    ana/3.jpg = #3/c.jpg
    ana/1.jpg = ana/2.jpg
    ana/1.jpg = 2026-10-04
    ana/1.jpg = 2026-10-25 02:30:00
    ana/1.jpg = 0000-01-01 00:00:00 +05:00
    """

  _ = parse_sample(text) catch bad {
    expect bad.messages == [
      "line 2: this repeats line 1",
      "line 3: expected PICTURE = PICTURE, or PICTURE = TIME",
      "line 4: there's no picture \"ana/9.jpg\"",
      "line 5: 2 pictures are called \"ana/3.jpg\", so give its whole path",
      "line 6: both pictures are from one camera",
      "line 7: \"2026-10-04\" isn't FOLDER/PICTURE, or a time like 2026-10-04 09:00:00",
      "line 8: the clocks changed around 2026-10-25 02:30:00, so add its offset from UTC, as in +01:00",
      "line 9: 0000-01-01 00:00:00 +05:00 is off the calendar",
    ]

    return
  }

  expect false
}

// The tests below are of marks that name copies.

const head = "0007_2026-10-04_09-00-00_"

fn mistakes_in(text: Str) -> List<Text> {
  _ = parse_sample(text) catch bad { return bad.messages }
  []
}

// Tries each way to name the picture at this path.
fn each_name(folder: Str, below: Str, file: Str) -> Text {
  if each(false, true) { return "{folder}/{below}{file}" }
  in_front = each("", "race/", "/my_races/3/year-2026/", "../set-apart/2026-10-04T09.00.00/")
  in_front + each("{head}{folder}_{file}", "set-apart/{folder}/{below}{file}")
}

test "a mark is the same however its pictures are named, and keeps its own text" {
  (ana, ben) = (each_name("ana", "x/", "2.jpg"), each_name("Ben's phone", "", "a = b.jpg"))
  (line, by_originals) = each(
    ("{ana} = {ben}", "ana/2.jpg = Ben's phone/a = b.jpg"),
    ("{ben}={ana}", "Ben's phone/a = b.jpg = ana/2.jpg"),
    ("{ben} = 2026-10-04 11:00:00", "Ben's phone/a = b.jpg = 2026-10-04 11:00:00"),
  )

  expect parse_sample(line) == MarksFile { ..parse_sample(by_originals), texts: [line] }
  expect mistakes_in("{by_originals}\n{line}") == ["line 2: this repeats line 1"]
  expect mistakes_in("{ana} = ana/1.jpg") == ["line 1: both pictures are from one camera"]
}

test "a copy's name is refused unless it fits just one picture" {
  (name, message) = each(
    ("{head}ana_9.jpg", "there's no picture \"{head}ana_9.jpg\""),
    ("race/set-apart/ana/2.jpg", "there's no picture \"race/set-apart/ana/2.jpg\""),
    ("upset-apart/ana/1.jpg", "there's no picture \"upset-apart/ana/1.jpg\""),
    (
      "{head}ana_1.jpg",
      "\"{head}ana_1.jpg\" could be a copy of ana/1.jpg or ana/x/1.jpg, so name its original",
    ),
  )

  expect mistakes_in(each("{name} = #3/c.jpg", "#3/c.jpg = {name}")) == ["line 1: {message}"]
}

test "a set-apart copy's path tells pictures of one name apart" {
  (path, shown) = each(("1.jpg", 1), ("x/1.jpg", 2), ("x/3.jpg", 4), ("y/3.jpg", 5))
  expect sides_of("race/set-apart/ana/{path} = #3/c.jpg") == (0, shown, 2, 7)
}

test "a mark that names a copy can be commented out" {
  line = "{each("#", "# ", "# see ")}{each_name("ana", "x/", "2.jpg")} = #3/c.jpg"
  expect parse_sample(line) == MarksFile {}
}

test "a third side or a remark isn't taken for the folders in front of a copy" {
  side = each("ana/1.jpg", "{head}ana_2.jpg", "race/set-apart/ana/1.jpg", "2026-10-04 09:00:00")
  check_folders("{side}{each(" ", "\t", ", ", " # or ", "#", "; not ")}race/", false)

  in_front = "{side}{each(" = ", "=")}race/"
  expect mistakes_in("#3/c.jpg = {in_front}{head}ana_2.jpg")
    == ["line 1: leave out what's in front of the copy's name, \"{in_front}\""]
  expect mistakes_in("ana/9.jpg = race/{head}ana_2.jpg = #3/c.jpg")
    == ["line 1: leave out what's in front of the copy's name, \"ana/9.jpg = race/\""]
}

test "an original that's named like a copy keeps its name, and its copies lead to it" {
  alike = "{head}ben_1.jpg"
  album = Album.of([
    folder("ana", [("x/{alike}", 1)]),
    folder("ben", [("1.jpg", 3)]),
    folder("cy", [("x/{alike}", 4), ("y/{alike}", 5), ("z/{alike} = 2.jpg", 6)]),
    folder("set-apart", [("ben/1.jpg", 7)]),
  ])

  (name, shown) = each(
    ("ana/{alike}", 1),
    ("ana/x/{alike}", 1),
    ("race/{head}ana_{alike}", 1),
    ("race/set-apart/ana/x/{alike}", 1),
    ("race/{alike}", 3),
    ("cy/z/{alike} = 2.jpg", 6),
    ("set-apart/ben/1.jpg", 7),
    ("race/set-apart/set-apart/ben/1.jpg", 7),
  )

  utc = Zone.new_utc()
  expect parse("{name} = 2026-10-04 09:00:00", album, utc).marks[0].first.shown == shown
  expect parse("cy/{alike} = 2026-10-04 09:00:00", album, utc) fails BadLines { .. }
}

// Puts these folders in front of each kind of copy, on each side of a mark.
fn check_folders(folders: Str, are_allowed: Bool) {
  for name in ["{head}ana_2.jpg", "set-apart/ana/x/2.jpg"].list() {
    for line in ["{folders}{name} = #3/c.jpg", "#3/c.jpg = {folders}{name}"] {
      if are_allowed {
        expect sides_of(line) is (0, 3, 2, 7) | (2, 7, 0, 3)
      } else {
        expect mistakes_in(line)
          == ["line 1: leave out what's in front of the copy's name, \"{folders}\""]
      }
    }
  }
}

const plain_ascii = "ABCDEFGHIJKLMNOPQRSTUVWXYZabcdefghijklmnopqrstuvwxyz0123456789._-~/"

test "nothing is passed over in front of a copy but letters, digits and a few signs" {
  sign = Char(u8(each(0..128)))
  if sign == '\n' { return }
  check_folders(each("a{sign}b/", "/a/b{sign}c/d/"), plain_ascii.contains("{sign}"))
}

test "the folders in front of a copy may be in any alphabet, with single slashes" {
  for folders in [
    "/",
    "~/",
    "../",
    "Läufe/",
    "La\u{308}ufe/",
    "забег/",
    "दौड़/",
    "二〇二六/",
    "٢٠٢٦/",
  ] {
    check_folders(folders, true)
  }

  for folders in ["//", "//a/", "a//", "a//b/", "a\u{a0}b/", "a\u{3000}b/", "a—b/", "a…/", "🏃/"] {
    check_folders(folders, false)
  }
}

test "real folders are refused too, if they could hold a remark" {
  check_folders(each("Fun Run/", "/my races/#3/year=2026/", "../2026-10-04T09:00:00/"), false)
}
