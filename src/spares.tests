import system { FakeDisk }
import ./marker { marker_text, report_name }

with Fs, Disk, FileInfo, FileControl = FakeDisk.new()

fn old_timeline() -> io.Folder {
  timeline = io.Folder.open_or_create("old")
  timeline.make_folders("set-apart/ben")
  timeline.save(marker_name, marker_text(Fingerprint.of("the report"), []))
  timeline.save(report_name, "the report")
  for name in ["0001.jpg", "set-apart/ben/a.jpg"] { timeline.save(name, "a picture") }
  timeline
}

fn what_is_left(timeline: io.Folder) -> List<Text> {
  remove_spares(timeline, Set.of([Fingerprint.of("a picture")]))
  timeline.walk(enter: _ => true).map(entry => entry.name)
}

test "nothing is left of a timeline that has only copies" {
  expect what_is_left(old_timeline()) == []
}

test "a file that was added or edited is left, and nothing else is" {
  timeline = old_timeline()
  name = each("winner.jpg", "0001.jpg", report_name, ".notes")
  timeline.save(name, "a Picture")
  expect what_is_left(timeline) == [name]
}

test "a link is left, with the folders that it's in" {
  timeline = old_timeline()
  file_details.make_symlink_below(timeline, "set-apart/best.jpg", "0001.jpg")
  expect what_is_left(timeline) == ["set-apart", "set-apart/best.jpg"]
}

test "a copy that a program has open for writing is left" {
  timeline = old_timeline()
  editor = timeline.open_to_write("0001.jpg")
  expect what_is_left(timeline) == ["0001.jpg"]
  editor.add(", retouched")
}

test "what can't be read is left" {
  timeline = old_timeline()
  name = each("0001.jpg", "set-apart")
  file_details.set_metadata(timeline, name, mode: 0)
  remove_spares(timeline, Set.of([Fingerprint.of("a picture")]))
  expect timeline.list_names() == [name]
}

test "nothing is removed from a disk that's mounted in it" {
  timeline = old_timeline()
  Fs.mount("old/set-apart")
  expect what_is_left(timeline) == ["set-apart", "set-apart/ben", "set-apart/ben/a.jpg"]
}
