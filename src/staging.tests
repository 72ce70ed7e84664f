import system { FakeDisk }
import unix { FakeProcess }

with Fs, Disk, FileInfo, FileControl = FakeDisk.new(),
  Process = FakeProcess.new(),
  Keeping = FakeKeeper {}

pub data FakeKeeper { folders: List<Text> = [] }

pub FakeKeeper is Keeping {
  fn prepare(self) {}
  fn announce(edit self, folder: Str) { @folders.push(folder) }
}

fn check(out: Path) {
  place = Staging.open(out, ".")
  place.check_replaceable()
  place.close()
}

test "a second run is turned away until the first is done, and nothing is left" {
  first = Staging.open("day", ".")
  expect check("day") fails NotWritten { message: "day is busy" }
  check("night")
  first.close()
  check("day")
  expect io.list_names(".") == []
}

test "long names that differ only at their ends don't share a hidden folder" {
  (one, other) = ("x".repeat(254) + "1", "x".repeat(254) + "2")
  first = Staging.open("./{one}", ".")
  check("./{other}")
  first.close()
}

test "in a shared folder, a hidden one that someone else made isn't used" {
  io.make_folders(".partial-timeline-of-day")
  file_details.chown(".partial-timeline-of-day", 7, none)
  file_details.chmod(".", 0o1777)
  expect check("day") fails NotWritten { message: "day is busy" }
}

test "only a folder of mine is replaced" {
  io.make_folders("day")
  file_details.make_symlink("day", "link")
  expect check("link") fails NotWritten {
    message: "link: it's a link, and only a folder can be replaced",
  }

  file_details.chown("day", 7, none)
  expect check("day") fails NotWritten { message: "day: it belongs to another user" }
}

test "a timeline isn't replaced if that would show it to another group" {
  io.make_folders("day")
  file_details.chown("day", none, 7)
  check("day")
  file_details.chmod("day", 0o750)
  expect check("day") fails io.Error { reason: :denied, .. }
}

test "a timeline isn't replaced if it has a read-only folder, or a disk mounted in it" {
  io.make_folders("day/set-apart/ben")
  if each(false, true) {
    Fs.mount("day/set-apart/ben")
    expect check("day") fails io.Error { reason: :cross_device, .. }
  } else {
    file_details.chmod("day/set-apart/ben", 0o555)
    for _ in 0..3 { Process.user.answer_next(1_000) }
    expect check("day") fails io.Error { reason: :denied, .. }
  }
}

test "the old timeline is kept whole if its place is taken while it's aside" {
  for path in ["old", "new"] { Fs.files[".partial-timeline-of-day/{path}/1.jpg"] = [] }
  Fs.files["day/winner.jpg"] = []
  place = Staging.open("day", ".")
  place.clear(Set.of([Fingerprint.of("")]))
  place.close()
  expect Keeping.folders == ["day-kept"]
  expect Fs.files.keys().sorted() == ["day-kept/1.jpg", "day/winner.jpg"]
}

test "what's kept of a killed run's timeline is as private as the one that it was to replace" {
  Fs.files[".partial-timeline-of-day/new/1.jpg"] = []
  io.make_private_folders("day")
  place = Staging.open("day", ".")
  place.clear(Set())
  place.close()
  expect file_details.metadata("day-kept", follow: false)?.mode == 0o700
}
