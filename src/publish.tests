import file_details
import system { FakeDisk }
import unix { FakeProcess }
import ./refusal { NotWritten }
import ./staging { FakeKeeper, Keeping }

with Fs, Disk, FileInfo, FileControl = FakeDisk.new(),
  Process = FakeProcess.new(),
  Keeping = FakeKeeper {}

// Writes day/ with a copy of the first picture.
fn publish_day(sources: Sources) -> List<Text> {
  copies = [PlannedCopy { picture: 0, name: "0001_ana_1.jpg", modified: 0 }]
  publish("day", ".", Contents { sources, copies, fixes: Fixes {}, report: "report" })
}

test "an original that has changed since its time was read stops the copying" {
  io.make_folders("ana")
  io.save("ana/1.jpg", "half an upl")
  sources = Sources.scan(["ana"])
  io.save("ana/1.jpg", "half an upload")

  expect publish_day(sources) fails io.Error { reason: :changed, .. }
  expect io.list_names(".") == ["ana"]
}

test "a disk that can't be flushed in one go is still written, but not one whose flush fails" {
  io.make_folders("ana")
  io.make_folders("day")
  io.save("ana/1.jpg", "a picture")
  reason = each(system.FsError.invalid, system.FsError.other)
  FileControl.sync_filesystem.answer_next(:failed(reason))

  if reason is :invalid {
    expect publish_day(Sources.scan(["ana"])).is_empty()
    expect io.read_text("day/0001_ana_1.jpg") == "a picture"
  } else {
    expect publish_day(Sources.scan(["ana"])) fails io.Error { reason: :other, .. }
    expect io.list_names("day").is_empty()
  }
}

fn save_for_group() {
  io.make_folders("ana")
  io.save("ana/1.jpg", "a picture")
  file_details.set_metadata(io.open_to_write("ana/1.jpg"), mode: 0o640, group: 1234)
}

// Returns the mode and the group that the copy has after a power cut.
fn publish_private() -> (Int, Int) {
  _ = publish_day(Sources.scan(["ana"]))
  Disk.restart(0)
  found = file_details.metadata_of(io.open("day/0001_ana_1.jpg"))
  (found.mode, found.group)
}

test "a private copy keeps its group through a power cut, or is mine alone if it can't have that" {
  save_for_group()
  if each(false, true) {
    expect publish_private() == (0o640, 1234)
  } else {
    FileControl.chown_in.answer_next(:failed(each(:denied, :invalid, :unsupported)))
    expect publish_private() == (0o600, 0)
  }
}

test "a copy is mine alone if the disk can't hold its original's ACL" {
  var acl: List<u8> = [2, 0, 0, 0]
  for (tag, rights) in [(1, 6), (2, 4), (4, 0), (16, 4), (32, 0)] {
    acl.extend([u8(tag), 0, u8(rights), 0, 9, 0, 0, 0])
  }

  // The fake disk has no ACLs, and the first one that's asked for is the original's.
  save_for_group()
  FileInfo.get_attribute.answer_next(:ok(acl))
  expect publish_private().0 == 0o600
}

test "a private picture isn't left on a disk that shows every file to everyone" {
  save_for_group()
  Fs.fixed_mode = 0o755
  expect publish_private() fails NotWritten {
    message: "0001_ana_1.jpg has to be private, and this disk can't keep it so",
  }

  expect io.list_names(".") == ["ana"]
}
