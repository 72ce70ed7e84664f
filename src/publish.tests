import system { FakeDisk }
import unix { FakeProcess }

with Fs, Disk, FileInfo, FileControl = FakeDisk.new(), Process = FakeProcess.new()

test "an original that has changed since its time was read stops the copying" {
  io.make_folders("ana")
  io.save("ana/1.jpg", "half an upl")
  sources = Sources.scan(["ana"])
  io.save("ana/1.jpg", "half an upload")

  copies = [PlannedCopy { picture: 0, name: "0001_ana_1.jpg", modified: 0 }]
  expect publish(
    "day",
    ".",
    sources,
    copies,
    Fixes {},
    "report",
    () => {},
    _ => {},
  ) fails io.Error { reason: :changed, .. }

  expect io.list_names(".") == ["ana"]
}

test "a disk that can't be flushed in one go is still written, but not one whose flush fails" {
  io.make_folders("ana")
  io.make_folders("day")
  io.save("ana/1.jpg", "a picture")
  reason = each(system.FsError.invalid, system.FsError.other)
  FileControl.sync_filesystem.answer_next(:failed(reason))

  copies = [PlannedCopy { picture: 0, name: "0001_ana_1.jpg", modified: 0 }]
  if reason is :invalid {
    expect publish("day", ".", Sources.scan(["ana"]), copies, Fixes {}, "report", () => {}, _ => {})
      .is_empty()
    expect io.read_text("day/0001_ana_1.jpg") == "a picture"
  } else {
    expect publish(
      "day",
      ".",
      Sources.scan(["ana"]),
      copies,
      Fixes {},
      "report",
      () => {},
      _ => {},
    ) fails io.Error { reason: :other, .. }

    expect io.list_names("day").is_empty()
  }
}
