import system { FakeDisk }
import unix { FakeProcess }

with Fs, Disk, FileInfo, FileControl = FakeDisk.new(), Process = FakeProcess.new()

test "an original that has changed since its time was read stops the copying" {
  io.make_folders("ana")
  io.save("ana/1.jpg", "half an upl")
  sources = Sources.scan(["ana"])
  io.save("ana/1.jpg", "half an upload")

  copies = [PlannedCopy { picture: 0, name: "0001_ana_1.jpg", modified: 0 }]
  expect publish("day", sources, copies, "report") fails io.Error { reason: :changed, .. }
  expect io.list_names(".") == ["ana"]
}
