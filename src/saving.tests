import system { FakeDisk }

with Fs, Disk, FileInfo, FileControl = FakeDisk.new()

test "nothing is saved if a file was edited or added since the package was read" {
  folder = io.Folder.open_or_create("p")
  folder.save("a.go", "old")
  originals = package_folder.read_sources(folder)

  edited = each("a.go", "b.go")
  folder.save(edited, "edited")
  expect save(folder, originals, [
    Source { name: "a.go", text: "new" },
  ]) fails Refusal.changed_during_run(edited)
  expect folder.read_text("a.go") != "new" and not folder.exists(draft)
}
