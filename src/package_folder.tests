import system { FakeDisk }

with Fs, Disk, FileInfo, FileControl = FakeDisk.new()

test "nothing is saved if a file was edited or added since the package was read" {
  folder = io.Folder.open_or_create("p")
  folder.save("a.go", "old")
  originals = read_sources(folder)

  edited = each("a.go", "b.go")
  folder.save(edited, "edited")
  expect save(folder, originals, [
    Source { name: "a.go", text: "new" },
  ]) fails Conflict.edited_meanwhile(edited)
  expect folder.read_text("a.go") != "new" and not folder.exists(draft)
}

test "assembly and headers needn't be UTF-8" {
  folder = io.Folder.open_or_create("p")
  folder.save(each("a.s", "a.h"), concat(["// ", [0xe9], "\nJMP ·f(SB)"]))
  expect read_sources(folder).map(source => source.text.ends_with("JMP ·f(SB)")) == [true]
}
