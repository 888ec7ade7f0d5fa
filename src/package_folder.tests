import system { FakeDisk }

with Fs, Disk, FileInfo, FileControl = FakeDisk.new()

test "assembly and headers needn't be UTF-8" {
  folder = io.Folder.open_or_create("p")
  folder.save(each("a.s", "a.h"), concat(["// ", [0xe9], "\nJMP ·f(SB)"]))
  expect read_sources(folder).map(source => source.text.ends_with("JMP ·f(SB)")) == [true]
}
