import system { FakeDisk }

with Fs, Disk, FileInfo, FileControl = FakeDisk.new()

const edges = ["", " ", "\t", "\n", "\r\n", "\u{a0}", "\u{feff}"]

test "a save writes exactly the note's text, and a load reads it back" (
  middle: Text,
  earlier: Text?,
) {
  edge = each(edges)
  text = "{edge}{middle}{edge}"
  if earlier is some(contents) { Fs.files["fault.txt"] = copy contents.bytes }

  save("fault.txt", text, load("fault.txt"))
  expect Fs.files["fault.txt"] == text.bytes and load("fault.txt") == text
}
