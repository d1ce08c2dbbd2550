import system { FakeDisk }

fn two_kits() -> FakeDisk {
  var disk = FakeDisk.new()
  disk.write_file("kits/1/label.pdf", "abc")
  disk.write_file("kits/1/docs/use.txt", "abcde")
  disk.write_file("kits/2/label.pdf", "abcd")
  disk
}

with Fs, Disk, FileInfo, FileControl = two_kits()

test "a survey has every entry, with its size, mode and time" {
  time = FileTime.from_seconds(1000, 5)
  file_details.chmod("kits/1/label.pdf", 0o640)
  file_details.set_times("kits/1/label.pdf", time, time)

  kits = read_kits("kits", ["1", "2"], [])
  expect kits[0].entries.map(entry => entry.path) == ["", "docs", "docs/use.txt", "label.pdf"]
  expect kits[0].entries.map(entry => entry.name) == ["1", "docs", "use.txt", "label.pdf"]
  label = kits[0].entries[3]
  expect (label.size, label.mode, label.modified) == (3, 0o640, time)
  expect kits[1].entries[1].size == 4
}

test "a hidden file, a folder and the kit's own folder keep their owners, special bits and times" {
  io.save("kits/1/.hidden", "")
  name = each("", "docs", ".hidden")
  path: Path = if name == "" { "kits/1" } else { "kits/1/{name}" }
  time = FileTime.from_seconds(-1000, 5)
  file_details.chown(path, 7, 8)
  file_details.chmod(path, 0o7755)
  file_details.set_times(path, time, FileTime.from_seconds(0))

  entries = read_kits("kits", ["1", "2"], [])[0].entries
  entry = entries.first_where(entry => entry.path == name) else panic("it wasn't surveyed")
  expect (entry.user, entry.group, entry.mode, entry.modified) == (7, 8, 0o7755, time)
}

test "the order in which files were made doesn't change the survey" {
  for name in each(["a", "B", "c"], ["c", "a", "B"], ["B", "c", "a"]) {
    io.save("kits/2/{name}", "")
  }

  expect read_kits("kits", ["1", "2"], [])[1].entries.map(entry => entry.path)
    == ["", "B", "a", "c", "label.pdf"]
}

test "links are recorded and not followed" {
  file_details.make_symlink("../1/docs", "kits/2/docs")
  file_details.make_hard_link("kits/1/label.pdf", "kits/2/twin.pdf")

  kits = read_kits("kits", ["1", "2"], [])
  expect kits[1].entries.map(entry => entry.path) == ["", "docs", "label.pdf", "twin.pdf"]
  expect kits[1].entries[1].target == "../1/docs"
  expect kits[1].entries[3].identity == kits[0].entries[3].identity
  expect kits[1].entries[3].hard_links == 2
}

test "the list and the folders have to agree" {
  expect read_kits("kits", ["1", "2", "3"], []) fails Mismatch.no_folder("3")
  expect read_kits("kits", ["1", "2", "../kits/1"], []) fails Mismatch.no_folder("../kits/1")
  expect read_kits("kits", ["1"], []) fails Mismatch.not_listed("2")
  expect read_kits("kits", ["1"], ["2"]).size == 1
}

test "a kit that arrives after it was set aside is neither surveyed nor refused" {
  expect read_kits("kits", ["1"], [], to_come: ["2", "3"]) == read_kits("kits", ["1"], ["2"])
  expect read_kits("kits", ["1"], [], to_come: ["3"]) fails Mismatch.not_listed("2")
}

test "a kit that's a link or a file is refused" {
  file_details.make_symlink("1", "kits/3")
  io.save("kits/4", "an archive")
  expect read_kits("kits", ["1", "2", "3"], ["4"]) fails io.Error { reason: :link, .. }
  expect read_kits("kits", ["1", "2", "4"], ["3"]) fails io.Error { reason: :not_folder, .. }
}

test "a folder that can't be listed or searched stops the survey" {
  file_details.chmod(each<Path>("kits/1", "kits/1/docs"), each(0o000, 0o300, 0o600))
  expect read_kits("kits", ["1", "2"], []) fails io.Error { reason: :denied, .. }
}

test "whichever call fails, the survey is complete or refused" {
  file_details.make_symlink("label.pdf", "kits/2/link")
  complete = read_kits("kits", ["1", "2"], [])
  Fs.failing_calls = [each(0..40)]
  kits = read_kits("kits", ["1", "2"], []) catch io.Error(_) { return }
  expect kits == complete
}
