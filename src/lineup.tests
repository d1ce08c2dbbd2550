import ./samples

// Each kit is given as its files' paths, with spaces between them.
fn slots_of(listings: [Str]) -> List<Text> {
  kits = listings.map(listing => samples.kit(listing.words().map(path => samples.file(path))))
  slots(kits)[1..].map(slot => {
    paths = slot.members.map(member => kits[member.kit].entries[member.entry].path)
    "{slot.title}: {paths.join(" ")}"
  })
}

test "files are matched by path, then without their numbers, then by extension" {
  expect slots_of(["a-x.pdf label-9.pdf use.txt", "b-y.pdf label-10.pdf use.txt"]) == [
    `"use.txt": use.txt use.txt`,
    `"label-#.pdf": label-9.pdf label-10.pdf`,
    `"*.pdf": a-x.pdf b-y.pdf`,
  ]
}

test "several files with one pattern are matched in order" {
  expect slots_of(["1-p1 1-p2", "2-p1 2-p2"])
    == [`"#-p#": 1-p1 2-p1`, `"#-p#" (match 2): 1-p2 2-p2`]
}

test "an extra file doesn't shift the others" {
  expect slots_of(["p0 p1", "p1"]) == [`"p1": p1 p1`, `"*": p0`]
}

test "a file whose name depends on the group is compared both ways" {
  expect slots_of(["real.pdf", "real.pdf", "fake.pdf"])
    == [`"real.pdf": real.pdf real.pdf`, `"*.pdf": real.pdf real.pdf fake.pdf`]
}

table Name | text: Str {
  one      | "p1.pdf"
  two      | "p2.pdf"
  other    | "q.pdf"
  bare     | "r"
  nested   | "d/p1.pdf"
}

test "every entry is in a slot, and no slot has two of a kit's" (listings: List<List<Name>>) {
  kits = listings.map(listing => {
    samples.kit(Name.all.filter(name => listing.has(name)).map(name => samples.file(name.text)))
  })

  found = slots(kits)
  for kit, contents in kits {
    for entry in 0..contents.entries.size {
      expect found.any(slot => slot.members.has(Member { kit, entry }))
    }

    expect found.all(slot => slot.members.count(member => member.kit == kit) <= 1)
  }
}
