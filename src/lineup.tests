import ./samples

// Each kit is given as its files' paths, with spaces between them.
fn slots_of(listings: [Str]) -> List<Text> {
  kits = listings.map(listing => samples.kit(listing.words().map(path => samples.file(path))))
  slots(kits)[1..].map(slot => {
    paths = slot.members.map(member => kits[member.kit].entries[member.entry].path)
    "{slot.title}: {paths.join(" ")}"
  })
}

test "files are matched by path, then without their numbers, then by extension" {
  expect slots_of(["a-x.pdf label-9.pdf use.txt", "b-y.pdf label-10.pdf use.txt"]) == [
    `"use.txt": use.txt use.txt`,
    `"label-#.pdf": label-9.pdf label-10.pdf`,
    `"*.pdf": a-x.pdf b-y.pdf`,
  ]
}

test "several files with one pattern are matched in order" {
  expect slots_of(["1-p1 1-p2", "2-p1 2-p2"])
    == [`"#-p#": 1-p1 2-p1`, `"#-p#" (match 2): 1-p2 2-p2`]
}

test "an extra file doesn't shift the others" {
  expect slots_of(["p0 p1", "p1"]) == [`"p1": p1 p1`, `"*": p0`]
}

test "a file whose name depends on the group is compared both ways" {
  expect slots_of(["real.pdf", "real.pdf", "fake.pdf"])
    == [`"real.pdf": real.pdf real.pdf`, `"*.pdf": real.pdf real.pdf fake.pdf`]
}

test "paths that differ in one word are matched too, after the usual ways" {
  expect slots_of(["a-x.pdf b-x.pdf", "b-y.pdf", "a-z.pdf b-z.pdf"]) == [
    `"*.pdf": a-x.pdf b-y.pdf a-z.pdf`,
    `"*.pdf" (match 2): b-x.pdf b-z.pdf`,
    `"a-*.pdf": a-x.pdf a-z.pdf`,
    `"b-*.pdf": b-x.pdf b-y.pdf b-z.pdf`,
  ]
}

test "they aren't if a kit has two that fit, or if more than a word differs" {
  others = each(["b-y.pdf b-z.pdf"], ["b_y.pdf"], ["b-y-y.pdf"], ["y/b-y.pdf"])
  expect slots_of(["a-x.pdf b-x.pdf"] + others).all(slot => slot.starts_with(`"*.pdf"`))
}

test "a document that every kit has just once isn't taken for two" {
  expect slots_of(["1-v1.pdf", "2-v1.pdf", "3-v01.pdf", "4-v01.pdf"]).size == 1
  expect slots_of(["w-P.pdf", "x-P.pdf", "y-A.pdf", "z-A.pdf"]).size == 1
}

test "a match by word doesn't share its title with one by extension" {
  expect slots_of(["a-a-a.pdf x.pdf", "y.pdf"]).last() == `"*.pdf" (one word): x.pdf y.pdf`
}

test "a folder doesn't spoil a match of files" {
  folder = Entry { ..samples.file("b-docs"), kind: :folder }
  kits = [
    samples.kit([samples.file("a-x"), folder, samples.file("b-x")]),
    samples.kit([folder, samples.file("b-y")]),
  ]

  expect slots(kits).last()?.members == [Member { kit: 0, entry: 3 }, Member { kit: 1, entry: 2 }]
}

table Name | text: Str {
  one      | "p1.pdf"
  two      | "p2.pdf"
  other    | "q.pdf"
  bare     | "r"
  nested   | "d/p1.pdf"
}

test "every entry is in a slot, and no slot has two of a kit's" (listings: List<List<Name>>) {
  kits = listings.map(listing => {
    samples.kit(Name.all.filter(name => listing.has(name)).map(name => samples.file(name.text)))
  })

  found = slots(kits)
  for kit, contents in kits {
    for entry in 0..contents.entries.size {
      expect found.any(slot => slot.members.has(Member { kit, entry }))
    }

    expect found.all(slot => slot.members.count(member => member.kit == kit) <= 1)
  }
}
