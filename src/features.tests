import ./samples { file, kit }

// Lists each feature with every kit's value, or a dash if it has none.
fn measured(kits: [Kit]) -> List<Text> {
  measure(kits).map(feature => {
    var shown = List.filled(kits.size, Text("-"))
    for reading in feature.column.readings {
      shown[reading.kit] = feature.values[reading.level].describe()
    }

    "{feature.aspect.name}: {feature.title}: {shown.join(" ")}"
  })
}

// Compares a kit that has this file with one that has the usual file named a.
fn changes(entry: Entry) -> List<Text> { measured([kit([file("a")]), kit([entry])]) }

test "identical kits have no features" { expect changes(file("a")).is_empty() }

test "sizes, modes and owners" {
  expect changes(Entry { ..file("a"), size: 7 }) == [
    `size: size of "a": 100 7`,
    "size: total size: 100 7",
    "size: size of the largest file: 100 7",
    "size: size of the smallest file: 100 7",
  ]

  expect changes(Entry { ..file("a"), mode: 0o4600 }) == [`mode: mode of "a": 0644 4600`]
  expect changes(Entry { ..file("a"), user: 0 }) == [`owner: user of "a": 1000 0`]
  expect changes(Entry { ..file("a"), group: 0 }) == [`owner: group of "a": 1000 0`]
}

test "a name is measured whole and by its parts" {
  expect measured([kit([], "k-09"), kit([], "k-10é")]) == [
    `name: name of the kit's folder: "k-09" "k-10é"`,
    "name_length: length of the name of the kit's folder: 4 5",
    `name: pattern of the name of the kit's folder: "k-#" "k-#é"`,
    "name: number 1 in the name of the kit's folder: 9 10",
  ]

  expect changes(file("abc")).has(`name_length: length of the name of "*": 1 3`)
  expect changes(file("abc")).has("name_length: length of the longest name: 1 3")
}

test "a file that only some kits have" {
  found = measured([kit([file("a")]), kit([file("a"), file("b.txt")])])
  expect found.filter(line => line.contains("b.txt") or line.contains("*"))
    == [`contents: presence of "*.txt": - present`]
  expect found.has("contents: number of entries: 1 2")
}

test "levels follow the order of the values" {
  kits = [30, 4, 30, 200].map(size => kit([Entry { ..file("a"), size }]))
  feature = measure(kits)[0]
  expect feature.values == [:amount(4), :amount(30), :amount(200)]
  expect feature.column.readings.map(reading => (reading.kit, reading.level))
    == [(1, 0), (0, 1), (2, 1), (3, 2)]
}
