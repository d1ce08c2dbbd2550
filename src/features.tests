import ./samples { file, file_at, kit }

// Lists each feature with every kit's value, or a dash if it has none.
fn measured(kits: [Kit]) -> List<Text> {
  measure(kits).features.map(feature => {
    var shown = List.filled(kits.size, Text("-"))
    for reading in feature.column.readings {
      shown[reading.kit] = feature.values[reading.level].describe()
    }

    "{feature.aspect.name}: {feature.title}: {shown.join(" ")}"
  })
}

// Compares a kit that has this file with one that has the usual file named a.
fn changes(entry: Entry) -> List<Text> { measured([kit([file("a")]), kit([entry])]) }

test "identical kits have no features" { expect changes(file("a")).is_empty() }

test "sizes, modes and owners" {
  expect changes(Entry { ..file("a"), size: 7 }) == [
    `size: size of "a": 100 7`,
    "size: total size: 100 7",
    "size: size of the largest file: 100 7",
    "size: size of the smallest file: 100 7",
  ]

  expect changes(Entry { ..file("a"), mode: 0o4600 }) == [`mode: mode of "a": 0644 4600`]
  expect changes(Entry { ..file("a"), user: 0 }) == [`owner: user of "a": 1000 0`]
  expect changes(Entry { ..file("a"), group: 0 }) == [`owner: group of "a": 1000 0`]
}

test "folders, links and the kit's own folder are measured too" {
  (at, title) = each((0, "the kit's folder"), (1, `"folder"`), (2, `"link"`))
  usual = kit([
    Entry { ..file("folder"), kind: :folder },
    Entry { ..file("link"), kind: :link, target: "x" },
  ])

  var other = copy usual
  other.entries[at] = Entry {
    ..usual.entries[at],
    mode: 0o700,
    user: 1,
    group: 2,
    modified: FileTime.from_seconds(3),
  }

  found = measured([usual, other])
  expect found.has("owner: user of {title}: 1000 1")
    and found.has("owner: group of {title}: 1000 2")
  expect found.has("time: time of {title}: 1970-01-01T00:00:00Z 1970-01-01T00:00:03Z")
  expect found.any(line => line.starts_with("mode: mode of {title}")) == (title != `"link"`)
}

test "a kit's totals and extremes" {
  found = measured([
    kit([Entry { ..file("a"), size: 1 }, Entry { ..file("d/bb"), size: 20 }]),
    kit([Entry { ..file("éééé"), size: 300 }, Entry { ..file("e"), size: 4 }]),
  ])

  expect found.last_items(5) == [
    "name_length: total length of the names: 3 5",
    "name_length: length of the longest name: 2 4",
    "size: total size: 21 304",
    "size: size of the largest file: 20 300",
    "size: size of the smallest file: 1 4",
  ]
}

type Small = Int where -1 <= it <= 2

test "a feature holds each kit's value, and is left out only if all are alike" (
  amounts: List<Small?>,
) {
  var found = Features { kit_count: amounts.size }
  subjects = List.filled_by(amounts.size, kit => Subject { kit, item: amounts[kit] })
  found.add(:size, "size", subjects, amount => :amount(try amount))
  expect found.list.size == if amounts.all(amount => amount == amounts[0]) { 0 } else { 1 }
  for feature in found.list {
    var held = List<Value?>.filled(amounts.size, none)
    for reading in feature.column.readings { held[reading.kit] = feature.values[reading.level] }
    expect held == amounts.map(amount => amount.map(number => Value.amount(number)))
  }
}

test "a name is measured whole and by its parts" {
  expect measured([kit([], "k-09"), kit([], "k-10é")]) == [
    `name: name of the kit's folder: "k-09" "k-10é"`,
    "name_length: length of the name of the kit's folder: 4 5",
    `name: pattern of the name of the kit's folder: "k-#" "k-#é"`,
    "name: number 1 in the name of the kit's folder: 9 10",
    `name: word 2 in the name of the kit's folder: "09" "10é"`,
    `name: last character of word 2 in the name of the kit's folder: "9" "é"`,
    "name: parity of number 1 in the name of the kit's folder: odd even",
  ]

  expect changes(file("abc")).has(`name_length: length of the name of "*": 1 3`)
  expect changes(file("abc")).has("name_length: length of the longest name: 1 3")
}

test "matched files that are in different folders" {
  expect measured([kit([file("v1/label-7.pdf")]), kit([file("v2/label-7.pdf")])]) == [
    `name: folder path of "v#/label-#.pdf": "v1" "v2"`,
    `name: number 1 in the folder path of "v#/label-#.pdf": 1 2`,
  ]
}

test "a file that only some kits have" {
  found = measured([kit([file("a")]), kit([file("a"), file("b.txt")])])
  expect found.filter(line => line.contains("b.txt") or line.contains("*"))
    == [`contents: presence of "*.txt": - present`]
  expect found.has("contents: number of entries: 1 2")
}

test "levels follow the order of the values" {
  kits = [30, 4, 30, 200].map(size => kit([Entry { ..file("a"), size }]))
  feature = measure(kits).features[0]
  expect feature.values == [:amount(4), :amount(30), :amount(200)]
  expect feature.column.readings.map(reading => (reading.kit, reading.level))
    == [(1, 0), (0, 1), (2, 1), (3, 2)]
}

test "times are compared between kits, and within each" {
  found = measured([
    kit([file_at("a", 10), file_at("b", 20)]),
    kit([file_at("a", 31, 7), file_at("b", 30)]),
  ])

  expect found == [
    `time: time of "a": 1970-01-01T00:00:10Z 1970-01-01T00:00:31.000000007Z`,
    `time: precision of the time of "a": whole seconds finer`,
    `time: number of the kit's files older than "a": 0 1`,
    `time: time of "b": 1970-01-01T00:00:20Z 1970-01-01T00:00:30Z`,
    `time: number of the kit's files older than "b": 1 0`,
    `time: time of "a" compared with "b": older newer`,
    "time: time of the oldest file: 1970-01-01T00:00:10Z 1970-01-01T00:00:30Z",
    "time: time of the newest file: 1970-01-01T00:00:20Z 1970-01-01T00:00:31.000000007Z",
    "time: time from the oldest file to the newest: 10 s 1.000000007 s",
  ]
}

fn compared_pairs(kits: [Kit]) -> List<Text> {
  measured(kits).filter(line => line.contains(" compared with "))
}

test "every two documents that all the kits have are compared, however they were matched" {
  expect compared_pairs([
    kit([file_at("a", 1), file_at("b-1", 2), file_at("x.pdf", 3)]),
    kit([file_at("a", 2), file_at("b-2", 2), file_at("y.pdf", 1)]),
  ])
    == [
      `time: time of "a" compared with "b-#": older as old`,
      `time: time of "a" compared with "*.pdf": older newer`,
      `time: time of "b-#" compared with "*.pdf": older newer`,
    ]
}

test "a folder, or a document that some kit lacks, isn't compared or counted toward the limit" {
  count = each<Size>(20, 21)
  kits = [1, -1, 1].map(seconds => {
    folder = Entry { ..file_at("folder", seconds), kind: :folder }
    either = Entry { ..file_at("either", seconds), kind: if seconds > 0 { :file } else { :folder } }
    var entries = List.filled_by(count - 1, at => file("f{at}")) + [folder, either]
    entries.push(Entry { ..link("x"), modified: FileTime.from_seconds(seconds) })
    if seconds > 0 { entries.push(file("extra.txt")) }
    kit(entries)
  })

  expect measure(kits).paired == if count == 21 { :no_pairs } else { :every_pair }
  expect compared_pairs(kits)
    == if count == 21 {
      []
    } else {
      List.filled_by(
        19,
        at => `time: time of "f` + "{at}" + `" compared with "a": older newer older`,
      )
    }
}

test "the most distant times can be measured" {
  extremes = kit([file_at("a", Int.min_value()), file_at("b", Int.max_value(), 999_999_999)])
  expect measured([extremes, kit([file("a"), file("b")])])
    .has("time: time from the oldest file to the newest: 18446744073709551615.999999999 s 0 s")
}

test "sparse files of the largest size can be measured" {
  huge = kit(["a", "b"].map(path => Entry { ..file(path), size: Int.max_value() }))
  expect measured([huge, kit([file("a"), file("b")])])
    .has("size: total size: 18446744073709551614 200")
}

type FileSize = Int where it >= 0
data Extreme { size: FileSize, seconds: Int, user: u32, hard_links: u32 }

test "any numbers that a disk reports can be measured, and sizes add up exactly" (
  extremes: List<Extreme>,
) {
  var entries: List<Entry> = [file("first")], total = i128(100)
  for at, extreme in extremes {
    Extreme { size, seconds, user, hard_links } = extreme
    entries.push(Entry { ..file_at("f{at}", seconds), size, user, hard_links })
    total += size
  }

  expect measured([kit(entries), kit([])]).has("size: total size: {total} 0")
}

fn link(target: Str) -> Entry { Entry { ..file("a"), kind: :link, target: Text(target) } }

test "a link's target is measured whole and by its parts" {
  expect measured([kit([link("../1/x")]), kit([link("../2/yy")])]) == [
    `link_target: target of "a": "../1/x" "../2/yy"`,
    `link_target: length of the target of "a": 6 7`,
    `link_target: pattern of the target of "a": "../#/x" "../#/yy"`,
    `link_target: number 1 in the target of "a": 1 2`,
    `link_target: word 1 in the target of "a": "1" "2"`,
    `link_target: last character of word 1 in the target of "a": "1" "2"`,
    `link_target: word 2 in the target of "a": "x" "yy"`,
    `link_target: last character of word 2 in the target of "a": "x" "y"`,
  ]

  expect changes(link("x")).has(`contents: kind of "a": file link`)
}

test "hard links are told apart by the file that they share" {
  kits = [("w", 9), ("x", 5), ("y", 9), ("z", 5)].map(((name, inode)) => {
    kit([Entry { ..file("a"), hard_links: 2, identity: (1, inode) }], name)
  })

  expect measured(kits).has(`hard_link: first kit that shares "a": "w" "x" "w" "x"`)
  expect changes(Entry { ..file("a"), hard_links: 3 })
    .has(`hard_link: number of hard links to "a": 1 3`)
}

// If the levels were out of order, no range could pick out the kits above a threshold.
test "times, spans, modes and numbers in names are ordered by size" {
  steps = [(-2, 5), (-1, 0), (9, 0), (9, 1), (10, 0), (1 << 40, 0)]
  kits = List.filled_by(steps.size, at => {
    (seconds, nanos) = steps[at]
    kit(
      [Entry { ..file_at("a", seconds, nanos), mode: 3 << at }, file_at("b", -10)],
      ["0", "2", "009", "10", "99", "100000000000000000000"][at],
    )
  })

  title = each(
    `time of "a"`,
    `mode of "a"`,
    "time from the oldest file to the newest",
    "number 1 in the name of the kit's folder",
  )

  feature =
    measure(kits.reversed()).features.first_where(each => each.title == title) else panic("missing")
  expect feature.column.readings.map(reading => (reading.kit, reading.level))
    == [(5, 0), (4, 1), (3, 2), (2, 3), (1, 4), (0, 5)]
}

// Each document is a second newer than the one before, but the last two change places in kit 1. The
// first kit also has a customs form, which comes first by name.
fn coded_kits(count: Size, naming: Str) -> List<Kit> {
  List.filled_by(3, number => {
    code = ["QXK", "BTM", "ZRA"][number]
    var seconds = List.filled_by(count, at => at)
    if number == 1 { seconds.swap(count - 2, count - 1) }
    documents = List.filled_by(count, at => {
      file_at(naming.replace("C", code).replace("D", "doc{Char(u8(97 + at))}"), seconds[at])
    })

    kit(if number == 0 { [file_at("customs-{code}.pdf", 99)] + documents } else { documents })
  })
}

test "up to 20 documents with a code are compared in time, both in name order and by their words" {
  count = each<Size>(2, 11, 20)
  kits = coded_kits(count, "D-C.pdf")
  (one, other) = (Char(u8(95 + count)), Char(u8(96 + count)))
  pairs = compared_pairs(kits)
  expect pairs.has(
    "time: time of \"doc{one}-*.pdf\" compared with \"doc{other}-*.pdf\": older newer older"
  )

  expect pairs.any(line => line.contains(`time of "*.pdf" compared with "*.pdf" (match 2): newer`))
}

test "documents that only a word matches can't take the others over the limit on pairs" {
  kits = ["x", "y"].map(code => {
    coded = List.filled_by(19, at => file("{Char(u8(97 + at))}-doc.{code}"))
    kit(coded + [file_at("one", 1), file_at("two", if code == "x" { 0 } else { 2 })])
  })

  expect measure(kits).paired == :some_pairs
  expect compared_pairs(kits) == [`time: time of "one" compared with "two": newer older`]
}

test "digits are counted only where their counts differ" {
  expect measured([kit([file("a-01-7")]), kit([file("a-1-70")])])
      .filter(line => line.contains("digits"))
    == [
      `name_length: count of digits in number 1 in the name of "a-#-#": 2 1`,
      `name_length: count of digits in number 2 in the name of "a-#-#": 1 2`,
    ]

  expect not changes(file("1")).any(line => line.contains("digits"))
}
