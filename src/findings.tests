import random
import system { FileTime }
import ./assignments { Group, Site }
import ./samples
import ./survey { Entry }

// The even kits are in the first group.
fn alternating(count: Size) -> Allocation {
  Allocation(List.filled_by(count, kit => if kit % 2 == 0 { Group.first } else { Group.second }))
}

fn found_in(kits: [survey.Kit], count: shuffles.Count, seed: Int = 1) -> List<Finding> {
  find(features.measure(kits).features, alternating(kits.size), [], shuffles.Plan { seed, count })
}

// Gives each kit one file, and lists what's found about that file.
fn found_with(count: Size, file_of: fn(Int) -> Entry) -> List<Text> {
  measured = features.measure(List.filled_by(count, kit => samples.kit([file_of(kit)]))).features
  find(measured, alternating(count), [], shuffles.Plan { seed: 1, count: 199 })
    .filter(finding => measured[finding.feature].title.contains("\"a\""))
    .map(finding => {
      degree = if finding.is_perfect { "perfect" } else { "partial" }
      note = if finding.could_be_chance { ", chance" } else { "" }
      "{finding.aspect.name}: {degree}{note}"
    })
}

fn sized(size: Int) -> Entry { Entry { ..samples.file("a"), size } }

test "a perfect separation is reported, with a note if there are few kits" {
  expect found_with(each(2, 4, 6), kit => sized(kit % 2)) == ["size: perfect, chance"]
  expect found_with(20, kit => sized(kit % 2)) == ["size: perfect"]
}

test "a partial separation is reported only if it beats chance" {
  expect found_with(6, kit => sized(if kit == 0 { 1 } else { kit % 2 })).is_empty()
  expect found_with(30, kit => sized(if kit == 0 { 1 } else { kit % 2 })) == ["size: partial"]
}

test "a file that only one group has isn't blamed on its size" {
  expect found_with(20, kit => if kit % 2 == 0 { sized(kit) } else { samples.file("b") })
    == ["contents: perfect", "contents: perfect"]
}

test "nor is it blamed on its mode, owner or time" {
  expect found_with(20, kit => {
    if kit % 2 == 1 { return samples.file("b") }
    Entry { ..samples.file("a"), mode: kit, user: kit, modified: FileTime.from_seconds(kit) }
  }) == List.filled(5, Text("contents: perfect"))
}

test "one small lot from a single group is noticed" {
  expect found_with(400, kit => sized(if kit % 2 == 0 and kit < 40 { 4000 } else { kit * 20 }))
    == ["size: partial"]
}

test "perfect findings come first, and then the stronger ones" {
  expect found_with(40, kit => Entry {
    ..sized(if kit < 6 { 0 } else { kit % 2 }),
    mode: if kit < 2 { 0 } else { kit % 2 },
    user: kit % 4,
  }) == ["owner: perfect", "mode: partial", "size: partial"]
}

// The codes are in alphabetical order, so they alternate between the groups.
test "a mark that follows a code of letters is noticed, in a name or in a link's target" {
  is_link = each(false, true)
  kits = List.filled_by(20, kit => {
    code = Text("{Char(u8(65 + kit))}").repeat(3)
    mark = if kit % 2 == 0 { "P" } else { "A" }
    link = Entry { ..samples.file("label.pdf"), kind: :link, target: "/store/{code}/{mark}.pdf" }
    samples.kit([if is_link { link } else { samples.file("label-{code}-{mark}.pdf") }], code)
  })

  found = found_in(kits, 199)
  expect found.first() is some(finding) and finding.is_perfect and not finding.could_be_chance
  expect found[0].aspect == if is_link { :link_target } else { :name }
}

// Replacing a file after a kit was put together makes the folder newer than all that's in it.
test "a folder's place in the order of times is noticed" {
  kits = List.filled_by(20, kit => {
    var built = samples.kit([samples.file_at("a", 100 * kit), samples.file_at("b", 100 * kit + 2)])
    built.entries[0].modified = FileTime.from_seconds(100 * kit + if kit % 2 == 0 { 5 } else { 1 })
    built
  })

  found = found_in(kits, 199)
  expect found.first() is some(finding) and finding.is_perfect and finding.aspect == :time
}

// The other eight files fall at random around these two, so neither has a telling place.
test "the order of two documents' times is noticed among others" {
  var rng = random.new(each(0..20))
  kits = List.filled_by(24, kit => {
    var seconds = List.filled_by(10, at => 100 * kit + at)
    rng.shuffle(edit seconds)
    if (seconds[0] < seconds[1]) != (kit % 2 == 0) { seconds.swap(0, 1) }
    paths = ["label", "carton", "a", "b", "c", "d", "e", "f", "g", "h"]
    samples.kit(List.filled_by(10, at => samples.file_at(paths[at], seconds[at])))
  })

  found = found_in(kits, 99)
  expect found.first() is some(finding) and finding.is_perfect and not finding.could_be_chance
  expect found[0].aspect == :time
}

// About 10 of these 200 trials should raise an alarm. Without the allowance for trying many
// features, most of them would.
test "noise seldom passes for a leak" {
  set_time_limit(120s)
  var rng = random.new(7), alarms = 0
  for trial in 0..200 {
    kits = List.filled_by(16, _ => samples.kit(["a", "b", "c", "d"].map(path => {
      Entry { ..samples.file(path), size: rng.below(1000), mode: rng.below(3), user: rng.below(8) }
    })))

    found = found_in(kits, 39, seed: trial)
    if found.any(finding => not finding.could_be_chance) { alarms += 1 }
  }

  expect 1 <= alarms <= 18
}

// At most about 5 of these 100 trials should raise an alarm, though each has 190 pairs. With far
// fewer kits none could, since some pair would often be perfect by luck.
test "random orders of many documents seldom pass for a leak" {
  set_time_limit(120s)
  var rng = random.new(7), alarms = 0
  for trial in 0..100 {
    kits = List.filled_by(24, _ => {
      samples.kit(List.filled_by(20, at => samples.file_at("f{at}", rng.below(1000))))
    })

    if found_in(kits, 39, seed: trial).any(finding => not finding.could_be_chance) { alarms += 1 }
  }

  expect 1 <= alarms <= 11
}

// In a name, N stands for the kit's number. Every kit has all of these folders.
table Folder | prefix: Str {
  top        | ""
  first      | "v1/"
  second     | "v2/"
  named      | "docs/"
  numbered   | "N-v1/"
  renumbered | "N-v2/"
}

table Name | text: Str {
  plain    | "use.txt"
  other    | "fyi.txt"
  bare     | "use"
  label    | "label-N.pdf"
  first    | "label-N-v1.pdf"
  second   | "label-N-v2.pdf"
}

type Quirk = ordinary | size | mode | user | group | time | nanos | link | other_link | hard_link
data Document { folder: Folder, name: Name, quirk: Quirk }
type Documents = List<Document> where it.size <= 4

// A later document replaces an earlier one at the same path.
fn kit_with(documents: [Document], number: Int) -> survey.Kit {
  var entries = Map<Text, Entry>()
  for folder in Folder.all[1..] {
    path = folder.prefix.trim_suffix("/").replace("N", "{number}")
    entries[path] = Entry { ..samples.file(path), kind: :folder }
  }

  for document in documents {
    file = samples.file("{document.folder.prefix}{document.name.text}".replace("N", "{number}"))
    entries[file.path] = match document.quirk {
      :ordinary => file
      :size => Entry { ..file, size: 0 }
      :mode => Entry { ..file, mode: 0o2644 }
      :user => Entry { ..file, user: 0 }
      :group => Entry { ..file, group: 0 }
      :time => Entry { ..file, modified: FileTime.from_seconds(-1) }
      :nanos => Entry { ..file, modified: FileTime.from_seconds(0, 1) }
      :link => Entry { ..file, kind: :link, target: "{number}/a" }
      :other_link => Entry { ..file, kind: :link, target: "{number}/b" }
      :hard_link => Entry { ..file, hard_links: 2, identity: (1, number) }
    }
  }

  samples.kit(entries.values().sorted_by(entry => entry.path[..]), "{number}")
}

// Makes each group's kits from its own template. The kits' numbers are all even, and alternate
// between the groups, so with four or more they tell nothing.
fn is_told(first: [Document], second: [Document], kit_count: Size) -> Bool {
  kits =
    List.filled_by(kit_count, kit => kit_with(if kit % 2 == 0 { first } else { second }, 2 * kit))
  found_in(kits, 19).any(finding => finding.is_perfect)
}

// This knows nothing of slots or features. It asks only whether a site could see a difference.
test "two templates are told apart just if their listings differ" (
  common: Documents,
  first: Document?,
  second: Document?,
) {
  (a, b) = (with_one_more(common, first), with_one_more(common, second))
  expect is_told(a, b, 4) == (kit_with(a, 0) != kit_with(b, 0))
}

fn with_one_more(documents: [Document], more: Document?) -> List<Document> {
  if more is some(document) { documents + [document] } else { copy documents }
}

test "one document's folder, name or quirk is enough to tell" {
  usual = Document { folder: each(Folder.all), name: each(Name.all), quirk: :ordinary }
  changed = Folder.all.map(folder => Document { ..usual, folder })
    + Name.all.map(name => Document { ..usual, name })
    + Quirk.all.map(quirk => Document { ..usual, quirk })

  for document in changed {
    expect is_told([usual], [document], 4) == (document != usual)
  }
}

// The words that surround a mark. A ragged code has more words in some kits than in others.
type Word = fixed | number | code | uneven_code
type Words = List<Word> where it.size <= 3
type Ragged = neither | start | end
type Mark = own_word | starts_code | ends_code
type Marked = file_name | folder_name | link_target

table Joiner  | text: Str {
  hyphen      | "-"
  en_dash     | "–"
  bar         | "―"
  no_break    | "\u{a0}"
  ideographic | "\u{3000}"
  wide_line   | "＿"
  wide_stop   | "．"
}

data Template {
  before: Words,
  mark: Mark,
  after: Words,
  joiner: Joiner,
  ragged: Ragged,
  marked: Marked,
}

fn Template.entry(self, serial: Size, letter: Str) -> Entry {
  code = ["Qx7", "4mB", "kk2", "Z0a", "b9T", "é3w"][serial]
  marked = match @mark {
    :own_word => Text(letter)
    :starts_code => letter + code
    :ends_code => code + letter
  }

  words = @before.map(word => word.spell(serial, code))
    + [marked]
    + @after.map(word => word.spell(serial, code))

  ragged = "{code}_".repeat(serial % 3)
  start = if @ragged is :start { ragged } else { "" }
  end = if @ragged is :end { ragged } else { "" }
  @marked.entry("{start}{words.join(@joiner.text)} {end}")
}

fn Marked.entry(self, text: Str) -> Entry {
  match self {
    :file_name => samples.file("{text}.pdf")
    :folder_name => samples.file("{text}/label.pdf")
    :link_target => Entry { ..samples.file("label.pdf"), kind: :link, target: "../{text}" }
  }
}

fn Word.spell(self, serial: Size, code: Str) -> Text {
  match self {
    :fixed => "label"
    :number => "{serial * 7}"
    :code => code
    :uneven_code => code.repeat(1 + serial % 2)
  }
}

// Each serial is used once in each group, so nothing but the mark can tell.
test "a mark is noticed whatever codes surround it" (template: Template) {
  (first, second) = each(("P", "A"), ("1", "2"), ("P", "P"))
  kits = List.filled_by(12, kit => {
    samples.kit([template.entry(kit / 2, if kit % 2 == 0 { first } else { second })])
  })

  found = found_in(kits, 19)
  expect found.any(finding => finding.is_perfect) == (first != second)
}

data KitName { before: Words, zeros: u8, width: u8, after: Words, ragged: Ragged }

// The number has `width` more digits, which don't change whether it's odd. Only the ragged end has
// more numbers in some kits than in others, so this one keeps its place from the other end.
fn KitName.spell(self, serial: Size, number: Int) -> Text {
  code = "Q{Char(u8(97 + serial))}"
  words = @before.map(word => word.spell(serial, code))
    + ["0".repeat(@zeros) + "7".repeat(@width) + number.zero_pad(2)]
    + @after.map(word => word.spell(serial, code))

  ragged = "2b".repeat(serial % 3)
  match @ragged {
    :neither => words.join("-")
    :start => ragged + words.join("-")
    :end => "{words.join("-")}x{ragged}"
  }
}

// The numbers take turns between the groups, and the rest of each name is used once in each.
test "odd and even tell, wherever the number is in a kit's name and however long" (name: KitName) {
  (first, second) = each((0, 1), (1, 0), (0, 2), (1, 1))
  kits = List.filled_by(12, kit => {
    samples.kit([], name.spell(kit / 2, kit / 2 * 6 + if kit % 2 == 0 { first } else { second }))
  })

  expect found_in(kits, 19).any(finding => finding.is_perfect and finding.aspect == :name)
    == (first % 2 != second % 2)
}

// Each serial is used once in each group, with the same number, so only a leading zero can tell.
test "how many digits a number has tells, wherever it is in a name or a link's target" (
  name: KitName,
  marked: Marked?,
) {
  more_zeros = each<u8>(1, 0)
  kits = List.filled_by(12, kit => {
    text = KitName { ..name, zeros: if kit % 2 == 0 { more_zeros } else { 0 } }.spell(kit / 2, 1)
    if marked is some(place) { samples.kit([place.entry(text)]) } else { samples.kit([], text) }
  })

  aspect = if marked == :link_target { Aspect.link_target } else { Aspect.name_length }
  expect found_in(kits, 19).any(finding => finding.is_perfect and finding.aspect == aspect)
    == (more_zeros > 0)
}

type Second = u8 where it <= 2

// The kit's own folder, two other folders, a file and a link get these times after `start`.
fn kit_timed(seconds: [Second; 5], start: Int) -> survey.Kit {
  var kit = samples.kit([
    Entry { ..samples.file("docs"), kind: :folder },
    Entry { ..samples.file("images"), kind: :folder },
    samples.file("label"),
    Entry { ..samples.file("readme"), kind: :link, target: "label" },
  ])

  for at, second in seconds {
    kit.entries[at].modified = FileTime.from_seconds(start + Int(second))
  }

  kit
}

// For each pair of entries, whether the first is the older.
fn order_of(seconds: [Second; 5]) -> List<Bool> { seconds.flat_map(a => seconds.map(b => a < b)) }

// The kits are made in turn, so no time tells by itself.
test "any change in the order of a kit's times tells" (usual: [Second; 5]) {
  var changed = usual
  changed[each(0..5)] = each<Second>(0, 1, 2)
  kits = List.filled_by(4, kit => kit_timed(if kit % 2 == 0 { usual } else { changed }, 10 * kit))
  found = found_in(kits, 19)
  if order_of(changed) != order_of(usual) {
    expect found.any(finding => finding.is_perfect and finding.aspect == :time)
  }

  if changed == usual { expect found.is_empty() }
}

type Shape = plain | numbered | nested | link | pipe
type Shapes = List<Shape> where it.size <= 18

fn Shape.entry(self, letter: Char, serial: Size) -> Entry {
  match self {
    :plain => samples.file("{letter}.txt")
    :numbered => samples.file("{letter}-{serial}.pdf")
    :nested => samples.file("docs/{letter}.txt")
    :link => Entry { ..samples.file("{letter}"), kind: :link, target: "x" }
    :pipe => Entry { ..samples.file("{letter}"), kind: :pipe }
  }
}

// Two documents are among up to 18 others. Each serial is used once in each group, with the same
// random times, so nothing but the order of those two can tell.
test "the order of any two documents tells, whatever is written around them" (
  pair: [Shape; 2],
  others: Shapes,
  seed: Int,
) {
  (first_gap, second_gap) = each((-1, 1), (0, 1), (0, -1), (1, 1))
  shapes = others + pair
  kits = List.filled_by(16, kit => {
    serial = kit / 2
    var rng = random.stream(seed, serial)
    var entries = List.filled_by(shapes.size, at => Entry {
      ..shapes[at].entry(Char(u8(97 + at)), serial),
      modified: FileTime.from_seconds(rng.below(1000), 5),
    })

    nanos = 5 + if kit % 2 == 0 { first_gap } else { second_gap }
    entries[others.size + 1].modified =
      FileTime.from_seconds(entries[others.size].modified.seconds, nanos)

    entries.push(Entry { ..samples.file("docs"), kind: :folder })
    if serial == 0 { entries.push(samples.file("extra.doc")) }
    rng.shuffle(edit entries)
    samples.kit(entries)
  })

  found = found_in(kits, 19)
  expect found.any(finding => finding.is_perfect and finding.aspect == :time)
    == (first_gap != second_gap)
}

// Gives the sites their kits in turn. With an even number each, they get as many of both groups.
fn even_sites(count: Size, size: Size) -> List<Site> {
  List.filled_by(count, site => Site {
    name: site.zero_pad(3),
    kits: List.filled_by(size, place => Size(site * size + place)),
  })
}

// `files_of` takes a kit's site and its place there. The even places are in the first group.
fn measure_sites(count: Size, size: Size, files_of: fn(Int, Int) -> List<Entry>) -> List<Feature> {
  kits = List.filled_by(count * size, kit => samples.kit(files_of(kit / size, kit % size)))
  features.measure(kits).features
}

// Lists what's found about the file "a".
fn found_at_sites(count: Size, size: Size, files_of: fn(Int, Int) -> List<Entry>) -> List<Text> {
  measured = measure_sites(count, size, files_of)
  plan = shuffles.Plan { seed: 1, count: 199 }
  find(measured, alternating(count * size), even_sites(count, size), plan)
    .filter(finding => measured[finding.feature].title.contains("\"a\""))
    .map(finding => {
      degree = if finding.is_perfect { "perfect" } else { "partial" }
      way = if finding.is_within_sites() { " within" } else { "" }
      note = if finding.could_be_chance { ", chance" } else { "" }
      "{finding.aspect.name}: {degree}{way}{note}"
    })
}

test "a separation within sites is reported, however small they are" {
  for (size, note) in [(Size(2), ", chance"), (12, "")] {
    found = found_at_sites(4, size, (site, place) => [sized(site / 2 + (site + place) % 2)])
    expect found == ["size: perfect within{note}"]
  }
}

// No value occurs in both groups at any site, but that counts only at a site where values repeat.
test "each site is taken as the whole trial" {
  expect found_at_sites(2, 8, (site, place) => [sized((site + place) % 4)])
    .any(found => found.starts_with("size: perfect within"))
  expect found_at_sites(2, 8, (site, place) => [sized((site + place) % 8)]).is_empty()
}

test "among the perfect and among the partial, the whole trial's findings come first" {
  expect found_at_sites(4, 40, (site, place) => [
    Entry {
      ..sized(if place < 4 { 0 } else { (site + place) % 2 }),
      mode: if place < 24 { 0 } else { place % 2 },
      user: (site + place) % 2,
      group: place % 4,
    },
  ])
    == [
      "owner: perfect",
      "owner: perfect within",
      "mode: partial",
      "size: partial within",
      "mode: partial within",
    ]
}

// What the size of the file "a" does at a site.
type Sizes = uniform | noisy | missing | telling

fn Sizes.files(self, site: Int, place: Int) -> List<Entry> {
  is_marked = (site + place) % 2 == 0
  match self {
    :uniform => [sized(5)]
    :noisy => [sized(place)]
    :missing => if is_marked { [] } else { [sized(place)] }
    :telling => [sized(if is_marked { 5 } else { 6 })]
  }
}

// The first finding that's listed is the one about the file's presence.
test "within sites, a missing file gets the blame just if the sizes don't tell without it" {
  (others, expected) = each(
    ([Sizes.uniform, :uniform], "contents: perfect within"),
    ([Sizes.noisy, :noisy], "contents: partial within"),
    ([Sizes.telling, :telling], "size: perfect within"),
    ([Sizes.telling, :noisy], "size: partial within"),
  )

  found = found_at_sites(6, 20, (site, place) => {
    if site < 2 {
      Sizes.missing.files(site, place)
    } else {
      others[site / 2 - 1].files(site, place)
    }
  })

  expect found.sorted() == [Text("contents: perfect within"), expected].sorted()
}

// Five files with random sizes and times, in each site's own language. If `is_marked` is given, the
// label is larger in the marked kits than in any other.
fn noisy_files(edit rng: random.Rng, site: Int, is_marked: Bool?) -> List<Entry> {
  ["label", "b", "c", "d", "e"].map(path => {
    size = match is_marked {
      some(marked) if path == "label" => rng.below(500) + if marked { 500 } else { 0 }
      else => rng.below(1000)
    }

    Entry { ..samples.file_at(path, rng.below(1000)), size: 5000 * site + size }
  })
}

test "a leak at five of ten sites of 12 kits is caught, and so is one at one of 30 sites of 40" {
  set_time_limit(120s)
  (count, size, leaking) = each((10, 12, 5), (30, 40, 1))
  seed = each(0..8)
  var rng = random.new(seed)
  measured = measure_sites(count, size, (site, place) => {
    noisy_files(edit rng, site, if site < leaking { place % 2 == 0 } else { none })
  })

  plan = shuffles.Plan { seed, count: if seed == 0 { 19 } else { 99 } }
  expect find(measured, alternating(count * size), even_sites(count, size), plan).any(finding => {
    measured[finding.feature].title == "size of \"label\""
      and finding.is_within_sites()
      and finding.aspect == :size
      and not finding.could_be_chance
  })
}

// About 20 of these 400 trials should raise an alarm, give or take 4. If each way had an allowance
// of its own, up to three times as many would.
test "noise at several sites seldom passes for a leak, in all three ways together" {
  set_time_limit(120s)
  var rng = random.new(7), alarms = 0
  for trial in 0..400 {
    measured = measure_sites(4, 10, (_, _) => noisy_files(edit rng, 0, none)[..2])
    plan = shuffles.Plan { seed: trial, count: 39 }
    found = find(measured, alternating(40), even_sites(4, 10), plan)
    if found.any(finding => not finding.could_be_chance) { alarms += 1 }
  }

  expect 8 <= alarms <= 29
}

// Two sites swap the templates between their groups, and a third has documents of its own. This too
// asks only whether a site could see a difference.
test "two templates at a site are told apart just if their listings differ" (
  common: Documents,
  first: Document?,
  second: Document?,
  elsewhere: Documents,
) {
  (a, b) = (with_one_more(common, first), with_one_more(common, second))
  kits = List.filled_by(12, kit => {
    kit_with(if kit >= 8 { elsewhere } else if (kit / 4 + kit) % 2 == 0 { a } else { b }, 2 * kit)
  })

  plan = shuffles.Plan { seed: 1, count: 19 }
  found = find(features.measure(kits).features, alternating(12), even_sites(3, 4), plan)
  expect found.any(finding => finding.is_perfect) == (kit_with(a, 0) != kit_with(b, 0))
}

// At some sites, one of the few kits of its group that have the file holds the largest size. So the
// strongest split there is a range of sizes, though it's the file's absence that tells.
test "a file that most of a group lacks isn't blamed on its size either" {
  found = found_at_sites(8, 20, (site, place) => {
    if (site + place) % 2 == 0 and place >= 4 { [] } else { [sized((place + site / 2 * 19) % 20)] }
  })

  expect found.filter(finding => finding.contains("within"))
    == List.filled(2, Text("contents: partial within"))
}

// In a path, D stands for the document's own word, C for the kit's code and N for its number.
table Naming | path: Str {
  code_last  | "D-C.txt"
  code_first | "C_D.txt"
  number     | "N-D.txt"
  in_folder  | "docs/D (C).txt"
  folder     | "C/D.txt"
  ending     | "D.C"
}

type Leak = nothing | size | mode | time | presence

// Which of six pairs of kits have a document.
type Holders = [Bool; 6]
type Others = List<Holders> where it.size <= 4
data Papers { naming: Naming, is_numbered: Bool, before: Others, after: Others }

// The two kits of a pair are in different groups, and differ only in their names and the leak.
fn Papers.kit(self, kit: Int, leak: Leak) -> survey.Kit {
  (pair, mark) = (kit / 2, kit % 2)
  var entries = List<Entry>()
  for at, holders in @before + [[true; 6]] + @after {
    path = @naming.path
      .replace("D", if @is_numbered { "{at}" } else { "{Char(u8(97 + at))}" })
      .replace("C", "x{Char(u8(97 + kit))}")
      .replace("N", "{100 + 2 * kit}")

    usual = Entry { ..samples.file_at(path, 100 * pair), size: 100 * pair, mode: 100 * pair }
    if at != @before.size {
      if holders[pair] { entries.push(usual) }
      continue
    }

    match leak {
      :nothing => entries.push(usual)
      :size => entries.push(Entry { ..usual, size: 250 + 10 * mark + pair })
      :mode => entries.push(Entry { ..usual, mode: 250 + 10 * mark + pair })
      :time => entries.push(Entry { ..usual, modified: FileTime.from_seconds(250 + mark) })
      :presence => if mark == 0 { entries.push(usual) }
    }
  }

  samples.kit(entries)
}

// This knows how the names were made, and nothing of how they're matched.
test "a leak in one document is found, whichever others each kit has" (papers: Papers) {
  (leak, aspect) = each<(Leak, Aspect?)>(
    (:nothing, none),
    (:size, :size),
    (:mode, :mode),
    (:time, :time),
    (:presence, :contents),
  )

  found = found_in(List.filled_by(12, kit => papers.kit(kit, leak)), 19)
  if aspect is none {
    expect not found.any(finding => finding.is_perfect)
  } else {
    expect found.any(finding => finding.is_perfect and finding.aspect == aspect)
  }
}

// How another site's label compares with the usual one, of 10 bytes, and the relabeled one, of 11.
type OwnLabel = shorter | usual | as_relabeled | longer | missing
type GroupSize = u8 where it <= 60
data OtherSite { firsts: GroupSize, seconds: GroupSize, label: OwnLabel, is_foreign: Bool }
type OtherSites = List<OtherSite> where it.size <= 3

// Its kits all have the same documents.
fn OtherSite.files(self) -> List<Entry> {
  manual = Entry { ..samples.file_at("manual-fr", 5), size: 7, mode: 0o600 }
  labels: List<Entry> = match @label {
    :shorter => [sized(9)]
    :usual => [sized(10)]
    :as_relabeled => [sized(11)]
    :longer => [sized(12)]
    :missing => []
  }

  labels + [if @is_foreign { manual } else { samples.file("manual-en") }]
}

// The first group is spread evenly from the middle, so the kits' numbers don't tell within the
// site.
fn OtherSite.groups(self) -> List<Group> {
  size = Int(@firsts) + @seconds
  List.filled_by(size, at => {
    (before, after) = ((at * @firsts + size / 2) / size, ((at + 1) * @firsts + size / 2) / size)
    if after > before { Group.first } else { Group.second }
  })
}

// At 15 of 25 sites of four kits, one kit of the first group was relabeled. No one site shows that.
test "what differs only from site to site neither hides a leak nor passes for one" (
  others: OtherSites,
) {
  set_time_limit(120s)
  gap = each(1, 0)
  var sites = even_sites(25, 4), groups = copy alternating(100).groups
  var files = List<List<Entry>>()
  for kit in 0..100 {
    is_marked = kit % 4 == 0 and kit < 60
    files.push([sized(if is_marked { 10 + gap } else { 10 }), samples.file("manual-en")])
  }

  for other in others {
    own = other.groups()
    kits = List.filled_by(own.size, at => Size(groups.size + at))
    sites.push(Site { name: "other {sites.size}", kits })
    groups.extend(own)
    files.grow_by(own.size, other.files())
  }

  kits = List.filled_by(files.size, kit => samples.kit(files[kit], "{1000 + 2 * kit}"))
  measured = features.measure(kits).features
  found = find(measured, Allocation(groups), sites, shuffles.Plan { seed: 1, count: 199 })
  expect found.all(finding => finding.aspect == :size and not finding.could_be_chance)
  expect found.any(finding => measured[finding.feature].title == `size of "a"`) == (gap > 0)
  expect found.is_empty() == (gap == 0)
}

// At 15 sites, one kit of the first group lacks the file, and so do all 40 of the second group's at
// another site. The sizes differ, but only among kits of both groups alike.
test "a pooled finding blames a missing file, if the sizes don't tell without it" {
  groups = alternating(120).groups + List.filled(40, Group.second)
  large = Site { name: "large", kits: List.filled_by(40, at => Size(120 + at)) }
  measured = measure_sites(20, 8, (site, place) => {
    if site >= 15 or place == 0 { [] } else { [sized((place + site) % 8)] }
  })

  plan = shuffles.Plan { seed: 1, count: 199 }
  found = find(measured, Allocation(groups), even_sites(15, 8) + [large], plan)
  expect found.first_where(finding => measured[finding.feature].title == `size of "a"`)
      is some(size)
    and size.way() is :pooled
    and size.aspect == :contents
}

// About 20 of these 400 trials should raise an alarm, give or take 4.
test "noise beside a lopsided site seldom passes for a leak" {
  set_time_limit(120s)
  var rng = random.new(7), alarms = 0
  groups = alternating(36).groups + List.filled(12, Group.second)
  sites = even_sites(8, 4) + [Site { name: "large", kits: List.filled_by(16, at => Size(32 + at)) }]
  for trial in 0..400 {
    measured = measure_sites(3, 16, (third, _) => noisy_files(edit rng, third / 2, none)[..2])
    found = find(measured, Allocation(groups), sites, shuffles.Plan { seed: trial, count: 39 })
    if found.any(finding => not finding.could_be_chance) { alarms += 1 }
  }

  expect 8 <= alarms <= 29
}
