// Measures everything that could differ between the kits. Like the lineup, it never sees the
// assignments.
import system { FileTime }
import ./aspects { Aspect }
import ./lineup { Member, Slot }
import ./names
import ./splits { Column }
import ./survey { Entry, Kit }
import ./values { Order, Value }

// `values` has the value of each of the column's levels.
pub data Feature { aspect: Aspect, title: Text, values: List<Value>, column: Column }

// The times of every two documents are compared only if the kits have at most this many in common.
pub const max_paired_documents = 20

pub type Paired = every_pair | some_pairs | no_pairs

pub data Measured {
  features: List<Feature>,  // those that vary, since the others can't tell anything
  paired: Paired,
}

pub fn measure(kits: [Kit]) -> Measured uses nothing {
  var found = Features { kit_count: kits.size }
  timelines =
    kits.map(kit => Timeline { files: file_times(kit.entries), folders: folder_times(kit.entries) })

  var common = List<Document>()
  for slot in lineup.slots(kits) {
    entries = slot.members.map(member => Subject {
      kit: member.kit,
      item: kits[member.kit].entries[member.entry],
    })

    found.measure_basics(slot.title, entries)
    found.measure_times(slot.title, entries, timelines)
    found.measure_links(slot.title, entries, kits)
    if entries.size == kits.size and entries.all(entry => entry.item.kind is not :folder) {
      common.push(Document { slot, times: entries.map(entry => entry.item.modified) })
    }
  }

  paired = found.measure_pairs(common)
  found.measure_kit_numbers(kits)
  found.measure_whole_kits(kits)
  Measured { features: found.list, paired }
}

data Features { kit_count: Size, list: List<Feature> = [] }

// Something to measure, and the kit that it comes from.
data Subject<T> { kit: Size, item: T }

fn Features.measure_basics(edit self, title: Str, entries: [Subject<Entry>]) {
  if entries.size < @kit_count {
    holders = entries.map(entry => entry.kit)
    @push(:contents, "presence of {title}", [:word("present")], [holders])
  }

  @add(:contents, "kind of {title}", entries, entry => :word(entry.kind.name))
  @add_texts(:name, :name_length, "name of {title}", entries, entry => entry.name)

  // The lineup can match files that are in different folders, such as v1 and v2.
  @add_texts(:name, :name_length, "folder path of {title}", entries, entry => {
    names.folder(entry.path)
  })

  @add(:size, "size of {title}", entries, entry => {
    if entry.kind is :file { :amount(entry.size) } else { none }
  })

  // A link's mode is always the same, and only repeats its kind.
  @add(:mode, "mode of {title}", entries, entry => {
    if entry.kind is :link { none } else { :mode(entry.mode) }
  })

  @add(:owner, "user of {title}", entries, entry => :amount(entry.user))
  @add(:owner, "group of {title}", entries, entry => :amount(entry.group))
}

// One kit's times, from the oldest. The folders' are kept apart, so that they can't blur the order
// of the files.
data Timeline { files: List<FileTime>, folders: List<FileTime> }

fn Features.measure_times(edit self, title: Str, entries: [Subject<Entry>], timelines: [Timeline]) {
  @add(:time, "time of {title}", entries, entry => :time(entry.modified))

  // A file that came out of an archive has often lost the fraction of its second.
  @add(:time, "precision of the time of {title}", entries, entry => {
    :word(if entry.modified.subsecond_nanos == 0 { "whole seconds" } else { "finer" })
  })

  older = entries.map(entry => {
    timeline = timelines[entry.kit]
    files = timeline.files.partition_point(time => time < entry.item.modified)
    folders = timeline.folders.partition_point(time => time < entry.item.modified)
    Subject { kit: entry.kit, item: (files, folders) }
  })

  @add(:time, "number of the kit's files older than {title}", older, ((files, _)) => :amount(files))
  @add(:time, "number of the kit's folders older than {title}", older, ((_, folders)) => {
    :amount(folders)
  })
}

// A document that all the kits have, with its time in each of them.
data Document { slot: Slot, times: List<FileTime> }

// A document's place in the order of times can't show this if others fall at random around the two.
// A file that's matched by word may be in another slot too. So the documents are listed both
// without those matches and with them, and each list has its own pairs and its own limit.
fn Features.measure_pairs(edit self, documents: [Document]) -> Paired {
  without_words = pairs_among(without_matches_by_word(documents))
  with_words = pairs_among(with_matches_by_word(documents))
  pairs = Set.of((without_words else []) + (with_words else []))

  kits = List.filled_by(@kit_count, kit => Subject { kit, item: kit })
  for (a, b) in pairs.keys().sorted() {
    (one, other) = (documents[a], documents[b])
    @add(:time, "time of {one.slot.title} compared with {other.slot.title}", kits, kit => {
      :order(Order.of(one.times[kit], other.times[kit]))
    })
  }

  match (without_words, with_words) {
    (some(_), some(_)) => :every_pair
    (none, none) => :no_pairs
    else => :some_pairs
  }
}

// Returns the positions of the documents that weren't matched by word.
fn without_matches_by_word(documents: [Document]) -> List<Int> {
  List.filled_by(documents.size, at => at).filter(at => documents[at].slot.basis is not :by_word)
}

// Returns the positions of those that were, and of the others that share no file with them.
fn with_matches_by_word(documents: [Document]) -> List<Int> {
  var by_word = Set<Member>()
  for document in documents {
    if document.slot.basis is :by_word { by_word.extend(document.slot.members) }
  }

  List.filled_by(documents.size, at => at).filter(at => {
    slot = documents[at].slot
    slot.basis is :by_word or not slot.members.any(member => by_word.has(member))
  })
}

// Returns every two of these positions, or none if there are too many documents to compare.
fn pairs_among(positions: [Int]) -> List<(Int, Int)>? {
  if positions.size > max_paired_documents { return none }
  positions.flat_map(a => positions.filter(b => a < b).map(b => (a, b)))
}

// Returns the times of all but the folders, from the oldest.
fn file_times(entries: [Entry]) -> List<FileTime> {
  entries.filter(entry => entry.kind is not :folder).map(entry => entry.modified).sorted()
}

fn folder_times(entries: [Entry]) -> List<FileTime> {
  entries.filter(entry => entry.kind is :folder).map(entry => entry.modified).sorted()
}

fn Features.measure_links(edit self, title: Str, entries: [Subject<Entry>], kits: [Kit]) {
  @add_texts(:link_target, :link_target, "target of {title}", entries, entry => entry.target)

  // A folder's count of links only repeats how many folders it holds.
  files = entries.filter(entry => entry.item.kind is not :folder)
  @add(:hard_link, "number of hard links to {title}", files, file => :amount(file.hard_links))

  // A shared file is named after the first kit that has it, since inodes change with each copy.
  var first_holders = Map<(Int, Int), Size>()
  for file in files {
    if file.item.hard_links > 1 {
      _ = first_holders.get_or_insert(file.item.identity, file.kit)
    }
  }

  @add(:hard_link, "first kit that shares {title}", files, file => {
    :text(kits[try first_holders.get(file.identity)].entries[0].name)
  })
}

// No range of kit numbers picks out a group that was given every second one.
fn Features.measure_kit_numbers(edit self, kits: [Kit]) {
  numbers = List.filled_by(kits.size, kit => Subject {
    kit,
    item: names.numbers(kits[kit].entries[0].name),
  })

  for place in places_in(numbers) {
    title = place.title("number", "the name of the kit's folder")
    @add(:name, "parity of {title}", numbers, all => parity(try place.pick(all)))
  }
}

fn parity(digits: Str) -> Value {
  :word(if digits.bytes.last() is some('1' | '3' | '5' | '7' | '9') { "odd" } else { "even" })
}

// These catch a difference among files that the lineup matched badly.
fn Features.measure_whole_kits(edit self, kits: [Kit]) {
  contents = List.filled_by(kits.size, kit => Subject { kit, item: copy kits[kit].entries[1..] })
  @add(:contents, "number of entries", contents, entries => :amount(entries.size))
  @add(:name_length, "total length of the names", contents, entries => {
    :amount(entries.sum(entry => entry.name.char_count()))
  })

  @add(:name_length, "length of the longest name", contents, entries => {
    :amount(try entries.map(entry => entry.name.char_count()).max())
  })

  @add(:size, "total size", contents, entries => :amount(sizes(entries).sum()))
  @add(:size, "size of the largest file", contents, entries => :amount(try sizes(entries).max()))
  @add(:size, "size of the smallest file", contents, entries => :amount(try sizes(entries).min()))
  @add(
    :time,
    "time of the oldest file",
    contents,
    entries => :time(try file_times(entries).first()),
  )
  @add(:time, "time of the newest file", contents, entries => :time(try file_times(entries).last()))
  @add(:time, "time from the oldest file to the newest", contents, entries => {
    times = file_times(entries)
    :span(values.nanos_of(try times.last()) - values.nanos_of(try times.first()))
  })
}

fn sizes(entries: [Entry]) -> List<i128> {
  entries.filter(entry => entry.kind is :file).map(entry => i128(entry.size))
}

// Measures a text as a whole, and by its parts, because one that includes the kit's number is
// different in every kit.
fn Features.add_texts(
  edit self,
  aspect: Aspect,
  length_aspect: Aspect,
  title: Str,
  entries: [Subject<Entry>],
  text_of: fn(Entry) -> Text?,
) {
  texts = entries.map(entry => Subject { kit: entry.kit, item: text_of(entry.item) })
  @add(aspect, title, texts, text => :text(try text))
  @add(length_aspect, "length of the {title}", texts, text => :amount((try text).char_count()))
  patterns =
    texts.map(text => Subject { kit: text.kit, item: text.item.map(whole => names.pattern(whole)) })

  @add(aspect, "pattern of the {title}", patterns, pattern => :text(try pattern))

  @add_numbers(aspect, length_aspect, title, texts)
  if patterns.any(pattern => pattern.item != patterns[0].item) { @add_words(aspect, title, texts) }
}

fn Features.add_numbers(
  edit self,
  aspect: Aspect,
  length_aspect: Aspect,
  title: Str,
  texts: [Subject<Text?>],
) {
  numbers = texts.map(text => Subject { kit: text.kit, item: names.numbers(text.item else "") })
  for place in places_in(numbers) {
    number = place.title("number", "the {title}")
    if not place.is_from_end {
      @add(
        aspect,
        number,
        numbers,
        all => :digits(names.without_leading_zeros(try place.pick(all))),
      )
    }

    // Only this tells v01 from v1, if other numbers blur the length of the whole name. Where the
    // counts are all alike, it would just repeat which kits have the number.
    counts =
      numbers.filter_map(each => Subject { kit: each.kit, item: (try place.pick(each.item)).size })
    @add(length_aspect, "count of digits in {number}", counts, count => :amount(count))
  }
}

// A code with letters in it, such as a hash, makes every pattern different. That would hide a mark
// that comes after it, as in label-QXK-P.pdf.
fn Features.add_words(edit self, aspect: Aspect, title: Str, texts: [Subject<Text?>]) {
  words = texts.map(text => Subject { kit: text.kit, item: names.words(text.item else "") })
  for place in places_in(words) {
    word = place.title("word", "the {title}")
    @add(aspect, word, words, all => :text(try place.pick(all)))

    // A mark at the start of a word shows in its order, but one at its end has to be measured.
    @add(aspect, "last character of {word}", words, all => {
      :text("{try (try place.pick(all)).char_list().last()}")
    })
  }
}

// Where a number or a word is among those of its text, counting from 0.
data Place { at: Int, is_from_end: Bool }

// Returns each place from the start. If some texts have more parts than others, each is followed by
// the same place from the end.
fn places_in(parts: [Subject<List<Text>>]) -> List<Place> {
  is_ragged = parts.any(each => each.item.size != parts[0].item.size)
  var places = List<Place>()
  for at in 0..(parts.map(each => each.item.size).max() else 0) {
    places.push(Place { at, is_from_end: false })
    if is_ragged { places.push(Place { at, is_from_end: true }) }
  }

  places
}

fn Place.pick(self, parts: [Text]) -> read Text? {
  parts.get(if @is_from_end { parts.size - 1 - @at } else { @at })
}

fn Place.title(self, noun: Str, whole: Str) -> Text {
  "{noun} {@at + 1} {if @is_from_end { "from the end of" } else { "in" }} {whole}"
}

// If all the subjects have the same value, it tells no more than their presence does.
fn Features.add<T>(
  edit self,
  aspect: Aspect,
  title: Str,
  subjects: [Subject<T>],
  value_of: fn(T) -> Value?,
) {
  var holders = Map<Value, List<Size>>()
  for subject in subjects {
    if value_of(subject.item) is some(value) { holders.get_or_insert(value, []).push(subject.kit) }
  }

  if holders.all((_, kits) => kits.size == subjects.size) { return }
  sorted = holders.entry_list().sorted_by(entry => entry.key.sort_key())
  @push(aspect, title, sorted.map(entry => entry.key), sorted.map(entry => entry.value))
}

fn Features.push(
  edit self,
  aspect: Aspect,
  title: Str,
  take values: List<Value>,
  holders: [List<Size>],
) {
  @list.push(Feature { aspect, title, values, column: Column(holders, @kit_count) })
}
