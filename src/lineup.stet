// Decides which entry of one kit is compared with which of another. It never sees the assignments,
// which is what makes it fair to test the results against shuffled ones.
import ./names
import ./survey { Entry, Kit }

pub data Member { kit: Size, entry: Size }

// Entries that play the same part, such as the label, with at most one from each kit. They're in
// the order of the kits.
pub data Slot { title: Text, members: List<Member>, basis: Basis }

pub type Basis =
  | only_one  // No kit has another entry that matches in the same way.
  | in_order  // Some kit has several, so they were paired off in name order, perhaps wrongly.
  | by_word   // The paths differ in just one word, and no other way made this match.

// Puts every entry in at least one slot, and perhaps in several. The slots by word come last.
pub fn slots(kits: [Kit]) -> List<Slot> {
  var found = slots_by_key(kits)
  found.append(slots_by_word(kits, found))
  found
}

fn members_of(kits: [Kit]) -> List<Member> {
  var all = List<Member>()
  for kit, contents in kits {
    for entry in 0..contents.entries.size { all.push(Member { kit, entry }) }
  }

  all
}

// The keys that entries are matched by, from the strictest to the loosest.
type Match = same_path | same_pattern | same_extension

// An entry that finds no counterpart in some kit is tried again by the next way of matching.
fn slots_by_key(kits: [Kit]) -> List<Slot> {
  var found = List<Slot>(), seen = Set<List<Member>>(), unmatched = members_of(kits)
  for way in Match.all {
    var matched = Set<Member>()
    for slot in line_up(kits, unmatched, way) {
      is_complete = slot.members.size == kits.size
      if is_complete { matched.extend(slot.members) }

      is_worth_keeping = slot.members.size > 1 or is_complete or way is :same_extension
      if is_worth_keeping and not seen.has(slot.members) {
        seen.add(slot.members)
        found.push(slot)
      }
    }

    unmatched.retain(member => not matched.has(member))
  }

  found
}

// If a kit has several entries with one key, its first is matched with the others' first, and so
// on.
fn line_up(kits: [Kit], members: [Member], way: Match) -> List<Slot> {
  var counts = Map<(Size, Text), Int>(), by_key = Map<(Text, Int), List<Member>>()
  for member in members {
    key = key_of(kits[member.kit].entries[member.entry], way)
    edit count = counts.get_or_insert((member.kit, key), 0)
    count += 1
    by_key.get_or_insert((key, count), []).push(member)
  }

  by_key.map(((key, ordinal), matching) => Slot {
    title: title_of(key, ordinal, way),
    members: matching,
    basis: if by_key.has((key, 2)) { :in_order } else { :only_one },
  })
}

// Returns the matches by word that add something to the earlier slots. One that has only surely
// matched entries doesn't: if every kit has just one label, then label-*-v1 and label-*-v01 aren't
// two documents.
fn slots_by_word(kits: [Kit], earlier: [Slot]) -> List<Slot> {
  sure = surely_matched(earlier, kits.size)

  // Templates are slow to make for long paths, so they're skipped if none could be kept.
  if sure.size == kits.sum(kit => kit.entries.size) { return [] }

  titles = Set.of(earlier.map(slot => slot.title))
  var found = List<Slot>(), seen = Set.of(earlier.map(slot => slot.members))
  for template, members in entries_by_template(kits) {
    if seen.has(members) or members.all(member => sure.has(member)) { continue }
    seen.add(members)
    found.push(Slot { title: template.title(taken: titles), members, basis: :by_word })
  }

  found
}

// A match is sure if it took no guess and covers every kit.
fn surely_matched(slots: [Slot], kit_count: Size) -> Set<Member> {
  var sure = Set<Member>()
  for slot in slots {
    if slot.basis is :only_one and slot.members.size == kit_count { sure.extend(slot.members) }
  }

  sure
}

// A path with one word left out. Folders are kept apart, so that one can't spoil a match of files.
data Template { before: Str, after: Str, is_folder: Bool }

// "*.pdf" may already be the title of a match by extension.
fn Template.title(self, taken: Set<Text>) -> Text {
  title = "\"{@before}*{@after}\""
  if taken.has(title) { "{title} (one word)" } else { title }
}

// Returns each template that several kits have an entry for, unless some kit has two.
fn entries_by_template(kits: [Kit]) -> Map<Template, List<Member>> {
  var by_template = Map<Template, List<Member>>()
  for member in members_of(kits) {
    Entry { path, kind, .. } = kits[member.kit].entries[member.entry]
    for (start, end) in names.word_spans(path) {
      template = Template { before: path[..start], after: path[end..], is_folder: kind is :folder }
      by_template.get_or_insert(template, []).push(member)
    }
  }

  by_template.retain((_, fitting) => {
    fitting.size > 1 and fitting.chunks_by(member => member.kit).size == fitting.size
  })

  by_template
}

fn key_of(entry: Entry, way: Match) -> Text {
  match way {
    :same_path => entry.path
    :same_pattern => names.pattern(entry.path)
    :same_extension => names.pattern(names.extension(entry.name))
  }
}

fn title_of(key: Str, ordinal: Int, way: Match) -> Text {
  title = match way {
    :same_path if key.is_empty() => "the kit's folder"
    :same_path | :same_pattern => "\"{key}\""
    :same_extension => "\"*{key}\""
  }

  if ordinal == 1 { title } else { "{title} (match {ordinal})" }
}
