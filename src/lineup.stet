// Decides which entry of one kit is compared with which of another. It never sees the assignments,
// which is what makes it fair to test the results against shuffled ones.
import ./names
import ./survey { Entry, Kit }

pub data Member { kit: Size, entry: Size }

// Entries that play the same part, such as the label, with at most one from each kit. They're in
// the order of the kits.
pub data Slot { title: Text, members: List<Member>, basis: Basis }

pub type Basis =
  | only_one  // No kit has another entry that matches in the same way.
  | in_order  // Some kit has several, so they were paired off in name order, perhaps wrongly.
  | by_word   // The paths differ in just one word, and no other way made this match.

// The ways to match entries, from the strictest to the loosest.
type Match = same_path | same_pattern | same_extension

// Puts every entry in at least one slot. An entry that finds no counterpart in some kit is tried
// again by the next way of matching, so it may be in several. The slots by word come last.
pub fn slots(kits: [Kit]) -> List<Slot> {
  var all = List<Member>()
  for kit, contents in kits {
    for entry in 0..contents.entries.size { all.push(Member { kit, entry }) }
  }

  var found = List<Slot>(), seen = Set<List<Member>>()
  var unmatched = copy all, settled = Set<Member>()
  for way in Match.all {
    var matched = Set<Member>()
    for slot in line_up(kits, unmatched, way) {
      is_complete = slot.members.size == kits.size
      if is_complete { matched.extend(slot.members) }
      if is_complete and slot.basis is :only_one { settled.extend(slot.members) }

      is_worth_keeping = slot.members.size > 1 or is_complete or way is :same_extension
      if is_worth_keeping and not seen.has(slot.members) {
        seen.add(slot.members)
        found.push(slot)
      }
    }

    unmatched.retain(member => not matched.has(member))
  }

  // If every kit has just one label, then label-*-v1 and label-*-v01 aren't two documents.
  if settled.size == all.size { return found }
  titles = Set.of(found.map(slot => slot.title))
  for slot in line_up_by_word(kits, all) {
    if seen.has(slot.members) or slot.members.all(member => settled.has(member)) { continue }
    seen.add(slot.members)
    title = if titles.has(slot.title) { "{slot.title} (one word)" } else { slot.title }
    found.push(Slot { ..slot, title })
  }

  found
}

// If a kit has several entries with one key, its first is matched with the others' first, and so
// on.
fn line_up(kits: [Kit], members: [Member], way: Match) -> List<Slot> {
  var counts = Map<(Size, Text), Int>(), by_key = Map<(Text, Int), List<Member>>()
  for member in members {
    key = key_of(kits[member.kit].entries[member.entry], way)
    edit count = counts.get_or_insert((member.kit, key), 0)
    count += 1
    by_key.get_or_insert((key, count), []).push(member)
  }

  by_key.map(((key, ordinal), matching) => Slot {
    title: title_of(key, ordinal, way),
    members: matching,
    basis: if by_key.has((key, 2)) { :in_order } else { :only_one },
  })
}

// A path with one word left out. Folders are kept apart, so that one can't spoil a match of files.
data Template { before: Str, after: Str, is_folder: Bool }

// Matches the entries that fit a template, unless some kit has two that do.
fn line_up_by_word(kits: [Kit], members: [Member]) -> List<Slot> {
  var by_template = Map<Template, List<Member>>()
  for member in members {
    Entry { path, kind, .. } = kits[member.kit].entries[member.entry]
    for (start, end) in names.word_spans(path) {
      template = Template { before: path[..start], after: path[end..], is_folder: kind is :folder }
      by_template.get_or_insert(template, []).push(member)
    }
  }

  by_template.retain((_, fitting) => {
    fitting.size > 1 and fitting.chunks_by(member => member.kit).size == fitting.size
  })

  by_template.map((template, fitting) => Slot {
    title: "\"{template.before}*{template.after}\"",
    members: fitting,
    basis: :by_word,
  })
}

fn key_of(entry: Entry, way: Match) -> Text {
  match way {
    :same_path => entry.path
    :same_pattern => names.pattern(entry.path)
    :same_extension => names.pattern(names.extension(entry.name))
  }
}

fn title_of(key: Str, ordinal: Int, way: Match) -> Text {
  title = match way {
    :same_path if key.is_empty() => "the kit's folder"
    :same_path | :same_pattern => "\"{key}\""
    :same_extension => "\"*{key}\""
  }

  if ordinal == 1 { title } else { "{title} (match {ordinal})" }
}
