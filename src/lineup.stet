// Decides which entry of one kit is compared with which of another. It never sees the assignments,
// which is what makes it fair to test the results against shuffled ones.
import ./names
import ./survey { Entry, Kit }

pub data Member { kit: Size, entry: Size }

// Entries that play the same part, such as the label, with at most one from each kit. They're in
// the order of the kits.
pub data Slot { title: Text, members: List<Member> }

// The ways to match entries, from the strictest to the loosest.
type Match = same_path | same_pattern | same_extension

// Puts every entry in at least one slot. An entry that finds no counterpart in some kit is tried
// again by the next way of matching, so it may be in several.
pub fn slots(kits: [Kit]) -> List<Slot> {
  var unmatched = List<Member>()
  for kit, contents in kits {
    for entry in 0..contents.entries.size { unmatched.push(Member { kit, entry }) }
  }

  var found = List<Slot>(), seen = Set<List<Member>>()
  for way in Match.all {
    var matched = Set<Member>()
    for slot in line_up(kits, unmatched, way) {
      is_complete = slot.members.size == kits.size
      if is_complete { matched.extend(slot.members) }

      is_worth_keeping = slot.members.size > 1 or is_complete or way is :same_extension
      if is_worth_keeping and not seen.has(slot.members) {
        seen.add(slot.members)
        found.push(slot)
      }
    }

    unmatched.retain(member => not matched.has(member))
  }

  found
}

// If a kit has several entries with one key, its first is matched with the others' first, and so
// on.
fn line_up(kits: [Kit], members: [Member], way: Match) -> List<Slot> {
  var counts = Map<(Size, Text), Int>(), by_key = Map<(Text, Int), List<Member>>()
  for member in members {
    key = key_of(kits[member.kit].entries[member.entry], way)
    edit count = counts.get_or_insert((member.kit, key), 0)
    count += 1
    by_key.get_or_insert((key, count), []).push(member)
  }

  by_key.map(((key, ordinal), matching) => Slot {
    title: title_of(key, ordinal, way),
    members: matching,
  })
}

fn key_of(entry: Entry, way: Match) -> Text {
  match way {
    :same_path => entry.path
    :same_pattern => names.pattern(entry.path)
    :same_extension => names.pattern(names.extension(entry.name))
  }
}

fn title_of(key: Str, ordinal: Int, way: Match) -> Text {
  title = match way {
    :same_path if key.is_empty() => "the kit's folder"
    :same_path | :same_pattern => "\"{key}\""
    :same_extension => "\"*{key}\""
  }

  if ordinal == 1 { title } else { "{title} (match {ordinal})" }
}
