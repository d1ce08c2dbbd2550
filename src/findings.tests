import random
import ./assignments { Group }
import ./samples
import ./survey { Entry }

// The even kits are in the first group.
fn alternating(count: Size) -> Allocation {
  Allocation(List.filled_by(count, kit => if kit % 2 == 0 { Group.first } else { Group.second }))
}

// Gives each kit one file, and lists what's found about that file.
fn found_with(count: Size, file_of: fn(Int) -> Entry) -> List<Text> {
  measured = features.measure(List.filled_by(count, kit => samples.kit([file_of(kit)])))
  find(measured, alternating(count), shuffles.Plan { seed: 1, count: 199 })
    .filter(finding => measured[finding.feature].title.contains("\"a\""))
    .map(finding => {
      degree = if finding.is_perfect { "perfect" } else { "partial" }
      note = if finding.could_be_chance { ", chance" } else { "" }
      "{finding.aspect.name}: {degree}{note}"
    })
}

fn sized(size: Int) -> Entry { Entry { ..samples.file("a"), size } }

test "a perfect separation is reported, with a note if there are few kits" {
  expect found_with(each(2, 4, 6), kit => sized(kit % 2)) == ["size: perfect, chance"]
  expect found_with(20, kit => sized(kit % 2)) == ["size: perfect"]
}

test "a partial separation is reported only if it beats chance" {
  expect found_with(6, kit => sized(if kit == 0 { 1 } else { kit % 2 })).is_empty()
  expect found_with(30, kit => sized(if kit == 0 { 1 } else { kit % 2 })) == ["size: partial"]
}

test "a file that only one group has isn't blamed on its size" {
  expect found_with(20, kit => if kit % 2 == 0 { sized(kit) } else { samples.file("b") })
    == ["contents: perfect", "contents: perfect"]
}

test "one small batch from a single group is noticed" {
  expect found_with(400, kit => sized(if kit % 2 == 0 and kit < 40 { 4000 } else { kit * 20 }))
    == ["size: partial"]
}

test "perfect findings come first, and then the stronger ones" {
  expect found_with(40, kit => Entry {
    ..sized(if kit < 6 { 0 } else { kit % 2 }),
    mode: if kit < 2 { 0 } else { kit % 2 },
    user: kit % 4,
  }) == ["owner: perfect", "mode: partial", "size: partial"]
}

// About 10 of these 200 trials should raise an alarm. Without the allowance for trying many
// features, most of them would.
test "noise seldom passes for a leak" {
  set_time_limit(120s)
  var rng = random.new(7), alarms = 0
  for trial in 0..200 {
    kits = List.filled_by(16, _ => samples.kit(["a", "b", "c", "d"].map(path => {
      Entry { ..samples.file(path), size: rng.below(1000), mode: rng.below(3), user: rng.below(8) }
    })))

    found = find(features.measure(kits), alternating(16), shuffles.Plan { seed: trial, count: 39 })
    if found.any(finding => not finding.could_be_chance) { alarms += 1 }
  }

  expect 1 <= alarms <= 18
}
