// The code counts readings, and the claims speak of kits. These lemmas show that the two agree.
part of splits

proof fn level_of_readings(readings: [Reading], kit_count: Int) {
  require is_one_per_kit(readings, kit_count)
  claim every reading in readings { level_of(readings, reading.kit) == reading.level }
}

// Counting readings is the same as counting the kits that have one.
proof fn count_by_kits(readings: [Reading], kit_count: Size, is_counted: fn(Int) -> Bool) {
  require is_one_per_kit(readings, kit_count)
  claim readings.count(reading => is_counted(reading.kit)) == range_list(0, kit_count)
    .count(kit => level_of(readings, kit) is not none and is_counted(kit))

  if readings.last() is some(last) {
    rest = readings[..readings.size - 1]
    count_by_kits(rest, kit_count, is_counted)

    count_differs_at(
      range_list(0, kit_count),
      last.kit,
      kit => level_of(readings, kit) is not none and is_counted(kit),
      kit => level_of(rest, kit) is not none and is_counted(kit),
    )
  }
}

// A group has as many readings as kits just if none of its kits lacks one.
proof fn count_shows_coverage(column: Column, groups: [Group], group: Group) {
  require column.kit_count == groups.size
  claim covers(column, groups, group)
    == (column.readings.count(reading => groups.get(reading.kit) == group)
      == groups.count(each => each == group))

  readings = column.readings
  kits = range_list(0, groups.size)
  count_by_kits(readings, column.kit_count, kit => groups.get(kit) == group)
  prove groups.count(each => each == group) == kits.count(kit => groups.get(kit) == group)
  prove kits.count(kit => groups.get(kit) == group)
    == kits.count(kit => level_of(readings, kit) is not none and groups.get(kit) == group)
      + kits.count(kit => level_of(readings, kit) is none and groups.get(kit) == group)
  count_range(kits, kit => level_of(readings, kit) is none and groups.get(kit) == group)
}

spec fn level_size(readings: [Reading], level: Int) -> Int {
  readings.count(reading => reading.level == level)
}

// The number of readings whose level occurs more than once.
spec fn shared_readings(readings: [Reading]) -> Int {
  readings.count(reading => level_size(readings, reading.level) > 1)
}

proof fn shared_readings_grow(before: [Reading], added: [Reading], level: Int) {
  require every reading in before { reading.level < level }
  require every reading in added { reading.level == level }
  claim shared_readings(before + added)
    == shared_readings(before) + (if added.size > 1 { added.size } else { 0 })

  all = before + added
  prove every reading in before {
    level_size(all, reading.level) == level_size(before, reading.level)
  }
}

// An item that passes a test has company just if more than one does.
proof fn another_passes<T: Exact>(items: [T], at: Int, passes: fn(T) -> Bool) {
  require 0 <= at < items.size, passes(items[at])
  claim (items.count(passes) > 1)
    == any other in 0..items.size { other != at and passes(items[other]) }
}

// The kits that share a value are those with a shared reading, and those with none if there are two
// or more.
proof fn sharing_by_readings(readings: [Reading], kit_count: Size) {
  require is_one_per_kit(readings, kit_count)

  spec missing = kit_count - readings.size
  claim sharing_count(readings, kit_count)
    == shared_readings(readings) + (if missing > 1 { missing } else { 0 })

  kits = range_list(0, kit_count)
  level_of_readings(readings, kit_count)

  // Among the kits that have a reading.
  prove every at, reading in readings {
    (level_size(readings, reading.level) > 1) == has_twin(readings, kit_count, reading.kit)
  } by {
    another_passes(readings, at, each => each.level == reading.level)
  }

  count_same(
    readings,
    reading => level_size(readings, reading.level) > 1,
    reading => has_twin(readings, kit_count, reading.kit),
  )
  count_by_kits(readings, kit_count, kit => has_twin(readings, kit_count, kit))

  // Among those that have none.
  count_by_kits(readings, kit_count, _ => true)
  prove kits.count(kit => level_of(readings, kit) is none) == missing
  prove every kit in 0..kit_count {
    if level_of(readings, kit) is none { has_twin(readings, kit_count, kit) == (missing > 1) }
  } by {
    another_passes(kits, kit, each => level_of(readings, each) is none)
  }

  // Each kit is one or the other.
  prove kits.count(kit => has_twin(readings, kit_count, kit))
    == kits.count(kit => level_of(readings, kit) is none and has_twin(readings, kit_count, kit))
      + kits.count(
        kit => level_of(readings, kit) is not none and has_twin(readings, kit_count, kit)
      )
}
