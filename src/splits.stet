// Tests how well the values of one feature tell the groups apart.
import ./assignments { Group }

part proofs/splits

// A value's level is its position among the feature's distinct values, from the lowest.
pub data Reading { kit: Size, level: Size }

// One feature's readings, sorted by level. A kit has at most one, and none if it lacks the file.
pub type Column {
  pub readonly readings: List<Reading>,
  pub readonly kit_count: Size,
  pub readonly value_count: Int,  // Having no reading counts as one more value.
  pub readonly has_repeats: Bool,
}
  claim every i in 0..@readings.size {
    every j in i..@readings.size { @readings[i].level <= @readings[j].level }
  }
  claim is_one_per_kit(@readings, @kit_count)

  // Values repeat if at least half of the kits share their value, or their lack of one.
  claim @has_repeats == (2 * sharing_count(@readings, @kit_count) >= @kit_count)

pub spec fn is_one_per_kit(readings: [Reading], kit_count: Int) -> Bool {
  every i, reading in readings {
    reading.kit < kit_count and every j in 0..i { readings[j].kit != reading.kit }
  }
}

pub spec fn level_of(readings: [Reading], kit: Int) -> Size? {
  readings.first_where(reading => reading.kit == kit)?.level
}

pub spec fn has_twin(readings: [Reading], kit_count: Int, kit: Int) -> Bool {
  any other in 0..kit_count {
    other != kit and level_of(readings, other) == level_of(readings, kit)
  }
}

pub spec fn sharing_count(readings: [Reading], kit_count: Int) -> Int {
  opaque
  range_list(0, kit_count).count(kit => has_twin(readings, kit_count, kit))
}

// Takes the kits that have each value, from the lowest value to the highest.
pub fn Column.new(holders: [List<Size>], kit_count: Size) -> Column {
  claim result.kit_count == kit_count
  claim every level, kits in holders {
    every kit in kits { result.readings.has(Reading { kit, level }) }
  }

  claim every reading in result.readings {
    reading.level < holders.size and holders[reading.level].has(reading.kit)
  }

  var readings = List<Reading>(), sharing = 0
  for level, kits in holders {
    invariant sharing == shared_readings(readings)

    spec before = readings
    added = kits.map(kit => Reading { kit, level })
    readings.extend(added)
    if kits.size > 1 { sharing += kits.size }
    proof shared_readings_grow(before, added, level)
  }

  check_one_per_kit(readings, kit_count)
  missing = kit_count - readings.size
  if missing > 1 { sharing += missing }
  proof sharing_by_readings(readings, kit_count)
  Column {
    readings,
    kit_count,
    value_count: holders.size + (if missing > 0 { 1 } else { 0 }),
    has_repeats: 2 * sharing >= kit_count,
  }
}

pub fn Column.level_by_kit(self) -> List<Size?> {
  claim result.size == @kit_count
    and every kit, level in result { level == level_of(@readings, kit) }

  var levels = List<Size?>.filled(@kit_count, none)
  for reading in @readings { levels[reading.kit] = reading.level }

  levels
}

// The splits count readings in place of kits, so a kit with two could hide a perfect separation.
fn check_one_per_kit(readings: [Reading], kit_count: Size) {
  claim is_one_per_kit(readings, kit_count)

  var is_read = List.filled(kit_count, false)
  for reading in readings {
    if is_read[reading.kit] { panic("a kit has two values for one feature") }
    is_read[reading.kit] = true
  }
}

// The real assignment of kits to groups, or a shuffled one.
pub type Allocation { pub readonly groups: List<Group>, first_size: Size }
  claim @first_size == @groups.count(group => group == :first)

pub fn Allocation.new(take groups: List<Group>) -> Allocation {
  first_size = groups.count(group => group == :first)
  Allocation { groups, first_size }
}

pub fn Allocation.size_of(self, group: Group) -> Int {
  claim result == @groups.count(each => each == group)

  match group {
    :first => @first_size
    :second => @groups.size - @first_size
  }
}

// Takes these kits as the whole trial.
pub fn Allocation.among(self, kits: [Size]) -> Allocation {
  Allocation(kits.map(kit => @groups[kit]))
}

// A rule that a site could use to sort the kits into two piles.
pub type Split =
  | range(low: Size, high: Size)  // the kits with these levels, and the rest
  | by_value                      // each value belongs to one pile

// The kits with these levels are just the kits of this group.
pub spec fn picks_out(column: Column, groups: [Group], low: Int, high: Int, group: Group) -> Bool {
  groups.has(group) and every kit in 0..groups.size {
    (level_of(column.readings, kit) is some(level) and low <= level <= high)
      == (groups[kit] == group)
  }
}

// Values repeat, yet two kits with the same value, or with none, are always in the same group.
pub spec fn shares_no_value(column: Column, groups: [Group]) -> Bool {
  2 * sharing_count(column.readings, groups.size) >= groups.size and every a in 0..groups.size {
    every b in 0..groups.size {
      if level_of(column.readings, a) == level_of(column.readings, b) { groups[a] == groups[b] }
    }
  }
}

// Whether this split gets every kit right.
pub spec fn is_exact(split: Split, column: Column, groups: [Group]) -> Bool {
  match split {
    :range(low, high) =>
      picks_out(column, groups, low, high, :first) or picks_out(column, groups, low, high, :second)
    :by_value => shares_no_value(column, groups)
  }
}

// Returns a split that gets every kit right, if there is one.
pub fn perfect_split(column: Column, allocation: Allocation) -> Split? {
  require column.kit_count == allocation.groups.size
  claim if result is some(split) { is_exact(split, column, allocation.groups) }
  claim if result is none {
    every split: Split { not is_exact(split, column, allocation.groups) }
  }

  range = range_of(column, allocation, :first) else range_of(column, allocation, :second)
  if range is some(split) { return split }
  if separates_by_value(column, allocation) { :by_value } else { none }
}

// Returns the range of levels that picks out all of this group and none of the other.
fn range_of(column: Column, allocation: Allocation, group: Group) -> Split? {
  require column.kit_count == allocation.groups.size
  claim if result is some(split) {
    split is :range(low, high) and picks_out(column, allocation.groups, low, high, group)
  }

  claim if result is none {
    every low: Int, high: Int { not picks_out(column, allocation.groups, low, high, group) }
  }

  proof count_shows_coverage(column, allocation.groups, group)
  proof level_of_readings(column.readings, column.kit_count)
  members = column.readings.filter(reading => allocation.groups[reading.kit] == group)
  if members.size != allocation.size_of(group) { return none }
  low = (try members.min_by(reading => reading.level)).level
  high = (try members.max_by(reading => reading.level)).level
  is_mixed = column.readings.any(reading => {
    low <= reading.level <= high and allocation.groups[reading.kit] != group
  })

  if is_mixed { none } else { :range(low, high) }
}

// Whether no value occurs in both groups. That means nothing unless values repeat.
fn separates_by_value(column: Column, allocation: Allocation) -> Bool {
  require column.kit_count == allocation.groups.size
  claim result == shares_no_value(column, allocation.groups)

  if not column.has_repeats { return false }
  readings = column.readings
  for at in 1..readings.size {
    is_same_value = readings[at - 1].level == readings[at].level
    is_same_group = allocation.groups[readings[at - 1].kit] == allocation.groups[readings[at].kit]
    if is_same_value and not is_same_group { return false }
  }

  prove every a in readings {
    every b in readings {
      if a.level == b.level { allocation.groups[a.kit] == allocation.groups[b.kit] }
    }
  }

  is_all_read(column, allocation, :first) or is_all_read(column, allocation, :second)
}

// No kit of this group lacks a reading.
spec fn covers(column: Column, groups: [Group], group: Group) -> Bool {
  every kit in 0..groups.size {
    if groups[kit] == group { level_of(column.readings, kit) is not none }
  }
}

fn is_all_read(column: Column, allocation: Allocation, group: Group) -> Bool {
  require column.kit_count == allocation.groups.size
  claim result == covers(column, allocation.groups, group)

  proof count_shows_coverage(column, allocation.groups, group)
  found = column.readings.count(reading => allocation.groups[reading.kit] == group)
  found == allocation.size_of(group)
}

// A strength is the squared correlation between a split and the groups, from 0 for a split that
// tells nothing to 1 for a perfect one. Unlike a count of right guesses, it's fair to groups of
// unequal size, and notices one small lot that's all placebo.
pub data Scored { split: Split, strength: F64 }

// Some kits, and how many of them are in the first group.
data Tally { kits: Int = 0, firsts: Int = 0 }

fn Tally.plus(self, other: Tally) -> Tally {
  Tally { kits: @kits + other.kits, firsts: @firsts + other.firsts }
}

fn Tally.minus(self, other: Tally) -> Tally {
  Tally { kits: @kits - other.kits, firsts: @firsts - other.firsts }
}

fn Tally.is_one_group(self) -> Bool { @firsts == 0 or @firsts == @kits }

// Tries each threshold, each single value, each run of values that only one group has, and the
// split by value. batches.top_strengths does the same for the shuffles.
pub fn strongest_split(column: Column, allocation: Allocation) -> Scored {
  claim result.strength >= 0.0  // So it's never NaN, which would upset the ranking.

  readings = column.readings
  everyone = Tally { kits: allocation.groups.size, firsts: allocation.first_size }
  all_read = Tally {
    kits: readings.size,
    firsts: readings.count(reading => allocation.groups[reading.kit] == :first),
  }

  top_level = readings.last()?.level else 0
  var best = Scored { split: :range(0, 0), strength: 0.0 }
  var below = Tally {}, value = Tally {}, run = Tally {}, run_start: Size = 0
  for at, reading in readings {
    value.kits += 1
    if allocation.groups[reading.kit] == :first { value.firsts += 1 }
    level = reading.level
    if at + 1 < readings.size and readings[at + 1].level == level { continue }

    run = run.plus(value)
    if not run.is_one_group() {
      run = value
      run_start = level
    }

    best.improve(run_start, level, run, everyone)
    best.improve(level, top_level, all_read.minus(below), everyone)
    below = below.plus(value)
    best.improve(0, level, below, everyone)
    value = Tally {}
  }

  strength = if separates_by_value(column, allocation) { column.strength_by_value() } else { 0.0 }
  if strength > best.strength { best = Scored { split: :by_value, strength } }
  best
}

// The strength if no value occurs in both groups. The more values there are, the easier it is for
// each to fall in one group by luck.
pub fn Column.strength_by_value(self) -> F64 {
  if @kit_count <= 2 { 0.0 } else { F64(@kit_count - @value_count) / F64(@kit_count - 2) }
}

// Takes the range that picks out these kits if it's stronger.
fn Scored.improve(edit self, low: Size, high: Size, picked: Tally, everyone: Tally) {
  lean = F64(picked.firsts * everyone.kits - picked.kits * everyone.firsts)
  spread = F64(picked.kits * (everyone.kits - picked.kits))
    * F64(everyone.firsts * (everyone.kits - everyone.firsts))

  // Picking every kit has no spread, and tells nothing.
  if spread == 0.0 { return }
  strength = lean * lean / spread
  if strength > @strength { self = Scored { split: :range(low, high), strength } }
}
