// Tests how well the values of one feature tell the groups apart.
import ./assignments { Group }

// A value's level is its position among the feature's distinct values, from the lowest.
pub data Reading { kit: Size, level: Size }

// One feature's readings, sorted by level. A kit has at most one, and none if it lacks the file.
pub type Column {
  pub readonly readings: List<Reading>,
  pub readonly value_count: Int,   // Having no reading counts as one more value.
  pub readonly has_repeats: Bool,  // At least half of the kits share their value with another.
}

// Takes the kits that have each value, from the lowest value to the highest.
pub fn Column.new(holders: [List<Size>], kit_count: Size) -> Column {
  var readings = List<Reading>()
  for level, kits in holders {
    for kit in kits { readings.push(Reading { kit, level }) }
  }

  var sizes = holders.map(kits => Int(kits.size))
  if readings.size < kit_count { sizes.push(kit_count - readings.size) }
  sharing = sizes.filter(size => size > 1).sum()
  Column { readings, value_count: sizes.size, has_repeats: 2 * sharing >= kit_count }
}

// The real assignment of kits to groups, or a shuffled one.
pub type Allocation { pub readonly groups: List<Group>, first_size: Size }
  claim @first_size == @groups.count(group => group == :first)

pub fn Allocation.new(take groups: List<Group>) -> Allocation {
  first_size = groups.count(group => group == :first)
  Allocation { groups, first_size }
}

pub fn Allocation.size_of(self, group: Group) -> Int {
  match group {
    :first => @first_size
    :second => @groups.size - @first_size
  }
}

// A rule that a site could use to sort the kits into two piles.
pub type Split =
  | range(low: Size, high: Size)  // the kits with these levels, and the rest
  | by_value                      // each value belongs to one pile

// Returns a split that gets every kit right, if there is one.
pub fn perfect_split(column: Column, allocation: Allocation) -> Split? {
  range = range_of(column, allocation, :first) else range_of(column, allocation, :second)
  if range is some(split) { return split }
  if separates_by_value(column, allocation) { :by_value } else { none }
}

// Returns the range of levels that picks out all of this group and none of the other.
fn range_of(column: Column, allocation: Allocation, group: Group) -> Split? {
  members = column.readings.filter(reading => allocation.groups[reading.kit] == group)
  if members.size != allocation.size_of(group) { return none }
  low = (try members.min_by(reading => reading.level)).level
  high = (try members.max_by(reading => reading.level)).level
  is_mixed = column.readings.any(reading => {
    low <= reading.level <= high and allocation.groups[reading.kit] != group
  })

  if is_mixed { none } else { :range(low, high) }
}

// Whether no value occurs in both groups. That means nothing unless values repeat.
fn separates_by_value(column: Column, allocation: Allocation) -> Bool {
  if not column.has_repeats { return false }
  readings = column.readings
  for at in 1..readings.size {
    is_same_value = readings[at - 1].level == readings[at].level
    is_same_group = allocation.groups[readings[at - 1].kit] == allocation.groups[readings[at].kit]
    if is_same_value and not is_same_group { return false }
  }

  is_all_read(column, allocation, :first) or is_all_read(column, allocation, :second)
}

fn is_all_read(column: Column, allocation: Allocation, group: Group) -> Bool {
  found = column.readings.count(reading => allocation.groups[reading.kit] == group)
  found == allocation.size_of(group)
}
