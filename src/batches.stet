// Tries a feature on several shuffles side by side, one in each lane of a vector. This is where a
// check spends its time.
import ./splits { Allocation, Column, Reading }

pub const width = 16

// A number for each assignment in a batch.
pub type Lanes = [F64; width]

pub const zeros: Lanes = [0.0; width]

// Assignments of the same kits, with the same sizes of groups. A kit has a 1 in each lane that puts
// it in the first group.
pub type Batch { kits: List<[u8; width]>, first_size: Int }

pub fn Batch.new(allocation_in: fn(Int) -> Allocation) -> Batch {
  first = allocation_in(0)
  var kits = List.filled(first.groups.size, [u8(0); width])
  for lane in 0..width {
    allocation = allocation_in(lane)
    for kit, group in allocation.groups {
      kits[kit][lane] = if group == :first { 1 } else { 0 }
    }
  }

  Batch { kits, first_size: first.size_of(:first) }
}

// Puts one assignment in every lane.
pub fn Batch.of(allocation: Allocation) -> Batch { Batch(_ => allocation) }

// Counts the kits of the first group.
pub inline fn Batch.firsts_among(self, readings: [Reading]) -> Lanes {
  var firsts = zeros
  for reading in readings {
    kit = @kits[reading.kit]
    for lane in 0..width { firsts[lane] += F64(kit[lane]) }
  }

  firsts
}

// Gives just the strength of `splits.strongest_split` in each lane. No branch depends on the
// groups.
pub simd fn top_strengths(column: Column, batch: Batch) -> Lanes {
  readings = column.readings
  everyone = (F64(batch.kits.size), F64(batch.first_size))
  (read, missing) = (F64(readings.size), F64(batch.kits.size - readings.size))
  read_firsts = if missing > 0.0 { batch.firsts_among(readings) } else { [everyone.1; width] }

  var best = zeros, mixed = zeros, below_firsts = zeros, below = 0.0
  var first_run = zeros, second_run = zeros, longest_first = zeros, longest_second = zeros
  for sharing in readings.chunks_by(reading => reading.level) {
    (value, value_firsts) = (F64(sharing.size), batch.firsts_among(sharing))

    // If every kit has a reading, then the levels from here up only mirror those below.
    if missing > 0.0 {
      for lane in 0..width {
        above = strength(read - below, read_firsts[lane] - below_firsts[lane], everyone)
        best[lane] = larger(best[lane], above)
      }
    }

    // A value that only one kit has is part of a run.
    if value > 1.0 {
      for lane in 0..width {
        mixed[lane] += mixed_pairs(value, value_firsts[lane])
        best[lane] = larger(best[lane], strength(value, value_firsts[lane], everyone))
      }
    }

    below += value
    for lane in 0..width {
      first_run[lane] = if value_firsts[lane] == value { first_run[lane] + value } else { 0.0 }
      second_run[lane] = if value_firsts[lane] == 0.0 { second_run[lane] + value } else { 0.0 }
      longest_first[lane] = larger(longest_first[lane], first_run[lane])
      longest_second[lane] = larger(longest_second[lane], second_run[lane])
      below_firsts[lane] += value_firsts[lane]
      best[lane] = larger(best[lane], strength(below, below_firsts[lane], everyone))
    }
  }

  // Of one group's runs, the longest is the strongest.
  for lane in 0..width {
    best[lane] = larger(best[lane], strength(longest_first[lane], longest_first[lane], everyone))
    best[lane] = larger(best[lane], strength(longest_second[lane], 0.0, everyone))
  }

  if column.has_repeats {
    by_value = column.strength_by_value()
    for lane in 0..width {
      is_apart = mixed[lane] + mixed_pairs(missing, everyone.1 - read_firsts[lane]) == 0.0
      best[lane] = larger(best[lane], if is_apart { by_value } else { 0.0 })
    }
  }

  best
}

// This is 0 just if the kits are all in one group.
pub inline fn mixed_pairs(kits: F64, firsts: F64) -> F64 { firsts * (kits - firsts) }

// Picking every kit has no spread, but no lean either.
inline fn strength(picked: F64, picked_firsts: F64, everyone: (F64, F64)) -> F64 {
  (kits, firsts) = everyone
  lean = picked_firsts * kits - picked * firsts
  spread = picked * (kits - picked) * (firsts * (kits - firsts))
  lean * lean / larger(spread, 1.0)
}

// Unlike `max`, this is one instruction.
pub inline fn larger(a: F64, b: F64) -> F64 {
  if b > a { b } else { a }
}
