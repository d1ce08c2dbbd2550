// Finds out how strong a split can be by luck alone.
import parallel
import random
import ./assignments { Group }
import ./splits { Allocation, Column, Reading }

// With fewer shuffles, chance could explain anything.
pub type Count = u32 where it >= 19, "must be at least 19"

pub data Plan { seed: Int, count: Count }

// The shuffles are shared among the cores in this many parts.
const part_count = 64

// Returns, for each column, the number of shuffles in which some column was as strong as that one
// really is. Comparing with the best of all allows for how many features were tried.
pub fn count_matches(columns: [Column], real: Allocation, plan: Plan) -> List<Size> uses nothing {
  strengths = columns.map(column => splits.strongest_split(column, real).strength)
  distinct = without_repeats(columns)
  parallel.fold(
    plan.count,
    part_count,
    List.filled(columns.size, Size(0)),
    (edit counts, index) => {
      best = best_strength(distinct, shuffled(real, plan.seed, index))
      for at, strength in strengths {
        if best >= strength { counts[at] += 1 }
      }
    },
    (edit counts, take more) => {
      for at, count in more { counts[at] += count }
    },
  )
}

// Many features put the kits in the same order, and shuffling one of them is enough.
fn without_repeats(columns: [Column]) -> List<Column> {
  // No feature escapes the allowance for how many were tried.
  claim every column in columns {
    any kept in result { kept.readings == column.readings }
  }

  var seen = Set<List<Reading>>(), distinct = List<Column>()
  for column in columns {
    invariant every readings in seen {
      any kept in distinct { kept.readings == readings }
    }

    if not seen.has(column.readings) {
      seen.add(column.readings)
      distinct.push(column)
    }
  }

  distinct
}

fn best_strength(columns: [Column], allocation: Allocation) -> F64 {
  var best = 0.0
  for column in columns {
    best = max(best, splits.strongest_split(column, allocation).strength)
  }

  best
}

// Each shuffle has its own generator, so the results don't depend on the number of cores. Of the
// real allocation, it uses only the sizes of the groups.
fn shuffled(real: Allocation, seed: Int, index: Int) -> Allocation {
  claim result.groups.size == real.groups.size and result.size_of(:first) == real.size_of(:first)

  var groups = List.filled(real.size_of(:first), Group.first)
  groups.grow_to(real.groups.size, :second)
  var rng = random.stream(seed, index)
  rng.shuffle(edit groups)
  Allocation(groups)
}
