// Finds out how strong a split can be by luck alone.
import parallel
import random
import ./assignments { Group }
import ./splits { Allocation, Column, Reading }

// With fewer shuffles, chance could explain anything.
pub type Count = u32 where it >= 19, "must be at least 19"

pub data Plan { seed: Int, count: Count }

// Returns, for each shuffle, the strength of the best split of any column. Comparing a real split
// with these allows for how many features were tried.
pub fn best_strengths(columns: [Column], real: Allocation, plan: Plan) -> List<F64> uses nothing {
  // Many features put the kits in the same order, and one of them is enough.
  var seen = Set<List<Reading>>(), distinct = List<Column>()
  for column in columns {
    if not seen.has(column.readings) {
      seen.add(column.readings)
      distinct.push(column)
    }
  }

  parallel.filled_by(plan.count, index => {
    allocation = shuffled(real, plan.seed, index)
    var best = 0.0
    for column in distinct {
      best = max(best, splits.strongest_split(column, allocation).strength)
    }

    best
  })
}

// Each shuffle has its own generator, so the results don't depend on the number of cores. Of the
// real allocation, it uses only the sizes of the groups.
fn shuffled(real: Allocation, seed: Int, index: Int) -> Allocation {
  var groups = List.filled(real.size_of(:first), Group.first)
  groups.grow_to(real.groups.size, :second)
  var rng = random.stream(seed, index)
  rng.shuffle(edit groups)
  Allocation(groups)
}
