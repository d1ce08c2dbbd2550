// Finds out how strong a split can be by luck alone.
import parallel
import random
import ./assignments { Group, Site }
import ./by_site { View }
import ./ranking { Bests, Ranking }
import ./splits { Allocation, Column, Reading }

// With fewer shuffles, chance could explain anything.
pub type Count = u32 where it >= 19, "must be at least 19"

pub data Plan { seed: Int, count: Count }

// The shuffles are shared among the cores in this many parts.
const part_count = 64

// With sites, the features seldom fit in the cache, so each is tried on this many shuffles at once.
const batch_size = 16

pub data Luck {
  // for each column, the shuffles in which some column did as well as it really does
  counts: List<Size>,
  ranking: Ranking?,  // gives such a count for a score within sites, if there are several
}

// Comparing with the best of all the columns allows for how many features were tried.
pub fn count_matches(columns: [Column], real: Allocation, sites: [Site], plan: Plan) -> Luck
    uses nothing {
  claim (result.ranking is not none) == (sites.size > 1)

  strengths = columns.map(column => splits.strongest_split(column, real).strength)
  distinct = without_repeats(columns)
  layout = Layout(real, sites)
  if sites.size > 1 {
    ranked = rank_both_ways(distinct, layout, sites, plan)
    counts = strengths.map(strength => ranked.matches(:whole_trial, strength))
    return Luck { counts, ranking: ranked }
  }

  // With one way of judging, no shuffle's result has to be kept.
  totals = parallel.fold(
    plan.count,
    part_count,
    List.filled(columns.size, Size(0)),
    (edit counts, index) => {
      best = best_strength(distinct, layout.shuffled(sites, plan.seed, index).whole)
      for at, strength in strengths {
        if best >= strength { counts[at] += 1 }
      }
    },
    (edit counts, take more) => {
      for at, count in more { counts[at] += count }
    },
  )

  Luck { counts: totals, ranking: none }
}

fn rank_both_ways(columns: [Column], real: Layout, sites: [Site], plan: Plan) -> Ranking {
  views = columns.map(column => by_site.views(column, sites, real.whole))
  batches = parallel.filled_by(Int(plan.count).ceil_div(batch_size), batch => {
    first = batch * batch_size
    layouts = List.filled_by(
      min(batch_size, plan.count - first),
      at => real.shuffled(sites, plan.seed, first + at),
    )
    bests_of(layouts, columns, views)
  })

  weight = by_site.log_choices(real.whole.groups.size, real.whole.size_of(:first))
  Ranking(bests_of([real], columns, views)[0], batches.flat_map(batch => batch), weight)
}

fn bests_of(layouts: [Layout], columns: [Column], views: [List<View>]) -> List<Bests> {
  var all = List.filled(layouts.size, Bests { whole_trial: 0.0, within_sites: 0.0 })
  for feature, column in columns {
    for at, layout in layouts {
      edit bests = all[at]
      bests.whole_trial =
        max(bests.whole_trial, splits.strongest_split(column, layout.whole).strength)
      bests.within_sites = max(bests.within_sites, by_site.score(views[feature], layout.at_sites))
    }
  }

  all
}

// Many features put the kits in the same order, and shuffling one of them is enough.
fn without_repeats(columns: [Column]) -> List<Column> {
  // No feature escapes the allowance for how many were tried.
  claim every column in columns {
    any kept in result { kept.readings == column.readings }
  }

  var seen = Set<List<Reading>>(), distinct = List<Column>()
  for column in columns {
    invariant every readings in seen {
      any kept in distinct { kept.readings == readings }
    }

    if not seen.has(column.readings) {
      seen.add(column.readings)
      distinct.push(column)
    }
  }

  distinct
}

fn best_strength(columns: [Column], allocation: Allocation) -> F64 {
  var best = 0.0
  for column in columns {
    best = max(best, splits.strongest_split(column, allocation).strength)
  }

  best
}

// One assignment, as the whole trial has it and as each site does.
data Layout { whole: Allocation, at_sites: List<Allocation> }

fn Layout.new(whole: Allocation, sites: [Site]) -> Layout {
  Layout { whole, at_sites: sites.map(site => whole.among(site.kits)) }
}

// Each shuffle has its own generator, so the results don't depend on the number of cores.
fn Layout.shuffled(self, sites: [Site], seed: Int, index: Int) -> Layout {
  claim if sites.is_empty() { has_same_sizes(result.whole, @whole) }
  claim if not sites.is_empty() {
    result.at_sites.size == @at_sites.size
      and every at, real in @at_sites { has_same_sizes(result.at_sites[at], real) }
  }

  var rng = random.stream(seed, index)
  if sites.is_empty() {
    return Layout { whole: shuffled(@whole, edit rng), at_sites: [] }
  }

  at_sites = @at_sites.map(real => shuffled(real, edit rng))
  var groups = List.filled(@whole.groups.size, Group.first)
  for at, site in sites {
    for place, kit in site.kits { groups[kit] = at_sites[at].groups[place] }
  }

  Layout { whole: Allocation(groups), at_sites }
}

spec fn has_same_sizes(a: Allocation, b: Allocation) -> Bool {
  a.groups.size == b.groups.size
    and a.groups.count(group => group == :first) == b.groups.count(group => group == :first)
}

// Of the real allocation, this uses only the sizes of the groups.
fn shuffled(real: Allocation, edit rng: random.Rng) -> Allocation {
  claim has_same_sizes(result, real)

  var groups = List.filled(real.size_of(:first), Group.first)
  groups.grow_to(real.groups.size, :second)
  rng.shuffle(edit groups)
  Allocation(groups)
}
