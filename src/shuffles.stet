// Finds out how strong a split can be by luck alone.
import parallel
import random
import ./assignments { Group, Site }
import ./batches { Batch, Lanes }
import ./by_site { View }
import ./pooled { Pool }
import ./ranking { BestScores, Ranking }
import ./splits { Allocation, Column, Reading }

// With fewer shuffles, chance could explain anything.
pub type Count = u32 where it >= 19, "must be at least 19"

pub data Plan { seed: Int, count: Count }

// The last batch may have more shuffles than are needed, and those aren't counted.
fn Plan.batch_count(self) -> Int { Int(@count).ceil_div(batches.width) }

// The shuffles are shared among the cores in this many parts.
const part_count = 64

pub data Luck {
  // for each column, the shuffles in which some column did as well as it really does
  counts: List<Size>,
  ranking: Ranking?,  // gives such a count for the other ways' scores, if there are several sites
}

// Comparing with the best of all the columns allows for how many features were tried.
pub fn count_matches(columns: [Column], real: Allocation, sites: [Site], plan: Plan) -> Luck
    uses nothing {
  claim (result.ranking is not none) == (sites.size > 1)

  strengths = columns.map(column => splits.strongest_split(column, real).strength)
  distinct = without_repeats(columns)
  layout = Layout(real, sites)
  if sites.size > 1 {
    ranked = rank_every_way(distinct, layout, sites, plan)
    counts = strengths.map(strength => ranked.matches(:whole_trial, strength))
    return Luck { counts, ranking: ranked }
  }

  // With one way of judging, no shuffle's result has to be kept.
  totals = parallel.fold(
    plan.batch_count(),
    part_count,
    List.filled(columns.size, Size(0)),
    (edit counts, batch) => {
      layouts = layout.batch(sites, plan.seed, batch)
      bests = best_strengths(distinct, Batch(lane => layouts[lane].whole))
      for best in bests.first_items(plan.count - batch * batches.width) {
        for at, strength in strengths {
          if best >= strength { counts[at] += 1 }
        }
      }
    },
    (edit counts, take more) => {
      for at, count in more { counts[at] += count }
    },
  )

  Luck { counts: totals, ranking: none }
}

fn rank_every_way(columns: [Column], real: Layout, sites: [Site], plan: Plan) -> Ranking {
  views = columns.map(column => by_site.views(column, sites, real.whole))
  pools = views.map(each => Pool(each, sites))
  shuffled = parallel
    .filled_by(plan.batch_count(), at => {
      bests_of(real.batch(sites, plan.seed, at), columns, views, pools)
    })
    .flat_map(batch => batch)

  weight = by_site.log_choices(real.whole.groups.size, real.whole.size_of(:first))
  real_bests = bests_of(List.filled(batches.width, real), columns, views, pools)[0]
  Ranking(real_bests, shuffled[..plan.count], weight)
}

// Takes a layout for each lane.
fn bests_of(
  layouts: [Layout],
  columns: [Column],
  views: [List<View>],
  pools: [Pool],
) -> List<BestScores> {
  whole = Batch(lane => layouts[lane].whole)
  at_sites =
    List.filled_by(layouts[0].at_sites.size, site => Batch(lane => layouts[lane].at_sites[site]))

  whole_trial = best_strengths(columns, whole)
  within_sites = best_of(views, each => by_site.scores(each, at_sites))
  pooled_bests = best_of(pools, pool => pool.scores(whole))
  List.filled_by(batches.width, lane => BestScores {
    whole_trial: whole_trial[lane],
    within_sites: within_sites[lane],
    pooled: pooled_bests[lane],
  })
}

// Many features put the kits in the same order, and shuffling one of them is enough.
fn without_repeats(columns: [Column]) -> List<Column> {
  // No feature escapes the allowance for how many were tried.
  claim every column in columns {
    any kept in result { kept.readings == column.readings }
  }

  var seen = Set<List<Reading>>(), distinct = List<Column>()
  for column in columns {
    invariant every readings in seen {
      any kept in distinct { kept.readings == readings }
    }

    if not seen.has(column.readings) {
      seen.add(column.readings)
      distinct.push(column)
    }
  }

  distinct
}

fn best_strengths(columns: [Column], batch: Batch) -> Lanes {
  best_of(columns, column => batches.top_strengths(column, batch))
}

fn best_of<T>(features: [T], scores_of: fn(T) -> Lanes) -> Lanes {
  var best = batches.zeros
  for feature in features {
    scores = scores_of(feature)
    for lane in 0..batches.width { best[lane] = batches.larger(best[lane], scores[lane]) }
  }

  best
}

// One assignment, as the whole trial has it and as each site does.
data Layout { whole: Allocation, at_sites: List<Allocation> }

fn Layout.new(whole: Allocation, sites: [Site]) -> Layout {
  Layout { whole, at_sites: sites.map(site => whole.among(site.kits)) }
}

// Returns the shuffles of the batch with this number.
fn Layout.batch(self, sites: [Site], seed: Int, number: Int) -> List<Layout> {
  List.filled_by(batches.width, lane => @shuffled(sites, seed, number * batches.width + lane))
}

// Each shuffle has its own generator, so the results don't depend on the number of cores.
fn Layout.shuffled(self, sites: [Site], seed: Int, index: Int) -> Layout {
  claim if sites.is_empty() { has_same_sizes(result.whole, @whole) }
  claim if not sites.is_empty() {
    result.at_sites.size == @at_sites.size
      and every at, real in @at_sites { has_same_sizes(result.at_sites[at], real) }
  }

  var rng = random.stream(seed, index)
  if sites.is_empty() {
    return Layout { whole: shuffled(@whole, edit rng), at_sites: [] }
  }

  at_sites = @at_sites.map(real => shuffled(real, edit rng))
  var groups = List.filled(@whole.groups.size, Group.first)
  for at, site in sites {
    for place, kit in site.kits { groups[kit] = at_sites[at].groups[place] }
  }

  Layout { whole: Allocation(groups), at_sites }
}

spec fn has_same_sizes(a: Allocation, b: Allocation) -> Bool {
  a.groups.size == b.groups.size
    and a.groups.count(group => group == :first) == b.groups.count(group => group == :first)
}

// Of the real allocation, this uses only the sizes of the groups.
fn shuffled(real: Allocation, edit rng: random.Rng) -> Allocation {
  claim has_same_sizes(result, real)

  var groups = List.filled(real.size_of(:first), Group.first)
  groups.grow_to(real.groups.size, :second)
  rng.shuffle(edit groups)
  Allocation(groups)
}
