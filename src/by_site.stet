// Looks at a feature as each site sees it, and combines the sites' strengths into one score.
import ./assignments { Group, Site }
import ./splits { Allocation, Column }

// One feature at one site, taking that site's kits as the whole trial.
pub data View {
  site: Size,  // its position among the sites
  column: Column,
  levels: List<Size>,    // each level's number in the whole trial
  ends: List<Size>,      // where each level's readings end
  log_assignments: F64,  // the logarithm of the number of ways to assign the site's kits
  log_values: F64,       // and of the number of values
}

// Returns a view for each site that has both groups, if the feature varies there. Shuffles keep
// each site's group sizes, so they would all give the same views.
pub fn views(column: Column, sites: [Site], groups: [Group]) -> List<View> {
  var level_by_kit = List<Size?>.filled(column.kit_count, none)
  for reading in column.readings { level_by_kit[reading.kit] = reading.level }

  var found = List<View>()
  for at, site in sites {
    seen = site.kits.map(kit => level_by_kit[kit])
    if site.has_both(groups) and seen.any(level => level != seen[0]) {
      found.push(view_of(at, seen, site.kits.count(kit => groups[kit] == :first)))
    }
  }

  found
}

// Takes the level that each of the site's kits has in the whole trial.
fn view_of(site: Size, seen: [Size?], first_size: Size) -> View {
  var holders = Map<Size, List<Size>>()
  for kit, reading in seen {
    if reading is some(level) { holders.get_or_insert(level, []).push(kit) }
  }

  sorted = holders.entry_list().sorted_by(entry => entry.key)
  column = Column(sorted.map(entry => entry.value), seen.size)
  var ends = List<Size>()
  for entry in sorted { ends.push((ends.last() else 0) + entry.value.size) }
  View {
    site,
    column,
    ends,
    levels: sorted.map(entry => entry.key),
    log_assignments: log_choices(seen.size, first_size),
    log_values: F64(column.value_count).ln(),
  }
}

// The logarithm of the number of ways to choose this many of `total` things.
pub fn log_choices(total: Size, chosen: Size) -> F64 {
  var sum = 0.0
  for done in 0..min(chosen, total - chosen) { sum += log_next_choice(total, done) }
  sum
}

fn log_next_choice(total: Size, done: Size) -> F64 { (F64(total - done) / F64(done + 1)).ln() }

// A surprise is minus the logarithm of a rough chance, so it's fair to sites of any size or
// balance. About one assignment for each value makes a split perfect, and a weaker one is marked
// down.
fn View.surprise(self, allocation: Allocation, edit scratch: List<Int>) -> F64 {
  splits.top_strength(@column, @ends, allocation, edit scratch) * @log_assignments - @log_values
}

// `at_sites` has an allocation for every site.
pub fn score(views: [View], at_sites: [Allocation]) -> F64 {
  claim result >= 0.0  // So it's never NaN, which would upset the ranking.

  var scratch = List<Int>()
  combine(views.map(view => view.surprise(at_sites[view.site], edit scratch)))
}

// For each number of sites, works out how surprising it is that so many were all as surprising as
// they were, and returns the most. So quiet sites don't drown out a leak at one or a few.
fn combine(take surprises: List<F64>) -> F64 {
  claim result >= 0.0

  site_count = surprises.size
  surprises.retain(surprise => surprise > 0.0)
  surprises.sort_by(surprise => -surprise)
  var best = 0.0, log_picks = 0.0
  for at, least in surprises {
    log_picks += log_next_choice(site_count, at)
    together = F64(at + 1) * least - log_picks
    if together > best { best = together }
  }

  best
}
