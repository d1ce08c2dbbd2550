// Looks at a feature as each site sees it, and combines the sites' strengths into one score.
import ./assignments { Site }
import ./batches { Batch, Lanes }
import ./splits { Allocation, Column, Split, level_of }

// One feature at one site, taking that site's kits as the whole trial.
pub data View {
  site: Size,  // its position among the sites
  column: Column,
  real: Allocation,
  levels: List<Size>,    // each level's number in the whole trial
  log_assignments: F64,  // the logarithm of the number of ways to assign the site's kits
  log_values: F64,       // and of the number of values
}

// Its kits' values differ, or only some have one.
pub spec fn varies_at(column: Column, site: Site) -> Bool {
  opaque
  any a in site.kits {
    any b in site.kits { level_of(column.readings, a) != level_of(column.readings, b) }
  }
}

// The view gives each kit this level of the whole trial, and keeps the levels in order.
pub spec fn has_levels(view: View, seen: [Size?]) -> Bool {
  opaque
  view.column.kit_count == seen.size
    and (every b in 0..view.levels.size {
      every a in 0..b { view.levels[a] < view.levels[b] }
    })
    and every kit, level in seen {
      match level_of(view.column.readings, kit) {
        some(own) => own < view.levels.size and level == view.levels[own]
        none => level is none
      }
    }
}

// The view has just the groups and the values of the site's kits.
pub spec fn is_view_of(view: View, column: Column, site: Site, real: Allocation) -> Bool {
  opaque
  (every kit in site.kits { kit < real.groups.size })
    and view.real.groups == site.kits.map(kit => real.groups[kit])
    and has_levels(view, site.kits.map(kit => level_of(column.readings, kit)))
}

// The feature varies somewhere, and wherever it does, some split gets every kit right.
pub spec fn is_perfect_in(views: [View]) -> Bool {
  opaque
  not views.is_empty() and every view in views {
    any split: Split { splits.is_exact(split, view.column, view.real.groups) }
  }
}

// Returns a view for each site that has both groups, if the feature varies there. Shuffles keep
// each site's group sizes, so they would all give the same views.
pub fn views(column: Column, sites: [Site], real: Allocation) -> List<View> {
  claim every at, site in sites {
    (any view in result { view.site == at })
      == (site.has_both(real.groups) and varies_at(column, site))
  }

  claim every view in result {
    view.site < sites.size and is_view_of(view, column, sites[view.site], real)
  }

  level_by_kit = column.level_by_kit()
  var found = List<View>()
  for at, site in sites {
    invariant every view in found {
      view.site < at and is_view_of(view, column, sites[view.site], real)
    }

    seen = site.kits.map(kit => level_by_kit[kit])
    varies = seen.any(level => level != seen[0])
    prove varies == varies_at(column, site)
    if site.has_both(real.groups) and varies {
      found.push(view_of(at, seen, real.among(site.kits)))
    }
  }

  found
}

// Takes the level that each of the site's kits has in the whole trial.
fn view_of(site: Size, seen: [Size?], take real: Allocation) -> View {
  claim result.site == site and result.real == real and has_levels(result, seen)

  sorted = holders_of(seen)
  holders = sorted.map(entry => entry.value)
  levels = sorted.map(entry => entry.key)
  column = Column(holders, seen.size)
  prove every reading in column.readings {
    reading.level < levels.size
      and reading.kit < seen.size
      and seen[reading.kit] == levels[reading.level]
  }

  View {
    site,
    column,
    real,
    levels,
    log_assignments: log_choices(seen.size, real.size_of(:first)),
    log_values: F64(column.value_count).ln(),
  }
}

// Returns each level with the kits that have it, from the lowest.
fn holders_of(seen: [Size?]) -> List<MapEntry<Size, List<Size>>> {
  claim every b in 0..result.size {
    every a in 0..b { result[a].key < result[b].key }
  }

  claim every entry in result {
    every kit in entry.value { kit < seen.size and seen[kit] == entry.key }
  }

  claim every kit, level in seen {
    if level is not none {
      any entry in result { entry.value.has(kit) }
    }
  }

  var holders = Map<Size, List<Size>>()
  for kit, reading in seen {
    invariant every level, kits in holders {
      every held in kits { held < kit and seen[held] == level }
    }

    invariant every done in 0..kit {
      if seen[done] is some(level) { holders.get(level) is some(kits) and kits.has(done) }
    }

    if reading is some(level) { holders.get_or_insert(level, []).push(kit) }
  }

  holders.entry_list().sorted_by(entry => entry.key)
}

// The logarithm of the number of ways to choose this many of `total` things.
pub fn log_choices(total: Size, chosen: Size) -> F64 {
  var sum = 0.0
  for done in 0..min(chosen, total - chosen) { sum += log_next_choice(total, done) }
  sum
}

fn log_next_choice(total: Size, done: Size) -> F64 { (F64(total - done) / F64(done + 1)).ln() }

// A surprise is minus the logarithm of a rough chance, so it's fair to sites of any size or
// balance. About one assignment for each value makes a split perfect, and a weaker one is marked
// down.
pub fn View.surprise(self, strength: F64) -> F64 { strength * @log_assignments - @log_values }

// The real assignment's score.
pub fn score(views: [View]) -> F64 {
  claim result >= 0.0  // So it's never NaN, which would upset the ranking.

  combine(views.map(view => view.surprise(splits.strongest_split(view.column, view.real).strength)))
}

// Gives the score in each lane. `at_sites` has a batch for every site.
pub fn scores(views: [View], at_sites: [Batch]) -> Lanes {
  strengths = views.map(view => batches.top_strengths(view.column, at_sites[view.site]))
  var all = batches.zeros, log_picks = List<F64>()
  for lane in 0..batches.width {
    surprises = List.filled_by(views.size, at => views[at].surprise(strengths[at][lane]))
    all[lane] = combine_with(surprises, edit log_picks)
  }

  all
}

// For each number of sites, works out how surprising it is that so many were all as surprising as
// they were, and returns the most. So quiet sites don't drown out a leak at one or a few.
fn combine(take surprises: List<F64>) -> F64 {
  claim result >= 0.0

  var log_picks = List<F64>()
  combine_with(surprises, edit log_picks)
}

// `log_picks` keeps the logarithm of the number of ways to pick one site, two and so on, for the
// next call with as many sites.
fn combine_with(take surprises: List<F64>, edit log_picks: List<F64>) -> F64 {
  claim result >= 0.0

  site_count = surprises.size
  surprises.retain(surprise => surprise > 0.0)
  surprises.sort_by(surprise => -surprise)
  var best = 0.0
  for at, least in surprises {
    if at == log_picks.size {
      log_picks.push((log_picks.last() else 0.0) + log_next_choice(site_count, at))
    }

    together = F64(at + 1) * least - log_picks[at]
    if together > best { best = together }
  }

  best
}
