import ./assignments { Group }
import ./drawn { Level, Row, allocation_of, column_of, is_close, levels_of, sites_of }

type Rows = List<Row> where it.size <= 16

fn pool_of(rows: [Row]) -> Pool {
  sites = sites_of(rows)
  Pool(by_site.views(column_of(rows), sites, allocation_of(rows)), sites)
}

// The rows of each site that has both groups and more than one value.
fn judged_sites(rows: [Row]) -> List<List<Row>> {
  rows.group_by(row => row.site).values().filter(own => {
    Set.of(own.map(row => row.group)).size == 2 and Set.of(own.map(row => row.level)).size > 1
  })
}

fn is_in(row: Row, low: Level, high: Level) -> Bool {
  row.level is some(level) and low <= level <= high
}

fn lean_of(sites: [List<Row>], low: Level, high: Level) -> F64 {
  sites.sum(own => {
    picked = own.filter(row => is_in(row, low, high))
    share = F64(own.count(row => row.group == :first)) / F64(own.size)
    F64(picked.count(row => row.group == :first)) - share * F64(picked.size)
  })
}

fn spread_of(sites: [List<Row>], low: Level, high: Level) -> F64 {
  sites.sum(own => {
    picked = own.count(row => is_in(row, low, high))
    F64(picked * (own.size - picked)) / F64(own.size - 1)
  })
}

// The score of this range as README.md defines it, or 0 if it isn't tried.
fn plain_score(rows: [Row], low: Level, high: Level) -> F64 {
  sites = judged_sites(rows)
  judged = sites.flat_map(own => own)
  levels = levels_of(judged)
  picked = judged.filter(row => is_in(row, low, high))
  var spreads = List<F64>()
  if low == high or low == levels.first() or high == levels.last() {
    spreads.push(spread_of(sites, low, high))
  }

  // Only the longest run that ends at a level is tried.
  before = levels.last_where(level => level < low)
  is_run = Set.of(picked.map(row => row.group)).size == 1
  is_longest = judged.any(row => row.level == before and row.group != picked[0].group)
  if low < high and is_run and (before is none or is_longest) {
    spreads.push(levels_of(picked).sum(level => spread_of(sites, level, level)))
  }

  spread = spreads.filter(each => each > 0.0).min() else return 0.0
  values = Set.of(judged.map(row => row.level)).size
  max(2.0 * lean_of(sites, low, high).powi(2) / spread - F64(values).ln() / 2.0, 0.0)
}

fn plain_best(rows: [Row]) -> F64 {
  levels = levels_of(judged_sites(rows).flat_map(own => own))
  var best = 0.0
  for at, low in levels {
    for high in levels[at..] { best = max(best, plain_score(rows, low, high)) }
  }

  best
}

// Moves each site's groups along by this many of its kits.
fn turned(rows: [Row], by: Size) -> List<Row> {
  var moved = copy rows
  for Site { kits, .. } in sites_of(rows) {
    for at, kit in kits { moved[kit].group = rows[kits[(at + by) % kits.size]].group }
  }

  moved
}

test "the score in each lane matches brute force" (rows: Rows) {
  batch = Batch(lane => allocation_of(turned(rows, lane)))
  for lane, score in pool_of(rows).scores(batch) {
    expect is_close(score, plain_best(turned(rows, lane)))
  }
}

test "the strongest split is one that has that score" (rows: Rows) {
  (pool, batch) = (pool_of(rows), Batch.of(allocation_of(rows)))
  strongest = pool.strongest_split(batch)
  expect strongest.strength == pool.scores(batch)[0]
  if strongest.strength > 0.0 {
    :range(low, high) = strongest.split else panic("only ranges are tried")
    levels = levels_of(rows)
    expect is_close(plain_score(rows, levels[low], levels[high]), strongest.strength)
  }
}

test "a site whose kits all have one value changes no score" (
  rows: Rows,
  level: Level?,
  groups: List<Group>,
) {
  usual = rows.filter(row => row.site != 2)
  more = usual + groups.map(group => Row { group, site: 2, level })
  expect pool_of(more).scores(Batch.of(allocation_of(more)))
    == pool_of(usual).scores(Batch.of(allocation_of(usual)))
}

// In some lane, the value 1 scores more alone than in the run that begins at 0.
test "a value is tried alone, even if it carries on a run" {
  rows = [
    Row { group: :first, site: 1, level: none },
    Row { group: :second, site: 0, level: none },
    Row { group: :first, site: 0, level: none },
    Row { group: :first, site: 0, level: 0 },
    Row { group: :second, site: 1, level: none },
    Row { group: :second, site: 1, level: 1 },
    Row { group: :first, site: 0, level: 2 },
    Row { group: :first, site: 1, level: 1 },
  ]

  for lane, score in pool_of(rows).scores(Batch(lane => allocation_of(turned(rows, lane)))) {
    expect is_close(score, plain_best(turned(rows, lane)))
  }
}
