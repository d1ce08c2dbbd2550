import ./drawn { Level, Row }

fn shuffle_of(real: Allocation, sites: [Site], seed: Int, index: Int) -> Allocation {
  Layout(real, sites).shuffled(sites, seed, index).whole
}

test "a shuffle keeps the sizes of the groups" (groups: List<Group>, seed: Int, index: u16) {
  allocation = shuffle_of(Allocation(groups), [], seed, index)
  expect allocation.groups.size == groups.size
  expect allocation.groups.count(group => group == :first) == groups.count(group => group == :first)
}

fn perfect_count(columns: [Column], seed: Int) -> Int {
  real = Allocation([:first, :first, :first, :second, :second, :second])
  count_matches(columns, real, [], Plan { seed, count: 2000 }).counts[0]
}

// There are 20 ways to choose three kits of six, and each of these columns separates two of them.
test "luck grows with the number of different features" {
  halves = Column([[0, 1, 2], [3, 4, 5]], 6)
  evens = Column([[0, 2, 4], [1, 3, 5]], 6)
  expect 160 <= perfect_count([halves], 1) <= 240
  expect 345 <= perfect_count([halves, evens], 1) <= 455
  expect perfect_count([halves, halves], 1) == perfect_count([halves], 1)
  expect perfect_count([halves], 2) != perfect_count([halves], 1)
}

// A kit's row, with its values of two more features.
data WideRow { row: Row, more: [Level?; 2] }
type WideRows = List<WideRow> where it.size <= 10

fn columns_of(rows: [WideRow]) -> List<Column> {
  [0, 1, 2].map(feature => drawn.column_of(rows.map(wide => Row {
    ..wide.row,
    level: if feature == 0 { wide.row.level } else { wide.more[feature - 1] },
  })))
}

fn real_of(rows: [WideRow]) -> Allocation { drawn.allocation_of(rows.map(wide => wide.row)) }

// As in a real list, every site has some kits.
fn sites_of(rows: [WideRow]) -> List<Site> {
  drawn.sites_of(rows.map(wide => wide.row)).filter(site => not site.kits.is_empty())
}

fn is_matched(column: Column, columns: [Column], real: Allocation, other: Allocation) -> Bool {
  strength = splits.strongest_split(column, real).strength
  columns.any(rival => splits.strongest_split(rival, other).strength >= strength)
}

test "the counts match a plain loop over every shuffle and feature" (rows: WideRows, seed: Int) {
  columns = columns_of(rows)
  real = real_of(rows)

  // A part takes a batch in each turn. The last count has more batches than there are parts, so
  // some part has to add up its turns.
  plan = Plan { seed, count: each<Count>(19, 65, part_count * batches.width + 1) }
  all = List.filled_by(plan.count, index => shuffle_of(real, [], seed, index))
  expect count_matches(columns, real, [], plan).counts
    == columns.map(column => all.count(other => is_matched(column, columns, real, other)))
}

// Each of the 10 should come up 500 times, give or take 21.
test "every assignment is as likely as any other" {
  real = Allocation([:first, :second, :first, :second, :second])
  var counts = Map<List<Group>, Int>()
  for index in 0..5000 { counts.increment(shuffle_of(real, [], 1, index).groups) }
  expect counts.size == 10 and counts.all((_, count) => 420 <= count <= 580)
}

test "a shuffle keeps each site's group sizes" (rows: WideRows, seed: Int, index: u16) {
  sites = sites_of(rows)
  layout = Layout(real_of(rows), sites).shuffled(sites, seed, index)
  expect layout == Layout(layout.whole, sites)
  for site in sites {
    expect site.kits.count(kit => layout.whole.groups[kit] == :first)
      == site.kits.count(kit => rows[kit].row.group == :first)
  }
}

// Each of the 3 times 3 should come up 500 times, give or take 21.
test "each site is shuffled fairly, and apart from the others" {
  real = Allocation([:first, :first, :second, :second, :second, :second])
  sites = [Site { name: "a", kits: [0, 2, 4] }, Site { name: "b", kits: [1, 3, 5] }]
  var counts = Map<List<Group>, Int>()
  for index in 0..4500 { counts.increment(shuffle_of(real, sites, 1, index).groups) }
  expect counts.size == 9 and counts.all((_, count) => 420 <= count <= 580)
}

test "one site is shuffled just as the whole trial is" (groups: List<Group>, seed: Int) {
  only = Site { name: "a", kits: List.filled_by(groups.size, kit => Size(kit)) }
  real = Allocation(groups)
  expect shuffle_of(real, [only], seed, 3) == shuffle_of(real, [], seed, 3)
}

// Columns aren't merged here, and each site's allocation is read from the whole trial's.
fn plain_bests(columns: [Column], sites: [Site], allocation: Allocation) -> BestScores {
  var bests = BestScores { whole_trial: 0.0, within_sites: 0.0, pooled: 0.0 }
  for column in columns {
    views = by_site.views(column, sites, allocation)
    score = by_site.score(views)
    bests.within_sites = max(bests.within_sites, score)
    together = Pool(views, sites).strongest_split(Batch.of(allocation))
    bests.pooled = max(bests.pooled, together.strength)
    bests.whole_trial = max(bests.whole_trial, splits.strongest_split(column, allocation).strength)
  }

  bests
}

test "with several sites, every shuffle and feature is ranked in every way" (
  rows: WideRows,
  seed: Int,
) {
  (columns, sites) = (columns_of(rows), sites_of(rows))
  real = real_of(rows)
  plan = Plan { seed, count: each<Count>(19, 32) }  // With a short last batch, and without.
  luck = count_matches(columns, real, sites, plan)
  if sites.size <= 1 {
    expect luck == count_matches(columns, real, [], plan)
    return
  }

  expected = Ranking(
    plain_bests(columns, sites, real),
    List.filled_by(
      plan.count,
      index => plain_bests(columns, sites, shuffle_of(real, sites, seed, index)),
    ),
    by_site.log_choices(rows.size, real.size_of(:first)),
  )

  expect luck.ranking == expected
  expect luck.counts == columns.map(column => {
    expected.matches(:whole_trial, splits.strongest_split(column, real).strength)
  })
}
