test "a shuffle keeps the sizes of the groups" (groups: List<Group>, seed: Int, index: u16) {
  allocation = shuffled(Allocation(groups), seed, index)
  expect allocation.groups.size == groups.size
  expect allocation.groups.count(group => group == :first) == groups.count(group => group == :first)
}

fn perfect_count(columns: [Column], seed: Int) -> Int {
  real = Allocation([:first, :first, :first, :second, :second, :second])
  count_matches(columns, real, Plan { seed, count: 2000 })[0]
}

// There are 20 ways to choose three kits of six, and each of these columns separates two of them.
test "luck grows with the number of different features" {
  halves = Column([[0, 1, 2], [3, 4, 5]], 6)
  evens = Column([[0, 2, 4], [1, 3, 5]], 6)
  expect 160 <= perfect_count([halves], 1) <= 240
  expect 345 <= perfect_count([halves, evens], 1) <= 455
  expect perfect_count([halves, halves], 1) == perfect_count([halves], 1)
  expect perfect_count([halves], 2) != perfect_count([halves], 1)
}
