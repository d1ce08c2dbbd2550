type Small = u8 where it <= 9
type Pairs = List<(Small, Small)> where it.size <= 40

fn bests_of(pair: (Small, Small)) -> Bests {
  Bests { whole_trial: F64(pair.0) / 10.0, within_sites: F64(pair.1) }
}

fn fewest_matches(real: Bests, shuffled: [Bests]) -> Size {
  ranking = Ranking(real, shuffled, 7.0)
  min(
    ranking.matches(:whole_trial, real.whole_trial),
    ranking.matches(:within_sites, real.within_sites),
  )
}

// In a harmless trial, any of the assignments is as likely as another to be the real one.
test "of any assignments, only one can beat all the others, and so on" (pairs: Pairs) {
  all = pairs.map(pair => bests_of(pair))
  counts =
    List.filled_by(all.size, real => fewest_matches(all[real], all[..real] + all[real + 1..]))
  for limit in 1..=all.size { expect counts.count(count => count < limit) <= limit }
}

test "the other way adds to a count, but no more than doubles it" (
  real: (Small, Small),
  pairs: Pairs,
) {
  shuffled = pairs.map(pair => bests_of(pair))
  bests = bests_of(real)
  ranking = Ranking(bests, shuffled, 7.0)
  for (count, alone) in [
    (ranking.matches(:whole_trial, bests.whole_trial), pairs.count(pair => pair.0 >= real.0)),
    (ranking.matches(:within_sites, bests.within_sites), pairs.count(pair => pair.1 >= real.1)),
  ] {
    expect alone <= count <= 2 * alone + 1
  }
}

// A language that goes with a site's share of placebo is as strong in every shuffle.
test "a way that's the same in every shuffle takes nothing from the other" (
  real: Small,
  scores: List<Small>,
) {
  ranking = Ranking(bests_of((9, real)), scores.map(score => bests_of((9, score))), 7.0)
  expect ranking.matches(:within_sites, F64(real)) == scores.count(score => score >= real)
  expect ranking.matches(:whole_trial, 0.9) == scores.size
}

test "a plain leak beats all of 19 shuffles, in either way" {
  shuffled = List.filled_by(19, at => Bests {
    whole_trial: F64(at) / 100.0,
    within_sites: F64(19 - at) / 10.0,
  })

  expect fewest_matches(Bests { whole_trial: 0.9, within_sites: 1.0 }, shuffled) == 0
  expect fewest_matches(Bests { whole_trial: 0.1, within_sites: 9.0 }, shuffled) == 0
}
