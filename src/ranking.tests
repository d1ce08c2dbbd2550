type Small = u8 where it <= 9
type Scores = [Small; 3]
type Shuffled = List<Scores> where it.size <= 40

fn bests_of(scores: Scores) -> BestScores {
  BestScores {
    whole_trial: F64(scores[0]) / 10.0,
    within_sites: F64(scores[1]),
    pooled: F64(scores[2]),
  }
}

fn fewest_matches(real: BestScores, shuffled: [BestScores]) -> Size? {
  ranking = Ranking(real, shuffled, 7.0)
  Way.all.map(way => ranking.matches(way, real.of(way))).min()
}

// In a harmless trial, any of the assignments is as likely as another to be the real one.
test "of any assignments, only one can beat all the others, and so on" (drawn: Shuffled) {
  all = drawn.map(scores => bests_of(scores))
  counts = List.filled_by(all.size, real => {
    fewest_matches(all[real], all[..real] + all[real + 1..]) else panic("there's no way")
  })

  for limit in 1..=all.size { expect counts.count(count => count < limit) <= limit }
}

test "each other way adds to a count, but no more than as many again" (
  real: Scores,
  drawn: Shuffled,
) {
  other_ways = each(1, 2)
  used = drawn.map(scores => if other_ways == 2 { scores } else { [scores[0], scores[1], real[2]] })
  ranking = Ranking(bests_of(real), used.map(scores => bests_of(scores)), 7.0)
  for at, way in Way.all {
    alone = used.count(scores => scores[at] >= real[at])
    expect alone <= ranking.matches(way, bests_of(real).of(way)) <= alone + other_ways * (alone + 1)
  }
}

// A language that goes with a site's share of placebo is as strong in every shuffle.
test "a way that's the same in every shuffle takes nothing from another" (
  real: Small,
  scores: List<Small>,
) {
  ranking = Ranking(bests_of([9, real, 0]), scores.map(score => bests_of([9, score, 0])), 7.0)
  expect ranking.matches(:within_sites, F64(real)) == scores.count(score => score >= real)
  expect ranking.matches(:whole_trial, 0.9) == scores.size
}

test "a plain leak beats all of 19 shuffles, in any way" {
  shuffled = List.filled_by(19, at => BestScores {
    whole_trial: F64(at) / 100.0,
    within_sites: F64(19 - at) / 10.0,
    pooled: F64(at * 7 % 19) / 10.0,
  })

  usual = BestScores { whole_trial: 0.1, within_sites: 1.0, pooled: 1.0 }
  expect fewest_matches(BestScores { ..usual, whole_trial: 0.9 }, shuffled) == 0
  expect fewest_matches(BestScores { ..usual, within_sites: 9.0 }, shuffled) == 0
  expect fewest_matches(BestScores { ..usual, pooled: 9.0 }, shuffled) == 0
}
