// Lets the ways of judging share one allowance for chance. One way's scores can't be compared with
// another's, so each is judged by its rank among the shuffles.

pub type Way = whole_trial | within_sites | pooled

// What the best feature got in one assignment, in each way.
pub data BestScores { whole_trial: F64, within_sites: F64, pooled: F64 }

fn BestScores.of(self, way: Way) -> F64 {
  match way {
    :whole_trial => @whole_trial
    :within_sites => @within_sites
    :pooled => @pooled
  }
}

// One way's bests, from the lowest. The real assignment's is among them, since the comparison is
// only fair if it's treated like any shuffle. `weight` turns one of them into a surprise.
data Scale { bests: List<F64>, weight: F64 }

// The higher, the rarer: minus the number of assignments that did as well, and then how far it is
// above the median. That breaks ties between the ways, or 19 shuffles could seldom rule out chance.
type Standing = (Int, F64)

fn Scale.standing(self, score: F64) -> Standing {
  as_good = @bests.size - @bests.partition_point(best => best < score)
  (-as_good, (score - @bests[@bests.size / 2]) * @weight)
}

// `scales` has one for each way. `standings` has each shuffle's in the way that's best for it, from
// the lowest.
pub type Ranking { scales: List<Scale>, standings: List<Standing> }

pub fn Ranking.new(real: BestScores, shuffled: [BestScores], whole_trial_weight: F64) -> Ranking {
  scales = Way.all.map(way => Scale {
    bests: (shuffled + [real]).map(bests => bests.of(way)).sorted_by(best => best),
    weight: if way is :whole_trial { whole_trial_weight } else { 1.0 },
  })

  standings = shuffled.map(bests => {
    all = Way.all.map(way => scales[Int(way)].standing(bests.of(way)))
    all.max_by(standing => standing) else panic("there's no way")
  })

  Ranking { scales, standings: standings.sorted_by(standing => standing) }
}

// Returns the number of shuffles in which some feature did as well as this score, in any way.
pub fn Ranking.matches(self, way: Way, score: F64) -> Size {
  standing = @scales[Int(way)].standing(score)
  @standings.size - @standings.partition_point(other => other < standing)
}
