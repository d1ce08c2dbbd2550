// Lets the two ways of judging share one allowance for chance. A strength in the whole trial can't
// be compared with a score within sites, so each is judged by its rank among the shuffles.

pub type Way = whole_trial | within_sites

// What the best feature got in one assignment, in each way.
pub data Bests { whole_trial: F64, within_sites: F64 }

// One way's bests, from the lowest. The real assignment's is among them, since the comparison is
// only fair if it's treated like any shuffle. `weight` turns one of them into a surprise.
data Scale { bests: List<F64>, weight: F64 }

// The higher, the rarer: minus the number of assignments that did as well, and then how far it is
// above the median. That breaks ties between the ways, or 19 shuffles could seldom rule out chance.
type Standing = (Int, F64)

fn Scale.standing(self, score: F64) -> Standing {
  as_good = @bests.size - @bests.partition_point(best => best < score)
  (-as_good, (score - @bests[@bests.size / 2]) * @weight)
}

// `standings` has each shuffle's in the way that's better for it, from the lowest.
pub type Ranking { whole_trial: Scale, within_sites: Scale, standings: List<Standing> }

pub fn Ranking.new(real: Bests, shuffled: [Bests], whole_trial_weight: F64) -> Ranking {
  whole_trial = scale_of(real, shuffled, whole_trial_weight, bests => bests.whole_trial)
  within_sites = scale_of(real, shuffled, 1.0, bests => bests.within_sites)
  var standings = shuffled.map(bests => {
    (a, b) = (whole_trial.standing(bests.whole_trial), within_sites.standing(bests.within_sites))
    if a < b { b } else { a }
  })

  standings.sort_by(standing => standing)
  Ranking { whole_trial, within_sites, standings }
}

fn scale_of(real: Bests, shuffled: [Bests], weight: F64, pick: fn(Bests) -> F64) -> Scale {
  var bests = shuffled.map(pick)
  bests.push(pick(real))
  bests.sort_by(best => best)
  Scale { bests, weight }
}

// Returns the number of shuffles in which some feature did as well as this score, in either way.
pub fn Ranking.matches(self, way: Way, score: F64) -> Size {
  standing = match way {
    :whole_trial => @whole_trial.standing(score)
    :within_sites => @within_sites.standing(score)
  }

  @standings.size - @standings.partition_point(other => other < standing)
}
