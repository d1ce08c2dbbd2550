// Decides which features are reported, and in what order.
import ./aspects { Aspect }
import ./assignments { Site }
import ./features { Feature }
import ./shuffles
import ./splits { Allocation, Split }

// A feature that separates the groups.
pub data Finding {
  feature: Size,   // its position among the features
  aspect: Aspect,  // what has to be made uniform
  split: Split,
  strength: F64,
  is_perfect: Bool,
  matching_shuffles: Size,  // the shuffles in which some feature was at least as strong
  could_be_chance: Bool,
}

// The real assignment counts as one more shuffle, and chance is ruled out at 1 in 20.
fn could_be_chance(matching_shuffles: Size, shuffle_count: Size) -> Bool {
  20 * (matching_shuffles + 1) > shuffle_count + 1
}

expect not could_be_chance(0, 19) and could_be_chance(1, 19)
expect not could_be_chance(499, 10_000) and could_be_chance(500, 10_000)

// Perfect findings rank first, and then the stronger ones. Ties go by aspect, so that the summary's
// order says nothing about the files' names.
pub spec fn may_precede(a: Finding, b: Finding) -> Bool {
  if a.is_perfect != b.is_perfect { return a.is_perfect }
  a.strength > b.strength or (a.strength == b.strength and Int(a.aspect) <= Int(b.aspect))
}

// Returns each feature that separates the groups perfectly, and then each that does so better than
// chance, with the strongest first.
pub fn find(
  features: [Feature],
  real: Allocation,
  sites: [Site],
  plan: shuffles.Plan,
) -> List<Finding> uses nothing {
  // Every perfect separation is reported, and nothing else is called perfect.
  claim every at in 0..features.size {
    every split: Split {
      if splits.is_exact(split, features[at].column, real.groups) {
        any finding in result { finding.feature == at and finding.is_perfect }
      }
    }
  }

  claim every finding in result {
    finding.feature < features.size
      and finding.is_perfect
        == splits.is_exact(finding.split, features[finding.feature].column, real.groups)
  }

  // A finding has the note just if more than 5% of the assignments, with the real one, did as well.
  claim every finding in result {
    finding.could_be_chance == (100 * (finding.matching_shuffles + 1) > 5 * (plan.count + 1))
  }

  // Each finding has its own feature's count, and every feature that beats chance is reported.
  claim before shuffles.count_matches(columns, compared, kept, planned) {
    columns == features.map(feature => feature.column)
      and compared == real
      and kept == sites
      and planned == plan
  }

  claim any shuffles.count_matches returned luck {
    (every finding in result {
      luck.counts.get(finding.feature) == finding.matching_shuffles
    })
      and every at in 0..features.size {
        if luck.counts.get(at) is some(count) and 100 * (count + 1) <= 5 * (plan.count + 1) {
          any finding in result { finding.feature == at }
        }
      }
  }

  // Nothing else is reported, and a finding is blamed on its feature's aspect or on a missing file.
  claim every finding in result {
    (finding.is_perfect or not finding.could_be_chance)
      and (finding.aspect == features[finding.feature].aspect or finding.aspect == :contents)
  }

  claim every at in 1..result.size { may_precede(result[at - 1], result[at]) }

  luck = shuffles.count_matches(features.map(feature => feature.column), real, sites, plan)
  var found = List<Finding>()
  for at, feature in features {
    finding = judge(at, feature, real, luck.counts[at], plan)
    if finding.is_perfect or not finding.could_be_chance { found.push(finding) }
  }

  prove every finding in found { finding.strength >= 0.0 }

  found.sorted_by(finding => (not finding.is_perfect, -finding.strength, Int(finding.aspect)))
}

fn judge(
  at: Size,
  feature: Feature,
  real: Allocation,
  matching_shuffles: Size,
  plan: shuffles.Plan,
) -> Finding {
  perfect = splits.perfect_split(feature.column, real)
  strongest = splits.strongest_split(feature.column, real)
  split = perfect else strongest.split
  Finding {
    feature: at,
    aspect: aspect_to_mend(feature, split),
    split,
    strength: strongest.strength,
    is_perfect: perfect is not none,
    matching_shuffles,
    could_be_chance: could_be_chance(matching_shuffles, plan.count),
  }
}

// If only one group has a file, then its size and time separate the groups too. But making those
// uniform wouldn't help.
fn aspect_to_mend(feature: Feature, split: Split) -> Aspect {
  takes_every_value = split is :range(0, high) and high == feature.values.size - 1
  if takes_every_value and feature.aspect is :size | :mode | :owner | :time { return :contents }

  feature.aspect
}
