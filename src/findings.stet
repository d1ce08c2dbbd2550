// Decides which features are reported, and in what order.
import parallel
import ./aspects { Aspect }
import ./assignments { Site }
import ./batches { Batch }
import ./by_site { View }
import ./features { Feature }
import ./pooled { Pool }
import ./ranking { Ranking, Way }
import ./shuffles
import ./splits { Allocation, Column, Split }

// A feature that separates the groups.
pub data Finding {
  feature: Size,   // its position among the features
  aspect: Aspect,  // what has to be made uniform
  evidence: Evidence,
  strength: F64,  // on the scale of its way of judging
  is_perfect: Bool,
  matching_shuffles: Size,  // the shuffles in which some feature was at least as strong
  could_be_chance: Bool,
}

pub type Evidence =
  | whole_trial(Split)
  | within_sites(List<AtSite>)        // the sites where the feature varies, in name order
  | pooled(Split, sites: List<Size>)  // and those sites' positions

pub data AtSite { view: View, verdict: Verdict }
pub data Verdict { split: Split, strength: F64, is_perfect: Bool }

pub fn Finding.way(self) -> Way {
  match @evidence {
    :whole_trial(_) => :whole_trial
    :within_sites(_) => :within_sites
    :pooled(..) => :pooled
  }
}

pub fn Finding.is_within_sites(self) -> Bool { @evidence is :within_sites(_) }

// The real assignment counts as one more shuffle, and chance is ruled out at 1 in 20.
fn could_be_chance(matching_shuffles: Size, shuffle_count: Size) -> Bool {
  20 * (matching_shuffles + 1) > shuffle_count + 1
}

expect not could_be_chance(0, 19) and could_be_chance(1, 19)
expect not could_be_chance(499, 10_000) and could_be_chance(500, 10_000)

// Perfect findings rank first. Then they go by the way of judging, and then by strength. Ties go by
// aspect, so that the summary's order says nothing about the files' names.
pub spec fn may_precede(a: Finding, b: Finding) -> Bool {
  if a.is_perfect != b.is_perfect { return a.is_perfect }
  if a.way() != b.way() { return a.way() is :whole_trial or b.way() is :pooled }
  a.strength > b.strength or (a.strength == b.strength and Int(a.aspect) <= Int(b.aspect))
}

// The shuffles in which some feature did as well as this one does with the sites pooled.
spec fn pooled_count(column: Column, sites: [Site], real: Allocation, ranking: Ranking) -> Size {
  opaque
  matches_pooled(by_site.views(column, sites, real), sites, Batch.of(real), ranking)
}

// Returns each feature that separates the groups perfectly, and then each that does so better than
// chance, in the whole trial, within sites or with the sites pooled.
pub fn find(
  features: [Feature],
  real: Allocation,
  sites: [Site],
  plan: shuffles.Plan,
) -> List<Finding> uses nothing {
  // Every perfect separation is reported, and nothing else is called perfect.
  claim every at in 0..features.size {
    every split: Split {
      if splits.is_exact(split, features[at].column, real.groups) {
        any finding in result {
          finding.feature == at and finding.is_perfect and finding.way() is :whole_trial
        }
      }
    }
  }

  claim every finding in result {
    finding.feature < features.size
      and if finding.evidence is :whole_trial(split) {
        finding.is_perfect == splits.is_exact(split, features[finding.feature].column, real.groups)
      }
  }

  claim every finding in result { finding.way() is not :pooled or not finding.is_perfect }

  // With several sites, so is every feature that's perfect at each site where it varies.
  claim every at in 0..features.size {
    if sites.size > 1 and by_site.is_perfect_in(by_site.views(features[at].column, sites, real)) {
      any finding in result { finding.feature == at and finding.is_perfect }
    }
  }

  // A finding within sites needs several, and a feature that isn't perfect in the whole trial.
  claim every finding in result {
    if finding.is_within_sites() {
      finding.feature < features.size
        and sites.size > 1
        and finding.is_perfect
          == by_site.is_perfect_in(by_site.views(features[finding.feature].column, sites, real))
        and every split: Split {
          not splits.is_exact(split, features[finding.feature].column, real.groups)
        }
    }
  }

  // A finding has the note just if more than 5% of the assignments, with the real one, did as well.
  claim every finding in result {
    finding.could_be_chance == (100 * (finding.matching_shuffles + 1) > 5 * (plan.count + 1))
  }

  // Each finding has its own feature's count, and every feature that beats chance is reported.
  claim before shuffles.count_matches(columns, compared, kept, planned) {
    columns == features.map(feature => feature.column)
      and compared == real
      and kept == sites
      and planned == plan
  }

  claim any shuffles.count_matches returned luck {
    (every finding in result {
      finding.way() is not :whole_trial
        or luck.counts.get(finding.feature) == finding.matching_shuffles
    })
      and every at in 0..features.size {
        if luck.counts.get(at) is some(count) and 100 * (count + 1) <= 5 * (plan.count + 1) {
          any finding in result { finding.feature == at and finding.way() is :whole_trial }
        }
      }
  }

  // The same goes within sites, unless the feature is perfect in the whole trial.
  claim any shuffles.count_matches returned luck {
    every finding in result {
      if finding.is_within_sites() {
        finding.feature < features.size
          and luck.ranking is some(ranking)
          and finding.matching_shuffles
            == matches_within(by_site.views(features[finding.feature].column, sites, real), ranking)
      }
    }
  }

  claim any shuffles.count_matches returned luck {
    every at in 0..features.size {
      if luck.ranking is some(ranking)
          and 100 * (matches_within(by_site.views(features[at].column, sites, real), ranking) + 1)
            <= 5 * (plan.count + 1) {
        any finding in result {
          finding.feature == at and (finding.is_within_sites() or finding.is_perfect)
        }
      }
    }
  }

  // A pooled finding has its own feature's count.
  claim any shuffles.count_matches returned luck {
    every finding in result {
      if finding.way() is :pooled {
        luck.ranking is some(ranking)
          and finding.matching_shuffles
            == pooled_count(features[finding.feature].column, sites, real, ranking)
      }
    }
  }

  // A feature that beats chance when pooled is reported with no note, unless it's perfect in the
  // whole trial.
  claim any shuffles.count_matches returned luck {
    every at in 0..features.size {
      if luck.ranking is some(ranking)
          and 100 * (pooled_count(features[at].column, sites, real, ranking) + 1)
            <= 5 * (plan.count + 1) {
        any finding in result {
          finding.feature == at and (finding.way() is :whole_trial or not finding.could_be_chance)
        }
      }
    }
  }

  // Nothing else is reported, and a finding is blamed on its feature's aspect or on a missing file.
  claim every finding in result {
    (finding.is_perfect or not finding.could_be_chance)
      and (finding.aspect == features[finding.feature].aspect or finding.aspect == :contents)
  }

  claim every at, finding in result {
    every earlier in result[..at] { may_precede(earlier, finding) }
  }

  luck = shuffles.count_matches(features.map(feature => feature.column), real, sites, plan)
  real_batch = Batch.of(real)

  // Matching by word can make many small features, so all the cores sift them first.
  stands_out = parallel.filled_by(features.size, at => {
    luck.ranking is some(ranking)
      and stands_out_at_sites(features[at].column, sites, real, real_batch, ranking, plan)
  })

  var found = List<Finding>()
  for at, feature in features {
    invariant every done in 0..at {
      if luck.ranking is some(ranking)
          and 100 * (matches_within(by_site.views(features[done].column, sites, real), ranking) + 1)
            <= 5 * (plan.count + 1) {
        any kept in found {
          kept.feature == done and (kept.is_within_sites() or kept.is_perfect)
        }
      }
    }

    invariant every kept in found {
      if kept.way() is :pooled {
        not kept.is_perfect
          and kept.feature < features.size
          and luck.ranking is some(ranking)
          and kept.matching_shuffles
            == pooled_count(features[kept.feature].column, sites, real, ranking)
      }
    }

    invariant every done in 0..at {
      if luck.ranking is some(ranking)
          and 100 * (pooled_count(features[done].column, sites, real, ranking) + 1)
            <= 5 * (plan.count + 1) {
        any kept in found {
          kept.feature == done and (kept.way() is :whole_trial or not kept.could_be_chance)
        }
      }
    }

    finding = judge(at, feature, real, luck.counts[at], plan)
    if finding.is_reported() { found.push(finding) }
    if not finding.is_perfect and stands_out[at] and luck.ranking is some(ranking) {
      views = by_site.views(feature.column, sites, real)
      at_sites = judge_within_sites(at, feature, views, real, sites, ranking, plan)
      if at_sites.is_reported() { found.push(at_sites) }

      // Pooling is for the leaks that the other two ways can't tell from chance.
      together = matches_pooled(views, sites, real_batch, ranking)
      prove together == pooled_count(feature.column, sites, real, ranking)
      if finding.could_be_chance
          and at_sites.could_be_chance
          and not could_be_chance(together, plan.count) {
        found.push(pooled_finding(at, feature, views, real, sites, ranking, together, plan))
      }
    }
  }

  prove every finding in found { finding.strength >= 0.0 }

  found.sorted_by(finding => {
    (not finding.is_perfect, Int(finding.way()), -finding.strength, Int(finding.aspect))
  })
}

fn Finding.is_reported(self) -> Bool { @is_perfect or not @could_be_chance }

fn verdict_on(column: Column, allocation: Allocation) -> Verdict {
  claim result.is_perfect == splits.is_exact(result.split, column, allocation.groups)
  claim every split: Split {
    if splits.is_exact(split, column, allocation.groups) { result.is_perfect }
  }

  claim result.strength >= 0.0

  perfect = splits.perfect_split(column, allocation)
  strongest = splits.strongest_split(column, allocation)
  Verdict {
    split: perfect else strongest.split,
    strength: strongest.strength,
    is_perfect: perfect is not none,
  }
}

fn judge(
  at: Size,
  feature: Feature,
  real: Allocation,
  matching_shuffles: Size,
  plan: shuffles.Plan,
) -> Finding {
  claim result.feature == at and result.way() is :whole_trial

  verdict = verdict_on(feature.column, real)
  takes_every_value = verdict.split is :range(0, high) and high == feature.values.size - 1
  Finding {
    feature: at,
    aspect: aspect_to_mend(feature.aspect, takes_every_value),
    evidence: :whole_trial(verdict.split),
    strength: verdict.strength,
    is_perfect: verdict.is_perfect,
    matching_shuffles,
    could_be_chance: could_be_chance(matching_shuffles, plan.count),
  }
}

// Whether the feature is perfect within sites, or beats chance within sites or pooled.
fn stands_out_at_sites(
  column: Column,
  sites: [Site],
  real: Allocation,
  real_batch: Batch,
  ranking: Ranking,
  plan: shuffles.Plan,
) -> Bool {
  claim result
    == (by_site.is_perfect_in(by_site.views(column, sites, real))
      or not could_be_chance(
        matches_within(by_site.views(column, sites, real), ranking),
        plan.count,
      )
      or not could_be_chance(
        matches_pooled(by_site.views(column, sites, real), sites, real_batch, ranking),
        plan.count,
      ))

  views = by_site.views(column, sites, real)
  is_perfect =
    not views.is_empty() and views.all(view => verdict_on(view.column, view.real).is_perfect)
  is_perfect
    or not could_be_chance(matches_within(views, ranking), plan.count)
    or not could_be_chance(matches_pooled(views, sites, real_batch, ranking), plan.count)
}

fn judge_within_sites(
  at: Size,
  feature: Feature,
  views: [View],
  real: Allocation,
  sites: [Site],
  ranking: Ranking,
  plan: shuffles.Plan,
) -> Finding {
  claim result.feature == at and result.is_within_sites() and result.strength >= 0.0
  claim result.is_perfect == by_site.is_perfect_in(views)
  claim result.matching_shuffles == matches_within(views, ranking)

  judged = views.map(view => AtSite { view, verdict: verdict_on(view.column, view.real) })
  is_perfect = not judged.is_empty() and judged.all(each => each.verdict.is_perfect)
  matching_shuffles = matches_within(views, ranking)

  // Would the finding stand among just the kits that have the file?
  holders = views.map(view => with_readings(sites[view.site], view))
  held = by_site.views(feature.column, holders, real)
  would_stand = if is_perfect {
    not held.is_empty()
  } else {
    not could_be_chance(matches_within(held, ranking), plan.count)
  }

  Finding {
    feature: at,
    aspect: aspect_to_mend(feature.aspect, not would_stand),
    evidence: :within_sites(judged),
    strength: by_site.score(views),
    is_perfect,
    matching_shuffles,
    could_be_chance: could_be_chance(matching_shuffles, plan.count),
  }
}

fn matches_within(views: [View], ranking: Ranking) -> Size {
  ranking.matches(:within_sites, by_site.score(views))
}

fn pooled_finding(
  at: Size,
  feature: Feature,
  views: [View],
  real: Allocation,
  sites: [Site],
  ranking: Ranking,
  matching_shuffles: Size,
  plan: shuffles.Plan,
) -> Finding {
  claim result.feature == at and result.way() is :pooled and result.strength >= 0.0
  claim not result.is_perfect and result.matching_shuffles == matching_shuffles
  claim result.could_be_chance == could_be_chance(matching_shuffles, plan.count)
  claim result.aspect == feature.aspect or result.aspect == :contents

  batch = Batch.of(real)
  strongest = Pool(views, sites).strongest_split(batch)

  // Would the finding stand among just the kits that have the file?
  holders = views.map(view => with_readings(sites[view.site], view))
  held = by_site.views(feature.column, holders, real)
  is_only_presence = could_be_chance(matches_pooled(held, holders, batch, ranking), plan.count)
  Finding {
    feature: at,
    aspect: aspect_to_mend(feature.aspect, is_only_presence),
    evidence: :pooled(strongest.split, views.map(view => view.site)),
    strength: strongest.strength,
    is_perfect: false,
    matching_shuffles,
    could_be_chance: could_be_chance(matching_shuffles, plan.count),
  }
}

fn matches_pooled(views: [View], sites: [Site], real: Batch, ranking: Ranking) -> Size {
  ranking.matches(:pooled, Pool(views, sites).strongest_split(real).strength)
}

// Leaves out the kits that have no value.
fn with_readings(site: Site, view: View) -> Site {
  Site { name: site.name, kits: view.column.readings.map(reading => site.kits[reading.kit]) }
}

// If only one group has a file, then its size and time separate the groups too. But making those
// uniform wouldn't help.
fn aspect_to_mend(aspect: Aspect, is_only_presence: Bool) -> Aspect {
  if is_only_presence and aspect is :size | :mode | :owner | :time { :contents } else { aspect }
}
