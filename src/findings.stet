// Decides which features are reported, and in what order.
import parallel
import ./aspects { Aspect }
import ./assignments { Site }
import ./batches { Batch }
import ./by_site { View }
import ./features { Feature }
import ./pooled { Pool }
import ./ranking { Ranking, Way }
import ./shuffles { Luck, Plan }
import ./splits { Allocation, Column, Scored, Split }

// A feature that separates the groups.
pub data Finding {
  feature: Size,   // its position among the features
  aspect: Aspect,  // what has to be made uniform
  evidence: Evidence,
  strength: F64,  // on the scale of its way of judging
  is_perfect: Bool,
  matching_shuffles: Size,  // the shuffles in which some feature was at least as strong
  could_be_chance: Bool,
}

pub type Evidence =
  | whole_trial(Split)
  | within_sites(List<AtSite>)        // the sites where the feature varies, in name order
  | pooled(Split, sites: List<Size>)  // and those sites' positions

pub data AtSite { view: View, verdict: Verdict }
pub data Verdict { split: Split, strength: F64, is_perfect: Bool }

pub fn Finding.way(self) -> Way {
  match @evidence {
    :whole_trial(_) => :whole_trial
    :within_sites(_) => :within_sites
    :pooled(..) => :pooled
  }
}

pub fn Finding.is_within_sites(self) -> Bool { @evidence is :within_sites(_) }

// The real assignment counts as one more shuffle, and chance is ruled out at 1 in 20.
fn could_be_chance(matching_shuffles: Size, shuffle_count: Size) -> Bool {
  20 * (matching_shuffles + 1) > shuffle_count + 1
}

expect not could_be_chance(0, 19) and could_be_chance(1, 19)
expect not could_be_chance(499, 10_000) and could_be_chance(500, 10_000)

// Perfect findings rank first. Then they go by the way of judging, and then by strength. Ties go by
// aspect, so that the summary's order says nothing about the files' names.
pub spec fn may_precede(a: Finding, b: Finding) -> Bool {
  if a.is_perfect != b.is_perfect { return a.is_perfect }
  if a.way() != b.way() { return a.way() is :whole_trial or b.way() is :pooled }
  a.strength > b.strength or (a.strength == b.strength and Int(a.aspect) <= Int(b.aspect))
}

// Some split gets every kit of the whole trial right.
spec fn is_separable(column: Column, real: Allocation) -> Bool {
  any split: Split { splits.is_exact(split, column, real.groups) }
}

// The finding is called perfect just if it is. One within sites needs several, and a feature that
// isn't perfect in the whole trial.
spec fn has_right_degree(
  finding: Finding,
  column: Column,
  real: Allocation,
  sites: [Site],
) -> Bool {
  match finding.evidence {
    :whole_trial(split) => finding.is_perfect == splits.is_exact(split, column, real.groups)
    :within_sites(_) => sites.size > 1
      and not is_separable(column, real)
      and finding.is_perfect == by_site.is_perfect_in(by_site.views(column, sites, real))
    :pooled(..) => not finding.is_perfect
  }
}

// The finding has the note just if it doesn't beat chance, and then it has to be perfect.
spec fn has_right_note(finding: Finding, plan: Plan) -> Bool {
  finding.could_be_chance == not beats_chance(finding.matching_shuffles, plan)
    and (finding.is_perfect or not finding.could_be_chance)
}

// At most 5% of the assignments, with the real one, did as well. This is spelled out apart from
// `could_be_chance`, so that one slip can't change both.
spec fn beats_chance(matching_shuffles: Int, plan: Plan) -> Bool {
  100 * (matching_shuffles + 1) <= 5 * (plan.count + 1)
}

// The finding has its own feature's count, in its own way of judging.
spec fn has_own_count(
  finding: Finding,
  column: Column,
  real: Allocation,
  sites: [Site],
  luck: Luck,
) -> Bool {
  count = finding.matching_shuffles
  match finding.way() {
    :whole_trial => luck.counts.get(finding.feature) == count
    :within_sites =>
      luck.ranking is some(ranking) and within_count(column, sites, real, ranking) == count
    :pooled => luck.ranking is some(ranking) and pooled_count(column, sites, real, ranking) == count
  }
}

// The shuffles in which some feature did as well as this one does within sites.
spec fn within_count(column: Column, sites: [Site], real: Allocation, ranking: Ranking) -> Size {
  opaque
  matches_within(by_site.views(column, sites, real), ranking)
}

// And as well as it does with the sites pooled.
spec fn pooled_count(column: Column, sites: [Site], real: Allocation, ranking: Ranking) -> Size {
  opaque
  matches_pooled(by_site.views(column, sites, real), sites, Batch.of(real), ranking)
}

// Returns each feature that separates the groups perfectly, and then each that does so better than
// chance, in the whole trial, within sites or with the sites pooled.
pub fn find(features: [Feature], real: Allocation, sites: [Site], plan: Plan) -> List<Finding>
    uses nothing {
  // Every perfect separation is reported.
  claim every at in 0..features.size {
    if is_separable(features[at].column, real) {
      any finding in result {
        finding.feature == at and finding.is_perfect and finding.way() is :whole_trial
      }
    }
  }

  // With several sites, so is every feature that's perfect at each site where it varies.
  claim every at in 0..features.size {
    if sites.size > 1 and by_site.is_perfect_in(by_site.views(features[at].column, sites, real)) {
      any finding in result { finding.feature == at and finding.is_perfect }
    }
  }

  // Nothing else is called perfect.
  claim every finding in result {
    finding.feature < features.size
      and has_right_degree(finding, features[finding.feature].column, real, sites)
  }

  // Each has the right note, and is blamed on its feature's aspect or on a missing file.
  claim every finding in result {
    has_right_note(finding, plan)
      and (finding.aspect == features[finding.feature].aspect or finding.aspect == :contents)
  }

  // The shuffles are tried on every feature, as planned.
  claim before shuffles.count_matches(columns, compared, kept, planned) {
    columns == features.map(feature => feature.column)
      and compared == real
      and kept == sites
      and planned == plan
  }

  claim any shuffles.count_matches returned luck {
    every finding in result {
      has_own_count(finding, features[finding.feature].column, real, sites, luck)
    }
  }

  // Every feature that beats chance in the whole trial is reported.
  claim any shuffles.count_matches returned luck {
    every at in 0..features.size {
      if luck.counts.get(at) is some(count) and beats_chance(count, plan) {
        any finding in result { finding.feature == at and finding.way() is :whole_trial }
      }
    }
  }

  // The same goes within sites, unless the feature is perfect in the whole trial.
  claim any shuffles.count_matches returned luck {
    every at, feature in features {
      if luck.ranking is some(ranking)
          and beats_chance(within_count(feature.column, sites, real, ranking), plan) {
        any finding in result {
          finding.feature == at and (finding.is_within_sites() or finding.is_perfect)
        }
      }
    }
  }

  // A feature that beats chance when pooled is reported with no note, unless it's perfect in the
  // whole trial.
  claim any shuffles.count_matches returned luck {
    every at, feature in features {
      if luck.ranking is some(ranking)
          and beats_chance(pooled_count(feature.column, sites, real, ranking), plan) {
        any finding in result {
          finding.feature == at and (finding.way() is :whole_trial or not finding.could_be_chance)
        }
      }
    }
  }

  claim every at, finding in result {
    every earlier in result[..at] { may_precede(earlier, finding) }
  }

  luck = shuffles.count_matches(features.map(feature => feature.column), real, sites, plan)
  trial = Trial { features, real, real_batch: Batch.of(real), sites, plan, luck }

  // Matching by word can make many small features, so all the cores share them.
  ranked(parallel.filled_by(features.size, at => trial.findings_on(at)))
}

// Joins the features' findings in the order of the report.
fn ranked(by_feature: [List<Finding>]) -> List<Finding> {
  proved require every own in by_feature {
    every finding in own { finding.strength >= 0.0 }
  }

  // None is lost or added.
  claim every own in by_feature {
    every finding in own {
      any kept in result { identical(kept, finding) }
    }
  }

  claim every kept in result {
    any own in by_feature {
      any finding in own { identical(kept, finding) }
    }
  }

  claim every at, finding in result {
    every earlier in result[..at] { may_precede(earlier, finding) }
  }

  by_feature.flat_map(own => own).sorted_by(finding => {
    (not finding.is_perfect, Int(finding.way()), -finding.strength, Int(finding.aspect))
  })
}

// The features, and all that they're judged against.
data Trial {
  features: [Feature],
  real: read Allocation,
  real_batch: Batch,  // the real assignment in every lane
  sites: [Site],
  plan: Plan,
  luck: read Luck,
}

// Tries each way of judging on the feature at this position.
fn Trial.findings_on(self, at: Size) -> List<Finding> {
  proved require at < @features.size and @real_batch == Batch.of(@real)
  proved require (@luck.ranking is not none) == (@sites.size > 1)

  // These are one feature's share of the claims on `find`.
  claim every finding in result {
    finding.feature == at
      and finding.strength >= 0.0
      and has_right_degree(finding, @features[at].column, @real, @sites)
      and has_right_note(finding, @plan)
      and (finding.aspect == @features[at].aspect or finding.aspect == :contents)
      and has_own_count(finding, @features[at].column, @real, @sites, @luck)
  }

  claim if is_separable(@features[at].column, @real) {
    any finding in result { finding.is_perfect and finding.way() is :whole_trial }
  }

  claim if @sites.size > 1
      and by_site.is_perfect_in(by_site.views(@features[at].column, @sites, @real)) {
    any finding in result { finding.is_perfect }
  }

  claim if @luck.counts.get(at) is some(count) and beats_chance(count, @plan) {
    any finding in result { finding.way() is :whole_trial }
  }

  claim if @luck.ranking is some(ranking)
      and beats_chance(within_count(@features[at].column, @sites, @real, ranking), @plan) {
    any finding in result { finding.is_within_sites() or finding.is_perfect }
  }

  claim if @luck.ranking is some(ranking)
      and beats_chance(pooled_count(@features[at].column, @sites, @real, ranking), @plan) {
    any finding in result { finding.way() is :whole_trial or not finding.could_be_chance }
  }

  var found = List<Finding>()
  if @judge_whole_trial(at) is some(finding) { found.push(finding) }
  if found.any(finding => finding.is_perfect) { return found }

  ranking = @luck.ranking else return found
  views = by_site.views(@features[at].column, @sites, @real)
  if @judge_within_sites(at, views, ranking) is some(finding) { found.push(finding) }

  // Pooling is for the leaks that the other two ways can't tell from chance.
  if found.any(finding => not finding.could_be_chance) { return found }
  if @judge_pooled(at, views, ranking) is some(finding) { found.push(finding) }
  found
}

// How well a feature does in one way of judging. Most features get no further, so the evidence and
// the blame, which cost more, are worked out only for a grade that's reported.
data Grade { strength: F64, is_perfect: Bool, matching_shuffles: Size }

fn Grade.is_reported(self, plan: Plan) -> Bool {
  @is_perfect or not could_be_chance(@matching_shuffles, plan.count)
}

fn Trial.judge_whole_trial(self, at: Size) -> Finding? {
  Verdict { split, strength, is_perfect } = verdict_on(@features[at].column, @real)
  grade = Grade { strength, is_perfect, matching_shuffles: @luck.counts[at] }
  if not grade.is_reported(@plan) { return none }

  takes_every_value = split is :range(0, high) and high == @features[at].values.size - 1
  @finding(at, grade, :whole_trial(split), is_only_presence: takes_every_value)
}

fn Trial.judge_within_sites(self, at: Size, views: [View], ranking: Ranking) -> Finding? {
  strength = by_site.score(views)
  matching_shuffles = ranking.matches(:within_sites, strength)
  grade = Grade { strength, is_perfect: is_perfect_at_each(views), matching_shuffles }
  if not grade.is_reported(@plan) { return none }

  judged = views.map(view => AtSite { view, verdict: verdict_on(view.column, view.real) })
  stands = @stands_among_holders(at, views, grade, (held, _) => matches_within(held, ranking))
  @finding(at, grade, :within_sites(judged), is_only_presence: not stands)
}

fn Trial.judge_pooled(self, at: Size, views: [View], ranking: Ranking) -> Finding? {
  Scored { split, strength } = Pool(views, @sites).strongest_split(@real_batch)
  matching_shuffles = ranking.matches(:pooled, strength)
  grade = Grade { strength, is_perfect: false, matching_shuffles }
  if not grade.is_reported(@plan) { return none }

  stands = @stands_among_holders(at, views, grade, (held, holders) => {
    matches_pooled(held, holders, @real_batch, ranking)
  })

  @finding(at, grade, :pooled(split, views.map(view => view.site)), is_only_presence: not stands)
}

fn Trial.finding(
  self,
  at: Size,
  grade: Grade,
  take evidence: Evidence,
  is_only_presence: Bool,
) -> Finding {
  Finding {
    feature: at,
    aspect: aspect_to_mend(@features[at].aspect, is_only_presence),
    evidence,
    strength: grade.strength,
    is_perfect: grade.is_perfect,
    matching_shuffles: grade.matching_shuffles,
    could_be_chance: could_be_chance(grade.matching_shuffles, @plan.count),
  }
}

// Whether a finding within sites, or a pooled one, would stand among just the kits that have the
// file. `matches_of` counts the shuffles in the finding's own way of judging.
fn Trial.stands_among_holders(
  self,
  at: Size,
  views: [View],
  grade: Grade,
  matches_of: fn([View], [Site]) -> Size,
) -> Bool {
  holders = views.map(view => with_readings(@sites[view.site], view))
  held = by_site.views(@features[at].column, holders, @real)
  if grade.is_perfect { return not held.is_empty() }
  not could_be_chance(matches_of(held, holders), @plan.count)
}

fn verdict_on(column: Column, allocation: Allocation) -> Verdict {
  claim result.is_perfect == splits.is_exact(result.split, column, allocation.groups)
  claim every split: Split {
    if splits.is_exact(split, column, allocation.groups) { result.is_perfect }
  }

  claim result.strength >= 0.0

  perfect = splits.perfect_split(column, allocation)
  strongest = splits.strongest_split(column, allocation)
  Verdict {
    split: perfect else strongest.split,
    strength: strongest.strength,
    is_perfect: perfect is not none,
  }
}

fn is_perfect_at_each(views: [View]) -> Bool {
  claim result == by_site.is_perfect_in(views)

  not views.is_empty()
    and views.all(view => splits.perfect_split(view.column, view.real) is not none)
}

fn matches_within(views: [View], ranking: Ranking) -> Size {
  ranking.matches(:within_sites, by_site.score(views))
}

fn matches_pooled(views: [View], sites: [Site], real: Batch, ranking: Ranking) -> Size {
  ranking.matches(:pooled, Pool(views, sites).strongest_split(real).strength)
}

// Leaves out the kits that have no value.
fn with_readings(site: Site, view: View) -> Site {
  Site { name: site.name, kits: view.column.readings.map(reading => site.kits[reading.kit]) }
}

// If only one group has a file, then its size and time separate the groups too. But making those
// uniform wouldn't help.
fn aspect_to_mend(aspect: Aspect, is_only_presence: Bool) -> Aspect {
  if is_only_presence and aspect is :size | :mode | :owner | :time { :contents } else { aspect }
}
