// The coordinator's private report, which names the files and shows each group's values.
import printf
import ./assignments { Assignments, Group }
import ./features { Feature, Measured, Paired, max_paired_documents }
import ./findings { AtSite, Finding }
import ./shuffles { Plan }
import ./splits { Column, Reading }
import ./summary

// If a group has more values than this, only its lowest and highest are shown.
const max_values_shown = 4

// A finding within sites shows the values at this many, where the rough chance is lowest.
const max_sites_shown = 3

// Equal chances, such as 2 in 4 and 3 in 6, can get surprises that differ by rounding.
const tie_margin = 1e-9

fn pairs_note(paired: Paired) -> Text {
  too_many = "The kits have more than {max_paired_documents} documents in common"
  match paired {
    :every_pair => ""
    :some_pairs => "{too_many}, so the times of only some pairs were compared.\n"
    :no_pairs => "{too_many}, so the times of no pairs were compared.\n"
  }
}

pub fn text(found: [Finding], measured: Measured, list: Assignments, plan: Plan) -> Text {
  // Every finding has an entry, under its own feature's title.
  claim every index, finding in found {
    finding.feature < measured.features.size
      and result.contains(entry(index + 1, finding, measured.features[finding.feature], list, plan))
  }

  claim result.contains(pairs_note(measured.paired))

  features = measured.features
  telling = Set.of(found.map(finding => finding.feature))
  counts = summary.Counts(list)
  var out = """
    Does the Folder Tell: PRIVATE report
    This can unblind the trial. Keep it with the list of assignments.
    {summary.describe_run(counts, plan)}{names_to_come(list)}
    Features that vary: {features.size}. Features that separate the groups: {telling.size}.
    {note_on_sites(list)}

    """

  if found.is_empty() { out.add("{summary.nothing_found(counts)}\n\n") }
  for index, finding in found {
    invariant every at in 0..index {
      found[at].feature < features.size
        and out.contains(entry(at + 1, found[at], features[found[at].feature], list, plan))
    }

    out.add(entry(index + 1, finding, features[finding.feature], list, plan))
  }

  out.add(pairs_note(measured.paired))
  out + "{summary.scope_note}\n"
}

fn names_to_come(list: Assignments) -> Text {
  if list.to_come.is_empty() { return "" }
  "\nNot checked: {list.to_come.map(kit => quoted(kit)).join(", ")}."
}

fn note_on_sites(list: Assignments) -> Text {
  skipped = list.sites.filter(site => not site.has_both(list.groups))
  if skipped.is_empty() { return "" }
  names = skipped.map(site => quoted(site.name)).join(", ")
  "Sites with only one group, which count only in the whole trial: {names}.\n"
}

fn quoted(name: Str) -> Text { "\"{printf.replace_control_chars(name)}\"" }

// A name may hold a line break or a terminal's escape, so those are replaced.
fn entry(rank: Int, finding: Finding, feature: Feature, list: Assignments, plan: Plan) -> Text {
  // It begins with the title and the degree. The words are spelled out, so that a slip in the
  // code's own can't change them.
  claim result.bytes.starts_with(
    "{rank}. {printf.replace_control_chars(feature.title)}: ".bytes
      + (if finding.is_perfect { "perfect separation" } else { "partial separation" }).bytes
      + (if finding.is_within_sites() { " within sites\n" } else { "\n" }).bytes
  )

  // Between the count of shuffles and the advice is the note, just if chance could explain it.
  claim result.bytes.ends_with(
    " shuffles.\n".bytes
      + (if finding.could_be_chance { "   Note: chance could explain this.\n" } else { "" }).bytes
      + "   {finding.aspect.advice}\n\n".bytes
  )

  title = printf.replace_control_chars(feature.title)
  var out = "{rank}. {title}: {summary.degree(finding.is_perfect, finding.is_within_sites())}\n"
  out.add(match finding.evidence {
    :whole_trial(split) => details(split, feature, list, "   ")
    :within_sites(judged) => details_by_site(judged, feature, list)
    :pooled(split, sites) => pooled_details(split, sites, feature, list)
  })

  measure = match finding.way() {
    :whole_trial => "Strength"
    :within_sites => "Combined strength"
    :pooled => "Pooled strength"
  }

  out.add(
    "   {measure}: {finding.strength.to_fixed(2)}. Some feature was as strong in "
      + "{finding.matching_shuffles.with_commas()} of {Int(plan.count).with_commas()} shuffles.\n"
  )

  if finding.could_be_chance { out.add("   {summary.chance_note}\n") }
  out + "   {finding.aspect.advice}\n\n"
}

fn details_by_site(judged: [AtSite], feature: Feature, list: Assignments) -> Text {
  perfect = judged
    .filter(each => each.verdict.is_perfect)
    .map(each => quoted(list.sites[each.view.site].name))

  var out = "   Varies at {judged.size.with_noun("site", "sites")}. "
  out.add(
    if perfect.is_empty() {
      "Perfect at none.\n"
    } else {
      "Perfect at {perfect.size.with_commas()}: {perfect.join(", ")}.\n"
    }
  )
  surprises = judged.map(each => each.view.surprise(each.verdict.strength))
  for at in most_surprising(surprises) { out.add(details_at(judged[at], feature, list)) }
  out
}

// Returns the positions of the sites to show, from the most surprising. The earlier one wins a tie.
fn most_surprising(surprises: [F64]) -> List<Int> {
  var left = List.filled_by(surprises.size, at => at), shown = List<Int>()
  while shown.size < max_sites_shown and left.map(at => surprises[at]).max() is some(most) {
    next = left.find_where(at => surprises[at] >= most - tie_margin) else panic("a surprise is NaN")
    shown.push(left.remove(next))
  }

  shown
}

// Describes the site as if its kits were the whole trial.
fn details_at(judged: AtSite, feature: Feature, list: Assignments) -> Text {
  site = list.sites[judged.view.site]
  own_feature = Feature {
    aspect: feature.aspect,
    title: feature.title,
    values: judged.view.levels.map(level => feature.values[level]),
    column: judged.view.column,
  }

  "   At {quoted(site.name)}, with strength {judged.verdict.strength.to_fixed(2)}:\n"
    + details(judged.verdict.split, own_feature, cut_down(list, site.kits), "      ")
}

// Describes these sites as if their kits were the whole trial, since the others would blur the
// split.
fn pooled_details(split: splits.Split, sites: [Size], feature: Feature, list: Assignments) -> Text {
  own_kits = sites.flat_map(site => list.sites[site].kits)
  levels = feature.column.level_by_kit()
  var holders = List.filled(feature.values.size, List<Size>())
  for place, kit in own_kits {
    if levels[kit] is some(level) { holders[level].push(place) }
  }

  own_feature = Feature { ..feature, column: Column(holders, own_kits.size) }
  "   Varies at {sites.size.with_noun("site", "sites")}. Among their kits:\n"
    + details(split, own_feature, cut_down(list, own_kits), "      ")
}

fn cut_down(list: Assignments, kept: [Size]) -> Assignments {
  Assignments {
    kits: kept.map(kit => list.kits[kit]),
    groups: kept.map(kit => list.groups[kit]),
    first_name: list.first_name,
    second_name: list.second_name,
  }
}

fn details(split: splits.Split, feature: Feature, list: Assignments, indent: Str) -> Text {
  var lines = Group.all.map(group => "{list.name_of(group)}: {values_of(feature, list, group)}")
  lines.push("Split: {describe_split(split, feature, list)}")
  lines.map(line => "{indent}{printf.replace_control_chars(line)}\n").join("")
}

fn values_of(feature: Feature, list: Assignments, group: Group) -> Text {
  readings = readings_of(feature, list, group)
  var counts = Map<Size, Int>()
  for reading in readings { counts.increment(reading.level) }

  var parts = if counts.size <= max_values_shown {
    counts.map((level, count) => "{feature.values[level].describe()} in {kits(count)}")
  } else {
    span = describe_range(feature, readings[0].level, readings[readings.size - 1].level)
    ["{counts.size.with_commas()} values {span} in {kits(readings.size)}"]
  }

  missing = size_of(list, group) - readings.size
  if missing > 0 { parts.push("none in {kits(missing)}") }
  parts.join(", ")
}

fn describe_split(split: splits.Split, feature: Feature, list: Assignments) -> Text {
  :range(low, high) = split else return "no value occurs in both groups."
  shares = Group.all.map(group => {
    picked = readings_of(feature, list, group).count(reading => low <= reading.level <= high)
    "{picked.with_commas()} of {size_of(list, group).with_commas()} {list.name_of(group)}"
  })

  "{describe_range(feature, low, high)} picks out {shares.join(" and ")}."
}

fn describe_range(feature: Feature, low: Size, high: Size) -> Text {
  if low == high { return feature.values[low].describe() }
  "from {feature.values[low].describe()} to {feature.values[high].describe()}"
}

fn readings_of(feature: Feature, list: Assignments, group: Group) -> List<Reading> {
  feature.column.readings.filter(reading => list.groups[reading.kit] == group)
}

fn size_of(list: Assignments, group: Group) -> Int { list.groups.count(each => each == group) }

fn kits(count: Int) -> Text { count.with_noun("kit", "kits") }
