// The summary that can be shown to people who must stay blinded. It's written from headlines, which
// have no room for a kit, a group, a site, a file's name or a value.
import ./aspects { Aspect }
import ./assignments { Assignments }
import ./findings { Finding }
import ./shuffles { Plan }

data Headline { aspect: Aspect, is_perfect: Bool, is_within_sites: Bool, could_be_chance: Bool }

// How many kits were checked, at how many sites, and how many other kits are still to come.
pub data Counts { kits: Size, sites: Size = 0, to_come: Size = 0 }

pub fn Counts.new(list: Assignments) -> Counts {
  Counts { kits: list.kits.size, sites: list.sites.size, to_come: list.to_come.size }
}

// What a reader must see of a finding. The words are spelled out, so that a slip in the code's own
// can't change them.
pub spec fn entry(
  aspect: Aspect,
  is_perfect: Bool,
  is_within_sites: Bool,
  could_be_chance: Bool,
) -> [u8] {
  opaque
  aspect.title.bytes
    + (if is_perfect { ": perfect separation" } else { ": partial separation" }).bytes
    + (if is_within_sites { " within sites\n" } else { "\n" }).bytes
    + (if could_be_chance { "   Note: chance could explain this.\n" } else { "" }).bytes
    + "   {aspect.advice}\n".bytes
}

pub fn text(found: [Finding], counts: Counts, plan: Plan) -> Text {
  // The first finding of each aspect is shown, with the note if chance could explain it.
  claim every at, finding in found {
    if found[..at].all(earlier => earlier.aspect != finding.aspect) {
      result.bytes.contains(
        entry(
          finding.aspect,
          finding.is_perfect,
          finding.is_within_sites(),
          finding.could_be_chance,
        )
      )
    }
  }

  // No finding is played down: it's shown, or an earlier one of its aspect that's at least as bad
  // in both ways.
  claim every at, finding in found {
    any shown in found[..at + 1] {
      shown.aspect == finding.aspect
        and (shown.is_perfect or not finding.is_perfect)
        and (finding.could_be_chance or not shown.could_be_chance)
        and result.bytes.contains(
          entry(shown.aspect, shown.is_perfect, shown.is_within_sites(), shown.could_be_chance)
        )
    }
  }

  headlines = found.map(finding => Headline {
    aspect: finding.aspect,
    is_perfect: finding.is_perfect,
    is_within_sites: finding.is_within_sites(),
    could_be_chance: finding.could_be_chance,
  })

  render(without_repeats(headlines), counts, plan)
}

// Two trials get the same summary if their findings agree in these four ways, whichever kits are
// the placebo, and whichever sites, files and values tell.
pub proof fn hides_the_details(a: [Finding], b: [Finding], counts: Counts, plan: Plan) {
  require a.size == b.size
  require every at in 0..a.size {
    a[at].aspect == b[at].aspect
      and a[at].is_perfect == b[at].is_perfect
      and a[at].is_within_sites() == b[at].is_within_sites()
      and a[at].could_be_chance == b[at].could_be_chance
  }

  claim text(a, counts, plan) == text(b, counts, plan)
}

fn render(headlines: [Headline], counts: Counts, plan: Plan) -> Text {
  claim every headline in headlines {
    result.bytes.contains(
      entry(
        headline.aspect, headline.is_perfect, headline.is_within_sites, headline.could_be_chance,
      )
    )
  }

  run = describe_run(counts, plan)
  var out = "Does the Folder Tell: shareable summary\n{run}\n\n"
  if headlines.is_empty() {
    out.add("{nothing_found(counts)}\n")
  } else {
    out.add("What separates the groups, strongest first:\n")
  }

  for index, headline in headlines {
    invariant every done in headlines[..index] {
      out.bytes.contains(
        entry(done.aspect, done.is_perfect, done.is_within_sites, done.could_be_chance)
      )
    }

    out.add("\n{index + 1}. ")
    out.add(describe(headline))
  }

  out + "\n{scope_note}\n"
}

fn describe(headline: Headline) -> Text {
  claim result.bytes == entry(
    headline.aspect, headline.is_perfect, headline.is_within_sites, headline.could_be_chance,
  )

  var out = "{headline.aspect.title}: {degree(headline.is_perfect, headline.is_within_sites)}\n"
  if headline.could_be_chance { out.add("   {chance_note}\n") }
  out + "   {headline.aspect.advice}\n"
}

// Keeps the first headline of each aspect, and a later one only if it adds something, as the first
// to rule out chance does.
fn without_repeats(headlines: [Headline]) -> List<Headline> {
  claim every headline in result { headlines.has(headline) }
  claim every at, headline in headlines {
    any kept in headlines[..at + 1] { result.has(kept) and kept.stands_for(headline) }
  }

  claim every at, headline in headlines {
    if headlines[..at].all(earlier => earlier.aspect != headline.aspect) { result.has(headline) }
  }

  var kept = List<Headline>()
  for at, headline in headlines {
    invariant every each in kept { headlines[..at].has(each) }

    if not kept.any(earlier => earlier.stands_for(headline)) { kept.push(headline) }
  }

  kept
}

fn Headline.stands_for(self, other: Headline) -> Bool {
  @aspect == other.aspect
    and (@is_perfect or not other.is_perfect)
    and (other.could_be_chance or not @could_be_chance)
}

// The private report uses these words too.

pub const all_clear = "No feature separates the groups perfectly, or better than chance."
pub const chance_note = "Note: chance could explain this."
pub const scope_note = "Not examined: what the documents say, and the files that links lead to."

pub fn nothing_found(counts: Counts) -> Str {
  if counts.to_come == 0 { return all_clear }
  "Nothing tells so far. This isn't an all-clear, so check again when more kits have arrived."
}

pub fn describe_run(counts: Counts, plan: Plan) -> Text {
  shuffles = Int(plan.count).with_commas()
  sites = if counts.sites == 0 { "" } else { " at {counts.sites.with_noun("site", "sites")}" }
  checked = "Checked {counts.kits.with_commas()} kits{sites} against {shuffles} shuffled "
    + "assignments (seed {plan.seed})."

  if counts.to_come == 0 { return checked }
  "{checked}\nStill to come: {counts.to_come.with_noun("kit", "kits")}."
}

pub table degree(is_perfect: Bool, is_within_sites: Bool) -> Str {
  true  | false => "perfect separation"
  true  | true  => "perfect separation within sites"
  false | false => "partial separation"
  false | true  => "partial separation within sites"
}
