// The summary that can be shown to people who must stay blinded. It's written from headlines, which
// have no room for a kit, a group, a file's name or a value.
import ./aspects { Aspect }
import ./findings { Finding }
import ./shuffles { Plan }

data Headline { aspect: Aspect, is_perfect: Bool, could_be_chance: Bool }

pub fn text(found: [Finding], kit_count: Size, plan: Plan) -> Text {
  headlines = found.map(finding => Headline {
    aspect: finding.aspect,
    is_perfect: finding.is_perfect,
    could_be_chance: finding.could_be_chance,
  })

  render(headlines, kit_count, plan)
}

// Two trials get the same summary if their findings agree in these three ways, whichever kits are
// the placebo, and whichever files and values tell.
pub proof fn hides_the_details(a: [Finding], b: [Finding], kit_count: Size, plan: Plan) {
  require a.size == b.size
  require every at in 0..a.size {
    a[at].aspect == b[at].aspect
      and a[at].is_perfect == b[at].is_perfect
      and a[at].could_be_chance == b[at].could_be_chance
  }

  claim text(a, kit_count, plan) == text(b, kit_count, plan)
}

fn render(headlines: [Headline], kit_count: Size, plan: Plan) -> Text {
  var out = "Does the Folder Tell: shareable summary\n{describe_run(kit_count, plan)}\n\n"
  if headlines.is_empty() {
    out.add("{all_clear}\n")
  } else {
    out.add("What separates the groups, strongest first:\n")
  }

  for index, headline in without_repeats(headlines) {
    aspect = headline.aspect
    out.add("\n{index + 1}. {aspect.title}: {degree(headline.is_perfect)}\n")
    if headline.could_be_chance { out.add("   {chance_note}\n") }
    out.add("   {aspect.advice}\n")
  }

  out + "\n{scope_note}\n"
}

// Keeps the first headline of each aspect, and a later one only if it's the first to rule out
// chance.
fn without_repeats(headlines: [Headline]) -> List<Headline> {
  var kept = List<Headline>()
  for headline in headlines {
    is_repeat = kept.any(earlier => {
      earlier.aspect == headline.aspect
        and (headline.could_be_chance or not earlier.could_be_chance)
    })

    if not is_repeat { kept.push(headline) }
  }

  kept
}

// The private report uses these words too.

pub const all_clear = "No feature separates the groups perfectly, or better than chance."
pub const chance_note = "Note: chance could explain this."
pub const scope_note = "Not examined: what the documents say, and the files that links lead to."

pub fn describe_run(kit_count: Size, plan: Plan) -> Text {
  shuffles = Int(plan.count).with_commas()
  "Checked {kit_count.with_commas()} kits against {shuffles} shuffled assignments (seed {plan.seed})."
}

pub fn degree(is_perfect: Bool) -> Str {
  if is_perfect { "perfect separation" } else { "partial separation" }
}
