test "an aspect is named once, unless a later finding rules out chance" {
  lucky = Headline {
    aspect: :size,
    is_perfect: true,
    is_within_sites: false,
    could_be_chance: true,
  }

  partial = Headline {
    aspect: :size,
    is_perfect: false,
    is_within_sites: false,
    could_be_chance: false,
  }

  mode = Headline {
    aspect: :mode,
    is_perfect: true,
    is_within_sites: false,
    could_be_chance: false,
  }

  expect without_repeats([mode, lucky, lucky, partial, partial, mode]) == [mode, lucky, partial]
  expect without_repeats([partial, lucky]) == [partial, lucky]
}

test "the summary names just the aspects that were found" (headlines: List<Headline>) {
  shown = render(without_repeats(headlines), Counts { kits: 10 }, Plan { seed: 1, count: 99 })
  for aspect in Aspect.all {
    own = headlines.filter(headline => headline.aspect == aspect)
    expect shown.contains(". {aspect.title}: ") == not own.is_empty()
  }

  expect shown.contains(all_clear) == headlines.is_empty()
}

test "the summary has no other entry or note" (headlines: List<Headline>) {
  shown = render(headlines, Counts { kits: 10 }, Plan { seed: 1, count: 99 })
  expect shown.count(": perfect separation") == headlines.count(each => each.is_perfect)
  expect shown.count(": partial separation") == headlines.count(each => not each.is_perfect)
  expect shown.count(" within sites") == headlines.count(each => each.is_within_sites)
  expect shown.count("chance could explain") == headlines.count(each => each.could_be_chance)
}

test "the sites are counted, if there are any" {
  (count, words) = each((0, ""), (1, " at 1 site"), (10, " at 10 sites"), (1200, " at 1,200 sites"))
  expect describe_run(Counts { kits: 2400, sites: count }, Plan { seed: 1, count: 99 })
    == "Checked 2,400 kits{words} against 99 shuffled assignments (seed 1)."
}

test "the kits that are still to come are counted on the next line" {
  (count, words) = each((1, "1 kit"), (8, "8 kits"), (1200, "1,200 kits"))
  expect describe_run(Counts { kits: 24, to_come: count }, Plan { seed: 1, count: 99 })
    == "Checked 24 kits against 99 shuffled assignments (seed 1).\nStill to come: {words}."
}

test "there's no all-clear while kits are still to come" (headlines: List<Headline>) {
  shown = render(headlines, Counts { kits: 10, to_come: each(1, 8) }, Plan { seed: 1, count: 99 })
  expect not shown.contains(all_clear)
  expect shown.contains("This isn't an all-clear") == headlines.is_empty()
}

test "being within sites makes a finding neither better nor worse" (a: Headline, b: Headline) {
  (first, second) =
    (Headline { ..a, is_within_sites: each(false, true) }, Headline { ..b, aspect: a.aspect })
  is_worse = (b.is_perfect and not a.is_perfect) or (a.could_be_chance and not b.could_be_chance)
  expect without_repeats([first, second]).size == if is_worse { 2 } else { 1 }
}
