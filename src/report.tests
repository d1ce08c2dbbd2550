import ./samples
import ./splits { Allocation }
import ./survey { Entry }

fn report_on(file_of: fn(Int) -> Entry) -> Text { report_on_kits(kit => [file_of(kit)]) }

// Reports on twelve kits. The even ones are the placebo.
fn report_on_kits(files_of: fn(Int) -> List<Entry>) -> Text {
  rows = List.filled_by(12, kit => "{10 + kit},{if kit % 2 == 0 { "placebo" } else { "active" }}")
  list = assignments.parse("kit,group\n{rows.join("\n")}")
  measured = features.measure(List.filled_by(12, kit => samples.kit(files_of(kit))))
  plan = Plan { seed: 1, count: 99 }
  found = findings.find(measured.features, Allocation(list.groups), list.sites, plan)
  text(found, measured, list, plan)
}

test "a finding shows the values, the split and the advice" {
  expect report_on(kit => Entry {
    ..samples.file("a"),
    mode: if kit % 2 == 0 { kit } else { 0o644 },
  }) == """
    Does the Folder Tell: PRIVATE report
    This can unblind the trial. Keep it with the list of assignments.
    Checked 12 kits against 99 shuffled assignments (seed 1).
    Features that vary: 1. Features that separate the groups: 1.

    1. mode of "a": perfect separation
       placebo: 6 values from 0000 to 0012 in 6 kits
       active: 0644 in 6 kits
       Split: from 0000 to 0012 picks out 6 of 6 placebo and 0 of 6 active.
       Strength: 1.00. Some feature was as strong in 0 of 99 shuffles.
       Give each file the same permissions in every kit.

    Not examined: what the documents say, and the files that links lead to.

    """
}

test "values that alternate between the groups are listed" {
  shown = report_on(kit => Entry { ..samples.file("a"), user: kit % 4 })
  expect shown.contains("placebo: 0 in 3 kits, 2 in 3 kits\n")
  expect shown.contains("Split: no value occurs in both groups.\n")
}

test "a missing file is shown, and a name can't control the terminal" {
  shown = report_on(kit => samples.file(if kit % 2 == 0 { "a\n\u{1b}b" } else { "c" }))
  expect shown.contains("presence of \"a\u{fffd}\u{fffd}b\": perfect separation\n")
  expect shown.contains("placebo: present in 6 kits\n   active: none in 6 kits\n")
}

test "a value can't control the terminal either" {
  shown = report_on(kit => Entry {
    ..samples.file("a"),
    kind: :link,
    target: Text(if kit % 2 == 0 { "x\n\u{1b}" } else { "y" }),
  })

  expect shown.contains("placebo: \"x\u{fffd}\u{fffd}\" in 6 kits\n")
    and not shown.contains("\u{1b}")
}

test "an all-clear says so" {
  expect report_on(_ => samples.file("a")).contains(summary.all_clear)
}

test "the kits that are still to come are named, and there's no all-clear" {
  rows = "kit,group\n9,a\n1,a\n\"x\n\u{1b}\",b\n2,b\n10,b\n"
  list = assignments.parse(rows, arrived: Set<Text>.of(["1", "2"]))
  measured = features.measure([samples.kit([]), samples.kit([])])
  expect text([], measured, list, Plan { seed: 1, count: 99 }) == """
    Does the Folder Tell: PRIVATE report
    This can unblind the trial. Keep it with the list of assignments.
    Checked 2 kits against 99 shuffled assignments (seed 1).
    Still to come: 3 kits.
    Not checked: "10", "9", "x\u{fffd}\u{fffd}".
    Features that vary: 0. Features that separate the groups: 0.

    Nothing tells so far. This isn't an all-clear, so check again when more kits have arrived.

    Not examined: what the documents say, and the files that links lead to.

    """
}

// The label is older than the carton in the placebo kits, and no older in the others.
fn timed_files(kit: Int, count: Size) -> List<Entry> {
  var files = List.filled_by(count - 2, at => samples.file("other-{at}"))
  for (path, seconds) in [("label", [0, 1, 0, 2][kit % 4]), ("carton", 1)] {
    files.push(samples.file_at(path, seconds))
  }

  files
}

test "the order of two documents is shown in words, among as many as 20" {
  count = each<Size>(2, 20)
  shown = report_on_kits(kit => timed_files(kit, count))
  expect not shown.contains("in common") and shown.contains("""
    . time of "label" compared with "carton": perfect separation
       placebo: older in 6 kits
       active: as old in 3 kits, newer in 3 kits
       Split: older picks out 6 of 6 placebo and 0 of 6 active.
    """)
}

test "with more than 20 documents in common, it says that no pairs were compared" {
  is_uniform = each(false, true)
  shown = report_on_kits(kit => timed_files(if is_uniform { 0 } else { kit }, 21))
  expect not shown.contains("compared with") and shown.contains(summary.all_clear) == is_uniform
  expect shown.contains(
    "The kits have more than 20 documents in common, so the times of no pairs were compared.\n"
  )
}

// Each site has a name, and its kits' groups and modes. A dash means that a kit lacks the file.
fn report_on_sites(sites: [(Str, Str, Str)]) -> Text {
  var rows = "kit,group,site\n", kits = List<survey.Kit>()
  for (name, groups, modes) in sites {
    for at, mode in modes.bytes {
      rows.add(
        "{100 + kits.size},{if groups[at] == 'p' { "placebo" } else { "active" }},\"{name}\"\n"
      )
      file = Entry { ..samples.file("a"), mode: Int(mode) - '0' }
      kits.push(samples.kit(if mode == '-' { [] } else { [file] }))
    }
  }

  list = assignments.parse(rows, "site")
  measured = features.measure(kits)
  plan = Plan { seed: 1, count: 99 }
  found = findings.find(measured.features, Allocation(list.groups), list.sites, plan)
  text(found, measured, list, plan)
}

// Three of the six sites have a rough chance of 3 in 70 or less, and 20 × (3 / 70)³ is e to
// the -6.45.
test "a finding within sites names each perfect site, and shows the three least likely" {
  expect report_on_sites([
    ("Turku", "ppppaaaa", "11112222"),
    ("Oslo", "ppppaaaa", "44443333"),
    ("Bern", "ppppaaaa", "33552244"),
    ("Leeds", "ppppaaaa", "55555555"),
    ("Graz", "ppppaaaa", "22212111"),
    ("Riga", "pp", "12"),
    ("Porto", "ppppaaaa", "66677777"),
    ("Lyon", "ppppaaaa", "77775566"),
    ("Cork", "a", "1"),
  ]) == """
    Does the Folder Tell: PRIVATE report
    This can unblind the trial. Keep it with the list of assignments.
    Checked 59 kits at 9 sites against 99 shuffled assignments (seed 1).
    Features that vary: 1. Features that separate the groups: 1.
    Sites with only one group, which count only in the whole trial: "Cork", "Riga".

    1. mode of "a": partial separation within sites
       Varies at 6 sites. Perfect at 4: "Bern", "Lyon", "Oslo", "Turku".
       At "Oslo", with strength 1.00:
          placebo: 0004 in 4 kits
          active: 0003 in 4 kits
          Split: 0004 picks out 4 of 4 placebo and 0 of 4 active.
       At "Turku", with strength 1.00:
          placebo: 0001 in 4 kits
          active: 0002 in 4 kits
          Split: 0001 picks out 4 of 4 placebo and 0 of 4 active.
       At "Lyon", with strength 1.00:
          placebo: 0007 in 4 kits
          active: 0005 in 2 kits, 0006 in 2 kits
          Split: 0007 picks out 4 of 4 placebo and 0 of 4 active.
       Combined strength: 6.45. Some feature was as strong in 0 of 99 shuffles.
       Give each file the same permissions in every kit.

    Not examined: what the documents say, and the files that links lead to.

    """
}

// In the whole trial, Riga's active kits cancel out the placebo kits that have the same mode.
test "a pooled finding shows just the sites where the feature varies" {
  names = List.filled_by(15, at => "{at}")
  (groups, modes) = ("a".repeat(40), "2".repeat(40))
  sites = names.map(name => (name[..], "ppaa", "2111")) + [("Riga", groups[..], modes[..])]
  expect report_on_sites(sites).contains("""
    1. mode of "a": partial separation
       Varies at 15 sites. Among their kits:
          placebo: 0001 in 15 kits, 0002 in 15 kits
          active: 0001 in 30 kits
          Split: 0001 picks out 15 of 30 placebo and 30 of 30 active.
       Pooled strength: 7.15. Some feature was as strong in 1 of 99 shuffles.
    """)
}

fn sites_shown(report: Str) -> List<Text> {
  report.lines()
    .filter_map(line => line.strip_prefix("   At \"").map(rest => Text(rest.cut('"').0)))
}

test "sites with one placebo kit don't crowd out a weaker split among 40 kits" {
  var sites = ["A", "B", "C", "D", "E", "F"].map(name => (name, "paaaa", "12345"))
  sites.push(
    ("Oslo", "ppppppppppppppppppppaaaaaaaaaaaaaaaaaaaa", "6666666666666666667777777777777777777766")
  )

  expect sites_shown(report_on_sites(sites)) == ["Oslo", "A", "B"]
}

test "sites with the same rough chance are shown in name order, whatever their shape" {
  // Each has a rough chance of 1 in 2, or else of 1.
  shapes = each(
    [("paaa", "2111"), ("paaaaa", "122233"), ("ppaa", "1123"), ("paaaaaaaaa", "1223344555")],
    [("pa", "12"), ("paaaaa", "123456"), ("paa", "213"), ("paaaaaaa", "12345678")],
  )

  first = each(0..4)
  var sites = List<(Str, Str, Str)>()
  for at, name in ["9", "10", "a", "B"] {
    (groups, modes) = shapes[(first + at) % 4]
    sites.push((name, groups, modes))
  }

  expect sites_shown(report_on_sites(sites)) == ["10", "9", "B"]
}

type Step = u8 where it <= 5

test "the sites shown are the first three by surprise, and then by position" (steps: List<Step>) {
  sorted = List.filled_by(steps.size, at => at).sorted_by(at => (-Int(steps[at]), at))
  expect most_surprising(steps.map(step => F64(step) / 1000.0 - 0.002)) == sorted.first_items(3)
}

test "a feature with two findings counts once" {
  shown = report_on_sites([
    ("Oslo", "ppppppaaaaaa", "111111222222"),
    ("Lyon", "ppppppaaaaaa", "111111222222"),
    ("Bern", "pa", "11"),
  ])

  expect shown.contains("1. mode of \"a\": perfect separation within sites\n")
  expect shown.contains("2. mode of \"a\": partial separation\n")
  expect shown.contains("Features that separate the groups: 1.\n\n")
}

test "a file that's missing at a site is shown, and a site's name can't control the terminal" {
  shown =
    report_on_sites([("a\n\u{1b}b", "ppaa", "--11"), ("c", "pa", "11"), ("d\u{1b}", "p", "1")])
  expect not shown.contains("\u{1b}") and shown.contains("""
    . presence of "a": perfect separation within sites
       Varies at 1 site. Perfect at 1: "a\u{fffd}\u{fffd}b".
       At "a\u{fffd}\u{fffd}b", with strength 1.00:
          placebo: none in 2 kits
          active: present in 2 kits
    """)
}

test "an all-clear still names the sites with only one group" {
  shown = report_on_sites([("Oslo", "pa", "11"), ("Riga", "pp", "11")])
  expect shown.contains(summary.all_clear) and shown.count("\"Riga\"") == 1
  expect not shown.contains("Oslo")
}
