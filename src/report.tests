import system { FileTime }
import ./samples
import ./splits { Allocation }
import ./survey { Entry }

fn report_on(file_of: fn(Int) -> Entry) -> Text { report_on_kits(kit => [file_of(kit)]) }

// Reports on twelve kits. The even ones are the placebo.
fn report_on_kits(files_of: fn(Int) -> List<Entry>) -> Text {
  rows = List.filled_by(12, kit => "{10 + kit},{if kit % 2 == 0 { "placebo" } else { "active" }}")
  list = assignments.parse("kit,group\n{rows.join("\n")}")
  measured = features.measure(List.filled_by(12, kit => samples.kit(files_of(kit))))
  plan = Plan { seed: 1, count: 99 }
  found = findings.find(measured.features, Allocation(list.groups), list.sites, plan)
  text(found, measured, list, plan)
}

test "a finding shows the values, the split and the advice" {
  expect report_on(kit => Entry {
    ..samples.file("a"),
    mode: if kit % 2 == 0 { kit } else { 0o644 },
  }) == """
    Does the Folder Tell: PRIVATE report
    This can unblind the trial. Keep it with the list of assignments.
    Checked 12 kits against 99 shuffled assignments (seed 1).
    Features that vary: 1. Features that separate the groups: 1.

    1. mode of "a": perfect separation
       placebo: 6 values from 0000 to 0012 in 6 kits
       active: 0644 in 6 kits
       Split: from 0000 to 0012 picks out 6 of 6 placebo and 0 of 6 active.
       Strength: 1.00. Some feature was as strong in 0 of 99 shuffles.
       Give each file the same permissions in every kit.

    Not examined: what the documents say, and the files that links lead to.

    """
}

test "values that alternate between the groups are listed" {
  shown = report_on(kit => Entry { ..samples.file("a"), user: kit % 4 })
  expect shown.contains("placebo: 0 in 3 kits, 2 in 3 kits\n")
  expect shown.contains("Split: no value occurs in both groups.\n")
}

test "a missing file is shown, and a name can't control the terminal" {
  shown = report_on(kit => samples.file(if kit % 2 == 0 { "a\n\u{1b}b" } else { "c" }))
  expect shown.contains("presence of \"a\u{fffd}\u{fffd}b\": perfect separation\n")
  expect shown.contains("placebo: present in 6 kits\n   active: none in 6 kits\n")
}

test "a value can't control the terminal either" {
  shown = report_on(kit => Entry {
    ..samples.file("a"),
    kind: :link,
    target: Text(if kit % 2 == 0 { "x\n\u{1b}" } else { "y" }),
  })

  expect shown.contains("placebo: \"x\u{fffd}\u{fffd}\" in 6 kits\n")
    and not shown.contains("\u{1b}")
}

test "an all-clear says so" {
  expect report_on(_ => samples.file("a")).contains(summary.all_clear)
}

// The label is older than the carton in the placebo kits, and no older in the others.
fn timed_files(kit: Int, count: Size) -> List<Entry> {
  var files = List.filled_by(count - 2, at => samples.file("other-{at}"))
  for (path, seconds) in [("label", [0, 1, 0, 2][kit % 4]), ("carton", 1)] {
    files.push(Entry { ..samples.file(path), modified: FileTime.from_seconds(seconds) })
  }

  files
}

test "the order of two documents is shown in words, among as many as 20" {
  count = each<Size>(2, 20)
  shown = report_on_kits(kit => timed_files(kit, count))
  expect not shown.contains("in common") and shown.contains("""
    . time of "label" compared with "carton": perfect separation
       placebo: older in 6 kits
       active: as old in 3 kits, newer in 3 kits
       Split: older picks out 6 of 6 placebo and 0 of 6 active.
    """)
}

test "with more than 20 documents in common, it says that no pairs were compared" {
  is_uniform = each(false, true)
  shown = report_on_kits(kit => timed_files(if is_uniform { 0 } else { kit }, 21))
  expect not shown.contains("compared with") and shown.contains(summary.all_clear) == is_uniform
  expect shown.contains(
    "The kits have more than 20 documents in common, so the times of no pairs were compared.\n"
  )
}
