// Writes lists and kits on the simulated machine, for the tests that run main.
import server/scenarios { CommandResult, run_command, write_file }

pub data Row { kit: Text, group: Text, site: Text? = none }

pub fn Row.new(kit: Str, is_placebo: Bool, take site: Text? = none) -> Row {
  Row { kit, group: if is_placebo { "placebo" } else { "active" }, site }
}

// The list has a column of sites just if its rows have them.
pub fn write_list(rows: [Row], path: Str = "list.csv", site_heading: Str = "site") {
  has_sites = rows.any(row => row.site is not none)
  var list = if has_sites { "kit,group,{site_heading}\n" } else { "kit,group\n" }
  for Row { kit, group, site } in rows {
    list.add(if site is some(name) { "{kit},{group},{name}\n" } else { "{kit},{group}\n" })
  }

  write_file(path, list)
}

// With five kits or more, no range or parity of their numbers gives this away.
pub fn is_placebo(kit: Int) -> Bool { kit % 3 == 1 }

// Writes the list, and gives each kit one file.
pub fn write_trial(count: Size, file_of: fn(Int) -> (Text, Text)) {
  write_list(List.filled_by(count, at => Row("{at + 1}", is_placebo(at + 1))))
  for kit in 1..=count {
    (name, contents) = file_of(kit)
    write_file("kits/{kit}/{name}", contents)
  }
}

pub fn label_by_group(kit: Int) -> (Text, Text) {
  ("label.pdf", "x".repeat(if is_placebo(kit) { 777 } else { 700 }))
}

// Gives these kits identical documents, and checks them. `is_in_placebo` counts them from 1.
pub fn run_on_kits(
  names: [Text],
  is_in_placebo: fn(Int) -> Bool,
  options: Str = "",
) -> CommandResult {
  write_list(List.filled_by(names.size, at => Row(names[at], is_in_placebo(at + 1))))
  for name in names {
    write_file("kits/{name}/label.txt", "Take one tablet daily.\n")
  }

  run_command("kits list.csv {options}")
}

pub fn numbered(count: Size) -> List<Text> { List.filled_by(count, at => (at + 1).zero_pad(2)) }

// The groups of kits 1001 to 1036, which are at three sites of twelve.
pub const planned = "appapaapaappppaapaapappaappapaapaapp"

pub fn is_planned_placebo(kit: Int) -> Bool { planned[kit - 1001] == 'p' }

// Lists that many of the planned kits.
pub fn write_plan(count: Size) {
  sites: List<Text> = ["Lyon", "Oslo", "Porto"]
  write_list(List.filled_by(count, at => Row("{1001 + at}", planned[at] == 'p', sites[at / 12])))
}

pub fn deliver(first: Int, last: Int, has_long_label: fn(Int) -> Bool) {
  for kit in first..=last {
    write_file(
      "kits/{kit}/label.txt",
      if has_long_label(kit) { "label, long\n" } else { "label\n" },
    )
  }
}
