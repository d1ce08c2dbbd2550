// The coordinator's private list, which says which group each kit is in.
import csv

// The first group is the one that the first kit is in. Nothing but the private report depends on
// what the groups are called, or on which of them is the placebo.
pub type Group = first | second

// The kits and the sites are sorted by name, and other modules refer to one by its position here.
pub data Assignments {
  kits: List<Text>,
  groups: List<Group>,
  first_name: Text,
  second_name: Text,
  sites: List<Site> = [],    // There are none unless a column was named for them.
  to_come: List<Text> = [],  // Listed kits that haven't arrived, in name order. They're not above.
}

pub data Site { name: Text, kits: List<Size> }

pub fn Site.has_both(self, groups: [Group]) -> Bool {
  claim result == any a in @kits {
    any b in @kits { groups.get(a) != groups.get(b) }
  }

  @kits.any(kit => groups[kit] == :first) and @kits.any(kit => groups[kit] == :second)
}

pub fn Assignments.name_of(self, group: Group) -> Str {
  match group {
    :first => @first_name
    :second => @second_name
  }
}

pub type ListError =
  | missing_column
  | empty_cell(line: Int)
  | repeated_kit(line: Int)
  | third_group(line: Int)
  | too_few_groups
  | missing_site_column
  | empty_site(line: Int)
  | no_site_with_both
  | one_group_so_far
  | no_site_with_both_so_far

// These messages never quote the list, since they may end up in a log.
ListError is Shown {
  fn text(self) -> LogLine {
    match self {
      :missing_column => "the first line must name the columns kit and group"
      :empty_cell(line) => "line {line}: the kit or its group is empty"
      :repeated_kit(line) => "line {line}: this kit is already listed"
      :third_group(line) => "line {line}: this is a third group, and there must be exactly two"
      :too_few_groups => "the kits must be in exactly two groups"
      :missing_site_column => "the first line must name the column that was given to --site"
      :empty_site(line) => "line {line}: the site is empty"
      :no_site_with_both => "no site has kits of both groups"
      :one_group_so_far => "kits of both groups must have arrived"
      :no_site_with_both_so_far => "kits of both groups must have arrived for some one site"
    }
  }
}

data Row { kit: Text, group: Text, site: Text? }

fn Row.has_arrived(self, arrived: Set<Text>?) -> Bool {
  names = arrived else return true
  names.has(@kit)
}

// Reads CSV that has the columns kit and group, and the sites' if one is named. It ignores any
// others. If `arrived` is given, every row is still checked, but the other kits are set aside.
pub fn parse(text: Str, site_column: Text? = none, arrived: Set<Text>? = none) -> Assignments {
  // No row is lost or added.
  claim if succeeds {
    any read_rows returned rows {
      result.kits.size + result.to_come.size == rows.size and result.groups.size == result.kits.size
    }
  }

  // Each kit is in the group that its row names, or else is still to come.
  claim if succeeds {
    any read_rows returned rows {
      every row in rows {
        if arrived is some(names) and not names.has(row.kit) {
          result.to_come.has(row.kit)
        } else {
          any at, kit in result.kits {
            kit == row.kit and result.name_of(result.groups[at]) == row.group
          }
        }
      }
    }
  }

  // A kit is set aside only if it hasn't arrived.
  claim if succeeds {
    every kit in result.to_come { arrived is some(names) and not names.has(kit) }
  }

  // Each kit that has arrived is at the site that its row names, and at no other.
  claim if succeeds {
    any sites_of(rows) returned sites {
      result.sites == sites
        and result.kits == rows.map(row => row.kit)
        and any read_rows returned listed {
          is_permutation(rows, listed.filter(row => row.has_arrived(arrived)))
        }
    }
  }

  // There are sites just if they were asked for, and then one has both groups.
  claim if succeeds {
    if site_column is none {
      result.sites.is_empty()
    } else {
      result.sites.any(site => site.has_both(result.groups))
    }
  }

  // There are two different groups, and neither is empty.
  claim if succeeds {
    result.first_name != result.second_name
      and result.groups.has(:first)
      and result.groups.has(:second)
  }

  listed = read_rows(text, site_column)
  rows = listed.filter(row => row.has_arrived(arrived)).sorted_by(row => row.kit[..])
  to_come = listed.filter(row => not row.has_arrived(arrived)).map(row => row.kit).sorted()
  prove every row in listed {
    if row.has_arrived(arrived) { rows.has(row) } else { to_come.has(row.kit) }
  }

  too_few = if to_come.is_empty() { ListError.too_few_groups } else { ListError.one_group_so_far }
  first = rows.first() else fail too_few
  second = rows.first_where(row => row.group != first.group) else fail too_few
  groups = rows.map(row => if row.group == first.group { Group.first } else { Group.second })
  sites = sites_of(rows)
  if site_column is not none and not sites.any(site => site.has_both(groups)) {
    if to_come.is_empty() { fail ListError.no_site_with_both }
    fail ListError.no_site_with_both_so_far
  }

  Assignments {
    kits: rows.map(row => row.kit),
    groups,
    first_name: first.group,
    second_name: second.group,
    sites,
    to_come,
  }
}

fn sites_of(rows: [Row]) -> List<Site> {
  claim if rows.all(row => row.site is none) { result.is_empty() }
  claim every b in 0..result.size {
    every a in 0..b { result[a].name < result[b].name }
  }

  claim every site in result {
    every kit in site.kits { kit < rows.size and rows[kit].site == site.name }
  }

  claim every kit, row in rows {
    if row.site is not none {
      any site in result { site.kits.has(kit) }
    }
  }

  var kits_at = Map<Text, List<Size>>()
  for kit, row in rows {
    invariant every name, kits in kits_at {
      not kits.is_empty() and every held in kits { held < kit and rows[held].site == name }
    }

    invariant every done in 0..kit {
      if rows[done].site is some(name) { kits_at.get(name) is some(kits) and kits.has(done) }
    }

    if row.site is some(name) { kits_at.get_or_insert(name, []).push(kit) }
  }

  kits_at.map((name, kits) => Site { name, kits }).sorted_by(site => site.name[..])
}

fn heading(name: Str) -> Text { name.trim().lower_ascii() }

fn read_rows(text: Str, site_column: Text?) -> List<Row> {
  claim if succeeds {
    every row in result { (row.site is none) == (site_column is none) }
  }

  // There's no third group.
  claim if succeeds {
    every a in result {
      every b in result {
        every c in result {
          a.group == b.group or b.group == c.group or a.group == c.group
        }
      }
    }
  }

  var reader = csv.named_reader(text, csv.guess_separator(text))
  reader.rename_columns(name => heading(name))

  var rows = List<Row>(), kits = Set<Text>(), groups = Set<Text>()
  while reader.next() {
    invariant groups.size <= 2 and every row in rows { groups.has(row.group) }

    kit = (reader.get("kit") else fail ListError.missing_column).trim()
    group = (reader.get("group") else fail ListError.missing_column).trim()
    if kit.is_empty() or group.is_empty() { fail ListError.empty_cell(reader.line) }
    if kits.has(kit) { fail ListError.repeated_kit(reader.line) }
    kits.add(kit)
    groups.add(group)
    if groups.size > 2 { fail ListError.third_group(reader.line) }
    rows.push(Row { kit, group, site: site_column.map(column => read_site(reader, column)) })
  }

  rows
}

fn read_site(reader: csv.Reader, column: Str) -> Text {
  site = (reader.get(heading(column)) else fail ListError.missing_site_column).trim()
  if site.is_empty() { fail ListError.empty_site(reader.line) }
  site
}
