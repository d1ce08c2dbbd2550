// The coordinator's private list, which says which group each kit is in.
import csv

// The first group is the one that the first kit is in. Nothing but the private report depends on
// what the groups are called, or on which of them is the placebo.
pub type Group = first | second

// The kits are sorted by name, and other modules refer to a kit by its position here.
pub data Assignments { kits: List<Text>, groups: List<Group>, first_name: Text, second_name: Text }

pub fn Assignments.name_of(self, group: Group) -> Str {
  match group {
    :first => @first_name
    :second => @second_name
  }
}

pub type ListError =
  | missing_column
  | empty_cell(line: Int)
  | repeated_kit(line: Int)
  | third_group(line: Int)
  | too_few_groups

// These messages never quote the list, since they may end up in a log.
ListError is Shown {
  fn text(self) -> LogLine {
    match self {
      :missing_column => "the first line must name the columns kit and group"
      :empty_cell(line) => "line {line}: the kit or its group is empty"
      :repeated_kit(line) => "line {line}: this kit is already listed"
      :third_group(line) => "line {line}: this is a third group, and there must be exactly two"
      :too_few_groups => "the kits must be in exactly two groups"
    }
  }
}

data Row { kit: Text, group: Text }

// Reads CSV that has the columns kit and group, and ignores any others.
pub fn parse(text: Str) -> Assignments {
  // No row is lost or added, and each kit is in the group that its row names.
  claim if succeeds {
    any read_rows returned rows {
      result.kits.size == rows.size and result.groups.size == rows.size and every row in rows {
        any at, kit in result.kits {
          kit == row.kit and result.name_of(result.groups[at]) == row.group
        }
      }
    }
  }

  // There are two different groups, and neither is empty.
  claim if succeeds {
    result.first_name != result.second_name
      and result.groups.has(:first)
      and result.groups.has(:second)
  }

  rows = read_rows(text).sorted_by(row => row.kit[..])
  first = rows.first() else fail ListError.too_few_groups
  second = rows.first_where(row => row.group != first.group) else fail ListError.too_few_groups
  Assignments {
    kits: rows.map(row => row.kit),
    groups: rows.map(row => if row.group == first.group { Group.first } else { Group.second }),
    first_name: first.group,
    second_name: second.group,
  }
}

fn read_rows(text: Str) -> List<Row> {
  // There's no third group.
  claim if succeeds {
    every a in result {
      every b in result {
        every c in result {
          a.group == b.group or b.group == c.group or a.group == c.group
        }
      }
    }
  }

  var reader = csv.named_reader(text, csv.guess_separator(text))
  reader.rename_columns(name => name.trim().lower_ascii())

  var rows = List<Row>(), kits = Set<Text>(), groups = Set<Text>()
  while reader.next() {
    invariant groups.size <= 2 and every row in rows { groups.has(row.group) }

    kit = (reader.get("kit") else fail ListError.missing_column).trim()
    group = (reader.get("group") else fail ListError.missing_column).trim()
    if kit.is_empty() or group.is_empty() { fail ListError.empty_cell(reader.line) }
    if kits.has(kit) { fail ListError.repeated_kit(reader.line) }
    kits.add(kit)
    groups.add(group)
    if groups.size > 2 { fail ListError.third_group(reader.line) }
    rows.push(Row { kit, group })
  }

  rows
}
