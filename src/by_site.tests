import ./assignments { Group }
import ./drawn { Row, allocation_of, column_of, is_close, levels_of, site_count, sites_of }

type Rows = List<Row> where it.size <= 14

test "a view is the column that its site's kits would have alone" (rows: Rows) {
  found = views(column_of(rows), sites_of(rows), allocation_of(rows))
  for site in 0..site_count {
    own = rows.filter(row => row.site == site)
    allocation = allocation_of(own)
    is_judged =
      Set.of(own.map(row => row.group)).size == 2 and Set.of(own.map(row => row.level)).size > 1

    expect found.count(view => view.site == site) == if is_judged { 1 } else { 0 }
    if found.first_where(view => view.site == site) is some(view) {
      expect view.column == column_of(own) and view.real == allocation
      expect score([view]) == max(
        splits.strongest_split(view.column, allocation).strength * view.log_assignments
          - view.log_values,
        0.0,
      )

      expect view.levels.map(level => levels_of(rows)[level]) == levels_of(own)
    }
  }
}

// The score of a site whose first kits are in the first group, and have these levels.
fn score_alone(first_size: Size, seen: [Size?]) -> F64 {
  groups =
    List.filled_by(seen.size, kit => if kit < first_size { Group.first } else { Group.second })
  score([view_of(0, seen, Allocation(groups))])
}

fn all_different(count: Size) -> List<Size?> { List.filled_by(count, kit => some(Size(kit))) }

// There are 924 ways to choose six kits of twelve.
test "one perfect site scores by how rare that is" {
  expect is_close(score_alone(6, all_different(12)), (924.0 / 12.0).ln())
  expect is_close(
    score_alone(6, List.filled_by(12, kit => some(Size(kit / 6)))),
    (924.0 / 2.0).ln(),
  )
}

test "a site that would be perfect in any shuffle scores nothing" {
  expect is_close(score_alone(each<Size>(1, 39), all_different(40)), 0.0)
  expect score_alone(1, all_different(2)) == 0.0
}

// There are 252 ways to choose five sites of ten.
test "sites are combined by the number of them that's most surprising" {
  expect combine([]) == 0.0
  expect is_close(combine([0.1, 20.0, -1.0]), 20.0 - 3.0.ln())
  expect is_close(combine([4.0, 0.5, 4.0, 0.0, 5.0, -1.0, 4.0, 0.1, 4.0, 0.2]), 20.0 - 252.0.ln())
  expect is_close(combine([2.0, 3.0, 2.0]), 6.0)
}
