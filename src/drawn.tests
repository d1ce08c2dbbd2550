// Small trials for generated tests, written as one row for each kit. The helpers here only build
// the inputs, and judge nothing.
import ./assignments { Group, Site }
import ./splits { Allocation, Column }

pub const site_count = 4

pub type SiteNumber = u8 where it < site_count
pub type Level = u8 where it <= 4

// One kit's group, its site and its value of one feature.
pub data Row { group: Group, site: SiteNumber, level: Level? }

fn kits_where(rows: [Row], test: fn(Row) -> Bool) -> List<Size> {
  List.filled_by(rows.size, kit => Size(kit)).filter(kit => test(rows[kit]))
}

// Returns the levels that some row has, from the lowest.
pub fn levels_of(rows: [Row]) -> List<Level> {
  Set.of(rows.filter_map(row => row.level)).keys().sorted()
}

pub fn column_of(rows: [Row]) -> Column {
  Column(levels_of(rows).map(level => kits_where(rows, row => row.level == level)), rows.size)
}

pub fn allocation_of(rows: [Row]) -> Allocation { Allocation(rows.map(row => row.group)) }

// Each site is at the position of its number, even if it has no kits.
pub fn sites_of(rows: [Row]) -> List<Site> {
  List.filled_by(site_count, site => Site {
    name: "{site}",
    kits: kits_where(rows, row => row.site == site),
  })
}

pub fn is_close(a: F64, b: F64) -> Bool { (a - b).abs() < 1e-9 }
