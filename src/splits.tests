import ./batches

// Each character is one kit's value, and a dash means that it has none.
fn column_of(values: Str) -> Column {
  distinct = Set.of(values.bytes.filter(value => value != '-')).keys().sorted()
  holders = distinct.map(value => {
    List.filled_by(values.size, kit => Size(kit)).filter(kit => values[kit] == value)
  })

  Column(holders, values.size)
}

fn allocation_of(groups: Str) -> Allocation {
  Allocation(groups.bytes.map(letter => if letter == 'a' { Group.first } else { Group.second }))
}

fn perfect(values: Str, groups: Str) -> Split? {
  perfect_split(column_of(values), allocation_of(groups))
}

test "a range can pick out either group" {
  expect perfect("1234", "aabb") == :range(0, 1)
  expect perfect("1234", "abba") == :range(1, 2)
  expect perfect("-1-1", "abab") == :range(0, 0)
  expect perfect("-123", "abba") == :range(0, 1)
  expect perfect("12", "ab") == :range(0, 0)
}

test "a tie or a gap in both groups spoils a separation" {
  expect perfect("1223", "aabb") is none
  expect perfect("-12-", "aabb") is none
  expect perfect("1111", "aabb") is none
}

test "values that alternate between the groups count only if they repeat" {
  expect perfect("11223344", "aabbaabb") == :by_value
  expect perfect("11223456", "aabbabab") == :by_value
  expect perfect("11234567", "aabababb") is none
}

test "values repeat if at least half of the kits share one, or share the lack of one" {
  expect column_of(each("11", "--", "1123", "--12", "11-23-", "111234")).has_repeats
  expect not column_of(each("12", "1-", "11234", "--123", "11-23", "1112345")).has_repeats
}

type Digit = u8 where '1' <= it <= '6'
data Sample { value: Digit?, is_first: Bool }

// Adds a kit of each group, since a list never has an empty one.
fn trial_of(first: Digit?, second: Digit?, rest: [Sample]) -> (Text, Text) {
  var values = "", groups = "ab"
  for value in [first, second] { values.push(value else '-') }
  for sample in rest.first_items(10) {
    values.push(sample.value else '-')
    groups.push(if sample.is_first { 'a' } else { 'b' })
  }

  (values, groups)
}

// The definition in README.md, tried by brute force.
fn is_separable(values: Str, groups: Str) -> Bool {
  kits = List.filled_by(values.size, kit => kit)
  for low in "123456".bytes {
    for high in "123456".bytes {
      for group in "ab".bytes {
        if kits.all(kit => (low <= values[kit] <= high) == (groups[kit] == group)) { return true }
      }
    }
  }

  is_separable_by_value(values, groups)
}

fn is_separable_by_value(values: Str, groups: Str) -> Bool {
  kits = List.filled_by(values.size, kit => kit)
  sharing = kits.count(kit => kits.any(other => other != kit and values[other] == values[kit]))
  2 * sharing >= kits.size
    and kits.all(
      kit => kits.all(other => values[kit] != values[other] or groups[kit] == groups[other])
    )
}

test "a split is perfect just when brute force says so" (a: Digit?, b: Digit?, rest: List<Sample>) {
  (values, groups) = trial_of(a, b, rest)
  expect (perfect(values, groups) is not none) == is_separable(values, groups)
}

fn strongest(values: Str, groups: Str) -> Scored {
  strongest_split(column_of(values), allocation_of(groups))
}

test "strength runs from 0 to 1" {
  expect strongest("1122", "abab").strength == 0.0
  expect strongest("111222", "aababb").strength == 1.0 / 9.0
  expect strongest("1234", "abba") == Scored { split: :range(1, 2), strength: 1.0 }
  expect strongest("11223344", "aabbaabb") == Scored { split: :by_value, strength: 4.0 / 6.0 }
}

// The textbook formula for the squared correlation in a two-by-two table.
fn phi_squared(values: Str, groups: Str, low: u8, high: u8) -> F64 {
  var cells = [0, 0, 0, 0]
  for kit, value in values.bytes {
    row = if low <= value <= high { 0 } else { 2 }
    cells[row + (if groups[kit] == 'a' { 0 } else { 1 })] += 1
  }

  [a, b, c, d] = cells
  margins = (a + b) * (c + d) * (a + c) * (b + d)
  if margins == 0 { 0.0 } else { F64((a * d - b * c).pow(2)) / F64(margins) }
}

test "the strongest split matches brute force" (a: Digit?, b: Digit?, rest: List<Sample>) {
  (values, groups) = trial_of(a, b, rest)
  kits = List.filled_by(values.size, kit => kit)
  var expected = 0.0
  for low in "123456".bytes {
    for high in "123456".bytes {
      picked = Set.of(kits.filter(kit => low <= values[kit] <= high).map(kit => groups[kit]))
      if low == '1' or high == '6' or low == high or picked.size == 1 {
        expected = max(expected, phi_squared(values, groups, low, high))
      }
    }
  }

  if kits.size > 2 and is_separable_by_value(values, groups) {
    expected = max(expected, F64(kits.size - Set.of(values.bytes).size) / F64(kits.size - 2))
  }

  expect strongest(values, groups).strength == expected
}

test "the quick strength is just the strongest split's, in each lane" (
  a: Digit?,
  b: Digit?,
  rest: List<Sample>,
) {
  (drawn, groups) = trial_of(a, b, rest)
  values = if each(false, true) { drawn.replace("-", "3") } else { drawn }
  turned = List.filled_by(batches.width, lane => {
    groups.last_bytes(lane % groups.size) + groups.first_bytes(groups.size - lane % groups.size)
  })

  batch = batches.Batch(lane => allocation_of(turned[lane]))
  for lane, strength in batches.top_strengths(column_of(values), batch) {
    expect strength == strongest(values, turned[lane]).strength
  }
}
