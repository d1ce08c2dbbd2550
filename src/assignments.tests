test "kits are sorted, and the first kit's group comes first" {
  expect parse("kit,group\n003,active\n001,placebo\n002,active\n") == Assignments {
    kits: ["001", "002", "003"],
    groups: [:first, :second, :second],
    first_name: "placebo",
    second_name: "active",
  }
}

test "a spreadsheet's export is understood" {
  exported = "\u{feff}Site;Group; Kit\r\nOslo; A ;1\r\n\r\nBern;B;\"2\"\r\n"
  expect parse(exported) == parse("kit,group\n1,A\n2,B")
}

test "a kit with an odd name keeps its row and its group" {
  kit = each("#7", "007", "kit", "a b", "é", "-", "a,b", "a;b", "a\nb")
  list = parse("kit,group\n\"{kit}\",placebo\n7,active\n")
  expect list.kits.size == 2
  expect list.name_of(list.groups[list.kits.find(kit) else panic("it was lost")]) == "placebo"
}

test "a list that can't be trusted is refused" {
  expect parse("1,a\n2,b\n3,a\n") fails ListError.missing_column
  expect parse("kit,group\n1,a\n2,\n") fails ListError.empty_cell(3)
  expect parse("kit,group\n1,a\n2,b\n1,a\n") fails ListError.repeated_kit(4)
  expect parse("kit,group\n1,active\n2,placebo\n3,Placebo\n") fails ListError.third_group(4)
  expect parse("kit,group\n1,a\n2,a\n") fails ListError.too_few_groups
  expect parse("kit,group\n") fails ListError.too_few_groups
  expect parse("") fails ListError.too_few_groups
}

test "a damaged list is refused, or still has two groups" (position: u8, new_byte: u8?) {
  var bytes = copy "kit,group\n1,a\n\"2\",b\r\n3,a\n".bytes
  at = Int(position) % bytes.size
  if new_byte is some(byte) { bytes[at] = byte } else { bytes.truncate(at) }
  list = parse(bytes.utf8_lossy()) catch _ { return }
  expect list.groups.has(:first) and list.groups.has(:second)
  expect list.kits.size == list.groups.size
}

test "the sites' heading is matched like the others, and sites are compared like groups" {
  text = "kit,group, Centre\n4,a,oslo\n3,b, Oslo \n2,a,Bern\n1,a,Oslo\n"
  expect parse(text, Text(each("centre", "CENTRE", " Centre "))).sites == [
    Site { name: "Bern", kits: [1] },
    Site { name: "Oslo", kits: [0, 2] },
    Site { name: "oslo", kits: [3] },
  ]
}

test "a list whose sites can't be used is refused, but only if they're asked for" {
  (text, problem) = each(
    ("kit,group,town\n1,a,Oslo\n2,b,Oslo\n", ListError.missing_site_column),
    ("kit,group,site\n1,a,Oslo\n\n2,b, \n", ListError.empty_site(4)),
    ("kit,group,site\n1,a,Oslo\n2,b,Bern\n", ListError.no_site_with_both),
  )

  expect parse(text, "site") fails ListError(e) and e == problem
  expect parse(text) == parse("kit,group\n1,a\n2,b\n")
}

fn names(kits: [Text]) -> Set<Text>? { Set.of(kits) }

test "kits that haven't arrived are set aside, with the sites that have no others" {
  text = "kit,group,site\n9,a,Oslo\n1,a,Bern\n3,a,Oslo\n10,b,Oslo\n2,b,Oslo\n"
  expect parse(text, "site", names(["3", "2", "unlisted"])) == Assignments {
    kits: ["2", "3"],
    groups: [:first, :second],
    first_name: "b",
    second_name: "a",
    sites: [Site { name: "Oslo", kits: [0, 1] }],
    to_come: ["1", "10", "9"],
  }
}

test "a bad row is refused even if its kit hasn't arrived" {
  (rows, problem) = each(
    ("3,,Oslo", ListError.empty_cell(4)),
    ("3,c,Oslo", ListError.third_group(4)),
    ("3,a,", ListError.empty_site(4)),
    ("3,a,Oslo\n3,a,Oslo", ListError.repeated_kit(5)),
  )

  text = "kit,group,site\n1,a,Oslo\n2,b,Oslo\n{rows}\n"
  expect parse(text, "site", names(["1", "2"])) fails ListError(e) and e == problem
}

test "both groups must have arrived, and at one site if there are sites" {
  text = "kit,group,site\n1,a,Oslo\n2,b,Oslo\n3,b,Bern\n"
  expect parse(text, none, names([])) fails ListError.one_group_so_far
  expect parse(text, none, names(["2", "3"])) fails ListError.one_group_so_far
  expect parse(text, "site", names(["1", "3"])) fails ListError.no_site_with_both_so_far
  expect parse(text, none, names(["1", "3"])).to_come == ["2"]
}

test "once every kit has arrived, a list is refused in the usual words" {
  (text, problem) = each(
    ("kit,group,site\n1,a,Oslo\n2,a,Oslo\n", ListError.too_few_groups),
    ("kit,group,site\n1,a,Oslo\n2,b,Bern\n", ListError.no_site_with_both),
  )

  expect parse(text, "site", names(["1", "2"])) fails ListError(e) and e == problem
}

type SiteNumber = u8 where it <= 2
data Delivery { group: Group, site: SiteNumber, has_arrived: Bool }

test "the kits that have arrived are read as a list of just their rows" (rows: List<Delivery>) {
  column = each<Text?>(none, "site")
  var whole = "kit,group,site\n", cut = "kit,group,site\n"
  var arrived = List<Text>(), to_come = List<Text>()
  for at, row in rows {
    kit = "{rows.size - at}"
    line = "{kit},{row.group.name},{row.site}\n"
    whole.add(line)
    if row.has_arrived {
      cut.add(line)
      arrived.push(kit)
    } else {
      to_come.push(kit)
    }
  }

  by_hand = parse(cut, column) catch _ {
    expect parse(whole, column, names(arrived)) fails ListError(_)
    return
  }

  expect parse(whole, column, names(arrived))
    == Assignments { ..by_hand, to_come: to_come.sorted() }
}
