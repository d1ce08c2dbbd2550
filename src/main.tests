// These tests run the real main on a simulated machine. They're in sections, by subject.
import system { FileTime }
import server/scenarios { CommandResult, check_all_or_nothing, read_file, run_command, write_file }
import ./aspects { Aspect }
import ./expected { Checked, refusal }
import ./trials {
  Row, deliver, is_placebo, is_planned_placebo, label_by_group, numbered, planned, run_on_kits,
  write_list, write_plan, write_trial,
}

fn with_tool(scene: fn()) { scenarios.run(main, autostart: false, scene) }

// ---- The command line and the list ----

test "too few shuffles to rule out chance are refused" with scenarios {
  with_tool(() => {
    refused = run_command("kits list.csv --shuffles 18")
    expect refused.exit_code == 2 and refused.stderr.contains("must be at least 19")
  })
}

test "a bad list is refused without quoting it" with scenarios {
  with_tool(() => {
    expect run_command("kits list.csv") == refusal("\"list.csv\": no such file or folder")
    write_file("list.csv", "kit,group\n1,active\n1,placebo\n")
    expect run_command("kits list.csv") == refusal("list.csv: line 3: this kit is already listed")
  })
}

test "a kit that's missing from the list or the tree stops the check" with scenarios {
  with_tool(() => {
    write_trial(2, label_by_group)
    write_file("kits/spare/label.pdf", "")
    expect run_command("kits list.csv")
      == refusal("\"spare\" isn't in the list. If it's not a kit, name it with --ignore")
    expect run_command("kits list.csv --ignore spare --shuffles 19").exit_code == 1

    write_file("list.csv", "kit,group\n1,a\n2,b\n3,a\n")
    expect run_command("kits list.csv") == refusal("kit 3 is in the list, but has no folder")
  })
}

test "a file and a folder in KITS can both be ignored" with scenarios {
  with_tool(() => {
    write_plan(24)
    deliver(1001, 1024, is_planned_placebo)
    write_file("kits/packing.txt", "24 kits\n")
    write_file("kits/spare/label.txt", "label\n")
    expect run_command("kits list.csv --ignore packing.txt --ignore spare")
      == Checked { kits: 24 }.tells([:sizes])
  })
}

test "the list may come from a spreadsheet, with its own order and other columns" with scenarios {
  with_tool(() => {
    deliver(1001, 1024, _ => false)
    rows = List.filled_by(24, at => {
      kit = 1024 - at
      if is_planned_placebo(kit) { "LP; placebo ;{kit}\r\n" } else { "LA; active ;{kit}\r\n" }
    })

    write_file("list.csv", "\u{feff}Lot;Group; Kit\r\n" + rows.join(""))
    expect run_command("kits list.csv") == Checked { kits: 24 }.all_clear()
  })
}

test "a kit that's listed again stops the check" with scenarios {
  with_tool(() => {
    write_plan(24)
    deliver(1001, 1024, _ => false)
    io.append_lines("list.csv", "1003,placebo,Lyon\n")
    expect run_command("kits list.csv") == refusal("list.csv: line 26: this kit is already listed")
  })
}

test "the order of the list's rows doesn't change the report" with scenarios {
  with_tool(() => {
    write_trial(6, label_by_group)
    rows = (read_file("list.csv") else panic("there's no list")).lines()[1..].reversed().join("\n")
    write_file("reversed.csv", "kit,group\n{rows}")
    _ = run_command("kits list.csv --shuffles 500 --report first.txt")
    _ = run_command("kits reversed.csv --shuffles 500 --report again.txt")
    _ = run_command("kits list.csv --shuffles 500 --report other.txt --seed 2")
    expect read_file("first.txt") is not none and read_file("first.txt") == read_file("again.txt")
    expect read_file("first.txt") != read_file("other.txt")
  })
}

// ---- The summary and the report ----

test "uniform kits get an all-clear" with scenarios {
  with_tool(() => {
    write_trial(12, _ => ("label.pdf", "same"))
    expect run_command("kits list.csv --shuffles 99")
      == Checked { kits: 12, shuffles: "99" }.all_clear()
  })
}

test "a small trial's leak is reported with a note" with scenarios {
  with_tool(() => {
    write_trial(6, label_by_group)
    expect run_command("kits list.csv --shuffles 999 --seed 5")
      == Checked { kits: 6, shuffles: "999", seed: 5 }.tells([:sizes], has_note: true)
  })
}

// Makes one kit differ from the usual in this aspect, and returns the feature that should show it.
fn plant_leak(aspect: Aspect, kit: Int) -> Text {
  label: Path = "kits/{kit}/label.pdf"
  match aspect {
    :contents => {
      write_file("kits/{kit}/extra.txt", "")
      "number of entries"
    }
    :name_length => {
      io.rename(label, "kits/{kit}/label-p.pdf")
      `length of the name of "*.pdf"`
    }
    :name => {
      io.rename(label, "kits/{kit}/LABEL.pdf")
      `name of "*.pdf"`
    }
    :size => {
      write_file("kits/{kit}/label.pdf", "longer")
      `size of "label.pdf"`
    }
    :mode => {
      file_details.chmod(label, 0o400)
      `mode of "label.pdf"`
    }
    :owner => {
      file_details.chown(label, 7, none)
      `user of "label.pdf"`
    }
    :time => {
      file_details.set_times(label, FileTime.from_seconds(5), FileTime.from_seconds(5))
      `time of "label.pdf"`
    }
    :link_target => {
      io.remove("kits/{kit}/link")
      file_details.make_symlink("other.pdf", "kits/{kit}/link")
      `target of "link"`
    }
    :hard_link => {
      file_details.make_hard_link(label, "twin-{kit}")
      `number of hard links to "label.pdf"`
    }
  }
}

// Returns the lines from this heading to the next blank one.
fn paragraph(text: Str, heading: Str) -> Text? {
  (_, rest) = text.cut_text(". {heading}\n")
  (try rest).cut_text("\n\n").0
}

test "each kind of leak is in the summary and the report, with a note if kits are few"
    with scenarios {
  aspect = each(Aspect.all)
  (kit_count, is_few) = each((2, true), (5, true), (16, false))
  with_tool(() => {
    write_trial(kit_count, _ => ("label.pdf", "same"))
    var feature = ""
    for kit in 1..=kit_count {
      file_details.make_symlink("label.pdf", "kits/{kit}/link")
      if is_placebo(kit) { feature = plant_leak(aspect, kit) }
    }

    run = run_command("kits list.csv --shuffles 199 --report private.txt")
    private = read_file("private.txt") else panic("there's no report")
    expect run.exit_code == 1 and run.stderr == ""
    for (text, title) in [(run.stdout, Text(aspect.title)), (private, feature)] {
      shown = paragraph(text, "{title}: perfect separation") else panic("{title} is missing")
      expect shown.contains("chance could explain") == is_few
      expect shown.ends_with(aspect.advice)
    }
  })
}

test "the summary is the same whichever kits are the placebo, and whatever tells" with scenarios {
  with_tool(() => {
    write_trial(16, kit => (if is_placebo(kit) { "dummy.pdf" } else { "drug.pdf" }, "x"))
    first = run_command("kits list.csv --shuffles 99")
    expect first.exit_code == 1 and first.stdout.contains("name lengths: perfect separation")

    // In this trial the placebo is in other kits, and the files have other names and sizes.
    var rows = List<Row>()
    for index, kit in "kcmaeoigjbndfplh".char_list() {
      write_file("other/{kit}/{if index % 2 == 0 { "verum.txt" } else { "sugar-pill.txt" }}", "xyz")
      rows.push(Row { kit: "{kit}", group: if index % 2 == 0 { "A" } else { "B" } })
    }

    write_list(rows, "other.csv")
    expect run_command("other other.csv --shuffles 99") == first
  })
}

test "only the private report has the values" with scenarios {
  with_tool(() => {
    write_trial(12, label_by_group)
    shared = run_command("kits list.csv --shuffles 99 --report private.txt")
    expect shared == run_command("kits list.csv --shuffles 99")
    private = read_file("private.txt") else panic("there's no report")
    for secret in ["placebo", "active", "label.pdf", "700", "777"] {
      expect private.contains(secret) and not shared.stdout.contains(secret)
    }
  })
}

test "whatever fails, the report is the old one or the new one" with scenarios {
  with_tool(() => {
    write_trial(4, _ => ("label.pdf", "same"))
    write_file("private.txt", "an earlier report")
    check_all_or_nothing("kits list.csv --shuffles 19 --report private.txt")
  })
}

// ---- Kits' numbers ----

test "odd kit numbers in one group are noticed, and only the report says which" with scenarios {
  (remainder, placebo, active) = each((1, "odd", "even"), (0, "even", "odd"))
  with_tool(() => {
    expect run_on_kits(numbered(24), kit => kit % 2 == remainder, "--report private.txt")
      == Checked { kits: 24 }.tells([:names])

    private = read_file("private.txt") else panic("there's no report")
    expect private.contains("placebo: {placebo} in 12 kits\n")
      and private.contains("active: {active} in 12 kits\n")
  })
}

test "so is an odd second number, or a very long one" with scenarios {
  names = each(
    List.filled_by(24, at => "S{at / 8 + 1}-0{101 + 3 * at}"),
    numbered(24).map(number => "10000000000000000000000{number}"),
  )

  with_tool(() => {
    expect run_on_kits(names, kit => kit % 2 == 0) == Checked { kits: 24 }.tells([:names])
  })
}

test "in a small trial, odd kit numbers in one group get the note" with scenarios {
  with_tool(() => {
    expect run_on_kits(numbered(6), kit => kit % 2 == 1).stdout
      .contains("1. names: perfect separation\n   Note: chance could explain this.\n")
  })
}

test "mostly odd kit numbers in one group are a partial separation" with scenarios {
  with_tool(() => {
    expect run_on_kits(numbered(40), kit => (kit % 2 == 1 and kit != 11) or kit == 30)
      == Checked { kits: 40 }.tells([:names], "partial separation")
  })
}

// ---- Files' names ----

// A code of letters for each of the first 24 planned kits.
const codes = "QXK BTM ZRA HCW MPD EYN VJS KAF TLB CUG WEH GNR "
  + "RDV AMZ PHT LSC DKE UBQ NWJ FOI XGU JZO SIY OFX"

fn code_of(at: Int) -> Text { codes.words().get(at % 24) else panic("there are 24 codes") }

// In a name, C stands for the kit's code and N for its number.
test "an optional document doesn't hide a leak in another" with scenarios {
  (customs, label, manual, title) = each(
    ("customs-C.txt", "label-C.txt", "manual-C.txt", "label-*.txt"),
    ("N-1.txt", "N-2.txt", "N-3.txt", "*-2.txt"),
  )

  gap = each(30, 0)
  with_tool(() => {
    write_plan(24)
    for at in 0..24 {
      kit = 1001 + at
      label_size = 40 + at + if is_planned_placebo(kit) { gap } else { 0 }
      for (name, size) in [(customs, 20), (label, label_size), (manual, 10 + 7 * at)] {
        if name == customs and at >= 12 { continue }
        filled = name.replace("N", "{kit}").replace("C", code_of(at))
        write_file("kits/{kit}/{filled}", "x".repeat(size))
      }
    }

    checked = Checked { kits: 24 }
    expect run_command("kits list.csv --report private.txt")
      == if gap > 0 { checked.tells([:sizes]) } else { checked.all_clear() }

    private = read_file("private.txt") else panic("there's no report")
    expect private.contains("1. size of \"{title}\": perfect separation\n") == (gap > 0)
  })
}

test "an extension that goes with one group tells in two ways" with scenarios {
  with_tool(() => {
    write_plan(24)
    for kit in 1001..=1024 {
      write_file(
        "kits/{kit}/label.{if is_planned_placebo(kit) { "rtf" } else { "txt" }}",
        "label\n",
      )
    }

    expect run_command("kits list.csv") == Checked { kits: 24 }.tells([:which_files, :names])
  })
}

test "a mark between en dashes is noticed, as it is between hyphens" with scenarios {
  joiner = each("-", "–", "\u{a0}", "＿")
  with_tool(() => {
    write_plan(24)
    for at in 0..24 {
      mark = if is_planned_placebo(1001 + at) { "P" } else { "A" }
      name = ["label", code_of(at), mark, code_of(7 * at + 3)].join(joiner)
      write_file("kits/{1001 + at}/{name}.txt", "label\n")
    }

    expect run_command("kits list.csv") == Checked { kits: 24 }.tells([:names])
  })
}

test "v01 doesn't pass for v1, though the kits' numbers differ in length too" with scenarios {
  with_tool(() => {
    write_list(List.filled_by(24, at => Row("{88 + at}", planned[at] == 'p')))
    for at, group in planned[..24].bytes {
      version = if group == 'p' { "v01" } else { "v1" }
      write_file("kits/{88 + at}/label-{88 + at}-{version}.txt", "label\n")
    }

    expect run_command("kits list.csv") == Checked { kits: 24 }.tells([:name_lengths])
  })
}

// ---- Empty kits ----

// Lists 64 kits and makes their folders. `fill` is given each kit's number.
fn make_kits(fill: fn(Int)) {
  write_list(List.filled_by(64, at => Row("{1001 + at}", planned[at % 32] == 'p')))
  for kit in 1001..=1064 {
    io.make_folders("kits/{kit}")
    fill(kit)
  }
}

test "empty folders get no all-clear, and leave an earlier report alone" with scenarios {
  (filled, options) = (each(48, 0), each("", "--so-far"))
  with_tool(() => {
    make_kits(kit => if kit <= 1000 + filled { deliver(kit, kit, _ => false) })
    write_file("private.txt", "an earlier report")
    expect run_command("kits list.csv --shuffles 199 --report private.txt {options}")
      == refusal("kit {1001 + filled} has no document in its folder")
    expect read_file("private.txt") == "an earlier report"
  })
}

test "an answer that isn't an all-clear stands, though folders are empty" with scenarios {
  with_tool(() => {
    make_kits(kit => if planned[(kit - 1001) % 32] == 'p' { deliver(kit, kit, _ => false) })
    told = run_command("kits list.csv --shuffles 199")
    expect told.exit_code == 1 and told.stdout.contains("which files are there: perfect separation")

    io.remove_tree("kits")
    make_kits(_ => {})
    io.remove("kits/1064")
    waiting = run_command("kits list.csv --shuffles 199 --so-far --report private.txt")
    expect waiting.exit_code == 2 and waiting.stdout.contains("Nothing tells so far.")
    expect waiting.stderr == "" and read_file("private.txt") is not none
  })
}

test "folders inside a kit aren't documents, but a link or an empty file at any depth is"
    with scenarios {
  deepest = each<system.FileKind>(:folder, :link, :file)
  with_tool(() => {
    make_kits(kit => {
      io.make_folders("kits/{kit}/docs/en")
      path: Path = "kits/{kit}/docs/en/label"
      match deepest {
        :link => file_details.make_symlink("nowhere", path)
        :file => io.save(path, "")
        else => io.make_folders(path)
      }
    })

    expect run_command("kits list.csv --shuffles 199")
      == if deepest is :folder {
        refusal("kit 1001 has no document in its folder")
      } else {
        Checked { kits: 64, shuffles: "199" }.all_clear()
      }
  })
}

// ---- Where the private files may be ----

test "private files can't be among the kits, and the list isn't replaced" with scenarios {
  with_tool(() => {
    write_trial(2, label_by_group)
    expect run_command("kits list.csv --report kits/1/report.txt")
      == refusal("kits/1/report.txt is private, so it can't be among the kits")
    expect read_file("kits/1/report.txt") is none
    expect run_command("kits list.csv --report ./list.csv")
      == refusal("the report would replace the list of assignments")

    file_details.make_symlink("kits/1/new.txt", "link.txt")
    expect run_command("kits list.csv --report link.txt")
      == refusal("the report can't be saved through a link")

    write_file("kits/list.csv", "kit,group\n1,a\n2,b\n")
    expect run_command("kits kits/list.csv --ignore list.csv")
      == refusal("kits/list.csv is private, so it can't be among the kits")
  })
}

test "private files can't be in a folder that a kit links to" with scenarios {
  with_tool(() => {
    write_trial(2, label_by_group)
    write_file("common/list.csv", "kit,group\n1,a\n2,b\n")
    file_details.make_symlink("../../common", "kits/2/common")
    expect run_command("kits list.csv --report kits/2/common/report.txt")
      == refusal("kits/2/common/report.txt is private, but the link 2/common leads to it")
    expect read_file("common/report.txt") is none
    expect run_command("kits common/list.csv")
      == refusal("common/list.csv is private, but the link 2/common leads to it")
  })
}

test "private files can't be named by a path into the kits, even if it leads on elsewhere"
    with scenarios {
  with_tool(() => {
    write_trial(2, label_by_group)
    write_file("mnt/store/common/list.csv", "kit,group\n1,a\n2,b\n")
    file_details.make_symlink("mnt/store", "store")
    file_details.make_symlink("../../store/common", "kits/2/common")
    for (folder, problem) in [
      ("kits/2/common", "so it can't be among the kits"),
      ("store/common", "but the link 2/common leads to it"),
    ] {
      expect run_command("kits list.csv --report {folder}/report.txt")
        == refusal("{folder}/report.txt is private, {problem}")
      expect read_file("mnt/store/common/report.txt") is none
      expect run_command("kits {folder}/list.csv")
        == refusal("{folder}/list.csv is private, {problem}")
    }
  })
}

test "a report's path may start in KITS if it ends outside" with scenarios {
  placebo = [2, 3, 5, 8, 11, 12, 14, 15, 17, 18, 21, 24]
  with_tool(() => {
    allowed = run_on_kits(numbered(24), kit => placebo.has(kit), "--report kits/../report.txt")
    expect read_file("report.txt") is not none
    expect allowed == Checked { kits: 24 }.all_clear()

    expect run_command("kits list.csv --report ./kits/01/../02/report.txt")
      == refusal("./kits/01/../02/report.txt is private, so it can't be among the kits")
  })
}

test "the report can't take the place of a kit that's still to come" with scenarios {
  with_tool(() => {
    write_plan(8)
    deliver(1001, 1004, is_planned_placebo)
    expect run_command("kits list.csv --so-far --report kits/1005")
      == refusal("kits/1005 is private, so it can't be among the kits")
  })
}

// ---- Sites ----

// Each site has a name, a letter for each kit's group, and a hex digit for how much larger than
// `base` each kit's label is. The kits are numbered from 101.
data Sample { name: Str, groups: Str, base: Size, extra: Str }

fn site(name: Str, groups: Str, base: Size, extra: Str) -> Sample {
  Sample { name, groups, base, extra }
}

fn write_sites(sites: [Sample], heading: Str = "site") {
  var rows = List<Row>()
  for site in sites {
    for at, group in site.groups.bytes {
      kit = 101 + rows.size
      extra = site.extra[at].to_digit(16) else panic("that isn't a digit")
      write_file("kits/{kit}/label.txt", "x".repeat(site.base + extra))
      rows.push(Row("{kit}", group == 'p', Text(site.name)))
    }
  }

  write_list(rows, site_heading: heading)
}

test "the check stops if the sites can't be used" with scenarios {
  with_tool(() => {
    write_sites([site("Lyon", "aaaa", 10, "0000"), site("Oslo", "pppp", 10, "0000")])
    expect run_command("kits list.csv --site site")
      == refusal("list.csv: no site has kits of both groups")
    expect run_command("kits list.csv --site centre")
      == refusal("list.csv: the first line must name the column that was given to --site")

    write_sites([
      site("Lyon", "ap", 10, "00"),
      site("", "p", 10, "0"),
      site("Lyon", "a", 10, "0"),
      site("Oslo", "paap", 10, "0000"),
    ])

    expect run_command("kits list.csv --site site")
      == refusal("list.csv: line 4: the site is empty")
  })
}

test "a language doesn't tell just because its site got more placebo" with scenarios {
  with_tool(() => {
    write_sites([
      site("Lyon", "pappappppppapappppapppap", 10, "0".repeat(24)),
      site("Oslo", "apaaaaapaaapapaaaapaaapa", 15, "0".repeat(24)),
    ])

    expect run_command("kits list.csv --site site") == Checked { kits: 48, sites: 2 }.all_clear()
    expect run_command("kits list.csv").stdout.contains("file sizes: partial separation\n")
  })
}

test "the placebo may be larger at one site and smaller at another" with scenarios {
  with_tool(() => {
    write_sites([
      site("Lyon", "paapappaaapp", 10, "011010011100"),
      site("Oslo", "ppaapaapppaa", 10, "110010011100"),
      site("Porto", "appapapaapap", 20, "100101011010"),
      site("Graz", "papaapappaap", 20, "101001011001"),
    ])

    expect run_command("kits list.csv --site site")
      == Checked { kits: 48, sites: 4 }.tells([:sizes], "perfect separation within sites")
  })
}

test "sites where nothing varies, or with one group, don't spoil a separation" with scenarios {
  with_tool(() => {
    write_sites(
      [
        site("Lyon", "apappapaaapp", 10, "0".repeat(12)),
        site("Oslo", "appaapapppaappaappaaappa", 15, "011001011100110011000110"),
        site("Porto", "aappppaappaa", 20, "0".repeat(12)),
        site("Graz", "ppp", 25, "000"),
      ],
      "Centre",
    )

    expect run_command("kits list.csv --site centre --report private.txt")
      == Checked { kits: 51, sites: 4 }.tells([:sizes], "perfect separation within sites")

    private = read_file("private.txt") else panic("there's no report")
    expect private.contains("Varies at 1 site. Perfect at 1: \"Oslo\".\n")
    expect private.count("Graz") == 1 and not private.contains("Lyon")
  })
}

test "a leak at one tiny site is reported, with the note" with scenarios {
  with_tool(() => {
    write_sites([
      site("Lyon", "aappppaapaap", 10, "0".repeat(12)),
      site("Oslo", "appa", 10, "0110"),
      site("Porto", "aappapappapa", 10, "0".repeat(12)),
    ])

    checked = Checked { kits: 28, sites: 3 }
    expect run_command("kits list.csv --site site")
      == checked.tells([:sizes], "perfect separation within sites", has_note: true)
  })
}

test "a leak at most of the sites where a feature varies is partial" with scenarios {
  with_tool(() => {
    write_sites([
      site("Lyon", "appaaapppaap", 10, "100111000110"),
      site("Oslo", "paappaapppaa", 10, "100110011100"),
      site("Porto", "papaappaapap", 10, "010110011010"),
      site("Graz", "papaapapppaa", 10, "101001011100"),
      site("Turku", "papaaappapap", 10, "001101010011"),
      site("Leeds", "papaapappaap", 10, "000000000000"),
    ])

    expect run_command("kits list.csv --site site")
      == Checked { kits: 72, sites: 6 }.tells([:sizes], "partial separation within sites")
  })
}

test "what's perfect in the whole trial isn't reported again within sites" with scenarios {
  with_tool(() => {
    write_sites([
      site("Lyon", "aappappaappa", 10, "00aa0aa00aa0"),
      site("Oslo", "ppaaappapaap", 11, "aa000aa0a00a"),
      site("Porto", "aapppaapppaa", 12, "00aaa00aaa00"),
    ])

    expect run_command("kits list.csv --site site --report private.txt")
      == Checked { kits: 36, sites: 3 }.tells([:sizes])
    expect read_file("private.txt") is some(private) and not private.contains("within sites")
  })
}

test "with one site, only the count of sites is new" with scenarios {
  extra = each("100110011100100110011100", "100110011100100110011101", "012301230123012301230123")
  with_tool(() => {
    write_sites([site("Oslo", "paappaapppaapaappaapppaa", 10, extra)])
    usual = run_command("kits list.csv --shuffles 199 --report usual.txt")
    expect run_command("kits list.csv --shuffles 199 --report site.txt --site site")
      == CommandResult { ..usual, stdout: usual.stdout.replace("24 kits", "24 kits at 1 site") }
    expect read_file("site.txt")
      == read_file("usual.txt").map(text => text.replace("24 kits a", "24 kits at 1 site a"))
  })
}

// Lists 25 sites of four kits, two in each group, and a 26th with these groups and this manual. At
// 15 of the small sites, one placebo kit's label is `gap` bytes longer.
fn write_lopsided(groups: Str, manual: Str, number_of: fn(Int) -> Int, gap: Size) {
  var rows = List<Row>()
  marked = [0, 5, 10, 21, 26, 31, 42, 47, 48, 63, 64, 69, 80, 85, 90]
  for at, group in ("papaapap".repeat(13)[..100] + groups).bytes {
    kit = number_of(at)
    rows.push(Row("{kit}", group == 'p', "S{(min(at / 4, 25) + 1).zero_pad(2)}"))
    write_file("kits/{kit}/label.txt", "label\n" + "x".repeat(if marked.has(at) { gap } else { 0 }))
    write_file("kits/{kit}/{if at < 100 { "manual-en.txt" } else { manual }}", "manual\n")
  }

  write_list(rows)
}

test "a site of active kits with its own numbers doesn't hide a leak at the others" with scenarios {
  with_tool(() => {
    write_lopsided("a".repeat(40), "manual-en.txt", at => 1000 + 2 * at, 1)
    expect run_command("kits list.csv --site site")
      == Checked { kits: 140, sites: 26 }.tells([:sizes], "partial separation")
  })
}

test "nor does a mostly active site with its own language, which doesn't tell" with scenarios {
  gap = each<Size>(1, 0)
  with_tool(() => {
    groups = "aaaaaaaaaapaaaaaaaaa".repeat(5)
    write_lopsided(groups, "manual-fr.txt", at => 1000 + 4 * (at % 100) + 2 * (at / 100), gap)
    checked = Checked { kits: 200, sites: 26 }
    expect run_command("kits list.csv --site site")
      == if gap > 0 { checked.tells([:sizes], "partial separation") } else { checked.all_clear() }
  })
}

// ---- Kits that are still to come ----

test "a leak in the kits that have arrived is reported, but only with --so-far" with scenarios {
  with_tool(() => {
    write_plan(32)
    deliver(1001, 1024, is_planned_placebo)
    expect run_command("kits list.csv --so-far")
      == Checked { kits: 24, to_come: "8 kits" }.tells([:sizes])

    expect run_command("kits list.csv") == refusal("kit 1025 is in the list, but has no folder")
  })
}

test "the first kit may be still to come, and only the report names it" with scenarios {
  with_tool(() => {
    write_plan(25)
    deliver(1002, 1025, is_planned_placebo)
    checked = Checked { kits: 24, to_come: "1 kit", shuffles: "999", seed: 7 }
    expect run_command("kits list.csv --so-far --seed 7 --shuffles 999 --report private.txt")
      == checked.tells([:sizes])

    private = read_file("private.txt") else panic("there's no report")
    expect private.contains("{checked.lines()}Not checked: \"1001\".\n")
    expect private.contains("   placebo: 12 in 12 kits\n   active: 6 in 12 kits\n")
  })
}

test "only the sites whose kits have arrived are counted and judged" with scenarios {
  with_tool(() => {
    write_plan(36)
    deliver(1001, 1024, kit => is_planned_placebo(kit) == (kit <= 1012))
    checked = Checked { kits: 24, sites: 2, to_come: "12 kits" }
    expect run_command("kits list.csv --so-far --site site")
      == checked.tells([:sizes], "perfect separation within sites")
  })
}

test "nothing tells so far among uniform kits" with scenarios {
  with_tool(() => {
    write_plan(26)
    deliver(1001, 1024, _ => false)
    expect run_command("kits list.csv --so-far")
      == Checked { kits: 24, to_come: "2 kits" }.nothing_so_far()
  })
}

test "there's no all-clear until the last kit has arrived" with scenarios {
  with_tool(() => {
    write_plan(24)
    deliver(1001, 1023, _ => false)
    expect run_command("kits list.csv --so-far --report private.txt")
      == Checked { kits: 23, to_come: "1 kit" }.nothing_so_far()

    expect read_file("private.txt") is some(private) and private.contains("Not checked: \"1024\".")

    deliver(1024, 1024, _ => false)
    expect run_command("kits list.csv --so-far") == Checked { kits: 24 }.all_clear()
  })
}

test "if every kit has arrived, --so-far changes nothing" with scenarios {
  options = each("", "--site site", "--ignore 1003")
  is_leaking = each(false, true)
  with_tool(() => {
    write_plan(24)
    deliver(1001, 1024, kit => is_leaking and is_planned_placebo(kit))
    expect run_command("kits list.csv --shuffles 99 --report so-far.txt --so-far {options}")
      == run_command("kits list.csv --shuffles 99 --report usual.txt {options}")
    expect read_file("usual.txt") is not none and read_file("so-far.txt") == read_file("usual.txt")
  })
}

test "an unlisted folder or a bad row still stops the check" with scenarios {
  with_tool(() => {
    write_plan(32)
    deliver(1001, 1024, is_planned_placebo)
    deliver(2001, 2001, _ => false)
    expect run_command("kits list.csv --so-far")
      == refusal("\"2001\" isn't in the list. If it's not a kit, name it with --ignore")
    expect run_command("kits list.csv --so-far --ignore 2001 --shuffles 19").exit_code == 1

    io.remove_tree("kits/2001")
    write_plan(24)
    io.append_lines("list.csv", "1025,plaecbo,Porto\n")
    expect run_command("kits list.csv --so-far")
      == refusal("list.csv: line 26: this is a third group, and there must be exactly two")
  })
}

test "a kit that's a link or a file isn't taken to be still to come" with scenarios {
  target = each<Path?>(none, "1001", "nowhere")
  with_tool(() => {
    write_plan(32)
    deliver(1001, 1024, is_planned_placebo)
    match target {
      some(path) => file_details.make_symlink(path, "kits/1025")
      none => write_file("kits/1025", "an archive")
    }

    run = run_command("kits list.csv --so-far")
    expect run.exit_code == 2 and run.stdout == "" and run.stderr.contains("1025")
  })
}

test "the check stops until both groups have arrived, and at one site with --site" with scenarios {
  with_tool(() => {
    write_plan(each<Size>(8, 24))
    for kit in [1001, 1004, 1006, 1007] { deliver(kit, kit, _ => false) }
    expect run_command("kits list.csv --so-far")
      == refusal("list.csv: kits of both groups must have arrived")

    write_plan(24)
    deliver(1013, 1013, _ => false)
    expect run_command("kits list.csv --so-far --site site")
      == refusal("list.csv: kits of both groups must have arrived for some one site")
  })
}
