// The command line of folder-tell.
import cli
import file_details
import io
import system
import ./aspects { Aspect }
import ./assignments
import ./by_site
import ./features
import ./findings
import ./private_files { Files }
import ./report
import ./shuffles
import ./splits { Allocation }
import ./summary
import ./survey

// Checks whether the kits' document folders give away which kits are the placebo, and prints a
// summary that's safe to share. Exits with 0 if nothing tells, 1 if something does, and 2 if the
// check couldn't be finished, or if nothing tells so far but kits are still to come.
data Options {
  kits: cli.File,  // the folder that holds one folder for each kit
  list: cli.File,  // the private list of assignments: CSV with the columns kit and group
  report: cli.File?,  // where to save the private report, which can unblind the trial
  site: Text?,  // the list's column of sites, to check each site's kits against each other too
  so_far: Bool,  // check the kits that have arrived, though others are still to come
  ignore: List<Text>,  // a name in KITS that isn't a kit
  seed: Int = 1,  // chooses the shuffles
  shuffles: shuffles.Count = 10_000,  // how many shuffled assignments to compare with
}

Options is cli.Cli {
  kits as "KITS", list as "LIST", site as "--site COLUMN", ignore as "--ignore NAME"
}

// How a check ends if it doesn't fail.
table Outcome    | exit_code: u8 {
  all_clear      | 0
  tells          | 1
  nothing_so_far | 2
}

const failure_exit_code: u8 = 2

// What's wrong with the list, after its path.
data BadList { message: Text }

BadList is Shown {
  fn text(self) -> Text { @message }
}

fn read_list(options: Options) -> assignments.Assignments {
  text = io.read_text(options.list.path())
  arrived: Set<Text>? = if options.so_far { survey.names_in(options.kits.path()) } else { none }
  assignments.parse(text, options.site, arrived) catch e {
    fail BadList { message: "{options.list.text()}: {e}" }
  }
}

spec fn is_asked_for(plan: shuffles.Plan, options: Options) -> Bool {
  plan.seed == options.seed and plan.count == options.shuffles
}

// The summary names this aspect as a perfect separation, with the note or without it.
spec fn calls_perfect(text: [u8], aspect: Aspect, is_within_sites: Bool) -> Bool {
  text.contains(summary.entry(aspect, true, is_within_sites, true))
    or text.contains(summary.entry(aspect, true, is_within_sites, false))
}

spec fn calls_perfect_either_way(text: [u8], aspect: Aspect) -> Bool {
  calls_perfect(text, aspect, false) or calls_perfect(text, aspect, true)
}

fn check(options: Options) -> Outcome {
  // Whoever runs it is told of any measured feature that gives the groups away.
  claim if succeeds {
    any features.measure returned measured {
      any assignments.parse returned list {
        any io.write_stdout(printed) returned _ {
          every feature in measured.features {
            if any split: splits.Split { splits.is_exact(split, feature.column, list.groups) } {
              result == :tells
                and (calls_perfect(printed, feature.aspect, false)
                  or calls_perfect(printed, :contents, false))
            }
          }
        }
      }
    }
  }

  // With several sites, they're also told of one that does so at each site where it varies.
  claim if succeeds {
    any features.measure returned measured {
      any assignments.parse returned list {
        any io.write_stdout(printed) returned _ {
          every feature in measured.features {
            if list.sites.size > 1
                and by_site.is_perfect_in(
                  by_site.views(feature.column, list.sites, Allocation(list.groups))
                ) {
              result == :tells
                and (calls_perfect_either_way(printed, feature.aspect)
                  or calls_perfect_either_way(printed, :contents))
            }
          }
        }
      }
    }
  }

  // Each step is given all that the one before it returned, so nothing is lost between them.
  claim before io.read_text(path, _) { path == options.list.path() }
  claim before assignments.parse(parsed, site_column, _) {
    site_column == options.site and any io.read_text returned text { parsed == text }
  }

  // Kits are set aside just with --so-far, and then by what KITS holds.
  claim before assignments.parse(_, _, arrived) {
    match arrived {
      none => not options.so_far
      some(names) => options.so_far and any survey.names_in(top) returned found {
        top == options.kits.path() and identical(names, found)
      }
    }
  }

  claim before survey.read_kits(top, names, ignored, to_come) {
    top == options.kits.path() and any assignments.parse returned list {
      names == list.kits and ignored == options.ignore and to_come == list.to_come
    }
  }

  claim before features.measure(measuring) {
    any survey.read_kits returned kits { measuring == kits }
  }

  claim before findings.find(judged, real, sites, plan) {
    is_asked_for(plan, options)
      and (any features.measure returned measured { identical(judged, measured.features) })
      and any assignments.parse returned list { real.groups == list.groups and sites == list.sites }
  }

  // The summary is of all the findings, and its other inputs say nothing about the groups.
  claim before summary.text(summarized, counts, plan) {
    is_asked_for(plan, options)
      and (any findings.find returned found { identical(summarized, found) })
      and any assignments.parse returned list {
        counts.kits == list.kits.size
          and counts.sites == list.sites.size
          and counts.to_come == list.to_come.size
      }
  }

  // The report is of all the findings too.
  claim before report.text(reported, described, named, plan) {
    is_asked_for(plan, options)
      and (any findings.find returned found { identical(reported, found) })
      and (any features.measure returned measured { identical(described, measured) })
      and any assignments.parse returned list { named == list }
  }

  // It prints the summary once, and nothing else on either stream.
  claim before io.write_stdout(printed) {
    any summary.text returned text { printed == text.bytes }
  }

  claim io.write_stdout.calls.size <= 1
  claim if succeeds { io.write_stdout returned _ }
  claim never uses Stdout except [io.write_stdout]
  claim never uses Log

  // If it finishes, it gives an all-clear just if nothing was found and no kit is still to come.
  claim if succeeds {
    any findings.find returned found {
      any assignments.parse returned list {
        (result == :tells) == not found.is_empty()
          and (result == :all_clear) == (found.is_empty() and list.to_come.is_empty())
      }
    }
  }

  // There's no all-clear while a kit's folder holds no document, in the exit code or in either
  // text.
  claim if succeeds and result == :all_clear {
    any survey.read_kits returned kits { survey.are_filled(kits) }
  }

  claim before summary.text(summarized, counts, _) {
    not summarized.is_empty()
      or counts.to_come > 0
      or any survey.read_kits returned kits { survey.are_filled(kits) }
  }

  claim before report.text(reported, _, named, _) {
    not reported.is_empty()
      or not named.to_come.is_empty()
      or any survey.read_kits returned kits { survey.are_filled(kits) }
  }

  // An empty folder stops only what would have been an all-clear.
  claim before survey.check_filled(_) {
    (any findings.find returned found { found.is_empty() })
      and any assignments.parse returned list { list.to_come.is_empty() }
  }

  // Without --so-far, it can only end in those two ways, or fail.
  claim if succeeds and not options.so_far { result != :nothing_so_far }

  // The report is all that it writes, and it's saved if it was asked for.
  claim never uses files except [files.read, io.save_private]
  claim if succeeds and options.report is not none { io.save_private returned _ }
  claim before io.save_private(path, saved) {
    options.report is some(file)
      and path == file.path()
      and any report.text returned text { saved == text.bytes }
  }

  // The report's place was found to be outside the kits, and to be neither a link nor the list.
  claim before io.save_private(path, _) {
    io.is_within(path, options.kits.path()) returned false
      and io.is_same_file(path, options.list.path()) returned false
      and any file_details.metadata(asked, follow) returned metadata {
        asked == path and not follow and metadata?.kind != :link
      }
  }

  // Whatever it saves is private, so it never goes where the summary does, by any name.
  claim before io.save_private(path, _) {
    io.is_same_file(path, private_files.summary_path()) returned false
  }

  // The list is read only once it was found to be outside the kits.
  claim before io.read_text(path, _) { io.is_within(path, options.kits.path()) returned false }

  // Nothing is saved or printed until the private files' paths have been checked.
  claim before io.save_private(_, _) { private_files.check_paths returned _ }
  claim before io.write_stdout(_) { private_files.check_paths returned _ }
  claim before private_files.check_paths(asked, checked) {
    identical(asked.kits, options.kits)
      and identical(asked.list, options.list)
      and identical(asked.report, options.report)
      and any survey.read_kits returned kits { checked == kits }
  }

  named_files = Files { kits: options.kits, list: options.list, report: options.report }
  private_files.check_report_place(named_files)
  private_files.check_list_place(named_files)
  list = read_list(options)
  kits = survey.read_kits(options.kits.path(), list.kits, options.ignore, list.to_come)
  private_files.check_paths(named_files, kits)
  measured = features.measure(kits)
  plan = shuffles.Plan { seed: options.seed, count: options.shuffles }
  found = findings.find(measured.features, Allocation(list.groups), list.sites, plan)
  if found.is_empty() and list.to_come.is_empty() { survey.check_filled(kits) }
  if options.report is some(file) {
    io.save_private(file.path(), report.text(found, measured, list, plan))
  }

  shareable = summary.text(found, summary.Counts(list), plan)

  // Only the whole trial's perfect findings rank above one of those, so no other stands for it.
  prove every finding in found {
    if finding.is_perfect and not finding.is_within_sites() {
      calls_perfect(shareable.bytes, finding.aspect, false)
    }
  }

  io.write_stdout(shareable)
  if not found.is_empty() { return :tells }
  if list.to_come.is_empty() { :all_clear } else { :nothing_so_far }
}

fn main() -> u8 {
  // It runs the check that was asked for, and reaches files and standard output in no other way.
  claim before check(checked) {
    any cli.read<Options> returned options { identical(checked, options) }
  }

  claim never uses files except [check]
  claim never uses Stdout except [check, cli.read, cli.report]

  // Once the command line is accepted, the exit code says how the check ended.
  claim cli.read<Options> called
  claim if cli.read<Options> returned _ {
    result == if check returned :all_clear { 0 } else if check returned :tells { 1 } else { 2 }
  }

  options = cli.read<Options>("folder-tell") catch e { return cli.report(e) }
  outcome = check(options) catch e {
    message = system.unquoted_line("{e}")
    return io.report(failure_exit_code, "folder-tell: {message}")
  }

  outcome.exit_code
}
