// The command line of folder-tell.
import cli
import file_details
import io
import system
import ./assignments
import ./features
import ./findings
import ./report
import ./shuffles
import ./splits { Allocation }
import ./summary
import ./survey

// Checks whether the kits' document folders give away which kits are the placebo, and prints a
// summary that's safe to share. Exits with 0 if nothing tells, 1 if something does, and 2 if the
// check couldn't be finished.
data Options {
  kits: cli.File,  // the folder that holds one folder for each kit
  list: cli.File,  // the private list of assignments: CSV with the columns kit and group
  report: cli.File?,  // where to save the private report, which can unblind the trial
  ignore: List<Text>,  // a name in KITS that isn't a kit
  seed: Int = 1,  // chooses the shuffles
  shuffles: shuffles.Count = 10_000,  // how many shuffled assignments to compare with
}

Options is cli.Cli { kits as "KITS", list as "LIST", ignore as "--ignore NAME" }

table Outcome | exit_code: u8 {
  all_clear   | 0
  tells       | 1
  unfinished  | 2
}

data Refusal { message: Text }

Refusal is Shown {
  fn text(self) -> Text { @message }
}

fn read_list(options: Options) -> assignments.Assignments {
  path = options.list.path()
  if io.is_within(path, options.kits.path()) { fail among_kits(options.list) }
  text = io.read_text(path)
  assignments.parse(text) catch e { fail Refusal { message: "{options.list.text()}: {e}" } }
}

// Whatever is among the kits will be sent out with them.
fn among_kits(file: cli.File) -> Refusal {
  Refusal { message: "{file.text()} is private, so it can't be among the kits" }
}

fn check_report_place(file: cli.File, options: Options) {
  // A link to a file that doesn't exist yet could lead among the kits, and is_within wouldn't know.
  if file_details.metadata(file.path(), follow: false)?.kind == :link {
    fail Refusal { message: "the report can't be saved through a link" }
  }

  if io.is_within(file.path(), options.kits.path()) { fail among_kits(file) }
  if io.is_same_file(file.path(), options.list.path()) {
    fail Refusal { message: "the report would replace the list of assignments" }
  }
}

fn check(options: Options) -> Outcome {
  // It prints the summary of what was found, and gives an all-clear only if that's nothing.
  claim before io.write_stdout(printed) {
    any summary.text(_, _, _) returned text { printed == text.bytes }
  }

  claim if succeeds {
    any findings.find(_, _, _) returned found { (result == :all_clear) == found.is_empty() }
  }

  claim never uses Console except [io.write_stdout]
  claim never uses Stdout except [io.write_stdout]

  // Nothing is judged unless the survey succeeded.
  claim before findings.find(_, _, _) { survey.read_kits returned _ }

  // The report is all that it writes, and only at a place that was found to be outside the kits.
  claim never uses files except [files.read, io.save_private]
  claim before io.save_private(saved, _) {
    any io.is_within(path, folder) returned false {
      path == saved and folder == options.kits.path()
    }
  }

  if options.report is some(file) { check_report_place(file, options) }
  list = read_list(options)
  kits = survey.read_kits(options.kits.path(), list.kits, options.ignore)
  measured = features.measure(kits)
  plan = shuffles.Plan { seed: options.seed, count: options.shuffles }
  found = findings.find(measured, Allocation(list.groups), plan)
  if options.report is some(file) {
    io.save_private(file.path(), report.text(found, measured, list, plan))
  }

  io.write_stdout(summary.text(found, kits.size, plan))
  if found.is_empty() { :all_clear } else { :tells }
}

fn main() -> u8 {
  options = cli.read<Options>("folder-tell") catch e { return cli.report(e) }
  outcome = check(options) catch e {
    message = system.unquoted_line("{e}")
    return io.report(Outcome.unfinished.exit_code, "folder-tell: {message}")
  }

  outcome.exit_code
}
