// The command line of folder-tell.
import cli
import io
import system
import ./assignments
import ./features
import ./findings
import ./shuffles
import ./splits { Allocation }
import ./summary
import ./survey

// Checks whether the kits' document folders give away which kits are the placebo, and prints a
// summary that's safe to share. Exits with 0 if nothing tells, 1 if something does, and 2 if the
// check couldn't be finished.
data Options {
  kits: cli.File,  // the folder that holds one folder for each kit
  list: cli.File,  // the private list of assignments: CSV with the columns kit and group
  ignore: List<Text>,  // a name in KITS that isn't a kit
  seed: Int = 1,  // chooses the shuffles
  shuffles: shuffles.Count = 10_000,  // how many shuffled assignments to compare with
}

Options is cli.Cli { kits as "KITS", list as "LIST", ignore as "--ignore NAME" }

table Outcome | exit_code: u8 {
  all_clear   | 0
  tells       | 1
  unfinished  | 2
}

data Refusal { message: Text }

Refusal is Shown {
  fn text(self) -> Text { @message }
}

fn read_list(file: cli.File) -> assignments.Assignments {
  text = io.read_text(file.path())
  assignments.parse(text) catch e { fail Refusal { message: "{file.text()}: {e}" } }
}

fn check(options: Options) -> Outcome {
  list = read_list(options.list)
  kits = survey.read_kits(options.kits.path(), list.kits, options.ignore)
  measured = features.measure(kits)
  plan = shuffles.Plan { seed: options.seed, count: options.shuffles }
  found = findings.find(measured, Allocation(list.groups), plan)
  io.write_stdout(summary.text(found, measured, kits.size, plan))
  if found.is_empty() { :all_clear } else { :tells }
}

fn main() -> u8 {
  options = cli.read<Options>("folder-tell") catch e { return cli.report(e) }
  outcome = check(options) catch e {
    message = system.unquoted_line("{e}")
    return io.report(Outcome.unfinished.exit_code, "folder-tell: {message}")
  }

  outcome.exit_code
}
