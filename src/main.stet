// The command line of folder-tell.
import cli
import io
import system
import ./assignments
import ./survey

// Checks whether the kits' document folders give away which kits are the placebo.
data Options {
  kits: cli.File,      // the folder that holds one folder for each kit
  list: cli.File,      // the private list of assignments: CSV with the columns kit and group
  ignore: List<Text>,  // a name in KITS that isn't a kit
}

Options is cli.Cli { kits as "KITS", list as "LIST", ignore as "--ignore NAME" }

// Prints the message on standard error, with any control characters escaped.
fn give_up(message: Str) -> u8 { io.report(2, "folder-tell: {system.unquoted_line(message)}") }

fn main() -> u8 {
  options = cli.read<Options>("folder-tell") catch e { return cli.report(e) }
  text = io.read_text(options.list.path()) catch e { return give_up("{e}") }
  list = assignments.parse(text) catch e { return give_up("{options.list.text()}: {e}") }
  kits = survey.read_kits(options.kits.path(), list.kits, options.ignore) catch e {
    return give_up("{e}")
  }

  Console.print("{kits.size} kits")
  0
}
