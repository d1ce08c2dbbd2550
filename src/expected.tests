// What the tests expect a run to print. Every word is typed out here, and none comes from the
// program, so that one slip can't change both.
import server/scenarios { CommandResult }

pub fn refusal(message: Str) -> CommandResult {
  CommandResult { exit_code: 2, stderr: "folder-tell: {message}\n" }
}

pub table Kind | title: Str              | advice: Str {
  which_files  | "which files are there" | "Give every kit the same set of files."
  name_lengths | "name lengths"          | "Use one naming template, with numbers padded to one width."
  names        | "names"                 | "Use one naming template, with no number but a randomized kit number."
  sizes        | "file sizes"            | "Pad each document to one size in every kit."
}

// What a summary says was checked. Without `--site`, it has no count of sites.
pub data Checked {
  kits: Size,
  sites: Size? = none,
  to_come: Text? = none,  // such as "8 kits"
  shuffles: Str = "10,000",
  seed: Int = 1,
}

// The lines that come after the title, in the summary and in the report.
pub fn Checked.lines(self) -> Text {
  sites = @sites.map(count => " at {count} sites") else ""
  to_come = @to_come.map(kits => "Still to come: {kits}.\n") else ""
  "Checked {@kits} kits{sites} against {@shuffles} shuffled assignments (seed {@seed}).\n{to_come}"
}

pub fn Checked.all_clear(self) -> CommandResult {
  @summary(0, "No feature separates the groups perfectly, or better than chance.")
}

pub fn Checked.nothing_so_far(self) -> CommandResult {
  @summary(
    2,
    "Nothing tells so far. This isn't an all-clear, so check again when more kits have arrived.",
  )
}

// The summary has an entry for each of these kinds, and all are of one degree.
pub fn Checked.tells(
  self,
  kinds: [Kind],
  degree: Str = "perfect separation",
  has_note: Bool = false,
) -> CommandResult {
  var body = "What separates the groups, strongest first:"
  for at, kind in kinds {
    body.add("\n\n{at + 1}. {kind.title}: {degree}\n")
    if has_note { body.add("   Note: chance could explain this.\n") }
    body.add("   {kind.advice}")
  }

  @summary(1, body)
}

fn Checked.summary(self, exit_code: u8, body: Str) -> CommandResult {
  CommandResult {
    exit_code,
    stdout: """
      Does the Folder Tell: shareable summary
      {@lines()}
      {body}

      Not examined: what the documents say, and the files that links lead to.

      """,
  }
}
