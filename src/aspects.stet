// The kinds of feature, and what to do about each. The shareable summary is written from these
// words, so they must stay fixed text.

pub table Aspect | title: Str              | advice: Str {
  contents       | "which files are there" | "Give every kit the same set of files."
  name_length    | "name lengths"          | "Use one naming template, with numbers padded to one width."
  name           | "names"                 | "Use one naming template, with no number but a randomized kit number."
  size           | "file sizes"            | "Pad each document to one size in every kit."
  mode           | "modes"                 | "Give each file the same permissions in every kit."
  owner          | "owners"                | "Give every file the same user and group."
  time           | "modification times"    | "As the last step, set every file, link and folder to one time."
  link_target    | "link targets"          | "Replace each link with a copy of its target, and check again."
  hard_link      | "hard links"            | "Give every kit its own copy of each file."
}
