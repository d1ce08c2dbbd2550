// Keeps the list and the report out of the kits, and out of where the kits' symbolic links lead. A
// copy that follows links, as zip makes, would carry them to the sites. It asks the system about
// paths, and changes nothing.
import cli
import file_details
import io
import settings
import unix { FileInfo }
import ./names
import ./survey { Kit }

// The folder of kits and the private files, as the command line names them.
pub data Files { kits: cli.File, list: cli.File, report: cli.File? }

pub data Misplaced { message: Text }

Misplaced is Shown {
  fn text(self) -> Text { @message }
}

// Whatever is among the kits will be sent out with them.
fn among_kits(file: cli.File) -> Misplaced {
  Misplaced { message: "{file.text()} is private, so it can't be among the kits" }
}

// Leads to the file that the summary is printed to, if there is one.
pub fn summary_path() -> Path { "/dev/stdout" }

pub fn check_list_place(files: Files) {
  if io.is_within(files.list.path(), files.kits.path()) { fail among_kits(files.list) }
}

pub fn check_report_place(files: Files) {
  file = files.report else return

  // A link to a file that doesn't exist yet could lead among the kits, and is_within wouldn't know.
  if file_details.metadata(file.path(), follow: false)?.kind == :link {
    fail Misplaced { message: "the report can't be saved through a link" }
  }

  if io.is_within(file.path(), files.kits.path()) { fail among_kits(file) }
  if io.is_same_file(file.path(), files.list.path()) {
    fail Misplaced { message: "the report would replace the list of assignments" }
  }

  if io.is_same_file(file.path(), summary_path()) {
    fail Misplaced { message: "the report is private, so it can't go where the summary does" }
  }
}

// A private file is also among the kits if its path runs into them, or one of their links leads to
// it. Each path is judged where it really leads, and as it was written.
pub fn check_paths(files: Files, kits: [Kit]) {
  // However the two were written, the report's path doesn't run into KITS.
  claim if succeeds and files.report is some(report_file) {
    any paths_of(top, _) returned tops {
      any paths_of(file, _) returned paths {
        identical(top, files.kits) and identical(file, report_file) and are_apart(paths, tops)
      }
    }
  }

  tops = paths_of(files.kits, io.real_path(files.kits.path()))
  check_apart(files.list, paths_of(files.list, real_list_path(files.list)), tops, kits)
  if files.report is some(file) {
    check_apart(file, paths_of(file, real_report_path(file)), tops, kits)
  }
}

spec fn are_apart(paths: [Text], tops: [Text]) -> Bool {
  every path in paths {
    every top in tops { not is_spelled_within(path, top) }
  }
}

fn check_apart(file: cli.File, paths: [Text], tops: [Text], kits: [Kit]) {
  claim if succeeds { are_apart(paths, tops) }

  for path in paths {
    for top in tops {
      if first_link_to(path, top, kits) is some(link) { fail linked_from(link, file) }
      if is_spelled_within(path, top) { fail among_kits(file) }
    }
  }
}

fn linked_from(link: Str, file: cli.File) -> Misplaced {
  Misplaced { message: "{file.text()} is private, but the link {link} leads to it" }
}

// Returns the file's real path, if it has one, and then its path as written, made absolute.
fn paths_of(file: cli.File, real: Text?) -> List<Text> {
  claim if succeeds and file.text().starts_with("/") { result.has(file.text()) }
  claim if succeeds and not file.text().starts_with("/") {
    any real_folder_of(name) returned folder {
      name == unused_name() and result.has("{folder}/{file.text()}")
    }
  }

  var paths = List<Text>()
  if real is some(path) { paths.push(path) }
  if file.text().starts_with("/") {
    paths.push_unique(file.text())
  } else {
    for folder in current_folders() { paths.push_unique("{folder}/{file.text()}") }
  }

  paths
}

// Returns the current folder's real path, and the shell's path for it if that goes through a link.
// Asking about "." would need the right to read all that's in it, so this asks which folder holds a
// made-up name. Nothing of that name is opened, and it needn't exist.
fn current_folders() -> List<Text> {
  real = real_folder_of(unused_name())
  shown = Env.get("PWD") else return [real]
  if shown == real or not shown.starts_with("/") { return [real] }

  // PWD is out of date if another program changed folders, and then it may lead nowhere.
  inside = settings.path("PWD/.folder-tell-unused") else return [real]
  reached = real_folder_of(inside) catch io.Error(_) { return [real] }
  if reached == real { [real, "{shown}"] } else { [real] }
}

fn unused_name() -> Path { ".folder-tell-unused" }

// A list that comes through a pipe has no path.
fn real_list_path(file: cli.File) -> Text? {
  io.real_path(file.path()) catch io.Error { reason: :missing, .. } { return none }
}

// The report may not exist yet, so this asks about the folder that it will be saved in.
fn real_report_path(file: cli.File) -> Text {
  (whole, last) = file.text().cut_last('/')
  "{real_folder_of(file.path())}/{last else whole}"
}

fn real_folder_of(path: Path) -> Text {
  parent = match FileInfo.open_parent(path, :read) {
    :ok(parent) => parent
    :failed(reason) => fail io.error(path, reason)
  }

  match FileInfo.real_path_of(parent) {
    :ok(folder) => folder
    :failed(reason) => fail io.error(path, reason)
  }
}

// Returns the path, from `top`, of the first link that leads to `file` or to a folder above it.
// `top` is the folder that holds the kits. Both paths have to be absolute.
fn first_link_to(file: Str, top: Str, kits: [Kit]) -> Text? {
  wanted = route(file)
  for kit in kits {
    for entry in kit.entries {
      target = entry.target else continue
      link = "{kit.entries[0].name}/{entry.path}"
      start = if target.starts_with("/") { "" } else { names.folder("{top}/{link}") }
      reached = route("{start}/{target}")
      if wanted.first_items(reached.size) == reached { return link }
    }
  }

  none
}

// Whether `path` is `folder` or lies below it, by their text alone. Both have to be absolute.
fn is_spelled_within(path: Str, folder: Str) -> Bool {
  above = route(folder)
  route(path).first_items(above.size) == above
}

expect is_spelled_within("/kits", "/kits/") and is_spelled_within("/a/../kits/1/x", "/kits")
expect not is_spelled_within("/kits/../x", "/kits") and not is_spelled_within("/kits-2/x", "/kits")

// Returns the names that lead from the root to this path. It goes by the text alone, since the
// program may not look outside the kits.
fn route(path: Str) -> List<Text> {
  var found = List<Text>()
  for name in path.split('/') {
    match name {
      "" | "." => {}
      ".." => _ = found.pop()
      else => found.push(name)
    }
  }

  found
}

expect route("/a//b/./../c/") == ["a", "c"]
expect route("/../a/..").is_empty()
