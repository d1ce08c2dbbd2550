// Works out whether a kit's symbolic link leads to a file. A copy that follows links, as zip makes,
// would carry that file to the sites.
import ./names
import ./survey { Entry, Kit }

// Returns the path, from `top`, of the first link that leads to `file` or to a folder above it.
// `top` is the folder that holds the kits. Both paths have to be absolute, with no links in them.
pub fn first_to(file: Str, top: Str, kits: [Kit]) -> Text? {
  wanted = route(file)
  for kit in kits {
    for entry in kit.entries {
      target = entry.target else continue
      link = "{kit.entries[0].name}/{entry.path}"
      start = if target.starts_with("/") { "" } else { names.folder("{top}/{link}") }
      reached = route("{start}/{target}")
      if wanted.first_items(reached.size) == reached { return link }
    }
  }

  none
}

// Returns the names that lead from the root to this path. It goes by the text alone, since the
// program may not look outside the kits.
fn route(path: Str) -> List<Text> {
  var found = List<Text>()
  for name in path.split('/') {
    match name {
      "" | "." => {}
      ".." => _ = found.pop()
      else => found.push(name)
    }
  }

  found
}

expect route("/a//b/./../c/") == ["a", "c"]
expect route("/../a/..").is_empty()
