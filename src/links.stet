// Works out from a file's path whether it's in the kits, or where a kit's symbolic link leads. A
// copy that follows links, as zip makes, would carry that file to the sites.
import ./names
import ./survey { Entry, Kit }

// Returns the path, from `top`, of the first link that leads to `file` or to a folder above it.
// `top` is the folder that holds the kits. Both paths have to be absolute.
pub fn first_to(file: Str, top: Str, kits: [Kit]) -> Text? {
  wanted = route(file)
  for kit in kits {
    for entry in kit.entries {
      target = entry.target else continue
      link = "{kit.entries[0].name}/{entry.path}"
      start = if target.starts_with("/") { "" } else { names.folder("{top}/{link}") }
      reached = route("{start}/{target}")
      if wanted.first_items(reached.size) == reached { return link }
    }
  }

  none
}

// Whether `path` is `folder` or lies below it. Both have to be absolute.
pub fn is_within(path: Str, folder: Str) -> Bool {
  above = route(folder)
  route(path).first_items(above.size) == above
}

expect is_within("/kits", "/kits/") and is_within("/a/../kits/1/x", "/kits")
expect not is_within("/kits/../x", "/kits") and not is_within("/kits-2/x", "/kits")

// Returns the names that lead from the root to this path. It goes by the text alone, since the
// program may not look outside the kits.
fn route(path: Str) -> List<Text> {
  var found = List<Text>()
  for name in path.split('/') {
    match name {
      "" | "." => {}
      ".." => _ = found.pop()
      else => found.push(name)
    }
  }

  found
}

expect route("/a//b/./../c/") == ["a", "c"]
expect route("/../a/..").is_empty()
