// Makes surveys for tests, with no disk.
import system { FileTime }
import ./survey { Entry, Kit }

pub fn file(path: Str) -> Entry {
  (before, after) = path.cut_last('/')
  Entry {
    path,
    name: after else before,
    kind: :file,
    size: 100,
    mode: 0o644,
    user: 1000,
    group: 1000,
    modified: FileTime.from_seconds(0),
    hard_links: 1,
    identity: (0, 0),
    target: none,
  }
}

pub fn file_at(path: Str, seconds: Int, nanos: Int = 0) -> Entry {
  Entry { ..file(path), modified: FileTime.from_seconds(seconds, nanos) }
}

pub fn kit(entries: [Entry], name: Str = "kit") -> Kit {
  var all: List<Entry> = [Entry { ..file(""), name, kind: :folder, mode: 0o755 }]
  all.extend(entries)
  Kit { entries: all }
}
