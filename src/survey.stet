// Reads what a study site could see in a listing of each kit's folder. It opens no document and
// follows no link.
import file_details
import file_trees
import io
import system { FileKind, FileTime }
import unix

// A file, folder or link in a kit, or the kit's folder itself.
pub data Entry {
  path: Text,  // from the kit's folder, whose own path is empty
  name: Text,
  kind: FileKind,
  size: Int,
  mode: Int,
  user: Int,
  group: Int,
  modified: FileTime,
  hard_links: Int,
  identity: (Int, Int),  // the device and the inode, which hard links to one file share
  target: Text?,         // of a symbolic link, as it's stored
}

// The kit's folder comes first, and the rest are in order of their names.
pub data Kit { entries: List<Entry> }

// The list and the folder of kits disagree.
pub type Mismatch = no_folder(kit: Text) | not_listed(name: Text)

Mismatch is Shown {
  fn text(self) -> LogLine {
    match self {
      :no_folder(kit) => "kit {kit} is in the list, but has no folder"
      :not_listed(name) => "{name} isn't in the list. If it's not a kit, name it with --ignore"
    }
  }
}

// Returns all that the folder holds, of any kind. So a kit that's a link or a file has arrived, and
// the survey then refuses it.
pub fn names_in(top: Path) -> Set<Text> {
  claim if succeeds {
    any io.list_names(listed) returned found {
      listed == top and every name: Text { result.has(name) == found.has(name) }
    }
  }

  Set.of(io.list_names(top))
}

// Surveys the named kits in that order. It fails if any part of one can't be read, or if the folder
// holds something else that isn't `ignored`, since that could be a kit that the list left out.
//
// The kits `to_come` weren't there when the list was read, but one may have arrived since. It's
// neither surveyed nor refused, and waits for the next check.
pub fn read_kits(top: Path, names: [Text], ignored: [Text], to_come: [Text] = []) -> List<Kit> {
  // Each listed kit is surveyed in its place in the list, which is how it's tied to its group.
  claim if succeeds {
    result.size == names.size
      and every at, name in names { result[at].entries.first()?.name == name }
  }

  claim before read_kit(walked, name) {
    any io.Folder.subfolder(_, opened) returned subfolder {
      opened == name and identical(walked, subfolder)
    }
  }

  claim if succeeds {
    every read_kit returned kit { result.has(kit) }
  }

  // Whatever else the folder holds was ignored by name, or has only just arrived.
  claim before io.Folder.open_to_read(opened) { opened == top }
  claim if succeeds {
    any io.Folder.list_names(_, below) returned found {
      below == ""
        and every name in found { names.has(name) or ignored.has(name) or to_come.has(name) }
    }
  }

  // A folder or an entry that can't be read is never passed over.
  claim if succeeds {
    io.Folder.subfolder never failed and file_trees.walk_in never failed and read_entry never failed
  }

  folder = io.Folder.open_to_read(top)
  check_names(folder.list_names(), names, may_be_there: ignored + to_come)
  names.map(name => read_kit(folder.subfolder(name), name))
}

fn check_names(found: [Text], listed: [Text], may_be_there: [Text]) {
  claim succeeds
    == (listed.all(name => found.has(name))
      and found.all(name => listed.has(name) or may_be_there.has(name)))

  found_set = Set.of(found)
  for name in listed {
    if not found_set.has(name) { fail Mismatch.no_folder(name) }
  }

  listed_set = Set.of(listed)
  for name in found {
    if not listed_set.has(name) and not may_be_there.has(name) { fail Mismatch.not_listed(name) }
  }
}

// Each kit's folder holds something, at some depth, that isn't a folder.
pub spec fn are_filled(kits: [Kit]) -> Bool {
  every kit in kits {
    any entry in kit.entries { entry.kind is not :folder }
  }
}

pub data EmptyKit { name: Text }

EmptyKit is Shown {
  fn text(self) -> LogLine { "kit {@name} has no document in its folder" }
}

// A printer may make the folders before it fills them.
pub fn check_filled(kits: [Kit]) {
  claim succeeds == are_filled(kits)

  for kit in kits {
    if kit.entries.all(entry => entry.kind is :folder) {
      fail EmptyKit { name: kit.entries[0].name }
    }
  }
}

fn read_kit(folder: io.Folder, name: Str) -> Kit {
  claim if succeeds { result.entries.first()?.name == name }
  claim if succeeds {
    every read_entry returned entry { result.entries.has(entry) }
  }

  // The folder that it was given is walked to the end.
  claim if succeeds { file_trees.walk_in returned _ }
  claim before file_trees.walk_in(walked, _) { identical(walked, folder) }

  var entries: List<Entry> = [entry_of("", name, file_details.metadata_of(folder), none)]
  file_trees.walk_in(folder, step => {
    // The walk records all that it finds, enters every folder and stops at the first failure.
    claim if step.event is :failed(_) { fails }
    claim if succeeds { result is :enter }
    claim if succeeds and step.event is :found(_) {
      any read_entry returned entry { entries == old entries + [entry] }
    }

    match step.event {
      :found(_) => entries.push(read_entry(step))
      :failed(reason) => fail file_trees.error_at(step, reason)
      :leaving(..) => {}
    }

    :enter
  })

  Kit { entries }
}

fn read_entry(step: file_trees.WalkEntry) -> Entry {
  metadata = file_trees.metadata_of(step) else fail file_trees.error_at(step, :changed)
  target: Text? = if metadata.kind is :link {
    system.decode_file_name(file_trees.link_target_of(step))
  } else {
    none
  }

  path = system.decode_file_name(step.relative_path)
  entry_of(path, system.decode_file_name(step.name), metadata, target)
}

fn entry_of(path: Str, name: Str, metadata: unix.Metadata, take target: Text?) -> Entry {
  Entry {
    path,
    name,
    kind: metadata.kind,
    size: metadata.size,
    mode: metadata.mode,
    user: metadata.user,
    group: metadata.group,
    modified: metadata.modified,
    hard_links: metadata.links,
    identity: (metadata.device, metadata.inode),
    target,
  }
}
