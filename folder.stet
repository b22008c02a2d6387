// Reads a household's folder, which has a folder for each member with their income files in it.

must only panic explicitly

import io
import system
import ./member_files { Files }
import ./problem { Problem }

port HouseholdFolder {
  read(folder: Path) reads folder within forever -> found(Map<Text, Files>) | refused(Problem)
}

// `members` has each name that the disk listed in `folder`, with each file that it listed in
// theirs. There's at least one member, and each file is a .csv.
pub spec fn are_members_in(members: Map<Text, Files>, folder: Path) -> Bool {
  not members.is_empty()
    and are_names_in(members.keys(), folder)
    and every name, files in members { are_files_in(files, inside(folder, name)) }
}

spec fn are_files_in(files: Files, folder: Path) -> Bool {
  are_names_in(files.keys(), folder) and every name, contents in files {
    is_csv_name(name)
      and any io.read(from, _) returned got { from == inside(folder, name) and got == contents }
  }
}

spec fn is_csv_name(name: Text) -> Bool { name.lower_ascii().ends_with(".csv") }

// A hidden name may be left out, unless it could be an income file. A Mac leaves `._job.csv` beside
// a real `job.csv`.
spec fn may_pass_over(name: Text) -> Bool {
  name.starts_with("._") or (name.starts_with(".") and not is_csv_name(name))
}

spec fn are_names_in(names: [Text], folder: Path) -> Bool {
  any io.list_names(from) returned listed {
    from == folder
      and (every name in listed { may_pass_over(name) or names.has(name) })
      and every name in names { listed.has(name) and not name.starts_with(".") }
  }
}

// The only grounds for refusing a folder: the disk failed, or it showed no member, a hidden .csv
// file, or something that isn't a member's folder or a .csv file in one.
pub spec fn is_at_fault(folder: Path) -> Bool {
  has_disk_failed() or has_hidden_csv(folder) or any io.list_names(from) returned listed {
    from == folder
      and ((every name in listed { name.starts_with(".") }) or any name in listed {
        not name.starts_with(".") and is_bad_member(inside(folder, name))
      })
  }
}

spec fn is_bad_member(folder: Path) -> Bool {
  was_other_than(folder, :folder)
    or has_hidden_csv(folder)
    or any io.list_names(from) returned listed {
      from == folder and any name in listed {
        not name.starts_with(".")
          and (not is_csv_name(name) or was_other_than(inside(folder, name), :file))
      }
    }
}

spec fn has_hidden_csv(folder: Path) -> Bool {
  any io.list_names(from) returned listed {
    from == folder and any name in listed { name.starts_with(".") and not may_pass_over(name) }
  }
}

spec fn was_other_than(path: Path, kind: system.FileKind) -> Bool {
  any io.stat_no_follow(asked) returned answer {
    asked == path and not (answer is some(stat) and stat.kind == kind)
  }
}

spec fn was_seen_as(path: Path, kind: system.FileKind) -> Bool {
  any io.stat_no_follow(asked) returned answer {
    asked == path and answer is some(stat) and stat.kind == kind
  }
}

spec fn has_disk_failed() -> Bool {
  io.list_names failed _ or io.stat_no_follow failed _ or io.read failed _
}

// Only claims call this. It's ordinary code, so that it builds a Path as the reader does.
fn inside(folder: Path, name: Str) -> Path { "{folder}/{name}" }

// Returns all of each member's files, by the member's name.
pub fn read(folder: Path) -> Map<Text, Files> {
  claim if succeeds { are_members_in(result, folder) }
  claim if fails { is_at_fault(folder) or fails Problem.interrupted }

  with HouseholdFolder = OnDisk {} {
    match HouseholdFolder.read(folder) {
      :found(members) => members
      :refused(problem) => fail problem
      :timed_out | :canceled | :malformed => fail Problem.interrupted
    }
  }
}

type OnDisk {}

OnDisk is HouseholdFolder {
  fn read(self, folder: Path) -> HouseholdFolder.read {
    // A good folder is never passed off as an interruption.
    claim result is :found(_) or is_at_fault(folder)
    claim if result is :canceled { read_members failed io.Error { reason: :canceled, .. } }

    members = read_members(folder) catch e {
      return match e {
        Problem(problem) => :refused(problem)
        io.Error(error) if error.reason is :canceled => :canceled
        io.Error(error) => :refused(:unreadable(error.path, "{error.reason}"))
      }
    }

    :found(members)
  }
}

fn read_members(folder: Path) -> Map<Text, Files> {
  claim if succeeds { are_members_in(result, folder) } else { is_at_fault(folder) }

  // No link is followed, since it could lead to another household or count a member twice.
  claim before io.list_names(path) { path == folder or was_seen_as(path, :folder) }
  claim before io.read(path, _) { was_seen_as(path, :file) }

  var members = Map<Text, Files>()
  names = visible_names(folder)
  for at, name in names {
    invariant every done in names[..at] { members.has(done) }
    invariant every done, files in members {
      names.has(done) and are_files_in(files, inside(folder, done))
    }

    members[name] = read_files("{folder}/{name}")
  }

  if members.is_empty() { fail Problem.no_members }
  members
}

fn read_files(folder: Path) -> Files {
  claim if succeeds {
    are_files_in(result, folder)
  } else {
    has_disk_failed() or is_bad_member(folder)
  }

  check_kind(folder, :folder)
  var files = Map<Text, List<u8>>()
  names = visible_names(folder)
  for at, name in names {
    invariant every done in names[..at] { files.has(done) }
    invariant every done, contents in files {
      names.has(done)
        and is_csv_name(done)
        and any io.read(from, _) returned got { from == inside(folder, done) and got == contents }
    }

    file: Path = "{folder}/{name}"
    if not name.lower_ascii().ends_with(".csv") { fail Problem.misplaced(file.display()) }
    check_kind(file, :file)  // Reading a named pipe would wait forever.
    files[name] = io.read(file)
  }

  files
}

// Leaves out what the system keeps for itself, such as .DS_Store. `io.list` isn't used, since it
// skips an entry that it can't find, and that would drop a source without a word.
fn visible_names(folder: Path) -> List<Text> {
  claim if succeeds {
    are_names_in(result, folder)
  } else {
    has_disk_failed() or has_hidden_csv(folder)
  }

  names = io.list_names(folder)
  if names.first_where(name => is_hidden_csv(name)) is some(name) {
    file: Path = "{folder}/{name}"
    fail Problem.hidden_file(file.display())
  }

  names.filter(name => not name.starts_with("."))
}

fn is_hidden_csv(name: Str) -> Bool {
  name.starts_with(".") and not name.starts_with("._") and name.lower_ascii().ends_with(".csv")
}

// A link is neither kind. It could lead to another household, or count a member a second time.
fn check_kind(path: Path, kind: system.FileKind) {
  stat = io.stat_no_follow(path) else fail io.Error { path: path.display(), reason: :missing }
  if stat.kind != kind { fail Problem.misplaced(path.display()) }
}
