// Reads a household's folder, which has a folder for each member with their income files in it.

must only panic explicitly

import io
import system
import ./income_file { Files }
import ./problem { Problem }

port HouseholdFolder {
  read(folder: Path) reads folder within forever -> found(Map<Text, Files>) | refused(Problem)
}

// Returns all of each member's files, by the member's name.
pub fn read(folder: Path) -> Map<Text, Files> {
  with HouseholdFolder = OnDisk {} {
    match HouseholdFolder.read(folder) {
      :found(members) => members
      :refused(problem) => fail problem
      :timed_out | :canceled => fail Problem.interrupted
      :malformed => fail Problem.unreadable(folder.display(), "the read broke off")
    }
  }
}

type OnDisk {}

OnDisk is HouseholdFolder {
  fn read(self, folder: Path) -> HouseholdFolder.read {
    members = read_members(folder) catch e {
      return match e {
        Problem(problem) => :refused(problem)
        io.Error(error) if error.reason is :canceled => :canceled
        io.Error(error) => :refused(:unreadable(error.path, "{error.reason}"))
      }
    }

    :found(members)
  }
}

fn read_members(folder: Path) -> Map<Text, Files> {
  var members = Map<Text, Files>()
  for name in visible_names(folder) { members[name] = read_files("{folder}/{name}") }
  if members.is_empty() { fail Problem.no_members }
  members
}

fn read_files(folder: Path) -> Files {
  check_kind(folder, :folder)
  var files = Map<Text, List<u8>>()
  for name in visible_names(folder) {
    file: Path = "{folder}/{name}"
    if not name.lower_ascii().ends_with(".csv") { fail Problem.misplaced(file.display()) }
    check_kind(file, :file)  // Reading a named pipe would wait forever.
    files[name] = io.read(file)
  }

  files
}

// Leaves out what the system keeps for itself, such as .DS_Store. `io.list` isn't used, since it
// skips an entry that it can't find, and that would drop a source without a word.
fn visible_names(folder: Path) -> List<Text> {
  io.list_names(folder).filter(name => not name.starts_with("."))
}

// A link is neither kind. It could lead to another household, or count a member a second time.
fn check_kind(path: Path, kind: system.FileKind) {
  stat = io.stat_no_follow(path) else fail io.Error { path: path.display(), reason: :missing }
  if stat.kind != kind { fail Problem.misplaced(path.display()) }
}
