// Parses all of each member's files, and keeps each row under its file and line.

must only panic explicitly

import ./file_format { is_good_file, lists }
import ./income_file { is_in_line_order, parse_file }
import ./problem { Place, Problem }
import ./row { Row, Rows }

// The contents of a member's files, by name.
pub type Files = Map<Text, List<u8>>

// The same members, each with the rows of their own files, which are all good.
pub spec fn is_parsed_from(household: Map<Text, Rows>, members: Map<Text, Files>) -> Bool {
  (every name, _ in household { members.has(name) }) and every name, files in members {
    household.get(name) is some(placed) and are_good(files) and are_rows_of(placed, files)
  }
}

pub spec fn are_good(files: Files) -> Bool {
  every _, contents in files { is_good_file(contents) }
}

// Each row of each file is in `placed` once, under that file's name, and nothing else is.
spec fn are_rows_of(placed: Rows, files: Files) -> Bool {
  (every place, _ in placed { files.has(place.file) })
    and every file, contents in files { lists(contents, filed_under(placed, file)) }
}

spec fn filed_under(placed: Rows, file: Text) -> [Row] {
  placed.entry_list().filter(entry => entry.key.file == file).map(entry => entry.value)
}

pub fn parse_household(members: Map<Text, Files>) -> Map<Text, Rows> {
  claim succeeds == every _, files in members { are_good(files) }
  claim if succeeds { is_parsed_from(result, members) }

  var household = Map<Text, Rows>()
  for name, files in members { household[name] = parse_member(name, files) }
  household
}

fn parse_member(member: Str, files: Files) -> Rows {
  claim succeeds == are_good(files)
  claim if succeeds { are_rows_of(result, files) }

  // A refusal names a file that really is bad.
  claim if fails {
    fails Problem.bad_file(name, place, _)
      and name == member
      and files.get(place.file) is some(contents)
      and not is_good_file(contents)
  }

  var placed = Map<Place, Row>()
  for file, contents in files {
    invariant every place, _ in placed { files.has(place.file) and not _rest.has(place.file) }

    // A later file never replaces a row of one that's done.
    invariant every done, bytes in files {
      _rest.has(done) or lists(bytes, filed_under(placed, done))
    }

    rows = parse_file(contents) catch bad {
      fail Problem.bad_file(member, Place { file, line: bad.line }, bad.mistake)
    }

    add_rows(edit placed, file, rows)
  }

  placed
}

fn add_rows(edit placed: Rows, file: Text, take rows: List<(Int, Row)>) {
  proved require every place, _ in placed { place.file != file }
  proved require is_in_line_order(rows)
  claim filed_under(placed, file) == (old rows).map(row => row.1)
  claim every other: Text {
    other == file or filed_under(placed, other) == filed_under(old placed, other)
  }

  claim every place, _ in placed { place.file == file or (old placed).has(place) }

  for at, (line, row) in take rows {
    invariant filed_under(placed, file) == (old rows)[..at].map(row => row.1)
    invariant every other: Text {
      other == file or filed_under(placed, other) == filed_under(old placed, other)
    }

    invariant every place, _ in placed {
      if place.file == file {
        at > 0 and place.line <= (old rows)[at - 1].0
      } else {
        (old placed).has(place)
      }
    }

    prove not placed.has(Place { file, line })
    placed[Place { file, line }] = row
  }
}
