// Works out a household's yearly income for a housing recertification, from its folder of files.

must only panic explicitly

import system
import ./folder
import ./gather
import ./household { Household, HouseholdIncome }
import ./member_files
import ./problem { Problem }
import ./repeats
import ./row { Rows }
import ./spelling
import ./year { FirstDay, Year }

// Returns the income of each member and of the household, for the twelve months from `first_day`.
// `household_folder` has a folder for each member, with their CSV files in it. A source whose type
// is in `exclusions` counts as zero. If any file can't be read or understood, the call fails.
export fn recertify(
  household_folder: Str,
  first_day: FirstDay,
  exclusions: [Text],
) waits -> HouseholdIncome fails Problem {
  spec path = system.any_path(household_folder)
  spec certified = Year.starting(first_day)
  claim if succeeds { result.is_right(certified, exclusions) }

  // Nobody is in the result twice, under two spellings of their name.
  claim if succeeds {
    every first, _ in result.members {
      every second, _ in result.members {
        if spelling.key(first) == spelling.key(second) { first == second }
      }
    }
  }

  // The result has just the sources that are in the folder.
  claim read_household.calls.size == 1
  claim if succeeds {
    any read_household returned found { are_in_folder(found, path) and result.accounts_for(found) }
  }

  // A good folder of good files and sources is read, and then it's accepted exactly if it has no
  // repeat and fits.
  claim if fails {
    read_household returned _
      or fails Problem.interrupted
      or folder.is_at_fault(path)
      or has_bad_file(path)
      or has_bad_source(path)
  }

  claim every read_household returned found {
    succeeds == is_acceptable(found, certified, exclusions)
  }

  claim never uses files except [files.read]

  year = Year.starting(first_day)
  members = read_household(system.any_path(household_folder))
  repeats.check(members, year)
  household.add_up(members, year, exclusions)
}

// No member is there twice or has a source that's listed twice, and the total fits in 64 bits.
spec fn is_acceptable(members: Household, year: Year, exclusions: [Text]) -> Bool {
  repeats.has_none(members, year)
    and household.total_of(members, year, exclusions) <= Int.max_value()
}

// These are just the members that the disk listed, each with the rows of the files that it gave.
spec fn are_rows_in_folder(members: Map<Text, Rows>, path: Path) -> Bool {
  any folder.read returned files {
    folder.are_members_in(files, path) and member_files.is_parsed_from(members, files)
  }
}

// These are those members, each with the sources that their rows make.
spec fn are_in_folder(members: Household, path: Path) -> Bool {
  any member_files.parse_household returned rows {
    are_rows_in_folder(rows, path) and gather.is_gathered_from(members, rows)
  }
}

// Some job's stubs or business's entries clash, or are too large.
spec fn has_bad_source(path: Path) -> Bool {
  any member_files.parse_household returned members {
    are_rows_in_folder(members, path) and any _, rows in members { not gather.can_gather(rows) }
  }
}

spec fn has_bad_file(path: Path) -> Bool {
  any folder.read returned members {
    folder.are_members_in(members, path)
      and any _, files in members { not member_files.are_good(files) }
  }
}

fn read_household(path: Path) -> Household {
  claim if succeeds { are_in_folder(result, path) }
  claim if fails {
    fails Problem.interrupted
      or folder.is_at_fault(path)
      or has_bad_file(path)
      or has_bad_source(path)
  }

  rows = member_files.parse_household(folder.read(path))
  gather.gather_household(rows)
}
