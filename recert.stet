// Works out a household's yearly income for a housing recertification, from its folder of files.

must only panic explicitly

import system
import ./folder
import ./household { Household, HouseholdIncome, Sources }
import ./income_file
import ./problem { Problem }
import ./repeats
import ./year { FirstDay, Year }

// Returns the income of each member and of the household, for the twelve months from `first_day`.
// `household_folder` has a folder for each member, with their CSV files in it. A source whose type
// is in `exclusions` counts as zero. If any file can't be read or understood, the call fails.
export fn recertify(
  household_folder: Str,
  first_day: FirstDay,
  exclusions: [Text],
) waits -> HouseholdIncome fails Problem {
  claim if succeeds { result.is_right(Year.starting(first_day), exclusions) }
  claim if succeeds {
    any read_household returned found { result.accounts_for(found) }
  }

  claim never uses files except [files.read]

  year = Year.starting(first_day)
  members = read_household(system.any_path(household_folder))
  for name, sources in members {
    if repeats.find(sources, year) is some((first, second)) {
      fail Problem.listed_twice(name, first, second)
    }
  }

  household.assess(members, year, exclusions)
}

fn read_household(path: Path) -> Household {
  var sources = Map<Text, Sources>()
  for name, files in folder.read(path) { sources[name] = income_file.parse_member(name, files) }
  sources
}
