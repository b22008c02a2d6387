// The household that tests write on a fake disk, in the folder "home", and then recertify for 2027.
// The folder starts out missing. A file that uses this needs the same `with` line as the one below.

import system { FakeDisk }
import ./helpers { new_year, sources_header }
import ./household { HouseholdIncome }
import ./income { SourceIncome }
import ./problem { Place }
import ./recert { recertify }

with Fs, Disk, FileInfo, FileControl = FakeDisk.new()

// `file` begins with its member's folder, as in "Ana/job.csv".
pub fn write(file: Str, header: Str, rows: [Text]) {
  Fs.write_file("home/{file}", header + rows.join("\n"))
}

const usual_exclusions: List<Text> = ["foster care", "snap"]

pub fn income(exclusions: [Text] = usual_exclusions) -> HouseholdIncome {
  recertify("home", new_year, exclusions)
}

pub fn cents(exclusions: [Text] = usual_exclusions) -> Int { income(exclusions).total.cents }

// Makes these whole sources Ana's job.csv, and returns the household's total.
pub fn cents_with(rows: [Text]) -> Int {
  write("Ana/job.csv", sources_header, rows)
  cents()
}

pub fn complaint(exclusions: [Text] = usual_exclusions) -> Text {
  _ = income(exclusions) catch e { return "{e}" }
  "accepted"
}

// Returns the source of Ana's that's listed at this row.
pub fn listed_at(file: Str, line: Int) -> SourceIncome {
  income().members["Ana"].sources[Place { file, line }]
}

pub fn rows_behind(listed: SourceIncome) -> List<Place> {
  match listed.source.basis {
    :whole_source => []
    :stubs(job) => job.rows
    :ledger(business) => business.rows
  }
}
