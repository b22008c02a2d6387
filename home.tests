// The household that tests write on a fake disk, in the folder "home", and then recertify for 2027.
// The folder starts out missing. A file that uses this needs the same `with` line as the one below.

import system { FakeDisk }
import ./helpers { new_year, sources_header }
import ./household { HouseholdIncome }
import ./income { SourceIncome }
import ./problem { Place }
import ./recert { recertify }

with Fs, Disk, FileInfo, FileControl = FakeDisk.new()

// `file` begins with its member's folder, as in "Ana/job.csv".
pub fn write(file: Str, header: Str, rows: [Text]) {
  Fs.write_file("home/{file}", header + rows.join("\n"))
}

// Ana has two files, Ben has one, and Cal has none.
pub fn write_three_members() {
  write("Ana/diner.csv", sources_header, ["Diner,wages,weekly,41250,2027-07-01,"])
  write("Ana/AWARDS.CSV", sources_header, ["SSI,ssi,monthly,1000,,", "Food,snap,monthly,29100,,"])
  write("Ben/lawns.csv", sources_header, ["Lawns,self-employment,annual,500000,,"])
  Fs.folders["home/Cal"] = true
}

pub const total_of_three = "$10,933.15 (Ana) + $5,000.00 (Ben) + $0.00 (Cal) = $15,933.15"

const usual_exclusions: List<Text> = ["foster care", "snap"]

pub fn income(exclusions: [Text] = usual_exclusions) -> HouseholdIncome {
  recertify("home", new_year, exclusions)
}

pub fn cents(exclusions: [Text] = usual_exclusions) -> Int { income(exclusions).total.cents }

// Makes these whole sources Ana's job.csv, and returns the household's total.
pub fn cents_with(rows: [Text]) -> Int {
  write("Ana/job.csv", sources_header, rows)
  cents()
}

pub fn complaint(exclusions: [Text] = usual_exclusions) -> Text {
  _ = income(exclusions) catch e { return "{e}" }
  "accepted"
}

// Returns the source of Ana's that's listed at this row.
pub fn listed_at(file: Str, line: Int) -> SourceIncome {
  income().members["Ana"].sources[Place { file, line }]
}

pub fn rows_behind(listed: SourceIncome) -> List<Place> {
  match listed.source.basis {
    :whole_source => []
    :stubs(job) => job.rows
    :ledger(business) => business.rows
  }
}
