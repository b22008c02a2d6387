import system { FakeDisk }
import ./helpers { diner_job, new_year, sources_header }
import ./home
import ./recert { recertify }

with Fs, Disk, FileInfo, FileControl = FakeDisk.new()

test "every file of every member is counted" {
  home.write_three_members()
  result = recertify(each("home", "home/", "./home", "/here/home"), new_year, ["snap"])
  expect result.total.explanation == home.total_of_three
  expect result.members["Ana"].total.explanation
    == "$120.00 (SSI) + $0.00 (Food) + $10,813.15 (Diner) = $10,933.15"
}

test "the system's own hidden files are passed over" {
  home.write_three_members()
  Fs.write_file(each("home/.DS_Store", "home/Ana/._diner.csv", "home/.git/HEAD"), "junk")
  expect home.income().total.explanation == home.total_of_three
}

test "what a Mac or a spreadsheet leaves is passed over, whatever it holds" {
  home.write("Ana/job.csv", sources_header, [diner_job])
  contents = each("", "junk", "{sources_header}Diner,tips,weekly,9000,,")
  for name in ["._job.csv", ".DS_Store", ".~lock.job.csv#", ".old/job.csv"] {
    Fs.write_file("home/Ana/{name}", contents)
    Fs.write_file("home/{name}", contents)
  }

  expect home.cents() == 2_145_000
}

test "a hidden income file is refused, and named" {
  home.write("Ana/job.csv", sources_header, [diner_job])
  hidden = each("home/Ana/.tips.csv", "home/Ana/.TIPS.CSV", "home/.tips.csv")
  Fs.write_file(hidden, "{sources_header}Diner,tips,weekly,9000,,")
  expect home.complaint() == "{hidden} is hidden, and might hold income"
}

test "a hidden income file is named even if there's no member" {
  home.write(".tips.csv", sources_header, [diner_job])
  expect home.complaint() == "home/.tips.csv is hidden, and might hold income"
}

test "anything else that might hold income is refused" {
  home.write_three_members()
  Fs.write_file(
    each("home/job.csv", "home/Ana/stub.pdf", "home/Ana/old/job.csv", "home/Ana/a.csv/b"),
    sources_header,
  )
  expect home.income() fails :misplaced(_)
}

fn complaint_about(path: Str) -> Text {
  _ = recertify(path, new_year, []) catch e { return "{e}" }
  "accepted"
}

test "a wrong folder isn't a household with no income" {
  home.write_three_members()
  expect complaint_about("nowhere") == "can't read nowhere: no such file or folder"
  expect complaint_about("home/Cal") == "the household's folder has no members"
  expect complaint_about("home/Ben")
    == "home/Ben/lawns.csv isn't a member's folder, or a .csv file in one"
  expect recertify("", new_year, []) fails :unreadable(_, _)
}

test "a file that may not be read is named" {
  home.write_three_members()
  Fs.denied.push("home/Ben/lawns.csv")
  expect home.complaint() == "can't read home/Ben/lawns.csv: access is denied"
}

test "a read that's stopped gives no total" {
  home.write_three_members()
  Fs.read.answer_next(:canceled)
  expect home.income() fails :interrupted
}

test "a read that breaks off isn't blamed on the folder" {
  home.write_three_members()
  simulate(replay: "error(HouseholdFolder.read, 1, malformed)", () => {
    expect home.income() fails :interrupted
  })
}
