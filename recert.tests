// Tests of the call as a whole. Each rule's tests are beside the module that has the rule.

import system { FakeDisk }
import tasks
import ./helpers { diner_stubs, sources_header, stubs_header }
import ./home

with Fs, Disk, FileInfo, FileControl = FakeDisk.new()

test "one bad file leaves the household with no total" {
  home.write_three_members()
  home.write("Cal/job.csv", sources_header, ["Shop,wages,weekly,,,"])
  expect home.complaint() == "Cal/job.csv, line 2: amount_cents is blank"
}

test "every member's files are parsed before anyone's stubs are compared" {
  home.write("Ana/stubs.csv", stubs_header, [diner_stubs[0], diner_stubs[0]])
  home.write("Ben/job.csv", sources_header, ["D,wages,weekly,,,"])
  expect home.complaint() == "Ben/job.csv, line 2: amount_cents is blank"
}

test "a cell can't add a line to a refusal, or clear the screen" {
  home.write_three_members()
  home.write("Cal/job.csv", sources_header, ["Shop,wages,weekly,\"4\n1\u{1b}[2J\",,"])
  expect home.complaint()
    == `Cal/job.csv, line 2: amount_cents "4 1 [2J" isn't whole cents, such as 41250 for $412.50`
}

test "whatever the disk does, each caller gets the whole total or none" {
  home.write_three_members()
  simulate(() => tasks.each_index(3, _ => {
    result = home.income() catch e {
      expect e is :unreadable(_, _) | :interrupted
      return
    }

    expect result.total.explanation == home.total_of_three
  }))
}
