//! Calls the built library on real folders.
mod common;

use common::{Folder, NEW_YEAR, PAYDAY_HEADER, SOURCES_HEADER, STUBS_HEADER};
use std::{os::unix::fs::symlink, process::Command, thread};
use stet_recert::{stet, Basis, Clash, Frequency, Mistake, Place, Problem, TimeDate};

#[test]
fn figures_arrive_in_cents() {
    let folder = Folder::new("figures");
    folder.write("José/job.csv", SOURCES_HEADER, "Diner,wages,weekly,41250,2027-07-01,\nFood,SNAP,monthly,29100,,");
    folder.write("Mei/pension.csv", SOURCES_HEADER, "Pension,pension,semimonthly,50000,,");
    let household = folder.recertify(&NEW_YEAR).unwrap();

    let food = &household.members["José"].sources[&Place { file: "job.csv".into(), line: 3 }];
    assert_eq!((food.is_excluded, food.full_year.cents, food.counted.cents), (true, 349_200, 0));
    assert_eq!(household.members["José"].total.cents, 1_081_315);
    assert_eq!(household.members["Mei"].total.cents, 1_200_000);
    assert_eq!(household.total.cents, 2_281_315);
}

#[test]
fn a_bad_row_arrives_as_its_own_type() {
    let folder = Folder::new("bad_row");
    folder.write("Ana/lawns.csv", SOURCES_HEADER, "Lawns,self-employment,annual,-5000,,");
    let place = Place { file: "lawns.csv".into(), line: 2 };
    let expected = Problem::BadFile { member: "Ana".into(), place, mistake: Mistake::NegativeAmount };
    assert_eq!(folder.problem(), expected);
}

#[test]
fn a_payday_arrives_with_its_source_or_its_refusal() {
    let folder = Folder::new("payday");
    let place = Place { file: "award.csv".into(), line: 2 };
    folder.write("Ana/award.csv", PAYDAY_HEADER, "State,ssi,monthly,100000,2027-02-01,2027-02-28,2026-12-03");
    let household = folder.recertify(&NEW_YEAR).unwrap();
    assert_eq!(household.members["Ana"].sources[&place].source.payday, Some(TimeDate { year: 2026, month: 12, day: 3 }));
    assert_eq!(household.total.cents, 100_000);

    folder.write("Ana/award.csv", PAYDAY_HEADER, "State,ssi,annual,100000,,,2026-12-03");
    let mistake = Mistake::PaydayNotAllowed { frequency: Frequency::Annual };
    assert_eq!(folder.problem(), Problem::BadFile { member: "Ana".into(), place, mistake });
}

#[test]
fn stubs_arrive_by_file_name_whatever_order_they_were_written_in() {
    let folder = Folder::new("stubs");
    for (week, file) in (1..).zip(["a.csv", "é.csv", "Z.csv", "a 2.csv"]) {
        folder.write(&format!("Ana/{file}"), STUBS_HEADER, &format!("Diner,wages,weekly,{week},2026-11-{:02},,", week * 7));
    }

    let rows = ["Z.csv", "a 2.csv", "a.csv", "é.csv"].map(|file| Place { file: file.into(), line: 2 });
    let household = folder.recertify(&NEW_YEAR).unwrap();
    let source = &household.members["Ana"].sources[&rows[0]].source;
    assert!(matches!(&source.basis, Basis::Stubs(stubs) if stubs.rows == rows && stubs.total == 10));
    assert_eq!(household.total.cents, 2 * 52);
}

#[test]
fn a_clash_arrives_with_both_rows_and_its_reason() {
    let folder = Folder::new("clash");
    for file in ["Ana/a.csv", "Ana/b.csv"] {
        folder.write(file, STUBS_HEADER, "Diner,wages,weekly,41250,2026-11-06,,");
    }

    let [first, second] = ["a.csv", "b.csv"].map(|file| Place { file: file.into(), line: 2 });
    assert_eq!(folder.problem(), Problem::Clash { member: "Ana".into(), first, second, reason: Clash::SamePayday });
}

#[test]
fn stubs_that_are_too_close_arrive_with_both_rows_and_their_frequency() {
    let folder = Folder::new("too_close");
    folder.write("Ana/a.csv", STUBS_HEADER, "Diner,wages,biweekly,41250,2026-11-06,,\nDiner,wages,biweekly,41250,2026-11-13,,");
    let [first, second] = [2, 3].map(|line| Place { file: "a.csv".into(), line });
    assert_eq!(folder.problem(), Problem::StubsTooClose { member: "Ana".into(), first, second, frequency: Frequency::Biweekly });
}

#[test]
fn a_copied_folder_arrives_with_both_names() {
    let folder = Folder::new("copied_folder");
    folder.write("Mei Li/job.csv", SOURCES_HEADER, "Diner,wages,weekly,41250,,");
    folder.write("Mei  Li/job.csv", SOURCES_HEADER, "Diner,wages,weekly,41250,,");
    assert_eq!(folder.problem(), Problem::SameMember { first: "Mei  Li".into(), second: "Mei Li".into() });
}

#[test]
fn a_hidden_income_file_arrives_with_its_path() {
    for name in ["Ana/.tips.csv", ".tips.Csv", "Ana/.csv", "Ana/..csv", "Ana/.a\\b:c.csv"] {
        let folder = Folder::new("hidden_file");
        folder.write("Ana/job.csv", SOURCES_HEADER, "Diner,wages,weekly,41250,,");
        folder.write(name, SOURCES_HEADER, "Diner,tips,weekly,9000,,");
        assert_eq!(folder.problem(), Problem::HiddenFile { path: folder.join(name).to_str().unwrap().into() });
    }
}

#[test]
fn an_impossible_first_day_is_rejected() {
    let folder = Folder::new("first_day");
    folder.write("Ana/job.csv", SOURCES_HEADER, "Diner,wages,weekly,1,,");
    for (year, month, day) in [(2027, 2, 29), (2027, 13, 1), (9999, 1, 1)] {
        let result = folder.recertify(&TimeDate { year, month, day });
        assert!(matches!(result, Err(stet::Error::Call(_))), "{result:?}");
    }
}

#[test]
fn a_link_to_another_household_is_refused() {
    let neighbor = Folder::new("neighbor");
    neighbor.write("Zed/job.csv", SOURCES_HEADER, "Bank,wages,weekly,900000,,");
    for (link, target) in [("Ana/other.csv", "Zed/job.csv"), ("Zed", "Zed")] {
        let folder = Folder::new("link");
        folder.write("Ana/job.csv", SOURCES_HEADER, "Diner,wages,weekly,1,,");
        symlink(neighbor.join(target), folder.join(link)).unwrap();
        assert!(matches!(folder.problem(), Problem::Misplaced { path } if path.ends_with(link)));
    }
}

#[test]
fn a_link_to_a_member_does_not_count_them_twice() {
    let folder = Folder::new("linked_member");
    folder.write("Ana/job.csv", SOURCES_HEADER, "Diner,wages,weekly,1,,");
    symlink("Ana", folder.join("Anita")).unwrap();
    assert!(matches!(folder.problem(), Problem::Misplaced { path } if path.ends_with("Anita")));
}

#[test]
fn a_broken_link_is_refused() {
    let folder = Folder::new("broken_link");
    folder.write("Ana/job.csv", SOURCES_HEADER, "Diner,wages,weekly,1,,");
    symlink("gone.csv", folder.join("Ana/other.csv")).unwrap();
    assert!(matches!(folder.problem(), Problem::Misplaced { path } if path.ends_with("other.csv")));
}

#[test]
fn a_named_pipe_is_refused_without_waiting() {
    let folder = Folder::new("pipe");
    folder.write("Ana/job.csv", SOURCES_HEADER, "Diner,wages,weekly,1,,");
    assert!(Command::new("mkfifo").arg(folder.join("Ana/pipe.csv")).status().unwrap().success());
    assert!(matches!(folder.problem(), Problem::Misplaced { path } if path.ends_with("pipe.csv")));
}

#[test]
fn callers_on_several_threads_each_get_their_own_household() {
    thread::scope(|scope| {
        for pay in 1..=8 {
            scope.spawn(move || {
                let folder = Folder::new(&format!("thread_{pay}"));
                folder.write("Ana/job.csv", SOURCES_HEADER, &format!("Diner,wages,weekly,{pay},,"));
                for _ in 0..50 {
                    assert_eq!(folder.recertify(&NEW_YEAR).unwrap().total.cents, pay * 52);
                }
            });
        }
    });
}
