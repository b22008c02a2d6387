//! Compares a household far larger than any real one with a plain model, written from the spec.
mod common;

use common::{Folder, LEDGER_HEADER, NEW_YEAR, PAYDAY_HEADER, STUBS_HEADER};
use std::fmt::Write;
use stet_recert::{Basis, TimeDate};

const MEMBERS: usize = 20;
const FILES_EACH: usize = 50;
const ROWS_EACH: usize = 100;

const FREQUENCIES: [(&str, i64); 5] =
    [("weekly", 52), ("biweekly", 26), ("semimonthly", 24), ("monthly", 12), ("annual", 1)];

/// Every date from 2026 through 2029. They sort as text.
fn calendar() -> Vec<String> {
    let mut dates = Vec::new();
    for year in 2026..=2029 {
        let february = if year == 2028 { 29 } else { 28 };
        for (month, days) in (1..).zip([31, february, 31, 30, 31, 30, 31, 31, 30, 31, 30, 31]) {
            dates.extend((1..=days).map(|day| format!("{year}-{month:02}-{day:02}")));
        }
    }
    dates
}

struct Random(u64);

impl Random {
    fn below(&mut self, limit: usize) -> usize {
        self.0 = self.0.wrapping_mul(6364136223846793005).wrapping_add(1442695040888963407);
        (self.0 >> 33) as usize % limit
    }
}

/// Lists every payday in `dates`, given the position of one of them.
fn schedule<'a>(frequency: &str, known: usize, dates: &'a [String]) -> Vec<&'a String> {
    let every = |days: usize| dates.iter().skip(known % days).step_by(days).collect();
    let day: usize = dates[known][8..].parse().unwrap();
    match frequency {
        "weekly" => every(7),
        "biweekly" => every(14),
        _ => dates.chunk_by(|a, b| a[..7] == b[..7]).map(|month| &month[day.min(month.len()) - 1]).collect(),
    }
}

/// Makes up a row, and returns it with the cents that it should count for in `year`.
fn made_up_row(name: &str, dates: &[String], year: &[&str], random: &mut Random) -> (String, i64) {
    let income_type = ["wages", "pension", "snap"][random.below(3)];
    let (frequency, payments) = FREQUENCIES[random.below(5)];
    let pay = random.below(1_000_000) as i64;
    let (a, b) = (&dates[random.below(dates.len())], &dates[random.below(dates.len())]);
    let b = if random.below(10) == 0 { a } else { b };
    let started = if random.below(3) == 0 { "" } else { a.min(b) };
    let ended = if random.below(3) == 0 { "" } else { a.max(b) };
    let has_payday = !["semimonthly", "annual"].contains(&frequency) && random.below(2) == 0;
    let known = has_payday.then(|| random.below(dates.len()));

    let days: Vec<_> = year.iter().copied().filter(|&day| started <= day && (ended.is_empty() || day <= ended)).collect();
    let cents = if income_type == "snap" {
        0
    } else if frequency == "annual" && !started.is_empty() && started == ended {
        if year.contains(&started) { pay } else { 0 }
    } else if let Some(known) = known {
        let paydays = schedule(frequency, known, dates).into_iter().filter(|day| days.binary_search(&day.as_str()).is_ok());
        pay * payments.min(paydays.count() as i64)
    } else {
        pay * payments * days.len() as i64 / year.len() as i64
    };
    let payday = known.map_or("", |known| &dates[known]);
    (format!("{name},{income_type},{frequency},{pay},{started},{ended},{payday}"), cents)
}

#[test]
fn a_hundred_thousand_sources_agree_with_the_model() {
    let dates = calendar();
    let year: Vec<&str> =
        dates.iter().map(String::as_str).filter(|day| ("2027-07-15".."2028-07-15").contains(day)).collect();
    let folder = Folder::new("large");
    let mut random = Random(1);
    let mut totals = [0; MEMBERS];

    for (member, total) in totals.iter_mut().enumerate() {
        for file in 0..FILES_EACH {
            let mut text = String::new();
            for row in 0..ROWS_EACH {
                let (line, cents) = made_up_row(&format!("Job {file}-{row}"), &dates, &year, &mut random);
                writeln!(text, "{line}").unwrap();
                *total += cents;
            }
            folder.write(&format!("{member}/{file}.csv"), PAYDAY_HEADER, &text);
        }
    }

    let first_day = TimeDate { year: 2027, month: 7, day: 15 };
    let household = folder.recertify(&first_day).unwrap();
    for (member, total) in totals.iter().enumerate() {
        let income = &household.members[&member.to_string()];
        assert_eq!((income.sources.len(), income.total.cents), (FILES_EACH * ROWS_EACH, *total));
    }
    assert_eq!(household.total.cents, totals.iter().sum());
}

/// One job and one business, so that checking each row against every other would be far too slow.
#[test]
fn a_hundred_thousand_stubs_and_as_many_entries_agree_with_the_model() {
    const ROWS: i64 = 100_000;
    let folder = Folder::new("large_sources");
    let mut random = Random(2);
    let (mut gross, mut net) = (0, 0);

    for month in 1..=10 {
        let mut stubs = String::new();
        let mut entries = String::new();
        for row in 0..ROWS / 10 {
            let (stub, entry) = (random.below(100_000) as i64, random.below(100_000) as i64 - 40_000);
            // Weekly stubs have to be at least four days apart.
            let (year, payday, day) = (2026 - row / 7, row % 7 * 4 + 1, row % 28 + 1);
            writeln!(stubs, "Diner,wages,weekly,{stub},{year:04}-{month:02}-{payday:02},,").unwrap();
            writeln!(entries, "Salon,business,{entry},2026-{month:02}-{day:02},,").unwrap();
            gross += stub;
            net += entry;
        }
        folder.write(&format!("Ana/stubs-{month}.csv"), STUBS_HEADER, &stubs);
        folder.write(&format!("Ana/books-{month}.csv"), LEDGER_HEADER, &entries);
    }

    let household = folder.recertify(&NEW_YEAR).unwrap();
    assert_eq!(household.total.cents, gross / ROWS * 52 + net / 10 * 12);
    let rows_behind = household.members["Ana"].sources.values().map(|income| match &income.source.basis {
        Basis::WholeSource => 1,
        Basis::Stubs(stubs) => stubs.rows.len() as i64,
        Basis::Ledger(ledger) => ledger.rows.len() as i64,
    });
    assert_eq!(rows_behind.collect::<Vec<_>>(), [ROWS, ROWS]);
}
