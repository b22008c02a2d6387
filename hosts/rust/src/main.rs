//! Prints a household's income worksheet. It stands in for the agency's case tool.
use std::{env, ffi::OsString, process::ExitCode};
use stet_recert::{one_line, recertify, stet, Basis, HouseholdIncome, Place, TimeDate};

fn main() -> ExitCode {
    let Ok(args) = env::args_os().skip(1).map(OsString::into_string).collect::<Result<Vec<_>, _>>() else {
        eprintln!("case_tool: an argument isn't UTF-8");
        return ExitCode::from(2);
    };
    let [folder, first_day, exclusions @ ..] = &args[..] else { return usage() };
    let Some(first_day) = parse_date(first_day) else { return usage() };

    // A tool that has an executor of its own writes `recertify(…).await`.
    match stet::block_on(recertify(folder, &first_day, exclusions)) {
        Ok(household) => {
            print_worksheet(&household);
            ExitCode::SUCCESS
        }
        Err(error) => {
            eprintln!("case_tool: {error}");
            ExitCode::FAILURE
        }
    }
}

fn usage() -> ExitCode {
    eprintln!("usage: case_tool FOLDER YYYY-MM-DD [EXCLUDED_TYPE ...]");
    ExitCode::from(2)
}

/// The library checks that the date exists.
fn parse_date(text: &str) -> Option<TimeDate> {
    let [year, month, day] = text.split('-').collect::<Vec<_>>()[..] else { return None };
    if year.len() != 4 {
        return None;
    }
    Some(TimeDate { year: year.parse().ok()?, month: month.parse().ok()?, day: day.parse().ok()? })
}

fn print_worksheet(household: &HouseholdIncome) {
    for (name, member) in &household.members {
        println!("{}", shown(name));
        for (place, income) in &member.sources {
            println!("  {} ({}, line {})", shown(&income.source.name), shown(&place.file), place.line);
            match &income.source.basis {
                Basis::WholeSource => {}
                Basis::Stubs(stubs) => println!("    Stubs: {}", list_rows(&stubs.rows)),
                Basis::Ledger(ledger) => println!("    Entries: {}", list_rows(&ledger.rows)),
            }
            println!("    {}", income.full_year.explanation);
            println!("    {}", income.counted.explanation);
        }
        println!("  Total: {}", member.total.explanation);
    }
    println!("Household: {}", household.total.explanation);
}

/// Lists the lines of each file, as in "a.csv, lines 2, 3; b.csv, line 2".
fn list_rows(rows: &[Place]) -> String {
    let files = rows.chunk_by(|a, b| a.file == b.file).map(|rows| {
        let lines: Vec<_> = rows.iter().map(|row| row.line.to_string()).collect();
        let noun = if lines.len() == 1 { "line" } else { "lines" };
        format!("{}, {noun} {}", shown(&rows[0].file), lines.join(", "))
    });
    files.collect::<Vec<_>>().join("; ")
}

/// Explanations are safe to print, but names come just as they were in the folder.
fn shown(name: &str) -> String {
    one_line(name).expect("one_line accepts any text")
}
