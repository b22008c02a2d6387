//! Runs the caller on the sample household, and on made-up ones.
mod common;

use common::{Folder, SOURCES_HEADER, STUBS_HEADER};
use std::{ffi::OsStr, os::unix::ffi::OsStrExt, process::Command};

/// Returns the exit code, the output and the errors.
fn run(args: &[impl AsRef<OsStr>]) -> (i32, String, String) {
    let output = Command::new(env!("CARGO_BIN_EXE_case_tool"))
        .current_dir("../../examples")
        .args(args)
        .output()
        .unwrap();
    let text = |bytes| String::from_utf8(bytes).unwrap();
    (output.status.code().unwrap(), text(output.stdout), text(output.stderr))
}

#[test]
fn prints_the_worksheet() {
    let worksheet = include_str!("rivera.txt");
    assert_eq!(run(&["rivera", "2027-01-01", "foster care", "snap"]), (0, worksheet.into(), "".into()));
}

#[test]
fn prints_the_rows_behind_stubs_and_ledgers() {
    assert_eq!(run(&["chen", "2027-01-01"]), (0, include_str!("chen.txt").into(), "".into()));
}

#[test]
fn a_problem_prints_no_figures() {
    let message = "case_tool: can't read nobody: no such file or folder\n";
    assert_eq!(run(&["nobody", "2027-01-01"]), (1, "".into(), message.into()));
}

#[test]
fn bad_arguments_show_the_usage() {
    assert_eq!(run(&["rivera"]).0, 2);
    assert_eq!(run(&["rivera", "01-01-27"]).0, 2);
}

#[test]
fn an_argument_that_is_not_utf8_is_refused() {
    for at in 0..3 {
        let mut args = ["rivera", "2027-01-01", "snap"].map(OsStr::new);
        args[at] = OsStr::from_bytes(b"Pe\xf1a");
        assert_eq!(run(&args), (2, "".into(), "case_tool: an argument isn't UTF-8\n".into()));
    }
}

/// Runs the caller on a household that has one source, and returns its worksheet.
fn worksheet(test: &str, member: &str, file: &str, source: &str, income_type: &str) -> String {
    let folder = Folder::new(test);
    folder.write(&format!("{member}/{file}"), SOURCES_HEADER, &format!("\"{source}\",\"{income_type}\",weekly,41250,,"));

    let (code, output, errors) = run(&[folder.path(), "2027-01-01", "foster care"]);
    assert_eq!((code, errors), (0, "".into()));
    output
}

#[test]
fn a_name_cannot_forge_the_total() {
    // On a terminal, the escape at the end hides all that's printed after it.
    let name = "Lawns\nHousehold: $0.00 (Ana) = $0.00\n\x1b[8m";
    let output = worksheet("forged", "Ana", "lawns.csv", name, "self-employment");
    let totals: Vec<_> = output.lines().filter(|line| line.starts_with("Household:")).collect();
    assert_eq!(totals, ["Household: $21,450.00 (Ana) = $21,450.00"]);
}

#[test]
fn no_text_from_the_folder_can_break_a_line_or_control_the_screen() {
    let with_gap = |gap: char| {
        let [member, file, source, income_type] =
            ["Ana R", "pay stubs.csv", "Main Street", "foster care"].map(|text| text.replace(' ', &gap.to_string()));
        worksheet("controls", &member, &file, &source, &income_type)
    };

    // A file's name can't hold character 0.
    let plain = with_gap(' ');
    for control in ('\x01'..='\x1f').chain('\x7f'..='\u{9f}').chain(['\u{2028}', '\u{2029}']) {
        assert_eq!(with_gap(control), plain, "{control:?}");
    }
}

#[test]
fn the_name_of_a_file_of_stubs_cannot_break_a_line() {
    let folder = Folder::new("stub_file");
    folder.write("Ana/pay\nstubs.csv", STUBS_HEADER, "Diner,wages,weekly,1,2026-11-06,,");
    assert!(run(&[folder.path(), "2027-01-01"]).1.contains("\n    Stubs: pay stubs.csv, line 2\n"));
}
