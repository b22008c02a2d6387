//! Runs the caller on the sample household.
use std::process::Command;

/// Returns the exit code, the output and the errors.
fn run(args: &[&str]) -> (i32, String, String) {
    let output = Command::new(env!("CARGO_BIN_EXE_case_tool"))
        .current_dir("../../examples")
        .args(args)
        .output()
        .unwrap();
    let text = |bytes| String::from_utf8(bytes).unwrap();
    (output.status.code().unwrap(), text(output.stdout), text(output.stderr))
}

#[test]
fn prints_the_worksheet() {
    let worksheet = include_str!("rivera.txt");
    assert_eq!(run(&["rivera", "2027-01-01", "foster care", "snap"]), (0, worksheet.into(), "".into()));
}

#[test]
fn a_problem_prints_no_figures() {
    let message = "case_tool: can't read nobody: no such file or folder\n";
    assert_eq!(run(&["nobody", "2027-01-01"]), (1, "".into(), message.into()));
}

#[test]
fn bad_arguments_show_the_usage() {
    assert_eq!(run(&["rivera"]).0, 2);
    assert_eq!(run(&["rivera", "01-01-27"]).0, 2);
}
