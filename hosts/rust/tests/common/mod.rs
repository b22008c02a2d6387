//! What the tests share: a household's folder on the real disk, and the headers of its files.
// Each test file is built as a crate of its own, and none of them uses all of this.
#![allow(dead_code)]

use std::{fs, path::PathBuf};
use stet_recert::{recertify, stet, HouseholdIncome, Problem, TimeDate};

pub const SOURCES_HEADER: &str = "source,type,frequency,amount_cents,started,ended\n";
pub const PAYDAY_HEADER: &str = "source,type,frequency,amount_cents,started,ended,payday\n";
pub const STUBS_HEADER: &str = "source,type,frequency,gross_cents,paid_on,started,ended\n";
pub const LEDGER_HEADER: &str = "source,type,entry_cents,entered_on,started,ended\n";
pub const NEW_YEAR: TimeDate = TimeDate { year: 2027, month: 1, day: 1 };

pub struct Folder(PathBuf);

impl Folder {
    /// Makes an empty folder. Tests run side by side, so each needs a name of its own.
    pub fn new(name: &str) -> Folder {
        let path = PathBuf::from(env!("CARGO_TARGET_TMPDIR")).join(name);
        if path.exists() {
            fs::remove_dir_all(&path).unwrap();
        }
        fs::create_dir_all(&path).unwrap();
        Folder(path)
    }

    pub fn path(&self) -> &str {
        self.0.to_str().unwrap()
    }

    pub fn join(&self, name: &str) -> PathBuf {
        self.0.join(name)
    }

    /// `file` begins with its member's folder, as in "Ana/job.csv".
    pub fn write(&self, file: &str, header: &str, rows: &str) {
        let path = self.join(file);
        fs::create_dir_all(path.parent().unwrap()).unwrap();
        fs::write(path, format!("{header}{rows}")).unwrap();
    }

    /// The only type that's excluded is snap.
    pub fn recertify(&self, first_day: &TimeDate) -> Result<HouseholdIncome, stet::Error<Problem>> {
        let exclusions = ["snap".to_string()];
        stet::block_on(async { recertify(self.path(), first_day, &exclusions).await })
    }

    pub fn problem(&self) -> Problem {
        match self.recertify(&NEW_YEAR) {
            Err(stet::Error::Failed(problem)) => problem,
            other => panic!("expected a problem, and got {other:?}"),
        }
    }
}
