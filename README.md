# recert

A library that a housing agency's Rust case tool calls to recertify a household's income. It reads
the household's folder, annualizes each source, prorates those that cover part of the year and
leaves out the excluded types. It returns a total for each member and for the household, in whole
cents, and each figure has a line that explains it.

## Try it
Build the crate, and run the small caller in hosts/rust on the sample household:

    stet release recert.stet --lib rust -o dist/rust
    cargo run --quiet --manifest-path hosts/rust/Cargo.toml -- examples/rivera 2027-01-01 "foster care"

It prints a worksheet, with lines like these:

      Main Street Diner (pay-stubs.csv, line 2)
        $412.50 weekly x 52 = $21,450.00 a year
        "wages" isn't on the exclusion list; $21,450.00 x 181 of 365 days (2027-01-01 to 2027-06-30) = $10,636.84, rounded down
    Household: $27,413.60 (Ana) + $8,400.00 (Luis) = $35,813.60

## Call it
Add `stet_recert = { path = "dist/rust" }` to your dependencies.

```rust
use stet_recert::{recertify, TimeDate};

async fn print_total() -> Result<(), Box<dyn std::error::Error>> {
    let first_day = TimeDate { year: 2027, month: 1, day: 1 };
    let household = recertify("examples/rivera", &first_day, &["foster care".into()]).await?;
    println!("{} cents: {}", household.total.cents, household.total.explanation);
    Ok(())
}
```

The year is the twelve months from `first_day`. Each of `household.members` has a `total` and its
`sources`, and each source has a `full_year` figure and a `counted` one. If anything can't be read
or understood, you get a `Problem` that says where, and no figures. The call runs on any executor,
or on `stet::block_on`, and reading a file blocks the thread that it's on.

Explanations and a `Problem`'s message are safe to print. Names and cells come as they were in the
folder, so pass one through `one_line` before you print it, or it could pass for another line.

## A household's folder
It has a folder for each member, which is empty if they have no income. A member's files are UTF-8
CSV, such as `rivera/Ana/pay-stubs.csv`:

    source,type,frequency,amount_cents,started,ended
    Main Street Diner,wages,weekly,41250,2024-05-06,2027-06-30
    County Hospital,wages,biweekly,128000,2027-07-01,

**A row is a whole source, and not one paycheck.** For a raise, end one row and start another.

| Column | What it holds |
|-|-|
| source | The employer, benefit or business |
| type | The type of income, which is looked up in the exclusion list |
| frequency | weekly, biweekly, semimonthly, monthly or annual |
| amount_cents | One payment, so 41250 is $412.50. For a ledger, the net income for the period that `frequency` names |
| started, ended | The source's first and last days, as YYYY-MM-DD, and not a pay period's. Either may be blank |

A once-a-year row whose `started` and `ended` are the same day is a *single payment*, such as a
dividend. It counts in full if that day is in the year, and as zero if it isn't. Every other row
with dates is prorated, including a yearly salary that starts in October.

NOTES.md has the finer rules.

## Limits
Each of these can give a wrong total with no refusal.
- **A misspelled type counts.** There's no list of all types, so `foster_care` counts in full even
  if `foster care` is excluded. The source's explanation begins with its type, so check it there.
- **A file that's cut short can pass,** since a file needn't end with a line break. If its last cell
  is 41250 cut to 412, that's what is counted.
- **A hidden folder isn't looked into,** so `Ana/.old/job.csv` is left out.
- **The folder has to stay still.** The case tool must keep it from changing during a call, by
  locking it or passing a copy. A file that's moved between members just then can be counted twice
  or not at all.

## What's proved
These hold for every call of `recertify` that returns.

**The figures**
- The year runs from the given day up to the day before that date comes round again. It has 366
  days if it includes a February 29, and otherwise 365.
- A source's full year is exactly 52, 26, 24, 12 or 1 times its pay.
- A source counts as zero if its type matches any entry of the exclusion list.
- Otherwise a single payment counts for exactly its amount if its day is in the year, and as zero if
  it isn't.
- Any other counts for its full year times the days that it covers, over the year's days, rounded
  down. That's all of it for a job that's held all year.
- No source counts for more than its full year.
- A member's total is the sum of their sources, and the household's is the sum of its members'.
- Each explanation shows its own figure, and the amounts, multiplier, days and dates that it came
  from. The line for what a source counts for begins with its type, and says whether that's on the
  exclusion list. wording.stet gives each line's exact text.

**Nothing is left out or counted twice**
- The members are just the names that the disk listed in the folder, and each file that it listed
  for a member is read. Only names that start with a dot are passed over, and there's no total if
  one of those ends in `.csv`, in any case, unless it starts with `._`.
- Each row below a file's header, unless it's blank, is in the result once, under its own member
  and file, with what its cells say. Nothing else is. file_format.stet says what a good file is and
  what its cells mean.
- There's no total if a file isn't good, or if two of a member's rows have matching names and types
  and share a day of the year.
- Nor is there one if two members' names match, the folder has no members, or a member has a file
  that doesn't end in `.csv`.
- Inside the folder, nothing is opened unless the disk has said that it's a plain file or folder,
  and not a link.

**A good household gets its total.** A call is refused only for a bad file, a source that's listed
twice, two members whose names match, a total that doesn't fit in 64 bits, a folder with no members
or with a hidden `.csv` or something misplaced in it, or a failing disk, unless it reports that it
was interrupted.

A refusal's message is one line, with no control characters.

The library's own arithmetic never overflows, and the compiler checks that it writes no file.

## Where the proofs stop
- They go by what the disk answered, so they don't cover a folder that changes during the call.
- They assume the claims of Stet's CSV, date and text libraries. Two names or types *match* if
  spelling.stet gives both the same key, and one with an empty key is blank. Which spellings get
  which key is only tested, and so is which spaces `unicode.trim` takes off a cell.
- Two facts are checked as the library runs, and the call panics if one is false: each row starts
  on a later line than the one before, so that it can't replace it, and a file that isn't UTF-8 has
  a line that isn't.

## What's only tested
- That line numbers are right, and that a refusal gives the right reason, place and wording.
- That a call reports an interruption only if there was one. The code that reads the folder is
  proved never to make one up, but the code that waits for it isn't.
- The Rust caller, and the passing of values to and from Rust.

The tests include a failing disk, calls on several threads at once, generated households compared
with a calendar, and 100,000 sources compared with a plain model. test/hosts.sh runs those that are
in Rust.
