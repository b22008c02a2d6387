# recert

A housing agency has to recertify each household's income every year. This library works that income
out for the agency's case tool, which is written in Rust.

The tool gives it a household's folder of CSV files, the first day of the year to certify, and a list
of the types of income to exclude. The library finds what each job, benefit or business pays in a
full year, counts the part of that which falls in this year, and leaves out the excluded types. It
returns a total for each member and for the household, in whole cents, and each figure has a line that
explains it. If it can't understand a file, it says where and returns no total.

## Try it
The sample household in examples/rivera has two members and three files. This is
Ana/award-letters.csv:

    source,type,frequency,amount_cents,started,ended
    Foster care payment,foster care,monthly,65000,,

This is Ana/jobs.csv, in which one job ends in June and the next starts in July:

    source,type,frequency,amount_cents,started,ended
    Main Street Diner,wages,weekly,41250,2024-05-06,2027-06-30
    County Hospital,wages,biweekly,128000,2027-07-01,

This is Luis/lawn-care.csv:

    source,type,frequency,amount_cents,started,ended
    Lawn care,self-employment,annual,840000,,

You need `stet` and Rust's `cargo`. From the top of this project, build the library as a Rust crate:

    stet release recert.stet --lib rust -o dist/rust

Then run the small caller in hosts/rust, which stands in for the case tool. Its arguments are the
folder, the year's first day and any excluded types:

    cargo run --quiet --manifest-path hosts/rust/Cargo.toml -- examples/rivera 2027-01-01 "foster care"

It prints this worksheet:

    Ana
      Foster care payment (award-letters.csv, line 2)
        $650.00 monthly x 12 = $7,800.00 a year
        "foster care" is on the exclusion list, so it counts as $0.00
      Main Street Diner (jobs.csv, line 2)
        $412.50 weekly x 52 = $21,450.00 a year
        "wages" isn't on the exclusion list; $21,450.00 x 181 of 365 days (2027-01-01 to 2027-06-30) = $10,636.84, rounded down
      County Hospital (jobs.csv, line 3)
        $1,280.00 every two weeks x 26 = $33,280.00 a year
        "wages" isn't on the exclusion list; $33,280.00 x 184 of 365 days (2027-07-01 to 2027-12-31) = $16,776.76, rounded down
      Total: $0.00 (Foster care payment) + $10,636.84 (Main Street Diner) + $16,776.76 (County Hospital) = $27,413.60
    Luis
      Lawn care (lawn-care.csv, line 2)
        $8,400.00 once a year x 1 = $8,400.00 a year
        "self-employment" isn't on the exclusion list; paid all year (2027-01-01 to 2027-12-31), so it counts in full as $8,400.00
      Total: $8,400.00 (Lawn care) = $8,400.00
    Household: $27,413.60 (Ana) + $8,400.00 (Luis) = $35,813.60

To see pay stubs and a ledger, run it on examples/chen instead.

## Call it
Add `stet_recert = { path = "dist/rust" }` to your dependencies, and await `recertify`:

```rust
use stet_recert::{recertify, TimeDate};

async fn print_total() -> Result<(), Box<dyn std::error::Error>> {
    let first_day = TimeDate { year: 2027, month: 1, day: 1 };
    let household = recertify("examples/rivera", &first_day, &["foster care".into()]).await?;
    println!("{} cents: {}", household.total.cents, household.total.explanation);
    Ok(())
}
```

The year is the twelve months from `first_day`. Each of `household.members` has a `total` and its
`sources`, and each source has a `full_year` figure and a `counted` one. If anything can't be read
or understood, you get a `Problem` that says where, and no figures. The call runs on any executor,
or on `stet::block_on`, and reading a file blocks the thread that it's on.

A source is listed under the file and line of its first row. If it was worked out from stubs or a
ledger, its `source.basis` is `Basis::Stubs` or `Basis::Ledger`, whose `rows` has the file and line
of every row behind it. Otherwise it's `Basis::WholeSource`.

Explanations and a `Problem`'s message are safe to print. Names and cells come as they were in the
folder, so pass one through `one_line` before you print it, or it could pass for another line.

## A household's folder
A household's folder has a folder for each member, which is empty if they have no income. A member's
files are CSV in UTF-8, and their names end in `.csv`. A file has whole sources, pay stubs or a
ledger, and its header says which.

Names that start with a dot are passed over, unless they end in `.csv` and don't start with `._`.
Those are refused, and so is anything else in the folder, including a link, since it might hold income.
So that nothing counts twice, a household is also refused if two members' names match, or if two of a
member's sources have matching names and types and share a day of the year.

Don't type `"` as a ditto mark, since CSV takes everything between two of them for one cell. A cell
is refused if it has both a line break and enough commas to be a row, which is one fewer than the
header has columns, or more.

### Whole sources
A file with an `amount_cents` column has whole sources, whatever other columns it has:

    source,type,frequency,amount_cents,started,ended
    Main Street Diner,wages,weekly,41250,2024-05-06,2027-06-30
    County Hospital,wages,biweekly,128000,2027-07-01,

**A row is a whole source, and not one paycheck.** For a raise, end one row and start another.

| Column | What it holds |
|-|-|
| source | The employer, benefit or business |
| type | The type of income, which is looked up in the exclusion list |
| frequency | weekly, biweekly, semimonthly, monthly or annual |
| amount_cents | One payment, so 41250 is $412.50. For a business, the net income for the period that `frequency` names |
| started, ended | The source's first and last days, as YYYY-MM-DD, and not a pay period's. Either may be blank |
| payday | Any one day on which the source is paid, as YYYY-MM-DD. It may be blank, and the column may be left out |

A once-a-year row whose `started` and `ended` are the same day is a *single payment*, such as a
dividend. It counts in full if that day is in the year, and as zero if it isn't. Every other row
with dates and no `payday` is *prorated*, including a benefit, or a yearly salary that starts in
October. That means that it counts for its share of the year's 365 or 366 days, including its first
and its last, rounded down to a cent.

A row with a `payday` counts for its pay amount times its paydays in the year, from `started` through
`ended`:

    source,type,frequency,amount_cents,started,ended,payday
    State,ssi,monthly,100000,2027-02-01,2027-02-28,2026-12-03

In 2027, that row counts for one payment:

    "ssi" isn't on the exclusion list; $1,000.00 x 1 payday (2027-02-03 to 2027-02-03) = $1,000.00

The date only fixes the schedule, so it may be outside the year or the source's dates. A weekly
source is paid every 7 days before and after it, and a biweekly one every 14. A monthly one is paid
on that day of each month, or on the last day of a month that's too short, so give a 31st for one
that's paid at each month's end. Nothing moves for a weekend or a holiday. A `payday` on a
twice-a-month or once-a-year row is refused, and files of stubs and ledgers ignore the column.

No row counts for more than its full year, so its 53rd weekly, 27th biweekly or 13th monthly payday
adds nothing. A weekly job that's paid on 2027-01-01 is explained like this:

    "wages" isn't on the exclusion list; 53 paydays (2027-01-01 to 2027-12-31), capped at a full year: $412.50 x 52 = $21,450.00

### Pay stubs
In a file of pay stubs, a row is one paycheck:

    source,type,frequency,gross_cents,paid_on,started,ended
    Corner Bakery,wages,weekly,41250,2026-11-20,2025-03-03,
    Corner Bakery,wages,weekly,39000,2026-11-27,2025-03-03,

A member's stubs with matching source and type are one source, whichever files they're in, and its
pay amount is their average, rounded down. They must agree on frequency, `started` and `ended`. So
that a bonus or a voided stub isn't taken for a paycheck, the job is refused if any two are this many
days apart or fewer:

| weekly | biweekly | semimonthly | monthly | annual |
|-|-|-|-|-|
| 3 | 7 | 7 | 16 | 184 |

Stubs that are far apart are accepted, since some may be missing.

### Ledgers
In a ledger, a row is money in or, with a minus sign, money out:

    source,type,entry_cents,entered_on,started,ended
    Bike repair,self-employment,250000,2026-09-05,,
    Bike repair,self-employment,-40000,2026-09-20,,

A member's entries with matching source are one business, which is paid monthly. Its pay amount is
money in less money out, divided by the calendar months from its earliest entry through its latest,
and rounded down. A loss is taken as zero. The entries must agree on type, so `sales` beside
`expense` is refused. They must also agree on `started` and `ended` and cover at most 12 months, and
no month may be in two files.

An entry, even of zero, is refused if its calendar month is before that of `started` or after that of
`ended`. **A seasonal business takes zero entries, and not its season's dates.** Give it an entry of
zero in the first and the last of its twelve months, so that a season's income is spread over all of
them.

`paid_on` and `entered_on` can't be blank, and never prorate anything. Once its pay amount is found,
a job or a business is treated as a whole-source row with that amount would be.

NOTES.md has the finer rules.

## Limits
Each of these can give a wrong total with no refusal. Read those for any file, and then those for
the kind of file that you have.

### Any file
- **A misspelled type counts.** There's no list of all types, so `foster_care` counts in full even
  if `foster care` is excluded. The source's explanation begins with its type, so check it there.
- **A misspelled source is another source.** A stub from `Corner Bakry` is annualized by itself, on
  top of those from `Corner Bakery`.
- **A pay period's dates in `started` and `ended` are taken for the job's.** A stub that gives a week
  in November 2026 there counts as zero in 2027.
- **A file that's cut short can pass,** since a file needn't end with a line break. If its last cell
  is 41250 cut to 412, that's what is counted.
- **Ditto marks in three columns side by side can still hide a row,** since no one cell then has
  enough commas to be refused.

### A file of whole sources
- **A misspelled optional heading is ignored.** If `payday` is headed `pay day`, the rows are
  prorated, so the February benefit above counts as $920.54 and not $1,000.00.
- **A once-a-year payment with only a `started` is prorated.** A $500.00 dividend that starts on
  2027-12-01 counts as $42.46. Give it the same day in `ended` to make it a single payment.
- **A yearly salary row that covers one day is taken for a single payment,** so the whole salary
  counts.
- **A job that's split into two rows can count for more than its full year,** by an extra payday, or
  if only one row has a `payday`.
- **A last check that arrives after `ended` isn't counted** for a source with a `payday`, even if
  it's for work that was done before then.

### A file of pay stubs
- **Stubs that are far enough apart are all taken for regular paychecks.** Stubs 14 days apart that
  are marked `weekly` count double, and a bonus that's paid far enough from other stubs is still
  averaged in.
- **One overtime stub under its own type is taken as paid every period.** A single weekly stub of
  $200.00 with the type `overtime` adds $10,400.00 to the year.
- **An old stub is averaged in, even one from before `started`.** A stub from 2019 weighs as much as
  last week's.

### A ledger
- **A ledger is always taken as monthly,** so a year's or a quarter's total belongs in a whole-source
  row.
- **A ledger's money out is only set against its own entries,** and not against stubs, a whole-source
  row or entries under another name. A whole-source row of `sales` counts in full beside a ledger of
  `expense` with the same name.
- **A part month counts as whole.** A ledger from September 30 to October 1 is divided by two months.
- **A missing month counts as idle.** If October's file is left out, September's and November's
  entries are still divided by three months.
- **A seasonal business needs zero entries to mark its idle first and last months.** Otherwise a
  summer's monthly average is counted twelve times.
- **A shared ledger in two members' folders counts twice.** Put a couple's business in just one of
  their folders.

### The folder
- **A hidden folder isn't looked into,** so `Ana/.old/job.csv` is left out.
- **The folder has to stay still.** The case tool must keep it from changing during a call, by
  locking it or passing a copy. A file that's moved between members just then can be counted twice
  or not at all.

## What's proved
Stet's prover has shown that these hold for every call of `recertify` that returns, whatever is in the
folder. To check that yourself, run `stet prove --thorough`. A *source* here is one whole-source row,
a member's stubs that have a matching source and type, or their entries that have a matching source.

**The figures**
- The year runs from the given day up to the day before that date comes round again. It has 366
  days if it includes a February 29, and otherwise 365.
- A job's pay is the sum of its stubs over their number, rounded down, and is never below its
  smallest stub or above its largest. Any two of them are more than half a pay period apart.
- A business's pay is its money in less its money out, over its months, rounded down, or zero for a
  loss. It comes from all of the member's entries that have its name, and from no others. No source
  counts for less than zero, so a loss never lowers other income.
- The same stubs or entries never give a different pay amount in another order or in other files.
- A source's full year is exactly 52, 26, 24, 12 or 1 times its pay.
- A source counts as zero if its type matches any entry of the exclusion list.
- Otherwise a single payment counts for exactly its amount if its day is in the year, and as zero if
  it isn't.
- Otherwise a source with a `payday` counts for one payment on each payday that's both in the year
  and within its own dates, up to its full year. That's always a whole number of payments. A source
  that's made from stubs or a ledger never has a `payday`.
- Any other source counts for its full year times the days that it covers, over the year's days,
  rounded down. That's all of it for a job that's held all year.
- No source counts for more than its full year. A job that's split into two rows is two sources, so
  with paydays the two together can count for more, such as 53 weekly payments.
- A member's total is the sum of their sources, and the household's is the sum of its members'.
- Each explanation shows its own figure, and the amounts, multiplier, days and dates that it came
  from, or the number of paydays with the first and the last. The line for what a source counts for
  begins with its type, and says whether that's on the exclusion list. The line for a full year first
  shows how any stubs or entries gave the pay amount. wording.stet gives each line's exact text.

**Every row that's read is used once**
- Each folder in the household's folder is a member, there are no other members, and each of their
  files is read. Only names that start with a dot are passed over.
- There's no total if a name that starts with a dot ends in `.csv`, in any case, unless it starts
  with `._`.
- Each whole-source row is in the result once, under its own member and file, with what its cells
  say. Each stub and entry goes into exactly one of its member's sources, once. Nothing else is in
  the result.
- There's no total if a file is bad. file_format.stet says which files are good, and what their
  cells mean. No cell of a good file has both a line break and enough commas to be a row.
- There's none if an entry is from a month in which its business, going by `started` and `ended`,
  wasn't running on any day.
- There's none if two of a member's sources have matching names and types and share a day of the
  year.
- There's none if a source's stubs or entries clash: they disagree on frequency or dates, two stubs
  are too close for their frequency, two files share a month of entries, or a ledger has two types or
  more than 12 months.
- Nor is there one if two members' names match, the folder has no members, or a member has a file
  that doesn't end in `.csv`.
- Inside the folder, nothing is opened unless the disk has said that it's a plain file or folder,
  and not a link.

**A call is refused only for one of these reasons**
- One of the reasons above applies, or the folder has something that isn't a member's folder or a
  `.csv` file in one.
- An average is over the limit on a pay amount, or a sum doesn't fit in 64 bits.
- A file or folder that it asked for couldn't be read, or it reports that it was interrupted.

A refusal's message is one line, with no control characters.

The library's own arithmetic never overflows, and the compiler checks that it writes no file.

## Where the proofs stop
- They're about rows, so income that was entered twice can still count twice: under two spellings,
  under two members, in a copied folder such as `Ana (1)`, or as ledger entries repeated in one file.
- They go by what the disk answered, so they don't cover a folder that changes during the call.
- They assume the claims of Stet's CSV, date and text libraries. Two names or types *match* if
  spelling.stet gives both the same key, and one with an empty key is blank. Which spellings get
  which key is only tested, and so is which spaces `unicode.trim` takes off a cell.
- Two facts are checked as the library runs, and the call panics if one is false: each row starts
  on a later line than the one before, so that it can't replace it, and a file that isn't UTF-8 has
  a line that isn't.

## What's only tested
These are checked by tests, and aren't proved.
- Line numbers are right, and a refusal gives the right reason, place and wording.
- The row that a source is listed at is its first by file name and then line.
- The order of rows and files never changes a household's total. That's proved only of each pay
  amount.
- A good household gets its total. The proofs leave two ways to refuse one: asking the disk for
  something that isn't there, and reporting an interruption when there was none.
- A name or type matches itself in capitals, by Unicode's default rules or by Turkish ones. NOTES.md
  gives one exception, for Greek.
- Ditto marks in one column never hide a row. The proofs go by the rows that CSV finds.
- The Rust caller prints the right worksheet, and values pass to and from Rust unchanged.

The tests include a failing disk, calls on several threads at once, generated households compared
with a calendar, generated stubs and ledgers in two orders, and 100,000 each of sources, stubs and
entries compared with a plain model. To run them all, including those in Rust, use
`stet test --thorough --scripts`.
