# Reviews

## 2027-01-07, at 2d419fb
**No bug found.**

### What was tried
All of it ran on a release build, through callers in Rust.
- 10,000 generated households against a separate calendar model, with whole sources, paydays, stubs
  and ledgers, leap years, dates at the year's edges, and shuffled rows and columns. Every total,
  line number and refusal of a repeat agreed.
- Odd files: byte-order marks, UTF-16, lone CRs, line breaks in cells, stray quotes, two files
  joined, paydays in the years 0 and 9999, and the largest amount.
- Odd folders: links, a named pipe, one household inside another, names that aren't UTF-8, and paths
  with `.` and `..`.
- About 2,500 calls awaited on one thread, with others dropped, and a file replaced during calls.
- 200,000 sources, stubs or entries, 20,000 files and 20,000 members. None took 5 seconds.

### For the owner to decide
Each of these follows README.md and NOTES.md, and gives a total that could hurt a family or the
agency, with no refusal. The year starts on 2027-01-01.

**Not in README.md's limits**
1. **One job can count for more than its full year.** `Diner,wages,weekly,41250,,,2027-01-01` is
   capped at $21,450.00, though it has 53 paydays. As two rows at the same pay, split after June 30,
   it counts as $21,862.50. So how it's typed changes the total. This is NOTES.md's open question.
2. **A seasonal business can be cut twice.** $3,000.00 in each of June, July and August counts as
   $9,000.00 with the zero entries that README.md asks for. If it also has `started` 2027-06-01 and
   `ended` 2027-08-31, it counts as $2,268.49.
3. **The same ledger can count twice.** One entry of $1,000.00 counts as $12,000.00 a year. It's
   $24,000.00 if the entry is pasted twice in its file, if a couple's shared ledger is in both their
   folders, or if `Ana` is copied to `Ana (1)`.
4. **A second type splits a source.** A ledger with $3,000.00 of `sales` and $2,000.00 of `expense`
   in one month counts as $36,000.00, and not $12,000.00. One $200.00 stub of `overtime` beside
   three weekly ones of `wages` is taken as paid every week, and adds $10,400.00.
5. **A misspelled `payday` heading is ignored.** Under `pay day` or `pay_day`, the ticket's February
   benefit counts as $920.54, and not $1,000.00.
6. **Dates that were meant another way are prorated.** A stub whose `started` and `ended` are its pay
   period, in November 2026, counts as $0.00. A $500.00 `annual` dividend with `started` 2027-12-01
   and no `ended` counts as $42.46.
7. **Ditto marks hide a row.** In a file typed by hand, two rows in a row whose last cell, a note, is
   a lone `"` are one row in CSV. Three $412.50 weekly jobs then count as $42,900.00, and not
   $64,350.00.

**In README.md's limits**

| Input | Counts as | What was meant |
|-|-|-|
| Stubs of $412.50 a week from `Joe's` and `Joe’s`, with a curly apostrophe | $42,900.00 | $21,450.00 |
| $650.00 a month of `foster_care`, with `foster care` excluded | $7,800.00 | $0.00 |
| A $50,000.00 yearly salary that starts and ends on 2027-12-31 | $50,000.00 | $136.98 |
| A job from March 8 to 18, whose one check of $1,280.00 comes on its `payday`, March 19 | $0.00 | $1,280.00 |
| A ledger of $1,000.00 a month for September to November, without October's file | $7,999.92 | $12,000.00 |
| A ledger's only month of $2,000.00, entered on September 30 and October 1 | $12,000.00 | $24,000.00 |
| Three summer months of $3,000.00, with no zero entries or dates | $36,000.00 | $9,000.00 |
| A file whose last cell, a weekly 41250, is cut to 412 | $214.24 | $21,450.00 |
| Income in `Ana/.old/`, or in a member's folder named `.Bo` | $0.00 | Its amount, or a refusal |
| A file moved back and forth between two members during 5,000 calls | Twice in 117, and not at all in 1,026 | Once |

## 2027-01-07, at 2e4dc01
**One bug found,** which is narrow. The year starts on 2027-01-01 throughout.

### The bug: a Turkish name doesn't match itself in capitals, so a job counts twice
Ana has one file:

    source,type,frequency,gross_cents,paid_on,started,ended
    Yılmaz Market,wages,weekly,41250,2026-11-20,,
    YILMAZ MARKET,wages,weekly,41250,2026-11-27,,

**The right answer** is one job of $21,450.00. NOTES.md says that names and types match whatever
their case, and `YILMAZ` is `Yılmaz` in capitals, by Turkish rules and by Unicode's default ones.
Neither NOTES.md nor README.md gives an exception.

**The program** lists two jobs, and gives $42,900.00 with no refusal. The other rules that match
names go wrong in the same way:

| Input | The right answer | The program's |
|-|-|-|
| Whole-source rows of $412.50 a week from `Yılmaz Market` and `YILMAZ MARKET` | Refused as a repeat | $42,900.00 |
| Folders `Aydın` and `AYDIN`, each with that one job | Refused, by rule 8 | $42,900.00 |
| $650.00 a month of `BAKIM YARDIMI`, with `bakım yardımı` excluded | $0.00 | $7,800.00 |
| Stubs as above from `Şahin Tekstil` and `ŞAHİN TEKSTİL`, its Turkish capitals | $21,450.00 | $42,900.00 |

### What was tried
All of it ran on a release build, through callers in Rust, and looked where the last review didn't.
- Every character in Unicode 14 against its other cases and its composed and decomposed forms, by
  Unicode's default rules, and every space and control character. Only `ı` and `I` didn't match.
- 20,000 damaged copies of the sample files. None panicked, each refusal was one line with a file
  and a line number, and each answer was the same as at 7f3291a, before paydays.
- A case tool that runs for long: 270,000 calls and 9,600 short-lived threads leaked no memory or
  open files. A fork, a change of working folder, small stacks, a memory limit and running out of
  open files each gave the right total or an error.
- First days that are impossible or far off, empty and very long paths, odd names of files and
  members, and files dated 1601 or far in the future.
- 16,384 columns, a million blank rows, a 40 MB cell, 400,000 accents on one letter, and 20,000
  sources with 1,000 exclusions. The last was the slowest, at 3.4 seconds.
- Stubs and ledgers as people keep them, which gave most of the list below.

### For the owner to decide
These give a total that could hurt a family or the agency, with no refusal. None is in the last
review or in README.md's limits, and the first six are what README.md and NOTES.md say to do.
1. **A ledger of totals is taken as monthly.** One entry of $12,000.00 for a whole year counts as
   $144,000.00, even if a `frequency` column says `annual`. Four entries of $3,000.00, at the ends of
   the quarters, count as $14,400.00. Each should be $12,000.00.
2. **One early receipt dilutes a new business.** $2,000.00 in each of November and December, with
   `started` 2026-11-01, counts as $24,000.00. With a $10.00 expense in the January before it
   started, it counts as $3,990.00.
3. **Every stub is taken for one regular paycheck.** A job of $412.50 a week is $21,450.00. With two
   such stubs and a $2,000.00 bonus three days later, it's $48,966.32. With one and a voided stub of
   zero the next day, it's $10,725.00. A stub from 2019, or from before `started`, is averaged too.
4. **`frequency` isn't compared with `paid_on`.** Three stubs of $1,280.00, 14 days apart and marked
   `weekly`, count as $66,560.00, and not $33,280.00.
5. **Two payments in a year are averaged.** `annual` stubs of $500.00 in June and $700.00 in December,
   from one source, count as $600.00, and not $1,200.00.
6. **A `payday` on just one of a source's rows counts some days twice.** A $1,000.00 monthly benefit
   through 2027-06-03 that's paid on the 3rd, and then at the same pay from 2027-06-04 with a blank
   `payday`, counts as $12,936.98, and not $12,000.00.
7. **A few characters that can't be seen still count.** A `payday` heading with a zero-width space
   is ignored, so the ticket's February benefit counts as $920.54. `foster care` followed by a blank
   Braille cell, U+2800, isn't excluded, and a type of that character alone isn't refused as blank.
   NOTES.md can be read as ruling those two out, but an export is unlikely to have that character.
