# Notes

## Open questions about the spec
**Should a row with three ditto marks side by side be refused?** If two rows each end in `",","`,
under three columns that are ignored, the second row is swallowed and its commas are split between
two cells. Neither has enough to be a row, and other line breaks in cells have to be accepted, so the
job is left out with no refusal, against rule 7. Refusing every line break in a cell would stop it.

**Should a ledger be refused beside stubs or a whole-source row with its name and another type?** A
row of `sales` and a ledger of just `expense` are two sources, so the expenses aren't set against
the sales. It's accepted, since a business's whole-source row is meant to be net, and someone can
have both wages and a business from one source. So rule 15 is taken to be about ledgers.

## Rules that must always hold
1. A year's pay is exactly 52, 26, 24, 12 or 1 times the pay amount, by how often it's paid.
2. Income of an excluded type adds nothing to a family's total, and all other income counts.
3. A single payment made in the year counts for exactly its amount, unless its type is excluded.
4. Any other source that's paid for part of the year counts for its share of the days, unless it has
   a `payday`.
5. No source counts for more than its full-year amount.
6. A member's total is the sum of their sources, and the household's is the sum of its members'.
7. No source is left out or counted twice. If a file can't be understood, there's no total.
8. No two members in a result have matching names.
9. Working out a household's income never changes its files.
10. Every stub and entry goes into exactly one source, and the order of rows and files never changes
    a total.
11. A job's average pay is never below its smallest stub or above its largest.
12. A business's loss never lowers any other income.
13. A source with a `payday` counts for a whole number of its payments.
14. A payday outside the year, or outside the source's dates, never counts.
15. A business's money out is always set against its money in, or there's no total.
16. A name or type always matches itself in capitals.

## Other rules
- A file with an `amount_cents` column has whole sources, whatever else it has. Otherwise
  `gross_cents` means pay stubs and `entry_cents` a ledger, and both or neither is refused.
- A member's stubs with matching source and type are one source, in whichever files, and so are their
  ledger entries with matching source. It's listed at its first row, by file name and then line, and
  spelled as there. File names are in the order of their bytes, so `Z.csv` comes before `a.csv`.
- A job's pay amount is the average of its stubs, rounded down. They must agree on frequency,
  `started` and `ended`, and no two may be paid within 3 days of each other if they're weekly, 7 if
  they're biweekly or twice a month, 16 if monthly or 184 if yearly. The refusal names the earliest
  such pair and the frequency. Two with the same `paid_on` are refused first, as a likely copy.
- A business is paid monthly: money in less money out, over the calendar months from its earliest
  entry through its latest, rounded down, or zero for a loss. Its entries must agree on type,
  `started` and `ended`, cover at most 12 months, and have each month in one file. An entry of zero
  is held to those rules too. Identical entries in one file all count.
- An entry, even of zero, is refused at its line if its calendar month is before that of `started` or
  after that of `ended`. A stub's `paid_on` may be outside its job's dates.
- `paid_on` and `entered_on` can't be blank, and never prorate anything. `started` and `ended` are
  never taken for a pay period's.
- Once its pay amount is found, a source is treated as a whole-source row would be. So yearly stubs
  whose `started` and `ended` are one day are a single payment of their average.
- A negative `amount_cents` or `gross_cents` is refused, even `-0`. An `entry_cents` of `-0` is zero.
- The year is the twelve months from the caller's first day.
- Proration is by calendar days, counting the first and the last, out of the year's 365 or 366, and
  is rounded down to a cent. It's for benefits as well as jobs.
- A whole source with a `payday` isn't prorated. It counts for its pay amount times its paydays in
  the year, from `started` through `ended`, up to its full-year amount. Its explanation gives their
  number, the first and the last, including any that the cap leaves out.
- A year's extra payday doesn't count, so a row counts for at most 52, 26 or 12 payments. The cap is
  on each row, and not on a job that's split into two.
- A `payday` only fixes the schedule, so it may be any date. Paydays are every 7 or 14 days before
  and after it, or on that day of each month, or the last day of a month that's too short. So
  November 30 means the 30th, and not each month's end. Nothing moves for a weekend or a holiday.
- A `payday` on a twice-a-month or once-a-year row is refused. The column may be left out or blank,
  and can't be there twice. Files of stubs and ledgers ignore it.
- The caller passes the exclusion list. There's no list of all types, so any other type counts.
- A file needn't end with a line break.
- The case tool must keep the folder from changing during a call.
- Names and types match whatever their case, surrounding spaces or way of typing an accent.
  Characters that can't be seen, such as a zero-width space, are passed over, and a run of spaces or
  control characters of any kind counts as one plain space. Nothing else is evened out, so neither
  `foster_care` nor `fostercare` is `foster care`.
- In a name or a type, `i`, `ı`, `I` and `İ` all match each other, however `İ` is typed. Other
  accents tell names apart, so `Şahin` isn't `Sahin`.
- A Greek iota subscript is taken to follow its letter's other accents, in whatever order they're
  typed. So in capitals those accents have to stay on the letter, and not move to the iota.
- A row whose source or type looks blank is refused.
- An excluded source still shows its full-year figure, and its rows still have to be valid.
- A source that ended before the year or starts after it is listed, and counts as zero.
- Two of a member's sources with the same name and type are refused if they share a day of the year,
  even if they're single payments or share no payday. Stubs, a ledger and a whole-source row never
  merge, so they can repeat each other. Two real jobs with one employer need different names.
- Each source is rounded by itself, so splitting a job into two can lower its total by a cent.
- A year that starts on February 29 runs through February 28. The first day has to be before 9999.
- A name that starts with a dot and ends in `.csv`, in any case, is refused and named, in the
  household's folder or a member's, even if it's a folder. Names that start with `._`, which a Mac
  leaves, are passed over, and so is any other name that starts with a dot.
- Anything else that isn't a member's folder, or a `.csv` file directly in one, is refused, since it
  might hold income. So is a symbolic link.
- A household is refused if two members' names match, as `Ana` and `ana` do, even if one folder is
  empty. The refusal names both. Any other folder is another person, even a copy such as `Ana (1)`.
  A byte of a folder's name that isn't UTF-8 is shown and matched as a space.
- A household with no members is refused, and so is a file with no rows.
- All the columns of a file's kind have to be there once each, in any order and any case. Other
  columns, such as a ledger's `frequency`, blank rows and spaces around a cell are ignored. A row
  that isn't blank needs as many cells as the header.
- A cell is refused, at the line where its row begins, if it has both a line break and enough commas
  to be a row. That goes for ignored columns and the header's own cells, and a lone carriage return
  is a line break too.
- A frequency may be in any case, and may also be written `bi-weekly`, `every two weeks`,
  `semi-monthly`, `twice a month`, `annually`, `yearly` or `once a year`. `bimonthly` is refused.
- A row that ends before it starts is refused.
- A row's amount, of either sign, or an average is refused if 52 times it wouldn't fit in 64 bits,
  whatever its frequency. So is a source whose stubs, money in or money out add up to more than
  2^63 - 1 cents. A loss has no average, so only its sums have to fit.
- Only the first problem is reported.
- In an explanation, a refusal's message and the caller's worksheet, a line break or other control
  character is shown as a space.
