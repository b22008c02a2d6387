# Notes

## Open questions about the spec
There are none.

## Rules that must always hold
1. A year's pay is exactly 52, 26, 24, 12 or 1 times the pay amount, by how often it's paid.
2. Income of an excluded type adds nothing to a family's total, and all other income counts.
3. Of the income that counts, a single payment made in the year counts for exactly its amount. A
   source with a `payday` counts for a whole number of its payments, and never for one outside the
   year or its own dates. Any other source counts for its share of the year's days.
4. No source counts for more than its full-year amount.
5. A member's total is the sum of their sources, and the household's is the sum of its members'.
6. No source is left out or counted twice, and every stub and entry goes into exactly one source. If
   a file can't be understood, there's no total.
7. The order of rows and files never changes a total.
8. A job's average pay is never below its smallest stub or above its largest.
9. A ledger's money out is always set against its own entries of money in, or there's no total. A
   loss never lowers any other income.
10. No two members in a result have matching names.
11. A name or type always matches itself in capitals, apart from the Greek iota subscript below.
12. Working out a household's income never changes its files.

## Other rules
These are the ones that neither SPEC.md nor README.md gives.

### Folders
- A member's folder holds its `.csv` files directly, so a folder inside it is refused. A hidden name
  that ends in `.csv` is refused even if it's a folder.
- Two members whose names match are refused even if one's folder is empty, and the refusal names
  both. A byte of a folder's name that isn't UTF-8 is shown and matched as a space.

### Files
- Without `amount_cents`, a `gross_cents` column means pay stubs and `entry_cents` means a ledger. A
  file with both or neither is refused, and so is a file with no rows.
- The columns of a file's kind may be in any order and any case. Each has to be there once, and
  `payday` at most once. Other columns, blank rows and spaces around a cell are ignored. A row that
  isn't blank needs as many cells as the header.
- A cell that could hide a row is refused at the line where its row begins, even in an ignored column
  or in the header. A lone carriage return counts as a line break there.
- A frequency may be in any case, and may also be written `bi-weekly`, `every two weeks`,
  `semi-monthly`, `twice a month`, `annually`, `yearly` or `once a year`. `bimonthly` is refused.
- A row is refused if its source or type looks blank, or if it ends before it starts.
- A negative `amount_cents` or `gross_cents` is refused, even `-0`. An `entry_cents` of `-0` is zero.
- A row's amount, of either sign, or an average is refused if 52 times it wouldn't fit in 64 bits,
  whatever its frequency. So is a source whose stubs, money in or money out add up to more than
  2^63 - 1 cents. A loss has no average, so only its sums have to fit.

### Sources
- A job or a business is spelled as in its first row. File names are in the order of their bytes, so
  `Z.csv` comes before `a.csv`.
- A stub's `paid_on` may be outside its job's dates.
- Two stubs with the same `paid_on` are refused as a likely copy, ahead of any that are only too
  close. Otherwise the refusal names the earliest pair that's too close, and the frequency.
- An entry of zero is held to all the rules for entries. Identical entries in one file all count.
- Stubs, a ledger and a whole-source row never merge. With different types they may share a name and
  stand side by side, and with matching types they can repeat each other.
- Two sources that share a day of the year are repeats even if they're single payments or share no
  payday. So two real jobs with one employer need different names.
- An excluded source still shows its full-year figure, and its rows still have to be valid.
- A source that ended before the year or starts after it is listed, and counts as zero.
- Each source is rounded by itself, so splitting a job into two can lower its total by a cent.

### Names and types
- They match whatever their case, surrounding spaces or way of typing an accent. Characters that
  can't be seen, such as a zero-width space, are passed over, and a run of spaces or control
  characters of any kind counts as one plain space. The letters `i`, `ı`, `I` and `İ` all match each
  other. Nothing else is evened out, so `fostercare` isn't `foster care`, and `Şahin` isn't `Sahin`.
- A Greek iota subscript is taken to follow its letter's other accents, in whatever order they're
  typed. So in capitals those accents have to stay on the letter, and not move to the iota.

### The call
- A year that starts on February 29 runs through February 28. The first day has to be before 9999.
- Only the first problem is reported.
- In an explanation, a refusal's message and the caller's worksheet, a line break or other control
  character is shown as a space.
