# Notes

## Open questions about the spec
1. **What do the exported files look like?** SPEC.md gives no format. A household's folder has a
   folder for each member, with CSV files in it, and each row is one source. Pay stubs aren't
   averaged and ledger entries aren't added up: the export gives one pay amount for each source.
   So a weekly $412.50 stub that carries its pay period's dates counts as $411.36, or as zero if it's
   from before the year, and not as $21,450.00. Do real exports carry such dates?
2. **Which year is certified?** The caller gives its first day, and it runs for twelve months.
3. **How is a partial year prorated?** By calendar days, counting the first and the last, out of
   the year's 365 or 366, and rounded down to a cent. Paydays aren't counted.
4. **Are only jobs prorated?** Any source with dates is, including a benefit, unless it's a single
   payment.
5. **What does a self-employment loss count for?** A negative amount is refused. It would offset
   other income, and prorating it would raise it above its full-year amount.
6. **Where is the exclusion list, and which types exist?** The caller passes the list. Any type
   that isn't on it counts, so a misspelled type counts too, though its explanation shows it.
   With a list of all types, it could be refused.
7. **Should a file have to end with a line break?** It needn't, so one that was cut short can pass.
   If its last cell is 41250 cut to 412, that's counted. The alternative refuses some whole files.
8. **Can the folder change during a call?** It's assumed not to. A file that's moved between two
   members just then can be counted twice or not at all. The case tool could lock or copy the folder.

## Rules that must always hold
1. A year's pay is exactly 52, 26, 24, 12 or 1 times the pay amount, by how often it's paid.
2. Income of an excluded type adds nothing to a family's total, and all other income counts.
3. A single payment made in the year counts for exactly its amount, unless its type is excluded.
4. Any other source that's paid for part of the year counts for its share of the days.
5. No source counts for more than its full-year amount.
6. A member's total is the sum of their sources, and the household's is the sum of its members'.
7. No source is left out or counted twice. If a file can't be understood, there's no total.
8. No two members in a result have matching names.
9. Working out a household's income never changes its files.

## Other rules
- Names and types match whatever their case, surrounding spaces or way of typing an accent.
  Characters that can't be seen, such as a zero-width space, are passed over, and a run of spaces or
  control characters of any kind counts as one plain space. Nothing else is evened out, so neither
  `foster_care` nor `fostercare` is `foster care`.
- A row whose source or type looks blank is refused.
- An excluded source still shows its full-year figure, and its row still has to be valid.
- A source that ended before the year or starts after it is listed, and counts as zero.
- Two of a member's rows with the same source and type are refused if they share a day of the year.
  Two real jobs with one employer need different names. That goes for single payments too.
- Each row is rounded by itself, so splitting a job into two rows can lower its total by a cent.
- A year that starts on February 29 runs through February 28. The first day has to be before 9999.
- A name that starts with a dot and ends in `.csv`, in any case, is refused and named, in the
  household's folder or a member's, even if it's a folder. Names that start with `._`, which a Mac
  leaves, are passed over, and so is any other name that starts with a dot.
- Anything else that isn't a member's folder, or a `.csv` file directly in one, is refused, since it
  might hold income. So is a symbolic link.
- A household is refused if two members' names match, as `Ana` and `ana` do, even if one folder is
  empty. The refusal names both. Any other folder is another person, even a copy such as `Ana (1)`.
- A household with no members is refused, and so is a file with no rows.
- All six columns have to be there once each, in any order and any case. Other columns, blank rows
  and spaces around a cell are ignored. A row that isn't blank needs as many cells as the header.
- A frequency may be in any case, and may also be written `bi-weekly`, `every two weeks`,
  `semi-monthly`, `twice a month`, `annually`, `yearly` or `once a year`. `bimonthly` is refused.
- A row that ends before it starts is refused.
- A pay amount is refused if 52 times it wouldn't fit in 64 bits, whatever its frequency.
- Only the first problem is reported.
- In an explanation, a refusal's message and the caller's worksheet, a line break or other control
  character is shown as a space.
