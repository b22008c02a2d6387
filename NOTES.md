# Notes

## Open questions about the spec
1. **What do the exported files look like?** SPEC.md gives no format. A household's folder has a
   folder for each member, with CSV files in it, and each row is one source. Pay stubs aren't
   averaged and ledger entries aren't added up: the export gives one pay amount for each source.
2. **Which year is certified?** The caller gives its first day, and it runs for twelve months.
3. **How is a partial year prorated?** By calendar days, counting the first and the last, out of
   the year's 365 or 366, and rounded down to a cent. Paydays aren't counted.
4. **Are only jobs prorated?** Any source with dates is, including a benefit and one that's paid once
   a year. A yearly payment that should count in full is given no dates.
5. **What does a self-employment loss count for?** A negative amount is refused. It would offset
   other income, and prorating it would raise it above its full-year amount.
6. **Where is the exclusion list, and which types exist?** The caller passes the list. Any type
   that isn't on it counts, so a misspelled type counts too.

## Rules that must always hold
1. A year's pay is exactly 52, 26, 24, 12 or 1 times the pay amount, by how often it's paid.
2. Income of an excluded type adds nothing to a family's total, and all other income counts.
3. A job held for part of the year counts for its share of the days, and never for more than a full
   year's pay.
4. A member's total is the sum of their sources, and the household's is the sum of its members'.
5. No source is left out or counted twice. If a file can't be understood, there's no total.
6. Working out a household's income never changes its files.
