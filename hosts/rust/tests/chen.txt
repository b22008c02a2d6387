Mei
  Corner Bakery (stubs-2026-11.csv, line 2)
    Stubs: stubs-2026-11.csv, lines 2, 3; stubs-2026-12.csv, line 2
    $1,232.50 over 3 stubs (2026-11-20 to 2026-12-04) averages $410.83, rounded down; $410.83 weekly x 52 = $21,363.16 a year
    "wages" isn't on the exclusion list; paid all year (2027-01-01 to 2027-12-31), so it counts in full as $21,363.16
  Total: $21,363.16 (Corner Bakery) = $21,363.16
Wen
  Bike repair (books.csv, line 2)
    Entries: books.csv, lines 2, 3, 5
    $3,200.00 in and $400.00 out over 3 months (2026-09 to 2026-11) averages $933.33, rounded down; $933.33 monthly x 12 = $11,199.96 a year
    "self-employment" isn't on the exclusion list; paid all year (2027-01-01 to 2027-12-31), so it counts in full as $11,199.96
  Crafts (books.csv, line 4)
    Entries: books.csv, lines 4, 6
    $500.00 in and $900.00 out over 1 month (2026-11 to 2026-11) is a loss, taken as $0.00; $0.00 monthly x 12 = $0.00 a year
    "self-employment" isn't on the exclusion list; paid all year (2027-01-01 to 2027-12-31), so it counts in full as $0.00
  Total: $11,199.96 (Bike repair) + $0.00 (Crafts) = $11,199.96
Household: $21,363.16 (Mei) + $11,199.96 (Wen) = $32,563.12
