Ana
  Foster care payment (award-letters.csv, line 2)
    $650.00 monthly x 12 = $7,800.00 a year
    "foster care" is on the exclusion list, so it counts as $0.00
  Main Street Diner (jobs.csv, line 2)
    $412.50 weekly x 52 = $21,450.00 a year
    "wages" isn't on the exclusion list; $21,450.00 x 181 of 365 days (2027-01-01 to 2027-06-30) = $10,636.84, rounded down
  County Hospital (jobs.csv, line 3)
    $1,280.00 every two weeks x 26 = $33,280.00 a year
    "wages" isn't on the exclusion list; $33,280.00 x 184 of 365 days (2027-07-01 to 2027-12-31) = $16,776.76, rounded down
  Total: $0.00 (Foster care payment) + $10,636.84 (Main Street Diner) + $16,776.76 (County Hospital) = $27,413.60
Luis
  Lawn care (lawn-care.csv, line 2)
    $8,400.00 once a year x 1 = $8,400.00 a year
    "self-employment" isn't on the exclusion list; paid all year (2027-01-01 to 2027-12-31), so it counts in full as $8,400.00
  Total: $8,400.00 (Lawn care) = $8,400.00
Household: $27,413.60 (Ana) + $8,400.00 (Luis) = $35,813.60
