source,type,frequency,gross_cents,paid_on,started,ended
Corner Bakery,wages,weekly,43000,2026-12-04,2025-03-03,
