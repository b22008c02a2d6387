source,type,frequency,amount_cents,started,ended
Main Street Diner,wages,weekly,41250,2024-05-06,2027-06-30
County Hospital,wages,biweekly,128000,2027-07-01,
