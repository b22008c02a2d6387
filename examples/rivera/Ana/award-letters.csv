source,type,frequency,amount_cents,started,ended
Foster care payment,foster care,monthly,65000,,
