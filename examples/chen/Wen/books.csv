source,type,entry_cents,entered_on,started,ended
Bike repair,self-employment,250000,2026-09-05,,
Bike repair,self-employment,-40000,2026-09-20,,
Crafts,self-employment,50000,2026-11-02,,
Bike repair,self-employment,70000,2026-11-03,,
Crafts,self-employment,-90000,2026-11-09,,
