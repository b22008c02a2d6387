source,type,frequency,amount_cents,started,ended
Lawn care,self-employment,annual,840000,,
