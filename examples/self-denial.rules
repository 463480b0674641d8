# Each of these is paid only if the other isn't, so they're rejected.
ask age(P) number
decide pension(P)
rule pension(P) if age(P) >= 66 unless hardship_grant(P)
rule hardship_grant(P) if age(P) >= 18 unless pension(P)
