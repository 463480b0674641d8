ask earnings(P) number
ask childcare(P) number
ask pension(P) number
decide relief(P)
rule relief(P) if earnings(P) - 2000 - childcare(P) + pension(P) < 12000
