ask age(P) number
ask income(P) number
ask student(P)
ask parent_of(A, B)
ask lives_with(A, B) mutual
decide support(P)
count children(P) of C if parent_of(P, C) and age(C) < 16
total others_income(P) of income(Q) if lives_with(P, Q) and P != Q unless student(Q)
rule support(P) if income(P) + others_income(P) < 20000 + 4000 * children(P)
