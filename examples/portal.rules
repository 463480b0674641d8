# Made-up rules for a public services portal.

ask age(P) number "How old is {P}?"
ask citizen(P) "Is {P} a citizen?"
ask years_here(P) number "For how many years has {P} lived in the country?"
ask student(P) "Is {P} in full-time education?"
ask in_care_home(P) "Does {P} live in a care home?"
ask parent_of(A, B) "Is {A} a parent of {B}?"
ask partners(A, B) mutual "Are {A} and {B} partners?"
ask lives_with(A, B) mutual "Do {A} and {B} live together?"

decide child_allowance(P)
decide pension(P)
decide lone_adult_discount(P)

# Residence can come through a partner or a parent, but it has to start somewhere.
rule resident(P) if citizen(P)
rule resident(P) if years_here(P) >= 5
rule resident(P) if partners(P, Q) and P != Q and lives_with(P, Q) and resident(Q)
rule resident(P) if parent_of(Q, P) and P != Q and child(P) and resident(Q)

rule child(P) if age(P) < 16
rule child(P) if age(P) < 20 and student(P)
rule adult(P) if age(P) >= 18 unless child(P)

rule child_allowance(P)
  if parent_of(P, C) and P != C and child(C) and lives_with(P, C) and resident(P)

rule pension(P) if age(P) >= 66 and resident(P) unless in_care_home(P)

# Students don't count as a second adult.
rule shares_with_adult(P) if lives_with(P, Q) and P != Q and adult(Q) unless student(Q)
rule lone_adult_discount(P)
  if adult(P) and resident(P)
  unless shares_with_adult(P) or in_care_home(P)
