# Notes

## Open questions about the spec
- **Can a person be missing, as an answer can?** We take the household's list of people as a
  supplied fact. "Nobody lives with Ada" means nobody on that list.
- **What about rules that only support each other,** such as `a if b` and `b if a` with no other
  rule for either? Nothing that they conclude could end in a supplied fact, so they're rejected
  before the run, like rules that depend on their own denial.
- **Is a decision open if every possible answer would give the same result,** as with one rule for
  `age < 18` and another for `age >= 18`? We leave it open and ask for the age, because no single
  chain of rules supports it yet.

## Rules that must always hold
1. A missing answer is never treated as no. An approval or a refusal stays the same however the
   missing answers turn out.
2. Every conclusion rests on a chain that ends in supplied facts, and nothing supports itself.
3. An exception is considered only after the facts that it relies on are settled.
4. Rules that depend on their own denial are rejected before the run starts.
5. An open decision names the missing answers that hold it up. Giving them all settles it, and
   giving only others doesn't.
6. After I alter an answer, what I see and save is what I'd get by loading a household with that
   answer.
7. Saving an explanation never overwrites my rules, my household or an earlier explanation.
