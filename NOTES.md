# Notes

## Open questions about the spec
None.

## Rules that must always hold
1. A missing answer is never treated as no. An approval or a refusal stays the same however the
   missing answers turn out.
2. Every conclusion rests on a chain that ends in supplied facts, and nothing supports itself.
3. An exception is considered only after the facts that it relies on are settled.
4. Rules that depend on their own denial are rejected before the run starts.
5. An open decision names the missing answers that hold it up. Giving them all settles it, and
   giving only others doesn't.
6. After I alter an answer, the verdicts, reasons and missing answers that I see and save are what
   I'd get by loading a household with that answer.
7. Saving an explanation never overwrites my rules, my household or an earlier explanation.
8. Altering an answer or undoing never moves the highlight off the question that it's on. Left,
   altering and undoing never move me to another copy of an entry while mine is still listed.
9. Files over the limit in README.md are refused before the rules are applied to anyone, and a refused
   reload loses none of my altered answers or my undo history.
10. However the missing answers turn out, a figure's value is within the range that I was shown.
    Giving all that hold it up makes it one number.
11. A figure is worked out only after everything that it relies on is settled. One that depends on
    itself is rejected before the run starts.
12. A deduction never takes an amount below 0, and never comes off a part that's written after it.
13. I can read every altered answer that a reload drops, however many there are.

## Other rules
These are the ones that neither SPEC.md nor README.md gives.

### What the files may say
- A line, and so a comment, ends at LF, CR, both, or one of Unicode's line or paragraph separators.
- A name has letters of any script, with their accents, and digits or `_`. It's the same name however
  an accent was typed. Only a variable or a person may begin with a capital.
- A constant or an answer is at most 9223372036854775807. Only what's worked out can be larger.
- A name that isn't asked, concluded or a figure is a mistake, and never a no. So is a rules file that
  decides nothing, and an answer to a question that the rules don't ask.
- Rules can't name a person, and each needs a condition other than `!=`. A figure may have only `!=`.
- A variable in an exception or in `!=` has to appear in the rule's head or in a condition that isn't
  denied. `unless lives_with(P, Q)` could otherwise mean "with anybody" or "with everybody".
- A circle of rules or figures goes by their names, whoever they're about. It's rejected even if nothing
  uses them, or if it passes through `0 *`.
- The household's list of people is complete. "Nobody lives with Ada" means nobody on that list, and
  `every other` covers all of it, including people who are added later.
- A household may repeat an answer, but not contradict it.

### Mistakes
- A mistake in either file is reported with its line, and the program exits with 1 before the screen
  opens. At a reload, the files that were already loaded stay in use.
- An unfinished statement is reported at the line of its last word or sign, if the end of the file or a
  sound statement follows it. Otherwise the mistake is at the first word or sign that doesn't fit. So
  of two blank answers in a row, the second one's line is reported first.
- A misplaced `-` is reported at its own line, whatever follows it. So is the first deduction that's too
  large in a side of constants. A multiple isn't a constant, even `0 *`.
- If a figure shares its name with an ask, a rule or another figure, the later line is the mistake. A
  circle that has a figure on it is reported at a figure.
- Files over the limit are reported only if neither has any other mistake. Of the lines that count most,
  the message names the earliest, with its number of variables or places, the number of people and the
  limit.

### Deciding
- A decision stays open even if every possible answer would give the same result, as with one rule
  for `age < 18` and another for `age >= 18`. In the same way, a range stands for every whole number
  between its ends, even one that no answers could give.
- Every missing answer that an open condition waits for is named, if its rule hasn't failed. That
  includes one that can't change the decision, such as an added part that a later deduction is sure to
  take all of.
- A comparison that its ranges have settled waits for nothing. If none of its answers is given, as in
  `income + 1 > 0`, its chain ends at the rule's constants, and says that the answers are unknown.
- A fact that only a circle could support is no, once every way into the circle has failed. While
  one of those is open, so is the fact.

### What's shown and saved
- A refusal cites the earliest failed condition for each choice of people, unless one that's already
  cited rules that choice out without a circle. So does a person who's out of a figure. The condition is
  marked "only a circle could support it" just when it was settled in the same round as the fact that
  needs it.
- The figures of a stage share its first round, and a comparison is as late as its latest figure.
- A figure lists those who are in, then the undecided and then those who are out, each in the
  household's order.
- The answers page leaves out questions that no rule or figure reads and the household doesn't
  mention, unless they've been altered.
- A rule that would crowd out its conditions is cut short on the screen, and so is a sum that would
  crowd out its ranges. The page of rules and a saved explanation have all of it.
- `s` saves the last conclusion or figure that I stepped into. To save the decision that led me to a
  figure, I step out of the figure first, or press `S`.
- If an explanation's file name is taken, it gets a number, as in pension-ida-2.txt.

### The highlight
- Left returns to the copy that I stepped in from, even if it has left the list and come back. A visit
  to another page keeps my copy too.
- A condition that fails for every choice of people counts as its copy under each of them. When the
  choices are listed again, I'm back under the one that I came from, unless I've moved. If my condition
  has gone, but another under the same rule and choice has its question, I go there.
- A list has at most one "Just answered" entry, at its top, with no mark or color. It goes when the
  list has the question again, or the highlight moves to another entry. The answers page keeps it over
  a visit to another page or a reload. But if it's a reload that takes the highlighted question off that
  page, the highlight goes to the first row.

### Altering, undoing and reloading
- Altered answers are never written to the household's file, and end when the program does. A saved
  explanation lists them.
- A reload keeps each altered answer whose question is still asked and takes the same kind of answer,
  and drops the rest. One that the reloaded household agrees with isn't dropped, but stops being altered.
- If a question stops being mutual, both orders keep its altered answer, and each takes its own undo.
  If it becomes mutual and its orders were altered differently, the household's answer applies.
- The answers page lists dropped answers in the order that the old files had their questions. The notice
  says how many there are and where to read them, and then names them in the order that I first altered
  them.
- Undo goes back past a reload. It skips whatever makes no difference: an alteration that a reload has
  left with no effect, or setting an answer to what it already was.
