# Eligibility Step by Step

This program lets an analyst check eligibility rules before citizens meet them. It applies a file of
rules to an invented household, and shows on a full-screen terminal whether each entitlement is
**approved**, **refused** or **open**. A missing answer is never taken as no, so an open decision names
the answers that hold it up. You can step back from any conclusion to what it rests on, try another
answer, and save the explanation.

## A first example
These are three of the rules in examples/portal.rules:

    rule child(P) if age(P) < 16
    rule child(P) if age(P) < 20 and student(P)
    rule child_allowance(P)
      if parent_of(P, C) and P != C and child(C) and lives_with(P, C) and resident(P)

The household in examples/okafor.household says that Ada is a parent of Cleo, who is 17, but not
whether Cleo is a student. To see what follows, build the program and give it both files:

    stet build
    tmp/main examples/portal.rules examples/okafor.household

The screen begins like this:

    1 Decisions  2 Answers  3 Rounds  4 Rules           2 approved 10 refused 3 open
    ╭ Decisions ─────────────────╮╭ Why ───────────────────────────────────────────╮
    │child_allowance            ┃││? child_allowance(ada): open                    │
    │? ada                  open┃││  stage 1, round 4                              │
    │✗ ben               refused┃││────────────────────────────────────────────────│
    │✗ cleo              refused┃││Held up by 1 missing answer                     │
    │✗ dev               refused┃││? Is cleo in full-time education?               │

1. Press Right to move to the question that holds up Ada's allowance.
2. Press `y` to say that Cleo is a student. The allowance is now approved.
3. Press `s` to save the reasons as explanations/child_allowance-ada.txt, and `q` to quit.

To save in another folder, add `--out FOLDER` to the command. To see rules being rejected, run it with
examples/self-denial.rules, where two conclusions each depend on the other's denial.

## The keys

| Key | What it does |
|-|-|
| `1` `2` `3` `4` | Shows the decisions, the answers, the rounds or the rules |
| Up, Down, `[`, `]` | Moves by a row, or by a group such as a round |
| Right or Enter | Steps back from the highlighted conclusion, comparison or figure to what it rests on |
| Left, Esc or Backspace | Returns the way you came |
| `y` `n` `=` `?` | Alters the highlighted answer to yes, no, a number or unknown |
| `u` | Undoes the last alteration |
| `s` `S` | Saves the explanation of this conclusion or figure, or of every decision |
| `r` | Reloads both files, after you've edited them |
| `q` | Quits |

## Writing rules
A rules file says what to ask, what to decide, and how each conclusion follows.

    ask age(P) number "How old is {P}?"     # a whole number, with optional wording
    ask in_care_home(P)                     # yes or no
    ask lives_with(A, B) mutual             # the same question in either order

    decide living_alone_grant(P)            # an entitlement

    rule shares(P) if lives_with(P, Q) and P != Q and age(Q) >= 18
    rule living_alone_grant(P) if age(P) >= 66 unless shares(P) or in_care_home(P)

- A conclusion holds if any of its rules does, for any choice of people. Variables begin with a
  capital, and two of them may be the same person unless the rule says `P != Q`.
- `not x` in a condition means the same as `unless x`.
- Numbers are compared by `<`, `<=`, `>`, `>=`, `=` or `!=`. Either side may be a constant, an answer,
  a figure or a sum, but not every part may be a constant.
- It's a mistake if a mutual question's wording doesn't name both of its places. Any other wording may
  leave one out, and the screen then adds the question: `What is this person's age? (age(ida))`.

## Writing a household
A household lists its people, and then their answers.

    people ida, tom, sam
    age(ida) = 71
    age(sam) = 9
    in_care_home(ida) = no
    lives_with(ida, tom) = yes
    every other lives_with = no

An answer is `yes`, `no` or a whole number that isn't negative. One that isn't there is unknown, so under
the rules above, Ida's grant is held up by Tom's age. `every other` supplies an answer to all the rest of
one question, and a line such as `lives_with(tom, sam) = unknown` makes an exception to it.

## Figures and sums
Rules can count people and add up amounts, as a means test does.

    count children(P) of C if parent_of(P, C) and age(C) < 16
    total others_income(P) of income(Q) if lives_with(P, Q) and P != Q unless student(Q)
    rule support(P) if income(P) + others_income(P) < 20000 + 4000 * children(P)

- A *figure* is a number with its own name and one definition. It can't be decided or answered, and
  it can't depend on itself. Its head has different variables, or none.
- A `count` is of a variable, and a `total` is of a number question or another figure. Exactly one
  variable there isn't in the head: the person counted.
- Conditions are optional, and as in a rule. Exceptions and `!=` may use the person counted.
- `+` and `-` join constants, number questions and figures. The last two may follow a constant and `*`.

A person is **in** if the conditions hold for some choice of the remaining variables, **out** if they
fail for every choice, and otherwise **undecided**. Nobody counts twice. So a number has a range, such
as `2`, `1 to 3` or `18000 or more`, and a missing answer's is `0 or more`.

- A figure's low end adds the lowest amounts of those in. Its high end adds the highest amounts of
  those in or undecided. In a count, each amount is 1.
- `+` and `*` go end by end, and are exact however large. `0 *` anything is 0.
- A comparison is met if it holds for every pair of values from its sides' ranges, fails if it holds
  for none, and is otherwise open. Two parts that share an answer don't narrow a range.
- One with no figure, `+`, `-` or `*` stays open while an answer in it is missing.
- Nothing is asked for a person or a part that's sure to add 0.

To try it:

    tmp/main examples/means-test.rules examples/means-test.household

Ada's support is open, at `25000 against 24000 to 28000`. Press Right, Down and Right to step into the
comparison. Go down to `4000 * children(ada)` and press Right to see who's in, undecided or out, and
why. Then `=` 15 Enter gives Dev's age and approves it. There `s` saves the figure's explanation, and
after Left it saves the decision's. Every figure is on the page of rounds too, with its range.

## Deductions
A side of a comparison can also take one amount off another.

    rule relief(P) if earnings(P) - 2000 - childcare(P) + pension(P) < 12000

`-` may stand wherever `+` may. A side is worked out from left to right, with `*` first, and is exact
however large. A deduction takes off at most what's there so far, and the rest of it is lost.

So **the order matters**: write a deduction after what it may come off, and before what it mustn't.
With earnings of 1000, childcare of 3000 and a pension of 12000:

| The side | Comes to |
|-|-|
| `earnings(P) - 2000 - childcare(P) + pension(P)` | 12000, as the deductions only take the earnings |
| `pension(P) + earnings(P) - 2000 - childcare(P)` | 8000, as they come off the pension too |

- There are no negative numbers. A side can't begin or end with `-`, or have two signs in a row.
- In a side that has only constants, a deduction that's larger than what's there before it is a mistake,
  as in `age(P) = 16-18`. A band needs two comparisons: `age(P) >= 16 and age(P) <= 18`.
- A deduction's highest value comes off the low end of what's there, and its lowest off the high end.
  So 13000 less a missing answer is `0 to 13000`.
- Nothing is asked for a deduction if what's there before it is sure to be 0.

To try it:

    tmp/main examples/relief.rules examples/relief.household

Ann's relief is approved, at `11999 against 12000`. Press Right twice to step into the comparison, and
go down to `- childcare(ann)`. Then `=` 2999 Enter refuses it, and `?` leaves it open.

## Altering answers and reloading
The highlight stays on a question while you alter it or undo, and Left brings you back to it. If a list
has an entry several times, you stay on your own copy: under the same rule and choice of people, or in
the same group. If that copy has gone, you go to the first that's left. If the list no longer has the
question at all, it's shown under "Just answered". That only shows where you are, and isn't saved.

After you've edited either file, `r` reloads them both and keeps your altered answers, though it may move
the highlight. It drops an altered answer that no longer fits the files. The notice says how many, and
the answers page ends with "Dropped at a reload", which has each one with the answer that you gave. That
group stays until a later reload drops others. It can't be altered, affects no decision and isn't saved.

## The limit
Each `ask` counts as the number of people to the power of its places. Each rule counts as the number
of people to the power of its different variables, or of its head's places if there are more of those.
A figure counts as a rule does, including the person counted. `mutual` and `!=` take nothing off. If
these add up to more than **2,000,000**, that's a mistake in the rules file, and the message names the
line that counts most.

So with ten people a rule may have six variables, and a wider one has to be split in two. Files near
the limit can still take several seconds to load, and several gigabytes of memory. With a million missing
answers, altering a few on the answers page and then reloading takes 3.5 GB or so, and long rules can
take more. With hundreds of thousands of decisions, `S` can take minutes.

## What's proved
`stet prove` checks that each of these holds for every input.

**Rejecting rules.** These start from the rules as they've been read from the text.
- Rules are never accepted if a conclusion leads back to its own denial, by a chain of any length.
- Nor are they if some conclusions only support each other, with no rule that starts outside them.
- Nor are they if a figure leads back to itself, by a chain of any length.

**The limit.** Once both files have been read without a mistake, they're refused if they count for
more than 2,000,000, and only then. That happens before any people are chosen for an ask, a rule
or a figure.

**Deciding.** These start from the rules once they've been applied to the people.
- However the missing answers are filled in, no approval or refusal changes, and each figure and each
  side of a comparison stays within its range.
- A condition on a missing answer is open, unless it has a figure, `+`, `-` or `*`. One that has is met
  just if it holds for every pair of values in its sides' ranges, and fails just if it holds for none.
- Sums, multiples, deductions and figures have the ranges that are given above, with no overflow.
- A deduction never takes an amount below 0, and never comes off a part that's after it.
- A conclusion that holds has a rule whose conditions were all met by answers or in earlier rounds, so
  nothing supports itself.
- A conclusion is no only if each of its rules has a failed condition, for every choice of people. It's
  open only if no rule holds and one hasn't failed. That doesn't mean that some answers could meet it:
  `age(P) < 18 and age(P) > 65` is open while the age is missing.
- A conclusion is settled in a later round than each of its exceptions, and each figure and comparison
  follows from the final results. Both rely on an order of work that's checked at every load.
- The rounds come to an end.
- Giving all the answers that are named as holding up a decision settles it, whatever they are. Giving
  only others leaves it open. In the same way, those named for a figure make it one number, and others
  leave its range as it was. That doesn't mean that every named answer is needed, and one may make no
  difference.

**Altering and saving.**
- Altering an answer changes only that answer. If the new answer is different, an undo straight
  afterward puts the old one back.
- The conclusions and ranges, the answers that hold them up and the screen's two lists, apart from
  "Just answered", are always what would be worked out afresh from the current answers.
- The highlight stays on a question when you alter an answer or undo, though a reload may move it.
  Returning from a question highlights it.
- Left, altering and undoing keep you on your copy of an entry, if the list still has one with the same
  group, choice of people, condition and position.
- A list never has a question both as "Just answered" and among its other entries.
- If you've stepped into conclusions or figures, the last of them is the one that's picked for saving.
- The program's only ways to write are making a folder and saving under a name that's free.

## What's only tested
Everything else is only tested:
- **Reading the files:** reading the rules, the household and a side's parts and signs, the message and
  line of each mistake, and accepting rules that have no forbidden circle.
- **The limit:** finding a rule's variables, the message and its line, and what a refused reload keeps.
- **Deciding:** applying the rules to the people, the number of a figure's round, and that nothing is
  asked for a rule that has failed, for what's sure to add 0 or for a deduction from 0.
- **Explaining:** what the lists and the saved explanations say, and writing a range as text.
- **The screen:** what each key does, drawing the highlight in view, giving each entry its group, choice
  of people, condition and position, and following a condition into a rule's failure or back out of it.
- **Reloading:** what's kept and what's dropped.
- **The whole program:** that loading finishes, and that nothing crashes.

`stet test --scripts` runs the tests. Besides examples, they draw random rulebooks, with and without
figures and deductions, and households of one to four people (src/samples.tests).
- A slow model that shares no code with the program says what those should decide (src/model.tests).
- Their saved explanations are read back and checked against it line by line (src/audit.tests), and the
  screen's details have to say the same (src/entries.tests).
- Rules that are drawn with circles go from their text to their rejection (src/rulebook.tests).
- Drawn statements are cut short anywhere, and have to be blamed at their own line (src/files.tests).
- Drawn keys have to leave a highlighted question on the screen (src/view_highlight.tests), and drawn
  moves have to keep to their copy of an entry (src/app.tests).
- Altered answers are carried between drawn versions of the files, and then undone
  (src/inquiry_reload.tests).
- Drawn wordings and dropped answers are read back from the screen (src/view_text.tests and
  src/view_reload.tests).
- test/run.py types into the built program, with files up to the limit, and times the refusal of larger
  ones.
