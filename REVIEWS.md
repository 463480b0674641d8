# Reviews

## 2027-01-08, at eab8328
I found no wrong decision, range or missing answer, and no panic. There are two smaller bugs.

### What I tried, all in the built program
- 2,000 drawn rulebooks with figures, deductions, multiples, denials, and missing or huge answers,
  against a model of my own. All 10,481 verdicts, their missing answers and 3,360 ranges agreed.
- 42 odd ways to write a side: stray signs, other dashes, line breaks, comments and `total` as a name.
- 600 runs of 250 random keys, on screens from 10 by 3 to 200 by 50. Each saved what a fresh load of
  its answers saves. In the 150 that I then undid, that led back to the household's own answers.
- Reloading files that were edited, emptied, cut short or relinked, saving twice, odd `--out` folders,
  a side of 200 deductions, 4,000 chained exceptions, and files at the limit.

### Bugs
**1. A reload drops altered answers without showing all of their names.** Load copies of
examples/portal.rules and okafor.household at 80 by 24. Press `2`, End and `y`, and then Up and `y`
four times. Rename `lives_with` to `resides_with` in both files, and press `r`.

All five should be named, as NOTES.md says that a reload "names those that it drops". The screen has:

    Reloaded. Answers that differ from the file: 0, of 5 before. Dropped:
    lives_with(dev, ida), lives_with(cleo, ida), lives_with(cleo, dev),            …

Ben's two answers are gone too, and only a wider terminal shows that. Putting the files back and
pressing `r` and `u` gives "There's nothing to undo", so that notice is her only record of them.

**2. `S` takes minutes when there are very many decisions.** The household is `people p0, p1, …` and
`every other lives_with = no`, and the rules are:

    ask lives_with(A, B) mutual
    decide joint(A, B)
    rule joint(A, B) if lives_with(A, B) and A != B

It should take seconds: README.md says that files near the limit take "several seconds", and each of
these decisions has one short reason. But twice the decisions take about four times as long.

| People | Loading | `S` | Saved |
|-|-|-|-|
| 200 | 0.1 s | 0.9 s | 10 MB |
| 400 | 0.5 s | 11 s | 41 MB |
| 700 | 1.7 s | 84 s | 126 MB |
| 1,000, which is just at the limit | 2.4 s | 352 s | 258 MB |

Meanwhile the screen says nothing, and Ctrl-C waits. examples/relief.rules grows in the same way, to
22 s for 100,000 people. A household of an ordinary size won't meet this.

### For the owner to decide
- **Should `r` keep the highlight on its question?** With the two files of bug 1, press `2`, Down,
  Right, Right and Down, to reach `parent_of(ada, cleo)`. Then `r` and `n`, with no file edited, sets
  `student(cleo) = no`. The allowance is refused as she expects, but for another reason. The notice
  names what was set, and rule 8 in NOTES.md covers only altering and undoing.
- **Should a side that only deducts constants be a mistake?** `age(P) = 16-18`, meant as a band of
  ages, loads without a warning. It refuses a 17-year-old, at `17 against 0`.
- **Should `u` count an answer that was set to what it already was?** In the relief example, set the
  earnings to 1 and then the childcare to 3000. It says "Set childcare(ann) = 3000", but `u` then takes
  back the earnings, and says so.
- **Should an altered answer outlast a file that agrees with it?** There, alter the childcare to 2999,
  put 2999 in the file and reload. Put 3000 back and reload: it's now 3000, with nothing named as
  dropped and nothing to undo. NOTES.md says that a reload keeps each altered answer.
- **Should a side that ends with `+` be reported at its own line, as with `-`?** With ` +` after the
  rule in relief.rules, the mistake is at line 6 of 5. If `count n of Q` follows at line 8, that sound
  line gets the blame.

## 2027-01-08, a second review, at 87a0d92
I found no wrong decision or reason, no lost data and no panic. There are two more small bugs, and
either can lead her to alter the wrong answer. The notice then names what was set, and `u` undoes it.

### What I tried, all in the built program
- 2,000 drawn rulebooks with recursion, denials, mutual questions, repeated variables and up to three
  places, but no numbers. A model of my own agreed on which 799 to reject, and on all 37,409 steps that
  the rest saved: their verdicts, cited conditions, line numbers, order of rounds and marked circles.
- The screen in a terminal: long names, Thai names, long and unnamed wordings, control codes in comments,
  odd numbers and pastes, and resizing or signals while a number is being typed.
- Saving when the folder has gone, the write fails or the name is too long. Reloading from a pipe, into
  a self-denial, and as a question starts or stops being mutual. About 20 odd wordings and households.
- Large files with no answers, and a chain through 990 people. No load or key took over 5 s.

### Bugs
**3. Left returns to another choice of people than the one she left.** Load examples/portal.rules with
a household of just `people ada, ben, cleo`, at 80 by 24. Press Right and End, to reach `resident(ada)`
under "with C = cleo". Press Right and then Left.

She should be back under Cleo, as README.md says that Left "returns the way you came". She's on
`resident(ada)` under "with C = ben", on the same row of the screen, in a block that looks nearly the
same. Up and `n` now sets `lives_with(ada, ben) = no`. Without the Right and Left, those keys set
`lives_with(ada, cleo) = no`.

**4. A mutual question's wording can name the wrong person, depending on the alphabet.** The household
is `people tom, ida, sam`, and the rules are:

    ask lives_with(A, B) mutual "Does {B} live with you?"
    decide discount(P)
    rule shares(P) if lives_with(P, Q) and P != Q
    rule discount(P) unless shares(P)

Tom's discount waits on whether Ida and Sam live with him. SPEC.md asks to show which answers those
are, so they should be named, or else the wording refused. It loads, and the screen names neither:

    Held up by 2 missing answers
    ? Does tom live with you?
    ? Does tom live with you?

`s` saves `held up by lives_with(ida, tom): Does tom live with you?`. With `tom` renamed to `abe`, or
without `mutual`, it asks "Does ida live with you?" and "Does sam live with you?".

### For the owner to decide
- **Should the screen say whose answer it is when the wording doesn't?** With `ask age(P) number "What
  is this person's age?"`, two people's missing ages are identical rows under "Held up by". The box for
  `=` names nobody either. She finds out by stepping in, or from the notice once she has set it.
- **Should `?` and `u` keep her place on the answers page?** In the portal example, press `2` and Down
  six times, to reach Dev's age. `?` moves her to its copy under "Holding up decisions". So Down and
  `=` 60 Enter sets `years_here(ida)`, not Ida's age. An undo back to unknown jumps too. Rule 8 in
  NOTES.md is kept, as it's the same question.
- **Should one alteration always take one undo?** With the files of bug 4, press Right and `y`. Remove
  `mutual`, and press `r` and `u`. Only one order is taken back, so Tom is open while Ida is still
  refused, on a mix of answers that she never gave. A second `u` takes back the other.
