import ./audit
import ./grounding { Case }
import ./helpers { atom_of, case_from, case_of, every_topic, means_household, means_rules, relief }
import ./household { Answer }
import ./model { Model }
import ./samples { Sample }

const rules = """
  ask age(P) number
  ask away(P) "Is \{P} abroad?"
  decide pension(P)
  rule pension(P) if age(P) >= 66 unless absent(P)
  rule absent(P) if away(P)
  """

test "a report explains an approval, a refusal and an open question" {
  var inquiry = Inquiry.new(case_of(rules, "people a, b, c\nevery other age = 70\naway(a) = no"))
  inquiry.alter(1, :number(65))
  expect write_facts(inquiry, inquiry.case.decisions) == """
    People (household line 1): a, b, c
    What if: age(b) = 65 (altered from 70)

    CONCLUSIONS

    pension(a): approved, see [1]
    pension(b): refused, see [2]
    pension(c): open, see [3]
        held up by away(c): Is c abroad?

    REASONS

    [1] pension(a): approved (stage 2, round 3)
        Rule at line 4 holds:
          pension(P) if age(P) >= 66 and not absent(P)
          met   age(a) >= 66: age(a) = 70 (household line 2, for every other)
          met   not absent(a): see [4]

    [2] pension(b): refused (stage 2, round 5)
        Rule at line 4 fails:
          pension(P) if age(P) >= 66 and not absent(P)
          fails age(b) >= 66: age(b) = 65 (altered from 70)

    [3] pension(c): open (stage 2, round 4)
        Rule at line 4 may hold:
          pension(P) if age(P) >= 66 and not absent(P)
          met   age(c) >= 66: age(c) = 70 (household line 2, for every other)
          open  not absent(c): see [5]

    [4] absent(a): no (stage 1, round 2)
        Rule at line 5 fails:
          absent(P) if away(P)
          fails away(a): no (household line 3)

    [5] absent(c): open (stage 1, round 1)
        Rule at line 5 may hold:
          absent(P) if away(P)
          open  away(c): unknown (not supplied)

    """
}

test "every step that a report refers to is in it, once" (seed: u64, choice: u8) {
  sample = Sample.of_each_kind(seed)
  inquiry = Inquiry.new(case_from(sample))
  text = write_facts(inquiry, [inquiry.case.decisions[choice % inquiry.case.decisions.size]])
  for line in text.lines() {
    if line.cut_text("see ") is (_, some(step)) { expect text.count("\n{step} ") == 1 }
  }
}

test "a report lists every altered answer, every missing one and every rule" {
  alternatives = """
    ask v ask w ask x ask y ask z ask m number ask n number decide a decide b
    rule a if x
    rule a if y
    rule b if m < n
    rule b unless z
    """
  var inquiry = Inquiry.new(case_of(alternatives, "people p w = yes x = yes"))
  for (question, answer) in [(3, some(Answer.no)), (0, :yes), (2, :no), (1, none), (0, none)] {
    inquiry.alter(question, answer)
  }

  expect write_facts(inquiry, inquiry.case.decisions) == """
    People (household line 1): p
    What if: y = no (altered from unknown)
    What if: x = no (altered from yes)
    What if: w = unknown (altered from yes)

    CONCLUSIONS

    a: refused, see [1]
    b: open, see [2]
        held up by z: z?
        held up by m: m?
        held up by n: n?

    REASONS

    [1] a: refused (stage 1, round 2)
        Rule at line 2 fails:
          a if x
          fails x: no (altered from yes)
        Rule at line 3 fails:
          a if y
          fails y: no (altered from unknown)

    [2] b: open (stage 1, round 1)
        Rule at line 4 may hold:
          b if m < n
          open  m < n: m = unknown (not supplied), n = unknown (not supplied)
        Rule at line 5 may hold:
          b if not z
          open  not z: z = unknown (not supplied)

    """
}

test "a report gives both sides of a sum, and each answer in it once" {
  inquiry = Inquiry.new(
    case_of("ask m number ask n number decide a rule a unless m + n < 2 * m", "people p m = 4")
  )
  expect write_facts(inquiry, inquiry.case.decisions).ends_with("""
          open  not m + n < 2 * m: 4 or more against 8
                m = 4 (household line 1)
                n = unknown (not supplied)

    """)
}

test "a report of the means test has its sides, its amounts and who's in or out" {
  var inquiry = Inquiry.new(helpers.means_test(""))
  inquiry.alter(3, :number(16))
  expect write_facts(inquiry, [0]) == """
    People (household line 1): ada, ben, cleo, dev, eve
    What if: age(dev) = 16 (altered from unknown)

    CONCLUSIONS

    support(ada): refused, see [1]

    REASONS

    [1] support(ada): refused (stage 2, round 4)
        Rule at line 9 fails:
          support(P) if income(P) + others_income(P) < 20000 + 4000 * children(P)
          fails income(ada) + others_income(ada) < 20000 + 4000 * children(ada): 25000 against 24000
                income(ada) = 15000 (household line 3)
                others_income(ada) = 10000, see [2]
                children(ada) = 1, see [3]

    [2] others_income(ada): 10000 (stage 1, round 1)
        Figure at line 8 has 1 in, 2 undecided, 2 out:
          total others_income(P) of income(Q) if lives_with(P, Q) and P != Q and not student(Q)
        ben is in, and adds 10000:
          met   lives_with(ada, ben): yes (household line 11)
          met   not student(ben): student(ben) = no (household line 7)
          income(ben) = 10000 (household line 4)
        cleo is undecided, and would add 0:
          met   lives_with(ada, cleo): yes (household line 12)
          open  not student(cleo): student(cleo) = unknown (not supplied)
          income(cleo) = 0 (household line 5)
        dev is undecided, and would add 0:
          met   lives_with(ada, dev): yes (household line 13)
          open  not student(dev): student(dev) = unknown (not supplied)
          income(dev) = 0 (household line 6)
        ada is out:
          ruled out by P != Q
        eve is out:
          fails lives_with(ada, eve): no (household line 14, for every other)

    [3] children(ada): 1 (stage 1, round 1)
        Figure at line 7 has 1 in, 0 undecided, 4 out:
          count children(P) of C if parent_of(P, C) and age(C) < 16
        cleo is in, and adds 1:
          met   parent_of(ada, cleo): yes (household line 8)
          met   age(cleo) < 16: age(cleo) = 9 (household line 2)
        ada is out:
          fails parent_of(ada, ada): no (household line 10, for every other)
        ben is out:
          fails parent_of(ada, ben): no (household line 10, for every other)
        dev is out:
          fails age(dev) < 16: age(dev) = 16 (altered from unknown)
        eve is out:
          fails parent_of(ada, eve): no (household line 10, for every other)

    """
}

test "a report of a deduction has the rule's signs, its sides and where each answer came from" {
  var inquiry = Inquiry.new(relief(""))
  inquiry.alter(1, :number(2999))
  expect write_facts(inquiry, [0]).ends_with("""
    [1] relief(ann): refused (stage 1, round 1)
        Rule at line 5 fails:
          relief(P) if earnings(P) - 2000 - childcare(P) + pension(P) < 12000
          fails earnings(ann) - 2000 - childcare(ann) + pension(ann) < 12000: 12000 against 12000
                earnings(ann) = 15000 (household line 2)
                childcare(ann) = 2999 (altered from 3000)
                pension(ann) = 1999 (household line 4)

    """)
}

// Checks the report of the first decision.
fn expect_reported(case: Case, verdict: Str, sides: Str) {
  text = write_facts(Inquiry.new(case), [case.decisions[0]])
  expect text.contains(": {verdict}, see [1]\n") and text.contains(": {sides}\n")
}

test "deductions stop at 0, and don't come off the pension that's added after them" {
  (answers, verdict, left) = each(
    ("", "approved", "11999"),
    ("earnings(ann) = 1000; pension(ann) = 12000", "refused", "12000"),
    ("earnings(ann) = 5000; pension(ann) = 11999", "approved", "11999"),
    ("earnings(ann) = 5001; pension(ann) = 11999", "refused", "12000"),
    ("pension(ann) = unknown", "open", "10000 or more"),
    ("earnings(ann) = unknown", "open", "1999 or more"),
    ("childcare(ann) = unknown", "open", "1999 to 14999"),
    ("childcare(ann) = unknown; earnings(ann) = 12000", "approved", "1999 to 11999"),
    ("childcare(ann) = unknown; pension(ann) = 12000", "refused", "12000 to 25000"),
  )
  expect_reported(relief(answers), verdict, "{left} against 12000")
}

test "a deduction may come last or be on the right, and is exact however large" {
  most = Int.max_value()
  (condition, answers, verdict, sides) = each(
    (
      "pension(P)+earnings(P)-2000-childcare(P) < 12000",
      "earnings(ann) = 1000; pension(ann) = 12000",
      "approved",
      "8000 against 12000",
    ),
    ("pension(P) <= 5000 - childcare(P)", "", "approved", "1999 against 2000"),
    ("pension(P) <= 5000 - childcare(P)", "childcare(ann) = 6000", "refused", "1999 against 0"),
    (
      "not pension(P) > 5000 - childcare(P)",
      "childcare(ann) = unknown",
      "open",
      "1999 against 0 to 5000",
    ),
    ("pension(P) - pension(P) = 0", "pension(ann) = unknown", "open", "0 or more against 0"),
    (
      "earnings(P) + pension(P) - 1 < 12000",
      "earnings(ann) = {most}; pension(ann) = {most}",
      "refused",
      "18446744073709551613 against 12000",
    ),
  )
  expect_reported(relief(answers, condition), verdict, sides)
}

test "a constant may be deducted if there's enough before it, or its side has an answer" {
  (condition, sides) = each(
    ("age(P) < 20 - 2", "17 against 18"),
    ("age(P) > 18 - 18", "17 against 0"),
    ("age(P) - 18 = 0", "0 against 0"),
    ("age(P) = 16 - 18 + age(P)", "17 against 17"),
  )
  youth = "ask age(P) number\ndecide youth(P)\nrule youth(P) if {condition}"
  expect_reported(case_of(youth, "people ann age(ann) = 17"), "approved", sides)
}

test "a multiple of a figure can be deducted" {
  deducting = means_rules.replace("< 20000 + 4000 * children(P)", "- 4000 * children(P) < 20000")
  (age, verdict, left) = each(
    ("15", "approved", "17000"),
    ("16", "refused", "21000"),
    ("unknown", "open", "17000 to 21000"),
  )
  case = case_of(deducting, "{means_household}age(dev) = {age}")
  expect_reported(case, verdict, "{left} against 20000")
}

test "a report blames a circle only where nothing else failed" {
  inquiry = Inquiry.new(helpers.circle_case())
  lines = write_facts(inquiry, inquiry.case.decisions).lines().map(line => copy line.trim())
  expect lines.filter(line => line.starts_with("[") or line.starts_with("fails")) == [
    "[1] a: refused (stage 1, round 2)",
    "fails b: only a circle could support it, see [2]",
    "fails plain: see [3]",
    "[2] b: no (stage 1, round 2)",
    "fails a: only a circle could support it, see [1]",
    "fails x: no (household line 1)",
    "[3] plain: no (stage 1, round 1)",
    "fails x: no (household line 1)",
  ]
}

// Returns the report of every fact and figure.
fn audited_report(sample: Sample) -> Text {
  (inquiry, model) = (Inquiry.new(case_from(sample)), Model.new(sample))
  audit.check(write_facts(inquiry, inquiry.case.decisions), model.facts_of(sample.decisions), model)
  text = write(inquiry, every_topic(inquiry.case))
  audit.check(text, (inquiry.case.facts.items + inquiry.case.figures.items).map(atom_of), model)
  text
}

test "all that a report says is true, and it leaves nothing out" (seed: u64) {
  _ = audited_report(Sample.of_each_kind(seed))
}

test "drawn reports often have each of the rarer kinds of line" {
  reports = List.filled_by(100, seed => audited_report(Sample.new(u64(seed))))
  for phrase in ["a circle", "nobody here", "fails for every", "holds with", "every other"] {
    expect reports.count(text => text.contains(phrase)) >= 10
  }
}

test "drawn reports with figures often have each kind of line about them" {
  reports = List.filled_by(60, seed => audited_report(Sample.with_figures(u64(seed))))
  for phrase in [
    "is undecided", "ruled out", "one of the people", "  with ", "  for every", " of fig",
    "or more against", "0 * ", " + ", " - ", " - fig",
  ] {
    expect reports.count(text => text.contains(phrase)) >= 6
  }
}
