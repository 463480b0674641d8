import ./helpers { atom_of, case_from, case_of, figure_named, means_test, outcome_of, truth_of }
import ./model { Model }
import ./rulebook
import ./samples { Sample }
import ./terms

// The truth of each decision, in order.
fn decide(rules: Str, people_and_answers: Str) -> Text {
  case = case_of(rules, people_and_answers)
  outcome = outcome_of(case)
  case.decisions.map(fact => outcome.truth(fact).name).join(" ")
}

test "each comparison is right at its boundary, and open with no answer" {
  (symbol, expected, denied) = each(
    ("<", "yes no no open", "no yes yes open"),
    ("<=", "yes yes no open", "no no yes open"),
    (">", "no no yes open", "yes yes no open"),
    (">=", "no yes yes open", "yes no no open"),
    ("=", "no yes no open", "yes no yes open"),
    ("!=", "yes no yes open", "no yes no open"),
  )
  start = "ask age(P) number ask limit number decide ok(P) rule ok(P)"
  check = "age(P) {symbol} {each("18", "limit")}"
  home = "people a, b, c, d age(a) = 17 age(b) = 18 age(c) = 19 limit = 18"
  expect decide("{start} if {check}", home) == expected
  expect decide("{start} unless {check}", home) == denied
}

test "a missing answer is 0 or more in a sum or a multiple, but leaves a plain comparison open" {
  (condition, expected) = each(
    ("total(P) >= count", "open"),
    ("0 <= total(P)", "open"),
    ("total(P) + 1 >= count", "yes"),
    ("1 * total(P) >= count", "yes"),
    ("not total(P) >= count + 0", "no"),
    ("total(P) + 1 > 1", "open"),
    ("0 * total(P) = count", "yes"),
    ("total(P) + 1 > total(P)", "open"),
  )
  rules = "ask count number ask total(P) number decide of(P) rule of(P) if {condition}"
  expect decide(rules, "people ann count = 0") == expected
}

test "living alone needs a no about everybody else" {
  rules = """
    ask near(A, B) mutual
    decide alone(P)
    rule shares(P) if near(P, Q) and P != Q
    rule alone(P) unless shares(P)
    """
  expect decide(rules, "people a") == "yes"
  expect decide(rules, "people a, b, c near(b, a) = no") == "open open open"
  expect decide(rules, "people a, b, c near(b, a) = no near(a, c) = no") == "yes open open"
  expect decide(rules, "people a, b, c near(c, b) = yes") == "open no no"
}

test "two people can't qualify through each other" {
  rules = """
    ask citizen(P) ask partners(A, B) mutual
    decide settled(P)
    rule settled(P) if citizen(P)
    rule settled(P) if partners(P, Q) and settled(Q)
    """
  home = "people a, b partners(a, b) = yes citizen(a) = no citizen(b) ="
  expect decide(rules, "{home} no") == "no no"
  expect decide(rules, "{home} unknown") == "open open"
  expect decide(rules, "{home} yes") == "yes yes"
}

test "a head that repeats a variable is only about one person" {
  expect decide("ask x decide same(A, B) rule same(A, A) if x", "people a, b x = yes")
    == "yes no no yes"
}

test "a count of choices that doesn't fit in a number is refused" {
  variables = List.filled_by(64, at => "V{at}").join(", ")
  expect case_of(
    "decide a rule a if x ask x\nask wide({variables})",
    "people a, b",
  ) fails terms.Mistake { line: 2, .. }
}

fn ranges_of(case: Case, figures: [Str]) -> List<Text> {
  outcome = outcome_of(case)
  figures.map(name => outcome.ranges[figure_named(case, name)].text())
}

test "the means test is decided as soon as its ranges allow" {
  most = Int.max_value()
  (answers, children, income, verdict) = each(
    ("", "1 to 2", "10000", "open"),
    ("age(dev) = 15", "2", "10000", "yes"),
    ("age(dev) = 16", "1", "10000", "no"),
    ("income(ben) = 8999", "1 to 2", "8999", "yes"),
    ("income(ben) = 9000", "1 to 2", "9000", "open"),
    ("income(ben) = 12999", "1 to 2", "12999", "open"),
    ("income(ben) = 13000", "1 to 2", "13000", "no"),
    ("income(ben) = unknown", "1 to 2", "0 or more", "open"),
    ("income(ben) = unknown; income(ada) = 28000", "1 to 2", "0 or more", "no"),
    ("student(ben) = unknown", "1 to 2", "0 to 10000", "open"),
    ("student(ben) = unknown; age(dev) = 15", "2", "0 to 10000", "yes"),
    ("student(ben) = unknown; age(dev) = 15; income(ben) = unknown", "2", "0 or more", "open"),
    ("student(ben) = yes; age(dev) = 15; income(ben) = unknown", "2", "0", "yes"),
    ("student(cleo) = no; income(cleo) = 10000", "1 to 2", "20000", "no"),
    (
      "student(cleo) = no; income(cleo) = {most}; income(ben) = {most}",
      "1 to 2",
      "18446744073709551614",
      "no",
    ),
  )
  case = means_test(answers)
  expect ranges_of(case, ["children(ada)", "others_income(ada)"]) == [children, income]
  expect outcome_of(case).truth(case.decisions[0]).name == verdict
}

test "nobody counts twice, and a total may be of another figure" {
  (number, verdict) = each((3, Truth.yes), (2, Truth.open))
  case = means_test(
    "",
    """
      count parents of Q if parent_of(Q, C)
      count size of Q
      total all_children of children(Q)
      decide g
      rule g if parents = 1 and size = 5 unless all_children = {number}
      """,
  )
  expect ranges_of(case, ["parents", "size", "all_children"]) == ["1", "5", "1 to 2"]
  expect outcome_of(case).truth(case.decisions[5]) == verdict
}

test "a figure can't be answered" {
  expect means_test("children(ada) = 2") fails terms.Mistake { line: 15, .. }
}

test "an answer can't be negative, though the rules have deductions" {
  expect helpers.relief("pension(ann) = -5") fails terms.Mistake { line: 4, .. }
}

fn expect_as_modeled(sample: Sample) {
  (case, model) = (case_from(sample), Model.new(sample))
  outcome = outcome_of(case)
  for question, term in case.questions.items {
    expect outcome.answers[question] == model.answer(atom_of(term))
  }

  facts = case.facts.items.map(term => atom_of(term))
  expect Set.of(facts) == Set.of(model.facts_of(sample.conclusions))
  expect case.decisions.map(fact => facts[fact]) == model.facts_of(sample.decisions)
  for fact, atom in facts { expect outcome.truth(fact) == truth_of(model.holds(atom)) }

  figures = case.figures.items.map(atom_of)
  expect figures == model.facts_of(sample.figures)
  for at, figure in figures {
    expect outcome.ranges[at].text() == model.span(figure).text()
  }
}

test "random rules decide as the slow model does" (seed: u64) {
  expect_as_modeled(Sample.of_each_kind(seed))
}

test "tangled rules that are accepted decide as the slow model does" (seed: u64) {
  sample = each(Sample.tangled(seed), Sample.with_tangled_figure(seed))

  // rulebook.tests checks that just the right ones are rejected.
  _ = rulebook.parse(sample.rules_text()) catch _ { return }
  expect_as_modeled(sample)
}
