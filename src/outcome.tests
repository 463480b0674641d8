import ./helpers { atom_of, case_from, case_of, outcome_of, truth_of }
import ./model { Model }
import ./rulebook
import ./samples { Sample }
import ./terms

// The truth of each decision, in order.
fn decide(rules: Str, people_and_answers: Str) -> Text {
  case = case_of(rules, people_and_answers)
  outcome = outcome_of(case)
  case.decisions.map(fact => outcome.truth(fact).name).join(" ")
}

test "each comparison, at its boundary and with no answer" {
  (symbol, expected, denied) = each(
    ("<", "yes no no open", "no yes yes open"),
    ("<=", "yes yes no open", "no no yes open"),
    (">", "no no yes open", "yes yes no open"),
    (">=", "no yes yes open", "yes no no open"),
    ("=", "no yes no open", "yes no yes open"),
    ("!=", "yes no yes open", "no yes no open"),
  )
  start = "ask age(P) number ask limit number decide ok(P) rule ok(P)"
  check = "age(P) {symbol} {each("18", "limit")}"
  home = "people a, b, c, d age(a) = 17 age(b) = 18 age(c) = 19 limit = 18"
  expect decide("{start} if {check}", home) == expected
  expect decide("{start} unless {check}", home) == denied
}

test "a missing answer is 0 or more in a sum or a multiple, but leaves a plain comparison open" {
  (condition, expected) = each(
    ("total(P) >= count", "open"),
    ("0 <= total(P)", "open"),
    ("total(P) + 1 >= count", "yes"),
    ("1 * total(P) >= count", "yes"),
    ("not total(P) >= count + 0", "no"),
    ("total(P) + 1 > 1", "open"),
    ("0 * total(P) = count", "yes"),
    ("total(P) + 1 > total(P)", "open"),
  )
  rules = "ask count number ask total(P) number decide of(P) rule of(P) if {condition}"
  expect decide(rules, "people ann count = 0") == expected
}

test "living alone needs a no about everybody else" {
  rules = """
    ask near(A, B) mutual
    decide alone(P)
    rule shares(P) if near(P, Q) and P != Q
    rule alone(P) unless shares(P)
    """
  expect decide(rules, "people a") == "yes"
  expect decide(rules, "people a, b, c near(b, a) = no") == "open open open"
  expect decide(rules, "people a, b, c near(b, a) = no near(a, c) = no") == "yes open open"
  expect decide(rules, "people a, b, c near(c, b) = yes") == "open no no"
}

test "two people can't qualify through each other" {
  rules = """
    ask citizen(P) ask partners(A, B) mutual
    decide settled(P)
    rule settled(P) if citizen(P)
    rule settled(P) if partners(P, Q) and settled(Q)
    """
  home = "people a, b partners(a, b) = yes citizen(a) = no citizen(b) ="
  expect decide(rules, "{home} no") == "no no"
  expect decide(rules, "{home} unknown") == "open open"
  expect decide(rules, "{home} yes") == "yes yes"
}

test "a head that repeats a variable is only about one person" {
  expect decide("ask x decide same(A, B) rule same(A, A) if x", "people a, b x = yes")
    == "yes no no yes"
}

test "a count of choices that doesn't fit in a number is refused" {
  variables = List.filled_by(64, at => "V{at}").join(", ")
  expect case_of(
    "decide a rule a if x ask x\nask wide({variables})",
    "people a, b",
  ) fails terms.Mistake { line: 2, .. }
}

fn expect_as_modeled(sample: Sample) {
  (case, model) = (case_from(sample), Model.new(sample))
  outcome = outcome_of(case)
  for question, term in case.questions.items {
    expect outcome.answers[question] == model.answer(atom_of(term))
  }

  facts = case.facts.items.map(term => atom_of(term))
  expect Set.of(facts) == Set.of(model.facts_of(sample.conclusions))
  expect case.decisions.map(fact => facts[fact]) == model.facts_of(sample.decisions)
  for fact, atom in facts { expect outcome.truth(fact) == truth_of(model.holds(atom)) }
}

test "random rules decide as the slow model does" (seed: u64) {
  expect_as_modeled(Sample.new(seed))
}

test "tangled rules that are accepted decide as the slow model does" (seed: u64) {
  sample = Sample.tangled(seed)

  // rulebook.tests checks that just the right ones are rejected.
  _ = rulebook.parse(sample.rules_text()) catch _ { return }
  expect_as_modeled(sample)
}
