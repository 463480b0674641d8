import random
import ./helpers { atom_of, case_from, case_of, every_fact, figure_named, means_test, outcome_of }
import ./model { Model }
import ./ranges
import ./samples { Sample }

fn missing(rules: Str, answers: Str) -> Text {
  case =
    case_of("ask x ask y ask z ask m number ask n number decide a {rules}", "people p {answers}")
  holding_up(case, 0)
}

fn holding_up(case: Case, decision: Size) -> Text {
  listed(case, HoldUps.new(case, outcome_of(case)).missing_for([:fact(case.decisions[decision])]))
}

fn listed(case: Case, questions: [Size]) -> Text {
  questions.map(question => case.questions.items[question].text()).join(" ")
}

test "an exception's missing answer holds a decision up" {
  expect missing("rule a if x unless b rule b if y and z", "x = yes") == "y z"
}

test "nobody is asked about a rule that has already failed, or a fact that's settled" {
  expect missing("rule a if x and y rule a if z", "x = no") == "z"
  expect missing("rule a if b and z rule b if x rule b if y", "x = yes") == "z"
  expect missing("rule a if x rule a if y", "x = yes") == ""
}

test "a comparison waits only for the side that's missing" {
  expect missing("rule a if m < n", "m = 1") == "n"
  expect missing("rule a if m < n", "") == "m n"
}

test "nothing is asked for a part that's sure to be 0, or for a sum that's already settled" {
  expect missing("rule a if m + n < 5", "") == "m n"
  expect missing("rule a if 0 * m + n < 5", "") == "n"
  expect missing("rule a if m + n > 5 and x", "m = 6") == "x"
}

test "a deduction is asked for, unless it's sure to have nothing to come off" {
  (answers, expected) = each(
    ("pension(ann) = unknown", "pension(ann)"),
    ("childcare(ann) = unknown", "childcare(ann)"),
    ("earnings(ann) = unknown; childcare(ann) = unknown", "earnings(ann) childcare(ann)"),
    (
      "earnings(ann) = 2001; childcare(ann) = unknown; pension(ann) = unknown",
      "childcare(ann) pension(ann)",
    ),
    ("earnings(ann) = 2000; childcare(ann) = unknown; pension(ann) = unknown", "pension(ann)"),
  )
  expect holding_up(helpers.relief(answers), 0) == expected
}

test "a figure that comes off 0 holds nothing up, but an answer that's also added does" {
  expect missing("rule a if m > 1 - 2 - c count c of P if x", "") == "m"
  expect missing("rule a if 0 - n + n < 5", "") == "n"
}

test "the means test waits for nobody who's sure to add 0" {
  (answers, expected) = each(
    ("", "age(dev)"),
    ("income(ben) = 8999", ""),
    ("income(ben) = unknown", "age(dev) income(ben)"),
    ("income(ben) = unknown; income(ada) = 28000", ""),
    ("student(ben) = unknown", "age(dev) student(ben)"),
    ("student(ben) = unknown; age(dev) = 15; income(ben) = unknown", "income(ben) student(ben)"),
  )
  expect holding_up(means_test(answers), 0) == expected
}

test "a total waits for what the figures in it do" {
  rules = """
    count parents of Q if parent_of(Q, C) count size of Q total all_children of children(Q)
    decide g rule g if parents = 1 and size = 5 unless all_children = 2
    """
  expect holding_up(means_test("", rules), 5) == "age(dev)"
}

test "a figure doesn't wait for another way to count someone who's already in" {
  case = means_test(
    "parent_of(ada, eve) = unknown; parent_of(ben, eve) = unknown",
    "count parents of Q if parent_of(Q, C)",
  )
  questions =
    HoldUps.new(case, outcome_of(case)).missing_for([:figure(figure_named(case, "parents"))])
  expect listed(case, questions) == "parent_of(ben, eve)"
}

test "the answers that are named settle a decision, and the others don't" (seed: u64) {
  sample = Sample.of_each_kind(seed)
  case = case_from(sample)
  outcome = outcome_of(case)
  hold_ups = HoldUps.new(case, outcome)
  var rng = random.new(seed)
  facts = every_fact(case)
  for fact in facts {
    named = hold_ups.missing_for([:fact(fact)])
    expect named.is_empty() == (outcome.truth(fact) is not :open)
    var with_named = copy outcome.answers, with_others = copy outcome.answers
    for question, term in case.questions.items {
      expect hold_ups.held_by(question, facts).has(fact) == named.has(question)
      if outcome.answers[question] is not none {
        expect not named.has(question)
        continue
      }

      answer = samples.draw_answer(edit rng, term.name)
      if named.has(question) {
        with_named[question] = answer
      } else {
        with_others[question] = answer
      }
    }

    expect Outcome.new(case, with_named).truth(fact) is not :open
    expect Outcome.new(case, with_others).truth(fact) == outcome.truth(fact)
  }
}

test "a figure ends within its range, and just the answers that are named make it one number" (
  seed: u64,
) {
  sample = Sample.with_figures(seed)
  (case, model) = (case_from(sample), Model.new(sample))
  outcome = outcome_of(case)
  hold_ups = HoldUps.new(case, outcome)
  var rng = random.new(seed)
  for figure, term in case.figures.items {
    (shown, named) = (outcome.ranges[figure], hold_ups.missing_for([:figure(figure)]))
    expect named.map(question => atom_of(case.questions.items[question]))
      == model.missing_for(atom_of(term))
    expect named.is_empty() == shown.is_exact()

    var with_named = copy outcome.answers, with_others = copy outcome.answers
    for question, asked in case.questions.items {
      if outcome.answers[question] is not none { continue }
      edit answers = if named.has(question) { with_named } else { with_others }
      answers[question] = samples.draw_answer(edit rng, asked.name)
    }

    value = Outcome.new(case, with_named).ranges[figure]
    expect value.is_exact() and ranges.compare(value, :equal, shown) is not :no
    expect Outcome.new(case, with_others).ranges[figure] == shown
  }
}
