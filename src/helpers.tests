import ./engine { Truth }
import ./grounding { Case }
import ./household
import ./outcome { Outcome }
import ./rulebook
import ./samples { Atom, Sample }
import ./subjects { Topic }
import ./terms { Mistake, Term }

pub fn case_of(rules: Str, people_and_answers: Str) -> Case {
  book = rulebook.parse(rules)
  Case.new(book, household.parse(people_and_answers, book))
}

// The line and message that `load` fails with, or else "accepted".
pub fn mistake_in(load: fn() fails Mistake) -> Text {
  load() catch e { return "{e.line}: {e.message}" }
  "accepted"
}

pub const portal_rules: Str = embed "../examples/portal.rules"
pub const portal_household: Str = embed "../examples/okafor.household"
pub const means_rules: Str = embed "../examples/means-test.rules"
pub const means_household: Str = embed "../examples/means-test.household"
pub const relief_rules: Str = embed "../examples/relief.rules"
pub const relief_household: Str = embed "../examples/relief.household"

pub fn portal() -> Case { case_of(portal_rules, portal_household) }

// Each of `answers` replaces any line for its question.
fn with_answers(home: Str, answers: Str) -> Text {
  changes = answers.split_text("; ").list()
  kept = home.lines()
    .filter(line => changes.all(change => change.cut('=').0 != line.cut('=').0))
    .join("\n")
  "{kept}\n{changes.join("\n")}"
}

// The example of a means test, with other answers and more rules.
pub fn means_test(answers: Str, rules: Str = "") -> Case {
  case_of("{means_rules}{rules}", with_answers(means_household, answers))
}

const relief_condition = "earnings(P) - 2000 - childcare(P) + pension(P) < 12000"

// The example of deductions, with other answers or another condition.
pub fn relief(answers: Str, condition: Str = relief_condition) -> Case {
  rules = relief_rules.replace(relief_condition, condition)
  case_of(rules, with_answers(relief_household, answers))
}

// A discount for living alone. `ending` finishes the line that asks who lives with whom.
pub fn discount_rules(ending: Str) -> Text {
  """
    ask lives_with(A, B) {ending}
    decide discount(P)
    rule shares(P) if lives_with(P, Q) and P != Q
    rule discount(P) unless shares(P)
    """
}

pub fn figure_named(case: Case, name: Str) -> Size {
  case.figures.items.find_where(term => term.text() == name) else panic("there's no figure {name}")
}

pub fn case_from(sample: Sample) -> Case { case_of(sample.rules_text(), sample.household_text()) }

pub fn outcome_of(case: Case) -> Outcome { Outcome.new(case, case.supplied_answers()) }

pub fn every_fact(case: Case) -> List<Size> {
  List.filled_by(case.facts.items.size, fact => Size(fact))
}

pub fn every_topic(case: Case) -> List<Topic> {
  every_fact(case).map(fact => Topic.fact(fact))
    + List.filled_by(case.definitions.size, figure => Topic.figure(figure))
}

pub fn atom_of(term: Term) -> Atom { Atom { name: term.name, about: term.arguments } }

// What the program should say, given what the model does.
pub table truth_of(holds: Bool?) -> Truth {
  some(true)  => :yes
  some(false) => :no
  none        => :open
}

// `a` and `b` could only support each other, while `plain` fails by an answer. So does the second
// rule for `b`, though it's on the circle.
pub fn circle_case() -> Case {
  rules = """
    ask x decide a
    rule a if b
    rule a if plain
    rule b if a
    rule b if a and x
    rule plain if x
    """
  case_of(rules, "people p x = no")
}
