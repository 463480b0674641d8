// That long rules leave room for their reasons, and that each question says whose it is.
import random
import ./app { App }
import ./grounding { Case }
import ./helpers { case_of }
import ./report
import ./samples
import ./screens { Screen, down, end, large, right }

// One rule with `count` conditions, of which the first has this answer and the rest are met.
fn long_rule_case(count: Size, first_answer: Str) -> Case {
  terms = List.filled_by(count, at => "meets_requirement_{at}(P)")
  asks = terms.map(term => "ask {term}").join(" ")
  answers = List.filled_by(count, at => {
    "meets_requirement_{at}(p) = {if at == 0 { first_answer } else { "yes" }}"
  })

  case_of("{asks} decide a(P) rule a(P) if {terms.join(" and ")}", "people p {answers.join(" ")}")
}

test "the reason for a refusal is on the screen, though its rule is long" {
  expect Screen(long_rule_case(16, "no"), right).text().contains("✗ meets_requirement_0(p)")
}

test "she can see each condition that she moves to, with its answer, however long the rule" (
  seed: u64,
) {
  var rng = random.new(seed)
  case = long_rule_case(1 + rng.below(40), each("yes", "no", "unknown"))
  var screen = Screen(case, size: (60 + rng.below(100), 16 + rng.below(30)))
  for key in [right, down, down, end] {
    screen.press(key)
    selected = screen.app.details.entries[screen.app.details.selected]
    expect screen.highlight().contains(selected.text)
    expect screen.text().contains(selected.note)
  }
}

test "a sum's sides are on the screen, however long it is" (seed: u64) {
  var rng = random.new(seed)
  terms = List.filled_by(2 + rng.below(40), at => "income_from_source_{at}(P)")
  (asks, sum) = (terms.map(term => "ask {term} number").join(" "), terms.join(" + "))
  case = case_of(
    "{asks} decide a(P) rule a(P) if {sum} > 5 and {sum} > 6",
    "people p income_from_source_1(p) = 9",
  )
  var screen = Screen(case, size: (60 + rng.below(100), 16 + rng.below(30)))
  for (key, limit) in [(right, 5), (down, 6)] {
    screen.press(key)
    expect screen.highlight().contains("income_from_source_0(p)")
    expect screen.text().contains("9 or more against {limit}")
  }
}

test "a missing answer has its question added just if its wording leaves out a place" {
  (ending, expected) = each(
    (`mutual "Does {B} live with {A}?"`, "? Does tom live with NAME?"),
    (`"Does {B} live with you?"`, "? Does NAME live with you? (lives_with(tom, NAME))"),
  )
  (keys, name) = each((right, "ida"), ("{right}{down}", "sam"))
  case = case_of(helpers.discount_rules(ending), "people tom, ida, sam")
  expect Screen(case, keys).highlight() == expected.replace("NAME", name)
}

test "a wording that names nobody says whose age it is on the screen, and is saved as it was" {
  book = """
    ask age(P) number "What is this person's age?"
    ask lives_with(A, B) mutual
    decide g(P)
    rule g(P) if lives_with(P, Q) and P != Q and age(Q) >= 18
    """
  case = case_of(book, "people tom, ida, sam every other lives_with = yes")
  expect Screen(case, right).highlight() == "? What is this person's age? (age(ida))"
  expect Screen(case, "{right}{down}").highlight() == "? What is this person's age? (age(sam))"
  expect Screen(case, "{right}=").text().contains("│ What is this person's age? (age(ida))")
  expect Screen(case, "{right}=3\r").highlight() == "What is this person's age? (age(ida)) 3"
  expect report.write_facts(App.new(case).inquiry, [0])
    .contains("held up by age(ida): What is this person's age?\n")
}

test "whatever its wording, a question is refused or shown with all of its people" (seed: u64) {
  var rng = random.new(seed), people: List<Text> = ["tom", "ida", "sam"]
  rng.shuffle(edit people)
  variables: List<Text> = copy ["A", "AB", "B"].map(name => "{name}")[..rng.below(4)]
  named = (variables + variables).filter(_ => rng.below(2) == 0)
  is_mutual = variables.size == 2 and rng.below(2) == 0
  is_complete = variables.all(variable => named.has(variable))

  // It has the variables outside braces too, where they name nobody.
  wording = "Is A or B{named.map(variable => " \{{variable}}").join("")} so"
  term = samples.Atom { name: "q", about: variables }
  ask = "ask {term} number {if is_mutual { "mutual" } else { "" }} \"{wording}\""
  book = "decide g rule g if {term} > 0 rule g if other\n{ask} ask other"
  case = case_of(book, "people {people.join(", ")}") catch mistake {
    expect is_mutual and not is_complete and mistake.line == 2
    return
  }

  expect is_complete or not is_mutual
  question = rng.below(case.questions.items.size - 1)
  asked = case.questions.items[question]
  var expected = wording
  for at, variable in variables {
    expected = expected.replace("\{{variable}}", asked.arguments[at])
  }

  if not is_complete { expected += " ({asked})" }

  keys = "{right}{down.repeat(question)}"
  expect Screen(case, keys).highlight() == "? {expected}"
  expect Screen(case, "{keys}=", large).shows("│ {expected} │")
  expect Screen(case, "{keys}=0\r").highlight() == "{expected} 0"
}
