// What she sees after a reload.
import random
import ./grounding { Case }
import ./helpers { case_of, means_test, portal, portal_household, portal_rules }
import ./screens { Screen, down, end, right, to_ida_pension, up }
import ./terms

test "a reload keeps her row, though the people have changed" {
  var screen = Screen(portal(), "{to_ida_pension}{right}")
  screen.reload(case_of(portal_rules, "people zed, ida age(ida) = 3"))
  expect screen.highlight() == "✗ ida refused"
}

test "after a reload, she alters the question that she was on" {
  var screen = Screen(portal(), "2]{down}")
  screen.reload(case_of(portal_rules, "people ben, ada every other age = 3"))
  screen.press("=9\r")
  expect screen.text().contains("Set age(ben) = 9.")
}

test "a reload keeps her at a figure on the page of rounds" {
  var screen = Screen(means_test(""), "3{down}")
  screen.reload(case_of(helpers.means_rules, "people x, y, ben"))
  expect screen.text().contains("children(ben): 0 to 3")
}

test "dropped answers end the answers page, where she can read them but not alter them" {
  var screen = Screen(portal(), "2{end}y{"{up}y".repeat(4)}")
  for name in ["resides_with", "lives_with"] {
    rules = portal_rules.replace("lives_with", name)
    screen.reload(case_of(rules, portal_household.replace("lives_with", name)))
    screen.press("{end}[")
    expect screen.text().contains("Dropped at a reload")
    for pair in ["ben, dev", "ben, ida", "cleo, dev", "cleo, ida", "dev, ida"] {
      screen.press("{right}n?=u")
      expect screen.highlight() == "lives_with({pair}) yes"
      screen.press(down)
    }

    expect screen.app.inquiry.altered_questions().is_empty() and screen.app.draft is none
  }

  screen.press("[{up}")
  expect screen.highlight() == "dev, ida no"
}

// Asks each of these names of two people, as a number.
fn asking(names: [Text]) -> Case {
  asks = names.map(name => "ask {name}(A, B) number").join(" ")
  case_of("{asks} ask x decide g rule g if x", "people ann, bo, cornelius every other x = no")
}

test "she can read every answer that was last dropped, however many and however long" (seed: u64) {
  var rng = random.new(seed)
  names = List.filled_by(4, at => "q{at}{"_long".repeat(rng.below(12))}")
  var screen = Screen(asking(names), "2"), given = Map<terms.Term, Int>(), expected = List<Text>()
  for _ in 0..3 {
    for question, term in copy screen.app.inquiry.case.questions.items {
      if term.name == "x" or rng.below(3) == 0 { continue }
      given[term] = if rng.below(4) == 0 { Int.max_value() } else { rng.below(100) }
      screen.app.alter(question, :number(given[term]))
    }

    kept = names.filter(_ => rng.below(3) > 0)
    lost = given.filter((term, _) => not kept.has(term.name))
    if not lost.is_empty() {
      expected = lost.map((term, number) => "{term}{number}".replace(" ", "")).sorted()
    }

    given.retain((term, _) => kept.has(term.name))
    screen.reload(asking(kept))
    screen.press("{end}{up.repeat(expected.size)}")
    for answer in expected {
      screen.press(down)
      expect screen.highlight().replace(" ", "") == answer
    }

    expect screen.app.rows.entries.count(entry => entry.heading == "Dropped at a reload")
      == min(expected.size, 1)
  }
}
