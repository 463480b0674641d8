// Where the highlight is after she alters an answer, undoes or comes back.
import random
import ./helpers { case_from, case_of, portal, portal_rules }
import ./samples { Sample }
import ./screens { Screen, down, end, left, right, to_ida_pension, up }

test "yes, no and unknown all go to the question that she's on" {
  education = "Is cleo in full-time education?"
  approved = Screen(portal(), "{right}y")
  expect approved.shows("child_allowance(ada): approved") and approved.shows("Just answered")
  expect Screen(portal(), "{right}y").highlight() == "{education} yes"

  refused = Screen(portal(), "{right}yn")
  expect refused.shows("Set student(cleo) = no.") and refused.shows("child_allowance(ada): refused")
  expect Screen(portal(), "{right}yn").highlight() == "{education} no"

  open = Screen(portal(), "{right}yn?")
  expect open.shows("Set student(cleo) = unknown.") and open.shows("child_allowance(ada): open")
  expect open.shows("Held up by 1 missing answer") and not open.shows("Just answered")
  expect Screen(portal(), "{right}yn?").highlight() == "? {education}"
}

test "she stays on a number while she tries several, and undoes one" {
  four = "{to_ida_pension}{right}=4\r"
  expect Screen(portal(), four).shows("pension(ida): refused")

  five = Screen(portal(), "{four}=5\r")
  expect five.shows("pension(ida): open") and five.shows("Held up by 1 missing answer")
  expect five.shows("? Does ida live in a care home?")

  undone = Screen(portal(), "{four}=5\ru")
  expect undone.shows("Back to years_here(ida) = 4.") and undone.shows("pension(ida): refused")

  six = Screen(portal(), "{four}=5\ru=6\r")
  expect six.shows("Set years_here(ida) = 6.") and six.shows("pension(ida): open")
}

test "Left brings her back to the question that she stepped into and answered" {
  back = "{right}{right}y{left}"
  expect Screen(portal(), back).highlight() == "Is cleo in full-time education? yes"
  expect Screen(portal(), "{back}n").shows("Set student(cleo) = no.")
  expect Screen(portal(), "{back}ny").shows("✓ parent_of(ada, cleo)")
}

test "the details have `Just answered` only while she's on it" {
  expect Screen(portal(), "{right}y{down}").highlight() == "✓ parent_of(ada, cleo)"
  expect Screen(portal(), "{right}y{right}{left}").highlight()
    == "Is cleo in full-time education? yes"

  keys = each("y{down}", "y{left}", "y?{left}u", "y{right}", "yu")
  expect not Screen(portal(), "{right}{keys}").shows("Just answered")
}

// She's on the answers page at b, which is only listed there because she altered it to yes.
fn at_unread_answer() -> Screen {
  var screen = Screen(case_of("ask a ask b decide g rule g if a and b", "people ann"), "2{down}y")
  screen.reload(case_of("ask a ask b decide g rule g if a", "people ann"))
  screen
}

test "she stays on an answer that leaves the answers page" {
  var screen = at_unread_answer()
  screen.press("?y")
  expect screen.text().contains("0 approved 0 refused 1 open")
  expect screen.app.inquiry.outcome.answers == [none, :yes]
}

test "the answers page has `Just answered` after an undo, a step or a visit to another page" {
  var screen = at_unread_answer()
  screen.press(each("?", "u", "{right}?{left}", "?{right}{left}", "?12", "1u2", "?[", "?{up}"))
  expect screen.text().count("Just answered") == 1 and screen.highlight() == "b unknown"
}

test "`Just answered` leaves the answers page when she moves on, or the answer is listed again" {
  (keys, expected) = each((down, "? a"), ("]", "? a"), ("n", "the household no"))
  var screen = at_unread_answer()
  screen.press("?{keys}")
  expect not screen.shows("Just answered") and screen.highlight() == expected
}

test "a reload keeps `Just answered`, but doesn't add it" {
  (keys, is_marked) = each(("?", true), ("?{down}", false))
  var screen = at_unread_answer()
  screen.press(keys)
  screen.reload(case_of("ask c ask a ask b decide g rule g if c", "people ann"))
  expect screen.text().contains("Just answered") == is_marked
  expect screen.highlight() == if is_marked { "b unknown" } else { "? c" }
}

test "a highlighted question stays highlighted and in view, whatever she alters or undoes" (
  seed: u64,
) {
  moves = ["1", "2", "3", "]", end, down, down, right, right, left]
  changes = ["y", "n", "?", "=0\r", "=2\r", "u"]
  sample = Sample.of_each_kind(seed)
  var rng = random.new(seed)
  var screen = Screen(case_from(sample), size: (80 + rng.below(20), 20 + rng.below(10)))
  for _ in 0..40 {
    // Under other rules, some answers are only listed for as long as they're altered.
    if rng.below(10) == 0 {
      other = Sample.new(u64(rng.below(1000)))
      screen.reload(case_from(Sample { ..other, people: sample.people, lines: [] }))
    }

    (before, is_change) = (screen.app.highlight().subject, rng.below(2) == 0)
    keys = if is_change { changes[..] } else { moves[..] }
    var key = keys[rng.below(keys.size)]
    is_number =
      screen.app.question() is some(question) and screen.app.inquiry.case.is_number(question)
    if key.starts_with("=") and not is_number { key = "u" }
    screen.press(key)
    if is_change and before is some(:question(question)) {
      expect screen.app.highlight().subject == before

      shown = screen.highlight()
      people = screen.app.inquiry.case.questions.items[question].arguments
      expect not shown.is_blank() and people.all(person => shown.contains(person))

      listing = if screen.app.trail.is_empty() { screen.app.rows } else { screen.app.details }
      if listing.entries.all(entry => entry.subject != before) {
        expect screen.text().contains("Just answered")
        expect shown.words().has(samples.written(screen.app.inquiry.outcome.answers[question]))
      }
    }
  }
}

test "Left returns to the choice of people that she left" {
  case = case_of(portal_rules, "people ada, ben, cleo")
  expect Screen(case, "{right}{end}{right}{left}{up}n")
    .text()
    .contains("Set lives_with(ada, cleo) = no.")
}

test "altering and undoing keep her in the same group, or under the same rule" {
  (keys, notice) = each(
    ("2{down.repeat(6)}?{down}=60\r", "Set age(ida) = 60."),
    ("2]]]]{down}{down}yu{down}y", "Set student(dev) = yes."),
    ("{right}{down}?{down}{down}n", "Set lives_with(ada, cleo) = no."),
  )
  expect Screen(portal(), keys).shows(notice)
}

test "she comes back to her row, after a step into it or a visit to another page" {
  expect Screen(portal(), "2{down}{right}yu{left}").highlight() == "? student(cleo)"
  expect Screen(portal(), "2]]]]{down}{down}12").highlight() == "cleo unknown"
}

test "once her copy has gone, she goes to the first that's left, and stays there" {
  expect Screen(portal(), "2{down}y").highlight() == "cleo yes"
  expect Screen(portal(), "2{down}yu").highlight() == "cleo unknown"
}

test "she stays under her rule when another of its conditions fails" {
  book = "ask age number decide g rule g if age >= 66\nrule g if age >= 16 and age <= 18"
  expect Screen(case_of(book, "people p age = 20"), "{right}{down}=10\r").highlight()
    == "✗ age >= 16"
}

test "she returns to her choice of people, after an answer has failed them all" {
  book = "ask near(A, B) ask here(P) decide g(P) rule g(P) if near(P, Q) and here(P)"
  keys = "{right}{end}n{each("u", "y", "?", "{right}y{left}")}{up}n"
  expect Screen(case_of(book, "people ada, ben, cleo"), keys)
    .text()
    .contains("Set near(ada, cleo) = no.")
}
