// Moving through the pages, stepping back and altering. The files view_*.tests have the rest.
import ./helpers { case_from, case_of, means_test, portal }
import ./samples { Sample }
import ./screens { Screen, backspace, down, end, escape, large, left, right, to_ida_pension, up }

test "each decision is approved, refused or open" {
  screen = Screen(portal())
  expect screen.shows("✓ dev approved") and screen.shows("✗ ben refused")
  expect Screen(portal(), to_ida_pension).highlight() == "? ida open"
}

test "the answers that hold up decisions are listed first" {
  expect Screen(portal()).shows("2 approved 10 refused 3 open")
  expect Screen(portal(), "2").highlight() == "? years_here(ida)"
  expect Screen(portal(), "2]").highlight() == "ada 41"
  expect Screen(portal(), "2]=70\r").highlight() == "ada 70"
    and Screen(portal(), "2]=70\r").shows("was 41")
  expect Screen(portal(), "2{down}y").shows("3 approved 10 refused 2 open")
}

test "she can go through the run a round at a time" {
  expect Screen(portal(), "3").highlight() == "✓ resident(ben)"
  expect Screen(portal(), "3]").highlight() == "✓ resident(ada)"
    and Screen(portal(), "3]").shows("stage 1, round 2")
  expect Screen(portal(), "3]][").highlight() == "✓ resident(ada)"
  expect Screen(portal(), "3{"]".repeat(30)}").shows("stage 3")
}

test "a page remembers its row, and the rules have line numbers" {
  expect Screen(portal(), "{to_ida_pension}{right}341").highlight() == "? ida open"
  expect Screen(portal(), "4").shows("12 decide child_allowance(P)")
}

test "an open decision shows what holds it up" {
  expect Screen(portal()).shows("Held up by 1 missing answer")
  expect Screen(portal(), right).highlight() == "? Is cleo in full-time education?"
  expect Screen(portal(), "{to_ida_pension}{right}{right}{down}").highlight()
    == "? lone_adult_discount(ida)"
}

test "she can step back from a decision to a supplied answer, and return the way she came" {
  to_residence = "{right}{down.repeat(4)}"
  to_ben = "{to_residence}{right}{down}{down}"
  expect Screen(portal(), to_residence).highlight() == "✓ resident(ada)"
  expect Screen(portal(), to_ben).highlight() == "✓ resident(ben)"
  expect Screen(portal(), "{to_ben}\r").highlight() == "✓ citizen(ben)"
  expect Screen(portal(), "{to_ben}\r").shows("yes (household line 12)")
  expect Screen(portal(), "{to_ben}\r{left}").highlight() == "✓ resident(ben)"
  expect Screen(portal(), "{to_ben}\r{left}{backspace}").highlight() == "✓ resident(ada)"
  expect Screen(portal(), "{to_ben}\r{left.repeat(5)}{down}").highlight() == "✗ ben refused"
}

test "the screen shows the way that she came, and a question can be answered at its end" {
  case = case_of("ask x decide a decide b rule a if b rule b unless x", "people p")
  expect Screen(case, size: large).shows("a if b")

  // The missing answer comes first among the details of `a`, so she moves past it to `b`.
  to_question = "{right}{down}{right}{right}"
  expect Screen(case, to_question, large).shows("from b ‹ a")
  expect Screen(case, "{to_question}{escape}", large).shows("b: open")
  expect Screen(case, "{to_question}y", large)
    .shows("Set x = yes. 2 decisions changed: a refused, b refused.")
  expect Screen(case, "{to_question}yu", large)
    .shows("Back to x = unknown. 2 decisions changed: a open, b open.")
}

test "the screen blames a circle only where nothing else failed" {
  (case, note) = (helpers.circle_case(), "only a circle could support it")
  text = screens.single_spaced(Screen(case, size: large).text().replace("│", " "))
  expect text.contains("✗ b {note}") and text.contains("✗ plain") and text.count(note) == 1
  expect not Screen(case, "{right}{down}{right}", large).shows(note)
}

test "answering a question settles its decision, and undo reopens it" {
  expect Screen(portal(), "{right}y")
    .shows("Set student(cleo) = yes. 1 decision changed: child_allowance(ada) approved.")
  expect Screen(portal(), "{right}y").shows("✓ ada approved")
    and Screen(portal(), "{right}y").shows("was open")
  expect Screen(portal(), "{right}n").shows("child_allowance(ada): refused")
  expect Screen(portal(), "{right}yu").shows("child_allowance(ada): open")
  expect Screen(portal(), "{right}yuu").shows("There's nothing to undo.")
}

test "taking an answer away opens a decision, and doesn't refuse it" {
  to_age = "{down.repeat(8)}{right}"
  expect Screen(portal(), to_age).highlight() == "✓ age(dev) >= 66"
  expect Screen(portal(), "{to_age}?").shows("pension(dev): open")
  expect Screen(portal(), "{to_age}?").highlight() == "? age(dev) >= 66"
  expect Screen(portal(), "{to_age}?{up}").highlight() == "? How old is dev?"
}

test "a number is typed in a dialog, where letters aren't commands" {
  to_years = "{to_ida_pension}{right}"

  // Five years would do, but nobody has said whether Ida is in a care home.
  expect Screen(portal(), "{to_years}=5\r").shows("Set years_here(ida) = 5. No decision changed.")
  expect Screen(portal(), "{to_years}=4\r").shows("2 decisions changed")
  expect Screen(portal(), "{to_years}=4\r").shows("pension(ida): refused")
  expect Screen(portal(), "{to_years}y").shows("pension(ida): open")
  expect not Screen(portal(), "{to_years}=5{escape}").shows("Alter an answer")

  screen = Screen(portal(), "{to_years}={each("", "q", "-1", "1.5", "9223372036854775808")}\r")
  expect screen.shows("Alter an answer") and screen.shows("Type a whole number")
  expect screen.shows("pension(ida): open")
}

test "either answer of a comparison can be altered from there" {
  case = case_of("ask m number ask n number decide a rule a if m < n", "people p\nm = 1\nn = 2")
  screen = Screen(case, size: large)
  expect screen.shows("m = 1 (household line 2)") and screen.shows("n = 2 (household line 3)")
  expect Screen(case, "{right}=5\r", large).shows("Set m = 5. 1 decision changed: a refused.")
  expect Screen(case, "{right}{down}=0\r", large).shows("Set n = 0. 1 decision changed: a refused.")

  // She stays on the second answer.
  expect Screen(case, "{right}{down}=0\r?", large)
    .shows("Set n = unknown. 1 decision changed: a open.")
}

test "a sum shows its sides, and she can step into it to alter any answer there" {
  case =
    case_of("ask m number ask n number decide a rule a if m < 1 + 2 * n", "people p\nm = 1\nn = 2")
  expect Screen(case, size: large).shows("1 against 5")

  inside = Screen(case, "{right}{right}", large)
  for phrase in [
    "✓ left side < right side",
    "Left side: 1",
    "Right side: 5",
    "n = 2 (household line 3)",
  ] {
    expect inside.shows(phrase)
  }

  altered = Screen(case, "{right}{right}{down}{down}=0\r", large)
  expect altered.shows("Set n = 0. 1 decision changed: a refused.")
    and altered.shows("Right side: 1")
}

test "she steps into a comparison with deductions, and alters one" {
  (case, to_childcare) = (helpers.relief(""), "{right}{right}{down}{down}")
  expect Screen(case).text().contains("11999 against 12000")
  expect List.filled_by(4, at => Screen(case, "{right}{right}{down.repeat(at)}").highlight())
    == ["earnings(ann)", "- 2000", "- childcare(ann)", "pension(ann)"]

  (keys, verdict, side) = each(("=2999\r", "refused", "12000"), ("?", "open", "1999 to 14999"))
  screen = Screen(case, "{to_childcare}{keys}")
  expect screen.text().contains("relief(ann) {verdict}.")
    and screen.text().contains("{side} against 12000")
  expect screen.highlight() == "- childcare(ann)"
}

fn expect_in_means_test(keys: Str, phrases: [Str]) {
  screen = Screen(means_test(""), keys)
  for phrase in phrases { expect screen.text().contains(phrase) }
}

const into_comparison = "{right}{down}{right}"
const into_children = "{into_comparison}{down.repeat(3)}{right}"

test "she steps from a decision through a comparison and a count to an age, and tries two" {
  expect_in_means_test("", [
    "support(ada): open",
    "Held up by 1 missing",
    "25000 against 24000 to 28000",
  ])
  expect_in_means_test(into_comparison, ["Right side: 24000 to 28000", "children(ada) = 1 to 2"])
  expect_in_means_test(into_children, [
    "children(ada): 1 to 2",
    "? age(dev)?",
    "1 in, 1 undecided, 3 out",
  ])
  expect_in_means_test("{into_children}=15\r", ["children(ada): 2", "support(ada) approved."])
  expect_in_means_test("{into_children}=15\r=16\r", [
    "Set age(dev) = 16.",
    "children(ada): 1 ",
    "support(ada) refused.",
  ])
  expect_in_means_test("{into_children}=16\r{left}{left}", [
    "support(ada): refused",
    "25000 against 24000 ",
  ])
}

test "a question inside a figure shows the way that she came, and the decision that it holds up" {
  screen = Screen(means_test(""), "{into_children}{right}")
  expect screen.shows("│from children(ada) ‹ comparison ‹ support(ada)")
  expect screen.shows("age(dev) = unknown") and screen.shows("Decisions that it holds up")
  expect screen.app.details.entries.map(entry => entry.text) == ["support(ada)"]
}

test "she can alter an amount from its total, and stays on it" {
  to_amount = "{into_comparison}{down}{right}{down.repeat(3)}"
  expect_in_means_test(to_amount, ["ben is in, and adds 10000", "10000 (household line 4)"])
  expect_in_means_test("{to_amount}=8999\r", ["others_income(ada): 8999", "support(ada) approved"])
  expect_in_means_test("{to_amount}?", ["others_income(ada): 0 or more", "? income(ben)?"])
  expect_in_means_test("{to_amount}?=13000\r", ["Set income(ben) = 13000.", "support(ada) refused"])
}

test "whatever she presses, on any screen, she sees what follows from the answers" (
  seed: u64,
  choices: List<u8>,
  columns: u8,
  lines: u8,
) {
  pages: List<Str> = ["1", "2", "3", "4"]
  moves: List<Str> = ["[", "]", "\t", escape, end, down, down, right, right, left]
  keys = pages + moves + ["y", "n", "?", "=", "7\r", "u"]
  var screen =
    Screen(case_from(Sample.of_each_kind(seed)), size: (1 + columns % 120, 1 + lines % 40))
  for choice in choices.first_items(40) {
    screen.press(keys[choice % keys.size])
    app = screen.app
    if app.page is :decisions {
      expect app.rows.entries.value == entries.decisions(app.inquiry)
    }

    if app.page is :answers {
      expect app.rows.entries.value == entries.answers(app.inquiry)
    }

    if app.page is :rounds { expect app.rows.entries.value == entries.rounds(app.inquiry) }
    if app.subject() is some(subject) {
      expect app.details.entries.value == entries.details(app.inquiry, subject)
    }
  }
}
