import random
import ./grounding { Case }
import ./helpers { case_from, case_of, means_test, portal, portal_household, portal_rules }
import ./report
import ./samples { Sample }
import ./screens { Screen, backspace, down, end, escape, large, left, right, to_ida_pension, up }
import ./terms

test "each decision is approved, refused or open" {
  screen = Screen(portal())
  expect screen.shows("✓ dev approved") and screen.shows("✗ ben refused")
  expect Screen(portal(), to_ida_pension).highlight() == "? ida open"
}

test "an open decision shows what holds it up" {
  expect Screen(portal()).shows("Held up by 1 missing answer")
  expect Screen(portal(), right).highlight() == "? Is cleo in full-time education?"
  expect Screen(portal(), "{to_ida_pension}{right}{right}{down}").highlight()
    == "? lone_adult_discount(ida)"
}

test "she can step back from a decision to a supplied answer, and return the way she came" {
  to_residence = "{right}{down.repeat(4)}"
  to_ben = "{to_residence}{right}{down}{down}"
  expect Screen(portal(), to_residence).highlight() == "✓ resident(ada)"
  expect Screen(portal(), to_ben).highlight() == "✓ resident(ben)"
  expect Screen(portal(), "{to_ben}\r").highlight() == "✓ citizen(ben)"
  expect Screen(portal(), "{to_ben}\r").shows("yes (household line 12)")
  expect Screen(portal(), "{to_ben}\r{left}").highlight() == "✓ resident(ben)"
  expect Screen(portal(), "{to_ben}\r{left}{backspace}").highlight() == "✓ resident(ada)"
  expect Screen(portal(), "{to_ben}\r{left.repeat(5)}{down}").highlight() == "✗ ben refused"
}

test "answering a question settles its decision, and undo reopens it" {
  expect Screen(portal(), "{right}y")
    .shows("Set student(cleo) = yes. 1 decision changed: child_allowance(ada) approved.")
  expect Screen(portal(), "{right}y").shows("✓ ada approved")
    and Screen(portal(), "{right}y").shows("was open")
  expect Screen(portal(), "{right}n").shows("child_allowance(ada): refused")
  expect Screen(portal(), "{right}yu").shows("child_allowance(ada): open")
  expect Screen(portal(), "{right}yuu").shows("There's nothing to undo.")
}

test "taking an answer away opens a decision, and doesn't refuse it" {
  to_age = "{down.repeat(8)}{right}"
  expect Screen(portal(), to_age).highlight() == "✓ age(dev) >= 66"
  expect Screen(portal(), "{to_age}?").shows("pension(dev): open")
  expect Screen(portal(), "{to_age}?").highlight() == "? age(dev) >= 66"
  expect Screen(portal(), "{to_age}?{up}").highlight() == "? How old is dev?"
}

test "a number is typed in a dialog, where letters aren't commands" {
  to_years = "{to_ida_pension}{right}"

  // Five years would do, but nobody has said whether Ida is in a care home.
  expect Screen(portal(), "{to_years}=5\r").shows("Set years_here(ida) = 5. No decision changed.")
  expect Screen(portal(), "{to_years}=4\r").shows("2 decisions changed")
  expect Screen(portal(), "{to_years}=4\r").shows("pension(ida): refused")
  expect Screen(portal(), "{to_years}y").shows("pension(ida): open")
  expect not Screen(portal(), "{to_years}=5{escape}").shows("Alter an answer")

  screen = Screen(portal(), "{to_years}={each("", "q", "-1", "1.5", "9223372036854775808")}\r")
  expect screen.shows("Alter an answer") and screen.shows("Type a whole number")
  expect screen.shows("pension(ida): open")
}

test "the answers that hold up decisions are listed first" {
  expect Screen(portal()).shows("2 approved 10 refused 3 open")
  expect Screen(portal(), "2").highlight() == "? years_here(ida)"
  expect Screen(portal(), "2]").highlight() == "ada 41"
  expect Screen(portal(), "2]=70\r").highlight() == "ada 70"
    and Screen(portal(), "2]=70\r").shows("was 41")
  expect Screen(portal(), "2{down}y").shows("3 approved 10 refused 2 open")
}

test "she can go through the run a round at a time" {
  expect Screen(portal(), "3").highlight() == "✓ resident(ben)"
  expect Screen(portal(), "3]").highlight() == "✓ resident(ada)"
    and Screen(portal(), "3]").shows("stage 1, round 2")
  expect Screen(portal(), "3]][").highlight() == "✓ resident(ada)"
  expect Screen(portal(), "3{"]".repeat(30)}").shows("stage 3")
}

test "a page remembers its row, and the rules have line numbers" {
  expect Screen(portal(), "{to_ida_pension}{right}341").highlight() == "? ida open"
  expect Screen(portal(), "4").shows("12 decide child_allowance(P)")
}

test "either answer of a comparison can be altered from there" {
  case = case_of("ask m number ask n number decide a rule a if m < n", "people p\nm = 1\nn = 2")
  screen = Screen(case, size: large)
  expect screen.shows("m = 1 (household line 2)") and screen.shows("n = 2 (household line 3)")
  expect Screen(case, "{right}=5\r", large).shows("Set m = 5. 1 decision changed: a refused.")
  expect Screen(case, "{right}{down}=0\r", large).shows("Set n = 0. 1 decision changed: a refused.")

  // She stays on the second answer.
  expect Screen(case, "{right}{down}=0\r?", large)
    .shows("Set n = unknown. 1 decision changed: a open.")
}

test "a sum shows its sides, and she can step into it to alter any answer there" {
  case =
    case_of("ask m number ask n number decide a rule a if m < 1 + 2 * n", "people p\nm = 1\nn = 2")
  expect Screen(case, size: large).shows("1 against 5")

  inside = Screen(case, "{right}{right}", large)
  for phrase in [
    "✓ left side < right side",
    "Left side: 1",
    "Right side: 5",
    "n = 2 (household line 3)",
  ] {
    expect inside.shows(phrase)
  }

  altered = Screen(case, "{right}{right}{down}{down}=0\r", large)
  expect altered.shows("Set n = 0. 1 decision changed: a refused.")
    and altered.shows("Right side: 1")
}

test "the screen shows the way that she came, and a question can be answered at its end" {
  case = case_of("ask x decide a decide b rule a if b rule b unless x", "people p")
  expect Screen(case, size: large).shows("a if b")

  // The missing answer comes first among the details of `a`, so she moves past it to `b`.
  to_question = "{right}{down}{right}{right}"
  expect Screen(case, to_question, large).shows("from b ‹ a")
  expect Screen(case, "{to_question}{escape}", large).shows("b: open")
  expect Screen(case, "{to_question}y", large)
    .shows("Set x = yes. 2 decisions changed: a refused, b refused.")
  expect Screen(case, "{to_question}yu", large)
    .shows("Back to x = unknown. 2 decisions changed: a open, b open.")
}

test "the screen blames a circle only where nothing else failed" {
  (case, note) = (helpers.circle_case(), "only a circle could support it")
  text = screens.single_spaced(Screen(case, size: large).text().replace("│", " "))
  expect text.contains("✗ b {note}") and text.contains("✗ plain") and text.count(note) == 1
  expect not Screen(case, "{right}{down}{right}", large).shows(note)
}

test "a reload keeps her row, though the people have changed" {
  var screen = Screen(portal(), "{to_ida_pension}{right}")
  screen.reload(case_of(portal_rules, "people zed, ida age(ida) = 3"))
  expect screen.highlight() == "✗ ida refused"
}

test "after a reload, she alters the question that she was on" {
  var screen = Screen(portal(), "2]{down}")
  screen.reload(case_of(portal_rules, "people ben, ada every other age = 3"))
  screen.press("=9\r")
  expect screen.text().contains("Set age(ben) = 9.")
}

test "whatever she presses, on any screen, she sees what follows from the answers" (
  seed: u64,
  choices: List<u8>,
  columns: u8,
  lines: u8,
) {
  pages: List<Str> = ["1", "2", "3", "4"]
  moves: List<Str> = ["[", "]", "\t", escape, end, down, down, right, right, left]
  keys = pages + moves + ["y", "n", "?", "=", "7\r", "u"]
  var screen =
    Screen(case_from(Sample.of_each_kind(seed)), size: (1 + columns % 120, 1 + lines % 40))
  for choice in choices.first_items(40) {
    screen.press(keys[choice % keys.size])
    app = screen.app
    if app.page is :decisions {
      expect app.rows.entries.value == entries.decisions(app.inquiry)
    }

    if app.page is :answers {
      expect app.rows.entries.value == entries.answers(app.inquiry)
    }

    if app.page is :rounds { expect app.rows.entries.value == entries.rounds(app.inquiry) }
    if app.subject() is some(subject) {
      expect app.details.entries.value == entries.details(app.inquiry, subject)
    }
  }
}

// One rule with `count` conditions, of which the first has this answer and the rest are met.
fn long_rule_case(count: Size, first_answer: Str) -> Case {
  terms = List.filled_by(count, at => "meets_requirement_{at}(P)")
  asks = terms.map(term => "ask {term}").join(" ")
  answers = List.filled_by(count, at => {
    "meets_requirement_{at}(p) = {if at == 0 { first_answer } else { "yes" }}"
  })

  case_of("{asks} decide a(P) rule a(P) if {terms.join(" and ")}", "people p {answers.join(" ")}")
}

test "the reason for a refusal is on the screen, though its rule is long" {
  expect Screen(long_rule_case(16, "no"), right).text().contains("✗ meets_requirement_0(p)")
}

test "she can see each condition that she moves to, with its answer, however long the rule" (
  seed: u64,
) {
  var rng = random.new(seed)
  case = long_rule_case(1 + rng.below(40), each("yes", "no", "unknown"))
  var screen = Screen(case, size: (60 + rng.below(100), 16 + rng.below(30)))
  for key in [right, down, down, end] {
    screen.press(key)
    selected = screen.app.details.entries[screen.app.details.selected]
    expect screen.highlight().contains(selected.text)
    expect screen.text().contains(selected.note)
  }
}

test "yes, no and unknown all go to the question that she's on" {
  education = "Is cleo in full-time education?"
  approved = Screen(portal(), "{right}y")
  expect approved.shows("child_allowance(ada): approved") and approved.shows("Just answered")
  expect Screen(portal(), "{right}y").highlight() == "{education} yes"

  refused = Screen(portal(), "{right}yn")
  expect refused.shows("Set student(cleo) = no.") and refused.shows("child_allowance(ada): refused")
  expect Screen(portal(), "{right}yn").highlight() == "{education} no"

  open = Screen(portal(), "{right}yn?")
  expect open.shows("Set student(cleo) = unknown.") and open.shows("child_allowance(ada): open")
  expect open.shows("Held up by 1 missing answer") and not open.shows("Just answered")
  expect Screen(portal(), "{right}yn?").highlight() == "? {education}"
}

test "she stays on a number while she tries several, and undoes one" {
  four = "{to_ida_pension}{right}=4\r"
  expect Screen(portal(), four).shows("pension(ida): refused")

  five = Screen(portal(), "{four}=5\r")
  expect five.shows("pension(ida): open") and five.shows("Held up by 1 missing answer")
  expect five.shows("? Does ida live in a care home?")

  undone = Screen(portal(), "{four}=5\ru")
  expect undone.shows("Back to years_here(ida) = 4.") and undone.shows("pension(ida): refused")

  six = Screen(portal(), "{four}=5\ru=6\r")
  expect six.shows("Set years_here(ida) = 6.") and six.shows("pension(ida): open")
}

test "Left brings her back to the question that she stepped into and answered" {
  back = "{right}{right}y{left}"
  expect Screen(portal(), back).highlight() == "Is cleo in full-time education? yes"
  expect Screen(portal(), "{back}n").shows("Set student(cleo) = no.")
  expect Screen(portal(), "{back}ny").shows("✓ parent_of(ada, cleo)")
}

// She's on the answers page at b, which is only listed there because she altered it to yes.
fn at_unread_answer() -> Screen {
  var screen = Screen(case_of("ask a ask b decide g rule g if a and b", "people ann"), "2{down}y")
  screen.reload(case_of("ask a ask b decide g rule g if a", "people ann"))
  screen
}

test "she stays on an answer that leaves the answers page" {
  var screen = at_unread_answer()
  screen.press("?y")
  expect screen.text().contains("0 approved 0 refused 1 open")
  expect screen.app.inquiry.outcome.answers == [none, :yes]
}

test "the answers page marks her place after an undo, a step or a visit to another page" {
  var screen = at_unread_answer()
  screen.press(each("?", "u", "{right}?{left}", "?{right}{left}", "?12", "1u2", "?[", "?{up}"))
  expect screen.text().count("Just answered") == 1 and screen.highlight() == "b unknown"
}

test "the mark leaves the answers page when she moves on, or the answer is listed again" {
  (keys, expected) = each((down, "? a"), ("]", "? a"), ("n", "the household no"))
  var screen = at_unread_answer()
  screen.press("?{keys}")
  expect not screen.shows("Just answered") and screen.highlight() == expected
}

test "a reload keeps the mark, but doesn't make one" {
  (keys, is_marked) = each(("?", true), ("?{down}", false))
  var screen = at_unread_answer()
  screen.press(keys)
  screen.reload(case_of("ask c ask a ask b decide g rule g if c", "people ann"))
  expect screen.text().contains("Just answered") == is_marked
  expect screen.highlight() == if is_marked { "b unknown" } else { "? c" }
}

test "the details mark her place only while she's on it" {
  expect Screen(portal(), "{right}y{down}").highlight() == "✓ parent_of(ada, cleo)"
  expect Screen(portal(), "{right}y{right}{left}").highlight()
    == "Is cleo in full-time education? yes"

  keys = each("y{down}", "y{left}", "y?{left}u", "y{right}", "yu")
  expect not Screen(portal(), "{right}{keys}").shows("Just answered")
}

test "a highlighted question stays highlighted and in view, whatever she alters or undoes" (
  seed: u64,
) {
  moves = ["1", "2", "3", "]", end, down, down, right, right, left]
  changes = ["y", "n", "?", "=0\r", "=2\r", "u"]
  sample = Sample.of_each_kind(seed)
  var rng = random.new(seed)
  var screen = Screen(case_from(sample), size: (80 + rng.below(20), 20 + rng.below(10)))
  for _ in 0..40 {
    // Under other rules, some answers are only listed for as long as they're altered.
    if rng.below(10) == 0 {
      other = Sample.new(u64(rng.below(1000)))
      screen.reload(case_from(Sample { ..other, people: sample.people, lines: [] }))
    }

    (before, is_change) = (screen.app.highlighted(), rng.below(2) == 0)
    keys = if is_change { changes[..] } else { moves[..] }
    var key = keys[rng.below(keys.size)]
    is_number =
      screen.app.question() is some(question) and screen.app.inquiry.case.is_number(question)
    if key.starts_with("=") and not is_number { key = "u" }
    screen.press(key)
    if is_change and before is some(:question(question)) {
      expect screen.app.highlighted() == before

      shown = screen.highlight()
      people = screen.app.inquiry.case.questions.items[question].arguments
      expect not shown.is_blank() and people.all(person => shown.contains(person))

      listing = if screen.app.trail.is_empty() { screen.app.rows } else { screen.app.details }
      if listing.entries.all(entry => entry.subject != before) {
        expect screen.text().contains("Just answered")
        expect shown.words().has(samples.written(screen.app.inquiry.outcome.answers[question]))
      }
    }
  }
}

fn expect_in_means_test(keys: Str, phrases: [Str]) {
  screen = Screen(means_test(""), keys)
  for phrase in phrases { expect screen.text().contains(phrase) }
}

const into_comparison = "{right}{down}{right}"
const into_children = "{into_comparison}{down.repeat(3)}{right}"

test "she steps from a decision through a comparison and a count to an age, and tries two" {
  expect_in_means_test("", [
    "support(ada): open",
    "Held up by 1 missing",
    "25000 against 24000 to 28000",
  ])
  expect_in_means_test(into_comparison, ["Right side: 24000 to 28000", "children(ada) = 1 to 2"])
  expect_in_means_test(into_children, [
    "children(ada): 1 to 2",
    "? age(dev)?",
    "1 in, 1 undecided, 3 out",
  ])
  expect_in_means_test("{into_children}=15\r", ["children(ada): 2", "support(ada) approved."])
  expect_in_means_test("{into_children}=15\r=16\r", [
    "Set age(dev) = 16.",
    "children(ada): 1 ",
    "support(ada) refused.",
  ])
  expect_in_means_test("{into_children}=16\r{left}{left}", [
    "support(ada): refused",
    "25000 against 24000 ",
  ])
}

test "she can alter an amount from its total, and stays on it" {
  to_amount = "{into_comparison}{down}{right}{down.repeat(3)}"
  expect_in_means_test(to_amount, ["ben is in, and adds 10000", "10000 (household line 4)"])
  expect_in_means_test("{to_amount}=8999\r", ["others_income(ada): 8999", "support(ada) approved"])
  expect_in_means_test("{to_amount}?", ["others_income(ada): 0 or more", "? income(ben)?"])
  expect_in_means_test("{to_amount}?=13000\r", ["Set income(ben) = 13000.", "support(ada) refused"])
}

test "she steps into a comparison with deductions, and alters one" {
  (case, to_childcare) = (helpers.relief(""), "{right}{right}{down}{down}")
  expect Screen(case).text().contains("11999 against 12000")
  expect List.filled_by(4, at => Screen(case, "{right}{right}{down.repeat(at)}").highlight())
    == ["earnings(ann)", "- 2000", "- childcare(ann)", "pension(ann)"]

  (keys, verdict, side) = each(("=2999\r", "refused", "12000"), ("?", "open", "1999 to 14999"))
  screen = Screen(case, "{to_childcare}{keys}")
  expect screen.text().contains("relief(ann) {verdict}.")
    and screen.text().contains("{side} against 12000")
  expect screen.highlight() == "- childcare(ann)"
}

test "a reload keeps her at a figure on the page of rounds" {
  var screen = Screen(means_test(""), "3{down}")
  screen.reload(case_of(helpers.means_rules, "people x, y, ben"))
  expect screen.text().contains("children(ben): 0 to 3")
}

test "a sum's sides are on the screen, however long it is" (seed: u64) {
  var rng = random.new(seed)
  terms = List.filled_by(2 + rng.below(40), at => "income_from_source_{at}(P)")
  (asks, sum) = (terms.map(term => "ask {term} number").join(" "), terms.join(" + "))
  case = case_of(
    "{asks} decide a(P) rule a(P) if {sum} > 5 and {sum} > 6",
    "people p income_from_source_1(p) = 9",
  )
  var screen = Screen(case, size: (60 + rng.below(100), 16 + rng.below(30)))
  for (key, limit) in [(right, 5), (down, 6)] {
    screen.press(key)
    expect screen.highlight().contains("income_from_source_0(p)")
    expect screen.text().contains("9 or more against {limit}")
  }
}

fn discount_case(ending: Str) -> Case {
  book = """
    ask lives_with(A, B) {ending}
    decide discount(P)
    rule shares(P) if lives_with(P, Q) and P != Q
    rule discount(P) unless shares(P)
    """
  case_of(book, "people tom, ida, sam")
}

test "a missing answer has its question added just if its wording leaves out a place" {
  (ending, expected) = each(
    (`mutual "Does {B} live with {A}?"`, "? Does tom live with NAME?"),
    (`"Does {B} live with you?"`, "? Does NAME live with you? (lives_with(tom, NAME))"),
  )
  (keys, name) = each((right, "ida"), ("{right}{down}", "sam"))
  expect Screen(discount_case(ending), keys).highlight() == expected.replace("NAME", name)
}

test "a wording that names nobody says whose age it is on the screen, and is saved as it was" {
  book = """
    ask age(P) number "What is this person's age?"
    ask lives_with(A, B) mutual
    decide g(P)
    rule g(P) if lives_with(P, Q) and P != Q and age(Q) >= 18
    """
  case = case_of(book, "people tom, ida, sam every other lives_with = yes")
  expect Screen(case, right).highlight() == "? What is this person's age? (age(ida))"
  expect Screen(case, "{right}{down}").highlight() == "? What is this person's age? (age(sam))"
  expect Screen(case, "{right}=").text().contains("│ What is this person's age? (age(ida))")
  expect Screen(case, "{right}=3\r").highlight() == "What is this person's age? (age(ida)) 3"
  expect report.write_facts(App.new(case).inquiry, [0])
    .contains("held up by age(ida): What is this person's age?\n")
}

test "whatever its wording, a question is refused or shown with all of its people" (seed: u64) {
  var rng = random.new(seed), people: List<Text> = ["tom", "ida", "sam"]
  rng.shuffle(edit people)
  variables: List<Text> = copy ["A", "AB", "B"].map(name => "{name}")[..rng.below(4)]
  named = (variables + variables).filter(_ => rng.below(2) == 0)
  is_mutual = variables.size == 2 and rng.below(2) == 0
  is_complete = variables.all(variable => named.has(variable))

  // It has the variables outside braces too, where they name nobody.
  wording = "Is A or B{named.map(variable => " \{{variable}}").join("")} so"
  term = samples.Atom { name: "q", about: variables }
  ask = "ask {term} number {if is_mutual { "mutual" } else { "" }} \"{wording}\""
  book = "decide g rule g if {term} > 0 rule g if other\n{ask} ask other"
  case = case_of(book, "people {people.join(", ")}") catch mistake {
    expect is_mutual and not is_complete and mistake.line == 2
    return
  }

  expect is_complete or not is_mutual
  question = rng.below(case.questions.items.size - 1)
  asked = case.questions.items[question]
  var expected = wording
  for at, variable in variables {
    expected = expected.replace("\{{variable}}", asked.arguments[at])
  }

  if not is_complete { expected += " ({asked})" }

  keys = "{right}{down.repeat(question)}"
  expect Screen(case, keys).highlight() == "? {expected}"
  expect Screen(case, "{keys}=", large).shows("│ {expected} │")
  expect Screen(case, "{keys}=0\r").highlight() == "{expected} 0"
}

test "Left returns to the choice of people that she left" {
  case = case_of(portal_rules, "people ada, ben, cleo")
  expect Screen(case, "{right}{end}{right}{left}{up}n")
    .text()
    .contains("Set lives_with(ada, cleo) = no.")
}

test "altering and undoing keep her in the same group, or under the same rule" {
  (keys, notice) = each(
    ("2{down.repeat(6)}?{down}=60\r", "Set age(ida) = 60."),
    ("2]]]]{down}{down}yu{down}y", "Set student(dev) = yes."),
    ("{right}{down}?{down}{down}n", "Set lives_with(ada, cleo) = no."),
  )
  expect Screen(portal(), keys).shows(notice)
}

test "she comes back to her row, after a step into it or a visit to another page" {
  expect Screen(portal(), "2{down}{right}yu{left}").highlight() == "? student(cleo)"
  expect Screen(portal(), "2]]]]{down}{down}12").highlight() == "cleo unknown"
}

test "once her copy has gone, she goes to the first that's left, and stays there" {
  expect Screen(portal(), "2{down}y").highlight() == "cleo yes"
  expect Screen(portal(), "2{down}yu").highlight() == "cleo unknown"
}

test "she stays under her rule when another of its conditions fails" {
  book = "ask age number decide g rule g if age >= 66\nrule g if age >= 16 and age <= 18"
  expect Screen(case_of(book, "people p age = 20"), "{right}{down}=10\r").highlight()
    == "✗ age >= 16"
}

test "she returns to her choice of people, after an answer has failed them all" {
  book = "ask near(A, B) ask here(P) decide g(P) rule g(P) if near(P, Q) and here(P)"
  keys = "{right}{end}n{each("u", "y", "?", "{right}y{left}")}{up}n"
  expect Screen(case_of(book, "people ada, ben, cleo"), keys)
    .text()
    .contains("Set near(ada, cleo) = no.")
}

test "dropped answers end the answers page, where she can read them but not alter them" {
  var screen = Screen(portal(), "2{end}y{"{up}y".repeat(4)}")
  for name in ["resides_with", "lives_with"] {
    rules = portal_rules.replace("lives_with", name)
    screen.reload(case_of(rules, portal_household.replace("lives_with", name)))
    screen.press("{end}[")
    expect screen.text().contains("Dropped at a reload")
    for pair in ["ben, dev", "ben, ida", "cleo, dev", "cleo, ida", "dev, ida"] {
      screen.press("{right}n?=u")
      expect screen.highlight() == "lives_with({pair}) yes"
      screen.press(down)
    }

    expect screen.app.inquiry.altered_questions().is_empty() and screen.app.draft is none
  }

  screen.press("[{up}")
  expect screen.highlight() == "dev, ida no"
}

// Asks each of these names of two people, as a number.
fn asking(names: [Text]) -> Case {
  asks = names.map(name => "ask {name}(A, B) number").join(" ")
  case_of("{asks} ask x decide g rule g if x", "people ann, bo, cornelius every other x = no")
}

test "she can read every answer that was last dropped, however many and however long" (seed: u64) {
  var rng = random.new(seed)
  names = List.filled_by(4, at => "q{at}{"_long".repeat(rng.below(12))}")
  var screen = Screen(asking(names), "2"), given = Map<terms.Term, Int>(), expected = List<Text>()
  for _ in 0..3 {
    for question, term in copy screen.app.inquiry.case.questions.items {
      if term.name == "x" or rng.below(3) == 0 { continue }
      given[term] = if rng.below(4) == 0 { Int.max_value() } else { rng.below(100) }
      screen.app.alter(question, :number(given[term]))
    }

    kept = names.filter(_ => rng.below(3) > 0)
    lost = given.filter((term, _) => not kept.has(term.name))
    if not lost.is_empty() {
      expected = lost.map((term, number) => "{term}{number}".replace(" ", "")).sorted()
    }

    given.retain((term, _) => kept.has(term.name))
    screen.reload(asking(kept))
    screen.press("{end}{up.repeat(expected.size)}")
    for answer in expected {
      screen.press(down)
      expect screen.highlight().replace(" ", "") == answer
    }

    expect screen.app.rows.entries.count(entry => entry.heading == "Dropped at a reload")
      == min(expected.size, 1)
  }
}
