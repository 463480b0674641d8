// A Session runs the view with no terminal.
import random
import ./grounding { Case }
import ./helpers { case_from, case_of, means_test, portal, portal_household, portal_rules }
import ./report
import ./samples { Sample }
import ./terms

fn example() -> App { App.new(portal()) }

fn render(edit session: ui.Session, edit app: App) -> tui.Frame {
  session.render((edit provider) => with ui.View = edit provider { _ = show(edit app) })
}

const up = "\x1b[A"
const down = "\x1b[B"
const right = "\x1b[C"
const left = "\x1b[D"
const end = "\x1b[F"

// This selects a decision, from the top of the list.
const to_ida_pension = down.repeat(9)

fn frame_after(keys: Str) -> tui.Frame {
  var app = example(), session = ui.Session.new((80, 24), theme)
  session.send_keys(keys, uses_alt: false)
  render(edit session, edit app)
}

// The screen's text, with each run of spaces as one.
fn screen_after(keys: Str) -> Text { frame_after(keys).text().words().list().join(" ") }

fn highlighted_after(keys: Str) -> Text {
  ui.highlighted_text(frame_after(keys)).words().list().join(" ")
}

test "each decision is approved, refused or open" {
  screen = screen_after("")
  expect screen.contains("✓ dev approved") and screen.contains("✗ ben refused")
  expect highlighted_after(to_ida_pension) == "? ida open"
}

test "an open decision shows what holds it up" {
  expect screen_after("").contains("Held up by 1 missing answer")
  expect highlighted_after(right) == "? Is cleo in full-time education?"
  expect highlighted_after("{to_ida_pension}{right}{right}{down}") == "? lone_adult_discount(ida)"
}

test "she can step back from a decision to a supplied answer, and return the way she came" {
  to_residence = "{right}{down.repeat(4)}"
  to_ben = "{to_residence}{right}{down}{down}"
  expect highlighted_after(to_residence) == "✓ resident(ada)"
  expect highlighted_after(to_ben) == "✓ resident(ben)"
  expect highlighted_after("{to_ben}\r") == "✓ citizen(ben)"
  expect screen_after("{to_ben}\r").contains("yes (household line 12)")
  expect highlighted_after("{to_ben}\r{left}") == "✓ resident(ben)"
  expect highlighted_after("{to_ben}\r{left}\x7f") == "✓ resident(ada)"
  expect highlighted_after("{to_ben}\r{left.repeat(5)}{down}") == "✗ ben refused"
}

test "answering a question settles its decision, and undo reopens it" {
  expect screen_after("{right}y")
    .contains("Set student(cleo) = yes. 1 decision changed: child_allowance(ada) approved.")
  expect screen_after("{right}y").contains("✓ ada approved")
    and screen_after("{right}y").contains("was open")
  expect screen_after("{right}n").contains("child_allowance(ada): refused")
  expect screen_after("{right}yu").contains("child_allowance(ada): open")
  expect screen_after("{right}yuu").contains("There's nothing to undo.")
}

test "taking an answer away opens a decision, and doesn't refuse it" {
  to_age = "{down.repeat(8)}{right}"
  expect highlighted_after(to_age) == "✓ age(dev) >= 66"
  expect screen_after("{to_age}?").contains("pension(dev): open")
  expect highlighted_after("{to_age}?") == "? age(dev) >= 66"
  expect highlighted_after("{to_age}?{up}") == "? How old is dev?"
}

test "a number is typed in a dialog, where letters aren't commands" {
  to_years = "{to_ida_pension}{right}"

  // Five years would do, but nobody has said whether Ida is in a care home.
  expect screen_after("{to_years}=5\r").contains("Set years_here(ida) = 5. No decision changed.")
  expect screen_after("{to_years}=4\r").contains("2 decisions changed")
  expect screen_after("{to_years}=4\r").contains("pension(ida): refused")
  expect screen_after("{to_years}y").contains("pension(ida): open")
  expect not screen_after("{to_years}=5\x1b").contains("Alter an answer")

  screen = screen_after("{to_years}={each("", "q", "-1", "1.5", "9223372036854775808")}\r")
  expect screen.contains("Alter an answer") and screen.contains("Type a whole number")
  expect screen.contains("pension(ida): open")
}

test "the answers that hold up decisions are listed first" {
  expect screen_after("").contains("2 approved 10 refused 3 open")
  expect highlighted_after("2") == "? years_here(ida)"
  expect highlighted_after("2]") == "ada 41"
  expect highlighted_after("2]=70\r") == "ada 70" and screen_after("2]=70\r").contains("was 41")
  expect screen_after("2{down}y").contains("3 approved 10 refused 2 open")
}

test "she can go through the run a round at a time" {
  expect highlighted_after("3") == "✓ resident(ben)"
  expect highlighted_after("3]") == "✓ resident(ada)"
    and screen_after("3]").contains("stage 1, round 2")
  expect highlighted_after("3]][") == "✓ resident(ada)"
  expect screen_after("3{"]".repeat(30)}").contains("stage 3")
}

test "a page remembers its row, and the rules have line numbers" {
  expect highlighted_after("{to_ida_pension}{right}341") == "? ida open"
  expect screen_after("4").contains("12 decide child_allowance(P)")
}

// The text of a screen that's large enough for nothing to wrap or scroll.
fn large_screen(case: Case, keys: Str) -> Text {
  var app = App.new(case), session = ui.Session.new((160, 40), theme)
  session.send_keys(keys, uses_alt: false)
  render(edit session, edit app).text().words().list().join(" ")
}

test "either answer of a comparison can be altered from there" {
  case = case_of("ask m number ask n number decide a rule a if m < n", "people p\nm = 1\nn = 2")
  screen = large_screen(case, "")
  expect screen.contains("m = 1 (household line 2)") and screen.contains("n = 2 (household line 3)")
  expect large_screen(case, "{right}=5\r").contains("Set m = 5. 1 decision changed: a refused.")
  expect large_screen(case, "{right}{down}=0\r")
    .contains("Set n = 0. 1 decision changed: a refused.")

  // She stays on the second answer.
  expect large_screen(case, "{right}{down}=0\r?")
    .contains("Set n = unknown. 1 decision changed: a open.")
}

test "a sum shows its sides, and she can step into it to alter any answer there" {
  case =
    case_of("ask m number ask n number decide a rule a if m < 1 + 2 * n", "people p\nm = 1\nn = 2")
  expect large_screen(case, "").contains("1 against 5")

  inside = large_screen(case, "{right}{right}")
  for phrase in [
    "✓ left side < right side",
    "Left side: 1",
    "Right side: 5",
    "n = 2 (household line 3)",
  ] {
    expect inside.contains(phrase)
  }

  altered = large_screen(case, "{right}{right}{down}{down}=0\r")
  expect altered.contains("Set n = 0. 1 decision changed: a refused.")
    and altered.contains("Right side: 1")
}

test "the screen shows the way that she came, and a question can be answered at its end" {
  case = case_of("ask x decide a decide b rule a if b rule b unless x", "people p")
  expect large_screen(case, "").contains("a if b")

  // The missing answer comes first among the details of `a`, so she moves past it to `b`.
  to_question = "{right}{down}{right}{right}"
  expect large_screen(case, to_question).contains("from b ‹ a")
  expect large_screen(case, "{to_question}\x1b").contains("b: open")
  expect large_screen(case, "{to_question}y")
    .contains("Set x = yes. 2 decisions changed: a refused, b refused.")
  expect large_screen(case, "{to_question}yu")
    .contains("Back to x = unknown. 2 decisions changed: a open, b open.")
}

test "the screen blames a circle only where nothing else failed" {
  (case, note) = (helpers.circle_case(), "only a circle could support it")
  screen = large_screen(case, "").replace("│ ", "").replace("│", "")
  expect screen.contains("✗ b {note}") and screen.contains("✗ plain") and screen.count(note) == 1
  expect not large_screen(case, "{right}{down}{right}").contains(note)
}

test "a reload keeps her row, though the people have changed" {
  var app = example(), session = ui.Session.new((80, 24), theme)
  session.send_keys("{to_ida_pension}{right}")
  _ = render(edit session, edit app)
  app.reload(case_of(portal_rules, "people zed, ida age(ida) = 3"))
  expect ui.highlighted_text(render(edit session, edit app)).words().list()
    == ["✗", "ida", "refused"]
}

test "after a reload, she alters the question that she was on" {
  var app = example(), session = ui.Session.new((80, 24), theme)
  session.send_keys("2]{down}")
  _ = render(edit session, edit app)
  app.reload(case_of(portal_rules, "people ben, ada every other age = 3"))
  session.send_keys("=9\r")
  expect render(edit session, edit app).text().contains("Set age(ben) = 9.")
}

test "whatever she presses, on any screen, she sees what follows from the answers" (
  seed: u64,
  choices: List<u8>,
  columns: u8,
  lines: u8,
) {
  keys = [
    "1",
    "2",
    "3",
    "4",
    "[",
    "]",
    "y",
    "n",
    "?",
    "=",
    "7\r",
    "u",
    "\t",
    "\x1b",
    "\x1b[F",
    down,
    down,
    right,
    right,
    left,
  ]
  sample = Sample.of_each_kind(seed)
  var app = App.new(case_from(sample))
  var session = ui.Session.new((1 + columns % 120, 1 + lines % 40), theme)
  for choice in choices.first_items(40) {
    session.send_keys(keys[choice % keys.size], uses_alt: false)
    _ = render(edit session, edit app)
    if app.page is :decisions {
      expect app.rows.entries.value == entries.decisions(app.inquiry)
    }

    if app.page is :answers {
      expect app.rows.entries.value == entries.answers(app.inquiry)
    }

    if app.page is :rounds { expect app.rows.entries.value == entries.rounds(app.inquiry) }
    if app.subject() is some(subject) {
      expect app.details.entries.value == entries.details(app.inquiry, subject)
    }
  }
}

// One rule with `count` conditions, of which the first has this answer and the rest are met.
fn long_rule_case(count: Size, first_answer: Str) -> Case {
  terms = List.filled_by(count, at => "meets_requirement_{at}(P)")
  asks = terms.map(term => "ask {term}").join(" ")
  answers = List.filled_by(count, at => {
    "meets_requirement_{at}(p) = {if at == 0 { first_answer } else { "yes" }}"
  })

  case_of("{asks} decide a(P) rule a(P) if {terms.join(" and ")}", "people p {answers.join(" ")}")
}

test "the reason for a refusal is on the screen, though its rule is long" {
  var app = App.new(long_rule_case(16, "no")), session = ui.Session.new((80, 24), theme)
  session.send_keys(right)
  expect render(edit session, edit app).text().contains("✗ meets_requirement_0(p)")
}

test "she can see each condition that she moves to, with its answer, however long the rule" (
  seed: u64,
) {
  var rng = random.new(seed)
  var app = App.new(long_rule_case(1 + rng.below(40), each("yes", "no", "unknown")))
  var session = ui.Session.new((60 + rng.below(100), 16 + rng.below(30)), theme)
  for key in [right, down, down, "\x1b[F"] {
    session.send_keys(key)
    frame = render(edit session, edit app)
    selected = app.details.entries[app.details.selected]
    expect ui.highlighted_text(frame).contains(selected.text)
    expect frame.text().contains(selected.note)
  }
}

test "yes, no and unknown all go to the question that she's on" {
  education = "Is cleo in full-time education?"
  approved = screen_after("{right}y")
  expect approved.contains("child_allowance(ada): approved") and approved.contains("Just answered")
  expect highlighted_after("{right}y") == "{education} yes"

  refused = screen_after("{right}yn")
  expect refused.contains("Set student(cleo) = no.")
    and refused.contains("child_allowance(ada): refused")
  expect highlighted_after("{right}yn") == "{education} no"

  open = screen_after("{right}yn?")
  expect open.contains("Set student(cleo) = unknown.")
    and open.contains("child_allowance(ada): open")
  expect open.contains("Held up by 1 missing answer") and not open.contains("Just answered")
  expect highlighted_after("{right}yn?") == "? {education}"
}

test "she stays on a number while she tries several, and undoes one" {
  four = "{to_ida_pension}{right}=4\r"
  expect screen_after(four).contains("pension(ida): refused")

  five = screen_after("{four}=5\r")
  expect five.contains("pension(ida): open") and five.contains("Held up by 1 missing answer")
  expect five.contains("? Does ida live in a care home?")

  undone = screen_after("{four}=5\ru")
  expect undone.contains("Back to years_here(ida) = 4.")
    and undone.contains("pension(ida): refused")

  six = screen_after("{four}=5\ru=6\r")
  expect six.contains("Set years_here(ida) = 6.") and six.contains("pension(ida): open")
}

test "Left brings her back to the question that she stepped into and answered" {
  back = "{right}{right}y{left}"
  expect highlighted_after(back) == "Is cleo in full-time education? yes"
  expect screen_after("{back}n").contains("Set student(cleo) = no.")
  expect screen_after("{back}ny").contains("✓ parent_of(ada, cleo)")
}

// She's on the answers page at b, which is only listed there because she altered it to yes.
fn at_unread_answer(edit session: ui.Session) -> App {
  var app = App.new(case_of("ask a ask b decide g rule g if a and b", "people ann"))
  session.send_keys("2{down}y")
  _ = render(edit session, edit app)
  app.reload(case_of("ask a ask b decide g rule g if a", "people ann"))
  app
}

test "she stays on an answer that leaves the answers page" {
  var session = ui.Session.new((80, 24), theme)
  var app = at_unread_answer(edit session)
  session.send_keys("?y")
  expect render(edit session, edit app).text().contains("0 approved 0 refused 1 open")
  expect app.inquiry.outcome.answers == [none, :yes]
}

// The screen and its highlight, once she has pressed these keys at that answer.
fn after_unread_answer(keys: Str) -> (Text, Text) {
  var session = ui.Session.new((80, 24), theme)
  var app = at_unread_answer(edit session)
  session.send_keys(keys)
  frame = render(edit session, edit app)
  (frame.text(), ui.highlighted_text(frame).words().list().join(" "))
}

test "the answers page marks her place after an undo, a step or a visit to another page" {
  keys = each("?", "u", "{right}?{left}", "?{right}{left}", "?12", "1u2", "?[", "?{up}")
  (screen, highlight) = after_unread_answer(keys)
  expect screen.count("Just answered") == 1 and highlight == "b unknown"
}

test "the mark leaves the answers page when she moves on, or the answer is listed again" {
  (keys, expected) = each((down, "? a"), ("]", "? a"), ("n", "the household no"))
  (screen, highlight) = after_unread_answer("?{keys}")
  expect not screen.contains("Just answered") and highlight == expected
}

test "a reload keeps the mark, but doesn't make one" {
  var session = ui.Session.new((80, 24), theme)
  var app = at_unread_answer(edit session)
  (keys, is_marked) = each(("?", true), ("?{down}", false))
  session.send_keys(keys)
  _ = render(edit session, edit app)
  app.reload(case_of("ask c ask a ask b decide g rule g if c", "people ann"))

  frame = render(edit session, edit app)
  expect frame.text().contains("Just answered") == is_marked
  expect ui.highlighted_text(frame).words().list().join(" ")
    == if is_marked { "b unknown" } else { "? c" }
}

test "the details mark her place only while she's on it" {
  expect highlighted_after("{right}y{down}") == "✓ parent_of(ada, cleo)"
  expect highlighted_after("{right}y{right}{left}") == "Is cleo in full-time education? yes"

  keys = each("y{down}", "y{left}", "y?{left}u", "y{right}", "yu")
  expect not screen_after("{right}{keys}").contains("Just answered")
}

test "a highlighted question stays highlighted and in view, whatever she alters or undoes" (
  seed: u64,
) {
  moves = ["1", "2", "3", "]", "\x1b[F", down, down, right, right, left]
  changes = ["y", "n", "?", "=0\r", "=2\r", "u"]
  sample = Sample.of_each_kind(seed)
  var rng = random.new(seed), app = App.new(case_from(sample))
  var session = ui.Session.new((80 + rng.below(20), 20 + rng.below(10)), theme)
  for _ in 0..40 {
    // Under other rules, some answers are only listed for as long as they're altered.
    if rng.below(10) == 0 {
      other = Sample.new(u64(rng.below(1000)))
      app.reload(case_from(Sample { ..other, people: sample.people, lines: [] }))
    }

    (before, is_change) = (app.highlighted(), rng.below(2) == 0)
    keys = if is_change { changes[..] } else { moves[..] }
    var key = keys[rng.below(keys.size)]
    is_number = app.question() is some(question) and app.inquiry.case.is_number(question)
    if key.starts_with("=") and not is_number { key = "u" }
    session.send_keys(key)
    frame = render(edit session, edit app)
    if is_change and before is some(:question(question)) {
      expect app.highlighted() == before

      shown = ui.highlighted_text(frame)
      people = app.inquiry.case.questions.items[question].arguments
      expect not shown.is_blank() and people.all(person => shown.contains(person))

      listing = if app.trail.is_empty() { app.rows } else { app.details }
      if listing.entries.all(entry => entry.subject != before) {
        expect frame.text().contains("Just answered")
        expect shown.words().has(samples.written(app.inquiry.outcome.answers[question]))
      }
    }
  }
}

// The screen and its highlight, at 80 columns by 24 rows.
fn small_screen(case: Case, keys: Str) -> (Text, Text) {
  var app = App.new(case), session = ui.Session.new((80, 24), theme)
  session.send_keys(keys, uses_alt: false)
  frame = render(edit session, edit app)
  (frame.text(), ui.highlighted_text(frame).words().list().join(" "))
}

fn expect_in_means_test(keys: Str, phrases: [Str]) {
  (screen, _) = small_screen(means_test(""), keys)
  for phrase in phrases { expect screen.contains(phrase) }
}

const into_comparison = "{right}{down}{right}"
const into_children = "{into_comparison}{down.repeat(3)}{right}"

test "she steps from a decision through a comparison and a count to an age, and tries two" {
  expect_in_means_test("", [
    "support(ada): open",
    "Held up by 1 missing",
    "25000 against 24000 to 28000",
  ])
  expect_in_means_test(into_comparison, ["Right side: 24000 to 28000", "children(ada) = 1 to 2"])
  expect_in_means_test(into_children, [
    "children(ada): 1 to 2",
    "? age(dev)?",
    "1 in, 1 undecided, 3 out",
  ])
  expect_in_means_test("{into_children}=15\r", ["children(ada): 2", "support(ada) approved."])
  expect_in_means_test("{into_children}=15\r=16\r", [
    "Set age(dev) = 16.",
    "children(ada): 1 ",
    "support(ada) refused.",
  ])
  expect_in_means_test("{into_children}=16\r{left}{left}", [
    "support(ada): refused",
    "25000 against 24000 ",
  ])
}

test "she can alter an amount from its total, and stays on it" {
  to_amount = "{into_comparison}{down}{right}{down.repeat(3)}"
  expect_in_means_test(to_amount, ["ben is in, and adds 10000", "10000 (household line 4)"])
  expect_in_means_test("{to_amount}=8999\r", ["others_income(ada): 8999", "support(ada) approved"])
  expect_in_means_test("{to_amount}?", ["others_income(ada): 0 or more", "? income(ben)?"])
  expect_in_means_test("{to_amount}?=13000\r", ["Set income(ben) = 13000.", "support(ada) refused"])
}

test "she steps into a comparison with deductions, and alters one" {
  (case, to_childcare) = (helpers.relief(""), "{right}{right}{down}{down}")
  expect small_screen(case, "").0.contains("11999 against 12000")
  expect List.filled_by(4, at => small_screen(case, "{right}{right}{down.repeat(at)}").1)
    == ["earnings(ann)", "- 2000", "- childcare(ann)", "pension(ann)"]

  (keys, verdict, side) = each(("=2999\r", "refused", "12000"), ("?", "open", "1999 to 14999"))
  (screen, highlight) = small_screen(case, "{to_childcare}{keys}")
  expect screen.contains("relief(ann) {verdict}.") and screen.contains("{side} against 12000")
  expect highlight == "- childcare(ann)"
}

test "a reload keeps her at a figure on the page of rounds" {
  var app = App.new(means_test("")), session = ui.Session.new((80, 24), theme)
  session.send_keys("3{down}")
  _ = render(edit session, edit app)
  app.reload(case_of(helpers.means_rules, "people x, y, ben"))
  expect render(edit session, edit app).text().contains("children(ben): 0 to 3")
}

test "a sum's sides are on the screen, however long it is" (seed: u64) {
  var rng = random.new(seed)
  terms = List.filled_by(2 + rng.below(40), at => "income_from_source_{at}(P)")
  (asks, sum) = (terms.map(term => "ask {term} number").join(" "), terms.join(" + "))
  case = case_of(
    "{asks} decide a(P) rule a(P) if {sum} > 5 and {sum} > 6",
    "people p income_from_source_1(p) = 9",
  )
  var app = App.new(case)
  var session = ui.Session.new((60 + rng.below(100), 16 + rng.below(30)), theme)
  for (key, limit) in [(right, 5), (down, 6)] {
    session.send_keys(key)
    frame = render(edit session, edit app)
    expect ui.highlighted_text(frame).contains("income_from_source_0(p)")
    expect frame.text().contains("9 or more against {limit}")
  }
}

fn discount_case(ending: Str) -> Case {
  book = """
    ask lives_with(A, B) {ending}
    decide discount(P)
    rule shares(P) if lives_with(P, Q) and P != Q
    rule discount(P) unless shares(P)
    """
  case_of(book, "people tom, ida, sam")
}

test "a missing answer has its question added just if its wording leaves out a place" {
  (ending, expected) = each(
    (`mutual "Does {B} live with {A}?"`, "? Does tom live with NAME?"),
    (`"Does {B} live with you?"`, "? Does NAME live with you? (lives_with(tom, NAME))"),
  )
  (keys, name) = each((right, "ida"), ("{right}{down}", "sam"))
  expect small_screen(discount_case(ending), keys).1 == expected.replace("NAME", name)
}

test "a wording that names nobody says whose age it is on the screen, and is saved as it was" {
  book = """
    ask age(P) number "What is this person's age?"
    ask lives_with(A, B) mutual
    decide g(P)
    rule g(P) if lives_with(P, Q) and P != Q and age(Q) >= 18
    """
  case = case_of(book, "people tom, ida, sam every other lives_with = yes")
  expect small_screen(case, right).1 == "? What is this person's age? (age(ida))"
  expect small_screen(case, "{right}{down}").1 == "? What is this person's age? (age(sam))"
  expect small_screen(case, "{right}=").0.contains("│ What is this person's age? (age(ida))")
  expect small_screen(case, "{right}=3\r").1 == "What is this person's age? (age(ida)) 3"
  expect report.write_facts(App.new(case).inquiry, [0])
    .contains("held up by age(ida): What is this person's age?\n")
}

test "whatever its wording, a question is refused or shown with all of its people" (seed: u64) {
  var rng = random.new(seed), people: List<Text> = ["tom", "ida", "sam"]
  rng.shuffle(edit people)
  variables: List<Text> = copy ["A", "AB", "B"].map(name => "{name}")[..rng.below(4)]
  named = (variables + variables).filter(_ => rng.below(2) == 0)
  is_mutual = variables.size == 2 and rng.below(2) == 0
  is_complete = variables.all(variable => named.has(variable))

  // It has the variables outside braces too, where they name nobody.
  wording = "Is A or B{named.map(variable => " \{{variable}}").join("")} so"
  term = samples.Atom { name: "q", about: variables }
  ask = "ask {term} number {if is_mutual { "mutual" } else { "" }} \"{wording}\""
  book = "decide g rule g if {term} > 0 rule g if other\n{ask} ask other"
  case = case_of(book, "people {people.join(", ")}") catch mistake {
    expect is_mutual and not is_complete and mistake.line == 2
    return
  }

  expect is_complete or not is_mutual
  question = rng.below(case.questions.items.size - 1)
  asked = case.questions.items[question]
  var expected = wording
  for at, variable in variables {
    expected = expected.replace("\{{variable}}", asked.arguments[at])
  }

  if not is_complete { expected += " ({asked})" }

  keys = "{right}{down.repeat(question)}"
  expect small_screen(case, keys).1 == "? {expected}"
  expect large_screen(case, "{keys}=").contains("│ {expected} │")
  expect small_screen(case, "{keys}=0\r").1 == "{expected} 0"
}

test "Left returns to the choice of people that she left" {
  case = case_of(portal_rules, "people ada, ben, cleo")
  expect small_screen(case, "{right}{end}{right}{left}{up}n").0
    .contains("Set lives_with(ada, cleo) = no.")
}

test "altering and undoing keep her in the same group, or under the same rule" {
  (keys, notice) = each(
    ("2{down.repeat(6)}?{down}=60\r", "Set age(ida) = 60."),
    ("2]]]]{down}{down}yu{down}y", "Set student(dev) = yes."),
    ("{right}{down}?{down}{down}n", "Set lives_with(ada, cleo) = no."),
  )
  expect screen_after(keys).contains(notice)
}

test "she comes back to her row, after a step into it or a visit to another page" {
  expect highlighted_after("2{down}{right}yu{left}") == "? student(cleo)"
  expect highlighted_after("2]]]]{down}{down}12") == "cleo unknown"
}

test "once her copy has gone, she goes to the first that's left, and stays there" {
  expect highlighted_after("2{down}y") == "cleo yes"
  expect highlighted_after("2{down}yu") == "cleo unknown"
}

test "she stays under her rule when another of its conditions fails" {
  book = "ask age number decide g rule g if age >= 66\nrule g if age >= 16 and age <= 18"
  expect small_screen(case_of(book, "people p age = 20"), "{right}{down}=10\r").1 == "✗ age >= 16"
}

test "she returns to her choice of people, after an answer has failed them all" {
  book = "ask near(A, B) ask here(P) decide g(P) rule g(P) if near(P, Q) and here(P)"
  keys = "{right}{end}n{each("u", "y", "?", "{right}y{left}")}{up}n"
  expect small_screen(case_of(book, "people ada, ben, cleo"), keys).0
    .contains("Set near(ada, cleo) = no.")
}

// What's highlighted once she has pressed these keys.
fn press(edit session: ui.Session, edit app: App, keys: Str) -> Text {
  session.send_keys(keys, uses_alt: false)
  ui.highlighted_text(render(edit session, edit app)).words().list().join(" ")
}

test "dropped answers end the answers page, where she can read them but not alter them" {
  var app = example(), session = ui.Session.new((80, 24), theme)
  _ = press(edit session, edit app, "2{end}y{"{up}y".repeat(4)}")
  for name in ["resides_with", "lives_with"] {
    app.reload(
      case_of(
        portal_rules.replace("lives_with", name),
        portal_household.replace("lives_with", name),
      )
    )
    _ = press(edit session, edit app, "{end}[")
    expect render(edit session, edit app).text().contains("Dropped at a reload")
    for pair in ["ben, dev", "ben, ida", "cleo, dev", "cleo, ida", "dev, ida"] {
      expect press(edit session, edit app, "{right}n?=u") == "lives_with({pair}) yes"
      _ = press(edit session, edit app, down)
    }

    expect app.inquiry.altered_questions().is_empty() and app.draft is none
  }

  expect press(edit session, edit app, "[{up}") == "dev, ida no"
}

// Asks each of these names of two people, as a number.
fn asking(names: [Text]) -> Case {
  asks = names.map(name => "ask {name}(A, B) number").join(" ")
  case_of("{asks} ask x decide g rule g if x", "people ann, bo, cornelius every other x = no")
}

test "she can read every answer that was last dropped, however many and however long" (seed: u64) {
  var rng = random.new(seed), session = ui.Session.new((80, 24), theme)
  names = List.filled_by(4, at => "q{at}{"_long".repeat(rng.below(12))}")
  var app = App.new(asking(names)), given = Map<terms.Term, Int>(), expected = List<Text>()
  app.turn_to(:answers)
  for _ in 0..3 {
    for question, term in copy app.inquiry.case.questions.items {
      if term.name == "x" or rng.below(3) == 0 { continue }
      given[term] = if rng.below(4) == 0 { Int.max_value() } else { rng.below(100) }
      app.alter(question, :number(given[term]))
    }

    kept = names.filter(_ => rng.below(3) > 0)
    lost = given.filter((term, _) => not kept.has(term.name))
    if not lost.is_empty() {
      expected = lost.map((term, number) => "{term}{number}".replace(" ", "")).sorted()
    }

    given.retain((term, _) => kept.has(term.name))
    app.reload(asking(kept))
    _ = press(edit session, edit app, "{end}{up.repeat(expected.size)}")
    expect expected.map(_ => press(edit session, edit app, down).replace(" ", "")) == expected
    expect app.rows.entries.count(entry => entry.heading == "Dropped at a reload")
      == min(expected.size, 1)
  }
}
