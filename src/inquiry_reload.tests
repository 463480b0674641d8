import random
import ./engine { Truth }
import ./helpers { case_of }
import ./samples

test "a reload keeps an altered answer by its name, unless its question has gone or changed" {
  rules = "decide a rule a if x ask x"
  var inquiry =
    Inquiry.new(case_of("{rules} ask gone ask kind ask near(A, B)", "people p, q x = yes"))
  inquiry.alter(0, none)
  for question in [1, 2, 5] { inquiry.alter(question, :no) }
  edited = case_of("ask near(A, B) mutual ask kind number {rules}", "people q, p x = yes")
  fresh = Reload(inquiry, edited).after
  expect fresh.altered_questions().map(
    question => (fresh.case.questions.items[question].text(), fresh.outcome.answers[question])
  ) == [("x", none), ("near(p, q)", :no)]
}

// The file doesn't say whether Ada and Ben live together.
fn sharing_case(mutual: Str) -> Case {
  case_of(
    "ask near(A, B) {mutual} decide shares(P) rule shares(P) if near(P, Q) and P != Q",
    "people ada, ben",
  )
}

fn Inquiry.alter_near(edit self, people: List<Text>, answer: Answer) {
  question = @case.find_question(Term { name: "near", arguments: people }) else panic("it's asked")
  @alter(question, answer)
}

fn Inquiry.verdicts(self) -> List<Truth> { @case.decisions.map(fact => @outcome.truth(fact)) }

test "an altered answer still covers both orders when its question stops being mutual" {
  var inquiry = Inquiry.new(sharing_case("mutual"))
  inquiry.alter_near(["ben", "ada"], :yes)
  reload = Reload(inquiry, sharing_case(""))
  expect reload.after.verdicts() == [:yes, :yes] and reload.dropped.is_empty()
}

test "altered answers that disagree decide nothing when their question becomes mutual" {
  var inquiry = Inquiry.new(sharing_case(""))
  inquiry.alter_near(["ada", "ben"], :yes)
  inquiry.alter_near(["ben", "ada"], :no)
  reload = Reload(inquiry, sharing_case("mutual"))
  expect reload.after.verdicts() == [:open, :open]
  expect reload.dropped == inquiry.altered_questions()
}

// The same few names are asked in every form, or not at all, of changing people and with changing
// answers. So any two of these are like the files before and after an edit.
fn draw_version(edit rng: random.Rng) -> Case {
  var people: List<Text> = ["p", "q", "r"]
  rng.shuffle(edit people)
  var rules = "ask x decide a rule a if x"
  var home: Text = "people {people[rng.below(2)..].join(", ")}"
  for name in ["j", "k"] {
    if rng.below(8) == 0 { continue }
    is_number = rng.below(4) == 0
    (about, mutual) = match rng.below(7) {
      0 => ("(A)", "")
      1..=3 => ("(A, B)", "")
      else => ("(A, B)", "mutual")
    }

    rules += " ask {name}{about} {if is_number { "number" } else { "" }} {mutual}"
    home += " every other {name} = {samples.written(draw_answer(edit rng, is_number))}"
  }

  case_of(rules, home)
}

fn draw_answer(edit rng: random.Rng, is_number: Bool) -> Answer? {
  samples.draw_answer_or_unknown(edit rng, if is_number { "age" } else { "here" })
}

fn draw_altered(edit rng: random.Rng) -> Inquiry {
  var inquiry = Inquiry.new(draw_version(edit rng))
  for _ in 0..rng.below(20) {
    question = rng.below(inquiry.outcome.answers.size)
    inquiry.alter(question, draw_answer(edit rng, inquiry.case.is_number(question)))
  }

  inquiry
}

test "after a reload, each answer is the one that she gave it, or else the file's" (seed: u64) {
  var rng = random.new(seed)
  inquiry = draw_altered(edit rng)
  edited = draw_version(edit rng)
  var expected = edited.supplied_answers()
  for question, term in edited.questions.items {
    orders = [term, Term { ..term, arguments: term.arguments.reversed() }].filter(
      order => edited.find_question(order) == question
    )
    given = orders
      .filter_map(order => inquiry.case.find_question(order))
      .filter(
        was => inquiry.is_altered(was) and inquiry.case.is_number(was) == edited.is_number(question)
      )
      .map(was => inquiry.outcome.answers[was])
    if given.size > 0 and given[0] == given[given.size - 1] { expected[question] = given[0] }
  }

  expect Reload(inquiry, edited).after.outcome.answers == expected
}

test "undo takes back the last alteration, though she has reloaded since" {
  case = case_of("ask m number ask n number decide a rule a if m < n", "people p m = 1 n = 2")
  var inquiry = Inquiry.new(case)
  for (question, number) in [(0, 5), (1, 6), (0, 7)] { inquiry.alter(question, :number(number)) }
  var fresh = Reload(inquiry, case).after
  expect fresh.undo() == 0
  expect fresh.outcome.answers == [:number(5), :number(6)]
}

test "after a reload, undo goes back through what she'd have got by reloading sooner" (seed: u64) {
  var rng = random.new(seed)
  var inquiry = draw_altered(edit rng)
  edited = if rng.below(3) == 0 { inquiry.case.value } else { draw_version(edit rng) }
  var fresh = Reload(inquiry, edited).after
  while inquiry.undo() is not none {
    sooner = Reload(inquiry, edited).after.outcome.answers
    differences = List.filled_by(sooner.size, at => sooner[at] != fresh.outcome.answers[at])
    for _ in 0..differences.count(differs => differs) { _ = fresh.undo() }
    expect fresh.outcome.answers == sooner
  }

  expect fresh.undo() is none
}
