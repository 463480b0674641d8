import ./helpers { mistake_in }

const asks =
  "ask age(P) number ask here(P) ask near(A, B) mutual ask parent(A, B) decide a rule a if here(P)"

// The answers begin at line 2.
fn with_answers(answers: Str) -> Household {
  parse("people bo, Zoë\n{answers}", rulebook.parse(asks))
}

fn Household.answer_to(self, name: Str, people: List<Text>) -> Answer? {
  statement = try @statement_for(Term { name, arguments: people })
  statement.answer
}

fn problem(answers: Str) -> Text {
  mistake_in(() => { _ = with_answers(answers) })
}

test "what the file doesn't say is missing" {
  household = with_answers("age(bo) = 0 here(Zoë) = no parent(bo, Zoë) = yes")
  expect household.answer_to("age", ["bo"]) == :number(0)
    and household.answer_to("here", ["Zoë"]) == :no
  expect household.answer_to("here", ["bo"]) is none
    and household.answer_to("parent", ["Zoë", "bo"]) is none
}

test "`every other` covers only its own question, and yields to any line for one" {
  household =
    with_answers("every other parent = no parent(bo, Zoë) = yes parent(Zoë, bo) = unknown")
  expect household.answer_to("parent", ["bo", "bo"]) == :no
  expect household.answer_to("parent", ["bo", "Zoë"]) == :yes
  expect household.answer_to("parent", ["Zoë", "bo"]) is none
    and household.answer_to("here", ["bo"]) is none
}

test "an answer may be repeated, but not contradicted" {
  expect problem("near(bo, Zoë) = yes\nnear(Zoë, bo) = yes") == "accepted"
  expect problem("near(bo, Zoë) = yes\nnear(Zoë, bo) = no")
    == "3: this contradicts line 2, which says yes"
  expect problem("every other age = 1\nevery other age = 2")
    == "3: this contradicts line 2, which says 1"
}

test "an answer has to fit a question" {
  expect problem("aeg(bo) = 3") == "2: the rules don't ask `aeg`"
  expect problem("a = yes") == "2: the rules don't ask `a`"
  expect problem("age(al) = 3") == "2: `al` isn't one of the people"
  expect problem("age = 3") == "2: `age` is about 1 person, unlike `age`"
  expect problem("age(bo) = no") == "2: expected a whole number or `unknown`, but found `no`"
  expect problem("age(bo) = -1") == "2: expected a whole number or `unknown`, but found `-`"
  expect problem("age(bo) = 12,000") == "2: expected a name, but found `,`"
  expect problem("here(bo) = 1") == "2: expected `yes`, `no` or `unknown`, but found `1`"
}

test "an answer that goes wrong on a later line is a mistake there" {
  expect problem("age(bo) =\nold\nhere(bo) = no")
    == "3: expected a whole number or `unknown`, but found `old`"
  expect problem("every other\nage = 3\n)") == "4: expected a name, but found `)`"
  expect problem("every other age(bo) = 3") == "2: expected `=`, but found `(`"
}

test "the people come first, once each" {
  expect parse("people bo, bo", rulebook.parse(asks)) fails Mistake { line: 1, .. }
  expect parse("", rulebook.parse(asks)) fails Mistake { line: 1, .. }
}

test "no text makes the household's reader panic" (text: Text) {
  _ = problem(each("", "age(bo) = ") + text)
}
