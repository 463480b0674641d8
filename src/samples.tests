// Random rulebooks and households, and a slow model of what they should decide. The model calls
// none of the program's code.
import random { Rng }
import ./household { Answer }

const people = ["a", "b", "c"]
const variables = ["X", "Y", "Z"]

// Conclusion n is about 1 + n % 2 people. It may rely on those up to its level, n / 2, and deny
// those below it.
const conclusion_count = 6

// The arguments are positions in `variables`.
type Shape = here(Int) | near(Int, Int) | adult(Int) | older(Int, Int) | concluded(Int, Int, Int)

data Literal { shape: Shape, is_denied: Bool }

// The head's variables are X, or X and Y.
data SampleRule { head: Int, literals: List<Literal>, is_x_not_y: Bool }

// In `answers`, yes is 1 and no is 0.
pub data Sample { rules: List<SampleRule>, answers: Map<Text, Int> }

fn draw_literal(edit rng: Rng, head: Int, is_base: Bool) -> Literal {
  is_denied = rng.below(3) == 0
  scope = if is_denied { 1 + head % 2 } else { 3 }
  (x, y) = (rng.below(scope), rng.below(scope))
  usable = head / 2 * 2 + if is_denied { 0 } else { 2 }
  shape: Shape = match rng.below(if is_base or usable == 0 { 4 } else { 9 }) {
    0 => :here(x)
    1 => :near(x, y)
    2 => :adult(x)
    3 => :older(x, y)
    else => :concluded(rng.below(usable), x, y)
  }

  Literal { shape, is_denied }
}

pub fn Sample.new(seed: u64) -> Sample {
  var rng = random.new(seed), rules = List<SampleRule>(), answers = Map<Text, Int>()
  for at in 0..conclusion_count + rng.below(9) {
    is_base = at < conclusion_count
    head = if is_base { at } else { rng.below(conclusion_count) }
    literals = List.filled_by(1 + rng.below(3), _ => draw_literal(edit rng, head, is_base))
    rules.push(SampleRule { head, literals, is_x_not_y: head % 2 == 1 and rng.below(3) == 0 })
  }

  for one in people {
    if rng.below(3) > 0 { answers["here({one})"] = rng.below(2) }
    if rng.below(3) > 0 { answers["age({one})"] = 17 + rng.below(3) }
    for other in people {
      if one <= other and rng.below(3) > 0 { answers["near({one}, {other})"] = rng.below(2) }
    }
  }

  Sample { rules, answers }
}

pub fn draw_answer(edit rng: Rng, question_name: Str) -> Answer {
  if question_name == "age" { return :number(17 + rng.below(3)) }
  if rng.below(2) == 0 { :yes } else { :no }
}

fn conclusion_text(number: Int, x: Str, y: Str) -> Text {
  if number % 2 == 0 { "c{number}({x})" } else { "c{number}({x}, {y})" }
}

fn Literal.text(self) -> Text {
  check: Text = match @shape {
    :here(x) => "here({variables[x]})"
    :near(x, y) => "near({variables[x]}, {variables[y]})"
    :adult(x) => "age({variables[x]}) >= 18"
    :older(x, y) => "age({variables[x]}) > age({variables[y]})"
    :concluded(number, x, y) => conclusion_text(number, variables[x], variables[y])
  }

  if @is_denied { "not {check}" } else { check }
}

pub fn Sample.rules_text(self) -> Text {
  var text = "ask here(P) ask near(A, B) mutual ask age(P) number\n"
  for number in 0..conclusion_count { text += "decide {conclusion_text(number, "X", "Y")} " }
  for rule in @rules {
    conditions = rule.literals.map(literal => literal.text()).join(" and ")
    text += "\nrule {conclusion_text(rule.head, "X", "Y")} if {conditions}"
    if rule.is_x_not_y { text += " and X != Y" }
  }

  text
}

pub fn Sample.household_text(self) -> Text {
  var text = "people {people.join(", ")}"
  for question, value in @answers {
    answer: Text = if question.starts_with("age") {
      "{value}"
    } else if value == 1 {
      "yes"
    } else {
      "no"
    }

    text += "\n{question} = {answer}"
  }

  text
}

// The facts that are certain, and those that the missing answers might allow.
pub data Model { certain: Set<Text> = Set(), possible: Set<Text> = Set() }

pub fn Model.verdict(self, fact: Str) -> Str {
  if @certain.has(fact) { "yes" } else if @possible.has(fact) { "open" } else { "no" }
}

// Returns none if it can't be told.
fn Sample.value(self, shape: Shape, cast: [Str], model: Model) -> Bool? {
  match shape {
    :here(x) => (try @answers.get("here({cast[x]})")) == 1
    :near(x, y) => (try @answers.get("near({[cast[x], cast[y]].sorted().join(", ")})")) == 1
    :adult(x) => (try @answers.get("age({cast[x]})")) >= 18
    :older(x, y) => (try @answers.get("age({cast[x]})")) > (try @answers.get("age({cast[y]})"))
    :concluded(number, x, y) => {
      verdict = model.verdict(conclusion_text(number, cast[x], cast[y]))
      if verdict == "open" { none } else { verdict == "yes" }
    }
  }
}

pub fn Sample.model(self) -> Model {
  var model = Model {}
  for level in 0..conclusion_count / 2 {
    loop {
      known = model.certain.size + model.possible.size
      for rule in @rules.filter(each_rule => each_rule.head / 2 == level) {
        for n in 0..27 {
          cast = [people[n / 9], people[n / 3 % 3], people[n % 3]]
          if rule.is_x_not_y and cast[0] == cast[1] { continue }
          values = rule.literals.map(
            literal => @value(literal.shape, cast, model).map(value => value != literal.is_denied)
          )
          head = conclusion_text(rule.head, cast[0], cast[1])
          if values.all(value => value == true) { model.certain.add(head) }
          if values.all(value => value != false) { model.possible.add(head) }
        }
      }

      if model.certain.size + model.possible.size == known { break }
    }
  }

  model
}
