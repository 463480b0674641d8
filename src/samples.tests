// Random rulebooks and households, with every form that the two files allow. model.tests says what
// they should decide.
import random { Rng }
import ./household { Answer }

// These differ in case, and one begins another, since a mutual question sorts its people.
const names: List<Text> = ["al", "ali", "Bo", "cy", "zoë"]
const variables: List<Text> = ["X", "Y", "Z"]
const symbols: List<Text> = ["<", "<=", ">", ">=", "=", "!="]

pub table Question | arity: Size | is_number: Bool | is_mutual: Bool {
  funded           | 0           | false           | false
  limit            | 0           | true            | false
  here             | 1           | false           | false
  age              | 1           | true            | false
  parent           | 2           | false           | false
  owes             | 2           | true            | false
  near             | 2           | false           | true
  distance         | 2           | true            | true
}

pub fn question_named(name: Str) -> Question {
  Question.from_name(name) else panic("samples don't ask {name}")
}

// A question, a conclusion or a figure, about some variables or people.
pub data Atom { name: Text, about: List<Text> }

pub fn is_figure(name: Str) -> Bool { name.starts_with("fig") }

// With no atom it's a constant, and with no number it's written without `*`.
pub data Addend { number: Int?, atom: Atom?, is_deducted: Bool = false }

pub type Check =
  | answered(Atom)
  | concluded(Atom)
  | against_number(Atom, Text, Int)
  | against_answer(Atom, Text, Atom)
  | sums(List<Addend>, Text, List<Addend>)
  | different(Text, Text)

pub data Literal { check: Check, is_denied: Bool }

// The conditions follow `if`, and the exceptions follow `unless`. A figure has a variable that's
// counted, and a total has an amount too.
pub data SampleRule {
  head: Atom,
  counted: Text? = none,
  amount: Atom? = none,
  conditions: List<Literal> = [],
  exceptions: List<Check> = [],
}

// A line of the household. One that's about nobody in particular is for `every other`.
pub data Line { name: Text, about: List<Text>?, answer: Answer? }

pub data Heading { name: Text, arity: Size }

// In both files, the item at index n of `rules` or `lines` is on line n + 2.
pub data Sample {
  conclusions: List<Heading>,
  figures: List<Heading>,
  decisions: List<Heading>,
  rules: List<SampleRule>,
  people: List<Text>,
  lines: List<Line>,
}

// Rules that are always accepted. The conclusions come in pairs, which may rely on each other and
// deny only earlier pairs, and each has one rule that relies on earlier pairs alone.
pub fn Sample.new(seed: u64) -> Sample { draw_layers(seed, has_figures: false) }

// The same, with sums too, and with a figure before each pair that may rely on all that's earlier.
pub fn Sample.with_figures(seed: u64) -> Sample { draw_layers(seed, has_figures: true) }

// A test that calls this runs once without figures, and once with them.
pub fn Sample.of_each_kind(seed: u64) -> Sample {
  draw_layers(seed, has_figures: each(false, true))
}

fn draw_layers(seed: u64, has_figures: Bool) -> Sample {
  var rng = random.new(seed), rules = List<SampleRule>(), earlier = List<Heading>()
  conclusions = draw_conclusions(edit rng, 6)
  for pair in conclusions.chunks(2) {
    if has_figures {
      figure = Heading { name: "fig{earlier.size}", arity: rng.below(3) }
      rules.push(draw_figure(edit rng, figure, earlier))
      earlier.push(figure)
    }

    for head in pair {
      rules.push(draw_rule(edit rng, head, earlier, earlier))
      for _ in 0..rng.below(3) {
        usable: List<Heading> = if rng.below(3) == 0 { earlier + pair } else { pair }
        rules.push(draw_rule(edit rng, head, usable, earlier))
      }
    }

    earlier.extend(pair)
  }

  draw_sample(edit rng, conclusions, rules)
}

// Rules that may rely on or deny any conclusion, so that they're often rejected for a circle. They
// have no other mistake.
pub fn Sample.tangled(seed: u64) -> Sample {
  var rng = random.new(seed), rules = List<SampleRule>()
  conclusions = draw_conclusions(edit rng, 1 + rng.below(6))
  for head in conclusions {
    for _ in 0..1 + rng.below(2) {
      // Few rules may name their own conclusion, or most circles would have just one link.
      usable = conclusions.filter(other => other != head or rng.below(8) == 0)
      deniable = usable.first_items(rng.below(3))
      rules.push(draw_rule(edit rng, head, usable, deniable))
    }
  }

  draw_sample(edit rng, conclusions, rules)
}

// Sound rules, but for one figure that's drawn again and may rely on anything.
pub fn Sample.with_tangled_figure(seed: u64) -> Sample {
  var sample = Sample.with_figures(seed), rng = random.new(seed)
  figure = one_of(edit rng, sample.figures)
  for edit rule in sample.rules {
    if rule.head.name == figure.name {
      rule = draw_figure(edit rng, figure, sample.conclusions + sample.figures)
    }
  }

  sample
}

fn draw_sample(
  edit rng: Rng,
  take conclusions: List<Heading>,
  take rules: List<SampleRule>,
) -> Sample {
  var people = copy names
  rng.shuffle(edit people)
  people.truncate(1 + rng.below(4))
  rng.shuffle(edit conclusions)
  rng.shuffle(edit rules)
  decisions = copy conclusions[rng.below(conclusions.size)..]
  figures = rules.filter(rule => rule.counted is not none).map(rule => rule.heading())
  Sample { conclusions, figures, decisions, rules, lines: draw_lines(edit rng, people), people }
}

fn one_of<T: Copy + Owned>(edit rng: Rng, choices: [T]) -> T { choices[rng.below(choices.size)] }

fn draw_conclusions(edit rng: Rng, count: Size) -> List<Heading> {
  List.filled_by(count, at => Heading { name: "c{at}", arity: rng.below(3) })
}

// Returns none if each of the headings needs a variable, and there's none to give it.
fn draw_atom(edit rng: Rng, headings: [Heading], scope: [Text]) -> Atom? {
  fitting = headings.filter(heading => heading.arity == 0 or not scope.is_empty())
  heading = try rng.choice(fitting)
  Atom { name: heading.name, about: List.filled_by(heading.arity, _ => one_of(edit rng, scope)) }
}

fn draw_question(edit rng: Rng, scope: [Text], is_number: Bool) -> Atom {
  headings = Question.all
    .filter(question => question.is_number == is_number)
    .map(question => Heading { name: question.name, arity: question.arity })
  draw_atom(edit rng, headings, scope) else panic("each kind has a question about nobody")
}

fn draw_number(edit rng: Rng, figures: [Heading], scope: [Text]) -> Atom {
  if rng.below(3) > 0 and draw_atom(edit rng, figures, scope) is some(atom) { return atom }
  draw_question(edit rng, scope, is_number: true)
}

fn draw_sums(edit rng: Rng, figures: [Heading], scope: [Text]) -> Check {
  var addends = List.filled_by(2 + rng.below(4), at => {
    if at > 0 and rng.below(2) == 0 { return Addend { number: rng.below(4), atom: none } }
    number: Int? = if rng.below(3) == 0 { rng.below(3) } else { none }
    Addend { number, atom: draw_number(edit rng, figures, scope) }
  })

  rng.shuffle(edit addends)
  middle = 1 + rng.below(addends.size - 1)
  for at in 1..addends.size {
    if at != middle { addends[at].is_deducted = rng.below(2) == 0 }
  }

  :sums(loadable(addends[..middle]), one_of(edit rng, symbols), loadable(addends[middle..]))
}

// A side of constants can't deduct more than is there, so such a part is added instead.
fn loadable(take side: List<Addend>) -> List<Addend> {
  if side.any(addend => addend.atom is not none) { return side }
  var total = 0
  for edit addend in side {
    number = addend.number else panic("a part with no atom is a constant")
    if number > total { addend.is_deducted = false }
    total += if addend.is_deducted { -number } else { number }
  }

  side
}

fn draw_check(edit rng: Rng, headings: [Heading], scope: [Text]) -> Check {
  figures = headings.filter(heading => is_figure(heading.name))
  if not figures.is_empty() and rng.below(3) == 0 { return draw_sums(edit rng, figures, scope) }

  conclusions = headings.filter(heading => not is_figure(heading.name))
  if rng.below(5) < 3 and draw_atom(edit rng, conclusions, scope) is some(atom) {
    return :concluded(atom)
  }

  if rng.below(2) == 0 {
    return :answered(draw_question(edit rng, scope, is_number: false))
  }

  (left, symbol) = (draw_question(edit rng, scope, is_number: true), one_of(edit rng, symbols))
  if rng.below(2) == 0 { return :against_number(left, symbol, 1) }
  :against_answer(left, symbol, draw_question(edit rng, scope, is_number: true))
}

fn draw_rule(
  edit rng: Rng,
  heading: Heading,
  usable: [Heading],
  deniable: [Heading],
) -> SampleRule {
  head = draw_atom(edit rng, [heading], variables) else panic("there are variables")
  with_conditions(edit rng, SampleRule { head }, usable, deniable)
}

fn draw_figure(edit rng: Rng, heading: Heading, usable: [Heading]) -> SampleRule {
  var order = copy variables
  rng.shuffle(edit order)
  counted = order[heading.arity]
  var figure = SampleRule {
    head: Atom { name: heading.name, about: order[..heading.arity] },
    counted,
  }

  figures = usable.filter(other => is_figure(other.name))
  amount = draw_number(edit rng, figures, order[..heading.arity + 1])
  if amount.about.has(counted) { figure.amount = amount }
  with_conditions(edit rng, figure, usable, usable)
}

fn with_conditions(
  edit rng: Rng,
  take rule: SampleRule,
  usable: [Heading],
  deniable: [Heading],
) -> SampleRule {
  for _ in 0..one_of(edit rng, [0, 1, 1, 1, 2, 2, 3]) {
    rule.conditions.push(Literal {
      check: draw_check(edit rng, usable, variables),
      is_denied: false,
    })
  }

  // A denial or a `!=` may only use the variables that have been introduced by now.
  scope = rule.variables()
  if rng.below(4) == 0 {
    rule.conditions.push(Literal { check: draw_check(edit rng, deniable, scope), is_denied: true })
  }

  if (rule.conditions.is_empty() and rule.counted is none) or rng.below(4) == 0 {
    rule.exceptions = List.filled_by(1 + rng.below(3), _ => draw_check(edit rng, deniable, scope))
  }

  while scope.size > 1 and rng.below(3) == 0 {
    check = Check.different(one_of(edit rng, scope), one_of(edit rng, scope))
    rule.conditions.push(Literal { check, is_denied: false })
  }

  rng.shuffle(edit rule.conditions)
  rule
}

// Numbers are from 0 to 2, so comparisons often tie.
pub fn draw_answer(edit rng: Rng, question_name: Str) -> Answer {
  if question_named(question_name).is_number { return :number(rng.below(3)) }
  if rng.below(2) == 0 { :yes } else { :no }
}

pub fn draw_answer_or_unknown(edit rng: Rng, question_name: Str) -> Answer? {
  if rng.below(5) == 0 { none } else { draw_answer(edit rng, question_name) }
}

fn draw_lines(edit rng: Rng, people: [Text]) -> List<Line> {
  var lines = List<Line>()
  quarters_stated = 1 + rng.below(4)
  for question in Question.all {
    name = question.name
    if rng.below(3) == 0 {
      lines.push(Line { name, about: none, answer: draw_answer_or_unknown(edit rng, name) })
    }

    for about in choices(people, question.arity) {
      if question.is_mutual and not about.is_sorted() { continue }
      if rng.below(4) >= quarters_stated { continue }

      // An answer may be repeated, and a mutual one may be written in either order each time.
      answer = draw_answer_or_unknown(edit rng, name)
      for _ in 0..one_of(edit rng, [1, 1, 1, 2]) {
        is_reversed = question.is_mutual and rng.below(2) == 0
        lines.push(Line { name, about: if is_reversed { about.reversed() } else { about }, answer })
      }
    }
  }

  rng.shuffle(edit lines)
  lines
}

// Every way to fill some places with people.
pub fn choices(people: [Text], places: Size) -> List<List<Text>> {
  if places == 0 { return [[]] }
  choices(people, places - 1).flat_map(start => people.map(person => start + [person]))
}

pub fn Check.atoms(self) -> List<Atom> {
  match self {
    :answered(atom) | :concluded(atom) | :against_number(atom, _, _) => [atom]
    :against_answer(left, _, right) => [left, right]
    :sums(left, _, right) => (left + right).filter_map(addend => addend.atom)
    :different(_, _) => []
  }
}

// Whether it has a figure, `+`, `-` or `*`.
pub fn Check.has_ranges(self) -> Bool {
  text = @text()
  ["+", "-", "*"].any(sign => text.contains(sign)) or @atoms().any(atom => is_figure(atom.name))
}

pub fn Literal.with_addends(self, replaced: fn(Addend) -> Addend) -> Literal {
  :sums(left, symbol, right) = @check else return self
  Literal { ..self, check: :sums(left.map(replaced), symbol, right.map(replaced)) }
}

pub fn Literal.with_atoms(self, replaced: fn(Atom) -> Atom) -> Literal {
  check: Check = match @check {
    :answered(atom) => :answered(replaced(atom))
    :concluded(atom) => :concluded(replaced(atom))
    :against_number(left, symbol, right) => :against_number(replaced(left), symbol, right)
    :against_answer(left, symbol, right) => :against_answer(replaced(left), symbol, replaced(right))
    :sums(_, _, _) =>
      return @with_addends(addend => Addend { ..addend, atom: addend.atom.map(replaced) })
    :different(one, other) => :different(one, other)
  }

  Literal { check, is_denied: @is_denied }
}

pub fn SampleRule.literals(self) -> List<Literal> {
  @conditions + @exceptions.map(check => Literal { check, is_denied: true })
}

fn SampleRule.heading(self) -> Heading { Heading { name: @head.name, arity: @head.about.size } }

// What the conditions decide. For a figure, that's whether one more person is in it.
pub fn SampleRule.goal(self) -> Atom {
  if @counted is some(variable) { @head.and_person(variable) } else { @head }
}

pub fn Atom.and_person(self, person: Text) -> Atom {
  Atom { name: @name, about: @about + [person] }
}

// In the order that they're first written.
pub fn SampleRule.variables(self) -> List<Text> {
  var found = Set.of(@goal().about)
  for literal in @literals() {
    if literal.check is :different(one, other) { found.extend([one, other]) }
    for atom in literal.check.atoms() { found.extend(atom.about) }
  }

  found.keys()
}

pub Atom is Shown {
  fn text(self) -> Text {
    if @about.is_empty() { @name } else { "{@name}({@about.join(", ")})" }
  }
}

fn sum_text(addends: [Addend]) -> Text {
  texts = addends.map(addend => {
    factors = [addend.number.map(number => "{number}"), addend.atom.map(atom => atom.text())]
    sign = if addend.is_deducted { "-" } else { "+" }
    "{sign} {factors.filter_map(factor => factor).join(" * ")}"
  })

  texts.join(" ").trim_prefix("+ ")
}

fn Check.text(self) -> Text {
  match self {
    :answered(atom) | :concluded(atom) => "{atom}"
    :against_number(left, symbol, right) => "{left} {symbol} {right}"
    :against_answer(left, symbol, right) => "{left} {symbol} {right}"
    :sums(left, symbol, right) => "{sum_text(left)} {symbol} {sum_text(right)}"
    :different(one, other) => "{one} != {other}"
  }
}

pub fn Literal.text(self) -> Text {
  if @is_denied { "not {@check.text()}" } else { @check.text() }
}

pub fn SampleRule.text(self) -> Text {
  var text: Text = match (@counted, @amount) {
    (none, _) => "rule {@head}"
    (some(variable), none) => "count {@head} of {variable}"
    (some(_), some(amount)) => "total {@head} of {amount}"
  }

  for at, literal in @conditions {
    text += " {if at == 0 { "if" } else { "and" }} {literal.text()}"
  }

  for at, check in @exceptions {
    text += " {if at == 0 { "unless" } else { "or" }} {check.text()}"
  }

  text
}

fn declared(name: Str, arity: Size) -> Atom { Atom { name, about: variables[..arity] } }

pub fn Sample.rules_text(self) -> Text {
  var text = ""
  for question in Question.all {
    text += "ask {declared(question.name, question.arity)} "
    if question.is_number { text += "number " }
    if question.is_mutual { text += "mutual " }
  }

  for heading in @decisions { text += "decide {declared(heading.name, heading.arity)} " }
  for rule in @rules { text += "\n{rule.text()}" }
  text
}

pub fn written(answer: Answer?) -> Text {
  match answer else return "unknown" {
    :yes => "yes"
    :no => "no"
    :number(number) => "{number}"
  }
}

pub fn Sample.household_text(self) -> Text {
  var text = "people {@people.join(", ")}"
  for line in @lines {
    question: Text = match line.about {
      some(about) => Atom { name: line.name, about }.text()
      none => "every other {line.name}"
    }

    text += "\n{question} = {written(line.answer)}"
  }

  text
}
