// The asks, decisions and rules of a rules file: what each refers to, and how it's written out.
// Reading them is for syntax.stet.
import ./terms { Term, Whole }

// A symbol comes before any that it starts with, since they're tried in this order.
pub table Comparison | symbol: Str {
  at_most            | "<="
  below              | "<"
  at_least           | ">="
  above              | ">"
  equal              | "="
  unequal            | "!="
}

pub type Amount = constant(Whole) | named(Term) | multiple(Whole, Term)

// Each side of a comparison is one or more of these, joined by `+` or `-`. Its line is the one that
// its sign is on, if it has one.
pub data Operand { amount: Amount, is_deducted: Bool = false, line: Int }

pub type Check =
  | fact(Term)  // a yes-or-no answer, or a conclusion
  | compare(List<Operand>, Comparison, List<Operand>)
  | different(Text, Text)

// A condition of a rule. One that follows `not` or `unless` is denied.
pub data Clause { check: Check, is_denied: Bool, line: Int }

// What a figure adds up, as it's written after `of`.
pub type Tally = count(Text) | total(Term)

// One that has a tally defines a figure, and its clauses say who's in.
pub data Rule { head: Term, tally: Tally? = none, clauses: List<Clause>, line: Int }

pub type AnswerKind = yes_or_no | number

// A question that can be asked of any people. If it's mutual, their order doesn't matter.
pub data Ask { term: Term, kind: AnswerKind, is_mutual: Bool, wording: Text?, line: Int }

pub data Decide { term: Term, line: Int }

// Both orders of a mutual question are the same question.
pub fn Ask.question_for(self, people: [Text]) -> Term {
  Term { name: @term.name, arguments: if @is_mutual { people.sorted() } else { copy people } }
}

// The question as it would be put to these people.
pub fn Ask.worded_for(self, people: [Text]) -> Text {
  var text = copy @wording else return "{@question_for(people)}?"
  for at, variable in @term.arguments { text = text.replace("\{{variable}}", people[at]) }
  text
}

// Whether `worded_for` names all of the people.
pub fn Ask.names_every_place(self) -> Bool {
  wording = @wording else return true
  @term.arguments.all(variable => wording.contains("\{{variable}}"))
}

fn Operand.term(self) -> Term? {
  if @amount is :named(term) | :multiple(_, term) { term } else { none }
}

pub fn Check.terms(self) -> List<Term> {
  match self {
    :fact(term) => [term]
    :compare(left, _, right) => (left + right).filter_map(operand => operand.term())
    :different(_, _) => []
  }
}

pub fn Check.variables(self) -> List<Text> {
  if self is :different(one, other) { return [one, other] }
  @terms().flat_map(term => term.arguments)
}

pub fn Rule.is_figure(self) -> Bool { @tally is not none }

// The head's variables and then, in a figure, the person counted. Each is there once.
pub fn Rule.fixed_variables(self) -> List<Text> {
  tallied: List<Text> = match @tally {
    none => []
    some(:count(variable)) => [variable]
    some(:total(amount)) => amount.arguments
  }

  Set.of(@head.arguments + tallied).keys()
}

// Each variable once, with the fixed ones first.
pub fn Rule.variables(self) -> List<Text> {
  Set.of(@fixed_variables() + @clauses.flat_map(clause => clause.check.variables())).keys()
}

// A term that a rule relies on, and the kind of value that it has to have there.
pub data Reference { term: Term, kind: AnswerKind, is_denied: Bool, line: Int }

spec fn adds_up(side: [Operand], name: Text) -> Bool {
  any operand in side {
    operand.amount is :named(term) | :multiple(_, term) and term.name == name
  }
}

pub spec fn Clause.is_about(self, name: Text) -> Bool {
  match @check {
    :fact(term) => term.name == name
    :compare(left, _, right) => adds_up(left, name) or adds_up(right, name)
    :different(_, _) => false
  }
}

pub spec fn Rule.totals(self, name: Text) -> Bool {
  @tally is some(:total(term)) and term.name == name
}

fn Clause.references(self) -> List<Reference> {
  claim every name: Text {
    if @is_about(name) {
      any found in result { found.term.name == name and found.is_denied == @is_denied }
    }
  }

  kind: AnswerKind = if @check is :fact(_) { :yes_or_no } else { :number }
  @check.terms().map(term => Reference { term, kind, is_denied: @is_denied, line: @line })
}

pub fn Rule.references(self) -> List<Reference> {
  claim every name: Text {
    if @totals(name) {
      any found in result { found.term.name == name }
    }
  }

  claim every name: Text {
    every clause in @clauses {
      if clause.is_about(name) {
        any found in result {
          found.term.name == name and found.is_denied == clause.is_denied
        }
      }
    }
  }

  conditions = @clauses.flat_map(clause => clause.references())
  some(:total(term)) = @tally else return conditions
  [Reference { term, kind: :number, is_denied: false, line: @line }] + conditions
}

fn side_text(side: [Operand], replaced: fn(Term) -> Term) -> Text {
  var text = ""
  for at, operand in side {
    if at > 0 {
      text += if operand.is_deducted { " - " } else { " + " }
    }

    text += match operand.amount {
      :constant(number) => "{number}"
      :named(term) => "{replaced(term)}"
      :multiple(factor, term) => "{factor} * {replaced(term)}"
    }
  }

  text
}

// Writes the clause with each of its terms replaced, as when its variables stand for people.
pub fn Clause.text_for(self, replaced: fn(Term) -> Term) -> Text {
  check: Text = match @check {
    :fact(term) => "{replaced(term)}"
    :compare(left, comparison, right) =>
      "{side_text(left, replaced)} {comparison.symbol} {side_text(right, replaced)}"
    :different(one, other) => "{one} != {other}"
  }

  if @is_denied { "not {check}" } else { check }
}

pub Rule is Shown {
  fn text(self) -> Text {
    start: Text = match @tally {
      none => "{@head}"
      some(:count(variable)) => "count {@head} of {variable}"
      some(:total(amount)) => "total {@head} of {amount}"
    }

    if @clauses.is_empty() { return start }
    "{start} if {@clauses.map(clause => clause.text_for(term => term)).join(" and ")}"
  }
}
