// Applies the rules to a household's people. This numbers every question, fact and figure. It
// doesn't look at the answers, so the numbers hold however those are altered.
part grounding_order

import ./engine { Condition, Plan, Way }
import ./givens { Part, Source, Test }
import ./household { Answer, Household }
import ./rulebook { Conclusion, Rulebook }
import ./rules { Clause, Operand, Rule }
import ./terms { Mistake, Term }
import ./workload

// One of a conclusion's rules, with the `choice`th way of choosing people for its variables. A
// figure has only one rule, its definition.
pub data Application { rule: Size = 0, choice: Size }

// A person whom a figure may count. There's a way for each choice of the remaining variables, and
// `applications` says where each comes from.
pub data Member { amount: Source, ways: List<Way> = [], applications: List<Application> = [] }

// It has a member for each person, in the household's order.
pub data Figure { stage: Size, members: List<Member> }

pub type Case {
  pub readonly book: Rulebook,
  pub readonly household: Household,
  pub readonly questions: Numbering<Term>,
  pub readonly facts: Numbering<Term>,
  pub readonly figures: Numbering<Term>,
  // How each of those figures is worked out.
  pub readonly definitions: List<Figure>,
  pub readonly tests: List<Test>,
  pub readonly plan: Plan,
  // Where each way of each fact in the plan comes from. They're in the order of its rules.
  pub readonly applications: List<List<Application>>,
  // The facts that are entitlements.
  pub readonly decisions: List<Size>,
}
  claim is_in_order(@plan, @tests, @definitions)

// Distinct items, numbered from 0 in the order that they were added.
pub type Numbering<T: Key + Copy + Owned> {
  pub readonly items: List<T> = [],
  numbers: Map<T, Size> = Map(),
}

pub fn Numbering.find(self, item: T) -> Size? { @numbers.get(item) }

fn Numbering.add(edit self, item: T) -> Size {
  if @find(item) is some(number) { return number }
  @numbers[item] = @items.size
  @items.push(item)
  @items.size - 1
}

// Who each of a rule's variables stands for.
pub type Casting { pub readonly people: Map<Text, Text> }

pub fn Casting.new(variables: [Text], people: [Text], choice: Size) -> Casting {
  chosen = choose(people, variables.size, choice)
  Casting {
    people: Map.of_pairs(List.filled_by(variables.size, at => (variables[at], chosen[at]))),
  }
}

pub fn Casting.term(self, term: Term) -> Term {
  Term { name: term.name, arguments: term.arguments.map(variable => @people[variable]) }
}

fn Casting.allows(self, rule: Rule) -> Bool {
  not rule.clauses.any(
    clause => clause.check is :different(one, other) and @people[one] == @people[other]
  )
}

// Visits each of the choices of people in `from..to` that the rule's `!=` clauses allow.
fn each_casting(
  rule: Rule,
  variables: [Text],
  people: [Text],
  from: Size,
  to: Size,
  visit: fn(Size, Casting),
) {
  for choice in from..to {
    casting = Casting.new(variables, people, choice)
    if casting.allows(rule) { visit(choice, casting) }
  }
}

// Reads `choice` as a number with a digit for each place, and a person for each digit.
fn choose(people: [Text], places: Size, choice: Size) -> List<Text> {
  List.filled_by(
    places,
    place => people[choice / people.size.pow(places - 1 - place) % people.size],
  )
}

type Builder {
  book: read Rulebook,
  people: [Text],
  questions: Numbering<Term> = Numbering {},
  facts: Numbering<Term> = Numbering {},
  figures: Numbering<Term> = Numbering {},
  tests: Numbering<Test> = Numbering {},
}

fn Builder.number_terms(edit self) {
  for _, ask in @book.asks {
    arity = ask.term.arguments.size
    for choice in 0..@people.size.pow(arity) {
      _ = @questions.add(ask.question_for(choose(@people, arity, choice)))
    }
  }

  for name, conclusion in @book.conclusions {
    edit terms = if conclusion.is_figure() { @figures } else { @facts }
    for choice in 0..@people.size.pow(conclusion.arity) {
      _ = terms.add(Term { name, arguments: choose(@people, conclusion.arity, choice) })
    }
  }
}

fn Builder.question(self, term: Term) -> Size {
  @questions.find(@book.asks[term.name].question_for(term.arguments))
    else panic("every question is numbered")
}

fn Builder.fact(self, term: Term) -> Size { @facts.find(term) else panic("every fact is numbered") }

fn Builder.source(self, term: Term) -> Source {
  if @book.asks.has(term.name) { return :answer(@question(term)) }
  :figure(@figures.find(term) else panic("every figure is numbered"))
}

fn Builder.part(self, operand: Operand, casting: Casting) -> Part {
  is_deducted = operand.is_deducted
  match operand.amount {
    :constant(number) => Part { source: :constant(number), is_deducted }
    :named(term) => Part { source: @source(casting.term(term)), is_deducted }
    :multiple(factor, term) => Part { factor, source: @source(casting.term(term)), is_deducted }
  }
}

fn Builder.is_plain(self, operand: Operand) -> Bool {
  match operand.amount {
    :constant(_) => true
    :named(term) => @book.asks.has(term.name)
    :multiple(_, _) => false
  }
}

// A clause such as `A != B` has no condition, since it only limits who a rule applies to.
fn Builder.condition(edit self, clause: Clause, casting: Casting) -> Condition? {
  is_denied = clause.is_denied
  check: givens.Check = match clause.check {
    :different(_, _) => return none
    :fact(term) if @book.conclusions.has(term.name) => {
      fact = @fact(casting.term(term))
      return if is_denied { :unless(fact) } else { :holds(fact) }
    }
    :fact(term) => :is_yes(@question(casting.term(term)))
    :compare([left], comparison, [right]) if @is_plain(left) and @is_plain(right) =>
      :numbers(@part(left, casting).source, comparison, @part(right, casting).source)
    :compare(left, comparison, right) => :ranges(
      left.map(operand => @part(operand, casting)),
      comparison,
      right.map(operand => @part(operand, casting)),
    )
  }

  :given(@tests.add(Test { check, is_denied }))
}

fn Builder.way(edit self, rule: Rule, casting: Casting) -> Way {
  Way { conditions: rule.clauses.filter_map(clause => @condition(clause, casting)) }
}

// Gives each fact its ways, and says where each of those comes from.
fn Builder.apply_rules(edit self) -> (List<engine.Fact>, List<List<Application>>) {
  var facts =
    @facts.items.map(term => engine.Fact { stage: @book.conclusions[term.name].stage, ways: [] })
  var applications = List.filled(facts.size, List<Application>())
  people = @people
  for _, conclusion in @book.conclusions {
    if conclusion.is_figure() { continue }
    for at, rule in conclusion.rules {
      variables = rule.variables()
      choices = people.size.pow(variables.size)
      each_casting(rule, variables, people, 0, choices, (choice, casting) => {
        head = @fact(casting.term(rule.head))
        facts[head].ways.push(@way(rule, casting))
        applications[head].push(Application { rule: at, choice })
      })
    }
  }

  (facts, applications)
}

// These are in the order that they were declared.
fn Builder.decisions(self) -> List<Size> {
  var decisions = List<Size>()
  for name in @book.decisions {
    for at, term in @facts.items {
      if term.name == name { decisions.push(at) }
    }
  }

  decisions
}

// `fixed` is the choice of people for the figure's head and the person counted.
fn Builder.member(edit self, rule: Rule, variables: [Text], fixed: Size) -> Member {
  choices = @people.size.pow(variables.size - rule.head.arguments.size - 1)
  first = fixed * choices
  var member = Member {
    amount: if rule.tally is some(:total(amount)) {
      @source(Casting.new(variables, @people, first).term(amount))
    } else {
      :constant(1)
    },
  }

  people = @people
  each_casting(rule, variables, people, first, first + choices, (choice, casting) => {
    member.ways.push(@way(rule, casting))
    member.applications.push(Application { choice })
  })

  member
}

// These are in the order that `number_terms` gives the figures.
fn Builder.definitions(edit self) -> List<Figure> {
  var figures = List<Figure>()
  people = @people.size
  for _, conclusion in @book.conclusions {
    rule = conclusion.definition() else continue
    variables = rule.variables()
    for head in 0..people.pow(conclusion.arity) {
      members = List.filled_by(people, person => @member(rule, variables, head * people + person))
      figures.push(Figure { stage: conclusion.stage, members })
    }
  }

  figures
}

// A Mistake from here is in the rules.
pub fn Case.new(book: Rulebook, home: Household) -> Case {
  // Just the files that are over the limit are refused, and before anyone is chosen for anything.
  claim fails == (workload.total(book, home.people.size) > 2_000_000)
  claim if fails { choose never called }

  workload.check(book, home.people.size)
  var builder = Builder { book, people: home.people }
  builder.number_terms()
  (facts, applications) = builder.apply_rules()
  definitions = builder.definitions()
  plan = Plan {
    facts,
    given_stages: builder.tests.items.map(test => stage_of(test, definitions)),
    stage_count: book.stage_count(),
  }

  check_order(plan, definitions)
  decisions = builder.decisions()
  Case {
    book,
    household: home,
    questions: builder.questions,
    facts: builder.facts,
    figures: builder.figures,
    definitions,
    tests: builder.tests.items,
    plan,
    applications,
    decisions,
  }
}

// What the household's file says to each question.
pub fn Case.supplied_answers(self) -> List<Answer?> {
  @questions.items.map(question => (try @household.statement_for(question)).answer)
}

pub fn Case.questions_read(self) -> Set<Size> {
  var questions = Set<Size>()
  for test in @tests {
    for part in test.parts() {
      if part.source is :answer(question) { questions.add(question) }
    }
  }

  for figure in @definitions {
    for member in figure.members {
      if member.amount is :answer(question) and not member.ways.is_empty() {
        questions.add(question)
      }
    }
  }

  questions
}

pub fn Case.is_number(self, question: Size) -> Bool {
  @book.asks[@questions.items[question].name].kind is :number
}

// A mutual question is found with its people in either order.
pub fn Case.find_question(self, term: Term) -> Size? {
  @questions.find((try @book.asks.get(term.name)).question_for(term.arguments))
}
