// A slow model of what a sample should decide. It calls none of the program's code.
import ./household { Answer }
import ./samples { Addend, Atom, Check, Heading, Line, Literal, Sample, SampleRule, is_figure }

// A rule with a person for each variable. Its `!=` conditions were met, and are left out.
pub data Instance { line: Int, cast: Map<Text, Text>, literals: List<Literal> }

pub data Span { low: Int, high: Int? }

pub Span is Shown {
  fn text(self) -> Text {
    match @high {
      none => "{@low} or more"
      some(high) if high > @low => "{@low} to {high}"
      some(_) => "{@low}"
    }
  }
}

pub type Model {
  pub readonly sample: Sample,
  pub readonly instances: Map<Atom, List<Instance>> = Map(),
  // The facts that are certain, and those that the missing answers might allow.
  certain: Set<Atom> = Set(),
  possible: Set<Atom> = Set(),
  // The facts whose failure can be traced back to answers, without going round a circle.
  refuted: Set<Atom> = Set(),
  figures: Map<Atom, Span> = Map(),
}

// This has no stages. Every figure starts as 0 or more, and the facts and the figures are worked
// out from each other until they stop changing.
pub fn Model.new(take sample: Sample) -> Model {
  var model = Model { sample }
  model.apply_rules()
  loop {
    model.settle_facts()
    figures = Map.of(model.figures.keys(), figure => (figure, model.add_up(figure)))
    if figures == model.figures { break }
    model.figures = figures
  }

  model.refute()
  model
}

// Works out what's possible and what's certain from each other, until they stop changing.
fn Model.settle_facts(edit self) {
  loop {
    @possible = @derive(missing_is_met: true, exceptions: @certain)
    certain = @derive(missing_is_met: false, exceptions: @possible)
    if certain == @certain { return }
    @certain = certain
  }
}

fn cast_atom(atom: Atom, cast: Map<Text, Text>) -> Atom {
  Atom { name: atom.name, about: atom.about.map(variable => cast[variable]) }
}

fn Model.apply_rules(edit self) {
  for fact in @facts_of(@sample.conclusions) { @instances[fact] = [] }
  for figure in @facts_of(@sample.figures) {
    @figures[figure] = Span { low: 0, high: none }
    for person in @sample.people { @instances[figure.and_person(person)] = [] }
  }

  for at, rule in @sample.rules {
    (variables, literals) = (rule.variables(), rule.literals())
    conditions = literals.filter(literal => literal.check is not :different(_, _))
    for people in samples.choices(@sample.people, variables.size) {
      cast = Map.of_pairs(List.filled_by(people.size, place => (variables[place], people[place])))
      if literals.any(literal => literal.check is :different(x, y) and cast[x] == cast[y]) {
        continue
      }

      @instances[cast_atom(rule.goal(), cast)].push(Instance {
        line: at + 2,
        literals: conditions.map(literal => literal.with_atoms(atom => cast_atom(atom, cast))),
        cast,
      })
    }
  }
}

// All that the rules give, if `exceptions` are the conclusions that can't be denied.
fn Model.derive(self, missing_is_met: Bool, exceptions: Set<Atom>) -> Set<Atom> {
  var derived = Set<Atom>()
  loop {
    known = derived.size
    for fact, instances in @instances {
      if derived.has(fact) { continue }
      follows = instances.any(instance => instance.literals.all(literal => match literal.check {
        :concluded(other) if literal.is_denied => not exceptions.has(other)
        :concluded(other) => derived.has(other)
        else => @is_met(literal) else missing_is_met
      }))

      if follows { derived.add(fact) }
    }

    if derived.size == known { return derived }
  }
}

fn Model.refute(edit self) {
  loop {
    known = @refuted.size
    for fact, instances in @instances {
      if instances.all(instance => instance.literals.any(literal => @is_refuted(literal))) {
        @refuted.add(fact)
      }
    }

    if @refuted.size == known { return }
  }
}

fn Model.is_refuted(self, literal: Literal) -> Bool {
  if literal.check is :concluded(fact) and not literal.is_denied { return @refuted.has(fact) }
  @is_met(literal) == false
}

// Whether a fact fails only because nothing may support itself.
pub fn Model.needs_circle(self, fact: Atom) -> Bool {
  @holds(fact) == false and not @refuted.has(fact)
}

pub fn Model.has_failed(self, instance: Instance) -> Bool {
  instance.literals.any(literal => @is_met(literal) == false)
}

// The unanswered questions that a fact or figure is waiting for, in the order that they're asked.
pub fn Model.missing_for(self, fact: Atom) -> List<Atom> {
  var reached = Set<Atom>()
  if is_figure(fact.name) {
    @follow_value(fact, edit reached)
  } else {
    @follow_open_rules(fact, edit reached)
  }

  headings =
    samples.Question.all.map(question => Heading { name: question.name, arity: question.arity })
  questions = Set.of(@facts_of(headings).map(as_asked)).keys()
  questions.filter(question => reached.has(question) and @answer(question) is none)
}

fn Model.follow_open_rules(self, fact: Atom, edit reached: Set<Atom>) {
  if reached.has(fact) or @holds(fact) is not none { return }
  reached.add(fact)
  for instance in @instances[fact] {
    if @has_failed(instance) { continue }
    for literal in instance.literals {
      if literal.check is :concluded(other) {
        @follow_open_rules(other, edit reached)
      } else if literal.check is :sums(left, _, right) {
        if @is_met(literal) is not none { continue }
        @follow_side(left, edit reached)
        @follow_side(right, edit reached)
      } else {
        reached.extend(literal.check.atoms().map(as_asked))
      }
    }
  }
}

fn Model.follow_side(self, addends: [Addend], edit reached: Set<Atom>) {
  for at, addend in addends {
    if addend.number == 0 or (addend.is_deducted and @sum(addends[..at]).high == 0) { continue }
    if addend.atom is some(atom) { @follow_value(atom, edit reached) }
  }
}

fn Model.follow_value(self, atom: Atom, edit reached: Set<Atom>) {
  if reached.has(atom) { return }
  reached.add(as_asked(atom))
  if not is_figure(atom.name) { return }
  for person in @sample.people {
    member = atom.and_person(person)
    if @holds(member) == false or @amount(member).high == 0 { continue }
    @follow_open_rules(member, edit reached)
    if @amount_atom(member) is some(amount) { @follow_value(amount, edit reached) }
  }
}

// The index of the rule that defines a figure.
pub fn Model.definition(self, name: Str) -> Size {
  @sample.rules.find_where(rule => rule.head.name == name) else panic("{name} isn't defined")
}

// A member is a figure with one more person, who may be counted in it.
pub fn Model.amount_atom(self, member: Atom) -> Atom? {
  rule = @sample.rules[@definition(member.name)]
  variables = rule.goal().about
  cast_atom(
    try rule.amount,
    Map.of_pairs(List.filled_by(variables.size, at => (variables[at], member.about[at]))),
  )
}

pub fn Model.amount(self, member: Atom) -> Span {
  @sum([Addend { number: 1, atom: @amount_atom(member) }])
}

fn Model.add_up(self, figure: Atom) -> Span {
  members = @sample.people.map(person => figure.and_person(person))
  highs = members.filter(member => @holds(member) != false).map(member => @amount(member).high)
  Span {
    low: members.filter(member => @holds(member) == true).sum(member => @amount(member).low),
    high: if highs.has(none) { none } else { highs.filter_map(high => high).sum() },
  }
}

// The range of a number question or a figure.
pub fn Model.span(self, atom: Atom) -> Span {
  if is_figure(atom.name) { return @figures[atom] }
  number = @number(atom)
  Span { low: number else 0, high: number }
}

// This stands for a high end that isn't there. No sample's numbers come near half of it.
const endless = 1_000_000_000

// Works the side out for every way of putting each part at one end of its range.
pub fn Model.sum(self, addends: [Addend]) -> Span {
  var values: List<Int> = [0]
  for addend in addends {
    span = if addend.atom is some(atom) { @span(atom) } else { Span { low: 1, high: 1 } }
    ends = [span.low, span.high else endless].map(end => (addend.number else 1) * end)
    values = values.flat_map(so_far => ends.map(end => {
      if addend.is_deducted { so_far - min(end, so_far) } else { so_far + end }
    }))
  }

  values.sort()
  most = values[values.size - 1]
  Span { low: values[0], high: if most < endless / 2 { most } else { none } }
}

// Tries each value at or just above an end of either range, which is enough to find every way that
// the two can be ordered. Returns none unless all pairs agree.
fn compares_spans(left: Span, symbol: Str, right: Span) -> Bool? {
  values = [some(left.low), left.high, some(right.low), right.high]
    .filter_map(end => end)
    .flat_map(end => [end, end + 1])
  [xs, ys] = [left, right].map(span => values.filter(x => span.low <= x <= (span.high else x)))
    else panic("there are two sides")
  results = xs.flat_map(x => ys.map(y => compares(x, symbol, y)))
  if results.has(true) and results.has(false) { none } else { results[0] }
}

// A mutual question is shown with its people sorted.
pub fn as_asked(question: Atom) -> Atom {
  if is_figure(question.name) or not samples.question_named(question.name).is_mutual {
    return question
  }

  Atom { name: question.name, about: question.about.sorted() }
}

pub fn Model.facts_of(self, headings: [Heading]) -> List<Atom> {
  headings.flat_map(heading => {
    samples.choices(@sample.people, heading.arity).map(about => Atom { name: heading.name, about })
  })
}

// Returns none if it can't be told.
pub fn Model.holds(self, fact: Atom) -> Bool? {
  if @certain.has(fact) { true } else if @possible.has(fact) { none } else { false }
}

// Returns none if it can't be told.
pub fn Model.is_met(self, literal: Literal) -> Bool? {
  passes = match literal.check {
    :answered(question) => (try @answer(question)) is :yes
    :concluded(fact) => try @holds(fact)
    :against_number(left, symbol, right) => compares(try @number(left), symbol, right)
    :against_answer(left, symbol, right) => compares(try @number(left), symbol, try @number(right))
    :sums(left, symbol, right) => {
      if not literal.check.has_ranges()
          and literal.check.atoms().any(atom => @answer(atom) is none) {
        return none
      }

      try compares_spans(@sum(left), symbol, @sum(right))
    }
    :different(_, _) => panic("an instance has no `!=`")
  }

  passes != literal.is_denied
}

fn compares(left: Int, symbol: Str, right: Int) -> Bool {
  if left < right { return symbol is "<" | "<=" | "!=" }
  if left > right { symbol is ">" | ">=" | "!=" } else { symbol is "<=" | ">=" | "=" }
}

pub fn states(line: Line, question: Atom) -> Bool {
  if line.name != question.name { return false }
  line.about == question.about
    or (samples.question_named(line.name).is_mutual and line.about == question.about.reversed())
}

// The index of the household's line that covers a question.
pub fn Model.source(self, question: Atom) -> Size? {
  @sample.lines.find_where(line => states(line, question))
    else @sample.lines.find_where(line => line.name == question.name and line.about is none)
}

pub fn Model.answer(self, question: Atom) -> Answer? { @sample.lines[try @source(question)].answer }

fn Model.number(self, question: Atom) -> Int? {
  :number(number) = try @answer(question) else panic("only numbers are compared")
  number
}
