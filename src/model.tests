// A slow model of what a sample should decide. It calls none of the program's code.
import ./household { Answer }
import ./samples { Atom, Check, Heading, Line, Literal, Sample }

// A rule with a person for each variable. Its `!=` conditions were met, and are left out.
pub data Instance { line: Int, cast: Map<Text, Text>, literals: List<Literal> }

pub type Model {
  pub readonly sample: Sample,
  pub readonly instances: Map<Atom, List<Instance>> = Map(),
  // The facts that are certain, and those that the missing answers might allow.
  certain: Set<Atom> = Set(),
  possible: Set<Atom> = Set(),
  // The facts whose failure can be traced back to answers, without going round a circle.
  refuted: Set<Atom> = Set(),
}

// This has no stages. It starts with nothing certain, and works out what's possible and what's
// certain from each other, until they stop changing.
pub fn Model.new(take sample: Sample) -> Model {
  var model = Model { sample }
  model.apply_rules()
  loop {
    model.possible = model.derive(missing_is_met: true, exceptions: model.certain)
    certain = model.derive(missing_is_met: false, exceptions: model.possible)
    if certain == model.certain { break }
    model.certain = certain
  }

  model.refute()
  model
}

fn cast_atom(atom: Atom, cast: Map<Text, Text>) -> Atom {
  Atom { name: atom.name, about: atom.about.map(variable => cast[variable]) }
}

fn Model.apply_rules(edit self) {
  for fact in @facts_of(@sample.conclusions) { @instances[fact] = [] }
  for at, rule in @sample.rules {
    (variables, literals) = (rule.variables(), rule.literals())
    conditions = literals.filter(literal => literal.check is not :different(_, _))
    for people in samples.choices(@sample.people, variables.size) {
      cast = Map.of_pairs(List.filled_by(people.size, place => (variables[place], people[place])))
      if literals.any(literal => literal.check is :different(x, y) and cast[x] == cast[y]) {
        continue
      }

      @instances[cast_atom(rule.head, cast)].push(Instance {
        line: at + 2,
        literals: conditions.map(literal => literal.with_atoms(atom => cast_atom(atom, cast))),
        cast,
      })
    }
  }
}

// All that the rules give, if `exceptions` are the conclusions that can't be denied.
fn Model.derive(self, missing_is_met: Bool, exceptions: Set<Atom>) -> Set<Atom> {
  var derived = Set<Atom>()
  loop {
    known = derived.size
    for fact, instances in @instances {
      if derived.has(fact) { continue }
      follows = instances.any(instance => instance.literals.all(literal => match literal.check {
        :concluded(other) if literal.is_denied => not exceptions.has(other)
        :concluded(other) => derived.has(other)
        else => @is_met(literal) else missing_is_met
      }))

      if follows { derived.add(fact) }
    }

    if derived.size == known { return derived }
  }
}

fn Model.refute(edit self) {
  loop {
    known = @refuted.size
    for fact, instances in @instances {
      if instances.all(instance => instance.literals.any(literal => @is_refuted(literal))) {
        @refuted.add(fact)
      }
    }

    if @refuted.size == known { return }
  }
}

fn Model.is_refuted(self, literal: Literal) -> Bool {
  if literal.check is :concluded(fact) and not literal.is_denied { return @refuted.has(fact) }
  @is_met(literal) == false
}

// Whether a fact fails only because nothing may support itself.
pub fn Model.needs_circle(self, fact: Atom) -> Bool {
  @holds(fact) == false and not @refuted.has(fact)
}

pub fn Model.has_failed(self, instance: Instance) -> Bool {
  instance.literals.any(literal => @is_met(literal) == false)
}

// The unanswered questions that a fact is waiting for, in the order that they're asked.
pub fn Model.missing_for(self, fact: Atom) -> List<Atom> {
  var reached = Set<Atom>()
  @follow_open_rules(fact, edit reached)
  headings =
    samples.Question.all.map(question => Heading { name: question.name, arity: question.arity })
  questions = Set.of(@facts_of(headings).map(as_asked)).keys()
  questions.filter(question => reached.has(question) and @answer(question) is none)
}

fn Model.follow_open_rules(self, fact: Atom, edit reached: Set<Atom>) {
  if reached.has(fact) or @holds(fact) is not none { return }
  reached.add(fact)
  for instance in @instances[fact] {
    if @has_failed(instance) { continue }
    for literal in instance.literals {
      if literal.check is :concluded(other) {
        @follow_open_rules(other, edit reached)
      } else {
        reached.extend(literal.check.atoms().map(as_asked))
      }
    }
  }
}

// A mutual question is shown with its people sorted.
pub fn as_asked(question: Atom) -> Atom {
  if not samples.question_named(question.name).is_mutual { return question }
  Atom { name: question.name, about: question.about.sorted() }
}

pub fn Model.facts_of(self, headings: [Heading]) -> List<Atom> {
  headings.flat_map(heading => {
    samples.choices(@sample.people, heading.arity).map(about => Atom { name: heading.name, about })
  })
}

// Returns none if it can't be told.
pub fn Model.holds(self, fact: Atom) -> Bool? {
  if @certain.has(fact) { true } else if @possible.has(fact) { none } else { false }
}

// Returns none if it can't be told.
pub fn Model.is_met(self, literal: Literal) -> Bool? {
  passes = match literal.check {
    :answered(question) => (try @answer(question)) is :yes
    :concluded(fact) => try @holds(fact)
    :against_number(left, symbol, right) => compares(try @number(left), symbol, right)
    :against_answer(left, symbol, right) => compares(try @number(left), symbol, try @number(right))
    :different(_, _) => panic("an instance has no `!=`")
  }

  passes != literal.is_denied
}

fn compares(left: Int, symbol: Str, right: Int) -> Bool {
  if left < right { return symbol is "<" | "<=" | "!=" }
  if left > right { symbol is ">" | ">=" | "!=" } else { symbol is "<=" | ">=" | "=" }
}

pub fn states(line: Line, question: Atom) -> Bool {
  if line.name != question.name { return false }
  line.about == question.about
    or (samples.question_named(line.name).is_mutual and line.about == question.about.reversed())
}

// The index of the household's line that covers a question.
pub fn Model.source(self, question: Atom) -> Size? {
  @sample.lines.find_where(line => states(line, question))
    else @sample.lines.find_where(line => line.name == question.name and line.about is none)
}

pub fn Model.answer(self, question: Atom) -> Answer? { @sample.lines[try @source(question)].answer }

fn Model.number(self, question: Atom) -> Int? {
  :number(number) = try @answer(question) else panic("only numbers are compared")
  number
}
