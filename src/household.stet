// An invented household: its people, and what they've answered.
import ./rulebook { Rulebook }
import ./rules { Ask }
import ./terms { Mistake, Reader, Term, Unexpected, Whole }

// A missing answer isn't one of these. It's `none`.
pub type Answer = yes | no | number(Whole)

// What a line of the file says. It may say that the answer is unknown.
pub data Statement { answer: Answer?, line: Int, is_for_every_other: Bool }

pub type Household {
  pub readonly people: List<Text>,
  pub readonly people_line: Int,
  pub readonly statements: Map<Term, Statement> = Map(),
  every_other: Map<Text, Statement> = Map(),
}

pub fn answer_text(answer: Answer?) -> Text {
  match answer {
    none => "unknown"
    some(:yes) => "yes"
    some(:no) => "no"
    some(:number(number)) => "{number}"
  }
}

// The line that covers a question, if there is one.
pub fn Household.statement_for(self, question: Term) -> Statement? {
  @statements.get(question) else @every_other.get(question.name)
}

pub fn parse(text: Str, book: Rulebook) -> Household {
  var reader = Reader.new(text)
  read_household(edit reader, book) catch Unexpected(found) {
    fail reader.blame(found, (edit ahead) => skip_statement(edit ahead, book))
  }
}

// This doesn't check the statement's people, since an unfinished list of people may lack them.
fn skip_statement(edit reader: Reader, book: Rulebook) {
  target = read_target(edit reader, book, reader.line())
  _ = read_answer(edit reader, target.ask)
}

fn read_household(edit reader: Reader, book: Rulebook) -> Household {
  people_line = reader.begin_statement()
  if not reader.eat_word("people") { fail reader.expected("`people` and their names") }
  var household = Household { people: reader.names("a person's name"), people_line }
  var listed = Set<Text>()
  for person in household.people {
    if listed.has(person) {
      fail Mistake { line: people_line, message: "`{person}` is listed twice" }
    }

    listed.add(person)
  }

  while not reader.is_at_end() {
    line = reader.begin_statement()
    target = read_target(edit reader, book, line)
    target.check_people(listed, line)
    household.add(target, read_answer(edit reader, target.ask), line)
  }

  household
}

// What a statement answers: one question of an ask or, if it has no term, every other.
type Target { ask: read Ask, term: Term? }

fn read_target(edit reader: Reader, book: Rulebook, line: Int) -> Target {
  if reader.eat_word("every") {
    if not reader.eat_word("other") { fail reader.expected("`other`") }
    name = reader.name("a question's name")
    return Target { ask: find_ask(book, name, line), term: none }
  }

  term = reader.term("a person's name")
  Target { ask: find_ask(book, term.name, line), term }
}

fn Target.check_people(self, listed: Set<Text>, line: Int) {
  term = @term else return
  rulebook.check_arity(term, @ask.term.arguments.size, line)
  if term.arguments.first_where(person => not listed.has(person)) is some(stranger) {
    fail Mistake { line, message: "`{stranger}` isn't one of the people" }
  }
}

fn Household.add(edit self, target: Target, answer: Answer?, line: Int) {
  statement = Statement { answer, line, is_for_every_other: target.term is none }
  first = match target.term {
    some(term) => @statements.get_or_insert(target.ask.question_for(term.arguments), statement)
    none => @every_other.get_or_insert(target.ask.term.name, statement)
  }

  if first.answer != answer {
    fail Mistake {
      line,
      message: "this contradicts line {first.line}, which says {answer_text(first.answer)}",
    }
  }
}

fn find_ask(book: Rulebook, name: Str, line: Int) -> read Ask {
  book.asks.get(name) else fail Mistake { line, message: "the rules don't ask `{name}`" }
}

fn read_answer(edit reader: Reader, ask: Ask) -> Answer? {
  reader.symbol("=")
  if reader.eat_word("unknown") { return none }
  match ask.kind {
    :number => :number(reader.number() else fail reader.expected("a whole number or `unknown`"))
    :yes_or_no if reader.eat_word("yes") => :yes
    :yes_or_no if reader.eat_word("no") => :no
    :yes_or_no => fail reader.expected("`yes`, `no` or `unknown`")
  }
}
