// Reads the statements of a rules file. Whether they make sense together is for rulebook.stet.
import unicode
import ./rules { Amount, AnswerKind, Ask, Check, Clause, Comparison, Decide, Operand, Rule, Tally }
import ./terms { Mistake, Reader, Term, Unexpected, Whole }

pub data Statements { asks: List<Ask> = [], decides: List<Decide> = [], rules: List<Rule> = [] }

fn is_variable(word: Str) -> Bool {
  word.decode_char(0) is some((first, _)) and unicode.is_upper(first)
}

fn read_term(edit reader: Reader) -> Term {
  line = reader.line()
  if is_variable(reader.peek_word()) { fail reader.expected("a name in lower case") }
  term = reader.term("a variable")
  if term.arguments.first_where(word => not is_variable(word)) is some(word) {
    fail Mistake {
      line,
      message: "rules can't name a person, and `{word}` needs a capital to be a variable",
    }
  }

  term
}

fn read_amount(edit reader: Reader) -> Amount {
  line = reader.line()
  if reader.eat_symbol("-") {
    fail Mistake {
      line,
      message: "`-` needs an amount before it, as there are no negative numbers",
    }
  }

  number = reader.number() else return :named(read_term(edit reader))
  if reader.eat_symbol("*") { :multiple(number, read_term(edit reader)) } else { :constant(number) }
}

// After a `-`, `count` or `total` may be an amount's name, or may begin the next statement. To tell
// which, this reads on as far as the person counted. The rest of that figure needn't be sound.
fn eat_figure_start(edit reader: Reader) -> Bool {
  if not reader.eat_word("count") and not reader.eat_word("total") { return false }
  _ = read_term(edit reader) catch _ { return false }
  if not reader.eat_word("of") { return false }
  tallied = reader.term("a variable") catch _ { return false }
  is_variable(tallied.name) or not tallied.arguments.is_empty()
}

// Reads a `-`, if that comes next. One that ends its side is a mistake at its own line, whatever
// follows it. So it can't be left to `Reader.blame` as a `+` is, since that only blames an earlier
// line if the end of the file or a sound statement follows.
fn eat_minus(edit reader: Reader) -> Bool {
  line = reader.line()
  if not reader.eat_symbol("-") { return false }
  if not reader.is_at_name_or_number() or reader.would_eat(eat_figure_start) {
    fail Mistake { line, message: "`-` needs an amount after it" }
  }

  true
}

fn read_side(edit reader: Reader) -> List<Operand> {
  var side: List<Operand> = [Operand { line: reader.line(), amount: read_amount(edit reader) }]
  loop {
    line = reader.line()
    is_deducted = eat_minus(edit reader)
    if not is_deducted and not reader.eat_symbol("+") { break }
    side.push(Operand { amount: read_amount(edit reader), is_deducted, line })
  }

  line = reader.line()
  if reader.eat_symbol("*") {
    fail Mistake { line, message: "only a constant may come before `*`" }
  }

  side
}

// A side that has only constants may not deduct more than is there, as `16-18` would.
fn check_deductions(side: [Operand]) {
  if side.any(operand => operand.amount is not :constant(_)) { return }
  var total: i128 = 0
  for operand in side {
    :constant(number) = operand.amount else panic("they're all constants")
    if operand.is_deducted { total -= number } else { total += number }
    if total < 0 {
      fail Mistake {
        line: operand.line,
        message: "`-` deducts, and this takes off more than is there; a band needs two comparisons, as in `age(P) >= 16 and age(P) <= 18`",
      }
    }
  }
}

fn read_clause(edit reader: Reader, is_denied: Bool) -> Clause {
  line = reader.line()
  if not is_denied and is_variable(reader.peek_word()) {
    one = reader.name("a variable")
    reader.symbol("!=")
    return Clause { check: :different(one, reader.name("a variable")), is_denied, line }
  }

  left = read_side(edit reader)
  check_deductions(left)
  for comparison in Comparison.all {
    if not reader.eat_symbol(comparison.symbol) { continue }
    right = read_side(edit reader)
    check_deductions(right)
    check = Check.compare(left, comparison, right)
    if check.terms().is_empty() {
      fail Mistake { line, message: "this compares only constants" }
    }

    return Clause { check, is_denied, line }
  }

  [Operand { amount: :named(term), .. }] =
    left else fail reader.expected("a comparison such as `<`")
  Clause { check: :fact(term), is_denied, line }
}

fn read_clauses(edit reader: Reader) -> List<Clause> {
  var clauses = List<Clause>()
  if reader.eat_word("if") {
    loop {
      is_denied = reader.eat_word("not")
      clauses.push(read_clause(edit reader, is_denied))
      if not reader.eat_word("and") { break }
    }

    if reader.peek_word() == "or" {
      fail reader.expected("`and`, or a second rule for an alternative")
    }
  }

  if reader.eat_word("unless") {
    clauses.push(read_clause(edit reader, is_denied: true))
    while reader.eat_word("or") { clauses.push(read_clause(edit reader, is_denied: true)) }
    if reader.peek_word() == "and" { fail reader.expected("`or` between exceptions") }
  }

  clauses
}

fn read_rule(edit reader: Reader, line: Int) -> Rule {
  head = read_term(edit reader)
  clauses = read_clauses(edit reader)
  if clauses.is_empty() { fail reader.expected("`if` or `unless`") }
  Rule { head, clauses, line }
}

fn read_figure(edit reader: Reader, line: Int, is_count: Bool) -> Rule {
  head = read_term(edit reader)
  if not reader.eat_word("of") { fail reader.expected("`of`") }
  if is_count and not is_variable(reader.peek_word()) { fail reader.expected("a variable") }
  tally: Tally = if is_count {
    :count(reader.name("a variable"))
  } else {
    :total(read_term(edit reader))
  }

  Rule { head, tally, clauses: read_clauses(edit reader), line }
}

fn read_ask(edit reader: Reader, line: Int) -> Ask {
  term = read_term(edit reader)
  kind: AnswerKind = if reader.eat_word("number") { :number } else { :yes_or_no }
  is_mutual = reader.eat_word("mutual")
  Ask { term, kind, is_mutual, wording: reader.quoted(), line }
}

fn Statements.read_next(edit self, edit reader: Reader, line: Int) {
  if reader.eat_word("ask") {
    @asks.push(read_ask(edit reader, line))
  } else if reader.eat_word("decide") {
    @decides.push(Decide { term: read_term(edit reader), line })
  } else if reader.eat_word("rule") {
    @rules.push(read_rule(edit reader, line))
  } else if reader.eat_word("count") {
    @rules.push(read_figure(edit reader, line, is_count: true))
  } else if reader.eat_word("total") {
    @rules.push(read_figure(edit reader, line, is_count: false))
  } else {
    fail reader.expected("`ask`, `decide`, `rule`, `count` or `total`")
  }
}

fn skip_statement(edit reader: Reader) {
  var unused = Statements {}
  unused.read_next(edit reader, reader.line())
}

pub fn parse(text: Str) -> Statements {
  var reader = Reader.new(text), statements = Statements {}
  while not reader.is_at_end() {
    line = reader.begin_statement()
    statements.read_next(edit reader, line) catch Unexpected(found) {
      fail reader.blame(found, skip_statement)
    }
  }

  statements
}
