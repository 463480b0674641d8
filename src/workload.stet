// How much work it is to apply some rules to a household's people.
import ./rulebook { Rulebook }

pub spec fn total(book: Rulebook, people: Int) -> Int {
  rules = book.conclusions.values().flat_map(conclusion => conclusion.rules)
  book.asks.values().sum(ask => people.power(ask.term.arguments.size))
    + rules.sum(rule => people.power(max(rule.variables().size, rule.head.arguments.size)))
}
