// How much work it is to apply some rules to a household's people.
import ./rulebook { Rulebook }
import ./rules { Ask, Rule }
import ./terms { Mistake }

const limit = 2_000_000

// An ask, a rule or a figure, for which `width` people have to be chosen in every way.
data Job { line: Int, width: Size, unit: Unit }
type Unit = place | variable

fn ask_job(ask: Ask) -> Job {
  Job { line: ask.line, width: ask.term.arguments.size, unit: :place }
}

// A head that repeats a variable still has a fact for every choice of people for its places.
fn rule_job(rule: Rule) -> Job {
  (variables, places) = (rule.variables().size, rule.head.arguments.size)
  Job {
    line: rule.line,
    width: max(variables, places),
    unit: if places > variables { :place } else { :variable },
  }
}

pub fn check(book: Rulebook, people: Size) {
  claim fails == (total(book, people) > limit)

  rules = book.conclusions.values().flat_map(conclusion => conclusion.rules)
  jobs = book.asks.values().map(ask_job) + rules.map(rule_job)
  prove jobs.sum(job => people.power(job.width)) == total(book, people)
  if is_over_limit(jobs, people) { fail too_large(jobs, people) }
}

fn is_over_limit(jobs: [Job], people: Size) -> Bool {
  claim result == (jobs.sum(job => people.power(job.width)) > limit)

  var room = limit
  for at, job in jobs {
    invariant room >= 0 and room == limit - jobs[..at].sum(done => people.power(done.width))

    count = people.checked_pow(job.width) else return true
    if count > room { return true }
    room -= count
  }

  false
}

fn too_large(jobs: [Job], people: Size) -> Mistake {
  // A count may not fit in an Int, so this compares widths. With one person, every count is 1.
  largest = jobs.max_by(job => (if people > 1 { job.width } else { 0 }, -job.line))
    else panic("some job is over the limit")
  width = largest.width.with_noun(largest.unit.name, "{largest.unit.name}s")
  Mistake {
    line: largest.line,
    message: "{width} and {people.with_noun("person", "people")} make this the largest part of a load that's over the limit of {limit.with_commas()} choices of people",
  }
}

pub spec fn total(book: Rulebook, people: Int) -> Int {
  rules = book.conclusions.values().flat_map(conclusion => conclusion.rules)
  book.asks.values().sum(ask => people.power(ask.term.arguments.size))
    + rules.sum(rule => people.power(max(rule.variables().size, rule.head.arguments.size)))
}
