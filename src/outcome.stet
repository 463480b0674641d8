// What follows from one set of answers.
import ./engine { Finding, Truth }
import ./givens
import ./grounding { Case, Figure, Member }
import ./household { Answer }
import ./ranges { Range }

pub type Outcome {
  pub readonly answers: List<Answer?>,
  pub readonly givens: List<Truth>,
  pub readonly findings: List<Finding>,
  // One for each figure.
  pub readonly ranges: List<Range>,
  // The round that each stage begins with. If the stage has figures, that round is theirs.
  pub readonly first_rounds: List<Size> = [],
}

pub fn Outcome.new(case: Case, answers: [Answer?]) -> Outcome {
  claim result.answers == answers and result.givens.size == case.tests.size
  claim every at, test in case.tests { result.givens[at] == test.truth(answers, result.ranges) }
  claim engine.is_justified(case.plan, result.givens, result.findings)

  var outcome = Outcome {
    answers: copy answers,
    givens: List.filled(case.tests.size, Truth.open),
    findings: List.filled(case.plan.facts.size, engine.unsettled),
    ranges: List.filled(case.definitions.size, Range.unknown()),
  }

  var round: Size = 1
  last_tested_stage = case.plan.given_stages.max() else 0
  for stage in 0..case.plan.stage_count {
    outcome.first_rounds.push(round)
    if stage <= last_tested_stage { outcome.apply_tests(case, stage) }
    if case.definitions.any(figure => figure.stage == stage) {
      outcome.work_out_figures(case, stage)
      round += 1
    }

    engine.run_stage(case.plan, outcome.givens, stage, edit outcome.findings, edit round)
  }

  outcome
}

fn Outcome.apply_tests(edit self, case: Case, stage: Size) {
  for at, test in case.tests {
    if case.plan.given_stages[at] == stage { @givens[at] = test.truth(@answers, @ranges) }
  }
}

fn Outcome.work_out_figures(edit self, case: Case, stage: Size) {
  for at, figure in case.definitions {
    if figure.stage == stage { @ranges[at] = @add_up(figure) }
  }
}

fn Outcome.add_up(self, figure: Figure) -> Range {
  var total = Range.exactly(0)
  for member in figure.members { total = total.plus(@share(member)) }
  total
}

// It's yes if the person is in, no if they're out, and open if they're undecided.
pub fn Outcome.standing(self, member: Member) -> Truth {
  if member.ways.any(way => way.reaches(:yes, @givens, @findings)) { return :yes }
  if member.ways.any(way => way.reaches(:open, @givens, @findings)) { :open } else { :no }
}

// What the person adds to their figure.
pub fn Outcome.share(self, member: Member) -> Range {
  match @standing(member) {
    :yes => member.amount.range(@answers, @ranges)
    :open => member.amount.range(@answers, @ranges).or_zero()
    :no => Range.exactly(0)
  }
}

pub fn Outcome.truth(self, fact: Size) -> Truth { @findings[fact].truth }

// An approval or a refusal stays the same however the missing answers turn out.
pub proof fn missing_answers_never_decide(case: Case, few: [Answer?], many: [Answer?], fact: Size) {
  require givens.adds_answers(few, many) and fact < case.plan.facts.size

  claim if Outcome.new(case, few) returns early and Outcome.new(case, many) returns late {
    early.truth(fact) is :open or late.truth(fact) == early.truth(fact)
  }

  if Outcome.new(case, few) returns early and Outcome.new(case, many) returns late {
    engine.answers_never_overturn_a_finding(
      case.plan, early.givens, early.findings, late.givens, late.findings, fact,
    )
  }
}
