// What follows from one set of answers.
import ./engine { Finding, Truth }
import ./givens
import ./grounding { Case }
import ./household { Answer }

pub type Outcome {
  pub readonly answers: List<Answer?>,
  pub readonly givens: List<Truth>,
  pub readonly findings: List<Finding>,
}

pub fn Outcome.new(case: Case, answers: [Answer?]) -> Outcome {
  claim result.answers == answers and result.givens.size == case.tests.size
  claim every at, test in case.tests { result.givens[at] == test.truth(answers) }
  claim engine.is_justified(case.plan, result.givens, result.findings)

  truths = givens.truths(case.tests, answers)
  var findings = List.filled(case.plan.facts.size, engine.unsettled), round: Size = 1
  for stage in 0..case.plan.stage_count {
    invariant engine.has_reached(case.plan, truths, findings, stage, round)

    engine.run_stage(case.plan, truths, stage, edit findings, edit round)
  }

  Outcome { answers: copy answers, findings, givens: truths }
}

pub fn Outcome.truth(self, fact: Size) -> Truth { @findings[fact].truth }

// An approval or a refusal stays the same however the missing answers turn out.
pub proof fn missing_answers_never_decide(case: Case, few: [Answer?], many: [Answer?], fact: Size) {
  require givens.adds_answers(few, many) and fact < case.plan.facts.size

  claim if Outcome.new(case, few) returns early and Outcome.new(case, many) returns late {
    early.truth(fact) is :open or late.truth(fact) == early.truth(fact)
  }

  if Outcome.new(case, few) returns early and Outcome.new(case, many) returns late {
    engine.answers_never_overturn_a_finding(
      case.plan, early.givens, early.findings, late.givens, late.findings, fact,
    )
  }
}
