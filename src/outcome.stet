// What follows from one set of answers.
part outcome_claims

import ./engine { Finding, Truth }
import ./givens { Values }
import ./grounding { Case, Figure, Member }
import ./household { Answer }
import ./ranges { Bounds, Range }

pub type Outcome {
  pub readonly answers: List<Answer?>,
  pub readonly givens: List<Truth>,
  pub readonly findings: List<Finding>,
  // One for each figure.
  pub readonly ranges: List<Range>,
  // The round that each stage begins with. If the stage has figures, that round is theirs.
  pub readonly first_rounds: List<Size> = [],
}

pub fn Outcome.new(case: Case, answers: [Answer?]) -> Outcome {
  claim result.answers == answers and result.is_complete(case)
  claim terminates

  var outcome = Outcome {
    answers: copy answers,
    givens: List.filled(case.tests.size, Truth.open),
    findings: List.filled(case.plan.facts.size, engine.unsettled),
    ranges: List.filled(case.definitions.size, Range.unknown()),
  }

  var round: Size = 1

  // This only saves time, since `apply_tests` goes through every test. Without figures they all
  // belong to the first stage, however many stages there are.
  last_tested_stage = case.plan.given_stages.max() else 0
  for stage in 0..case.plan.stage_count {
    invariant outcome.answers == answers and outcome.has_reached(case, stage, round)

    outcome.first_rounds.push(round)
    spec start = outcome
    if stage <= last_tested_stage { outcome.apply_tests(case, stage) }
    proof later_work_changes_nothing(case, start, outcome, stage - 1)
    proof engine.later_givens_are_free(
      case.plan, start.givens, outcome.givens, outcome.findings, stage, round,
    )
    outcome.run_stage(case, stage, edit round)
  }

  outcome
}

fn Outcome.apply_tests(edit self, case: Case, stage: Size) {
  proved require @fits(case)
  claim @fits(case) and identical(self, Outcome { ..old self, givens: @givens })
  claim every at, test in case.tests {
    @givens[at]
      == if case.plan.given_stages[at] == stage { @values().truth(test) } else { (old @givens)[at] }
  }

  @givens = List.filled_by(case.tests.size, at => {
    if case.plan.given_stages[at] == stage {
      case.tests[at].truth(@answers, @ranges)
    } else {
      @givens[at]
    }
  })
}

// Works out the stage's figures in a round of their own, and then its facts.
fn Outcome.run_stage(edit self, case: Case, stage: Size, edit round: Size) {
  proved require @has_reached(case, stage, round) and @has_true_tests(case, stage + 1)
  claim @answers == old @answers and @has_reached(case, stage + 1, round)

  if case.definitions.any(figure => figure.stage == stage) {
    @work_out_figures(case, stage)
    round += 1
  }

  engine.run_stage(case.plan, @givens, stage, edit @findings, edit round)
  proof later_work_changes_nothing(case, old self, self, stage)
}

fn Outcome.work_out_figures(edit self, case: Case, stage: Size) {
  proved require @fits(case)
  claim @fits(case) and identical(self, Outcome { ..old self, ranges: @ranges })
  claim every at, figure in case.definitions {
    @ranges[at].bounds()
      == if figure.stage == stage {
        ranges.total((old self).shares(figure))
      } else {
        (old @ranges)[at].bounds()
      }
  }

  for at, figure in case.definitions {
    proof later_work_changes_nothing(case, old self, self, stage)
    if figure.stage == stage { @ranges[at] = @add_up(figure) }
  }
}

fn Outcome.add_up(self, figure: Figure) -> Range {
  claim result.bounds() == ranges.total(@shares(figure))

  var total = Range.exactly(0)
  for member in figure.members { total = total.plus(@share(member)) }

  total
}

// It's yes if the person is in, no if they're out, and open if they're undecided.
pub fn Outcome.standing(self, member: Member) -> Truth {
  claim (result is :yes) == @has_way(member, :yes)
    and (result is not :no) == @has_way(member, :open)

  if member.ways.any(way => way.reaches(:yes, @givens, @findings)) { return :yes }
  if member.ways.any(way => way.reaches(:open, @givens, @findings)) { :open } else { :no }
}

// What the person adds to their figure.
pub fn Outcome.share(self, member: Member) -> Range {
  claim result.bounds() == @added_by(member)

  match @standing(member) {
    :yes => member.amount.range(@answers, @ranges)
    :open => member.amount.range(@answers, @ranges).or_zero()
    :no => Range.exactly(0)
  }
}

pub fn Outcome.truth(self, fact: Size) -> Truth { @findings[fact].truth }
