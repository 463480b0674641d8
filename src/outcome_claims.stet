// What it means for an outcome to be right, and why more answers can't contradict it. None of this
// is built.
part of outcome

pub spec fn Outcome.values(self) -> Values { Values { answers: @answers, figures: @ranges } }

pub spec fn Outcome.has_way(self, member: Member, level: Truth) -> Bool {
  any way in member.ways { engine.meets(way, level, @givens, @findings) }
}

pub spec fn Outcome.added_by(self, member: Member) -> Bounds {
  amount = @values().bounds(member.amount)
  Bounds {
    low: if @has_way(member, :yes) { amount.low } else { 0 },
    high: if @has_way(member, :open) { amount.high } else { 0 },
  }
}

pub spec fn Outcome.shares(self, figure: Figure) -> [Bounds] {
  figure.members.map(member => @added_by(member))
}

spec fn Outcome.fits(self, case: Case) -> Bool {
  @givens.size == case.tests.size
    and @findings.size == case.plan.facts.size
    and @ranges.size == case.definitions.size
}

// These two are about the first `stages` stages.
spec fn Outcome.has_true_tests(self, case: Case, stages: Int) -> Bool {
  @fits(case) and every at, test in case.tests {
    if case.plan.given_stages[at] < stages { @givens[at] == @values().truth(test) }
  }
}

spec fn Outcome.has_true_figures(self, case: Case, stages: Int) -> Bool {
  @fits(case) and every at, figure in case.definitions {
    if figure.stage < stages { @ranges[at].bounds() == ranges.total(@shares(figure)) }
  }
}

spec fn Outcome.has_reached(self, case: Case, stage: Int, round: Int) -> Bool {
  @has_true_tests(case, stage)
    and @has_true_figures(case, stage)
    and engine.has_reached(case.plan, @givens, @findings, stage, round)
}

// Each test, figure and fact follows from the others as they finally stand, so none was too early.
pub spec fn Outcome.is_complete(self, case: Case) -> Bool {
  @has_true_tests(case, case.plan.stage_count)
    and @has_true_figures(case, case.plan.stage_count)
    and engine.is_justified(case.plan, @givens, @findings)
}

// They agree on all that the tests and figures of this stage can read.
spec fn agree_at(case: Case, one: Outcome, other: Outcome, stage: Int) -> Bool {
  one.fits(case)
    and other.fits(case)
    and one.answers == other.answers
    and every at, from in case.plan.given_stages {
      from > stage or one.givens[at] == other.givens[at]
    }
    and every at, fact in case.plan.facts {
      fact.stage >= stage or one.findings[at] == other.findings[at]
    }
    and every at, figure in case.definitions {
      figure.stage >= stage or one.ranges[at].bounds() == other.ranges[at].bounds()
    }
}

proof fn later_work_changes_nothing(case: Case, one: Outcome, other: Outcome, stage: Int) {
  require agree_at(case, one, other, stage)
  claim every at, test in case.tests {
    if case.plan.given_stages[at] <= stage {
      one.values().truth(test) == other.values().truth(test)
    }
  } by {
    givens.same_parts_keep_a_truth(test, one.values(), other.values())
  }

  claim every figure in case.definitions {
    if figure.stage <= stage { one.shares(figure) == other.shares(figure) }
  } by {
    prove every member in figure.members { one.added_by(member) == other.added_by(member) }
  }
}

// Two outcomes of one case. The later one has more answers.
pub spec fn is_rerun(case: Case, early: Outcome, late: Outcome) -> Bool {
  early.is_complete(case)
    and late.is_complete(case)
    and givens.adds_answers(early.answers, late.answers)
}

// In the first `stages` stages, what was settled stays as it was, and no range grows.
pub spec fn only_narrows(case: Case, early: Outcome, late: Outcome, stages: Int) -> Bool {
  early.fits(case)
    and late.fits(case)
    and every at, fact in case.plan.facts {
      if fact.stage < stages {
        early.findings[at].truth is :open or late.findings[at].truth == early.findings[at].truth
      }
    }
    and every at, figure in case.definitions {
      if figure.stage < stages {
        late.ranges[at].bounds().is_within(early.ranges[at].bounds())
      }
    }
}

pub proof fn answers_only_narrow(case: Case, early: Outcome, late: Outcome, stages: Int) {
  require is_rerun(case, early, late) and stages >= 0
  claim only_narrows(case, early, late, stages)
  claim engine.fills_in_up_to(case.plan, early.givens, late.givens, stages)

  if stages > 0 {
    answers_only_narrow(case, early, late, stages - 1)
    prove every at, fact in case.plan.facts {
      if fact.stage < stages {
        early.findings[at].truth is :open or late.findings[at].truth == early.findings[at].truth
      }
    } by {
      engine.answers_never_overturn_a_finding(
        case.plan, early.givens, early.findings, late.givens, late.findings, at,
      )
    }

    prove every at, figure in case.definitions {
      if figure.stage == stages - 1 {
        late.ranges[at].bounds().is_within(early.ranges[at].bounds())
      }
    } by {
      figure_narrows(case, early, late, at)
    }
  }

  tests_fill_in(case, early, late, stages)
}

proof fn tests_fill_in(case: Case, early: Outcome, late: Outcome, stage: Int) {
  require is_rerun(case, early, late) and only_narrows(case, early, late, stage)
  claim engine.fills_in_up_to(case.plan, early.givens, late.givens, stage)

  prove every at, test in case.tests {
    if case.plan.given_stages[at] <= stage {
      early.givens[at] is :open or late.givens[at] == early.givens[at]
    }
  } by {
    givens.narrowing_keeps_a_truth(test, early.values(), late.values())
  }
}

proof fn figure_narrows(case: Case, early: Outcome, late: Outcome, at: Int) {
  require is_rerun(case, early, late) and 0 <= at < case.definitions.size
  require only_narrows(case, early, late, case.definitions[at].stage)
  require engine.fills_in_up_to(case.plan, early.givens, late.givens, case.definitions[at].stage)
  claim late.ranges[at].bounds().is_within(early.ranges[at].bounds())

  // Each person's share narrows, and so their total does.
  figure = case.definitions[at]
  prove every member in figure.members {
    late.added_by(member).is_within(early.added_by(member))
  } by {
    share_narrows(case, early, late, member, figure.stage)
  }

  ranges.total_narrows(late.shares(figure), early.shares(figure))
}

pub proof fn share_narrows(case: Case, early: Outcome, late: Outcome, member: Member, stage: Int) {
  require givens.adds_answers(early.answers, late.answers)
    and only_narrows(case, early, late, stage)
  require engine.fills_in_up_to(case.plan, early.givens, late.givens, stage)
  require member.is_ready_at(stage, case.plan, case.definitions)
  claim late.added_by(member).is_within(early.added_by(member))

  // Whoever was in is still in, and whoever was out is still out.
  prove if early.has_way(member, :yes) { late.has_way(member, :yes) }
  prove if late.has_way(member, :open) { early.has_way(member, :open) }
  prove late.values().bounds(member.amount).is_within(early.values().bounds(member.amount))
}

// An approval or a refusal stays the same however the missing answers turn out.
pub proof fn missing_answers_never_decide(case: Case, few: [Answer?], many: [Answer?], fact: Size) {
  require givens.adds_answers(few, many) and fact < case.plan.facts.size

  claim if Outcome.new(case, few) returns early and Outcome.new(case, many) returns late {
    early.truth(fact) is :open or late.truth(fact) == early.truth(fact)
  }

  if Outcome.new(case, few) returns early and Outcome.new(case, many) returns late {
    answers_only_narrow(case, early, late, case.plan.stage_count)
  }
}

// However the missing answers turn out, a figure stays within the range that was shown.
pub proof fn figures_stay_in_range(case: Case, few: [Answer?], many: [Answer?], figure: Size) {
  require givens.adds_answers(few, many) and figure < case.definitions.size

  claim if Outcome.new(case, few) returns early and Outcome.new(case, many) returns late {
    late.ranges[figure].bounds().is_within(early.ranges[figure].bounds())
  }

  if Outcome.new(case, few) returns early and Outcome.new(case, many) returns late {
    answers_only_narrow(case, early, late, case.plan.stage_count)
  }
}

// So does each side of a comparison.
pub proof fn sides_stay_in_range(case: Case, few: [Answer?], many: [Answer?], test: Size) {
  require givens.adds_answers(few, many) and test < case.tests.size

  claim if Outcome.new(case, few) returns early
      and Outcome.new(case, many) returns late
      and case.tests[test].check is :ranges(left, _, right) {
    late.values().side(left).is_within(early.values().side(left))
      and late.values().side(right).is_within(early.values().side(right))
  }

  if Outcome.new(case, few) returns early
      and Outcome.new(case, many) returns late
      and case.tests[test].check is :ranges(left, _, right) {
    answers_only_narrow(case, early, late, case.plan.stage_count)
    givens.sum_narrows(left, early.values(), late.values())
    givens.sum_narrows(right, early.values(), late.values())
  }
}
