// What it means for a run to be right, and the terms that its proof needs. None of this is built.
part of engine

spec fn found(findings: [Finding], fact: Int) -> Finding { findings.get(fact) else unsettled }

// How true a condition is, from 0 for no to 2 for yes.
spec fn rank_of(condition: Condition, givens: [Truth], findings: [Finding]) -> Int {
  match condition {
    :given(test) => (givens.get(test) else Truth.open).rank
    :holds(fact) => found(findings, fact).truth.rank
    :unless(fact) => 2 - found(findings, fact).truth.rank
  }
}

pub spec fn meets(way: Way, level: Truth, givens: [Truth], findings: [Finding]) -> Bool {
  every condition in way.conditions { rank_of(condition, givens, findings) >= level.rank }
}

spec fn comes_before(way: Way, round: Int, findings: [Finding]) -> Bool {
  every condition in way.conditions {
    if condition is :holds(fact) { 0 < found(findings, fact).round < round }
  }
}

// A fact that's yes or open has a way that's at least as true, and that relies only on facts of
// earlier rounds. So following those ways back always ends, in the givens.
spec fn is_supported(fact: Fact, finding: Finding, givens: [Truth], findings: [Finding]) -> Bool {
  finding.truth is :no or any way in fact.ways {
    meets(way, finding.truth, givens, findings) and comes_before(way, finding.round, findings)
  }
}

// Each of a fact's exceptions was settled in an earlier round than it was.
spec fn waited(fact: Fact, round: Int, findings: [Finding]) -> Bool {
  every way in fact.ways {
    every condition in way.conditions {
      if condition is :unless(other) { 0 < found(findings, other).round < round }
    }
  }
}

// No fact in the first `stages` stages is below `level` if it has a way that reaches it.
spec fn misses_nothing(
  plan: Plan,
  givens: [Truth],
  findings: [Finding],
  stages: Int,
  level: Truth,
) -> Bool {
  every at, fact in plan.facts {
    if fact.stage < stages and found(findings, at).truth.rank < level.rank {
      every way in fact.ways { not meets(way, level, givens, findings) }
    }
  }
}

pub spec fn is_justified(plan: Plan, givens: [Truth], findings: [Finding]) -> Bool {
  findings.size == plan.facts.size
    and misses_nothing(plan, givens, findings, plan.stage_count, :yes)
    and misses_nothing(plan, givens, findings, plan.stage_count, :open)
    and every at, fact in plan.facts {
      findings[at].round > 0
        and is_supported(fact, findings[at], givens, findings)
        and waited(fact, findings[at].round, findings)
    }
}

// The state of a run that has reached this stage, and is about to begin this round.
spec fn is_underway(
  plan: Plan,
  givens: [Truth],
  findings: [Finding],
  stage: Int,
  round: Int,
) -> Bool {
  findings.size == plan.facts.size and round > 0 and every at, fact in plan.facts {
    if findings[at].round == 0 {
      findings[at].truth is :no and fact.stage >= stage
    } else {
      findings[at].round < round
        and fact.stage <= stage
        and is_supported(fact, findings[at], givens, findings)
        and waited(fact, findings[at].round, findings)
    }
  }
}

// The earlier stages are settled, and each fact of theirs is as true as its best way.
pub spec fn has_reached(
  plan: Plan,
  givens: [Truth],
  findings: [Finding],
  stage: Int,
  round: Int,
) -> Bool {
  givens.size == plan.given_stages.size
    and is_underway(plan, givens, findings, stage, round)
    and misses_nothing(plan, givens, findings, stage, :yes)
    and misses_nothing(plan, givens, findings, stage, :open)
    and every at, fact in plan.facts { fact.stage < stage or findings[at].round == 0 }
}

// What's been settled doesn't depend on the givens of the stages that are still to come.
pub proof fn later_givens_are_free(
  plan: Plan,
  before: [Truth],
  after: [Truth],
  findings: [Finding],
  stage: Int,
  round: Int,
) {
  require has_reached(plan, before, findings, stage, round) and after.size == before.size
  require every test, from in plan.given_stages { from >= stage or after[test] == before[test] }
  claim has_reached(plan, after, findings, stage, round)
}

// The only changes are that unsettled facts of this stage have been given this truth.
spec fn only_adds(
  plan: Plan,
  before: [Finding],
  after: [Finding],
  stage: Int,
  truth: Truth,
) -> Bool {
  before.size == plan.facts.size and after.size == before.size and every at, fact in plan.facts {
    after[at] == before[at]
      or (before[at].round == 0 and fact.stage == stage and after[at].truth == truth)
  }
}

// Another round of this phase would settle nothing.
spec fn is_exhausted(
  plan: Plan,
  givens: [Truth],
  findings: [Finding],
  stage: Int,
  phase: Phase,
) -> Bool {
  every at, fact in plan.facts {
    if fact.stage == stage and found(findings, at).round == 0 {
      match phase {
        :proving | :doubting => every way in fact.ways {
          not meets(way, phase.truth, givens, findings)
        }
        :refuting => true
        :closing => false
      }
    }
  }
}

// Settling more facts gives no new way to reach `level`, if they're of a later stage or less true.
proof fn still_misses_nothing(
  plan: Plan,
  givens: [Truth],
  before: [Finding],
  after: [Finding],
  stage: Int,
  truth: Truth,
  stages: Int,
  level: Truth,
) {
  require only_adds(plan, before, after, stage, truth)
  require every finding in before {
    if finding.round == 0 { finding.truth is :no }
  }

  require stages <= stage or (stages == stage + 1 and truth.rank < level.rank)
  require misses_nothing(plan, givens, before, stages, level)
  claim misses_nothing(plan, givens, after, stages, level)
}

spec fn unsettled_count(findings: [Finding]) -> Int {
  findings.count(finding => finding.round == 0)
}

spec fn only_settles(before: [Finding], after: [Finding]) -> Bool {
  after.size == before.size and every at, finding in before {
    after[at] == finding or (finding.round == 0 and after[at].round > 0)
  }
}
