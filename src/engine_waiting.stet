// Why an open fact can be settled by the tests that it's waiting for, and by no others.
part of engine

pub spec fn is_marked(marks: [Bool], at: Int) -> Bool { 0 <= at < marks.size and marks[at] }

pub spec fn is_within(way: Way, facts: [Bool], tests: [Bool]) -> Bool {
  every condition in way.conditions {
    match condition {
      :given(test) => is_marked(tests, test)
      :holds(other) | :unless(other) => is_marked(facts, other)
    }
  }
}

// The marked facts wait only for each other and for the marked tests. A fact that's settled waits
// for nothing, and nor does a way that has failed.
pub spec fn waits_within(
  plan: Plan,
  givens: [Truth],
  findings: [Finding],
  facts: [Bool],
  tests: [Bool],
) -> Bool {
  every at, fact in plan.facts {
    if is_marked(facts, at) and found(findings, at).truth is :open {
      every way in fact.ways {
        if meets(way, :open, givens, findings) { is_within(way, facts, tests) }
      }
    }
  }
}

// Two runs of one plan. The later one has more answers.
pub spec data Rerun {
  plan: Plan,
  few: List<Truth>,
  early: List<Finding>,
  many: List<Truth>,
  late: List<Finding>,
}

pub spec fn Rerun.is_valid(self) -> Bool {
  @few.size == @plan.given_stages.size
    and fills_in(@few, @many)
    and is_justified(@plan, @few, @early)
    and is_justified(@plan, @many, @late)
}

spec fn Rerun.rank_before(self, condition: Condition) -> Int { rank_of(condition, @few, @early) }
spec fn Rerun.rank_after(self, condition: Condition) -> Int { rank_of(condition, @many, @late) }

pub proof fn keeps_what_is_settled(runs: Rerun) {
  require runs.is_valid()
  claim every at, finding in runs.early {
    finding.truth is :open or runs.late[at].truth == finding.truth
  } by {
    carries_over(runs.plan, runs.few, runs.early, runs.many, runs.late, at, :yes)
    carries_over(runs.plan, runs.few, runs.early, runs.many, runs.late, at, :open)
  }
}

// If the fact stayed open, the way that supports it would have an open condition. By induction over
// the stages and then the rounds, it has none.
pub proof fn awaited_tests_settle(runs: Rerun, facts: [Bool], tests: [Bool], at: Int) {
  require runs.is_valid() and waits_within(runs.plan, runs.few, runs.early, facts, tests)
  require 0 <= at < runs.plan.facts.size and is_marked(facts, at)
  require every test, truth in runs.many {
    if is_marked(tests, test) and runs.plan.given_stages[test] <= runs.plan.facts[at].stage {
      truth is not :open
    }
  }

  decreases (runs.plan.facts[at].stage, runs.late[at].round)
  claim runs.late[at].truth is not :open

  keeps_what_is_settled(runs)
  ways = runs.plan.facts[at].ways

  // A way that hasn't failed now hadn't failed before, so its conditions are marked.
  prove every way in ways {
    if meets(way, :open, runs.many, runs.late) { meets(way, :open, runs.few, runs.early) }
  }

  prove every way in ways {
    every condition in way.conditions {
      if is_within(way, facts, tests) and comes_before(way, runs.late[at].round, runs.late) {
        runs.rank_after(condition) != 1
      }
    }
  } by {
    if condition is :holds(other) | :unless(other) {
      awaited_tests_settle(runs, facts, tests, other)
    }
  }
}

// An open fact doesn't become `truth` while the tests that it's waiting for stay as they were. The
// way that kept it open still does, and a way that holds now would have held before.
pub proof fn other_tests_leave_open(
  runs: Rerun,
  facts: [Bool],
  tests: [Bool],
  at: Int,
  truth: Truth,
) {
  require runs.is_valid() and waits_within(runs.plan, runs.few, runs.early, facts, tests)
  require 0 <= at < runs.plan.facts.size and is_marked(facts, at) and truth is not :open
  require every test, now in runs.many {
    if is_marked(tests, test) and runs.plan.given_stages[test] <= runs.plan.facts[at].stage {
      now == runs.few[test]
    }
  }

  decreases (
    runs.plan.facts[at].stage,
    if truth is :no { runs.early[at].round } else { runs.late[at].round },
  )
  claim if runs.early[at].truth is :open { runs.late[at].truth != truth }

  keeps_what_is_settled(runs)
  ways = runs.plan.facts[at].ways
  prove every way in ways {
    every condition in way.conditions {
      if truth is :no
          and is_within(way, facts, tests)
          and comes_before(way, runs.early[at].round, runs.early)
          and runs.rank_before(condition) > 0 {
        runs.rank_after(condition) > 0
      }
    }
  } by {
    if condition is :holds(other) { other_tests_leave_open(runs, facts, tests, other, :no) }
    if condition is :unless(other) { other_tests_leave_open(runs, facts, tests, other, :yes) }
  }

  prove every way in ways {
    every condition in way.conditions {
      if truth is :yes
          and is_within(way, facts, tests)
          and comes_before(way, runs.late[at].round, runs.late)
          and runs.rank_after(condition) == 2 {
        runs.rank_before(condition) == 2
      }
    }
  } by {
    if condition is :holds(other) { other_tests_leave_open(runs, facts, tests, other, :yes) }
    if condition is :unless(other) { other_tests_leave_open(runs, facts, tests, other, :no) }
  }

  // A way that holds now hadn't failed before, so its conditions are marked.
  prove every way in ways {
    if meets(way, :yes, runs.many, runs.late) { meets(way, :open, runs.few, runs.early) }
  }
}
