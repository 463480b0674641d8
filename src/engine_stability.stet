// The harm that treating a missing answer as no would do: a later answer would overturn a decision.
part of engine

// `many` settles every test that `few` does, and in the same way.
pub spec fn fills_in(few: [Truth], many: [Truth]) -> Bool {
  few.size == many.size and every at, truth in few { truth is :open or many[at] == truth }
}

// The same, for just the tests that are known by this stage.
pub spec fn fills_in_up_to(plan: Plan, few: [Truth], many: [Truth], stage: Int) -> Bool {
  few.size == plan.given_stages.size and many.size == few.size and every at, truth in few {
    plan.given_stages[at] > stage or truth is :open or many[at] == truth
  }
}

pub proof fn answers_never_overturn_a_finding(
  plan: Plan,
  few: [Truth],
  early: [Finding],
  many: [Truth],
  late: [Finding],
  at: Int,
) {
  require 0 <= at < plan.facts.size and fills_in_up_to(plan, few, many, plan.facts[at].stage)
  require is_justified(plan, few, early) and is_justified(plan, many, late)
  claim early[at].truth is :open or late[at].truth == early[at].truth

  carries_over(plan, few, early, many, late, at, :yes)
  carries_over(plan, few, early, many, late, at, :open)
}

// What's yes with few answers is yes with many, and what isn't no with many isn't no with few. The
// way that supports the fact on one side also reaches `level` on the other, by induction over the
// stages and then the rounds.
proof fn carries_over(
  plan: Plan,
  few: [Truth],
  early: [Finding],
  many: [Truth],
  late: [Finding],
  at: Int,
  level: Truth,
) {
  require 0 <= at < plan.facts.size and fills_in_up_to(plan, few, many, plan.facts[at].stage)
  require is_justified(plan, few, early) and is_justified(plan, many, late)
  decreases (plan.facts[at].stage, if level is :yes { early[at].round } else { late[at].round })
  claim if level is :yes and early[at].truth is :yes { late[at].truth is :yes }
  claim if level is :open and early[at].truth is :no { late[at].truth is :no }

  fact = plan.facts[at]
  prove every way in fact.ways {
    every condition in way.conditions {
      if level is :yes
          and comes_before(way, early[at].round, early)
          and rank_of(condition, few, early) == 2 {
        rank_of(condition, many, late) == 2
      }
    }
  } by {
    if condition is :holds(other) { carries_over(plan, few, early, many, late, other, :yes) }
    if condition is :unless(other) { carries_over(plan, few, early, many, late, other, :open) }
  }

  prove every way in fact.ways {
    every condition in way.conditions {
      if level is :open
          and comes_before(way, late[at].round, late)
          and rank_of(condition, few, early) == 0 {
        rank_of(condition, many, late) == 0
      }
    }
  } by {
    if condition is :holds(other) { carries_over(plan, few, early, many, late, other, :open) }
    if condition is :unless(other) { carries_over(plan, few, early, many, late, other, :yes) }
  }
}
