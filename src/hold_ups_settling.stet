// Why the answers that a search has reached settle what it began from, and no others do. None of
// this is built.
part of hold_ups

// The nodes that a search of the early outcome reached. The late outcome has either all of the
// answers among them, or none.
spec data Search { case: Case, early: Outcome, late: Outcome, marks: List<Bool>, has_all: Bool }

spec fn Search.covers(self, source: Source) -> Bool {
  if node_for(source, @case, @early) is some(node) { engine.is_marked(@marks, node) } else { true }
}

spec fn Search.covers_figure(self, at: Int) -> Bool {
  engine.is_marked(@marks, @case.plan.facts.size + at)
}

// A flag for each test, which is set if it waits for nothing outside the search.
spec fn Search.tests(self) -> [Bool] {
  @case.tests.map(test => {
    @early.values().truth(test) is not :open
      or every part in @early.values().live_parts(test) { part.factor == 0 or @covers(part.source) }
  })
}

spec fn Search.covers_member(self, member: Member) -> Bool {
  @early.added_by(member).is_one_number()
    or (@covers(member.amount)
      and (@early.has_way(member, :yes) or every way in member.ways {
        if engine.meets(way, :open, @early.givens, @early.findings) {
          engine.is_within(way, @marks, @tests())
        }
      }))
}

spec fn Search.is_closed(self) -> Bool {
  engine.waits_within(@case.plan, @early.givens, @early.findings, @marks, @tests())
    and every at, figure in @case.definitions {
      if @covers_figure(at) {
        every member in figure.members { @covers_member(member) }
      }
    }
}

spec fn Search.is_valid(self) -> Bool {
  is_rerun(@case, @early, @late) and @is_closed() and every at, answer in @early.answers {
    if answer is none
        and engine.is_marked(@marks, @case.plan.facts.size + @case.definitions.size + at) {
      is_missing(@late.answers, at) != @has_all
    }
  }
}

spec fn Search.expects(self, before: Truth, after: Truth) -> Bool {
  if @has_all { after is not :open } else { after == before }
}

spec fn Search.expects_range(self, before: Bounds, after: Bounds) -> Bool {
  if @has_all { after.is_one_number() } else { after == before }
}

spec fn Search.fact_follows(self, at: Int) -> Bool {
  @early.findings.get(at) is some(before)
    and @late.findings.get(at) is some(after)
    and @expects(before.truth, after.truth)
}

spec fn Search.figure_follows(self, at: Int) -> Bool {
  @early.ranges.get(at) is some(before)
    and @late.ranges.get(at) is some(after)
    and @expects_range(before.bounds(), after.bounds())
}

spec fn Search.follows_before(self, stage: Int) -> Bool {
  (every at, fact in @case.plan.facts {
    if fact.stage < stage and engine.is_marked(@marks, at) { @fact_follows(at) }
  })
    and every at, figure in @case.definitions {
      if figure.stage < stage and @covers_figure(at) { @figure_follows(at) }
    }
}

spec fn Search.tests_follow(self, stage: Int) -> Bool {
  every at, from in @case.plan.given_stages {
    if from <= stage and engine.is_marked(@tests(), at) {
      @early.givens.get(at) is some(before)
        and @late.givens.get(at) is some(after)
        and @expects(before, after)
    }
  }
}

// A stage's tests follow from the earlier figures, and its facts and figures follow from those.
proof fn stages_follow(search: Search, stage: Int) {
  require search.is_valid() and stage >= 0
  claim search.follows_before(stage)

  if stage > 0 {
    stages_follow(search, stage - 1)
    tests_follow(search, stage - 1)
    prove every at, fact in search.case.plan.facts {
      if fact.stage == stage - 1 and engine.is_marked(search.marks, at) { search.fact_follows(at) }
    } by {
      fact_follows(search, at)
    }

    prove every at, figure in search.case.definitions {
      if figure.stage == stage - 1 and search.covers_figure(at) { search.figure_follows(at) }
    } by {
      figure_follows(search, at)
    }
  }
}

proof fn tests_follow(search: Search, stage: Int) {
  require search.is_valid() and search.follows_before(stage)
  claim search.tests_follow(stage)

  (case, early, late) = (search.case, search.early, search.late)
  answers_only_narrow(case, early, late, case.plan.stage_count)
  prove every at, test in case.tests {
    if case.plan.given_stages[at] <= stage and search.tests()[at] and early.givens[at] is :open {
      search.expects(early.givens[at], late.givens[at])
    }
  } by {
    if search.has_all {
      givens.exact_parts_settle(test, early.values(), late.values())
    } else {
      givens.same_parts_keep_a_truth(test, early.values(), late.values())
    }
  }
}

proof fn fact_follows(search: Search, at: Int) {
  require search.is_valid()
    and 0 <= at < search.case.plan.facts.size
    and engine.is_marked(search.marks, at)
  require search.tests_follow(search.case.plan.facts[at].stage)
  claim search.fact_follows(at)

  (case, early, late) = (search.case, search.early, search.late)
  answers_only_narrow(case, early, late, case.plan.stage_count)
  runs = engine.Rerun {
    plan: case.plan,
    few: early.givens,
    early: early.findings,
    many: late.givens,
    late: late.findings,
  }

  if search.has_all {
    engine.awaited_tests_settle(runs, search.marks, search.tests(), at)
  } else {
    engine.other_tests_leave_open(runs, search.marks, search.tests(), at, :yes)
    engine.other_tests_leave_open(runs, search.marks, search.tests(), at, :no)
  }
}

proof fn figure_follows(search: Search, at: Int) {
  require search.is_valid() and 0 <= at < search.case.definitions.size and search.covers_figure(at)
  require search.follows_before(search.case.definitions[at].stage)
  require search.tests_follow(search.case.definitions[at].stage)
  claim search.figure_follows(at)

  (early, late, figure) = (search.early, search.late, search.case.definitions[at])
  prove every member in figure.members {
    search.expects_range(early.added_by(member), late.added_by(member))
  } by {
    share_follows(search, member, figure.stage)
  }

  if search.has_all { ranges.total_is_one_number(late.shares(figure)) }
}

proof fn share_follows(search: Search, member: Member, stage: Size) {
  require search.is_valid() and search.follows_before(stage) and search.tests_follow(stage)
  require search.covers_member(member)
    and member.is_ready_at(stage, search.case.plan, search.case.definitions)
  claim search.expects_range(search.early.added_by(member), search.late.added_by(member))

  (case, early, late) = (search.case, search.early, search.late)
  answers_only_narrow(case, early, late, stage)
  share_narrows(case, early, late, member, stage)
  if not early.added_by(member).is_one_number() {
    prove search.expects_range(
      early.values().bounds(member.amount),
      late.values().bounds(member.amount),
    )
    prove if early.has_way(member, :yes) { late.has_way(member, :yes) }

    // A way that hasn't failed now hadn't failed before, so the search has reached its conditions.
    prove every way in member.ways {
      if engine.meets(way, :open, late.givens, late.findings) {
        engine.meets(way, :open, early.givens, early.findings)
      }
    }

    prove if search.has_all and late.has_way(member, :open) { late.has_way(member, :yes) }
    prove if not search.has_all and late.has_way(member, :yes) { early.has_way(member, :yes) }
    prove if not search.has_all and early.has_way(member, :open) { late.has_way(member, :open) }
  }
}
