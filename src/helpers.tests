import ./grounding { Case }
import ./household
import ./outcome { Outcome }
import ./rulebook

pub fn case_of(rules: Str, people_and_answers: Str) -> Case {
  book = rulebook.parse(rules)
  Case.new(book, household.parse(people_and_answers, book))
}

pub fn outcome_of(case: Case) -> Outcome { Outcome.new(case, case.supplied_answers()) }
