// Turns answers into the truths that a run starts from. Questions are numbered here.
import ./engine { Truth }
import ./household { Answer }
import ./syntax { Comparison }

pub type Side = constant(Int) | answer(Size)

// It asks whether the answer is yes or, if there's a comparison, whether the number passes it.
pub data Test { question: Size, comparison: (Comparison, Side)?, is_denied: Bool }

pub fn Test.questions(self) -> List<Size> {
  if @comparison is some((_, :answer(other))) and other != @question {
    [@question, other]
  } else {
    [@question]
  }
}

fn number_in(answer: Answer) -> Int {
  :number(number) = answer else panic("only numbers are compared")
  number
}

fn compare(left: Int, comparison: Comparison, right: Int) -> Bool {
  match comparison {
    :at_most => left <= right
    :below => left < right
    :at_least => left >= right
    :above => left > right
    :equal => left == right
    :unequal => left != right
  }
}

pub fn Test.truth(self, answers: [Answer?]) -> Truth {
  // A missing answer is neither yes nor no, even in an exception.
  claim (result is :open) == @questions().any(question => answers.get(question) is some(none))

  answer = answers[@question] else return :open
  passes = match @comparison {
    none => answer is :yes
    some((comparison, :constant(right))) => compare(number_in(answer), comparison, right)
    some((comparison, :answer(other))) =>
      compare(number_in(answer), comparison, number_in(answers[other] else return :open))
  }

  if passes != @is_denied { :yes } else { :no }
}

pub fn truths(tests: [Test], answers: [Answer?]) -> List<Truth> {
  tests.map(test => test.truth(answers))
}

// `many` has every answer that `few` has, and may fill in missing ones.
pub spec fn adds_answers(few: [Answer?], many: [Answer?]) -> Bool {
  few.size == many.size and every at, answer in few { answer is none or many[at] == answer }
}
