import ./samples { Question, Sample }

// How the refusal of these lines begins, or none if they're within the limit.
fn refusal(lines: List<Text>, people: Size) -> Text? {
  book = rulebook.parse(lines.join("\n"))
  check(book, people) catch e { return "{e.line}: {e.message.cut_text(" make this").0}" }
  none
}

fn variables(count: Size) -> Text { List.filled_by(count, at => "V{at}").join(", ") }

fn wide_rule(head: Str, count: Size) -> Text {
  "rule {head}(V0) if {List.filled_by(count, at => "s(V{at})").join(" and ")}"
}

test "with ten people, a rule may have six variables but no more" {
  expect refusal(["ask s(P)", "decide g(P)", wide_rule("g", 6)], 10) is none

  count = each(7, 18, 19, 25)
  expect refusal(["ask s(P)", "decide g(P)", wide_rule("g", count)], 10)
    == "3: {count} variables and 10 people"
}

test "a figure counts as a rule does, including the person counted" {
  lines: List<Text> = ["ask s(P)", "decide g", "rule g if n >= 3"]
  six = "count n of A if s(B) and s(C) and s(D) and s(E) and s(F)"
  expect refusal(lines + [six], 10) is none
  expect refusal(lines + ["{six} and s(G)"], 10) == "4: 7 variables and 10 people"
  expect refusal(lines + ["total t(P) of m(Q) ask m(P) number count n of A"], 1414)
    == "4: 2 variables and 1,414 people"
}

test "the limit itself is allowed, and one more isn't" {
  lines: List<Text> = ["ask w(A, B, C, D, E, F)", "decide g(P)", "rule g(A) if w(A, B, C, D, E, F)"]
  expect refusal(lines, 10) is none
  expect refusal(lines + ["ask flag"], 10) == "1: 6 places and 10 people"
}

test "`mutual` and `!=` take nothing off" {
  lines: List<Text> = ["ask near(A, B) mutual", "decide g(P)", "rule g(A) if near(A, B) and A != B"]
  expect refusal(lines, 1000) is none
  expect refusal(lines, 1001) == "1: 2 places and 1,001 people"
}

test "the line that counts most is named, though the counts don't fit in an Int" {
  lines: List<Text> = [
    "ask s(P) decide g(P)",
    wide_rule("g", 25),
    wide_rule("g", 30),
    "ask w({variables(29)})",
  ]
  expect refusal(lines, 10) == "3: 30 variables and 10 people"
}

test "a tie goes to the earliest line, whether that's an ask or a rule for any conclusion" {
  lines: List<Text> = [
    "ask s(P) decide g(P) rule g(A) if s(A)",
    wide_rule("h", 6),
    "ask w({variables(6)})",
    wide_rule("g", 6),
  ]
  expect refusal(lines, 10) == "2: 6 variables and 10 people"
}

test "with one person every line counts as 1, however wide it is" {
  expect refusal(["ask s(P)", "decide g(P)", wide_rule("g", 100)], 1) is none

  jobs = [Job { line: 2, width: 9, unit: :place }, Job { line: 1, width: 1, unit: :variable }]
  expect too_large(jobs, 1).line == 1
}

test "drawn rules are refused from the first number of people that takes them over the limit" (
  seed: u64,
) {
  sample = Sample.of_each_kind(seed)
  var widths = Question.all.map(question => (1, Int(question.arity)))
  for at, rule in sample.rules {
    widths.push((at + 2, max(rule.variables().size, rule.head.about.size)))
  }

  var people = 1
  while widths.sum(((_, width)) => people.pow(width)) <= 2_000_000 { people += 1 }

  book = rulebook.parse(sample.rules_text())
  expect check(book, people - 1) succeeds

  (line, _) = widths.sorted_by(((_, width)) => -people.pow(width))[0]
  expect check(book, people) fails mistake and mistake.line == line
}
