import random
import ./helpers { mistake_in }

fn problem(text: Str) -> Text {
  mistake_in(() => { _ = parse(text) })
}

test "a rule may span lines, among comments" {
  rules = parse(
    "# Help\nrule help(P)\n  if age(P) >= 18 # adults\n  and not away(P)\n  unless rich(P) or closed"
  ).rules
  expect rules.map(rule => "{rule.line} {rule}")
    == ["2 help(P) if age(P) >= 18 and not away(P) and not rich(P) and not closed"]
  expect rules[0].clauses.map(clause => clause.line) == [3, 4, 5, 5]
}

test "each comparison reads back as it was written" {
  rule =
    "older(A, B) if A != B and age(A) {each("<", "<=", ">", ">=", "=", "!=")} {each("age(B)", "7")}"
  expect parse("rule {rule}").rules[0].text() == rule
}

test "either side may be a constant, a multiple or a sum" {
  side = each("7", "1 * age(A)", "age(A) + 2 + 0 * age(B)")
  rule = "a if {each("{side} < limit", "not limit + 1 >= {side}")}"
  expect parse("rule {rule}").rules[0].text() == rule
  expect parse("rule {rule.replace(" + ", "+").replace(" * ", "*")}").rules[0].text() == rule
}

test "`-` may come before any kind of part, on either side, with or without spaces" {
  side = each("age(A) - 2", "7 - age(A) + 1", "age(A) + 2 - 3 * age(B) - count - total")
  rule = "a if {each("{side} < limit", "not limit - 1 >= {side}")}"
  expect parse("rule {rule}").rules[0].text() == rule
  expect parse("rule {rule.replace(" - ", each("-", " -", "-\n", "\n- "))}").rules[0].text() == rule
}

test "a side can't begin or end with `-`, or have two signs in a row, whatever is on the next line" {
  nothing_before = "`-` needs an amount before it, as there are no negative numbers"
  nothing_after = "`-` needs an amount after it"
  (condition, message) = each(
    ("- 2000 + earnings(P) < 5", nothing_before),
    ("earnings(P) > -1", nothing_before),
    ("earnings(P) > -", nothing_before),
    ("earnings(P) + - 1 < 5", nothing_before),
    ("earnings(P) - < 5", nothing_after),
    ("earnings(P) < 5 -", nothing_after),
    ("earnings(P) - + 1 < 5", nothing_after),
    ("earnings(P) --1 < 5", nothing_after),
    ("2 * -earnings(P) < 5", "expected a name, but found `-`"),
    ("5 - 3 < 4", "this compares only constants"),
  )
  next = each("", "unless b", "rule b if c", "count n of Q", "total total(P) of of(Q)")
  expect problem("\n\n\n\nrule relief(P) if {condition}\n{next}") == "5: {message}"
}

test "a deducted `count` or `total` isn't taken for the start of a figure" {
  rule = "a if 1 < 2 - {each("count", "total", "total(P)")}"
  figure = each("count n of Q", "count of of Q", "total of of pay(Q)", "total of(P) of of(Q)")
  expect parse("rule {rule}\n{figure}").rules.map(one => one.text()) == [rule, figure]
}

test "a side of constants loads just if none of its deductions is lost, and any other side does" (
  seed: u64,
) {
  var rng = random.new(seed), side = "", is_constant = true
  var added: i128 = 0, deducted: i128 = 0, lost_at: Int? = none
  numbers = [0, 1, 2, 3, Int.max_value()]
  for at in 0..1 + rng.below(6) {
    (number, is_deducted) = (numbers[rng.below(numbers.size)], at > 0 and rng.below(2) == 0)
    if is_deducted { deducted += number } else { added += number }
    if at > 0 {
      side += if is_deducted { "\n-\n" } else { "\n+\n" }
    }

    if deducted > added and lost_at is none { lost_at = side.count("\n") }

    is_answer = rng.below(8) == 0
    side += if not is_answer { "{number}" } else if number == 1 { "m" } else { "{number} * m" }
    if is_answer { is_constant = false }
  }

  found = problem("rule a {each("if", "unless")} {each("n = {side}", "{side} < n")}")
  if is_constant and lost_at is some(line) {
    expect found.starts_with("{line}: `-` deducts")
  } else {
    expect found == "accepted"
  }
}

test "a sum has to be compared, and with more than constants" {
  expect problem("rule a if b and\n{each("1 < 2", "not 1 + 2 = 3")}")
    == "2: this compares only constants"
  expect problem("rule a if {each("b + c", "b - c", "2 * b", "2")}")
    .starts_with("1: expected a comparison")
  expect problem("rule a if {each("b * 2 < 1", "1 < 2 * b * c")}")
    == "1: only a constant may come before `*`"
  expect problem("rule a if b < 2 * 3") == "1: expected a name, but found `3`"
  expect problem("rule a if b + < 2") == "1: expected a name, but found `<`"
}

test "a figure reads back as it was written, even if it's named `count`, `total` or `of`" {
  figure = each(
    "count size of Q",
    "count children(P) of C if parent_of(P, C) and age(C) < 16",
    "total owed(P) of owes(Q, P) if P != Q and not away(Q)",
    "count of of Q if count and total > of",
    "total total of of(Q)",
  )
  expect parse("ask count rule a if total {figure} {figure}").rules[1..].map(rule => rule.text())
    == [figure, figure]
}

test "a count is of a variable, and a total is of a term" {
  expect problem("count n Q") == "1: expected `of`, but found `Q`"
  expect problem("count n of age(Q)") == "1: expected a variable, but found `age`"
  expect problem("total n of Q") == "1: expected a name in lower case, but found `Q`"
  expect problem("total n of 2 * age(Q)") == "1: expected a name, but found `2`"
}

test "a question has a kind, and may have wording" {
  asks = parse("\u{feff}ask âge(P) number \"Age of #\{P}?\"\r\nask near(A, B) mutual\r\n").asks
  expect asks.map(ask => (ask.term.text(), ask.kind, ask.is_mutual, ask.wording, ask.line))
    == [("âge(P)", :number, false, "Age of #\{P}?", 1), ("near(A, B)", :yes_or_no, true, none, 2)]
}

test "wording puts each person in their own place" {
  ask = parse(`ask parent(A, B) "Is {B} a child of {A}, and does {B} know?"`).asks[0]
  expect ask.worded_for(["ida", "ada"]) == "Is ada a child of ida, and does ada know?"
}

test "a name may begin with a keyword" {
  expect parse("rule a if notice and order").rules[0].text() == "a if notice and order"
}

test "a mistake is reported at its line" {
  expect problem("\nrule a") == "2: expected `if` or `unless`, but found the end of the file"
  expect problem("rule a if b\nc")
    == "2: expected `ask`, `decide`, `rule`, `count` or `total`, but found `c`"
  expect problem("rule a if b and\nrule c if d") == "1: expected a name, but found `rule`"
  expect problem("rule a if b and\n\ncount n of Q")
    == "1: this statement is unfinished, and the next begins at line 3"
  expect problem("rule a if b and\nrule(P)") == "2: expected a name, but found `rule`"
  expect problem("rule a if b +\n< 5\ndecide a") == "2: expected a name, but found `<`"
  expect problem("rule a if b(P") == "1: expected `)`, but found the end of the file"
  expect problem("rule a if b or c").contains("a second rule")
  expect problem("rule a unless b and c").contains("`or` between exceptions")
  expect problem("rule a if b(ada)").contains("rules can't name a person")
  expect problem("rule a if not A != B").contains("a name in lower case")
  expect problem("rule a if b < 9223372036854775808").contains("a whole number from 0 to")
  expect problem("rule a if b < 1.5").contains("found `.`")
  expect problem("ask a \"Well?\nask b \"").starts_with("1: the quoted text has no closing quote")
}

test "no text makes the rules' reader panic" (text: Text) {
  _ = problem(each("", "ask ", "rule a if ", "rule a if b - ", "count a of ", "total a of ") + text)
}
