import random
import system { FakeDisk }
import ./helpers { case_from, every_fact, relief_household, relief_rules }
import ./inquiry { Inquiry }
import ./report
import ./samples { Sample }
import ./syntax

with Fs, Disk = FakeDisk.new()

fn loaded(rules: Str, home: Str) -> Case {
  Fs.write_file("a.rules", rules)
  Fs.write_file("a.household", home)
  Files { rules: "a.rules", household: "a.household", explanations: "out" }.load()
}

fn explained(case: Case) -> Text { report.write_facts(Inquiry.new(case), every_fact(case)) }

// Ends each line in any way that an editor might, and often with a comment.
fn with_drawn_line_ends(edit rng: random.Rng, text: Str) -> Text {
  line_ends = ["\n", "\r\n", "\r", "\u{85}", "\u{2028}", "\u{2029}"]
  var written = ""
  for line in text.lines() {
    comment = if rng.below(2) == 0 { " # unless x" } else { "" }
    written += "{line}{comment}{line_ends[rng.below(line_ends.size)]}"
  }

  written
}

test "comments and the way that lines end change no decision, and no line number" (seed: u64) {
  run_as_written()
  sample = Sample.of_each_kind(seed)
  var rng = random.new(seed)
  rules = with_drawn_line_ends(edit rng, sample.rules_text())
  home = with_drawn_line_ends(edit rng, sample.household_text())
  expect explained(loaded(rules, home)) == explained(case_from(sample))
}

test "a name may have vowel signs and accents, in any script" {
  run_as_written()
  name = each("प्रिया", "கண்ணன்", "น้ำ", "Ọláyẹ̀mí")
  case = loaded("ask x(P) decide a(P) rule a(P) if x(P)", "people {name} x({name}) = yes")
  expect explained(case).contains("a({name}): approved")
}

test "a name is the same whether its accents are typed with their letters or after them" {
  run_as_written()
  rules = "ask \u{e2}g\u{e9}(P) decide a(P) rule a(P) if a\u{302}ge\u{301}(P)"
  case = loaded(rules, "people zoe\u{308} \u{e2}ge\u{301}(zo\u{eb}) = yes")
  expect explained(case).contains("a(zo\u{eb}): approved")
  expect loaded(rules, "people zoe\u{308}, zo\u{eb}") fails Problem { .. }
}

test "a variable may begin with any capital" {
  run_as_written()
  rules = "ask x(Élève) decide a(Élève) rule a(Élève) if x(Я) and Я != Élève"
  text = explained(loaded(rules, "people p, q x(p) = yes x(q) = no"))
  expect text.contains("a(p): refused") and text.contains("a(q): approved")
}

test "a mark that can't be seen doesn't make a second variable" {
  run_as_written()
  expect loaded("ask x(P) decide a(P) rule a(P) if x(P\u{fe0f})", "people p") fails Problem { .. }
}

fn problem(rules: Str, home: Str) -> Text {
  _ = loaded(rules, home) catch Problem(e) { return e.message }
  "accepted"
}

test "an unfinished rule is a mistake at its own line, whatever sound statement follows" {
  run_as_written()
  ending = each(" +", " and", " + 2 *")
  next = each("", "\n\nrule relief(P) if pension(P) < 3\n", "\n\ncount n of Q\n")
  rules = "{relief_rules.trim_end()}{ending}\n{next}"
  expect problem(rules, relief_household).starts_with("a.rules:5: ")
}

test "a rule may still go on to the next line after a sign" {
  run_as_written()
  rules = "{relief_rules.trim_end()} +\n5\n"
  text = explained(loaded(rules, relief_household))
  expect text.contains("relief(ann): approved") and text.contains(": 11999 against 12005\n")
}

test "an answer with nothing after its `=` is a mistake at its own line" {
  run_as_written()
  (answer, line) = each((" 15000", 2), (" 1999", 4))
  home = relief_household.replace(answer, "")
  expect problem(relief_rules, home).starts_with("a.household:{line}: expected a whole number")
}

test "before an unsound statement, a `-` is a mistake at its own line but a `+` isn't" {
  run_as_written()
  (sign, expected) = each(
    ("-", "a.rules:5: `-` needs an amount after it"),
    ("+", "a.rules:8: expected a name, but found `rule`"),
  )
  expect problem("{relief_rules.trim_end()} {sign}\n\n\nrule\n", relief_household) == expected
}

test "a list of people that ends with a comma is a mistake at its own line" {
  run_as_written()
  expect problem(relief_rules, relief_household.replace("people ann", "people ann,"))
    == "a.household:1: this statement is unfinished, and the next begins at line 2"
}

test "of two blank answers in a row, the second one's line is reported" {
  run_as_written()
  expect problem(relief_rules, relief_household.replace(" 15000", "").replace(" 3000", ""))
    == "a.household:3: expected a whole number or `unknown`, but found `childcare`"
}

// The first few words and signs of a statement, over several lines and among comments.
fn cut_short(edit rng: random.Rng, statement: Str) -> Text {
  spaced = statement.replace("(", " ( ").replace(")", " )").replace(",", " ,")
  words = spaced.words().list()
  var text: Text = words[0]
  for word in words[1..1 + rng.below(words.size)] { text += "{draw_gap(edit rng)}{word}" }
  text
}

fn draw_gap(edit rng: random.Rng) -> Str { [" ", " ", "\n", " # a + \"b\n\n"][rng.below(4)] }

// Checks a file that begins with `start`, and goes on with each of `followers` or with nothing.
fn expect_blamed(
  edit rng: random.Rng,
  start: Str,
  followers: [Text],
  parse: fn(Str) fails Mistake,
) {
  parse(start) catch alone {
    // What's left of a comparison may have a mistake of another kind.
    if alone.message.contains("only constants") or alone.message.contains("`-` deducts") { return }
    for follower in followers + [""] {
      text = "{start}{draw_gap(edit rng)}{follower.replace(" ", draw_gap(edit rng))}\n"
      parse(text) catch mistake {
        expect mistake.line == start.lines().size
        continue
      }

      panic("this was accepted: {text}")
    }
  }
}

test "a rules file's statement that's cut short anywhere is a mistake at its last word" (
  seed: u64,
) {
  var rng = random.new(seed)
  statements: List<Text> = Sample.with_figures(seed).rules.map(rule => rule.text()) + [
    `ask near(A, B) number mutual "{A}#{B}"`,
    "decide total(P)",
    "rule count if total > count",
    "count total of Q",
    "total total of of(Q)",
    "total count(P) of total(Q)",
  ]
  for statement in statements {
    start = "decide a\n{cut_short(edit rng, statement)}"
    expect_blamed(edit rng, start, statements, text => { _ = syntax.parse(text) })
  }
}

test "a household's statement that's cut short anywhere is a mistake at its last word" (seed: u64) {
  var rng = random.new(seed)
  sample = Sample.new(seed)
  book = rulebook.parse(sample.rules_text())
  lines = sample.household_text().lines().map(line => "{line}")
  (people, answers) = (lines[0], lines[1..])
  for statement in lines.first_items(12) {
    cut = cut_short(edit rng, statement)
    start = if statement == people { cut } else { "{people}\n{cut}" }

    // After `every other`, an answer about nobody finishes the statement.
    followers = answers.last_items(12).filter(
      answer => not cut.ends_with("other") or answer.contains("(") or answer.contains("every")
    )
    expect_blamed(edit rng, start, followers, text => { _ = household.parse(text, book) })
  }
}
