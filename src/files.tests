import random
import system { FakeDisk }
import ./helpers { case_from, every_fact, relief_household, relief_rules }
import ./inquiry { Inquiry }
import ./report
import ./samples { Sample }

with Fs, Disk = FakeDisk.new()

fn loaded(rules: Str, home: Str) -> Case {
  Fs.write_file("a.rules", rules)
  Fs.write_file("a.household", home)
  Files { rules: "a.rules", household: "a.household", explanations: "out" }.load()
}

fn explained(case: Case) -> Text { report.write_facts(Inquiry.new(case), every_fact(case)) }

// Ends each line in any way that an editor might, and often with a comment.
fn with_drawn_line_ends(edit rng: random.Rng, text: Str) -> Text {
  line_ends = ["\n", "\r\n", "\r", "\u{85}", "\u{2028}", "\u{2029}"]
  var written = ""
  for line in text.lines() {
    comment = if rng.below(2) == 0 { " # unless x" } else { "" }
    written += "{line}{comment}{line_ends[rng.below(line_ends.size)]}"
  }

  written
}

test "comments and the way that lines end change no decision, and no line number" (seed: u64) {
  run_as_written()
  sample = Sample.of_each_kind(seed)
  var rng = random.new(seed)
  rules = with_drawn_line_ends(edit rng, sample.rules_text())
  home = with_drawn_line_ends(edit rng, sample.household_text())
  expect explained(loaded(rules, home)) == explained(case_from(sample))
}

test "a name may have vowel signs and accents, in any script" {
  run_as_written()
  name = each("प्रिया", "கண்ணன்", "น้ำ", "Ọláyẹ̀mí")
  case = loaded("ask x(P) decide a(P) rule a(P) if x(P)", "people {name} x({name}) = yes")
  expect explained(case).contains("a({name}): approved")
}

test "a name is the same whether its accents are typed with their letters or after them" {
  run_as_written()
  rules = "ask \u{e2}g\u{e9}(P) decide a(P) rule a(P) if a\u{302}ge\u{301}(P)"
  case = loaded(rules, "people zoe\u{308} \u{e2}ge\u{301}(zo\u{eb}) = yes")
  expect explained(case).contains("a(zo\u{eb}): approved")
  expect loaded(rules, "people zoe\u{308}, zo\u{eb}") fails Problem { .. }
}

test "a variable may begin with any capital" {
  run_as_written()
  rules = "ask x(Élève) decide a(Élève) rule a(Élève) if x(Я) and Я != Élève"
  text = explained(loaded(rules, "people p, q x(p) = yes x(q) = no"))
  expect text.contains("a(p): refused") and text.contains("a(q): approved")
}

test "a mark that can't be seen doesn't make a second variable" {
  run_as_written()
  expect loaded("ask x(P) decide a(P) rule a(P) if x(P\u{fe0f})", "people p") fails Problem { .. }
}

fn problem(rules: Str, home: Str) -> Text {
  _ = loaded(rules, home) catch Problem(e) { return e.message }
  "accepted"
}

test "an unfinished rule is a mistake at its own line, whatever sound statement follows" {
  run_as_written()
  ending = each(" +", " and", " + 2 *")
  next = each("", "\n\nrule relief(P) if pension(P) < 3\n", "\n\ncount n of Q\n")
  rules = "{relief_rules.utf8_lossy().trim_end()}{ending}\n{next}"
  expect problem(rules, relief_household.utf8_lossy()).starts_with("a.rules:5: ")
}

test "a rule may still go on to the next line after a sign" {
  run_as_written()
  rules = "{relief_rules.utf8_lossy().trim_end()} +\n5\n"
  text = explained(loaded(rules, relief_household.utf8_lossy()))
  expect text.contains("relief(ann): approved") and text.contains(": 11999 against 12005\n")
}

test "an answer with nothing after its `=` is a mistake at its own line" {
  run_as_written()
  (answer, line) = each((" 15000", 2), (" 1999", 4))
  home = relief_household.utf8_lossy().replace(answer, "")
  expect problem(relief_rules.utf8_lossy(), home)
    .starts_with("a.household:{line}: expected a whole number")
}
