import random { Rng }
import ./helpers { case_from }
import ./samples { Sample }

// An entry as she'd tell it from its other copies, by what the list says apart from its verdicts.
data Sighting {
  subject: Subject?,
  group: Text,
  // A failure stands for every choice of people, and so has none.
  choice: Text? = "",
  text: Text = "",
  twins_above: Size = 0,
}

fn group_under(heading: Str) -> Text {
  if heading.starts_with("Rule at") { return heading.words().list()[..4].join(" ") }
  if heading.starts_with("Held up") or heading.starts_with("stage ") { return heading[..4] }
  heading.cut(':').0.cut_text(" is ").0
}

fn sightings(listed: [Entry]) -> List<Sighting> {
  var seen = List<Sighting>(), counts = Map<Sighting, Size>(), heading = "", choice: Text? = ""
  for entry in listed {
    if not entry.heading.is_empty() {
      heading = entry.heading
      is_failure = heading.contains(" fails") or heading.ends_with(" is out")
      choice = if is_failure { none } else { heading.cut_text(" with ").1 else "" }
    }

    if entry.subheading.starts_with("with ") { choice = entry.subheading }
    sighting = if heading.contains(", and ") and entry.truth is none {
      Sighting { subject: entry.subject, group: "the amount of {group_under(heading)}" }
    } else {
      Sighting { subject: entry.subject, group: group_under(heading), choice, text: entry.text }
    }

    edit count = counts.get_or_insert(sighting, 0)
    seen.push(Sighting { ..sighting, twins_above: count })
    count += 1
  }

  seen
}

fn App.listing(self) -> read Listing {
  if @trail.is_empty() { @rows } else { @details }
}

fn App.sighting(self) -> Sighting {
  listing = @listing()
  if listing.just_answered is not none {
    return Sighting { subject: listing.subject(), group: "Just answered" }
  }

  sightings(listing.entries)[listing.selected]
}

// Checks where she is, given where she was. Returns whether that isn't her entry's first copy.
fn App.expect_at(self, mine: Sighting) -> Bool {
  (listed, now) = (sightings(@listing().entries), @sighting())
  nearby = listed.filter(other => {
    (other.subject, other.group) == (mine.subject, mine.group)
      and (other.choice == mine.choice or other.choice is none or mine.choice is none)
  })

  first = listed.first_where(other => other.subject == mine.subject and mine.subject is not none)
  if listed.has(mine) {
    expect now == mine
  } else if not nearby.is_empty() {
    expect nearby.has(now)
  } else if first is some(other) {
    expect now == other
  } else if mine.subject is some(:question(_)) {
    expect now == Sighting { subject: mine.subject, group: "Just answered" }
  } else {
    expect now == listed[0]
  }

  first is some(other) and now != other
}

// Moves, steps and alters at random. Returns how often she was kept on a later copy.
fn wander(sample: Sample, edit rng: Rng) -> Size {
  var app = App.new(case_from(sample)), left_at = List<Sighting>(), kept = 0
  for _ in 0..60 {
    var mine = app.sighting()
    match rng.below(12) {
      0 => {
        app.turn_to(Page.all[rng.below(3)])
        left_at.clear()
        continue
      }
      1..=4 => {
        row = rng.below(app.listing().entries.size)
        if app.trail.is_empty() { app.select_row(row) } else { app.select_detail(row) }
        continue
      }
      5 | 6 => {
        if mine.subject is not none { left_at.push(mine) }
        app.step_in()
        continue
      }
      7 => {
        mine = left_at.pop() else continue
        app.step_out()
      }
      8 => app.undo()
      else => {
        question = app.question() else rng.below(app.inquiry.outcome.answers.size)
        name = app.inquiry.case.questions.items[question].name
        app.alter(question, samples.draw_answer_or_unknown(edit rng, name))
      }
    }

    if app.expect_at(mine) { kept += 1 }
  }

  kept
}

test "Left, altering and undoing keep her on her own copy, for as long as it's listed" (seed: u64) {
  var rng = random.new(seed)
  _ = wander(Sample.of_each_kind(seed), edit rng)
}

test "drawn moves often leave her on a copy that isn't the first" {
  var rng = random.new(1)
  expect List.filled_by(50, seed => wander(Sample.with_figures(u64(seed)), edit rng)).sum() >= 50
}
