// Where the analyst is looking, and what she can do from there. This knows nothing of keys.
import ./entries { Entry, Slot }
import ./explain { Subject, Topic }
import ./grounding { Case }
import ./household { Answer }
import ./inquiry { Inquiry }
import ./outcome { Outcome }

pub table Page | key: Char | title: Str {
  decisions    | '1'       | "Decisions"
  answers      | '2'       | "Answers"
  rounds       | '3'       | "Rounds"
  rules        | '4'       | "Rules"
}

fn Page.rows(self, inquiry: Inquiry) -> List<Entry> {
  match self {
    :decisions => entries.decisions(inquiry)
    :answers => entries.answers(inquiry)
    :rounds => entries.rounds(inquiry)
    :rules => []
  }
}

// Which copy of a subject she's on.
pub data Spot {
  slot: Slot,
  // The choice of people that she's under, or that she was under until they all failed.
  choice: Size?,
}

// Her copy of a subject, or else one that stands for it now that its verdict has changed.
fn Spot.find_in(self, listed: [Entry], subject: Subject?) -> Size? {
  listed.find_where(entry => entry.subject == subject and entry.slot == @slot) else {
    nearby = List
      .filled_by(listed.size, at => Size(at))
      .filter(at => listed[at].subject == subject and listed[at].slot.overlaps(@slot))
    nearby.min_by(at => {
      (listed[at].slot.condition != @slot.condition, listed[at].slot.choice != @choice)
    })
  }
}

pub type Listing {
  pub readonly entries: Frozen<List<Entry>>,
  // The question that she's on, if the entries don't have it. It stands before them until she
  // moves.
  pub readonly just_answered: Size? = none,
  // Her position, which is 0 while she's on `just_answered`.
  pub readonly selected: Size = 0,
  // The choice of people that she was under before the list changed, until she moves.
  earlier_choice: Size? = none,
}
  claim if @just_answered is some(question) {
    @selected == 0 and every entry in @entries.value { entry.subject != Subject.question(question) }
  }

// It selects `wanted` if that's listed or is a question, and otherwise the first entry. Of several
// copies it selects hers, or the first if hers has gone.
fn Listing.new(take listed: List<Entry>, wanted: Subject?, spot: Spot? = none) -> Listing {
  if spot is some(mine) and mine.find_in(listed, wanted) is some(selected) {
    return Listing { entries: Frozen.of(listed), selected, earlier_choice: mine.choice }
  }

  found = listed.find_where(entry => entry.subject == wanted and wanted is not none)
  if found is none and wanted is some(:question(question)) {
    return Listing { entries: Frozen.of(listed), just_answered: question }
  }

  Listing { entries: Frozen.of(listed), selected: found else 0 }
}

fn Listing.subject(self) -> Subject? {
  if @just_answered is some(question) { return :question(question) }
  (try @entries.get(@selected)).subject
}

fn Listing.spot(self) -> Spot? {
  if @just_answered is not none { return none }
  slot = (try @entries.get(@selected)).slot
  Spot { slot, choice: slot.choice else @earlier_choice }
}

// If this copy of a subject is listed, she's on it.
spec fn Listing.keeps(self, subject: Subject?, spot: Spot?) -> Bool {
  if spot is some(mine)
      and @entries.any(entry => entry.subject == subject and entry.slot == mine.slot) {
    @subject() == subject and @spot()?.slot == mine.slot
  }
}

fn Listing.select(edit self, entry: Size) {
  if entry != @selected { @earlier_choice = none }
  (@just_answered, @selected) = (none, entry)
}

// A subject that she has stepped into, and the copy of it that she was on.
pub data Step { subject: Subject, spot: Spot? }

// What came of her last action.
pub data Notice { text: Text, is_problem: Bool = false }

pub type App {
  pub readonly inquiry: Inquiry,
  pub readonly page: Page = :decisions,
  pub readonly rows: Listing,
  // The row that she was on when she left each page.
  bookmarks: Map<Page, (Subject?, Spot?)> = Map(),
  // The subjects that she has stepped through, from the selected row back toward the answers.
  // While it's empty she's moving among the rows, and otherwise among the details.
  pub readonly trail: List<Step> = [],
  // These are about `subject()`.
  pub readonly details: Listing,
  pub notice: Notice = Notice { text: "" },
  // The number that she's typing for `question()`.
  pub draft: Text? = none,
}
  // Neither list is left over from an earlier answer, page or subject.
  claim @rows.entries.value == @page.rows(@inquiry)
  claim @details.entries.value == details_at(@inquiry, @rows, @trail)
  // If she stepped in from a question's row, that row is there to come back to.
  claim if @trail.first()?.subject is some(:question(question)) {
    @rows.subject() == Subject.question(question)
  }
  claim if @trail.first() is some(step) { @rows.keeps(step.subject, step.spot) }
  // A question stays highlighted until she moves or reloads, so her next key alters the same one.
  // So does her copy of any entry, while it's listed.
  claim every pub method except [
    select_row,
    select_detail,
    turn_to,
    next_group,
    previous_group,
    step_in,
    step_out,
    reload,
  ] {
    (if highlighted_at(old @rows, old @trail, old @details) is some(:question(question)) {
      highlighted_at(@rows, @trail, @details) == Subject.question(question)
    })
      and @trail == old @trail
      and if @trail.is_empty() {
        @rows.keeps((old @rows).subject(), (old @rows).spot())
      } else {
        @details.keeps((old @details).subject(), (old @details).spot())
      }
  }

pub fn App.new(take case: Case) -> App {
  inquiry = Inquiry.new(case)
  App.showing(inquiry, :decisions, none)
}

fn App.showing(take inquiry: Inquiry, page: Page, row: Subject?) -> App {
  rows = Listing.new(page.rows(inquiry), row)
  details = Listing.new(details_at(inquiry, rows, []), none)
  App { inquiry, page, rows, details }
}

// What's being explained.
pub fn App.subject(self) -> Subject? { subject_at(@rows, @trail) }

fn subject_at(rows: Listing, trail: [Step]) -> Subject? {
  trail.last()?.subject else rows.subject()
}

fn details_at(inquiry: Inquiry, rows: Listing, trail: [Step]) -> List<Entry> {
  if subject_at(rows, trail) is some(subject) { entries.details(inquiry, subject) } else { [] }
}

// While she's among the rows, no detail is highlighted.
fn details_on(
  inquiry: Inquiry,
  rows: Listing,
  trail: [Step],
  wanted: Subject?,
  spot: Spot?,
) -> Listing {
  listed = details_at(inquiry, rows, trail)
  if trail.is_empty() { Listing.new(listed, none) } else { Listing.new(listed, wanted, spot) }
}

pub fn App.select_row(edit self, row: Size) {
  is_there = row == @rows.selected and @rows.just_answered is none
  if is_there or not @trail.is_empty() { return }
  @rows.select(row)
  @details = Listing.new(details_at(@inquiry, @rows, @trail), none)
}

pub fn App.turn_to(edit self, page: Page) {
  @bookmarks[@page] = (@rows.subject(), @rows.spot())
  @page = page
  (row, spot) = @bookmarks.get(page) else (none, none)
  @rows = Listing.new(page.rows(@inquiry), row, spot)
  @trail.clear()
  @details = Listing.new(details_at(@inquiry, @rows, @trail), none)
}

// On the page of rounds, each group is a round.
pub fn App.next_group(edit self) {
  from = if @rows.just_answered is none { @rows.selected + 1 } else { 0 }
  if from > @rows.entries.size { return }
  if @rows.entries[from..].find_where(entry => not entry.heading.is_empty()) is some(offset) {
    @select_row(from + offset)
  }
}

pub fn App.previous_group(edit self) {
  if @rows.entries[..@rows.selected].find_last_where(entry => not entry.heading.is_empty())
      is some(row) {
    @select_row(row)
  }
}

pub fn App.select_detail(edit self, row: Size) {
  if not @trail.is_empty() { @details.select(row) }
}

// The subject of the entry that's highlighted.
pub fn App.highlighted(self) -> Subject? { highlighted_at(@rows, @trail, @details) }

fn highlighted_at(rows: Listing, trail: [Step], details: Listing) -> Subject? {
  if trail.is_empty() { rows.subject() } else { details.subject() }
}

fn App.spot(self) -> Spot? {
  if @trail.is_empty() { @rows.spot() } else { @details.spot() }
}

pub fn App.step_in(edit self) {
  claim if old @highlighted() is some(subject) {
    @trail == old @trail + [Step { subject, spot: old @spot() }]
  }

  subject = @highlighted() else return
  @trail.push(Step { subject, spot: @spot() })
  @details = Listing.new(details_at(@inquiry, @rows, @trail), none)
}

pub fn App.step_out(edit self) {
  claim if (old @trail).last()?.subject is some(:question(question)) {
    @highlighted() == Subject.question(question)
  }

  claim if (old @trail).last() is some(left) {
    (if @trail.is_empty() { @rows } else { @details }).keeps(left.subject, left.spot)
  }

  left = @trail.pop() else return
  @details = details_on(@inquiry, @rows, @trail, left.subject, left.spot)
}

// The fact or figure that's being explained, or else the last that she stepped through.
pub fn App.conclusion(self) -> Topic? {
  claim every at, step in @trail {
    if every later in at + 1..@trail.size {
      @trail[later].subject is :question(_) | :comparison(_)
    } {
      (if step.subject is :fact(fact) { result == Topic.fact(fact) })
        and if step.subject is :figure(figure) { result == Topic.figure(figure) }
    }
  }

  match @trail.last_where(step => step.subject is :fact(_) | :figure(_))?.subject else @subject() {
    some(:fact(fact)) => :fact(fact)
    some(:figure(figure)) => :figure(figure)
    some(:question(_) | :comparison(_)) | none => none
  }
}

// The question that she can alter: the one that's highlighted, or else the one being explained.
pub fn App.question(self) -> Size? {
  if @highlighted() is some(:question(question)) { return question }
  if @subject() is some(:question(question)) { question } else { none }
}

pub fn App.alter(edit self, question: Size, answer: Answer?) {
  claim @inquiry.outcome.answers == (old @inquiry.outcome.answers).with_item_at(question, answer)
  claim identical(@inquiry.case, old @inquiry.case)

  var altered = @inquiry
  altered.alter(question, answer)
  @show_change("Set", question, altered)
}

// Anything but a whole number leaves the draft there, to be corrected.
pub fn App.accept_draft(edit self) {
  (some(question), some(typed)) = (@question(), @draft) else panic("a draft is for a question")
  number = typed.trim().to_int()
  if number is some(whole) and whole >= 0 {
    @draft = none
    @alter(question, :number(whole))
  } else {
    @notice = Notice { text: "Type a whole number from 0 to {Int.max_value()}.", is_problem: true }
  }
}

pub fn App.undo(edit self) {
  var altered = @inquiry
  match altered.undo() {
    some(question) => @show_change("Back to", question, altered)
    none => @notice = Notice { text: "There's nothing to undo." }
  }
}

// The new case numbers everything afresh, so her row is found again by its name.
pub fn App.reload(edit self, take case: Case) {
  fresh = @inquiry.reloaded(case)
  same_row: Subject? = match @rows.subject() {
    some(:fact(fact)) =>
      fresh.case.facts.find(@inquiry.case.facts.items[fact]).map(found => Subject.fact(found))
    some(:question(question)) => fresh.case.find_question(@inquiry.case.questions.items[question])
      .map(found => Subject.question(found))
    some(:figure(figure)) => fresh.case.figures.find(@inquiry.case.figures.items[figure])
      .map(found => Subject.figure(found))
    some(:comparison(_)) => panic("no page lists comparisons")
    none => none
  }

  was_listed = @rows.just_answered is none
  self = App.showing(fresh, @page, same_row)

  // If it's the edit that took her question off the list, she hasn't just answered it.
  if was_listed and @rows.just_answered is not none { @select_row(0) }
}

// Moves on to altered answers, and keeps her where she is in both lists.
fn App.show_change(edit self, verb: Str, question: Size, take altered: Inquiry) {
  (case, before, after) = (altered.case, @inquiry.outcome, altered.outcome)
  changes = case.decisions.filter(fact => before.truth(fact) != after.truth(fact)).map(fact => {
    "{case.facts.items[fact]} {explain.verdict(case, fact, after.truth(fact))}"
  })

  effect: Text = if changes.is_empty() {
    "No decision changed."
  } else {
    "{changes.size.with_noun("decision", "decisions")} changed: {changes.join(", ")}."
  }

  answer = household.answer_text(after.answers[question])
  @notice = Notice { text: "{verb} {case.questions.items[question]} = {answer}. {effect}" }
  @inquiry = altered

  // Left returns to the row that she stepped in from, even if it has left the list and come back.
  @rows = match @trail.first() {
    some(step) => Listing.new(@page.rows(@inquiry), step.subject, step.spot)
    none => Listing.new(@page.rows(@inquiry), @rows.subject(), @rows.spot())
  }

  @details = details_on(@inquiry, @rows, @trail, @details.subject(), @details.spot())
}
