// Where the analyst is looking, and what she can do from there. This knows nothing of keys.
import ./entries { Entry }
import ./explain
import ./grounding { Case }
import ./household { Answer }
import ./inquiry { Inquiry, Reload }
import ./listing { Bookmark, Listing }
import ./subjects { Subject, Topic }

pub table Page | key: Char | title: Str {
  decisions    | '1'       | "Decisions"
  answers      | '2'       | "Answers"
  rounds       | '3'       | "Rounds"
  rules        | '4'       | "Rules"
}

fn Page.rows(self, inquiry: Inquiry) -> List<Entry> {
  match self {
    :decisions => entries.decisions(inquiry)
    :answers => entries.answers(inquiry)
    :rounds => entries.rounds(inquiry)
    :rules => []
  }
}

// What came of her last action.
pub data Notice { text: Text, is_problem: Bool = false }

pub type App {
  pub readonly inquiry: Inquiry,
  pub readonly page: Page = :decisions,
  pub readonly rows: Listing,
  // The row that she was on when she left each page.
  bookmarks: Map<Page, Bookmark> = Map(),
  // The entries that she has stepped into, from the selected row back toward the answers.
  // While it's empty she's moving among the rows, and otherwise among the details.
  pub readonly trail: List<Bookmark> = [],
  // These are about `subject()`.
  pub readonly details: Listing,
  pub notice: Notice = Notice { text: "" },
  // The number that she's typing for `question()`.
  pub draft: Text? = none,
}
  // Neither list is left over from an earlier answer, page or subject.
  claim @rows.entries.value == @page.rows(@inquiry)
  claim @details.entries.value == details_at(@inquiry, @rows, @trail)
  claim every step in @trail { step.subject is not none }
  // If she stepped in from a question's row, that row is there to come back to.
  claim if @trail.first()?.subject is some(:question(question)) {
    @rows.subject() == Subject.question(question)
  }
  claim if @trail.first() is some(row) { @rows.keeps(row) }
  // A question stays highlighted until she moves or reloads, so her next key alters the same one.
  // So does her copy of any entry, while it's listed.
  claim every pub method except [
    select_row,
    select_detail,
    turn_to,
    next_group,
    previous_group,
    step_in,
    step_out,
    reload,
  ] {
    before = active_list(old @rows, old @trail, old @details)
    now = active_list(@rows, @trail, @details)
    (if before.subject() is some(:question(_)) { now.subject() == before.subject() })
      and @trail == old @trail
      and now.keeps(before.bookmark())
  }

pub fn App.new(take case: Case) -> App {
  inquiry = Inquiry.new(case)
  App.showing(inquiry, :decisions, Bookmark {})
}

fn App.showing(take inquiry: Inquiry, page: Page, row: Bookmark) -> App {
  rows = Listing.new(page.rows(inquiry), row)
  details = open_details(inquiry, rows, [])
  App { inquiry, page, rows, details }
}

pub fn App.is_in_details(self) -> Bool { not @trail.is_empty() }

// The list that has the highlight. It takes App's fields, so that App's claims can use it.
fn active_list(rows: Listing, trail: [Bookmark], details: Listing) -> read Listing {
  if trail.is_empty() { rows } else { details }
}

pub fn App.highlight(self) -> Bookmark { active_list(@rows, @trail, @details).bookmark() }

// What's being explained.
pub fn App.subject(self) -> Subject? { subject_at(@rows, @trail) }

fn subject_at(rows: Listing, trail: [Bookmark]) -> Subject? {
  trail.last()?.subject else rows.subject()
}

fn details_at(inquiry: Inquiry, rows: Listing, trail: [Bookmark]) -> List<Entry> {
  if subject_at(rows, trail) is some(subject) { entries.details(inquiry, subject) } else { [] }
}

// She's at the top of the details, unless she was already among them at `bookmark`.
fn open_details(
  inquiry: Inquiry,
  rows: Listing,
  trail: [Bookmark],
  bookmark: Bookmark = Bookmark {},
) -> Listing {
  start = if trail.is_empty() { Bookmark {} } else { bookmark }
  Listing.new(details_at(inquiry, rows, trail), start)
}

pub fn App.select_row(edit self, row: Size) {
  is_there = row == @rows.selected and @rows.just_answered is none
  if is_there or @is_in_details() { return }
  @rows.select(row)
  @details = open_details(@inquiry, @rows, @trail)
}

pub fn App.turn_to(edit self, page: Page) {
  @bookmarks[@page] = @rows.bookmark()
  @page = page
  @rows = Listing.new(page.rows(@inquiry), @bookmarks.get(page) else Bookmark {})
  @trail.clear()
  @details = open_details(@inquiry, @rows, @trail)
}

// On the page of rounds, each group is a round.
pub fn App.next_group(edit self) {
  from = if @rows.just_answered is none { @rows.selected + 1 } else { 0 }
  if from > @rows.entries.size { return }
  if @rows.entries[from..].find_where(entry => not entry.heading.is_empty()) is some(offset) {
    @select_row(from + offset)
  }
}

pub fn App.previous_group(edit self) {
  if @rows.entries[..@rows.selected].find_last_where(entry => not entry.heading.is_empty())
      is some(row) {
    @select_row(row)
  }
}

pub fn App.select_detail(edit self, row: Size) {
  if @is_in_details() { @details.select(row) }
}

pub fn App.step_in(edit self) {
  claim if (old @highlight()).subject is not none { @trail == old @trail + [old @highlight()] }

  if @highlight().subject is none { return }
  @trail.push(@highlight())
  @details = open_details(@inquiry, @rows, @trail)
}

pub fn App.step_out(edit self) {
  claim if (old @trail).last()?.subject is some(:question(question)) {
    @highlight().subject == Subject.question(question)
  }

  claim if (old @trail).last() is some(left) { active_list(@rows, @trail, @details).keeps(left) }

  left = @trail.pop() else return
  @details = open_details(@inquiry, @rows, @trail, left)
}

// The fact or figure that's being explained, or else the last that she stepped through.
pub fn App.conclusion(self) -> Topic? {
  claim every at, step in @trail {
    if every later in at + 1..@trail.size {
      @trail[later].subject is :question(_) | :comparison(_)
    } {
      (if step.subject is :fact(fact) { result == Topic.fact(fact) })
        and if step.subject is :figure(figure) { result == Topic.figure(figure) }
    }
  }

  match @trail.last_where(step => step.subject is :fact(_) | :figure(_))?.subject else @subject() {
    some(:fact(fact)) => :fact(fact)
    some(:figure(figure)) => :figure(figure)
    some(:question(_) | :comparison(_)) | none => none
  }
}

// The question that she can alter: the one that's highlighted, or else the one being explained.
pub fn App.question(self) -> Size? {
  if @highlight().subject is some(:question(question)) { return question }
  if @subject() is some(:question(question)) { question } else { none }
}

pub fn App.alter(edit self, question: Size, answer: Answer?) {
  claim @inquiry.outcome.answers == (old @inquiry.outcome.answers).with_item_at(question, answer)
  claim identical(@inquiry.case, old @inquiry.case)

  var altered = @inquiry
  altered.alter(question, answer)
  @show_change("Set", question, altered)
}

// Anything but a whole number leaves the draft there, to be corrected.
pub fn App.accept_draft(edit self) {
  (some(question), some(typed)) = (@question(), @draft) else panic("a draft is for a question")
  number = typed.trim().to_int()
  if number is some(whole) and whole >= 0 {
    @draft = none
    @alter(question, :number(whole))
  } else {
    @notice = Notice { text: "Type a whole number from 0 to {Int.max_value()}.", is_problem: true }
  }
}

pub fn App.undo(edit self) {
  var altered = @inquiry
  match altered.undo() {
    some(question) => @show_change("Back to", question, altered)
    none => @notice = Notice { text: "There's nothing to undo." }
  }
}

pub fn App.reload(edit self, take case: Case) {
  reload = Reload(@inquiry, case)
  same_row = if @rows.subject() is some(subject) { reload.find(subject) } else { none }
  was_listed = @rows.just_answered is none
  self = App.showing(reload.after, @page, Bookmark { subject: same_row })
  @notice = Notice { text: reload.notice() }

  // If it's the edit that took her question off the list, she hasn't just answered it.
  if was_listed and @rows.just_answered is not none { @select_row(0) }
}

// Moves on to altered answers, and keeps her where she is in both lists.
fn App.show_change(edit self, verb: Str, question: Size, take altered: Inquiry) {
  (case, before, after) = (altered.case, @inquiry.outcome, altered.outcome)
  changes = case.decisions.filter(fact => before.truth(fact) != after.truth(fact)).map(fact => {
    "{case.facts.items[fact]} {explain.verdict(case, fact, after.truth(fact))}"
  })

  effect: Text = if changes.is_empty() {
    "No decision changed."
  } else {
    "{changes.size.with_noun("decision", "decisions")} changed: {changes.join(", ")}."
  }

  answer = household.answer_text(after.answers[question])
  @notice = Notice { text: "{verb} {case.questions.items[question]} = {answer}. {effect}" }
  @inquiry = altered

  // Left returns to the row that she stepped in from, even if it has left the list and come back.
  @rows = Listing.new(@page.rows(@inquiry), @trail.first() else @rows.bookmark())
  @details = open_details(@inquiry, @rows, @trail, @details.bookmark())
}
