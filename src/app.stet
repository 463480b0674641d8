// Where the analyst is looking, and what she can do from there. This knows nothing of keys.
import ./entries { Entry }
import ./explain { Subject }
import ./grounding { Case }
import ./inquiry { Inquiry }

pub type Listing { pub readonly entries: Frozen<List<Entry>>, pub readonly selected: Size }

// It selects `wanted` if that's listed, and otherwise the first entry.
fn Listing.new(take listed: List<Entry>, wanted: Subject?) -> Listing {
  selected = listed.find_where(entry => entry.subject == wanted and wanted is not none) else 0
  Listing { entries: Frozen.of(listed), selected }
}

fn Listing.subject(self) -> Subject? { (try @entries.get(@selected)).subject }

pub type App {
  pub readonly inquiry: Inquiry,
  pub readonly rows: Listing,
  // The subjects that she has stepped through, from the selected row back toward the answers.
  // While it's empty she's moving among the rows, and otherwise among the details.
  pub readonly trail: List<Subject> = [],
  // These are about `subject()`.
  pub readonly details: Listing = Listing.new([], none),
}

pub fn App.new(take case: Case) -> App {
  inquiry = Inquiry.new(case)
  var app = App { rows: Listing.new(entries.decisions(inquiry), none), inquiry }
  app.list_details(none)
  app
}

// What's being explained.
pub fn App.subject(self) -> Subject? { @trail.last() else @rows.subject() }

fn App.list_details(edit self, wanted: Subject?) {
  listed = if @subject() is some(subject) { entries.details(@inquiry, subject) } else { [] }
  @details = Listing.new(listed, wanted)
}

pub fn App.select_row(edit self, row: Size) {
  if row == @rows.selected or not @trail.is_empty() { return }
  @rows.selected = row
  @list_details(none)
}

pub fn App.select_detail(edit self, row: Size) {
  if not @trail.is_empty() { @details.selected = row }
}

// The subject of the entry that's highlighted.
pub fn App.highlighted(self) -> Subject? {
  if @trail.is_empty() { @rows.subject() } else { @details.subject() }
}

pub fn App.step_in(edit self) {
  subject = @highlighted() else return
  @trail.push(subject)
  @list_details(none)
}

pub fn App.step_out(edit self) {
  left = @trail.pop() else return
  @list_details(left)
}
