// A list on the screen, and which of its entries she's on.
import ./entries { Entry, Slot }
import ./subjects { Subject }

// Where she is in a list, in a form that can be found again once the list has been made afresh.
// One with nothing in it leads to the top.
pub data Bookmark {
  subject: Subject? = none,
  // Which copy of the subject she's on. If it's none, any copy will do.
  slot: Slot? = none,
  // The last choice of people that she was under. A failed condition's slot has no choice, so this
  // is what brings her back to the same people when the choices are listed again.
  last_choice: Size? = none,
}

fn Bookmark.find_own_copy(self, listed: [Entry]) -> Size? {
  slot = try @slot
  listed.find_where(entry => entry.subject == @subject and entry.slot == slot)
}

// When a verdict changes, other conditions are cited, and her subject may be in another slot under
// the same rule or person. Staying on her condition matters most, and then on her choice of people.
fn Bookmark.find_nearby_copy(self, listed: [Entry]) -> Size? {
  slot = try @slot
  nearby = List
    .filled_by(listed.size, at => Size(at))
    .filter(at => listed[at].subject == @subject and listed[at].slot.overlaps(slot))
  same_condition = nearby.filter(at => listed[at].slot.condition == slot.condition)
  candidates = if same_condition.is_empty() { nearby } else { same_condition }
  candidates.first_where(at => listed[at].slot.choice == @last_choice) else candidates.first()
}

fn Bookmark.find_first_copy(self, listed: [Entry]) -> Size? {
  subject = try @subject
  listed.find_where(entry => entry.subject == subject)
}

pub type Listing {
  pub readonly entries: Frozen<List<Entry>>,
  // The question that she's on, if the entries don't have it. It stands before them until she
  // moves.
  pub readonly just_answered: Size? = none,
  // Her position, which is 0 while she's on `just_answered`.
  pub readonly selected: Size = 0,
  // The bookmark that kept her on this copy, until she moves.
  kept_by: Bookmark? = none,
}
  claim if @just_answered is some(question) {
    @selected == 0 and every entry in @entries.value { entry.subject != Subject.question(question) }
  }

// It selects her copy of the bookmark's subject, or the first if hers has gone. If there's none,
// she stays on a question, and otherwise goes to the top.
pub fn Listing.new(take listed: List<Entry>, bookmark: Bookmark) -> Listing {
  claim result.entries.value == old listed and result.keeps(bookmark)
  claim if bookmark.subject is some(:question(_)) { result.subject() == bookmark.subject }

  if (bookmark.find_own_copy(listed) else bookmark.find_nearby_copy(listed)) is some(selected) {
    return Listing { entries: Frozen.of(listed), selected, kept_by: bookmark }
  }

  first_copy = bookmark.find_first_copy(listed)
  if first_copy is none and bookmark.subject is some(:question(question)) {
    return Listing { entries: Frozen.of(listed), just_answered: question }
  }

  Listing { entries: Frozen.of(listed), selected: first_copy else 0 }
}

pub fn Listing.subject(self) -> Subject? {
  if @just_answered is some(question) { return :question(question) }
  (try @entries.get(@selected)).subject
}

// Where she is now.
pub fn Listing.bookmark(self) -> Bookmark {
  if @just_answered is not none { return Bookmark { subject: @subject() } }
  entry = @entries.get(@selected) else return Bookmark {}
  Bookmark {
    subject: entry.subject,
    slot: entry.slot,
    last_choice: entry.slot.choice else @kept_by?.last_choice,
  }
}

// If the bookmark's own copy is listed, she's on it.
pub spec fn Listing.keeps(self, bookmark: Bookmark) -> Bool {
  if bookmark.slot is some(slot)
      and @entries.any(entry => entry.subject == bookmark.subject and entry.slot == slot) {
    @subject() == bookmark.subject and @bookmark().slot == slot
  }
}

pub fn Listing.select(edit self, entry: Size) {
  if entry != @selected { @kept_by = none }
  (@just_answered, @selected) = (none, entry)
}
