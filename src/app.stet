// Where the analyst is looking, and what she can do from there. This knows nothing of keys.
import ./grounding { Case }
import ./inquiry { Inquiry }

pub type App { pub readonly inquiry: Inquiry, pub readonly row: Size = 0 }

pub fn App.new(take case: Case) -> App { App { inquiry: Inquiry.new(case) } }

pub fn App.select_row(edit self, row: Size) { @row = row }
