// What the screen shows, and what each key does.
import extra/term_ui as ui
import extra/tui { Style }
import ./app { App, Page }
import ./engine { Truth }
import ./entries { Entry }
import ./explain
import ./listing { Listing }
import ./subjects { Topic }

// An entry highlights its own line, and not the heading above it.
pub const theme = ui.Theme { selection: Style {}, inactive_selection: Style {} }

const bold = Style { bold: true }
const muted = Style { dim: true }

// A list can't scroll within an entry, so a long rule is cut short. That leaves these rows for its
// heading, its first condition and that condition's answer.
const rows_beside_rule = 7

table mark(truth: Truth) -> Str {
  :yes  => "✓"
  :no   => "✗"
  :open => "?"
}

table color(truth: Truth?) -> tui.Color {
  some(:yes)  => :green
  some(:no)   => :red
  some(:open) => :yellow
  none        => :usual
}

// What a key has asked for that needs files, which the view doesn't use.
pub type Request = save(Topic) | save_all | reload

pub fn show(edit app: App) -> Request? {
  top_line(edit app)
  if app.page is :rules {
    ui.panel("Rules", () => numbered_lines(app.inquiry.case.book.text))
  } else {
    ui.row(height: :fill, () => {
      ui.panel(app.page.title, width: :percent(38), height: :fill, () => rows(edit app))
      ui.panel("Why", width: :fill, height: :fill, () => details(edit app))
    })
  }

  ui.column(height: :at_most(if app.notice.is_problem { 5 } else { 2 }), () => {
    ui.text(app.notice.text, style: Style {
      color: if app.notice.is_problem { :red } else { :cyan },
    })
  })

  stepping_keys(edit app)
  altering_keys(edit app)
  request = file_keys(app)
  if ui.is_pressed(:char('q'), help: "quit") { ui.quit() }
  ui.key_help()
  if app.draft is not none { number_dialog(edit app) }
  request
}

fn top_line(edit app: App) {
  ui.row(gap: 1, () => {
    for page in Page.all {
      style = if page == app.page { Style { bold: true, underline: true } } else { muted }
      ui.label("{page.key} {page.title} ", style: style)
      if ui.is_pressed(:char(page.key)) { app.turn_to(page) }
    }

    ui.spacer()
    for truth in [Truth.yes, Truth.no, Truth.open] {
      count = app.inquiry.case.decisions.count(fact => app.inquiry.outcome.truth(fact) == truth)
      ui.label("{count} {explain.decision_word(truth)}", style: Style { color: color(truth) })
    }
  })
}

fn numbered_lines(text: Str) {
  lines = text.lines()
  ui.scroll_list("rules", lines.size, at => ui.row(gap: 1, () => {
    ui.label("{at + 1}", style: muted, align: :right, width: :fixed("{lines.size}".size))
    ui.text(lines[at], style: Style { dim: lines[at].starts_with("#") }, width: :fill)
  }))
}

fn stepping_keys(edit app: App) {
  if app.page is :rules { return }
  if ui.is_pressed(:right, help: "why") or ui.is_pressed(:enter) { app.step_in() }
  if not app.is_in_details() {
    if ui.is_pressed(:char('['), help: if app.page is :rounds { "prev" } else { "" }) {
      app.previous_group()
    }

    if ui.is_pressed(:char(']'), help: if app.page is :rounds { "next" } else { "" }) {
      app.next_group()
    }

    return
  }

  if ui.is_pressed(:left, help: "back") or ui.is_pressed(:escape) or ui.is_pressed(:backspace) {
    app.step_out()
  }
}

fn altering_keys(edit app: App) {
  if app.question() is some(question) {
    if app.inquiry.case.is_number(question) {
      if ui.is_pressed(:char('='), help: "number") { app.draft = "" }
    } else {
      if ui.is_pressed(:char('y'), help: "yes") { app.alter(question, :yes) }
      if ui.is_pressed(:char('n'), help: "no") { app.alter(question, :no) }
    }

    if ui.is_pressed(:char('?'), help: "unknown") { app.alter(question, none) }
  }

  if ui.is_pressed(:char('u'), help: "undo") { app.undo() }
}

fn file_keys(app: App) -> Request? {
  var request: Request? = none
  if app.conclusion() is some(topic) and ui.is_pressed(:char('s'), help: "save") {
    request = :save(topic)
  }

  if ui.is_pressed(:char('S'), help: "save all") { request = :save_all }
  if ui.is_pressed(:char('r'), help: "reload") { request = :reload }
  request
}

fn number_dialog(edit app: App) {
  question = app.question() else panic("a draft is for a question")
  ui.dialog("number", "Alter an answer", () => {
    ui.text(entries.full_wording(app.inquiry, question))
    if edit app.draft is some(typed)
        and ui.text_input("number", edit typed, placeholder: "a whole number") {
      app.accept_draft()
    }

    if ui.is_pressed(:escape, help: "cancel") { app.draft = none }
  })
}

// Draws the entries, below any `placeholder`. Returns the one that she's on, or none if she's on
// the placeholder.
fn entry_list(
  name: Str,
  listing: Listing,
  placeholder: Entry?,
  is_active: Bool,
  draw: fn(Entry, Size),
) -> Size? {
  first = if placeholder is none { 0 } else { 1 }
  row = ui.list(
    name,
    first + listing.entries.size,
    listing.selected,
    takes_focus: is_active,
    at => {
      if at == 0 and placeholder is some(item) {
        draw(item, at)
      } else {
        draw(listing.entries[at - first], at)
      }
    },
  )

  Size.of(row - first)
}

fn rows(edit app: App) {
  (listing, is_active) = (app.rows, not app.is_in_details())
  placeholder = listing.just_answered.map(
    question => entries.just_answered(app.inquiry, question, is_worded: false)
  )
  chosen = entry_list(app.page.name, listing, placeholder, is_active, (item, at) => {
    is_selected = at == listing.selected
    style = Style { reverse: is_selected and is_active, underline: is_selected and not is_active }

    // A dropped answer has no details to give its name in full.
    entry(item, style, is_first: at == 0, wraps: item.slot.group is :dropped)
  })

  if chosen is some(row) { app.select_row(row) }
}

fn details(edit app: App) {
  subject = app.subject() else return
  if app.trail.size > 1 {
    path = app.trail[..app.trail.size - 1].map(step => {
      entries.name(app.inquiry, step.subject else panic("she only steps into a subject"))
    })

    ui.label("from {path.reversed().join(" ‹ ")}", style: muted)
  }

  entry(entries.summary(app.inquiry, subject), bold, is_first: true, wraps: true)
  ui.separator()
  (listing, is_active) = (app.details, app.is_in_details())
  placeholder = listing.just_answered.map(
    question => entries.just_answered(app.inquiry, question, is_worded: true)
  )
  ui.component("{subject}", () => ui.with_size((_, height) => {
    chosen = entry_list("details", listing, placeholder, is_active, (item, at) => {
      entry(
        item,
        Style { reverse: is_active and at == listing.selected },
        is_first: at == 0,
        wraps: true,
        subheading_rows: max(height - rows_beside_rule, 1),
      )
    })

    if chosen is some(row) { app.select_detail(row) }
  }))
}

fn entry(item: Entry, style: Style, is_first: Bool, wraps: Bool, subheading_rows: Size = 1) {
  if not item.heading.is_empty() {
    if not is_first { ui.label("") }
    ui.text(item.heading, style: bold)
  }

  // A long sum is cut short too. It shares the rule's rows, so that its sides stay in view.
  is_sum = item.subject is some(:comparison(_))
  var spare_rows = subheading_rows
  if not item.subheading.is_empty() {
    spare_rows = if is_sum { subheading_rows / 2 } else { 0 }
    ui.column(
      height: :at_most(subheading_rows - spare_rows),
      () => ui.text(item.subheading, style: muted),
    )
  }

  ui.row(style: Style { ..style, color: color(item.truth) }, () => {
    ui.label(if item.truth is some(truth) { mark(truth) } else { "" }, width: :fixed(2))
    if is_sum {
      ui.column(width: :fill, height: :at_most(spare_rows + 2), () => ui.text(item.text))
    } else if wraps {
      ui.text(item.text, width: :fill)
    } else {
      ui.label(item.text, width: :fill)
    }

    if not item.value.is_empty() { ui.label(" {item.value}") }
  })

  if not item.note.is_empty() {
    ui.column(padding: (2, 0), () => ui.text(item.note, style: muted))
  }
}
