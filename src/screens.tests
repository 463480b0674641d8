// Presses keys and reads the screen, with no terminal.
import extra/term_ui as ui
import extra/tui
import ./app { App }
import ./grounding { Case }
import ./view

pub const up = "\x1b[A"
pub const down = "\x1b[B"
pub const right = "\x1b[C"
pub const left = "\x1b[D"
pub const end = "\x1b[F"
pub const escape = "\x1b"
pub const backspace = "\x7f"

// In the portal example, this goes from the top of the decisions to Ida's pension.
pub const to_ida_pension = down.repeat(9)

// In a small case, nothing wraps or scrolls on a screen of this size.
pub const large = (160, 40)

pub type Screen { pub app: App, session: ui.Session, frame: tui.Frame }

// Opens a case, and presses these keys.
pub fn Screen.new(case: Case, keys: Str = "", size: (Int, Int) = (80, 24)) -> Screen {
  var screen = Screen {
    app: App.new(case),
    session: ui.Session.new(size, view.theme),
    frame: tui.Frame.new(size),
  }

  screen.press(keys)
  screen
}

pub fn Screen.press(edit self, keys: Str) {
  @session.send_keys(keys, uses_alt: false)
  @frame =
    @session.render((edit provider) => with ui.View = edit provider { _ = view.show(edit @app) })
}

// Does what `r` would, if the files now held this case.
pub fn Screen.reload(edit self, case: Case) {
  @app.reload(case)
  @press("")
}

// All that's drawn, with its spaces as they are.
pub fn Screen.text(self) -> Text { @frame.text() }

// Whether the phrase is there, however its words are spaced.
pub fn Screen.shows(self, phrase: Str) -> Bool { single_spaced(@text()).contains(phrase) }

pub fn Screen.highlight(self) -> Text { single_spaced(ui.highlighted_text(@frame)) }

pub fn single_spaced(text: Str) -> Text { text.words().list().join(" ") }
