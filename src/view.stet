// The whole screen, and the keys that work on every page.
import extra/term_ui as ui
import ./app { App }
import ./layout_page

pub type State { pub readonly app: App, draft: layout_page.Draft? = none }

pub fn State.new(take app: App) -> State { State { app } }

// This runs several times for each key, so it changes the state only inside a handler.
pub fn show(edit state: State) {
  layout_page.show(edit state.app, edit state.draft)
  if ui.is_pressed(:char('u'), help: "undo") { state.app.undo() }
  if ui.is_pressed(:char('q'), help: "quit") { ui.quit() }
  ui.key_help()
}
