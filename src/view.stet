// The whole screen, and the keys that work on every page.
import extra/term_ui as ui
import ./app { App }
import ./layout_page

// This runs several times for each key, so it changes the state only inside a handler.
pub fn show(edit app: App) {
  layout_page.show(edit app)
  if ui.is_pressed(:char('q'), help: "quit") { ui.quit() }
  ui.key_help()
}
