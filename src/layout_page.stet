// The page on which the layout is edited.
import extra/term_ui as ui
import ./app { App }
import ./figures
import ./grid
import ./names
import ./styles

const page_rows = 10

pub fn show(edit app: App) {
  ui.canvas((edit frame) => grid.draw(edit frame, app))
  describe_cursor(app)
  ui.separator()
  figures.show(app)

  handle_movement(edit app)
}

fn describe_cursor(app: App) {
  cell = app.cursor
  content = "{cell.label()}: {names.of_action(app.replay.layout.action(cell.key, cell.layer))}"
  if app.replay.reachable.has(cell) {
    presses = app.replay.totals.presses.get(cell.key) else 0
    ui.label("{content}   ({presses.with_noun("press", "presses")} of this key)")
  } else {
    ui.label("{content}   (unavailable: no other keys lead to this layer)", style: styles.bad)
  }
}

fn handle_movement(edit app: App) {
  if ui.is_pressed(:up) { app.move_cursor(-1, 0) }
  if ui.is_pressed(:down) { app.move_cursor(1, 0) }
  if ui.is_pressed(:left) { app.move_cursor(0, -1) }
  if ui.is_pressed(:right) { app.move_cursor(0, 1) }
  if ui.is_pressed(:page_up) { app.move_cursor(-page_rows, 0) }
  if ui.is_pressed(:page_down) { app.move_cursor(page_rows, 0) }
}
