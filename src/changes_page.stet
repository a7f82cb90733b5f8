// The page that shows what the team would have to relearn.
import extra/term_ui as ui
import ./app { App }
import ./changes { changed_cells }
import ./layout { Cell }
import ./names
import ./styles

pub fn show(app: App) {
  cells = changed_cells(app.known, app.replay.layout)
  ui.label(summarize(cells), style: styles.heading)
  ui.separator()
  ui.scroll_list("changes", cells.size, index => ui.label(describe(app, cells[index])))
}

fn summarize(cells: [Cell]) -> Text {
  if cells.is_empty() { return "Nothing has changed." }
  keys = Set.of(cells.map(cell => cell.key))
  "{cells.size.with_noun("cell", "cells")} changed, on {keys.size.with_noun("key", "keys")}"
}

fn describe(app: App, cell: Cell) -> Text {
  (held, holds) = (app.known.at(cell), app.replay.layout.at(cell))
  "{cell.label()} ({names.of_action(held)} to {names.of_action(holds)})"
}
