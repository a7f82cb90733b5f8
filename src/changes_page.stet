// The page that shows what the team would have to relearn, and what it would gain.
import extra/term_ui as ui
import extra/tui { Style }
import ./app { App }
import ./changes { Comparison, changed_cells }
import ./layout { Cell }
import ./names
import ./styles

pub fn show(edit app: App) {
  cells = changed_cells(app.known, app.replay.layout)
  ui.label(summarize(cells), style: styles.heading)
  show_comparison(app.compare_with_known())
  ui.separator()
  ui.scroll_list("changes", cells.size, index => ui.label(describe(app, cells[index])))
}

fn summarize(cells: [Cell]) -> Text {
  if cells.is_empty() { return "Nothing has changed." }
  keys = Set.of(cells.map(cell => cell.key))
  "{cells.size.with_noun("cell", "cells")} changed, on {keys.size.with_noun("key", "keys")}"
}

fn show_comparison(comparison: Comparison) {
  (known, now) = (comparison.known, comparison.now)
  ui.label(columns("", "Known", "Now"), style: styles.heading)
  show_total("Effort", known.effort, now.effort)
  show_total("Strokes", known.strokes, now.strokes)
  show_total("Awkward", known.awkward, now.awkward)
  show_total("Switches", known.switches, now.switches)

  count = comparison.common_count.with_noun("message", "messages")
  ui.label("in the {count} that both can type", style: styles.muted)
  show_lines("Lost", comparison.lost_lines, styles.bad)
  show_lines("Gained", comparison.gained_lines, styles.good)
}

fn show_total(title: Str, known: Int, now: Int) {
  ui.label(columns(title, known.with_commas(), now.with_commas()))
}

fn columns(title: Str, known: Str, now: Str) -> Text {
  "{title.pad_end(8)} {known.pad_start(12)} {now.pad_start(12)}"
}

fn show_lines(title: Str, lines: [Int], style: Style) {
  first = lines.first() else return
  count = lines.size.with_noun("message", "messages")
  ui.label("{title}: {count}, first on line {first}", style: style)
}

fn describe(app: App, cell: Cell) -> Text {
  (held, holds) = (app.known.at(cell), app.replay.layout.at(cell))
  "{cell.label()} ({names.of_action(held)} to {names.of_action(holds)})"
}
