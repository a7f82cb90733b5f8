// The page on which the layout is edited.
import extra/term_ui as ui
import ./app { App }
import ./board { Key }
import ./commands
import ./figures
import ./grid
import ./layout { Action, Cell }
import ./names
import ./styles
import ./word_dialog { Answer, Draft, Wording }

const page_rows = 10

pub fn show(edit app: App, edit draft: Draft?, absent_keys: [Key]) {
  show_absent(absent_keys)
  ui.canvas((edit frame) => grid.draw(edit frame, app))
  describe_cursor(app)
  ui.separator()
  figures.show(app)

  handle_movement(edit app)
  if ui.is_pressed(:enter, help: "assign") { draft = Draft {} }
  if ui.is_pressed(:delete, help: "clear") or ui.is_pressed(:backspace) { app.assign(:empty) }
  if commands.is_pressed(:exchange) { app.mark_or_exchange() }
  if ui.is_pressed(:escape) { app.unmark() }
  if commands.is_pressed(:pin) { app.toggle_pin() }

  edit open = draft else return
  match ask_for_action(app.cursor, edit open) {
    :waiting => {}
    :canceled => draft = none
    :accepted(action) => {
      app.assign(action)
      draft = none
    }
  }
}

fn show_absent(keys: [Key]) {
  first = keys.first() else return
  notice = if keys.size == 1 {
    "1 key wasn't in the file: {first.label}"
  } else {
    "{keys.size.with_commas()} keys weren't in the file, first {first.label}"
  }

  ui.label(notice, style: styles.notice)
}

fn describe_cursor(app: App) {
  cell = app.cursor
  content = "{cell.label()}: {names.of_action(app.replay.layout.at(cell))}"
  if app.marked is some(marked) {
    ui.label("x exchanges this cell with {marked.label()}. Esc cancels.", style: styles.notice)
  } else if app.replay.available_cells.has(cell) {
    presses = app.replay.totals.presses.get(cell.key) else 0
    ui.label("{content}   ({presses.with_noun("press", "presses")} of this key)")
  } else {
    ui.label("{content}   (unavailable: no other keys lead to this layer)", style: styles.bad)
  }
}

fn handle_movement(edit app: App) {
  if ui.is_pressed(:up) { app.move_cursor(-1, 0) }
  if ui.is_pressed(:down) { app.move_cursor(1, 0) }
  if ui.is_pressed(:left) { app.move_cursor(0, -1) }
  if ui.is_pressed(:right) { app.move_cursor(0, 1) }
  if ui.is_pressed(:page_up) { app.move_cursor(-page_rows, 0) }
  if ui.is_pressed(:page_down) { app.move_cursor(page_rows, 0) }
}

fn ask_for_action(cell: Cell, edit draft: Draft) -> Answer<Action> {
  wording = Wording {
    title: "Assign {cell.label()}",
    refusal: "That isn't one character or a known name.",
    footnote: """
      Type one of these, and press Enter:
        a character    a  é  alef  final-mem  space  U+2014
        an accent key  dead-acute  dead-dagesh
        a layer key    Shift  AltGr  Switch
      """,
  }

  word_dialog.ask(
    edit draft,
    wording,
    word => names.parse_action(word),
    typed => {
      ui.label(if typed.is_empty() { "" } else { names.matching(typed).join(" ") })
    },
  )
}
