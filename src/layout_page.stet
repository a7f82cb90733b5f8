// The page on which the layout is edited.
import extra/term_ui as ui
import ./app { App }
import ./board { Key }
import ./commands
import ./draft { Draft }
import ./figures
import ./grid
import ./names
import ./styles

const page_rows = 10

pub fn show(edit app: App, edit draft: Draft?, absent_keys: [Key]) {
  show_absent(absent_keys)
  ui.canvas((edit frame) => grid.draw(edit frame, app))
  describe_cursor(app)
  ui.separator()
  figures.show(app)

  handle_movement(edit app)
  if ui.is_pressed(:enter, help: "assign") { draft = Draft {} }
  if ui.is_pressed(:delete, help: "clear") or ui.is_pressed(:backspace) { app.assign(:empty) }
  if commands.is_pressed(:exchange) { app.mark_or_exchange() }
  if ui.is_pressed(:escape) { app.unmark() }
  if commands.is_pressed(:pin) { app.toggle_pin() }

  if edit draft is some(open) and ask_for_action(edit app, edit open) { draft = none }
}

fn show_absent(keys: [Key]) {
  first = keys.first() else return
  notice = if keys.size == 1 {
    "1 key wasn't in the file: {first.label}"
  } else {
    "{keys.size.with_commas()} keys weren't in the file, first {first.label}"
  }

  ui.label(notice, style: styles.notice)
}

fn describe_cursor(app: App) {
  cell = app.cursor
  content = "{cell.label()}: {names.of_action(app.replay.layout.action(cell.key, cell.layer))}"
  if app.marked is some(marked) {
    ui.label("x exchanges this cell with {marked.label()}. Esc cancels.", style: styles.notice)
  } else if app.replay.reachable.has(cell) {
    presses = app.replay.totals.presses.get(cell.key) else 0
    ui.label("{content}   ({presses.with_noun("press", "presses")} of this key)")
  } else {
    ui.label("{content}   (unavailable: no other keys lead to this layer)", style: styles.bad)
  }
}

fn handle_movement(edit app: App) {
  if ui.is_pressed(:up) { app.move_cursor(-1, 0) }
  if ui.is_pressed(:down) { app.move_cursor(1, 0) }
  if ui.is_pressed(:left) { app.move_cursor(0, -1) }
  if ui.is_pressed(:right) { app.move_cursor(0, 1) }
  if ui.is_pressed(:page_up) { app.move_cursor(-page_rows, 0) }
  if ui.is_pressed(:page_down) { app.move_cursor(page_rows, 0) }
}

// Returns true when the dialog should close.
fn ask_for_action(edit app: App, edit draft: Draft) -> Bool {
  var is_done = false
  ui.dialog("assign", "Assign {app.cursor.label()}", width: :fixed(64), () => {
    if ui.text_input("action", edit draft.text) {
      if names.parse_action(draft.text) is some(action) {
        app.assign(action)
        is_done = true
      } else {
        draft.was_refused = true
      }
    }

    draft.follow_typing()
    show_hints(draft)
    if ui.is_pressed(:escape, help: "cancel") { is_done = true }
  })

  is_done
}

fn show_hints(draft: Draft) {
  if draft.was_refused {
    ui.label("That isn't one character or a known name.", style: styles.bad)
  } else {
    ui.label(if draft.text.is_empty() { "" } else { names.matching(draft.text).join(" ") })
  }

  ui.text(
    """
      Type one of these, and press Enter:
        a character    a  é  alef  final-mem  space  U+2014
        an accent key  dead-acute  dead-dagesh
        a layer key    Shift  AltGr  Switch
      """,
    style: styles.muted,
  )
}
