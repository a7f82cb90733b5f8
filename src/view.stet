// The whole screen, and the keys that work on every page.
import io
import extra/term_ui as ui
import ./app { App }
import ./changes_page
import ./commands
import ./impossible_page
import ./layout { Layout }
import ./layout_file { ChangedElsewhere, LayoutFile }
import ./layout_page
import ./messages_page
import ./names
import ./styles
import ./swaps_page
import ./word_dialog { Draft }

// Keys that are pressed while the program is busy arrive together, and Escape with another key
// behind it would then be read as Alt and that key.
pub const uses_alt = false

table Page   | shortcut: Char | title: Str {
  layout     | '1'            | "Layout"
  messages   | '2'            | "Messages"
  impossible | '3'            | "Impossible"
  swaps      | '4'            | "Swaps"
  changes    | '5'            | "Changes"
}

type Alert = unsaved_at_quit | changed_elsewhere | save_failed(Text)

pub type State {
  pub readonly app: App,
  file: LayoutFile,
  page: Page = :layout,
  draft: Draft? = none,
  position: messages_page.Position = messages_page.Position {},
  swaps: swaps_page.State = swaps_page.State.new(),
  alert: Alert? = none,
}

pub fn State.new(take file: LayoutFile, known: Layout, messages: [Text]) -> State {
  State { app: App(file.layout, known, messages), file }
}

pub fn State.has_unsaved_edits(self) -> Bool { not @file.holds(@app.replay.layout) }

// Each way of stopping does this first, since the file may have been changed after the last save.
pub fn State.look_at_file_again(edit self) { @file.look_again() }

fn State.save(edit self, replaces_others_work: Bool = false) {
  @alert = none
  @file.save(@app.replay.layout, replaces_others_work) catch e {
    @alert = match e {
      ChangedElsewhere(_) => :changed_elsewhere
      io.Error(error) => :save_failed(names.spell("{error}"))
    }
  }
}

// Shows the screen, and then makes any plan that has just been asked for. `draw_now` is given the
// state to show meanwhile. The plan is part of the key that asked for it, and isn't left to a timer
// or a task, so no later key, click or signal can get ahead of it.
pub fn show_and_plan(edit state: State, draw_now: fn(State)) {
  claim state.app.replay.texts() == (old state.app.replay).texts()

  show(edit state)
  if not state.swaps.is_making_plan() { return }
  draw_now(state)
  swaps_page.make_plan(edit state.app, edit state.swaps)
}

// This runs several times for each key, so outside a handler it changes only what's safe to repeat.
pub fn show(edit state: State) {
  claim state.app.replay.texts() == (old state.app.replay).texts()

  ui.row(gap: 3, () => {
    show_tabs(edit state.page)
    ui.spacer()
    show_file_status(state)
  })

  match state.page {
    :layout => layout_page.show(edit state.app, edit state.draft, state.file.absent_keys)
    :messages => messages_page.show(state.app.replay, edit state.position)
    :impossible => impossible_page.show(state.app.replay)
    :swaps => swaps_page.show(edit state.app, edit state.swaps)
    :changes => changes_page.show(edit state.app)
  }

  if commands.is_pressed(:undo) { state.app.undo() }
  if commands.is_pressed(:save) { state.save() }
  if commands.is_pressed(:quit) {
    state.look_at_file_again()
    if state.has_unsaved_edits() { state.alert = :unsaved_at_quit } else { ui.quit() }
  }

  ui.key_help()
  if state.alert is some(alert) { show_alert(edit state, alert) }
}

fn show_tabs(edit current: Page) {
  for page in Page.all {
    style = if page == current { styles.current_tab } else { styles.muted }
    ui.label("{page.shortcut} {page.title}", style: style)
    if ui.is_pressed(:char(page.shortcut)) { current = page }
  }
}

fn show_file_status(state: State) {
  if state.has_unsaved_edits() {
    ui.label("unsaved edits", style: styles.notice)
  } else {
    ui.label(if state.file.exists() { "all saved" } else { "new layout" }, style: styles.muted)
  }
}

fn show_alert(edit state: State, alert: Alert) {
  ui.dialog("alert", "Not saved", () => {
    match alert {
      :unsaved_at_quit => {
        ui.text("Save your edits before you quit?")
        if commands.is_pressed(:save) {
          state.save()
          if state.alert is none { ui.quit() }
        }

        if commands.is_pressed(:discard) { ui.quit() }
      }
      :changed_elsewhere => {
        ui.text("Someone else has changed the layout's file.")
        if commands.is_pressed(:replace) { state.save(replaces_others_work: true) }
      }
      :save_failed(reason) => ui.text(reason, style: styles.bad)
    }

    if ui.is_pressed(:escape, help: "go back") { state.alert = none }
    ui.key_help()
  })
}
