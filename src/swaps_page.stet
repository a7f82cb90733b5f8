// The page that suggests swaps, and applies the one that's chosen, or a whole plan.
import extra/term_ui as ui
import ./app { App }
import ./board { Key }
import ./changes { changed_cells }
import ./commands
import ./figures
import ./layout { Layout, Swap, layers }
import ./names
import ./styles
import ./swaps { Suggestion, keeps_locked_cells, keeps_pinned_keys }
import ./word_dialog { Answer, Draft, Wording }

const row_width = 78
const language_width = 9
const key_width = 26

pub data State {
  selected: Size = 0,
  // The limit for a plan, while that's being asked for.
  draft: Draft? = none,
  // The limit once it's accepted, until `make_plan` is done.
  accepted_limit: Size? = none,
  // From a plan until some other key is pressed, since a repeated Enter was meant for the dialog.
  ignores_enter: Bool = false,
  no_swap_fits: Bool = false,
}

pub fn show(edit app: App, edit state: State) {
  claim keeps_pinned_keys(old app.replay.layout, app.replay.layout)
  claim keeps_locked_cells(old app.replay.layout, app.replay.layout, app.locked)

  ui.intercept_keys(event => {
    if event is :key(:enter, _) { return false }
    if event is :key(_, _) { state.ignores_enter = false }
    state.no_swap_fits = false
    false
  })

  if commands.is_pressed(:lock) {
    app.cycle_lock()
    state.selected = 0
  }

  if app.locked is some(language) {
    ui.label("{language.label} is locked.", style: styles.notice)
  }

  suggestions = app.suggest_swaps()
  if suggestions.is_empty() {
    condition = app.locked.map(language => " that leaves {language.label} alone") else ""
    ui.text("No swap of unpinned keys{condition} was found to save effort.")
  } else {
    ui.label(columns("Language", "Swap", "With", "Saves at least"), style: styles.heading)
  }

  state.selected = ui.list("swaps", suggestions.size, state.selected, index => {
    show_suggestion(app.replay.layout, suggestions[index])
  })

  if state.accepted_limit is not none { ui.label("Making a plan…", style: styles.notice) }
  if state.no_swap_fits { ui.label("No swap fits.", style: styles.notice) }
  ui.separator()
  figures.show(app)

  if not state.ignores_enter
      and suggestions.get(state.selected) is some(chosen)
      and ui.is_pressed(:enter, help: "swap") {
    app.swap_keys(chosen.swap)
    state.selected = 0
  }

  if commands.is_pressed(:plan) { state.draft = Draft {} }
  edit draft = state.draft else return
  match ask_for_limit(app, edit draft) {
    :waiting => {}
    :canceled => state.draft = none
    :accepted(limit) => state = State {
      selected: state.selected,
      accepted_limit: limit,
      ignores_enter: true,
    }
  }
}

pub fn make_plan(edit app: App, edit state: State, max_changed: Size) {
  claim keeps_pinned_keys(old app.replay.layout, app.replay.layout)
  claim keeps_locked_cells(old app.replay.layout, app.replay.layout, app.locked)

  if app.make_plan(max_changed) { state.selected = 0 } else { state.no_swap_fits = true }
  state.accepted_limit = none
}

fn ask_for_limit(app: App, edit draft: Draft) -> Answer<Size> {
  wording = Wording {
    title: "Make a plan",
    question: "What's the most cells that may be changed?",
    refusal: "That isn't a whole number.",
  }

  // A number that's too large to hold allows every cell, as the largest one does.
  word_dialog.ask(
    edit draft,
    wording,
    word => word.bytes.parse_size_clamped(),
    _ => {
      count = changed_cells(app.known, app.replay.layout).size.with_commas()
      ui.label("Your earlier edits count too: {count} so far.", style: styles.muted)
    },
  )
}

// A row that's too long even without its padding wraps, so that all that would move is listed.
fn show_suggestion(layout: Layout, suggestion: Suggestion) {
  swap = suggestion.swap
  row = columns(
    swap.language.label,
    describe_key(layout, swap, swap.first),
    describe_key(layout, swap, swap.second),
    suggestion.saving.with_commas(),
  )

  if row.char_count() > row_width { ui.text(row) } else { ui.label(row) }
}

// Lists what would leave the key, with a shared thing just once.
fn describe_key(layout: Layout, swap: Swap, key: Key) -> Text {
  moving = layers.filter(layer => {
    is_repeat = layer.language is :hebrew and layout.is_shared(key, layer.level)
    layout.trades(swap, layer) and not is_repeat
  })

  actions = moving.map(layer => layout.action(key, layer))
  assigned = actions.filter(action => action != :empty).map(action => names.of_action(action))
  "{key.label} ({if assigned.is_empty() { "empty" } else { assigned.join(" ") }})"
}

// A long list takes what room the other columns can spare.
fn columns(language: Str, first: Str, second: Str, saving: Str) -> Text {
  room = row_width - language_width - saving.size - 3
  keys = "{first.pad_end(min(key_width, room - second.char_count()))} {second}"
  "{language.pad_end(language_width)} {keys.pad_end(room + 1)} {saving}"
}
