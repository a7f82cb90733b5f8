// The page that suggests swaps, and applies the one that's chosen.
import extra/term_ui as ui
import ./app { App }
import ./board { Key }
import ./figures
import ./layout { Layout, Swap, layers }
import ./names
import ./styles
import ./swaps { Suggestion, keeps_pinned_keys, suggest }

const row_width = 78
const language_width = 9
const key_width = 26

pub fn show(edit app: App, edit selected: Size) {
  claim keeps_pinned_keys(old app.replay.layout, app.replay.layout)

  // These are worked out for every frame, so that they can't be older than a pin.
  suggestions = suggest(app.replay)
  if suggestions.is_empty() {
    ui.text("No swap of unpinned keys was found to save effort.")
  } else {
    ui.label(columns("Language", "Swap", "With", "Saves at least"), style: styles.heading)
  }

  selected = ui.list("swaps", suggestions.size, selected, index => {
    show_suggestion(app.replay.layout, suggestions[index])
  })

  ui.separator()
  figures.show(app)

  if suggestions.get(selected) is some(chosen) and ui.is_pressed(:enter, help: "swap") {
    app.swap_keys(chosen.swap)
    selected = 0
  }
}

// A row that's too long even without its padding wraps, so that all that would move is listed.
fn show_suggestion(layout: Layout, suggestion: Suggestion) {
  swap = suggestion.swap
  row = columns(
    swap.language.label,
    describe_key(layout, swap, swap.first),
    describe_key(layout, swap, swap.second),
    suggestion.saving.with_commas(),
  )

  if row.char_count() > row_width { ui.text(row) } else { ui.label(row) }
}

// Lists what would leave the key, with a shared thing just once.
fn describe_key(layout: Layout, swap: Swap, key: Key) -> Text {
  moving = layers.filter(layer => {
    is_repeat = layer.language is :hebrew and layout.is_shared(key, layer.level)
    layout.trades(swap, layer) and not is_repeat
  })

  actions = moving.map(layer => layout.action(key, layer))
  assigned = actions.filter(action => action != :empty).map(action => names.of_action(action))
  "{key.label} ({if assigned.is_empty() { "empty" } else { assigned.join(" ") }})"
}

// A long list takes what room the other columns can spare.
fn columns(language: Str, first: Str, second: Str, saving: Str) -> Text {
  room = row_width - language_width - saving.size - 3
  keys = "{first.pad_end(min(key_width, room - second.char_count()))} {second}"
  "{language.pad_end(language_width)} {keys.pad_end(room + 1)} {saving}"
}
