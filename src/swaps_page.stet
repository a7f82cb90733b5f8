// The page that suggests swaps, and applies the one that's chosen, or a whole plan.
import extra/term_ui as ui
import extra/tui { Event }
import ./app { App }
import ./board { Key }
import ./changes { changed_cells }
import ./commands
import ./figures
import ./layout { Layout, Swap, layers }
import ./names
import ./styles
import ./swaps { Suggestion, keeps_locked_cells, keeps_pinned_keys }
import ./word_dialog { Answer, Draft, Wording }

const row_width = 78
const language_width = 9
const key_width = 26

// A plan goes through these stages in order, and ends in `made` or `nothing_fit`. Enter does
// nothing in those two, since a repeated one was meant for the dialog. Any other key ends them.
type PlanStage = idle | asking(Draft) | making(max_changed: Size) | made | nothing_fit

table PlanStage.allows_enter(self) -> Bool {
  :idle or :asking(_)                 => true
  :making(_) or :made or :nothing_fit => false
}

// A paste isn't a key, so it only takes the notice away.
fn PlanStage.follow(edit self, event: Event) {
  if self is not :made | :nothing_fit { return }
  match event {
    :key(:enter, _) => {}
    :key(_, _) => self = :idle
    else => self = :made
  }
}

pub type State { selected: Size = 0, plan: PlanStage = :idle }

pub fn State.new() -> State { State {} }

pub fn State.is_making_plan(self) -> Bool { @plan is :making(_) }

pub fn show(edit app: App, edit state: State) {
  claim keeps_pinned_keys(old app.replay.layout, app.replay.layout)
  claim keeps_locked_cells(old app.replay.layout, app.replay.layout, app.locked)

  ui.intercept_keys(event => {
    state.plan.follow(event)
    false
  })

  if commands.is_pressed(:lock) {
    app.cycle_lock()
    state.selected = 0
  }

  suggestions = app.suggest_swaps()
  state.selected = show_list(app, suggestions, state.selected)
  show_plan_notice(state.plan)
  ui.separator()
  figures.show(app)

  if state.plan.allows_enter()
      and suggestions.get(state.selected) is some(chosen)
      and ui.is_pressed(:enter, help: "swap") {
    app.swap_keys(chosen.swap)
    state.selected = 0
  }

  offer_plan(app, edit state.plan)
}

// Makes the plan whose limit has been accepted, if there is one.
pub fn make_plan(edit app: App, edit state: State) {
  claim keeps_pinned_keys(old app.replay.layout, app.replay.layout)
  claim keeps_locked_cells(old app.replay.layout, app.replay.layout, app.locked)

  :making(max_changed) = state.plan else return
  if app.make_plan(max_changed) {
    state = State { selected: 0, plan: :made }
  } else {
    state.plan = :nothing_fit
  }
}

// Returns the row that's now selected.
fn show_list(app: App, suggestions: [Suggestion], selected: Size) -> Size {
  if app.locked is some(language) {
    ui.label("{language.label} is locked.", style: styles.notice)
  }

  if suggestions.is_empty() {
    condition = app.locked.map(language => " that leaves {language.label} alone") else ""
    ui.text("No swap of unpinned keys{condition} was found to save effort.")
  } else {
    ui.label(columns("Language", "Swap", "With", "Saves at least"), style: styles.heading)
  }

  ui.list("swaps", suggestions.size, selected, index => {
    show_suggestion(app.replay.layout, suggestions[index])
  })
}

fn show_plan_notice(stage: PlanStage) {
  match stage {
    :making(_) => ui.label("Making a plan…", style: styles.notice)
    :nothing_fit => ui.label("No swap fits.", style: styles.notice)
    :idle | :asking(_) | :made => {}
  }
}

fn offer_plan(app: App, edit stage: PlanStage) {
  if commands.is_pressed(:plan) { stage = :asking(Draft {}) }
  if edit stage is :asking(draft) {
    match ask_for_limit(app, edit draft) {
      :waiting => {}
      :canceled => stage = :idle
      :accepted(limit) => stage = :making(limit)
    }
  }
}

fn ask_for_limit(app: App, edit draft: Draft) -> Answer<Size> {
  wording = Wording {
    title: "Make a plan",
    question: "What's the most cells that may be changed?",
    refusal: "That isn't a whole number.",
  }

  // A number that's too large to hold allows every cell, as the largest one does.
  word_dialog.ask(
    edit draft,
    wording,
    word => word.bytes.parse_size_clamped(),
    _ => {
      count = changed_cells(app.known, app.replay.layout).size.with_commas()
      ui.label("Your earlier edits count too: {count} so far.", style: styles.muted)
    },
  )
}

// A row that's too long even without its padding wraps, so that all that would move is listed.
fn show_suggestion(layout: Layout, suggestion: Suggestion) {
  swap = suggestion.swap
  row = columns(
    swap.language.label,
    describe_key(layout, swap, swap.first),
    describe_key(layout, swap, swap.second),
    suggestion.saving.with_commas(),
  )

  if row.char_count() > row_width { ui.text(row) } else { ui.label(row) }
}

// Lists what would leave the key, with a shared thing just once.
fn describe_key(layout: Layout, swap: Swap, key: Key) -> Text {
  moving = layers.filter(layer => {
    is_repeat = layer.language is :hebrew and layout.is_shared(key, layer.level)
    layout.trades(swap, layer) and not is_repeat
  })

  actions = moving.map(layer => layout.action(key, layer))
  assigned = actions.filter(action => action != :empty).map(action => names.of_action(action))
  "{key.label} ({if assigned.is_empty() { "empty" } else { assigned.join(" ") }})"
}

// A long list takes what room the other columns can spare.
fn columns(language: Str, first: Str, second: Str, saving: Str) -> Text {
  room = row_width - language_width - saving.size - 3
  keys = "{first.pad_end(min(key_width, room - second.char_count()))} {second}"
  "{language.pad_end(language_width)} {keys.pad_end(room + 1)} {saving}"
}
