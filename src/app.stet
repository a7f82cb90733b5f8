// The designer's session, and what they can do in it. This module knows nothing about the screen.
import ./board { Key, key_count }
import ./changes { Comparison, changed_cells, compare }
import ./layout { Action, Cell, Language, Layout, Swap, layers }
import ./plans { is_better, plan }
import ./replay { Replay, Totals }
import ./swaps {
  Suggestion, avoids_pins, keeps_locked_cells, keeps_pinned_keys, obeys_lock, suggest,
}

pub type App {
  // The layout is kept only inside its replay, so the figures can't be for some other layout.
  pub readonly replay: Frozen<Replay>,
  // The layout that the team knows.
  pub readonly known: Layout,
  pub readonly cursor: Cell = Cell { key: :q, layer: layers[0] },
  // The first of two cells that are to be exchanged.
  pub readonly marked: Cell? = none,
  // The language that suggestions and plans leave alone.
  pub readonly locked: Language? = none,
  // The totals before the last edit, if they were for the same messages.
  pub readonly earlier_totals: Totals? = none,
  history: List<Frozen<Layout>> = [],
  // These are too slow to work out for every edit or frame, so they're kept once they're asked for.
  suggestions: List<Suggestion>? = none,
  known_replay: Frozen<Replay>? = none,
  comparison: Frozen<Comparison>? = none,
}
  // No edit changes the sample, or the known layout.
  claim every method {
    @replay.texts() == (old @replay).texts() and @known == old @known
  }
  // What's kept is never stale.
  claim if @suggestions is some(kept) { kept == suggest(@replay, @locked) }
  claim if @known_replay is some(kept) { kept.layout == @known and kept.texts() == @replay.texts() }
  claim if @comparison is some(kept) { @known_replay is some(known) and kept.is_of(known, @replay) }

pub fn App.new(layout: Layout, known: Layout, messages: [Text]) -> App {
  claim result.replay.layout == layout
    and result.known == known
    and result.replay.texts() == messages

  App { replay: Frozen.of(Replay(layout, messages)), known }
}

// The cursor stops at the table's edges.
pub fn App.move_cursor(edit self, rows: Int, columns: Int) {
  @cursor = Cell {
    key: Key.all[(Int(@cursor.key) + rows).clamp(0, key_count - 1)],
    layer: layers[(@cursor.layer.column() + columns).clamp(0, layers.size - 1)],
  }
}

pub fn App.assign(edit self, action: Action) {
  var layout = copy @replay.layout
  layout.assign(@cursor.key, @cursor.layer, action)
  @change_to(layout)
}

pub fn App.toggle_pin(edit self) {
  var layout = copy @replay.layout
  layout.set_pinned(@cursor.key, not layout.is_pinned(@cursor.key))
  @change_to(layout)
}

pub fn App.mark_or_exchange(edit self) {
  other = @marked.take() else {
    @marked = @cursor
    return
  }

  var layout = copy @replay.layout
  layout.assign(@cursor.key, @cursor.layer, @replay.layout.at(other))
  layout.assign(other.key, other.layer, @replay.layout.at(@cursor))
  @change_to(layout)
}

pub fn App.unmark(edit self) { @marked = none }

pub fn App.cycle_lock(edit self) {
  // A lock isn't an edit.
  claim identical(@replay, old @replay) and identical(@history, old @history)

  @locked = match @locked {
    none => :english
    some(:english) => :hebrew
    some(:hebrew) => none
  }

  @suggestions = none
}

pub fn App.suggest_swaps(edit self) -> List<Suggestion> {
  claim identical(@replay, old @replay) and @locked == old @locked
  claim result == suggest(@replay, @locked)

  if @suggestions is some(suggestions) { return suggestions }
  suggestions = suggest(@replay, @locked)
  @suggestions = suggestions
  suggestions
}

pub fn App.swap_keys(edit self, swap: Swap) {
  proved require avoids_pins(@replay.layout, swap) and obeys_lock(@replay.layout, swap, @locked)
  claim keeps_pinned_keys(old @replay.layout, @replay.layout)
  claim @locked == old @locked and keeps_locked_cells(old @replay.layout, @replay.layout, @locked)

  @change_to(@replay.layout.swapped(swap))
}

// The whole plan is one edit. Returns false, and changes nothing, if no swap fits.
pub fn App.make_plan(edit self, max_changed: Int) -> Bool {
  claim if result {
    is_better(old @replay, @replay) and changed_cells(@known, @replay.layout).size <= max_changed
  } else {
    identical(self, old self)
  }

  claim @locked == old @locked and keeps_locked_cells(old @replay.layout, @replay.layout, @locked)

  planned = plan(@replay, @known, max_changed, @locked) else return false
  @history.push(Frozen.of(@replay.layout))
  @adopt(planned)
  true
}

pub fn App.compare_with_known(edit self) -> Frozen<Comparison> {
  claim identical(@replay, old @replay)
  claim any known: Replay {
    known.layout == @known and known.texts() == @replay.texts() and result.is_of(known, @replay)
  }

  if @comparison is some(comparison) { return comparison }
  known = @known_replay else Frozen.of(Replay(@known, @replay.texts()))
  comparison = Frozen.of(compare(known, @replay))
  @known_replay = known
  @comparison = comparison
  comparison
}

pub fn App.undo(edit self) {
  if @history.pop() is some(layout) { @retype_on(layout.value) }
}

fn App.change_to(edit self, layout: Layout) {
  claim @replay.layout == layout

  if layout == @replay.layout { return }
  @history.push(Frozen.of(@replay.layout))
  @retype_on(layout)
}

fn App.retype_on(edit self, layout: Layout) { @adopt(Replay(layout, @replay.texts())) }

fn App.adopt(edit self, take retyped: Replay) {
  proved require retyped.texts() == @replay.texts()
  claim identical(@replay.value, retyped)

  // Otherwise an edit that made messages impossible would seem to save effort.
  is_comparable = retyped.impossible_lines == @replay.impossible_lines
  @earlier_totals = if is_comparable { @replay.totals } else { none }
  @replay = Frozen.of(retyped)
  @suggestions = none
  @comparison = none
}
