// A plan is a series of swaps, which leaves the team no more to relearn than the designer allows.
import ./changes { changed_cells }
import ./layout { Layout, Swap }
import ./replay { Replay }
import ./swaps {
  improvements, keeps_pinned_keys, keeps_reach, keeps_shared_cells, swap_keeps_cells,
}

// Takes the fitting swap that saves most until none fits. Returns none if none fits at the start.
pub fn plan(start: Replay, known: Layout, max_changed: Int) -> Replay? {
  claim if result is some(planned) {
    planned.texts() == start.texts()
      and changed_cells(known, planned.layout).size <= max_changed
      and keeps_pinned_keys(start.layout, planned.layout)
      and keeps_shared_cells(start.layout, planned.layout)
  }

  var layout = start.layout.swapped(try best_fitting(start, known, max_changed))
  texts = start.texts()
  loop {
    invariant changed_cells(known, layout).size <= max_changed
    invariant keeps_pinned_keys(start.layout, layout) and keeps_shared_cells(start.layout, layout)

    replay = Replay(layout, texts)
    swap = best_fitting(replay, known, max_changed) else return replay
    layout = layout.swapped(swap)
  }
}

fn best_fitting(replay: Replay, known: Layout, max_changed: Int) -> Swap? {
  claim if result is some(swap) {
    swapped = replay.layout.swapped(swap)
    changed_cells(known, swapped).size <= max_changed
      and keeps_pinned_keys(replay.layout, swapped)
      and keeps_shared_cells(replay.layout, swapped)
  }

  for candidate in improvements(replay) {
    fits = changed_cells(known, replay.layout.swapped(candidate.swap)).size <= max_changed
    proof swap_keeps_cells(replay.layout, candidate.swap)
    if fits and keeps_reach(replay, candidate.swap) { return candidate.swap }
  }

  none
}
