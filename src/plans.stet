// A plan is a series of swaps, which leaves the team no more to relearn than the designer allows.
import ./changes { changed_cells }
import ./layout { Layout, Swap }
import ./replay { Replay }
import ./swaps {
  avoids_pins, improvements, is_harmless, keeps_availability, keeps_reach, swap_is_harmless,
}

// Takes the fitting swap that saves most until none fits. Returns none if none fits at the start.
pub fn plan(start: Replay, known: Layout, max_changed: Int) -> Replay? {
  claim if result is some(planned) {
    is_harmless(start, planned) and changed_cells(known, planned.layout).size <= max_changed
  }

  var layout = start.layout.swapped(try best_fitting(start, known, max_changed))
  texts = start.texts()
  loop {
    invariant changed_cells(known, layout).size <= max_changed and improves_on(start, layout)

    replay = Replay(layout, texts)
    swap = best_fitting(replay, known, max_changed) else return replay
    layout = layout.swapped(swap)
    proof improvements_add_up(start, replay, layout)
  }
}

fn best_fitting(replay: Replay, known: Layout, max_changed: Int) -> Swap? {
  claim if result is some(swap) {
    swapped = replay.layout.swapped(swap)
    changed_cells(known, swapped).size <= max_changed and improves_on(replay, swapped)
  }

  for candidate in improvements(replay) {
    fits = changed_cells(known, replay.layout.swapped(candidate.swap)).size <= max_changed
    if fits and keeps_reach(replay, candidate.swap) {
      proof swap_improves(replay, candidate.swap)
      return candidate.swap
    }
  }

  none
}

// What's known of the sample on this layout, before it has been retyped there.
spec fn improves_on(before: Replay, layout: Layout) -> Bool {
  every after: Replay {
    if after.layout == layout and after.texts() == before.texts() { is_harmless(before, after) }
  }
}

proof fn swap_improves(before: Replay, swap: Swap) {
  require avoids_pins(before.layout, swap) and keeps_availability(before.layout, swap)
  claim improves_on(before, before.layout.swapped(swap))

  prove every after: Replay {
    if after.layout == before.layout.swapped(swap) and after.texts() == before.texts() {
      is_harmless(before, after)
    }
  } by {
    swap_is_harmless(before, swap, after)
  }
}

proof fn improvements_add_up(start: Replay, middle: Replay, layout: Layout) {
  require is_harmless(start, middle) and improves_on(middle, layout)
  claim improves_on(start, layout)
}
