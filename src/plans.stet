// A plan is a series of swaps, which leaves the team no more to relearn than the designer allows.
import ./changes { changed_cells }
import ./layout { Language, Layout, Swap }
import ./replay { Replay }
import ./swaps {
  Suggestion, avoids_pins, has_same_availability, improvements, is_harmless, keeps_availability,
  keeps_locked_cells, keeps_pinned_keys, keeps_shared_cells, swap_is_harmless,
  swap_saves_what_it_says,
}

// Takes the fitting swap that saves most until none fits. Returns none if none fits at the start.
pub fn plan(start: Replay, known: Layout, max_changed: Int, locked: Language?) -> Replay? {
  claim if result is some(planned) {
    is_better(start, planned) and changed_cells(known, planned.layout).size <= max_changed
  }

  claim if result is some(planned) { keeps_locked_cells(start.layout, planned.layout, locked) }

  var layout = start.layout.swapped(try best_fitting(start, known, max_changed, locked))
  texts = start.texts()
  loop {
    invariant changed_cells(known, layout).size <= max_changed and improves_on(start, layout)
    invariant keeps_locked_cells(start.layout, layout, locked)

    replay = Replay(layout, texts)
    swap = best_fitting(replay, known, max_changed, locked) else return replay
    layout = layout.swapped(swap)
    proof improvements_add_up(start, replay, layout)
  }
}

fn best_fitting(replay: Replay, known: Layout, max_changed: Int, locked: Language?) -> Swap? {
  claim if result is some(swap) {
    swapped = replay.layout.swapped(swap)
    changed_cells(known, swapped).size <= max_changed
      and improves_on(replay, swapped)
      and keeps_locked_cells(replay.layout, swapped, locked)
  }

  for candidate in improvements(replay, locked) {
    fits = changed_cells(known, replay.layout.swapped(candidate.swap)).size <= max_changed
    if fits and has_same_availability(replay, candidate.swap) {
      proof swap_improves(replay, candidate)
      return candidate.swap
    }
  }

  none
}

pub spec fn is_better(before: Replay, after: Replay) -> Bool {
  is_harmless(before, after) and after.totals.effort < before.totals.effort
}

// What's known of the sample on this layout, before it has been retyped there.
spec fn improves_on(before: Replay, layout: Layout) -> Bool {
  every after: Replay {
    if after.layout == layout and after.texts() == before.texts() { is_better(before, after) }
  }
}

proof fn swap_improves(before: Replay, candidate: Suggestion) {
  require avoids_pins(before.layout, candidate.swap) and candidate.is_counted_for(before)
  require keeps_availability(before.layout, candidate.swap)
  claim improves_on(before, before.layout.swapped(candidate.swap))

  prove every after: Replay {
    if after.layout == before.layout.swapped(candidate.swap) and after.texts() == before.texts() {
      is_better(before, after)
    }
  } by {
    swap_is_harmless(before, candidate.swap, after)
    swap_saves_what_it_says(before, candidate, after)
  }
}

proof fn improvements_add_up(start: Replay, middle: Replay, layout: Layout) {
  require is_better(start, middle) and improves_on(middle, layout)
  claim improves_on(start, layout)

  prove every after: Replay {
    if is_better(middle, after) { is_better(start, after) }
  } by {
    prove keeps_pinned_keys(start.layout, after.layout)
    prove keeps_shared_cells(start.layout, after.layout)
  }
}
