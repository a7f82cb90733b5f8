// A plan is a series of swaps, which leaves the team no more to relearn than the designer allows.
import ./changes { changed_cells }
import ./layout { Layout, Swap }
import ./replay { Replay }
import ./swaps { improvements, keeps_reach }

// Takes the fitting swap that saves most until none fits. Returns none if none fits at the start.
pub fn plan(start: Replay, known: Layout, max_changed: Int) -> Replay? {
  var layout = start.layout.swapped(try best_fitting(start, known, max_changed))
  texts = start.texts()
  loop {
    replay = Replay(layout, texts)
    swap = best_fitting(replay, known, max_changed) else return replay
    layout = layout.swapped(swap)
  }
}

fn best_fitting(replay: Replay, known: Layout, max_changed: Int) -> Swap? {
  for candidate in improvements(replay) {
    fits = changed_cells(known, replay.layout.swapped(candidate.swap)).size <= max_changed
    if fits and keeps_reach(replay, candidate.swap) { return candidate.swap }
  }

  none
}
