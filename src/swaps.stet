// Suggests swaps of two keys that would make the sample easier to type.
part swaps_promises, swaps_proof, swaps_effort_proof

import ./board { Key, Stroke }
import ./following { moved_stroke }
import ./layout {
  Action, Cell, Language, Layer, Layout, Level, Swap, all_cells, all_cells_are_in_order,
}
import ./repertoire { Repertoire }
import ./replay { Figure, Message, Replay, effort_is_total, sequences_of, texts_of }
import ./same_messages_proof {
  available_cell_is_a_match, has_match, is_matched, same_messages_are_possible,
}
import ./search { effort_of }
import ./sequences { leave_out_the_same, total_effort }
import ./typing {
  Sequence, after_sequences, after_stroke, after_strokes, is_available, language_after,
}

const max_suggestions = 10

// `saving` supposes that the typist just follows the keys to their new places. Retyping the sample
// can only find something cheaper than that.
pub data Suggestion { swap: Swap, saving: Int }

// The best comes first. No two of one language share a key.
pub fn suggest(replay: Replay, locked: Language?) -> List<Suggestion> {
  claim every suggestion in result { avoids_pins(replay.layout, suggestion.swap) }
  claim every suggestion in result { obeys_lock(replay.layout, suggestion.swap, locked) }
  claim every suggestion in result { keeps_availability(replay.layout, suggestion.swap) }
  claim every suggestion in result { suggestion.is_counted_for(replay) }
  claim result.size <= 10

  var chosen = List<Suggestion>()
  for candidate in improvements(replay, locked) {
    if chosen.size == max_suggestions { break }
    if chosen.any(earlier => overlap(earlier.swap, candidate.swap)) { continue }
    if has_same_availability(replay, candidate.swap) { chosen.push(candidate) }
  }

  chosen
}

// The best comes first. `has_same_availability` is slow, so that's left for those that would be
// chosen.
pub fn improvements(replay: Replay, locked: Language?) -> List<Suggestion> {
  claim every suggestion in result { avoids_pins(replay.layout, suggestion.swap) }
  claim every suggestion in result { obeys_lock(replay.layout, suggestion.swap, locked) }
  claim every suggestion in result { suggestion.is_counted_for(replay) }

  usage = replay.usage.entry_list()
  movable = Key.all.filter(key => not replay.layout.is_pinned(key))
  var found = List<Suggestion>()
  for language in Language.all {
    for index, first in movable {
      for second in movable[index + 1..] {
        swap = Swap { language, first, second }
        if not obeys_lock(replay.layout, swap, locked) { continue }
        saving = saving_from(replay.layout, swap, usage) else continue
        if saving > 0 { found.push(Suggestion { swap, saving }) }
      }
    }
  }

  found.sorted_by(suggestion => -suggestion.saving)
}

// Being for the other language isn't enough, since an English swap takes shared cells along.
pub fn obeys_lock(layout: Layout, swap: Swap, locked: Language?) -> Bool {
  claim result
    == (swap.language != locked and keeps_locked_cells(layout, layout.swapped(swap), locked))

  language = locked else return true
  swap.language != language and Level.all.all(level => {
    layer = Layer { language, level }
    not layout.trades(swap, layer)
      or layout.action(swap.first, layer) == layout.action(swap.second, layer)
  })
}

// Returns none if one of the present strokes couldn't follow its keys.
fn saving_from(layout: Layout, swap: Swap, usage: [MapEntry<(Language, Stroke), Int>]) -> Int? {
  claim if result is some(saving) {
    saving == Figure.saving(swap).of_usage(layout, usage)
      and Figure.blocked(swap).of_usage(layout, usage) == 0
  }

  var saving = 0
  for index, entry in usage {
    invariant saving == Figure.saving(swap).of_usage(layout, usage[..index])

    (language, stroke) = entry.key
    if not stroke.uses(swap.first) and not stroke.uses(swap.second) { continue }
    moved = try moved_stroke(layout, swap, language, stroke)
    saving += entry.value * (stroke.effort() - moved.effort())
  }

  saving
}

// Whatever is in the table would be available after the swap just if it is now.
pub fn has_same_availability(replay: Replay, swap: Swap) -> Bool {
  claim result == keeps_availability(replay.layout, swap)

  available = Repertoire(replay.layout.swapped(swap)).available_cells()
  prove every cell: Cell {
    available.has(cell) == is_available(replay.layout.swapped(swap), cell)
  }

  prove every cell: Cell { all_cells.has(cell) } by { all_cells_are_in_order() }
  all_cells.all(cell => {
    moved = moved_cell(replay.layout, swap, cell)
    replay.layout.at(cell) is :empty or replay.available_cells.has(cell) == available.has(moved)
  })
}

fn moved_cell(layout: Layout, swap: Swap, cell: Cell) -> Cell {
  Cell { ..cell, key: layout.destination(swap, cell.key, cell.layer) }
}

fn overlap(a: Swap, b: Swap) -> Bool {
  a.language == b.language and [a.first, a.second].any(key => key == b.first or key == b.second)
}
