// What a swap promises the designer. Its two proof files show why that holds.
part of swaps

// `after` is the sample as it's retyped once the suggestion is taken.
pub proof fn suggestions_keep_their_word(
  before: Replay,
  locked: Language?,
  suggestion: Suggestion,
  after: Replay,
) {
  require after.layout == before.layout.swapped(suggestion.swap) and after.texts() == before.texts()
  claim if suggest(before, locked).has(suggestion) { is_harmless(before, after) }
  claim if suggest(before, locked).has(suggestion) {
    suggestion.swap.language != locked and keeps_locked_cells(before.layout, after.layout, locked)
  }

  claim if suggest(before, locked).has(suggestion) {
    before.totals.effort - after.totals.effort >= suggestion.saving > 0
  }

  if suggest(before, locked).has(suggestion) {
    swap_is_harmless(before, suggestion.swap, after)
    swap_saves_what_it_says(before, suggestion, after)
  }
}

// This holds of a whole plan too.
pub spec fn is_harmless(before: Replay, after: Replay) -> Bool {
  keeps_pinned_keys(before.layout, after.layout)
    and keeps_shared_cells(before.layout, after.layout)
    and keeps_possible_messages(before, after)
}

// The same keys are pinned, and each of them does what it did on every layer.
pub spec fn keeps_pinned_keys(before: Layout, after: Layout) -> Bool {
  every key: Key, layer: Layer {
    after.is_pinned(key) == before.is_pinned(key)
      and (not before.is_pinned(key) or after.action(key, layer) == before.action(key, layer))
  }
}

// Whatever was shared is still shared on that level, though perhaps by another key.
pub spec fn keeps_shared_cells(before: Layout, after: Layout) -> Bool {
  every key: Key, level: Level, action: Action {
    if shares(before, key, level, action) {
      any other: Key { shares(after, other, level, action) }
    }
  }
}

spec fn shares(layout: Layout, key: Key, level: Level, action: Action) -> Bool {
  action != :empty
    and every language: Language { layout.action(key, Layer { language, level }) == action }
}

pub spec fn keeps_possible_messages(before: Replay, after: Replay) -> Bool {
  after.texts() == before.texts() and every index in 0..before.messages.size {
    (after.messages[index].outcome is :typed(_)) == (before.messages[index].outcome is :typed(_))
  }
}

// Every cell of the locked language, if there is one, holds what it did.
pub spec fn keeps_locked_cells(before: Layout, after: Layout, locked: Language?) -> Bool {
  every key: Key, layer: Layer {
    if layer.language == locked { after.action(key, layer) == before.action(key, layer) }
  }
}

// Whatever is in the table is available where it goes just if it was where it came from.
pub spec fn keeps_availability(layout: Layout, swap: Swap) -> Bool {
  every cell: Cell {
    if layout.at(cell) != :empty {
      is_available(layout, cell)
        == is_available(layout.swapped(swap), moved_cell(layout, swap, cell))
    }
  }
}

pub spec fn avoids_pins(layout: Layout, swap: Swap) -> Bool {
  not layout.is_pinned(swap.first) and not layout.is_pinned(swap.second)
}
