// What has to hold after a swap, and why it does.
part of swaps

spec fn shares(layout: Layout, key: Key, level: Level, action: Action) -> Bool {
  action != :empty
    and every language: Language { layout.action(key, Layer { language, level }) == action }
}

// Whatever was shared is still shared on that level, though perhaps by another key.
pub spec fn keeps_shared_cells(before: Layout, after: Layout) -> Bool {
  every key: Key, level: Level, action: Action {
    if shares(before, key, level, action) {
      any other: Key { shares(after, other, level, action) }
    }
  }
}

proof fn swap_keeps_cells(layout: Layout, swap: Swap) {
  claim keeps_shared_cells(layout, layout.swapped(swap))
  claim if avoids_pins(layout, swap) { keeps_pinned_keys(layout, layout.swapped(swap)) }

  swapped = layout.swapped(swap)
  prove every key: Key, level: Level, action: Action {
    if shares(layout, key, level, action) {
      any other: Key { shares(swapped, other, level, action) }
    }
  } by {
    (english, hebrew) = (Layer { language: :english, level }, Layer { language: :hebrew, level })
    prove swapped.action(layout.destination(swap, key, hebrew), hebrew) == action
    prove shares(
      swapped,
      layout.destination(swap, key, Layer { language: :english, level }),
      level,
      action,
    )
  }
}

// Whatever is in the table is available where it goes just if it was where it came from.
pub spec fn keeps_availability(layout: Layout, swap: Swap) -> Bool {
  every cell: Cell {
    if layout.at(cell) != :empty {
      can_reach(layout, cell) == can_reach(layout.swapped(swap), moved_cell(layout, swap, cell))
    }
  }
}

pub spec fn keeps_possible_messages(before: Replay, after: Replay) -> Bool {
  after.texts() == before.texts() and every index in 0..before.messages.size {
    (after.messages[index].outcome is :typed(_)) == (before.messages[index].outcome is :typed(_))
  }
}

// What the designer is promised when they take a swap.
pub spec fn is_harmless(before: Replay, after: Replay) -> Bool {
  keeps_pinned_keys(before.layout, after.layout)
    and keeps_shared_cells(before.layout, after.layout)
    and keeps_possible_messages(before, after)
}

proof fn swapped_layout_matches(layout: Layout, swap: Swap) {
  require keeps_availability(layout, swap)
  claim is_matched(layout, layout.swapped(swap)) and is_matched(layout.swapped(swap), layout)

  swapped = layout.swapped(swap)
  prove every cell: Cell {
    if layout.at(cell) != :empty and can_reach(layout, cell) {
      has_match(swapped, cell.layer.language, layout.at(cell))
    }
  } by {
    reached_cell_is_a_match(swapped, moved_cell(layout, swap, cell))
  }

  prove every cell: Cell {
    if swapped.at(cell) != :empty and can_reach(swapped, cell) {
      has_match(layout, cell.layer.language, swapped.at(cell))
    }
  } by {
    origin = moved_cell(layout, swap, cell)
    reached_cell_is_a_match(layout, origin)
  }
}

pub proof fn swap_is_harmless(before: Replay, swap: Swap, after: Replay) {
  require avoids_pins(before.layout, swap) and keeps_availability(before.layout, swap)
  require after.layout == before.layout.swapped(swap) and after.texts() == before.texts()
  claim is_harmless(before, after)

  swap_keeps_cells(before.layout, swap)
  swapped_layout_matches(before.layout, swap)
  (on_before, on_after) = (sequences_of(before.messages), sequences_of(after.messages))
  texts = texts_of(before.messages)
  same_messages_are_possible(before.layout, after.layout, on_before, on_after, texts, texts.size)
}

// `after` is the sample as it's retyped once the suggestion is taken.
pub proof fn suggestions_keep_their_word(
  before: Replay,
  locked: Language?,
  suggestion: Suggestion,
  after: Replay,
) {
  require after.layout == before.layout.swapped(suggestion.swap) and after.texts() == before.texts()
  claim if suggest(before, locked).has(suggestion) { is_harmless(before, after) }
  claim if suggest(before, locked).has(suggestion) {
    suggestion.swap.language != locked and keeps_locked_cells(before.layout, after.layout, locked)
  }

  claim if suggest(before, locked).has(suggestion) {
    before.totals.effort - after.totals.effort >= suggestion.saving > 0
  }

  if suggest(before, locked).has(suggestion) {
    swap_is_harmless(before, suggestion.swap, after)
    swap_saves_what_it_says(before, suggestion, after)
  }
}
