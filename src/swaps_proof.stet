// Why a swap is harmless: it keeps the pinned keys, the shared cells and the possible messages.
part of swaps

proof fn swap_keeps_cells(layout: Layout, swap: Swap) {
  claim keeps_shared_cells(layout, layout.swapped(swap))
  claim if avoids_pins(layout, swap) { keeps_pinned_keys(layout, layout.swapped(swap)) }

  swapped = layout.swapped(swap)
  prove every key: Key, level: Level, action: Action {
    if shares(layout, key, level, action) {
      any other: Key { shares(swapped, other, level, action) }
    }
  } by {
    (english, hebrew) = (Layer { language: :english, level }, Layer { language: :hebrew, level })
    prove swapped.action(layout.destination(swap, key, hebrew), hebrew) == action
    prove shares(
      swapped,
      layout.destination(swap, key, Layer { language: :english, level }),
      level,
      action,
    )
  }
}

proof fn swapped_layout_matches(layout: Layout, swap: Swap) {
  require keeps_availability(layout, swap)
  claim is_matched(layout, layout.swapped(swap)) and is_matched(layout.swapped(swap), layout)

  swapped = layout.swapped(swap)
  prove every cell: Cell {
    if layout.at(cell) != :empty and is_available(layout, cell) {
      has_match(swapped, cell.layer.language, layout.at(cell))
    }
  } by {
    available_cell_is_a_match(swapped, moved_cell(layout, swap, cell))
  }

  prove every cell: Cell {
    if swapped.at(cell) != :empty and is_available(swapped, cell) {
      has_match(layout, cell.layer.language, swapped.at(cell))
    }
  } by {
    origin = moved_cell(layout, swap, cell)
    available_cell_is_a_match(layout, origin)
  }
}

pub proof fn swap_is_harmless(before: Replay, swap: Swap, after: Replay) {
  require avoids_pins(before.layout, swap) and keeps_availability(before.layout, swap)
  require after.layout == before.layout.swapped(swap) and after.texts() == before.texts()
  claim is_harmless(before, after)

  swap_keeps_cells(before.layout, swap)
  swapped_layout_matches(before.layout, swap)
  (on_before, on_after) = (sequences_of(before.messages), sequences_of(after.messages))
  texts = texts_of(before.messages)
  same_messages_are_possible(before.layout, after.layout, on_before, on_after, texts, texts.size)
}
