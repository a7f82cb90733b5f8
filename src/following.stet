// How a typist follows the keys of a stroke to their new places after a swap.
import ./board { Held, Key, Stroke }
import ./layout { Language, Layer, Layout, Swap }
import ./typing { action_of, level_held, uses_a_key_twice }

// Each of the stroke's keys is pressed on its own layer, which the swap may or may not trade. So
// the stroke may come to need one key twice, and then this returns none.
pub fn moved_stroke(layout: Layout, swap: Swap, language: Language, stroke: Stroke) -> Stroke? {
  claim if result is some(moved) and action_of(layout, language, stroke) != :empty {
    action_of(layout.swapped(swap), language, moved) == action_of(layout, language, stroke)
  }

  if not stroke.uses(swap.first) and not stroke.uses(swap.second) {
    proof other_strokes_stay(layout, swap, language, stroke)
    return stroke
  }

  held: Held = match stroke.held {
    :nothing => :nothing
    :one(key) => :one(try moved_key(layout, swap, language, :nothing, key))
    :two(first, second) => :two(
      try moved_key(layout, swap, language, :nothing, first),
      try moved_key(layout, swap, language, :one(first), second),
    )
  }

  moved = Stroke { held, key: try moved_key(layout, swap, language, stroke.held, stroke.key) }
  if uses_a_key_twice(moved) { none } else { moved }
}

// `key` is pressed while `held` is down.
fn moved_key(layout: Layout, swap: Swap, language: Language, held: Held, key: Key) -> Key? {
  claim if result is some(moved) {
    level_held(layout, language, held) is some(level)
      and layout.swapped(swap).action(moved, Layer { language, level })
        == layout.action(key, Layer { language, level })
  }

  layout.destination(swap, key, Layer { language, level: try level_held(layout, language, held) })
}

proof fn other_strokes_stay(layout: Layout, swap: Swap, language: Language, stroke: Stroke) {
  require not stroke.uses(swap.first) and not stroke.uses(swap.second)
  claim action_of(layout.swapped(swap), language, stroke) == action_of(layout, language, stroke)

  swapped = layout.swapped(swap)
  prove level_held(swapped, language, stroke.held) == level_held(layout, language, stroke.held) by {
    match stroke.held {
      :nothing => {}
      :one(first) => {
        key_stays(layout, swap, first, Layer { language, level: :base })
      }
      :two(first, second) => {
        key_stays(layout, swap, first, Layer { language, level: :base })
        if level_held(layout, language, :one(first)) is some(level) {
          key_stays(layout, swap, second, Layer { language, level })
        }
      }
    }
  }
}

proof fn key_stays(layout: Layout, swap: Swap, key: Key, layer: Layer) {
  require key != swap.first and key != swap.second
  claim layout.swapped(swap).action(key, layer) == layout.action(key, layer)
}
