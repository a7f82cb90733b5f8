// Suggests swaps of two keys that would make the sample easier to type.
import ./board { Held, Key, Stroke }
import ./layout { Language, Layer, Layout, Swap }
import ./replay { Replay, Usage }

const max_suggestions = 10

// `saving` supposes that the typist just follows the keys to their new places. Retyping the sample
// can only find something cheaper than that.
pub data Suggestion { swap: Swap, saving: Int }

pub spec fn avoids_pins(layout: Layout, swap: Swap) -> Bool {
  not layout.is_pinned(swap.first) and not layout.is_pinned(swap.second)
}

// The same keys are pinned, and each of them does what it did on every layer.
pub spec fn keeps_pinned_keys(before: Layout, after: Layout) -> Bool {
  every key: Key, layer: Layer {
    after.is_pinned(key) == before.is_pinned(key)
      and (not before.is_pinned(key) or after.action(key, layer) == before.action(key, layer))
  }
}

// The best comes first. No two move the same key in the same language.
pub fn suggest(replay: Replay) -> List<Suggestion> {
  claim every suggestion in result { avoids_pins(replay.layout, suggestion.swap) }
  claim result.size <= 10

  var chosen = List<Suggestion>()
  for candidate in improvements(replay).sorted_by(found => -found.saving) {
    if chosen.size == max_suggestions { break }
    if not chosen.any(earlier => overlap(earlier.swap, candidate.swap)) { chosen.push(candidate) }
  }

  chosen
}

// Whichever suggestion is taken, a pinned key stays pinned, and does what it did on every layer.
pub proof fn pinned_keys_stay(replay: Replay, suggestion: Suggestion, key: Key, layer: Layer) {
  claim if suggest(replay).has(suggestion) and replay.layout.is_pinned(key) {
    swapped = replay.layout.swapped(suggestion.swap)
    swapped.is_pinned(key) and swapped.action(key, layer) == replay.layout.action(key, layer)
  }
}

fn improvements(replay: Replay) -> List<Suggestion> {
  claim every suggestion in result { avoids_pins(replay.layout, suggestion.swap) }

  movable = Key.all.filter(key => not replay.layout.is_pinned(key))
  var found = List<Suggestion>()
  for language in Language.all {
    for index, first in movable {
      for second in movable[index + 1..] {
        swap = Swap { language, first, second }
        saving = saving_from(swap, replay.usage)
        if saving > 0 { found.push(Suggestion { swap, saving }) }
      }
    }
  }

  found
}

fn saving_from(swap: Swap, usage: Usage) -> Int {
  var saving = 0
  for (language, stroke), count in usage {
    if language != swap.language { continue }
    moved = moved_stroke(swap, stroke)
    if moved != stroke { saving += count * (stroke.effort() - moved.effort()) }
  }

  saving
}

fn moved_stroke(swap: Swap, stroke: Stroke) -> Stroke {
  held: Held = match stroke.held {
    :nothing => :nothing
    :one(key) => :one(moved_key(swap, key))
    :two(first, second) => :two(moved_key(swap, first), moved_key(swap, second))
  }

  Stroke { held, key: moved_key(swap, stroke.key) }
}

fn moved_key(swap: Swap, key: Key) -> Key {
  if key == swap.first { swap.second } else if key == swap.second { swap.first } else { key }
}

fn overlap(a: Swap, b: Swap) -> Bool {
  a.language == b.language and [a.first, a.second].any(key => key == b.first or key == b.second)
}
