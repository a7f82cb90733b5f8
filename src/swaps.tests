import random
import ./helpers { layout_of, pin_all_but }
import ./layout { layers }
import ./model
import ./plain_table { standard }
import ./swap_model

test "the commonest character goes to the easiest key that isn't pinned" {
  free_keys: List<Key> = [:equals, :q, :r]
  cells: List<Str> = ["= en a", "= en+shift A", "= he alef", "Q en b", "R en c"]
  layout = pin_all_but(layout_of(cells), free_keys)
  swap = Swap { language: :english, first: :equals, second: :r }
  expect suggest(Replay(layout, ["aab"]), none) == [Suggestion { swap, saving: 2 * (9 - 3) }]

  expected = layout_of(["R en a", "R en+shift A", "= he alef", "Q en b", "= en c"])
  expect layout.swapped(swap) == pin_all_but(expected, free_keys)
}

test "a swap counts a message that starts in Hebrew as Hebrew" {
  layout = pin_all_but(layout_of(["Caps en Switch", "= he alef"]), [:equals, :f])
  swap = Swap { language: :hebrew, first: :equals, second: :f }
  expect suggest(Replay(layout, ["\u{5d0}", "\u{5d0}"]), none)
    == [Suggestion { swap, saving: 2 * (9 - 1) }]
}

test "nothing is suggested if nothing would help" {
  expect suggest(Replay(layout_of(["F en a"]), ["aaa"]), none) == []
}

test "a suggestion saves what it promised, loses no message and leaves pinned keys alone" {
  var rng = random.new(3), tried_count = 0
  for _ in 0..500 {
    layout = pin_all_but(model.random_layout(edit rng), Key.all.filter(_ => rng.below(2) != 0))
    before = Replay(layout, model.random_sample(edit rng))
    for suggestion in suggest(before, none) {
      tried_count += 1
      after = Replay(layout.swapped(suggestion.swap), before.texts())
      expect before.totals.effort - after.totals.effort >= suggestion.saving > 0
      expect after.impossible_lines == before.impossible_lines
      for key in Key.all.filter(key => layout.is_pinned(key)) {
        expect layers.all(layer => after.layout.action(key, layer) == layout.action(key, layer))
      }
    }
  }

  expect tried_count > 100
}

test "the suggestions are the ten best that share no key" {
  set_time_limit(120s)
  var layout = standard(), rng = random.new(4), sizes = List<Int>()
  layout.assign(:b, Layer { language: :english, level: :both }, :character('ß'))
  for round in 0..20 {
    layout = pin_all_but(layout, Key.all.filter(_ => rng.below(20) >= round))
    replay = Replay(layout, ["Éxtra ßß, my \u{5d8}\u{5e0}\u{5bc}\u{5e4} 1=6\n", "\u{5d0}Yy", "ñ"])
    suggestions = suggest(replay, none)
    expect suggestions == swap_model.suggestions(replay, none)
    for locked in Language.all {
      expect suggest(replay, locked) == swap_model.suggestions(replay, locked)
    }

    sizes.push(suggestions.size)
  }

  expect sizes.has(10) and sizes.any(size => 0 < size < 10)
}

test "with shared cells and free modifiers, swaps follow the model and do no harm" {
  set_time_limit(120s)
  var rng = random.new(13), tried_count = 0, refused_count = 0
  for _ in 0..1500 {
    before = Replay(swap_model.random_layout(edit rng), model.random_sample(edit rng))
    suggestions = suggest(before, none)
    expect suggestions == swap_model.suggestions(before, none)
    for suggestion in suggestions {
      tried_count += 1
      after = Replay(before.layout.swapped(suggestion.swap), before.texts())
      expect after.layout == swap_model.swapped(before.layout, suggestion.swap)
      expect before.totals.effort - after.totals.effort >= suggestion.saving > 0
      expect swap_model.is_harmless(before, after)
    }

    refused_count += swap_model.savings(before)
      .count(((swap, _)) => not has_same_availability(before, swap))
  }

  expect tried_count > 500 and refused_count > 50
}

// The shared x stays on its key when the Hebrew Shift moves from = to F.
test "a swap is refused if it would change whether an unused cell is available" {
  key: Str = each("F", "=", "Q")
  cells: List<Str> = ["Caps en Switch", "= he Shift", "J he+shift alef", "Q en Shift", "W en Shift"]
  layout = pin_all_but(layout_of(cells + ["{key} en+shift x", "{key} he+shift x"]), [:equals, :f])
  expect suggest(Replay(layout, ["\u{5d0}"]), none).size == if key == "Q" { 1 } else { 0 }
}
