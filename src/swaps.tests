import random
import ./helpers { layout_of }
import ./layout { layers }
import ./model

test "the commonest character goes to the easiest key that isn't pinned" {
  var layout = layout_of(["= en a", "= en+shift A", "= he alef", "Q en b", "R en c"])
  for key in Key.all { layout.set_pinned(key, not key is :equals | :q | :r) }
  swap = Swap { language: :english, first: :equals, second: :r }
  expect suggest(Replay(layout, ["aab"])) == [Suggestion { swap, saving: 2 * (9 - 3) }]

  var expected = layout_of(["R en a", "R en+shift A", "= he alef", "Q en b", "= en c"])
  for key in Key.all { expected.set_pinned(key, layout.is_pinned(key)) }
  expect layout.swapped(swap) == expected
}

test "nothing is suggested if nothing would help" {
  expect suggest(Replay(layout_of(["F en a"]), ["aaa"])) == []
}

test "a suggestion saves what it promised, loses no message and leaves pinned keys alone" {
  var rng = random.new(3), tried_count = 0
  for _ in 0..500 {
    var layout = model.random_layout(edit rng)
    for key in Key.all { layout.set_pinned(key, rng.below(2) == 0) }
    before = Replay(layout, [model.random_text(edit rng), model.random_text(edit rng)])
    for suggestion in suggest(before) {
      tried_count += 1
      after = Replay(layout.swapped(suggestion.swap), before.texts())
      expect before.totals.effort - after.totals.effort >= suggestion.saving > 0
      expect after.impossible_lines == before.impossible_lines
      for key in Key.all.filter(key => layout.is_pinned(key)) {
        expect layers.all(layer => after.layout.action(key, layer) == layout.action(key, layer))
      }
    }
  }

  expect tried_count > 100
}
