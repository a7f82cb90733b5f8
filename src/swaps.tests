import random
import ./helpers { layout_of, pin_all_but }
import ./layout { layers }
import ./model
import ./plain_table { standard }
import ./swap_model

test "the commonest character goes to the easiest key that isn't pinned" {
  free_keys: List<Key> = [:equals, :q, :r]
  cells: List<Str> = ["= en a", "= en+shift A", "= he alef", "Q en b", "R en c"]
  layout = pin_all_but(layout_of(cells), free_keys)
  swap = Swap { language: :english, first: :equals, second: :r }
  expect suggest(Replay(layout, ["aab"]), none) == [Suggestion { swap, saving: 2 * (9 - 3) }]

  expected = layout_of(["R en a", "R en+shift A", "= he alef", "Q en b", "= en c"])
  expect layout.swapped(swap) == pin_all_but(expected, free_keys)
}

test "a swap counts a message that starts in Hebrew as Hebrew" {
  layout = pin_all_but(layout_of(["Caps en Switch", "= he alef"]), [:equals, :f])
  swap = Swap { language: :hebrew, first: :equals, second: :f }
  expect suggest(Replay(layout, ["\u{5d0}", "\u{5d0}"]), none)
    == [Suggestion { swap, saving: 2 * (9 - 1) }]
}

test "nothing is suggested if nothing would help" {
  expect suggest(Replay(layout_of(["F en a"]), ["aaa"]), none) == []
}

test "a suggestion saves what it promised, loses no message and leaves pinned keys alone" {
  var rng = random.new(3), tried_count = 0
  for _ in 0..500 {
    layout = pin_all_but(model.random_layout(edit rng), Key.all.filter(_ => rng.below(2) != 0))
    before = Replay(layout, model.random_sample(edit rng))
    for suggestion in suggest(before, none) {
      tried_count += 1
      after = Replay(layout.swapped(suggestion.swap), before.texts())
      expect before.totals.effort - after.totals.effort >= suggestion.saving > 0
      expect after.impossible_lines == before.impossible_lines
      for key in Key.all.filter(key => layout.is_pinned(key)) {
        expect layers.all(layer => after.layout.action(key, layer) == layout.action(key, layer))
      }
    }
  }

  expect tried_count > 100
}

// Takes the best swap that's left, up to ten times, and rules out those that share a key with it.
fn plain_suggestions(replay: Replay, locked: Language?) -> List<Suggestion> {
  var left =
    swap_model.allowed_savings(replay, locked).map(((swap, saving)) => Suggestion { swap, saving })
  var chosen = List<Suggestion>()
  while chosen.size < 10 and left.find_min_by(next => -next.saving) is some(at) {
    best = left.remove(at)
    if not swap_model.keeps_reach(replay, best.swap) { continue }
    chosen.push(best)
    for key in [best.swap.first, best.swap.second] {
      left.retain(next => {
        next.swap.language != best.swap.language or not [next.swap.first, next.swap.second].has(key)
      })
    }
  }

  chosen
}

test "the suggestions are the ten best that share no key" {
  set_time_limit(120s)
  var layout = standard(), rng = random.new(4), sizes = List<Int>()
  layout.assign(:b, Layer { language: :english, level: :both }, :character('ß'))
  for round in 0..20 {
    layout = pin_all_but(layout, Key.all.filter(_ => rng.below(20) >= round))
    replay = Replay(layout, ["Éxtra ßß, my \u{5d8}\u{5e0}\u{5bc}\u{5e4} 1=6\n", "\u{5d0}Yy", "ñ"])
    suggestions = suggest(replay, none)
    expect suggestions == plain_suggestions(replay, none)
    for locked in Language.all {
      expect suggest(replay, locked) == plain_suggestions(replay, locked)
    }

    sizes.push(suggestions.size)
  }

  expect sizes.has(10) and sizes.any(size => 0 < size < 10)
}

test "with shared cells and free modifiers, swaps follow the model and do no harm" {
  set_time_limit(120s)
  var rng = random.new(13), tried_count = 0, refused_count = 0
  for _ in 0..1500 {
    before = Replay(swap_model.random_layout(edit rng), model.random_sample(edit rng))
    suggestions = suggest(before, none)
    expect suggestions == plain_suggestions(before, none)
    for suggestion in suggestions {
      tried_count += 1
      after = Replay(before.layout.swapped(suggestion.swap), before.texts())
      expect after.layout == swap_model.swapped(before.layout, suggestion.swap)
      expect before.totals.effort - after.totals.effort >= suggestion.saving > 0
      expect swap_model.is_harmless(before, after)
    }

    refused_count += swap_model.savings(before).count(((swap, _)) => not keeps_reach(before, swap))
  }

  expect tried_count > 500 and refused_count > 50
}

// The shared x stays on its key when the Hebrew Shift moves from = to F.
test "a swap is refused if it would change whether an unused cell is available" {
  key: Str = each("F", "=", "Q")
  cells: List<Str> = ["Caps en Switch", "= he Shift", "J he+shift alef", "Q en Shift", "W en Shift"]
  layout = pin_all_but(layout_of(cells + ["{key} en+shift x", "{key} he+shift x"]), [:equals, :f])
  expect suggest(Replay(layout, ["\u{5d0}"]), none).size == if key == "Q" { 1 } else { 0 }
}

test "with a language locked, swaps follow the model, leave it alone and do no harm" {
  set_time_limit(120s)
  locked = each(Language.all)
  var rng = random.new(15), tried_count = 0
  for _ in 0..1500 {
    before = Replay(swap_model.random_layout(edit rng), model.random_sample(edit rng))
    suggestions = suggest(before, locked)
    expect suggestions == plain_suggestions(before, locked)
    for suggestion in suggestions {
      tried_count += 1
      after = Replay(before.layout.swapped(suggestion.swap), before.texts())
      expect swap_model.is_left_alone(before.layout, after.layout, locked)
      expect swap_model.is_harmless(before, after)
    }
  }

  expect tried_count > 100
}

test "with Hebrew locked, an English swap is left out if a shared cell would change Hebrew" {
  (key, level): (Str, Str) = (each("=", "F"), each("+shift", "+altgr", "+both"))
  layout = layout_of(["= en a", "{key} en{level} x", "{key} he{level} x"])
  replay = Replay(pin_all_but(layout, [:equals, :f]), ["a"])
  expect suggest(replay, none).size == 1 and suggest(replay, :hebrew) == []
}

test "with Hebrew locked, a shared cell may be traded for the same thing" {
  layout = layout_of(["= en a", "= he a", "F en b", "F he a"])
  replay = Replay(pin_all_but(layout, [:equals, :f]), ["a"])
  swap = Swap { language: :english, first: :equals, second: :f }
  expect suggest(replay, :hebrew) == [Suggestion { swap, saving: 9 - 1 }]
}

test "with English locked, no English swap is suggested, even one that changes only Hebrew" {
  layout = layout_of(["Caps en Switch", "= en a", "= he alef", "F en a", "F he a"])
  replay = Replay(pin_all_but(layout, [:equals, :f]), ["\u{5d0}"])
  expect suggest(replay, none).size == 1 and suggest(replay, :english) == []
}
