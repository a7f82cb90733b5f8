import random
import ./board { Key }
import ./helpers { layout_of, team_sample }
import ./layout { layers }
import ./model
import ./plain_table { standard }
import ./swap_model
import ./swaps { suggest }

fn count_changed(known: Layout, layout: Layout) -> Int {
  Key.all.sum(key => layers.count(layer => known.action(key, layer) != layout.action(key, layer)))
}

// In a tie, this takes the swap that comes first, as `plan` happens to.
fn plain_plan(start: Replay, known: Layout, max_changed: Int, locked: Language?) -> Layout {
  var replay = copy start
  loop {
    fitting = swap_model.allowed_savings(replay, locked).filter(((swap, _)) => {
      count_changed(known, swap_model.swapped(replay.layout, swap)) <= max_changed
        and swap_model.keeps_reach(replay, swap)
    })

    best = fitting.min_by(((_, saving)) => -saving) else return replay.layout
    replay = Replay(swap_model.swapped(replay.layout, best.0), start.texts())
  }
}

test "a plan follows the model, lowers the effort, keeps to its limit and does no harm" {
  set_time_limit(120s)
  locked: Language? = each(none, :english, :hebrew)
  var rng = random.new(14), planned_count = 0
  for _ in 0..1000 {
    start = Replay(swap_model.random_layout(edit rng), model.random_sample(edit rng))
    var known = copy start.layout
    for _ in 0..rng.below(4) {
      known.assign(model.keys[rng.below(5)], layers[rng.below(8)], :empty)
    }

    max_changed = rng.below(40)

    planned = plan(start, known, max_changed, locked)
    expect (planned?.layout else start.layout) == plain_plan(start, known, max_changed, locked)
    after = planned else continue
    planned_count += 1
    expect after.totals.effort < start.totals.effort
    expect count_changed(known, after.layout) <= max_changed
    expect swap_model.is_harmless(start, after)
    expect swap_model.is_left_alone(start.layout, after.layout, locked)
  }

  expect planned_count > if locked is none { 200 } else { 50 }
}

test "a plan takes a swap that isn't among those shown, if only that one fits" {
  start = Replay(standard(), team_sample())
  planned = plan(start, standard(), 2, none) else panic("two Hebrew letters can be swapped")
  expect count_changed(standard(), planned.layout) == 2
  expect suggest(start, none).all(shown => standard().swapped(shown.swap) != planned.layout)
}

test "a layout that's over the limit gets a plan only if one swap brings it within" {
  known = layout_of(["F en a", "J en b"])
  expect plan(Replay(layout_of(["= en a", "J en b"]), ["ab"]), known, 0, none)?.layout == known
  expect plan(Replay(layout_of(["= en a", "Q en b"]), ["ab"]), known, 0, none) is none
}

test "with no real limit, capitals and digits stay together and nothing is left to suggest" {
  planned = plan(Replay(standard(), team_sample()), standard(), 440, none) else panic("swaps fit")
  expect planned.totals.effort < 2550 and suggest(planned, none) == []
  for char in "ABCDEFGHIJKLMNOPQRSTUVWXYZ0123456789".chars {
    keys = Key.all.filter(key => {
      layers.count(layer => planned.layout.action(key, layer) == :character(char)) == 2
    })

    expect keys.size == 1
  }
}
