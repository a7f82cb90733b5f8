// A slow model of a swap, written from README.md.
import random
import ./board { Key, Stroke }
import ./helpers { pin_all_but }
import ./layout { Action, Cell, Language, Layer, Layout, Level, Swap, layers }
import ./model
import ./replay { Replay }
import ./swaps { Suggestion }

fn has_twin(layout: Layout, key: Key, level: Level) -> Bool {
  actions = Language.all.map(language => layout.action(key, Layer { language, level }))
  actions[0] == actions[1] and actions[0] is not :empty
}

// What's shared, and on which level, once for each key that has it.
pub fn shared_things(layout: Layout) -> List<(Level, Action)> {
  Level.all.flat_map(level => {
    keys = Key.all.filter(key => has_twin(layout, key, level))
    keys.map(key => (level, layout.action(key, Layer { language: :english, level })))
  })
}

// Where each cell that moves would go.
fn moves_of(layout: Layout, swap: Swap) -> Map<Cell, Cell> {
  var traded = List<Layer>()
  for level in Level.all {
    is_tied = has_twin(layout, swap.first, level) or has_twin(layout, swap.second, level)
    if swap.language is :english {
      traded.push(Layer { language: :english, level })
      if is_tied { traded.push(Layer { language: :hebrew, level }) }
    } else if not is_tied {
      traded.push(Layer { language: :hebrew, level })
    }
  }

  var moves = Map<Cell, Cell>()
  for layer in traded {
    (first, second) = (Cell { key: swap.first, layer }, Cell { key: swap.second, layer })
    moves[first] = second
    moves[second] = first
  }

  moves
}

pub fn swapped(layout: Layout, swap: Swap) -> Layout {
  var after = copy layout
  for from, to in moves_of(layout, swap) { after.assign(to.key, to.layer, layout.at(from)) }
  after
}

pub fn keeps_availability(before: Replay, swap: Swap) -> Bool {
  (moves, after) = (moves_of(before.layout, swap), Replay(swapped(before.layout, swap), []))
  Key.all.all(key => layers.all(layer => {
    cell = Cell { key, layer }
    before.layout.at(cell) is :empty
      or before.available_cells.has(cell) == after.available_cells.has(moves.get(cell) else cell)
  }))
}

// The cells that each stroke presses, in order.
fn chords_of(replay: Replay) -> List<List<Cell>> {
  var chords = List<List<Cell>>(), language = Language.english
  for message in replay.messages {
    :typed(sequence) = message.outcome else continue
    for stroke in sequence.strokes {
      var chord = List<Cell>(), level = 0
      for key in stroke.keys() {
        cell = Cell { key, layer: Layer { language, level: Level.all[level] } }
        chord.push(cell)
        match replay.layout.at(cell) {
          :shift => level += 1
          :altgr => level += 2
          :switch => language = language.other()
          else => {}
        }
      }

      chords.push(chord)
    }
  }

  chords
}

fn effort_of(keys: [Key]) -> Int {
  match keys {
    [key] => Stroke { key }.effort()
    [first, key] => Stroke { held: :one(first), key }.effort()
    [first, second, key] => Stroke { held: :two(first, second), key }.effort()
    else => panic("a stroke has one to three keys")
  }
}

fn saving_from(moves: Map<Cell, Cell>, chords: [List<Cell>]) -> Int? {
  var saving = 0
  for chord in chords {
    keys = chord.map(cell => (moves.get(cell) else cell).key)
    if keys.any(key => keys.count(other => other == key) > 1) { return none }
    saving += effort_of(chord.map(cell => cell.key)) - effort_of(keys)
  }

  saving
}

// Each swap of unpinned keys that the present sequences could follow, if they'd save by it.
pub fn savings(replay: Replay) -> List<(Swap, Int)> {
  chords = chords_of(replay)
  free = Key.all.filter(key => not replay.layout.is_pinned(key))
  var found = List<(Swap, Int)>()
  for language in Language.all {
    for first in free {
      for second in free.filter(key => Int(key) > Int(first)) {
        swap = Swap { language, first, second }
        saving = saving_from(moves_of(replay.layout, swap), chords) else continue
        if saving > 0 { found.push((swap, saving)) }
      }
    }
  }

  found
}

// Whether the two layouts have the same thing in every cell of the locked language.
pub fn is_left_alone(before: Layout, after: Layout, locked: Language?) -> Bool {
  layers.filter(layer => layer.language == locked).all(layer => {
    Key.all.all(key => after.action(key, layer) == before.action(key, layer))
  })
}

// The savings of just those swaps that are for an unlocked language, and leave the locked one
// alone.
pub fn allowed_savings(replay: Replay, locked: Language?) -> List<(Swap, Int)> {
  savings(replay).filter(((swap, _)) => {
    swap.language != locked and is_left_alone(replay.layout, swapped(replay.layout, swap), locked)
  })
}

// Takes the best swap that's left, up to ten times, and rules out those that share a key with it.
pub fn suggestions(replay: Replay, locked: Language?) -> List<Suggestion> {
  var left = allowed_savings(replay, locked).map(((swap, saving)) => Suggestion { swap, saving })
  var chosen = List<Suggestion>()
  while chosen.size < 10 and left.find_min_by(next => -next.saving) is some(at) {
    best = left.remove(at)
    if not keeps_availability(replay, best.swap) { continue }
    chosen.push(best)
    for key in [best.swap.first, best.swap.second] {
      left.retain(next => {
        next.swap.language != best.swap.language or not [next.swap.first, next.swap.second].has(key)
      })
    }
  }

  chosen
}

// Many of its cells are shared, and some of its modifiers are free to move.
pub fn random_layout(edit rng: random.Rng) -> Layout {
  var layout = model.random_layout(edit rng)
  for key in model.keys {
    for level in Level.all.filter(_ => rng.below(3) == 0) {
      english = layout.action(key, Layer { language: :english, level })
      layout.assign(key, Layer { language: :hebrew, level }, english)
    }
  }

  free_keys = Key.all.filter(key => {
    if model.keys.has(key) { rng.below(5) > 0 } else { rng.below(20) == 0 }
  })

  pin_all_but(layout, free_keys)
}

// What has to hold after any swap or plan.
pub fn is_harmless(before: Replay, after: Replay) -> Bool {
  (was_shared, is_shared) = (shared_things(before.layout), shared_things(after.layout))
  keeps_shared = was_shared.all(thing => {
    is_shared.count(other => other == thing) >= was_shared.count(other => other == thing)
  })

  keeps_pins = Key.all.all(key => {
    is_same =
      layers.all(layer => after.layout.action(key, layer) == before.layout.action(key, layer))
    after.layout.is_pinned(key) == before.layout.is_pinned(key)
      and (is_same or not before.layout.is_pinned(key))
  })

  keeps_shared and keeps_pins and after.impossible_lines == before.impossible_lines
}
