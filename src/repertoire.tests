import random
import ./helpers { layout_of }
import ./layout { layers }
import ./model

fn has(cells: [Str], char: Char) -> Bool {
  Repertoire(layout_of(cells)).is_available(Piece { char })
}

test "a character is unavailable once any key on the way to it is gone" {
  cells: List<Str> = [
    "Caps en Switch",
    "J he Shift",
    "K he+shift AltGr",
    "F he+both dead-acute",
    "D he e",
  ]
  expect has(cells, 'é')

  gone = each(0..cells.size)
  expect not has(cells[..gone] + cells[gone + 1..], 'é')
}

test "a key that's only on the layer that it opens doesn't open it" {
  expect not has(["J en+shift Shift", "F en+shift x"], 'x')
  expect not has(["J en+shift AltGr", "K en+altgr Shift", "F en+both x"], 'x')
  expect not has(["J he Switch", "F he x"], 'x')
}

test "a switch needs its own layer's keys" {
  expect not has(["J en+altgr Switch", "F he x"], 'x')
  expect has(["J en+altgr Switch", "F he x", "K en AltGr"], 'x')
}

test "a character under the only Shift key needs a second one" {
  expect not has(["J en Shift", "J en+shift x"], 'x')
  expect has(["J en Shift", "J en+shift x", "K en Shift"], 'x')
}

test "two easy strokes beat a hard one" {
  repertoire = Repertoire(layout_of(["= en é", "J en dead-acute", "F en e", "Q en e"]))
  expect repertoire.way_to(:english, Piece { char: 'é' })
    == Way { accent: Stroke { key: :j }, stroke: Stroke { key: :f } }
}

test "each modifier and switch makes its cells available" {
  (cells, count) = each(
    (["F en x"], 55),
    (["F en Shift"], 55 + 54),
    (["F en Switch"], 55 + 55),
    (["F he Shift"], 55),
  )
  expect Repertoire(layout_of(cells)).available_cells().size == count
}

test "a cell is available just if a typist could type a character that's put there" {
  set_time_limit(120s)
  var rng = random.new(5), seen = Set<(Layer, Bool)>()
  for _ in 0..200 {
    layout = model.random_layout(edit rng)
    available = Repertoire(layout).available_cells()
    for key in model.keys {
      for layer in layers {
        var marked = copy layout
        marked.assign(key, layer, :character('#'))
        is_typed = model.least_effort(marked, "#") is not none
        expect available.has(Cell { key, layer }) == is_typed
        seen.add((layer, is_typed))
      }
    }
  }

  // Each layer has had both answers, except that the first is always available.
  expect seen.size == 2 * layers.size - 1
}
