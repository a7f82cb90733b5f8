// A layout is a table of keys against layers, whose cells say what each key does there.
import ./board { Key, key_count }

pub table Language | label: Str | code: Str {
  english          | "English"  | "en"
  hebrew           | "Hebrew"   | "he"
}

pub table Language.other(self) -> Language {
  :english => :hebrew
  :hebrew  => :english
}

claim every language: Language { language.other() != language }

// Each language has a layer for each level. `both` is Shift and AltGr together.
pub type Level = base | shift | altgr | both

pub data Layer { language: Language, level: Level }

// The table's columns, from left to right.
pub const layers: List<Layer> =
  Language.all.flat_map(language => Level.all.map(level => Layer { language, level }))

pub fn Layer.column(self) -> Int { Int(@language) * Level.all.size + Int(@level) }

pub fn Layer.label(self) -> Text {
  if @level is :base { @language.code } else { "{@language.code}+{@level.name}" }
}

// A combining mark: a Latin accent, or a Hebrew point or cantillation mark.
pub type Accent = Char
  where it is '\u{300}'..='\u{36f}' | '\u{591}'..='\u{5bd}' | '\u{5bf}' | '\u{5c1}' | '\u{5c2}'
    | '\u{5c4}' | '\u{5c5}' | '\u{5c7}'

pub type Action =
  | empty
  | character(Char)
  | accent(Accent)  // Types nothing, and modifies the next press.
  | shift           // Changes the level while it's held, as `altgr` does.
  | altgr
  | switch  // Changes to the other language.

pub data Cell { key: Key, layer: Layer }

pub fn Cell.label(self) -> Text { "{@key.label} in {@layer.label()}" }

// By key in the table's order, and then by layer.
pub const all_cells: List<Cell> = Key.all.flat_map(key => layers.map(layer => Cell { key, layer }))

pub spec fn Cell.position(self) -> Int { Int(@key) * layers.size + @layer.column() }

pub proof fn all_cells_are_in_order() {
  claim every cell: Cell { all_cells.get(cell.position()) == cell }
  claim every index, cell in all_cells { cell.position() == index }
}

type Row { is_pinned: Bool = false, actions: [[Action; 4]; 2] = [[:empty; 4]; 2] }

pub type Layout { rows: [Row; key_count] }

pub fn Layout.blank() -> Layout { Layout { rows: [Row {}; key_count] } }

pub fn Layout.action(self, key: Key, layer: Layer) -> Action {
  @rows[Int(key)].actions[Int(layer.language)][Int(layer.level)]
}

pub fn Layout.at(self, cell: Cell) -> Action { @action(cell.key, cell.layer) }

pub fn Layout.assign(edit self, key: Key, layer: Layer, action: Action) {
  claim every at: Key, on: Layer {
    @action(at, on) == if at == key and on == layer { action } else { (old self).action(at, on) }
  }

  claim every at: Key { @is_pinned(at) == (old self).is_pinned(at) }

  @rows[Int(key)].actions[Int(layer.language)][Int(layer.level)] = action
}

pub fn Layout.is_pinned(self, key: Key) -> Bool { @rows[Int(key)].is_pinned }

pub fn Layout.set_pinned(edit self, key: Key, is_pinned: Bool) {
  claim every at: Key {
    @is_pinned(at) == if at == key { is_pinned } else { (old self).is_pinned(at) }
  }

  claim every at: Key, on: Layer { @action(at, on) == (old self).action(at, on) }

  @rows[Int(key)].is_pinned = is_pinned
}

// The key has the same thing on this level in both languages, as it does for a digit or a capital.
pub fn Layout.is_shared(self, key: Key, level: Level) -> Bool {
  english = @action(key, Layer { language: :english, level })
  english != :empty and english == @action(key, Layer { language: :hebrew, level })
}

// Two keys trade what they do in one language, but a shared cell goes wherever its English half
// does.
pub data Swap { language: Language, first: Key, second: Key }

// Whether the swap's keys trade their cells on this layer.
pub fn Layout.trades(self, swap: Swap, layer: Layer) -> Bool {
  if @is_shared(swap.first, layer.level) or @is_shared(swap.second, layer.level) {
    return swap.language is :english
  }

  layer.language == swap.language
}

// The key that would get what `key` has on this layer.
pub fn Layout.destination(self, swap: Swap, key: Key, layer: Layer) -> Key {
  if key == swap.first and @trades(swap, layer) { return swap.second }
  if key == swap.second and @trades(swap, layer) { return swap.first }
  key
}

pub fn Layout.swapped(self, swap: Swap) -> Layout {
  claim every key: Key, layer: Layer {
    result.action(@destination(swap, key, layer), layer) == @action(key, layer)
  }

  claim every key: Key { result.is_pinned(key) == @is_pinned(key) }

  var swapped = copy self
  for column, layer in layers {
    invariant every key: Key, on: Layer {
      swapped.action(key, on)
        == @action(if on.column() < column { @destination(swap, key, on) } else { key }, on)
    }

    if not @trades(swap, layer) { continue }
    swapped.assign(swap.first, layer, @action(swap.second, layer))
    swapped.assign(swap.second, layer, @action(swap.first, layer))
  }

  swapped
}
