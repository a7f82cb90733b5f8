// The designer's session, and what they can do in it. This module knows nothing about the screen.
import ./board { Key, key_count }
import ./layout { Cell, Layout, layers }
import ./replay { Replay }

pub type App {
  // The layout is kept only inside its replay, so the figures can't be for some other layout.
  pub readonly replay: Frozen<Replay>,
  pub readonly cursor: Cell = Cell { key: :q, layer: layers[0] },
}

pub fn App.new(layout: Layout, messages: [Text]) -> App {
  App { replay: Frozen.of(Replay(layout, messages)) }
}

// The cursor stops at the table's edges.
pub fn App.move_cursor(edit self, rows: Int, columns: Int) {
  @cursor = Cell {
    key: Key.all[(Int(@cursor.key) + rows).clamp(0, key_count - 1)],
    layer: layers[(@cursor.layer.column() + columns).clamp(0, layers.size - 1)],
  }
}
