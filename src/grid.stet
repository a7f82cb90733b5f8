// Draws the table of keys against layers, scrolled so that the cursor is in view.
import unicode
import extra/tui { Frame, Style }
import ./app { App }
import ./board { Key, key_count }
import ./layout { Cell, Layer, Layout, layers }
import ./names
import ./replay { Replay }
import ./styles
import ./typing { is_available }

const heading_rows = 2
const pin_left = 7
const layers_left = 11
const max_name_width = 20
const max_gap = 4

pub fn draw(edit frame: Frame, app: App) {
  keys = visible_keys(app.cursor.key, frame.rows - heading_rows)
  frame.put(0, 1, "Key", styles.heading)
  for row, key in keys {
    style = if key == app.cursor.key { styles.heading } else { styles.plain }
    frame.put(0, heading_rows + row, key.label, style)
    if app.replay.layout.is_pinned(key) {
      frame.put(pin_left, heading_rows + row, "pin", styles.notice)
    }
  }

  room = frame.columns - layers_left
  widths = column_widths(app.replay.layout, room)
  first = first_visible_column(widths, app.cursor.layer.column(), room)
  var left = layers_left
  for column in first..layers.size {
    layer = layers[column]
    if column == first or layer.level is :base {
      frame.put(left, 0, layer.language.label, styles.heading)
    }

    draw_layer(edit frame, app, layer, keys, left, widths[column] - 1)
    left += widths[column]
  }
}

fn draw_layer(edit frame: Frame, app: App, layer: Layer, keys: [Key], left: Int, width: Int) {
  frame.put(left, 1, layer.level.name, styles.heading)
  for row, key in keys {
    cell = Cell { key, layer }
    name = names.of_action(app.replay.layout.at(cell))
    style = Style {
      ..style_of(app.replay, cell),
      reverse: cell == app.cursor,
      underline: cell == app.marked,
    }

    frame.put(left, heading_rows + row, unicode.fit(name, min(width, frame.columns - left)), style)
  }
}

// The cursor stays in the middle, except near the ends of the table.
fn visible_keys(cursor: Key, rows: Int) -> List<Key> {
  count = rows.clamp(0, key_count)
  first = (Int(cursor) - count / 2).clamp(0, key_count - count)
  Key.all[first..first + count]
}

// Each width includes the gap after its column, which grows if there's room to spare.
fn column_widths(layout: Layout, room: Int) -> List<Int> {
  needed = layers.map(layer => widest_name(layout, layer))
  gap = ((room - needed.sum()) / layers.size).clamp(1, max_gap)
  needed.map(width => width + gap)
}

fn widest_name(layout: Layout, layer: Layer) -> Int {
  var width: Int = layer.level.name.size
  for key in Key.all {
    width = max(width, names.of_action(layout.action(key, layer)).char_count())
  }

  min(width, max_name_width)
}

fn first_visible_column(widths: [Int], cursor: Int, room: Int) -> Int {
  var first = 0
  while first < cursor and widths[first..cursor + 1].sum() > room { first += 1 }
  first
}

fn style_of(replay: Replay, cell: Cell) -> Style {
  // Just the cells that have something in them, and that no keys lead to, are struck out in red.
  claim result.strike
    == (replay.layout.at(cell) != :empty and not is_available(replay.layout, cell))
  claim (result.color is :red) == result.strike

  match replay.layout.at(cell) {
    :empty => styles.muted
    _ if not replay.available_cells.has(cell) => Style { ..styles.bad, strike: true }
    :character(_) => styles.plain
    :accent(_) | :shift | :altgr | :switch => styles.special
  }
}
