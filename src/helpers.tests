import ./board { Key }
import ./layout { Layout, layers }
import ./names

// Builds a layout from cells such as "F en+shift alef".
pub fn layout_of(cells: [Str]) -> Layout {
  var layout = Layout.blank()
  for cell in cells {
    [key, layer, action] = cell.words().list() else panic("a cell is three words")
    layout.assign(
      Key.all.first_where(known => known.label == key) else panic("no such key"),
      layers.first_where(known => known.label() == layer) else panic("no such layer"),
      names.parse_action(action) else panic("no such action"),
    )
  }

  layout
}
