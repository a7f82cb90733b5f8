expect layers.map(layer => layer.label()).join(" ")
  == "en en+shift en+altgr en+both he he+shift he+altgr he+both"

test "an assignment changes its own cell and no other" (cell: Cell, action: Action) {
  var layout = Layout.blank()
  layout.assign(cell.key, cell.layer, action)
  for key in Key.all {
    for layer in layers {
      expected: Action = if cell == Cell { key, layer } { action } else { :empty }
      expect layout.action(key, layer) == expected
    }
  }
}

test "a pin holds one key" (pinned: Key) {
  var layout = Layout.blank()
  layout.set_pinned(pinned, true)
  expect Key.all.filter(key => layout.is_pinned(key)) == [pinned]
}
