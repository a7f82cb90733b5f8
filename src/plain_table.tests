import ./layout { Action, Cell, Layer }

test "the standard table is saved just as it's written" {
  expect format(standard()) == standard_table
}

test "a saved layout comes back as it was" (cells: List<(Cell, Action)>, pins: List<Key>) {
  var layout = Layout.blank()
  for (cell, action) in cells { layout.assign(cell.key, cell.layer, action) }
  for key in pins { layout.set_pinned(key, true) }
  expect parse(format(layout)) == Parsed { layout, absent_keys: [] }
}

test "a table that's written by hand may leave keys out, and use tabs, CR LF and Hebrew itself" {
  var expected = Layout.blank()
  expected.assign(:t, Layer { language: :english, level: :shift }, :character('-'))
  expected.assign(:t, Layer { language: :hebrew, level: :base }, :character('\u{5d0}'))
  expected.set_pinned(:t, true)
  expect parse(heading.join("\t") + "\r\n\r\nT yes -- - -- -- \u{5d0} -- -- --").layout == expected
}

test "a mistake is reported with its line" {
  (row, problem) = each(
    ("S no s", Problem.wrong_width),
    ("S no s -- -- -- -- -- -- -- --", Problem.wrong_width),
    ("F13 no s -- -- -- -- -- -- --", Problem.unknown_key),
    ("A no s -- -- -- -- -- -- --", Problem.repeated_key),
    ("S maybe s -- -- -- -- -- -- --", Problem.unknown_pin),
    ("S no s -- -- -- -- -- -- aleph", Problem.unknown_action),
  )
  text = heading.join(" ") + "\nA no a -- -- -- -- -- -- --\n{row}\n"
  expect parse(text) fails Mistake { line_number: 3, problem }
}

test "a file with no heading isn't a layout" {
  expect parse(each("", "shopping list\n")) fails Mistake {
    line_number: 1,
    problem: :wrong_heading,
  }
}

test "a byte-order mark is skipped" {
  expect parse("\u{feff}" + standard_table).layout == standard()
}
