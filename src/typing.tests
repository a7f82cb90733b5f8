import ./helpers { layout_of }

test "a key is only a modifier in the language that says so" {
  layout = layout_of(["J en Shift", "F en+shift A", "F he+shift alef"])
  stroke = Stroke { held: :one(:j), key: :f }
  expect action_of(layout, :english, stroke) == :character('A')
  expect action_of(layout, :hebrew, stroke) == :empty
}

test "a key can't be tapped while it's held" {
  layout = layout_of(["J en Shift", "J en+shift A"])
  expect action_of(layout, :english, Stroke { held: :one(:j), key: :j }) == :empty
}

test "the second modifier has to be on the first one's layer" {
  layout = layout_of(["J en Shift", "K en AltGr", "J en+altgr Shift", "F en+both x"])
  expect action_of(layout, :english, Stroke { held: :two(:k, :j), key: :f }) == :character('x')
  expect action_of(layout, :english, Stroke { held: :two(:j, :k), key: :f }) == :empty
}

test "an accent joins its letter, follows it, or stands alone before a space" {
  expect accented('\u{301}', 'e') == Piece { char: 'é' }
  expect accented('\u{301}', 'x') == Piece { char: 'x', mark: '\u{301}' }
  expect accented('\u{5bc}', '\u{5d1}') == Piece { char: '\u{5d1}', mark: '\u{5bc}' }
  expect accented('\u{302}', ' ') == Piece { char: '^' }
  expect accented('\u{5bc}', ' ') == Piece { char: '\u{5bc}' }
}
