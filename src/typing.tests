import ./helpers { layout_of }
import ./names

test "a key is only a modifier in the language that says so" {
  layout = layout_of(["J en Shift", "F en+shift A", "F he+shift alef"])
  stroke = Stroke { held: :one(:j), key: :f }
  expect action_of(layout, :english, stroke) == :character('A')
  expect action_of(layout, :hebrew, stroke) == :empty
}

test "a key can't be tapped while it's held" {
  layout = layout_of(["J en Shift", "J en+shift A"])
  expect action_of(layout, :english, Stroke { held: :one(:j), key: :j }) == :empty
}

test "the second modifier has to be on the first one's layer" {
  layout = layout_of(["J en Shift", "K en AltGr", "J en+altgr Shift", "F en+both x"])
  expect action_of(layout, :english, Stroke { held: :two(:k, :j), key: :f }) == :character('x')
  expect action_of(layout, :english, Stroke { held: :two(:j, :k), key: :f }) == :empty
}

test "an accent joins its letter, follows it, or stands alone before a space" {
  expect accented('\u{301}', 'e') == Piece { char: 'é' }
  expect accented('\u{301}', 'x') == Piece { char: 'x', mark: '\u{301}' }
  expect accented('\u{5bc}', '\u{5d1}') == Piece { char: '\u{5d1}', mark: '\u{5bc}' }
  expect accented('\u{302}', ' ') == Piece { char: '^' }
  expect accented('\u{5bc}', ' ') == Piece { char: '\u{5bc}' }
}

fn typed_after(accent: Accent, char: Char) -> Text {
  piece = accented(accent, char)
  if piece.mark is some(mark) { "{piece.char}{mark}" } else { "{piece.char}" }
}

fn chars_below(end: u32) -> List<Char> {
  List.filled_by(end, code => u32(code)).filter_map(code => Char.of(code))
}

fn all_accents() -> List<Accent> { chars_below(0x10000).filter_map(char => Accent.of(char)) }

test "the accents are the common combining marks, and all of Hebrew's" {
  marks = chars_below(0x600).filter(char => unicode.category(char).label == "Mn")
  expect all_accents().map(accent => Int(accent))
    == marks.map(mark => Int(mark)).filter(code => code < 0x370 or code >= 0x590)
}

test "before a space, five accents have a character of their own, and the rest are bare" {
  own = all_accents().filter(accent => typed_after(accent, ' ') != "{accent}")
  expect own.map(accent => "{names.of_char(accent)} {typed_after(accent, ' ')}")
    == ["grave `", "acute ´", "circumflex ^", "tilde ~", "diaeresis ¨"]
}

test "every accent on every Latin, Greek, Cyrillic or Hebrew letter comes apart into those two" {
  set_time_limit(120s)
  letters = chars_below(0x600).filter(char => unicode.is_letter(char))
  for accent in all_accents() {
    for letter in letters {
      (typed, apart) = (typed_after(accent, letter), "{letter}{accent}")
      is_point = unicode.script(accent) is :hebrew
      expect typed == apart or (not is_point and unicode.nfd(typed) == unicode.nfd(apart))
    }
  }
}

test "an accent key types every letter that Unicode writes with just that accent" {
  var count = 0
  for char in chars_below(0x2000) {
    [letter, mark] = unicode.nfd("{char}").char_list() else continue
    accent = Accent.of(mark) else continue
    expect typed_after(accent, letter) == unicode.nfc("{char}")
    count += 1
  }

  expect count > 400
}
