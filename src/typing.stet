// What a keyboard does when its keys are pressed. The search for key sequences is proved against
// this.
import unicode
import ./board { Held, Stroke }
import ./layout { Accent, Action, Cell, Language, Layer, Layout, Level }

// Returns none unless each key is a modifier on the layer that the keys before it have reached.
pub fn level_held(layout: Layout, language: Language, held: Held) -> Level? {
  match held {
    :nothing => :base
    :one(key) => level_after(:base, layout.action(key, Layer { language, level: :base }))
    :two(first, second) => {
      level = try level_after(:base, layout.action(first, Layer { language, level: :base }))
      level_after(level, layout.action(second, Layer { language, level }))
    }
  }
}

table level_after(level: Level, held: Action) -> Level? {
  :base  | :shift => :shift
  :base  | :altgr => :altgr
  :shift | :altgr => :both
  :altgr | :shift => :both
  _      | _      => none
}

pub fn uses_a_key_twice(stroke: Stroke) -> Bool {
  match stroke.held {
    :nothing => false
    :one(first) => first == stroke.key
    :two(first, second) => first == second or first == stroke.key or second == stroke.key
  }
}

// Says, for each level, which keys a stroke has to hold to get there.
spec fn holds_keys_for(layout: Layout, layer: Layer, stroke: Stroke) -> Bool {
  base = Layer { ..layer, level: :base }
  match layer.level {
    :base => stroke.held is :nothing
    :shift => stroke.held is :one(key) and key != stroke.key and layout.action(key, base) is :shift
    :altgr => stroke.held is :one(key) and key != stroke.key and layout.action(key, base) is :altgr
    :both => {
      :two(first, second) = stroke.held else return false
      shift_then_altgr = layout.action(first, base) is :shift
        and layout.action(second, Layer { ..layer, level: :shift }) is :altgr
      altgr_then_shift = layout.action(first, base) is :altgr
        and layout.action(second, Layer { ..layer, level: :altgr }) is :shift
      are_three_keys = first != second and first != stroke.key and second != stroke.key
      are_three_keys and (shift_then_altgr or altgr_then_shift)
    }
  }
}

// Returns the level that a stroke's tap lands on, or none if the stroke can't be made.
pub fn level_of(layout: Layout, language: Language, stroke: Stroke) -> Level? {
  claim every level: Level {
    (result == level) == holds_keys_for(layout, Layer { language, level }, stroke)
  }

  if uses_a_key_twice(stroke) { return none }
  level_held(layout, language, stroke.held)
}

pub fn action_of(layout: Layout, language: Language, stroke: Stroke) -> Action {
  level = level_of(layout, language, stroke) else return :empty
  layout.action(stroke.key, Layer { language, level })
}

// What one character key types, by itself or after an accent key.
pub data Piece { char: Char, mark: Char? = none }

pub spec fn Piece.text(self) -> [Char] {
  if @mark is some(mark) { [@char, mark] } else { [@char] }
}

// What an accent key types before a space.
table standing_alone(accent: Char) -> Char {
  '\u{300}' => '`'
  '\u{301}' => '´'
  '\u{302}' => '^'
  '\u{303}' => '~'
  '\u{308}' => '¨'
  else      => accent
}

// The rule for accent keys, as README.md and NOTES.md give it. It's kept apart from `accented` and
// `standing_alone`, so that a slip in them can't also change what they're proved against.
spec fn text_after_accent(accent: Accent, char: Char) -> [Char] {
  match (accent, char) {
    ('\u{300}', ' ') => ['\u{60}']
    ('\u{301}', ' ') => ['\u{b4}']
    ('\u{302}', ' ') => ['\u{5e}']
    ('\u{303}', ' ') => ['\u{7e}']
    ('\u{308}', ' ') => ['\u{a8}']
    (_, ' ') => [accent]
    else => if unicode.compose_chars(char, accent) is some(one) { [one] } else { [char, accent] }
  }
}

// Unicode composes no Hebrew letter with its point, so those come out as two characters.
pub fn accented(accent: Accent, char: Char) -> Piece {
  claim result.text() == text_after_accent(accent, char)

  if char == ' ' { return Piece { char: standing_alone(accent) } }
  if unicode.compose_chars(char, accent) is some(composed) { return Piece { char: composed } }
  Piece { char, mark: accent }
}

// `accent` is waiting for the next press.
pub spec data Typed { language: Language, accent: Accent? = none, text: List<Char> }

// Returns none for a stroke that does nothing, or that wastes an accent.
pub spec fn after_stroke(layout: Layout, before: Typed, stroke: Stroke) -> Typed? {
  level = try level_of(layout, before.language, stroke)
  match (before.accent, layout.action(stroke.key, Layer { language: before.language, level })) {
    (none, :character(char)) => Typed { ..before, text: before.text + [char] }
    (none, :accent(accent)) => Typed { ..before, accent }
    (none, :switch) => Typed { ..before, language: before.language.other() }
    (some(accent), :character(char)) => Typed {
      language: before.language,
      text: before.text + text_after_accent(accent, char),
    }
    else => none
  }
}

// The keyboard starts in the language `from`.
pub spec fn after_strokes(layout: Layout, from: Language, strokes: [Stroke]) -> Typed? {
  last = strokes.last() else return Typed { language: from, text: [] }
  after_stroke(layout, try after_strokes(layout, from, strokes[..strokes.size - 1]), last)
}

// The language that the keyboard is in, even after a stroke that did nothing.
pub spec fn language_after(layout: Layout, from: Language, strokes: [Stroke]) -> Language {
  claim if after_strokes(layout, from, strokes) is some(typed) { result == typed.language }

  last = strokes.last() else return from
  before = language_after(layout, from, strokes[..strokes.size - 1])
  if action_of(layout, before, last) is :switch { before.other() } else { before }
}

// Every stroke can be made, and together they type exactly this text, and leave no accent waiting.
pub spec fn types(layout: Layout, from: Language, strokes: [Stroke], text: [Char]) -> Bool {
  after_strokes(layout, from, strokes) is some(typed)
    and typed.accent is none
    and typed.text == text
}

// One message's strokes, and the language that the keyboard is in before the first of them.
pub data Sequence { start: Language, strokes: List<Stroke> }

// Presses each text's sequence in turn, passing over a text that has none, and returns the language
// that they end in. Each has to start in the keyboard's language, and type just its own text.
pub spec fn after_sequences(
  layout: Layout,
  from: Language,
  sequences: [Sequence?],
  texts: [Text],
) -> Language? {
  if sequences.size != texts.size { return none }
  if sequences.size == 0 { return from }
  first = sequences[0] else return after_sequences(layout, from, sequences[1..], texts[1..])
  if first.start != from or not types(layout, from, first.strokes, texts[0].char_list()) {
    return none
  }

  after_sequences(layout, language_after(layout, from, first.strokes), sequences[1..], texts[1..])
}

pub spec fn can_type(layout: Layout, text: [Char]) -> Bool {
  any strokes: [Stroke] { types(layout, :english, strokes, text) }
}

// After `start`, the stroke holds the keys for the cell's layer, and taps the cell's key.
pub spec fn leads_to(layout: Layout, start: [Stroke], stroke: Stroke, cell: Cell) -> Bool {
  after_strokes(layout, :english, start) is some(typed)
    and typed.language == cell.layer.language
    and holds_keys_for(layout, cell.layer, stroke)
    and stroke.key == cell.key
}

pub spec fn is_available(layout: Layout, cell: Cell) -> Bool {
  any start: [Stroke], stroke: Stroke { leads_to(layout, start, stroke, cell) }
}
