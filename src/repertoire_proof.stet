// Why what counts as available is just what some key sequence can type.
part of repertoire

proof fn hebrew_needs_a_switch(repertoire: Repertoire, strokes: [Stroke]) {
  claim if after_strokes(repertoire.layout, :english, strokes) is some(typed)
      and typed.language is :hebrew {
    repertoire.english.switch is not none
  }

  if strokes.size > 0 {
    hebrew_needs_a_switch(repertoire, strokes[..strokes.size - 1])
  }
}

proof fn lone_char_has_a_way(repertoire: Repertoire, strokes: [Stroke], char: Char) {
  claim if types(repertoire.layout, :english, strokes, [char]) {
    repertoire.english.ways.has(Piece { char })
      or (repertoire.english.switch is not none and repertoire.hebrew.ways.has(Piece { char }))
  }

  layout = repertoire.layout
  if strokes.last() is some(last) and types(layout, :english, strokes, [char]) {
    start = strokes[..strokes.size - 1]
    if after_strokes(layout, :english, start) is some(typed) {
      if action_of(layout, typed.language, last) is :switch {
        lone_char_has_a_way(repertoire, start, char)
      } else {
        way = Way { accent: if typed.accent is none { none } else { start.last() }, stroke: last }
        prove way.gives(layout, typed.language, Piece { char })
      }
    }
  }
}

// A character that the table shows as available can be typed.
pub proof fn available_char_can_be_typed(repertoire: Repertoire, cell: Cell, char: Char) {
  require repertoire.layout.at(cell) == :character(char)
  claim if is_available(repertoire.layout, cell) { can_type(repertoire.layout, [char]) }

  layout = repertoire.layout
  prove every start: [Stroke], stroke: Stroke {
    if leads_to(layout, start, stroke, cell) { can_type(layout, [char]) }
  } by {
    hebrew_needs_a_switch(repertoire, start)
    if cell.layer.language is :english {
      prove types(layout, :english, [stroke], [char])
    } else if repertoire.english.switch is some(switch) {
      prove types(layout, :english, [switch, stroke], [char])
    }
  }
}
