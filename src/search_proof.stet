// Why no key sequence is cheaper than the one that the search finds.
part of search

pub spec fn effort_of(strokes: [Stroke]) -> Int { strokes.sum(stroke => stroke.effort()) }

// In these three, none stands for an endless effort.
spec fn plus(a: Int?, b: Int?) -> Int? { (try a) + (try b) }

spec fn lesser(a: Int?, b: Int?) -> Int? {
  if a is some(x) and b is some(y) { min(x, y) } else { a else b }
}

spec fn at_most(effort: Int?, limit: Int?) -> Bool { lesser(effort, limit) == effort }

spec fn least_without_switch(
  repertoire: Repertoire,
  text: [Char],
  efforts: [Efforts],
  at: Int,
  language: Language,
) -> Int? {
  alone = plus(
    repertoire.way_to(language, Piece { char: text[at] })?.effort(),
    efforts[at + 1][Int(language)],
  )
  mark = text.get(at + 1) else return alone
  marked = repertoire.way_to(language, Piece { char: text[at], mark })?.effort()
  lesser(alone, plus(marked, efforts[at + 2][Int(language)]))
}

spec fn least_from(
  repertoire: Repertoire,
  text: [Char],
  efforts: [Efforts],
  at: Int,
  language: Language,
) -> Int? {
  staying = least_without_switch(repertoire, text, efforts, at, language)
  leaving = least_without_switch(repertoire, text, efforts, at, language.other())
  lesser(staying, plus(repertoire.switch_from(language)?.effort(), leaving))
}

spec fn are_settled(repertoire: Repertoire, text: [Char], efforts: [Efforts]) -> Bool {
  efforts.size == text.size + 1 and efforts[text.size] == [0, 0] and every at in 0..text.size {
    efforts[at][0] == least_from(repertoire, text, efforts, at, :english)
      and efforts[at][1] == least_from(repertoire, text, efforts, at, :hebrew)
  }
}

// The effort of these strokes, and of finishing the text after them. It's none unless they type the
// start of the text, and leave no accent waiting.
spec fn effort_through(layout: Layout, text: [Char], efforts: [Efforts], start: [Stroke]) -> Int? {
  typed = try after_strokes(layout, :english, start)
  at = typed.text.size
  if not (typed.accent is none and at <= text.size and typed.text == text[..at]) { return none }
  plus(effort_of(start), efforts[at][Int(typed.language)])
}

proof fn no_start_is_cheaper(
  repertoire: Repertoire,
  text: [Char],
  efforts: [Efforts],
  start: [Stroke],
) {
  require are_settled(repertoire, text, efforts)
  claim at_most(efforts[0][0], effort_through(repertoire.layout, text, efforts, start))

  layout = repertoire.layout
  if start.last() is some(last) and effort_through(layout, text, efforts, start) is not none {
    before = start[..start.size - 1]
    prove start == before + [last]
    if after_strokes(layout, :english, before) is some(typed) {
      if typed.accent is none {
        no_start_is_cheaper(repertoire, text, efforts, before)
        if action_of(layout, typed.language, last) is :character(char) {
          no_way_is_cheaper(
            repertoire,
            text,
            efforts,
            typed.text.size,
            typed.language,
            Way { stroke: last },
            Piece { char },
          )
        } else {
          no_switch_is_cheaper(repertoire, text, efforts, typed.text.size, typed.language, last)
        }
      } else if typed.accent is some(accent)
          and action_of(layout, typed.language, last) is :character(char) {
        way = Way { accent: before.last(), stroke: last }
        prove start == start[..start.size - 2] + way.strokes()
        no_start_is_cheaper(repertoire, text, efforts, start[..start.size - 2])
        no_way_is_cheaper(
          repertoire,
          text,
          efforts,
          typed.text.size,
          typed.language,
          way,
          accented(accent, char),
        )
      }
    }
  }
}

proof fn no_way_is_cheaper(
  repertoire: Repertoire,
  text: [Char],
  efforts: [Efforts],
  at: Int,
  language: Language,
  way: Way,
  piece: Piece,
) {
  require are_settled(repertoire, text, efforts)
  require way.gives(repertoire.layout, language, piece), is_at(piece, text, at)
  claim at_most(
    efforts[at][Int(language)],
    plus(way.effort(), efforts[at + piece.text().size][Int(language)]),
  )
}

proof fn no_switch_is_cheaper(
  repertoire: Repertoire,
  text: [Char],
  efforts: [Efforts],
  at: Int,
  language: Language,
  switch: Stroke,
) {
  require are_settled(repertoire, text, efforts), 0 <= at <= text.size
  require action_of(repertoire.layout, language, switch) is :switch
  claim at_most(
    efforts[at][Int(language)],
    plus(switch.effort(), efforts[at][Int(language.other())]),
  )
}
