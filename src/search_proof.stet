// Why no key sequence is cheaper than the one that the search finds.
part of search

pub spec fn effort_of(strokes: [Stroke]) -> Int { strokes.sum(stroke => stroke.effort()) }

// In these three, none stands for an endless effort.
pub spec fn plus(a: Int?, b: Int?) -> Int? { (try a) + (try b) }

spec fn lesser(a: Int?, b: Int?) -> Int? {
  if a is some(x) and b is some(y) { min(x, y) } else { a else b }
}

pub spec fn at_most(effort: Int?, limit: Int?) -> Bool { lesser(effort, limit) == effort }

// The least effort that leaves the keyboard in this language, with a last switch if that helps.
pub spec fn least_ready(repertoire: Repertoire, efforts: Efforts, language: Language) -> Int? {
  switch = repertoire.switch_from(language.other())
  lesser(efforts[Int(language)], plus(efforts[Int(language.other())], switch?.effort()))
}

spec fn least_with(
  repertoire: Repertoire,
  before: Efforts,
  piece: Piece,
  language: Language,
) -> Int? {
  plus(least_ready(repertoire, before, language), repertoire.way_to(language, piece)?.effort())
}

spec fn least_to(
  repertoire: Repertoire,
  text: [Char],
  efforts: [Efforts],
  at: Int,
  language: Language,
) -> Int? {
  alone = least_with(repertoire, efforts[at - 1], Piece { char: text[at - 1] }, language)
  if at == 1 { return alone }
  marked = Piece { char: text[at - 2], mark: text[at - 1] }
  lesser(alone, least_with(repertoire, efforts[at - 2], marked, language))
}

spec fn are_settled(repertoire: Repertoire, text: [Char], efforts: [Efforts]) -> Bool {
  efforts.size == text.size + 1 and every at in 1..text.size + 1 {
    efforts[at][0] == least_to(repertoire, text, efforts, at, :english)
      and efforts[at][1] == least_to(repertoire, text, efforts, at, :hebrew)
  }
}

// No way of typing the text, from either language, takes less than `after` says.
pub spec fn is_floor(
  repertoire: Repertoire,
  before: Efforts,
  text: [Char],
  after: Efforts,
) -> Bool {
  every from: Language, strokes: [Stroke] {
    if types(repertoire.layout, from, strokes, text) {
      at_most(
        least_ready(repertoire, after, language_after(repertoire.layout, from, strokes)),
        plus(least_ready(repertoire, before, from), effort_of(strokes)),
      )
    }
  }
}

spec fn is_at(piece: Piece, text: [Char], at: Int) -> Bool {
  text.get(at) == piece.char and (piece.mark is none or text.get(at + 1) == piece.mark)
}

proof fn no_start_is_cheaper(
  repertoire: Repertoire,
  text: [Char],
  efforts: [Efforts],
  from: Language,
  start: [Stroke],
) {
  require are_settled(repertoire, text, efforts)
  claim if after_strokes(repertoire.layout, from, start) is some(typed)
      and is_start_of(typed, text) {
    at_most(
      least_ready(repertoire, efforts[typed.text.size], typed.language),
      plus(least_ready(repertoire, efforts[0], from), effort_of(start)),
    )
  }

  layout = repertoire.layout
  if start.last() is some(last)
      and after_strokes(layout, from, start) is some(whole)
      and is_start_of(whole, text) {
    before = start[..start.size - 1]
    prove start == before + [last]
    if after_strokes(layout, from, before) is some(typed) {
      (at, language) = (typed.text.size, typed.language)
      if typed.accent is none {
        prove is_start_of(typed, text)
        no_start_is_cheaper(repertoire, text, efforts, from, before)
        if action_of(layout, language, last) is :character(char) {
          way = Way { stroke: last }
          no_way_is_cheaper(repertoire, text, efforts, at, language, way, Piece { char })
        } else {
          no_switch_is_cheaper(repertoire, efforts[at], language, last)
        }
      } else if typed.accent is some(accent)
          and action_of(layout, language, last) is :character(char) {
        way = Way { accent: before.last(), stroke: last }
        prove start == start[..start.size - 2] + way.strokes()
        prove after_strokes(layout, from, start[..start.size - 2]) is some(earlier)
          and is_start_of(earlier, text)
          and earlier.language == language
          and earlier.text.size == at
        no_start_is_cheaper(repertoire, text, efforts, from, start[..start.size - 2])
        no_way_is_cheaper(repertoire, text, efforts, at, language, way, accented(accent, char))
      }
    }
  }
}

spec fn is_start_of(typed: Typed, text: [Char]) -> Bool {
  typed.accent is none and typed.text.size <= text.size and typed.text == text[..typed.text.size]
}

proof fn no_way_is_cheaper(
  repertoire: Repertoire,
  text: [Char],
  efforts: [Efforts],
  at: Int,
  language: Language,
  way: Way,
  piece: Piece,
) {
  require are_settled(repertoire, text, efforts)
  require way.gives(repertoire.layout, language, piece), is_at(piece, text, at)
  claim at_most(
    least_ready(repertoire, efforts[at + piece.text().size], language),
    plus(least_ready(repertoire, efforts[at], language), way.effort()),
  )
}

proof fn no_switch_is_cheaper(
  repertoire: Repertoire,
  efforts: Efforts,
  language: Language,
  switch: Stroke,
) {
  require action_of(repertoire.layout, language, switch) is :switch
  claim at_most(
    least_ready(repertoire, efforts, language.other()),
    plus(least_ready(repertoire, efforts, language), switch.effort()),
  )
}

// The language before a move that ends in `end`.
spec fn Move.start(self, end: Language) -> Language {
  if @switch is none { end } else { end.other() }
}

spec fn Move.strokes(self) -> [Stroke] {
  if @switch is some(switch) { [switch] + @way.strokes() } else { @way.strokes() }
}

spec fn Move.works(self, layout: Layout, end: Language) -> Bool {
  @way.gives(layout, end, @piece)
    and if @switch is some(switch) {
      action_of(layout, end.other(), switch) is :switch
    } else {
      true
    }
}

spec fn Move.adds_up(self, before: Efforts, end: Language) -> Bool {
  @total == plus(before[Int(@start(end))], (@switch?.effort() else 0) + @way.effort())
}

proof fn move_types_its_piece(layout: Layout, move: Move, end: Language) {
  require move.works(layout, end)
  claim after_strokes(layout, move.start(end), move.strokes())
    == Typed { language: end, text: move.piece.text() }
  claim effort_of(move.strokes()) == (move.switch?.effort() else 0) + move.way.effort()

  if move.switch is some(switch) {
    way_adds_its_piece(layout, end.other(), [switch], move.way, move.piece)
  } else {
    way_adds_its_piece(layout, end, [], move.way, move.piece)
  }
}

proof fn strokes_join(layout: Layout, from: Language, first: [Stroke], second: [Stroke]) {
  claim if after_strokes(layout, from, first) is some(a)
      and a.accent is none
      and after_strokes(layout, a.language, second) is some(b) {
    after_strokes(layout, from, first + second) == Typed { ..b, text: a.text + b.text }
  }

  if second.size > 0 {
    strokes_join(layout, from, first, second[..second.size - 1])
    prove (first + second)[..first.size + second.size - 1] == first + second[..second.size - 1]
  }
}
