// All that a layout can type, and the cheapest way to type each piece of text in each language.
part repertoire_proof

import ./board { Held, Key, Stroke }
import ./layout { Accent, Action, Cell, Language, Layer, Layout }
import ./typing {
  Piece, accented, action_of, after_strokes, can_type, is_available, leads_to, level_held, level_of,
  types,
}

// A character's stroke, and the accent key that comes before it, if any.
pub data Way { accent: Stroke? = none, stroke: Stroke }

pub fn Way.effort(self) -> Int { @stroke.effort() + (@accent?.effort() else 0) }

pub spec fn Way.strokes(self) -> [Stroke] {
  if @accent is some(accent) { [accent, @stroke] } else { [@stroke] }
}

pub spec fn Way.gives(self, layout: Layout, language: Language, piece: Piece) -> Bool {
  :character(char) = action_of(layout, language, @stroke) else return false
  first = @accent else return piece == Piece { char }
  action_of(layout, language, first) is :accent(accent) and piece == accented(accent, char)
}

// What can be done without leaving one language.
data LanguageRepertoire { switch: Stroke?, ways: Map<Piece, Way> }

spec fn LanguageRepertoire.all_work(self, layout: Layout, language: Language) -> Bool {
  (if @switch is some(stroke) { action_of(layout, language, stroke) is :switch } else { true })
    and every piece, way in @ways { way.gives(layout, language, piece) }
}

spec fn LanguageRepertoire.has_cheapest_switch(self, layout: Layout, language: Language) -> Bool {
  every stroke: Stroke {
    if action_of(layout, language, stroke) is :switch {
      @switch is some(best) and best.effort() <= stroke.effort()
    }
  }
}

spec fn LanguageRepertoire.has_cheapest_ways(self, layout: Layout, language: Language) -> Bool {
  every way: Way, piece: Piece {
    if way.gives(layout, language, piece) { offers(@ways, piece, way.effort()) }
  }
}

spec fn offers(ways: Map<Piece, Way>, piece: Piece, max_effort: Int) -> Bool {
  ways.get(piece) is some(best) and best.effort() <= max_effort
}

pub type Repertoire {
  pub readonly layout: Layout,
  english: LanguageRepertoire,
  hebrew: LanguageRepertoire,
}
  claim @english.all_work(@layout, :english), @hebrew.all_work(@layout, :hebrew)
  claim @english.has_cheapest_switch(@layout, :english),
    @hebrew.has_cheapest_switch(@layout, :hebrew)
  claim @english.has_cheapest_ways(@layout, :english), @hebrew.has_cheapest_ways(@layout, :hebrew)

// Every key, under each way of holding this language's modifiers.
fn candidate_strokes(layout: Layout, language: Language) -> List<Stroke> {
  claim every stroke: Stroke {
    if level_of(layout, language, stroke) is not none { result.has(stroke) }
  }

  holds = possible_holds(layout, language)
  var strokes = List<Stroke>()
  for done, held in holds {
    invariant every stroke: Stroke {
      if holds[..done].has(stroke.held) { strokes.has(stroke) }
    }

    strokes.append(strokes_under(held))
  }

  strokes
}

fn strokes_under(held: Held) -> List<Stroke> {
  claim every stroke: Stroke {
    if stroke.held == held { result.has(stroke) }
  } by {
    prove result[Int(stroke.key)] == stroke
  }

  Key.all.map(key => Stroke { held, key })
}

fn possible_holds(layout: Layout, language: Language) -> List<Held> {
  claim every held: Held {
    if level_held(layout, language, held) is not none { result.has(held) }
  }

  var holds: List<Held> = [:nothing]
  for done, first in Key.all {
    invariant every earlier: Key, later: Key {
      if Int(earlier) < done { holds.has(:one(earlier)) and holds.has(:two(earlier, later)) }
    }

    holds.push(:one(first))
    holds.append(pairs_from(first))
  }

  prove every held: Held { holds.has(held) } by {
    match held {
      :nothing => {}
      :one(earlier) => {
        prove holds.has(:one(earlier)) and holds.has(:two(earlier, earlier))
      }
      :two(earlier, later) => { prove holds.has(:two(earlier, later)) }
    }
  }

  holds.filter(held => level_held(layout, language, held) is not none)
}

fn pairs_from(first: Key) -> List<Held> {
  claim every second: Key { result.has(:two(first, second)) }

  Key.all.map(second => Held.two(first, second))
}

fn cheapest_strokes(layout: Layout, language: Language) -> Map<Action, Stroke> {
  claim every action, stroke in result { action_of(layout, language, stroke) == action }
  claim every stroke: Stroke {
    if level_of(layout, language, stroke) is not none {
      result.get(action_of(layout, language, stroke)) is some(best)
        and best.effort() <= stroke.effort()
    }
  }

  var cheapest = Map<Action, Stroke>()
  for stroke in candidate_strokes(layout, language) {
    action = action_of(layout, language, stroke)
    if cheapest.get(action) is some(best) and best.effort() <= stroke.effort() { continue }
    cheapest[action] = stroke
  }

  cheapest
}

fn keep_if_cheaper(edit ways: Map<Piece, Way>, piece: Piece, way: Way) {
  if ways.get(piece) is some(best) and best.effort() <= way.effort() { return }
  ways[piece] = way
}

// Nothing that ends with this character's stroke is cheaper than what `ways` has.
spec fn covers(
  ways: Map<Piece, Way>,
  strokes: Map<Action, Stroke>,
  char: Char,
  stroke: Stroke,
) -> Bool {
  offers(ways, Piece { char }, stroke.effort()) and every action, first in strokes {
    if action is :accent(accent) {
      offers(ways, accented(accent, char), first.effort() + stroke.effort())
    }
  }
}

// The way is this character's stroke, by itself or after one of the accent keys in `strokes`.
spec fn Way.is_made_of(
  self,
  strokes: Map<Action, Stroke>,
  char: Char,
  stroke: Stroke,
  piece: Piece,
) -> Bool {
  if @stroke != stroke { return false }
  first = @accent else return piece == Piece { char }
  any accent: Accent {
    strokes.get(:accent(accent)) == first and piece == accented(accent, char)
  }
}

// Adds the character by itself, and after each accent key in `strokes`.
fn add_ways_to(
  edit ways: Map<Piece, Way>,
  strokes: Map<Action, Stroke>,
  char: Char,
  stroke: Stroke,
) {
  claim covers(ways, strokes, char, stroke)
  claim every piece, way in ways {
    (old ways).get(piece) == way or way.is_made_of(strokes, char, stroke, piece)
  }

  claim every piece, way in old ways { offers(ways, piece, way.effort()) }

  keep_if_cheaper(edit ways, Piece { char }, Way { stroke })
  for action, first in strokes {
    invariant offers(ways, Piece { char }, stroke.effort())
    invariant every piece, way in old ways { offers(ways, piece, way.effort()) }
    invariant every piece, way in ways {
      (old ways).get(piece) == way or way.is_made_of(strokes, char, stroke, piece)
    }

    invariant every done, earlier in strokes {
      if done is :accent(mark) and not _rest.has(done) {
        offers(ways, accented(mark, char), earlier.effort() + stroke.effort())
      }
    }

    :accent(accent) = action else continue
    keep_if_cheaper(edit ways, accented(accent, char), Way { accent: first, stroke })
  }
}

fn LanguageRepertoire.new(layout: Layout, language: Language) -> LanguageRepertoire {
  claim result.all_work(layout, language)
  claim result.has_cheapest_switch(layout, language)
  claim result.has_cheapest_ways(layout, language)

  strokes = cheapest_strokes(layout, language)
  var ways = Map<Piece, Way>()
  for action, stroke in strokes {
    invariant every piece, way in ways { way.gives(layout, language, piece) }
    invariant every done, last in strokes {
      if done is :character(char) and not _rest.has(done) { covers(ways, strokes, char, last) }
    }

    if action is :character(char) { add_ways_to(edit ways, strokes, char, stroke) }
  }

  LanguageRepertoire { switch: strokes.get(:switch), ways }
}

pub fn Repertoire.new(layout: Layout) -> Repertoire {
  claim result.layout == layout

  Repertoire {
    layout,
    english: LanguageRepertoire(layout, :english),
    hebrew: LanguageRepertoire(layout, :hebrew),
  }
}

pub fn Repertoire.switch_from(self, language: Language) -> Stroke? {
  claim if result is some(stroke) { action_of(@layout, language, stroke) is :switch }
  claim every other: Stroke {
    if action_of(@layout, language, other) is :switch {
      result is some(best) and best.effort() <= other.effort()
    }
  }

  match language {
    :english => @english.switch
    :hebrew => @hebrew.switch
  }
}

pub fn Repertoire.way_to(self, language: Language, piece: Piece) -> Way? {
  claim if result is some(way) { way.gives(@layout, language, piece) }
  claim every other: Way {
    if other.gives(@layout, language, piece) {
      result is some(best) and best.effort() <= other.effort()
    }
  }

  match language {
    :english => @english.ways.get(piece)
    :hebrew => @hebrew.ways.get(piece)
  }
}

pub fn Repertoire.is_available(self, piece: Piece) -> Bool {
  // What counts as available can really be typed, with every key that's needed on the way.
  claim if result { can_type(@layout, piece.text()) }

  // A character that can be typed at all is available, and so is what an accent key makes of one.
  claim every strokes: [Stroke] {
    if piece.mark is none and types(@layout, :english, strokes, [piece.char]) { result }
  } by {
    lone_char_has_a_way(self, strokes, piece.char)
  }

  claim every start: [Stroke], way: Way {
    if after_strokes(@layout, :english, start) is some(typed)
        and way.gives(@layout, typed.language, piece) {
      result
    }
  } by {
    hebrew_needs_a_switch(self, start)
  }

  if @way_to(:english, piece) is some(way) {
    proof way_adds_its_piece(@layout, :english, [], way, piece)
    return true
  }

  switch = @switch_from(:english) else return false
  way = @way_to(:hebrew, piece) else return false
  proof way_adds_its_piece(@layout, :english, [switch], way, piece)
  true
}

pub proof fn way_adds_its_piece(
  layout: Layout,
  from: Language,
  strokes: [Stroke],
  way: Way,
  piece: Piece,
) {
  require after_strokes(layout, from, strokes) is some(before)
    and before.accent is none
    and way.gives(layout, before.language, piece)
  claim after_strokes(layout, from, strokes) is some(before)
    and after_strokes(layout, from, strokes + way.strokes())
      == typing.Typed { ..before, text: before.text + piece.text() }
}

// The cells that a tap can land on, starting from English.
pub fn Repertoire.available_cells(self) -> Set<Cell> {
  claim every cell in result { is_available(@layout, cell) }
  claim every start: [Stroke], stroke: Stroke, cell: Cell {
    if leads_to(@layout, start, stroke, cell) { result.has(cell) }
  } by {
    hebrew_needs_a_switch(self, start)
  }

  var cells = cells_in(@layout, :english, proof_only([]))
  if @switch_from(:english) is some(switch) {
    cells.add_all(cells_in(@layout, :hebrew, proof_only([switch])))
  }

  cells
}

// `start` is the switch to that language, if it needs one.
fn cells_in(layout: Layout, language: Language, start: ProofOnly<List<Stroke>>) -> Set<Cell> {
  proved require after_strokes(layout, :english, start) is some(typed)
    and typed.language == language
  proved require start.size <= 1
  claim every cell in result { is_available(layout, cell) }
  claim every stroke: Stroke {
    if level_of(layout, language, stroke) is some(level) {
      result.has(Cell { key: stroke.key, layer: Layer { language, level } })
    }
  }

  var cells = Set<Cell>()
  for stroke in candidate_strokes(layout, language) {
    level = level_of(layout, language, stroke) else continue
    cell = Cell { key: stroke.key, layer: Layer { language, level } }
    cells.add(cell)
  }

  cells
}
