// Finds the cheapest key sequence for a text. The easiest way to type one character may leave the
// keyboard in the wrong language for the next, so the search works back from the end of the text.
part search_proof

import ./board { Stroke }
import ./layout { Language, Layout }
import ./repertoire { Repertoire, Way, way_adds_its_piece }
import ./typing { Piece, Typed, accented, action_of, after_strokes, types }

// For each language, the least effort that finishes the text from one position, if any does.
type Efforts = [Int?; 2]

// Types one piece, after a switch if there is one. `total` also covers the rest of the text.
data Move { switch: Stroke?, way: Way, piece: Piece, total: Int }

spec fn is_at(piece: Piece, text: [Char], at: Int) -> Bool {
  text.get(at) == piece.char and (piece.mark is none or text.get(at + 1) == piece.mark)
}

spec fn Move.works(self, layout: Layout, language: Language, text: [Char], at: Int) -> Bool {
  if not is_at(@piece, text, at) { return false }
  switch = @switch else return @way.gives(layout, language, @piece)
  action_of(layout, language, switch) is :switch and @way.gives(layout, language.other(), @piece)
}

spec fn Move.adds_up(self, efforts: [Efforts], at: Int, language: Language) -> Bool {
  afterward = efforts[at + @piece.text().size]
  switch = @switch else return @total == plus(@way.effort(), afterward[Int(language)])
  @total == plus(switch.effort() + @way.effort(), afterward[Int(language.other())])
}

// A tie goes to the first.
fn cheaper(first: Move?, second: Move?) -> Move? {
  a = first else return second
  b = second else return first
  if a.total <= b.total { a } else { b }
}

fn move_for(repertoire: Repertoire, language: Language, piece: Piece, afterward: Efforts) -> Move? {
  way = try repertoire.way_to(language, piece)
  Move { switch: none, way, piece, total: way.effort() + try afterward[Int(language)] }
}

fn best_without_switch(
  repertoire: Repertoire,
  text: [Char],
  efforts: [Efforts],
  at: Size,
  language: Language,
) -> Move? {
  alone = move_for(repertoire, language, Piece { char: text[at] }, efforts[at + 1])
  mark = text.get(at + 1) else return alone
  cheaper(alone, move_for(repertoire, language, Piece { char: text[at], mark }, efforts[at + 2]))
}

// `efforts` has to be filled in for the positions after `at`.
fn best_move(
  repertoire: Repertoire,
  text: [Char],
  efforts: [Efforts],
  at: Size,
  language: Language,
) -> Move? {
  claim if result is some(move) { move.works(repertoire.layout, language, text, at) }
  claim result?.total == least_from(repertoire, text, efforts, at, language)
  claim if result is some(move) { move.adds_up(efforts, at, language) }

  staying = best_without_switch(repertoire, text, efforts, at, language)
  switch = repertoire.switch_from(language) else return staying
  leaving = best_without_switch(repertoire, text, efforts, at, language.other()) else return staying
  cheaper(staying, Move { ..leaving, switch, total: switch.effort() + leaving.total })
}

fn least_efforts(repertoire: Repertoire, text: [Char]) -> List<Efforts> {
  claim are_settled(repertoire, text, result)

  finished: Efforts = [0, 0]
  var efforts = List.filled(text.size + 1, finished)
  for at in reverse 0..text.size {
    invariant every later in at..text.size {
      efforts[later][0] == least_from(repertoire, text, efforts, later, :english)
        and efforts[later][1] == least_from(repertoire, text, efforts, later, :hebrew)
    }

    efforts[at] = [
      best_move(repertoire, text, efforts, at, :english)?.total,
      best_move(repertoire, text, efforts, at, :hebrew)?.total,
    ]
  }

  efforts
}

// Starts in English, and may end in either language. Returns none if the text can't be typed.
pub fn cheapest_sequence(repertoire: Repertoire, text: [Char]) -> List<Stroke>? {
  claim if result is some(found) { types(repertoire.layout, :english, found, text) }
  claim every other: [Stroke] {
    if types(repertoire.layout, :english, other, text) {
      result is some(found) and effort_of(found) <= effort_of(other)
    }
  }

  efforts = least_efforts(repertoire, text)
  prove every other: [Stroke] {
    if types(repertoire.layout, :english, other, text) { at_most(efforts[0][0], effort_of(other)) }
  } by {
    no_start_is_cheaper(repertoire, text, efforts, other)
  }

  var strokes = List<Stroke>(), language = Language.english, at: Size = 0
  while at < text.size {
    invariant at <= text.size
    invariant after_strokes(repertoire.layout, :english, strokes)
      == Typed { language, text: text[..at] }
    invariant efforts[0][0] == plus(effort_of(strokes), efforts[at][Int(language)])

    move = try best_move(repertoire, text, efforts, at, language)
    prove efforts[0][0] == effort_of(strokes) + move.total
    spec afterward = efforts[at + move.piece.text().size]
    if move.switch is some(switch) {
      strokes.push(switch)
      language = language.other()
    }

    spec effort = effort_of(strokes) + move.way.effort()
    prove efforts[0][0] == plus(effort, afterward[Int(language)])

    proof way_adds_its_piece(repertoire.layout, strokes, move.way, move.piece)
    if move.way.accent is some(accent) { strokes.push(accent) }
    strokes.push(move.way.stroke)
    prove effort_of(strokes) == effort
    at += if move.piece.mark is none { 1 } else { 2 }
  }

  strokes
}
