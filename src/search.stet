// Finds the cheapest key sequence for a text. The easiest way to type one character may leave the
// keyboard in the wrong language for the next, so the search keeps an effort for each language.
part search_proof

import ./board { Stroke }
import ./layout { Language }
import ./repertoire { Repertoire, Way }
import ./typing { Piece, Sequence, language_after, types }

// For each language, the least effort that types everything up to some point, and types the last
// of it in that language. It's none if nothing does.
pub type Efforts = [Int?; 2]

// Before anything is typed, the keyboard is in English.
pub const first_efforts: Efforts = [0, none]

// Returns the language that takes less effort, or none if neither can be reached.
pub fn cheaper_language(efforts: Efforts) -> Language? {
  match efforts {
    [none, none] => none
    [some(english), some(hebrew)] if hebrew < english => :hebrew
    [some(_), _] => :english
    [none, some(_)] => :hebrew
  }
}

// Types one piece, after a switch if there is one. `total` also covers all that came before.
data Move { switch: Stroke?, way: Way, piece: Piece, total: Int }

// A tie goes to the first.
fn cheaper(first: Move?, second: Move?) -> Move? {
  a = first else return second
  b = second else return first
  if a.total <= b.total { a } else { b }
}

// A switch here wins a tie with an earlier one, so that it comes just before what needs it.
fn move_for(repertoire: Repertoire, before: Efforts, piece: Piece, language: Language) -> Move? {
  way = try repertoire.way_to(language, piece)
  staying = before[Int(language)].map(effort => {
    Move { switch: none, way, piece, total: effort + way.effort() }
  })

  effort = before[Int(language.other())] else return staying
  switch = repertoire.switch_from(language.other()) else return staying
  cheaper(Move { switch, way, piece, total: effort + switch.effort() + way.effort() }, staying)
}

// The best move that ends `text[..at]` in this language. `efforts` has to be filled in before `at`.
fn best_move(
  repertoire: Repertoire,
  text: [Char],
  efforts: [Efforts],
  at: Size,
  language: Language,
) -> Move? {
  alone = move_for(repertoire, efforts[at - 1], Piece { char: text[at - 1] }, language)
  if at == 1 { return alone }
  marked = Piece { char: text[at - 2], mark: text[at - 1] }
  cheaper(alone, move_for(repertoire, efforts[at - 2], marked, language))
}

// Has an item for each position in the text, including its end.
fn least_efforts(repertoire: Repertoire, before: Efforts, text: [Char]) -> List<Efforts> {
  var efforts = List.filled(text.size + 1, before)
  for at in 1..text.size + 1 {
    efforts[at] = [
      best_move(repertoire, text, efforts, at, :english)?.total,
      best_move(repertoire, text, efforts, at, :hebrew)?.total,
    ]
  }

  efforts
}

pub fn efforts_after(repertoire: Repertoire, before: Efforts, text: [Char]) -> Efforts {
  claim every from: Language, strokes: [Stroke] {
    if types(repertoire.layout, from, strokes, text) {
      at_most(
        least_ready(repertoire, result, language_after(repertoire.layout, from, strokes)),
        plus(least_ready(repertoire, before, from), effort_of(strokes)),
      )
    }
  }

  least_efforts(repertoire, before, text)[text.size]
}

// Returns a sequence that takes the effort that `efforts_after` gave for the language `end`.
pub fn cheapest_sequence(
  repertoire: Repertoire,
  before: Efforts,
  text: [Char],
  end: Language,
) -> Sequence {
  claim types(repertoire.layout, result.start, result.strokes, text)
  claim language_after(repertoire.layout, result.start, result.strokes) == end
  claim efforts_after(repertoire, before, text)[Int(end)]
    == plus(before[Int(result.start)], effort_of(result.strokes))

  efforts = least_efforts(repertoire, before, text)
  var backward = List<Stroke>(), language = end, at: Size = text.size
  while at > 0 {
    move = best_move(repertoire, text, efforts, at, language) else panic("an effort has a move")
    backward.push(move.way.stroke)
    if move.way.accent is some(accent) { backward.push(accent) }
    if move.switch is some(switch) {
      backward.push(switch)
      language = language.other()
    }

    at -= if move.piece.mark is none { 1 } else { 2 }
  }

  backward.reverse()
  Sequence { start: language, strokes: backward }
}
