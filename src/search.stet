// Finds the cheapest key sequence for a text. The easiest way to type one character may leave the
// keyboard in the wrong language for the next, so the search keeps an effort for each language.
part search_proof

import ./board { Stroke }
import ./layout { Language, Layout }
import ./repertoire { Repertoire, Way, way_adds_its_piece }
import ./typing {
  Piece, Sequence, Typed, accented, action_of, after_strokes, language_after, types,
}

// For each language, the least effort that types everything up to some point, and types the last
// of it in that language. It's none if nothing does.
pub type Efforts = [Int?; 2]

// Before anything is typed, the keyboard is in English.
pub const first_efforts: Efforts = [0, none]

// Returns the language that takes less effort, or none if neither can be reached.
pub fn cheaper_language(efforts: Efforts) -> Language? {
  match efforts {
    [none, none] => none
    [some(english), some(hebrew)] if hebrew < english => :hebrew
    [some(_), _] => :english
    [none, some(_)] => :hebrew
  }
}

// Types one piece, after a switch if there is one. `total` also covers all that came before.
data Move { switch: Stroke?, way: Way, piece: Piece, total: Int }

// A tie goes to the first.
fn cheaper(first: Move?, second: Move?) -> Move? {
  a = first else return second
  b = second else return first
  if a.total <= b.total { a } else { b }
}

// A switch here wins a tie with an earlier one, so that it comes just before what needs it.
fn move_for(repertoire: Repertoire, before: Efforts, piece: Piece, language: Language) -> Move? {
  claim result?.total == least_with(repertoire, before, piece, language)
  claim if result is some(move) {
    move.piece == piece
      and move.works(repertoire.layout, language)
      and move.adds_up(before, language)
  }

  way = try repertoire.way_to(language, piece)
  staying = before[Int(language)].map(effort => {
    Move { switch: none, way, piece, total: effort + way.effort() }
  })

  effort = before[Int(language.other())] else return staying
  switch = repertoire.switch_from(language.other()) else return staying
  cheaper(Move { switch, way, piece, total: effort + switch.effort() + way.effort() }, staying)
}

// The best move that ends `text[..at]` in this language. `efforts` has to be filled in before `at`.
fn best_move(
  repertoire: Repertoire,
  text: [Char],
  efforts: [Efforts],
  at: Size,
  language: Language,
) -> Move? {
  claim result?.total == least_to(repertoire, text, efforts, at, language)
  claim if result is some(move) {
    start = at - move.piece.text().size
    is_at(move.piece, text, start)
      and move.works(repertoire.layout, language)
      and move.adds_up(efforts[start], language)
  }

  alone = move_for(repertoire, efforts[at - 1], Piece { char: text[at - 1] }, language)
  if at == 1 { return alone }
  marked = Piece { char: text[at - 2], mark: text[at - 1] }
  cheaper(alone, move_for(repertoire, efforts[at - 2], marked, language))
}

// Has an item for each position in the text, including its end.
fn least_efforts(repertoire: Repertoire, before: Efforts, text: [Char]) -> List<Efforts> {
  claim are_settled(repertoire, text, result) and result[0] == before

  var efforts = List.filled(text.size + 1, before)
  for at in 1..text.size + 1 {
    invariant every earlier in 1..at {
      efforts[earlier][0] == least_to(repertoire, text, efforts, earlier, :english)
        and efforts[earlier][1] == least_to(repertoire, text, efforts, earlier, :hebrew)
    }

    efforts[at] = [
      best_move(repertoire, text, efforts, at, :english)?.total,
      best_move(repertoire, text, efforts, at, :hebrew)?.total,
    ]
  }

  efforts
}

pub fn efforts_after(repertoire: Repertoire, before: Efforts, text: [Char]) -> Efforts {
  claim is_floor(repertoire, before, text, result)

  efforts = least_efforts(repertoire, before, text)
  prove every from: Language, strokes: [Stroke] {
    if types(repertoire.layout, from, strokes, text) {
      at_most(
        least_ready(
          repertoire,
          efforts[text.size],
          language_after(repertoire.layout, from, strokes),
        ),
        plus(least_ready(repertoire, before, from), effort_of(strokes)),
      )
    }
  } by {
    no_start_is_cheaper(repertoire, text, efforts, from, strokes)
  }

  efforts[text.size]
}

// Returns a sequence that takes the effort that `efforts_after` gave for the language `end`.
pub fn cheapest_sequence(
  repertoire: Repertoire,
  before: Efforts,
  text: [Char],
  end: Language,
) -> Sequence {
  claim types(repertoire.layout, result.start, result.strokes, text)
  claim language_after(repertoire.layout, result.start, result.strokes) == end
  claim efforts_after(repertoire, before, text)[Int(end)]
    == plus(before[Int(result.start)], effort_of(result.strokes))

  efforts = least_efforts(repertoire, before, text)
  var backward = List<Stroke>(), language = end, at: Size = text.size
  spec var rest: [Stroke] = []
  while at > 0 {
    invariant at <= text.size and backward.reversed() == rest
    invariant after_strokes(repertoire.layout, language, rest)
      == Typed { language: end, text: text[at..] }
    invariant efforts[text.size][Int(end)] == plus(efforts[at][Int(language)], effort_of(rest))

    move = best_move(repertoire, text, efforts, at, language) else panic("an effort has a move")
    proof move_types_its_piece(repertoire.layout, move, language)
    proof strokes_join(repertoire.layout, move.start(language), move.strokes(), rest)
    prove text[at - move.piece.text().size..] == move.piece.text() + text[at..]
    spec rest = move.strokes() + rest

    backward.push(move.way.stroke)
    if move.way.accent is some(accent) { backward.push(accent) }
    if move.switch is some(switch) {
      backward.push(switch)
      language = language.other()
    }

    at -= if move.piece.mark is none { 1 } else { 2 }
  }

  backward.reverse()
  Sequence { start: language, strokes: backward }
}
